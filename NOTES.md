# Notes

## Open questions
- SPEC.md names no page format and no markers. Pages are Markdown, a sample is a fenced code block
  under a `<!-- sample: FILE#REGION -->` comment, and regions are marked by comments in the source.
- SPEC.md doesn't say when a line "clearly corresponds". When in doubt, the highlight is reported
  as lost and not guessed.

## Rules that must always hold
1. Every visible line of a sample equals its source line, apart from the indentation that they share.
2. A sample shows all of its region, in order, except for the markers and what I've hidden.
3. A highlight or a mention only moves to a line that clearly corresponds to its old one.
4. No highlight or mention is lost without my being told.
5. A missing or ambiguous region leaves the old sample standing, with its highlights and mentions.
6. The rest of my page never changes, and a page is never left half written.
7. A second run changes nothing.
