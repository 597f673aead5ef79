# Notes

## Rules that must always hold
1. Every visible line of a sample equals its source line, apart from the indentation that they share,
   and comes once, in the file's order.
2. A sample shows all the code of its regions, except for what I've hidden or folded. Code that's hidden
   inside a region shown, or folded by `without`, never reaches that sample. No code between its first
   and last lines is left out without an ellipsis in its place.
3. A highlight or a mention only moves to a line that clearly corresponds to its old one.
4. No highlight in a notation that README.md names is lost, or left on other code, without my being
   told. Nor is a mention lost without that. But the source decides which lines have highlights inside
   the code, and Prism's offsets aren't read.
5. A missing or ambiguous region leaves the old sample standing. A sample that stands keeps its code,
   highlights and mentions byte for byte, and is reported on every run.
6. Apart from my samples, their highlights and their mentions, my page never changes. A page is never
   left half written.
7. A second run changes nothing.
8. A sample that names a folder shows just what it would if it named its file.
9. Moving a sample's one region, unchanged, to another file in its folder changes nothing on my page.
10. The search reads no file outside the root.

## Other rules
These are the rules that neither SPEC.md nor README.md gives.

### Sources
- A source file is UTF-8, and is below the root folder. Neither `..` nor a link leads out of that. Its byte
  order mark isn't shown.
- A symbolic link to a page of the run is that page. A hard link isn't, since a save leaves it as it
  was. A page has a sample of its own even if that stands, but not if it's only quoted in code.
- Blank lines and markers don't count toward the shared indentation. A tab never equals spaces. If no
  code is visible, the first ellipsis sets the indentation.

### Markers
- A marker's comment starts with any of `/ # - * ; % ! < ( {`, or is `@* *@` or `<?php /* */ ?>`. One
  that has a closer, such as `*/`, has to end its line with it. Spaces inside it are optional.
- A region's name is the word after its marker, so it can't have a space or a `#`. It needs no letter or
  digit, so a CSS file with both `#sample-begin {` and `#sample-end {` has a region named `{`.
- Hidden stretches may nest. Only those marked inside a region count, and they have to pair up there.
- A line that isn't a marker is garbled, in capitals too, if outside quotes it has:
  - any marker's word first, after a comment's signs, as in `/* sample-show */ run()`, `# SAMPLE-HIDE` or
    a `sample-end` with no name. After a word of code, a region's marker is only code;
  - `sample-hide` or `sample-show` as a word anywhere. Signs may set a word off, as in `NOTE:sample-hide`,
    but `.`, `/`, `-` and `_` join it to a name. So `cat sample-hide.txt` and `.sample-hide {` are code;
  - a comment that starts with one of those two spelled with `_`, or carried on by `-` or `_`. Any comment
    that could hold a marker counts, as in `- sample_hide` and `{{ sample_hide }}`. So do `REM`, `dnl`,
    Liquid's comments, and common ones after code, but `f(sample_hide)` is code.
- Quotes have to open and close on one line, and pair up from the left. An apostrophe isn't one, and one
  that starts a word closes nothing.

### Targets
- `without` is a region's name if it ends the target, or follows the `without` that starts the folds. A
  region may be listed twice. An empty target is refused.
- If there are only blank lines and markers between two regions, the blank lines are kept. A garbled or
  lone marker there counts as code, and doesn't hold the sample back. No ellipsis is added before the
  first region or after the last.
- A region is folded even if it's empty. Nested or overlapping folds share one ellipsis, and one that's
  already hidden adds none.
- A new ellipsis is its marker, with the word and the name replaced by `...`. When two merge, the second
  goes, and so do the blank lines between. An ellipsis of `sample-hide` is never merged with another.
- A refusal starts with the first bad name, except in a plain `FILE#REGION`. A whole file is judged before
  the names that follow it. Reports quote the target as it's written.

### Folders
- The search also passes over pipes and devices, and doesn't say what it has passed over. The folder
  that's named may itself be hidden, or a link.
- A region in several files is refused however sound each one is. A folder outside the root is refused
  for that reason even if it names no region.
- In a page of the run, a marker in a sample's code doesn't count for the search. A refresh would remove
  it, and a second run could then find another file than the first did (rule 7).

### Pages
- A folder's pages are its .md, .markdown and .mdx files, apart from links, and those in hidden
  folders or node_modules.
- A comment that starts with the word "sample", and then a word with a `#` or a dot inside it, is
  reported if it shares its line, or isn't spelled `<!-- sample: TARGET -->`. The report quotes that
  word, and the code block stands. That goes for MDX's `{/* sample: TARGET */}` too. Dots at a word's
  ends, as in `.env` and `output...`, aren't inside it.
- Blank lines and one-line comments may come between a sample's comment and its code block.
- A sample may be in a list or a quote. It takes the page's line endings, and its fence grows if the
  code has a run of backticks or tildes that's as long.
- A page is left whole if a code block isn't closed, or holds a line that would open one like it.
  So is one whose samples wouldn't read back as they were written.
- A sample stands if a line of it is outside its fence's margin, or if a line of its excerpt has a
  carriage return, other than its line ending.
- An empty block's highlights and mentions are left for the code that fills it.
- A report's line numbers are those of the page as it is after the run.
- A page's report is printed before the page is saved. So it's printed even if the save then fails,
  and again if an editor saves the page meanwhile. Two runs at once may both print it. If it can't
  be printed, the page isn't saved.

### Highlights
- A sample stands if it has a list of highlights that can't be read, such as `{3-1}`.
- Numbers in braces are highlights, unless they set the first line's number or a size, as in
  `showLineNumbers={5}`, `height={300}` and `maxLines={9}`.
- Any other number on a block's opening line, or in a `{:` row of highlights directly below it, matters if
  the sample has a line with that number, and that line or one below it moves or is lost. The sample then
  stands if the number is plainly a highlight, as in `{1|2}` or `hl_lines=[2]`. If it only may be, as in
  `spot=2`, the sample is refreshed and that run reports it. Numbers inside a name or a title, as in
  `step-2.js` and `"Step 2"`, don't count.
- A list that loses all of its lines is removed. It leaves a space if it was all that parted two
  words, so `js{1}title=a` becomes `js title=a`, but `js{1}:line-numbers` becomes `js:line-numbers`.
- A line that's added among highlighted lines isn't highlighted, but does join a mentioned range.

### Lines
- A light edit keeps more than three quarters of the two lines' words, weighed by length. A number
  weighs as one letter. That has to hold without any comments at the lines' ends, too, and both
  lines have to start with the same signs.
- A line isn't followed into or out of a string of several lines in triple quotes, or a `/*` or
  `<!--` comment that starts its line. Other kinds aren't noticed.
- A line is only followed out of its block with a neighbor that came along, and not if that block
  has what may be an edit of it.
- A line only goes from a block that's still there into another if neither has a new line, or if the
  other is a new function that the first calls.
- A heading that several functions have, such as `if not id:`, doesn't lead a line from one to another. If
  it gains a twin as its function is renamed, another line of that function has to have come along.
- A line isn't followed away from its neighbors if a line between them looks like it, or sets or
  calls the same name.
- A line with no words, such as `}`, is only followed with its block or its surroundings.
- A line that's now out of sight is lost, even if a visible line looks like it:
  - It's folded, or left out between two regions, if it goes there when the old sample is aligned with a
    new one that has that code put back. Code between regions is put back even if it's hidden, but only
    if it has one of the old lines.
  - If the file has its text anywhere that isn't shown, however it's indented, it's lost even if it
    really was edited. So is its `}`, unless other code of its block is followed. But such copies don't
    count against a line that's still shown unchanged.

### Mentions
- Mentions are in English and in digits. Those in code, HTML tags, comments and links are ignored,
  and so is one whose lines the old sample didn't have.
- Links include their titles, their definitions on any row, and a bare `[label]` that the page
  defines. Footnotes are prose, and so is a row such as `[Note]: see line 2`, which defines nothing.
- Code includes `<code>`, `<pre>`, `<script>` and the like, and text that's indented four columns
  more than the block above. Components, notes, definitions and footnotes may indent their prose.
- Mentions count from a block's `linenums`, `linenostart`, `line-numbers`, `showLineNumbers`,
  `startLineNumber` or `startFrom`, if it sets one. Highlights always count from 1.
- A section with no code is about the block just before its heading.
- It's unclear what a mention is about:
  - between two blocks, if its sentence leads into the second with a colon, or has "below",
    "following" or "next" elsewhere in it;
  - after a sample's output, or any other plain block that follows a sample in its section;
  - before its section's first block, if there's code earlier in the page, unless it's in the
    paragraph just above that block or its sentence has one of those words. Even then it's unclear
    if the sentence also has "above", "previous", "preceding" or "earlier";
  - two or more headings after the last block;
  - beside a name in backticks, even with "above" or "below". Emphasis and line
    breaks don't part the two, and a name's letters may be of any script. It's flagged as the next kind is;
  - in "line 6 of your config" or "line 6 in `other.py`", though not "line 6 of the sample". So it is
    after "In `other.py`", and in a sentence with "first example" or "step 2", or one that points
    both ways. Such a mention is flagged if it would move in any sample of the page.
- A mention that may be about either a sample that stands or one whose lines move is flagged, since it
  could otherwise go stale unreported.
- "Line 6 below the loop" and "line 6 above it" don't say which block they're about.
- A mention's number may be emphasized, or be all that's in some backticks, or follow `#` or "number".
- It's unclear which numbers are lines:
  - in "line 3 to 5" and "lines 3-5, 2 files";
  - if one may count the next word, as in "a line 2 pixels wide", "line 2 - 3 retries" and "lines 1
    and 2 more";
  - if they're joined in an unknown way, as in "lines 2/3", "lines 2—4" and "lines 1 (setup) and 3";
  - if one is wrapped to the start of a row and looks like a list's number.
