# Notes

## Open questions
- Should a line be lost if its block is now hidden or left out, and a like block has the very same line?
  The ticket says that a line that's still shown unchanged is followed, whatever copies the file has. So if
  a comment goes from `#list` to `#add`, a highlight on `res.end()` can go from one route to the other.

## Rules that must always hold
1. Every visible line of a sample equals its source line, apart from the indentation that they share,
   and comes once, in the file's order.
2. A sample shows all the code of its regions, except for what I've hidden or folded. Code that's hidden
   inside a region shown, or folded by `without`, never reaches that sample. No code between its first
   and last lines is left out without an ellipsis in its place.
3. A highlight or a mention only moves to a line that clearly corresponds to its old one.
4. No highlight in a notation that README.md names is lost, or left on other code, without my being
   told. Nor is a mention lost without that. But the source decides which lines have highlights inside
   the code, and Prism's offsets aren't read.
5. A missing or ambiguous region leaves the old sample standing. A sample that stands keeps its code,
   highlights and mentions byte for byte, and is reported on every run.
6. Apart from my samples, their highlights and their mentions, my page never changes. A page is never
   left half written.
7. A second run changes nothing.
8. A sample that names a folder shows just what it would if it named its file.
9. Moving a sample's one region, unchanged, to another file in its folder changes nothing on my page.
10. The search reads no file outside the root.

## Other rules
### Sources
- A source file is UTF-8, and is below the root folder. Neither `..` nor a link leads out of that.
- A symbolic link to a page of the run is that page. A hard link isn't, since a save leaves it as it
  was. A page has a sample of its own even if that stands, but not if it's only quoted in code.
- A marker's comment starts with any of `/ # - * ; % ! < ( {`, or is `@* *@` or `<?php /* */ ?>`. One
  that has a closer, such as `*/`, has to end its line with it. Spaces inside it are optional.
- A marker is only code if it's in quotes that open and close on its line. So is a region's marker
  after a word of code.
- A sample stands if a line of its region looks like a marker but isn't one, as with
  `/* sample-show */ run()`, `run()  // sample-hide`, `# SAMPLE-HIDE` or a `sample-end` with no name.
- A line that isn't a marker is garbled if it has `sample-hide` or `sample-show` as a word outside quotes,
  however many words come first. Signs may set a word off, as in `NOTE:sample-hide`, but `.`, `/`, `-` and
  `_` join it to a name. So `cat sample-hide.txt`, `.sample-hide {` and `echo "sample-hide"` are code.
- A comment is garbled if it starts with either word spelled with `_`, or carried on by `-` or `_`. Any
  comment that could hold a marker counts, so `- sample_hide` and `{{ sample_hide }}` are garbled. So do
  `REM`, `dnl`, Liquid's comments, and common ones after code, but `f(sample_hide)` is code.
 from the left. An apostrophe isn't one, and one that starts a word closes nothing.
- A region's name is the word after its marker, so it can't have a space or a `#`.
- Hidden stretches may nest. Only those marked inside a region count, and they have to pair up there.
- Blank lines and markers don't count toward the shared indentation. A tab never equals spaces. If no
  code is visible, the first ellipsis sets the indentation.
- Sources are read without knowing their language, and a name needs no letter or digit. So a CSS file
  with both `#sample-begin {` and `#sample-end {` has a region named `{`, and those lines are left out.

### Targets
- A target is `FILE` or `FILE#REGION…`, and then perhaps `without REGION…`. The file's name ends at the
  last `#`, or else at the first ` without `. Spaces separate the names.
- `without` is a region's name if it comes first after `#`, ends the target, or follows the `without`
  that starts the folds. An empty target is refused.
- A whole file counts as one region. Its byte order mark isn't shown.
- Several regions are shown in the file's order, and may nest, overlap or be listed twice.
- If there's code between two regions, one ellipsis replaces everything between. If there are only blank
  lines and markers, the blank lines are kept. A garbled or lone marker there counts as code, and
  doesn't hold the sample back. Nothing is added before the first region or after the last.
- Each region after `without` is folded into an ellipsis, even if it's empty. Nested or overlapping ones
  share one, and one that's already hidden adds none. Both of its markers have to be inside one and
  the same region shown, or else the sample stands.
- A new ellipsis is the marker at which the omission starts, with its word and name replaced by `...`.
  If only blank lines, or none, come between two new ones, the second goes, and so do those lines.
  An ellipsis of `sample-hide` is never merged with another.
- Every name has to be a sound region, after `without` too, or else the whole sample stands. Except in
  a plain `FILE#REGION`, the reason starts with the first bad name. A whole file is judged before the
  names that follow it. Reports quote the target as it's written.

### Folders
- A `FILE` that ends in `/` is a folder, and `./` is the root. It stands for the one file below it, at any
  depth, that has a begin or end marker for every name before `without`. The comment is never rewritten.
- Below the folder, the search passes over links, hidden folders, node_modules, files that aren't UTF-8,
  pipes and devices, without a word. Hidden files are searched, and the folder itself may be hidden or a link.
- If no file has the regions, or there's no such folder, the reason is `not found in the folder`. If
  several do, it's `the region is marked more than once, in a.js and b.js`, however sound each one is.
- A page that quotes a marker in a code block has that region too, so it can hold back a sample of `./`.
- If a file or folder can't be read, each sample of the folder stands, with the error as its reason, since
  it may have the region too.
- With no `#` after the folder, the reason is `a folder needs a region`. But a folder outside the root is
  refused first, as a file there is.
- In a page of the run, a marker in a sample's code doesn't count for the search. A refresh would remove
  it, and a second run could then find another file than the first did (rule 7).

### Pages
- Pages are Markdown, a sample is a fenced code block under a `<!-- sample: TARGET -->` comment,
  and regions are marked by comments in the source.
- A folder's pages are its .md, .markdown and .mdx files, apart from links, and those in hidden
  folders or node_modules.
- A comment that starts with the word "sample", and then a word with a `#` or a dot inside it, is
  reported if it shares its line, or isn't spelled `<!-- sample: TARGET -->`. The report quotes that
  word, and the code block stands. That goes for MDX's `{/* sample: TARGET */}` too. Dots at a word's
  ends, as in `.env` and `output...`, aren't inside it.
- Blank lines and one-line comments may come between a sample's comment and its code block.
- A sample may be in a list or a quote. It takes the page's line endings, and its fence grows if the
  code has a run of backticks or tildes that's as long.
- A page is left whole if a code block isn't closed, or holds a line that would open one like it.
  So is one whose samples wouldn't read back as they were written.
- A sample stands if a line of its excerpt has a carriage return, other than its line ending.
- A sample stands if a line of it is outside its fence's margin, or its highlights can't be read.
- Numbers in braces are highlights, unless they set the first line's number or a size, as in
  `showLineNumbers={5}`, `height={300}` and `maxLines={9}`.
- A highlight that can't be rewritten, such as Hugo's or Slidev's, holds its sample back when lines
  move, since refreshing would put it on the wrong code.
- Any other number on a block's opening line matters if the line with that number, or one below it,
  moves or is lost. The sample then stands if the number is plainly a highlight, as in `{1|2}` or
  `hl_lines=[2]`. If it only may be, as in `spot=2`, the sample is refreshed and that run reports it.
  Numbers inside a name or a title, as in `step-2.js` and `"Step 2"`, don't count.
- The numbers in a `{:` row with `data-line` or `hl_lines` are judged in the same way, and are never
  rewritten. A row that's any further from the closing fence isn't noticed.
- Prism's `data-start` and `data-line-offset` aren't read. So a `data-line` that's past the sample's
  length doesn't hold it back, on the opening line or below.
- Highlights inside the code are counted, and not compared line by line. So if the page marks `send()`
  and the source marks `connect()`, the source's highlight replaces the page's, and the run exits with 0.
- If `without` folds a line that has a highlight inside its code, the sample has fewer of those, so it
  stands and is reported, as it does when such a line is hidden. It keeps its code until I empty its block.
- A list that loses all of its lines is removed. It leaves a space if it was all that parted two
  words, so `js{1}title=a` becomes `js title=a`, but `js{1}:line-numbers` becomes `js:line-numbers`.
- An empty block's highlights and mentions are left for the code that fills it.
- A report's line numbers are those of the page as it is after the run.
- A page's report is printed before the page is saved. So it's printed even if the save then fails,
  and again if an editor saves the page meanwhile. Two runs at once may both print it. If it can't
  be printed, the page isn't saved.

### Lines
- When it's in doubt whether a line clearly corresponds, its highlight is reported as lost and not
  guessed.
- A light edit keeps more than three quarters of the two lines' words, weighed by length. A number
  weighs as one letter. That has to hold without any comments at the lines' ends, too, and both
  lines have to start with the same signs.
- A line isn't followed into or out of a string of several lines in triple quotes, or a `/*` or
  `<!--` comment that starts its line. Other kinds aren't noticed.
- A line is only followed out of its block with a neighbor that came along, and not if that block
  has what may be an edit of it.
- Where a copy can't be told from a move, the line is lost. So it only goes from a block that's still
  there into another if neither has a new line, or if the other is a new function that the first calls.
  Code that's only wrapped in a new block hasn't left its own.
- A heading that several functions have, such as `if not id:`, doesn't lead a line from one to another. If
  it gains a twin as its function is renamed, another line of that function has to have come along.
- A line isn't followed away from its neighbors if a line between them looks like it, or sets or
  calls the same name.
- A line that `without` now folds is lost, even if a visible line looks like it. To tell, the old sample
  is also aligned with what the new one would be if nothing were folded.
- So is a line that's now left out between two regions, even if it's hidden there. To tell, the old sample
  is also aligned with what the new one would be with that code put back, if that has any of its lines.
- If the file has an old line anywhere that the sample doesn't show, however it's indented, that line never
  goes to one that only resembles it, even if it really was edited. Its `}` is lost too, unless other code
  of its block is followed. A line that's still shown unchanged is followed, whatever copies the file has.
- A line with no words, such as `}`, is only followed with its block or its surroundings.
- A line that's added among highlighted lines isn't highlighted, but does join a mentioned range.

### Mentions
- A mention whose line is lost keeps its number and gets a `<!-- check line -->` comment, since a
  later run couldn't otherwise tell that it's stale.
- Mentions are in English and in digits. Those in code, HTML tags, comments and links are ignored,
  and so is one whose lines the old sample didn't have.
- Links include their titles, their definitions on any row, and a bare `[label]` that the page
  defines. Footnotes are prose, and so is a row such as `[Note]: see line 2`, which defines nothing.
- Code includes `<code>`, `<pre>`, `<script>` and the like, and text that's indented four columns
  more than the block above. Components, notes, definitions and footnotes may indent their prose.
- Mentions count from a block's `linenums`, `linenostart`, `line-numbers`, `showLineNumbers`,
  `startLineNumber` or `startFrom`, if it sets one. Highlights always count from 1.
- A section with no code is about the block just before its heading.
- It's unclear what a mention is about:
  - between two blocks, if its sentence leads into the second with a colon, or has "below",
    "following" or "next" elsewhere in it;
  - after a sample's output, or any other plain block that follows a sample in its section;
  - before its section's first block, if there's code earlier in the page, unless it's in the
    paragraph just above that block or its sentence has one of those words. Even then it's unclear
    if the sentence also has "above", "previous", "preceding" or "earlier";
  - two or more headings after the last block;
  - beside a name in backticks, as README.md gives it, even with "above" or "below". Emphasis and line
    breaks don't part the two, and a name's letters may be of any script. It's flagged as the next kind is;
  - in "line 6 of your config" or "line 6 in `other.py`", though not "line 6 of the sample". So it is
    after "In `other.py`", and in a sentence with "first example" or "step 2", or one that points
    both ways. Such a mention is flagged if it would move in any sample of the page.
- A mention that may be about either a sample that stands or one whose lines move is flagged, since it
  could otherwise go stale unreported.
- "Line 6 below the loop" and "line 6 above it" don't say which block they're about.
- A mention's number may be emphasized, or be all that's in some backticks, or follow `#` or "number".
- It's unclear which numbers are lines:
  - in "line 3 to 5" and "lines 3-5, 2 files";
  - if one may count the next word, as in "a line 2 pixels wide", "line 2 - 3 retries" and "lines 1
    and 2 more";
  - if they're joined in an unknown way, as in "lines 2/3", "lines 2—4" and "lines 1 (setup) and 3";
  - if one is wrapped to the start of a row and looks like a list's number.
