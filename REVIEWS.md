# Reviews

## 2027-01-06, after "Find a region in whichever file has it"
Tried on the built tool, at 8ddab4f:
- **Folders:** odd file names, odd spellings of a folder, links into and out of the root, a pipe, a byte
  order mark, copies of a region, and a page named twice. I found no bug in the search.
- **Highlights:** 4,000 random changes of target over unchanged code with alike functions, and 24 forms
  of opening line. No folded or left-out line kept its highlight there, apart from the first gap below.
  Then hiding a line, and editing it as it's folded, by hand.
- **Pages:** text that resembles a sample or a mention, pages that quote pages, lists and second runs.
- **Size:** 500 folder samples over 5,000 files take 0.5 s. 500 stale samples with 20,000 repetitive
  lines between two regions take 6 s. A 500 MB text file in the folder costs 5 s and 1.1 GB.
- **Not tried:** unreadable files, a crash, and two runs at once.

### Bugs, worst first
Each command is `refresh-samples p.md`, and each run exits with 0.

**1. Hiding a line moves its highlight and mention to other code.** With this `s.js` and `p.md`:

````text
start()
// sample-hide
app.get('/users', requireLogin, handleUsers)
// sample-show
app.post('/users', requireLogin, handleUsers)
````

````text
<!-- sample: s.js -->
```js {2}
start()
app.get('/users', requireLogin, handleUsers)
```
See line 2.
````

- Right: the highlight is lost and reported, and the mention is flagged. The `app.get` line is still in
  the source, unchanged, so `app.post` doesn't clearly correspond to it (SPEC.md, and rules 3 and 4).
- Seen: `{3}` and "See line 3.", on `app.post`. The report only says that the source has changed.

**2. So does folding a line, or leaving it between two regions, if it was also lightly edited.** Take
the page of bug 1 with the target `s.js without a`, and this `s.js`, where the line has gained a `;`:

````text
start()
// sample-begin a
app.get('/users', requireLogin, handleUsers);
// sample-end a
app.post('/users', requireLogin, handleUsers)
````

- Right: lost and reported, as it is without the `;`. NOTES.md says that a folded line is lost "even if a
  visible line looks like it", and the ticket says the same of a line between two regions.
- Seen: `{3}` and "See line 3.", on `app.post`, with no warning.
- The same happens for `s.js#a b`, where `a` has `start()`, `b` has `app.post`, and the edited line is
  between them. It also happens to a folded route when a formatter turns the file's `'` into `"`.

**3. A sample between two indented code blocks can be passed over, even by `--check`.** `s.js` has
`fresh()` in its region `a`.

````text
Open the block:

    <script setup>

<!-- sample: s.js#a -->
```js
stale()
```

Close it:

    </script>
````

- Right: the sample is refreshed, and `--check` exits with 1. The tags are only quoted code, and readers
  see the sample.
- Seen: nothing is printed, `stale()` stays, and `--check` exits with 0. With `div` for `script` it's
  refreshed. An indented `<!--` hides the next sample in the same way.

**4. A sample that's only quoted in an indented code block is overwritten.** `s.js` is `fresh()`.

````text
Write this:

    <!-- sample: s.js -->
    ```js
    (leave this empty)
    ```
````

- Right: no change (rule 6), as when it's quoted in a fence. No list, note or component holds it, so
  it's code, and NOTES.md says that a comment which is only quoted in code isn't a sample.
- Seen: `(leave this empty)` is replaced by `fresh()`.
- Likewise `refresh-samples --check README.md` takes the three quoted comments under "Naming a folder"
  for samples. That run exits with 1, with "no code block follows the comment".

**5. A mention between `<` and `>` in prose goes stale without a word.** A sample of `b()` and `c()` gains
`a()` at its top. Below it is `While i<n holds, line 2 runs. It stops when i>=n.`
- Right: "line 3". That text isn't an HTML tag, and readers see it.
- Seen: it stays "line 2", and isn't flagged.

**6. A link's address is renumbered.** Below that same sample is `See <https://example.org/charts/line#2>.`
- Right: no change. NOTES.md says that mentions in links are ignored (and rule 6).
- Seen: the address becomes `https://example.org/charts/line#3`.

### Gaps for the owner to decide
These follow from README.md or NOTES.md, but could hurt. I saw each, with no warning and exit code 0.
- A line that's now above the first region or below the last can give its highlight to a lookalike in
  another function. That happened in 102 of the 4,000 random changes. It's NOTES.md's third open question.
- If a region is renamed or deleted, a folder's sample is filled from any file that still has the name.
  I got old code from an editor's `a.js~`, and "your code here" from a page that quotes the markers.
- Hidden files are searched. If only `.env` has the region, `./#cfg` puts its real keys on the page.
- A region inside a hidden stretch is shown in full. So is code below a misspelled `# sample_hide`.
- Paired markers inside a string, and the CSS selectors `#sample-begin {` and `#sample-end {`, are dropped
  from the sample with no ellipsis.
- A highlight follows its line into a JavaScript template string.
- The source's `[!code highlight]` replaces the page's, even if it's on another line.
- These go stale: a `data-line` that counts from `data-start`, a `{: data-line="2"}` below a blank line,
  "L2", "line: 2", `line <b>2</b>` and "the second line".
- A quoted message in prose, such as "SyntaxError at line 2", is renumbered as a mention.
