# Reviews
Each review is of the tool as it was then. README.md gives the bugs that remain, under "Limits".

## 2027-01-06, after "Find a region in whichever file has it"
Tried on the built tool, at 8ddab4f:
- **Folders:** odd file names, odd spellings of a folder, links into and out of the root, a pipe, a byte
  order mark, copies of a region, and a page named twice. I found no bug in the search.
- **Highlights:** 4,000 random changes of target over unchanged code with alike functions, and 24 forms
  of opening line. No folded or left-out line kept its highlight there, apart from the first gap below.
  Then hiding a line, and editing it as it's folded, by hand.
- **Pages:** text that resembles a sample or a mention, pages that quote pages, lists and second runs.
- **Size:** 500 folder samples over 5,000 files take 0.5 s. 500 stale samples with 20,000 repetitive
  lines between two regions take 6 s. A 500 MB text file in the folder costs 5 s and 1.1 GB.
- **Not tried:** unreadable files, a crash, and two runs at once.

### Bugs, worst first
Each command is `refresh-samples p.md`, and each run exits with 0.

**1. Hiding a line moves its highlight and mention to other code.** With this `s.js` and `p.md`:

````text
start()
// sample-hide
app.get('/users', requireLogin, handleUsers)
// sample-show
app.post('/users', requireLogin, handleUsers)
````

````text
<!-- sample: s.js -->
```js {2}
start()
app.get('/users', requireLogin, handleUsers)
```
See line 2.
````

- Right: the highlight is lost and reported, and the mention is flagged. The `app.get` line is still in
  the source, unchanged, so `app.post` doesn't clearly correspond to it (SPEC.md, and rules 3 and 4).
- Seen: `{3}` and "See line 3.", on `app.post`. The report only says that the source has changed.

**2. So does folding a line, or leaving it between two regions, if it was also lightly edited.** Take
the page of bug 1 with the target `s.js without a`, and this `s.js`, where the line has gained a `;`:

````text
start()
// sample-begin a
app.get('/users', requireLogin, handleUsers);
// sample-end a
app.post('/users', requireLogin, handleUsers)
````

- Right: lost and reported, as it is without the `;`. NOTES.md says that a folded line is lost "even if a
  visible line looks like it", and the ticket says the same of a line between two regions.
- Seen: `{3}` and "See line 3.", on `app.post`, with no warning.
- The same happens for `s.js#a b`, where `a` has `start()`, `b` has `app.post`, and the edited line is
  between them. It also happens to a folded route when a formatter turns the file's `'` into `"`.

**3. A sample between two indented code blocks can be passed over, even by `--check`.** `s.js` has
`fresh()` in its region `a`.

````text
Open the block:

    <script setup>

<!-- sample: s.js#a -->
```js
stale()
```

Close it:

    </script>
````

- Right: the sample is refreshed, and `--check` exits with 1. The tags are only quoted code, and readers
  see the sample.
- Seen: nothing is printed, `stale()` stays, and `--check` exits with 0. With `div` for `script` it's
  refreshed. An indented `<!--` hides the next sample in the same way.

**4. A sample that's only quoted in an indented code block is overwritten.** `s.js` is `fresh()`.

````text
Write this:

    <!-- sample: s.js -->
    ```js
    (leave this empty)
    ```
````

- Right: no change (rule 6), as when it's quoted in a fence. No list, note or component holds it, so
  it's code, and NOTES.md says that a comment which is only quoted in code isn't a sample.
- Seen: `(leave this empty)` is replaced by `fresh()`.
- Likewise `refresh-samples --check README.md` takes the three quoted comments under "Naming a folder"
  for samples. That run exits with 1, with "no code block follows the comment".

**5. A mention between `<` and `>` in prose goes stale without a word.** A sample of `b()` and `c()` gains
`a()` at its top. Below it is `While i<n holds, line 2 runs. It stops when i>=n.`
- Right: "line 3". That text isn't an HTML tag, and readers see it.
- Seen: it stays "line 2", and isn't flagged.

**6. A link's address is renumbered.** Below that same sample is `See <https://example.org/charts/line#2>.`
- Right: no change. NOTES.md says that mentions in links are ignored (and rule 6).
- Seen: the address becomes `https://example.org/charts/line#3`.

### Gaps for the owner to decide
These follow from README.md or NOTES.md, but could hurt. I saw each, with no warning and exit code 0.
- A line that's now above the first region or below the last can give its highlight to a lookalike in
  another function. That happened in 102 of the 4,000 random changes. It's NOTES.md's third open question.
- If a region is renamed or deleted, a folder's sample is filled from any file that still has the name.
  I got old code from an editor's `a.js~`, and "your code here" from a page that quotes the markers.
- Hidden files are searched. If only `.env` has the region, `./#cfg` puts its real keys on the page.
- A region inside a hidden stretch is shown in full. So is code below a misspelled `# sample_hide`.
- Paired markers inside a string, and the CSS selectors `#sample-begin {` and `#sample-end {`, are dropped
  from the sample with no ellipsis.
- A highlight follows its line into a JavaScript template string.
- The source's `[!code highlight]` replaces the page's, even if it's on another line.
- These go stale: a `data-line` that counts from `data-start`, a `{: data-line="2"}` below a blank line,
  "L2", "line: 2", `line <b>2</b>` and "the second line".
- A quoted message in prose, such as "SyntaxError at line 2", is renumbered as a mention.

## 2027-01-06, a second look at the same code
The six bugs above haven't been fixed, so these are numbered from 7. Tried on the built tool, at 07fb920:
- **Saving:** 200 runs with a kill at a random moment (131 died of it), and 40 rounds of four runs at once.
  Each page was wholly old or wholly new, and the next run cleared any stray file. Bad pages among good
  ones, a piped page and a pipe as a source are reported. I found no bug here.
- **Highlights:** about 25 edits by hand with nothing hidden or folded, and 35 forms of opening line.
- **Markers:** 25 spellings of a hide marker.
- **Prose:** about 100 phrases and layouts, with HTML, templates, tabs, footnotes and front matter.
  20,000 random pages gave no panic, and no second run changed one.
- **Size:** 25,000 lines of JSON take under 0.1 s, and 5,000 lines of CSV that have all changed take 2 s.
- **Not tried:** files that permissions make unreadable (I ran as root), a full disk, and a power cut.

### Bugs, worst first
Each command is `refresh-samples p.md`. Each run exits with 0, and only says that the source has changed.

**7. A highlight and its mention jump to another function.** Here `find_user` now raises an error, and
`find_order` is new. With this `s.py` and `p.md`:

````text
def find_user(id):
    if not id:
        raise ValueError(id)
    return users[id]

def find_order(id):
    if not id:
        return None
    return orders[id]
````

````text
<!-- sample: s.py -->
```py {3}
def find_user(id):
    if not id:
        return None
    return users[id]
```
See line 3.
````

- Right: the highlight is lost and reported, and the mention is flagged, as they are without `find_order`.
  `find_user` is still there, so a line of another function doesn't clearly correspond (SPEC.md, rule 3).
- Seen: `{8}` and "See line 8.", in `find_order`. The same happens if `find_user` keeps its line and only
  gains a comment, as `return None  # no such user`.

**8. Wrapping a line, or commenting it out, gives its highlight to a new line beside it.** Take the page
of bug 1 and this `s.js`, in which nothing is hidden or folded:

````text
start()
app.get(
  '/users',
  requireLogin,
  handleUsers,
)
app.post('/users', requireLogin, handleUsers)
````

- Right: lost and reported, as it is without `app.post`. The `app.get` call is still in the sample (rule 3).
- Seen: `{7}` and "See line 7.", on `app.post`. They also go there if the old line is kept behind a `// `.

**9. Code between hide markers in Liquid comments is published.** An empty block names this `s.html`:

````text
<p>Hi</p>
{% comment %} sample-hide {% endcomment %}
key=k-123
{% comment %} sample-show {% endcomment %}
````

- Right: the key is hidden, or else the sample stands and is reported, as with `{% # sample-hide %}`.
  NOTES.md says that a marker is only code if it's in quotes, and that a lookalike holds its sample back.
- Seen: all four lines are put on the page. Likewise with `// NOTE: sample-hide` and `# region sample-hide`.

In the rest, `s.js` is `a()`, `b()` and `c()`, and "the sample" is a stale one of it with `b()` and `c()`.

**10. Code in a Jekyll or Hugo code block is rewritten.** Below the sample is:

````text
{% highlight python %}
print("line 1")
print("line 2")
{% endhighlight %}
````

- Right: no change. It's code, and no sample (rule 6, and NOTES.md on mentions in code).
- Seen: `print("line 2")` and `print("line 3")`. Likewise inside `{{< highlight py >}}` and `<textarea>`.

**11. A mention of a line in another file is renumbered.** Below the sample is any one of these:

````text
In the file `other.py`, line 2 sets it.
Line 2 in the `other.py` file.
Line 2 in `Dockerfile` sets it.
See `other.py` line 2.
In your config, line 2 sets it.
Line 2 of the sample output.
````

- Right: it keeps its number, flagged or not, since it isn't about the sample (rules 3 and 6). That's what
  happens to "In `other.py`, line 2" and "Line 2 in `other.py`".
- Seen: each 2 becomes 3.

**12. A mention below an HTML heading is given to the section before.** The page has a plain code block,
then `<h2>Client</h2>`, then `Line 2 calls c.`, then the sample, with blank lines between.
- Right: "Line 3", as with `## Client`. By README.md, one that comes first in its section is about the block below.
- Seen: it stays "Line 2", on `b()`. With the two blocks swapped, it's renumbered by the wrong block.

**13. A bold lead-in goes stale.** The page has a plain code block, then `**Line 2 calls c:**`, then the sample.
- Right: it's flagged. NOTES.md says so of a sentence that leads into the second block with a colon.
- Seen: it stays "Line 2", unflagged. With the two blocks swapped, it's renumbered by the wrong block,
  though it's flagged without the `**`.

**14. An HTML link's words are renumbered.** Below the sample is `See <a href="other.js#L2">line 2</a>.`
- Right: no change, as with `[line 2](other.js#L2)`. NOTES.md says that mentions in links are ignored.
- Seen: `<a href="other.js#L2">line 3</a>`.

### Gaps for the owner to decide
These follow from README.md or NOTES.md, or neither rules them out. I saw each, with no warning and exit code 0.
- Signs inside a line don't count toward a light edit, so a highlight on `if (user.isAdmin) {` goes to
  `if (!user.isAdmin) {`.
- Only indentation makes a block, so a highlight on `debug = true` under TOML's `[dev]` goes to one under `[prod]`.
- A footnote at the page's end is renumbered by the last sample, wherever it's cited. A mention at the top
  of a MkDocs tab is renumbered by the sample in the tab before.
- In "Line 1 calls b and 2 calls c", only the first number moves, which gives "Line 2 calls b and 2 calls c".
  A table's "Line" column, "line no. 2" and "called--line 2--once" go stale.
- These are renumbered: "Address line 2", a title in `+++` front matter, a string in an MDX `export`,
  `{{< ref "line 2" >}}`, `[[line 2]]`, and `step={2}` on an opening line. So is a heading, which breaks links to it.
- Visual Basic's `' sample-hide the 'live' key` passes for a string, so the code below it is published if
  its `sample-show` has such a label too. So is code between `# sample-hide-start` and `# sample-hide-end`.
- If a whole-file source is empty, as after a failed build, its sample is emptied.
- `--check` passes a stale page that's saved as UTF-16. A slip in a comment isn't noticed if the name has no
  dot, as in `<!-- sample Makefile -->`.
