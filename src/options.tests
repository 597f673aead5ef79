// The other numbers on a block's opening line or below it, and the number of its first line.
import server/scenarios { CommandResult, run_command }
import ./helpers { Layout, block, model_page, outcome }
import ./main { with_files }

test "highlights in another notation leave the sample standing if their lines move" {
  info = each(
    `go {hl_lines=[2]}`,
    `go {linenos=table,hl_lines=["2-3"],linenostart=9}`,
    `js {1|2}`,
    `js {all|2}`,
    `js {1} {*|2}`,
    `js {2..3}`,
    `js {"Look here":2}`,
    `js [1-2|3]`,
    `py hl_lines=2`,
    `py linenums="1" highlight="2"`,
    `{.py data-line="2"}`,
    `js focus=2:3`,
    `js lines=L2-L3`,
  )
  page = block(info, "a|b|c") + "See line 2."
  expect outcome(page, "x|a|b|c")
    == (page, "1: a#b: not refreshed: can't read the highlighted lines `{info}`")
  expect outcome(page, "a|b|c|x") == (block(info, "a|b|c|x") + "See line 2.", "")
  expect outcome(block(info, ""), "a|b") == (block(info, "a|b"), "")
}

test "any other number that may be a line's is reported if that line moves" {
  info = each(`js spot=2`, `js 2-3`, `js:2`, `js tabSize={2}`, `js file=a.js#L2`)
  expect outcome(block(info, "a|b"), "x|a|b")
    == (
      block(info, "x|a|b"),
      "1: lines have moved, so check that no number in `{info}` is a line's",
    )
}

test "numbers that aren't lines are let be" {
  info = each(
    `python3`,
    `x86-64`,
    `js title="Step 2"`,
    `js title=step-2.js`,
    `py [Python 2]`,
    `py linenums="1"`,
    `js showLineNumbers={2}`,
    `js height={300} delay=0`,
  )
  expect outcome(block(info, "a|b"), "x|a|b") == (block(info, "x|a|b"), "")
}

table Notation  | text: Str {
  space         | " "
  name          | " spot="
  known_name    | " hl_lines="
  open_brace    | `{`
  close_brace   | `}`
  open_bracket  | "["
  close_bracket | "]"
  quote         | `"`
  bar           | "|"
  comma         | ","
  colon         | ":"
}

test "no notation leaves a highlight behind unreported" (
  before: List<Notation>,
  after: List<Notation>,
) {
  (lead, rest) = (before.map(piece => piece.text).join(""), after.map(piece => piece.text).join(""))
  opener = each(`{`, "[", "|", " spot=", ` spot="`)
  (page, problems) = outcome(block("js {lead}{opener}2{rest}", "a|b"), "x|a|b")
  expect not problems.is_empty() or (page.has('3') and not page.has('2'))
}

test "each sample's numbers are judged by themselves" with scenarios {
  page = [`{1|2}`, `{3-1}`, "spot=2", `{2-9}`]
    .map(info => "<!-- sample: a.js -->\n```js {info}\nconnect()\nsend()\n```\n")
    .join("")
  stdout = """
    p.md:1: a.js: not refreshed: can't read the highlighted lines `js \{1|2}`
    p.md:6: a.js: not refreshed: can't read the highlighted lines `3-1`
    p.md:11: a.js: the source has changed
    p.md:11: lines have moved, so check that no number in `js spot=2` is a line's
    p.md:17: a.js: the source has changed
    p.md:18: dropped a highlight that was past the sample's last line

    """
  with_files([("a.js", "setup()\nconnect()\nsend()\n"), ("p.md", page)], () => {
    expect run_command("p.md") == CommandResult { exit_code: 1, stdout }
  })
}

test "a highlight below the block leaves the sample standing if its line moves" {
  row = `{: data-line="2"}`
  page = block("js", "connect()|send()") + row
  expect outcome(page, "setup()|connect()|send()")
    == (page, "1: a#b: not refreshed: can't read the highlighted lines `{row}`")
  longer = "connect()|send()|close()"
  expect outcome(page, longer) == (block("js", longer) + row, "")
}

test "any other row below the block doesn't hold the sample back" {
  row = each(
    `{: .wide tabindex="2"}`,
    `See {: data-line="2"}`,
    "\n\{: hl_lines=2}",
    `- {: hl_lines=2}`,
  )
  expect outcome(block("js", "a|b") + row, "x|a|b") == (block("js", "x|a|b") + row, "")
}

table Attribute | before: Str     | after: Str {
  quoted        | `data-line="`   | `"`
  single_quoted | `data-line='`   | `'`
  bare          | `data-line=`    | ""
  list          | `data-line="9,` | `"`
  range         | `data-line="`   | `-9"`
  pygments      | `hl_lines="9 `  | `"`
  hugo          | `hl_lines=[`    | `]`
}

type LineNumber = Int where 1 <= it <= 4

test "a highlight below a block holds it back just as data-line on its opening line does" (
  attribute: Attribute,
  number: LineNumber,
  are_kept: [Bool; 4],
  layout: Layout,
) {
  lead = each(`{:`, `{: `, `{: .wide title="Step 1" `)
  row = "{lead}{attribute.before}{number}{attribute.after}{each("", " #id ")}}"
  old_code: List<Text> = ["a", "b", "c", "d"]
  var new_code: List<Text> = each([], ["x"])
  for at, line in old_code {
    if are_kept[at] { new_code.push(line) }
  }

  new_code.push("end")
  code = new_code.join("|")
  page = model_page(layout, old_code, [], [row])
  (_, problems_on_top) = outcome(block("js data-line=\"{number}\"", "a|b|c|d"), code)
  if problems_on_top.is_empty() {
    expect new_code[number - 1] == old_code[number - 1]
    expect outcome(page, code) == (model_page(layout, new_code, [], [row]), "")
  } else {
    expect outcome(page, code)
      == (page, "2: a#b: not refreshed: can't read the highlighted lines `{row}`")
  }
}

test "mentions count from the number that the first line is given" {
  info = `py linenums="10" hl_lines="2"`
  expect outcome(block(info, "a|b") + "Line 11, not line 2.", "x|a|b").0
    == block(info.replace("2", "3"), "x|a|b") + "Line 12, not line 2."
}

test "mentions count from Pandoc's startFrom" {
  info = `{.js .numberLines startFrom="10"}`
  (page, problems) = outcome(
    block(info, "connect()|send()") + "\nIt connects on line 10, and sends on line 11.",
    "setup()|connect()",
  )
  expect page
    == block(info, "setup()|connect()")
      + "\nIt connects on line 11, and sends on line 11<!-- check line -->."
  expect problems
    == `7: check "line 11", and then remove its <!-- check line -->: its code is gone or has changed`
}

// Written out from the tools that read them, and not from the list that the code has.
table Numbered | before: Str                     | after: Str {
  mkdocs       | `py linenums="`                 | `"`
  hugo         | `go {linenos=true,linenostart=` | `}`
  vitepress    | "ts:line-numbers="              | ""
  rehype       | `js showLineNumbers{`           | `}`
  docusaurus   | "js showLineNumbers="           | ""
  expressive   | "js startLineNumber="           | ""
  pandoc       | `{.js .numberLines startFrom="` | `"}`
  bare_pandoc  | `{.js startFrom=`               | ` .numberLines}`
}

test "a mention follows its code, whichever tool numbers the block" (tool: Numbered, first: u16) {
  info = "{tool.before}{first}{tool.after}"
  expect outcome(block(info, "a|b") + "See line {first}.", "x|a|b")
    == (block(info, "x|a|b") + "See line {Int(first) + 1}.", "")
}
