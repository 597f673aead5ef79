import ./helpers { block, outcome }

fn lists_in(info: Str) -> List<Highlights> { read(info, Span { start: 0, end: info.size }) }

fn listed(info: Str) -> Text {
  lists_in(info).map(list => list.ranges.map(range => range.written()).join("+")).join("|")
}

fn rewritten(info: Str, positions: [Size]) -> Text {
  edits.apply(info, lists_in(info).filter_map(list => list.rewrite(positions)))
}

test listed {
  `js {2, 4-5}`                     => "2+4-5"
  `js{1}`                           => "1"
  `py title="a" hl_lines="2 4-5"`   => "2+4-5"
  `{ .py hl_lines='3' }`            => "3"
  `js ins={1} del={2}`              => "1|2"
  `js title="a{1}" linenums="5" {}` => ""
  `js showLineNumbers{5} {1}`       => "1"
  `js showLineNumbers={5} {1}`      => "1"
  `js:line-numbers{2}`              => "2"
  `js height={300} maxLines={2}`    => ""
}

test "a list that makes no sense is refused" {
  expect listed(each(`{5-3}`, `{0}`, `{1 2}`, `{1-}`, `{99999999999999999999}`)) fails Unreadable {
    ..,
  }
}

test "a list is rewritten in its own style, and only if it has to be" {
  expect rewritten(`js {1} title="a"`, [4, 1, 3]) == `js {2,4-5} title="a"`
  expect rewritten(`py hl_lines="1"`, [4, 1, 3]) == `py hl_lines="2 4-5"`
  expect rewritten(`js {2, 1}`, [0, 1]) == `js {2, 1}`
}

test "a list with no lines left is removed" {
  expect rewritten(
    each(`js{1}`, `js {1}`, `js mark={1} {2}`, `js data-line={1}`, `js hl_lines="1"`),
    [],
  ) == "js"
  expect rewritten(`js {1} title="a"`, []) == `js title="a"`
}

test "the language isn't joined to what followed a removed list" {
  expect rewritten(`js {1}title="a"`, []) == `js title="a"`
  expect rewritten(each(`js{1}title=a`, `js{1}{2}title=a`, `js {1}{2}title=a`), []) == "js title=a"
}

test "a removed list leaves no space where a sign parts its neighbors" {
  rest = each("", `{lines:true}`, ":line-numbers", ",ignore")
  expect rewritten("js{each(`{1}`, `{1}{2}`)}{rest}", []) == "js{rest}"
}

test "removing a list leaves the other words of its line as they were" {
  list = each(`{1}`, `mark={1}`, `hl_lines="1"`, `{1}{2}`, `{1} {2}`)
  rest = each("", " ", "  ") + each("", `title="a"`, `{lines:true}`, "[a.js]", "#id")
  lead = each("js", `js title="b"`)
  expect rewritten("{lead} {list}{rest}", []).words().list() == "{lead} {rest}".words().list()
}

table Piece | text: Str  | is_list: Bool {
  space     | " "        | false
  list      | `{1}`      | true
  named     | ` ins={1}` | true
  word      | "wrap"     | false
  option    | "title=a"  | false
  id        | "#id"      | false
  file      | "[a.js]"   | false
}

test "however tightly it's written, a removed list still parts the words around it" (
  pieces: List<Piece>,
) {
  info = "js" + pieces.map(piece => piece.text).join("")
  parted = "js" + pieces.map(piece => if piece.is_list { " " } else { piece.text }).join("")
  expect rewritten(info, []).words().list() == parted.words().list()
}

type Position = Int where 0 <= it < 8

test "a rewritten list has exactly its lines" (drawn: List<Position>) {
  positions: List<Size> = Set.of(drawn).keys().map(at => Size(at))
  lists = lists_in(rewritten(each(`js {2-4}`, `py hl_lines="1 3"`), positions))
  for at in 0..10 {
    expect lists.any(list => covers(list.ranges, at + 1)) == positions.has(at)
  }
}

test "highlights move with their lines, and a new line among them isn't highlighted" {
  expect outcome(block(`js {2-3}`, "a|b|c"), "x|a|b|y|c") == (block(`js {3,5}`, "x|a|b|y|c"), "")
}

test "a lost highlight is dropped and reported" {
  expect outcome(block(`js {1-2}`, "a|b"), "x|b")
    == (block(`js {2}`, "x|b"), "2: lost the highlight on line 1, `a`")
  expect outcome(block(`js {2-9999999999}`, "a|b"), "b")
    == (block(`js {1}`, "b"), "2: dropped a highlight that was past the sample's last line")
}

test "an empty block keeps the highlights that it was given" {
  expect outcome(block(`js {2}`, ""), "a|b") == (block(`js {2}`, "a|b"), "")
}

test "highlights that can't be read leave the sample standing" {
  page = block(`js {3-1}`, "a")
  expect outcome(page, "b")
    == (page, "1: a#b: not refreshed: can't read the highlighted lines `3-1`")
}

test "a fence can grow as its highlights go" {
  expect outcome(block(`{1}`, "a"), "```").0 == "<!-- sample: a#b -->\n````\n```\n````\n"
}

test "notes keep their line when the lists before them are removed" {
  expect outcome(block(`js inserted={1} {2}`, "a|b"), "c").1
    == "2: lost the highlight on line 1, `a`\n2: lost the highlight on line 2, `b`"
}

test "a highlight that's only in the page's code leaves the sample standing" {
  page = each(
    block("js", "connect()|send() // [!code highlight]"),
    block("js", "connect()|// highlight-next-line|send()"),
    block(`{code-block} js`, ":emphasize-lines: 2||connect()|send()"),
  )
  expect outcome(page, "setup()|connect()|send()")
    == (page, "1: a#b: not refreshed: its code has highlights that the source doesn't")
}

test "a highlight that's in the source's code too doesn't hold the sample back" {
  code = "setup()|connect()|send(data) // [!code highlight]"
  expect outcome(block("js", "connect()|send() // [!code highlight]"), code)
    == (block("js", code), "")
}

// Written out from the tools that read them, and not from the list that the code has.
table CodeLine | text: Str                              | is_highlight: Bool {
  plain        | "run()"                                | false
  lookalike    | "highlight(line) // [code] [!note]"    | false
  vitepress    | "run() // [!code highlight]"           | true
  diff         | "run() # [!code ++]"                   | true
  next_line    | "// highlight-next-line"               | true
  same_line    | "run() /* highlight-line */"           | true
  stretch      | "<!-- highlight-start -->"             | true
  myst         | ":emphasize-lines: 2"                  | true
  two_in_one   | "run() // [!code focus] [!code error]" | true
}

test "a sample stands just if it would be left with fewer highlights in its code" (
  before: List<CodeLine>,
  after: List<CodeLine>,
) {
  old_code = "old()|" + before.map(line => line.text).join("|")
  new_code = "new()|" + after.map(line => line.text).join("|")
  page = block("js", old_code)
  expected = if before.count(line => line.is_highlight) > after.count(line => line.is_highlight) {
    (page, "1: a#b: not refreshed: its code has highlights that the source doesn't")
  } else {
    (block("js", new_code), "")
  }

  expect outcome(page, new_code) == expected
}
