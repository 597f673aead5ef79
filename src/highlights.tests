fn lists_in(info: Str) -> List<Highlights> { read(info, Span { start: 0, end: info.size }) }

fn listed(info: Str) -> Text {
  lists_in(info).map(list => list.ranges.map(range => range.written()).join("+")).join("|")
}

fn rewritten(info: Str, positions: [Size]) -> Text {
  edits.apply(info, lists_in(info).filter_map(list => list.rewrite(positions)))
}

test listed {
  `js {2, 4-5}`                     => "2+4-5"
  `js{1}`                           => "1"
  `py title="a" hl_lines="2 4-5"`   => "2+4-5"
  `{ .py hl_lines='3' }`            => "3"
  `js ins={1} del={2}`              => "1|2"
  `js title="a{1}" linenums="5" {}` => ""
  `js showLineNumbers{5} {1}`       => "1"
  `js showLineNumbers={5} {1}`      => "1"
  `js:line-numbers{2}`              => "2"
  `js height={300} maxLines={2}`    => ""
}

test "a list that makes no sense is refused" {
  expect listed(each(`{5-3}`, `{0}`, `{1 2}`, `{1-}`, `{99999999999999999999}`)) fails Unreadable {
    ..,
  }
}

test "a list is rewritten in its own style, and only if it has to be" {
  expect rewritten(`js {1} title="a"`, [4, 1, 3]) == `js {2,4-5} title="a"`
  expect rewritten(`py hl_lines="1"`, [4, 1, 3]) == `py hl_lines="2 4-5"`
  expect rewritten(`js {2, 1}`, [0, 1]) == `js {2, 1}`
}

test "a list with no lines left is removed" {
  expect rewritten(
    each(`js{1}`, `js {1}`, `js mark={1} {2}`, `js data-line={1}`, `js hl_lines="1"`),
    [],
  ) == "js"
  expect rewritten(`js {1} title="a"`, []) == `js title="a"`
}

test "the language isn't joined to what followed a removed list" {
  expect rewritten(`js {1}title="a"`, []) == `js title="a"`
  expect rewritten(each(`js{1}title=a`, `js{1}{2}title=a`, `js {1}{2}title=a`), []) == "js title=a"
}

test "a removed list leaves no space where a sign parts its neighbors" {
  rest = each("", `{lines:true}`, ":line-numbers", ",ignore")
  expect rewritten("js{each(`{1}`, `{1}{2}`)}{rest}", []) == "js{rest}"
}

test "removing a list leaves the other words of its line as they were" {
  list = each(`{1}`, `mark={1}`, `hl_lines="1"`, `{1}{2}`, `{1} {2}`)
  rest = each("", " ", "  ") + each("", `title="a"`, `{lines:true}`, "[a.js]", "#id")
  lead = each("js", `js title="b"`)
  expect rewritten("{lead} {list}{rest}", []).words().list() == "{lead} {rest}".words().list()
}

table Piece | text: Str  | is_list: Bool {
  space     | " "        | false
  list      | `{1}`      | true
  named     | ` ins={1}` | true
  word      | "wrap"     | false
  option    | "title=a"  | false
  id        | "#id"      | false
  file      | "[a.js]"   | false
}

test "however tightly it's written, a removed list still parts the words around it" (
  pieces: List<Piece>,
) {
  info = "js" + pieces.map(piece => piece.text).join("")
  parted = "js" + pieces.map(piece => if piece.is_list { " " } else { piece.text }).join("")
  expect rewritten(info, []).words().list() == parted.words().list()
}

type Position = Int where 0 <= it < 8

test "a rewritten list has exactly its lines" (drawn: List<Position>) {
  positions: List<Size> = Set.of(drawn).keys().map(at => Size(at))
  lists = lists_in(rewritten(each(`js {2-4}`, `py hl_lines="1 3"`), positions))
  for at in 0..10 {
    expect lists.any(list => covers(list.ranges, at + 1)) == positions.has(at)
  }
}
