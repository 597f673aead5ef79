pub fn code_of(text: Str) -> List<Text> { text.split('|').map(line => Text(line)) }

// The new number of each old line, or a dash if it's lost. Bars separate the lines.
pub fn moves(before: Str, after: Str) -> Text {
  pairs = align(code_of(before), code_of(after))
  pairs.forward.map(found => if found is some(to) { "{to + 1}" } else { "-" }).join(" ")
}

test "lines are followed through insertions, deletions and moves" {
  expect moves("a|b|c", "x|a|c") == "2 - 3"
  expect moves("a|b|c", "c|a|b") == "2 3 1"
  expect moves("f:| a| b|g:| c", "g:| c|f:| a| b") == "3 4 5 1 2"
  expect moves("a|b", "try:|  a|  b") == "2 3"
}

test "a repeated line stays with its block" {
  expect moves("if a (| stop|)|if b (| stop|)", "if a (| log| stop|)|if c (| stop|)|if b (| stop|)")
    == "1 3 4 8 9 10"
  expect moves("if a:| stop|if b:| stop", "if b:| stop") == "- - 1 2"
}

test "a wrapped block keeps its own else" {
  expect moves("if a:| x|else:| y", "if b:| if a:|  x| else:|  y|else:| z") == "2 3 4 5"
}

test "a line that was edited where it stands doesn't jump to one that now has its old text" {
  expect moves("[dev]|debug = true|[prod]|debug = false", "[dev]|debug = false|[prod]|debug = true")
    == "1 - 3 -"
  expect moves("[dev]|port = 80|[prod]|port = 81", "[dev]|port = 81|[prod]|port = 82") == "1 2 3 -"
}

test "a line that was wrapped where it stands doesn't jump to a new twin" {
  expect moves("a|save()|b", "a|try:| save()|except:| pass|b|save()") == "1 3 6"
}

test "a line that has gained or lost a twin is lost" {
  expect moves("a|x|b", "a|x|x|b") == "1 - 4"
  expect moves("a|x|x|b", "a|x|b") == "1 - - 3"
  expect moves("}|x", "}|x|x") == "1 -"
  expect moves("x|x|}", "x|}") == "- - 2"
}

test "a brace or a blank line isn't recognized by itself" {
  expect moves("if a (| b|)||c", "while x (| y|)||z") == "- - - - -"
}

test "repeated and blank lines are followed where their surroundings are intact" {
  expect moves("a|x||x|b", "new|a|x||x|b") == "2 3 4 5 6"
  expect moves("a|x|x|b", "a|new|x|x|b") == "1 3 4 5"
  expect moves("a|old|x|x|b", "a|x|x|b") == "1 - 2 3 4"
  expect moves("a|x|b|x|c", "a|b|x|c") == "1 - 2 3 4"
}

test "an edited line is followed where it stands, and so is its block" {
  expect moves("a|timeout = 30|b", "new|a|timeout = 60|b") == "2 3 4"
  expect moves("a|timeout = 30|b", "a|b|timeout = 60") == "1 - 2"
  expect moves("def download(url):| x| x", "def download(url, n):| x| x") == "1 2 3"
  expect moves("a|b|c", "a|try:| b|except:| raise|c") == "1 3 6"
}

test "an edited line with a rival is lost" {
  expect moves("a|timeout = 30|b", "a|timeout = 5|timeout = 60|b") == "1 - 4"
  expect moves("a|timeout = 5|timeout = 30|b", "a|timeout = 60|b") == "1 - - 3"
}

test "a rewritten sample keeps nothing by chance" {
  expect moves("def load():| read()| return None", "def save():| write()| return None") == "- - -"
}

test "code isn't followed into a comment or an ellipsis, or out of one" {
  other = each(
    "# connect to database",
    "// connect(database)",
    "<!-- connect(database) -->",
    `"""connect database"""`,
    "# ... connect database",
    "<?php /* ... connect database */ ?>",
    "pass  # connect to database",
  )
  expect moves("a|connect(database)|b", "a|{other}|b") == "1 - 3"
  expect moves("a|{other}|b", "a|connect(database)|b") == "1 - 3"
}

test "code isn't followed into a comment of several lines" {
  (opener, closer) = each(("/*", "*/"), ("<!-- old:", "-->"), (`"""Usage:`, `"""`))
  inside = each("connect(database)", "connect to database")
  expect moves("a|connect(database)|b", "a|{opener}|{inside}|{closer}|b") == "1 - 5"
  expect moves("{opener}|{inside}|{closer}|b", "a|{opener}|{inside}|{closer}|b") == "2 3 4 5"
}

test "an edited line is followed past its old self in a comment" {
  expect moves("a|timeout = 30|b", "a|# timeout = 30|timeout = 60|b") == "1 3 4"
}

table Statement | text: Str {
  heading       | "if ready:"
  nested        | "  stop()"
  plain         | "stop()"
  short_timeout | "timeout = 1"
  long_timeout  | "timeout = 2"
  brace         | "}"
  blank         | ""
}

fn code_from(statements: [Statement]) -> List<Text> {
  statements.map(each_one => Text(each_one.text))
}

test "a sample that's only indented keeps every line" (statements: List<Statement>) {
  code = code_from(statements)
  for from, to in align(code, code.map(line => "    " + line)).forward { expect to == from }
}

test "any two samples can be aligned" (before: List<Statement>, after: List<Statement>) {
  for from, found in align(code_from(before), code_from(after)).forward {
    to = found else continue
    (old_text, new_text) = (before[from].text.trim(), after[to].text.trim())
    expect old_text == new_text or (old_text.contains("timeout") and new_text.contains("timeout"))
  }
}

type Fate = kept | deleted | kept_below_new_line

test "distinct lines go just where an editor put them" (fates: List<Fate>) {
  var before = List<Text>(), after = List<Text>(), expected = List<Size?>()
  for at, fate in fates {
    before.push("old_{at}()")
    if fate is :kept_below_new_line { after.push("new_{at}()") }
    expected.push(if fate is :deleted { none } else { after.size })
    if fate is not :deleted { after.push("old_{at}()") }
  }

  expect align(before, after).forward == expected
}

// Each of these may be in every function, so its text doesn't say which line it is.
table Common | text: Str        | edited: Str {
  release    | "lock.release()" | "lock.release(1)"
  timeout    | "timeout = 30"   | "timeout = 60"
  finish     | "return result"  | "return result[0]"
}

type LineFate = kept | edited | below_new_line | deleted | commented_out | described | hidden

type FunctionFate = kept | deleted | moved_to_end | below_new_function(List<Common>)

data Function { fate: FunctionFate, body: List<(Common, LineFate)> }

// A line of the new sample, and the old line that it really was.
data Descendant { text: Text, origin: Size? = none }

fn descendants(statement: Common, fate: LineFate, at: Size) -> List<Descendant> {
  same = Descendant { text: "  {statement.text}", origin: at }
  match fate {
    :kept => [same]
    :edited => [Descendant { text: "  {statement.edited}", origin: at }]
    :below_new_line => [Descendant { text: "  new_{at}()" }, same]
    :deleted => []
    :commented_out => [Descendant { text: "  # {statement.text}" }]
    :described => [Descendant { text: "  pass  # {statement.text}" }]
    :hidden => [Descendant { text: "  # ... {statement.text}" }]
  }
}

fn history_of(functions: [Function]) -> (List<Text>, List<Descendant>) {
  var before = List<Text>(), after = List<Descendant>(), moved = List<Descendant>()
  for number, function in functions {
    var lines: List<Descendant> = [Descendant { text: "def old_{number}():", origin: before.size }]
    before.push(lines[0].text)
    for statement, fate in Map.of_pairs(function.body) {
      lines.extend(descendants(statement, fate, before.size))
      before.push("  {statement.text}")
    }

    match function.fate {
      :kept => after.extend(lines)
      :deleted => {}
      :moved_to_end => moved.extend(lines)
      :below_new_function(body) => {
        after.push(Descendant { text: "def new_{number}():" })
        for statement in Set.of(body) { after.push(Descendant { text: "  {statement.text}" }) }
        after.extend(lines)
      }
    }
  }

  (before, after + moved)
}

test "repeated and edited lines go to their true partners" (functions: List<Function>) {
  (before, after) = history_of(functions)
  partners = List.filled_by(before.size, from => after.find_where(line => line.origin == from))
  for from, found in align(before, after.map(line => line.text)).forward {
    if partners[from] is some(to) {
      // Only an edit leaves room for doubt.
      expect found == to or (found is none and after[to].text != before[from])
    } else if found is some(to) {
      // Two lines that vanish together and appear together can't be told from two that moved.
      expect after[to].origin is none and [-1, 1].any(step => {
        neighbor = after.get(to + step) else return false
        neighbor.origin is none
          and partners.get(from + step) is some(none)
          and before[from + step] == neighbor.text
      })
    }
  }
}

const letters: List<Text> = ["a", "b", "}"]

// Every sample of this size that can be made of those three lines.
fn samples_of(size: Size) -> List<List<Text>> {
  List.filled_by(3.pow(size), number => List.filled_by(size, at => letters[number / 3.pow(at) % 3]))
}

// The pairs that don't fit the story that `added` is the only new line.
fn wrong_pairs(longer: [Text], added: Size) -> List<Text> {
  shorter = longer[..added] + longer[added + 1..]
  (short_text, long_text) = (shorter.join("|"), longer.join("|"))
  (growing, shrinking) = (align(shorter, longer).forward, align(longer, shorter).backward)
  var wrong = List<Text>()
  for at in 0..shorter.size {
    partner = if at < added { at } else { at + 1 }
    if (growing[at] else partner) != partner { wrong.push("{short_text} to {long_text}") }
    if (shrinking[at] else partner) != partner { wrong.push("{long_text} to {short_text}") }
  }

  wrong
}

// Among twins, a line may have been added or removed at several places, and each of those is tried.
test "a line among its twins is only followed if every history agrees" {
  for longer in samples_of(each(1..=6)) {
    for added in 0..longer.size { expect wrong_pairs(longer, added) == [] }
  }
}

table Value | text: Str {
  one       | "1"
  two       | "2"
  yes       | "true"
  no        | "false"
}

data Setting { before: Value, after: Value, is_wrapped: Bool }

// Each setting has a section of its own, but nothing is indented to show that.
test "a line whose neighbors stay put never leaves them" (settings: List<Setting>) {
  var before = List<Text>(), after = List<Text>(), partners = List<Size>()
  for at, setting in settings {
    before.extend(["[section_{at}]", "level = {setting.before.text}"])
    partners.push(after.size)
    after.push("[section_{at}]")
    if setting.is_wrapped { after.push("if ready_{at}:") }
    partners.push(after.size)
    after.push("{if setting.is_wrapped { "  " } else { "" }}level = {setting.after.text}")
  }

  for from, found in align(before, after).forward {
    expect found == partners[from] or (found is none and from % 2 == 1)
  }
}

pub table Nest | heading: Str {
  check        | "if not id:"
  attempt      | "try:"
  each_row     | "for row in rows:"
  locked       | "with lock:"
}

pub fn block_of(heading: Str, body: [Text]) -> List<Text> {
  code_of(heading) + body.map(line => "  {line}")
}

pub fn nested(nests: [Nest], body: [Text]) -> List<Text> {
  var lines = copy body
  for nest in nests.first_items(3) { lines = block_of(nest.heading, lines) }
  lines
}

// The wrappers may have the same headings as the code that they wrap, and an `else:` of their own.
test "code that's only wrapped in new blocks is followed" (
  parts: List<(List<Nest>, Bool)>,
  wrappers: List<Nest>,
  has_else: Bool,
) {
  var body = List<Text>()
  for at, (nests, is_branched) in parts.first_items(4) {
    body.extend(nested(nests, ["step_{at}()", "step_{at}_done()"]))
    if is_branched { body.extend(block_of("else:", ["step_{at}_back()"])) }
  }

  var wrapped = nested(wrappers, body)
  if has_else { wrapped.extend(block_of("else:", ["give_up()"])) }
  (before, after) = (block_of("def f():", body), block_of("def f():", wrapped))
  for from, found in align(before, after).forward {
    if before[from].contains("step_") {
      expect found == after.find_where(line => line.trim() == before[from].trim())
    }
  }
}
