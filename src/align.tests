import server/scenarios { CommandResult, read_file, run_command }
import ./main { with_files }
import ./runs { expect_lost }

fn code_of(text: Str) -> List<Text> { text.split('|').map(line => Text(line)) }

// The new number of each old line, or a dash if it's lost. Bars separate the lines.
fn moves(before: Str, after: Str) -> Text {
  pairs = align(code_of(before), code_of(after))
  pairs.forward.map(found => if found is some(to) { "{to + 1}" } else { "-" }).join(" ")
}

test "lines are followed through insertions, deletions and moves" {
  expect moves("a|b|c", "x|a|c") == "2 - 3"
  expect moves("a|b|c", "c|a|b") == "2 3 1"
  expect moves("f:| a| b|g:| c", "g:| c|f:| a| b") == "3 4 5 1 2"
  expect moves("a|b", "try:|  a|  b") == "2 3"
}

test "a repeated line stays with its block" {
  expect moves("if a (| stop|)|if b (| stop|)", "if a (| log| stop|)|if c (| stop|)|if b (| stop|)")
    == "1 3 4 8 9 10"
  expect moves("if a:| stop|if b:| stop", "if b:| stop") == "- - 1 2"
}

test "a statement that left one block and came to another isn't the same line" {
  expect moves("f:| return x|g:| return y", "f:| pass|g:| return x") == "1 - 3 4"
  expect moves("f:| return x", "f:| pass|g:| return x") == "1 -"
}

test "a line isn't followed to another block by a neighbor that's there by chance" {
  expect moves("f:| return x|h:", "g:| return x|h:") == "- - 3"
  expect moves("f:| open| close", "f:| close|g:| open| close") == "1 - 2"
}

test "lines that move to another block together are followed" {
  expect moves("f:| a| b| c", "f:| g()| c|g:| a| b") == "1 5 6 3"
  expect moves("f:| a| b", "g:| a| b") == "- 2 3"
}

test "lines only go to another block if that's plainly a move" {
  expect moves("f:| a| b| c|g:| d", "f:| c|g:| a| b| d") == "1 4 5 2 3 6"
  expect moves("f:| if x:|  a| c", "f:| g()| c|def g():| if x:|  a| new") == "1 5 6 3"
  expect moves("f:| a| b| c", "f:| new| c|g:| a| b") == "1 - - 3"
  expect moves("def f(x):| a| b", "def g(x):| a| b|def f(y):| new") == "- - -"
  expect moves("f:| a| b| c", "f:| c|g:| a| b| new") == "1 - - 2"
}

test "a heading that several functions have doesn't say which one a line is in" {
  before = "f:| if x:|  a| b|g:| if x:|  c| d"
  expect moves(before, "f:| if x:|  c| b|g:| if x:|  a| d") == "1 2 - 4 5 6 - 8"
  expect moves(before, before.replace("f:", "renamed:")) == "- - 3 4 5 6 7 8"
  expect moves("f:| if x:|  a", "renamed:| if x:|  new|g:| if x:|  a") == "- - -"
  expect moves("f:| if x:|  a| b", "renamed:| if x:|  a| b|g:| if x:|  new") == "- - 3 4"
  expect moves("if x:| a", "if x:| new|g:| if x:|  a") == "1 -"
}

test "a wrapped block keeps its own else" {
  expect moves("if a:| x|else:| y", "if b:| if a:|  x| else:|  y|else:| z") == "2 3 4 5"
}

test "a line that was copied and then edited isn't followed to its copy" {
  expect moves("f:| a| timeout = 30", "g:| a| timeout = 30|f:| timeout = 60") == "4 - 5"
}

test "a line that was edited where it stands doesn't jump to one that now has its old text" {
  expect moves("[dev]|debug = true|[prod]|debug = false", "[dev]|debug = false|[prod]|debug = true")
    == "1 - 3 -"
  expect moves("[dev]|port = 80|[prod]|port = 81", "[dev]|port = 81|[prod]|port = 82") == "1 2 3 -"
}

test "a line that was wrapped where it stands doesn't jump to a new twin" {
  expect moves("a|save()|b", "a|try:| save()|except:| pass|b|save()") == "1 3 6"
}

test "a line that has gained or lost a twin is lost" {
  expect moves("a|x|b", "a|x|x|b") == "1 - 4"
  expect moves("a|x|x|b", "a|x|b") == "1 - - 3"
  expect moves("}|x", "}|x|x") == "1 -"
  expect moves("x|x|}", "x|}") == "- - 2"
}

test "a brace or a blank line isn't recognized by itself" {
  expect moves("if a (| b|)||c", "while x (| y|)||z") == "- - - - -"
}

test "repeated and blank lines are followed where their surroundings are intact" {
  expect moves("a|x||x|b", "new|a|x||x|b") == "2 3 4 5 6"
  expect moves("a|x|x|b", "a|new|x|x|b") == "1 3 4 5"
  expect moves("a|old|x|x|b", "a|x|x|b") == "1 - 2 3 4"
  expect moves("a|x|b|x|c", "a|b|x|c") == "1 - 2 3 4"
}

test "an edited line is followed where it stands, and so is its block" {
  expect moves("a|timeout = 30|b", "new|a|timeout = 60|b") == "2 3 4"
  expect moves("a|timeout = 30|b", "a|b|timeout = 60") == "1 - 2"
  expect moves("def download(url):| x| x", "def download(url, n):| x| x") == "1 2 3"
  expect moves("a|b|c", "a|try:| b|except:| raise|c") == "1 3 6"
}

test "an edited line with a rival is lost" {
  expect moves("a|timeout = 30|b", "a|timeout = 5|timeout = 60|b") == "1 - 4"
  expect moves("a|timeout = 5|timeout = 30|b", "a|timeout = 60|b") == "1 - - 3"
}

test "a rewritten sample keeps nothing by chance" {
  expect moves("def load():| read()| return None", "def save():| write()| return None") == "- - -"
}

test "code isn't followed into a comment or an ellipsis, or out of one" {
  other = each(
    "# connect to database",
    "// connect(database)",
    "<!-- connect(database) -->",
    `"""connect database"""`,
    "# ... connect database",
    "<?php /* ... connect database */ ?>",
    "pass  # connect to database",
  )
  expect moves("a|connect(database)|b", "a|{other}|b") == "1 - 3"
  expect moves("a|{other}|b", "a|connect(database)|b") == "1 - 3"
}

test "code isn't followed into a comment of several lines" {
  (opener, closer) = each(("/*", "*/"), ("<!-- old:", "-->"), (`"""Usage:`, `"""`))
  inside = each("connect(database)", "connect to database")
  expect moves("a|connect(database)|b", "a|{opener}|{inside}|{closer}|b") == "1 - 5"
  expect moves("{opener}|{inside}|{closer}|b", "a|{opener}|{inside}|{closer}|b") == "2 3 4 5"
}

test "an edited line is followed past its old self in a comment" {
  expect moves("a|timeout = 30|b", "a|# timeout = 30|timeout = 60|b") == "1 3 4"
}

table Statement | text: Str {
  heading       | "if ready:"
  nested        | "  stop()"
  plain         | "stop()"
  short_timeout | "timeout = 1"
  long_timeout  | "timeout = 2"
  brace         | "}"
  blank         | ""
}

fn code_from(statements: [Statement]) -> List<Text> {
  statements.map(each_one => Text(each_one.text))
}

test "a sample that's only indented keeps every line" (statements: List<Statement>) {
  code = code_from(statements)
  for from, to in align(code, code.map(line => "    " + line)).forward { expect to == from }
}

test "any two samples can be aligned" (before: List<Statement>, after: List<Statement>) {
  for from, found in align(code_from(before), code_from(after)).forward {
    to = found else continue
    (old_text, new_text) = (before[from].text.trim(), after[to].text.trim())
    expect old_text == new_text or (old_text.contains("timeout") and new_text.contains("timeout"))
  }
}

type Fate = kept | deleted | kept_below_new_line

test "distinct lines go just where an editor put them" (fates: List<Fate>) {
  var before = List<Text>(), after = List<Text>(), expected = List<Size?>()
  for at, fate in fates {
    before.push("old_{at}()")
    if fate is :kept_below_new_line { after.push("new_{at}()") }
    expected.push(if fate is :deleted { none } else { after.size })
    if fate is not :deleted { after.push("old_{at}()") }
  }

  expect align(before, after).forward == expected
}

// Each of these may be in every function, so its text doesn't say which line it is.
table Common | text: Str        | edited: Str {
  release    | "lock.release()" | "lock.release(1)"
  timeout    | "timeout = 30"   | "timeout = 60"
  finish     | "return result"  | "return result[0]"
}

type LineFate = kept | edited | below_new_line | deleted | commented_out | described | hidden

type FunctionFate = kept | deleted | moved_to_end | below_new_function(List<Common>)

data Function { fate: FunctionFate, body: List<(Common, LineFate)> }

// A line of the new sample, and the old line that it really was.
data Descendant { text: Text, origin: Size? = none }

fn descendants(statement: Common, fate: LineFate, at: Size) -> List<Descendant> {
  same = Descendant { text: "  {statement.text}", origin: at }
  match fate {
    :kept => [same]
    :edited => [Descendant { text: "  {statement.edited}", origin: at }]
    :below_new_line => [Descendant { text: "  new_{at}()" }, same]
    :deleted => []
    :commented_out => [Descendant { text: "  # {statement.text}" }]
    :described => [Descendant { text: "  pass  # {statement.text}" }]
    :hidden => [Descendant { text: "  # ... {statement.text}" }]
  }
}

fn history_of(functions: [Function]) -> (List<Text>, List<Descendant>) {
  var before = List<Text>(), after = List<Descendant>(), moved = List<Descendant>()
  for number, function in functions {
    var lines: List<Descendant> = [Descendant { text: "def old_{number}():", origin: before.size }]
    before.push(lines[0].text)
    for statement, fate in Map.of_pairs(function.body) {
      lines.extend(descendants(statement, fate, before.size))
      before.push("  {statement.text}")
    }

    match function.fate {
      :kept => after.extend(lines)
      :deleted => {}
      :moved_to_end => moved.extend(lines)
      :below_new_function(body) => {
        after.push(Descendant { text: "def new_{number}():" })
        for statement in Set.of(body) { after.push(Descendant { text: "  {statement.text}" }) }
        after.extend(lines)
      }
    }
  }

  (before, after + moved)
}

test "repeated and edited lines go to their true partners" (functions: List<Function>) {
  (before, after) = history_of(functions)
  partners = List.filled_by(before.size, from => after.find_where(line => line.origin == from))
  for from, found in align(before, after.map(line => line.text)).forward {
    if partners[from] is some(to) {
      // Only an edit leaves room for doubt.
      expect found == to or (found is none and after[to].text != before[from])
    } else if found is some(to) {
      // Two lines that vanish together and appear together can't be told from two that moved.
      expect after[to].origin is none and [-1, 1].any(step => {
        neighbor = after.get(to + step) else return false
        neighbor.origin is none
          and partners.get(from + step) is some(none)
          and before[from + step] == neighbor.text
      })
    }
  }
}

const letters: List<Text> = ["a", "b", "}"]

// Every sample of this size that can be made of those three lines.
fn samples_of(size: Size) -> List<List<Text>> {
  List.filled_by(3.pow(size), number => List.filled_by(size, at => letters[number / 3.pow(at) % 3]))
}

// The pairs that don't fit the story that `added` is the only new line.
fn wrong_pairs(longer: [Text], added: Size) -> List<Text> {
  shorter = longer[..added] + longer[added + 1..]
  (short_text, long_text) = (shorter.join("|"), longer.join("|"))
  (growing, shrinking) = (align(shorter, longer).forward, align(longer, shorter).backward)
  var wrong = List<Text>()
  for at in 0..shorter.size {
    partner = if at < added { at } else { at + 1 }
    if (growing[at] else partner) != partner { wrong.push("{short_text} to {long_text}") }
    if (shrinking[at] else partner) != partner { wrong.push("{long_text} to {short_text}") }
  }

  wrong
}

// Among twins, a line may have been added or removed at several places, and each of those is tried.
test "a line among its twins is only followed if every history agrees" {
  for longer in samples_of(each(1..=6)) {
    for added in 0..longer.size { expect wrong_pairs(longer, added) == [] }
  }
}

table Value | text: Str {
  one       | "1"
  two       | "2"
  yes       | "true"
  no        | "false"
}

data Setting { before: Value, after: Value, is_wrapped: Bool }

// Each setting has a section of its own, but nothing is indented to show that.
test "a line whose neighbors stay put never leaves them" (settings: List<Setting>) {
  var before = List<Text>(), after = List<Text>(), partners = List<Size>()
  for at, setting in settings {
    before.extend(["[section_{at}]", "level = {setting.before.text}"])
    partners.push(after.size)
    after.push("[section_{at}]")
    if setting.is_wrapped { after.push("if ready_{at}:") }
    partners.push(after.size)
    after.push("{if setting.is_wrapped { "  " } else { "" }}level = {setting.after.text}")
  }

  for from, found in align(before, after).forward {
    expect found == partners[from] or (found is none and from % 2 == 1)
  }
}

table Nest | heading: Str {
  check    | "if not id:"
  attempt  | "try:"
  each_row | "for row in rows:"
  locked   | "with lock:"
}

fn block_of(heading: Str, body: [Text]) -> List<Text> {
  code_of(heading) + body.map(line => "  {line}")
}

fn nested(nests: [Nest], body: [Text]) -> List<Text> {
  var lines = copy body
  for nest in nests.first_items(3) { lines = block_of(nest.heading, lines) }
  lines
}

table Signature | before: Str                 | after: Str {
  same          | "def NAME(id):"             | "def NAME(id):"
  edited        | "def NAME(id):"             | "def NAME(id, db):"
  long          | "def NAME(|  id,|) -> Row:" | "def NAME(|  id,|) -> Row:"
}

// The new function has all of the old one's code, and then a stretch of the old one is replaced.
test "no line goes to a copy of its function, however deep it is" (
  outside: List<Nest>,
  inside: List<Nest>,
  signature: Signature,
  is_copy_first: Bool,
  has_own_line: Bool,
) {
  set_time_limit(120s)
  body = code_of("log(id)|count += 1||return None")
  (start, end) = each((3, 4), (1, 4), (0, 4), (0, 2), (0, 1))
  changed = body[..start] + each(code_of("raise Missing"), []) + body[end..]
  own: List<Text> = if has_own_line { ["return users[id]"] } else { [] }
  was = block_of(signature.before.replace("NAME", "find_user"), nested(inside, body) + own)
  now = block_of(signature.after.replace("NAME", "find_user"), nested(inside, changed) + own)
  other = block_of(signature.before.replace("NAME", "find_order"), nested(inside, body))
  after = nested(outside, if is_copy_first { other + now } else { now + other })
  copy_start = after.size - other.size - if is_copy_first { now.size } else { 0 }
  forward = align(nested(outside, was), after).forward
  in_copy =
    forward.filter_map(found => found).filter(to => copy_start <= to < copy_start + other.size)
  if inside.is_empty() and changed.is_empty() and signature is not :long {
    // All of the code was cut and pasted, and no heading of it is left to be a copy.
    expect in_copy.map(to => Text(after[to].trim())) == body
  } else {
    expect in_copy == []
  }
}

// The wrappers may have the same headings as the code that they wrap, and an `else:` of their own.
test "code that's only wrapped in new blocks is followed" (
  parts: List<(List<Nest>, Bool)>,
  wrappers: List<Nest>,
  has_else: Bool,
) {
  var body = List<Text>()
  for at, (nests, is_branched) in parts.first_items(4) {
    body.extend(nested(nests, ["step_{at}()", "step_{at}_done()"]))
    if is_branched { body.extend(block_of("else:", ["step_{at}_back()"])) }
  }

  var wrapped = nested(wrappers, body)
  if has_else { wrapped.extend(block_of("else:", ["give_up()"])) }
  (before, after) = (block_of("def f():", body), block_of("def f():", wrapped))
  for from, found in align(before, after).forward {
    if before[from].contains("step_") {
      expect found == after.find_where(line => line.trim() == before[from].trim())
    }
  }
}

test "a highlight doesn't jump to a new function that has its old line" with scenarios {
  find_user = "def find_user(id):\n    if not id:\n        return None\n    return users[id]\n"
  source = find_user.replace("return None", "raise ValueError(id)")
    + "\n"
    + find_user.replace("user", "order")
  with_files([("s.py", source)], () => { expect_lost(3, "s.py", find_user, source) })
}

test "highlights follow code into a new function that's called in its place" with scenarios {
  source =
    "def main():\n    prepare()\n    serve()\n\ndef prepare():\n    open_db()\n    fill_db()\n"
  old_code = "def main():\n    open_db()\n    fill_db()\n    serve()\n"
  files: List<(Text, Text)> = [
    ("a.py", source),
    ("p.md", "<!-- sample: a.py -->\n```py \{2-3}\n{old_code}```\n"),
  ]
  with_files(files, () => {
    expect run_command("p.md") == CommandResult { stdout: "p.md:1: a.py: the source has changed\n" }
    expect read_file("p.md") == "<!-- sample: a.py -->\n```py \{6-7}\n{source}```\n"
  })
}
