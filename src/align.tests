fn code_of(text: Str) -> List<Text> { text.split('|').map(line => Text(line)) }

// The new number of each old line, or a dash if it's lost. Bars separate the lines.
fn moves(before: Str, after: Str) -> Text {
  pairs = align(code_of(before), code_of(after))
  pairs.forward.map(found => if found is some(to) { "{to + 1}" } else { "-" }).join(" ")
}

test "lines are followed through insertions, deletions and moves" {
  expect moves("a|b|c", "x|a|c") == "2 - 3"
  expect moves("a|b|c", "c|a|b") == "2 3 1"
  expect moves("f:| a| b|g:| c", "g:| c|f:| a| b") == "3 4 5 1 2"
  expect moves("a|b", "try:|  a|  b") == "2 3"
}

test "a repeated line stays with its block" {
  expect moves("if a (| stop|)|if b (| stop|)", "if a (| log| stop|)|if c (| stop|)|if b (| stop|)")
    == "1 3 4 8 9 10"
  expect moves("if a:| stop|if b:| stop", "if b:| stop") == "- - 1 2"
}

test "a statement that left one block and came to another isn't the same line" {
  expect moves("f:| return x|g:| return y", "f:| pass|g:| return x") == "1 - 3 4"
  expect moves("f:| return x", "f:| pass|g:| return x") == "1 -"
}

test "a line that has gained or lost a twin is lost" {
  expect moves("a|x|b", "a|x|x|b") == "1 - 4"
  expect moves("a|x|x|b", "a|x|b") == "1 - - 3"
}

test "a brace or a blank line isn't recognized by itself" {
  expect moves("if a (| b|)||c", "while x (| y|)||z") == "- - - - -"
}

test "repeated and blank lines are followed where their surroundings are intact" {
  expect moves("a|x||x|b", "new|a|x||x|b") == "2 3 4 5 6"
  expect moves("a|x|x|b", "a|new|x|x|b") == "1 3 4 5"
  expect moves("a|old|x|x|b", "a|x|x|b") == "1 - 2 3 4"
  expect moves("a|x|b|x|c", "a|b|x|c") == "1 - 2 3 4"
}

test "an edited line is followed where it stands, and so is its block" {
  expect moves("a|timeout = 30|b", "new|a|timeout = 60|b") == "2 3 4"
  expect moves("a|timeout = 30|b", "a|b|timeout = 60") == "1 - 2"
  expect moves("def download(url):| x| x", "def download(url, n):| x| x") == "1 2 3"
  expect moves("a|b|c", "a|try:| b|except:| raise|c") == "1 3 6"
}

test "an edited line with a rival is lost" {
  expect moves("a|timeout = 30|b", "a|timeout = 5|timeout = 60|b") == "1 - 4"
  expect moves("a|timeout = 5|timeout = 30|b", "a|timeout = 60|b") == "1 - - 3"
}

test "a rewritten sample keeps nothing by chance" {
  expect moves("def load():| read()| return None", "def save():| write()| return None") == "- - -"
}

test "code isn't followed into a comment or an ellipsis, or out of one" {
  other = each(
    "# connect to database",
    "// connect(database)",
    "<!-- connect(database) -->",
    `"""connect database"""`,
    "# ... connect database",
    "<?php /* ... connect database */ ?>",
    "pass  # connect to database",
  )
  expect moves("a|connect(database)|b", "a|{other}|b") == "1 - 3"
  expect moves("a|{other}|b", "a|connect(database)|b") == "1 - 3"
}

test "code isn't followed into a comment of several lines" {
  (opener, closer) = each(("/*", "*/"), ("<!-- old:", "-->"), (`"""Usage:`, `"""`))
  inside = each("connect(database)", "connect to database")
  expect moves("a|connect(database)|b", "a|{opener}|{inside}|{closer}|b") == "1 - 5"
  expect moves("{opener}|{inside}|{closer}|b", "a|{opener}|{inside}|{closer}|b") == "2 3 4 5"
}

test "an edited line is followed past its old self in a comment" {
  expect moves("a|timeout = 30|b", "a|# timeout = 30|timeout = 60|b") == "1 3 4"
}

table Statement | text: Str {
  heading       | "if ready:"
  nested        | "  stop()"
  plain         | "stop()"
  short_timeout | "timeout = 1"
  long_timeout  | "timeout = 2"
  brace         | "}"
  blank         | ""
}

fn code_from(statements: [Statement]) -> List<Text> {
  statements.map(each_one => Text(each_one.text))
}

test "a sample that's only indented keeps every line" (statements: List<Statement>) {
  code = code_from(statements)
  for from, to in align(code, code.map(line => "    " + line)).forward { expect to == from }
}

test "any two samples can be aligned" (before: List<Statement>, after: List<Statement>) {
  for from, found in align(code_from(before), code_from(after)).forward {
    to = found else continue
    (old_text, new_text) = (before[from].text.trim(), after[to].text.trim())
    expect old_text == new_text or (old_text.contains("timeout") and new_text.contains("timeout"))
  }
}

type Fate = kept | deleted | kept_below_new_line

test "distinct lines go just where an editor put them" (fates: List<Fate>) {
  var before = List<Text>(), after = List<Text>(), expected = List<Size?>()
  for at, fate in fates {
    before.push("old_{at}()")
    if fate is :kept_below_new_line { after.push("new_{at}()") }
    expected.push(if fate is :deleted { none } else { after.size })
    if fate is not :deleted { after.push("old_{at}()") }
  }

  expect align(before, after).forward == expected
}
