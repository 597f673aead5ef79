// Telling a line that has moved to another block from one that has been copied there.
import server/scenarios { CommandResult, read_file, run_command }
import ./align { Nest, align, block_of, code_of, moves, nested }
import ./main { with_files }
import ./runs { expect_lost }

test "a statement that left one block and came to another isn't the same line" {
  expect moves("f:| return x|g:| return y", "f:| pass|g:| return x") == "1 - 3 4"
  expect moves("f:| return x", "f:| pass|g:| return x") == "1 -"
}

test "a line isn't followed to another block by a neighbor that's there by chance" {
  expect moves("f:| return x|h:", "g:| return x|h:") == "- - 3"
  expect moves("f:| open| close", "f:| close|g:| open| close") == "1 - 2"
}

test "lines that move to another block together are followed" {
  expect moves("f:| a| b| c", "f:| g()| c|g:| a| b") == "1 5 6 3"
  expect moves("f:| a| b", "g:| a| b") == "- 2 3"
}

test "lines only go to another block if that's plainly a move" {
  expect moves("f:| a| b| c|g:| d", "f:| c|g:| a| b| d") == "1 4 5 2 3 6"
  expect moves("f:| if x:|  a| c", "f:| g()| c|def g():| if x:|  a| new") == "1 5 6 3"
  expect moves("f:| a| b| c", "f:| new| c|g:| a| b") == "1 - - 3"
  expect moves("def f(x):| a| b", "def g(x):| a| b|def f(y):| new") == "- - -"
  expect moves("f:| a| b| c", "f:| c|g:| a| b| new") == "1 - - 2"
}

test "a heading that several functions have doesn't say which one a line is in" {
  before = "f:| if x:|  a| b|g:| if x:|  c| d"
  expect moves(before, "f:| if x:|  c| b|g:| if x:|  a| d") == "1 2 - 4 5 6 - 8"
  expect moves(before, before.replace("f:", "renamed:")) == "- - 3 4 5 6 7 8"
  expect moves("f:| if x:|  a", "renamed:| if x:|  new|g:| if x:|  a") == "- - -"
  expect moves("f:| if x:|  a| b", "renamed:| if x:|  a| b|g:| if x:|  new") == "- - 3 4"
  expect moves("if x:| a", "if x:| new|g:| if x:|  a") == "1 -"
}

test "a line that was copied and then edited isn't followed to its copy" {
  expect moves("f:| a| timeout = 30", "g:| a| timeout = 30|f:| timeout = 60") == "4 - 5"
}

table Signature | before: Str                 | after: Str {
  same          | "def NAME(id):"             | "def NAME(id):"
  edited        | "def NAME(id):"             | "def NAME(id, db):"
  long          | "def NAME(|  id,|) -> Row:" | "def NAME(|  id,|) -> Row:"
}

// The new function has all of the old one's code, and then a stretch of the old one is replaced.
test "no line goes to a copy of its function, however deep it is" (
  outside: List<Nest>,
  inside: List<Nest>,
  signature: Signature,
  is_copy_first: Bool,
  has_own_line: Bool,
) {
  set_time_limit(120s)
  body = code_of("log(id)|count += 1||return None")
  (start, end) = each((3, 4), (1, 4), (0, 4), (0, 2), (0, 1))
  changed = body[..start] + each(code_of("raise Missing"), []) + body[end..]
  own: List<Text> = if has_own_line { ["return users[id]"] } else { [] }
  was = block_of(signature.before.replace("NAME", "find_user"), nested(inside, body) + own)
  now = block_of(signature.after.replace("NAME", "find_user"), nested(inside, changed) + own)
  other = block_of(signature.before.replace("NAME", "find_order"), nested(inside, body))
  after = nested(outside, if is_copy_first { other + now } else { now + other })
  copy_start = after.size - other.size - if is_copy_first { now.size } else { 0 }
  forward = align(nested(outside, was), after).forward
  in_copy =
    forward.filter_map(found => found).filter(to => copy_start <= to < copy_start + other.size)
  if inside.is_empty() and changed.is_empty() and signature is not :long {
    // All of the code was cut and pasted, and no heading of it is left to be a copy.
    expect in_copy.map(to => Text(after[to].trim())) == body
  } else {
    expect in_copy == []
  }
}

test "a highlight doesn't jump to a new function that has its old line" with scenarios {
  find_user = "def find_user(id):\n    if not id:\n        return None\n    return users[id]\n"
  source = find_user.replace("return None", "raise ValueError(id)")
    + "\n"
    + find_user.replace("user", "order")
  with_files([("s.py", source)], () => { expect_lost(3, "s.py", find_user, source) })
}

test "highlights follow code into a new function that's called in its place" with scenarios {
  source =
    "def main():\n    prepare()\n    serve()\n\ndef prepare():\n    open_db()\n    fill_db()\n"
  old_code = "def main():\n    open_db()\n    fill_db()\n    serve()\n"
  files: List<(Text, Text)> = [
    ("a.py", source),
    ("p.md", "<!-- sample: a.py -->\n```py \{2-3}\n{old_code}```\n"),
  ]
  with_files(files, () => {
    expect run_command("p.md") == CommandResult { stdout: "p.md:1: a.py: the source has changed\n" }
    expect read_file("p.md") == "<!-- sample: a.py -->\n```py \{6-7}\n{source}```\n"
  })
}
