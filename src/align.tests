fn code_of(text: Str) -> List<Text> { text.split('|').map(line => Text(line)) }

// The new number of each old line, or a dash if it's lost. Bars separate the lines.
fn moves(before: Str, after: Str) -> Text {
  pairs = align(code_of(before), code_of(after))
  pairs.forward.map(found => if found is some(to) { "{to + 1}" } else { "-" }).join(" ")
}

test "lines are followed through insertions, deletions and moves" {
  expect moves("a|b|c", "x|a|c") == "2 - 3"
  expect moves("a|b|c", "c|a|b") == "2 3 1"
  expect moves("f:| a| b|g:| c", "g:| c|f:| a| b") == "3 4 5 1 2"
  expect moves("a|b", "try:|  a|  b") == "2 3"
}

test "a repeated line stays with its block" {
  expect moves("if a (| stop|)|if b (| stop|)", "if a (| log| stop|)|if c (| stop|)|if b (| stop|)")
    == "1 3 4 8 9 10"
  expect moves("if a:| stop|if b:| stop", "if b:| stop") == "- - 1 2"
}

test "a statement that left one block and came to another isn't the same line" {
  expect moves("f:| return x|g:| return y", "f:| pass|g:| return x") == "1 - 3 -"
}

test "a line that has gained or lost a twin is lost" {
  expect moves("a|x|b", "a|x|x|b") == "1 - 4"
  expect moves("a|x|x|b", "a|x|b") == "1 - - 3"
}

test "a brace or a blank line isn't recognized by itself" {
  expect moves("if a (| b|)||c", "while x (| y|)||z") == "- - - - -"
}
