import ./excerpts { Excerpt }

// Bars separate the lines of code.
fn block(info: Str, code: Str) -> Text {
  "<!-- sample: a#b -->\n```{info}\n{code.replace("|", "\n")}\n```\n"
}

fn found(code: Str) -> Lookup {
  :found(Excerpt { indent: "", lines: code.split('|').map(line => Text(line)) })
}

// The page after every sample is given this code, and the problems that are reported.
fn outcome(page: Str, code: Str) -> (Text, Text) {
  refreshed = refresh(page, _ => found(code))
  problems = refreshed.numbered_notes().filter(((_, note)) => note.is_problem)
  (refreshed.text, problems.map(((line, note)) => "{line}: {note.message}").join("\n"))
}

test "highlights move with their lines, and a new line among them isn't highlighted" {
  expect outcome(block(`js {2-3}`, "a|b|c"), "x|a|b|y|c") == (block(`js {3,5}`, "x|a|b|y|c"), "")
}

test "a lost highlight is dropped and reported" {
  expect outcome(block(`js {1-2}`, "a|b"), "x|b")
    == (block(`js {2}`, "x|b"), "2: lost the highlight on line 1, `a`")
  expect outcome(block(`js {2-9999999999}`, "a|b"), "b")
    == (block(`js {1}`, "b"), "2: dropped a highlight that was past the sample's last line")
}

test "an empty block keeps the highlights that it was given" {
  expect outcome(block(`js {2}`, ""), "a|b") == (block(`js {2}`, "a|b"), "")
}

test "highlights that can't be read leave the sample standing" {
  page = block(`js {3-1}`, "a")
  expect outcome(page, "b")
    == (page, "1: a#b: not refreshed: can't read the highlighted lines `3-1`")
}

test "a fence can grow as its highlights go" {
  expect outcome(block(`{1}`, "a"), "```").0 == "<!-- sample: a#b -->\n````\n```\n````\n"
}
