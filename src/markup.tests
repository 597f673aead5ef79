// Telling mentions from code and HTML.
import ./helpers { Container, block, outcome, prose_after }

test "a line's number in code isn't a mention" {
  code = each("<code>line 2</code>", "<script>\nlog('line 2')\n</script>", "- Run:\n\n      line 2")
  expect prose_after(code, "a|b", "x|a|b") == code
}

test "a mention beside an indented sample isn't code" {
  page = "<Tab>\n\n    " + (block("", "a|b") + "See line 2.").replace("\n", "\n    ")
  expect outcome(page, "x|a|b").0.ends_with("See line 3.")
}

test "a stray sign doesn't hide a mention" {
  prose = each("If a<b, line 2 runs, so b>a.", "In [0, 1), line 2 [runs](a).", "` line 2 ``a``")
  expect prose_after(prose, "a|b", "x|a|b") == prose.replace("line 2", "line 3")
}

// Each line 2 in these is a mention, and no line 1 is.
table Passage | text: Str {
  plain       | "See line 2."
  quoted      | "> See line 2."
  ticks       | "`line 1` and ` line 2 ``line 1``"
  elements    | "<code>line 1</code> line 2 <KBD class=a>line 1</KBD>"
  signs       | "If a<b, line 2 has [0, 1) on line 2, [line 1](a) and b>a."
  script      | "<script>\nline 1\n\nline 1\n</script>"
  preformat   | "<div><pre>\nline 1\n\nline 1\n</pre></div>"
  indented    | "Output:\n\n    line 1"
}

test "prose is followed and code is let be, at any depth" (
  containers: List<Container>,
  passages: List<Passage>,
) {
  // Each passage has a sample of its own, since it's unclear what prose after output is about.
  var page = passages.map(passage => "{block("", "a|b")}\n{passage.text}\n").join("\n")
  for container in containers.first_items(3) { page = container.around(page) }
  (refreshed, problems) = outcome(page, "x|y|a|b")
  expect problems == ""
  expect refreshed.count("line 1") == page.count("line 1")
  expect refreshed.count("line 4") == page.count("line 2")
}
