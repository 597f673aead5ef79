// Mentions that are flagged.
import server/scenarios { CommandResult, run_command }
import ./helpers { Layout, Space, block, model_page, outcome, prose_after }
import ./main { with_files }
import ./runs { sample }

test "a lost mention stays put, and is reported until its flag is removed" {
  (flagged_page, problems) = outcome(block("", "a|b") + "See line 2.", "x|y|a")
  request = `check "line 2", and then remove its <!-- check line -->`
  expect problems == "7: {request}: its code is gone or has changed"
  expect outcome(flagged_page, "y|a")
    == (
      block("", "y|a") + "See line 2<!-- check line -->.",
      "6: {request}: an earlier run couldn't follow it",
    )
}

test "each flagged mention is reported with its own reason" with scenarios {
  prose = "\nSee lines 1-2.\n\nDraw a line 1 pixel wide.\n"
  request = "and then remove its <!-- check line -->"
  stdout = """
    p.md:1: a.js: the source has changed
    p.md:9: check "lines 1-2", {request}: its code is gone or has changed
    p.md:11: check "line 1", {request}: it's unclear which of its numbers are lines

    """
  files: List<(Text, Text)> = [
    ("a.js", "setup()\nopen()\nclose()\nread()\n"),
    ("p.md", sample("a.js", "open()\nread()\nclose()\n") + prose),
  ]
  with_files(files, () => {
    expect run_command("p.md") == CommandResult { exit_code: 1, stdout }
  })
}

test "a flag still counts after its paragraph is wrapped" {
  prose = "See line 2<!-- check\nline -->."
  expect prose_after(prose, "a|b", "x|a|b") == prose
}

test "a flag isn't taken for the end of a tag" {
  (flagged_page, _) =
    outcome(block("", "a|b") + each("If a<b then line 2 runs.", "<!--> line 2"), "a")
  expect outcome(flagged_page, "a").1.ends_with("an earlier run couldn't follow it")
}

test "however a flag is spaced, its mention stays put and is reported" (
  spaces: [Space; 4],
  layout: Layout,
) {
  [a, b, c, d] = spaces.map(space => space.text)[..] else panic("there are four")
  prose = "See line 2{a.replace("\n", " ")}<!--{b}check {c}line{d}-->."
  rows = prose.split('\n').map(row => Text(row))
  (page, problems) = outcome(model_page(layout, ["a", "b"], [], rows), "x|a|b")
  expect page == model_page(layout, ["x", "a", "b"], [], rows)
  expect problems.ends_with("an earlier run couldn't follow it")
}
