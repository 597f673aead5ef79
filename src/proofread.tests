import ./helpers { found }

const old_page = "Intro\n\n<!-- sample: a#b -->\n```\nold\n```\n"

// Whether the page passes, if `old` in it is replaced by this and the source has `new`.
fn passes_with(code: Str, notes: [Note]) -> Bool {
  lookups: List<Lookup?> = [none, found("new")]
  passes(old_page.replace("old", code), pages.read(old_page), lookups, notes)
}

test "a sample has to hold just its excerpt" {
  expect passes_with("new", [])
  expect not passes_with(each(" new", "new\n", "new\nnew", "", "new\n```", "new\n```\n```"), [])
}

test "a sample may only stand as it was, and if it's reported" {
  problem = Note { at: 7, message: "" }
  expect passes_with("old", [problem])
  expect not passes_with("other", [problem])
  expect not passes_with("old", [
    each(Note { ..problem, at: 0 }, Note { ..problem, is_problem: false }),
  ])
}
