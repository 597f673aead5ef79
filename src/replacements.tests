// Samples that stand. The reasons to do with highlights are in highlights.tests and options.tests.
import ./helpers { block, outcome }
import ./refresh { refresh }

test "a sample that stands keeps its highlights and mentions" {
  page = block(`js {2}`, "a|b") + "See line 2."
  expect refresh(page, _ => :unavailable("no such region")).text == page
}

test "a line with a carriage return leaves the sample standing" {
  page = block("", "a")
  expect outcome(page, each("b\r", "b\rc"))
    == (page, "1: a#b: not refreshed: a line of the region has a carriage return in it")
}

test "a line that leaves its block's margin leaves the sample standing" {
  page = "<!-- sample: a#b -->\n  ```\n  a\nProse.\n```\n"
  expect outcome(page, "b")
    == (page, "1: a#b: not refreshed: a line of code doesn't line up with its fence")
}
