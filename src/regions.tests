import ./picks
import ./selections { Selection }

// Each part of `source` between bars is a line.
fn lines_of(source: Str) -> List<SourceLine> { markers.read_lines(source.replace("|", "\n")) }

fn kept_of(source: Str) -> Text {
  lines = lines_of(source)
  region = Stretch { start: 0, end: lines.size }
  check(lines, region)
  picks.pick(lines, Selection { shown: [region] }).map(at => lines[at].text).join("|")
}

test "a region is found by its whole name, and may overlap another" {
  lines = lines_of("# sample-begin ab|# sample-begin a|x|# sample-end ab|y|# sample-end a")
  expect find(lines, "a") == Bounds { begin: 1, end: 5 }
  expect find(lines, "ab") == Bounds { begin: 0, end: 3 }
  expect find(lines, "b") fails :missing
}

test "a region that's marked twice is ambiguous" {
  source = each(
    "# sample-begin a|# sample-end a|# sample-begin a|# sample-end a",
    "# sample-begin a|# sample-begin a|# sample-end a",
    "# sample-begin a|# sample-end a|# sample-end a",
  )
  expect find(lines_of(source), "a") fails :ambiguous
}

test "a region needs both markers, in order" {
  source = each("# sample-begin a|x", "x|# sample-end a", "# sample-end a|# sample-begin a")
  expect find(lines_of(source), "a") fails :unpaired
}

test kept_of {
  "a|# sample-begin b|c|# sample-end b"                             => "a|c"
  "a|# sample-hide|b|# sample-show|c"                               => "a|# sample-hide|c"
  "# sample-hide|a|# sample-hide|b|# sample-show|c|# sample-show|d" => "# sample-hide|d"
}

test "hide markers have to pair up" {
  source = each("a|# sample-hide|b", "a|# sample-show", "# sample-show|a|# sample-hide")
  expect kept_of(source) fails :unpaired_hide
}

test "a garbled marker refuses the region, even inside a hidden stretch" {
  source = each(
    "a|--[[sample-hide]]|secret|--[[sample-show]]",
    "# sample-hide|/* sample-show */ a|# sample-show",
  )
  expect kept_of(source) fails :garbled
}
