// Each part of `region` between bars is a line.
fn excerpt_of(region: Str) -> Text {
  source = "before\n# sample-begin r\n{region.replace("|", "\n")}\n# sample-end r\nafter\n"
  extract(markers.read_lines(source), "r").lines.join("|")
}

test excerpt_of {
  "    if a:|      b|    c"                         => "if a:|  b|c"
  "      a|    b"                                   => "  a|b"
  "\t\ta|\t\t\tb"                                   => "a|\tb"
  "\ta|    b"                                       => "\ta|    b"
  "    a  ||  |      |    é"                        => "a  |||  |é"
  "  a|# sample-begin inner|  b|# sample-end inner" => "a|b"
  "# sample-begin inner"                            => ""
}

test "a hidden stretch becomes one ellipsis, in its marker's comment" {
  expect excerpt_of("  f(|    /* sample-hide */|    x|    /* sample-show */|  )")
    == "f(|  /* ... */|)"
  expect excerpt_of("# sample-hide more imports|import a|# sample-show") == "# ... more imports"
}

test "hidden lines and markers don't hold the indentation back" {
  expect excerpt_of("# sample-hide|def f():|# sample-show|    a") == "# ...|a"
  expect excerpt_of("\t# sample-hide|\ta|\t# sample-show") == "# ..."
}

type Small = Int where 0 <= it <= 5

test "all of the shared indentation is removed" (first: Small, rest: List<Small>) {
  var depths: List<Int> = [first]
  for depth in rest { depths.push(depth) }
  least = depths.min() else panic("there's a first depth")
  expect excerpt_of(depths.map(depth => " ".repeat(depth) + "x").join("|"))
    == depths.map(depth => " ".repeat(depth - least) + "x").join("|")
}
