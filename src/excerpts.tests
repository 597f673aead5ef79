import ./selections { Refusal }
import ./targets

fn lines_shown(source: Str, target: Str) -> List<Text> {
  extract(Frozen.of(markers.read_lines(source)), targets.read(target)).lines
}

// Each part of `region` between bars is a line.
fn excerpt_of(region: Str) -> Text {
  source = "before\n# sample-begin r\n{region.replace("|", "\n")}\n# sample-end r\nafter\n"
  lines_shown(source, "a#r").join("|")
}

test excerpt_of {
  "    if a:|      b|    c"                         => "if a:|  b|c"
  "      a|    b"                                   => "  a|b"
  "\t\ta|\t\t\tb"                                   => "a|\tb"
  "\ta|    b"                                       => "\ta|    b"
  "    a  ||  |      |    é"                        => "a  |||  |é"
  "  a|# sample-begin inner|  b|# sample-end inner" => "a|b"
  "# sample-begin inner|# sample-end inner"         => ""
}

test "code that looks like a marker of no region isn't dropped" {
  expect excerpt_of("#sample-end \{|  color: red;|}") fails Refusal {
    name: none,
    problem: :garbled,
  }

  expect excerpt_of("# sample-begin inner") fails Refusal { name: none, problem: :garbled }
}

test "a hidden stretch becomes one ellipsis, in its marker's comment" {
  expect excerpt_of("  f(|    /* sample-hide */|    x|    /* sample-show */|  )")
    == "f(|  /* ... */|)"
  expect excerpt_of("# sample-hide more imports|import a|# sample-show") == "# ... more imports"
}

test "hidden lines and markers don't hold the indentation back" {
  expect excerpt_of("# sample-hide|def f():|# sample-show|    a") == "# ...|a"
  expect excerpt_of("\t# sample-hide|\ta|\t# sample-show") == "# ..."
}

test lines_shown {
  "\u{feff}  a\r\n\r\n    b", "f"                         => ["a", "", "  b"]
  "#!/bin/sh\n# sample-begin r\na\n# sample-end r\n", "f" => ["#!/bin/sh", "a"]
  "# sample-hide\na\n# sample-show\nb\n", "f"             => ["# ...", "b"]
  "\u{feff}", "f"                                         => []
}

test "a whole file has to be sound, as a region does" {
  expect lines_shown("a\n# sample-hide\nkey", "f") fails Refusal {
    name: none,
    problem: :unpaired_hide,
  }

  expect lines_shown(each("key  # sample-hide", "#sample-end \{"), "f") fails Refusal {
    name: none,
    problem: :garbled,
  }
}

type Name = a | b | c

data Marker { is_begin: Bool, name: Name }

fn written(list: [Marker]) -> Text {
  list
    .map(marker => "# sample-{if marker.is_begin { "begin" } else { "end" }} {marker.name}\n")
    .join("")
}

test "regions may nest and overlap, so long as each marker has its opposite" (
  above: List<Marker>,
  inside: List<Marker>,
  below: List<Marker>,
) {
  text =
    "{written(above)}# sample-begin r\nrun()\n{written(inside)}# sample-end r\n{written(below)}"
  in_file = above + inside + below
  if inside.all(marker => in_file.has(Marker { ..marker, is_begin: not marker.is_begin })) {
    expect lines_shown(text, "a#r") == ["run()"]
  } else {
    expect lines_shown(text, "a#r") fails Refusal { name: none, problem: :garbled }
  }
}

type Small = Int where 0 <= it <= 5

test "all of the shared indentation is removed" (first: Small, rest: List<Small>) {
  var depths: List<Int> = [first]
  for depth in rest { depths.push(depth) }
  least = depths.min() else panic("there's a first depth")
  expect excerpt_of(depths.map(depth => " ".repeat(depth) + "x").join("|"))
    == depths.map(depth => " ".repeat(depth - least) + "x").join("|")
}

// Written out from the languages, and not from the list that the code has.
table Comment | opener: Str | closer: Str {
  c_line      | "//"        | ""
  rust_doc    | "//!"       | ""
  shell       | "#"         | ""
  sql         | "--"        | ""
  lisp        | ";;"        | ""
  tex         | "%"         | ""
  fortran     | "!"         | ""
  c_block     | "/*"        | "*/"
  banner      | "/***"      | "***/"
  jsx         | `{/*`       | `*/}`
  spaced_jsx  | `{ /*`      | `*/ }`
  html        | "<!--"      | "-->"
  ocaml       | "(*"        | "*)"
  haskell     | `{-`        | `-}`
  pascal      | `{`         | `}`
  jinja       | `{#`        | `#}`
  handlebars  | `{{!--`     | `--}}`
  go_template | `{{/*`      | `*/}}`
  helm        | `{{- /*`    | `*/ -}}`
  erb         | "<%#"       | "%>"
  jsp         | "<%--"      | "--%>"
  php         | "<?php /*"  | "*/ ?>"
  powershell  | "<#"        | "#>"
  razor       | "@*"        | "*@"
}

table Gap | text: Str {
  nothing | ""
  space   | " "
  tab     | "\t"
}

data Spelling { comment: Comment, before: Gap, after: Gap, trailing: Gap }

fn Spelling.around(self, words: Str) -> Text {
  "{@comment.opener}{@before.text}{words}{@after.text}{@comment.closer}{@trailing.text}"
}

type Step = code | hide(Spelling) | labeled_hide(Spelling) | show(Spelling) | other_region(Spelling)

// A file may mix comments, as JSX does, so each marker is spelled in its own way.
test "markers work however they're spelled" (begin: Spelling, steps: List<Step>, end: Spelling) {
  var source: List<Text> = ["outside", begin.around("sample-begin nav-bar")]
  var expected = List<Text>(), depth = 0
  for at, step in steps {
    match step {
      :code => {
        source.push("run({at})")
        if depth == 0 { expected.push("run({at})") }
      }
      :hide(spelling) | :labeled_hide(spelling) => {
        label = if step is :hide(_) { "" } else { " the setup" }
        source.push(spelling.around("sample-hide{label}"))
        if depth == 0 { expected.push(spelling.around("...{label}")) }
        depth += 1
      }
      :show(spelling) => if depth > 0 {
        source.push(spelling.around("sample-show"))
        depth -= 1
      }
      :other_region(spelling) => source.push(spelling.around("sample-begin nav"))
    }
  }

  for _ in 0..depth { source.push(end.around("sample-show")) }
  source.push(end.around("sample-end nav-bar"))
  source.push(end.around("sample-end nav"))
  text = source.map(line => "  {line}\n").join("")
  expect lines_shown(text, "a#nav-bar") == expected
}

test "every kind of comment can hide code, with or without spaces" {
  gap = each(Gap.all)
  spelling = Spelling { comment: each(Comment.all), before: gap, after: gap, trailing: :nothing }
  expect excerpt_of("a|{spelling.around("sample-hide")}|secret|{spelling.around("sample-show")}|b")
    == "a|{spelling.around("...")}|b"
}

table Code   | text: Str {
  call       | "run()"
  assignment | "key = 1;"
  string     | `print("#", 'a')`
  escape     | `say("a \" b")`
  lifetime   | "x: &'a T,"
  comment    | " # noqa"
  space      | " "
}

test "code that's marked as hidden is never shown, whatever comes before the markers" (
  lead: List<Code>,
  hide: Spelling,
  show: Spelling,
) {
  code = lead.map(piece => piece.text).join("")
  region = "{code}{hide.around("sample-hide")}|secret|{code}{show.around("sample-show")}"
  expect not (excerpt_of(region) catch Refusal(_) { "" }).contains("secret")
}

table WordPart | text: Str {
  batch        | "REM"
  m4           | "dnl"
  fortran      | "C"
  j            | "NB."
  apl          | "⍝"
  digit        | "9"
  at           | "@"
  dollar       | "$"
  dash         | "-"
  apostrophe   | "'"
}

test "code that's marked as hidden is never shown, whatever word starts the markers' comments" (
  first: WordPart,
  rest: List<WordPart>,
  indent: Gap,
  gap: Gap,
) {
  word = first.text + rest.map(part => part.text).join("")
  lead = "{indent.text}{word}{each(" ", "\t")}{gap.text}"
  label = each("", " ", " the key", ": the key")
  region = "a|{lead}sample-hide{label}|secret|{lead}sample-show{label}|b"
  expect not (excerpt_of(region) catch Refusal(_) { "" }).contains("secret")
}

table Slip   | text: Str {
  underscore | "sample_WORD"
  capitals   | "SAMPLE_WORD"
  dashed     | "sample-WORD-start"
  joined     | "sample-WORD_2"
  both       | "sample_WORD_next-line"
  trailing   | "sample-WORD_"
}

fn Slip.of(self, word: Str) -> Text { @text.replace("WORD", word) }

test "a misspelled marker holds its sample back, in every kind of comment" (
  spelling: Spelling,
  slip: Slip,
) {
  marker = spelling.around(slip.of(each("hide", "show")) + each("", ": the key"))
  expect excerpt_of("a|  {marker}|secret") fails Refusal { name: none, problem: :garbled }
}

test "a misspelled marker holds its sample back, whatever code comes before its comment" (
  lead: List<Code>,
  slip: Slip,
) {
  code = lead.map(piece => piece.text).join("")
  for opener in ["#", "//", "/*", "<!--", "--", ";", "%", "'", "REM", "dnl", `{% comment %}`] {
    expect excerpt_of("{code} {opener} {slip.of("hide")}|secret") fails Refusal {
      name: none,
      problem: :garbled,
    }
  }
}

test "a name that's spelled like a misspelled marker is code" {
  code = each(
    "NAME = 1",
    "return NAME",
    "if (!NAME) f(NAME, 2 * NAME); NAME++",
    "(NAME, b) = \{ NAME }",
    "run --NAME a/NAME",
    `print("#", NAME, "# NAME")`,
    "# sets NAME",
  ).replace("NAME", each(Slip.all).of("hide"))
  expect excerpt_of(code) == code
}

// What's shown of two regions with these lines between them.
fn across_gap(gap: Str) -> Text {
  source = "# sample-begin a|a|# sample-end a|{gap}|# sample-begin b|b|# sample-end b|after"
  lines_shown(source.replace("|", "\n"), "f#b a").join("|")
}

test across_gap {
  "|x|"                               => "a|# ...|b"
  "|# sample-begin c||# sample-end c" => "a|||b"
  "# sample-hide|"                    => "a||b"
  "# sample-hide|x|# sample-show"     => "a|# ...|b"
  "key = 1  # sample-hide"            => "a|# ...|b"
  "#sample-end \{"                    => "a|# ...|b"
}

test "a new ellipsis keeps the rest of its marker, however that's spelled" (
  spelling: Spelling,
  gap: Gap,
) {
  (name, label) = (each("a", "end", "sample-end"), each("", " a sample-end a"))
  end = spelling.around("sample-end {gap.text}{name}{label}")
  source = "# sample-begin {name}\na\n{end}\nx\n# sample-begin b\nb\n# sample-end b"
  expect lines_shown(source, "f#{name} b") == ["a", spelling.around("...{label}"), "b"]
}

// In `source`, bars separate the lines, <a and a> mark a region, and [ and ] a hidden stretch.
fn sketched(source: Str, target: Str) -> Text {
  lines = source.split('|').map(line => {
    (indent, sign) = (indent_of(line), line.trim())
    if sign is "[" | "]" {
      return "{indent}# sample-{if sign == "[" { "hide" } else { "show" }}"
    }

    if sign.strip_prefix("<") is some(name) { return "{indent}# sample-begin {name}" }
    if sign.strip_suffix(">") is some(name) { return "{indent}# sample-end {name}" }
    Text(line)
  })

  lines_shown(lines.join("\n"), target).join("|")
}

test sketched {
  "1|<a|a>|2", "f without a"                   => "1|# ...|2"
  "<a|1|[|2|]|<b|3|b>|a>|4", "f without b a"   => "# ...|4"
  "<a|1|<b|2|b>|a>", "f#a b without b"         => "1|# ..."
  "[|<a|1|<b|2|b>|a>|]", "f#a without b"       => "1|# ..."
  "<a|    1|<b|2|b>|    3|a>", "f#a without b" => "1|# ...|3"
  "<a|  <b|  1|  b>|a>", "f#a without b"       => "# ..."
}

test "new ellipses merge across blank lines, but not with a hidden stretch's" {
  expect sketched("|<a|1|a>|| |<b|2|b>|<c|3|c>||4", "f without a b c") == "|# ...||4"
  expect sketched("<a|1|<b|2|b>||a>|3|<c|4|c>", "f#a c without b") == "1|# ...|4"
  expect sketched("<a|1|a>|[|2|]|<b|3|b>", "f without a b") == "# ...|# ...|# ..."
}

test "a fold has to be sound by itself, and inside a single region" {
  expect sketched("[|<a|key|]|a>", "f without a") fails Refusal {
    name: some("a"),
    problem: :unpaired_hide,
  }

  expect sketched("<a|<c|<b|a>|c>|b>", "f#a b without c") fails Refusal {
    name: some("c"),
    problem: :outside,
  }
}
