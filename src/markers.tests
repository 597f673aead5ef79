import server/scenarios { CommandResult, read_file, run_command, write_file }
import ./main { with_files }
import ./runs { greeting_files, marked, sample, stale_page }

test role_of {
  "// sample-begin setup"         => :begin("setup")
  "\t#sample-end setup"           => :end("setup")
  "<!-- sample-begin nav-bar -->" => :begin("nav-bar")
  "  \{/* sample-end form */}"    => :end("form")
  "-- sample-hide"                => :hide
  "; sample-hide error handling"  => :hide
  "(* sample-show *)"             => :show
  `{/*sample-hide*/}`             => :hide
  "<!--sample-begin nav-bar-->"   => :begin("nav-bar")
  "/* sample-begin f(x) */"       => :begin("f(x)")
  "// sample-hide a */ b"         => :hide
  ""                              => :code
  "// sample-hidden"              => :code
  "run() // sample-end a"         => :code
  `print("a # sample-hide", 1)`   => :code
  "a-sample-hide b/sample-show"   => :code
  `"// sample-begin setup",`      => :code
  `{ "sample-hide": true }`       => :code
  ".sample-hide \{"               => :code
  "REM sample-begin a"            => :code
  "cat sample-hide.txt"           => :code
  `echo "sample-hide"`            => :code
  `print("a sample-hide b")`      => :code
}

test "a line that looks like a marker and isn't one is garbled" {
  line = each(
    "// sample-begin",
    "/* sample-end */",
    "/* sample-show */ run()",
    "/* sample-show */ }",
    "/* sample-hide",
    "} // sample-hide",
    "run() // sample-hide",
    `say("it's")  # sample-hide don't ask`,
    "// -- sample-hide --",
    "# sample-hide: the setup",
    "# SAMPLE-HIDE",
    "--[[sample-hide]]",
    "' sample-hide",
    "<?php // sample-hide ?>",
    "REM sample-hide",
    "@rem sample-show",
    "  dnl\tsample-hide the key",
    "REM SAMPLE-HIDE: the key",
    "sample-hide",
    "// use sample-hide here",
    "REM use sample-hide here",
    "' sample-hide the 'live' key",
    "run() // sample-hide-all",
    "dnl sample-hide-all",
    "# === sample_hide ===",
    `" sample_hide`,
  )
  expect role_of(line) == :garbled
}

table Sign    | text: Str {
  slash       | "/"
  star        | "*"
  hash        | "#"
  dash        | "-"
  bang        | "!"
  space       | " "
  open_brace  | `{`
  close_brace | `}`
  less        | "<"
  greater     | ">"
  bracket     | "["
  equals      | "="
}

fn spelled(signs: [Sign]) -> Text { signs.map(sign => sign.text).join("") }

test "no signs make a marker pass for code" (before: List<Sign>, after: List<Sign>) {
  word = each("sample-hide", "sample-show", "sample-begin a", "sample-end a", "Sample-Hide")
  expect role_of("{spelled(before)}{each("/*", "#", "<!-- ")}{word}{spelled(after)}") is not :code
}

test "code beside a marker is never dropped with it" (signs: List<Sign>) {
  marker = each("/* sample-show */", `{/*sample-show*/}`, "<!-- sample-begin a -->")
  expect role_of("{marker}{spelled(signs)}run()") == :garbled
  expect role_of("run(){spelled(signs)}{marker}")
    == if marker.contains("sample-show") { :garbled } else { :code }
}

// None of these leaves a quote open.
table Word   | text: Str {
  plain      | "region"
  label      | "NOTE:"
  opener     | "//"
  liquid     | `{% comment %}`
  code       | "key = f(1);"
  string     | `say("it's")`
  prefixed   | `f'a "b'`
  escape     | `"a \" b\\"`
  apostrophe | "don't"
  possessive | "users'"
  quoted     | "'live'"
  foreign    | "注意："
}

fn phrase(words: [Word]) -> Text { words.map(word => word.text).join(" ") }

test "among any words, a hide marker's word is code just if it's in quotes or in a name" (
  before: List<Word>,
  after: List<Word>,
) {
  (lead, rest) = ("x {phrase(before)}", phrase(after))
  for word in ["sample-hide", "sample-show", "Sample-Hide"] {
    for bare in [Text(word), "{word}.", "[{word}]", "a:{word},b", "%}{word}\{%"] {
      expect role_of("{lead} {bare} {rest}") == :garbled
    }

    for name in ["{word}.txt", "a.{word}", "a/{word}", "{word}/a", "a-{word}", "{word}s"] {
      expect role_of("{lead} cat {name} {rest}") == :code
    }

    for quote in [`"`, "'", "`"] {
      expect role_of("{lead} {quote}use the {word} marker{quote} {rest}") == :code
    }
  }
}

test "line endings and a byte order mark aren't part of a line" {
  expect read_lines("\u{feff}# sample-hide\r\n a \r\n")
    == [SourceLine { text: "# sample-hide", role: :hide }, SourceLine { text: " a ", role: :code }]
}

test "a file's regions are the names in its begin and end markers" (lines: List<(List<Sign>, u8)>) {
  words = ["sample-begin a", "sample-end b", "SAMPLE-END c", "sample-hide d", "x sample-end e", "f"]
  source = lines.map(((signs, word)) => "{spelled(signs)}{words[word % 6]}\r\n").join("")
  text = "{each("", "\u{feff}# sample-begin first\n")}{source}{each("", "<!--sample-end last-->")}"
  expect region_names(text) == Set.of(read_lines(text).filter_map(line => {
    if line.role is :begin(name) | :end(name) { Text(name) } else { none }
  }))
}

test "a hide marker after code doesn't let that code into the page" with scenarios {
  with_files(greeting_files, () => {
    write_file("app.py", "# sample-begin greet\nkey = 1234  # sample-hide\n# sample-end greet\n")
    expect run_command("a.md").exit_code == 1
    expect read_file("a.md") == stale_page()
  })
}

fn expect_garbled(source: Str, target: Str) {
  with_files([("s", source), ("p.md", sample(target, ""))], () => {
    reason = "a line of the region looks like a marker, but isn't one on a line of its own"
    expect run_command("p.md")
      == CommandResult { exit_code: 1, stdout: "p.md:1: {target}: not refreshed: {reason}\n" }
    expect read_file("p.md") == sample(target, "")
  })
}

test "a hide marker after several words doesn't let its code into the page" with scenarios {
  liquid = """
    <p>Hi</p>
    \{% comment %} sample-hide \{% endcomment %}
    key=k-123
    \{% comment %} sample-show \{% endcomment %}
    """
  noted = "start()\n// NOTE: sample-hide\nconst key = 'k-123'\n// NOTE: sample-show\n"
  (source, target) = each(
    (Text(liquid), "s"),
    (marked("r", noted), "s#r"),
    (Text("start()\n# region sample-hide\nkey = 'k-123'\n# endregion\n"), "s"),
  )
  expect_garbled(source, target)
}

test "a misspelled hide marker doesn't let its code into the page" with scenarios {
  (hide, show) = each(("sample_hide", "sample_show"), ("sample-hide-start", "sample-hide-end"))
  expect_garbled("start()\n# {hide}\nkey = 'k-123'\n# {show}\n", "s")
}

test "code that only resembles a hide marker is shown" with scenarios {
  code = """
    cat sample-hide.txt
    echo "sample-hide"
    echo "use the sample-hide marker"
    sample_hide = 1
    # sample-showcase

    """
  with_files([("c.txt", code), ("p.md", sample("c.txt", ""))], () => {
    expect run_command("p.md")
      == CommandResult { stdout: "p.md:1: c.txt: the source has changed\n" }
    expect read_file("p.md") == sample("c.txt", code)
  })
}
