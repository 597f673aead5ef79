test role_of {
  "// sample-begin setup"         => :begin("setup")
  "\t#sample-end setup"           => :end("setup")
  "<!-- sample-begin nav-bar -->" => :begin("nav-bar")
  "  \{/* sample-end form */}"    => :end("form")
  "-- sample-hide"                => :hide
  "; sample-hide error handling"  => :hide
  "(* sample-show *)"             => :show
  `{/*sample-hide*/}`             => :hide
  "<!--sample-begin nav-bar-->"   => :begin("nav-bar")
  "/* sample-begin f(x) */"       => :begin("f(x)")
  "// sample-hide a */ b"         => :hide
  ""                              => :code
  "sample-hide"                   => :code
  "// sample-begin"               => :code
  "// sample-hidden"              => :code
  "// use sample-hide here"       => :code
  "run() // sample-hide"          => :code
  `"// sample-begin setup",`      => :code
}

test "line endings and a byte order mark aren't part of a line" {
  expect read_lines("\u{feff}# sample-hide\r\n a \r\n")
    == [Line { text: "# sample-hide", role: :hide }, Line { text: " a ", role: :code }]
}
