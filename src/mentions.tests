fn Item.written(self) -> Text {
  if @last is some(last) { "{@first.value}-{last.value}" } else { "{@first.value}" }
}

// Each mention's lines, with a question mark if it's doubtful.
fn found_in(text: Str) -> Text {
  mentions = find(text, Span { start: 0, end: text.size }, Set()).map(mention => {
    mention.items.map(item => item.written()).join("+") + if mention.is_doubtful { "?" } else { "" }
  })

  mentions.join(" ")
}

test found_in {
  "Line 6 opens it, as on line 12."                 => "6 12"
  "(lines 2-4), lines 2–4, lines 2 to 4, line 2--4" => "2-4 2-4 2-4 2-4"
  "lines 1, 3 through 5, and 9"                     => "1+3-5+9"
  "lines 1 & 2; lines 3,4."                         => "1+2 3+4"
  "from line 3 to line 5"                           => "3 5"
  "on line\r\n> 6, _line 7_, line **8**"            => "6 7 8"
  "“line\u{a0}6”—line&nbsp;7"                       => "6 7"
  "the command line 2 times, inline 3, one-line 4"  => ""
  "line 3.5, line 3rd, line 3%, line 3,000, line"   => ""
  "`line 1` ``a ` line 2`` <a title='line 3'>"      => ""
  "<!-- line 1 --> [line 2](a) [line 3][b]"         => ""
  "a < b \\` [line 4] `"                            => "4"
  "lines `2-4`, line `5`, the line `6 + x`"         => "2-4 5"
  "lines 2 until line 4"                            => "2? 4"
  "Lines 2-4 set it to 80"                          => "2-4"
  "line 2 (3 args), (line 4), 5 | line 6 | 7"       => "2 4 6"
  "lines 1 (a), 3 (b) and 5 (c)"                    => "1+3+5?"
  "Note that line 2 runs the line 3."               => "2 3"
  "this line 2 times, lines 3 at once"              => "2? 3?"
  "line 1`, 2 + x`"                                 => "1"
  "change line 3 to 5"                              => "3-5?"
  "on lines 3-5, 2 files are opened"                => "3-5+2?"
  "lines 1 and 2 and 3 more"                        => "1+2+3?"
}
