import ./helpers { block, outcome, prose_after }

fn Item.written(self) -> Text {
  if @last is some(last) { "{@first.value}-{last.value}" } else { "{@first.value}" }
}

// Each mention's lines, with a question mark if it's doubtful.
fn found_in(text: Str) -> Text {
  mentions = find(text, Span { start: 0, end: text.size }, Set()).map(mention => {
    mention.items.map(item => item.written()).join("+") + if mention.is_doubtful { "?" } else { "" }
  })

  mentions.join(" ")
}

test found_in {
  "Line 6 opens it, as on line 12."                 => "6 12"
  "(lines 2-4), lines 2–4, lines 2 to 4, line 2--4" => "2-4 2-4 2-4 2-4"
  "lines 1, 3 through 5, and 9"                     => "1+3-5+9"
  "lines 1 & 2; lines 3,4."                         => "1+2 3+4"
  "from line 3 to line 5"                           => "3 5"
  "on line\r\n> 6, _line 7_, line **8**"            => "6 7 8"
  "“line\u{a0}6”—line&nbsp;7"                       => "6 7"
  "the command line 2 times, inline 3, one-line 4"  => ""
  "line 3.5, line 3rd, line 3%, line 3,000, line"   => ""
  "`line 1` ``a ` line 2`` <a title='line 3'>"      => ""
  "<!-- line 1 --> [line 2](a) [line 3][b]"         => ""
  "a < b \\` [line 4] `"                            => "4"
  "lines `2-4`, line `5`, the line `6 + x`"         => "2-4 5"
  "lines 2 until line 4"                            => "2? 4"
  "Lines 2-4 set it to 80"                          => "2-4"
  "line 2 (3 args), (line 4), 5 | line 6 | 7"       => "2 4 6"
  "lines 1 (a), 3 (b) and 5 (c)"                    => "1+3+5?"
  "Note that line 2 runs the line 3."               => "2 3"
  "this line 2 times, lines 3 at once"              => "2? 3?"
  "line 1`, 2 + x`"                                 => "1"
  "change line 3 to 5"                              => "3-5?"
  "on lines 3-5, 2 files are opened"                => "3-5+2?"
  "lines 1 and 2 and 3 more"                        => "1+2+3?"
}

test "a mention is found whatever its number's style" {
  prose = each("On line `2`.", "On line #2.", "On line _2_.", "On _line_ 2.", "On line number 2.")
  expect prose_after(prose, "a|b", "x|a|b") == prose.replace("2", "3")
}

test "a list of lines isn't taken for one large number" {
  code = List.filled_by(100, at => "call_{at}()").join("|")
  expect prose_after("See lines 99,100.", code, "x|{code}") == "See lines 100,101."
}

test "a mention that's wrapped before its number isn't taken for a list" {
  expect prose_after("See line\n2. Then go.", "a|b", "x|a|b")
    == "See line\n2<!-- check line -->. Then go."
}

test "a mention isn't half renumbered" {
  prose = each("See lines 2—3", "See lines 2/3", "See lines 2 thru 3", "Lines 1 (setup) and 3")
  expect prose_after(prose, "a|b|c", "x|a|b|c") == "{prose}<!-- check line -->"
}

table Style | before: Str | after: Str {
  plain     | ""          | ""
  bold      | "**"        | "**"
  italic    | "_"         | "_"
  code      | "`"         | "`"
  hash      | "#"         | ""
}

table Link | text: Str {
  space    | " "
  wrap     | " \n"
  hyphen   | "-"
  em_dash  | "—"
  entity   | "&mdash;"
  escaped  | "\\-"
  dots     | "..."
  slash    | "/"
  plus     | "+"
  comma    | ","
  and_word | " and "
  up_to    | " up to "
  thru     | " thru "
}

test "however its numbers are joined, a mention moves whole or is reported" (
  style: Style,
  first: Link,
  rest: List<Link>,
) {
  joint = each("", " (setup) ") + first.text + rest.first_items(2).map(link => link.text).join("")
  lead = each("Line ", "Lines ", "Lines 1 and ")
  (two, three) = ("{style.before}2{style.after}", "{style.before}3{style.after}")
  (page, problems) = outcome(block("", "a|b|c") + "{lead}{two}{joint}{three}. Next.", "a|b|x|c")

  // These start a new sentence, list or paragraph.
  is_one_phrase =
    not [". ", "\n- ", "\n+ "].any(sign => joint.contains(sign)) and joint.count("\n") < 2
  if is_one_phrase { expect not page.has('3') or problems.contains("check") }
}

test "a count beside the word line isn't renumbered" {
  prose = each("Run this line 2 times.", "On line 1 - 2 retries.", "Lines 1 and 2 more.")
  expect prose_after(prose, "a|b", "a|x|b") == prose.replace("2", "2<!-- check line -->")
}

test "a count is never changed, whichever sentence it's in" {
  sentence = each(
    "{each("Draw a", "Repeat this", "Indent each", "Move the", "Move the last")} line 2",
    "{each("Repeat these", "Indent all", "Print")} lines 2",
    "On line 1 {each("-", "--", "–", "—")} 2",
    "On {each("line 1", "lines 1-1")}{each(",", ";", ":", ".")} 2",
  )
  prose = "{sentence} {each("times", "pixels wide", "spaces", "more")}."
  expect prose_after(prose, "a|b", "a|x|b").replace("<!-- check line -->", "") == prose
}
