import ./helpers {
  Container, Layout, Space, block, excerpt_from, found, model_page, outcome, prose_after,
}

test prose_after {
  "On line 2, and line\n1.", "a|b", "x|a|y|b" => "On line 4, and line\n2."
  "Lines 1–2 and 3.", "a|b|c", "x|a|y|b|c"    => "Lines 2–4 and 5."
  "Lines 1-3.", "a|b|c", "a|c"                => "Lines 1-2."
  "Line `2`.", "a|b", "x|a"                   => "Line `2`<!-- check line -->."
  "Line 9.", "a|b", "x|a|b"                   => "Line 9."
  "Line 2.", "", "a|b"                        => "Line 2."
  "Lines 1 and 2.", "a|b", "x|a"              => "Lines 1 and 2<!-- check line -->."
  "Lines 1-3.", "a|b|c", "a|c|b"              => "Lines 1-3<!-- check line -->."
  "Lines 1-2.", "a|b", "b|a"                  => "Lines 1-2<!-- check line -->."
  "Lines 2-9.", "a|b", "x|a|b"                => "Lines 2-9<!-- check line -->."
  "Change line 1 to 2.", "a|b", "x|a|b"       => "Change line 1 to 2<!-- check line -->."
  "Line 1 of a file.", "a|b", "x|a|b"         => "Line 1<!-- check line --> of a file."
  "Line 1 of a file.", "a|b", "a|x|b"         => "Line 1 of a file."
}

test "a line's number in code isn't a mention" {
  code = each("<code>line 2</code>", "<script>\nlog('line 2')\n</script>", "- Run:\n\n      line 2")
  expect prose_after(code, "a|b", "x|a|b") == code
}

test "a line's number in a link's definition or title isn't a mention" {
  link = each(
    `[x]: guide.html "See line 2"`,
    "See [line 2].\n\n[line 2]: guide.html",
    `[x](wiki/A_(b) "See line 2")`,
    `[![x](x.png)](guide.html "See line 2")`,
  )
  code = each("x|a|b", "a")
  expect outcome(block("", "a|b") + link, code) == (block("", code) + link, "")
}

test "a footnote is prose, and so is text that only starts like a link's definition" {
  prose = each(
    `[^1]: See "line 2"`,
    "[^line]: Line\u{a0}2",
    "[Note]: see line 2",
    `[Note]: see "line 2" here`,
    `See [x]: guide.html "line 2"`,
    "[x]: guide.html\n(Line 2) is new.",
    "See [line 2].",
  )
  expect prose_after(prose, "a|b", "x|a|b") == prose.replace("2", "3")
}

test "a mention beside an indented sample isn't code" {
  page = "<Tab>\n\n    " + (block("", "a|b") + "See line 2.").replace("\n", "\n    ")
  expect outcome(page, "x|a|b").0.ends_with("See line 3.")
}

test "a stray sign doesn't hide a mention" {
  prose = each("If a<b, line 2 runs, so b>a.", "In [0, 1), line 2 [runs](a).", "` line 2 ``a``")
  expect prose_after(prose, "a|b", "x|a|b") == prose.replace("line 2", "line 3")
}

test "a mention isn't half renumbered" {
  prose = each("See lines 2—3", "See lines 2/3", "See lines 2 thru 3", "Lines 1 (setup) and 3")
  expect prose_after(prose, "a|b|c", "x|a|b|c") == "{prose}<!-- check line -->"
}

test "a mention is found whatever its number's style" {
  prose = each("On line `2`.", "On line #2.", "On line _2_.", "On _line_ 2.", "On line number 2.")
  expect prose_after(prose, "a|b", "x|a|b") == prose.replace("2", "3")
}

test "a mention that's wrapped before its number isn't taken for a list" {
  expect prose_after("See line\n2. Then go.", "a|b", "x|a|b")
    == "See line\n2<!-- check line -->. Then go."
}

test "a list of lines isn't taken for one large number" {
  code = List.filled_by(100, at => "call_{at}()").join("|")
  expect prose_after("See lines 99,100.", code, "x|{code}") == "See lines 100,101."
}

test "a count beside the word line isn't renumbered" {
  prose = each("Run this line 2 times.", "On line 1 - 2 retries.", "Lines 1 and 2 more.")
  expect prose_after(prose, "a|b", "a|x|b") == prose.replace("2", "2<!-- check line -->")
}

test "a lost mention stays put, and is reported until its flag is removed" {
  (flagged_page, problems) = outcome(block("", "a|b") + "See line 2.", "x|y|a")
  request = `check "line 2", and then remove its <!-- check line -->`
  expect problems == "7: {request}: its code is gone or has changed"
  expect outcome(flagged_page, "y|a")
    == (
      block("", "y|a") + "See line 2<!-- check line -->.",
      "6: {request}: an earlier run couldn't follow it",
    )
}

test "a flag still counts after its paragraph is wrapped" {
  prose = "See line 2<!-- check\nline -->."
  expect prose_after(prose, "a|b", "x|a|b") == prose
}

test "a flag isn't taken for the end of a tag" {
  (flagged_page, _) =
    outcome(block("", "a|b") + each("If a<b then line 2 runs.", "<!--> line 2"), "a")
  expect outcome(flagged_page, "a").1.ends_with("an earlier run couldn't follow it")
}

test "each mention follows its own sample" {
  page = block("", "a|b") + "See line 1. See line 1 below.\n" + block("", "b|c")
  expect outcome(page, "x|a|b|c").0.contains("See line 2. See line 3 below.")
}

test "a mention of an earlier sample isn't left stale" {
  between = each("", "# Next\n")
  prose = each("Line 2 of the first example.", "In the first example, line 2.")
  page = block("", "a|b") + between + block("", "x|a|b") + prose
  expect outcome(page, "x|a|b").0.contains("2<!-- check line -->")
}

test "a mention isn't moved with the sample below if its sentence points elsewhere" {
  prose = each("# Next\nIn the code above, line 2 did it.\n", "It's on line 2 below the loop.\n")
  page = block("", "x|a|b") + prose + block("", "a|b")
  expect outcome(page, "x|a|b").0.contains("line 2<!-- check line -->")
}

test "a mention of another file's line is flagged, and keeps its number" {
  (prose, phrase) = each(
    ("In the file `other.py`, line 2 sets it.", "line 2"),
    ("Line 2 in the `other.py` file.", "Line 2"),
    ("Line 2 in `Dockerfile` sets it.", "Line 2"),
    ("See `other.py` line 2.", "line 2"),
  )
  code = "setup()|connect()|db.save()"
  (page, problems) = outcome(block("js", "connect()|db.save()") + prose, code)
  expect page == block("js", code) + prose.replace("2", "2<!-- check line -->")
  expect problems
    == "7: check \"{phrase}\", and then remove its <!-- check line -->: it's unclear which code it's about"
  expect outcome(page, code).0 == page
}

test "other code in backticks doesn't put a mention in doubt" {
  prose = each(
    "Line 2 calls `db.save`, which writes the file.",
    "After `connect()`, line 2 saves.",
    "We call `db.save` on line 2.",
    "The rows are in `db`. Line 2 saves them.",
  )
  code = "setup()|connect()|db.save()"
  expect outcome(block("js", "connect()|db.save()") + prose, code)
    == (block("js", code) + prose.replace("2", "3"), "")
}

test "a sample that stands keeps its highlights and mentions" {
  page = block(`js {2}`, "a|b") + "See line 2."
  expect refresh(page, _ => :unavailable("no such region")).text == page
}

type Fate = kept | deleted | hidden | kept_below_new_line

data Story { fate: Fate, is_highlighted: Bool, is_mentioned: Bool }

// Spells out ranges such as 2-4, so that the model needn't know how lists are shortened.
fn spelled_out(page: Str) -> Text {
  (head, some(rest)) = page.cut('{') else return page
  (list, some(tail)) = rest.cut('}') else return page
  numbers = list.split(',').map(item => {
    ends = item.split('-').filter_map(end => end.to_int())
    List.filled_by(ends[ends.size - 1] - ends[0] + 1, step => "{ends[0] + step}").join(",")
  })

  "{head}\{{numbers.join(",")}}{tail}"
}

// The model knows what happened to each line, so it needs no alignment.
test "a page agrees with the story of its source" (stories: List<Story>, layout: Layout) {
  var source = "// sample-begin b\n", losses = 0
  var old_code = List<Text>(), old_marks = List<Int>(), old_prose = List<Text>()
  var new_code = List<Text>(), new_marks = List<Int>(), new_prose = List<Text>()
  for at, story in stories {
    line = "old_{at}()"
    old_code.push(line)
    match story.fate {
      :kept => {
        source.add("\t{line}\n")
        new_code.push(line)
      }
      :deleted => {}
      :hidden => {
        source.add("\t// sample-hide\n\t{line}\n\t// sample-show\n")
        new_code.push("// ...")
      }
      :kept_below_new_line => {
        source.add("\tnew_{at}()\n\t{line}\n")
        new_code.push("new_{at}()")
        new_code.push(line)
      }
    }

    is_lost = story.fate is :deleted | :hidden
    if story.is_highlighted {
      old_marks.push(at + 1)
      if is_lost { losses += 1 } else { new_marks.push(new_code.size) }
    }

    if story.is_mentioned {
      old_prose.push("See line {at + 1}.")
      new_prose.push(
        if is_lost { "See line {at + 1}<!-- check line -->." } else { "See line {new_code.size}." }
      )
      if is_lost { losses += 1 }
    }
  }

  excerpt = excerpt_from(source + "// sample-end b", "a#b")
  refreshed = refresh(model_page(layout, old_code, old_marks, old_prose), _ => :found(excerpt))
  expect spelled_out(refreshed.text) == model_page(layout, new_code, new_marks, new_prose)
  expect refreshed.notes.count(note => note.is_problem) == losses
  expect refresh(refreshed.text, _ => :found(excerpt)).text == refreshed.text
}

// Each line 2 in these is a mention, and no line 1 is.
table Passage | text: Str {
  plain       | "See line 2."
  quoted      | "> See line 2."
  ticks       | "`line 1` and ` line 2 ``line 1``"
  elements    | "<code>line 1</code> line 2 <KBD class=a>line 1</KBD>"
  signs       | "If a<b, line 2 has [0, 1) on line 2, [line 1](a) and b>a."
  script      | "<script>\nline 1\n\nline 1\n</script>"
  preformat   | "<div><pre>\nline 1\n\nline 1\n</pre></div>"
  indented    | "Output:\n\n    line 1"
}

test "prose is followed and code is let be, at any depth" (
  containers: List<Container>,
  passages: List<Passage>,
) {
  // Each passage has a sample of its own, since it's unclear what prose after output is about.
  var page = passages.map(passage => "{block("", "a|b")}\n{passage.text}\n").join("\n")
  for container in containers.first_items(3) { page = container.around(page) }
  (refreshed, problems) = outcome(page, "x|y|a|b")
  expect problems == ""
  expect refreshed.count("line 1") == page.count("line 1")
  expect refreshed.count("line 4") == page.count("line 2")
}

table Destination | text: Str {
  file            | "guide.html"
  bracketed       | "<a guide.html>"
  parenthesized   | "wiki/A_(b)#c"
  escaped         | "a\\).html"
}

table Title | text: Str {
  untitled  | ""
  double    | ` "See (it) on line 1"`
  single    | ` 'See "line 1"'  `
  round     | "\t(See line 1)"
  escaped   | ` "A \" on line 1"`
  below     | "\n    \"See line 1\""
  wrapped   | " \"See\nline 1\""
}

// Each line 2 in these is a mention, and no line 1 is. TARGET is a destination and its title.
table Linked | text: Str {
  definition | "[x]: TARGET"
  tight      | "[Line 1]:TARGET"
  wrapped    | "[x]:\n  TARGET"
  in_item    | "- [x]: TARGET"
  shortcut   | "See [line 1] on line 2.\n\n[LINE  1]: TARGET"
  plain      | "See [line 1](TARGET) on line 2."
  image      | "See [![line 1](TARGET)]( TARGET ) on line 2."
  footnote   | "[^1]: See \"line 2\""
  prose      | "See line 2."
}

test "no link is changed, and the prose around it is still followed" (
  links: List<(Linked, Destination, Title)>,
  containers: List<Container>,
) {
  rows = links.map(((link, to, title)) => link.text.replace("TARGET", "{to.text}{title.text}"))
  var page = block("", "a|b") + rows.join("\n")
  for container in containers.first_items(2) { page = container.around(page) }
  page = page.replace("\n", each("\n", "\r\n"))
  (refreshed, problems) = outcome(page, "x|y|a|b")
  expect problems == ""
  expect refreshed.cut_last_text("```").1 == page.replace("line 2", "line 4").cut_last_text("```").1
}

table Style | before: Str | after: Str {
  plain     | ""          | ""
  bold      | "**"        | "**"
  italic    | "_"         | "_"
  code      | "`"         | "`"
  hash      | "#"         | ""
}

table Link | text: Str {
  space    | " "
  wrap     | " \n"
  hyphen   | "-"
  em_dash  | "—"
  entity   | "&mdash;"
  escaped  | "\\-"
  dots     | "..."
  slash    | "/"
  plus     | "+"
  comma    | ","
  and_word | " and "
  up_to    | " up to "
  thru     | " thru "
}

test "however its numbers are joined, a mention moves whole or is reported" (
  style: Style,
  first: Link,
  rest: List<Link>,
) {
  joint = each("", " (setup) ") + first.text + rest.first_items(2).map(link => link.text).join("")
  lead = each("Line ", "Lines ", "Lines 1 and ")
  (two, three) = ("{style.before}2{style.after}", "{style.before}3{style.after}")
  (page, problems) = outcome(block("", "a|b|c") + "{lead}{two}{joint}{three}. Next.", "a|b|x|c")

  // These start a new sentence, list or paragraph.
  is_one_phrase =
    not [". ", "\n- ", "\n+ "].any(sign => joint.contains(sign)) and joint.count("\n") < 2
  if is_one_phrase { expect not page.has('3') or problems.contains("check") }
}

test "a count is never changed, whichever sentence it's in" {
  sentence = each(
    "{each("Draw a", "Repeat this", "Indent each", "Move the", "Move the last")} line 2",
    "{each("Repeat these", "Indent all", "Print")} lines 2",
    "On line 1 {each("-", "--", "–", "—")} 2",
    "On {each("line 1", "lines 1-1")}{each(",", ";", ":", ".")} 2",
  )
  prose = "{sentence} {each("times", "pixels wide", "spaces", "more")}."
  expect prose_after(prose, "a|b", "a|x|b").replace("<!-- check line -->", "") == prose
}

test "however a flag is spaced, its mention stays put and is reported" (
  spaces: [Space; 4],
  layout: Layout,
) {
  [a, b, c, d] = spaces.map(space => space.text)[..] else panic("there are four")
  prose = "See line 2{a.replace("\n", " ")}<!--{b}check {c}line{d}-->."
  rows = prose.split('\n').map(row => Text(row))
  (page, problems) = outcome(model_page(layout, ["a", "b"], [], rows), "x|a|b")
  expect page == model_page(layout, ["x", "a", "b"], [], rows)
  expect problems.ends_with("an earlier run couldn't follow it")
}

table Scrap       | text: Str {
  whole_sample    | "\n<!-- sample: a#b -->\n```js \{1-2}\na\nb\n```\n"
  comment         | "<!-- sample: a#b -->\n"
  fence           | "```"
  list            | " \{2}"
  newline         | "\n"
  windows_newline | "\r\n"
  quote           | "> "
  bullet          | "- "
  indent          | "    "
  heading         | "# "
  mention         | " line 2"
  range           | " lines 1–2"
  more            | ", 1"
  colon           | ":"
  below           | " below"
  escape          | "\\"
  tick            | "`"
  open_comment    | "<!--"
  open_tag        | "<b "
  letter          | "é"
}

test "whatever a page holds, a second run changes nothing" (scraps: List<Scrap>) {
  page = scraps.map(scrap => scrap.text).join("")
  code = each("x|a|b", "b||  ```|a", "<!-- sample: a#b -->|line 1")
  (once, problems) = outcome(page, code)
  expect not problems.contains("wouldn't read back")
  expect outcome(once, code).0 == once
  expect refresh(once, _ => found(code)).notes.all(note => note.is_problem)
  expect refresh(page, _ => :unavailable("gone")).text == page
}

test "whatever a page holds, each flag that a run adds is reported by the next" (
  scraps: List<Scrap>,
) {
  page = block("", "a|b") + scraps.map(scrap => scrap.text).join("") + " line 2"
  (once, _) = outcome(page, "a")
  expect outcome(once, "a").1.count("an earlier run") == once.count("<!-- check line -->")
}

test "a line with a carriage return leaves the sample standing" {
  page = block("", "a")
  expect outcome(page, each("b\r", "b\rc"))
    == (page, "1: a#b: not refreshed: a line of the region has a carriage return in it")
}

test "a page that wouldn't read back is left whole" {
  // Without its list, the opening fence would be longer than the closing one.
  page = "<!-- sample: a#b -->\n~~~\{1}~\na\n~~~\n"
  expect outcome(page, "b")
    == (page, "2: page not refreshed: its samples wouldn't read back as they were written")
}

test "a line that leaves its block's margin leaves the sample standing" {
  page = "<!-- sample: a#b -->\n  ```\n  a\nProse.\n```\n"
  expect outcome(page, "b")
    == (page, "1: a#b: not refreshed: a line of code doesn't line up with its fence")
}
