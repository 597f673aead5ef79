// Telling mentions from links.
import ./helpers { Container, block, outcome, prose_after }

test "a line's number in a link's definition or title isn't a mention" {
  link = each(
    `[x]: guide.html "See line 2"`,
    "See [line 2].\n\n[line 2]: guide.html",
    `[x](wiki/A_(b) "See line 2")`,
    `[![x](x.png)](guide.html "See line 2")`,
  )
  code = each("x|a|b", "a")
  expect outcome(block("", "a|b") + link, code) == (block("", code) + link, "")
}

test "a footnote is prose, and so is text that only starts like a link's definition" {
  prose = each(
    `[^1]: See "line 2"`,
    "[^line]: Line\u{a0}2",
    "[Note]: see line 2",
    `[Note]: see "line 2" here`,
    `See [x]: guide.html "line 2"`,
    "[x]: guide.html\n(Line 2) is new.",
    "See [line 2].",
  )
  expect prose_after(prose, "a|b", "x|a|b") == prose.replace("2", "3")
}

table Destination | text: Str {
  file            | "guide.html"
  bracketed       | "<a guide.html>"
  parenthesized   | "wiki/A_(b)#c"
  escaped         | "a\\).html"
}

table Title | text: Str {
  untitled  | ""
  double    | ` "See (it) on line 1"`
  single    | ` 'See "line 1"'  `
  round     | "\t(See line 1)"
  escaped   | ` "A \" on line 1"`
  below     | "\n    \"See line 1\""
  wrapped   | " \"See\nline 1\""
}

// Each line 2 in these is a mention, and no line 1 is. TARGET is a destination and its title.
table Linked | text: Str {
  definition | "[x]: TARGET"
  tight      | "[Line 1]:TARGET"
  wrapped    | "[x]:\n  TARGET"
  in_item    | "- [x]: TARGET"
  shortcut   | "See [line 1] on line 2.\n\n[LINE  1]: TARGET"
  plain      | "See [line 1](TARGET) on line 2."
  image      | "See [![line 1](TARGET)]( TARGET ) on line 2."
  footnote   | "[^1]: See \"line 2\""
  prose      | "See line 2."
}

test "no link is changed, and the prose around it is still followed" (
  links: List<(Linked, Destination, Title)>,
  containers: List<Container>,
) {
  rows = links.map(((link, to, title)) => link.text.replace("TARGET", "{to.text}{title.text}"))
  var page = block("", "a|b") + rows.join("\n")
  for container in containers.first_items(2) { page = container.around(page) }
  page = page.replace("\n", each("\n", "\r\n"))
  (refreshed, problems) = outcome(page, "x|y|a|b")
  expect problems == ""
  expect refreshed.cut_last_text("```").1 == page.replace("line 2", "line 4").cut_last_text("```").1
}
