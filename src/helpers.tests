// Excerpts and pages for the tests that refresh a page in memory.
import ./excerpts { Excerpt }
import ./markers
import ./refresh { refresh }
import ./sources { Lookup }
import ./targets

// Bars separate the lines of `source`.
pub fn excerpt_from(source: Str, target: Str) -> Excerpt {
  excerpts.extract(Frozen.of(markers.read_lines(source.replace("|", "\n"))), targets.read(target))
}

// A whole file that has just these lines of code, whatever is in them. Bars separate them.
pub fn found(code: Str) -> Lookup {
  source = code.split('|').map(text => markers.SourceLine { text, role: :code })
  :found(excerpts.extract(Frozen.of(source), targets.read("a")) catch _ { panic("code is sound") })
}

// Bars separate the lines of code.
pub fn block(info: Str, code: Str) -> Text {
  "<!-- sample: a#b -->\n```{info}\n{code.replace("|", "\n")}\n```\n"
}

// The page after every sample is given this code, and the problems that are reported.
pub fn outcome(page: Str, code: Str) -> (Text, Text) {
  refreshed = refresh(page, _ => found(code))
  problems = refreshed.numbered_notes().filter(((_, note)) => note.is_problem)
  (refreshed.text, problems.map(((line, note)) => "{line}: {note.message}").join("\n"))
}

// What becomes of prose below a sample, when that goes from `before` to `after`.
pub fn prose_after(prose: Str, before: Str, after: Str) -> Text {
  outcome(block("", before) + prose, after).0.trim_prefix(block("", after))
}

pub table Layout | margin: Str | ending: Str {
  plain          | ""          | "\n"
  windows        | ""          | "\r\n"
  in_list        | "   "       | "\n"
  in_quote       | "> "        | "\n"
}

pub fn model_page(layout: Layout, code: [Text], highlighted: [Int], prose: [Text]) -> Text {
  list = highlighted.map(number => "{number}").join(",")
  info = if highlighted.is_empty() { "" } else { " \{{list}}" }
  head: List<Text> = ["# Title é", "<!-- sample: a#b -->", "```js{info}"]
  lines = head + code + [Text("```")] + prose
  lines.map(line => layout.margin + line + layout.ending).join("")
}

// `opener` starts something that holds other blocks, and `margin` starts each of their lines.
pub table Container | opener: Str     | margin: Str {
  bullet            | "- Step"        | "  "
  wide_bullet       | "- Step"        | "    "
  number            | "10. Step"      | "    "
  quote             | "> Note"        | "> "
  admonition        | "!!! note"      | "    "
  component         | "<Tab>"         | "    "
  components        | "<A>\n  <B>"    | "    "
  definition        | "Term\n:   Use" | "    "
  footnote          | "[^1]: Note"    | "    "
}

pub fn Container.around(self, inside: Str) -> Text {
  "{@opener}\n{@margin}\n" + inside.split('\n').map(line => "{@margin}{line}").join("\n")
}

pub table Space | text: Str {
  nothing       | ""
  space         | " "
  newline       | "\n"
}
