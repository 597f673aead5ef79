// Where a link leads, whether that's written after its words or in a definition elsewhere.
import ./edits { Span }
import ./rows

const spaces = ascii_set(" \t\r")

// Skips spaces, and a line break with the margin after it.
fn skip_space(text: [u8], start: Size) -> Size {
  at = text.skip(start, spaces)
  if text.get(at) == '\n' { text.skip(at + 1, rows.margin_signs) } else { at }
}

fn ends_row(text: [u8], at: Size) -> Bool { text.get(text.skip(at, spaces)) is none | some('\n') }

// Where the signs that open at `start` are closed. Inside, neither may appear unless it's escaped.
fn enclosed_end(text: [u8], start: Size, opener: u8, closer: u8) -> Size? {
  if text.get(start) != opener { return none }
  var at = start + 1
  loop {
    sign = try text.get(at)
    if sign == closer { return at + 1 }
    if sign == opener { return none }
    at += if sign == '\\' { 2 } else { 1 }
  }
}

// A destination is in angle brackets, or else has no spaces and closes only its own parentheses.
fn destination_end(text: [u8], start: Size) -> Size? {
  if text.get(start) == '<' { return enclosed_end(text, start, '<', '>') }
  var at = start, depth = 0
  while text.get(at) is some(sign) and not sign.is_space() and (sign != ')' or depth > 0) {
    if sign == '(' { depth += 1 }
    if sign == ')' { depth -= 1 }
    at += if text[at..] is ['\\', '(' | ')', ..] { 2 } else { 1 }
  }

  if at > start { at } else { none }
}

// Where the title that follows a destination ends, if there is one.
fn title_end(text: [u8], destination: Size) -> Size? {
  at = skip_space(text, destination)
  enclosed_end(text, at, '"', '"')
    else enclosed_end(text, at, '\'', '\'')
    else enclosed_end(text, at, '(', ')')
}

// Where a target such as (guide.html "Title") ends, if its parenthesis is at `start`.
pub fn target_end(text: [u8], start: Size) -> Size? {
  destination = try destination_end(text, skip_space(text, start + 1))
  at = skip_space(text, title_end(text, destination) else destination)
  if text.get(at) == ')' { at + 1 } else { none }
}

// The label in the brackets at `start`, without regard to case or spacing, and where they end.
fn label_at(page: Str, paragraph: Span, start: Size) -> (Text, Size)? {
  end = try enclosed_end(page.bytes[..paragraph.end], start, '[', ']')
  (rows.words_of(page[start + 1..end - 1]).join(" ").lower_ascii(), end)
}

// The label of the definition at `start`, such as [label]: guide.html "Title", and where it ends.
// A footnote looks like one, but is prose.
fn definition_at(page: Str, paragraph: Span, start: Size) -> (Text, Size)? {
  text = page.bytes[..paragraph.end]
  (label, end) = try label_at(page, paragraph, start)
  starts_row =
    start == paragraph.start or text[..start].trim_end_chars(rows.margin_signs).ends_with("\n")
  if not starts_row or label.starts_with("^") or text.get(end) != ':' { return none }

  destination = try destination_end(text, skip_space(text, end + 1))
  if title_end(text, destination) is some(title) and ends_row(text, title) { return (label, title) }
  if ends_row(text, destination) { (label, destination) } else { none }
}

// The labels that the paragraph defines.
pub fn labels_in(page: Str, paragraph: Span) -> List<Text> {
  paragraph.of(page).bytes
    .find_all_bytes("[")
    .filter_map(at => (try definition_at(page, paragraph, paragraph.start + at)).0)
}

// The size of the definition at `start`, or of a link that's just one of the page's `labels`.
pub fn size_at(page: Str, paragraph: Span, start: Size, labels: Set<Text>) -> Size? {
  (label, end) = try (definition_at(page, paragraph, start) else label_at(page, paragraph, start))
  if labels.has(label) { end - start } else { none }
}
