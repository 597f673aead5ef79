// Changes to a page, as replacements of its bytes. What no edit covers stays as it was.

pub data Span { start: Size, end: Size } where start <= end

pub fn Span.of(self, text: Str) -> Str { text[@start..@end] }

pub spec fn Span.holds(self, inner: Span) -> Bool { @start <= inner.start and inner.end <= @end }

// Whether every byte of the page that's in this span is one of these.
pub spec fn Span.has_only(self, page: [u8], signs: AsciiSet) -> Bool {
  @end <= page.size and every at in @start..@end { signs.has(page[at]) }
}

pub data Edit { span: Span, text: Text }

// The page up to the end of the last edit: each edit's text, after the old bytes that led up to it.
spec fn edited_part(page: [u8], edits: [Edit]) -> [u8] {
  last = edits.last() else return []
  before = edits[..edits.size - 1]
  edited_part(page, before)
    + (page.slice(end_of(before), last.span.start) else [])
    + last.text.bytes
}

spec fn end_of(edits: [Edit]) -> Int { edits.last()?.span.end else 0 }

// The edits have to be in order, and mustn't overlap.
pub fn apply(page: Str, edits: [Edit]) -> Text {
  claim result.bytes == edited_part(page.bytes, edits) + page.bytes[end_of(edits)..]
  claim if edits.is_empty() { result == page }

  var edited = "", copied = 0
  for change in edits {
    edited.add(page[copied..change.span.start])
    edited.add(change.text)
    copied = change.span.end
  }

  edited.add(page[copied..])
  edited
}

test "edits replace, insert and delete" {
  changes = [
    Edit { span: Span { start: 0, end: 3 }, text: "1" },
    Edit { span: Span { start: 3, end: 3 }, text: "," },
    Edit { span: Span { start: 7, end: 13 }, text: "" },
  ]
  expect apply("one two three!", changes) == "1, two!"
}
