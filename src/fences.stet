// Reads a fenced code block, and replaces its code.
import ./edits { Edit, Span }
import ./rows { Row }

pub data Fence {
  margin: Text,  // what each line of code starts with, in a list or a quote
  bar: Text,     // the opening backticks or tildes
  ending: Text,
  opening: Span,
  info: Span,  // the rest of the opening line
  body: Span,
  closing: Span,
  lines: List<Text>,  // the body, with its margins
}

pub data Unclosed { at: Size }

// The backticks or tildes that the text starts with, if there are enough for a fence.
fn leading_bar(text: Str) -> Str? {
  sign = try text.get(0)
  size = text.bytes.find_where(byte => byte != sign) else text.size
  if sign is '`' | '~' and size >= 3 { text[..size] } else { none }
}

pub fn opening_bar(row: Row) -> Str? {
  bar = try leading_bar(row.content())
  is_inline_code = bar.starts_with("`") and row.content()[bar.size..].has('`')
  if is_inline_code { none } else { bar }
}

fn bar_span(row: Row, bar: Str) -> Span {
  start = row.content_span().start
  Span { start, end: start + bar.size }
}

// Below a list item's first line, spaces stand in for its bullet. A quote's sign takes one space.
fn body_margin(opening: Row) -> Text {
  var margin = ""
  for sign in opening.margin().chars {
    margin.push_char(if sign is '\t' | '>' { sign } else { ' ' })
  }

  if margin.ends_with(">") { margin + " " } else { margin }
}

// The row's fence, if it has the sign, length and depth that could close this block.
fn matching_bar(row: Row, margin: Str, opening: Str) -> Str? {
  bar = try opening_bar(row)
  is_level = row.margin().count(">") == margin.count(">")
    and rows.columns(row.margin()) < rows.columns(margin) + 4
  if is_level and not row.starts_item() and bar.starts_with(opening) { bar } else { none }
}

// Reads the block that the first row opens with `bar`.
pub fn read(block: [Row], bar: Str) -> Fence {
  require block.size > 0 and block[0].content().starts_with(bar)

  first = block[0]
  margin = body_margin(first)
  for at, row in block {
    if row.margin().count(">") < margin.count(">") { break }
    if at > 0 and matching_bar(row, margin, bar) is some(closing) {
      // Markdown reads a line such as ```js as code here, but it's the sign of a forgotten fence.
      // Some block of this page has then swallowed prose, which a refresh would delete.
      if row.content().trim_end() != closing { break }

      opening = bar_span(first, bar)
      return Fence {
        margin,
        bar,
        ending: first.ending,
        opening,
        info: Span { start: opening.end, end: first.content_span().end },
        body: Span { start: block[1].start, end: row.start },
        closing: bar_span(row, closing),
        lines: block[1..at].map(line => Text(line.text)),
      }
    }
  }

  fail Unclosed { at: first.start }
}

pub fn Fence.row_count(self) -> Size { @lines.size + 2 }

// Returns the code without its margin. Returns none if a line leaves the margin, since that may be
// prose that follows a forgotten closing fence.
pub fn Fence.code(self) -> List<Text>? {
  var code = List<Text>()
  for line in @lines {
    is_empty = line.trim_end() == @margin.trim_end()
    text = line.strip_prefix(@margin) else if is_empty { "" } else { return none }
    code.push(text)
  }

  code
}

// A fence that's longer than any run of its sign in the code, which then can't close it.
fn bar_around(code: [Text], bar: Str) -> Text {
  var size = bar.size
  for line in code {
    var run = 0
    for byte in line.bytes {
      run = if byte == bar[0] { run + 1 } else { 0 }
      size = max(size, run + 1)
    }
  }

  bar[..1].repeat(size)
}

fn Fence.written(self, line: Str) -> Text {
  claim if not line.is_empty() { result.bytes == @margin.bytes + line.bytes + @ending.bytes }

  if line.is_empty() { @margin.trim_end() + @ending } else { @margin + line + @ending }
}

// The edit replaces the block's code, or one of its fences by a run of the same sign.
pub spec fn Fence.allows(self, change: Edit) -> Bool {
  change.span == @body
    or ((change.span == @opening or change.span == @closing)
      and change.text.size >= @bar.size
      and every sign in change.text.bytes { @bar.get(0) == sign })
}

// The edits, in order, that give the block this code.
pub fn Fence.replace_code(self, code: [Text]) -> List<Edit> {
  claim every change in result { @allows(change) }

  body = Edit { span: @body, text: code.map(line => @written(line)).join("") }
  bar = bar_around(code, @bar)
  if bar == @bar { return [body] }
  [Edit { span: @opening, text: bar }, body, Edit { span: @closing, text: bar }]
}
