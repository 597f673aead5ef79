// The lines of a Markdown page, each split into its margin and its content.
import ./edits { Span }
import ./signs { digits }

pub data Row {
  start: Size,
  text: Str,
  ending: Str,  // LF, CR LF, or nothing at the end of the page
}

pub const margin_signs = ascii_set(" \t>")

pub fn split(page: Str) -> List<Row> {
  body = page.trim_prefix("\u{feff}")
  var rows = List<Row>(), start = page.size - body.size
  for line in body.split_inclusive('\n') {
    text = line.strip_suffix("\r\n") else line.trim_suffix("\n")
    rows.push(Row { start, text, ending: line[text.size..] })
    start += line.size
  }

  rows
}

// The words of some prose, which may run over several rows. In a quote, each row's > is part of its
// margin, and so isn't one.
pub fn words_of(prose: Str) -> List<Str> { prose.words().filter(word => word != ">") }

// Removes a list item's bullet or number from the front of the text.
fn after_bullet(text: Str) -> Str? {
  number_size = text.bytes.skip(0, digits)
  sign = try text.get(number_size)
  is_bullet = if number_size == 0 { sign is '-' | '*' | '+' } else { sign is '.' | ')' }
  if is_bullet and text.get(number_size + 1) is some(' ' | '\t') {
    text[number_size + 1..]
  } else {
    none
  }
}

// What's left without the indentation, the signs of block quotes and the bullets of lists.
pub fn Row.content(self) -> Str {
  var rest = @text.trim_start_chars(margin_signs)
  loop {
    item = after_bullet(rest) else return rest
    rest = item.trim_start_chars(margin_signs)
  }
}

pub fn Row.margin(self) -> Str { @text[..@text.size - @content().size] }

pub fn Row.content_span(self) -> Span {
  Span { start: @start + @margin().size, end: @start + @text.size }
}

pub fn Row.is_blank(self) -> Bool { @content().is_empty() }

pub fn Row.starts_item(self) -> Bool { not @margin().trim_start_chars(margin_signs).is_empty() }

pub fn columns(margin: Str) -> Int {
  var width = 0
  for byte in margin.bytes {
    width += if byte == '\t' { 4 - width % 4 } else { 1 }
  }

  width
}

// The margin's parts, outside any quote and then inside each. A quote's sign takes one space.
pub fn Row.margins(self) -> List<Str> {
  parts = @margin().split('>').list()
  List.filled_by(parts.size, depth => if depth == 0 {
    parts[0]
  } else {
    parts[depth].trim_prefix(" ")
  })
}

// How far the row is indented, inside its quote if it has one.
pub fn Row.indent(self) -> Int {
  (outside, inside) = @margin().cut_last('>')
  spaces = inside?.trim_prefix(" ") else outside
  columns(spaces[..spaces.size - spaces.trim_start().size])
}

test "a row's margin holds its quotes and bullets" {
  rows = split("\u{feff}> 1. - a\r\n**b**\n  -1")
  expect rows.map(row => "{row.start}|{row.margin()}|{row.content()}|{row.ending}")
    == ["3|> 1. - |a|\r\n", "13||**b**|\n", "19|  |-1|"]
}
