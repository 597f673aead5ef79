// Splits a Markdown page into the blocks that matter to its samples.
import ./edits { Span }
import ./fences { Fence }
import ./markup
import ./rows { Row }
import ./signs { digits }

// A comment such as <!-- sample: src/app.py#setup -->, and the code block below it.
pub data Sample {
  at: Size,
  target: Text,
  fence: Fence?,             // none if something else follows the comment
  is_garbled: Bool = false,  // the comment only looks like a sample's, so it has no fence
  attributes: Span? = none,  // the row below the block, if it's one such as {: data-line="2"}
}

pub type Block =
  | sample(Sample)
  | code  // any other code block
  | paragraph(Span)
  | new_section  // a heading's words follow as a paragraph

// The text inside the row's comment, if that's all it has.
fn comment_in(row: Row) -> Str? {
  // The opener and the closer may share their dashes, as in <!-->.
  (comment, rest) = row.content().cut_text("-->")
  if (try rest).is_blank() { comment.strip_prefix("<!--")?.trim() } else { none }
}

fn target_in(row: Row) -> Str? { (try comment_in(row)).strip_prefix("sample:")?.trim() }

const comment_openers: List<Text> = ["<!--", `{/*`]
const padding = ascii_set(" \t\r\n-:")

// The target of the comment that the text starts with, if that seems meant to name a sample. It's
// far looser than `target_in`, so that a slip in a comment can't leave its sample stale in silence.
fn intended_target(text: [u8]) -> Text? {
  opener = try comment_openers.first_where(opener => text.starts_with(opener))
  comment = text[text.skip(opener.size, padding)..]
  if not comment.starts_with_no_case_ascii("sample") { return none }
  rest = comment["sample".size..]
  if not padding.has(try rest.get(0)) { return none }
  word = try rest.trim_start_chars(padding).words().first()
  target = word.cut_bytes("->").0.cut_bytes("*/").0.trim_end_chars(padding)
  is_target = target.trim_chars("#").has('#') or target.trim_chars(".").has('.')
  if is_target { target.utf8_lossy() } else { none }
}

fn garbled_at(text: Str, at: Size) -> Block? {
  :sample(Sample {
    at,
    target: try intended_target(text.bytes[at..]),
    fence: none,
    is_garbled: true,
  })
}

// The comments in a paragraph that seem meant to name samples. One in inline code is only text.
fn garbled_in(text: Str, paragraph: Span) -> List<Block> {
  var found = List<Block>(), at = paragraph.start
  while at < paragraph.end {
    if garbled_at(text, at) is some(block) { found.push(block) }
    at += markup.size_of(text.bytes[at..paragraph.end]) else 1
  }

  found
}

fn opens_long_comment(row: Row) -> Bool {
  row.content().starts_with("<!--") and not row.text.contains("-->")
}

// How many rows come before the first that doesn't match.
fn run_size(page: [Row], matches: fn(Row) -> Bool) -> Size {
  page.find_where(row => not matches(row)) else page.size
}

// How many rows there are through the first that has `closer`.
fn size_through(page: [Row], closer: Str) -> Size? {
  page.find_where(row => row.text.contains(closer)).map(at => Size(at + 1))
}

// Blank lines and other tools' comments may come between a sample's comment and its code.
fn is_filler(row: Row) -> Bool {
  row.is_blank() or (comment_in(row) is not none and target_in(row) is none)
}

// Kramdown gives a block the attributes in the row below it. Only highlights matter here.
fn attributes_in(row: Row) -> Span? {
  text = row.content()
  has_highlights = text.contains("data-line") or text.contains("hl_lines")
  if text.starts_with(`{:`) and has_highlights and not row.starts_item() {
    row.content_span()
  } else {
    none
  }
}

// Reads the sample that the first row names, and says how many rows it takes.
fn read_sample(page: [Row], target: Str) -> (Sample, Size) {
  at = page[0].start
  fence_row = 1 + run_size(page[1..], is_filler)
  if page.get(fence_row) is some(row) and fences.opening_bar(row) is some(bar) {
    fence = fences.read(page[fence_row..], bar)
    size = fence_row + fence.row_count()
    attributes = if page.get(size) is some(below) { attributes_in(below) } else { none }
    return (Sample { at, target, fence, attributes }, size)
  }

  (Sample { at, target, fence: none }, 1)
}

fn is_heading(row: Row) -> Bool {
  rest = row.content().trim_start_chars("#")
  rest.size < row.content().size and (rest.is_empty() or rest.starts_with(" "))
}

// A heading's underline, or a rule across the page.
fn is_rule(row: Row) -> Bool {
  signs = row.content().trim_end()
  signs.size >= 3 and (signs.trim_chars("-").is_empty() or signs.trim_chars("=").is_empty())
}

// The name of the element that the row opens, after any other tags, if its lines aren't Markdown.
fn raw_element(row: Row) -> Str? {
  var rest = row.content()
  loop {
    name = try try markup.tag_name(rest).map(bytes => bytes.utf8())
    (tag, after) = rest.cut('>')
    if name.lower_ascii() is "pre" | "script" | "style" and not tag.ends_with("/") { return name }
    rest = (try after).trim_start()
  }
}

// Inside a paragraph, only a 1 starts a numbered list. Any other number is part of its text.
fn is_wrapped_number(row: Row, first: Row) -> Bool {
  bullet = row.margin().trim_start_chars(rows.margin_signs)
  number = bullet.bytes.span(digits).parse_digits(10) else return false
  number != 1 and row.indent() >= rows.columns(first.margins().last() else "")
}

fn continues_paragraph(row: Row, first: Row) -> Bool {
  starts_block = (row.starts_item() and not is_wrapped_number(row, first))
    or is_heading(row)
    or is_rule(row)
    or raw_element(row) is not none
    or fences.opening_bar(row) is not none
    or comment_in(row) is not none
    or opens_long_comment(row)
  not row.is_blank() and not starts_block
}

// MkDocs's notes and tabs, definitions, footnotes and components indent what they hold.
fn indents_its_prose(row: Row) -> Bool {
  content = row.content()
  ["!!!", "???", "=== ", ": ", "[^"].any(sign => content.starts_with(sign))
    or (markup.tag_name(content) is not none
      and not content.contains("</")
      and not content.contains("/>"))
}

// The column where a block's prose starts, outside any quote and then inside each of its quotes.
data Level { columns: List<Int> }

// A paragraph's rows may open one thing inside another, so the deepest counts.
fn level_of(block: [Row]) -> Level {
  var columns = List<Int>()
  for row in block {
    margins = row.margins()
    columns.grow_to(margins.size, 0)
    for depth, margin in margins {
      is_opener = depth == margins.size - 1 and indents_its_prose(row)
      columns[depth] = max(columns[depth], rows.columns(margin) + if is_opener { 4 } else { 0 })
    }
  }

  Level { columns }
}

// Text is code if it's indented four columns more than the block above it.
fn is_indented_code(row: Row, above: Level) -> Bool {
  row.indent() >= (above.columns.get(row.margin().count(">")) else 0) + 4
}

// Reads the block that starts at the first row, if one does, and says how many rows it takes.
fn read_block(page: [Row], level: Level) -> (Block?, Size) {
  row = page[0]
  if target_in(row) is some(target) {
    (sample, size) = read_sample(page, target)
    return (:sample(sample), size)
  }

  if fences.opening_bar(row) is some(bar) { return (:code, fences.read(page, bar).row_count()) }
  if raw_element(row) is some(name) {
    size = size_through(page, "</{name}") else 1
    return if name.lower_ascii() == "pre" { (:code, size) } else { (none, size) }
  }

  if opens_long_comment(row) { return (none, size_through(page, "-->") else page.size) }
  if is_filler(row) or is_rule(row) { return (none, 1) }
  if is_indented_code(row, level) { return (:code, 1) }

  size = if is_heading(row) {
    1
  } else {
    1 + run_size(page[1..], next => continues_paragraph(next, row))
  }

  span = Span { start: row.content_span().start, end: page[size - 1].content_span().end }
  (:paragraph(span), size)
}

// Fails if a code block isn't closed, since then there's no telling code from prose.
pub fn read(text: Str) -> List<Block> {
  page = rows.split(text)
  var blocks = List<Block>(), at = 0, level = Level { columns: [] }
  while page.get(at) is some(row) {
    (found, size) = read_block(page[at..], level)
    if not row.is_blank() and (found is some(:sample(_)) or not is_indented_code(row, level)) {
      level = level_of(if found is some(:paragraph(_)) { page[at..at + size] } else { [row] })
    }

    if found is not some(:code) and (is_heading(row) or is_rule(row)) { blocks.push(:new_section) }
    if found is some(block) { blocks.push(block) }
    if found is some(:paragraph(span)) { blocks.extend(garbled_in(text, span)) }
    if found is none and garbled_at(text, row.content_span().start) is some(block) {
      blocks.push(block)
    }

    at += size
  }

  blocks
}

// A page with no samples is none of our business, whatever is wrong with it.
pub fn may_have_samples(page: [u8]) -> Bool {
  page.split_bytes("<!--")[1..].any(comment => comment.trim_start().starts_with("sample:"))
    or comment_openers.any(
      opener => page.find_all_bytes(opener).any(at => intended_target(page[at..]) is not none)
    )
}

// A comment that's only quoted in code isn't a sample. In a page that can't be read, it may be.
pub fn has_samples(text: Str) -> Bool {
  if not may_have_samples(text) { return false }
  blocks = read(text) catch fences.Unclosed(_) { return true }
  blocks.any(block => block is :sample(_))
}

// The page without its samples' code. One that can't be read is never changed, and keeps it all.
pub fn without_sample_code(text: Str) -> Text {
  blocks = read(text) catch fences.Unclosed(_) { return text }
  edits.apply(text, blocks.filter_map(block => {
    :sample(sample) = block else return none
    edits.Edit { span: (try sample.fence).body, text: "" }
  }))
}
