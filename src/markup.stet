// The parts of a paragraph that aren't prose: escapes, inline code, HTML and links.
import ./links

const tag_name_signs =
  ascii_set_where(byte => byte.is_letter() or byte.is_digit() or byte is '-' | '.')

const code_elements: List<Text> = ["code", "kbd", "samp", "tt", "pre", "script", "style"]

// The size of the text up to the end of the first `closer` after `start`.
pub fn size_through(text: [u8], start: Size, closer: [u8]) -> Size? {
  start + (try text[start..].find_bytes(closer)) + closer.size
}

// The name of the element whose opening tag the text starts with.
pub fn tag_name(text: [u8]) -> [u8]? {
  rest = try text.strip_prefix("<")
  name = rest[..rest.skip(0, tag_name_signs)]
  next = rest.get(name.size) else ' '
  if (try name.get(0)).is_letter() and (next.is_space() or next is '>' | '/') { name } else { none }
}

// The size of a tag or a comment. A comment that starts inside it doesn't end it, so that adding
// one to a paragraph can't turn the prose before it into markup.
fn tag_size(text: [u8], start: Size, closer: [u8]) -> Size? {
  size = try size_through(text, start, closer)
  if text[start..size].contains("<!--") { none } else { size }
}

// An element that holds code goes on through its closing tag.
fn html_size(text: [u8]) -> Size? {
  name = try tag_name(text)
  size = try tag_size(text, 1, ">")
  if not code_elements.any(element => name.equals_no_case_ascii(element)) { return size }
  size_through(text, size, concat(["</", name])) else size
}

// Inline code ends at a run of just as many backticks. Without one, they're only backticks.
fn code_size(text: [u8]) -> Size {
  ticks = text.skip(0, "`")
  var at = ticks
  while text[at..].find('`') is some(distance) {
    start = at + distance
    at = text.skip(start, "`")
    if at - start == ticks { return at }
  }

  ticks
}

fn link_size(text: [u8]) -> Size? {
  label = try size_through(text, 1, "]")
  if text[1..label].has('[') { return none }
  match text[label..] {
    ['(', ..] => links.target_end(text, label) else size_through(text, label, ")")
    ['[', ..] => size_through(text, label, "]")
    else => none
  }
}

// The size of the escape, inline code, HTML or link that the text starts with. None of them is
// prose about a sample: a link's words describe where it leads.
pub fn size_of(text: [u8]) -> Size? {
  match text {
    ['\\', _, ..] => 2
    ['`', ..] => code_size(text)
    ['<', '!', '-', '-', ..] => tag_size(text, 2, "-->")
    ['<', ..] => html_size(text)
    ['[', ..] => link_size(text)
    [']', '(', ..] => links.target_end(text, 1)  // after words that have brackets of their own
    else => none
  }
}
