// The comments that mark regions and hidden stretches in a source file, in any language.
import ./comments
import ./quotes

pub type Role =
  | code
  | begin(Text)
  | end(Text)
  | hide
  | show
  | garbled  // it looks like a marker, but can't be read as one

pub data Line { text: Text, role: Role }

// Other white space, such as a no-break space, is part of the code.
pub fn is_blank(text: Str) -> Bool { text.bytes.all(byte => byte is ' ' | '\t') }

pub fn is_visible_code(line: Line) -> Bool { line.role is :code and not is_blank(line.text) }

pub const hide_word = "sample-hide"

const marker_words: List<Text> = ["sample-begin", "sample-end", hide_word, "sample-show"]
const word_signs = ascii_set_where(byte => byte.is_letter() or byte.is_digit() or byte is '_' | '-')

// Whether the line's first word is a marker's, after signs that could open some kind of comment.
// It's far looser than `comments.text_of`, so that a spelling that's unknown there can't pass for
// code.
fn starts_like_marker(line: [u8]) -> Bool {
  start = line.find_where(byte => byte.is_letter() or byte.is_digit()) else return false
  (signs, word) = (line[..start], line[start..line.skip(start, word_signs)])
  if not marker_words.any(marker => word.trim_end_chars("-").equals_no_case_ascii(marker)) {
    return false
  }

  is_string = signs.any(sign => sign is '"' | '\'' | '`' and line[start..].has(sign))
  not is_string and (signs.any(sign => comments.signs.has(sign)) or signs.trim_start().has(' '))
}

// Whether what's between these is a word, and not part of a name such as sample-hide.txt.
fn is_whole_word(lead: [u8], rest: [u8]) -> Bool {
  claim if (lead.last() else ' ') is ' ' | '\t' and (rest.first() else ' ') is ' ' | '\t' { result }

  before = lead.last() else ' '
  after = rest.trim_start_chars(ascii_set(".-")).first() else ' '
  not (word_signs.has(before) or before is '.' | '/' or word_signs.has(after) or after == '/')
}

// Whether what's between these comes after signs that could open a comment, and isn't carried on.
fn follows_signs(lead: [u8], rest: [u8]) -> Bool {
  comments.ends_with_signs(lead) and rest.span(word_signs).all(byte => byte == '-')
}

// Whether the word is at this position, in any case, outside quotes.
fn is_word_at(line: [u8], word: [u8], at: Size) -> Bool {
  require at <= line.size
  claim if is_bare_word(line, word, at) { result }

  if not line[at..].starts_with_no_case_ascii(word) { return false }
  (lead, rest) = (line[..at], line[at + word.size..])
  (is_whole_word(lead, rest) or follows_signs(lead, rest)) and not quotes.is_in_quotes(line, at)
}

fn is_meant_to_hide(line: Str) -> Bool {
  claim if has_bare_word(line.bytes, "sample-hide") or has_bare_word(line.bytes, "sample-show") {
    result
  }

  for at, byte in line.bytes {
    if byte is not 's' | 'S' or not line.bytes[at..].starts_with_no_case_ascii("sample") {
      continue
    }

    if is_word_at(line, hide_word, at) or is_word_at(line, "sample-show", at) { return true }
    if is_misspelled_at(line, at) { return true }
  }

  false
}

// Whether a comment starts here with a hide marker's word that's spelled with _, or is carried on.
fn is_misspelled_at(line: Str, at: Size) -> Bool {
  word = line.bytes[at..].span(word_signs).lower_ascii()
  is_misspelled = [hide_word, "sample-show"].any(marker => {
    word != marker.bytes and word.replace("_", "-").strip_prefix(marker) is some([] | ['-', ..])
  })

  is_misspelled and comments.is_first_word(line, at) and not quotes.is_in_quotes(line, at)
}

// A marker is a comment that has its line to itself.
fn role_of(line: Str) -> Role {
  // Neither marker of a hidden stretch passes for code, whichever signs its comment has.
  claim if is_comment_on(line.bytes, "sample-hide") or is_comment_on(line.bytes, "sample-show") {
    result is not :code
  }

  // Nor does it after any number of words.
  claim if has_bare_word(line.bytes, "sample-hide") or has_bare_word(line.bytes, "sample-show") {
    result is not :code
  }

  if not starts_like_marker(comments.without_php_tag(line)) {
    // After code, there's no telling whether that code is meant to be hidden too.
    return if is_meant_to_hide(line) { :garbled } else { :code }
  }

  comment = comments.text_of(line.trim()) else return :garbled
  match comment.words().list() {
    ["sample-begin", name, ..] => :begin(name)
    ["sample-end", name, ..] => :end(name)
    [word, ..] if word == hide_word => :hide
    ["sample-show", ..] => :show
    else => :garbled
  }
}

// An ellipsis keeps the rest of its marker's comment, so that it suits the language.
pub fn ellipsis(marker: Str, role: Role) -> Text {
  (:begin(name) | :end(name)) = role else return marker.replace_first(hide_word, "...")
  (opener, some(rest)) = marker.cut_text(
    if role is :begin(_) { "sample-begin" } else { "sample-end" }
  ) else panic("a marker has its word")
  (_, some(label)) = rest.cut_text(name) else panic("a marker has its name")
  "{opener}...{label}"
}

// The line has a comment's signs and any spaces, then the word, and then a space, a sign or
// nothing.
spec fn is_comment_on(line: [u8], word: [u8]) -> Bool {
  any at in 0..line.size {
    appears_at(line, word, at)
      and (any i in 0..at { comments.signs.has(line[i]) })
      and (every i in 0..at { comments.signs.has(line[i]) or line[i] is ' ' | '\t' })
      and ((line.get(at + word.size) else ' ') is ' ' | '\t' | '*' | '}' | '#' | '%'
        or appears_at(line, "-->", at + word.size))
  }
}

// The line has no quotes, and has the word with a space or nothing on each side.
spec fn is_bare_word(line: [u8], word: [u8], at: Int) -> Bool {
  (every byte in line { byte is not '"' | '\'' | '`' })
    and appears_at(line, word, at)
    and (line.get(at - 1) else ' ') is ' ' | '\t'
    and (line.get(at + word.size) else ' ') is ' ' | '\t'
}

spec fn has_bare_word(line: [u8], word: [u8]) -> Bool {
  any at in 0..line.size { is_bare_word(line, word, at) }
}

pub fn read_lines(source: Str) -> List<Line> {
  claim result.size == source.lines().size
  claim every at, line in result {
    line.text == source.lines()[at] and line.role == role_of(line.text)
  }

  source.lines().map(text => Line { text, role: role_of(text) })
}

// The names in the file's begin and end markers. It's far quicker than reading every line's role.
pub fn region_names(source: Str) -> Set<Text> {
  var names = Set<Text>()
  if not source.contains("sample-") { return names }
  for line in source.lines() {
    if line.contains("sample-") and role_of(line) is :begin(name) | :end(name) { names.add(name) }
  }

  names
}
