// The comments that mark regions and hidden stretches in a source file, in any language.

pub type Role =
  | code
  | begin(Text)
  | end(Text)
  | hide
  | show
  | garbled  // it looks like a marker, but can't be read as one

pub data Line { text: Text, role: Role }

// Other white space, such as a no-break space, is part of the code.
pub fn is_blank(text: Str) -> Bool { text.bytes.all(byte => byte is ' ' | '\t') }

pub fn is_visible_code(line: Line) -> Bool { line.role is :code and not is_blank(line.text) }

pub const hide_word = "sample-hide"

// Quotes are left out, so that a string that holds a marker's words stays code.
const comment_signs = ascii_set("/#-*;%!<(\{")

// The comments that end before their line does. The first that fits a line is the one it has.
const enclosures: List<(Text, Text)> = [
  (`{/*`, `*/}`),
  (`{ /*`, `*/ }`),
  (`{{- /*`, `*/ -}}`),
  (`{{`, `}}`),
  (`{`, `}`),
  ("/*", "*/"),
  ("<!--", "-->"),
  ("<?php /*", "*/ ?>"),
  ("<%", "%>"),
  ("<#", "#>"),
  ("@*", "*@"),
  ("(*", "*)"),
  ("(", ")"),
]

// What's inside the comment, if that's all the line has.
fn comment_in(line: Str) -> Str? {
  if enclosures.first_where(((opener, _)) => line.starts_with(opener)) is some((opener, closer)) {
    (inside, rest) = line[opener.size..].cut_text(closer)
    return if (try rest).is_empty() { inside.trim_chars(comment_signs) } else { none }
  }

  inside = line.trim_start_chars(comment_signs)
  if inside.size < line.size { inside } else { none }
}

const marker_words: List<Text> = ["sample-begin", "sample-end", hide_word, "sample-show"]
const word_signs = ascii_set_where(byte => byte.is_letter() or byte.is_digit() or byte is '_' | '-')

// Whether the line's first word is a marker's, after signs that could open some kind of comment.
// It's far looser than `comment_in`, so that a spelling that's unknown there can't pass for code.
fn starts_like_marker(line: [u8]) -> Bool {
  start = line.find_where(byte => byte.is_letter() or byte.is_digit()) else return false
  (signs, word) = (line[..start], line[start..line.skip(start, word_signs)])
  if not marker_words.any(marker => word.trim_end_chars("-").equals_no_case_ascii(marker)) {
    return false
  }

  is_string = signs.any(sign => sign is '"' | '\'' | '`' and line[start..].has(sign))
  not is_string and (signs.any(sign => comment_signs.has(sign)) or signs.trim_start().has(' '))
}

// Where the quotes that open at `start` end, if they do. An apostrophe doesn't end them, and nor
// does a quote that starts a word.
fn quotes_end(line: [u8], start: Size) -> Size? {
  var at = start + 1
  while at < line.size {
    if line[at] == line[start] {
      if not (line.get(at + 1)?.is_letter() else false) { return at + 1 }
      if not line[at - 1].is_letter() { return none }
      if line[at] != '\'' { return at + 1 }
    }

    at += if line[at] == '\\' { 2 } else { 1 }
  }

  none
}

const letters = ascii_set_where(byte => byte.is_letter())
const string_prefixes: List<Text> = ["", "b", "e", "f", "n", "r", "t", "u", "br", "fr", "rb", "rf"]

// After a word, a ' is an apostrophe, unless the word is a string's prefix, as in f'{name}'.
fn opens_quotes(line: [u8], at: Size) -> Bool {
  if line[at] != '\'' { return line[at] is '"' | '`' }
  word = line[line[..at].trim_end_chars(letters).size..at]
  string_prefixes.any(prefix => word.equals_no_case_ascii(prefix))
}

fn is_in_quotes(line: [u8], position: Size) -> Bool {
  claim if result {
    any byte in line { byte is '"' | '\'' | '`' }
  }

  var at = 0
  while at < position {
    at = if opens_quotes(line, at) and quotes_end(line, at) is some(end) { end } else { at + 1 }
  }

  at > position
}

// Whether what's between these is a word, and not part of a name such as sample-hide.txt.
fn is_whole_word(lead: [u8], rest: [u8]) -> Bool {
  claim if (lead.last() else ' ') is ' ' | '\t' and (rest.first() else ' ') is ' ' | '\t' { result }

  before = lead.last() else ' '
  after = rest.trim_start_chars(ascii_set(".-")).first() else ' '
  not (word_signs.has(before) or before is '.' | '/' or word_signs.has(after) or after == '/')
}

const signs_and_spaces = ascii_set_where(byte => comment_signs.has(byte) or byte is ' ' | '\t')

// Whether what's between these comes after signs that could open a comment, and isn't carried on.
fn follows_signs(lead: [u8], rest: [u8]) -> Bool {
  signs = lead[lead.trim_end_chars(signs_and_spaces).size..]
  is_in_name = signs is ['-' | '/'] or not rest.span(word_signs).all(byte => byte == '-')
  not signs.trim().is_empty() and not is_in_name
}

// Whether the word is at this position, in any case, outside quotes.
fn is_word_at(line: [u8], word: [u8], at: Size) -> Bool {
  require at <= line.size
  claim if is_bare_word(line, word, at) { result }

  if not line[at..].starts_with_no_case_ascii(word) { return false }
  (lead, rest) = (line[..at], line[at + word.size..])
  (is_whole_word(lead, rest) or follows_signs(lead, rest)) and not is_in_quotes(line, at)
}

fn is_meant_to_hide(line: Str) -> Bool {
  claim if has_bare_word(line.bytes, "sample-hide") or has_bare_word(line.bytes, "sample-show") {
    result
  }

  for at, byte in line.bytes {
    if byte is not 's' | 'S' or not line.bytes[at..].starts_with_no_case_ascii("sample") {
      continue
    }

    if is_word_at(line, hide_word, at) or is_word_at(line, "sample-show", at) { return true }
    if is_misspelled_at(line, at) { return true }
  }

  false
}

// After code, most of the comment signs are operators, as in `f(sample_hide)` or `2 * sample_hide`.
const openers_after_code: List<Text> = [
  "#",
  "//",
  "//!",
  "/*",
  "/**",
  "/*!",
  "<!--",
  `{-`,
  `{{!`,
  `{{!--`,
  "<%--",
  "@*",
  "--[[",
  "comment %}",
  "comment%}",
  "comment -%}",
]

// These need a space on each side, unlike in `!sample_hide` or `--sample-hide-all`.
const opening_words: List<Text> = ["--", "%", "!", "(*", "rem", "@rem", "dnl", "::"]

// Whether the word at `at` is the first of a comment.
fn starts_comment(line: Str, at: Size) -> Bool {
  lead = line[..at].trim_end()
  last = lead[(lead.bytes.find_last_where(byte => byte.is_space()) else -1) + 1..].lower_ascii()
  is_first_word = not lead.bytes.any(byte => byte.is_letter() or byte.is_digit())
  (is_first_word and comment_in(line.trim()) is not none)
    or openers_after_code.any(opener => lead.ends_with(opener))
    or last is ";" | ";;" | "'" | `"`
    or (opening_words.has(last) and lead.size < at)
}

// Whether a comment starts here with a hide marker's word that's spelled with _, or is carried on.
fn is_misspelled_at(line: Str, at: Size) -> Bool {
  word = line.bytes[at..].span(word_signs).lower_ascii()
  is_misspelled = [hide_word, "sample-show"].any(marker => {
    word != marker.bytes and word.replace("_", "-").strip_prefix(marker) is some([] | ['-', ..])
  })

  is_misspelled and starts_comment(line, at) and not is_in_quotes(line, at)
}

// A marker is a comment that has its line to itself.
fn role_of(line: Str) -> Role {
  // Neither marker of a hidden stretch passes for code, whichever signs its comment has.
  claim if is_comment_on(line.bytes, "sample-hide") or is_comment_on(line.bytes, "sample-show") {
    result is not :code
  }

  // Nor does it after any number of words.
  claim if has_bare_word(line.bytes, "sample-hide") or has_bare_word(line.bytes, "sample-show") {
    result is not :code
  }

  if not starts_like_marker(line) and not starts_like_marker(after_php_tag(line)) {
    // After code, there's no telling whether that code is meant to be hidden too.
    return if is_meant_to_hide(line) { :garbled } else { :code }
  }

  comment = comment_in(line.trim()) else return :garbled
  match comment.words().list() {
    ["sample-begin", name, ..] => :begin(name)
    ["sample-end", name, ..] => :end(name)
    [word, ..] if word == hide_word => :hide
    ["sample-show", ..] => :show
    else => :garbled
  }
}

// An ellipsis keeps the rest of its marker's comment, so that it suits the language.
pub fn ellipsis(marker: Str, role: Role) -> Text {
  (:begin(name) | :end(name)) = role else return marker.replace_first(hide_word, "...")
  (opener, some(rest)) = marker.cut_text(
    if role is :begin(_) { "sample-begin" } else { "sample-end" }
  ) else panic("a marker has its word")
  (_, some(label)) = rest.cut_text(name) else panic("a marker has its name")
  "{opener}...{label}"
}

fn after_php_tag(line: Str) -> Str { line.trim_start().strip_prefix("<?php") else "" }

// The line has a comment's signs and any spaces, then the word, and then a space, a sign or
// nothing.
spec fn is_comment_on(line: [u8], word: [u8]) -> Bool {
  any at in 0..line.size {
    appears_at(line, word, at)
      and (any i in 0..at { comment_signs.has(line[i]) })
      and (every i in 0..at { comment_signs.has(line[i]) or line[i] is ' ' | '\t' })
      and ((line.get(at + word.size) else ' ') is ' ' | '\t' | '*' | '}' | '#' | '%'
        or appears_at(line, "-->", at + word.size))
  }
}

// The line has no quotes, and has the word with a space or nothing on each side.
spec fn is_bare_word(line: [u8], word: [u8], at: Int) -> Bool {
  (every byte in line { byte is not '"' | '\'' | '`' })
    and appears_at(line, word, at)
    and (line.get(at - 1) else ' ') is ' ' | '\t'
    and (line.get(at + word.size) else ' ') is ' ' | '\t'
}

spec fn has_bare_word(line: [u8], word: [u8]) -> Bool {
  any at in 0..line.size { is_bare_word(line, word, at) }
}

pub fn read_lines(source: Str) -> List<Line> {
  claim result.size == source.lines().size
  claim every at, line in result {
    line.text == source.lines()[at] and line.role == role_of(line.text)
  }

  source.lines().map(text => Line { text, role: role_of(text) })
}

// The names in the file's begin and end markers. It's far quicker than reading every line's role.
pub fn region_names(source: Str) -> Set<Text> {
  var names = Set<Text>()
  if not source.contains("sample-") { return names }
  for line in source.lines() {
    if line.contains("sample-") and role_of(line) is :begin(name) | :end(name) { names.add(name) }
  }

  names
}
