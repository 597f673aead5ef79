// Notices the lines that may be meant as markers, however they're spelled. It's far looser than
// reading a marker (markers.stet), so that a slip can't publish code that was meant to be hidden.
import ./comments
import ./keywords
import ./quotes
import ./signs { word_signs }

pub fn looks_like_marker(line: Str) -> Bool {
  // After code, only a hidden stretch's markers count, since that code may be meant to be hidden
  // too.
  starts_with_keyword(comments.without_php_tag(line)) or has_hide_or_show(line)
}

// Whether the line's first word is a marker's, after signs that could open some kind of comment.
fn starts_with_keyword(line: [u8]) -> Bool {
  claim if is_comment_on(line, "sample-hide") or is_comment_on(line, "sample-show") { result }

  start = line.find_where(byte => byte.is_letter() or byte.is_digit()) else return false
  (lead, word) = (line[..start], line[start..line.skip(start, word_signs)])
  if not keywords.all.any(keyword => word.trim_end_chars("-").equals_no_case_ascii(keyword)) {
    return false
  }

  is_string = lead.any(sign => sign is '"' | '\'' | '`' and line[start..].has(sign))
  not is_string and (lead.any(sign => comments.signs.has(sign)) or lead.trim_start().has(' '))
}

// Whether the line has either word outside quotes, as a word or misspelled at a comment's start.
fn has_hide_or_show(line: Str) -> Bool {
  claim if has_bare_word(line.bytes, "sample-hide") or has_bare_word(line.bytes, "sample-show") {
    result
  }

  for at, byte in line.bytes {
    if byte is not 's' | 'S' or not line.bytes[at..].starts_with_no_case_ascii(keywords.stem) {
      continue
    }

    if is_word_at(line, keywords.hide, at) or is_word_at(line, keywords.show, at) { return true }
    if is_misspelled_at(line, at) { return true }
  }

  false
}

// Whether the word is at this position, in any case, outside quotes.
fn is_word_at(line: [u8], word: [u8], at: Size) -> Bool {
  require at <= line.size
  claim if is_bare_word(line, word, at) { result }

  line[at..].starts_with_no_case_ascii(word)
    and stands_alone(line[..at], line[at + word.size..])
    and not quotes.is_in_quotes(line, at)
}

const path_signs = ascii_set_where(byte => word_signs.has(byte) or byte is '.' | '/')

// Whether what's between these is a word, and not part of a longer name.
fn stands_alone(lead: [u8], rest: [u8]) -> Bool {
  claim if (lead.last() else ' ') is ' ' | '\t' and (rest.first() else ' ') is ' ' | '\t' { result }

  // Dashes may close a comment, so they don't carry a word on by themselves.
  if comments.ends_with_signs(lead) { return rest.span(word_signs).all(byte => byte == '-') }

  // Where no comment could start, it may also be part of a path, such as sample-hide.txt.
  before = lead.last() else ' '
  after = rest.trim_start_chars(ascii_set(".-")).first() else ' '
  not path_signs.has(before) and not path_signs.has(after)
}

// Whether a comment starts here with either word, but that's spelled with _ or is carried on.
fn is_misspelled_at(line: Str, at: Size) -> Bool {
  word = line.bytes[at..].span(word_signs).lower_ascii()
  dashed = word.replace("_", "-")
  is_misspelled = keywords.hide_and_show.any(keyword => {
    word != keyword.bytes and dashed.strip_prefix(keyword) is some([] | ['-', ..])
  })

  is_misspelled and comments.is_first_word(line, at) and not quotes.is_in_quotes(line, at)
}

// The line has a comment's signs and any spaces, then the word, and then a space, a sign or
// nothing.
pub spec fn is_comment_on(line: [u8], word: [u8]) -> Bool {
  any at in 0..line.size {
    appears_at(line, word, at)
      and (any i in 0..at { comments.signs.has(line[i]) })
      and (every i in 0..at { comments.signs.has(line[i]) or line[i] is ' ' | '\t' })
      and ((line.get(at + word.size) else ' ') is ' ' | '\t' | '*' | '}' | '#' | '%'
        or appears_at(line, "-->", at + word.size))
  }
}

// The line has no quotes, and has the word with a space or nothing on each side.
spec fn is_bare_word(line: [u8], word: [u8], at: Int) -> Bool {
  (every byte in line { byte is not '"' | '\'' | '`' })
    and appears_at(line, word, at)
    and (line.get(at - 1) else ' ') is ' ' | '\t'
    and (line.get(at + word.size) else ' ') is ' ' | '\t'
}

pub spec fn has_bare_word(line: [u8], word: [u8]) -> Bool {
  any at in 0..line.size { is_bare_word(line, word, at) }
}
