// Tells what's in quotes on a line of source code, in any language. They pair up from the left.

// Where the quotes that open at `start` end, if they do. An apostrophe doesn't end them, and nor
// does a quote that starts a word.
fn quotes_end(line: [u8], start: Size) -> Size? {
  var at = start + 1
  while at < line.size {
    if line[at] == line[start] {
      if not (line.get(at + 1)?.is_letter() else false) { return at + 1 }
      if not line[at - 1].is_letter() { return none }
      if line[at] != '\'' { return at + 1 }
    }

    at += if line[at] == '\\' { 2 } else { 1 }
  }

  none
}

const letters = ascii_set_where(byte => byte.is_letter())
const string_prefixes: List<Text> = ["", "b", "e", "f", "n", "r", "t", "u", "br", "fr", "rb", "rf"]

// After a word, a ' is an apostrophe, unless the word is a string's prefix, as in f'{name}'.
fn opens_quotes(line: [u8], at: Size) -> Bool {
  if line[at] != '\'' { return line[at] is '"' | '`' }
  word = line[line[..at].trim_end_chars(letters).size..at]
  string_prefixes.any(prefix => word.equals_no_case_ascii(prefix))
}

pub fn is_in_quotes(line: [u8], position: Size) -> Bool {
  claim if result {
    any byte in line { byte is '"' | '\'' | '`' }
  }

  var at = 0
  while at < position {
    at = if opens_quotes(line, at) and quotes_end(line, at) is some(end) { end } else { at + 1 }
  }

  at > position
}
