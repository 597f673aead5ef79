// What we know about a sample's lines without knowing their language: their words and nesting.
import ./excerpts

pub data SampleLine {
  text: Text,                // trimmed, so that a line is still itself after it's indented
  words: List<Text>,         // sorted
  weight: Int,               // of all the words
  parent: Size?,             // the line that heads the block that this is in
  is_in_long_comment: Bool,  // one that opened on a line above, or a long string
}

// A line such as "}" or a blank one is too common to be recognized by its text.
pub fn SampleLine.has_words(self) -> Bool { not @words.is_empty() }

const separators = ascii_set_where(byte => byte is not 'a'..='z' | 'A'..='Z' | '0'..='9' | '_')

fn words_of(text: Str) -> List<Text> {
  text.split_in(separators).filter(word => not word.is_empty()).map(word => Text(word)).sorted()
}

// Long names say more about a line than short ones do. Numbers are often tuned, and say little.
fn weight(word: Str) -> Int {
  if word.bytes.all(byte => byte.is_digit()) { 1 } else { word.size }
}

// The weight of the words that are in both sorted lists.
fn shared_weight(first: [Text], second: [Text]) -> Int {
  var total = 0, i = 0, j = 0
  while i < first.size and j < second.size {
    if first[i] == second[j] {
      total += weight(first[i])
      i += 1
      j += 1
    } else if first[i] < second[j] {
      i += 1
    } else {
      j += 1
    }
  }

  total
}

fn total_weight(words: [Text]) -> Int { words.sum(word => weight(word)) }

// Whether more than three quarters of the words, by weight, are in both lists.
fn share_most_words(first: [Text], second: [Text], weight_of_both: Int) -> Bool {
  4 * 2 * shared_weight(first, second) > 3 * weight_of_both
}

// The signs before a line's first word. In any language, they tell a comment or an ellipsis from
// code that has the same words.
fn opening_signs(text: Str) -> [u8] {
  text.bytes[..text.bytes.find_where(byte => not separators.has(byte)) else text.size]
}

const comment_starts: List<Text> = ["#", "//", "/*", "<!--", " -- ", " ; ", " % "]

fn words_before_comment(text: Str) -> List<Text> {
  var code = text.trim_start_chars(separators)
  for start in comment_starts { code = code.cut_text(start).0 }
  words_of(code)
}

// A long comment at the end of a line mustn't vouch for the code before it.
fn share_most_code(first: Str, second: Str) -> Bool {
  (first_words, second_words) = (words_before_comment(first), words_before_comment(second))
  share_most_words(
    first_words,
    second_words,
    total_weight(first_words) + total_weight(second_words),
  )
}

pub fn is_light_edit(first: SampleLine, second: SampleLine) -> Bool {
  share_most_words(first.words, second.words, first.weight + second.weight)
    and first.is_in_long_comment == second.is_in_long_comment
    and opening_signs(first.text) == opening_signs(second.text)
    and share_most_code(first.text, second.text)
}

pub fn are_alike(first: SampleLine, second: SampleLine) -> Bool {
  (first.text == second.text and first.is_in_long_comment == second.is_in_long_comment)
    or is_light_edit(first, second)
}

// What the line sets or calls, such as `debug` in `debug = true`.
pub fn subject_of(text: Str) -> Str? { text[..try text.find_in(ascii_set("=:("))].trim_end() }

// The name that a heading gives its block, such as `load` in `def load(path):`.
pub fn name_of(heading: SampleLine) -> Str? {
  (try subject_of(heading.text)).split_in(separators).filter(word => not word.is_empty()).last()
}

// Looser than `are_alike`: it's enough to cast doubt on another partner, but not to pair two lines.
pub fn may_have_become(before: SampleLine, after: SampleLine) -> Bool {
  are_alike(before, after)
    or (subject_of(before.text) is some(subject) and subject_of(after.text) == subject)
}

const long_comments: List<(Text, Text)> = [("/*", "*/"), (`{/*`, "*/"), ("<!--", "-->")]
const long_quotes: List<Text> = [`"""`, "'''"]

// What will close the comment or the string that this line leaves open.
fn awaited_closer(line: Str) -> Str? {
  if long_comments.first_where(((opener, _)) => line.starts_with(opener)) is some((_, closer)) {
    return if line.contains(closer) { none } else { closer }
  }

  try long_quotes.first_where(quotes => line.count(quotes) % 2 == 1)
}

fn long_comments_in(code: [Text]) -> List<Bool> {
  var are_inside = List<Bool>(), awaited: Str? = none
  for text in code {
    are_inside.push(awaited is not none)
    if awaited is some(closer) {
      if text.contains(closer) { awaited = none }
    } else {
      awaited = awaited_closer(text.trim())
    }
  }

  are_inside
}

data Heading { at: Size, depth: Size }

// A line with words belongs to the nearest such line above that's indented less. One without
// words, such as a brace, may also belong to a line at its own depth. So may one that ends a long
// heading, such as `) -> User:`.
fn parents_of(code: [Text]) -> List<Size?> {
  var parents = List<Size?>(), open = List<Heading>()
  for at, text in code {
    if text.is_blank() {
      parents.push(none)
      continue
    }

    depth = excerpts.indent_of(text).size
    has_words = text.bytes.any(byte => not separators.has(byte))
    is_peer = has_words and not text[depth..].starts_with(")")
    while open.last() is some(top) and (top.depth > depth or (top.depth == depth and is_peer)) {
      _ = open.pop()
    }

    parents.push(open.last()?.at)
    if has_words { open.push(Heading { at, depth }) }
  }

  parents
}

// The text of the line that heads this one's block, which is empty if it's in none.
pub fn heading_of(lines: [SampleLine], at: Size) -> Str {
  lines[lines[at].parent else return ""].text
}

// The lines that head the blocks around this one, from the inside out.
pub fn headings_around(lines: [SampleLine], at: Size) -> List<Size> {
  var headings = List<Size>(), parent = lines[at].parent
  while parent is some(heading) {
    headings.push(heading)
    parent = lines[heading].parent
  }

  headings
}

pub fn read(code: [Text]) -> List<SampleLine> {
  claim result.size == code.size and every at, line in result { line.text == code[at].trim() }

  parents = parents_of(code)
  are_in_long_comment = long_comments_in(code)
  List.filled_by(code.size, at => {
    words = words_of(code[at])
    SampleLine {
      text: code[at].trim(),
      words,
      weight: total_weight(words),
      parent: parents[at],
      is_in_long_comment: are_in_long_comment[at],
    }
  })
}

test "braces and bodies belong to their heading" {
  code: List<Text> = ["if (a)", "\{", "  f(b_1, é);", "", "  g();", "}", "h();"]
  lines = read(code)
  expect lines.map(line => line.parent else -1) == [-1, 0, 0, -1, 0, 0, -1]
  expect lines[2].words.join(" ") == "b_1 f é"
}

fn texts_are_alike(first: Str, second: Str) -> Bool {
  lines = read([Text(first), Text(second)])
  are_alike(lines[0], lines[1])
}

test texts_are_alike {
  "const port = 3000", "const port = 8080"     => true
  "server.listen(port)", "server.listen(port, host);" => true
  "}", "  }"                                   => true
  "}", ")"                                     => false
  "import os", "import re"                     => false
  "connection.open()", "connection.close()"    => false
  "f(a, b);", "g(c, d);"                       => false
  "# open the database", "# open a database"   => true
  "port = 80  # for the web", "port = 81  # for the web" => true
  "connect(database)", "# connect to database" => false
  "connect(database)", "pass  # connect to database" => false
  "# validate input", "# ... validate input"   => false
  "<section>", "</section>"                    => false
  "a()  // remove before release", "b()  // remove before release" => false
  "retry", "retry retry"                       => false
}
