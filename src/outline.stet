// What we know about a sample's lines without knowing their language: their words and nesting.
import ./excerpts

pub data Line {
  text: Text,         // trimmed, so that a line is still itself after it's indented
  words: List<Text>,  // sorted
  weight: Int,        // of all the words
  parent: Size?,      // the line that heads the block that this is in
}

// A line such as "}" or a blank one is too common to be recognized by its text.
pub fn Line.has_words(self) -> Bool { not @words.is_empty() }

const separators = ascii_set_where(byte => byte is not 'a'..='z' | 'A'..='Z' | '0'..='9' | '_')

fn words_of(text: Str) -> List<Text> {
  text.split_in(separators).filter(word => not word.is_empty()).map(word => Text(word)).sorted()
}

// Long names say more about a line than short ones do. Numbers are often tuned, and say little.
fn weight(word: Str) -> Int {
  if word.bytes.all(byte => byte.is_digit()) { 1 } else { word.size }
}

// The weight of the words that are in both sorted lists.
fn shared_weight(first: [Text], second: [Text]) -> Int {
  var total = 0, i = 0, j = 0
  while i < first.size and j < second.size {
    if first[i] == second[j] {
      total += weight(first[i])
      i += 1
      j += 1
    } else if first[i] < second[j] {
      i += 1
    } else {
      j += 1
    }
  }

  total
}

// Whether more than three quarters of the two lines' words, by weight, are in both.
pub fn share_most_words(first: Line, second: Line) -> Bool {
  4 * 2 * shared_weight(first.words, second.words) > 3 * (first.weight + second.weight)
}

pub fn are_alike(first: Line, second: Line) -> Bool {
  first.text == second.text or share_most_words(first, second)
}

data Heading { at: Size, depth: Size }

// A line with words belongs to the nearest such line above that's indented less. One without
// words, such as a brace, may also belong to a line at its own depth.
fn parents_of(code: [Text]) -> List<Size?> {
  var parents = List<Size?>(), open = List<Heading>()
  for at, text in code {
    if text.is_blank() {
      parents.push(none)
      continue
    }

    depth = excerpts.indent_of(text).size
    has_words = text.bytes.any(byte => not separators.has(byte))
    while open.last() is some(top) and (top.depth > depth or (top.depth == depth and has_words)) {
      _ = open.pop()
    }

    parents.push(open.last()?.at)
    if has_words { open.push(Heading { at, depth }) }
  }

  parents
}

pub fn read(code: [Text]) -> List<Line> {
  claim result.size == code.size and every at, line in result { line.text == code[at].trim() }

  parents = parents_of(code)
  List.filled_by(code.size, at => {
    words = words_of(code[at])
    Line {
      text: code[at].trim(),
      words,
      weight: words.sum(word => weight(word)),
      parent: parents[at],
    }
  })
}

test "braces and bodies belong to their heading" {
  code: List<Text> = ["if (a)", "\{", "  f(b_1, é);", "", "  g();", "}", "h();"]
  lines = read(code)
  expect lines.map(line => line.parent else -1) == [-1, 0, 0, -1, 0, 0, -1]
  expect lines[2].words.join(" ") == "b_1 f é"
}

fn texts_are_alike(first: Str, second: Str) -> Bool {
  lines = read([Text(first), Text(second)])
  are_alike(lines[0], lines[1])
}

test texts_are_alike {
  "const port = 3000", "const port = 8080"  => true
  "server.listen(port)", "server.listen(port, host);" => true
  "}", "  }"                                => true
  "}", ")"                                  => false
  "import os", "import re"                  => false
  "connection.open()", "connection.close()" => false
  "f(a, b);", "g(c, d);"                    => false
  "retry", "retry retry"                    => false
}
