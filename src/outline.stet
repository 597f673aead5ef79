// What we know about a sample's lines without knowing their language: their words and nesting.
import ./excerpts

pub data Line {
  text: Text,         // trimmed, so that a line is still itself after it's indented
  words: List<Text>,  // sorted
  parent: Size?,      // the line that heads the block that this is in
}

// A line such as "}" or a blank one is too common to be recognized by its text.
pub fn Line.has_words(self) -> Bool { not @words.is_empty() }

const separators = ascii_set_where(byte => byte is not 'a'..='z' | 'A'..='Z' | '0'..='9' | '_')

fn words_of(text: Str) -> List<Text> {
  text.split_in(separators).filter(word => not word.is_empty()).map(word => Text(word)).sorted()
}

data Heading { at: Size, depth: Size }

// A line with words belongs to the nearest such line above that's indented less. One without
// words, such as a brace, may also belong to a line at its own depth.
fn parents_of(code: [Text]) -> List<Size?> {
  var parents = List<Size?>(), open = List<Heading>()
  for at, text in code {
    if text.is_blank() {
      parents.push(none)
      continue
    }

    depth = excerpts.indent_of(text).size
    has_words = text.bytes.any(byte => not separators.has(byte))
    while open.last() is some(top) and (top.depth > depth or (top.depth == depth and has_words)) {
      _ = open.pop()
    }

    parents.push(open.last()?.at)
    if has_words { open.push(Heading { at, depth }) }
  }

  parents
}

pub fn read(code: [Text]) -> List<Line> {
  claim result.size == code.size and every at, line in result { line.text == code[at].trim() }

  parents = parents_of(code)
  List.filled_by(code.size, at => {
    Line { text: code[at].trim(), words: words_of(code[at]), parent: parents[at] }
  })
}

test "braces and bodies belong to their heading" {
  code: List<Text> = ["if (a)", "\{", "  f(b_1, é);", "", "  g();", "}", "h();"]
  lines = read(code)
  expect lines.map(line => line.parent else -1) == [-1, 0, 0, -1, 0, 0, -1]
  expect lines[2].words.join(" ") == "b_1 f é"
}
