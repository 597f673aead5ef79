// Turns the parts of a source file that a sample names into the lines of a sample.
import ./markers { Line, is_blank, is_visible_code }
import ./picks
import ./regions
import ./selections { Selection }
import ./targets { Target }

pub data Excerpt {
  indent: Text,  // what the code shared, and has had removed
  lines: List<Text>,
  unfolded: List<FullLine> = [],  // if it has folds, the lines that it would have without them
  origin: Origin,
}

// Where an excerpt's lines are in their file, which all of its excerpts share.
pub type Origin {
  pub readonly source: Frozen<List<Line>>,
  pub readonly selection: Selection,
  pub readonly picked: List<Size>,
}
  claim @selection.fits(@source)

pub data FullLine { text: Text, is_omitted_code: Bool }

pub fn indent_of(text: Str) -> Str {
  claim text.starts_with(result) and every byte in result.bytes { byte is ' ' | '\t' }

  text[..text.bytes.find_where(byte => byte is not ' ' | '\t') else text.size]
}

// A tab is never taken to equal some number of spaces.
fn shared_indent(lines: [Line]) -> Str {
  claim every byte in result.bytes { byte is ' ' | '\t' }
  claim every line in lines {
    if is_visible_code(line) { line.text.starts_with(result) }
  }

  // If all of the code is hidden, the first ellipsis sets the indentation.
  first = lines.first_where(is_visible_code)
    else lines.first_where(line => line.role is not :code)
    else return ""
  var shared = indent_of(first.text)
  for line in lines {
    if is_visible_code(line) { shared = shared.common_prefix(line.text) }
  }

  shared
}

// A blank line or a marker may have less indentation than the code, and loses what it has of it.
fn dedent(line: Line, indent: Str) -> Text {
  claim if line.role is :code and line.text.starts_with(indent) {
    indent.bytes + result.bytes == line.text.bytes
  }

  claim if line.role is :code and is_blank(line.text) { is_blank(result) }

  text = line.text.strip_prefix(indent) else line.text[line.text.common_prefix(indent).size..]
  if line.role is :code { text } else { markers.ellipsis(text, line.role) }
}

// The excerpt has a line for each of these. Where that's code, only the indentation is missing.
pub spec fn is_copy_of(excerpt: Excerpt, lines: [Line]) -> Bool {
  excerpt.lines.size == lines.size
    and (every byte in excerpt.indent.bytes { byte is ' ' | '\t' })
    and every at, line in lines {
      if line.role is :code {
        if is_blank(line.text) {
          is_blank(excerpt.lines[at])
        } else {
          excerpt.indent.bytes + excerpt.lines[at].bytes == line.text.bytes
        }
      }
    }
}

fn unfolded(source: [Line], selection: Selection) -> List<FullLine> {
  proved require selection.fits(source)

  if selection.folded.is_empty() { return [] }
  picks.pick(source, Selection { shown: selection.shown }).map(at => FullLine {
    text: dedent(source[at], ""),
    is_omitted_code: source[at].role is :code and selection.folds(at),
  })
}

// If there's code between its regions, the excerpt's lines with that code put back.
pub fn Excerpt.bridged(self) -> List<FullLine> {
  Origin { source, selection, picked } = @origin
  start = selection.shown.map(region => region.end).min() else return []
  end = selection.shown.map(region => region.start).max() else return []
  if end <= start { return [] }

  are_picked = Set.of(picked)
  var lines = List<FullLine>()
  for at, line in source {
    if are_picked.has(at) {
      lines.push(FullLine { text: dedent(line, ""), is_omitted_code: false })
    } else if start <= at < end and line.role is :code | :garbled and not selection.shows(at) {
      lines.push(FullLine { text: line.text, is_omitted_code: true })
    }
  }

  if lines.size == picked.size { [] } else { lines }
}

// The file has this text, however it's indented, on a line that the excerpt doesn't show.
pub spec fn Excerpt.leaves_out(self, text: Str) -> Bool {
  any at, line in @origin.source { line.text.trim() == text and not @origin.picked.has(at) }
}

// Those of the texts that the file has on a line that the excerpt doesn't show, however it's
// indented.
pub fn Excerpt.unshown_among(self, texts: Set<Text>) -> Set<Text> {
  claim every text: Text { result.has(text) == (texts.has(text) and @leaves_out(text)) }

  var found = Set<Text>()
  if texts.is_empty() { return found }
  Origin { source, picked, .. } = @origin
  are_picked = Set.of(picked)
  for at, line in source {
    if texts.has(line.text.trim()) and not are_picked.has(at) { found.add(line.text.trim()) }
  }

  found
}

pub fn extract(source: Frozen<List<Line>>, target: Target) -> Excerpt {
  claim if succeeds {
    is_copy_of(result, picks.pick(source, selections.select(source, target)).map(at => source[at]))
  }

  // It knows its file, and which of those lines it shows.
  claim if succeeds {
    result.origin.source == source
      and result.origin.picked == picks.pick(source, selections.select(source, target))
  }

  selection = selections.select(source, target)
  picked = picks.pick(source, selection)
  lines = picked.map(at => source[at])
  indent = shared_indent(lines)
  Excerpt {
    indent,
    lines: lines.map(line => dedent(line, indent)),
    unfolded: unfolded(source, selection),
    origin: Origin { source, selection, picked },
  }
}

// A region that's moved to another file, unchanged, shows the same lines there, or else is refused.
pub proof fn moving_changes_nothing(
  from: Frozen<List<Line>>,
  to: Frozen<List<Line>>,
  before: Target,
  after: Target,
) {
  require before.is_plain() and after.is_plain() and before.shown == after.shown
  claim if regions.find(from, before.shown[0]) returns here
      and regions.find(to, after.shown[0]) returns there
      and from[here.begin + 1..here.end] == to[there.begin + 1..there.end]
      and extract(from, before) returns was
      and extract(to, after) returns now {
    was.lines == now.lines
  }

  if selections.select(from, before) returns selection { picks.picks_unhidden(from, selection) }
  if selections.select(to, after) returns selection { picks.picks_unhidden(to, selection) }
}
