// Turns the parts of a source file that a sample names into the lines of a sample.
import ./markers { SourceLine, is_blank, is_visible_code }
import ./picks
import ./regions
import ./selections { Selection }
import ./targets { Target }

pub data Excerpt {
  indent: Text,  // what the code shared, and has had removed
  lines: List<Text>,
  origin: Origin,
}

// Where an excerpt's lines are in their file, which all of its excerpts share.
pub type Origin {
  pub readonly source: Frozen<List<SourceLine>>,
  pub readonly selection: Selection,
  pub readonly picked: List<Size>,
}
  claim @selection.fits(@source)

pub fn indent_of(text: Str) -> Str {
  claim text.starts_with(result) and every byte in result.bytes { byte is ' ' | '\t' }

  text[..text.bytes.find_where(byte => byte is not ' ' | '\t') else text.size]
}

// A tab is never taken to equal some number of spaces.
fn shared_indent(lines: [SourceLine]) -> Str {
  claim every byte in result.bytes { byte is ' ' | '\t' }
  claim every line in lines {
    if is_visible_code(line) { line.text.starts_with(result) }
  }

  // If all of the code is hidden, the first ellipsis sets the indentation.
  first = lines.first_where(is_visible_code)
    else lines.first_where(line => line.role is not :code)
    else return ""
  var shared = indent_of(first.text)
  for line in lines {
    if is_visible_code(line) { shared = shared.common_prefix(line.text) }
  }

  shared
}

// A blank line or a marker may have less indentation than the code, and loses what it has of it.
pub fn dedent(line: SourceLine, indent: Str) -> Text {
  claim if line.role is :code and line.text.starts_with(indent) {
    indent.bytes + result.bytes == line.text.bytes
  }

  claim if line.role is :code and is_blank(line.text) { is_blank(result) }

  text = line.text.strip_prefix(indent) else line.text[line.text.common_prefix(indent).size..]
  if line.role is :code { text } else { markers.ellipsis(text, line.role) }
}

// The excerpt has a line for each of these. Where that's code, only the indentation is missing.
pub spec fn is_copy_of(excerpt: Excerpt, lines: [SourceLine]) -> Bool {
  excerpt.lines.size == lines.size
    and (every byte in excerpt.indent.bytes { byte is ' ' | '\t' })
    and every at, line in lines {
      if line.role is :code {
        if is_blank(line.text) {
          is_blank(excerpt.lines[at])
        } else {
          excerpt.indent.bytes + excerpt.lines[at].bytes == line.text.bytes
        }
      }
    }
}

pub fn extract(source: Frozen<List<SourceLine>>, target: Target) -> Excerpt {
  claim if succeeds {
    is_copy_of(result, picks.pick(source, selections.select(source, target)).map(at => source[at]))
  }

  // It knows its file, and which of those lines it shows.
  claim if succeeds {
    result.origin.source == source
      and result.origin.picked == picks.pick(source, selections.select(source, target))
  }

  selection = selections.select(source, target)
  picked = picks.pick(source, selection)
  lines = picked.map(at => source[at])
  indent = shared_indent(lines)
  Excerpt {
    indent,
    lines: lines.map(line => dedent(line, indent)),
    origin: Origin { source, selection, picked },
  }
}

// A region that's moved to another file, unchanged, shows the same lines there, or else is refused.
pub proof fn moving_changes_nothing(
  from: Frozen<List<SourceLine>>,
  to: Frozen<List<SourceLine>>,
  before: Target,
  after: Target,
) {
  require before.is_plain() and after.is_plain() and before.shown == after.shown
  claim if regions.find(from, before.shown[0]) returns here
      and regions.find(to, after.shown[0]) returns there
      and from[here.begin + 1..here.end] == to[there.begin + 1..there.end]
      and extract(from, before) returns was
      and extract(to, after) returns now {
    was.lines == now.lines
  }

  if selections.select(from, before) returns selection { picks.picks_unhidden(from, selection) }
  if selections.select(to, after) returns selection { picks.picks_unhidden(to, selection) }
}
