// What the tests of several modules share.
import ./excerpts { Excerpt }
import ./markers
import ./sources { Lookup }
import ./targets

// Bars separate the lines of `source`.
pub fn excerpt_from(source: Str, target: Str) -> Excerpt {
  excerpts.extract(Frozen.of(markers.read_lines(source.replace("|", "\n"))), targets.read(target))
}

// A whole file that has just these lines of code, whatever is in them. Bars separate them.
pub fn found(code: Str) -> Lookup {
  source = code.split('|').map(text => markers.Line { text, role: :code })
  :found(excerpts.extract(Frozen.of(source), targets.read("a")) catch _ { panic("code is sound") })
}
