// The comments that mark regions and hidden stretches in a source file, in any language.
import ./comments
import ./keywords
import ./suspects

pub type Role =
  | code
  | begin(Text)
  | end(Text)
  | hide
  | show
  | garbled  // it looks like a marker, but can't be read as one

pub data SourceLine { text: Text, role: Role }

// Other white space, such as a no-break space, is part of the code.
pub fn is_blank(text: Str) -> Bool { text.bytes.all(byte => byte is ' ' | '\t') }

pub fn is_visible_code(line: SourceLine) -> Bool { line.role is :code and not is_blank(line.text) }

fn role_of(line: Str) -> Role {
  // Neither marker of a hidden stretch passes for code, whichever signs its comment has.
  claim if suspects.is_comment_on(line.bytes, "sample-hide")
      or suspects.is_comment_on(line.bytes, "sample-show") {
    result is not :code
  }

  // Nor does it after any number of words.
  claim if suspects.has_bare_word(line.bytes, "sample-hide")
      or suspects.has_bare_word(line.bytes, "sample-show") {
    result is not :code
  }

  if suspects.looks_like_marker(line) { marker_in(line) else :garbled } else { :code }
}

// A marker is a comment that has its line to itself.
fn marker_in(line: Str) -> Role? {
  match (try comments.text_of(line.trim())).words().list() {
    [keywords.begin, name, ..] => :begin(name)
    [keywords.end, name, ..] => :end(name)
    [keywords.hide, ..] => :hide
    [keywords.show, ..] => :show
    else => none
  }
}

// An ellipsis keeps the rest of its marker's comment, so that it suits the language.
pub fn ellipsis(marker: Str, role: Role) -> Text {
  (:begin(name) | :end(name)) = role else return marker.replace_first(keywords.hide, "...")
  keyword = if role is :begin(_) { keywords.begin } else { keywords.end }
  (opener, some(rest)) = marker.cut_text(keyword) else panic("a marker has its word")
  (_, some(label)) = rest.cut_text(name) else panic("a marker has its name")
  "{opener}...{label}"
}

pub fn read_lines(source: Str) -> List<SourceLine> {
  claim result.size == source.lines().size
  claim every at, line in result {
    line.text == source.lines()[at] and line.role == role_of(line.text)
  }

  source.lines().map(text => SourceLine { text, role: role_of(text) })
}

// The names in the file's begin and end markers. It's far quicker than reading every line's role.
pub fn region_names(source: Str) -> Set<Text> {
  var names = Set<Text>()
  if not source.contains(keywords.prefix) { return names }
  for line in source.lines() {
    if line.contains(keywords.prefix) and role_of(line) is :begin(name) | :end(name) {
      names.add(name)
    }
  }

  names
}
