// The comments that mark regions and hidden stretches in a source file, in any language.

pub type Role = code | begin(Text) | end(Text) | hide | show

pub data Line { text: Text, role: Role }

pub const hide_word = "sample-hide"

// Quotes are left out, so that a string that holds a marker's words stays code.
const comment_signs = ascii_set("/#-*;%!<(\{")

// A marker is a comment that has its line to itself.
fn role_of(line: Str) -> Role {
  comment = line.trim()
  content = comment.trim_start_chars(comment_signs)
  if content.size == comment.size { return :code }

  match content.words().list() {
    ["sample-begin", name, ..] => :begin(name)
    ["sample-end", name, ..] => :end(name)
    [word, ..] if word == hide_word => :hide
    ["sample-show", ..] => :show
    else => :code
  }
}

pub fn read_lines(source: Str) -> List<Line> {
  source.lines().map(text => Line { text, role: role_of(text) })
}
