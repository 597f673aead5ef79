// The comments that mark regions and hidden stretches in a source file, in any language.

pub type Role = code | begin(Text) | end(Text) | hide | show

pub data Line { text: Text, role: Role }

pub const hide_word = "sample-hide"

// Quotes are left out, so that a string that holds a marker's words stays code.
const comment_signs = ascii_set("/#-*;%!<(\{")

// The comments that end before their line does. The first that fits a line is the one it has.
const enclosures: List<(Text, Text)> = [
  (`{/*`, `*/}`),
  (`{ /*`, `*/ }`),
  (`{{- /*`, `*/ -}}`),
  (`{{`, `}}`),
  (`{`, `}`),
  ("/*", "*/"),
  ("<!--", "-->"),
  ("<?php /*", "*/ ?>"),
  ("<%", "%>"),
  ("<#", "#>"),
  ("@*", "*@"),
  ("(*", "*)"),
  ("(", ")"),
]

// What's inside the comment, if that's all the line has.
fn comment_in(line: Str) -> Str? {
  if enclosures.first_where(((opener, _)) => line.starts_with(opener)) is some((opener, closer)) {
    (inside, rest) = line[opener.size..].cut_text(closer)
    return if (try rest).is_empty() { inside.trim_chars(comment_signs) } else { none }
  }

  inside = line.trim_start_chars(comment_signs)
  if inside.size < line.size { inside } else { none }
}

// A marker is a comment that has its line to itself.
fn role_of(line: Str) -> Role {
  comment = comment_in(line.trim()) else return :code
  match comment.words().list() {
    ["sample-begin", name, ..] => :begin(name)
    ["sample-end", name, ..] => :end(name)
    [word, ..] if word == hide_word => :hide
    ["sample-show", ..] => :show
    else => :code
  }
}

pub fn read_lines(source: Str) -> List<Line> {
  source.lines().map(text => Line { text, role: role_of(text) })
}
