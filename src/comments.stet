// What opens a comment in a source file, whose language isn't known.

// At a line's start, any run of these opens one. Quotes are left out, so that a string that holds a
// marker's words stays code.
pub const signs = ascii_set("/#-*;%!<(\{")

// The comments that end before their line does. The first that fits a line is the one it has.
const enclosures: List<(Text, Text)> = [
  (`{/*`, `*/}`),
  (`{ /*`, `*/ }`),
  (`{{- /*`, `*/ -}}`),
  (`{{`, `}}`),
  (`{`, `}`),
  ("/*", "*/"),
  ("<!--", "-->"),
  ("<?php /*", "*/ ?>"),
  ("<%", "%>"),
  ("<#", "#>"),
  ("@*", "*@"),
  ("(*", "*)"),
  ("(", ")"),
]

// What's inside the comment, if that's all the line has.
pub fn text_of(line: Str) -> Str? {
  if enclosures.first_where(((opener, _)) => line.starts_with(opener)) is some((opener, closer)) {
    (inside, rest) = line[opener.size..].cut_text(closer)
    return if (try rest).is_empty() { inside.trim_chars(signs) } else { none }
  }

  inside = line.trim_start_chars(signs)
  if inside.size < line.size { inside } else { none }
}

// In a PHP template, a comment has to be inside a tag. The tag's name isn't the line's first word.
pub fn without_php_tag(line: Str) -> Str { line.trim_start().strip_prefix("<?php") else line }

// The spaces that an opener needs around it. Without them it's code, as in `!sample_hide`,
// `--sample-hide-all` or `run(); sample_hide = 1`.
type Spacing = any_spacing | space_before | space_around

// After code, most of the signs are operators, as in `f(sample_hide)` or `2 * sample_hide`, so only
// these open a comment there. They do at a line's start too.
const openers: List<(Text, Spacing)> = [
  ("#", :any_spacing),
  ("//", :any_spacing),
  ("//!", :any_spacing),
  ("/*", :any_spacing),
  ("/**", :any_spacing),
  ("/*!", :any_spacing),
  ("<!--", :any_spacing),
  (`{-`, :any_spacing),
  (`{{!`, :any_spacing),
  (`{{!--`, :any_spacing),
  ("<%--", :any_spacing),
  ("@*", :any_spacing),
  ("--[[", :any_spacing),
  ("comment %}", :any_spacing),  // Liquid
  ("comment%}", :any_spacing),
  ("comment -%}", :any_spacing),
  (";", :space_before),
  (";;", :space_before),
  ("'", :space_before),  // Visual Basic
  (`"`, :space_before),  // Vim
  ("--", :space_around),
  ("%", :space_around),
  ("!", :space_around),
  ("(*", :space_around),
  ("rem", :space_around),  // batch files
  ("@rem", :space_around),
  ("::", :space_around),
  ("dnl", :space_around),  // m4
]

// Whether the word at `at` is the first of a comment.
pub fn is_first_word(line: Str, at: Size) -> Bool {
  lead = line[..at].trim_end()
  follows_word = lead.bytes.any(byte => byte.is_letter() or byte.is_digit())
  if not follows_word and text_of(line.trim()) is not none { return true }

  last = lead[(lead.bytes.find_last_where(byte => byte.is_space()) else -1) + 1..]
  openers.any(((opener, spacing)) => match spacing {
    :any_spacing => lead.ends_with(opener)
    :space_before => last == opener
    :space_around => lead.size < at and last.equals_no_case_ascii(opener)
  })
}

const signs_and_spaces = ascii_set_where(byte => signs.has(byte) or byte is ' ' | '\t')

// Whether the text ends with signs that could open a comment, which is a far looser test than
// `is_first_word`. A lone - or / with no space beside it joins the parts of a name instead.
pub fn ends_with_signs(text: [u8]) -> Bool {
  run = text[text.trim_end_chars(signs_and_spaces).size..]
  not run.trim().is_empty() and run is not ['-' | '/']
}
