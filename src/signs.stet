// The sets of characters that several modules read text by.

pub const digits = ascii_set("0123456789")

// A word may have dashes in it, as `one-line` and `sample-hide` do.
pub const word_signs =
  ascii_set_where(byte => byte.is_letter() or byte.is_digit() or byte is '_' | '-')

// All that a list of lines, such as `2, 4-5`, is made of.
pub const list_signs = ascii_set("0123456789-, ")
