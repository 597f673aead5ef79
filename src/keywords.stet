// The words that make a comment a marker.

pub const begin = "sample-begin"
pub const end = "sample-end"
pub const hide = "sample-hide"
pub const show = "sample-show"

pub const all: List<Text> = [begin, end, hide, show]
pub const hide_and_show: List<Text> = [hide, show]

// Text that doesn't have these can be passed over quickly.
pub const prefix = "sample-"  // of every keyword
pub const stem = "sample"     // of a misspelled one too
