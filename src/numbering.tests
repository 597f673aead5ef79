// The new numbers of the lines and ranges that prose mentions.
import ./helpers { prose_after }

test prose_after {
  "On line 2, and line\n1.", "a|b", "x|a|y|b" => "On line 4, and line\n2."
  "Lines 1–2 and 3.", "a|b|c", "x|a|y|b|c"    => "Lines 2–4 and 5."
  "Lines 1-3.", "a|b|c", "a|c"                => "Lines 1-2."
  "Line `2`.", "a|b", "x|a"                   => "Line `2`<!-- check line -->."
  "Line 9.", "a|b", "x|a|b"                   => "Line 9."
  "Line 2.", "", "a|b"                        => "Line 2."
  "Lines 1 and 2.", "a|b", "x|a"              => "Lines 1 and 2<!-- check line -->."
  "Lines 1-3.", "a|b|c", "a|c|b"              => "Lines 1-3<!-- check line -->."
  "Lines 1-2.", "a|b", "b|a"                  => "Lines 1-2<!-- check line -->."
  "Lines 2-9.", "a|b", "x|a|b"                => "Lines 2-9<!-- check line -->."
  "Change line 1 to 2.", "a|b", "x|a|b"       => "Change line 1 to 2<!-- check line -->."
  "Line 1 of a file.", "a|b", "x|a|b"         => "Line 1<!-- check line --> of a file."
  "Line 1 of a file.", "a|b", "a|x|b"         => "Line 1 of a file."
}
