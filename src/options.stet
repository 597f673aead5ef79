// The options on a code block's opening line that have numbers, but don't list highlights.

const first_line_options: List<Text> = [
  "linenums=", "linenostart=", "line-numbers=", "showLineNumbers", "startLineNumber=",
]

const value_openers = ascii_set(`="'{`)

// Reads an option such as linenums="10" from a code block's opening line.
pub fn first_line_in(info: Str) -> u32 {
  numbers = first_line_options.filter_map(option => {
    value = (try info.cut_text(option).1).trim_start_chars(value_openers)
    u32.of(try value.bytes[..value.bytes.skip(0, ascii_set("0123456789"))].parse_digits(10))
  })

  numbers.first() else 1
}

const name_signs = ascii_set_where(byte => byte.is_letter() or byte is '_' | '-')

// The name of the option whose value follows `lead`, as in mark= or startLine:.
pub fn name_before(lead: Str) -> Str? {
  rest = try (lead.strip_suffix("=") else lead.strip_suffix(":"))
  rest[rest.trim_end_chars(name_signs).size..]
}

// Whether the number that follows `lead` is the one beside the block's first line.
pub fn sets_first_line(lead: Str) -> Bool {
  first_line_options.any(option => {
    lead.cut_last_text(option).1 is some(rest) and rest.trim_chars(value_openers).is_empty()
  })
}

// Whether an option such as height or maxLines counts something, and doesn't pick lines.
pub fn is_measure(name: Str) -> Bool {
  ["width", "height", "size", "max", "start", "linenum"].any(
    word => name.lower_ascii().contains(word)
  )
}

test first_line_in {
  `py linenums="10"`       => 10
  `js showLineNumbers{5}`  => 5
  `js:line-numbers=0 {2}`  => 0
  `js showLineNumbers {2}` => 1
}
