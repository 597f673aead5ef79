// The options that have numbers, on a code block's opening line or in the row below the block,
// apart from the lists of highlights that can be read (highlights.stet).
import ./edits { Span }
import ./signs { digits }

const first_line_options: List<Text> = [
  "linenums=", "linenostart=", "line-numbers=", "showLineNumbers", "startLineNumber=",
  "startFrom=",
]

const value_openers = ascii_set(`="'{`)

// Reads an option such as linenums="10" from a code block's opening line.
pub fn first_line_in(info: Str) -> u32 {
  numbers = first_line_options.filter_map(option => {
    value = (try info.cut_text(option).1).trim_start_chars(value_openers)
    u32.of(try value.bytes[..value.bytes.skip(0, digits)].parse_digits(10))
  })

  numbers.first() else 1
}

const option_name_signs = ascii_set_where(byte => byte.is_letter() or byte is '_' | '-')

// The name of the option whose value follows `lead`, as in mark= or startLine:.
pub fn name_before(lead: Str) -> Str? {
  rest = try (lead.strip_suffix("=") else lead.strip_suffix(":"))
  rest[rest.trim_end_chars(option_name_signs).size..]
}

// Whether the number that follows `lead` is the one beside the block's first line.
pub fn sets_first_line(lead: Str) -> Bool {
  first_line_options.any(option => {
    lead.cut_last_text(option).1 is some(rest) and rest.trim_chars(value_openers).is_empty()
  })
}

// Whether an option such as height or maxLines counts something, and doesn't pick lines.
pub fn is_measure(name: Str) -> Bool {
  ["width", "height", "size", "max", "start", "linenum"].any(
    word => name.lower_ascii().contains(word)
  )
}

// A number that may be a line's, in a notation that we can't rewrite.
pub data Stray {
  number: Int,
  is_highlight: Bool,  // it plainly is one, as in {1|2} or hl_lines=[2], and not tabs=2
  row: Span,           // the options that it's among
}

// What may come before a number in a list of any notation, as in `L2-L3`, `2..3` or `["2-3"]`.
const notation_signs = ascii_set(`0123456789L ,;.-*"'`)

// What a name with a number in it is made of, as in `step-2.js`.
const file_name_signs =
  ascii_set_where(byte => byte.is_letter() or byte.is_digit() or byte is '_' | '-' | '.')

const highlight_words: List<Text> = ["line", "hl", "high", "mark", "emph", "focus"]

// Whether text that follows `lead` is in a title, such as "Step 2" or [Python 3].
fn is_in_title(lead: Str) -> Bool {
  lead.count(`"`) % 2 == 1 or lead.count("'") % 2 == 1 or lead.count("[") > lead.count("]")
}

// Returns none for a number that's plainly not a line's.
fn stray_at(page: Str, row: Span, start: Size, end: Size) -> Stray? {
  info = row.of(page)
  number = try info[start..end].parse_digits(10)
  word =
    info[info[..start].trim_end_chars(file_name_signs).size..info.bytes.skip(end, file_name_signs)]
  is_in_name = word.bytes.any(byte => byte.is_letter() and byte != 'L')
  if is_in_name or sets_first_line(info[..start]) { return none }

  lead = info[..start].trim_end_chars(notation_signs)
  name = name_before(lead.trim_end_chars(ascii_set("\{[("))) else ""
  if not name.is_empty() {
    is_about_lines = highlight_words.any(part => name.lower_ascii().contains(part))
    return Stray { number, is_highlight: is_about_lines and not is_measure(name), row }
  }

  is_listed = lead.bytes.last() is some('{' | '[' | '|' | ':')
  if is_listed or not is_in_title(lead) {
    Stray { number, is_highlight: is_listed, row }
  } else {
    none
  }
}

// The numbers in the page's span `info` that aren't in any of the `known` spans.
pub fn strays(page: Str, info: Span, known: [Span]) -> List<Stray> {
  text = info.of(page)
  var found = List<Stray>(), at = 0
  while at < text.size {
    end = text.bytes.skip(at, digits)
    is_known = known.any(span => span.start <= info.start + at < span.end)
    if end > at and not is_known and stray_at(page, info, at, end) is some(stray) {
      found.push(stray)
    }

    at = end + 1
  }

  found
}

test first_line_in {
  `py linenums="10"`       => 10
  `js showLineNumbers{5}`  => 5
  `js:line-numbers=0 {2}`  => 0
  `js showLineNumbers {2}` => 1
}
