// The highlighted lines that a code block's opening line lists, as {2,4-5} or hl_lines="2 4-5",
// and those that its code marks by itself.
import ./alignment { Alignment }
import ./edits { Edit, Span }
import ./options
import ./signs { list_signs }

// Lines are numbered from 1, and both ends are included.
pub data Range { first: Int, last: Int } where 1 <= first <= last

pub data Highlights {
  ranges: List<Range>,
  numbers: Span,
  attribute: Span,  // all that has to go if no line is left
  separator: Text,
  parts_words: Bool,  // a space has to take its place if it goes, as in js{1}title=a
}

pub data Unreadable { numbers: Text }

pub fn covers(ranges: [Range], number: Int) -> Bool {
  ranges.any(range => range.first <= number <= range.last)
}

fn read_range(text: Str) -> Range? {
  (from, to) = text.cut('-')
  first = try from.trim().parse_digits(10)
  last = try (to else from).trim().parse_digits(10)
  if 1 <= first <= last { Range { first, last } } else { none }
}

fn read_ranges(numbers: Str, separator: Str) -> List<Range> {
  numbers.split_text(separator)
    .filter(item => not item.is_blank())
    .map(item => { read_range(item) else fail Unreadable { numbers } })
}

// What separates the lines in the brace or quote that follows `lead`, if it lists highlights.
fn separator_after(lead: Str, opener: u8) -> Str? {
  if options.sets_first_line(lead) or options.is_measure(options.name_before(lead) else "") {
    return none
  }

  if opener == '{' { "," } else if lead.ends_with("hl_lines=") { " " } else { none }
}

// A list takes its name with it, as in mark={2}, but not the language, as in js{2}. It takes the
// space before it too, unless that's all that would part its neighbors.
fn attribute_start(lead: Str, rest: Str) -> Size {
  name_size = if lead.ends_with("=") and options.name_before(lead) is some(name) {
    name.size + 1
  } else {
    0
  }

  kept = lead[..lead.size - name_size]
  if rest.get(0) is none | some(' ' | '\t' | '}') { kept.trim_end().size } else { kept.size }
}

// Whether the text would run into a word before it. A brace, a colon or a comma parts itself.
fn joins_word(rest: Str) -> Bool {
  rest.get(0) is not none | some(' ' | '\t' | '{' | '}' | ':' | ',')
}

// The list is on the opening line, has only numbers in it, and ends with its brace or quote.
pub spec fn Highlights.lies_in(self, page: Str, info: Span) -> Bool {
  info.holds(@attribute)
    and @attribute.holds(@numbers)
    and @attribute.end == @numbers.end + 1
    and @numbers.has_only(page.bytes, list_signs)
}

// Finds the lists in the page's span `info`.
pub fn read(page: Str, info: Span) -> List<Highlights> {
  claim if succeeds {
    every list in result { list.lies_in(page, info) }
  }

  text = info.of(page)
  var lists = List<Highlights>(), next = 0, free = 0, follows_word = false
  for at, opener in text.bytes {
    if at < next or opener is not '{' | '"' | '\'' { continue }
    size = text.bytes[at + 1..].find(if opener == '{' { '}' } else { opener }) else continue
    numbers = text[at + 1..at + 1 + size]
    is_list = not numbers.is_blank() and numbers.bytes.all(byte => list_signs.has(byte))

    // Other braces may have a list inside them, but other quotes are only text.
    if is_list or opener != '{' { next = at + size + 2 }
    lead = text[free..at]
    if is_list and separator_after(lead, opener) is some(separator) {
      start = free + attribute_start(lead, text[next..])

      // Lists that touch may all go, so it's what comes before the first of them that counts.
      if start > free { follows_word = not text[start - 1].is_space() }
      lists.push(Highlights {
        ranges: read_ranges(numbers, separator),
        numbers: Span { start: info.start + at + 1, end: info.start + next - 1 },
        attribute: Span { start: info.start + start, end: info.start + next },
        separator,
        parts_words: follows_word and joins_word(text[next..]),
      })

      free = next
    }
  }

  lists
}

// Positions count from 0.
pub data Followed { kept: List<Size>, lost: List<Size> }

pub fn follow(ranges: [Range], pairs: Alignment) -> Followed {
  // A new line is highlighted just if a highlighted line became it.
  claim every to in result.kept {
    any from in 0..pairs.before.size { covers(ranges, from + 1) and pairs.forward[from] == to }
  }

  // Each old highlight is either kept or listed as lost.
  claim every from in 0..pairs.before.size {
    if covers(ranges, from + 1) {
      if pairs.forward[from] is some(to) { result.kept.has(to) } else { result.lost.has(from) }
    }
  }

  var kept = List<Size>(), lost = List<Size>()
  for from in 0..pairs.before.size {
    if not covers(ranges, from + 1) { continue }
    if pairs.forward[from] is some(to) { kept.push(to) } else { lost.push(from) }
  }

  Followed { kept, lost }
}

fn ranges_of(positions: [Size]) -> List<Range> {
  claim every at: Size { covers(result, at + 1) == positions.has(at) }

  var ranges = List<Range>()
  in_order = positions.sorted()
  for done, at in in_order {
    invariant every position in in_order[..done] { covers(ranges, position + 1) }
    invariant every position: Size {
      if covers(ranges, position + 1) { positions.has(position) }
    }

    if edit ranges.last() is some(range) and range.last == at {
      range.last = at + 1
    } else {
      ranges.push(Range { first: at + 1, last: at + 1 })
    }
  }

  ranges
}

fn Range.written(self) -> Text {
  if @first == @last { "{@first}" } else { "{@first}-{@last}" }
}

// The edit replaces the list's numbers, or removes the list and leaves at most a space.
pub spec fn Highlights.allows(self, change: Edit) -> Bool {
  change.span == @numbers or (change.span == @attribute and change.text is "" | " ")
}

// The edit that lists just these positions. A list that's right already keeps its spelling.
pub fn Highlights.rewrite(self, positions: [Size]) -> Edit? {
  claim if result is some(change) { @allows(change) }

  // A list is only left as it is if it has just these lines.
  claim if result is none {
    every at: Size { covers(@ranges, at + 1) == positions.has(at) }
  }

  if positions.is_empty() {
    return Edit { span: @attribute, text: if @parts_words { " " } else { "" } }
  }

  ranges = ranges_of(positions)
  is_right = positions.all(at => covers(@ranges, at + 1))
    and @ranges.all(
      listed => ranges.any(run => run.first <= listed.first and listed.last <= run.last)
    )
  if is_right { return none }
  Edit { span: @numbers, text: ranges.map(range => range.written()).join(@separator) }
}

const inline_signs: List<Text> = [
  "[!code ", "highlight-next-line", "highlight-line", "highlight-start", ":emphasize-lines:",
]

// How many lines of the code have a highlight written in them.
pub fn inline_count(code: [Text]) -> Int {
  code.count(line => inline_signs.any(sign => line.contains(sign)))
}
