// Finds phrases such as "line 6" and "lines 2-4 and 7" in a paragraph.
import ./edits { Span }
import ./markup
import ./rows

pub data Number { value: Int, span: Span }

// A single line has no `last`.
pub data Item { first: Number, last: Number? = none }

pub data Mention {
  span: Span,
  items: List<Item>,
  is_doubtful: Bool,  // some of its numbers may not be lines, as in "change line 3 to 5"
}

const digits = ascii_set("0123456789")

// Each of its numbers is a run of digits inside it.
pub spec fn Mention.has_its_digits(self, page: [u8]) -> Bool {
  every item in @items {
    @has_digits(item.first, page) and if item.last is some(last) { @has_digits(last, page) }
  }
}

spec fn Mention.has_digits(self, number: Number, page: [u8]) -> Bool {
  @span.holds(number.span) and number.span.has_only(page, digits)
}

const word_signs = ascii_set_where(byte => byte.is_letter() or byte.is_digit() or byte is '_' | '-')

// Skips spaces, emphasis, and a line break with the margin after it.
pub fn skip_gap(text: [u8], start: Size) -> Size {
  var at = start
  loop {
    match text[at..] {
      ['\n', ..] => at = text.skip(at + 1, rows.margin_signs)
      [' ' | '\t' | '\r' | '*', ..] => at += 1
      [0xc2, 0xa0, ..] => at += 2  // a no-break space
      else => if text[at..].starts_with("&nbsp;") { at += 6 } else { return at }
    }
  }
}

// Numbers such as 3rd, 3%, 3.5 and 3,000 aren't lines.
fn number_at(text: [u8], start: Size) -> Number? {
  end = text.skip(start, digits)
  value = try text[start..end].parse_digits(10)
  goes_on = match text[end..] {
    ['.', next, ..] => next.is_digit()
    [',', ..] => text.skip(end + 1, digits) == end + 4
    [next, ..] => next.is_letter() or next == '%'
    [] => false
  }

  if goes_on { none } else { Number { value, span: Span { start, end } } }
}

type Joiner = dash | range_word | comma | conjunction

const joiners: List<(Text, Joiner)> = [
  ("--", :dash),
  ("-", :dash),
  ("–", :dash),
  ("&ndash;", :dash),
  ("to", :range_word),
  ("through", :range_word),
  (",", :comma),
  ("and", :conjunction),
  ("or", :conjunction),
  ("&", :conjunction),
]

fn joiner_at(text: [u8], start: Size) -> (Joiner, Size)? {
  at = skip_gap(text, start)
  (word, joiner) = try joiners.first_where(((word, _)) => text[at..].starts_with(word))
  (joiner, at + word.size)
}

// The next number of a list or a range, and what joins it on.
fn continuation(text: [u8], start: Size) -> (Joiner, Number)? {
  first = try joiner_at(text, start)
  (joiner, end) = if first.0 is :comma { joiner_at(text, first.1) else first } else { first }
  (joiner, try number_at(text, skip_gap(text, end)))
}

fn mention_at(text: [u8], word: Span, is_plural: Bool) -> Mention? {
  claim if result is some(mention) {
    mention.span.start == word.start
      and mention.span.end <= text.size
      and mention.has_its_digits(text)
  }

  first = try number_at(text, skip_gap(text, word.end))
  var items: List<Item> = [Item { first }], end = first.span.end
  var is_doubtful = false, last_listed: Joiner? = none
  while continuation(text, end) is some((joiner, number)) {
    if not is_plural and joiner is not :dash { is_doubtful = true }
    if joiner is :dash | :range_word {
      edit item = items[items.size - 1]
      if item.last is not none { is_doubtful = true }
      item.last = number
    } else {
      if last_listed == :conjunction { is_doubtful = true }
      last_listed = joiner
      items.push(Item { first: number })
    }

    end = number.span.end
  }

  // In "on lines 3-5, 2 files are opened", the last number starts a clause.
  if last_listed == :comma and text[end..] is [' ', next, ..] and next.is_letter() {
    is_doubtful = true
  }

  Mention { span: Span { start: word.start, end }, items, is_doubtful }
}

pub fn find(page: Str, paragraph: Span) -> List<Mention> {
  claim every mention in result {
    paragraph.holds(mention.span) and mention.has_its_digits(page.bytes)
  }

  text = page.bytes[..paragraph.end]
  var mentions = List<Mention>(), at = paragraph.start, follows_command = false
  while at < text.size {
    end = text.skip(at, word_signs)
    if end == at {
      at += markup.size_of(text[at..]) else 1
      continue
    }

    word = text[at..end].trim_start_chars("_")
    is_plural = word.equals_no_case_ascii("lines")
    is_line = (is_plural or word.equals_no_case_ascii("line")) and not follows_command
    if is_line
        and mention_at(text, Span { start: end - word.size, end }, is_plural) is some(mention) {
      mentions.push(mention)
    }

    follows_command = word.equals_no_case_ascii("command") and text.get(end) == ' '
    at = end
  }

  mentions
}
