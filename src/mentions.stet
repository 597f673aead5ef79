// Finds phrases such as "line 6" and "lines 2-4 and 7" in a paragraph.
import ./edits { Span }
import ./links
import ./markup
import ./rows
import ./signs { digits, list_signs, word_signs }

pub data Number { value: Int, span: Span }

// A single line has no `last`.
pub data Item { first: Number, last: Number? = none }

pub data Mention {
  span: Span,
  items: List<Item>,
  is_doubtful: Bool,  // some of its numbers may not be lines, as in "change line 3 to 5"
}

// Each of its numbers is a run of digits inside it.
pub spec fn Mention.has_its_digits(self, page: [u8]) -> Bool {
  every item in @items {
    @has_digits(item.first, page) and if item.last is some(last) { @has_digits(last, page) }
  }
}

spec fn Mention.has_digits(self, number: Number, page: [u8]) -> Bool {
  @span.holds(number.span) and number.span.has_only(page, digits)
}

// Whether the backtick at `at` opens or closes inline code that has only numbers.
fn is_around_numbers(text: [u8], at: Size) -> Bool {
  if text.get(at - 1)?.is_digit() else false {
    return text[..at].trim_end_chars(list_signs).ends_with("`")
  }

  end = text.skip(at + 1, list_signs)
  end > at + 1 and text.skip(end, "`") == end + 1
}

// Skips spaces, the signs that style a number, and a line break with the margin after it.
pub fn skip_gap(text: [u8], start: Size) -> Size {
  var at = start
  loop {
    match text[at..] {
      ['\n', ..] => at = text.skip(at + 1, rows.margin_signs)
      [' ' | '\t' | '\r' | '*' | '_' | '#', ..] => at += 1
      ['`', ..] if is_around_numbers(text, at) => at += 1
      [0xc2, 0xa0, ..] => at += 2        // a no-break space
      [0xe2, 0x80, 0xaf, ..] => at += 3  // a narrow one
      else => if text[at..].starts_with("&nbsp;") { at += 6 } else { return at }
    }
  }
}

// Numbers such as 3rd, 3% and 3.5 aren't lines. Nor is 3,000, unless it may be a list.
fn number_at(text: [u8], start: Size, is_plural: Bool) -> Number? {
  end = text.skip(start, digits)
  value = try text[start..end].parse_digits(10)
  goes_on = match text[end..] {
    ['.', next, ..] => next.is_digit()
    [',', ..] => not is_plural and text.skip(end + 1, digits) == end + 4
    [next, ..] => next.is_letter() or next == '%'
    [] => false
  }

  if goes_on { none } else { Number { value, span: Span { start, end } } }
}

type Joiner = dash | range_word | comma | conjunction | unknown

const joiners: List<(Text, Joiner)> = [
  ("--", :dash),
  ("-", :dash),
  ("–", :dash),
  ("&ndash;", :dash),
  ("to", :range_word),
  ("through", :range_word),
  (",", :comma),
  ("and", :conjunction),
  ("or", :conjunction),
  ("&", :conjunction),
]

fn joiner_at(text: [u8], start: Size) -> (Joiner, Size)? {
  at = skip_gap(text, start)
  (word, joiner) = try joiners.first_where(((word, _)) => text[at..].starts_with(word))
  (joiner, at + word.size)
}

// The next number of a list or a range, and what joins it on.
fn known_continuation(text: [u8], start: Size, is_plural: Bool) -> (Joiner, Number)? {
  first = try joiner_at(text, start)
  (joiner, end) = if first.0 is :comma { joiner_at(text, first.1) else first } else { first }
  (joiner, try number_at(text, skip_gap(text, end), is_plural))
}

const letters_and_digits = ascii_set_where(byte => byte.is_letter() or byte.is_digit())

const joining_words: List<Text> = [
  "and", "or", "to", "through", "thru", "until", "till", "up", "then", "also", "plus", "as", "well",
  "amp", "ndash", "mdash",
]

pub fn ends_sentence(text: [u8], at: Size) -> Bool {
  text[at] is '.' | '!' | '?' and (text.get(at + 1)?.is_space() else true)
}

// Where the next number starts, if only an aside in brackets and then signs and joining words lead
// to it. If `is_owed`, as after "lines 2", other words of the sentence may too.
fn next_number(text: [u8], start: Size, is_owed: Bool) -> Size? {
  claim if result is some(found) { start <= found < text.size }

  var at = skip_gap(text, start)
  if text.get(at) == '(' { at = try markup.size_through(text, at, ")") }
  loop {
    at = skip_gap(text, at)
    sign = try text.get(at)
    if sign.is_digit() { return at }
    if sign is ':' | '|' | '(' | ')' | '[' | '<' | '`' or ends_sentence(text, at) { return none }
    word = text[at..text.skip(at, letters_and_digits)]
    is_joining = word.is_empty() or is_among(word, joining_words)
    if not is_joining and (not is_owed or word.starts_with_no_case_ascii("line")) { return none }
    at += max(word.size, 1)
  }
}

fn continuation(text: [u8], start: Size, is_plural: Bool, is_owed: Bool) -> (Joiner, Number)? {
  claim if result is some((_, number)) {
    start <= number.span.start and number.span.has_only(text, digits)
  }

  known_continuation(text, start, is_plural)
    else (:unknown, try number_at(text, try next_number(text, start, is_owed), is_plural))
}

// Whether the number starts its row as a list's would. If it became 1, Markdown would start a list.
fn looks_like_bullet(text: [u8], number: Span) -> Bool {
  text[..number.start].trim_end_chars(rows.margin_signs).ends_with("\n")
    and text[number.end..] is ['.' | ')', ' ' | '\t', ..]
}

// Where the word "line" or "lines" ends, with any "number" or "numbers" after it.
fn after_label(text: [u8], start: Size) -> Size {
  at = skip_gap(text, start)
  end = text.skip(at, letters_and_digits)
  word = text[at..end]
  if word.equals_no_case_ascii("number") or word.equals_no_case_ascii("numbers") {
    end
  } else {
    start
  }
}

fn is_among(word: [u8], words: [Text]) -> Bool {
  words.any(known => word.equals_no_case_ascii(known))
}

const counted_words: List<Text> = ["times", "more", "other", "others"]

const determiners: List<Text> = [
  "a", "an", "the", "this", "each", "every", "any", "one", "same", "new", "first", "last", "next",
]

// Whether the last number may count the word after it, as in "draw a line 2 pixels wide".
fn may_count(text: [u8], mention: Mention, previous_word: [u8], is_plural: Bool) -> Bool {
  at = skip_gap(text, mention.span.end)
  next_word = text[at..text.skip(at, letters_and_digits)]
  if next_word.is_empty() { return false }
  if is_among(next_word, counted_words) { return true }
  [item] = mention.items else return false
  last = item.last else return is_plural or is_among(previous_word, determiners)

  // A dash with a space before it may start a clause.
  not is_plural and text[item.first.span.end..last.span.start].has(' ')
}

fn mention_at(text: [u8], word: Span, is_plural: Bool) -> Mention? {
  claim if result is some(mention) {
    mention.span.start == word.start
      and mention.span.end <= text.size
      and mention.has_its_digits(text)
  }

  first = try number_at(text, skip_gap(text, after_label(text, word.end)), is_plural)
  var items: List<Item> = [Item { first }], end = first.span.end
  var is_doubtful = looks_like_bullet(text, first.span), last_listed: Joiner? = none
  while continuation(text, end, is_plural, is_plural and end == first.span.end)
      is some((joiner, number)) {
    invariant word.start <= end <= text.size

    if joiner is :unknown or looks_like_bullet(text, number.span) { is_doubtful = true }
    if not is_plural and joiner is not :dash { is_doubtful = true }
    if joiner is :dash | :range_word {
      edit item = items[items.size - 1]
      if item.last is not none { is_doubtful = true }
      item.last = number
    } else {
      if last_listed == :conjunction { is_doubtful = true }
      last_listed = joiner
      items.push(Item { first: number })
    }

    end = number.span.end
  }

  // In "on lines 3-5, 2 files are opened", the last number starts a clause.
  if last_listed == :comma and text[end..] is [' ', next, ..] and next.is_letter() {
    is_doubtful = true
  }

  // A flag has to come after any inline code that the numbers are in.
  if text[word.end..end].count(byte => byte == '`') % 2 == 1 {
    end = text.skip(text.skip(end, list_signs), "`")
  }

  Mention { span: Span { start: word.start, end }, items, is_doubtful }
}

// `labels` are those of the links that the page defines.
pub fn find(page: Str, paragraph: Span, labels: Set<Text>) -> List<Mention> {
  claim every mention in result {
    paragraph.holds(mention.span) and mention.has_its_digits(page.bytes)
  }

  text = page.bytes[..paragraph.end]
  var mentions = List<Mention>(), at = paragraph.start, previous_word = text[..0]
  while at < text.size {
    end = text.skip(at, word_signs)
    if end == at {
      at += markup.size_of(text[at..]) else links.size_at(page, paragraph, at, labels) else 1
      continue
    }

    start = text.skip(at, "_")
    word = text[start..end].trim_end_chars("_")
    is_plural = word.equals_no_case_ascii("lines")
    follows_command = previous_word.equals_no_case_ascii("command")
    is_line = (is_plural or word.equals_no_case_ascii("line")) and not follows_command
    if is_line and mention_at(text, Span { start, end }, is_plural) is some(mention) {
      is_doubtful = mention.is_doubtful or may_count(text, mention, previous_word, is_plural)
      mentions.push(Mention { ..mention, is_doubtful })
    }

    previous_word = if text.get(end)?.is_space() else false { word } else { text[..0] }
    at = end
  }

  mentions
}
