// Decides which code block a mention of lines is about. Blocks are named by their positions.
import unicode
import ./edits { Span }
import ./links
import ./mentions { Mention, ends_sentence }
import ./pages { Block }
import ./rows

pub type Subject =
  | block(Size)
  | unclear(List<Size>)  // it may be about any of these, or none

// What a mention's sentence says about where its lines are.
type Hint = above | below | elsewhere | maybe_ahead | maybe_behind | nothing

const sample_words: List<Text> = ["sample", "example", "listing", "snippet", "excerpt", "code"]
const punctuation = ascii_set(".,:;!?()*_")

fn plain_words(text: Str) -> List<Text> {
  rows.words_of(text).map(word => word.trim_chars(punctuation).lower_ascii())
}

// The words of the mention's sentence that come before it, and those that come after.
fn sentence_around(page: Str, paragraph: Span, mention: Span) -> (Span, Span) {
  var start = mention.start, end = mention.end
  while start > paragraph.start and not ends_sentence(page, start - 1) { start -= 1 }
  while end < paragraph.end and not ends_sentence(page, end) { end += 1 }
  (Span { start, end: mention.start }, Span { start: mention.end, end })
}

fn hint_in(following: [Text]) -> Hint? {
  match following {
    ["above", ..] => :above
    ["below", ..] => :below
    ["of" | "in", "the" | "this", noun, ..] if sample_words.has(noun) => hint_in(following[3..])
    ["of" | "in", "the", "following" | "next", noun, ..] if sample_words.has(noun) => :below
    ["of" | "in", "the", "previous" | "above", noun, ..] if sample_words.has(noun) => :above
    ["of", ..] | ["in", "your", ..] => :elsewhere
    ["in", name, ..] if is_plainly_file_name(name) => :elsewhere
    else => none
  }
}

// Any word of prose may follow "in", so it takes a dot or a slash to show that one names a file.
fn is_plainly_file_name(word: Str) -> Bool { word.has('.') or word.has('/') }

// Backticks already set text apart from prose, so there it's enough that a file could have the
// name, as with `Dockerfile`.
fn could_be_file_name(text: Str) -> Bool {
  not text.is_empty()
    and text.chars.all(char => unicode.is_letter(char) or char is '0'..='9' | '_' | '-' | '.' | '/')
}

// In "line 6 below the loop", the word may place the line in its sample, and not on the page.
fn starts_with_preposition(text: Str) -> Bool {
  ["above" | "below", next, ..] = rows.words_of(text) else return false
  next is "the" | "a" | "an" | "it" | "its" | "this" | "that" | "your" or next.starts_with("`")
}

fn has_pair(words: [Text], matches: fn(Str, Str) -> Bool) -> Bool {
  any at in 1..words.size { matches(words[at - 1], words[at]) }
}

// Whether the two words pick out some code on the page, as "first example" and "step 2" do.
fn names_code(first: Str, second: Str) -> Bool {
  is_pick = first is "first" | "second" | "third" | "earlier" | "original" | "other"
  (is_pick and sample_words.has(second)) or (first == "step" and second.to_int() is not none)
}

// Whether the text has just these words, however they're spaced, wrapped or emphasized.
fn reads_as(text: [u8], words: [Str]) -> Bool {
  var at = mentions.skip_gap(text, 0)
  for word in words {
    if not text[at..].starts_with_no_case_ascii(word) { return false }
    at = mentions.skip_gap(text, at + word.size)
  }

  at == text.size
}

// Whether the text before a mention ends with a name, and then at most a comma.
fn ends_with_name(text: Str) -> Bool {
  (code, some(gap)) = text.cut_last('`') else return false
  (_, some(name)) = code.trim_end_chars("`").cut_last('`') else return false
  could_be_file_name(name) and (reads_as(gap, []) or reads_as(gap, [","]))
}

// Whether the text after a mention starts with "in" or "in the", and then a name.
fn starts_in_name(text: Str) -> Bool {
  (gap, some(code)) = text.cut('`') else return false
  (name, some(_)) = code.trim_start_chars("`").cut('`') else return false
  could_be_file_name(name) and (reads_as(gap, ["in"]) or reads_as(gap, ["in", "the"]))
}

fn hint_for(page: Str, paragraph: Span, mention: Mention, leads_into_code: Bool) -> Hint {
  (before, after) = sentence_around(page, paragraph, mention.span)
  if ends_with_name(before.of(page)) or starts_in_name(after.of(page)) { return :elsewhere }

  following = plain_words(after.of(page))
  if not starts_with_preposition(after.of(page)) and hint_in(following) is some(hint) {
    return hint
  }

  var sentence = plain_words(before.of(page))
  follows_file = has_pair(sentence, (word, name) => word == "in" and is_plainly_file_name(name))
  sentence.append(following)
  if follows_file or has_pair(sentence, names_code) { return :elsewhere }

  introduces_code =
    leads_into_code and after.end == paragraph.end and after.of(page).trim_end().ends_with(":")
  looks_ahead = introduces_code or sentence.any(word => word is "below" | "following" | "next")
  looks_back = sentence.any(word => word is "above" | "previous" | "preceding" | "earlier")
  match (looks_ahead, looks_back) {
    (true, true) => :elsewhere
    (true, false) => :maybe_ahead
    (false, true) => :maybe_behind
    (false, false) => :nothing
  }
}

fn is_code(block: Block) -> Bool { block is :sample(_) | :code }

fn sections_between(blocks: [Block], first: Size, last: Size) -> Int {
  blocks[first..last].count(block => block is :new_section)
}

fn unclear(candidates: [Size?]) -> Subject { :unclear(candidates.filter_map(found => found)) }

fn certain(candidate: Size?) -> Subject {
  if candidate is some(at) { :block(at) } else { :unclear([]) }
}

// The subject of a mention in the paragraph that's block `at`, going by the page's layout.
fn subject_at(blocks: [Block], at: Size, hint: Hint) -> Subject {
  if hint is :elsewhere { return :unclear(samples_in(blocks)) }

  above = blocks[..at].find_last_where(is_code)
  below = blocks[at..].find_where(is_code).map(distance => Size(at + distance))
  headings_above = above.map(found => sections_between(blocks, found, at))
  below_here = if below is some(found) and sections_between(blocks, at, found) == 0 {
    below
  } else {
    none
  }

  // A sample is often followed by its output, and then by more prose about the sample.
  behind_output = if above is some(found) and blocks[found] is :code {
    sample_before(blocks, found)
  } else {
    none
  }

  if hint is :below { return certain(below) }
  if hint is :above or headings_above == 0 {
    ahead = if hint is :maybe_ahead { below_here } else { none }
    if behind_output is none and ahead is none { return certain(above) }
    return unclear([above, behind_output, ahead])
  }

  // The mention comes before any code in its section.
  if below_here is some(found) {
    is_introduction =
      (found == at + 1 and hint is :nothing) or hint is :maybe_ahead or above is none
    return if is_introduction { :block(found) } else { unclear([above, behind_output, found]) }
  }

  // A section with no code, such as "How it works", explains the code just before it.
  is_explanation = headings_above == 1 and behind_output is none and hint is not :maybe_ahead
  if is_explanation { certain(above) } else { unclear([above, behind_output]) }
}

fn samples_in(blocks: [Block]) -> List<Size> {
  var found = List<Size>()
  for at, block in blocks {
    if block is :sample(_) { found.push(at) }
  }

  found
}

// The last sample before this block, in the same section.
fn sample_before(blocks: [Block], at: Size) -> Size? {
  found = try blocks[..at].find_last_where(block => block is :sample(_) | :new_section)
  if blocks[found] is :sample(_) { found } else { none }
}

fn link_labels(page: Str, blocks: [Block]) -> Set<Text> {
  var labels = Set<Text>()
  for block in blocks {
    if block is :paragraph(paragraph) { labels.extend(links.labels_in(page, paragraph)) }
  }

  labels
}

// Every mention in the page, in order, with what it's about.
pub fn find(page: Str, blocks: [Block]) -> List<(Mention, Subject)> {
  // Mentions are only found in prose.
  claim every (mention, _) in result {
    mention.has_its_digits(page.bytes) and any block in blocks {
      block is :paragraph(paragraph) and paragraph.holds(mention.span)
    }
  }

  labels = link_labels(page, blocks)
  var found = List<(Mention, Subject)>()
  for at, block in blocks {
    :paragraph(paragraph) = block else continue
    leads_into_code = blocks.get(at + 1) is some(next) and is_code(next)
    for mention in mentions.find(page, paragraph, labels) {
      hint = hint_for(page, paragraph, mention, leads_into_code)
      found.push((mention, subject_at(blocks, at, hint)))
    }
  }

  found
}
