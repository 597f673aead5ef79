// Decides which code block a mention of lines is about. Blocks are named by their positions.
import ./edits { Span }
import ./mentions { Mention, ends_sentence }
import ./pages { Block }

pub type Subject =
  | block(Size)
  | unclear(List<Size>)  // it may be about any of these, or none

// What a mention's sentence says about where its lines are.
type Hint = above | below | elsewhere | maybe_ahead | nothing

const sample_words: List<Text> = ["sample", "example", "listing", "snippet", "excerpt", "code"]
const punctuation = ascii_set(".,:;!?()*_")

fn plain_words(text: Str) -> List<Text> {
  words = text.words().filter(word => word != ">")
  words.map(word => word.trim_chars(punctuation).lower_ascii())
}

// The words of the mention's sentence that come before it, and those that come after.
fn sentence_around(page: Str, paragraph: Span, mention: Span) -> (Span, Span) {
  var start = mention.start, end = mention.end
  while start > paragraph.start and not ends_sentence(page, start - 1) { start -= 1 }
  while end < paragraph.end and not ends_sentence(page, end) { end += 1 }
  (Span { start, end: mention.start }, Span { start: mention.end, end })
}

fn hint_in(following: [Text]) -> Hint? {
  match following {
    ["above", ..] => :above
    ["below", ..] => :below
    ["of" | "in", "the" | "this", noun, ..] if sample_words.has(noun) => {
      match following[3..] {
        ["above", ..] => :above
        ["below", ..] => :below
        else => none
      }
    }
    ["of" | "in", "the", "following" | "next", noun, ..] if sample_words.has(noun) => :below
    ["of" | "in", "the", "previous" | "above", noun, ..] if sample_words.has(noun) => :above
    ["of", ..] => :elsewhere
    ["in", name, ..] if name.has('.') or name.has('/') => :elsewhere
    else => none
  }
}

fn hint_for(page: Str, paragraph: Span, mention: Mention, leads_into_code: Bool) -> Hint {
  (before, after) = sentence_around(page, paragraph, mention.span)
  following = plain_words(after.of(page))
  if hint_in(following) is some(hint) { return hint }

  introduces_code =
    leads_into_code and after.end == paragraph.end and after.of(page).trim_end().ends_with(":")
  looks_ahead =
    (plain_words(before.of(page)) + following).any(word => word is "below" | "following" | "next")
  if introduces_code or looks_ahead { :maybe_ahead } else { :nothing }
}

fn is_code(block: Block) -> Bool { block is :sample(_) | :code }

fn sections_between(blocks: [Block], first: Size, last: Size) -> Int {
  blocks[first..last].count(block => block is :new_section)
}

fn unclear(candidates: [Size?]) -> Subject { :unclear(candidates.filter_map(found => found)) }

fn certain(candidate: Size?) -> Subject {
  if candidate is some(at) { :block(at) } else { :unclear([]) }
}

// The subject of a mention in the paragraph that's block `at`, going by the page's layout.
fn subject_at(blocks: [Block], at: Size, hint: Hint) -> Subject {
  above = blocks[..at].find_last_where(is_code)
  below = blocks[at..].find_where(is_code).map(distance => Size(at + distance))
  headings_above = above.map(found => sections_between(blocks, found, at))
  below_here = if below is some(found) and sections_between(blocks, at, found) == 0 {
    below
  } else {
    none
  }

  // A sample is often followed by its output, and then by more prose about the sample.
  behind_output = if above is some(found) and blocks[found] is :code {
    sample_before(blocks, found)
  } else {
    none
  }

  if hint is :below { return certain(below) }
  if hint is :elsewhere { return unclear([above, behind_output, below_here]) }
  if hint is :above or headings_above == 0 {
    ahead = if hint is :maybe_ahead { below_here } else { none }
    if behind_output is none and ahead is none { return certain(above) }
    return unclear([above, behind_output, ahead])
  }

  // The mention comes before any code in its section.
  if below_here is some(found) {
    is_introduction = found == at + 1 or hint is :maybe_ahead or above is none
    return if is_introduction { :block(found) } else { unclear([above, behind_output, found]) }
  }

  // A section with no code, such as "How it works", explains the code just before it.
  is_explanation = headings_above == 1 and behind_output is none and hint is :nothing
  if is_explanation { certain(above) } else { unclear([above, behind_output]) }
}

// The last sample before this block, in the same section.
fn sample_before(blocks: [Block], at: Size) -> Size? {
  found = try blocks[..at].find_last_where(block => block is :sample(_) | :new_section)
  if blocks[found] is :sample(_) { found } else { none }
}

// Every mention in the page, in order, with what it's about.
pub fn find(page: Str, blocks: [Block]) -> List<(Mention, Subject)> {
  // Mentions are only found in prose.
  claim every (mention, _) in result {
    mention.has_its_digits(page.bytes) and any block in blocks {
      block is :paragraph(paragraph) and paragraph.holds(mention.span)
    }
  }

  var found = List<(Mention, Subject)>()
  for at, block in blocks {
    :paragraph(paragraph) = block else continue
    leads_into_code = blocks.get(at + 1) is some(next) and is_code(next)
    for mention in mentions.find(page, paragraph) {
      hint = hint_for(page, paragraph, mention, leads_into_code)
      found.push((mention, subject_at(blocks, at, hint)))
    }
  }

  found
}
