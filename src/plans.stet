// Plans the edits to a page's samples and mentions, and what to tell its author.
import ./alignment { Alignment }
import ./edits { Edit }
import ./highlights { Highlights }
import ./mentions { Mention }
import ./numbering { Numbering }
import ./options
import ./out_of_sight
import ./pages { Block, Sample }
import ./replacements { Moves, Replacement }
import ./rows
import ./sources { Lookup }
import ./subjects { Subject }

pub data Note { at: Size, message: Text, is_problem: Bool = true }

// What to do about a sample, a mention or a whole page.
pub data Plan {
  edits: List<Edit> = [],
  notes: List<Note> = [],
  numbering: Numbering? = none,  // if a sample's lines may have moved
}

pub spec fn has_problem_at(notes: [Note], at: Int) -> Bool {
  any note in notes { note.is_problem and note.at == at }
}

fn left_standing(sample: Sample, reason: Str) -> Plan {
  Plan { notes: [Note { at: sample.at, message: "{sample.target}: not refreshed: {reason}" }] }
}

fn lost_highlight(pairs: Alignment, from: Size) -> Text {
  claim result.starts_with("lost the highlight on line {from + 1},")

  "lost the highlight on line {from + 1}, `{pairs.before[from].text}`"
}

// Each highlighted line that has no partner has a problem of its own, which gives its number.
spec fn reports_losses(notes: [Note], list: Highlights, pairs: Alignment) -> Bool {
  (every from in 0..pairs.before.size {
    if highlights.covers(list.ranges, from + 1) and pairs.forward[from] is none {
      any note in notes {
        note.is_problem
          and note.at == list.attribute.start
          and note.message == lost_highlight(pairs, from)
      }
    }
  })
    and every range in list.ranges {
      if range.last > pairs.before.size {
        any note in notes {
          note.is_problem and note.at == list.attribute.start and note.message == past_the_end
        }
      }
    }
}

const past_the_end = "dropped a highlight that was past the sample's last line"

// If the list doesn't have just its lines' partners already, the edit that rewrites it is planned.
spec fn rewrites(changes: [Edit], list: Highlights, pairs: Alignment) -> Bool {
  if list.rewrite(highlights.follow(list.ranges, pairs).kept) is some(change) {
    changes.has(change)
  }
}

fn Plan.move_highlights(edit self, list: Highlights, pairs: Alignment) {
  claim rewrites(@edits, list, pairs)
  claim every change in old @edits { @edits.has(change) }
  claim reports_losses(@notes, list, pairs)
  claim every note in old @notes { @notes.has(note) }
  claim every change in @edits { (old @edits).has(change) or list.allows(change) }

  followed = highlights.follow(list.ranges, pairs)
  if list.rewrite(followed.kept) is some(change) { @edits.push(change) }

  at = list.attribute.start
  for from in followed.lost {
    @notes.push(Note { at, message: lost_highlight(pairs, from) })
  }

  if list.ranges.any(range => range.last > pairs.before.size) {
    @notes.push(Note { at, message: past_the_end })
  }
}

fn Plan.move_lists(edit self, lists: [Highlights], pairs: Alignment) {
  claim every list in lists {
    rewrites(@edits, list, pairs) and reports_losses(@notes, list, pairs)
  }

  claim every change in old @edits { @edits.has(change) }
  claim every change in @edits {
    (old @edits).has(change) or any list in lists { list.allows(change) }
  }

  for at, list in lists {
    // This keeps the search for the proof short.
    invariant every done in lists[..at] {
      rewrites(@edits, done, pairs) and reports_losses(@notes, done, pairs)
    }

    @move_highlights(list, pairs)
  }
}

fn stray_note(sample: Sample, row: Str) -> Note {
  message = "lines have moved, so check that no number in `{row.trim()}` is a line's"
  Note { at: sample.at, message }
}

// The sample has just the lines of its excerpt.
pub spec fn is_fresh(sample: Sample, lookup: Lookup?) -> Bool {
  sample.fence is some(fence) and lookup is some(:found(excerpt)) and fence.code() == excerpt.lines
}

// The edit is to the sample's code, its fences or one of its lists of highlights.
spec fn keeps_to_sample(change: Edit, page: Str, sample: Sample) -> Bool {
  sample.fence is some(fence)
    and (fence.allows(change)
      or any list: Highlights { list.lies_in(page, fence.info) and list.allows(change) })
}

fn plan_sample(page: Str, sample: Sample, lookup: Lookup) -> Plan {
  claim every change in result.edits { keeps_to_sample(change, page, sample) }

  // A stale sample is never passed over in silence.
  claim if result.edits.is_empty() {
    is_fresh(sample, lookup) or has_problem_at(result.notes, sample.at)
  }

  // A sample whose region can't be had is left standing, and reported.
  claim if lookup is :unavailable(_) {
    result.edits.is_empty() and result.numbering is none and has_problem_at(result.notes, sample.at)
  }

  // If code is replaced, its lines are aligned, and every list is moved and its losses reported.
  claim if not result.edits.is_empty() {
    sample.fence is some(fence)
      and lookup is :found(excerpt)
      and fence.code() is some(old_code)
      and if not old_code.all(line => line.is_blank()) {
        result.numbering is some(moved)
          and moved.pairs == out_of_sight.align_with(old_code, excerpt)
          and every list in highlights.read(page, fence.info) {
            rewrites(result.edits, list, moved.pairs)
              and reports_losses(result.notes, list, moved.pairs)
          }
      }
  }

  // Code is never replaced by code that has fewer highlights written in it.
  claim if not result.edits.is_empty() {
    sample.fence?.code() is some(old_code)
      and lookup is :found(excerpt)
      and highlights.inline_count(old_code) <= highlights.inline_count(excerpt.lines)
  }

  prepared = replacements.prepare(page, sample, lookup) catch obstacle {
    return left_standing(sample, obstacle.reason)
  }

  Replacement { fence, code, moves } = take prepared else return Plan {}
  message = "{sample.target}: the source has changed"
  var plan = Plan {
    edits: fence.replace_code(code),
    notes: [Note { at: sample.at, message, is_problem: false }],
  }

  Moves { pairs, lists, doubtful_row } = take moves else return plan
  if doubtful_row is some(row) { plan.notes.push(stray_note(sample, row.of(page))) }
  plan.move_lists(lists, pairs)
  plan.numbering = Numbering { pairs, first_line: options.first_line_in(fence.info.of(page)) }
  plan
}

// A highlight can be dropped, but a phrase can't. Without this mark, the next run would take a
// stale number to be right, and would keep it on the wrong code from then on.
const flag = "<!-- check line -->"

// An editor may have wrapped or respaced the flag since it was written.
fn is_flagged(page: Str, mention: Mention) -> Bool {
  var at = mention.span.end
  for word in flag.words() {
    at = mentions.skip_gap(page, at)
    if not page.bytes[at..].starts_with(word) { return false }
    at += word.size
  }

  true
}

fn mention_note(page: Str, mention: Mention, reason: Str) -> Note {
  phrase = rows.words_of(mention.span.of(page)).join(" ")
  Note {
    at: mention.span.start,
    message: "check \"{phrase}\", and then remove its {flag}: {reason}",
  }
}

fn flagged(page: Str, mention: Mention, reason: Str) -> Plan {
  end = mention.span.end
  Plan {
    edits: [Edit { span: edits.Span { start: end, end }, text: flag }],
    notes: [mention_note(page, mention, reason)],
  }
}

// The edit is to one of the mention's numbers, or adds the flag just after it.
spec fn keeps_to_mention(change: Edit, mention: Mention) -> Bool {
  numbering.renumbers(change, mention)
    or (change.text == flag and change.span.start == mention.span.end == change.span.end)
}

// The plan has every edit that following the mention takes, or else reports the mention.
spec fn Plan.looks_after(self, mention: Mention, sample: Numbering) -> Bool {
  has_problem_at(@notes, mention.span.start)
    or (sample.follow(mention) is some(changes) and changes.all(change => @edits.has(change)))
}

// `samples` has a plan for each of the page's blocks.
fn plan_mention(page: Str, mention: Mention, subject: Subject, samples: [Plan]) -> Plan {
  claim every change in result.edits { keeps_to_mention(change, mention) }

  // Prose about a sample that stands is never touched.
  claim if subject is :block(at) and at < samples.size and samples[at].numbering is none {
    result.edits.is_empty()
  }

  // A mention is either followed or reported, so one whose lines are lost is always reported.
  claim if subject is :block(at) and at < samples.size and samples[at].numbering is some(sample) {
    result.looks_after(mention, sample)
  }

  // So is one that may be about a sample in which it would have to change.
  claim if subject is :unclear(candidates) {
    every at in candidates {
      if at < samples.size
          and samples[at].numbering is some(sample)
          and sample.follow(mention) is not some([]) {
        has_problem_at(result.notes, mention.span.start)
      }
    }
  }

  if is_flagged(page, mention) {
    return Plan { notes: [mention_note(page, mention, "an earlier run couldn't follow it")] }
  }

  match subject {
    :block(at) => {
      sample = samples[at].numbering else return Plan {}
      changes =
        sample.follow(mention) else return flagged(page, mention, "its code is gone or has changed")
      if mention.is_doubtful and not changes.is_empty() {
        return flagged(page, mention, "it's unclear which of its numbers are lines")
      }

      Plan { edits: changes }
    }
    :unclear(candidates) => {
      is_safe = candidates.all(at => {
        sample = samples[at].numbering else return true
        sample.follow(mention) is some([])
      })

      if is_safe { Plan {} } else { flagged(page, mention, "it's unclear which code it's about") }
    }
  }
}

fn plan_block(page: Str, block: Block, lookup: Lookup?) -> Plan {
  if block is :sample(sample) and lookup is some(found) {
    plan_sample(page, sample, found)
  } else {
    Plan {}
  }
}

spec fn is_unavailable(lookups: [Lookup?], at: Int) -> Bool {
  lookups.get(at) is some(some(:unavailable(_)))
}

// The edit keeps to a sample or to a mention. If that's a sample whose region can't be had, or a
// mention that's about one, no edit is allowed.
pub spec fn is_allowed(change: Edit, page: Str, blocks: [Block], lookups: [Lookup?]) -> Bool {
  (any at, block in blocks {
    block is :sample(sample)
      and not is_unavailable(lookups, at)
      and keeps_to_sample(change, page, sample)
  })
    or any (mention, subject) in subjects.find(page, blocks) {
      keeps_to_mention(change, mention)
        and not (subject is :block(at) and is_unavailable(lookups, at))
    }
}

spec fn Plan.includes(self, part: Plan) -> Bool {
  part.edits.all(change => @edits.has(change)) and part.notes.all(note => @notes.has(note))
}

// `lookups` has an item for each block, with what its source holds if it's a sample.
pub fn plan_page(page: Str, blocks: [Block], lookups: [Lookup?]) -> Plan {
  require lookups.size == blocks.size

  claim every change in result.edits { is_allowed(change, page, blocks, lookups) }

  // No sample's edit or note is left out.
  claim every at, block in blocks { result.includes(plan_block(page, block, lookups[at])) }

  // Each mention is followed in its sample, or else is reported.
  claim every (mention, subject) in subjects.find(page, blocks) {
    if subject is :block(at)
        and at < blocks.size
        and plan_block(page, blocks[at], lookups[at]).numbering is some(sample) {
      result.looks_after(mention, sample)
    }
  }

  samples = List.filled_by(blocks.size, at => plan_block(page, blocks[at], lookups[at]))
  prose = subjects.find(page, blocks)
    .map(((mention, subject)) => plan_mention(page, mention, subject, samples))
  merged(samples, prose)
}

// One plan with all the edits and notes, in the page's order.
fn merged(samples: [Plan], prose: [Plan]) -> Plan {
  claim every plan in samples { result.includes(plan) }
  claim every plan in prose { result.includes(plan) }
  claim every change in result.edits {
    (any plan in samples { plan.edits.has(change) }) or any plan in prose { plan.edits.has(change) }
  }

  var changes = samples.flat_map(plan => plan.edits) + prose.flat_map(plan => plan.edits)
  var notes = samples.flat_map(plan => plan.notes) + prose.flat_map(plan => plan.notes)
  changes.sort_by(change => change.span.start)
  notes.sort_by(note => note.at)
  Plan { edits: changes, notes }
}
