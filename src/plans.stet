// Plans the edits to a page's samples and mentions, and what to tell its author.
import ./align
import ./alignment { Alignment }
import ./edits { Edit }
import ./highlights { Highlights }
import ./mentions { Mention }
import ./numbering { Numbering }
import ./options
import ./pages { Block, Sample }
import ./sources { Lookup }
import ./subjects { Subject }

pub data Note { at: Size, message: Text, is_problem: Bool = true }

// What to do about a sample, a mention or a whole page.
pub data Plan {
  edits: List<Edit> = [],
  notes: List<Note> = [],
  numbering: Numbering? = none,  // if a sample's lines may have moved
}

fn left_standing(sample: Sample, reason: Str) -> Plan {
  Plan { notes: [Note { at: sample.at, message: "{sample.target}: not refreshed: {reason}" }] }
}

fn Plan.move_highlights(edit self, list: Highlights, pairs: Alignment) {
  // If a highlighted line has no partner, a problem is reported.
  claim every from in 0..pairs.before.size {
    if highlights.covers(list.ranges, from + 1) and pairs.forward[from] is none {
      @notes.any(note => note.is_problem)
    }
  }

  followed = highlights.follow(list.ranges, pairs)
  if list.rewrite(followed.kept) is some(change) { @edits.push(change) }

  at = list.attribute.start
  for from in followed.lost {
    @notes.push(Note {
      at,
      message: "lost the highlight on line {from + 1}, `{pairs.before[from].text}`",
    })
  }

  if list.ranges.any(range => range.last > pairs.before.size) {
    @notes.push(Note { at, message: "dropped a highlight that was past the sample's last line" })
  }
}

fn plan_sample(page: Str, sample: Sample, lookup: Lookup) -> Plan {
  // A sample whose region can't be had is left standing, and reported.
  claim if lookup is :unavailable(_) {
    result.edits.is_empty()
      and result.numbering is none
      and result.notes.any(note => note.is_problem)
  }

  fence = sample.fence else return left_standing(sample, "no code block follows the comment")
  excerpt = match lookup {
    :found(excerpt) => excerpt
    :unavailable(reason) => return left_standing(sample, reason)
  }

  old_code =
    fence.code() else return left_standing(sample, "a line of code doesn't line up with its fence")
  if old_code == excerpt.lines { return Plan {} }

  lists = highlights.read(page, fence.info) catch e {
    return left_standing(sample, "can't read the highlighted lines `{e.numbers}`")
  }

  var plan = Plan {
    edits: fence.replace_code(excerpt.lines),
    notes: [
      Note { at: sample.at, message: "{sample.target}: the source has changed", is_problem: false },
    ],
  }

  // The highlights and mentions of a block that's still empty were written for the code that's
  // coming.
  if old_code.all(line => line.is_blank()) { return plan }

  pairs = align.align(old_code, excerpt.lines)
  info = fence.info.of(page).trim()
  strays = options.strays(page, fence.info, lists.map(list => list.numbers))
    .filter(stray => pairs.disturbs(stray.number))
  if strays.any(stray => stray.is_highlight) {
    return left_standing(sample, "can't read the highlighted lines `{info}`")
  }

  if not strays.is_empty() {
    message = "lines have moved, so check that no number in `{info}` is a line's"
    plan.notes.push(Note { at: sample.at, message })
  }

  for list in lists { plan.move_highlights(list, pairs) }
  plan.numbering = Numbering { pairs, first_line: options.first_line_in(info) }
  plan
}

// A highlight can be dropped, but a phrase can't. Without this mark, the next run would take a
// stale number to be right, and would keep it on the wrong code from then on.
const flag = "<!-- check line -->"

fn mention_note(page: Str, mention: Mention, reason: Str) -> Note {
  phrase = mention.span.of(page).words().filter(word => word != ">").join(" ")
  Note {
    at: mention.span.start,
    message: "check \"{phrase}\", and then remove its {flag}: {reason}",
  }
}

fn flagged(page: Str, mention: Mention, reason: Str) -> Plan {
  end = mention.span.end
  Plan {
    edits: [Edit { span: edits.Span { start: end, end }, text: flag }],
    notes: [mention_note(page, mention, reason)],
  }
}

// `changed` has an item for each block, which is none unless it's a sample whose lines may have
// moved.
fn plan_mention(page: Str, mention: Mention, subject: Subject, changed: [Numbering?]) -> Plan {
  // Prose about a sample that stands is never touched.
  claim if subject is :block(at) and changed.get(at) is some(none) { result.edits.is_empty() }

  // A mention whose lines are lost is always reported.
  claim if subject is :block(at) and changed.get(at) is some(some(sample)) {
    if sample.follow(mention) is none { result.notes.any(note => note.is_problem) }
  }

  if page[mention.span.end..].starts_with(flag) {
    return Plan { notes: [mention_note(page, mention, "an earlier run couldn't follow it")] }
  }

  match subject {
    :block(at) => {
      sample = changed[at] else return Plan {}
      changes =
        sample.follow(mention) else return flagged(page, mention, "its code is gone or has changed")
      if mention.is_doubtful and not changes.is_empty() {
        return flagged(page, mention, "it's unclear which of its numbers are lines")
      }

      Plan { edits: changes }
    }
    :unclear(candidates) => {
      is_safe = candidates.all(at => {
        sample = changed[at] else return true
        sample.follow(mention) is some([])
      })

      if is_safe { Plan {} } else { flagged(page, mention, "it's unclear which code it's about") }
    }
  }
}

fn plan_block(page: Str, block: Block, lookup: Lookup?) -> Plan {
  if block is :sample(sample) and lookup is some(found) {
    plan_sample(page, sample, found)
  } else {
    Plan {}
  }
}

// `lookups` has an item for each block, with what its source holds if it's a sample.
// The edits and the notes are in the page's order.
pub fn plan_page(page: Str, blocks: [Block], lookups: [Lookup?]) -> Plan {
  require lookups.size == blocks.size

  var changes = List<Edit>(), notes = List<Note>(), changed = List<Numbering?>()
  for at, block in blocks {
    plan = plan_block(page, block, lookups[at])
    changes.extend(plan.edits)
    notes.extend(plan.notes)
    changed.push(plan.numbering)
  }

  for (mention, subject) in subjects.find(page, blocks) {
    plan = plan_mention(page, mention, subject, changed)
    changes.extend(plan.edits)
    notes.extend(plan.notes)
  }

  notes.sort_by(note => note.at)
  changes.sort_by(change => change.span.start)
  Plan { edits: changes, notes }
}
