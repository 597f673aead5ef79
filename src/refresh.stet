// Works out a refreshed page, and what to tell its author.
import scan
import ./align
import ./alignment { Alignment }
import ./edits { Edit }
import ./highlights { Highlights }
import ./mentions { Mention }
import ./numbering { Numbering }
import ./options
import ./pages { Sample }
import ./sources { Lookup }
import ./subjects { Subject }

pub data Note { at: Size, message: Text, is_problem: Bool = true }

// What to do about one sample or mention.
data Plan {
  edits: List<Edit> = [],
  notes: List<Note> = [],
  numbering: Numbering? = none,  // if a sample's lines may have moved
}

fn left_standing(sample: Sample, reason: Str) -> Plan {
  Plan { notes: [Note { at: sample.at, message: "{sample.target}: not refreshed: {reason}" }] }
}

fn Plan.move_highlights(edit self, list: Highlights, pairs: Alignment) {
  // If a highlighted line has no partner, a problem is reported.
  claim every from in 0..pairs.before.size {
    if highlights.covers(list.ranges, from + 1) and pairs.forward[from] is none {
      @notes.any(note => note.is_problem)
    }
  }

  followed = highlights.follow(list.ranges, pairs)
  if list.rewrite(followed.kept) is some(change) { @edits.push(change) }

  at = list.attribute.start
  for from in followed.lost {
    @notes.push(Note {
      at,
      message: "lost the highlight on line {from + 1}, `{pairs.before[from].text}`",
    })
  }

  if list.ranges.any(range => range.last > pairs.before.size) {
    @notes.push(Note { at, message: "dropped a highlight that was past the sample's last line" })
  }
}

fn plan_sample(page: Str, sample: Sample, lookup: Lookup) -> Plan {
  // A sample whose region can't be had is left standing, and reported.
  claim if lookup is :unavailable(_) {
    result.edits.is_empty()
      and result.numbering is none
      and result.notes.any(note => note.is_problem)
  }

  fence = sample.fence else return left_standing(sample, "no code block follows the comment")
  excerpt = match lookup {
    :found(excerpt) => excerpt
    :unavailable(reason) => return left_standing(sample, reason)
  }

  old_code =
    fence.code() else return left_standing(sample, "a line of code doesn't line up with its fence")
  if old_code == excerpt.lines { return Plan {} }

  lists = highlights.read(page, fence.info) catch e {
    return left_standing(sample, "can't read the highlighted lines `{e.numbers}`")
  }

  var plan = Plan {
    edits: fence.replace_code(excerpt.lines),
    notes: [
      Note { at: sample.at, message: "{sample.target}: the source has changed", is_problem: false },
    ],
  }

  // The highlights and mentions of a block that's still empty were written for the code that's
  // coming.
  if old_code.all(line => line.is_blank()) { return plan }

  pairs = align.align(old_code, excerpt.lines)
  info = fence.info.of(page).trim()
  strays = options.strays(page, fence.info, lists.map(list => list.numbers))
    .filter(stray => pairs.disturbs(stray.number))
  if strays.any(stray => stray.is_highlight) {
    return left_standing(sample, "can't read the highlighted lines `{info}`")
  }

  if not strays.is_empty() {
    message = "lines have moved, so check that no number in `{info}` is a line's"
    plan.notes.push(Note { at: sample.at, message })
  }

  for list in lists { plan.move_highlights(list, pairs) }
  plan.numbering = Numbering { pairs, first_line: options.first_line_in(info) }
  plan
}

// A highlight can be dropped, but a phrase can't. Without this mark, the next run would take a
// stale number to be right, and would keep it on the wrong code from then on.
const flag = "<!-- check line -->"

fn mention_note(page: Str, mention: Mention, reason: Str) -> Note {
  phrase = mention.span.of(page).words().filter(word => word != ">").join(" ")
  Note {
    at: mention.span.start,
    message: "check \"{phrase}\", and then remove its {flag}: {reason}",
  }
}

fn flagged(page: Str, mention: Mention, reason: Str) -> Plan {
  end = mention.span.end
  Plan {
    edits: [Edit { span: edits.Span { start: end, end }, text: flag }],
    notes: [mention_note(page, mention, reason)],
  }
}

// `changed` has the samples whose lines may have moved, by their positions among the blocks.
fn plan_mention(
  page: Str,
  mention: Mention,
  subject: Subject,
  changed: Map<Size, Numbering>,
) -> Plan {
  // Prose about a sample that stands is never touched.
  claim if subject is :block(at) and not changed.has(at) { result.edits.is_empty() }

  // A mention whose lines are lost is always reported.
  claim if subject is :block(at) and changed.get(at) is some(sample) {
    if sample.follow(mention) is none { result.notes.any(note => note.is_problem) }
  }

  if page[mention.span.end..].starts_with(flag) {
    return Plan { notes: [mention_note(page, mention, "an earlier run couldn't follow it")] }
  }

  match subject {
    :block(at) => {
      sample = changed.get(at) else return Plan {}
      changes =
        sample.follow(mention) else return flagged(page, mention, "its code is gone or has changed")
      if mention.is_doubtful and not changes.is_empty() {
        return flagged(page, mention, "it's unclear which of its numbers are lines")
      }

      Plan { edits: changes }
    }
    :unclear(candidates) => {
      is_safe = candidates.all(at => {
        sample = changed.get(at) else return true
        sample.follow(mention) is some([])
      })

      if is_safe { Plan {} } else { flagged(page, mention, "it's unclear which code it's about") }
    }
  }
}

pub data Refreshed {
  old_text: Text,
  text: Text,
  notes: List<Note>,  // in the page's order, at positions in the old text
  edits: List<Edit>,
}

pub fn refresh(page: Str, look_up: fn(Str) -> Lookup) -> Refreshed {
  blocks = pages.read(page) catch unclosed {
    note = Note { at: unclosed.at, message: "page not refreshed: this code block isn't closed" }
    return Refreshed { old_text: page, text: page, notes: [note], edits: [] }
  }

  var changes = List<Edit>(), notes = List<Note>(), changed = Map<Size, Numbering>()
  for at, block in blocks {
    :sample(sample) = block else continue
    plan = plan_sample(page, sample, look_up(sample.target))
    changes.extend(plan.edits)
    notes.extend(plan.notes)
    if plan.numbering is some(moved) { changed[at] = moved }
  }

  for (mention, subject) in subjects.find(page, blocks) {
    plan = plan_mention(page, mention, subject, changed)
    changes.extend(plan.edits)
    notes.extend(plan.notes)
  }

  notes.sort_by(note => note.at)
  changes.sort_by(change => change.span.start)
  Refreshed { old_text: page, text: edits.apply(page, changes), notes, edits: changes }
}

// Each note with its line in the refreshed page, which is what the author will open.
pub fn Refreshed.numbered_notes(self) -> List<(Int, Note)> {
  lines = scan.LineIndex.new(@text)
  var numbered = List<(Int, Note)>(), passed = 0, growth = 0
  for note in @notes {
    while @edits.get(passed) is some(change) and change.span.end <= note.at {
      growth += change.text.size - (change.span.end - change.span.start)
      passed += 1
    }

    numbered.push((lines.line_at(note.at + growth), note))
  }

  numbered
}

// Each note with its line in the old page, for when the new one isn't saved.
pub fn Refreshed.unsaved_notes(self) -> List<(Int, Note)> {
  lines = scan.LineIndex.new(@old_text)
  @notes.map(note => (lines.line_at(note.at), note))
}
