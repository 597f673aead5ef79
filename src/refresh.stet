// Works out a refreshed page, and what to tell its author.
import scan
import ./align
import ./alignment { Alignment }
import ./edits { Edit }
import ./highlights { Highlights }
import ./pages { Sample }
import ./sources { Lookup }

pub data Note { at: Size, message: Text, is_problem: Bool = true }

// What to do about one sample.
data Plan { edits: List<Edit> = [], notes: List<Note> = [] }

fn left_standing(sample: Sample, reason: Str) -> Plan {
  Plan { notes: [Note { at: sample.at, message: "{sample.target}: not refreshed: {reason}" }] }
}

fn Plan.move_highlights(edit self, list: Highlights, pairs: Alignment) {
  followed = highlights.follow(list.ranges, pairs)
  if list.rewrite(followed.kept) is some(change) { @edits.push(change) }

  at = list.attribute.start
  for from in followed.lost {
    @notes.push(Note {
      at,
      message: "lost the highlight on line {from + 1}, `{pairs.before[from].text}`",
    })
  }

  if list.ranges.any(range => range.last > pairs.before.size) {
    @notes.push(Note { at, message: "dropped a highlight that was past the sample's last line" })
  }
}

fn plan_sample(page: Str, sample: Sample, lookup: Lookup) -> Plan {
  // A sample whose region can't be had is left standing, and reported.
  claim if lookup is :unavailable(_) {
    result.edits.is_empty() and result.notes.any(note => note.is_problem)
  }

  fence = sample.fence else return left_standing(sample, "no code block follows the comment")
  excerpt = match lookup {
    :found(excerpt) => excerpt
    :unavailable(reason) => return left_standing(sample, reason)
  }

  old_code = fence.code() else return left_standing(sample, unclosed_hint)
  if old_code == excerpt.lines { return Plan {} }

  lists = highlights.read(page, fence.info) catch e {
    return left_standing(sample, "can't read the highlighted lines `{e.numbers}`")
  }

  var plan = Plan {
    edits: fence.replace_code(excerpt.lines),
    notes: [Note { at: sample.at, message: "{sample.target}: changed", is_problem: false }],
  }

  // The highlights of a block that's still empty were written for the code that's coming.
  if old_code.all(line => line.is_blank()) { return plan }

  pairs = align.align(old_code, excerpt.lines)
  for list in lists { plan.move_highlights(list, pairs) }
  plan
}

const unclosed_hint = "the code block seems to have lost its closing fence or its indentation"

pub data Refreshed {
  text: Text,
  notes: List<Note>,  // in the page's order, at positions in the old text
  edits: List<Edit>,
}

pub fn refresh(page: Str, look_up: fn(Str) -> Lookup) -> Refreshed {
  blocks = pages.read(page) catch unclosed {
    note = Note { at: unclosed.at, message: "page not refreshed: this code block isn't closed" }
    return Refreshed { text: page, notes: [note], edits: [] }
  }

  var changes = List<Edit>(), notes = List<Note>()
  for block in blocks {
    :sample(sample) = block else continue
    plan = plan_sample(page, sample, look_up(sample.target))
    changes.extend(plan.edits)
    notes.extend(plan.notes)
  }

  changes.sort_by(change => change.span.start)
  Refreshed { text: edits.apply(page, changes), notes, edits: changes }
}

// Each note with its line in the refreshed page, which is what the author will open.
pub fn Refreshed.numbered_notes(self) -> List<(Int, Note)> {
  lines = scan.LineIndex.new(@text)
  var numbered = List<(Int, Note)>(), passed = 0, growth = 0
  for note in @notes {
    while @edits.get(passed) is some(change) and change.span.end < note.at {
      growth += change.text.size - (change.span.end - change.span.start)
      passed += 1
    }

    numbered.push((lines.line_at(note.at + growth), note))
  }

  numbered
}
