// Works out a refreshed page, and what to tell its author.
import scan
import ./edits { Edit }
import ./pages { Sample }
import ./sources { Lookup }

pub data Note { at: Size, message: Text, is_problem: Bool = true }

// What to do about one sample.
data Plan { edits: List<Edit> = [], notes: List<Note> = [] }

fn left_standing(sample: Sample, reason: Str) -> Plan {
  Plan { notes: [Note { at: sample.at, message: "{sample.target}: not refreshed: {reason}" }] }
}

fn plan_sample(sample: Sample, lookup: Lookup) -> Plan {
  // A sample whose region can't be had is left standing, and reported.
  claim if lookup is :unavailable(_) {
    result.edits.is_empty() and result.notes.any(note => note.is_problem)
  }

  fence = sample.fence else return left_standing(sample, "no code block follows the comment")
  excerpt = match lookup {
    :found(excerpt) => excerpt
    :unavailable(reason) => return left_standing(sample, reason)
  }

  old_code = fence.code() else return left_standing(sample, unclosed_hint)
  if old_code == excerpt.lines { return Plan {} }

  Plan {
    edits: fence.replace_code(excerpt.lines),
    notes: [Note { at: sample.at, message: "{sample.target}: changed", is_problem: false }],
  }
}

const unclosed_hint = "the code block seems to have lost its closing fence or its indentation"

pub data Refreshed {
  text: Text,
  notes: List<Note>,  // in the page's order, at positions in the old text
  edits: List<Edit>,
}

pub fn refresh(page: Str, look_up: fn(Str) -> Lookup) -> Refreshed {
  blocks = pages.read(page) catch unclosed {
    note = Note { at: unclosed.at, message: "page not refreshed: this code block isn't closed" }
    return Refreshed { text: page, notes: [note], edits: [] }
  }

  var changes = List<Edit>(), notes = List<Note>()
  for block in blocks {
    :sample(sample) = block else continue
    plan = plan_sample(sample, look_up(sample.target))
    changes.extend(plan.edits)
    notes.extend(plan.notes)
  }

  Refreshed { text: edits.apply(page, changes), notes, edits: changes }
}

// Each note with its line in the refreshed page, which is what the author will open.
pub fn Refreshed.numbered_notes(self) -> List<(Int, Note)> {
  lines = scan.LineIndex.new(@text)
  var numbered = List<(Int, Note)>(), passed = 0, growth = 0
  for note in @notes {
    while @edits.get(passed) is some(change) and change.span.end < note.at {
      growth += change.text.size - (change.span.end - change.span.start)
      passed += 1
    }

    numbered.push((lines.line_at(note.at + growth), note))
  }

  numbered
}
