// Works out a refreshed page, and the lines that its notes belong to.
import scan
import ./edits { Edit }
import ./pages
import ./plans { Note }
import ./sources { Lookup }

pub data Refreshed {
  old_text: Text,
  text: Text,
  notes: List<Note>,  // in the page's order, at positions in the old text
  edits: List<Edit>,
}

pub fn refresh(page: Str, look_up: fn(Str) -> Lookup) -> Refreshed {
  blocks = pages.read(page) catch unclosed {
    note = Note { at: unclosed.at, message: "page not refreshed: this code block isn't closed" }
    return Refreshed { old_text: page, text: page, notes: [note], edits: [] }
  }

  var lookups = List<Lookup?>()
  for block in blocks {
    lookups.push(if block is :sample(sample) { look_up(sample.target) } else { none })
  }

  plan = plans.plan_page(page, blocks, lookups)
  Refreshed {
    old_text: page,
    text: edits.apply(page, plan.edits),
    notes: plan.notes,
    edits: plan.edits,
  }
}

// Each note with its line in the refreshed page, which is what the author will open.
pub fn Refreshed.numbered_notes(self) -> List<(Int, Note)> {
  claim result.map(((_, note)) => note) == @notes

  lines = scan.LineIndex.new(@text)
  var numbered = List<(Int, Note)>(), passed = 0, growth = 0
  for note in @notes {
    while @edits.get(passed) is some(change) and change.span.end <= note.at {
      growth += change.text.size - (change.span.end - change.span.start)
      passed += 1
    }

    numbered.push((lines.line_at(note.at + growth), note))
  }

  numbered
}

// Each note with its line in the old page, for when the new one isn't saved.
pub fn Refreshed.unsaved_notes(self) -> List<(Int, Note)> {
  claim result.map(((_, note)) => note) == @notes

  lines = scan.LineIndex.new(@old_text)
  @notes.map(note => (lines.line_at(note.at), note))
}
