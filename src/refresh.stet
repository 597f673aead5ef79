// Works out a refreshed page, and the lines that its notes belong to.
import scan
import ./edits { Edit }
import ./pages { Block }
import ./plans { Note }
import ./proofread
import ./sources { Lookup }

pub data Refreshed {
  old_text: Text,
  text: Text,
  notes: List<Note>,  // in the page's order, at positions in the old text
  edits: List<Edit>,
}

fn left_whole(page: Str, at: Size, reason: Str) -> Refreshed {
  note = Note { at, message: "page not refreshed: {reason}" }
  Refreshed { old_text: page, text: page, notes: [note], edits: [] }
}

fn refresh_blocks(page: Str, blocks: [Block], lookups: [Lookup?]) -> Refreshed {
  require lookups.size == blocks.size

  // Only samples and mentions change.
  claim result.text == page or result.text == edits.apply(page, result.edits)
  claim every change in result.edits { plans.is_allowed(change, page, blocks, lookups) }

  // A page that changes has all of its plan's notes, and reads back with each excerpt in place.
  claim if result.text != page {
    saved = pages.read(result.text)
    result.notes == plans.plan_page(page, blocks, lookups).notes
      and saved.size == blocks.size
      and every at, block in blocks {
        proofread.is_right(block, saved[at], lookups[at], result.notes)
      }
  }

  // If there's no edit and no problem, every sample was fresh already.
  claim if result.edits.is_empty() and not result.notes.any(note => note.is_problem) {
    every at, block in blocks {
      if block is :sample(sample) and lookups[at] is not none {
        plans.is_fresh(sample, lookups[at])
      }
    }
  }

  plan = plans.plan_page(page, blocks, lookups)
  text = edits.apply(page, plan.edits)
  if not plan.edits.is_empty() and not proofread.passes(text, blocks, lookups, plan.notes) {
    return left_whole(
      page,
      plan.edits[0].span.start,
      "its samples wouldn't read back as they were written",
    )
  }

  Refreshed { old_text: page, text, notes: plan.notes, edits: plan.edits }
}

pub fn refresh(page: Str, look_up: fn(Str) -> Lookup) -> Refreshed {
  blocks = pages.read(page) catch unclosed {
    return left_whole(page, unclosed.at, "this code block isn't closed")
  }

  var lookups = List<Lookup?>()
  for block in blocks {
    lookups.push(if block is :sample(sample) { look_up(sample.target) } else { none })
  }

  refresh_blocks(page, blocks, lookups)
}

// Each note with its line in the refreshed page, which is what the author will open.
pub fn Refreshed.numbered_notes(self) -> List<(Int, Note)> {
  claim result.map(((_, note)) => note) == @notes

  lines = scan.LineIndex.new(@text)
  var numbered = List<(Int, Note)>(), passed = 0, growth = 0
  for note in @notes {
    while @edits.get(passed) is some(change) and change.span.end <= note.at {
      growth += change.text.size - (change.span.end - change.span.start)
      passed += 1
    }

    numbered.push((lines.line_at(note.at + growth), note))
  }

  numbered
}

// Each note with its line in the old page, for when the new one isn't saved.
pub fn Refreshed.unsaved_notes(self) -> List<(Int, Note)> {
  claim result.map(((_, note)) => note) == @notes

  lines = scan.LineIndex.new(@old_text)
  @notes.map(note => (lines.line_at(note.at), note))
}
