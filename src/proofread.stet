// Checks a refreshed page against its sources, as the next run will read it. It knows nothing of
// how the edits were planned or written, so a slip in those can't get past it.
import ./pages { Block }
import ./plans { Note }
import ./sources { Lookup }

// The block is still of its kind. A sample is now fresh, or else stands and is reported.
pub spec fn is_right(was: Block, now: Block, lookup: Lookup?, notes: [Note]) -> Bool {
  match was {
    :sample(old_sample) => {
      now is :sample(sample)
        and sample.target == old_sample.target
        and (plans.is_fresh(sample, lookup)
          or (sample.fence?.lines == old_sample.fence?.lines
            and plans.has_problem_at(notes, old_sample.at)))
    }
    :paragraph(_) => now is :paragraph(_)
    :code | :new_section => now == was
  }
}

fn block_passes(was: Block, now: Block, lookup: Lookup?, notes: [Note]) -> Bool {
  claim result == is_right(was, now, lookup, notes)

  if was is :paragraph(_) { return now is :paragraph(_) }
  :sample(old_sample) = was else return now == was
  :sample(sample) = now else return false
  if sample.target != old_sample.target { return false }
  if sample.fence is some(fence)
      and lookup is some(:found(excerpt))
      and fence.code() == excerpt.lines {
    return true
  }

  sample.fence?.lines == old_sample.fence?.lines
    and notes.any(note => note.is_problem and note.at == old_sample.at)
}

// `blocks` are those of the old page.
pub fn passes(text: Str, blocks: [Block], lookups: [Lookup?], notes: [Note]) -> Bool {
  require lookups.size == blocks.size
  claim if result {
    pages.read(text) returns saved
      and saved.size == blocks.size
      and every at, block in blocks { is_right(block, saved[at], lookups[at], notes) }
  }

  saved = pages.read(text) catch _ { return false }
  saved.size == blocks.size
    and every at, block in blocks { block_passes(block, saved[at], lookups[at], notes) }
}
