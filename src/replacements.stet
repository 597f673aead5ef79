// Decides whether a sample's code can be replaced by its excerpt. Every reason for a sample to
// stand is found here, before anything is planned for it.
import ./alignment { Alignment }
import ./edits { Span }
import ./fences { Fence }
import ./highlights { Highlights }
import ./options
import ./out_of_sight
import ./pages { Sample }
import ./sources { Lookup }

// Why the sample has to stand, for the user.
pub data Obstacle { reason: Text }

pub data Replacement {
  fence: read Fence,
  code: [Text],
  moves: Moves?,  // none for an empty block, whose numbers were written for the code that's coming
}

// Where the old lines go, and the numbers that depend on that.
pub data Moves {
  pairs: Alignment,
  lists: List<Highlights>,
  doubtful_row: Span?,  // options with a number that may be a moved line's
}

// There's none if the sample is up to date. Fails if it has to stand.
pub fn prepare(page: Str, sample: Sample, lookup: Lookup) -> Replacement? {
  if sample.is_garbled {
    fail Obstacle { reason: "write <!-- sample: FILE#REGION --> on a line of its own" }
  }

  fence = sample.fence else fail Obstacle { reason: "no code block follows the comment" }
  excerpt = match lookup {
    :found(excerpt) => excerpt
    :unavailable(reason) => fail Obstacle { reason }
  }

  old_code = fence.code()
    else fail Obstacle { reason: "a line of code doesn't line up with its fence" }
  if old_code == excerpt.lines { return none }
  check_new_code(old_code, excerpt.lines)
  lists = highlights.read(page, fence.info) catch e { fail unreadable(e.numbers) }
  if old_code.all(line => line.is_blank()) {
    return Replacement { fence, code: excerpt.lines, moves: none }
  }

  pairs = out_of_sight.align_with(old_code, excerpt)
  doubtful_row = judge_strays(page, fence.info, sample.attributes, lists, pairs)
  Replacement { fence, code: excerpt.lines, moves: Moves { pairs, lists, doubtful_row } }
}

fn check_new_code(old_code: [Text], new_code: [Text]) {
  // Markdown would end the line there.
  if new_code.any(line => line.has('\r')) {
    fail Obstacle { reason: "a line of the region has a carriage return in it" }
  }

  if highlights.inline_count(old_code) > highlights.inline_count(new_code) {
    fail Obstacle { reason: "its code has highlights that the source doesn't" }
  }
}

// Judges the numbers that can't be rewritten, if their lines would move. Fails if one is plainly a
// highlight, and otherwise returns the row of the first.
fn judge_strays(
  page: Str,
  info: Span,
  attributes: Span?,
  lists: [Highlights],
  pairs: Alignment,
) -> Span? {
  var strays = options.strays(page, info, lists.map(list => list.numbers))
  if attributes is some(row) { strays.append(options.strays(page, row, [])) }
  strays.retain(stray => pairs.disturbs(stray.number))
  if strays.first_where(stray => stray.is_highlight) is some(stray) {
    fail unreadable(stray.row.of(page).trim())
  }

  strays.first()?.row
}

fn unreadable(numbers: Str) -> Obstacle {
  Obstacle { reason: "can't read the highlighted lines `{numbers}`" }
}
