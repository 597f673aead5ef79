// Finds where what looks like a move to another block may be a copy: the line was changed or
// deleted, and the other block has its old text.
import ./alignment { Alignment }
import ./outline { Line }

fn counts_of(lines: [Line]) -> Map<Text, Int> {
  var counts = Map<Text, Int>()
  for line in lines { counts.increment(line.text) }
  counts
}

// An old line and a new one have the same headings as far out as `kept`. That's under `left` in the
// old sample, and under `entered` in the new.
data Parting { kept: Text, left: Size, entered: Size? }

// There's none if they share no heading, or if the new line only has more of them.
fn parting_of(before: [Line], after: [Line], from: Size, to: Size) -> Parting? {
  var left = try before[from].parent, parting: Parting? = none
  for at in outline.headings_around(after, to) {
    if after[at].text != before[left].text { continue }
    left = try before[left].parent
    parting = Parting { kept: after[at].text, left, entered: after[at].parent }
  }

  parting
}

// Many functions may have a block such as `if not id:`, so it doesn't lead from one to another.
// `matches` has the new position of each old line that occurs once in each sample.
pub fn drop_copied_blocks(edit matches: [Size?], before: [Line], after: [Line]) {
  partings = List.filled_by(before.size, from => parting_of(before, after, from, try matches[from]))
  if partings.all(parting => parting is none) { return }

  (old_counts, new_counts) = (counts_of(before), counts_of(after))
  var parents = Set<(Size?, Size?)>()
  for from, found in matches {
    if found is some(to) { parents.add((before[from].parent, after[to].parent)) }
  }

  for from, parting in partings {
    Parting { kept, left, entered } = parting else continue
    was = old_counts.get(kept) else panic("both samples have the heading")
    now = new_counts.get(kept) else panic("both samples have the heading")
    is_still_there = new_counts.has(before[left].text)
    is_renamed = not is_still_there and parents.has((left, entered))
    are_both_old = is_still_there and entered is some(at) and old_counts.has(after[at].text)
    if (now > was and not is_renamed) or (was > 1 and are_both_old) { matches[from] = none }
  }
}

fn headings_by_subject(lines: [Line]) -> Map<Text, List<Size>> {
  var headings = Map<Text, List<Size>>()
  for at in Set.of(lines.filter_map(line => line.parent)) {
    subject = outline.subject_of(lines[at].text) else continue
    headings.get_or_insert(subject, []).push(at)
  }

  headings
}

// Where each old line is now. A jump may have kept an edited heading from its partner, so that's
// also known by how it starts, as in `def find_user`.
fn successors_in(pairs: Alignment) -> List<Size?> {
  var successors = copy pairs.forward
  new_headings = headings_by_subject(pairs.after)
  for subject, positions in headings_by_subject(pairs.before) {
    if positions is [from]
        and new_headings.get(subject) is some([to])
        and pairs.backward[to] is none {
      successors[from] = to
    }
  }

  successors
}

// The headings of two blocks of the new sample.
data Crossing { left: Size, entered: Size }

// There's none for a line that's only wrapped in a block, or only taken out of one.
fn crossing_of(pairs: Alignment, successors: [Size?], from: Size, to: Size) -> Crossing? {
  now = outline.headings_around(pairs.after, to)
  was = outline.headings_around(pairs.before, from).filter_map(at => successors[at])
  Crossing {
    left: try was.last_where(at => not now.has(at)),
    entered: try now.last_where(at => not was.has(at)),
  }
}

// A blank line is in the same blocks as the next line of code. Any other line stands for itself.
fn next_code(lines: [Line]) -> List<Size> {
  var positions = List.filled_by(lines.size, at => Size(at))
  for at in reverse 1..lines.size {
    if lines[at - 1].text.is_empty() { positions[at - 1] = positions[at] }
  }

  positions
}

// The lines with words that have no partner, by the heading of each block around them.
fn new_lines_in(pairs: Alignment) -> Map<Size, List<Size>> {
  var new_lines = Map<Size, List<Size>>()
  for at, line in pairs.after {
    if pairs.backward[at] is not none or not line.has_words() { continue }
    for heading in outline.headings_around(pairs.after, at) {
      new_lines.get_or_insert(heading, []).push(at)
    }
  }

  new_lines
}

// The old lines that have gone from a block that's still there into another, unless that's plainly
// a move: neither block has a new line, or the other is a new function that the first now calls.
pub fn find(pairs: Alignment) -> List<Size> {
  var crossings = Map<Crossing, List<Size>>(), jumped = List<Size>()
  successors = successors_in(pairs)
  (old_code, new_code) = (next_code(pairs.before), next_code(pairs.after))
  for from, found in pairs.forward {
    to = found else continue
    if successors[from] != to { jumped.push(from) }
    crossing = crossing_of(pairs, successors, old_code[from], new_code[to]) else continue
    crossings.get_or_insert(crossing, []).push(from)
  }

  if crossings.is_empty() { return jumped }
  new_lines = new_lines_in(pairs)
  old_words = Set.of(pairs.before.flat_map(line => line.words))
  for crossing, lines in crossings {
    is_move = if new_lines.get(crossing.left) is some(in_their_place) {
      outline.name_of(pairs.after[crossing.entered]) is some(name)
        and not old_words.has(name)
        and in_their_place.any(at => pairs.after[at].words.has(name))
    } else {
      not new_lines.has(crossing.entered)
    }

    if not is_move { jumped.extend(lines) }
  }

  jumped
}
