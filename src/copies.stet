// Tells a line that has moved to another block from one that may only have been copied there: the
// line itself was changed or deleted, and the other block has its old text. If there's no telling,
// the line is lost.
//
// align.stet asks twice. `drop_from` weeds out the matches that its search starts from, and
// `find_jumps` judges the pairs that it ends with, when it's known which lines are new.
import ./alignment { Alignment }
import ./outline { SampleLine, heading_of }

// `matches` has the new position of each old line that occurs once in each sample.
pub fn drop_from(edit matches: [Size?], before: [SampleLine], after: [SampleLine]) {
  drop_copied_blocks(edit matches, before, after)
  drop_copied_lines(edit matches, before, after)
}

// A line under a new heading may be a copy if its old heading has what may be an edit of it.
fn drop_copied_lines(edit matches: [Size?], before: [SampleLine], after: [SampleLine]) {
  var is_matched = List.filled(after.size, false)
  for found in matches {
    if found is some(to) { is_matched[to] = true }
  }

  var unmatched = Map<Str, List<Size>>()  // by their headings
  for at in 0..after.size {
    if not is_matched[at] { unmatched.get_or_insert(heading_of(after, at), []).push(at) }
  }

  for from in 0..before.size {
    to = matches[from] else continue
    heading = heading_of(before, from)
    if heading == heading_of(after, to) { continue }
    stayed = unmatched.get(heading) else continue
    if stayed.any(at => outline.is_light_edit(before[from], after[at])) { matches[from] = none }
  }
}

fn counts_of(lines: [SampleLine]) -> Map<Text, Int> {
  var counts = Map<Text, Int>()
  for line in lines { counts.increment(line.text) }
  counts
}

// An old line and a new one have the same headings as far out as `shared`. Beyond that they part:
// it's under `old_parent` in the old sample, and under `new_parent` in the new.
data Parting { shared: Text, old_parent: Size, new_parent: Size? }

// There's none if they share no heading, or if the new line only has more of them.
fn parting_of(before: [SampleLine], after: [SampleLine], from: Size, to: Size) -> Parting? {
  var old_parent = try before[from].parent, parting: Parting? = none
  for at in outline.headings_around(after, to) {
    if after[at].text != before[old_parent].text { continue }
    old_parent = try before[old_parent].parent
    parting = Parting { shared: after[at].text, old_parent, new_parent: after[at].parent }
  }

  parting
}

// Many functions may have a block such as `if not id:`, so it doesn't lead from one to another.
fn drop_copied_blocks(edit matches: [Size?], before: [SampleLine], after: [SampleLine]) {
  partings = List.filled_by(before.size, from => parting_of(before, after, from, try matches[from]))
  if partings.all(parting => parting is none) { return }

  (old_counts, new_counts) = (counts_of(before), counts_of(after))
  var parents = Set<(Size?, Size?)>()
  for from, found in matches {
    if found is some(to) { parents.add((before[from].parent, after[to].parent)) }
  }

  for from, parting in partings {
    Parting { shared, old_parent, new_parent } = parting else continue
    old_count = old_counts.get(shared) else panic("both samples have the heading")
    new_count = new_counts.get(shared) else panic("both samples have the heading")
    is_still_there = new_counts.has(before[old_parent].text)

    // If the heading has gained a twin, this block may be the new one. It isn't if its function has
    // only been renamed, which shows in another of that function's lines coming along.
    is_renamed = not is_still_there and parents.has((old_parent, new_parent))
    may_be_new_block = new_count > old_count and not is_renamed

    // If it had a twin already, and both functions are in both samples, each may have kept its own
    // block. The other's has then only come to have this line's text.
    are_both_old = is_still_there and new_parent is some(at) and old_counts.has(after[at].text)
    may_be_other_block = old_count > 1 and are_both_old
    if may_be_new_block or may_be_other_block { matches[from] = none }
  }
}

fn headings_by_subject(lines: [SampleLine]) -> Map<Text, List<Size>> {
  var headings = Map<Text, List<Size>>()
  for at in Set.of(lines.filter_map(line => line.parent)) {
    subject = outline.subject_of(lines[at].text) else continue
    headings.get_or_insert(subject, []).push(at)
  }

  headings
}

// Where each old line is now. A jump may have kept an edited heading from its partner, so that's
// also known by how it starts, as in `def find_user`.
fn successors_in(pairs: Alignment) -> List<Size?> {
  var successors = copy pairs.forward
  new_headings = headings_by_subject(pairs.after)
  for subject, positions in headings_by_subject(pairs.before) {
    if positions is [from]
        and new_headings.get(subject) is some([to])
        and pairs.backward[to] is none {
      successors[from] = to
    }
  }

  successors
}

// The block that a line has left and the one that it has entered. Both are in the new sample, and
// are given by the positions of their headings there.
data Crossing { left: Size, entered: Size }

// There's none for a line that's only wrapped in a block, or only taken out of one.
fn crossing_of(pairs: Alignment, successors: [Size?], from: Size, to: Size) -> Crossing? {
  now = outline.headings_around(pairs.after, to)
  was = outline.headings_around(pairs.before, from).filter_map(at => successors[at])
  Crossing {
    left: try was.last_where(at => not now.has(at)),
    entered: try now.last_where(at => not was.has(at)),
  }
}

// For each line, the position of the one that says which blocks it's in. That's its own, except
// that a blank line is in the same blocks as the next line of code.
fn anchors_in(lines: [SampleLine]) -> List<Size> {
  var positions = List.filled_by(lines.size, at => Size(at))
  for at in reverse 1..lines.size {
    if lines[at - 1].text.is_empty() { positions[at - 1] = positions[at] }
  }

  positions
}

// The lines with words that have no partner, by the heading of each block around them.
fn new_lines_in(pairs: Alignment) -> Map<Size, List<Size>> {
  var new_lines = Map<Size, List<Size>>()
  for at, line in pairs.after {
    if pairs.backward[at] is not none or not line.has_words() { continue }
    for heading in outline.headings_around(pairs.after, at) {
      new_lines.get_or_insert(heading, []).push(at)
    }
  }

  new_lines
}

// The old lines that have gone from a block that's still there into another, unless that's plainly
// a move: neither block has a new line, or the other is a new function that the first now calls.
pub fn find_jumps(pairs: Alignment) -> List<Size> {
  var crossings = Map<Crossing, List<Size>>(), jumped = List<Size>()
  successors = successors_in(pairs)
  (old_anchors, new_anchors) = (anchors_in(pairs.before), anchors_in(pairs.after))
  for from, found in pairs.forward {
    to = found else continue
    if successors[from] != to { jumped.push(from) }
    crossing = crossing_of(pairs, successors, old_anchors[from], new_anchors[to]) else continue
    crossings.get_or_insert(crossing, []).push(from)
  }

  if crossings.is_empty() { return jumped }
  new_lines = new_lines_in(pairs)
  old_words = Set.of(pairs.before.flat_map(line => line.words))
  for crossing, lines in crossings {
    is_move = if new_lines.get(crossing.left) is some(in_their_place) {
      outline.name_of(pairs.after[crossing.entered]) is some(name)
        and not old_words.has(name)
        and in_their_place.any(at => pairs.after[at].words.has(name))
    } else {
      not new_lines.has(crossing.entered)
    }

    if not is_move { jumped.extend(lines) }
  }

  jumped
}
