// Pairs the lines of an old sample with those of a new one, where the evidence is clear.
// A diff won't do: among equal lines it picks any that gives a short answer, and it misses moves.
import ./alignment { Alignment }
import ./copies
import ./outline { SampleLine, heading_of }

// The position of each key that occurs once, and none for one that's repeated.
fn sole_positions<K: Key + Copy>(keys: [K]) -> Map<K, Size?> {
  var positions = Map<K, Size?>()
  for at, key in keys {
    positions[key] = if positions.has(key) { none } else { at }
  }

  positions
}

// For each key of `before`, its position in `after`, if it occurs once in each.
fn sole_matches<K: Key + Copy>(before: [K], after: [K]) -> List<Size?> {
  in_before = sole_positions(before)
  in_after = sole_positions(after)
  before.map(key => if in_before.get(key) is some(some(_)) { try in_after.get(key) } else { none })
}

// The positions of the nearest lines with words, above and below this one.
fn neighbors(lines: [SampleLine], at: Size) -> [Size?; 2] {
  above = lines[..at].find_last_where(line => line.has_words())
  below = lines[at + 1..].find_where(line => line.has_words())
  [above, below.map(found => Size(at + 1 + found))]
}

// The lines that occur once in each sample, apart from those that may be copies.
fn sole_lines(before: [SampleLine], after: [SampleLine]) -> List<Size?> {
  var matches = sole_matches(before.map(line => line.text[..]), after.map(line => line.text[..]))
  copies.drop_from(edit matches, before, after)
  matches
}

// The new lines that lie where an old line stood, between the nearest landmarks around it. There
// are none if those two have changed places.
data Place { start: Size, end: Size }

// A landmark is a line with words that occurs once in each sample, under the same heading.
fn places_of(before: [SampleLine], after: [SampleLine], matches: [Size?]) -> List<Place> {
  landmarks = List.filled_by(before.size, from => {
    to = try matches[from]
    is_landmark = before[from].has_words() and heading_of(before, from) == heading_of(after, to)
    if is_landmark { to } else { none }
  })

  var places = List<Place>(), start = 0, end = after.size
  for landmark in landmarks {
    places.push(Place { start, end })
    if landmark is some(to) { start = to + 1 }
  }

  for from, landmark in reverse landmarks {
    places[from].end = end
    if landmark is some(to) { end = to }
  }

  places
}

// Whether the old line would have to leave its place, though a line there may be what it became.
fn has_rival(pairs: Alignment, place: Place, from: Size, to: Size) -> Bool {
  line = pairs.before[from]
  line.has_words()
    and not (place.start <= to < place.end)
    and any at in place.start..place.end { outline.may_have_become(line, pairs.after[at]) }
}

// Whether the line at `next` is below the end of the block that the one at `at` is in.
fn is_past_block(lines: [SampleLine], at: Size, next: Size) -> Bool {
  next > at and (lines[next].parent else -1) < (lines[at].parent else -1)
}

// A line that occurs once in each sample is the same line, however far it has moved, if it still
// has a neighbor. Without one, it may be a common statement that left one place and came to
// another.
fn pair_by_neighbor(edit pairs: Alignment, matches: [Size?], places: [Place]) {
  for from, found in matches {
    to = found else continue
    if not pairs.before[from].has_words() { continue }
    keeps_heading = heading_of(pairs.before, from) == heading_of(pairs.after, to)
    (old_neighbors, new_neighbors) = (neighbors(pairs.before, from), neighbors(pairs.after, to))
    keeps_neighbor = [0, 1].any(side => {
      was = old_neighbors[side] else return false
      now = new_neighbors[side] else return false
      if keeps_heading { return pairs.before[was].text == pairs.after[now].text }

      // Under another heading, it takes a neighbor that's singled out too, and that came along.
      matches[was] == now
        and not (is_past_block(pairs.before, from, was) and is_past_block(pairs.after, to, now))
    })

    if keeps_neighbor and not has_rival(pairs, places[from], from, to) { pairs.pair(from, to) }
  }
}

// A line that occurs once in its block is the same line as one that does in that block's partner.
fn pair_by_block(edit pairs: Alignment, places: [Place]) {
  in_before = sole_positions(pairs.before.map(line => (line.parent, line.text)))
  in_after = sole_positions(pairs.after.map(line => (line.parent, line.text)))
  for (parent, text), position in in_before {
    from = position else continue
    if parent is none and not pairs.before[from].has_words() { continue }
    new_parent: Size? = if parent is some(at) { pairs.forward[at] else continue } else { none }
    if in_after.get((new_parent, text)) is some(some(to))
        and not has_rival(pairs, places[from], from, to) {
      pairs.pair(from, to)
    }
  }
}

// Unpaired lines that lie between the same two paired ones, in the old sample and in the new.
data Gap { old_start: Size, old_end: Size, new_start: Size, new_end: Size }

fn gaps_in(pairs: Alignment) -> List<Gap> {
  var gaps = List<Gap>(), old_start = 0, new_start = 0
  for old_end in 0..=pairs.before.size {
    new_end = if old_end == pairs.before.size {
      pairs.after.size
    } else {
      pairs.forward[old_end] else continue
    }

    if old_start < old_end
        and new_start < new_end
        and pairs.backward[new_start..new_end].all(from => from is none) {
      gaps.push(Gap { old_start, old_end, new_start, new_end })
    }

    old_start = old_end + 1
    new_start = new_end + 1
  }

  gaps
}

// The only number in start..end that matches.
fn sole_match(start: Int, end: Int, matches: fn(Int) -> Bool) -> Size? {
  var found: Size? = none
  for at in start..end {
    if not matches(at) { continue }
    if found is not none { return none }
    found = at
  }

  found
}

// Where `part` is in `whole`, if it's there just once.
fn sole_run(whole: [SampleLine], part: [SampleLine]) -> Size? {
  sole_match(0, whole.size - part.size + 1, start => {
    every at, line in part { whole[start + at].text == line.text }
  })
}

// Whether the old line's block still exists, and the new line isn't in it at any depth.
fn has_left_block(pairs: Alignment, from: Size, to: Size) -> Bool {
  old_parent = pairs.before[from].parent else return false
  heading = pairs.forward[old_parent] else return false
  var parent = pairs.after[to].parent
  while parent is some(at) and at != heading { parent = pairs.after[at].parent }
  parent is none
}

// The positions in `part` that are sure, if it's the run at `start` in `whole`. Those at an end
// that `whole` also starts or ends with aren't, since the twin there may be the real one.
fn sure_part(whole: [SampleLine], part: [SampleLine], start: Size) -> (Size, Size) {
  var first = 0, end = part.size
  extra = whole.size - part.size
  while start > 0 and first < end and whole[first].text == part[first].text { first += 1 }
  while start < extra and first < end and whole[extra + end - 1].text == part[end - 1].text {
    end -= 1
  }

  (first, end)
}

// If lines were only added or only removed at a gap's ends, the rest of it is as it was.
fn pair_intact_run(edit pairs: Alignment, gap: Gap) {
  before = pairs.before[gap.old_start..gap.old_end]
  after = pairs.after[gap.new_start..gap.new_end]
  (from, to, (first, end)) = if sole_run(after, before) is some(added) {
    (gap.old_start, gap.new_start + added, sure_part(after, before, added))
  } else if sole_run(before, after) is some(removed) {
    (gap.old_start + removed, gap.new_start, sure_part(before, after, removed))
  } else {
    return
  }

  for at in first..end {
    if not has_left_block(pairs, from + at, to + at) { pairs.pair(from + at, to + at) }
  }
}

// Lines with words are the same if nothing has changed between two paired lines. So if code is
// wrapped in a new block, its `else:` goes with it, and not to the wrapper's.
fn pair_by_surroundings(edit pairs: Alignment) {
  for gap in gaps_in(pairs) {
    size = gap.old_end - gap.old_start
    is_unchanged = gap.new_end - gap.new_start == size and every at in 0..size {
      pairs.before[gap.old_start + at].text == pairs.after[gap.new_start + at].text
    }

    if not is_unchanged or gap.old_start == 0 or gap.old_end == pairs.before.size { continue }
    for at in 0..size {
      (from, to) = (gap.old_start + at, gap.new_start + at)
      if pairs.before[from].has_words() and not has_left_block(pairs, from, to) {
        pairs.pair(from, to)
      }
    }
  }
}

// Two lines in blocks that have nothing to do with each other are alike by chance.
fn has_known_parent(pairs: Alignment, from: Size, to: Size) -> Bool {
  old_parent = pairs.before[from].parent else return true
  new_parent = pairs.after[to].parent else return true
  pairs.forward[old_parent] is not none or pairs.backward[new_parent] is not none
}

// An edited line is the same line if it's in the same gap, and neither version has another match.
fn pair_lookalikes(edit pairs: Alignment, gap: Gap, matches: [Size?], places: [Place]) {
  for from in gap.old_start..gap.old_end {
    // With its old text elsewhere, there's no telling whether it was edited or moved.
    if matches[from] is some(twin) and has_rival(pairs, places[from], from, twin) { continue }

    to = sole_match(gap.new_start, gap.new_end, at => {
      outline.is_light_edit(pairs.before[from], pairs.after[at])
    }) else continue

    back = sole_match(gap.old_start, gap.old_end, at => {
      outline.is_light_edit(pairs.before[at], pairs.after[to])
    })

    is_in_place = has_known_parent(pairs, from, to) and not has_left_block(pairs, from, to)
    if back == from and is_in_place { pairs.pair(from, to) }
  }
}

// Strong evidence comes first. Each new pair may settle its block, or split a gap.
fn pair_all(edit pairs: Alignment, matches: [Size?]) {
  places = places_of(pairs.before, pairs.after, matches)
  pair_by_neighbor(edit pairs, matches, places)
  pair_by_surroundings(edit pairs)
  loop {
    count = pairs.pair_count()
    pair_by_block(edit pairs, places)
    for gap in gaps_in(pairs) { pair_intact_run(edit pairs, gap) }
    for gap in gaps_in(pairs) { pair_lookalikes(edit pairs, gap, matches, places) }
    if pairs.pair_count() == count { return }
  }
}

// A line that has jumped may have led others astray, so the search starts again without its help.
fn search(edit pairs: Alignment) {
  var matches = sole_lines(pairs.before, pairs.after)
  loop {
    pair_all(edit pairs, matches)
    jumped = copies.find_jumps(pairs)
    was_misled = jumped.any(from => matches[from] is not none)
    for from in jumped {
      pairs.unpair(from)
      matches[from] = none
    }

    if not was_misled { return }
    for from in 0..pairs.before.size { pairs.unpair(from) }
  }
}

spec fn is_in_word(byte: u8) -> Bool {
  byte.is_letter() or byte.is_digit() or byte == '_' or byte >= 128
}

// Whatever signs come before the first word of `line`, `other` starts with them too.
spec fn lends_its_signs(line: [u8], other: [u8]) -> Bool {
  every at in 0..line.size {
    if every i in 0..=at { not is_in_word(line[i]) } { other.get(at) == line[at] }
  }
}

pub fn align(old_code: [Text], new_code: [Text]) -> Alignment {
  claim result.before.size == old_code.size and result.after.size == new_code.size

  // Paired lines start with the same signs, which is what sets a comment or an ellipsis apart.
  claim every from in 0..old_code.size {
    if result.forward[from] is some(to) {
      (old_line, new_line) = (old_code[from].trim().bytes, new_code[to].trim().bytes)
      lends_its_signs(old_line, new_line) and lends_its_signs(new_line, old_line)
    }
  }

  var pairs = Alignment.new(outline.read(old_code), outline.read(new_code))
  search(edit pairs)
  pairs
}

// Whether the old line would have to leave its block, though a line there may be an edit of it.
fn may_have_stayed(pairs: Alignment, from: Size, to: Size) -> Bool {
  line = pairs.before[from]
  heading = pairs.forward[line.parent else return false]
  has_left_block(pairs, from, to)
    and pairs.after.any(other => other.parent == heading and outline.is_light_edit(line, other))
}

// Adds to what `align` found, on weaker evidence than it takes: it's enough to have the same text.
// `candidates` has the positions of the new lines that may be paired so, by their text.
pub fn pair_by_text(edit pairs: Alignment, candidates: Map<Str, List<Size>>) {
  count = pairs.pair_count()
  matches = sole_lines(pairs.before, pairs.after)
  places = places_of(pairs.before, pairs.after, matches)
  for from, place in places {
    if pairs.forward[from] is not none or not pairs.before[from].has_words() { continue }
    twins = candidates.get(pairs.before[from].text) else continue
    twin = twins.first_where(to => {
      pairs.backward[to] is none
        and not has_rival(pairs, place, from, to)
        and not may_have_stayed(pairs, from, to)
    })

    if twin is some(to) { pairs.pair(from, to) }
  }

  // Each of those may settle its block.
  if pairs.pair_count() > count { pair_all(edit pairs, matches) }
}
