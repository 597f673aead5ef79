// Pairs the lines of an old sample with those of a new one, where the evidence is clear.
// A diff won't do: among equal lines it picks any that gives a short answer, and it misses moves.
import ./alignment { Alignment }
import ./outline { Line }

// The position of each key that occurs once, and none for one that's repeated.
fn sole_positions<K: Key + Copy>(keys: [K]) -> Map<K, Size?> {
  var positions = Map<K, Size?>()
  for at, key in keys {
    positions[key] = if positions.has(key) { none } else { at }
  }

  positions
}

// For each key of `before`, its position in `after`, if it occurs once in each.
fn sole_matches<K: Key + Copy>(before: [K], after: [K]) -> List<Size?> {
  in_before = sole_positions(before)
  in_after = sole_positions(after)
  before.map(key => if in_before.get(key) is some(some(_)) { try in_after.get(key) } else { none })
}

// The nearest lines with words, above and below this one.
fn neighbors(lines: [Line], at: Size) -> (Str?, Str?) {
  above = lines[..at].find_last_where(line => line.has_words())
  below = lines[at + 1..].find_where(line => line.has_words())
  (above.map(found => lines[found].text[..]), below.map(found => lines[at + 1 + found].text[..]))
}

// A line that occurs once in each sample is the same line, however far it has moved, if it still
// has a neighbor. Without one, it may be a common statement that left one place and came to
// another.
fn pair_by_neighbor(edit pairs: Alignment) {
  matches = sole_matches(pairs.before.map(line => line.text), pairs.after.map(line => line.text))
  for from, found in matches {
    to = found else continue
    if not pairs.before[from].has_words() { continue }
    (old_above, old_below) = neighbors(pairs.before, from)
    (new_above, new_below) = neighbors(pairs.after, to)
    keeps_neighbor = (old_above is not none and old_above == new_above)
      or (old_below is not none and old_below == new_below)
    if keeps_neighbor { pairs.pair(from, to) }
  }
}

// A line that occurs once in its block is the same line as one that does in that block's partner.
fn pair_by_block(edit pairs: Alignment) {
  in_before = sole_positions(pairs.before.map(line => (line.parent, line.text)))
  in_after = sole_positions(pairs.after.map(line => (line.parent, line.text)))
  for (parent, text), position in in_before {
    from = position else continue
    if parent is none and not pairs.before[from].has_words() { continue }
    new_parent: Size? = if parent is some(at) { pairs.forward[at] else continue } else { none }
    if in_after.get((new_parent, text)) is some(some(to)) { pairs.pair(from, to) }
  }
}

pub fn align(old_code: [Text], new_code: [Text]) -> Alignment {
  var pairs = Alignment.new(outline.read(old_code), outline.read(new_code))
  pair_by_neighbor(edit pairs)
  pair_by_block(edit pairs)
  pairs
}
