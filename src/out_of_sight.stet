// Loses the lines of an old sample that are now out of sight: the file still has them, but the new
// sample doesn't show them. align.stet only sees what's shown, so it may give such a line to a
// visible one that looks like it.
//
// `align_with` starts from the usual pairs, and then loses the lines that each of these rules
// finds:
// - `now_folded` and `now_between` put back the code that's folded, or left out between two
//   regions, and see whether the line would go there. So they tell it even from a twin with the
//   same text.
// - `mistaken_for_edits` looks for the line's text in all of the file that isn't shown. It can't
//   tell twins apart, but it alone covers hidden stretches, and the code above and below the
//   regions.
// - `stranded` finds the closing brace of a block that the last rule has lost.
import ./align
import ./alignment { Alignment }
import ./excerpts { Excerpt, Origin }
import ./outline
import ./picks
import ./selections { Selection }

pub fn align_with(old_code: [Text], excerpt: Excerpt) -> Alignment {
  claim result.before.size == old_code.size and result.after.size == excerpt.lines.size

  // A line that's now folded, or left out between two regions, has no partner.
  claim every from in 0..old_code.size {
    if now_folded(old_code, excerpt.origin)[from] or now_between(old_code, excerpt.origin)[from] {
      result.forward[from] is none
    }
  }

  // A line that the file still has, where it isn't shown, never goes to one that only resembles it.
  claim every from, line in old_code {
    if leaves_out(excerpt.origin, line.trim()) and result.forward[from] is some(to) {
      excerpt.lines[to].trim() == line.trim()
    }
  }

  // Any other line with words keeps its partner, whatever copies the file has. No line gains one.
  claim every from, line in old_code {
    usual = align.align(old_code, excerpt.lines).forward[from]
    may_be_lost = not result.before[from].has_words()
      or now_folded(old_code, excerpt.origin)[from]
      or now_between(old_code, excerpt.origin)[from]
      or (usual is some(to)
        and excerpt.lines[to].trim() != line.trim()
        and leaves_out(excerpt.origin, line.trim()))
    result.forward[from] == usual or (may_be_lost and result.forward[from] is none)
  }

  var pairs = align.align(old_code, excerpt.lines)
  lose(edit pairs, now_folded(old_code, excerpt.origin))
  lose(edit pairs, now_between(old_code, excerpt.origin))
  are_mistaken = mistaken_for_edits(pairs, excerpt.origin)
  lose(edit pairs, are_mistaken)
  lose(edit pairs, stranded(pairs, are_mistaken))
  pairs
}

// Each rule gives an `are_lost`, which has an item for each old line.
fn lose(edit pairs: Alignment, are_lost: [Bool]) {
  require are_lost.size == pairs.before.size
  claim pairs.before == old pairs.before and pairs.after == old pairs.after
  claim every from, is_lost in are_lost {
    pairs.forward[from] == if is_lost { none } else { (old pairs.forward)[from] }
  }

  for from, is_lost in are_lost {
    if is_lost { pairs.unpair(from) }
  }
}

// A line of the sample, as that would be with some of its omitted code put back.
data FullLine { text: Text, is_put_back: Bool }

// The old lines whose partners, in a sample that has these lines, are ones that were put back.
fn paired_with_put_back(in_full: Alignment, lines: [FullLine]) -> List<Bool> {
  in_full.forward.map(found => found is some(to) and lines[to].is_put_back)
}

fn now_folded(old_code: [Text], origin: Origin) -> List<Bool> {
  claim result.size == old_code.size
  claim every from, is_lost in result {
    is_lost
      == (with_folds_put_back(origin) is some(lines)
        and align.align(old_code, lines.map(line => line.text)).forward[from] is some(to)
        and lines[to].is_put_back)
  }

  lines = with_folds_put_back(origin) else return List.filled(old_code.size, false)
  paired_with_put_back(align.align(old_code, lines.map(line => line.text)), lines)
}

// There are none if nothing is folded.
fn with_folds_put_back(origin: Origin) -> List<FullLine>? {
  Origin { source, selection, .. } = origin
  if selection.folded.is_empty() { return none }
  picks.pick(source, Selection { shown: selection.shown }).map(at => FullLine {
    text: excerpts.dedent(source[at], ""),
    is_put_back: source[at].role is :code and selection.folds(at),
  })
}

fn now_between(old_code: [Text], origin: Origin) -> List<Bool> {
  claim result.size == old_code.size
  claim every from, is_lost in result {
    is_lost
      == (with_gaps_put_back(origin) is some(lines)
        and puts_back_any(lines, old_code)
        and align_across_gaps(old_code, lines).forward[from] is some(to)
        and lines[to].is_put_back)
  }

  if with_gaps_put_back(origin) is some(lines) and puts_back_any(lines, old_code) {
    paired_with_put_back(align_across_gaps(old_code, lines), lines)
  } else {
    List.filled(old_code.size, false)
  }
}

// There are none if no code is left out between two regions.
fn with_gaps_put_back(origin: Origin) -> List<FullLine>? {
  Origin { source, selection, picked } = origin
  start = try selection.shown.map(region => region.end).min()
  end = try selection.shown.map(region => region.start).max()
  if end <= start { return none }

  are_picked = Set.of(picked)
  var lines = List<FullLine>()
  for at, line in source {
    if are_picked.has(at) {
      lines.push(FullLine { text: excerpts.dedent(line, ""), is_put_back: false })
    } else if start <= at < end and line.role is :code | :garbled and not selection.shows(at) {
      lines.push(FullLine { text: line.text, is_put_back: true })
    }
  }

  if lines.size == picked.size { none } else { lines }
}

// The code between two regions may be most of a file, and usually has none of the old lines.
fn puts_back_any(lines: [FullLine], old_code: [Text]) -> Bool {
  old_lines = Set.of(outline.read(old_code).filter(line => line.has_words()).map(line => line.text))
  lines.any(line => line.is_put_back and old_lines.has(line.text.trim()))
}

// The old sample seldom had the lines around the code between its regions, so the usual evidence
// may be missing. But a partner there only costs a highlight, so it's enough that the line's text
// is there and is no longer shown.
fn align_across_gaps(old_code: [Text], lines: [FullLine]) -> Alignment {
  claim result.before.size == old_code.size and result.after.size == lines.size

  var unshown = Map<Str, List<Size>>()
  for at, line in lines { unshown.get_or_insert(line.text.trim(), []).push(at) }
  unshown.retain((_, twins) => twins.all(at => lines[at].is_put_back))

  var pairs = align.align(old_code, lines.map(line => line.text))
  align.pair_by_text(edit pairs, unshown)
  pairs
}

// The lines that were taken to be edited, though the file has them unchanged where it isn't shown.
fn mistaken_for_edits(pairs: Alignment, origin: Origin) -> List<Bool> {
  claim result.size == pairs.before.size
  claim every from, line in pairs.before {
    result[from] == (seems_edited(pairs, from) and leaves_out(origin, line.text))
  }

  are_edited = List.filled_by(pairs.before.size, from => seems_edited(pairs, from))
  var edited = Set<Text>()
  for from, line in pairs.before {
    invariant every done in 0..from {
      if are_edited[done] { edited.has(pairs.before[done].text) }
    }

    if are_edited[from] { edited.add(line.text) }
  }

  left_out = left_out_among(origin, edited)
  List.filled_by(
    are_edited.size,
    from => are_edited[from] and left_out.has(pairs.before[from].text),
  )
}

fn seems_edited(pairs: Alignment, from: Size) -> Bool {
  pairs.forward[from] is some(to) and pairs.after[to].text != pairs.before[from].text
}

// The file has this text, however it's indented, on a line that the excerpt doesn't show.
spec fn leaves_out(origin: Origin, text: Str) -> Bool {
  any at, line in origin.source { line.text.trim() == text and not origin.picked.has(at) }
}

fn left_out_among(origin: Origin, texts: Set<Text>) -> Set<Text> {
  claim every text: Text {
    result.has(text) == (texts.has(text) and leaves_out(origin, text))
  }

  var found = Set<Text>()
  if texts.is_empty() { return found }
  are_picked = Set.of(origin.picked)
  for at, line in origin.source {
    if texts.has(line.text.trim()) and not are_picked.has(at) { found.add(line.text.trim()) }
  }

  found
}

// The lines such as `})` whose heading has just been lost, and whose block has no other line that's
// still followed.
fn stranded(pairs: Alignment, were_lost: [Bool]) -> List<Bool> {
  claim result.size == pairs.before.size
  claim every from, line in pairs.before {
    if result[from] { not line.has_words() }
  }

  if not were_lost.has(true) { return List.filled(pairs.before.size, false) }
  followed = followed_blocks(pairs)
  pairs.before.map(line => {
    not line.has_words()
      and line.parent is some(heading)
      and were_lost[heading]
      and not followed.has(heading)
  })
}

// The headings of the blocks in which a line with words has a partner.
fn followed_blocks(pairs: Alignment) -> Set<Size> {
  var headings = Set<Size>()
  for from, line in pairs.before {
    if line.has_words() and pairs.forward[from] is not none {
      headings.extend(outline.headings_around(pairs.before, from))
    }
  }

  headings
}
