// Picks the lines of a source file that a sample shows, by their positions. A marker is only picked
// to be an ellipsis.
import ./markers { SourceLine }
import ./regions { Bounds, Stretch }
import ./selections { Selection }

// Only the hide markers inside a region count, so one sample can show what another hides.
spec fn hides(source: [SourceLine], region: Stretch, at: Int) -> Bool {
  region.start <= at < region.end <= source.size
    and regions.open_hides(source[region.start..at]) > 0
}

fn mark_hidden(edit are_hidden: [Bool], source: [SourceLine], region: Stretch) {
  require region.end <= source.size == are_hidden.size
  claim every at in 0..source.size {
    are_hidden[at] == ((old are_hidden)[at] or hides(source, region, at))
  }

  var depth = 0
  for at in region.start..region.end {
    invariant depth == regions.open_hides(source[region.start..at])

    if depth > 0 { are_hidden[at] = true }
    if source[at].role is :hide { depth += 1 }
    if source[at].role is :show { depth -= 1 }
  }
}

// It runs from one region's end marker to another's begin marker, with no region between.
spec fn is_gap(gap: Bounds, shown: [Stretch]) -> Bool {
  (any above in shown { above.end == gap.begin })
    and (any below in shown { below.start == gap.end + 1 })
    and every region in shown { region.end <= gap.begin or gap.end < region.start }
}

// The end marker of this region and the begin marker of the next, unless another runs on past it.
fn gap_after(region: Stretch, shown: [Stretch]) -> Bounds? {
  claim if result is some(gap) and shown.has(region) {
    gap.begin == region.end and is_gap(gap, shown)
  }

  claim if result is none {
    (any other in shown { other.holds(region.end) })
      or every other in shown { other.start <= region.end }
  }

  if shown.any(other => other.holds(region.end)) { return none }
  next = try shown.filter(other => other.start > region.end).map(other => other.start).min()
  Bounds { begin: region.end, end: next - 1 }
}

// A line that only looks like a marker may be code, so it isn't left out without an ellipsis.
fn has_code(source: [SourceLine], gap: Bounds) -> Bool {
  lines = source[gap.begin + 1..gap.end]
  lines.any(line => markers.is_visible_code(line) or line.role is :garbled)
    or regions.has_lone_marker(source, lines)
}

fn is_omitted(omissions: [Bounds], at: Int) -> Bool {
  omissions.any(omission => omission.begin < at <= omission.end)
}

// Each starts with the marker that becomes its ellipsis, and leaves out the rest through its end.
fn omissions_in(source: [SourceLine], selection: Selection) -> List<Bounds> {
  proved require selection.fits(source)
  claim every fold in selection.folded { result.has(fold) }
  claim every omission in result {
    selection.folded.has(omission) or is_gap(omission, selection.shown)
  }

  claim every at, line in source {
    if markers.is_visible_code(line) and is_between(selection, at) and not selection.shows(at) {
      is_omitted(result, at)
    }
  }

  var omissions = copy selection.folded
  for done, region in selection.shown {
    invariant every above in selection.shown[..done] {
      omits_code_after(source, selection.shown, omissions, above)
    }

    if gap_after(region, selection.shown) is some(gap) and has_code(source, gap) {
      omissions.push(gap)
    }
  }

  // A line between regions is in the gap after the nearest one above it.
  prove every at, line in source {
    if markers.is_visible_code(line) and is_between(selection, at) and not selection.shows(at) {
      is_omitted(omissions, at)
    }
  } by {
    nearest_above(selection.shown, at)
  }

  omissions
}

spec fn is_nearest_above(region: Stretch, shown: [Stretch], at: Int) -> Bool {
  region.end <= at and every other in shown { other.end <= region.end or at < other.start }
}

// Any code in the gap below this region is in one of the omissions.
spec fn omits_code_after(
  source: [SourceLine],
  shown: [Stretch],
  omissions: [Bounds],
  region: Stretch,
) -> Bool {
  every at, line in source {
    if markers.is_visible_code(line)
        and is_nearest_above(region, shown, at)
        and any below in shown { at < below.start } {
      any omission in omissions { omission.begin < at <= omission.end }
    }
  }
}

proof fn nearest_above(shown: [Stretch], at: Int) {
  claim if (any above in shown { above.end <= at })
      and every region in shown { not region.holds(at) } {
    any region in shown { is_nearest_above(region, shown, at) }
  }

  if shown.size > 0 { nearest_above(shown[..shown.size - 1], at) }
}

spec fn is_concealed(source: [SourceLine], selection: Selection, at: Int) -> Bool {
  selection.folds(at) or any region in selection.shown { hides(source, region, at) }
}

spec fn is_between(selection: Selection, at: Int) -> Bool {
  (any above in selection.shown { above.end <= at })
    and any below in selection.shown { at < below.start }
}

// Each line comes once, in the file's order.
spec fn is_in_order(positions: [Size]) -> Bool {
  every i in 0..positions.size {
    every j in 0..i { positions[j] < positions[i] }
  }
}

// No code is left out between two lines, unless the first of them is an ellipsis.
spec fn marks_omissions(source: [SourceLine], positions: [Size]) -> Bool {
  (every at in positions { at < source.size }) and every i in 1..positions.size {
    if source[positions[i - 1]].role is :code {
      every at in positions[i - 1] + 1..positions[i] { not markers.is_visible_code(source[at]) }
    }
  }
}

// A region's code is shown, and its hide markers are ellipses, unless they're hidden or folded.
spec fn is_wanted(source: [SourceLine], selection: Selection, at: Int) -> Bool {
  0 <= at < source.size
    and selection.shows(at)
    and source[at].role is :code | :hide
    and not is_concealed(source, selection, at)
}

// Any other line starts a fold, or else is between two regions and is blank or the end of one.
spec fn is_allowed(source: [SourceLine], selection: Selection, at: Int) -> Bool {
  0 <= at < source.size
    and not is_concealed(source, selection, at)
    and if selection.shows(at) {
      source[at].role is :code | :hide or any fold in selection.folded { fold.begin == at }
    } else {
      is_between(selection, at)
        and (is_blank_code(source[at]) or any region in selection.shown { region.end == at })
    }
}

fn hidden_lines(source: [SourceLine], shown: [Stretch]) -> List<Bool> {
  proved require every region in shown { region.end <= source.size }
  claim result.size == source.size
  claim every at in 0..source.size {
    result[at] == any region in shown { hides(source, region, at) }
  }

  var are_hidden = List.filled(source.size, false)
  for region in shown { mark_hidden(edit are_hidden, source, region) }

  are_hidden
}

// A hidden line is just below another, or below the marker that hides it.
proof fn hidden_below_marker(source: [SourceLine], selection: Selection, at: Int) {
  claim if any region in selection.shown { hides(source, region, at) } {
    (any region in selection.shown { hides(source, region, at - 1) })
      or (selection.shows(at - 1) and source[at - 1].role is :hide)
  }
}

// The lines to show, if every omission had an ellipsis of its own.
fn candidates(source: [SourceLine], selection: Selection) -> List<Size> {
  proved require selection.fits(source)
  claim is_in_order(result)
  claim marks_omissions(source, result)
  claim every at in result { is_allowed(source, selection, at) }
  claim every at in 0..source.size {
    if is_wanted(source, selection, at) { result.has(at) }
  }

  are_hidden = hidden_lines(source, selection.shown)
  omissions = omissions_in(source, selection)
  start = selection.shown.map(region => region.start).min() else return []
  end = selection.shown.map(region => region.end).max() else return []

  var picked = List<Size>()
  for at in start..end {
    invariant is_in_order(picked) and every done in picked { done < at }
    invariant every done in 0..at {
      if is_wanted(source, selection, done) { picked.has(done) }
    }

    // After a line of code, no omission has begun, since its marker would have been picked.
    invariant if picked.last() is some(last) and source[last].role is :code {
      (every done in last + 1..at { not markers.is_visible_code(source[done]) })
        and not are_hidden[at - 1]
        and not is_omitted(omissions, at - 1)
        and not (source[at - 1].role is :hide and selection.shows(at - 1))
        and every omission in omissions { omission.begin != at - 1 }
    }

    proof hidden_below_marker(source, selection, at)
    if are_hidden[at] or is_omitted(omissions, at) {
      prove not is_wanted(source, selection, at)
      continue
    }

    is_picked = match source[at].role {
      :code => true
      :hide => selection.shows(at)
      else => omissions.any(omission => omission.begin == at)
    }

    if is_picked { picked.push(at) }
  }

  picked
}

fn is_new_ellipsis(line: SourceLine) -> Bool { line.role is :begin(_) | :end(_) }

fn is_blank_code(line: SourceLine) -> Bool { line.role is :code and markers.is_blank(line.text) }

// Only a blank line or a new ellipsis is merged away, and only into a new ellipsis above it.
spec fn is_kept_or_merged(source: [SourceLine], kept: [Size], at: Size) -> Bool {
  kept.has(at)
    or (at < source.size
      and (is_blank_code(source[at]) or is_new_ellipsis(source[at]))
      and any above in kept { above < at and is_new_ellipsis(source[above]) })
}

// If only blank lines come between two new ellipses, the second goes, and so do those lines.
fn merge_ellipses(source: [SourceLine], positions: [Size]) -> List<Size> {
  proved require is_in_order(positions) and marks_omissions(source, positions)
  claim is_in_order(result) and marks_omissions(source, result)
  claim every at in result { positions.has(at) }
  claim every at in positions { is_kept_or_merged(source, result, at) }

  var kept = List<Size>()
  for done, at in positions {
    invariant if kept.last() is some(last) and source[last].role is :code {
      done > 0 and last == positions[done - 1]
    }

    if is_new_ellipsis(source[at])
        and kept.find_last_where(above => not is_blank_code(source[above])) is some(last)
        and is_new_ellipsis(source[kept[last]]) {
      kept.truncate(last + 1)
    } else {
      kept.push(at)
    }
  }

  kept
}

pub fn pick(source: [SourceLine], selection: Selection) -> List<Size> {
  proved require selection.fits(source)
  claim is_in_order(result)
  claim marks_omissions(source, result)
  claim every at in result { is_allowed(source, selection, at) }
  claim every at in 0..source.size {
    if is_wanted(source, selection, at) { is_kept_or_merged(source, result, at) }
  }

  merge_ellipses(source, candidates(source, selection))
}

// What a region shows by itself, which depends on nothing but its own lines.
pub spec fn unhidden(lines: [SourceLine]) -> [SourceLine] {
  last = lines.last() else return []
  above = lines[..lines.size - 1]
  is_shown = last.role is :code | :hide and regions.open_hides(above) <= 0
  unhidden(above) + if is_shown { [last] } else { [] }
}

spec fn is_unhidden(source: [SourceLine], start: Int, at: Int) -> Bool {
  0 <= start <= at < source.size
    and source[at].role is :code | :hide
    and regions.open_hides(source[start..at]) <= 0
}

proof fn lines_at_unhidden(source: [SourceLine], start: Int, end: Int, positions: [Size]) {
  require 0 <= start <= end <= source.size and is_in_order(positions)
  require every at in positions { at < end and is_unhidden(source, start, at) }
  require every at in start..end {
    if is_unhidden(source, start, at) { positions.has(at) }
  }

  claim positions.map(at => source[at]) == unhidden(source[start..end])
  decreases end - start

  if start < end {
    count = if is_unhidden(source, start, end - 1) { positions.size - 1 } else { positions.size }
    lines_at_unhidden(source, start, end - 1, positions[..count])
  }
}

pub proof fn picks_unhidden(source: [SourceLine], selection: Selection) {
  require selection.fits(source) and selection.shown.size == 1 and selection.folded.is_empty()
  claim pick(source, selection).map(at => source[at])
    == unhidden(source[selection.shown[0].start..selection.shown[0].end])

  lines_at_unhidden(
    source,
    selection.shown[0].start,
    selection.shown[0].end,
    pick(source, selection),
  )
}
