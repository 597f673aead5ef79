// Picks the lines of a source file that a sample shows, by their positions. A marker is only picked
// to be an ellipsis.
import ./markers { Line }
import ./regions { Bounds, Stretch }
import ./selections { Selection }

// Only the hide markers inside a region count, so one sample can show what another hides.
spec fn hides(source: [Line], region: Stretch, at: Int) -> Bool {
  region.start <= at < region.end <= source.size
    and regions.open_hides(source[region.start..at]) > 0
}

fn mark_hidden(edit are_hidden: [Bool], source: [Line], region: Stretch) {
  require region.end <= source.size == are_hidden.size
  claim every at in 0..source.size {
    are_hidden[at] == ((old are_hidden)[at] or hides(source, region, at))
  }

  var depth = 0
  for at in region.start..region.end {
    invariant depth == regions.open_hides(source[region.start..at])

    if depth > 0 { are_hidden[at] = true }
    if source[at].role is :hide { depth += 1 }
    if source[at].role is :show { depth -= 1 }
  }
}

// The end marker of this region and the begin marker of the next, unless another runs on past it.
fn gap_after(region: Stretch, shown: [Stretch]) -> Bounds? {
  if shown.any(other => other.holds(region.end)) { return none }
  next = try shown.filter(other => other.start > region.end).map(other => other.start).min()
  Bounds { begin: region.end, end: next - 1 }
}

// A line that only looks like a marker may be code, so it isn't left out without an ellipsis.
fn has_code(source: [Line], gap: Bounds) -> Bool {
  lines = source[gap.begin + 1..gap.end]
  lines.any(line => markers.is_visible_code(line) or line.role is :garbled)
    or regions.has_lone_marker(source, lines)
}

// Each starts with the marker that becomes its ellipsis, and leaves out the rest through its end.
fn omissions_in(source: [Line], selection: Selection) -> List<Bounds> {
  gaps = selection.shown.filter_map(region => gap_after(region, selection.shown))
  gaps.filter(gap => has_code(source, gap)) + selection.folded
}

spec fn is_concealed(source: [Line], selection: Selection, at: Int) -> Bool {
  selection.folds(at) or any region in selection.shown { hides(source, region, at) }
}

spec fn is_between(selection: Selection, at: Int) -> Bool {
  (any above in selection.shown { above.end <= at })
    and any below in selection.shown { at < below.start }
}

// The lines to show, if every omission had an ellipsis of its own.
fn candidates(source: [Line], selection: Selection) -> List<Size> {
  require selection.fits(source)

  // Each line comes once, in the file's order.
  claim every i in 1..result.size { result[i - 1] < result[i] }

  // What's hidden inside any of the regions stays hidden, and so does what's folded.
  claim every at in result { not is_concealed(source, selection, at) }

  // The rest of their code is shown, and so is each hide marker, as an ellipsis.
  claim every at, line in source {
    if selection.shows(at)
        and line.role is :code | :hide
        and not is_concealed(source, selection, at) {
      result.has(at)
    }
  }

  // Any other line starts a fold, or else is between two regions and is blank or the end of one.
  claim every at in result {
    if selection.shows(at) {
      source[at].role is :code | :hide or any fold in selection.folded { fold.begin == at }
    } else {
      is_between(selection, at)
        and ((source[at].role is :code and markers.is_blank(source[at].text))
          or any region in selection.shown { region.end == at })
    }
  }

  var are_hidden = List.filled(source.size, false), picked = List<Size>()
  for region in selection.shown { mark_hidden(edit are_hidden, source, region) }
  omissions = omissions_in(source, selection)

  start = selection.shown.map(region => region.start).min() else return []
  end = selection.shown.map(region => region.end).max() else return []
  for at in start..end {
    if are_hidden[at] or omissions.any(omission => omission.begin < at <= omission.end) { continue }
    is_picked = match source[at].role {
      :code => true
      :hide => selection.shows(at)
      else => omissions.any(omission => omission.begin == at)
    }

    if is_picked { picked.push(at) }
  }

  picked
}

fn is_new_ellipsis(line: Line) -> Bool { line.role is :begin(_) | :end(_) }

fn is_blank_code(line: Line) -> Bool { line.role is :code and markers.is_blank(line.text) }

// If only blank lines come between two new ellipses, the second goes, and so do those lines.
fn merge_ellipses(source: [Line], positions: [Size]) -> List<Size> {
  var kept = List<Size>()
  for at in positions {
    if is_new_ellipsis(source[at])
        and kept.find_last_where(above => not is_blank_code(source[above])) is some(last)
        and is_new_ellipsis(source[kept[last]]) {
      kept.truncate(last + 1)
    } else {
      kept.push(at)
    }
  }

  kept
}

pub fn pick(source: [Line], selection: Selection) -> List<Size> {
  require selection.fits(source)

  // Each line comes once, in the file's order, and none is hidden or folded.
  claim every i in 1..result.size { result[i - 1] < result[i] }
  claim every at in result { not is_concealed(source, selection, at) }

  // Only a blank line or a new ellipsis is ever merged away, and only into a new ellipsis above it.
  claim every at in result { candidates(source, selection).has(at) }
  claim every at in candidates(source, selection) {
    result.has(at)
      or ((is_blank_code(source[at]) or is_new_ellipsis(source[at]))
        and any above in result { above < at and is_new_ellipsis(source[above]) })
  }

  // No code is left out between two lines, unless the first of them is an ellipsis.
  claim every i in 1..result.size {
    if source[result[i - 1]].role is :code {
      every at in result[i - 1] + 1..result[i] { not markers.is_visible_code(source[at]) }
    }
  }

  merge_ellipses(source, candidates(source, selection))
}
