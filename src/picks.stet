// Picks the lines of a source file that a sample shows, by their positions. A marker is only picked
// to be an ellipsis.
import ./markers { Line }
import ./regions { Stretch }

// Only the hide markers inside a region count, so one sample can show what another hides.
pub spec fn hides(source: [Line], region: Stretch, at: Int) -> Bool {
  region.start <= at < region.end <= source.size
    and regions.open_hides(source[region.start..at]) > 0
}

fn mark_hidden(edit are_hidden: [Bool], source: [Line], region: Stretch) {
  require region.end <= source.size == are_hidden.size
  claim every at in 0..source.size {
    are_hidden[at] == ((old are_hidden)[at] or hides(source, region, at))
  }

  var depth = 0
  for at in region.start..region.end {
    invariant depth == regions.open_hides(source[region.start..at])

    if depth > 0 { are_hidden[at] = true }
    if source[at].role is :hide { depth += 1 }
    if source[at].role is :show { depth -= 1 }
  }
}

pub fn pick(source: [Line], region: Stretch) -> List<Size> {
  require region.end <= source.size

  // Outside every hidden stretch, a sample shows the code, and each hide marker as an ellipsis.
  claim every i in 1..result.size { result[i - 1] < result[i] }
  claim every at: Size {
    result.has(at)
      == (region.holds(at) and not hides(source, region, at) and source[at].role is :code | :hide)
  }

  var are_hidden = List.filled(source.size, false), picked = List<Size>()
  mark_hidden(edit are_hidden, source, region)
  for at in region.start..region.end {
    if not are_hidden[at] and source[at].role is :code | :hide { picked.push(at) }
  }

  picked
}
