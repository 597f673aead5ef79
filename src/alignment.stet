// Which line of a new sample each line of the old one became. The search for pairs (align.stet)
// is a heuristic, so the rules that any pair has to meet are kept here, out of its reach.
import ./outline { SampleLine }

pub type Alignment {
  pub readonly before: List<SampleLine>,
  pub readonly after: List<SampleLine>,
  pub readonly forward: List<Size?>,
  pub readonly backward: List<Size?>,
}
  claim @forward.size == @before.size and @backward.size == @after.size
  // Paired lines are alike, and no two old lines become the same new one.
  claim every from in 0..@forward.size {
    if @forward[from] is some(to) {
      to < @after.size and @backward[to] == from and outline.are_alike(@before[from], @after[to])
    }
  }

pub fn Alignment.new(take before: List<SampleLine>, take after: List<SampleLine>) -> Alignment {
  forward = List<Size?>.filled(before.size, none)
  backward = List<Size?>.filled(after.size, none)
  Alignment { before, after, forward, backward }
}

// Pairs two lines if they're alike, unless either has a partner: earlier evidence is stronger.
pub fn Alignment.pair(edit self, from: Size, to: Size) {
  require from < @before.size and to < @after.size

  is_free = @forward[from] is none and @backward[to] is none
  if is_free and outline.are_alike(@before[from], @after[to]) {
    @forward[from] = to
    @backward[to] = from
  }
}

pub fn Alignment.unpair(edit self, from: Size) {
  require from < @before.size

  to = @forward[from] else return
  @forward[from] = none
  @backward[to] = none
}

pub fn Alignment.pair_count(self) -> Int { @forward.count(to => to is not none) }

// Whether the old line with this number, or one below it, has moved or is lost.
pub fn Alignment.disturbs(self, number: Int) -> Bool {
  number >= 1 and any from in number - 1..@forward.size { @forward[from] != from }
}
