// Finds the regions that a target names in its file, or says which name is bad.
import ./markers { SourceLine }
import ./regions { Bounds, Problem, Stretch }
import ./targets { Target }

pub data Selection { shown: List<Stretch>, folded: List<Bounds> = [] }

// Each region reaches to its markers or to the file's ends, and each fold starts inside a region.
pub spec fn Selection.fits(self, source: [SourceLine]) -> Bool {
  (every region in @shown {
    region.end <= source.size
      and (region.start == 0 or source[region.start - 1].role is :begin(_))
      and (region.end == source.size or source[region.end].role is :end(_))
  })
    and every fold in @folded {
      (any region in @shown { region.start <= fold.begin and fold.end < region.end })
        and fold.end < source.size
        and source[fold.begin].role is :begin(_)
    }
}

pub fn Selection.shows(self, at: Int) -> Bool { @shown.any(region => region.holds(at)) }

// A fold's begin marker stays, to be its ellipsis.
pub fn Selection.folds(self, at: Int) -> Bool { @folded.any(fold => fold.begin < at <= fold.end) }

// It has no name if the target leaves no doubt about which region is meant.
pub data Refusal { name: Text?, problem: Problem }

pub fn Refusal.reason(self) -> Text {
  if @name is some(name) { "{name}: {@problem.message}" } else { @problem.message }
}

fn sound_region(source: [SourceLine], name: Text) -> Bounds {
  bounds = regions.find(source, name)
  regions.check(source, bounds.inside())
  bounds
}

// Whether both of its markers are inside one of the regions.
fn is_inside(fold: Bounds, shown: [Stretch]) -> Bool {
  shown.any(region => region.holds(fold.begin) and region.holds(fold.end))
}

pub fn select(source: [SourceLine], target: Target) -> Selection {
  claim if succeeds { result.fits(source) }

  // It has just the regions that are named, or else the whole file, and they're all sound.
  claim if succeeds {
    if target.shown.is_empty() {
      result.shown == [Stretch { start: 0, end: source.size }]
    } else {
      result.shown.size == target.shown.size and every at, name in target.shown {
        bounds = regions.find(source, name)
        result.shown[at].start == bounds.begin + 1 and result.shown[at].end == bounds.end
      }
    }
  }

  claim if succeeds {
    every region in result.shown { regions.is_sound(source, region) }
  }

  // It folds just the regions that are named, and each is sound and inside one that's shown.
  claim if succeeds {
    result.folded.size == target.folded.size and every at, fold in result.folded {
      fold == regions.find(source, target.folded[at])
        and regions.is_sound(source, fold.inside())
        and any region in result.shown { region.start <= fold.begin and fold.end < region.end }
    }
  }

  var shown = List<Stretch>(), folded = List<Bounds>()
  if target.shown.is_empty() {
    whole_file = Stretch { start: 0, end: source.size }
    regions.check(source, whole_file) catch problem { fail Refusal { name: none, problem } }
    shown.push(whole_file)
  }

  for name in target.shown {
    bounds = sound_region(source, name) catch problem {
      fail Refusal { name: if target.is_plain() { none } else { name }, problem }
    }

    shown.push(bounds.inside())
  }

  for name in target.folded {
    fold = sound_region(source, name) catch problem { fail Refusal { name, problem } }
    if not is_inside(fold, shown) { fail Refusal { name, problem: :outside } }
    folded.push(fold)
  }

  Selection { shown, folded }
}
