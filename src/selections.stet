// Finds the regions that a target names in its file, or says which name is bad.
import ./markers { Line }
import ./regions { Problem, Stretch }
import ./targets { Target }

pub data Selection { shown: List<Stretch> }

// Each of its regions lies in the file.
pub fn Selection.fits(self, source: [Line]) -> Bool {
  @shown.all(region => region.end <= source.size)
}

pub fn Selection.shows(self, at: Int) -> Bool { @shown.any(region => region.holds(at)) }

// It has no name if the target leaves no doubt about which region is meant.
pub data Refusal { name: Text?, problem: Problem }

pub fn Refusal.reason(self) -> Text {
  if @name is some(name) { "{name}: {@problem.message}" } else { @problem.message }
}

fn sound_region(source: [Line], name: Text) -> Stretch {
  inside = regions.find(source, name).inside()
  regions.check(source, inside)
  inside
}

pub fn select(source: [Line], target: Target) -> Selection {
  // It has just the regions that are named, or else the whole file, and they're all sound.
  claim if succeeds {
    if target.shown.is_empty() {
      result.shown == [Stretch { start: 0, end: source.size }]
    } else {
      result.shown.size == target.shown.size and every at, name in target.shown {
        result.shown[at] == regions.find(source, name).inside()
      }
    }
  }

  claim if succeeds {
    every region in result.shown { regions.is_sound(source, region) }
  }

  var shown = List<Stretch>()
  if target.shown.is_empty() {
    whole_file = Stretch { start: 0, end: source.size }
    regions.check(source, whole_file) catch problem { fail Refusal { name: none, problem } }
    shown.push(whole_file)
  }

  for name in target.shown {
    region = sound_region(source, name) catch problem {
      fail Refusal { name: if target.is_plain() { none } else { name }, problem }
    }

    shown.push(region)
  }

  Selection { shown }
}
