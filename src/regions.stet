// Finds a named region of a source file, and checks that the markers in it are sound.
import ./markers { SourceLine, Role }

pub table Problem | message: Str {
  missing         | "no such region"
  ambiguous       | "the region is marked more than once"
  unpaired        | "the region needs a sample-begin with a sample-end below it"
  unpaired_hide   | "the region's sample-hide and sample-show markers don't pair up"
  garbled         | "a line of the region looks like a marker, but isn't one on a line of its own"
  outside         | "it isn't inside what the sample shows"
}

spec fn begins(lines: [SourceLine], name: Text) -> Int {
  lines.count(line => line.role == :begin(name))
}

spec fn ends(lines: [SourceLine], name: Text) -> Int {
  lines.count(line => line.role == :end(name))
}

// The positions of a region's two markers.
pub data Bounds { begin: Size, end: Size } where begin < end

// The lines from `start` up to `end`, such as those inside a region.
pub data Stretch { start: Size, end: Size } where start <= end

pub fn Stretch.holds(self, at: Int) -> Bool { @start <= at < @end }

pub fn Bounds.inside(self) -> Stretch { Stretch { start: @begin + 1, end: @end } }

pub fn find(lines: [SourceLine], name: Text) -> Bounds {
  // A region is found exactly when it's marked once, with its markers in order.
  claim if succeeds {
    begins(lines, name) == 1
      and ends(lines, name) == 1
      and result.end < lines.size
      and lines[result.begin].role == :begin(name)
      and lines[result.end].role == :end(name)
  }

  claim if fails and begins(lines, name) == 1 and ends(lines, name) == 1 {
    any end in 0..lines.size {
      lines[end].role == :end(name) and every at in 0..end { lines[at].role != :begin(name) }
    }
  }

  begin_count = lines.count(line => line.role == :begin(name))
  end_count = lines.count(line => line.role == :end(name))
  if begin_count == 0 and end_count == 0 { fail Problem.missing }
  if begin_count > 1 or end_count > 1 { fail Problem.ambiguous }

  begin = lines.find_where(line => line.role == :begin(name)) else fail Problem.unpaired
  end = lines.find_where(line => line.role == :end(name)) else fail Problem.unpaired
  if end <= begin { fail Problem.unpaired }
  Bounds { begin, end }
}

fn opposite(role: Role) -> Role? {
  match role {
    :begin(name) => :end(name)
    :end(name) => :begin(name)
    else => none
  }
}

// Whether a begin or end marker in the region has no opposite in its file. It may then be code that
// only looks like a marker, as the CSS `#sample-end {` does.
pub fn has_lone_marker(source: [SourceLine], region: [SourceLine]) -> Bool {
  claim result == any line in region {
    opposite(line.role) is some(role) and every other in source { other.role != role }
  }

  if region.all(line => opposite(line.role) is none) { return false }
  var in_file = Set<Role>()
  for at, line in source {
    invariant every role: Role {
      in_file.has(role)
        == (role is :begin(_) | :end(_) and any seen in source[..at] { seen.role == role })
    }

    if line.role is :begin(_) | :end(_) { in_file.add(line.role) }
  }

  region.any(line => opposite(line.role) is some(role) and not in_file.has(role))
}

// How many hidden stretches are open after these lines.
pub spec fn open_hides(lines: [SourceLine]) -> Int {
  lines.count(line => line.role is :hide) - lines.count(line => line.role is :show)
}

// No line is garbled, and a begin or end marker is only one if its file has the other.
spec fn has_clear_markers(source: [SourceLine], lines: [SourceLine]) -> Bool {
  every line in lines {
    line.role is not :garbled
      and (if line.role is :begin(name) {
        any other in source { other.role == :end(name) }
      })
      and if line.role is :end(name) {
        any other in source { other.role == :begin(name) }
      }
  }
}

// The region's markers are clear, and its hide markers pair up inside it.
pub spec fn is_sound(source: [SourceLine], region: Stretch) -> Bool {
  if region.end > source.size { return false }
  lines = source[region.start..region.end]
  has_clear_markers(source, lines)
    and open_hides(lines) == 0
    and every at in 0..=lines.size { open_hides(lines[..at]) >= 0 }
}

pub fn check(source: [SourceLine], region: Stretch) {
  require region.end <= source.size
  claim succeeds == is_sound(source, region)

  // It may be meant to hide code, or to show it again, so there's no telling what to show.
  lines = source[region.start..region.end]
  if lines.any(line => line.role is :garbled) { fail Problem.garbled }
  if has_lone_marker(source, lines) { fail Problem.garbled }

  var depth = 0
  for at, line in lines {
    invariant depth == open_hides(lines[..at])

    if line.role is :hide { depth += 1 }
    if line.role is :show { depth -= 1 }
    if depth < 0 { fail Problem.unpaired_hide }
  }

  if depth > 0 { fail Problem.unpaired_hide }
}
