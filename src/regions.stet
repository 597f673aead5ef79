// Finds a named region of a source file, and picks the lines of it that a sample shows.
import ./markers { Line, Role }

pub table Problem | message: Str {
  missing         | "no such region"
  ambiguous       | "the region is marked more than once"
  unpaired        | "the region needs a sample-begin with a sample-end below it"
  unpaired_hide   | "the region's sample-hide and sample-show markers don't pair up"
  garbled         | "a line of the region looks like a marker, but isn't one on a line of its own"
}

spec fn begins(lines: [Line], name: Text) -> Int { lines.count(line => line.role == :begin(name)) }
spec fn ends(lines: [Line], name: Text) -> Int { lines.count(line => line.role == :end(name)) }

// The positions of a region's two markers.
pub data Bounds { begin: Size, end: Size } where begin < end

pub fn find(lines: [Line], name: Text) -> Bounds {
  // A region is found exactly when it's marked once, with its markers in order.
  claim if succeeds {
    begins(lines, name) == 1
      and ends(lines, name) == 1
      and result.end < lines.size
      and lines[result.begin].role == :begin(name)
      and lines[result.end].role == :end(name)
  }

  claim if fails and begins(lines, name) == 1 and ends(lines, name) == 1 {
    any end in 0..lines.size {
      lines[end].role == :end(name) and every at in 0..end { lines[at].role != :begin(name) }
    }
  }

  begin_count = lines.count(line => line.role == :begin(name))
  end_count = lines.count(line => line.role == :end(name))
  if begin_count == 0 and end_count == 0 { fail Problem.missing }
  if begin_count > 1 or end_count > 1 { fail Problem.ambiguous }

  begin = lines.find_where(line => line.role == :begin(name)) else fail Problem.unpaired
  end = lines.find_where(line => line.role == :end(name)) else fail Problem.unpaired
  if end <= begin { fail Problem.unpaired }
  Bounds { begin, end }
}

fn opposite(role: Role) -> Role? {
  match role {
    :begin(name) => :end(name)
    :end(name) => :begin(name)
    else => none
  }
}

// Whether a begin or end marker in the region has no opposite in its file. It may then be code that
// only looks like a marker, as the CSS `#sample-end {` does.
pub fn has_lone_marker(source: [Line], region: [Line]) -> Bool {
  claim result == any line in region {
    opposite(line.role) is some(role) and every other in source { other.role != role }
  }

  if region.all(line => opposite(line.role) is none) { return false }
  var in_file = Set<Role>()
  for at, line in source {
    invariant every role: Role {
      in_file.has(role)
        == (role is :begin(_) | :end(_) and any seen in source[..at] { seen.role == role })
    }

    if line.role is :begin(_) | :end(_) { in_file.add(line.role) }
  }

  region.any(line => opposite(line.role) is some(role) and not in_file.has(role))
}

// How many hidden stretches are open after these lines.
spec fn open_hides(lines: [Line]) -> Int {
  lines.count(line => line.role is :hide) - lines.count(line => line.role is :show)
}

// Outside every hidden stretch, a sample shows the code, and each hide marker as an ellipsis.
pub spec fn shown(region: [Line]) -> [Line] {
  last = region.last() else return []
  before = region[..region.size - 1]
  if open_hides(before) == 0 and last.role is :code | :hide {
    shown(before) + [last]
  } else {
    shown(before)
  }
}

// Only the hide markers inside a region count, so one sample can show what another hides.
pub fn unhidden(region: [Line]) -> List<Line> {
  claim if succeeds { result == shown(region) }
  claim succeeds
    == (open_hides(region) == 0
      and (every at in 0..=region.size { open_hides(region[..at]) >= 0 })
      and every line in region { line.role is not :garbled })

  // It may be meant to hide code, or to show it again, so there's no telling what to show.
  if region.any(line => line.role is :garbled) { fail Problem.garbled }

  var kept = List<Line>(), depth = 0
  for at, line in region {
    invariant depth == open_hides(region[..at]) and kept == shown(region[..at])

    if depth == 0 and line.role is :code | :hide { kept.push(line) }
    if line.role is :hide { depth += 1 }
    if line.role is :show { depth -= 1 }
    if depth < 0 { fail Problem.unpaired_hide }
  }

  if depth > 0 { fail Problem.unpaired_hide }
  kept
}
