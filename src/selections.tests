// Compares excerpts with a slow model, which is written from the rules and shares no code with
// them.
import ./excerpts
import ./targets

type Name = a | b | c | d

// The first step with a name begins its region, and the second ends it.
type Step = code(Depth) | blank | mark(Name) | hide | show
type Depth = Int where 0 <= it <= 2

type Row = code(Depth) | blank | begin(Name) | end(Name) | hide | show

// A file in which each region is marked once. Its hidden stretches may cross those regions.
fn rows_of(steps: [Step]) -> List<Row> {
  var rows = List<Row>(), depth = 0
  for step in steps[..] + Name.all.flat_map(name => [Step.mark(name), Step.mark(name)]) {
    match step {
      :code(indent) => rows.push(:code(indent))
      :blank => rows.push(:blank)
      :mark(name) => if not rows.has(:end(name)) {
        rows.push(if rows.has(:begin(name)) { :end(name) } else { :begin(name) })
      }
      :hide => {
        rows.push(:hide)
        depth += 1
      }
      :show => if depth > 0 {
        rows.push(:show)
        depth -= 1
      }
    }
  }

  rows + List.filled(depth, Row.show)
}

// Each line has its position in it, so no two can be mistaken for each other.
fn written(rows: [Row]) -> Text {
  lines = List.filled_by(rows.size, at => match rows[at] {
    :code(indent) => "{" ".repeat(indent)}run({at})\n"
    :blank => "\n"
    :begin(name) => "# sample-begin {name} {at}\n"
    :end(name) => "# sample-end {name} {at}\n"
    :hide => "# sample-hide {at}\n"
    :show => "# sample-show\n"
  })

  lines.join("")
}

// The positions of a region's markers. A whole file's are just outside it.
data Marks { begin: Int, end: Int }

fn Marks.has(self, at: Int) -> Bool { @begin < at < @end }

fn marks_of(rows: [Row], name: Name) -> Marks {
  (some(begin), some(end)) =
    (rows.find(:begin(name)), rows.find(:end(name))) else panic("every region is marked")
  Marks { begin, end }
}

fn depth_at(rows: [Row], region: Marks, at: Int) -> Int {
  rows[region.begin + 1..at].count(row => row is :hide)
    - rows[region.begin + 1..at].count(row => row is :show)
}

fn pairs_up(rows: [Row], region: Marks) -> Bool {
  depth_at(rows, region, region.end) == 0
    and every at in region.begin + 1..region.end { depth_at(rows, region, at) >= 0 }
}

fn model_positions(rows: [Row], shown: [Marks], folded: [Marks]) -> List<Int> {
  var picked = List<Int>()
  for at, row in rows {
    if shown.any(region => region.has(at) and depth_at(rows, region, at) > 0) { continue }
    if folded.any(fold => fold.has(at)) { continue }
    if shown.any(region => region.has(at)) {
      if row is :code(_) | :blank | :hide or folded.any(fold => fold.begin == at) {
        picked.push(at)
      }

      continue
    }

    above = shown.map(region => region.end).filter(end => end <= at).max() else continue
    below = shown.map(region => region.begin).filter(begin => begin >= at).min() else continue
    has_code = rows[above..below].any(between => between is :code(_))
    if (has_code and at == above) or (not has_code and row is :blank) { picked.push(at) }
  }

  picked.filter(at => {
    above = picked.last_where(other => other < at and rows[other] is not :blank) else return true
    below = picked.first_where(other => other >= at and rows[other] is not :blank) else return true
    not (rows[above] is :begin(_) | :end(_) and rows[below] is :begin(_) | :end(_))
  })
}

// The sample's lines, or else just the reason why it stands.
fn model(rows: [Row], names: [Name], fold_names: [Name]) -> List<Text> {
  unpaired = "the region's sample-hide and sample-show markers don't pair up"
  var shown = names.map(name => marks_of(rows, name))
  if names.is_empty() { shown.push(Marks { begin: -1, end: rows.size }) }
  if names.first_where(name => not pairs_up(rows, marks_of(rows, name))) is some(name) {
    return [if names.size == 1 and fold_names.is_empty() { unpaired } else { "{name}: {unpaired}" }]
  }

  for name in fold_names {
    fold = marks_of(rows, name)
    if not pairs_up(rows, fold) { return ["{name}: {unpaired}"] }
    if not shown.any(region => region.has(fold.begin) and region.has(fold.end)) {
      return ["{name}: it isn't inside what the sample shows"]
    }
  }

  picked = model_positions(rows, shown, fold_names.map(name => marks_of(rows, name)))
  least = picked.filter_map(at => if rows[at] is :code(indent) { Int(indent) } else { none }).min()
  picked.map(at => match rows[at] {
    :code(indent) => "{" ".repeat(indent - (least else 0))}run({at})"
    :blank => ""
    else => "# ... {at}"
  })
}

fn actual(rows: [Row], names: [Name], fold_names: [Name]) -> List<Text> {
  var target = "f"
  for at, name in names { target.add("{if at == 0 { "#" } else { " " }}{name}") }
  for at, name in fold_names {
    target.add("{if at == 0 { " without " } else { " " }}{name}")
  }

  excerpt = excerpts.extract(
    Frozen.of(markers.read_lines(written(rows))),
    targets.read(target),
  ) catch refusal {
    return [refusal.reason()]
  }

  excerpt.lines
}

// Some are out of order, and one has a name twice.
const name_lists: List<List<Name>> = [
  [],
  [:a],
  [:b],
  [:c],
  [:a, :b],
  [:c, :a],
  [:b, :c, :b],
  [:c, :b, :a],
  [:d],
  [:d, :a],
]

test "any regions and folds agree with the model" (first: [Step; 12], rest: List<Step>) {
  set_time_limit(120s)
  rows = rows_of(first[..] + rest.first_items(12))
  for names in name_lists {
    for fold_names in name_lists {
      expect actual(rows, names, fold_names) == model(rows, names, fold_names)
    }
  }
}
