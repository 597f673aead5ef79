import ./helpers { block, outcome }

// In `layout`, bars separate blocks, A and B are samples, and OUT is another code block.
fn subject_in(layout: Str) -> Text {
  page = layout.split('|')
    .map(part => match part {
      "A" | "B" => "<!-- sample: {part} -->\n```\n```"
      "OUT" => "```\n```"
      else => Text(part)
    })
    .join("\n\n")
  blocks = pages.read(page)
  [(_, subject)] = find(page, blocks) else return "not one mention"
  match subject {
    :block(at) => name_of(blocks[at])
    :unclear(candidates) => candidates.map(at => name_of(blocks[at])).join(" or ") + "?"
  }
}

fn name_of(block: Block) -> Text {
  if block is :sample(sample) { sample.target } else { "OUT" }
}

test subject_in {
  "A|See line 1.|B"                           => "A"
  "A|Text.|Line 1 does this:|- that|B"        => "A"
  "A|See line 1. Next, add this:|B"           => "A"
  "A|See line 1 below.|B"                     => "B"
  "A|Add this to line 1 above:|B"             => "A"
  "A|See line 1 of the sample.|B"             => "A"
  "A|See line 1 in the code below.|B"         => "B"
  "A|See line 1 of the following example.|B"  => "B"
  "A|The call on line 1 is new:|B"            => "A or B?"
  "A|In the following code, line 1 is new.|B" => "A or B?"
  "A|See line 1 of your config."              => "A?"
  "A|See line 1 in `b.py`."                   => "A?"
  "A|See line 1 in particular."               => "A"
  "A|See line 1 below the loop.|B"            => "A or B?"
  "A|On line 1 below, the loop ends.|B"       => "B"
  "A|In the code above, line 1 is new.|B"     => "A"
  "A|B|See line 1 of the code in a.py."       => "A or B?"
  "A|OUT|See line 1."                         => "OUT or A?"
  "A|# Next|OUT|See line 1."                  => "OUT"
  "See line 1.|Text.|A"                       => "A"
  "A|# Step 2|Line 1 is new.|B"               => "B"
  "A|# Step 2|Line 1 is new.|Text.|B"         => "A or B?"
  "A|# How it works|See line 1.|# Step 2|B"   => "A"
  "A|# Notes|# Errors|See line 1."            => "A?"
  "See line 1.|# Step 1|A"                    => "?"
}

// Each of these is about A, and says so.
const pointing_back: List<Text> = [
  "In the first example, line 1 is new.",
  "Line 1 of the first example is new.",
  "Line 1 in the first snippet is new.",
  "In `a.py`, line 1 is new.",
  "Line 1 of `a.py` is new.",
  "Line 1 in your config is new.",
  "Back in step 1, line 1 was new.",
  "Recall line 1 from the earlier listing.",
]

// These are only about A if it's the last block before them.
const pointing_above: List<Text> = [
  "In the code above, line 1 is new.",
  "Above, line 1 is new.",
  "In the previous example, line 1 is new.",
  "Line 1 in the previous section is new.",
  "We saw line 1 earlier.",
]

type Part = heading | prose | sample | output

fn layout_of(parts: [Part]) -> Text {
  names = parts.map(part => match part {
    :heading => "|# Next"
    :prose => "|Text."
    :sample => "|B"
    :output => "|OUT"
  })

  names.join("")
}

test "the sample that a sentence points to is never ruled out" (
  between: List<Part>,
  after: List<Part>,
) {
  is_adjacent = between.all(part => part is :heading | :prose)
  for sentence in if is_adjacent { pointing_back + pointing_above } else { pointing_back } {
    subject = subject_in("A{layout_of(between)}|{sentence}{layout_of(after)}")
    expect subject.contains("A")
  }
}

table Piece  | text: Str {
  word       | "Make"
  accent     | "é"
  digit      | "v2"
  underscore | "_"
  dash       | "-"
  dot        | "."
  slash      | "/"
}

table Space | text: Str {
  plain     | " "
  wide      | " \t"
  wrapped   | "\n> "
  windows   | "\r\n> "
  unbroken  | "&nbsp;"
}

table Emphasis | signs: Str {
  plain        | ""
  bold         | "**"
  italic       | "_"
}

test "a mention beside a name is unclear, however it's spelled, spaced or emphasized" (
  pieces: List<Piece>,
  space: Space,
  on_name: Emphasis,
  on_mention: Emphasis,
) {
  set_time_limit(120s)
  (wording, is_beside) = each(
    ("See NAME MENTION.", true),
    ("In the file NAME, MENTION above sets it.", true),
    ("See MENTION in NAME.", true),
    ("See MENTION in the NAME file.", true),
    ("See NAME on MENTION.", false),
    ("See NAME. MENTION sets it.", false),
    ("MENTION sets NAME.", false),
  )
  ticks = each("`", "``")
  name = "{on_name.signs}{ticks}{pieces.map(piece => piece.text).join("")}x{ticks}{on_name.signs}"
  mention = "{on_mention.signs}{each("line 1", "Lines 1-2 and 4")}{on_mention.signs}"
  sentence = wording.replace(" ", space.text).replace("NAME", name).replace("MENTION", mention)
  expect subject_in("A|> {sentence}") == if is_beside { "A?" } else { "A" }
}

test "text in backticks with any other sign isn't a name" {
  code = each("f()", "a b", "a=1", "$a", "a→b")
  expect subject_in(each("A|After `{code}`, line 1 runs.", "A|See line 1 in the `{code}` part."))
    == "A"
}

test "each mention follows its own sample" {
  page = block("", "a|b") + "See line 1. See line 1 below.\n" + block("", "b|c")
  expect outcome(page, "x|a|b|c").0.contains("See line 2. See line 3 below.")
}

test "a mention of an earlier sample isn't left stale" {
  between = each("", "# Next\n")
  prose = each("Line 2 of the first example.", "In the first example, line 2.")
  page = block("", "a|b") + between + block("", "x|a|b") + prose
  expect outcome(page, "x|a|b").0.contains("2<!-- check line -->")
}

test "a mention isn't moved with the sample below if its sentence points elsewhere" {
  prose = each("# Next\nIn the code above, line 2 did it.\n", "It's on line 2 below the loop.\n")
  page = block("", "x|a|b") + prose + block("", "a|b")
  expect outcome(page, "x|a|b").0.contains("line 2<!-- check line -->")
}

test "a mention of another file's line is flagged, and keeps its number" {
  (prose, phrase) = each(
    ("In the file `other.py`, line 2 sets it.", "line 2"),
    ("Line 2 in the `other.py` file.", "Line 2"),
    ("Line 2 in `Dockerfile` sets it.", "Line 2"),
    ("See `other.py` line 2.", "line 2"),
  )
  code = "setup()|connect()|db.save()"
  (page, problems) = outcome(block("js", "connect()|db.save()") + prose, code)
  expect page == block("js", code) + prose.replace("2", "2<!-- check line -->")
  expect problems
    == "7: check \"{phrase}\", and then remove its <!-- check line -->: it's unclear which code it's about"
  expect outcome(page, code).0 == page
}

test "other code in backticks doesn't put a mention in doubt" {
  prose = each(
    "Line 2 calls `db.save`, which writes the file.",
    "After `connect()`, line 2 saves.",
    "We call `db.save` on line 2.",
    "The rows are in `db`. Line 2 saves them.",
  )
  code = "setup()|connect()|db.save()"
  expect outcome(block("js", "connect()|db.save()") + prose, code)
    == (block("js", code) + prose.replace("2", "3"), "")
}
