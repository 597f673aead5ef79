// Splits a Markdown page into the blocks that matter to its samples.
import ./fences { Fence }
import ./rows { Row }

// A comment such as <!-- sample: src/app.py#setup -->, and the code block below it.
pub data Sample {
  at: Size,
  target: Text,
  fence: Fence?,  // none if something else follows the comment
}

pub type Block = sample(Sample) | code

// The text inside the row's comment, if that's all it has.
fn comment_in(row: Row) -> Str? {
  (comment, rest) = (try row.content().strip_prefix("<!--")).cut_text("-->")
  if (try rest).is_blank() { comment.trim() } else { none }
}

fn target_in(row: Row) -> Str? { (try comment_in(row)).strip_prefix("sample:")?.trim() }

fn opens_long_comment(row: Row) -> Bool {
  row.content().starts_with("<!--") and not row.text.contains("-->")
}

// How many rows come before the first that doesn't match.
fn run_size(page: [Row], matches: fn(Row) -> Bool) -> Size {
  page.find_where(row => not matches(row)) else page.size
}

// Blank lines and other tools' comments may come between a sample's comment and its code.
fn is_filler(row: Row) -> Bool {
  row.is_blank() or (comment_in(row) is not none and target_in(row) is none)
}

// Reads the sample that the first row names, and says how many rows it takes.
fn read_sample(page: [Row], target: Str) -> (Sample, Size) {
  at = page[0].start
  fence_row = 1 + run_size(page[1..], is_filler)
  if page.get(fence_row) is some(row) and fences.opening_bar(row) is some(bar) {
    fence = fences.read(page[fence_row..], bar)
    return (Sample { at, target, fence }, fence_row + fence.row_count())
  }

  (Sample { at, target, fence: none }, 1)
}

// Fails if a code block isn't closed, since then there's no telling code from prose.
pub fn read(text: Str) -> List<Block> {
  page = rows.split(text)
  var blocks = List<Block>(), at = 0
  while page.get(at) is some(row) {
    rest = page[at..]
    if target_in(row) is some(target) {
      (sample, size) = read_sample(rest, target)
      blocks.push(:sample(sample))
      at += size
    } else if fences.opening_bar(row) is some(bar) {
      blocks.push(:code)
      at += fences.read(rest, bar).row_count()
    } else if opens_long_comment(row) {
      at += run_size(rest, line => not line.text.contains("-->")) + 1
    } else {
      at += 1
    }
  }

  blocks
}

// A page with no samples is none of our business, whatever is wrong with it.
pub fn may_have_samples(page: [u8]) -> Bool {
  page.split_bytes("<!--")[1..].any(comment => comment.trim_start().starts_with("sample:"))
}
