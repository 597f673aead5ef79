// Works out the new numbers of the lines that prose mentions.
import ./alignment { Alignment }
import ./edits { Edit }
import ./mentions { Mention, Number }

// A sample that has changed, and the number that readers see beside its first line.
pub data Numbering { pairs: Alignment, first_line: u32 }

// Returns the new positions of a range's ends. Lines may be added or removed between them, but
// none may move in or out, since then the prose would describe other code.
fn follow_range(pairs: Alignment, first: Size, last: Size) -> (Size, Size)? {
  claim if result is some((new_first, new_last)) {
    pairs.forward[first] == new_first
      and pairs.forward[last] == new_last
      and every from in 0..pairs.forward.size {
        if pairs.forward[from] is some(to) {
          (first <= from <= last) == (new_first <= to <= new_last)
        }
      }
  }

  // A single line is followed whenever it has a partner.
  claim if first == last and first < pairs.forward.size and pairs.forward[first] is not none {
    result is not none
  }

  new_first = try try pairs.forward.get(first)
  new_last = try try pairs.forward.get(last)
  for from, found in pairs.forward {
    if found is some(to) and (first <= from <= last) != (new_first <= to <= new_last) {
      return none
    }
  }

  (new_first, new_last)
}

fn Numbering.position(self, number: Number) -> Size? {
  at = try Size.of(number.value - @first_line)
  if at < @pairs.before.size { at } else { none }
}

fn Numbering.renumber(self, number: Number, position: Size) -> List<Edit> {
  value = position + @first_line
  if value == number.value { [] } else { [Edit { span: number.span, text: "{value}" }] }
}

// The edit puts digits in place of one of the mention's numbers.
pub spec fn renumbers(change: Edit, mention: Mention) -> Bool {
  (every byte in change.text.bytes { byte.is_digit() }) and any item in mention.items {
    change.span == item.first.span or change.span == item.last?.span
  }
}

// The number's line has a partner, whose number it either is already or is given by an edit.
spec fn Numbering.keeps_on_code(self, number: Number, changes: [Edit]) -> Bool {
  @pairs.forward.get(number.value - @first_line) is some(some(to))
    and (to + @first_line == number.value
      or changes.has(Edit { span: number.span, text: "{to + @first_line}" }))
}

// Returns the edits that keep the mention on its code, or none if any of its lines is lost.
pub fn Numbering.follow(self, mention: Mention) -> List<Edit>? {
  claim if result is some(changes) {
    every change in changes { renumbers(change, mention) }
  }

  // If a mention names any of the old sample's lines, none of its numbers is left on other code.
  claim if result is some(changes)
      and mention.items.any(item => 0 <= item.first.value - @first_line < @pairs.before.size) {
    every item in mention.items {
      @keeps_on_code(item.first, changes) and @keeps_on_code(item.last else item.first, changes)
    }
  }

  // If the old sample had none of these lines, the mention is about something else.
  if mention.items.all(item => @position(item.first) is none) { return [] }

  var changes = List<Edit>()
  for item in mention.items {
    first = try @position(item.first)
    last = try @position(item.last else item.first)
    if last < first { return none }
    (new_first, new_last) = try follow_range(@pairs, first, last)
    changes.extend(@renumber(item.first, new_first))
    if item.last is some(number) { changes.extend(@renumber(number, new_last)) }
  }

  changes
}
