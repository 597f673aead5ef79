// What holds of a whole page, whatever is in it.
import ./helpers { Layout, block, excerpt_from, found, model_page, outcome }

type Fate = kept | deleted | hidden | kept_below_new_line

data Story { fate: Fate, is_highlighted: Bool, is_mentioned: Bool }

// Spells out ranges such as 2-4, so that the model needn't know how lists are shortened.
fn spelled_out(page: Str) -> Text {
  (head, some(rest)) = page.cut('{') else return page
  (list, some(tail)) = rest.cut('}') else return page
  numbers = list.split(',').map(item => {
    ends = item.split('-').filter_map(end => end.to_int())
    List.filled_by(ends[ends.size - 1] - ends[0] + 1, step => "{ends[0] + step}").join(",")
  })

  "{head}\{{numbers.join(",")}}{tail}"
}

// The model knows what happened to each line, so it needs no alignment.
test "a page agrees with the story of its source" (stories: List<Story>, layout: Layout) {
  var source = "// sample-begin b\n", losses = 0
  var old_code = List<Text>(), old_marks = List<Int>(), old_prose = List<Text>()
  var new_code = List<Text>(), new_marks = List<Int>(), new_prose = List<Text>()
  for at, story in stories {
    line = "old_{at}()"
    old_code.push(line)
    match story.fate {
      :kept => {
        source.add("\t{line}\n")
        new_code.push(line)
      }
      :deleted => {}
      :hidden => {
        source.add("\t// sample-hide\n\t{line}\n\t// sample-show\n")
        new_code.push("// ...")
      }
      :kept_below_new_line => {
        source.add("\tnew_{at}()\n\t{line}\n")
        new_code.push("new_{at}()")
        new_code.push(line)
      }
    }

    is_lost = story.fate is :deleted | :hidden
    if story.is_highlighted {
      old_marks.push(at + 1)
      if is_lost { losses += 1 } else { new_marks.push(new_code.size) }
    }

    if story.is_mentioned {
      old_prose.push("See line {at + 1}.")
      new_prose.push(
        if is_lost { "See line {at + 1}<!-- check line -->." } else { "See line {new_code.size}." }
      )
      if is_lost { losses += 1 }
    }
  }

  excerpt = excerpt_from(source + "// sample-end b", "a#b")
  refreshed = refresh(model_page(layout, old_code, old_marks, old_prose), _ => :found(excerpt))
  expect spelled_out(refreshed.text) == model_page(layout, new_code, new_marks, new_prose)
  expect refreshed.notes.count(note => note.is_problem) == losses
  expect refresh(refreshed.text, _ => :found(excerpt)).text == refreshed.text
}

table Scrap       | text: Str {
  whole_sample    | "\n<!-- sample: a#b -->\n```js \{1-2}\na\nb\n```\n"
  comment         | "<!-- sample: a#b -->\n"
  fence           | "```"
  list            | " \{2}"
  newline         | "\n"
  windows_newline | "\r\n"
  quote           | "> "
  bullet          | "- "
  indent          | "    "
  heading         | "# "
  mention         | " line 2"
  range           | " lines 1–2"
  more            | ", 1"
  colon           | ":"
  below           | " below"
  escape          | "\\"
  tick            | "`"
  open_comment    | "<!--"
  open_tag        | "<b "
  letter          | "é"
}

test "whatever a page holds, a second run changes nothing" (scraps: List<Scrap>) {
  page = scraps.map(scrap => scrap.text).join("")
  code = each("x|a|b", "b||  ```|a", "<!-- sample: a#b -->|line 1")
  (once, problems) = outcome(page, code)
  expect not problems.contains("wouldn't read back")
  expect outcome(once, code).0 == once
  expect refresh(once, _ => found(code)).notes.all(note => note.is_problem)
  expect refresh(page, _ => :unavailable("gone")).text == page
}

test "whatever a page holds, each flag that a run adds is reported by the next" (
  scraps: List<Scrap>,
) {
  page = block("", "a|b") + scraps.map(scrap => scrap.text).join("") + " line 2"
  (once, _) = outcome(page, "a")
  expect outcome(once, "a").1.count("an earlier run") == once.count("<!-- check line -->")
}

test "a page that wouldn't read back is left whole" {
  // Without its list, the opening fence would be longer than the closing one.
  page = "<!-- sample: a#b -->\n~~~\{1}~\na\n~~~\n"
  expect outcome(page, "b")
    == (page, "2: page not refreshed: its samples wouldn't read back as they were written")
}
