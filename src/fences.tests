import server/scenarios { CommandResult, read_file, run_command, write_file }
import ./main { with_files }
import ./runs { greeting_files }

fn fence_in(page: Str) -> Fence {
  block = rows.split(page)
  read(block, opening_bar(block[0]) else fail Unclosed { at: 0 })
}

fn code_in(page: Str) -> Text? { fence_in(page).code()?.join("|") }

fn with_code(page: Str, code: [Text]) -> Text {
  edits.apply(page, fence_in(page).replace_code(code))
}

test code_in {
  "```js\na\n\n  b\n```\nprose"   => "a||  b"
  "~~~\r\n```\r\n~~~~  "          => "```"
  "````\n```\n````"               => "```"
  "```\n> ```\n- ```\n```"        => "> ```|- ```"
  "1. ```\n   a\n\n    b\n   ```" => "a|| b"
  "> ```\n> a\n>\n> > b\n> ```"   => "a||> b"
}

test "a block that has swallowed prose has no code" {
  expect code_in("```js\na\n\nProse.\n\n```js\nb\n```") fails Unclosed { at: 0 }
  expect code_in("  ```\n  a\n\nProse.\n\n```") is none
}

test "a block has to be closed, inside its quote" {
  page = each("```\na", "````\n```", "```\n~~~", "```\n    ```", "> ```\n\n> ```")
  expect code_in(page) fails Unclosed { at: 0 }
}

test "inline code doesn't open a block" { expect opening_bar(rows.split("```a``` b")[0]) is none }

test "new code takes the block's margin and line endings" {
  expect with_code("- ```js\r\n  old\r\n  ```", ["a", "", " b"])
    == "- ```js\r\n  a\r\n\r\n   b\r\n  ```"
  expect with_code(">```\n>```\n", [" a", ""]) == ">```\n>  a\n>\n>```\n"
}

test "the fence grows around code that would close it" {
  expect with_code("```md\n```\n", ["````", "~~~~~~"]) == "`````md\n````\n~~~~~~\n`````\n"
}

table Piece | text: Str {
  word      | "a"
  indent    | "  "
  quote     | ">"
  bullet    | "- "
  backticks | "```"
  tildes    | "~~~"
}

test "any code reads back as it was written" (pieces: List<List<Piece>>) {
  code = pieces.map(line => line.map(piece => piece.text).join(""))
  page = each("```\n```", "> ~~~ js\n> old\n> ~~~\n", "1. ```\r\n   ```\r\n", "\t```\n\t```")
  expect fence_in(with_code(page, code)).code() == code
}

test "a line of spaces is kept" { expect code_in("```\n  \n```") == "  " }

test "a fence that's indented inside the code is code" {
  expect code_in("```\n    ```py\n    ```\n```") == "    ```py|    ```"
}

test "a forgotten closing fence costs no prose" with scenarios {
  (rest, message) = each(
    ("", "2: page not refreshed: this code block isn't closed"),
    ("```\nls\n```\n", "7: page not refreshed: this code block isn't closed"),
    ("```sh\nls\n```\n", "2: page not refreshed: this code block isn't closed"),
    ("```\nls\n```\n```sh\nls\n```\n", "7: page not refreshed: this code block isn't closed"),
  )
  with_files(greeting_files, () => {
    page = "<!-- sample: app.py#greet -->\n```py\nold\nProse.\n{rest}"
    write_file("a.md", page)
    expect run_command("a.md") == CommandResult { exit_code: 1, stdout: "a.md:{message}\n" }
    expect read_file("a.md") == page
  })
}
