// Samples that name a folder: which file is chosen, what's searched, and moving a region.
import file_details
import server/scenarios { CommandResult, check_concurrent, read_file, run_command, write_file }
import ./main { with_files }
import ./runs { add_route, fresh_page, greeting_files, marked, pointing_at, sample, source_is_page }

const list_route = "app.get('/users', listUsers)\n"

test "a folder stands for the file below it that has the region" with scenarios {
  hidden = "  // sample-hide\n  app.set('key', 'k-123')\n  // sample-show\n"
  files: List<(Text, Text)> = [
    ("src/server.js", "const app = express()\n" + marked("list", list_route)),
    (
      "src/routes/users/new.js",
      "function routes(app) \{\n{marked("add", "  {add_route}{hidden}")}}\n",
    ),
    ("my tools/seed.py", "# sample-begin seed\ndb.fill(10)\n# sample-end seed\n"),
  ]
  page = sample("src/#add", "{add_route}// ...\n")
    + sample("./#list", list_route)
    + sample("./src/routes/#add", "{add_route}// ...\n")
    + sample("my tools/#seed", "db.fill(10)\n")
  with_files(files, () => {
    write_file("p.md", page)
    expect run_command("--check p.md") == CommandResult {}
    expect read_file("p.md") == page
  })
}

test "the file has to have every region before without" with scenarios {
  (pg, express) = ("import pg from 'pg'\n", "import express from 'express'\n")
  (pool, app) = ("const pool = new pg.Pool()\n", "const app = express()\n")
  routes = marked("app", app + marked("list", list_route) + add_route)
  files: List<(Text, Text)> = [
    ("src/db.js", marked("imports", pg) + "\n" + marked("pool", pool)),
    ("src/server.js", marked("imports", express) + "const port = 80\n" + routes),
  ]
  page = sample("src/#imports app without list", "{express}// ...\n{app}// ...\n{add_route}")
    + sample("src/#pool imports", "{pg}\n{pool}")
  with_files(files, () => {
    write_file("p.md", page)
    expect run_command("--check p.md") == CommandResult {}
    expect read_file("p.md") == page
  })
}

const not_found = "not found in the folder"

const folder_files: List<(Text, Text)> = [
  ("src/a.js", marked("add", add_route) + marked("two", "") + marked("many", "")),
  ("src/b.js", marked("list", list_route) + marked("many", "")),
  ("src/c.js", "// sample-begin open\nopen()\n// sample-end shut\n// sample-end two\n"),
  ("src/d/e.js", "echo(\"sample-begin cart\")\n" + marked("cart-total", marked("many", ""))),
  ("src/.cache/b.js", marked("cached", "cached()\n")),
  ("src/.env", marked("dotted", "dotted()\n")),
  ("src/node_modules/x/c.js", marked("vendor", "vendor()\n")),
  ("src2/d.js", marked("other", "other()\n")),
]

test "a sample of a folder stands unless just one file has its regions, and they're sound"
    with scenarios {
  unpaired = "the region needs a sample-begin with a sample-end below it"
  outside_root = "the file has to be below the root folder"
  (target, reason) = each(
    ("src/#cart", not_found),
    ("src/#cached", not_found),
    ("src/#vendor", not_found),
    ("src/#other", not_found),
    ("src/#list add", not_found),
    ("src/#", not_found),
    ("lib/#add", not_found),
    ("src/a.js/#add", not_found),
    ("src/", "a folder needs a region"),
    ("./", "a folder needs a region"),
    ("src/ without add", "a folder needs a region"),
    ("../#add", outside_root),
    ("../", outside_root),
    ("/#add", outside_root),
    (".//#add", outside_root),
    ("src/../#add", outside_root),
    ("src/#open", unpaired),
    ("src/#shut", unpaired),
    ("src/#add without list", "list: no such region"),
    ("src/#two", "the region is marked more than once, in src/a.js and src/c.js"),
    ("./#many", "the region is marked more than once, in src/a.js, src/b.js and 1 more"),
  )
  page = sample(target, "old()\n")
  stdout = "p.md:1: {target}: not refreshed: {reason}\n"
  with_files(folder_files, () => {
    write_file("p.md", page)
    expect run_command("p.md") == CommandResult { exit_code: 1, stdout }
    expect read_file("p.md") == page
  })
}

test "a region that two of a folder's files have is refused, with both names" with scenarios {
  stdout = "p.md:1: src/#add: not refreshed: the region is marked more than once, in src/a.js and src/b.js\n"
  files: List<(Text, Text)> = [
    ("src/a.js", marked("add", "one()\n")),
    ("src/b.js", marked("add", "two()\n")),
    ("p.md", sample("src/#add", "old()\n")),
  ]
  with_files(files, () => {
    expect run_command("p.md") == CommandResult { exit_code: 1, stdout }
  })
}

test "whatever fails, a region that two files have isn't shown" with scenarios {
  with_files([], () => {
    page = sample("src/#add", "old()\n")
    for name in ["src/a.js", "src/b/c.js"] { write_file(name, marked("add", add_route)) }
    write_file("p.md", page)
    simulate(() => { _ = run_command("p.md") })
    expect read_file("p.md") == page
  })
}

test "a hidden file is searched, and so is a hidden folder that's named" with scenarios {
  page = sample("src/#dotted", "dotted()\n")
    + sample("src/.cache/#cached", "cached()\n")
    + sample("src/node_modules/#vendor", "vendor()\n")
  with_files(folder_files, () => {
    write_file("p.md", page)
    expect run_command("--check p.md") == CommandResult {}
    expect read_file("p.md") == page
  })
}

test "a file that isn't UTF-8 is passed over, but not one that can't be read" with scenarios {
  denied = each("b.js", "c")
  with_files([("src/a.js", marked("add", add_route))], () => {
    write_file("src/b.js", concat([marked("add", "old()\n"), [0xe9]]))
    write_file("src/c/d.js", "")
    write_file("p.md", sample("src/#add", add_route))
    expect run_command("p.md") == CommandResult {}

    file_details.chmod("src/{denied}", 0)
    stdout = "p.md:1: src/#add: not refreshed: ./src/{denied}: access is denied\n"
    expect run_command("p.md") == CommandResult { exit_code: 1, stdout }
  })
}

test "a long file is searched just if all of it is UTF-8" with scenarios {
  text = " ".repeat(each(0..4)) + "🙂".repeat(2000) + "\n" + marked("add", add_route)
  with_files([("src/a.js", text)], () => {
    write_file("src/b.js", concat([[0xe9], text]))
    write_file("src/c.js", concat([text, [0xe9]]))
    write_file("p.md", sample("src/#add", add_route))
    expect run_command("p.md") == CommandResult {}
  })
}

test "a page that the search finds is judged as if it had been named" with scenarios {
  with_files(greeting_files, () => {
    write_file("a.md", marked("q", "{fresh_page()}\n", :html))
    write_file("b.md", sample("./#q", "stale\n"))
    expect run_command("b.md a.md")
      == CommandResult { exit_code: 1, stdout: "b.md:1: ./#q: {source_is_page}\n" }
    expect run_command("b.md") == CommandResult { stdout: "b.md:1: ./#q: the source has changed\n" }
  })
}

test "a marker that a run removes from a sample doesn't leave work for a second run"
    with scenarios {
  (pasted_target, pages) = (each("a.js#add", "./#add"), each("a.md b.md", "b.md a.md"))
  files: List<(Text, Text)> = [
    ("a.js", marked("add", add_route)),
    ("a.md", sample(pasted_target, marked("add", add_route))),
    ("b.md", sample("./#add", "old()\n")),
  ]
  with_files(files, () => {
    expect run_command(pages).exit_code == 0
    expect read_file("a.md") == sample(pasted_target, add_route)
    expect read_file("b.md") == sample("./#add", add_route)
    expect run_command(pages) == CommandResult {}
  })
}

test "a marker that stays in a page counts, as in any other file" with scenarios {
  code = marked("add", add_route)
  (page, args) =
    each(("{fresh_page()}\n```\n{code}```\n", "a.md b.md"), (sample("a.js#add", code), "b.md"))
  with_files(greeting_files, () => {
    write_file("a.js", code)
    write_file("a.md", page)
    write_file("b.md", sample("./#add", "old()\n"))
    stdout =
      "b.md:1: ./#add: not refreshed: the region is marked more than once, in a.js and a.md\n"
    expect run_command(args) == CommandResult { exit_code: 1, stdout }
  })
}

test "a folder is searched while another run saves a page in it" with scenarios {
  with_files(greeting_files, () => {
    write_file("b.md", sample("./#greet", "stale\n"))
    check_concurrent("b.md", each("a.md", "b.md"))
  })
}

table Piece | text: Str {
  code      | "run()\n"
  indented  | "  step()\n"
  blank     | "\n"
  hidden    | "// sample-hide\nkey()\n// sample-show\n"
  hide      | "// sample-hide\n"
  region_a  | "// sample-begin a\n  first()\n// sample-end a\n"
  region_b  | "# sample-begin b\nsecond()\n# sample-end b\n"
  begin_a   | "// sample-begin a\n"
  end_a     | "// sample-end a\n"
  quoted_b  | "say('# sample-begin b')\n"
}

fn written(pieces: [Piece]) -> Text { pieces.first_items(4).map(piece => piece.text).join("") }

fn Piece.marks(self, name: Str) -> Bool {
  if name == "a" { self is :region_a | :begin_a | :end_a } else { self is :region_b }
}

// Only the first three are searched for a sample of src/.
const file_names: List<Text> = [
  "src/a.js", "src/b c/d/e#f.py", "src/.g", "src/.h/i.js", "src/j/node_modules/k.js", "src2/l.js",
]

test "a sample of a folder fares just as one of its file does" (files: [List<Piece>; 6])
    with scenarios {
  set_time_limit(120s)
  with_files([], () => {
    for at, pieces in files { write_file(file_names[at], written(pieces)) }
    for names in ["a", "b a", "a without b"] {
      shown = names.cut_text(" without ").0.words().list()
      holders = [0, 1, 2].filter(at => {
        shown.all(name => files[at].first_items(4).any(piece => piece.marks(name)))
      })

      page = pointing_at(1, "src/#{names}", "first()\n")
      write_file("p.md", page)
      by_folder = run_command("p.md")
      [holder] = holders else {
        expect by_folder.exit_code == 1 and read_file("p.md") == page
        expect by_folder.stdout.contains(if holders.is_empty() { not_found } else { ", in src/" })
        continue
      }

      (file, saved) = (file_names[holder], read_file("p.md"))
      write_file("p.md", page.replace("src/", file))
      by_file = run_command("p.md")
      expect by_folder == CommandResult { ..by_file, stdout: by_file.stdout.replace(file, "src/") }
      expect saved == read_file("p.md")?.replace(file, "src/")
    }
  })
}

test "highlights and mentions follow a region that has moved and changed" with scenarios {
  (ask, strip, greet) = (`name = input("Name? ")`, "name = name.strip()", `print("Hello,", name)`)
  source = "def greet():\n    # sample-begin greet\n    {ask}\n    {strip}\n    {greet}\n    # sample-end greet\n"
  files: List<(Text, Text)> = [
    ("app/src/main.py", "import greeting\n"),
    ("app/src/greeting.py", source),
  ]
  (opening, closing) =
    ("<!-- sample: src/#greet -->\n```python", "```\n\nThe greeting is printed on line")
  stale = "{opening} \{2}\n{ask}\n{greet}\n{closing} 2.\n"
  fresh = "{opening} \{3}\n{ask}\n{strip}\n{greet}\n{closing} 3.\n"
  stdout = "p.md:1: src/#greet: the source has changed\n"
  with_files(files, () => {
    write_file("p.md", stale)
    expect run_command("--root app p.md") == CommandResult { stdout }
    expect read_file("p.md") == fresh
    expect run_command("--check --root app p.md") == CommandResult {}
    expect read_file("p.md") == fresh
  })
}

data Home { above: List<Piece>, below: List<Piece>, is_crlf: Bool }

fn Home.around(self, code: Str) -> Text {
  "{written(@above)}{code}{written(@below)}".replace("\n", if @is_crlf { "\r\n" } else { "\n" })
}

test "moving a region to another file in its folder changes nothing on the page" (
  inside: List<Piece>,
  from: Home,
  to: Home,
) with scenarios {
  set_time_limit(120s)
  code = marked("moved", "start()\n{written(inside)}")
  files: List<(Text, Text)> = [
    ("src/a.js", from.around(code)),
    ("src/b/c.js", to.around("")),
    ("p.md", pointing_at(1, "src/#moved", "start()\nold()\n")),
  ]
  with_files(files, () => {
    if run_command("p.md").exit_code != 0 { return }
    page = read_file("p.md")

    write_file("src/a.js", from.around(""))
    write_file("src/b/c.js", to.around(code))
    outcome = run_command("p.md")
    expect read_file("p.md") == page

    // A marker that has left its opposite behind is reported.
    if not inside.any(piece => piece is :begin_a | :end_a) { expect outcome == CommandResult {} }
  })
}
