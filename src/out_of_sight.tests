// Old lines that are now folded, between two regions, hidden, or outside the regions, in that
// order.
import server/scenarios { CommandResult, read_file, run_command, write_file }
import ./helpers { block, excerpt_from, model_page }
import ./main { with_files }
import ./refresh { refresh }
import ./runs { expect_lost, marked, sample }

// Each route is a region, and is alike enough to the others to pass for a light edit of them.
const routes: List<Text> = ["get", "put", "post"]

fn route_lines(method: Str) -> List<Text> {
  ["router.{method}('/users', (request, response) => \{", "  response.json(users)", "})"]
}

fn routes_without(are_folded: [Bool]) -> Excerpt {
  var source = "const router = express()\n", target = "a without "
  for at, method in routes {
    source.add(
      "// sample-begin {method}\n{route_lines(method).join("\n")}\n// sample-end {method}\n"
    )
    if are_folded[at] { target.add(" {method}") }
  }

  excerpt_from(source + "listen(router)", target)
}

test "a line that's now folded is lost, even if a visible one looks like it" {
  was = routes_without([each(false, true), each(false, true), each(false, true)])
  now = routes_without([each(false, true), each(false, true), each(false, true)])
  (method, offset) = (routes[each(0..3)], each(0..3))
  heading = route_lines(method)[0]
  number = (was.lines.find(heading) else return) + offset + 1
  page = model_page(:plain, was.lines, [number], ["See line {number}."])
  refreshed = refresh(page, _ => :found(now))
  if now.lines.find(heading) is some(at) {
    moved = at + offset + 1
    expect refreshed.text == model_page(:plain, now.lines, [moved], ["See line {moved}."])
  } else {
    expect refreshed.text
      == model_page(:plain, now.lines, [], ["See line {number}<!-- check line -->."])
    expect refreshed.notes.count(note => note.is_problem) == 2
  }
}

test "highlights and mentions are followed when it's the comment that has changed" with scenarios {
  with_files([], () => {
    write_file(
      "small.js",
      """
        // sample-begin imports
        import express from 'express'
        // sample-end imports
        const port = 80
        // sample-begin app
        const app = express()
        // sample-begin list
        app.get('/users', listUsers)
        app.head('/ping', answerPing)
        // sample-end list
        app.post('/orders', addOrder)
        // sample-end app
        """,
    )
    write_file(
      "p.md",
      """
        <!-- sample: small.js#imports app without list -->
        ```js \{2,4}
        const app = express()
        app.get('/users', listUsers)
        app.head('/ping', answerPing)
        app.post('/orders', addOrder)
        ```

        It answers a ping on line 3, and the POST route is on line 4.
        """,
    )
    request = `p.md:10: check "line 3", and then remove its <!-- check line -->`
    stdout = """
      p.md:1: small.js#imports app without list: the source has changed
      p.md:2: lost the highlight on line 2, `app.get('/users', listUsers)`
      {request}: its code is gone or has changed

      """
    expect run_command("p.md") == CommandResult { exit_code: 1, stdout }
    expect read_file("p.md") == """
      <!-- sample: small.js#imports app without list -->
      ```js \{5}
      import express from 'express'
      // ...
      const app = express()
      // ...
      app.post('/orders', addOrder)
      ```

      It answers a ping on line 3<!-- check line -->, and the POST route is on line 5.
      """
    expect run_command("--check p.md")
      == CommandResult { exit_code: 1, stdout: "{request}: an earlier run couldn't follow it\n" }
  })
}

table Surroundings | above: Str            | indent: Str | below: Str {
  nothing          | ""                    | ""          | ""
  statement        | "setup()\n"           | ""          | ""
  function         | "function add() \{\n" | "  "        | "}\n"
}

type Body = no_body | same | its_own

// The imports, and those of the routes that are shown.
fn imports_and(are_shown: [Bool], around: Surroundings, body: Body) -> Excerpt {
  var source = "// sample-begin top\nimport 'express'\n// sample-end top\n{around.above}"
  var target = "a#top"
  for at, method in routes {
    lines: List<Text> = match body {
      :no_body => ["router.{method}('/users', authenticate, handler)"]
      :same => route_lines(method)
      :its_own => route_lines(method).map(line => line.replace("json", "json{at}"))
    }

    code = lines.map(line => "{around.indent}{line}\n").join("")
    source.add("// sample-begin {method}\n{code}// sample-end {method}\n")
    if are_shown[at] { target.add(" {method}") }
  }

  excerpt_from(source + around.below, target)
}

test "a line that's now left out between two regions is lost, and one that's shown isn't" {
  (around, body) = (each(Surroundings.all), each(Body.no_body, Body.same, Body.its_own))
  was = imports_and([each(false, true), each(false, true), each(false, true)], around, body)
  now = imports_and([each(false, true), each(false, true), true], around, body)
  (method, offset) = (routes[each(0..3)], if body is :no_body { 0 } else { each(0..3) })
  from = (was.lines.find_where(line => line.contains(".{method}(")) else return) + offset
  partner = align_with(was.lines, now).forward[from]
  if now.lines.any(line => line.contains(".{method}(")) {
    expect partner == align.align(was.lines, now.lines).forward[from]
  } else {
    expect partner is none
  }
}

// The problems, after line 4 of the region b has been edited, with this code between a and b.
fn problems_below(gap: Str, region: Str) -> Text {
  edited = region.replace("body)", "body, 1)")
  source = "# sample-begin a|start()|# sample-end a|{gap}|# sample-begin b|{edited}|# sample-end b"
  excerpt = excerpt_from(source, "f#a b")
  notes = refresh(block(`py {4}`, "start()|# ...|{region}"), _ => :found(excerpt)).notes
  notes.filter(note => note.is_problem).map(note => note.message).join("\n")
}

test "an edited line is followed where it stands, unless its old text is between regions" {
  gap = each("send(request, body)", "def g():|  send(request, body)")
  region = each("open()|send(request, body)|close()", "def f():|  send(request, body)")
  expect problems_below(gap, region) == "lost the highlight on line 4, `send(request, body)`"
  expect problems_below(gap.replace("send(request, body)", "open()"), region) == ""
}

test "a line between two regions is lost even if it's there twice, or is hidden" {
  (get, post) =
    ("app.get('/users', authenticate, handler)", "app.post('/users', authenticate, handler)")
  gap = each("{get}|{get}", "# sample-hide|{get}|# sample-show", "{get}  # sample-hide|{get}")
  source = "# sample-begin a|start()|# sample-end a|{gap}|# sample-begin b|{post}|# sample-end b"
  excerpt = excerpt_from(source, "f#a b")
  page = block(`py {3}`, "start()|# ...|{get}") + "\nSee line 3."
  expect refresh(page, _ => :found(excerpt)).text
    == block("py", "start()|# ...|{post}") + "\nSee line 3<!-- check line -->."
}

test "a highlight on a line that's now between two regions is lost" with scenarios {
  list = "app.get('/users', async (req, res) => \{\n  res.json(await db.all())\n})\n"
  add = "app.post('/users', async (req, res) => \{\n  await db.add(req.body)\n})\n"
  imports = "import express from 'express'\n"
  with_files([], () => {
    write_file(
      "server.js",
      marked("imports", imports)
        + "const app = express()\n"
        + marked("list", list)
        + marked("add", add),
    )
    comment = "<!-- sample: server.js#imports add -->"
    write_file("p.md", "{comment}\n```js \{1,3}\n{imports}// ...\n{list}```\n")
    stdout = """
      p.md:1: server.js#imports add: the source has changed
      p.md:2: lost the highlight on line 3, `app.get('/users', async (req, res) => \{`

      """
    expect run_command("p.md") == CommandResult { exit_code: 1, stdout }
    expect read_file("p.md") == "{comment}\n```js \{1}\n{imports}// ...\n{add}```\n"
  })
}

test "a highlight on code that's now hidden is lost, and the code stays out of the page"
    with scenarios {
  with_files([], () => {
    write_file(
      "a.jsx",
      "// sample-begin a\n\{/*sample-hide validate input*/}\n\{validate(input)}\n\{/*sample-show*/}\n// sample-end a\n",
    )
    write_file("a.md", sample("a.jsx#a", "\{validate(input)}\n").replace("```py", "```py \{1}"))
    stdout = "a.md:1: a.jsx#a: the source has changed\na.md:2: lost the highlight on line 1, `\{validate(input)}`\n"
    expect run_command("a.md") == CommandResult { exit_code: 1, stdout }
    expect read_file("a.md") == sample("a.jsx#a", "\{/*... validate input*/}\n")
  })
}

test "a line that's now hidden doesn't give its highlight to one like it" with scenarios {
  get = "app.get('/users', requireLogin, handleUsers)\n"
  post = get.replace("get", "post")
  with_files([("s.js", "start()\n// sample-hide\n{get}// sample-show\n{post}")], () => {
    expect_lost(2, "s.js", "start()\n{get}", "start()\n// ...\n{post}")
  })
}

test "a line that's now above the first region or below the last is lost" with scenarios {
  imports = "import express from 'express'\n"
  list = "app.get('/users', async (request, response) => \{\n  response.json(await db.all())\n})\n"
  add = "app.post('/users', async (request, response) => \{\n  await db.add(request.body)\n})\n"
  files: List<(Text, Text)> = [
    ("s.js", marked("imports", imports) + marked("list", list) + marked("add", add)),
  ]
  with_files(files, () => {
    expect_lost(3, "s.js#imports list", "{imports}// ...\n{add}", imports + list)
    expect_lost(1, "s.js#add", list, add)
    expect_lost(3, "s.js#add", list, add)
  })
}

test "an edited line is lost if the file has its old text above the region" with scenarios {
  send = "sendMessage(recipient, subject, body)\n"
  edited = "connect()\nsendMessage(recipient, subject, body, 3)\n"
  with_files([("a.js", send + marked("r", edited))], () => {
    expect_lost(2, "a.js#r", "connect()\n{send}", edited)
  })
}

// OLD is where the file may have the old line, and NEW is where the sample had it.
table Unshown | source: Str                                       | target: Str {
  above       | "OLD|# sample-begin a|start()|NEW|# sample-end a" | "f#a"
  below       | "# sample-begin a|start()|NEW|# sample-end a|def f():|  OLD" | "f#a"
  hidden      | "start()|NEW|# sample-hide|\tOLD |OLD|# sample-show" | "f"
  folded      | "start()|NEW|end()|# sample-begin b|def f():|  OLD|# sample-end b" | "f without b"
}

test "wherever the file keeps an old line out of sight, it only goes to its own text" {
  (place, get) = (each(Unshown.all), "app.get('/users', authenticate, handler)")
  (unshown, shown) = (each(get, "other()"), get.replace("get", each("get", "post")))
  source = place.source.replace("OLD", unshown).replace("NEW", shown)
  excerpt = excerpt_from(source, place.target)
  partner = align_with(["start()", Text(get)], excerpt).forward[1]
  if unshown == get and shown != get { expect partner is none } else { expect partner == 1 }
}

test "a line that's still shown is followed, whatever the rest of its file has" with scenarios {
  copied = "setup()\nconnect()\nsend()\n"
  wrapped =
    "try \{\n  connect(database)\n  sendMessage(recipient, subject, body, 3)\n} finally \{}\n"
  (source, old_code, new_code) = each(
    ("connect()\nsend()\n{marked("r", copied)}send()\n", "connect()\nsend()\n", copied),
    (
      "{marked("r", wrapped)}close()\n",
      "connect(database)\nsendMessage(recipient, subject, body)\n",
      wrapped,
    ),
  )
  with_files([("a.js", source)], () => {
    write_file(
      "p.md",
      "<!-- sample: a.js#r -->\n```js \{1-2}\n{old_code}```\nIt sends on line 2.\n",
    )
    expect run_command("p.md")
      == CommandResult { stdout: "p.md:1: a.js#r: the source has changed\n" }
    expect read_file("p.md")
      == "<!-- sample: a.js#r -->\n```js \{2-3}\n{new_code}```\nIt sends on line 3.\n"
  })
}
