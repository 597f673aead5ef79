// What a sample can show: a whole file, several regions, and folds.
import server/scenarios { CommandResult, read_file, run_command, write_file }
import ./main { with_files }
import ./runs { sample }

const server = """
  #!/usr/bin/env node
  // sample-begin imports
  const express = require('express')
  // sample-end imports
  const log = require('./log')

  // sample-begin app
  function makeApp(db) \{
    const app = express()

    // sample-begin list
    app.get('/users', listUsers(db))
    // sample-end list

    // sample-begin add
    app.post('/users', addUser(db))
    // sample-end add

    // sample-hide
    // sample-begin key
    app.set('key', 'k-123')
    // sample-end key
    // sample-show
    return app
  }
  // sample-end app
  """

const whole_app = """
  function makeApp(db) \{
    const app = express()

    app.get('/users', listUsers(db))

    app.post('/users', addUser(db))

    // ...
    return app
  }

  """

const server_top = """
  #!/usr/bin/env node
  const express = require('express')
  const log = require('./log')


  """

const index_page = """
  <body>
    <!-- sample-begin top -->
    <h1>Shop</h1>
    <!-- sample-begin nav the menu -->
    <a href="/">Home</a>
    <!-- sample-begin rest -->
    <a href="/cart">Cart</a>
    <!-- sample-end nav -->
    <hr>
    <!-- sample-end top -->
    <p>Welcome</p>
    <!-- sample-end rest -->
  </body>
  """

const bad_program = """
  # sample-begin a
  one()
  # sample-begin b
  two()
  # sample-end b
  # sample-begin b
  three()
  # sample-end b
  # sample-end a
  # sample-hide
  secret()
  """

pub const shop_files: List<(Text, Text)> = [
  ("server.js", server),
  ("index.html", index_page),
  ("bad.py", bad_program),
  ("package.json", "\u{feff}\{\n  \"name\": \"shop\"\n}"),
  ("my app/empty.txt", ""),
]

// A stale sample of the target gets this code, and then passes --check.
fn expect_shown(target: Str, code: Str) {
  with_files(shop_files, () => {
    write_file("p.md", sample(target, "old()\n"))
    stdout = "p.md:1: {target}: the source has changed\n"
    expect run_command("--check p.md") == CommandResult { exit_code: 1, stdout }
    expect run_command("p.md") == CommandResult { stdout }
    expect read_file("p.md") == sample(target, code)
    expect run_command("--check p.md") == CommandResult {}
  })
}

test "a whole file is shown" with scenarios {
  (target, code) = each(
    ("package.json", "\{\n  \"name\": \"shop\"\n}\n"),
    ("server.js", "{server_top}{whole_app}"),
    ("my app/empty.txt", ""),
  )
  expect_shown(target, code)
}

test "several regions are shown in the file's order, and each line once" with scenarios {
  (list, add) = ("app.get('/users', listUsers(db))\n", "app.post('/users', addUser(db))\n")
  (target, code) = each(
    ("server.js#add imports", "const express = require('express')\n// ...\n  {add}"),
    ("server.js#list add list", "{list}\n{add}"),
    ("server.js#key app", whole_app),
    ("server.js#list key", "{list}// ...\napp.set('key', 'k-123')\n"),
    (
      "index.html#rest nav",
      "<a href=\"/\">Home</a>\n<a href=\"/cart\">Cart</a>\n<hr>\n<p>Welcome</p>\n",
    ),
  )
  expect_shown(target, code)
}

test "each region after without is folded" with scenarios {
  (target, code) = each(
    (
      "server.js#app without key list",
      whole_app.replace("app.get('/users', listUsers(db))", "// ..."),
    ),
    (
      "server.js#app without add key list",
      "function makeApp(db) \{\n  const app = express()\n\n  // ...\n\n  // ...\n  return app\n}\n",
    ),
    ("server.js without app", "{server_top}// ...\n"),
    ("index.html#top without nav", "<h1>Shop</h1>\n<!-- ... the menu -->\n<hr>\n"),
    ("index.html without rest nav", "<body>\n  <h1>Shop</h1>\n  <!-- ... the menu -->\n</body>\n"),
  )
  expect_shown(target, code)
}

const outside = "it isn't inside what the sample shows"

test "one bad name leaves the whole sample standing" with scenarios {
  (target, reason) = each(
    ("server.js#imports gone lost", "gone: no such region"),
    ("bad.py#a b", "b: the region is marked more than once"),
    ("bad.py", "the region's sample-hide and sample-show markers don't pair up"),
    ("server.js#", "no such region"),
    ("server.js#without", "no such region"),
    ("server.js#app without", "without: no such region"),
    ("server.js without gone", "gone: no such region"),
    ("server.js#gone without list", "gone: no such region"),
    ("server.js#app  without  imports gone", "imports: {outside}"),
    ("server.js#app without imports", "imports: {outside}"),
    ("server.js#app without app", "app: {outside}"),
    ("index.html#top without rest", "rest: {outside}"),
    ("index.html#top nav without rest", "rest: {outside}"),
    ("bad.py#a without b", "b: the region is marked more than once"),
  )
  with_files(shop_files, () => {
    page = sample(target, "old()\n")
    write_file("p.md", page + sample("package.json", ""))
    stdout =
      "p.md:1: {target}: not refreshed: {reason}\np.md:5: package.json: the source has changed\n"
    expect run_command("p.md") == CommandResult { exit_code: 1, stdout }
    expect read_file("p.md") == page + sample("package.json", "\{\n  \"name\": \"shop\"\n}\n")
  })
}
