// The command: its options, its exit codes and saving a page. These run the real main on a
// simulated machine. The tests of any other rule are beside the module that has it.
import sim
import system { FakeDisk }
import server/scenarios {
  CommandResult, check_all_or_nothing, check_concurrent, read_file, run_command, write_file,
}
import ./runs { fresh_page, greeting_files, sample, stale_page }

// Plays the scene on a machine that has the tool and just these files.
pub fn with_files(files: [(Text, Text)], scene: fn()) {
  scenarios.run(main, autostart: false, () => {
    for (name, text) in files { write_file(name, text) }
    scene()
  })
}

test "a page is refreshed in place, once" with scenarios {
  with_files(greeting_files, () => {
    expect run_command("a.md")
      == CommandResult { stdout: "a.md:2: app.py#greet: the source has changed\n" }
    expect read_file("a.md") == fresh_page()
    expect run_command("a.md") == CommandResult {}
    expect read_file("a.md") == fresh_page()
  })
}

test "a folder's samples are refreshed inside a list, and around backticks" with scenarios {
  in_list = """
    1. Run it:

       <!-- sample: a.py -->
       ```py hl_lines="1 2"
       connect()
       send()
       ```

       See lines 1-2.

    """
  notes = sample("a.py", "connect()\nsend()\n")
  files: List<(Text, Text)> = [
    ("a.py", "setup()\nconnect()\nsend()\n"),
    ("n.txt", "```\n"),
    ("docs/p.md", in_list),
    ("docs/q.md", "<!-- sample: n.txt -->\n```\n```\n"),
    ("docs/notes.txt", notes),
  ]
  with_files(files, () => {
    stdout =
      "docs/p.md:3: a.py: the source has changed\ndocs/q.md:1: n.txt: the source has changed\n"
    expect run_command("docs") == CommandResult { stdout }
    expect read_file("docs/p.md")
      == in_list.replace("1-2", "2-3").replace("1 2", "2-3").replace("conn", "setup()\n   conn")
    expect read_file("docs/q.md") == "<!-- sample: n.txt -->\n````\n```\n````\n"
    expect read_file("docs/notes.txt") == notes
    expect run_command("--check docs") == CommandResult {}
  })
}

test "a folder stands for the Markdown pages below it" with scenarios {
  with_files(greeting_files, () => {
    searched = ["docs/b.md", "docs/c/d.MDX"]
    skipped = ["docs/e.txt", "docs/c/.git/f.md", "docs/node_modules/g.md"]
    for name in searched[..] + skipped { write_file(name, stale_page()) }
    write_file("docs/no-samples.md", concat(["```\n", [0xe9]]))

    stdout = searched.map(name => "{name}:2: app.py#greet: the source has changed\n").join("")
    expect run_command("docs") == CommandResult { stdout }
    for name in searched { expect read_file(name) == fresh_page() }
    for name in skipped { expect read_file(name) == stale_page() }
  })
}

test "--check reports what would happen, and changes nothing" with scenarios {
  with_files(greeting_files, () => {
    page = stale_page() + "\n" + sample("app.py#greet", "")
    write_file("a.md", page)
    stdout = [2, 7].map(line => "a.md:{line}: app.py#greet: the source has changed\n").join("")
    expect run_command("--check a.md") == CommandResult { exit_code: 1, stdout }
    expect read_file("a.md") == page
    expect run_command("a.md").exit_code == 0
    expect run_command("--check a.md") == CommandResult {}
  })
}

const readme: [u8] = embed "../README.md"

test "--check passes README.md, which only quotes samples" with scenarios {
  with_files([], () => {
    write_file("README.md", readme)
    expect run_command("--check README.md") == CommandResult {}
  })
}

test "a page that can't be read doesn't stop the others" with scenarios {
  with_files(greeting_files, () => {
    write_file("latin.md", concat([stale_page(), [0xe9]]))
    expect run_command("gone.md latin.md a.md") == CommandResult {
      exit_code: 2,
      stdout: "a.md:2: app.py#greet: the source has changed\n",
      stderr: "refresh-samples: gone.md: no such file or folder\nrefresh-samples: latin.md: it isn't UTF-8 text\n",
    }

    expect run_command("").exit_code == 2
  })
}

test "the worst of the pages' exit codes is the run's" with scenarios {
  files: List<(Text, Text)> = [
    ("a.js", "setup()\nconnect()\nsend()\n"),
    ("open.md", "<!-- sample: a.js -->\n```js\nconnect()\n\nMore prose.\n"),
    ("p.md", sample("a.js", "connect()\nsend()\n")),
  ]
  with_files(files, () => {
    expect run_command("gone.md open.md p.md") == CommandResult {
      exit_code: 2,
      stdout: "open.md:2: page not refreshed: this code block isn't closed\np.md:1: a.js: the source has changed\n",
      stderr: "refresh-samples: gone.md: no such file or folder\n",
    }
  })
}

test "what an editor saves while the report is printed isn't overwritten"
    with Fs, Disk, FileInfo, FileControl = FakeDisk.new() {
  io.save("a.md", "edited")
  expect not save_if_unchanged("a.md", "as read", "refreshed")
  expect io.read_text("a.md") == "edited"
  expect save_if_unchanged("a.md", "edited", "refreshed")
  expect io.read_text("a.md") == "refreshed"
}

test "two runs at once act as if one ran after the other" with scenarios {
  second = each("a.md", "--check a.md", ".")
  with_files(greeting_files, () => check_concurrent("a.md", second))
}

test "whatever fails, the page is the old one or the new one" with scenarios {
  with_files(greeting_files, () => check_all_or_nothing("a.md"))
}

test "whatever fails, a highlight isn't dropped before it has been reported" with scenarios {
  with_files(greeting_files, () => {
    page = sample("app.py#greet", "gone()\n").replace("```py", "```py \{1}")
    write_file("a.md", page)
    var printed = ""
    simulate(() => { printed = run_command("a.md").stdout })
    expect read_file("a.md") == page or printed.contains("a.md:2: lost the highlight on line 1,")
  })
}
