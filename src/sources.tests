// Which files can be sources: those below the root, unless they're pages that the run refreshes.
import server/scenarios { CommandResult, check_concurrent, read_file, run_command, write_file }
import ./main { with_files }
import ./runs { fresh_page, greeting_files, marked, sample, source_is_page, stale_page }

test "a sample that can't be had stands, and the others are refreshed" with scenarios {
  (target, reason) = each(
    ("app.py#gone", "no such region"),
    ("app.py#twice", "the region is marked more than once"),
    ("gone.py#greet", "./gone.py: no such file or folder"),
    ("../app.py#greet", "the file has to be below the root folder"),
    ("/etc/passwd#greet", "the file has to be below the root folder"),
    ("", "expected FILE#REGION"),
  )
  with_files(greeting_files, () => {
    broken = "\n" + sample(target, "old\n")
    write_file("a.md", stale_page() + broken)
    stdout =
      "a.md:2: app.py#greet: the source has changed\na.md:9: {target}: not refreshed: {reason}\n"
    expect run_command("a.md") == CommandResult { exit_code: 1, stdout }
    expect read_file("a.md") == fresh_page() + broken
  })
}

test "sources are named from the root" with scenarios {
  with_files(greeting_files, () => {
    write_file("v2/app.py", "# sample-begin greet\nhello()\n# sample-end greet\n")
    expect run_command("--root v2 a.md").exit_code == 0
    expect read_file("a.md") == stale_page().replace("print(name)", "hello()")
  })
}

test "a whole file has to be below the root, and can't be a page of the run" with scenarios {
  with_files([], () => {
    standing = sample("../secret.txt", "old()\n") + sample("p.md", "old()\n")
    write_file("secret.txt", "k-123\n")
    write_file("docs/package.json", "\{}\n")
    write_file("docs/p.md", standing + sample("package.json", "old()\n"))
    stdout = """
      docs/p.md:1: ../secret.txt: not refreshed: the file has to be below the root folder
      docs/p.md:5: p.md: {source_is_page}
      docs/p.md:9: package.json: the source has changed

      """
    expect run_command("--root docs docs/p.md") == CommandResult { exit_code: 1, stdout }
    expect read_file("docs/p.md") == standing + sample("package.json", "\{}\n")
  })
}

test "a sample of a region that it's in stands" with scenarios {
  (option, name) = (each("", "--check "), each("a.md", "./a.md"))
  with_files([], () => {
    page = marked("q", "Hello\n\n{sample("a.md#q", "")}\n", :html)
    write_file("a.md", page)
    expect run_command("{option}{name}")
      == CommandResult { exit_code: 1, stdout: "{name}:4: a.md#q: {source_is_page}\n" }
    expect read_file("a.md") == page
  })
}

test "a sample of another page's sample stands, unless that page is outside the run"
    with scenarios {
  with_files(greeting_files, () => {
    write_file("a.md", marked("q", "{stale_page()}\n", :html))
    write_file("b.md", sample("a.md#q", "stale\n"))
    stdout = "b.md:1: a.md#q: {source_is_page}\na.md:3: app.py#greet: the source has changed\n"
    expect run_command("b.md a.md") == CommandResult { exit_code: 1, stdout }
    expect read_file("a.md") == marked("q", "{fresh_page()}\n", :html)
    expect read_file("b.md") == sample("a.md#q", "stale\n")

    expect run_command("b.md")
      == CommandResult { stdout: "b.md:1: a.md#q: the source has changed\n" }
    expect read_file("b.md") == "<!-- sample: a.md#q -->\n````py\n{fresh_page()}\n````\n"
  })
}

test "a page that only quotes a sample is a source like any other" with scenarios {
  with_files(greeting_files, () => {
    write_file("a.md", marked("q", "~~~\n{stale_page()}\n~~~\n", :html))
    write_file("b.md", sample("a.md#q", ""))
    expect run_command(".")
      == CommandResult { stdout: "./b.md:1: a.md#q: the source has changed\n" }
  })
}

type PageNumber = Int where 0 <= it < 3

type Source = no_sample | program | page(PageNumber)

table Spelling | before: Str {
  plain        | "docs/"
  dotted       | "./docs/./"
  roundabout   | "docs/../docs//"
  absolute     | "/here/docs/"
  other_case   | "DOCS/"
}

data Operand { page: PageNumber, spelling: Spelling }

test "whichever pages are each other's sources, a second run changes nothing" (
  sources: [Source; 3],
  first: Operand,
  rest: List<Operand>,
  is_check: Bool,
) with scenarios {
  set_time_limit(120s)
  operands = [first][..] + rest.first_items(3)
  names = operands.map(operand => "{operand.spelling.before}{operand.page}.md").join(" ")
  texts = sources.map(source => {
    text = match source {
      :no_sample => "Text"
      :program => sample("app.py#greet", "stale\n")
      :page(number) => sample("./docs/{number}.md#q", "stale\n")
    }

    marked("q", "{text}\n", :html)
  })

  is_in_run = [0, 1, 2].map(number => operands.any(operand => operand.page == number))
  with_files(greeting_files, () => {
    scenarios.main_host().edit_disk(disk => { disk.ignores_case = true })
    for at, text in texts { write_file("docs/{at}.md", text) }
    first_run = run_command(if is_check { "--check {names}" } else { names })
    once = [0, 1, 2].map(at => read_file("docs/{at}.md"))
    for at, source in sources {
      stands = source is :page(number) and is_in_run[number] and sources[number] is not :no_sample
      is_refreshed = is_in_run[at] and source is not :no_sample and not stands and not is_check
      expect (once[at] != texts[at]) == is_refreshed
      expect first_run.stdout.lines()
          .any(line => line.contains("{at}.md:") and line.ends_with(source_is_page))
        == (is_in_run[at] and stands)
    }

    if is_check { return }
    second_run = run_command(names)
    expect [0, 1, 2].map(at => read_file("docs/{at}.md")) == once
    expect second_run.stdout.lines()
      == first_run.stdout.lines().filter(line => line.ends_with(source_is_page))
    expect second_run.exit_code == first_run.exit_code
  })
}

test "a page is still known as a source while another run saves it" with scenarios {
  with_files(greeting_files, () => {
    write_file("a.md", marked("q", "{stale_page()}\n", :html))
    write_file("b.md", sample("a.md#q", "stale\n"))
    check_concurrent("--check b.md a.md", "a.md")
  })
}
