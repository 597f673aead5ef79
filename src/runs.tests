// Pages and sources for the tests that run the whole command, each by `with_files` of main.tests.
import server/scenarios { CommandResult, read_file, run_command, write_file }

pub fn sample(target: Str, code: Str) -> Text { "<!-- sample: {target} -->\n```py\n{code}```\n" }

pub table Comment | opener: Str | closer: Str {
  slashes         | "//"        | ""
  html            | "<!--"      | " -->"
}

// The code, as a region with this name.
pub fn marked(name: Str, code: Str, comment: Comment = :slashes) -> Text {
  (opener, closer) = (comment.opener, comment.closer)
  "{opener} sample-begin {name}{closer}\n{code}{opener} sample-end {name}{closer}\n"
}

// A sample with a highlight and a mention on one line.
pub fn pointing_at(number: Int, target: Str, code: Str) -> Text {
  sample(target, code).replace("```py", "```py \{{number}}") + "See line {number}.\n"
}

const program = """
  def main():
      # sample-begin greet
      name = input()
      # sample-hide
      log(name)
      # sample-show
      print(name)
      # sample-end greet
      # sample-begin twice
      # sample-end twice
      # sample-begin twice
      # sample-end twice
  """

pub fn stale_page() -> Text { "Intro\n" + sample("app.py#greet", "print(name)\n") + "End" }

pub fn fresh_page() -> Text {
  "Intro\n" + sample("app.py#greet", "name = input()\n# ...\nprint(name)\n") + "End"
}

pub const greeting_files: List<(Text, Text)> = [("app.py", program), ("a.md", stale_page())]

pub const add_route = "app.post('/users', addUser)\n"

pub const source_is_page = "not refreshed: the source is a page that this run refreshes"

// Expects that line's highlight and mention to be lost and reported, as its code is replaced.
pub fn expect_lost(number: Int, target: Str, old_code: Str, new_code: Str) {
  write_file("p.md", pointing_at(number, target, old_code))
  request = "check \"line {number}\", and then remove its <!-- check line -->"
  stdout = """
    p.md:1: {target}: the source has changed
    p.md:2: lost the highlight on line {number}, `{old_code.lines()[number - 1].trim()}`
    p.md:{new_code.lines().size + 4}: {request}: its code is gone or has changed

    """
  page = sample(target, new_code) + "See line {number}<!-- check line -->.\n"
  expect run_command("p.md") == CommandResult { exit_code: 1, stdout }
  expect read_file("p.md") == page
  expect run_command("p.md").exit_code == 1
  expect read_file("p.md") == page
}
