// The command: refreshes each page in place, and reports on it.
import cli
import io
import printf
import system { Stdout }
import ./folders
import ./pages
import ./plans { Note }
import ./refresh
import ./sources { Sources }

// Refreshes the code samples in Markdown pages from their source files. A PAGE may be a folder.
data Options {
  pages: Pages,
  check: Bool,      // change nothing, and exit with 1 if a sample is out of date
  root: cli.File?,  // the folder that source files are named from (default: the current one)
}

type Pages = List<cli.File> where it.size > 0, "name at least one page"

Options is cli.Cli { pages as "PAGE", root as "--root DIR" }

const fine: u8 = 0
const needs_attention: u8 = 1
const failed: u8 = 2

fn refreshed(path: Path, page: [u8], edit sources: Sources) -> refresh.Refreshed {
  text = page.utf8() else fail io.error(path, :not_utf8)
  refresh.refresh(text, target => sources.look_up(target))
}

fn report_line(path: Path, line: Int, note: Note) -> Text {
  printf.replace_control_chars("{path.display()}:{line}: {note.message}")
}

// Prints the notes, with their line numbers, and returns the exit code that they call for.
fn report(path: Path, notes: [(Int, Note)], is_check: Bool) -> u8 {
  claim every (line, note) in notes {
    any Console.print(printed) returned _ { printed == report_line(path, line, note) }
  }

  // It doesn't return until the system has taken all that it printed.
  claim if succeeds {
    after Console.print(_) returned _ { Stdout.flush returned :done }
  }

  claim if succeeds and notes.any(((_, note)) => note.is_problem) { result == needs_attention }

  if notes.is_empty() { return fine }
  for (line, note) in notes { Console.print(report_line(path, line, note)) }
  if Stdout.flush() is :failed(reason) { fail io.Error { path: "standard output", reason } }
  if notes.any(((_, note)) => note.is_problem or is_check) { needs_attention } else { fine }
}

// Returns false if something else has saved the page since it was read.
fn save_if_unchanged(path: Path, as_read: [u8], text: Str) -> Bool {
  var is_unchanged = false
  io.update(path, found => {
    current = found else fail io.error(path, :missing)
    is_unchanged = current == as_read
    if is_unchanged { copy text.bytes } else { copy current }
  })

  is_unchanged
}

// Returns the exit code that this page calls for.
fn refresh_page(path: Path, edit sources: Sources, is_check: Bool) -> u8 {
  claim if is_check { io.update never called }

  loop {
    page = io.read(path)
    if not pages.may_have_samples(page) { return fine }
    outcome = refreshed(path, page, edit sources)
    if is_check { return report(path, outcome.unsaved_notes(), is_check) }

    // This comes before the save, since no later run can tell that a highlight was dropped.
    exit_code = report(path, outcome.numbered_notes(), is_check)
    if save_if_unchanged(path, page, outcome.text) { return exit_code }
  }
}

fn report_failure(failure: io.Error) -> u8 {
  io.print_error("refresh-samples: {failure.unquoted()}")
  failed
}

fn is_page_name(name: Str) -> Bool {
  [".md", ".markdown", ".mdx"].any(extension => name.lower_ascii().ends_with(extension))
}

// The page itself, or the pages below it if it's a folder.
fn pages_at(path: Path) -> List<Path> {
  if io.stat(path)?.kind != :folder { return [path] }
  io.walk(path, enter: folders.is_searched)
    .filter(entry => entry.stat.kind == :file and is_page_name(entry.name))
    .map(entry => entry.path)
}

fn run(options: Options) -> u8 {
  // With --check, nothing is written.
  claim if options.check { io.update never called }
  claim never uses files except [files.read, io.update]

  var run_pages = List<Path>(), exit_code = fine
  for operand in options.pages {
    found = pages_at(operand.path()) catch e {
      exit_code = report_failure(e)
      continue
    }

    run_pages.append(found)
  }

  var sources = Sources.new(options.root?.path() else ".", run_pages)
  for page in run_pages {
    page_code = refresh_page(page, edit sources, options.check) catch e { report_failure(e) }
    exit_code = max(exit_code, page_code)
  }

  exit_code
}

fn main() -> u8 {
  run(cli.read<Options>("refresh-samples") catch e { return cli.report(e) })
}
