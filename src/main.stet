// The command: refreshes each page in place, and reports on it.
import cli
import io
import printf
import ./pages
import ./refresh { Note }
import ./sources { Sources }

// Refreshes the code samples in Markdown pages from their source files.
data Options {
  pages: Pages,
  root: cli.File?,  // the folder that source files are named from (default: the current one)
}

type Pages = List<cli.File> where it.size > 0, "name at least one page"

Options is cli.Cli { pages as "PAGE", root as "--root DIR" }

const fine: u8 = 0
const needs_attention: u8 = 1
const failed: u8 = 2

fn refreshed(path: Path, page: [u8], edit sources: Sources) -> refresh.Refreshed {
  text = page.utf8() else fail io.error(path, :not_utf8)
  refresh.refresh(text, target => sources.look_up(target))
}

// Returns the notes on the page, with their line numbers.
fn refresh_page(path: Path, edit sources: Sources) -> List<(Int, Note)> {
  if not pages.may_have_samples(io.read(path)) { return [] }

  // `update` starts again if an editor saves the page meanwhile, and leaves an unchanged one alone.
  var notes = List<(Int, Note)>()
  io.update(path, current => {
    outcome = refreshed(path, current else fail io.error(path, :missing), edit sources)
    notes = outcome.numbered_notes()
    copy outcome.text.bytes
  })

  notes
}

fn report_failure(failure: io.Error) -> u8 {
  io.print_error("refresh-samples: {failure.unquoted()}")
  failed
}

// Returns the exit code that this page calls for.
fn run_page(path: Path, edit sources: Sources) -> u8 {
  notes = refresh_page(path, edit sources) catch e { return report_failure(e) }
  for (line, note) in notes {
    Console.print(printf.replace_control_chars("{path.display()}:{line}: {note.message}"))
  }

  if notes.any(((_, note)) => note.is_problem) { needs_attention } else { fine }
}

fn main() -> u8 {
  options = cli.read<Options>("refresh-samples") catch e { return cli.report(e) }
  var sources = Sources.new(options.root?.path() else "."), exit_code = fine
  for page in options.pages {
    exit_code = max(exit_code, run_page(page.path(), edit sources))
  }

  exit_code
}
