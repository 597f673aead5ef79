// Reads the excerpt that a sample names from the files below the root folder.
import file_details
import io
import ./excerpts { Excerpt }
import ./markers { Line }
import ./pages
import ./targets

// `unavailable` holds the reason, for the user.
pub type Lookup = found(Excerpt) | unavailable(Text)

// Each file is read once, so that all of a run's samples show the same version of it.
pub type Sources {
  root: Path,
  run_pages: List<Path>,
  files: Map<Text, Frozen<List<Line>>> = Map(),
  changing: Set<Text> = Set(),  // the files that turned out to be among the run's pages
}

pub fn Sources.new(take root: Path, take run_pages: List<Path>) -> Sources {
  Sources { root, run_pages }
}

// Whether saving one of the run's pages would change the source, however each is named. A save
// gives a page a new identity, so these can't be noted when the run begins.
fn Sources.is_run_page(self, source: Path) -> Bool {
  loop {
    stat = io.stat(source) else fail io.error(source, :missing)
    is_page = @run_pages.any(page => {
      io.stat(page) is some(other) and other.is_same_file(stat) and not is_hard_link(source, page)
    })

    // If the source has been saved meanwhile, its page may have been missed.
    if is_page or io.stat(source) == stat { return is_page }
  }
}

// Whether two paths to one file are separate names for it. Saving one leaves the other as it was.
fn is_hard_link(source: Path, page: Path) -> Bool {
  file_details.metadata(source, follow: true)?.links != 1 and not io.is_within(source, page)
}

// Fails if the file can't be read.
fn Sources.load(edit self, file: Str, path: Path) {
  text = io.read_text(path)
  if pages.has_samples(text) and @is_run_page(path) {
    @changing.add(file)
  } else {
    @files[file] = Frozen.of(markers.read_lines(text))
  }
}

// `written` is the target, as the sample's comment has it.
pub fn Sources.look_up(edit self, written: Str) -> Lookup {
  // What's found is the named parts of the named file, as it was read.
  claim if result is :found(excerpt) {
    named = targets.read(written)
    @files.get(named.file) is some(lines) and excerpt == excerpts.extract(lines, named)
  }

  if written.is_empty() { return :unavailable("expected FILE#REGION") }
  target = targets.read(written)
  file = target.file
  if not @files.has(file) and not @changing.has(file) {
    path = @root.inside(file.trim_prefix("./"))
      else return :unavailable("the file has to be below the root folder")
    @load(file, path) catch e { return :unavailable(e.unquoted()) }
  }

  if @changing.has(file) {
    return :unavailable("the source is a page that this run refreshes")
  }

  lines = @files.get(file) else panic("the file has been read")
  :found(excerpts.extract(lines, target) catch refusal { return :unavailable(refusal.reason()) })
}
