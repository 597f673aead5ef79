// Reads the excerpt that a sample names from the files below the root folder.
import file_details
import io
import ./excerpts { Excerpt }
import ./folders { Choice, Marked }
import ./markers { SourceLine }
import ./pages
import ./targets { Target }

// `unavailable` holds the reason, for the user.
pub type Lookup = found(Excerpt) | unavailable(Text)

const outside_root = "the file has to be below the root folder"

type Search = done(List<Marked>) | failed(Text)

// Each file is loaded once, so that all of a run's samples show the same version of it. It's also
// searched just once, however many of the folders above it are named.
pub type Sources {
  root: Path,
  run_pages: List<Path>,
  files: Map<Text, Frozen<List<SourceLine>>> = Map(),
  changing: Set<Text> = Set(),            // the files that turned out to be among the run's pages
  searches: Map<Text, Search> = Map(),    // by folder
  regions: Map<Text, Set<Text>> = Map(),  // by file
}

pub fn Sources.new(take root: Path, take run_pages: List<Path>) -> Sources {
  Sources { root, run_pages }
}

// Whether saving one of the run's pages would change the source, however each is named. A save
// gives a page a new identity, so these can't be noted when the run begins.
fn Sources.is_run_page(self, source: Path) -> Bool {
  loop {
    stat = io.stat(source) else fail io.error(source, :missing)
    is_page = @run_pages.any(page => {
      io.stat(page) is some(other) and other.is_same_file(stat) and not is_hard_link(source, page)
    })

    // If the source has been saved meanwhile, its page may have been missed.
    if is_page or io.stat(source) == stat { return is_page }
  }
}

// Whether two paths to one file are separate names for it. Saving one leaves the other as it was.
fn is_hard_link(source: Path, page: Path) -> Bool {
  file_details.metadata(source, follow: true)?.links != 1 and not io.is_within(source, page)
}

// Fails if the file can't be read.
fn Sources.load(edit self, file: Str, path: Path) {
  text = io.read_text(path)
  if pages.has_samples(text) and @is_run_page(path) {
    @changing.add(file)
  } else {
    @files[file] = Frozen.of(markers.read_lines(text))
  }
}

fn Sources.regions_in(self, file: Str) -> Set<Text> {
  path = @root.inside(file) else panic("a listed file is below the root")
  text = folders.text_of(path) else return Set()
  names = markers.region_names(text)
  if names.is_empty() or not pages.may_have_samples(text) { return names }

  // A refresh removes any marker from a sample's code, and a second run has to find the same files.
  lasting = markers.region_names(pages.without_sample_code(text))
  if lasting != names and @is_run_page(path) { lasting } else { names }
}

// Fails if anything can't be read, since it may have a region that another file has too.
fn Sources.search(edit self, folder: Str) -> List<Marked> {
  // It only lists and opens paths from `inside`, which neither `..` nor a link can lead out of.
  claim before io.walk(path, _, _) {
    path == (old @root) or (old @root).inside(folder.trim_suffix("/")) == path
  }

  claim before io.open(path) {
    any file: Text { (old @root).inside(file) == path }
  }

  claim never uses files except [
    io.walk,
    io.open,
    io.File.read_exact,
    io.File.read_all,
    io.stat,
    io.is_within,
    file_details.metadata,
  ]

  var found = List<Marked>()
  for file in folders.files_in(@root, folder) {
    if not @regions.has(file) { @regions[file] = @regions_in(file) }
    regions = @regions.get(file) else panic("the file has been searched")
    if not regions.is_empty() { found.push(Marked { file, regions }) }
  }

  found
}

// There's none for a folder that hasn't been searched.
spec fn Sources.choice_for(self, target: Target) -> Choice? {
  if not target.is_folder() { return :file(target.file) }
  some(:done(files)) = @searches.get(target.file.trim_prefix("./")) else return none
  folders.choose(files, target.shown)
}

// The file that the target names, or the one in its folder that has its regions.
fn Sources.file_of(edit self, target: Target) -> Choice {
  // If a folder below the root has been searched for some regions, the choice there is the answer.
  claim if @choice_for(target) is some(choice)
      and not target.shown.is_empty()
      and folders.path_of(@root, target.file.trim_prefix("./")) is not none {
    result == choice
  }

  if not target.is_folder() { return :file(target.file) }
  folder = target.file.trim_prefix("./")
  if folders.path_of(@root, folder) is none { return :refused(outside_root) }
  if target.shown.is_empty() { return :refused("a folder needs a region") }
  if not @searches.has(folder) {
    search: Search = :done(@search(folder)) catch e { :failed(e.unquoted()) }
    @searches[folder] = search
  }

  match @searches.get(folder) else panic("the folder has been searched") {
    :done(files) => folders.choose(files, target.shown)
    :failed(reason) => :refused(reason)
  }
}

fn Sources.look_up_in_file(edit self, target: Target) -> Lookup {
  // What's found is the named parts of the named file, as it was read.
  claim if result is :found(excerpt) {
    @files.get(target.file) is some(lines) and excerpt == excerpts.extract(lines, target)
  }

  file = target.file
  if not @files.has(file) and not @changing.has(file) {
    path = @root.inside(file.trim_prefix("./")) else return :unavailable(outside_root)
    @load(file, path) catch e { return :unavailable(e.unquoted()) }
  }

  if @changing.has(file) {
    return :unavailable("the source is a page that this run refreshes")
  }

  lines = @files.get(file) else panic("the file has been read")
  :found(excerpts.extract(lines, target) catch refusal { return :unavailable(refusal.reason()) })
}

// `written` is the target, as the sample's comment has it.
pub fn Sources.look_up(edit self, written: Str) -> Lookup {
  // What's found is the named parts of the named file, or of the one that's chosen in the folder.
  claim if result is :found(excerpt) {
    named = targets.read(written)
    @choice_for(named) is some(:file(file))
      and @files.get(file) is some(lines)
      and excerpt == excerpts.extract(lines, Target { ..named, file })
  }

  // Once a file is chosen, the answer is the one for that file, even if it's a refusal.
  claim after Sources.file_of(_, named) returned :file(file) {
    any Sources.look_up_in_file(_, asked) returned answer {
      asked == Target { ..named, file } and answer == result
    }
  }

  if written.is_empty() { return :unavailable("expected FILE#REGION") }
  target = targets.read(written)
  match @file_of(target) {
    :file(file) => @look_up_in_file(Target { ..target, file })
    :refused(reason) => :unavailable(reason)
  }
}
