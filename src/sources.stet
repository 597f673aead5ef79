// Reads the excerpt that a sample names from the files below the root folder.
import io
import ./excerpts { Excerpt }
import ./markers { Line }

// `unavailable` holds the reason, for the user.
pub type Lookup = found(Excerpt) | unavailable(Text)

// Each file is read once, so that all of a run's samples show the same version of it.
pub type Sources { root: Path, files: Map<Text, List<Line>> }

pub fn Sources.new(take root: Path) -> Sources { Sources { root, files: Map() } }

// `target` is FILE#REGION.
pub fn Sources.look_up(edit self, target: Str) -> Lookup {
  // What's found is the named region of the named file, as it was read.
  claim if result is :found(excerpt) {
    target.cut_last('#') is (file, some(region))
      and @files.get(file) is some(lines)
      and excerpt == excerpts.extract(lines, region)
  }

  (file, some(region)) = target.cut_last('#') else return :unavailable("expected FILE#REGION")
  if not @files.has(file) {
    path = @root.inside(file.trim_prefix("./"))
      else return :unavailable("the file has to be below the root folder")
    text = io.read_text(path) catch e { return :unavailable(e.unquoted()) }
    @files[file] = markers.read_lines(text)
  }

  lines = @files.get(file) else panic("the file has been read")
  :found(excerpts.extract(lines, region) catch problem { return :unavailable(problem.message) })
}
