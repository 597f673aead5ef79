// Searches a folder below the root for the files that have a sample's regions.
import io
import ./regions

// `folder` is its path below the one that's being searched.
pub fn is_searched(folder: Str) -> Bool {
  folder.split('/').all(name => not name.starts_with(".") and name != "node_modules")
}

// `folder` ends in a slash, and is empty for the root. There's no path if it's outside the root.
pub fn path_of(root: Path, folder: Str) -> Path? {
  if folder.is_empty() { root } else { root.inside(folder.trim_suffix("/")) }
}

// The files to search, named from the root. There are none if there's no such folder.
pub fn files_in(root: Path, folder: Str) -> List<Text> {
  path = path_of(root, folder) else return []
  if io.stat(path)?.kind != :folder { return [] }
  io.walk(path, enter: is_searched)
    .filter(entry => entry.stat.kind == :file)
    .map(entry => "{folder}{entry.name}")
}

// There's none if the file isn't UTF-8, or has gone since it was listed.
pub fn text_of(path: Path) -> Text? {
  file = io.open(path) catch io.Error { reason: :missing, .. } { return none }

  // A video or a program may be huge, and shows at once that it isn't text.
  if file.read_exact(0, 4096) is some(start) and start.trim_partial_char().utf8() is none {
    return none
  }

  file.read_all().into_text()
}

// A file that has markers, and the names in them.
pub data Marked { file: Text, regions: Set<Text> }

// The only file that has all of the regions, or else the reason why there isn't one.
pub type Choice = file(Text) | refused(Text)

spec fn has_all(marked: Marked, names: [Text]) -> Bool {
  every name in names { marked.regions.has(name) }
}

pub fn choose(files: [Marked], names: [Text]) -> Choice {
  claim (result is :file(_)) == (files.count(marked => has_all(marked, names)) == 1)
  claim if result is :file(file) {
    any marked in files { marked.file == file and has_all(marked, names) }
  }

  holders =
    files.filter(marked => names.all(name => marked.regions.has(name))).map(marked => marked.file)
  match holders {
    [] => :refused("not found in the folder")
    [file] => :file(file)
    [first, second] => :refused("{repeated}, in {first} and {second}")
    [first, second, ..] => :refused("{repeated}, in {first}, {second} and {holders.size - 2} more")
  }
}

const repeated = regions.Problem.ambiguous.message
