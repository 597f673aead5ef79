// Reads what a sample's comment names, such as `package.json` or
// `server.js#imports app without list`.

pub data Target {
  file: Text,               // or a folder to search
  shown: List<Text> = [],   // the regions, or none for the whole file
  folded: List<Text> = [],  // the regions after `without`
}

// Whether it's just FILE#REGION.
pub fn Target.is_plain(self) -> Bool { @shown.size == 1 and @folded.is_empty() }

pub fn Target.is_folder(self) -> Bool { @file.ends_with("/") }

fn names_in(text: Str) -> List<Text> { text.words().map(word => Text(word)) }

pub fn read(text: Str) -> Target {
  (file, some(rest)) = text.cut_last('#') else {
    (whole_file, folds) = text.cut_text(" without ")
    return Target { file: whole_file, folded: names_in(folds else "") }
  }

  // A name that's been forgotten mustn't show the whole file, or code that's meant to be folded.
  names = names_in(rest)
  if names.is_empty() { return Target { file, shown: [""] } }
  for at in 1..names.size - 1 {
    if names[at] == "without" {
      return Target { file, shown: names[..at], folded: names[at + 1..] }
    }
  }

  Target { file, shown: names }
}

fn parts_of(text: Str) -> (Text, List<Text>, List<Text>) {
  target = read(text)
  (target.file, target.shown, target.folded)
}

test parts_of {
  "my app/a.json"           => ("my app/a.json", [], [])
  "c#/a.cs#main"            => ("c#/a.cs", ["main"], [])
  "a.js#b  a b"             => ("a.js", ["b", "a", "b"], [])
  "a.js#"                   => ("a.js", [""], [])
  "a.js#a b without c  d"   => ("a.js", ["a", "b"], ["c", "d"])
  "a b without c without d" => ("a b", [], ["c", "without", "d"])
  "a without b#c"           => ("a without b", ["c"], [])
  "a.js#without a"          => ("a.js", ["without", "a"], [])
  "a.js#without without a"  => ("a.js", ["without"], ["a"])
  "a.js#a without"          => ("a.js", ["a", "without"], [])
}
