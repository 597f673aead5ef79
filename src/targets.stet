// Reads what a sample's comment names, such as `package.json` or `server.js#imports add`.

pub data Target {
  file: Text,
  shown: List<Text> = [],  // the regions, or none for the whole file
}

// Whether it's just FILE#REGION.
pub fn Target.is_plain(self) -> Bool { @shown.size == 1 }

fn names_in(text: Str) -> List<Text> { text.words().map(word => Text(word)) }

pub fn read(text: Str) -> Target {
  (file, some(rest)) = text.cut_last('#') else return Target { file: text }
  names = names_in(rest)

  // A name that's been forgotten mustn't show the whole file.
  if names.is_empty() { return Target { file, shown: [""] } }
  Target { file, shown: names }
}

test read {
  "my app/a.json" => Target { file: "my app/a.json", shown: [] }
  "c#/a.cs#main"  => Target { file: "c#/a.cs", shown: ["main"] }
  "a.js#b  a b"   => Target { file: "a.js", shown: ["b", "a", "b"] }
  "a.js#"         => Target { file: "a.js", shown: [""] }
}
