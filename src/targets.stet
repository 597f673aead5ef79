// Reads what a sample's comment names, such as `package.json` or `server.js#app`.

pub data Target {
  file: Text,
  shown: List<Text> = [],  // the regions, or none for the whole file
}

pub fn read(text: Str) -> Target {
  (file, some(region)) = text.cut_last('#') else return Target { file: text }
  Target { file, shown: [region] }
}

test read {
  "my app/a.json" => Target { file: "my app/a.json", shown: [] }
  "c#/a.cs#main"  => Target { file: "c#/a.cs", shown: ["main"] }
  "a.js#"         => Target { file: "a.js", shown: [""] }
}
