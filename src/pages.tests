import server/scenarios { CommandResult, read_file, run_command, write_file }
import ./helpers { Space, outcome }
import ./main { with_files }
import ./runs { greeting_files, sample }
import ./targets { shop_files }

fn outline(page: Str) -> Text {
  names = read(page).map(block => match block {
    :sample(sample) => if sample.fence is none { "{sample.target}, alone" } else { sample.target }
    :code => "code"
    :paragraph(span) => "({span.of(page)})"
    :new_section => "section"
  })

  names.join("|")
}

test outline {
  "<!-- sample: a b.py#c -->\n```\n```\n~~~\n~~~"        => "a b.py#c|code"
  "> <!--sample:a#b-->\n>\n> <!-- prettier-ignore -->\n> ```\n> ```" => "a#b"
  "<!-- sample: a#b -->\n<!-- sample: c#d -->\n```\n```" => "a#b, alone|c#d"
  "<!-- sample: a#b -->"                                 => "a#b, alone"
  "<!-- Sample a.json -->\n```\n```"                     => "a.json, alone|code"
  "<!-- sample output... -->\n<!-- sample .env -->\n<!-- sample of a.json -->" => ""
  "<!-- sample output -->\n```\n```"                     => "code"
}

test "a sample that's quoted or commented out isn't one" {
  expect outline("````md\n<!-- sample: a#b -->\n```\n```\n````") == "code"
  expect outline("<!-- draft\n```\n```\n-->") == ""
  expect outline("<!-- draft\n<!-- sample: a#b -->") == ""
  expect outline("<!-- Sample in C# -->\n<!-- sample of issue #3 -->") == ""
  expect outline("Write `<!-- sample: a#b -->`.") == "(Write `<!-- sample: a#b -->`.)"
}

test "an element that isn't closed doesn't hide the samples below it" {
  opener = each("<pre>", "<script>", "<script src=a />")
  expect outline("{opener}\n\n<!-- sample: a#b -->\n```\n```").ends_with("a#b")
}

test "a block that isn't closed fails the page" {
  expect read("ab\n```\n<!-- sample: a#b -->") fails fences.Unclosed { at: 3 }
}

test may_have_samples {
  "a <!-- b -->\n<!--  sample: c#d -->" => true
  "A sample: <!-- b -->"                => false
  ""                                    => false
}

test "prose is split into sections and paragraphs" {
  expect outline("# A\nb\nc\n\n#d\n- e\n- f\n```\n```\n---")
    == "section|(# A)|(b\nc)|(#d)|(e)|(f)|code|section"
}

test "a number only starts an item if it's 1, or follows another item" {
  expect outline("a\n2. b\n1. c\n2. d\n   3) e") == "(a\n2. b)|(c)|(d\n   3) e)"
}

test "indented text is code, except in a list or a note" {
  expect outline("a\n\n    b\n\n<pre>\nc\n\nd</pre>\ne") == "(a)|code|code|(e)"
  expect outline("1. a\n\n    b\n\nc\n\n    - d") == "(a)|(b)|(c)|code"
  expect outline("!!! note\n\n    a") == "(!!! note)|(a)"
}

test "--check doesn't pass a stale sample whose comment can't be read" with scenarios {
  with_files(greeting_files, () => {
    write_file("a.md", "1. Add this: " + sample("app.py#greet", "old\n"))
    stdout = "a.md:1: app.py#greet: not refreshed: write <!-- sample: FILE#REGION --> on a line of its own\n"
    expect run_command("--check a.md") == CommandResult { exit_code: 1, stdout }
  })
}

test "a slip is reported if the word after sample has a dot inside it" with scenarios {
  with_files(shop_files, () => {
    comments = ["Sample package.json", "sample output.", "sample server.js without list"]
    page = comments.map(comment => "<!-- {comment} -->\n```\nold()\n```\n").join("\n")
    write_file("p.md", page)
    advice = "not refreshed: write <!-- sample: FILE#REGION --> on a line of its own"
    stdout = "p.md:1: package.json: {advice}\np.md:11: server.js: {advice}\n"
    expect run_command("p.md") == CommandResult { exit_code: 1, stdout }
    expect read_file("p.md") == page
  })
}

test "however its comment is spelled, a sample is refreshed or reported" (a: Space, b: Space) {
  (lead, rest) = each(("", ""), ("Add this: ", ""), ("", " <!-- x -->"), ("# ", " text"))
  (opener, closer) = each(("<!--", "-->"), ("<!---", "--->"), ("<!--", "->"), (`{/*`, `*/}`))
  word = each("sample:", "Sample: ", "sample ", "sample : ")
  page = "{lead}{opener}{a.text}{word}{each("a#b", "a.json", "a.js without b")}{b.text}{closer}{rest}\n```\nold\n```\n"
  (refreshed, problems) = outcome(page, "new")
  expect may_have_samples(page)
  expect refreshed == page.replace("old", "new")
    or (refreshed == page and problems.starts_with("1: "))
}
