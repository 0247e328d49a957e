table Ending | text: Str {
  lf         | "\n"
  cr_lf      | "\r\n"
  cr_cr_lf   | "\r\r\n"
  cr         | "\r"
}

table Content | text: Str {
  label       | "a = &Arc"
  comment     | " # note"
  blank       | " "
}

test "whatever its line endings, a file is refused or read line by line" (
  written: List<(Content, Ending)>,
) {
  text = written.map(((content, ending)) => "{content.text}{ending.text}").join("")
  var problems = List<Text>()
  lines = Source { name: "fr", bytes: text.bytes }.lines(edit problems)
  if problems.is_empty() {
    expect lines.size == written.count(((content, _)) => content == :label)
    expect lines.all(line => line.text.trim() == Content.label.text)
  } else {
    expect written.any(((_, ending)) => ending == :cr)
  }
}
