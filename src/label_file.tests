fn read(bytes: [u8]) -> (List<Entry>, List<Text>) {
  var problems = List<Text>()
  entries = parse(Source { name: "fr", bytes }, edit problems)
  (entries, problems)
}

const untidy = "\u{feff}a=&Un\r\n\r\n  # note\r\n  b  =  &Deux = 2 \nc ="

test "reads keys and texts, past comments and blank lines" {
  (entries, problems) = read(untidy)
  expect problems == []
  expect entries.map(entry => "{entry.line} {entry.key} <{entry.text}>")
    == ["1 a <&Un>", "4 b <&Deux = 2 >", "5 c <>"]
}

test "rewriting keeps the byte-order mark, line endings, spaces and comments" {
  file = Source { name: "fr", bytes: untidy.bytes }
  (entries, _) = read(untidy)
  expect rewrite(file, []) == file
  expect rewrite(file, [(entries[1], copy "Deux = &2 ".bytes), (entries[0], copy "Un".bytes)]).bytes
    == "\u{feff}a=Un\r\n\r\n  # note\r\n  b  =  Deux = &2 \nc =".bytes
}

test "reports every line that isn't a label" {
  expect read("a\nb = B\n= C\nd e = F").1
    == ["fr:1: expected KEY = TEXT", "fr:3: expected KEY = TEXT", "fr:4: expected KEY = TEXT"]
}

expect read(concat(["a = A\nb = ", [0xe9], "\nc"])).1 == ["fr:2: the file isn't in UTF-8"]
