import ./samples { loaded }

fn problems(menus: Str, files: [Str]) -> List<Text> {
  _ = loaded(menus, files) catch refusal { return refusal.problems }
  []
}

test "a label in two menus is one label, and a pin in either pins it" {
  read = loaded("[M]\nb\na\n[N]\na pinned\nc", ["a = &Été\nb = R&&D", "c = &?\nx = Tom & Jerry"])
  expect read.menus == [[0, 1], [1, 2]]
  expect read.letters() == [none, 'é', '?']
  expect read.labels.map(label => label.wording) == ["R&D", "Été", "?"]
  expect read.labels.map(label => label.is_pinned) == [false, true, false]
  expect read.unlisted_count == 1
}

test "a key has to be defined exactly once" {
  expect problems("[M]\na\nb", ["a = A"]) == ["menus:3: no label file has b"]
  expect problems("[M]\na", ["a = A", "\na = B"]) == ["fr1:2: a is already defined at fr0:1"]
}

expect problems("# nothing", ["a = A"]) == ["menus: there are no menus in it"]

test "an & that may be part of the wording is refused, once for each label" {
  (text, mistake) = each(
    ("R&D &Options", Mistake.several),
    ("Nom&nbsp;:", Mistake.entity),
    ("&Nom&#160;:", Mistake.entity),
    ("Copier & coller", Mistake.misplaced),
    ("Copier &\u{a0}coller", Mistake.misplaced),
    ("Fin&", Mistake.misplaced),
    ("&%1 %2", Mistake.misplaced),
    (`Ouvrir\tCtrl+&O`, Mistake.misplaced),
    ("E&\u{301}te", Mistake.misplaced),
  )

  expect problems("[M]\na\n[N]\na", ["a = {text}"]) == ["fr0:1: a {mistake.message}"]
}
