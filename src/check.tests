import ./puzzle { Choice, Cost }
import ./samples { loaded }

fn label(letter: Char?, choices: Str, is_pinned: Bool = false) -> Label {
  Label {
    letter,
    is_pinned,
    choices: choices.chars.map(each => Choice { letter: each, cost: Cost {} }),
  }
}

test "the check refuses a clash in any of a shared label's menus" {
  puzzle = Puzzle {
    labels: [label('a', "a"), label(none, "abc"), label('b', "b")],
    menus: [[0, 1], [1, 2]],
  }

  expect accepts_letters(puzzle, ['a', 'c', 'b'])
  expect not accepts_letters(puzzle, ['a', each('a', 'b'), 'b'])
  expect not accepts_letters(puzzle, ['a', 'c'])
}

test "the check refuses any change to a pin, even to one that has no letter" {
  puzzle = Puzzle {
    labels: [label('a', "ab", true), label('a', "ac"), label(none, "d", true)],
    menus: [[0, 1, 2]],
  }

  expect accepts_letters(puzzle, ['a', 'c', none])
  expect not accepts_letters(puzzle, ['b', 'a', none])
    and not accepts_letters(puzzle, ['a', 'c', 'd'])
}

test "the check refuses to move a working letter, or to leave a free one unused" {
  puzzle = Puzzle {
    labels: [label('a', "ab"), label(none, "a"), label(none, "ac")],
    menus: [[0, 1, 2]],
  }

  expect accepts_letters(puzzle, ['a', none, 'c'])
  expect not accepts_letters(puzzle, ['b', 'a', 'c'])
    and not accepts_letters(puzzle, ['a', none, none])
}

fn wanting(wanted: Char, letter: Char?, choices: Str) -> Label {
  Label { ..label(letter, choices), wanted }
}

fn after_release(labels: [Label]) -> Puzzle {
  Puzzle { labels, menus: [List.filled_by(labels.size, at => Size(at))], has_release: true }
}

test "the check refuses to give away a released letter that only one label wants" {
  puzzle = after_release([wanting('a', 'b', "ab"), label('a', "a")])
  expect accepts_letters(puzzle, ['a', none]) and not accepts_letters(puzzle, ['b', 'a'])
}

test "a released letter may go to a pin or to another label that wants it, but can't be left free" {
  with_pin = after_release([wanting('a', 'a', "ab"), label('a', "a", true)])
  expect accepts_letters(with_pin, ['b', 'a'])
  puzzle = after_release([wanting('a', 'b', "ab"), wanting('a', 'c', "ac")])
  expect accepts_letters(puzzle, ['a', 'c']) and accepts_letters(puzzle, ['b', 'a'])
  expect not accepts_letters(puzzle, ['b', 'c'])
}

test "with a release, a working letter may move, but only if another label takes it" {
  puzzle = after_release([label('a', "ab"), label(none, "ac")])
  expect accepts_letters(puzzle, ['b', 'a']) and not accepts_letters(puzzle, ['b', 'c'])
}

const menus = "[M]\npin pinned\nworks\nR&D\nrival"
const original = "\u{feff}# R&D\r\npin = &Papier\r\nworks = &Barbe\r\n\r\nR&D  =  &Arc && axe \r\nrival = &Angle\nspare = &Zoom"
const other_file = "# Aide\n"

// The files are repaired by hand, and then `from` is replaced with `to` in both.
fn is_allowed(from: Str, to: Str) -> Bool {
  files = [original.replace("&Arc && axe", "Arc && a&xe"), other_file]
  expect from == "" or files.any(file => file.contains(from))
  after = loaded(menus, [files[0].replace(from, to), files[1].replace(from, to)])
  only_moves_markers(loaded(menus, [original, other_file]), after)
}

test "a label may get another letter, or lose its marker" {
  expect is_allowed("", "") and is_allowed("a&xe", "axe") and is_allowed("&Angle", "An&gle")
}

test "a marker can't move to another copy of its letter" {
  expect not is_allowed("&Papier", "Pa&pier") and not is_allowed("&Barbe", "Bar&be")
}

test "only markers may change in a file, even on the line of a label that moves" {
  (from, to) = each(
    ("\u{feff}", ""),
    ("# R&D", "# RD"),
    ("# Aide", "# aide"),
    ("Aide\n", "Aide"),
    ("\r\n\r\n", "\r\n"),
    ("Papier\r", "Papier"),
    ("e \r", "e "),
    ("e \r", "e\r"),
    ("D  =", "D ="),
    ("=  Arc", "= Arc"),
    ("Arc &&", "Arc et"),
    ("&Zoom", "Z&oom"),
    ("Zoom", "Zoom\n"),
  )

  expect not is_allowed(from, to)
}

test "a repair may not change the menus, the pins or the number of files" {
  before = loaded(menus, [original])
  list = each(menus.replace(" pinned", ""), menus.replace("rival", "[N]\nrival"), "[M]\npin pinned")
  expect not only_moves_markers(before, loaded(list, [original]))
  expect not only_moves_markers(before, loaded(menus, [original, ""]))
}

test "the check refuses an avoided letter that was chosen over a free one" {
  (was, shipped, other, is_accepted) = each(
    ("Lin", "", "N&om", false),
    ("Li&n", "Li&n", "N&om", false),
    ("&Lin", "", "N&om", true),
    ("Lin", "&Lin", "N&om", true),
    ("Lin", "", "&Nom", true),
  )

  list = "[M]\na\n[N]\na\nb"
  before = loaded(list, ["a = {was}…\nb = Nom"], ["a = {shipped}"])
  after = loaded(list, ["a = &Lin…\nb = {other}"], ["a = {shipped}"])
  expect avoids_letters(before, after, Set.of(['i', 'l'])) == is_accepted
}
