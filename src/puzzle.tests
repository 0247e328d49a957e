fn label(letter: Char?, choices: Str, is_pinned: Bool = false) -> Label {
  Label {
    letter,
    is_pinned,
    choices: choices.chars.map(each => Choice { letter: each, cost: Cost {} }),
  }
}

test "labels clash only where they're visible together" {
  expect clashing([[0, 1], [1, 2], [3, 4]], ['a', 'b', 'a', none, none]).is_empty()
  expect clashing([[0, 1], [1, 2]], ['a', 'b', 'b']) == Set.of([1, 2])
}

test "the check refuses a clash in any of a shared label's menus" {
  puzzle = Puzzle {
    labels: [label('a', "a"), label(none, "abc"), label('b', "b")],
    menus: [[0, 1], [1, 2]],
  }

  expect puzzle.accepts(['a', 'c', 'b'])
  expect not puzzle.accepts(['a', each('a', 'b'), 'b'])
  expect not puzzle.accepts(['a', 'c'])
}

test "the check refuses any change to a pin, even to one that has no letter" {
  puzzle = Puzzle {
    labels: [label('a', "ab", true), label('a', "ac"), label(none, "d", true)],
    menus: [[0, 1, 2]],
  }

  expect puzzle.accepts(['a', 'c', none])
  expect not puzzle.accepts(['b', 'a', none]) and not puzzle.accepts(['a', 'c', 'd'])
}

test "the check refuses to move a working letter, or to leave a free one unused" {
  puzzle = Puzzle {
    labels: [label('a', "ab"), label(none, "a"), label(none, "ac")],
    menus: [[0, 1, 2]],
  }

  expect puzzle.accepts(['a', none, 'c'])
  expect not puzzle.accepts(['b', 'a', 'c']) and not puzzle.accepts(['a', none, none])
}

fn wanting(wanted: Char, letter: Char?, choices: Str) -> Label {
  Label { ..label(letter, choices), wanted }
}

fn after_release(labels: [Label]) -> Puzzle {
  Puzzle { labels, menus: [List.filled_by(labels.size, at => Size(at))], has_release: true }
}

test "the check refuses to give away a released letter that only one label wants" {
  puzzle = after_release([wanting('a', 'b', "ab"), label('a', "a")])
  expect puzzle.accepts(['a', none]) and not puzzle.accepts(['b', 'a'])
}

test "a released letter may go to a pin or to another label that wants it, but can't be left free" {
  expect after_release([wanting('a', 'a', "ab"), label('a', "a", true)]).accepts(['b', 'a'])
  puzzle = after_release([wanting('a', 'b', "ab"), wanting('a', 'c', "ac")])
  expect puzzle.accepts(['a', 'c']) and puzzle.accepts(['b', 'a'])
  expect not puzzle.accepts(['b', 'c'])
}

test "with a release, a working letter may move, but only if another label takes it" {
  puzzle = after_release([label('a', "ab"), label(none, "ac")])
  expect puzzle.accepts(['b', 'a']) and not puzzle.accepts(['b', 'c'])
}
