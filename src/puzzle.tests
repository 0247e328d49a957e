fn label(letter: Char?, choices: Str, is_pinned: Bool = false) -> Label {
  Label {
    letter,
    is_pinned,
    choices: choices.chars.map(each => Choice { letter: each, cost: Cost {} }),
  }
}

test "labels clash only where they're visible together" {
  expect clashing([[0, 1], [1, 2], [3, 4]], ['a', 'b', 'a', none, none]).is_empty()
  expect clashing([[0, 1], [1, 2]], ['a', 'b', 'b']) == Set.of([1, 2])
}

test "the check refuses a clash in any of a shared label's menus" {
  puzzle = Puzzle {
    labels: [label('a', "a"), label(none, "abc"), label('b', "b")],
    menus: [[0, 1], [1, 2]],
  }

  expect puzzle.accepts(['a', 'c', 'b'])
  expect not puzzle.accepts(['a', each('a', 'b'), 'b'])
  expect not puzzle.accepts(['a', 'c'])
}

test "the check refuses any change to a pin, even to one that has no letter" {
  puzzle = Puzzle {
    labels: [label('a', "ab", true), label('a', "ac"), label(none, "d", true)],
    menus: [[0, 1, 2]],
  }

  expect puzzle.accepts(['a', 'c', none])
  expect not puzzle.accepts(['b', 'a', none]) and not puzzle.accepts(['a', 'c', 'd'])
}

test "the check refuses to move a working letter, or to leave a free one unused" {
  puzzle = Puzzle {
    labels: [label('a', "ab"), label(none, "a"), label(none, "ac")],
    menus: [[0, 1, 2]],
  }

  expect puzzle.accepts(['a', none, 'c'])
  expect not puzzle.accepts(['b', 'a', 'c']) and not puzzle.accepts(['a', none, none])
}
