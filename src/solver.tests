import ./puzzle { Choice, Label }

// A label whose letters are given from the best to the worst.
fn label(choices: Str, letter: Char? = none, is_pinned: Bool = false) -> Label {
  ranked = choices.char_list()
  Label {
    letter,
    is_pinned,
    choices: List.filled_by(ranked.size, at => Choice { letter: ranked[at], cost: u8(at) }),
  }
}

fn solved(labels: [Label], menus: [List<Size>]) -> Text {
  given = Puzzle { labels, menus }
  letters = solve(given)
  expect given.accepts(letters)
  letters.map(letter => "{letter else '-'}").join("")
}

test "a label gives up its best letter to one that has no other" {
  expect solved([label("abc"), label("ab"), label("a")], [[0, 1, 2]]) == "cba"
}

test "a shared label gets a letter that's free in all of its menus, or none" {
  others = [label("a", 'a'), label("b", 'b')]
  expect solved([label("abc")] + others, [[0, 1], [0, 2]]) == "cab"
  expect solved([label("ab")] + others, [[0, 1], [0, 2]]) == "-ab"
}

test "working and pinned letters stay, even where moving one would make room" {
  expect solved([label("ab", 'a'), label("a")], [[0, 1]]) == "a-"
  expect solved([label("ab", 'a', true), label("a", 'a'), label("c", none, true)], [[0, 1, 2]])
    == "a--"
}

expect solved([], [[]]) == ""
expect solved([label("")], [[0]]) == "-"

// Generated puzzles have up to six labels, four letters and four menus, so that they overlap a lot.
table Letter | char: Char {
  a          | 'a'
  b          | 'b'
  c          | 'c'
  d          | 'd'
}

data Sketch { costs: [u8?; 4], letter: Letter?, is_pinned: Bool, is_in: [Bool; 4] }
type Sketches = List<Sketch> where it.size <= 6

fn drawn(sketches: [Sketch]) -> Puzzle {
  var labels = List<Label>(), menus = List.filled(4, List<Size>())
  for at, sketch in sketches {
    choices = Letter.all.filter_map(each => sketch.costs[Int(each)].map(cost => Choice {
      letter: each.char,
      cost,
    }))

    labels.push(Label { letter: sketch.letter?.char, is_pinned: sketch.is_pinned, choices })
    for menu, is_in in sketch.is_in {
      if is_in { menus[menu].push(at) }
    }

    if not sketch.is_in.has(true) { menus[0].push(at) }
  }

  Puzzle { labels, menus }
}

fn has_clashing_pins(given: Puzzle) -> Bool {
  pins = given.labels.map(each => if each.is_pinned { each.letter } else { none })
  not puzzle.clashing(given.menus, pins).is_empty()
}

test "an answer follows the rules, unless the pins make that impossible" (sketches: Sketches) {
  given = drawn(sketches)
  expect given.accepts(solve(given)) == not has_clashing_pins(given)
}
