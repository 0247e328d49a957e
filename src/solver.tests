import random
import ./check { accepts_letters }
import ./puzzle { Choice, Cost, Label, clashing }

// A label whose letters are given from the best to the worst.
fn label(choices: Str, letter: Char? = none, is_pinned: Bool = false) -> Label {
  ranked = choices.char_list()
  Label {
    letter,
    is_pinned,
    choices: List.filled_by(ranked.size, at => Choice {
      letter: ranked[at],
      cost: Cost { rank: u8(at) },
    }),
  }
}

fn solved(labels: [Label], menus: [List<Size>]) -> Text {
  puzzle = Puzzle { labels, menus }
  letters = solve(puzzle).letters
  expect accepts_letters(puzzle, letters)
  letters.map(letter => "{letter else '-'}").join("")
}

test "a label gives up its best letter to one that has no other" {
  expect solved([label("abc"), label("ab"), label("a")], [[0, 1, 2]]) == "cba"
}

test "a shared label gets a letter that's free in all of its menus, or none" {
  others = [label("a", 'a'), label("b", 'b')]
  expect solved([label("abc")] + others, [[0, 1], [0, 2]]) == "cab"
  expect solved([label("ab")] + others, [[0, 1], [0, 2]]) == "-ab"
}

test "working and pinned letters stay, even where moving one would make room" {
  expect solved([label("ab", 'a'), label("a")], [[0, 1]]) == "a-"
  expect solved([label("ab", 'a', true), label("a", 'a'), label("c", none, true)], [[0, 1, 2]])
    == "a--"
}

expect solved([], [[]]) == ""
expect solved([label("")], [[0]]) == "-"

// Generated puzzles have up to six labels, four letters and four menus, so that they overlap a lot.
table Letter | char: Char {
  a          | 'a'
  b          | 'b'
  c          | 'c'
  d          | 'd'
}

data Sketch { costs: [Cost?; 4], letter: Letter?, is_pinned: Bool, is_in: [Bool; 4] }
type Sketches = List<Sketch> where it.size <= 6

fn drawn(sketches: [Sketch]) -> Puzzle {
  var labels = List<Label>(), menus = List.filled(4, List<Size>())
  for at, sketch in sketches {
    choices = Letter.all.filter_map(each => sketch.costs[Int(each)].map(cost => Choice {
      letter: each.char,
      cost,
    }))

    labels.push(Label { letter: sketch.letter?.char, is_pinned: sketch.is_pinned, choices })
    for menu, is_in in sketch.is_in {
      if is_in { menus[menu].push(at) }
    }

    if not sketch.is_in.has(true) { menus[0].push(at) }
  }

  Puzzle { labels, menus }
}

fn has_clashing_pins(puzzle: Puzzle) -> Bool {
  pins = puzzle.labels.map(each => if each.is_pinned { each.letter } else { none })
  not clashing(puzzle.menus, pins).is_empty()
}

test "an answer follows the rules, unless the pins make that impossible" (sketches: Sketches) {
  puzzle = drawn(sketches)
  expect accepts_letters(puzzle, solve(puzzle).letters) == not has_clashing_pins(puzzle)
}

test "letters move in a chain of menus to make room at its end" {
  labels = [label("ab"), label("ab"), label("ab"), label("a")]
  expect solved(labels, [[0, 1], [1, 2], [2, 3]]) == "baba"
}

// With so few labels, these weights keep the parts of a cost far apart.
fn weight(cost: Cost) -> Int {
  (if cost.is_released { 0 } else { 1 << 35 })
    + (if cost.is_unfamiliar { 1 << 30 } else { 0 })
    + (if cost.is_avoided { 1 << 25 } else { 0 })
    + (if cost.needs_extra_key { 1 << 20 } else { 0 })
    + Int(cost.rank)
}

fn cost(puzzle: Puzzle, answer: [Char?]) -> Int {
  var total = 0
  for at, each in puzzle.labels {
    if each.is_pinned or is_working(puzzle, at) { continue }
    pick = each.choices.first_where(choice => choice.letter == answer[at])
    total += if pick is some(choice) { weight(choice.cost) } else { 1 << 40 }
  }

  total
}

fn are_together(puzzle: Puzzle, a: Size, b: Size) -> Bool {
  a != b and puzzle.menus.any(menu => menu.has(a) and menu.has(b))
}

fn is_working(puzzle: Puzzle, at: Size) -> Bool {
  letter = puzzle.labels[at].letter else return false
  for other, each in puzzle.labels {
    if each.letter == letter and are_together(puzzle, at, other) { return false }
  }

  true
}

// Tries every way to finish an answer, and returns the lowest cost.
fn lowest_cost(puzzle: Puzzle, start: [Char?]) -> Int? {
  at = start.size
  if at == puzzle.labels.size { return cost(puzzle, start) }
  next = puzzle.labels[at]
  var letters: List<Char?> = [next.letter]
  if not next.is_pinned and not is_working(puzzle, at) {
    letters = [none]
    for choice in next.choices { letters.push(choice.letter) }
  }

  for other, taken in start {
    if taken is not none and are_together(puzzle, at, other) {
      letters.retain(each => each != taken)
    }
  }

  letters.filter_map(letter => lowest_cost(puzzle, start + [letter])).min()
}

test "a small puzzle gets the cheapest answer that there is" (sketches: Sketches) {
  puzzle = drawn(sketches)
  lowest = lowest_cost(puzzle, []) else {
    expect has_clashing_pins(puzzle)
    return
  }

  answer = solve(puzzle)
  expect cost(puzzle, answer.letters) == lowest and not answer.is_doubtful
}

test "a small tangle whose labels are all open gets the cheapest answer" (seed: u32) {
  var rng = random.new(seed), labels = List<Label>()
  for _ in 0..7 {
    choices = rng.sample("abcd".char_list(), 3)
      .map(letter => Choice { letter, cost: Cost { rank: u8(rng.below(50)) } })
    labels.push(Label { letter: none, is_pinned: false, choices })
  }

  everyone = List.filled_by(7, at => Size(at))
  menus = everyone.map(at => Set.of(rng.sample(everyone, 2) + [at]).keys())
  puzzle = Puzzle { labels, menus }
  answer = solve(puzzle)
  expect accepts_letters(puzzle, answer.letters)
    and cost(puzzle, answer.letters) == lowest_cost(puzzle, [])
}

// Each label has a hidden letter that would work, and three others that it prefers.
fn with_hidden_answer(seed: Int, menu_count: Size) -> Puzzle {
  var rng = random.new(seed), labels = List<Label>(), menus = List<Menu>()
  alphabet = "abcdefghijklmn".char_list()
  var by_hidden_letter = List.filled(alphabet.size, List<Size>())
  for _ in 0..menu_count {
    var menu = List<Size>()
    for hidden in rng.sample(List.filled_by(alphabet.size, at => at), 12) {
      if rng.chance(0.2) and rng.choice(by_hidden_letter[hidden]) is some(shared) {
        menu.push(shared)
        continue
      }

      others = rng.sample(alphabet.filter(letter => letter != alphabet[hidden]), 3)
      menu.push(labels.size)
      by_hidden_letter[hidden].push(labels.size)
      labels.push(label((others + [alphabet[hidden]]).map(letter => "{letter}").join("")))
    }

    menus.push(menu)
  }

  Puzzle { labels, menus }
}

test "every label gets a letter in a hundred tight menus that share labels" {
  set_time_limit(120s)
  puzzle = with_hidden_answer(each(0..3), 100)
  answer = solve(puzzle)
  expect accepts_letters(puzzle, answer.letters)
    and not answer.letters.has(none)
    and not answer.is_doubtful
}

// A ring of 800 knots is too long to search as a whole. In each, the third label only keeps its x
// if the first two both move. The fourth clashes with it and with a pin, and has no hope of a
// letter.
test "the smaller searches win back familiar letters in a tangle that's too large" {
  set_time_limit(120s)
  knot = [
    label("yz"),
    label("xy"),
    label("xw", 'x'),
    label("x", 'x'),
    label("x", 'x', true),
    label("q"),
  ]
  var labels = List<Label>(), menus = List<Menu>()
  for _ in 0..800 {
    at = labels.size
    labels.extend(knot)
    labels[at + 2].choices[1].cost.is_unfamiliar = true
    next = (at + knot.size) % (800 * knot.size)
    menus.extend([[at, at + 1], [at + 1, at + 2], [at + 2, at + 3], [at + 3, at + 4]])
    menus.extend([[at, at + 5], [at + 5, next]])
  }

  answer = solve(Puzzle { labels, menus })
  expect answer.letters.map(letter => "{letter else '-'}").join("") == "zyx-xq".repeat(800)
  expect not answer.is_doubtful
}

// With this seed, one of the last small searches frees a letter for a label that's outside it.
test "no letter is left free in a crowded tangle" {
  set_time_limit(120s)
  var rng = random.new(63), labels = List<Label>()
  for _ in 0..400 {
    labels.push(label(rng.sample("abcde".char_list(), 2).map(letter => "{letter}").join("")))
  }

  everyone = List.filled_by(400, at => Size(at))
  menus = everyone.map(at => Set.of(rng.sample(everyone, 2) + [at]).keys())
  puzzle = Puzzle { labels, menus }
  expect accepts_letters(puzzle, solve(puzzle).letters)
}

// Every two labels share a menu, and there's a letter too few. No single menu shows that.
test "the search gives up on a hopeless tangle, and says so" {
  set_time_limit(120s)
  labels = List.filled(14, label("abcdefghijklm"))
  var menus = List<Menu>()
  for a in 0..14 {
    for b in 0..a { menus.push([a, b]) }
  }

  puzzle = Puzzle { labels, menus }
  answer = solve(puzzle)
  expect accepts_letters(puzzle, answer.letters) and answer.is_doubtful
  expect answer.letters.count(letter => letter is none) == 1
}

// Each of 60 menus has five labels of its own, and three from a pool that they all draw on.
fn with_common_labels(seed: Int) -> Puzzle {
  var rng = random.new(seed), labels = List<Label>(), menus = List<Menu>()
  pool = List.filled_by(30, at => Size(at))
  for _ in 0..pool.size + 60 * 5 {
    labels.push(label(rng.sample("abcdefghij".char_list(), 3).map(letter => "{letter}").join("")))
  }

  for first in pool.size..labels.size by 5 {
    menus.push(rng.sample(pool, 3) + List.filled_by(5, at => Size(first + at)))
  }

  // As in a project, every label is in some menu.
  for at in pool {
    if not menus.any(menu => menu.has(at)) { menus.push([at]) }
  }

  Puzzle { labels, menus }
}

// With this seed, the searches alone leave five labels without a letter.
test "a common label gets a letter that its neighbors can do without" {
  set_time_limit(120s)
  expect solve(with_common_labels(11)).letters.count(letter => letter is none) == 2
}

// The label can have the letter, once each neighbor that has it has moved to one that's free.
fn can_step_aside(puzzle: Puzzle, take letters: List<Char?>, at: Size, wanted: Char) -> Bool {
  letters[at] = wanted
  for other, each in puzzle.labels {
    if letters[other] != wanted or not are_together(puzzle, at, other) { continue }
    around =
      puzzle.menus.filter(menu => menu.has(other)).flat_map(menu => menu.map(one => letters[one]))
    free = each.choices.first_where(choice => not around.has(choice.letter)) else return false
    letters[other] = free.letter
  }

  true
}

test "no label in a large tangle lacks a letter whose holders could step aside" (seed: u32) {
  set_time_limit(120s)
  puzzle = with_common_labels(seed)
  letters = solve(puzzle).letters
  expect accepts_letters(puzzle, letters)
  for at, each in puzzle.labels {
    if letters[at] is none {
      expect not each.choices.any(choice => can_step_aside(puzzle, letters, at, choice.letter))
    }
  }
}

test "with a release, a working letter makes room, unless it's the released one" {
  (wanted, expected): (Char?, List<Char?>) = each((none, ['b', 'a']), ('a', ['a', none]))
  labels = [Label { ..label("ab", 'a'), wanted }, label("a")]
  expect solve(Puzzle { labels, menus: [[0, 1]], has_release: true }).letters == expected
}
