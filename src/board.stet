// An answer that's being worked out. Pinned and working letters are placed at the start and stay.
// Any other label that they leave a letter for is open, and can take one that's free in all its
// menus.
import ./matching { Total }
import ./puzzle { Choice, Cost, Puzzle }

pub type Board {
  puzzle: read Puzzle,
  pub readonly picks: List<Choice?>,
  pub readonly open_labels: List<List<Size>>,  // for each menu
  pub readonly menus_of: List<List<Size>>,     // for each label
  used: List<Set<Char>>,                       // for each menu
}

pub fn Board.new(given: Puzzle) -> Board {
  var menus_of = List.filled(given.labels.size, List<Size>())
  for menu, labels in given.menus {
    for label in labels { menus_of[label].push(menu) }
  }

  var board = Board {
    puzzle: given,
    picks: List.filled(given.labels.size, none),
    open_labels: List.filled(given.menus.size, List<Size>()),
    menus_of,
    used: List.filled(given.menus.size, Set<Char>()),
  }

  clashed = puzzle.clashing(given.menus, given.letters())
  var unplaced = List<Size>()
  for at, label in given.labels {
    if label.is_pinned or label.letter is not none and not clashed.has(at) {
      board.place([at], [label.letter.map(letter => Choice { letter, cost: Cost {} })])
    } else {
      unplaced.push(at)
    }
  }

  for label in unplaced {
    if board.free_choices(label).is_empty() { continue }
    for menu in board.menus_of[label] { board.open_labels[menu].push(label) }
  }

  board
}

fn Board.free_choices(self, label: Size) -> List<Choice> {
  @puzzle.labels[label].choices.filter(
    choice => not @menus_of[label].any(menu => @used[menu].has(choice.letter))
  )
}

pub fn Board.letters(self) -> List<Char?> { @picks.map(pick => pick?.letter) }

fn Board.place(edit self, labels: [Size], picks: [Choice?]) {
  for at, label in labels {
    @picks[label] = picks[at]
    pick = picks[at] else continue
    for menu in @menus_of[label] { @used[menu].add(pick.letter) }
  }
}

fn Board.release(edit self, labels: [Size]) {
  for label in labels {
    pick = @picks[label].take() else continue
    for menu in @menus_of[label] { _ = @used[menu].swap_remove(pick.letter) }
  }
}

// Takes back these labels' letters, and asks `propose` for new ones. It's given each label's free
// choices and the cost to beat. Returns true if its answer was cheaper, and so was kept.
pub fn Board.improve(
  edit self,
  labels: [Size],
  propose: fn([List<Choice>], Total) -> List<Choice?>?,
) -> Bool {
  before = labels.map(label => @picks[label])
  cost = matching.total(before)
  @release(labels)
  options = labels.map(label => @free_choices(label))
  if propose(options, cost) is some(after) and matching.total(after) < cost {
    @place(labels, after)
    return true
  }

  @place(labels, before)
  false
}
