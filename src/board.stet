// An answer that's being worked out. Pins, and reserved letters that nobody contests, are placed
// at the start and stay. Any other label that they leave a letter for is open, and can take one
// that's free in all its menus.
import ./aims { Total }
import ./puzzle { Choice, Cost, Puzzle, clashing, menus_by_label }

pub type Board {
  puzzle: read Puzzle,
  pub readonly picks: List<Choice?>,
  pub readonly open_labels: List<List<Size>>,  // for each menu
  pub readonly menus_of: List<List<Size>>,     // for each label
  is_open: List<Bool>,                         // for each label
  holders: List<Map<Char, Size>>,              // for each menu
}

pub fn Board.new(puzzle: Puzzle) -> Board {
  var board = Board {
    puzzle,
    picks: List.filled(puzzle.labels.size, none),
    open_labels: List.filled(puzzle.menus.size, List<Size>()),
    menus_of: menus_by_label(puzzle.menus, puzzle.labels.size),
    is_open: List.filled(puzzle.labels.size, false),
    holders: List.filled(puzzle.menus.size, Map<Char, Size>()),
  }

  reserved = puzzle.reserved()
  contested = clashing(puzzle.menus, reserved)
  var unplaced = List<Size>()
  for at, label in puzzle.labels {
    if label.is_pinned or reserved[at] is not none and not contested.has(at) {
      board.place([at], [reserved[at].map(letter => Choice { letter, cost: Cost {} })])
    } else {
      unplaced.push(at)
    }
  }

  for label in unplaced {
    if board.free_choices(label).is_empty() { continue }
    board.is_open[label] = true
    for menu in board.menus_of[label] { board.open_labels[menu].push(label) }
  }

  board
}

// Gives each open label of a new board its letter from this list, if that's still free.
pub fn Board.start_from(edit self, letters: [Char?]) {
  for label, letter in letters {
    if not @is_open[label] { continue }
    @place([label], [@free_choices(label).first_where(choice => choice.letter == letter)])
  }
}

fn Board.free_choices(self, label: Size) -> List<Choice> {
  @puzzle.labels[label].choices.filter(
    choice => not @menus_of[label].any(menu => @holders[menu].has(choice.letter))
  )
}

pub fn Board.letters(self) -> List<Char?> { @picks.map(pick => pick?.letter) }

fn Board.place(edit self, labels: [Size], picks: [Choice?]) {
  for at, label in labels {
    @picks[label] = picks[at]
    pick = picks[at] else continue
    for menu in @menus_of[label] { @holders[menu].put(pick.letter, label) }
  }
}

fn Board.take_back(edit self, labels: [Size]) {
  for label in labels {
    pick = @picks[label].take() else continue
    for menu in @menus_of[label] { _ = @holders[menu].swap_remove(pick.letter) }
  }
}

// Takes back these labels' letters, and asks `propose` for new ones. It's given each label's free
// choices and the cost to beat. Returns true if its answer was cheaper, and so was kept.
pub fn Board.improve(
  edit self,
  labels: [Size],
  propose: fn([List<Choice>], Total) -> List<Choice?>?,
) -> Bool {
  before = labels.map(label => @picks[label])
  cost = aims.total(before)
  @take_back(labels)
  options = labels.map(label => @free_choices(label))
  if propose(options, cost) is some(after) and aims.total(after) < cost {
    @place(labels, after)
    return true
  }

  @place(labels, before)
  false
}

const longest_chain = 6

// A search for moves that make room. `undo` has each label that moved, with the pick that it had.
type Chain { effort: Int, waiting: List<Size> = [], undo: List<(Size, Choice?)> = [] }

// Tries to give a label a letter by moving the labels that have it, and those that have their next
// letters, shortest chains first. Nobody loses a letter, and if it returns false, nothing has
// moved. The effort is the number of times that it may look up a letter in a menu.
pub fn Board.make_room(edit self, label: Size, effort: Int) -> Bool {
  require @is_open[label] and @picks[label] is none

  var chain = Chain { effort }
  for depth in 1..=longest_chain {
    if @seat(label, depth, edit chain) { return true }
  }

  false
}

fn Board.seat(edit self, label: Size, depth: Int, edit chain: Chain) -> Bool {
  for choice in copy @puzzle.labels[label].choices {
    if chain.effort <= 0 { return false }
    chain.effort -= @menus_of[label].size
    var rivals = @menus_of[label].filter_map(menu => @holders[menu].get(choice.letter)).sorted()
    rivals.dedup()
    if rivals.any(rival => depth == 0 or not @is_open[rival] or chain.waiting.has(rival)) {
      continue
    }

    start = chain.undo.size
    for moved in rivals + [label] { chain.undo.push((moved, @picks[moved])) }
    @take_back(rivals)
    @place([label], [choice])
    if @seat_rivals(label, rivals, depth - 1, edit chain) { return true }
    for (moved, pick) in reverse chain.undo.split_off(start) {
      @take_back([moved])
      @place([moved], [pick])
    }
  }

  false
}

// The label that took their letter keeps it meanwhile.
fn Board.seat_rivals(
  edit self,
  label: Size,
  rivals: [Size],
  depth: Int,
  edit chain: Chain,
) -> Bool {
  chain.waiting.push(label)
  are_seated = rivals.all(rival => @seat(rival, depth, edit chain))
  _ = chain.waiting.pop()
  are_seated
}
