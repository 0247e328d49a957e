// Chooses the letters.
import ./board { Board }
import ./matching
import ./puzzle { Puzzle }

pub fn solve(given: Puzzle) -> List<Char?> {
  var state = Board.new(given)
  match_menus(edit state)
  state.letters()
}

// Matches each menu in turn, around the letters of the others, until none can be improved. After
// that, no label is left without a letter while one of its own is free.
fn match_menus(edit state: Board) {
  loop {
    var has_improved = false
    for menu in 0..state.open_labels.size {
      labels = state.open_labels[menu]
      if state.improve(labels, (options, _) => matching.cheapest(options)) { has_improved = true }
    }

    if not has_improved { return }
  }
}
