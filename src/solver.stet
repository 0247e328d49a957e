// Chooses the letters.
import ./board { Board }
import ./matching
import ./puzzle { Label, Menu, Puzzle }
import ./search

// `is_doubtful` says that a label has no letter, and that a longer search might have found it one.
pub data Answer { letters: List<Char?>, is_doubtful: Bool }

// These limit the search by work and not by time, so the same files always get the same letters.
// An effort is a number of branches times the number of labels in each.
const group_effort = 2_000_000
const nearby_effort = 40_000
const nearby_sizes = [40, 120, 360]

// Chains of moves get this much effort for one label, and for one round of all the labels.
const chain_effort = 200_000
const round_effort = 20_000_000

pub fn solve(puzzle: Puzzle) -> Answer {
  // With a release, working shortcuts are open too. Starting from them, one only moves for a gain.
  solve_from(puzzle, if puzzle.has_release { puzzle.letters() } else { [] })
}

// The open labels start with these letters, which only change for a cheaper answer.
pub fn solve_from(puzzle: Puzzle, start: [Char?]) -> Answer {
  var state = Board.new(puzzle), unsettled = List<Size>()
  state.start_from(start)
  match_menus(edit state)

  // Groups have no menu in common, so each is searched by itself.
  var seen = Set<Size>()
  for first in state.open_labels.flat_map(labels => labels) {
    if seen.has(first) { continue }
    group = nearest(state, first, Int.max_value())
    seen.extend(group)
    if not search_among(edit state, group, group_effort / group.size) { unsettled.extend(group) }
  }

  // In a group that was too large, smaller searches around each disappointed label still help.
  for size in nearby_sizes {
    for label in unsettled {
      if is_disappointed(puzzle.labels[label], state.picks[label]?.letter) {
        _ = search_among(edit state, nearest(state, label, size), nearby_effort / size)
      }
    }
  }

  // A label that's in many menus has too many neighbors for those, so chains of moves are tried
  // too.
  match_menus(edit state)
  while make_room(edit state, unsettled) { match_menus(edit state) }

  is_doubtful = unsettled.any(label => state.picks[label] is none)
  Answer { letters: state.letters(), is_doubtful }
}

// Improves an answer a menu at a time, so that no label passes over a better letter that's free.
pub fn tidy(puzzle: Puzzle, letters: [Char?]) -> List<Char?> {
  var state = Board.new(puzzle)
  state.start_from(letters)
  match_menus(edit state)
  state.letters()
}

fn is_disappointed(label: Label, letter: Char?) -> Bool {
  letter is none or (label.wanted else label.letter) is some(hoped_for) and letter != hoped_for
}

// The open labels that are linked to this one by a chain of menus, nearest first.
fn nearest(state: Board, first: Size, limit: Int) -> List<Size> {
  var labels: List<Size> = [first], seen = Set.of([first]), seen_menus = Set<Size>(), next = 0
  while next < labels.size {
    for menu in state.menus_of[labels[next]] {
      if not seen_menus.add(menu) { continue }
      for label in state.open_labels[menu] {
        if labels.size >= limit { return labels }
        if seen.add(label) { labels.push(label) }
      }
    }

    next += 1
  }

  labels
}

// Looks for better letters for these labels, and returns true if they now have the best there are.
fn search_among(edit state: Board, labels: [Size], max_branches: Int) -> Bool {
  var members = Map<Size, Menu>(), is_complete = false
  for at, label in labels {
    for menu in state.menus_of[label] { members.get_or_insert(menu, []).push(at) }
  }

  _ = state.improve(labels, (options, cost) => {
    found = search.cheapest(options, members.values(), cost, max_branches)
    is_complete = found.is_complete
    found.picks
  })

  is_complete
}

// Returns true if a chain of moves gave a letter to any of these labels that had none.
fn make_room(edit state: Board, labels: [Size]) -> Bool {
  lacking = labels.filter(label => state.picks[label] is none)
  var has_gained = false
  for label in lacking {
    if state.make_room(label, min(chain_effort, round_effort / lacking.size)) { has_gained = true }
  }

  has_gained
}

// Matches each menu in turn, around the letters of the others, until none can be improved. After
// that, no label is left without a letter while one of its own is free.
fn match_menus(edit state: Board) {
  loop {
    var has_improved = false
    for menu in 0..state.open_labels.size {
      labels = state.open_labels[menu]
      if state.improve(labels, (options, _) => matching.cheapest(options)) { has_improved = true }
    }

    if not has_improved { return }
  }
}
