// Takes the text out of a project, which leaves the puzzle that the search and the check work on.
import ./letters
import ./preference { Preferences }
import ./project { Project }
import ./puzzle { Choice, Puzzle }
import ./rules

// The puzzle has the project's menus, letters, pins and wants, and offers every letter that can be
// marked.
spec fn is_puzzle_of(given: Project, made: Puzzle) -> Bool {
  made.menus == given.menus
    and made.has_release == not given.released_files.is_empty()
    and made.labels.size == given.labels.size
    and every at, label in given.labels {
      made.labels[at].letter == label.marked?.letter
        and made.labels[at].is_pinned == label.is_pinned
        and (every letter: Char {
          (made.labels[at].wanted == letter) == rules.wants(label, letter)
        })
        and if letters.spots(label.wording) returns spots {
          every spot in spots {
            spot.place == :symbol
              or any choice in made.labels[at].choices { choice.letter == spot.letter }
          }
        }
    }
}

pub fn puzzle_of(given: Project, preferences: Preferences) -> Puzzle {
  claim is_puzzle_of(given, result)

  labels = given.labels.map(label => puzzle.Label {
    letter: label.letter(),
    is_pinned: label.is_pinned,
    choices: preference.candidates(label, preferences)
      .map(each => Choice { letter: each.spot.letter, cost: each.cost }),
    wanted: label.wanted(),
  })

  Puzzle { labels, menus: given.menus, has_release: given.has_release() }
}
