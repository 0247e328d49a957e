// Takes the text out of a project, which leaves the puzzle that the search and the check work on.
import ./letters
import ./preference { Preferences }
import ./project { Project }
import ./puzzle { Choice, Puzzle }
import ./rules

// The puzzle has the project's menus, letters, pins and wants, and offers every letter that can be
// marked.
spec fn is_puzzle_of(project: Project, puzzle: Puzzle) -> Bool {
  puzzle.menus == project.menus
    and puzzle.has_release == not project.released_files.is_empty()
    and puzzle.labels.size == project.labels.size
    and every at, label in project.labels {
      puzzle.labels[at].letter == label.marked?.letter
        and puzzle.labels[at].is_pinned == label.is_pinned
        and (every letter: Char {
          (puzzle.labels[at].wanted == letter) == rules.wants(label, letter)
        })
        and if letters.spots(label.wording) returns spots {
          every spot in spots {
            spot.place == :keep_only
              or any choice in puzzle.labels[at].choices { choice.letter == spot.letter }
          }
        }
    }
}

pub fn puzzle_of(project: Project, preferences: Preferences) -> Puzzle {
  claim is_puzzle_of(project, result)

  labels = project.labels.map(label => puzzle.Label {
    letter: label.letter(),
    is_pinned: label.is_pinned,
    choices: preference.candidates(label, preferences)
      .map(each => Choice { letter: each.spot.letter, cost: each.cost }),
    wanted: label.wanted(),
  })

  Puzzle { labels, menus: project.menus, has_release: project.has_release() }
}
