// Proposes letters for a project, by running the solver as often as --avoid and --released call
// for. Nothing here is trusted, and check.stet decides whether the result can be saved.
import ./preference { Preferences }
import ./project { Project }
import ./project_puzzle { puzzle_of }
import ./puzzle { Puzzle }
import ./rewrite
import ./solver { Answer }

pub fn find_answer(before: Project, preferences: Preferences, puzzle: Puzzle) -> Answer {
  if preferences.avoided.is_empty() {
    return settled_answer(before, preferences, puzzle, solver.solve(puzzle))
  }

  // A search that's cut short can end anywhere. Starting from the usual answer, it can't give up an
  // earlier aim for the sake of avoiding, or cast doubt on a lack that was certain.
  plain = preferences.avoiding_nothing()
  usual = find_answer(before, plain, puzzle_of(before, plain))
  found = settled_answer(before, preferences, puzzle, solver.solve_from(puzzle, usual.letters))
  Answer { ..found, is_doubtful: found.is_doubtful and usual.is_doubtful }
}

// With a release, working shortcuts may move. So in a tangle, the next run could go on from where
// this search stopped, and find more. This does those runs now, until one changes nothing. That
// comes, since each change gains a shortcut, or else a released letter.
fn settled_answer(
  before: Project,
  preferences: Preferences,
  puzzle: Puzzle,
  take first: Answer,
) -> Answer {
  if not before.has_release() { return first }
  var chosen = first.letters
  loop {
    saved = rewrite.with_letters(before, preferences, chosen)
    next = solver.solve(puzzle_of(saved, preferences))
    if next.letters == chosen { return next }

    // That run couldn't see today's markers, and may have freed one's letter.
    chosen = solver.tidy(puzzle, next.letters)
  }
}
