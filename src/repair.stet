// Turns a project into one whose shortcuts work. A search proposes the letters, and a proved check
// decides whether the new files can be used.
import ./check
import ./pins
import ./preference { Preferences }
import ./project { Project }
import ./project_puzzle { puzzle_of }
import ./proposal
import ./rewrite
import ./rules

// `is_doubtful` says that a longer search might have given one more label a shortcut.
pub data Repair { after: Project, is_doubtful: Bool }

pub fn repair(before: Project, preferences: Preferences) -> Repair {
  claim fails == rules.has_clashing_pins(before)
  claim if succeeds { rules.has_no_clash(result.after) }
  claim if succeeds { rules.leaves_no_letter_free(result.after) }
  claim if succeeds { rules.keeps_wording(before, result.after) }
  claim if succeeds { rules.keeps_shortcuts(before, result.after) }
  claim if succeeds { rules.keeps_files(before, result.after) }
  claim if succeeds {
    rules.avoids_letters(before, result.after, preferences.avoided)
  }

  claim if succeeds and not before.released_files.is_empty() {
    rules.keeps_released(before, result.after)
      and rules.gives_up_no_free_letter(before, result.after)
  }

  pins.refuse_clashing_pins(before)
  puzzle = puzzle_of(before, preferences)
  answer = proposal.find_answer(before, preferences, puzzle)
  after = rewrite.with_letters(before, preferences, answer.letters)
  if not check.accepts(puzzle, before, after, preferences.avoided) {
    panic("the new files follow the rules")
  }

  Repair { after, is_doubtful: answer.is_doubtful }
}
