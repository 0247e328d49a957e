// Turns a project into one whose shortcuts work.
import unicode
import ./check
import ./label_file { Entry }
import ./letters
import ./marker
import ./preference { Preferences }
import ./project { Project }
import ./puzzle { Choice, Puzzle }
import ./rules
import ./solver
import ./source { Refusal, Source }

// `is_doubtful` says that a longer search might have given one more label a shortcut.
pub data Repair { after: Project, is_doubtful: Bool }

pub fn repair(before: Project, preferences: Preferences) -> Repair {
  claim fails == rules.has_clashing_pins(before)
  claim if succeeds { rules.has_no_clash(result.after) }
  claim if succeeds { rules.leaves_no_letter_free(result.after) }
  claim if succeeds { rules.keeps_wording(before, result.after) }
  claim if succeeds { rules.keeps_shortcuts(before, result.after) }
  claim if succeeds { rules.keeps_files(before, result.after) }
  claim if succeeds {
    rules.avoids_letters(before, result.after, preferences.avoided)
  }

  claim if succeeds and not before.released_files.is_empty() {
    rules.keeps_released(before, result.after)
      and rules.gives_up_no_free_letter(before, result.after)
  }

  refuse_clashing_pins(before)
  given = puzzle_of(before, preferences)
  answer = find_answer(before, preferences, given)

  // The new files are read back, so that what's checked is what will be saved.
  after = with_letters(before, preferences, answer.letters)
  if not check.accepts(given, before, after, preferences.avoided) {
    panic("the new files follow the rules")
  }

  Repair { after, is_doubtful: answer.is_doubtful }
}

fn find_answer(before: Project, preferences: Preferences, given: Puzzle) -> solver.Answer {
  if preferences.avoided.is_empty() {
    return settled_answer(before, preferences, given, solver.solve(given))
  }

  // A search that's cut short can end anywhere. Starting from the usual answer, it can't give up an
  // earlier aim for the sake of avoiding, or cast doubt on a lack that was certain.
  plain = preferences.avoiding_nothing()
  usual = find_answer(before, plain, puzzle_of(before, plain))
  found = settled_answer(before, preferences, given, solver.solve_from(given, usual.letters))
  solver.Answer { ..found, is_doubtful: found.is_doubtful and usual.is_doubtful }
}

// With a release, working shortcuts may move. So in a tangle, the next run could go on from where
// this search stopped, and find more. This does those runs now, until one changes nothing. That
// comes, since each change gains a shortcut, or else a released letter.
fn settled_answer(
  before: Project,
  preferences: Preferences,
  given: Puzzle,
  take first: solver.Answer,
) -> solver.Answer {
  if not before.has_release() { return first }
  var chosen = first.letters
  loop {
    next = solver.solve(puzzle_of(with_letters(before, preferences, chosen), preferences))
    if next.letters == chosen { return next }

    // That run couldn't see today's markers, and may have freed one's letter.
    chosen = solver.tidy(given, next.letters)
  }
}

// The puzzle has the project's menus, letters, pins and wants, and offers every letter that can be
// marked.
spec fn is_puzzle_of(given: Project, made: Puzzle) -> Bool {
  made.menus == given.menus
    and made.has_release == not given.released_files.is_empty()
    and made.labels.size == given.labels.size
    and every at, label in given.labels {
      made.labels[at].letter == label.marked?.letter
        and made.labels[at].is_pinned == label.is_pinned
        and (every letter: Char {
          (made.labels[at].wanted == letter) == rules.wants(label, letter)
        })
        and if letters.spots(label.wording) returns spots {
          every spot in spots {
            spot.place == :symbol
              or any choice in made.labels[at].choices { choice.letter == spot.letter }
          }
        }
    }
}

fn puzzle_of(given: Project, preferences: Preferences) -> Puzzle {
  claim is_puzzle_of(given, result)

  labels = given.labels.map(label => puzzle.Label {
    letter: label.letter(),
    is_pinned: label.is_pinned,
    choices: preference.candidates(label, preferences)
      .map(each => Choice { letter: each.spot.letter, cost: each.cost }),
    wanted: label.wanted(),
  })

  Puzzle { labels, menus: given.menus, has_release: given.has_release() }
}

// Neither of two pins may give way, so there's no answer.
fn refuse_clashing_pins(given: Project) {
  claim fails == rules.has_clashing_pins(given)

  var problems = List<Text>()
  for menu, members in given.menus {
    invariant problems.is_empty()
      == not any done in given.menus[..menu] { rules.pins_clash_in(given, done) }

    var pins = Map<Char, Text>()
    for count, at in members {
      invariant every letter: Char {
        pins.has(letter) == any other in members[..count] { rules.pin_of(given, other) == letter }
      }

      invariant problems.is_empty()
        == not (rules.pins_clash_in(given, members[..count])
          or any done in given.menus[..menu] { rules.pins_clash_in(given, done) })

      label = given.labels[at]
      letter = label.letter() else continue
      if not label.is_pinned { continue }
      if pins.get(letter) is some(other) {
        pair = "{other} and {label.entry.key} are both pinned to {unicode.upper_char(letter)}"
        problems.push("{given.locate(label)}: {pair} in [{given.menu_names[menu]}]")
      } else {
        pins.put(letter, label.entry.key)
      }
    }
  }

  if not problems.is_empty() { fail Refusal { problems } }
}

fn with_letters(before: Project, preferences: Preferences, answer: [Char?]) -> Project {
  files = rewritten(before, preferences, answer)
  project.load(before.menu_list, files, before.released_files) catch _ {
    panic("the new files can be read")
  }
}

// The files with their markers on the answer's letters. A label that keeps its letter isn't
// touched.
fn rewritten(before: Project, preferences: Preferences, answer: [Char?]) -> List<Source> {
  var edits = List.filled(before.files.size, List<(Entry, List<u8>)>())
  for at, label in before.labels {
    if answer[at] == label.letter() { continue }
    chosen =
      preference.candidates(label, preferences).first_where(each => each.spot.letter == answer[at])
    edits[label.file].push((label.entry, marker.move(label.entry.text, chosen?.spot.at)))
  }

  List.filled_by(edits.size, file => label_file.rewrite(before.files[file], edits[file]))
}
