// The check before saving. Nothing is proved about the search or the rewriting of files, so the
// claims on a repair's result rest on this.
import ./marker
import ./project { Project }
import ./puzzle { Label, Menu, Puzzle, clashes, clashing, has_letter, is_taken }
import ./rules

// Says whether `after` may be saved in place of `before`, whose puzzle this is.
pub fn accepts(puzzle: Puzzle, before: Project, after: Project, avoided: Set<Char>) -> Bool {
  accepts_letters(puzzle, after.letters())
    and only_moves_markers(before, after)
    and avoids_letters(before, after, avoided)
}

pub spec fn follows_rules(puzzle: Puzzle, answer: [Char?]) -> Bool {
  answer.size == puzzle.labels.size and every at, label in puzzle.labels {
    not clashes(puzzle.menus, answer, at)
      and (if label.is_pinned { answer[at] == label.letter })
      and (if puzzle.reserved()[at] is some(letter)
          and not clashes(puzzle.menus, puzzle.reserved(), at) {
            answer[at] == letter
          })
      and (if answer[at] is none and not label.is_pinned {
        every choice in label.choices { is_taken(puzzle.menus, answer, at, choice.letter) }
      })
      and (if puzzle.has_release and (label.wanted is none or answer[at] != label.wanted) {
        is_in_use(puzzle.menus, answer, at, label.wanted)
          and is_in_use(puzzle.menus, answer, at, label.letter)
      })
  }
}

// If there's a letter, this label has it, or one that's visible with it does.
spec fn is_in_use(menus: [Menu], letters: [Char?], label: Int, letter: Char?) -> Bool {
  if letter is some(char) {
    has_letter(letters, label, char) or is_taken(menus, letters, label, char)
  }
}

// No letters clash, reserved ones are kept, and no label has given up a letter that's free.
pub fn accepts_letters(puzzle: Puzzle, answer: [Char?]) -> Bool {
  claim if result { follows_rules(puzzle, answer) }

  if answer.size != puzzle.labels.size or not clashing(puzzle.menus, answer).is_empty() {
    return false
  }

  reserved = puzzle.reserved()
  contested = clashing(puzzle.menus, reserved)
  passed_over =
    List.filled_by(answer.size, at => letters_passed_over(puzzle, puzzle.labels[at], answer[at]))
  taken = blocked(puzzle.menus, answer, passed_over.map(letters => not letters.is_empty()))
  for at, label in puzzle.labels {
    is_settled = label.is_pinned or reserved[at] is not none and not contested.has(at)
    if is_settled and answer[at] != reserved[at] { return false }
    if not passed_over[at].all(letter => taken.has((at, letter))) { return false }
  }

  true
}

// The letters that have to be taken by others, for a label to end with `final_letter`.
fn letters_passed_over(puzzle: Puzzle, label: Label, final_letter: Char?) -> List<Char> {
  var letters = List<Char>()
  if final_letter is none and not label.is_pinned {
    letters = label.choices.map(choice => choice.letter)
  }

  if puzzle.has_release and (label.wanted is none or final_letter != label.wanted) {
    if label.wanted is some(letter) { letters.push(letter) }
    if label.letter is some(letter) and letter != final_letter { letters.push(letter) }
  }

  letters
}

// Pairs each label that `is_asked` about with the letters that others have around it.
fn blocked(menus: [Menu], letters: [Char?], is_asked: [Bool]) -> Set<(Size, Char)> {
  claim every label: Size, letter: Char {
    if result.has((label, letter)) { is_taken(menus, letters, label, letter) }
  }

  var found = Set<(Size, Char)>()
  for menu in menus {
    holders = menu.filter(label => letters[label] is not none)
    for label in menu {
      if not is_asked[label] { continue }
      for holder in holders {
        if holder != label and letters[holder] is some(letter) { found.add((label, letter)) }
      }
    }
  }

  found
}

// No label that must stay has another letter.
spec fn keeps_letters(before: Project, after: Project) -> Bool {
  every at, was in before.labels {
    if rules.must_stay(before, at) { after.labels.get(at)?.marked?.letter == was.marked?.letter }
  }
}

// Nothing in the files has changed but the markers of labels that have another letter.
fn only_moves_markers(before: Project, after: Project) -> Bool {
  claim if result { rules.keeps_wording(before, after) }
  claim if result and keeps_letters(before, after) { rules.keeps_shortcuts(before, after) }
  claim if result and keeps_letters(before, after) { rules.keeps_files(before, after) }

  if after.menus != before.menus
      or after.labels.size != before.labels.size
      or after.files.size != before.files.size {
    return false
  }

  var moved = Set<(Size, Int)>()  // the file and the line of each label with another letter
  for at, was in before.labels {
    invariant if keeps_letters(before, after) {
      every (file, line) in moved { rules.may_move_on(before, file, line) }
    }

    now = after.labels[at]
    if now.entry.key != was.entry.key
        or now.is_pinned != was.is_pinned
        or now.wording != was.wording {
      return false
    }

    if now.letter() != was.letter() {
      moved.add((was.file, was.entry.line))
    } else if now.entry.text != was.entry.text {
      return false
    }
  }

  for file, source in before.files {
    invariant if keeps_letters(before, after) {
      every done in 0..file {
        rules.keeps_file(before, done, before.files[done].bytes, after.files[done].bytes)
      }
    }

    old_lines = source.bytes.split('\n').list()
    new_lines = after.files[file].bytes.split('\n').list()
    if new_lines.size != old_lines.size { return false }
    for at, line in old_lines {
      if new_lines[at] == line { continue }
      if not moved.has((file, at + 1)) or not shows_the_same(line, new_lines[at]) { return false }
    }
  }

  true
}

fn shows_the_same(was: [u8], now: [u8]) -> Bool {
  claim result == rules.differs_in_markers(was, now)

  (old_key, some(old_text)) = was.cut('=') else return false
  (new_key, some(new_text)) = now.cut('=') else return false
  new_key == old_key and marker.read(new_text).wording == marker.read(old_text).wording
}

// No avoided letter was chosen for a label while another of its letters is free.
fn avoids_letters(before: Project, after: Project, avoided: Set<Char>) -> Bool {
  claim if result { rules.avoids_letters(before, after, avoided) }

  final_letters = after.letters()
  is_last_resort = List.filled_by(
    before.labels.size,
    at => final_letters[at] is some(letter)
      and avoided.has(letter)
      and before.labels[at].letter() != letter
      and before.labels[at].wanted() != letter,
  )
  taken = blocked(after.menus, final_letters, is_last_resort)
  for at, label in before.labels {
    if not is_last_resort[at] { continue }
    has_no_other =
      label.markable_letters().all(letter => avoided.has(letter) or taken.has((at, letter)))
    if not has_no_other { return false }
  }

  true
}
