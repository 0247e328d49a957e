// The problem with the text taken out of it, and the rules that an answer has to follow.
// A label is known by its position, and an answer has a letter or none at each position.

// What it means to give a label some letter, from the most important part to the least.
pub data Cost {
  is_released: Bool = false,    // This part is a gain, and the others are losses.
  is_unfamiliar: Bool = false,  // The marker isn't on the letter now.
  needs_extra_key: Bool = false,
  rank: u8 = 0,
}

// A letter that a label could have. The cheaper ones are preferred. A label lists each letter once.
pub data Choice { letter: Char, cost: Cost }

// `letter` is the shortcut that the label has now.
pub data Label { letter: Char?, is_pinned: Bool, choices: List<Choice> }

pub type Menu = List<Size>
pub data Puzzle { labels: List<Label>, menus: List<Menu> }

pub fn Puzzle.letters(self) -> List<Char?> { @labels.map(label => label.letter) }

// Another label has this letter, and is visible together with this one.
pub spec fn is_taken(menus: [Menu], letters: [Char?], label: Int, letter: Char) -> Bool {
  any menu in menus {
    menu.has(label) and any other in menu { other != label and has_letter(letters, other, letter) }
  }
}

spec fn has_letter(letters: [Char?], label: Int, letter: Char) -> Bool {
  0 <= label < letters.size and letters[label] == letter
}

pub spec fn clashes(menus: [Menu], letters: [Char?], label: Int) -> Bool {
  0 <= label < letters.size
    and letters[label] is some(letter)
    and is_taken(menus, letters, label, letter)
}

pub spec fn follows_rules(puzzle: Puzzle, answer: [Char?]) -> Bool {
  answer.size == puzzle.labels.size and every at, label in puzzle.labels {
    not clashes(puzzle.menus, answer, at)
      and (if label.is_pinned { answer[at] == label.letter })
      and (if label.letter is not none and not clashes(puzzle.menus, puzzle.letters(), at) {
        answer[at] == label.letter
      })
      and (if answer[at] is none and not label.is_pinned {
        every choice in label.choices { is_taken(puzzle.menus, answer, at, choice.letter) }
      })
  }
}

// The labels that share their letter with another in some menu.
pub fn clashing(menus: [Menu], letters: [Char?]) -> Set<Size> {
  claim every label: Size { result.has(label) == clashes(menus, letters, label) }

  var found = Set<Size>()
  for done, menu in menus {
    invariant every each: Size {
      if found.has(each) { clashes(menus, letters, each) }
    }

    for at, label in menu {
      invariant every each: Size {
        if clashes(menus[..done], letters, each) { found.has(each) }
      }

      invariant every each in menu[..at] {
        if clashes([menu], letters, each) { found.has(each) }
      }

      letter = letters[label] else continue
      if menu.any(other => other != label and letters[other] == letter) { found.add(label) }
    }
  }

  found
}

// Pairs each label that has no letter with the letters that are in use around it.
fn blocked(menus: [Menu], letters: [Char?]) -> Set<(Size, Char)> {
  claim every label: Size, letter: Char {
    if result.has((label, letter)) { is_taken(menus, letters, label, letter) }
  }

  var found = Set<(Size, Char)>()
  for menu in menus {
    holders = menu.filter(label => letters[label] is not none)
    for label in menu {
      if letters[label] is not none { continue }
      for holder in holders {
        if letters[holder] is some(letter) { found.add((label, letter)) }
      }
    }
  }

  found
}

// The search only proposes an answer. This decides whether it can be used.
pub fn Puzzle.accepts(self, answer: [Char?]) -> Bool {
  claim if result { follows_rules(self, answer) }

  if answer.size != @labels.size or not clashing(@menus, answer).is_empty() { return false }
  clashed = clashing(@menus, @letters())
  taken = blocked(@menus, answer)
  for at, label in @labels {
    was_working = label.letter is not none and not clashed.has(at)
    if label.is_pinned or was_working {
      if answer[at] != label.letter { return false }
    } else if answer[at] is none {
      if not label.choices.all(choice => taken.has((at, choice.letter))) { return false }
    }
  }

  true
}
