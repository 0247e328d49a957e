// The problem with the text taken out of it, and the rules that an answer has to follow.
// A label is known by its position, and an answer has a letter or none at each position.

// What it means to give a label some letter. aims.stet says how much each part matters.
pub data Cost {
  is_released: Bool = false,    // The label wants it as its released letter.
  is_unfamiliar: Bool = false,  // The marker isn't on the letter now.
  is_avoided: Bool = false,
  needs_extra_key: Bool = false,
  rank: u8 = 0,
}

// A letter that a label could have. The cheaper ones are preferred. A label lists each letter once.
pub data Choice { letter: Char, cost: Cost }

// `letter` is the shortcut that the label has now, and `wanted` is its released one, if it wants
// it.
pub data Label { letter: Char?, is_pinned: Bool, choices: List<Choice>, wanted: Char? = none }

pub type Menu = List<Size>
pub data Puzzle { labels: List<Label>, menus: List<Menu>, has_release: Bool = false }

pub fn Puzzle.letters(self) -> List<Char?> { @labels.map(label => label.letter) }

// The letter that each label is sure to get, unless one that's visible with it reserves it too.
pub fn Puzzle.reserved(self) -> List<Char?> {
  @labels.map(label => if @has_release and not label.is_pinned {
    label.wanted
  } else {
    label.letter
  })
}

// Another label has this letter, and is visible together with this one.
pub spec fn is_taken(menus: [Menu], letters: [Char?], label: Int, letter: Char) -> Bool {
  any menu in menus {
    menu.has(label) and any other in menu { other != label and has_letter(letters, other, letter) }
  }
}

spec fn has_letter(letters: [Char?], label: Int, letter: Char) -> Bool {
  0 <= label < letters.size and letters[label] == letter
}

pub spec fn clashes(menus: [Menu], letters: [Char?], label: Int) -> Bool {
  0 <= label < letters.size
    and letters[label] is some(letter)
    and is_taken(menus, letters, label, letter)
}

pub spec fn follows_rules(puzzle: Puzzle, answer: [Char?]) -> Bool {
  answer.size == puzzle.labels.size and every at, label in puzzle.labels {
    not clashes(puzzle.menus, answer, at)
      and (if label.is_pinned { answer[at] == label.letter })
      and (if puzzle.reserved()[at] is some(letter)
          and not clashes(puzzle.menus, puzzle.reserved(), at) {
            answer[at] == letter
          })
      and (if answer[at] is none and not label.is_pinned {
        every choice in label.choices { is_taken(puzzle.menus, answer, at, choice.letter) }
      })
      and (if puzzle.has_release and (label.wanted is none or answer[at] != label.wanted) {
        is_in_use(puzzle.menus, answer, at, label.wanted)
          and is_in_use(puzzle.menus, answer, at, label.letter)
      })
  }
}

// If there's a letter, this label has it, or one that's visible with it does.
spec fn is_in_use(menus: [Menu], letters: [Char?], label: Int, letter: Char?) -> Bool {
  if letter is some(char) {
    has_letter(letters, label, char) or is_taken(menus, letters, label, char)
  }
}

// The labels that share their letter with another in some menu.
pub fn clashing(menus: [Menu], letters: [Char?]) -> Set<Size> {
  claim every label: Size { result.has(label) == clashes(menus, letters, label) }

  var found = Set<Size>()
  for done, menu in menus {
    invariant every each: Size {
      if found.has(each) { clashes(menus, letters, each) }
    }

    for at, label in menu {
      invariant every each: Size {
        if clashes(menus[..done], letters, each) { found.has(each) }
      }

      invariant every each in menu[..at] {
        if clashes([menu], letters, each) { found.has(each) }
      }

      letter = letters[label] else continue
      if menu.any(other => other != label and letters[other] == letter) { found.add(label) }
    }
  }

  found
}

// Pairs each label that `is_asked` about with the letters that others have around it.
pub fn blocked(menus: [Menu], letters: [Char?], is_asked: [Bool]) -> Set<(Size, Char)> {
  claim every label: Size, letter: Char {
    if result.has((label, letter)) { is_taken(menus, letters, label, letter) }
  }

  var found = Set<(Size, Char)>()
  for menu in menus {
    holders = menu.filter(label => letters[label] is not none)
    for label in menu {
      if not is_asked[label] { continue }
      for holder in holders {
        if holder != label and letters[holder] is some(letter) { found.add((label, letter)) }
      }
    }
  }

  found
}

// The search only proposes an answer. This decides whether it can be used.
pub fn Puzzle.accepts(self, answer: [Char?]) -> Bool {
  claim if result { follows_rules(self, answer) }

  if answer.size != @labels.size or not clashing(@menus, answer).is_empty() { return false }
  reserved = @reserved()
  contested = clashing(@menus, reserved)
  passed_over = List.filled_by(answer.size, at => @passed_over(@labels[at], answer[at]))
  taken = blocked(@menus, answer, passed_over.map(letters => not letters.is_empty()))
  for at, label in @labels {
    is_settled = label.is_pinned or reserved[at] is not none and not contested.has(at)
    if is_settled and answer[at] != reserved[at] { return false }
    if not passed_over[at].all(letter => taken.has((at, letter))) { return false }
  }

  true
}

// The letters that have to be taken by others, for a label to end with `given`.
fn Puzzle.passed_over(self, label: Label, given: Char?) -> List<Char> {
  var letters = List<Char>()
  if given is none and not label.is_pinned { letters = label.choices.map(choice => choice.letter) }
  if @has_release and (label.wanted is none or given != label.wanted) {
    if label.wanted is some(letter) { letters.push(letter) }
    if label.letter is some(letter) and letter != given { letters.push(letter) }
  }

  letters
}
