// The problem with the text taken out of it. A label is known by its position, and an answer has a
// letter or none at each position.

// What it means to give a label some letter. aims.stet says how much each part matters.
pub data Cost {
  is_released: Bool = false,    // The label wants it as its released letter.
  is_unfamiliar: Bool = false,  // The marker isn't on the letter now.
  is_avoided: Bool = false,
  needs_extra_key: Bool = false,
  rank: u8 = 0,
}

// A letter that a label could have. The cheaper ones are preferred. A label lists each letter once.
pub data Choice { letter: Char, cost: Cost }

// `letter` is the shortcut that the label has now, and `wanted` is its released one, if it wants
// it.
pub data Label { letter: Char?, is_pinned: Bool, choices: List<Choice>, wanted: Char? = none }

pub type Menu = List<Size>
pub data Puzzle { labels: List<Label>, menus: List<Menu>, has_release: Bool = false }

pub fn Puzzle.letters(self) -> List<Char?> { @labels.map(label => label.letter) }

// The letter that each label is sure to get, unless one that's visible with it reserves it too.
pub fn Puzzle.reserved(self) -> List<Char?> {
  @labels.map(label => if @has_release and not label.is_pinned {
    label.wanted
  } else {
    label.letter
  })
}

// The positions of the menus that each label is in, in order.
pub fn menus_by_label(menus: [Menu], label_count: Size) -> List<List<Size>> {
  var found = List.filled(label_count, List<Size>())
  for menu, labels in menus {
    for label in labels { found[label].push(menu) }
  }

  found
}

// Another label has this letter, and is visible together with this one.
pub spec fn is_taken(menus: [Menu], letters: [Char?], label: Int, letter: Char) -> Bool {
  any menu in menus {
    menu.has(label) and any other in menu { other != label and has_letter(letters, other, letter) }
  }
}

pub spec fn has_letter(letters: [Char?], label: Int, letter: Char) -> Bool {
  0 <= label < letters.size and letters[label] == letter
}

pub spec fn clashes(menus: [Menu], letters: [Char?], label: Int) -> Bool {
  0 <= label < letters.size
    and letters[label] is some(letter)
    and is_taken(menus, letters, label, letter)
}

// The labels that share their letter with another in some menu.
pub fn clashing(menus: [Menu], letters: [Char?]) -> Set<Size> {
  claim every label: Size { result.has(label) == clashes(menus, letters, label) }

  var found = Set<Size>()
  for done, menu in menus {
    invariant every each: Size {
      if found.has(each) { clashes(menus, letters, each) }
    }

    for at, label in menu {
      invariant every each: Size {
        if clashes(menus[..done], letters, each) { found.has(each) }
      }

      invariant every each in menu[..at] {
        if clashes([menu], letters, each) { found.has(each) }
      }

      letter = letters[label] else continue
      if menu.any(other => other != label and letters[other] == letter) { found.add(label) }
    }
  }

  found
}
