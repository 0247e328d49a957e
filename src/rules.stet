// The rules that a repair has to follow, in terms of the labels and the files. Only claims use
// these, so a slip in the code that repairs or checks can't change them.
import ./letters
import ./project { Label, Project }

// Another label has its marker on this letter, and is visible together with this one.
pub spec fn is_taken(given: Project, label: Int, letter: Char) -> Bool {
  any menu in given.menus {
    menu.has(label) and any other in menu {
      other != label and given.labels.get(other)?.marked?.letter == letter
    }
  }
}

// No two labels that are visible together have the same letter.
pub spec fn has_no_clash(given: Project) -> Bool {
  every at, label in given.labels {
    if label.marked is some(spot) { not is_taken(given, at, spot.letter) }
  }
}

// A pin with no marker is the user's own choice, so it isn't a lack.
pub spec fn lacks_shortcut(label: Label) -> Bool { label.marked is none and not label.is_pinned }

// A label only lacks a shortcut if every letter and digit that it could mark is taken.
pub spec fn leaves_no_letter_free(given: Project) -> Bool {
  every at, label in given.labels {
    if lacks_shortcut(label) {
      if letters.spots(label.wording) returns spots {
        every spot in spots { spot.place == :symbol or is_taken(given, at, spot.letter) }
      }
    }
  }
}
