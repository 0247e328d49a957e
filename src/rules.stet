// The rules that a repair has to follow, in terms of the labels and the files. Only claims use
// these, so a slip in the code that repairs or checks can't change them.
import ./letters
import ./marker
import ./project { Label, Project }

// Another label has its marker on this letter, and is visible together with this one.
pub spec fn is_taken(project: Project, label: Int, letter: Char) -> Bool {
  any menu in project.menus {
    menu.has(label) and any other in menu {
      other != label and project.labels.get(other)?.marked?.letter == letter
    }
  }
}

// No two labels that are visible together have the same letter.
pub spec fn has_no_clash(project: Project) -> Bool {
  every at, label in project.labels {
    if label.marked is some(spot) { not is_taken(project, at, spot.letter) }
  }
}

// Two pinned labels that are visible together have the same letter, so no repair is possible.
pub spec fn has_clashing_pins(project: Project) -> Bool {
  any menu in project.menus { pins_clash_in(project, menu) }
}

pub spec fn pins_clash_in(project: Project, menu: [Size]) -> Bool {
  any at, label in menu {
    pin_of(project, label) is some(letter)
      and any other in menu[..at] { pin_of(project, other) == letter }
  }
}

pub spec fn pin_of(project: Project, at: Int) -> Char? {
  label = project.labels.get(at) else return none
  if label.is_pinned { label.marked?.letter } else { none }
}

// A pin with no marker is the user's own choice, so it isn't a lack.
pub spec fn lacks_shortcut(label: Label) -> Bool { label.marked is none and not label.is_pinned }

// A label only lacks a shortcut if every letter and digit that it could mark is taken.
pub spec fn leaves_no_letter_free(project: Project) -> Bool {
  every at, label in project.labels {
    if lacks_shortcut(label) {
      if letters.spots(label.wording) returns spots {
        every spot in spots {
          spot.place == :keep_only or is_taken(project, at, spot.letter)
        }
      }
    }
  }
}

// It isn't pinned, it shipped with this letter, and its marker is on the letter or could go on it.
pub spec fn wants(label: Label, letter: Char) -> Bool {
  not label.is_pinned
    and label.released == letter
    and (label.marked?.letter == letter or not has_no_place_for(label, letter))
}

spec fn has_no_place_for(label: Label, letter: Char) -> Bool {
  if letters.spots(label.wording) returns spots {
    every spot in spots { spot.place == :keep_only or spot.letter != letter }
  }
}

// A label that's visible with this one is pinned on the letter, or wants it too.
pub spec fn is_contested(project: Project, label: Int, letter: Char) -> Bool {
  any menu in project.menus {
    menu.has(label) and any other in menu {
      other != label
        and (pin_of(project, other) == letter
          or project.labels.get(other) is some(rival) and wants(rival, letter))
    }
  }
}

// A label gets the released letter that it wants, unless that's contested.
pub spec fn keeps_released(before: Project, after: Project) -> Bool {
  every at, was in before.labels {
    if was.released is some(letter)
        and wants(was, letter)
        and not is_contested(before, at, letter) {
      after.labels.get(at)?.marked?.letter == letter
    }
  }
}

// Unless a label ends on its released letter, it only gives up the letter that it wants, or the one
// that it had, to a label that's visible with it.
pub spec fn gives_up_no_free_letter(before: Project, after: Project) -> Bool {
  every at, was in before.labels {
    now = after.labels.get(at)?.marked?.letter
    if now is none or now != was.released {
      (if was.released is some(letter) and wants(was, letter) { is_taken(after, at, letter) })
        and if was.marked is some(spot) and now != spot.letter { is_taken(after, at, spot.letter) }
    }
  }
}

// Unless its marker was there already or it wants the letter, a label only ends on an avoided
// letter if all of its others are avoided too, or are taken.
pub spec fn avoids_letters(before: Project, after: Project, avoided: Set<Char>) -> Bool {
  every at, was in before.labels {
    if after.labels.get(at)?.marked?.letter is some(now)
        and avoided.has(now)
        and was.marked?.letter != now
        and not wants(was, now) {
      if letters.spots(was.wording) returns spots {
        every spot in spots {
          spot.place == :keep_only or avoided.has(spot.letter) or is_taken(after, at, spot.letter)
        }
      }
    }
  }
}

// It's pinned, or is on a released letter that isn't contested. With no release, any shortcut that
// works stays.
pub spec fn must_stay(project: Project, at: Int) -> Bool {
  label = project.labels.get(at) else return false
  if label.is_pinned { return true }
  letter = label.marked?.letter else return false
  if project.released_files.is_empty() {
    not is_taken(project, at, letter)
  } else {
    wants(label, letter) and not is_contested(project, at, letter)
  }
}

// The same labels are in the same menus, and show the same wording.
pub spec fn keeps_wording(before: Project, after: Project) -> Bool {
  after.menus == before.menus
    and after.labels.size == before.labels.size
    and every at, was in before.labels {
      now = after.labels[at]
      now.entry.key == was.entry.key
        and now.is_pinned == was.is_pinned
        and marker.shown(now.entry.text) == marker.shown(was.entry.text)
    }
}

// A label that must stay is written just as it was, so its marker is on the very same character.
pub spec fn keeps_shortcuts(before: Project, after: Project) -> Bool {
  every at, was in before.labels {
    if must_stay(before, at) { after.labels.get(at)?.entry.text == was.entry.text }
  }
}

// Each file has the same lines, byte for byte, but for the markers of labels that may move.
pub spec fn keeps_files(before: Project, after: Project) -> Bool {
  after.files.size == before.files.size and every file, source in before.files {
    keeps_file(before, file, source.bytes, after.files[file].bytes)
  }
}

pub spec fn keeps_file(before: Project, file: Int, old_bytes: [u8], new_bytes: [u8]) -> Bool {
  was = old_bytes.parts('\n')
  now = new_bytes.parts('\n')
  now.size == was.size and every at, line in was {
    now[at] == line or may_move_on(before, file, at + 1) and differs_in_markers(line, now[at])
  }
}

pub spec fn may_move_on(project: Project, file: Int, line: Int) -> Bool {
  any at, label in project.labels {
    label.file == file and label.entry.line == line and not must_stay(project, at)
  }
}

// The key is the same, and so is all that's shown after it, with its spaces and any CR.
pub spec fn differs_in_markers(was: [u8], now: [u8]) -> Bool {
  now.cut('=').0 == was.cut('=').0
    and was.cut('=').1 is some(old_text)
    and now.cut('=').1 is some(new_text)
    and marker.shown(new_text) == marker.shown(old_text)
}
