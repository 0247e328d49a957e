// Tells the user what moved, which labels have no shortcut and why, and which menus are crowded.
import printf
import unicode
import ./letters
import ./project { Label, Project }
import ./repair { Repair }

// A pin with no marker is the user's own choice, so it isn't a lack.
pub fn lacks_shortcut(label: Label) -> Bool { label.letter() is none and not label.is_pinned }

pub fn describe(before: Project, repaired: Repair, is_saved: Bool) -> Text {
  after = repaired.after
  var lines = changes(before, after)
  changed = lines.size
  lacks = explain_lacks(after)
  lines += lacks + crowded_menus(after)
  if repaired.is_doubtful {
    lines.push("The menus are too tangled to try every arrangement, so a better one may exist.")
  }

  sizes = "{after.labels.size.with_noun("label", "labels")} in {after.menus.size.with_noun("menu", "menus")}"
  verb = if is_saved { "changed" } else { "to change" }
  lines.push("{sizes}: {changed} {verb}, {lacks.size} without a shortcut.")
  if after.unlisted_count > 0 {
    lines.push("Left alone: {after.unlisted_count.with_noun("label", "labels")} in no menu.")
  }

  lines.map(line => printf.replace_control_chars(line.replace("\t", " ")) + "\n").join("")
}

fn changes(before: Project, after: Project) -> List<Text> {
  var lines = List<Text>()
  for at, label in after.labels {
    was = before.labels[at].entry.text
    if label.entry.text != was {
      lines.push("{after.locate(label)}: {label.entry.key}: {was} -> {label.entry.text}")
    }
  }

  lines
}

// The letters that a label could be given, in the order of its wording.
fn own_letters(label: Label) -> List<Char> {
  Set.of(
    letters.spots(label.wording).filter(spot => spot.place != :symbol).map(spot => spot.letter)
  ).keys()
}

// One line for each label that lacks a shortcut, which names the holder of each of its letters.
fn explain_lacks(given: Project) -> List<Text> {
  var reasons = Map<(Size, Char), Text>()
  for menu, members in given.menus {
    holders =
      Map.of_pairs(members.filter_map(at => given.labels[at].letter().map(letter => (letter, at))))
    for at in members.filter(each => lacks_shortcut(given.labels[each])) {
      for letter in own_letters(given.labels[at]) {
        holder = holders.get(letter) else continue
        _ = reasons.get_or_insert_by((at, letter), () => {
          "{unicode.upper_char(letter)} by {given.labels[holder].entry.key} in [{given.menu_names[menu]}]"
        })
      }
    }
  }

  var lines = List<Text>()
  for at, label in given.labels {
    if not lacks_shortcut(label) { continue }
    taken = own_letters(label).map(
      letter => reasons.get((at, letter)) else panic("a label with a free letter has a shortcut")
    )
    why = if taken.is_empty() { "It has no letter to mark." } else { "Taken: {taken.join(", ")}." }
    lines.push(
      "{given.locate(label)}: {label.entry.key}: no shortcut for \"{label.wording}\". {why}"
    )
  }

  lines
}

// A menu is crowded if one of its labels has letters, and can't use any.
fn crowded_menus(given: Project) -> List<Text> {
  is_crowded_out =
    given.labels.map(label => lacks_shortcut(label) and not own_letters(label).is_empty())
  var lines = List<Text>()
  for menu, members in given.menus {
    keys = members.filter(at => is_crowded_out[at]).map(at => given.labels[at].entry.key)
    if not keys.is_empty() {
      lines.push("[{given.menu_names[menu]}] is crowded: no shortcut for {keys.join(", ")}.")
    }
  }

  lines
}
