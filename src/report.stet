// Tells the user what moved, which labels lost a released letter or have no shortcut and why, and
// which menus are crowded.
import printf
import unicode
import ./project { Label, Project }
import ./puzzle
import ./repair { Repair }
import ./rules

// The line starts as in "fr:12: file.open: no shortcut".
spec fn names_lack(line: [u8], project: Project, label: Label) -> Bool {
  project.files.get(label.file) is some(file)
    and line.starts_with(
      file.name.bytes
        + ":"
        + signed_decimal(label.entry.line)
        + ": "
        + label.entry.key.bytes
        + ": no shortcut"
    )
}

// The report has such a line for each label that lacks a shortcut.
pub spec fn names_every_lack(report: [u8], project: Project) -> Bool {
  every label in project.labels {
    if rules.lacks_shortcut(label) {
      any line: Text { names_lack(line, project, label) and has_line(report, line) }
    }
  }
}

// The line starts as in "fr:3: file.send: lost released E.".
spec fn names_loss(line: [u8], project: Project, label: Label, letter: Char) -> Bool {
  project.files.get(label.file) is some(file)
    and line.starts_with(
      file.name.bytes
        + ":"
        + signed_decimal(label.entry.line)
        + ": "
        + label.entry.key.bytes
        + ": lost released {unicode.upper_char(letter)}.".bytes
    )
}

// The report has such a line for each label that ends without its released letter.
pub spec fn names_every_loss(report: [u8], before: Project, after: Project) -> Bool {
  every at, label in before.labels {
    if label.released is some(letter) and after.labels.get(at)?.marked?.letter != letter {
      any line: Text {
        names_loss(line, before, label, letter) and has_line(report, line)
      }
    }
  }
}

// The line is there, with each tab as a space and any other control character replaced.
spec fn has_line(report: [u8], line: Str) -> Bool {
  if printable(line) returns safe { report.contains(safe) }
}

pub fn describe(before: Project, repaired: Repair, is_saved: Bool) -> Text {
  claim names_every_lack(result, repaired.after)
  claim names_every_loss(result, before, repaired.after)

  after = repaired.after
  var lines = changes(before, after)
  changed = lines.size
  holders = Holders(after)
  losses = explain_losses(before, after, holders)
  lacks = explain_lacks(after, holders)
  lines += losses + lacks + crowded_menus(after)
  if repaired.is_doubtful {
    lines.push("The menus are too tangled to try every arrangement, so a better one may exist.")
  }

  sizes = "{after.labels.size.with_noun("label", "labels")} in {after.menus.size.with_noun("menu", "menus")}"
  verb = if is_saved { "changed" } else { "to change" }
  lines.push("{sizes}: {changed} {verb}, {lacks.size} without a shortcut.")
  if after.unlisted_count > 0 {
    lines.push("Left alone: {after.unlisted_count.with_noun("label", "labels")} in no menu.")
  }

  if before.has_release() {
    kept = before.labels.count(label => label.released is not none) - losses.size
    lines.push("Released letters: {kept} kept, {losses.size} lost.")
  }

  printed(lines)
}

fn printed(lines: [Text]) -> Text {
  claim every line in lines { has_line(result, line) }

  var text = ""
  for line in lines { text.add(printable(line)) }

  text
}

fn printable(line: Str) -> Text {
  // The claims on the report use this function, so it has to say here that nothing is left out.
  claim result == printf.replace_control_chars(line.replace("\t", " ")) + "\n"
  claim if not line.has('\t')
      and not line.chars.remaining().any(char => char.is_unsafe_to_print()) {
    result == line + "\n"
  }

  printf.replace_control_chars(line.replace("\t", " ")) + "\n"
}

fn changes(before: Project, after: Project) -> List<Text> {
  var lines = List<Text>()
  for at, label in after.labels {
    was = before.labels[at].entry.text
    if label.entry.text != was {
      lines.push(line_about(after, label, "{was} -> {label.entry.text}"))
    }
  }

  lines
}

fn line_about(project: Project, label: Label, message: Str) -> Text {
  "{project.locate(label)}: {label.entry.key}: {message}"
}

// Looks up who has a letter that a label could have used.
type Holders {
  project: read Project,
  by_menu: List<Map<Char, Size>>,
  menus_of: List<List<Size>>,  // for each label
}

fn Holders.new(project: Project) -> Holders {
  by_menu = project.menus.map(
    members => Map.of_pairs(
      members.filter_map(at => project.labels[at].letter().map(letter => (letter, at)))
    )
  )

  Holders { project, by_menu, menus_of: puzzle.menus_by_label(project.menus, project.labels.size) }
}

// Names the holder in the first of this label's menus that has one, as in "file.save in [Fichier]".
fn Holders.name(self, label: Size, letter: Char) -> Text? {
  for menu in @menus_of[label] {
    holder = @by_menu[menu].get(letter) else continue
    return "{@project.labels[holder].entry.key} in [{@project.menu_names[menu]}]"
  }

  none
}

// One line for each label that ends without its released letter, which says why.
fn explain_losses(before: Project, after: Project, holders: Holders) -> List<Text> {
  claim every at, label in before.labels {
    if label.released is some(letter) and after.labels.get(at)?.marked?.letter != letter {
      any line in result { names_loss(line, before, label, letter) }
    }
  }

  var lines = List<Text>()
  for at, label in before.labels {
    letter = label.released else continue
    if after.labels[at].letter() == letter { continue }
    why = if label.is_pinned {
      "It's pinned."
    } else if label.wanted() is none {
      "It can't be marked."
    } else {
      holder =
        holders.name(at, letter) else panic("a label has the letter that it wants, if that's free")
      "Taken by {holder}."
    }

    lines.push(line_about(before, label, "lost released {unicode.upper_char(letter)}. {why}"))
  }

  lines
}

// One line for each label that lacks a shortcut, which names the holder of each of its letters.
fn explain_lacks(project: Project, holders: Holders) -> List<Text> {
  claim result.size == project.labels.count(label => rules.lacks_shortcut(label))
  claim every label in project.labels {
    if rules.lacks_shortcut(label) {
      any line in result { names_lack(line, project, label) }
    }
  }

  var lines = List<Text>()
  for at, label in project.labels {
    if not label.lacks_shortcut() { continue }
    taken = Set.of(label.markable_letters()).map(letter => {
      holder = holders.name(at, letter) else panic("a label with a free letter has a shortcut")
      "{unicode.upper_char(letter)} by {holder}"
    })

    why = if taken.is_empty() { "It has no letter to mark." } else { "Taken: {taken.join(", ")}." }
    lines.push(line_about(project, label, "no shortcut for \"{label.wording}\". {why}"))
  }

  lines
}

// A menu is crowded if one of its labels has letters, and can't use any.
fn crowded_menus(project: Project) -> List<Text> {
  is_crowded_out =
    project.labels.map(label => label.lacks_shortcut() and not label.markable_letters().is_empty())
  var lines = List<Text>()
  for menu, members in project.menus {
    keys = members.filter(at => is_crowded_out[at]).map(at => project.labels[at].entry.key)
    if not keys.is_empty() {
      lines.push("[{project.menu_names[menu]}] is crowded: no shortcut for {keys.join(", ")}.")
    }
  }

  lines
}
