// Tells the user what moved, which labels lost a released letter or have no shortcut and why, and
// which menus are crowded.
import printf
import unicode
import ./project { Label, Project }
import ./repair { Repair }
import ./rules

// The line starts as in "fr:12: file.open: no shortcut".
spec fn names_lack(line: [u8], given: Project, label: Label) -> Bool {
  given.files.get(label.file) is some(file)
    and line.starts_with(
      file.name.bytes
        + ":"
        + signed_decimal(label.entry.line)
        + ": "
        + label.entry.key.bytes
        + ": no shortcut"
    )
}

// The report has such a line for each label that lacks a shortcut.
pub spec fn names_every_lack(report: [u8], given: Project) -> Bool {
  every label in given.labels {
    if rules.lacks_shortcut(label) {
      any line: Text { names_lack(line, given, label) and has_line(report, line) }
    }
  }
}

// The line starts as in "fr:3: file.send: lost released E.".
spec fn names_loss(line: [u8], given: Project, label: Label, letter: Char) -> Bool {
  given.files.get(label.file) is some(file)
    and line.starts_with(
      file.name.bytes
        + ":"
        + signed_decimal(label.entry.line)
        + ": "
        + label.entry.key.bytes
        + ": lost released {unicode.upper_char(letter)}.".bytes
    )
}

// The report has such a line for each label that ends without its released letter.
pub spec fn names_every_loss(report: [u8], before: Project, after: Project) -> Bool {
  every at, label in before.labels {
    if label.released is some(letter) and after.labels.get(at)?.marked?.letter != letter {
      any line: Text {
        names_loss(line, before, label, letter) and has_line(report, line)
      }
    }
  }
}

// The line is there, with each tab as a space and any other control character replaced.
spec fn has_line(report: [u8], line: Str) -> Bool {
  if printable(line) returns safe { report.contains(safe) }
}

pub fn describe(before: Project, repaired: Repair, is_saved: Bool) -> Text {
  claim names_every_lack(result, repaired.after)
  claim names_every_loss(result, before, repaired.after)

  after = repaired.after
  var lines = changes(before, after)
  changed = lines.size
  losses = explain_losses(before, after)
  lacks = explain_lacks(after)
  lines += losses + lacks + crowded_menus(after)
  if repaired.is_doubtful {
    lines.push("The menus are too tangled to try every arrangement, so a better one may exist.")
  }

  sizes = "{after.labels.size.with_noun("label", "labels")} in {after.menus.size.with_noun("menu", "menus")}"
  verb = if is_saved { "changed" } else { "to change" }
  lines.push("{sizes}: {changed} {verb}, {lacks.size} without a shortcut.")
  if after.unlisted_count > 0 {
    lines.push("Left alone: {after.unlisted_count.with_noun("label", "labels")} in no menu.")
  }

  if before.has_release() {
    kept = before.labels.count(label => label.released is not none) - losses.size
    lines.push("Released letters: {kept} kept, {losses.size} lost.")
  }

  printed(lines)
}

fn printed(lines: [Text]) -> Text {
  claim every line in lines { has_line(result, line) }

  var text = ""
  for line in lines { text.add(printable(line)) }

  text
}

fn printable(line: Str) -> Text {
  // The claims on the report use this function, so it has to say here that nothing is left out.
  claim result == printf.replace_control_chars(line.replace("\t", " ")) + "\n"
  claim if not line.has('\t')
      and not line.chars.remaining().any(char => char.is_unsafe_to_print()) {
    result == line + "\n"
  }

  printf.replace_control_chars(line.replace("\t", " ")) + "\n"
}

fn changes(before: Project, after: Project) -> List<Text> {
  var lines = List<Text>()
  for at, label in after.labels {
    was = before.labels[at].entry.text
    if label.entry.text != was {
      lines.push("{after.locate(label)}: {label.entry.key}: {was} -> {label.entry.text}")
    }
  }

  lines
}

// The label that has each letter of a menu.
fn holders_in(given: Project, members: [Size]) -> Map<Char, Size> {
  Map.of_pairs(members.filter_map(at => given.labels[at].letter().map(letter => (letter, at))))
}

// One line for each label that ends without its released letter, which says why.
fn explain_losses(before: Project, after: Project) -> List<Text> {
  claim every at, label in before.labels {
    if label.released is some(letter) and after.labels.get(at)?.marked?.letter != letter {
      any line in result { names_loss(line, before, label, letter) }
    }
  }

  takers = takers_of_released(after)
  var lines = List<Text>()
  for at, label in before.labels {
    letter = label.released else continue
    if after.labels[at].letter() == letter { continue }
    why = if label.is_pinned {
      "It's pinned."
    } else if label.wanted() is none {
      "It can't be marked."
    } else {
      taker = takers.get(at) else panic("a label has the letter that it wants, if that's free")
      "Taken by {taker}."
    }

    lines.push(
      "{before.locate(label)}: {label.entry.key}: lost released {unicode.upper_char(letter)}. {why}"
    )
  }

  lines
}

// For each label, the other label that has its released letter, in the first menu where one does.
fn takers_of_released(given: Project) -> Map<Size, Text> {
  var takers = Map<Size, Text>()
  for menu, members in given.menus {
    holders = holders_in(given, members)
    for at in members {
      letter = given.labels[at].released else continue
      holder = holders.get(letter) else continue
      if holder != at and not takers.has(at) {
        takers.put(at, "{given.labels[holder].entry.key} in [{given.menu_names[menu]}]")
      }
    }
  }

  takers
}

// One line for each label that lacks a shortcut, which names the holder of each of its letters.
fn explain_lacks(given: Project) -> List<Text> {
  claim result.size == given.labels.count(label => rules.lacks_shortcut(label))
  claim every label in given.labels {
    if rules.lacks_shortcut(label) {
      any line in result { names_lack(line, given, label) }
    }
  }

  var reasons = Map<(Size, Char), Text>()
  for menu, members in given.menus {
    holders = holders_in(given, members)
    for at in members.filter(each => given.labels[each].lacks_shortcut()) {
      for letter in given.labels[at].markable_letters() {
        holder = holders.get(letter) else continue
        _ = reasons.get_or_insert_by((at, letter), () => {
          "{unicode.upper_char(letter)} by {given.labels[holder].entry.key} in [{given.menu_names[menu]}]"
        })
      }
    }
  }

  var lines = List<Text>()
  for at, label in given.labels {
    if not label.lacks_shortcut() { continue }
    taken = Set.of(label.markable_letters()).map(
      letter => reasons.get((at, letter)) else panic("a label with a free letter has a shortcut")
    )
    why = if taken.is_empty() { "It has no letter to mark." } else { "Taken: {taken.join(", ")}." }
    lines.push(
      "{given.locate(label)}: {label.entry.key}: no shortcut for \"{label.wording}\". {why}"
    )
  }

  lines
}

// A menu is crowded if one of its labels has letters, and can't use any.
fn crowded_menus(given: Project) -> List<Text> {
  is_crowded_out =
    given.labels.map(label => label.lacks_shortcut() and not label.markable_letters().is_empty())
  var lines = List<Text>()
  for menu, members in given.menus {
    keys = members.filter(at => is_crowded_out[at]).map(at => given.labels[at].entry.key)
    if not keys.is_empty() {
      lines.push("[{given.menu_names[menu]}] is crowded: no shortcut for {keys.join(", ")}.")
    }
  }

  lines
}
