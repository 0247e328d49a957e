// Refuses a project whose pins can't all be kept.
import unicode
import ./project { Project }
import ./rules
import ./source { Refusal }

// Neither of two pins may give way, so there's no answer.
pub fn refuse_clashing_pins(project: Project) {
  claim fails == rules.has_clashing_pins(project)

  var problems = List<Text>()
  for menu, members in project.menus {
    invariant problems.is_empty()
      == not any done in project.menus[..menu] { rules.pins_clash_in(project, done) }

    var pins = Map<Char, Text>()
    for count, at in members {
      invariant every letter: Char {
        pins.has(letter) == any other in members[..count] { rules.pin_of(project, other) == letter }
      }

      invariant problems.is_empty()
        == not (rules.pins_clash_in(project, members[..count])
          or any done in project.menus[..menu] { rules.pins_clash_in(project, done) })

      label = project.labels[at]
      letter = label.letter() else continue
      if not label.is_pinned { continue }
      if pins.get(letter) is some(other) {
        pair = "{other} and {label.entry.key} are both pinned to {unicode.upper_char(letter)}"
        problems.push("{project.locate(label)}: {pair} in [{project.menu_names[menu]}]")
      } else {
        pins.put(letter, label.entry.key)
      }
    }
  }

  if not problems.is_empty() { fail Refusal { problems } }
}
