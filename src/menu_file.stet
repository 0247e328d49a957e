// The list of which labels appear together. Each [heading] starts a menu or a dialog, and each line
// below it has a label's key, followed by the word `pinned` if its shortcut mustn't change.
import ./source { Source }

pub data Item { key: Text, is_pinned: Bool, line: Int }
pub data Menu { name: Text, items: List<Item> = [] }

pub fn parse(file: Source, edit problems: List<Text>) -> List<Menu> {
  var menus = List<Menu>(), names = Set<Text>(), keys = Set<Text>()
  for line in file.lines(edit problems) {
    place = file.locate(line.number)
    text = line.text.trim()
    if heading(text) is some(name) {
      if names.has(name) {
        problems.push("{place}: there's already a menu named {name}")
      }

      names.add(name)
      menus.push(Menu { name })
      keys = Set()
      continue
    }

    item = parse_item(text, line.number) else {
      problems.push("{place}: expected [MENU], KEY or KEY pinned")
      continue
    }

    if menus.is_empty() {
      problems.push("{place}: {item.key} comes before the first [MENU]")
    } else if keys.has(item.key) {
      problems.push("{place}: {item.key} is already in this menu")
    } else {
      keys.add(item.key)
      menus[menus.size - 1].items.push(item)
    }
  }

  menus
}

fn heading(text: Str) -> Str? {
  name = (try (try text.strip_prefix("[")).strip_suffix("]")).trim()
  if name.is_empty() { none } else { name }
}

fn parse_item(text: Str, line: Int) -> Item? {
  if text.starts_with("[") { return none }
  match text.words().list() {
    [key] => Item { key, is_pinned: false, line }
    [key, "pinned"] => Item { key, is_pinned: true, line }
    else => none
  }
}
