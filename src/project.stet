// The label files and the list of menus, read together and checked against each other.
import ./label_file { Entry }
import ./letters { Spot }
import ./marker
import ./menu_file
import ./puzzle { Menu }
import ./source { Refusal, Source }

// `file` is a position in the project's files, and `marked` is the spot that has the marker.
pub data Label { file: Size, entry: Entry, wording: Text, marked: Spot?, is_pinned: Bool = false }

pub fn Label.letter(self) -> Char? { @marked?.letter }

// Only `load` makes one, so its labels are always the ones that its files hold.
pub type Project {
  pub readonly menu_list: Source,
  pub readonly files: List<Source>,
  pub readonly labels: List<Label>,  // those in some menu, in the order of the list
  pub readonly menus: List<Menu>,
  pub readonly menu_names: List<Text>,
  pub readonly unlisted_count: Int,
}

pub fn Project.letters(self) -> List<Char?> { @labels.map(label => label.letter()) }

pub fn Project.locate(self, label: Label) -> Text { @files[label.file].locate(label.entry.line) }

pub fn load(take menu_list: Source, take files: List<Source>) -> Project {
  claim if succeeds { result.menu_list == menu_list and result.files == files }

  var problems = List<Text>()
  listed = menu_file.parse(menu_list, edit problems)
  entries = entries_by_key(files, edit problems)
  refuse_any(problems)
  if listed.is_empty() { problems.push("{menu_list.name}: there are no menus in it") }

  var labels = List<Label>(), menus = List<Menu>(), positions = Map<Text, Size>()
  for menu in listed {
    var members = List<Size>()
    for item in menu.items {
      (file, entry) = entries.get(item.key) else {
        problems.push("{menu_list.locate(item.line)}: no label file has {item.key}")
        continue
      }

      if not positions.has(item.key) {
        label = read_label(file, entry) catch mistake {
          problems.push_unique("{files[file].locate(entry.line)}: {entry.key} {mistake.message}")
          continue
        }

        positions.put(item.key, labels.size)
        labels.push(label)
      }

      at = positions[item.key]
      if item.is_pinned { labels[at].is_pinned = true }
      members.push(at)
    }

    menus.push(members)
  }

  refuse_any(problems)
  unlisted_count = entries.size - labels.size
  Project {
    menu_list,
    files,
    labels,
    menus,
    menu_names: listed.map(menu => menu.name),
    unlisted_count,
  }
}

fn refuse_any(problems: [Text]) {
  if not problems.is_empty() { fail Refusal { problems } }
}

fn entries_by_key(files: [Source], edit problems: List<Text>) -> Map<Text, (Size, Entry)> {
  var entries = Map<Text, (Size, Entry)>()
  for at, file in files {
    for entry in label_file.parse(file, edit problems) {
      if entries.get(entry.key) is some((first_file, first)) {
        earlier = files[first_file].locate(first.line)
        problems.push("{file.locate(entry.line)}: {entry.key} is already defined at {earlier}")
      } else {
        entries.put(entry.key, (at, entry))
      }
    }
  }

  entries
}

// In each of these, the translator may have meant an & to be seen, so removing it isn't safe.
table Mistake | message: Str {
  several     | "has more than one marker (write && for an ampersand)"
  entity      | "has an HTML entity, which would be read as a marker"
  misplaced   | "has a marker on a space, a placeholder or nothing (write && for an ampersand)"
}

fn read_label(file: Size, entry: Entry) -> Label {
  unmarked = marker.read(entry.text)
  wording = unmarked.wording.utf8() else panic("taking out ampersands leaves valid UTF-8")
  if unmarked.marks.any(at => letters.is_entity_name(wording[at..])) { fail Mistake.entity }
  marked: Spot? = match unmarked.marks {
    [] => none
    [at] => letters.spots(wording).first_where(spot => spot.at == at) else fail Mistake.misplaced
    else => fail Mistake.several
  }

  Label { file, entry, wording, marked }
}
