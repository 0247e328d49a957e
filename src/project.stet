// The label files and the list of menus, read together and checked against each other.
import ./html
import ./label_file { Entry }
import ./letters { Spot }
import ./marker
import ./menu_file
import ./puzzle { Menu }
import ./rules
import ./source { Refusal, Source }

pub data Label {
  file: Size,  // a position in the project's files
  entry: Entry,
  wording: Text,
  marked: Spot?,  // the spot that has the marker
  is_pinned: Bool = false,
  released: Char? = none,  // its letter in the last release
}

pub fn Label.letter(self) -> Char? { @marked?.letter }

pub fn Label.lacks_shortcut(self) -> Bool {
  claim result == rules.lacks_shortcut(self)

  @letter() is none and not @is_pinned
}

// The letters that a new marker could go on, in the order of the wording, with any repeats.
pub fn Label.markable_letters(self) -> List<Char> {
  letters.spots(@wording)
    .filter_map(spot => if spot.place == :keep_only { none } else { spot.letter })
}

// Its released letter, if it isn't pinned, and its marker is on that letter or could go on it.
pub fn Label.wanted(self) -> Char? {
  claim every char: Char { (result == char) == rules.wants(self, char) }

  letter = try @released
  if @is_pinned { return none }
  if @letter() == letter or @markable_letters().has(letter) { letter } else { none }
}

// Only `load` makes one, so its labels are always the ones that its files hold.
pub type Project {
  pub readonly menu_list: Source,
  pub readonly files: List<Source>,
  pub readonly released_files: List<Source>,
  pub readonly labels: List<Label>,  // those in some menu, in the order of the list
  pub readonly menus: List<Menu>,
  pub readonly menu_names: List<Text>,
  pub readonly unlisted_count: Int,
}
  claim every label in @labels { is_faithful(label) }
  // A key that's in several menus is one label, and so has one letter.
  claim every at, label in @labels {
    every earlier in @labels[..at] { earlier.entry.key != label.entry.key }
  }

// The label has the wording that its text shows, and the marker that its text has.
pub spec fn is_faithful(label: Label) -> Bool {
  markers = marker.markers_in(label.entry.text, 0)
  label.wording.bytes == marker.shown(label.entry.text)
    and if label.marked is some(spot) {
      markers == [spot.at] and if letters.spots(label.wording) returns spots { spots.has(spot) }
    } else {
      markers.is_empty()
    }
}

// Each menu has the labels that its listing names, and a label is pinned if any listing pins it.
spec fn follows_listing(labels: [Label], menus: [Menu], listed: [menu_file.Menu]) -> Bool {
  menus.size == listed.size
    and (every at, menu in listed { has_items(labels, menus[at], menu.items) })
    and every label in labels { is_listed(label, listed) }
}

spec fn is_listed(label: Label, listed: [menu_file.Menu]) -> Bool {
  any menu in listed {
    any item in menu.items {
      item.key == label.entry.key and (item.is_pinned or not label.is_pinned)
    }
  }
}

spec fn has_items(labels: [Label], members: [Size], items: [menu_file.Item]) -> Bool {
  members.size == items.size and every at, item in items {
    labels.get(members[at]) is some(label)
      and label.entry.key == item.key
      and (label.is_pinned or not item.is_pinned)
  }
}

pub fn Project.letters(self) -> List<Char?> { @labels.map(label => label.letter()) }

pub fn Project.has_release(self) -> Bool { not @released_files.is_empty() }

pub fn Project.locate(self, label: Label) -> Text { @files[label.file].locate(label.entry.line) }

pub fn load(
  take menu_list: Source,
  take files: List<Source>,
  take released_files: List<Source>,
) -> Project {
  claim if succeeds { result.menu_list == menu_list and result.files == files }
  claim if succeeds { result.released_files == released_files }
  claim if succeeds {
    any menu_file.parse(list, _) returned listed {
      list == menu_list and follows_listing(result.labels, result.menus, listed)
    }
  }

  var problems = List<Text>()
  listed = menu_file.parse(menu_list, edit problems)
  entries = entries_by_key(files, edit problems)
  released_entries = entries_by_key(released_files, edit problems)
  refuse_any(problems)
  if listed.is_empty() { problems.push("{menu_list.name}: there are no menus in it") }

  var labels = List<Label>(), menus = List<Menu>(), positions = Map<Text, Size>()
  for done, menu in listed {
    invariant is_indexed(labels, positions)
    invariant menus.size == done
    invariant if problems.is_empty() {
      every at in 0..done { has_items(labels, menus[at], listed[at].items) }
    }

    var members = List<Size>()
    for items_done, item in menu.items {
      invariant is_indexed(labels, positions)
      invariant every label in labels { is_faithful(label) and is_listed(label, listed) }
      invariant if problems.is_empty() {
        every at in 0..done { has_items(labels, menus[at], listed[at].items) }
      }

      invariant if problems.is_empty() { has_items(labels, members, menu.items[..items_done]) }

      (file, entry) = entries.get(item.key) else {
        problems.push("{menu_list.locate(item.line)}: no label file has {item.key}")
        continue
      }

      if not positions.has(item.key) {
        label = read_label(file, entry) catch mistake {
          problems.push_unique("{files[file].locate(entry.line)}: {entry.key} {mistake.message}")
          continue
        }

        positions.put(item.key, labels.size)
        labels.push(Label { ..label, released: released_letter(released_entries, item.key) })
      }

      at = positions[item.key]
      if item.is_pinned { labels[at].is_pinned = true }
      members.push(at)
    }

    menus.push(members)
  }

  refuse_any(problems)
  unlisted_count = entries.size - labels.size
  Project {
    menu_list,
    files,
    released_files,
    labels,
    menus,
    menu_names: listed.map(menu => menu.name),
    unlisted_count,
  }
}

spec fn is_indexed(labels: [Label], positions: Map<Text, Size>) -> Bool {
  (every at, label in labels { positions.get(label.entry.key) == at })
    and every key, at in positions { at < labels.size and labels[at].entry.key == key }
}

fn refuse_any(problems: [Text]) {
  if not problems.is_empty() { fail Refusal { problems } }
}

fn entries_by_key(files: [Source], edit problems: List<Text>) -> Map<Text, (Size, Entry)> {
  claim every key, found in result { found.1.key == key and found.0 < files.size }

  var entries = Map<Text, (Size, Entry)>()
  for at, file in files {
    for entry in label_file.parse(file, edit problems) {
      if entries.get(entry.key) is some((first_file, first)) {
        earlier = files[first_file].locate(first.line)
        problems.push("{file.locate(entry.line)}: {entry.key} is already defined at {earlier}")
      } else {
        entries.put(entry.key, (at, entry))
      }
    }
  }

  entries
}

// In each of these, the translator may have meant an & to be seen, so removing it isn't safe.
table Mistake | message: Str {
  several     | "has more than one marker (write && for an ampersand)"
  entity      | "has an HTML entity, which would be read as a marker"
  misplaced   | "has a marker on a space, a placeholder or nothing (write && for an ampersand)"
}

fn read_label(file: Size, entry: Entry) -> Label {
  claim if succeeds {
    is_faithful(result) and result.entry == entry and not result.is_pinned
  }

  unmarked = marker.read(entry.text)
  wording = unmarked.wording.utf8() else panic("taking out ampersands leaves valid UTF-8")
  if unmarked.markers.any(at => html.is_entity_name(wording[at..])) { fail Mistake.entity }
  marked: Spot? = match unmarked.markers {
    [] => none
    [at] => letters.spots(wording).first_where(spot => spot.at == at) else fail Mistake.misplaced
    else => fail Mistake.several
  }

  Label { file, entry, wording, marked }
}

// A release can't be mended any more, so an & that would be refused today just gives no letter.
fn released_letter(entries: Map<Text, (Size, Entry)>, key: Str) -> Char? {
  (file, entry) = try entries.get(key)
  label = read_label(file, entry) catch _ { return none }
  label.letter()
}
