// These tests hold the letters that real labels get against the aims in README.md.
import ./repair
import ./samples { loaded }

// One label is in each of `count` menus, beside a label of that menu's own. Returns what the shared
// label becomes, and the different texts that the others do.
fn repaired_around(shared: Str, other: Str, count: Size) -> (Text, List<Text>) {
  var menus = "", file = "shared = {shared}\n"
  for at in 0..count {
    menus.add("[M{at}]\nshared\nk{at}\n")
    file.add("k{at} = {other}\n")
  }

  texts = repair.repair(loaded(menus, [file]), Preferences("")).after.labels
    .map(label => label.entry.text)
  (texts[0], Set.of(texts[1..]).keys())
}

test "one label's only letter outweighs any number of lesser aims" {
  set_time_limit(120s)
  (other, expected) = each(("&X local", "X &local"), ("Xé", "X&é"), ("Xref", "X&ref"))
  expect repaired_around("&X", other, each(1, 1_100)) == ("&X", [expected])
}

test "one familiar letter outweighs any number of accents and words' beginnings" {
  set_time_limit(120s)
  (other, expected) = each(("Xé", "X&é"), ("Xref", "X&ref"))

  // The two labels of the first menu clash, and only the shared one can keep its X.
  var menus = "[M]\nshared\nrival\npin pinned\n[N]\nrival\nx pinned\n"
  var file = "shared = &XY\nrival = &XZ\npin = &Plan\nx = Te&xte\n"
  for at in 0..each(1, 1_100) {
    menus.add("[M{at}]\nshared\nk{at}\n")
    file.add("k{at} = {other}\n")
  }

  texts = repair.repair(loaded(menus, [file]), Preferences("")).after.labels
    .map(label => label.entry.text)
  expect texts[..2] == ["&XY", "X&Z"] and texts[4..].all(text => text == expected)
}

test "one accent outweighs any number of words' beginnings" {
  set_time_limit(120s)
  expect repaired_around("Té", "Trait", each(1, 1_100)) == ("&Té", ["T&rait"])
}

// These have few letters between them, and no small words. A capital starts each word.
const wordings: List<Text> = ["Arc", "Écart", "Été", "Tracé", "Carré", "Arc Tracé", "Té", "A", "Ré"]

data Sketch { wording: u8, mark: u8?, shipped: u8?, is_in: [Bool; 3] }
type Sketches = List<Sketch> where it.size <= 5

fn Sketch.chars(self) -> List<Char> { wordings[Int(@wording) % wordings.size].char_list() }

fn Sketch.marked(self) -> Int? {
  at = Int(try @mark) % @chars().size
  if @chars()[at] == ' ' { none } else { at }
}

fn Sketch.letter(self, marked: Int?) -> Char? { unicode.lower_char(@chars()[try marked]) }

fn Sketch.released(self) -> Char? { ['a', 'é', 'r', 't'][Int(try @shipped) % 4] }

// Any place where the label could mark its released letter.
fn Sketch.wanted(self) -> Int? {
  @chars().find_where(char => unicode.lower_char(char) == @released()).map(at => Int(at))
}

fn Sketch.text(self, marked: Int?) -> Text {
  var text = ""
  for at, char in @chars() {
    text.add(if at == marked { "&{char}" } else { "{char}" })
  }

  text
}

// The first menu also has the labels that would otherwise be in none.
fn Sketch.has_menu(self, menu: Int) -> Bool { @is_in[menu] or menu == 0 and not @is_in.has(true) }

fn clashes_with_any(sketches: [Sketch], marks: [Int?], label: Int) -> Bool {
  letter = sketches[label].letter(marks[label]) else return false
  for other, marked in marks {
    is_beside =
      [0, 1, 2].any(menu => sketches[label].has_menu(menu) and sketches[other].has_menu(menu))
    if other != label and is_beside and sketches[other].letter(marked) == letter { return true }
  }

  false
}

// How far some markers fall short of each aim, in the aims' order. The last aim has two parts.
type Shortfall = (Int, Int, Int, Int, Int, Int, Int)

fn shortfall(sketches: [Sketch], avoid: Str, marks: [Int?]) -> Shortfall {
  var missing = 0, lost = 0, unfamiliar = 0, avoided = 0, accented = 0, inside = 0, lateness = 0
  for label, sketch in sketches {
    if sketch.released() is some(letter) and sketch.letter(marks[label]) != letter { lost += 1 }
    at = marks[label] else {
      missing += 1
      continue
    }

    if at == sketch.marked() { continue }
    chars = sketch.chars()
    is_start = unicode.is_upper(chars[at])
    unfamiliar += 1
    if sketch.letter(at) == sketch.released() { continue }
    if avoid.chars.any(char => char == sketch.letter(at)) { avoided += 1 }
    if sketch.letter(at) == 'é' { accented += 1 }
    if not is_start { inside += 1 }
    lateness += chars[..at].count(char => char != ' ' and unicode.is_upper(char) == is_start)
  }

  (missing, lost, unfamiliar, avoided, accented, inside, lateness)
}

// Tries every way to mark the rest of the labels.
fn least_shortfall(sketches: [Sketch], avoid: Str, has_release: Bool, marks: [Int?]) -> Shortfall? {
  label = marks.size
  if label > 0 and clashes_with_any(sketches, marks, label - 1) { return none }
  if label == sketches.size { return shortfall(sketches, avoid, marks) }
  before = sketches.map(sketch => sketch.marked())
  var ways: List<Int?> = [before[label]]
  if has_release or before[label] is none or clashes_with_any(sketches, before, label) {
    ways = [none]
    for at, char in sketches[label].chars() {
      if char != ' ' { ways.push(at) }
    }
  }

  wanted = sketches.map(sketch => sketch.wanted())
  if wanted[label] is not none and not clashes_with_any(sketches, wanted, label) {
    ways.retain(way => sketches[label].letter(way) == sketches[label].released())
  }

  ways.filter_map(way => least_shortfall(sketches, avoid, has_release, marks + [way])).min()
}

fn repaired_marks(sketches: [Sketch], avoid: Str, released: [Str]) -> List<Int?> {
  var menus = "", file = ""
  for key, sketch in sketches { file.add("k{key} = {sketch.text(sketch.marked())}\n") }
  for menu in 0..3 {
    menus.add("[M{menu}]\n")
    for key, sketch in sketches {
      if sketch.has_menu(menu) { menus.add("k{key}\n") }
    }
  }

  saved = repair.repair(
    loaded(menus, [file], released),
    Preferences("", avoid),
  ).after.files[0].bytes.utf8_lossy()
  var marks = List<Int?>()
  for key, line in saved.lines() {
    marks.push(line.trim_prefix("k{key} = ").char_list().find('&').map(at => Int(at)))
  }

  marks
}

test "no other markers would meet the aims better, in their order" (drawn: Sketches) {
  set_time_limit(120s)
  avoid = each("", "rt", "aé")
  sketches = drawn.map(sketch => Sketch { ..sketch, shipped: none })
  expect shortfall(sketches, avoid, repaired_marks(sketches, avoid, []))
    == least_shortfall(sketches, avoid, false, [])
}

test "after a release, no other markers would meet the aims better" (sketches: Sketches) {
  set_time_limit(120s)
  avoid = each("", "rt", "aé")
  var released = ""
  for key, sketch in sketches {
    if sketch.released() is some(letter) { released.add("k{key} = &{letter}\n") }
  }

  marks = repaired_marks(sketches, avoid, [released])
  expect shortfall(sketches, avoid, marks) == least_shortfall(sketches, avoid, true, [])
}
