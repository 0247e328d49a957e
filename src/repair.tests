import random
import ./samples { loaded }
import ./source { Refusal }

// Repairs one menu, whose labels are given with a | between them. A label that ends in ! is pinned.
fn repaired(labels: Str, keys: Str = "", released: Str? = none, avoid: Str = "") -> Text {
  var menus = "[M]\n", file = ""
  for at, text in labels.split('|').list() {
    menus.add("k{at} {if text.ends_with("!") { "pinned" } else { "" }}\n")
    file.add("k{at} = {text}\n")
  }

  var old_file = ""
  for at, text in (released else "").split('|').list() { old_file.add("k{at} = {text}\n") }
  before = if released is none { loaded(menus, [file]) } else { loaded(menus, [file], [old_file]) }
  repair(before, Preferences(keys, avoid)).after.labels.map(label => label.entry.text).join("|")
}

test "working choices stay, however poor they are" {
  expect repaired("Ouvri&r|Fen&être|&?") == "Ouvri&r|Fen&être|&?"
}

test "in a clash, the label with the best alternative moves, whatever the case" {
  expect repaired("&Enregistrer sous|Ouv&ert") == "&Enregistrer sous|&Ouvert"
  expect repaired("&Enregistrer|&enregistrer sous") == "&Enregistrer|enregistrer &sous"
  expect repaired("&Été|&état final") == "&Été|état &final"
  expect repaired("&Été|&e\u{301}tat final") == "&Été|e\u{301}tat &final"
}

test "a word's beginning is favored, and then the earliest letter" {
  expect repaired("Cotation rapide") == "&Cotation rapide"
  expect repaired("&Copier|Cotation rapide") == "&Copier|Cotation &rapide"
  expect repaired("&Copier|Cotation") == "&Copier|C&otation"
  expect repaired("&Trait|Tracer un arc|&Unité") == "&Trait|Tracer un &arc|&Unité"
}

test "a word like de comes after the other words, and before the middle of one" {
  expect repaired("&Ouvrir|Options de tracé") == "&Ouvrir|Options de &tracé"
  expect repaired("&Ouvrir|&Trait|Options de tracé") == "&Ouvrir|&Trait|Options &de tracé"
  expect repaired("&Ouvrir|Options vue tracé") == "&Ouvrir|Options &vue tracé"
  expect repaired("&Arc|Axe X local") == "&Arc|Axe &X local"
}

test "an accented letter is a last resort, unless the keyboard has a key for it" {
  expect repaired("Échelle") == "É&chelle"
  expect repaired("Échelle", keys: "éèàç") == "&Échelle"
  expect repaired("Œil|µm") == "Œ&il|µ&m"
  expect repaired("Île|&L|&E") == "&Île|&L|&E"
}

test "a to z and the digits take one keystroke, and --keys ignores case and encoding" {
  for char in "abcdefghijklmnopqrstuvwxyz0123456789".chars {
    expect repaired("É{char}") == "É&{char}"
  }

  expect repaired("Échelle", keys: each("É", "e\u{301}")) == "&Échelle"
}

test "the last word of a long label still beats the middle of its first" {
  expect repaired("&Arc|Axe {"Aaa ".repeat(300)}Zoom") == "&Arc|Axe {"Aaa ".repeat(300)}&Zoom"
  expect repaired("&Arc|{"a".repeat(300)}z") == "&Arc|{"a".repeat(300)}&z"
}

test "a pin wins a clash, and a pin with no marker gets none" {
  expect repaired("&Enregistrer sous!|&Exporter|Annuler!")
    == "&Enregistrer sous!|E&xporter|Annuler!"
}

test "two pins that clash are refused" {
  expect repaired("&Ouvrir!|&options!") fails Refusal {
    problems: ["fr0:2: k0 and k1 are both pinned to O in [M]"],
  }
}

test "a label with no free letter loses its marker" {
  expect repaired("&OK|&O!|&K") == "OK|&O!|&K"
  expect repaired("…|%s|") == "…|%s|"
}

test "ampersands, placeholders and hints are left alone" {
  expect repaired(`&R!|&R&&D\tCtrl+X|%s {nom} ok`) == `&R!|R&&&D\tCtrl+X|%s {nom} &ok`
}

test "a new marker doesn't break a tag, an escape or a placeholder" {
  expected = each(
    "<small>&Aide</small>",
    `<img src="a.png"> &Aide`,
    `\U0001F4C1 &Ouvrir`,
    `%1\%2 &Ouvrir`,
    "%1!s! &Ouvrir",
    "$1 &Ouvrir",
  )

  expect repaired(expected.replace("&", "")) == expected
}

test "the wording after a placeholder or a lone bracket keeps its marker, or can get one" {
  working = each("%PRODUCTNAME-&Hilfe", "%s(&O)", "100%(&Z)", `{ &Accolade`, "x<a ou &b")
  expect repaired(working) == working
  expect repaired("%s-Datei") == "%s-&Datei"
}

test "a label in half-width katakana isn't given a shortcut that no key types" {
  expect repaired("ﾌｧｲﾙ(&F)|&F!") == "ﾌｧｲﾙ(F)|&F!"
}

// These are the pieces that mean something in a label, and characters that join their neighbors.
const awkward = "& && % s \\ t u \{ } < b > ; # \t \r = é \u{301} \u{200d} \u{600} 開 ß İ 1".split(
  ' '
).map(piece => copy piece) + [" "]

test "a marker never makes an HTML entity" { expect repaired("Champ;") == "Cham&p;" }

test "an awkward label is either refused or repaired" (first: List<u8>, second: List<u8>) {
  texts = [first, second].map(pieces => pieces.map(at => awkward[Int(at) % awkward.size]).join(""))
  before = loaded("[M]\na\nb", ["a = {texts[0]}\nb = {texts[1]}"]) catch _ { return }
  once = repair(before, Preferences("")).after
  expect repair(once, Preferences("")).after.files == once.files
}

test "a new label doesn't take a released letter" {
  expect repaired("&Enregistrer sous…|&Exporter…", released: "&Enregistrer sous…")
    == "&Enregistrer sous…|E&xporter…"
}

test "a marker on the released letter stays put, and any other goes to that letter's best place" {
  expect repaired("Copier le blo&c", released: "&Copier") == "Copier le blo&c"
  expect repaired(each("&Ajuster ta trame", "Ajuster ta trame"), released: "&Tracer")
    == "Ajuster ta &trame"
}

test "a pin never changes, whatever it shipped with" {
  expect repaired("&Valider!|Annuler!", released: "Va&lider|&Annuler") == "&Valider!|Annuler!"
}

test "a released letter isn't marked down for its place" {
  expect repaired("Arc|Cote", released: "&C|&C") == "&Arc|&Cote"
  expect repaired("Abc|Cote Zone|&A!", released: "&C|&C") == "Ab&c|Cote &Zone|&A!"
}

test "a letter that two labels want goes to a third that has no other" {
  expect repaired("&Arc|&Axe|A", released: "&Arc|&Axe") == "A&rc|A&xe|&A"
}

test "avoided letters are compared as shortcuts are, whatever stands between them" {
  expect repaired("Été", keys: "é", avoid: each("é", "É", "E\u{301}")) == "É&té"
  expect repaired("E\u{301}te", keys: "é", avoid: "é") == "E\u{301}&te"
  expect repaired("Été", keys: "é", avoid: "e") == "&Été"
  expect repaired("Effacer", avoid: each("é", "e\u{301}")) == "&Effacer"
  expect repaired("Ligne", avoid: each("l-İ", "%l $i", `{l}\i`, "l\ti\r\n")) == "Li&gne"
}

test "an avoided letter is better than none, and among those the choice is as usual" {
  expect repaired("Pli", avoid: "ilp") == "&Pli"
  expect repaired("&Nom|&Effacer|Ligne", avoid: "gil") == "&Nom|&Effacer|&Ligne"
  expect repaired("Al|A", avoid: "l") == "A&l|&A"
  expect repaired("Él", avoid: "él") == "É&l" and repaired("Él", keys: "é", avoid: "él") == "&Él"
}

test "a new marker makes room for a label that would get an avoided letter, but an old one doesn't" {
  expect repaired("Arc|Ail", avoid: "il") == "A&rc|&Ail"
  expect repaired("&Arc|Ail", avoid: "il") == "&Arc|A&il"
  expect repaired("&Arc|Ail", released: "", avoid: "il") == "&Arc|A&il"
}

test "in a clash, the label that has only avoided letters to move to stays" {
  expect repaired("&A Pli|&Alias") == "A &Pli|&Alias"
  expect repaired("&A Pli|&Alias", avoid: "ilp") == "&A Pli|Alia&s"
}

test "a label gets its released letter even if that's avoided, or another wants it too" {
  expect repaired(each("Ligne", "Lig&ne", "&Ligne"), released: "&Ligne", avoid: "l") == "&Ligne"
  expect repaired("Ligne|Largeur", released: "&L|&L", avoid: "gil") == "&Ligne|L&argeur"
}

// Each of 60 menus has five labels of its own, and three from a pool that they all draw on. A label
// has three of ten letters, and one in four was in the last release.
fn tangle(seed: Int, has_release: Bool = true) -> Project {
  var rng = random.new(seed), menus = "", file = "", released = ""
  pool = List.filled_by(30, at => at)
  count = pool.size + 60 * 5
  for key in 0..count {
    chars = rng.sample("abcdefghij".char_list(), 3)
    file.add("k{key} = &{chars[0]}{chars[1]}{chars[2]}\n")
    if rng.chance(0.25) { released.add("k{key} = &{chars[rng.below(3)]}\n") }
  }

  for first in pool.size..count by 5 {
    menus.add("[M{first}]\n")
    for key in rng.sample(pool, 3) + List.filled_by(5, at => first + at) { menus.add("k{key}\n") }
  }

  if has_release { loaded(menus, [file], [released]) } else { loaded(menus, [file]) }
}

fn is_settled_by_one_run(before: Project) -> Bool {
  once = repair(before, Preferences("")).after
  repair(once, Preferences("")).after.files == once.files
}

// With this seed, a second search finds what the first one missed.
test "a second run changes nothing in a large tangle with a release" {
  set_time_limit(120s)
  expect is_settled_by_one_run(tangle(262_144))
}

test "a second run changes nothing in a drawn tangle with a release" (seed: u32) {
  set_time_limit(120s)
  expect is_settled_by_one_run(tangle(seed))
}

// The labels that end with no letter, without their released one, and with a new one.
fn losses(before: Project, after: Project) -> (Int, Int, Int) {
  var moved = 0
  for at, label in after.labels {
    if label.letter() is some(letter) and before.labels[at].letter() != letter { moved += 1 }
  }

  lost = after.labels.count(label => label.released is some(letter) and label.letter() != letter)
  (after.labels.count(label => label.letter() is none), lost, moved)
}

// With these seeds, a search that avoids from the start finds a shortcut less, or moves more
// markers.
test "in a large tangle, avoiding costs no earlier aim, and a second run changes nothing" {
  set_time_limit(120s)
  before = each(tangle(17, has_release: false), tangle(12))
  avoiding = Preferences("", avoid: "gij")
  once = repair(before, avoiding).after
  expect losses(before, once) <= losses(before, repair(before, Preferences("")).after)
  expect repair(once, avoiding).after.files == once.files
}

test "avoiding only commas and spaces changes no letter, even in a tangle" {
  set_time_limit(120s)
  before = tangle(17, has_release: false)
  expect repair(before, Preferences("", avoid: ", ")).after.files
    == repair(before, Preferences("")).after.files
}
