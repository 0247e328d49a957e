import ./preference { Preferences }
import ./repair
import ./samples { loaded }

fn reported(menus: Str, labels: Str, is_saved: Bool = true, released: [Str] = []) -> List<Text> {
  before = loaded(menus, [labels], released)
  describe(before, repair.repair(before, Preferences("")), is_saved).lines().map(line => copy line)
}

test "lists each change, and counts the labels that no menu has" {
  expect reported("[M]\na pinned\nb", "a = &Ouvrir\nb = &Options\nc = &Oui") == [
    "fr0:2: b: &Options -> O&ptions",
    "2 labels in 1 menu: 1 changed, 0 without a shortcut.",
    "Left alone: 1 label in no menu.",
  ]
}

test "says who has each letter of a label that gets none, and names its menus" {
  expect reported("[M]\nok\no pinned\n[N]\nok\nk\n[P]\nk", "ok = &OK\no = &Oui\nk = &Kit", false)
    == [
      "fr0:1: ok: &OK -> OK",
      "fr0:1: ok: no shortcut for \"OK\". Taken: O by o in [M], K by k in [N].",
      "[M] is crowded: no shortcut for ok.",
      "[N] is crowded: no shortcut for ok.",
      "3 labels in 3 menus: 1 to change, 1 without a shortcut.",
    ]
}

test "a crowded menu names every label that's left out" {
  expect reported("[M]\na\nb\nc", "a = &A\nb = A\nc = a")
    .has("[M] is crowded: no shortcut for b, c.")
}

test "a label with no letters doesn't make a menu crowded, and a pin with no marker is fine" {
  expect reported("[M]\na\nb pinned", "a = …\nb = Annuler") == [
    "fr0:1: a: no shortcut for \"…\". It has no letter to mark.",
    "2 labels in 1 menu: 0 changed, 1 without a shortcut.",
  ]
}

test "control characters don't reach the terminal" {
  expect reported("[M]\na", "a = A\u{1b}c\tF1")[0] == "fr0:1: a: A\u{fffd}c F1 -> &A\u{fffd}c F1"
}

test "says when the search was cut short" {
  project = loaded("[M]\na\nb", ["a = &A\nb = A"])
  text = describe(project, Repair { after: project, is_doubtful: true }, true)
  expect text.contains("a better one may exist.\n2 labels in 1 menu")
}

// Every two of the 14 labels share a menu, and they have 13 letters between them.
test "a real tangle cuts the search short, and the report says so" {
  set_time_limit(120s)
  var menus = "", labels = ""
  for a in 0..14 {
    labels.add("k{a} = Abcdefghijklm\n")
    for b in 0..a { menus.add("[M{a} {b}]\nk{a}\nk{b}\n") }
  }

  expect reported(menus, labels).last_items(2) == [
    "The menus are too tangled to try every arrangement, so a better one may exist.",
    "14 labels in 91 menus: 13 changed, 1 without a shortcut.",
  ]
}

test "a loss names the first menu in which another label holds the letter against this one" {
  menus = "[L]\nb pinned\n[M]\na\n[N]\nc pinned\na\n[P]\na\nb"
  expect reported(menus, "a = É&té\nb = &Écart\nc = &état", released: ["a = &été"]) == [
    "fr0:1: a: lost released É. Taken by c in [N].",
    "3 labels in 4 menus: 0 changed, 0 without a shortcut.",
    "Released letters: 0 kept, 1 lost.",
  ]
}

test "a pin keeps a released letter that it's on, and loses one if it has no marker" {
  expect reported("[M]\na pinned\nb pinned", "a = &A\nb = B", released: ["a = &A\nb = &B"]) == [
    "fr0:2: b: lost released B. It's pinned.",
    "2 labels in 1 menu: 0 changed, 0 without a shortcut.",
    "Released letters: 1 kept, 1 lost.",
  ]
}

test "a symbol is taken from a label whose marker was on it, and after that can't be marked" {
  (text, why) = each(("Aide &?", "Taken by b in [M]."), ("&Aide ?", "It can't be marked."))
  expect reported("[M]\na\nb pinned", "a = {text}\nb = &?", released: ["a = &?"])
    .has("fr0:1: a: lost released ?. {why}")
}

// Each of the 14 labels starts with a letter of its own, so only avoiding those makes a tangle.
test "avoiding casts no doubt on a lack that the usual search has settled" {
  set_time_limit(120s)
  initials = "nopqrstuvwxyz0"
  var menus = "[Full]\nk0\na\nb\n", labels = "a = 1\nb = 1\n"
  for a, initial in initials.char_list() {
    labels.add("k{a} = {initial}abcdefghijklm\n")
    for b in 0..a { menus.add("[M{a} {b}]\nk{a}\nk{b}\n") }
  }

  before = loaded(menus, [labels])
  text = describe(before, repair.repair(before, Preferences("", avoid: initials)), true)
  expect text.ends_with(" 1 without a shortcut.\n") and not text.contains("too tangled")
}
