import ./samples { loaded }

fn problems(menus: Str, files: [Str], released: [Str] = []) -> List<Text> {
  _ = loaded(menus, files, released) catch refusal { return refusal.problems }
  []
}

test "a label in two menus is one label, and a pin in either pins it" {
  read = loaded("[M]\nb\na\n[N]\na pinned\nc", ["a = &Été\nb = R&&D", "c = &?\nx = Tom & Jerry"])
  expect read.menus == [[0, 1], [1, 2]]
  expect read.letters() == [none, 'é', '?']
  expect read.labels.map(label => label.wording) == ["R&D", "Été", "?"]
  expect read.labels.map(label => label.is_pinned) == [false, true, false]
  expect read.unlisted_count == 1
}

test "a key has to be defined exactly once" {
  expect problems("[M]\na\nb", ["a = A"]) == ["menus:3: no label file has b"]
  expect problems("[M]\na", ["a = A", "\na = B"]) == ["fr1:2: a is already defined at fr0:1"]
}

expect problems("# nothing", ["a = A"]) == ["menus: there are no menus in it"]

test "an & that may be part of the wording is refused, once for each label" {
  (text, mistake) = each(
    ("R&D &Options", Mistake.several),
    ("Nom&nbsp;:", Mistake.entity),
    ("&Nom&#160;:", Mistake.entity),
    ("Copier & coller", Mistake.misplaced),
    ("Copier &\u{a0}coller", Mistake.misplaced),
    ("Fin&", Mistake.misplaced),
    ("&%1 %2", Mistake.misplaced),
    (`Ouvrir\tCtrl+&O`, Mistake.misplaced),
    ("E&\u{301}te", Mistake.misplaced),
  )

  expect problems("[M]\na\n[N]\na", ["a = {text}"]) == ["fr0:1: a {mistake.message}"]
}

test "a released letter is the one marked under the key, whatever the wording, case or file" {
  released = ["b = &E\u{301}chelle\ngone = &Zoom", "", "a = Tra&cer\nc = R&&D"]
  read = loaded("[M]\na\nb\nc\nd", ["a = &A\nb = B\nc = C\nd = D"], released)
  expect read.labels.map(label => label.released) == ['c', 'é', none, none]
  expect read.unlisted_count == 0
}

test "a released text with an & that would be refused has no letter" {
  text = each("&Cercle & disque", "Nom&nbsp;:", "Copier & coller", "Fin&", "&%1", `A\tCtrl+&O`)
  expect loaded("[M]\na", ["a = A"], ["a = {text}"]).labels[0].released is none
}

test "a marker that has spoiled a tag is refused in a menu, and gives no released letter" {
  text = each(
    `<&img src = "cote.png"> Largeur`,
    "<!&DOCTYPE HTML>Largeur",
    `<a\n&href="aide.html">Aide</a>`,
    `<&a\thref="aide.html">Aide</a>`,
    "<&color=red>Largeur</color>",
    `<style>&p { color: red }</style>Largeur`,
    "<script>&aide()</script>Largeur",
    "<title>&Aide</title>Largeur",
  )

  expect problems(each("[M]\na", "[M]\na pinned"), ["a = {text}"])
    == ["fr0:1: a {Mistake.misplaced.message}"]
  expect loaded("[M]\na", ["a = A\nspare = {text}"], ["a = {text}"]).labels[0].released is none
}

test "released files are refused as label files are, even for a key that's in no menu" {
  expect problems("[M]\na", ["a = A\nb"], ["x = X\ny", "x = X"]) == [
    "fr0:2: expected KEY = TEXT",
    "old0:2: expected KEY = TEXT",
    "old1:1: x is already defined at old0:1",
  ]
}

// The byte order marks (BOMs) before each line of a file, of which there are up to two.
type BomCount = Int where 0 <= it <= 2
type BomCounts = [BomCount; 6]

fn with_boms(file: Str, counts: BomCounts) -> Text {
  lines = file.split('\n').list()
  List.filled_by(lines.size, at => "\u{feff}".repeat(counts[at]) + lines[at]).join("\n")
}

test "byte order marks before any lines hide nothing, and stay where they are" (
  in_list: BomCounts,
  in_labels: BomCounts,
  in_release: BomCounts,
) {
  labels = "# x = X\na = &Arc\r\n\r\n  b=\u{feff}&Bloc\n # note\n"
  read = loaded(
    with_boms("[M]\n# note\na pinned\r\n [N]\n\nb", in_list),
    [with_boms(labels, in_labels)],
    [with_boms("b = B&loc\n\n#b = &Bloc\na = A&rc", in_release)],
  )
  expect read.menu_names == ["M", "N"] and read.menus == [[0], [1]] and read.unlisted_count == 0
  expect read.labels.map(label => label.is_pinned) == [true, false]
  expect read.labels.map(label => label.released) == ['r', 'l']
  expect read.labels.map(label => label.wording) == ["Arc", "\u{feff}Bloc"]
  unmarked = read.labels.map(label => (label.entry, copy label.wording.bytes))
  expect label_file.rewrite(read.files[0], unmarked).bytes
    == with_boms(labels.replace("&", ""), in_labels).bytes
}

fn wanted(item: Str, text: Str, released: Str) -> Char? {
  loaded("[M]\n{item}", ["a = {text}"], ["a = {released}"]).labels[0].wanted()
}

test wanted {
  "a", "&Lancer le traçage", "&Tracer"  => 't'
  "a", "Modifier l’échelle", "&Échelle" => 'é'
  "a", "Aide &?", "&?"                  => '?'
  "a", "&Aide ?", "&?"                  => none
  "a", "Effacer %s", "&Supprimer"       => none
  "a", "Ecart", "&Écart"                => none
  "a pinned", "&Vue", "&Vue"            => none
}
