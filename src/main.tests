// These tests run the real main on a simulated machine.
import server/scenarios { CommandResult, read_file, run_command, write_file }

// A sample project, with a clash in each of its two label files, and the command that repairs it.
pub const menus = "[Fichier]\nsave\nexport\nhelp\n[Cotes]\nangle pinned\nhelp\n"
pub const main_labels = "# Menus\r\nsave = &Enregistrer sous\r\nexport = &Exporter\r\n"
pub const repaired_main_labels = "# Menus\r\nsave = Enregistrer &sous\r\nexport = &Exporter\r\n"
pub const dialog_labels = "angle = &Angle\nhelp = &Aide"
pub const repaired_dialog_labels = "angle = &Angle\nhelp = A&ide"
pub const fix = "--menus menus main dialogs"

pub fn sample(list: Str = menus, dialogs: Str = dialog_labels) -> List<(Str, Str)> {
  [("menus", list), ("main", main_labels), ("dialogs", dialogs)]
}

// Plays the scene on a machine that has just these files, each given by its name and its text.
pub fn with_files(files: [(Str, Str)], scene: fn()) {
  scenarios.run(
    main,
    autostart: false,
    files: files.map(((name, text)) => (name, text.bytes)),
    scene,
  )
}

fn with_sample(scene: fn()) { with_files(sample(), scene) }

// Runs a command on these files, and checks all that it prints and saves.
pub fn check_run(files: [(Str, Str)], command: Str, expected: CommandResult) {
  check_runs(files, [(command, expected)])
}

// Runs the commands in turn. After each, the files have to hold just the changes that were reported
// by runs without --check.
pub fn check_runs(files: [(Str, Str)], runs: [(Str, CommandResult)]) {
  with_files(files, () => {
    var reports = ""
    for (command, expected) in runs {
      expect run_command(command) == expected
      if not command.words().has("--check") { reports.add(expected.stdout) }
      for (name, text) in files { expect read_file(name) == with_changes(name, text, reports) }
    }
  })
}

// Applies each line of a report such as "fr:2: open: Ouvrir -> &Ouvrir" that names this file.
fn with_changes(name: Str, text: Str, report: Str) -> Text {
  var lines = text.split('\n').map(line => copy line)
  for line in report.lines() {
    [place, key, ..] = line.split_text(": ").list() else continue
    number = place.strip_prefix("{name}:")?.to_int() else continue
    (was, some(now)) = line.trim_prefix("{place}: {key}: ").cut_text(" -> ") else continue
    (start, some(rest)) = lines[number - 1].cut('=') else panic("{place} isn't a label")
    lines[number - 1] = "{start}={rest.replace(was, now)}"
  }

  lines.join("\n")
}

const changes =
  "main:2: save: &Enregistrer sous -> Enregistrer &sous\ndialogs:2: help: &Aide -> A&ide\n"

test "repairs the files in place, and then has nothing to do" with scenarios {
  with_sample(() => {
    expect run_command(fix) == CommandResult {
      stdout: "{changes}4 labels in 2 menus: 2 changed, 0 without a shortcut.\n",
    }

    expect read_file("main") == repaired_main_labels
      and read_file("dialogs") == repaired_dialog_labels
    expect run_command("--check {fix}")
      == CommandResult { stdout: "4 labels in 2 menus: 0 to change, 0 without a shortcut.\n" }
  })
}

test "--check reports the changes and saves nothing" with scenarios {
  with_sample(() => {
    stdout = "{changes}4 labels in 2 menus: 2 to change, 0 without a shortcut.\n"
    expect run_command("--check {fix}") == CommandResult { exit_code: 1, stdout }
    expect read_file("main") == main_labels and read_file("dialogs") == dialog_labels
  })
}

test "a label without a shortcut exits with 1, and the rest is still repaired" with scenarios {
  with_sample(() => {
    write_file("dialogs", "angle = &Angle\nhelp = &A")
    outcome = run_command(fix)
    expect outcome.exit_code == 1 and outcome.stdout.contains("[Cotes] is crowded")
    expect read_file("main") == repaired_main_labels
      and read_file("dialogs") == "angle = &Angle\nhelp = A"
  })
}

test "--keys makes an accented letter as good as any" with scenarios {
  with_sample(() => {
    write_file("dialogs", "angle = &Angle\nhelp = À propos")
    expect run_command("--check {fix}").stdout.contains("-> À &propos")
    expect run_command("--check --keys éà {fix}").stdout.contains("-> &À propos")
  })
}

test "bad input exits with 2, and changes no file" with scenarios {
  with_sample(() => {
    expect run_command("{fix} absent")
      == CommandResult { exit_code: 2, stderr: "shortcuts: absent: no such file or folder\n" }
    expect run_command("--menus absent main")
      == CommandResult { exit_code: 2, stderr: "shortcuts: absent: no such file or folder\n" }
    expect run_command("--menus menus").exit_code == 2
    write_file("menus", menus + "help\n[Aide]\nhelp pin")
    stderr = "shortcuts: menus:8: help is already in this menu\nshortcuts: menus:10: expected [MENU], KEY or KEY pinned\n"
    expect run_command(fix) == CommandResult { exit_code: 2, stderr }
    expect read_file("main") == main_labels and read_file("dialogs") == dialog_labels
  })
}

test "a line that ends in a CR alone is refused, and not joined to the next" with scenarios {
  with_sample(() => {
    (name, text) = each(
      ("dialogs", "angle = &Angle\nhelp = &A\rspare = Copier\n"),
      ("menus", "[Cotes]\n# relu\rangle pinned\nhelp\n"),
    )

    write_file(name, text)
    stderr = "shortcuts: {name}:2: a line ends in CR alone (use LF or CR LF)\n"
    expect run_command(fix) == CommandResult { exit_code: 2, stderr }
    expect read_file(name) == text
  })
}

test "--avoid steers new markers, and leaves the translator's alone" with scenarios {
  with_sample(() => {
    write_file("menus", "[Cotation]\ndim.mark\ndim.update\ndim.line\ndim.radius\n")
    labels = """
      dim.mark = &Marque centrale
      dim.update = Mettre à jour
      dim.line = Ligne
      dim.radius = Ra&yon

      """
    write_file("fr", labels)
    stdout = """
      fr:2: dim.update: Mettre à jour -> M&ettre à jour
      fr:3: dim.line: Ligne -> Lig&ne
      4 labels in 1 menu: 2 changed, 0 without a shortcut.

      """
    expect run_command("--avoid ijlgpqy --menus menus fr") == CommandResult { stdout }
    expect read_file("fr") == labels.replace("Mettre", "M&ettre").replace("Ligne", "Lig&ne")
    expect run_command("--check --avoid ijlgpqy --menus menus fr")
      == CommandResult { stdout: "4 labels in 1 menu: 0 to change, 0 without a shortcut.\n" }
  })
}

test "in a clash on an avoided letter, one label still keeps it" with scenarios {
  with_sample(() => {
    write_file("menus", "[Dessin]\ndraw.point\ndraw.plane\n")
    labels = "draw.point = &Point\ndraw.plane = &Plan\n"
    write_file("fr", labels)
    stdout = """
      fr:1: draw.point: &Point -> P&oint
      2 labels in 1 menu: 1 to change, 0 without a shortcut.

      """
    expect run_command("--check --avoid 'I, J, L, G, P, Q, Y' --menus menus fr")
      == CommandResult { exit_code: 1, stdout }
    expect read_file("fr") == labels
  })
}

test "an accented letter is better than an avoided one" with scenarios {
  with_sample(() => {
    write_file("menus", "[Vue]\nview.name\nview.edit\nview.aligned\nview.grid pinned\n")
    write_file(
      "fr",
      "view.name = &Nom\nview.edit = &Effacer\nview.aligned = Lignée\nview.grid = &Grille\n",
    )
    stdout = """
      fr:3: view.aligned: Lignée -> Lign&ée
      4 labels in 1 menu: 1 changed, 0 without a shortcut.

      """
    expect run_command("--avoid ijlgpqy --menus menus fr") == CommandResult { stdout }
  })
}

test "a digit can be avoided, and so can a letter of --keys" with scenarios {
  with_sample(() => {
    write_file("menus", "[Outils]\na\nb\nc\n")
    write_file("fr", "a = Échelle\nb = Effacer\nc = 3D\n")
    stdout = """
      fr:1: a: Échelle -> É&chelle
      fr:2: b: Effacer -> &Effacer
      fr:3: c: 3D -> 3&D
      3 labels in 1 menu: 3 changed, 0 without a shortcut.

      """
    expect run_command("--keys éèàç --avoid É3 --menus menus fr") == CommandResult { stdout }
  })
}

test "letters are avoided around released ones, and in a shared label" with scenarios {
  with_sample(() => {
    write_file(
      "menus",
      "[Fichier]\nfile.export\nfile.save\nfile.xref\ncommon.print\n[Tracer]\nplot.scale\ncommon.print\n",
    )
    labels = """
      file.export = &Exporter
      file.save = &Enregistrer
      file.xref = &Xréf
      common.print = Imprimer
      plot.scale = &Marges

      """
    write_file("fr", labels)
    write_file("old", "file.save = &Enregistrer\nfile.xref = &Xréf\nplot.scale = &Marges\n")
    stdout = """
      fr:1: file.export: &Exporter -> Exp&orter
      fr:4: common.print: Imprimer -> Imp&rimer
      5 labels in 2 menus: 2 changed, 0 without a shortcut.
      Released letters: 3 kept, 0 lost.

      """
    expect run_command("--avoid ijlgpqy --released old --menus menus fr")
      == CommandResult { stdout }
  })
}

test "a list with no letters avoids nothing, and of two lists the last one counts" with scenarios {
  with_sample(() => {
    write_file("menus", "[Dessin]\na\n")
    write_file("fr", "a = Ligne\n")
    (list, marked) = each(("''", "&Ligne"), ("', &?'", "&Ligne"), ("i --avoid l", "L&igne"))
    stdout = "fr:1: a: Ligne -> {marked}\n1 label in 1 menu: 1 changed, 0 without a shortcut.\n"
    expect run_command("--avoid {list} --menus menus fr") == CommandResult { stdout }
  })
}

const three_labels = "save = &Enregistrer sous\nexport = &Exporter\nsel = &Sélection\n"
const pinning_menus = "[Outils]\nsave pinned\nsel\n"
const clashing_menus = "[Fichier]\nsave\nexport\n[Edition]\nsel\n"

test "a second list of menus is refused" with scenarios {
  with_sample(() => {
    write_file("m1", pinning_menus)
    write_file("m2", clashing_menus)
    write_file("fr", three_labels)
    stderr = "shortcuts: --menus can only be given once (see --help)\n"
    expect run_command("--menus m1 --menus m2 fr") == CommandResult { exit_code: 2, stderr }
    expect read_file("fr") == three_labels
    stdout = """
      fr:1: save: &Enregistrer sous -> Enregistrer &sous
      3 labels in 2 menus: 1 to change, 0 without a shortcut.

      """
    expect run_command("--check --menus m2 fr") == CommandResult { exit_code: 1, stdout }
  })
}

// `protects` says that the option's file has `save` pinned on E, or released with it.
table Argument   | text: Str          | is_list: Bool | protects: Bool {
  pinning        | "--menus pins"     | true          | true
  pinning_joined | "--menus=pins"     | true          | true
  plain          | "--menus menus"    | true          | false
  plain_joined   | "--menus=menus"    | true          | false
  released       | "--released old"   | false         | true
  empty_release  | "--released=empty" | false         | false
  keys           | "--keys=--menus"   | false         | false
  avoid          | "--avoid q"        | false         | false
  only_check     | "--check"          | false         | false
}

type Arguments = List<Argument> where it.size <= 5

test "a command line is refused, or every file on it is heeded" (arguments: Arguments)
    with scenarios {
  with_sample(() => {
    write_file("pins", pinning_menus + clashing_menus)
    write_file("menus", clashing_menus)
    write_file("old", "save = &Enregistrer")
    write_file("fr", three_labels)
    write_file("empty", "")
    write_file("--menus", "")
    options = arguments.map(argument => argument.text).join(" ")
    outcome = run_command("fr {options} {each("", "-- --menus")}")
    if outcome.exit_code == 2 or arguments.has(:only_check) {
      expect read_file("fr") == three_labels
    } else if arguments.any(argument => argument.protects) {
      expect read_file("fr") == three_labels.replace("&Exporter", "E&xporter")
    }

    has_one_list = arguments.count(argument => argument.is_list) == 1
    repeats_released_key = arguments.count(argument => argument == :released) > 1
    expect (outcome.exit_code == 2) == (not has_one_list or repeats_released_key)
  })
}

test "released files that were joined, each with its byte order mark, keep their letters"
    with scenarios {
  with_sample(() => {
    write_file("menus", clashing_menus)
    write_file("fr", three_labels)
    write_file("old", "\u{feff}sel = &Sélection\n\u{feff}save = &Enregistrer sous\n")
    stdout = """
      fr:2: export: &Exporter -> E&xporter
      3 labels in 2 menus: 1 changed, 0 without a shortcut.
      Released letters: 2 kept, 0 lost.

      """
    expect run_command("--menus menus --released old fr") == CommandResult { stdout }
  })
}

test "lists and label files can be joined too, and a save keeps the marks" with scenarios {
  with_sample(() => {
    write_file("menus", "\u{feff}{pinning_menus}\u{feff}{clashing_menus}")
    labels = """
      \u{feff}save = &Enregistrer sous
      \u{feff}# Edition
      sel = &Sélection
      \u{feff}\u{feff}export = &Exporter

      """
    write_file("fr", labels)
    stdout = """
      fr:4: export: &Exporter -> E&xporter
      3 labels in 3 menus: 1 changed, 0 without a shortcut.

      """
    expect run_command("--menus menus fr") == CommandResult { stdout }
    expect read_file("fr") == labels.replace("&Exporter", "E&xporter")
  })
}

// Repairs a menu of labels with the keys a, b and so on. Each comes as it's written before and
// after the run, and those that stay the same are pinned.
fn check_repair(labels: [(Str, Str)]) {
  var list = "[Cote]\n", original = "", repaired = "", stdout = ""
  for at, (before, after) in labels {
    key = "abcd"[at..at + 1]
    list.add(if after == before { "{key} pinned\n" } else { "{key}\n" })
    original.add("{key} = {before}\n")
    repaired.add("{key} = {after}\n")
    if after != before { stdout.add("fr:{at + 1}: {key}: {before} -> {after}\n") }
  }

  changed = stdout.count("\n")
  stdout.add("{labels.size} labels in 1 menu: {changed} changed, 0 without a shortcut.\n")
  write_file("menus", list)
  write_file("fr", original)
  expect run_command("--menus menus fr") == CommandResult { stdout }
  expect read_file("fr") == repaired
}

test "a doctype is a tag, and so is one with spaces around an attribute's =" with scenarios {
  with_sample(() => check_repair([
    (`<img src = "cote.png"> Largeur`, `<img src = "cote.png"> &Largeur`),
    (
      "<!DOCTYPE HTML><html><body>Hauteur</body></html>",
      "<!DOCTYPE HTML><html><body>&Hauteur</body></html>",
    ),
    ("<Echelle = 1>", "<&Echelle = 1>"),
  ]))
}

test "a tag's name may be followed by an escaped space, or by = if it has an end tag"
    with scenarios {
  with_sample(() => check_repair([
    (`<a\nhref="aide.html">Aide</a>`, `<a\nhref="aide.html">&Aide</a>`),
    (`<a\thref="vue.html">Vue</a>\tF2`, `<a\thref="vue.html">&Vue</a>\tF2`),
    ("<color=red>Largeur</color>", "<color=red>&Largeur</color>"),
    ("<x=0>", "<x=&0>"),
  ]))
}

test "no marker goes between a style or a title tag and its end tag" with scenarios {
  with_sample(() => check_repair([
    (
      `<style>p { color: red }</style><p>&Largeur</p>`,
      `<style>p { color: red }</style><p>L&argeur</p>`,
    ),
    ("&Ligne", "&Ligne"),
    (
      `<html><head><TITLE lang="fr">Note</title></head><body>Hauteur</body></html>`,
      `<html><head><TITLE lang="fr">Note</title></head><body>&Hauteur</body></html>`,
    ),
    ("<Style>", "<&Style>"),
  ]))
}

test "a marker that's already in a style refuses the run" with scenarios {
  with_sample(() => {
    labels = "width = <style>&p \{ color: red }</style><p>Largeur</p>\n"
    write_file("menus", "[Cote]\nwidth\n")
    write_file("fr", labels)
    outcome = run_command("{each("--check ", "")}--menus menus fr")
    expect outcome.exit_code == 2 and outcome.stdout == ""
    expect outcome.stderr.starts_with("shortcuts: fr:1: width has a marker on")
    expect read_file("fr") == labels
  })
}
