// These tests run the real main on a simulated machine. This file has its main job, and the helpers
// that the files in command/ use for the other subjects.
import server/scenarios { CommandResult, read_file, run_command }

// A sample project, with a clash in each of its two label files, and the command that repairs it.
pub const menus = "[Fichier]\nsave\nexport\nhelp\n[Cotes]\nangle pinned\nhelp\n"
pub const main_labels = "# Menus\r\nsave = &Enregistrer sous\r\nexport = &Exporter\r\n"
pub const repaired_main_labels = "# Menus\r\nsave = Enregistrer &sous\r\nexport = &Exporter\r\n"
pub const dialog_labels = "angle = &Angle\nhelp = &Aide"
pub const repaired_dialog_labels = "angle = &Angle\nhelp = A&ide"
pub const fix = "--menus menus main dialogs"

pub fn sample(list: Str = menus, dialogs: Str = dialog_labels) -> List<(Str, Str)> {
  [("menus", list), ("main", main_labels), ("dialogs", dialogs)]
}

// Plays the scene on a machine that has just these files, each given by its name and its text.
pub fn with_files(files: [(Str, Str)], scene: fn()) {
  scenarios.run(
    main,
    autostart: false,
    files: files.map(((name, text)) => (name, text.bytes)),
    scene,
  )
}

// Runs a command on these files, and checks all that it prints and saves.
pub fn check_run(files: [(Str, Str)], command: Str, expected: CommandResult) {
  check_runs(files, [(command, expected)])
}

// Runs the commands in turn. After each, the files have to hold just the changes that were reported
// by runs without --check.
pub fn check_runs(files: [(Str, Str)], runs: [(Str, CommandResult)]) {
  with_files(files, () => {
    var reports = ""
    for (command, expected) in runs {
      expect run_command(command) == expected
      if not command.words().has("--check") { reports.add(expected.stdout) }
      for (name, text) in files { expect read_file(name) == with_changes(name, text, reports) }
    }
  })
}

// Applies each line of a report such as "fr:2: open: Ouvrir -> &Ouvrir" that names this file.
fn with_changes(name: Str, text: Str, report: Str) -> Text {
  var lines = text.split('\n').map(line => copy line)
  for line in report.lines() {
    [place, key, ..] = line.split_text(": ").list() else continue
    number = place.strip_prefix("{name}:")?.to_int() else continue
    (was, some(now)) = line.trim_prefix("{place}: {key}: ").cut_text(" -> ") else continue
    (start, some(rest)) = lines[number - 1].cut('=') else panic("{place} isn't a label")
    lines[number - 1] = "{start}={rest.replace(was, now)}"
  }

  lines.join("\n")
}

const changes =
  "main:2: save: &Enregistrer sous -> Enregistrer &sous\ndialogs:2: help: &Aide -> A&ide\n"

expect with_changes("main", main_labels, changes) == repaired_main_labels
expect with_changes("dialogs", dialog_labels, changes) == repaired_dialog_labels

test "the command repairs the files in place, and then has nothing to do" with scenarios {
  stdout = "{changes}4 labels in 2 menus: 2 changed, 0 without a shortcut.\n"
  again = "4 labels in 2 menus: 0 to change, 0 without a shortcut.\n"
  check_runs(sample(), [
    (fix, CommandResult { stdout }),
    ("--check {fix}", CommandResult { stdout: again }),
  ])
}

test "--check reports the changes and saves nothing" with scenarios {
  stdout = "{changes}4 labels in 2 menus: 2 to change, 0 without a shortcut.\n"
  check_run(sample(), "--check {fix}", CommandResult { exit_code: 1, stdout })
}

test "a label without a shortcut exits with 1, and the rest is still repaired" with scenarios {
  with_files(sample(dialogs: "angle = &Angle\nhelp = &A"), () => {
    outcome = run_command(fix)
    expect outcome.exit_code == 1 and outcome.stdout.contains("[Cotes] is crowded")
    expect read_file("main") == repaired_main_labels
      and read_file("dialogs") == "angle = &Angle\nhelp = A"
  })
}

test "a shared label with no free letter loses its marker, and crowds both its menus"
    with scenarios {
  stdout = """
    fr:1: arc: &Arc -> Arc
    fr:1: arc: no shortcut for "Arc". Taken: A by axis in [Dessin], R by radius in [Dessin], C by circle in [Cotation].
    [Dessin] is crowded: no shortcut for arc.
    [Cotation] is crowded: no shortcut for arc.
    4 labels in 2 menus: 1 changed, 1 without a shortcut.

    """
  check_run(
    [
      ("menus", "[Dessin]\narc\naxis pinned\nradius\n[Cotation]\ncircle\narc\n"),
      ("fr", "arc = &Arc\naxis = &Axe\nradius = &Rayon\ncircle = &Cercle\n"),
    ],
    "--menus menus fr",
    CommandResult { exit_code: 1, stdout },
  )
}

test "markers move around placeholders, hints and ampersands, in files with CR LF" with scenarios {
  stdout = """
    fr/main:1: open: %1 Ouvrir\\tCtrl+O -> %1 &Ouvrir\\tCtrl+O
    fr/main:2: rd: &R&&D -> R&&&D
    fr/dialogs:1: layer: \{nom} Calque -> \{nom} &Calque
    5 labels in 1 menu: 3 changed, 0 without a shortcut.

    """
  check_run(
    [
      ("menus", "[Outils]\nopen\nrd\nray pinned\nlayer\nhelp\n"),
      ("fr/main", "open = %1 Ouvrir\\tCtrl+O\r\nrd = &R&&D\r\nray = &Rayon\r\n"),
      ("fr/dialogs", "layer = \{nom} Calque\r\nhelp = &?\r\n"),
    ],
    "--menus menus fr/main fr/dialogs",
    CommandResult { stdout },
  )
}

test "a label of symbols or of Japanese has no letter to mark" with scenarios {
  stdout = """
    fr:1: more: no shortcut for "…". It has no letter to mark.
    fr:3: open: no shortcut for "開く". It has no letter to mark.
    3 labels in 1 menu: 0 changed, 2 without a shortcut.

    """
  check_run(
    [
      ("menus", "[Vue]\nmore\ncancel pinned\nopen\n"),
      ("fr", "more = …\ncancel = Annuler\nopen = 開く\n"),
    ],
    "--menus menus fr",
    CommandResult { exit_code: 1, stdout },
  )
}

test "an accented letter clashes in any encoding, but not with the plain one" with scenarios {
  stdout = """
    fr:2: state: &e\u{301}tat final -> e\u{301}tat &final
    3 labels in 1 menu: 1 changed, 0 without a shortcut.

    """
  check_run(
    [
      ("menus", "[Vue]\nsummer\nstate\nerase\n"),
      ("fr", "summer = &Été\nstate = &e\u{301}tat final\nerase = &Effacer\n"),
    ],
    "--menus menus fr",
    CommandResult { stdout },
  )
}
