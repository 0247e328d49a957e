// These tests run the real main on a simulated machine.
import server/scenarios { CommandResult, read_file, run_command, write_file }

// A sample project, with a clash in each of its two label files, and the command that repairs it.
pub const menus = "[Fichier]\nsave\nexport\nhelp\n[Cotes]\nangle pinned\nhelp\n"
pub const main_labels = "# Menus\r\nsave = &Enregistrer sous\r\nexport = &Exporter\r\n"
pub const repaired_main_labels = "# Menus\r\nsave = Enregistrer &sous\r\nexport = &Exporter\r\n"
pub const dialog_labels = "angle = &Angle\nhelp = &Aide"
pub const repaired_dialog_labels = "angle = &Angle\nhelp = A&ide"
pub const fix = "--menus menus main dialogs"

pub fn sample(list: Str = menus, dialogs: Str = dialog_labels) -> List<(Str, Str)> {
  [("menus", list), ("main", main_labels), ("dialogs", dialogs)]
}

// Plays the scene on a machine that has just these files, each given by its name and its text.
pub fn with_files(files: [(Str, Str)], scene: fn()) {
  scenarios.run(
    main,
    autostart: false,
    files: files.map(((name, text)) => (name, text.bytes)),
    scene,
  )
}

fn with_sample(scene: fn()) { with_files(sample(), scene) }

// Runs a command on these files, and checks all that it prints and saves.
pub fn check_run(files: [(Str, Str)], command: Str, expected: CommandResult) {
  check_runs(files, [(command, expected)])
}

// Runs the commands in turn. After each, the files have to hold just the changes that were reported
// by runs without --check.
pub fn check_runs(files: [(Str, Str)], runs: [(Str, CommandResult)]) {
  with_files(files, () => {
    var reports = ""
    for (command, expected) in runs {
      expect run_command(command) == expected
      if not command.words().has("--check") { reports.add(expected.stdout) }
      for (name, text) in files { expect read_file(name) == with_changes(name, text, reports) }
    }
  })
}

// Applies each line of a report such as "fr:2: open: Ouvrir -> &Ouvrir" that names this file.
fn with_changes(name: Str, text: Str, report: Str) -> Text {
  var lines = text.split('\n').map(line => copy line)
  for line in report.lines() {
    [place, key, ..] = line.split_text(": ").list() else continue
    number = place.strip_prefix("{name}:")?.to_int() else continue
    (was, some(now)) = line.trim_prefix("{place}: {key}: ").cut_text(" -> ") else continue
    (start, some(rest)) = lines[number - 1].cut('=') else panic("{place} isn't a label")
    lines[number - 1] = "{start}={rest.replace(was, now)}"
  }

  lines.join("\n")
}

const changes =
  "main:2: save: &Enregistrer sous -> Enregistrer &sous\ndialogs:2: help: &Aide -> A&ide\n"

test "repairs the files in place, and then has nothing to do" with scenarios {
  with_sample(() => {
    expect run_command(fix) == CommandResult {
      stdout: "{changes}4 labels in 2 menus: 2 changed, 0 without a shortcut.\n",
    }

    expect read_file("main") == repaired_main_labels
      and read_file("dialogs") == repaired_dialog_labels
    expect run_command("--check {fix}")
      == CommandResult { stdout: "4 labels in 2 menus: 0 to change, 0 without a shortcut.\n" }
  })
}

test "--check reports the changes and saves nothing" with scenarios {
  with_sample(() => {
    stdout = "{changes}4 labels in 2 menus: 2 to change, 0 without a shortcut.\n"
    expect run_command("--check {fix}") == CommandResult { exit_code: 1, stdout }
    expect read_file("main") == main_labels and read_file("dialogs") == dialog_labels
  })
}

test "a label without a shortcut exits with 1, and the rest is still repaired" with scenarios {
  with_sample(() => {
    write_file("dialogs", "angle = &Angle\nhelp = &A")
    outcome = run_command(fix)
    expect outcome.exit_code == 1 and outcome.stdout.contains("[Cotes] is crowded")
    expect read_file("main") == repaired_main_labels
      and read_file("dialogs") == "angle = &Angle\nhelp = A"
  })
}

test "bad input exits with 2, and changes no file" with scenarios {
  with_sample(() => {
    expect run_command("{fix} absent")
      == CommandResult { exit_code: 2, stderr: "shortcuts: absent: no such file or folder\n" }
    expect run_command("--menus absent main")
      == CommandResult { exit_code: 2, stderr: "shortcuts: absent: no such file or folder\n" }
    expect run_command("--menus menus").exit_code == 2
    write_file("menus", menus + "help\n[Aide]\nhelp pin")
    stderr = "shortcuts: menus:8: help is already in this menu\nshortcuts: menus:10: expected [MENU], KEY or KEY pinned\n"
    expect run_command(fix) == CommandResult { exit_code: 2, stderr }
    expect read_file("main") == main_labels and read_file("dialogs") == dialog_labels
  })
}

test "a line that ends in a CR alone is refused, and not joined to the next" with scenarios {
  with_sample(() => {
    (name, text) = each(
      ("dialogs", "angle = &Angle\nhelp = &A\rspare = Copier\n"),
      ("menus", "[Cotes]\n# relu\rangle pinned\nhelp\n"),
    )

    write_file(name, text)
    stderr = "shortcuts: {name}:2: a line ends in CR alone (use LF or CR LF)\n"
    expect run_command(fix) == CommandResult { exit_code: 2, stderr }
    expect read_file(name) == text
  })
}

const three_labels = "save = &Enregistrer sous\nexport = &Exporter\nsel = &Sélection\n"
const pinning_menus = "[Outils]\nsave pinned\nsel\n"
const clashing_menus = "[Fichier]\nsave\nexport\n[Edition]\nsel\n"

test "a second list of menus is refused" with scenarios {
  with_sample(() => {
    write_file("m1", pinning_menus)
    write_file("m2", clashing_menus)
    write_file("fr", three_labels)
    stderr = "shortcuts: --menus can only be given once (see --help)\n"
    expect run_command("--menus m1 --menus m2 fr") == CommandResult { exit_code: 2, stderr }
    expect read_file("fr") == three_labels
    stdout = """
      fr:1: save: &Enregistrer sous -> Enregistrer &sous
      3 labels in 2 menus: 1 to change, 0 without a shortcut.

      """
    expect run_command("--check --menus m2 fr") == CommandResult { exit_code: 1, stdout }
  })
}

// `protects` says that the option's file has `save` pinned on E, or released with it.
table Argument   | text: Str          | is_list: Bool | protects: Bool {
  pinning        | "--menus pins"     | true          | true
  pinning_joined | "--menus=pins"     | true          | true
  plain          | "--menus menus"    | true          | false
  plain_joined   | "--menus=menus"    | true          | false
  released       | "--released old"   | false         | true
  empty_release  | "--released=empty" | false         | false
  keys           | "--keys=--menus"   | false         | false
  avoid          | "--avoid q"        | false         | false
  only_check     | "--check"          | false         | false
}

type Arguments = List<Argument> where it.size <= 5

test "a command line is refused, or every file on it is heeded" (arguments: Arguments)
    with scenarios {
  with_sample(() => {
    write_file("pins", pinning_menus + clashing_menus)
    write_file("menus", clashing_menus)
    write_file("old", "save = &Enregistrer")
    write_file("fr", three_labels)
    write_file("empty", "")
    write_file("--menus", "")
    options = arguments.map(argument => argument.text).join(" ")
    outcome = run_command("fr {options} {each("", "-- --menus")}")
    if outcome.exit_code == 2 or arguments.has(:only_check) {
      expect read_file("fr") == three_labels
    } else if arguments.any(argument => argument.protects) {
      expect read_file("fr") == three_labels.replace("&Exporter", "E&xporter")
    }

    has_one_list = arguments.count(argument => argument.is_list) == 1
    repeats_released_key = arguments.count(argument => argument == :released) > 1
    expect (outcome.exit_code == 2) == (not has_one_list or repeats_released_key)
  })
}

test "released files that were joined, each with its byte order mark, keep their letters"
    with scenarios {
  with_sample(() => {
    write_file("menus", clashing_menus)
    write_file("fr", three_labels)
    write_file("old", "\u{feff}sel = &Sélection\n\u{feff}save = &Enregistrer sous\n")
    stdout = """
      fr:2: export: &Exporter -> E&xporter
      3 labels in 2 menus: 1 changed, 0 without a shortcut.
      Released letters: 2 kept, 0 lost.

      """
    expect run_command("--menus menus --released old fr") == CommandResult { stdout }
  })
}

test "lists and label files can be joined too, and a save keeps the marks" with scenarios {
  with_sample(() => {
    write_file("menus", "\u{feff}{pinning_menus}\u{feff}{clashing_menus}")
    labels = """
      \u{feff}save = &Enregistrer sous
      \u{feff}# Edition
      sel = &Sélection
      \u{feff}\u{feff}export = &Exporter

      """
    write_file("fr", labels)
    stdout = """
      fr:4: export: &Exporter -> E&xporter
      3 labels in 3 menus: 1 changed, 0 without a shortcut.

      """
    expect run_command("--menus menus fr") == CommandResult { stdout }
    expect read_file("fr") == labels.replace("&Exporter", "E&xporter")
  })
}
