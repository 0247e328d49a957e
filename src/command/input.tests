// Reading the command line and the files: each is heeded in full, or the run is refused.
import server/scenarios { CommandResult, read_file, run_command }
import ../main { check_run, check_runs, dialog_labels, fix, main_labels, menus, sample, with_files }

test "a missing file is refused" with scenarios {
  stderr = "shortcuts: absent: no such file or folder\n"
  command = each("{fix} absent", "--menus absent main")
  check_run(sample(), command, CommandResult { exit_code: 2, stderr })
}

test "a command line with no label file is refused" with scenarios {
  with_files(sample(), () => {
    expect run_command("--menus menus").exit_code == 2
    expect read_file("main") == main_labels and read_file("dialogs") == dialog_labels
  })
}

test "a list of menus with mistakes is refused, and each of them is named" with scenarios {
  stderr = """
    shortcuts: menus:8: help is already in this menu
    shortcuts: menus:10: expected [MENU], KEY or KEY pinned

    """
  check_run(sample(list: menus + "help\n[Aide]\nhelp pin"), fix, CommandResult {
    exit_code: 2,
    stderr,
  })
}

test "a line that ends in a CR alone is refused, and not joined to the next" with scenarios {
  (name, files) = each(
    ("dialogs", sample(dialogs: "angle = &Angle\nhelp = &A\rspare = Copier\n")),
    ("menus", sample(list: "[Cotes]\n# relu\rangle pinned\nhelp\n")),
  )

  stderr = "shortcuts: {name}:2: a line ends in CR alone (use LF or CR LF)\n"
  check_run(files, fix, CommandResult { exit_code: 2, stderr })
}

const three_labels = "save = &Enregistrer sous\nexport = &Exporter\nsel = &Sélection\n"
const pinning_menus = "[Outils]\nsave pinned\nsel\n"
const clashing_menus = "[Fichier]\nsave\nexport\n[Edition]\nsel\n"

test "a second list of menus is refused" with scenarios {
  stderr = "shortcuts: --menus can only be given once (see --help)\n"
  stdout = """
    fr:1: save: &Enregistrer sous -> Enregistrer &sous
    3 labels in 2 menus: 1 to change, 0 without a shortcut.

    """
  check_runs(
    [("m1", pinning_menus), ("m2", clashing_menus), ("fr", three_labels)],
    [
      ("--menus m1 --menus m2 fr", CommandResult { exit_code: 2, stderr }),
      ("--check --menus m2 fr", CommandResult { exit_code: 1, stdout }),
    ],
  )
}

// `protects` says that the option's file has `save` pinned on E, or released with it.
table Argument   | text: Str          | is_list: Bool | protects: Bool {
  pinning        | "--menus pins"     | true          | true
  pinning_joined | "--menus=pins"     | true          | true
  plain          | "--menus menus"    | true          | false
  plain_joined   | "--menus=menus"    | true          | false
  released       | "--released old"   | false         | true
  empty_release  | "--released=empty" | false         | false
  keys           | "--keys=--menus"   | false         | false
  avoid          | "--avoid q"        | false         | false
  only_check     | "--check"          | false         | false
}

type Arguments = List<Argument> where it.size <= 5

test "a command line is refused, or every file on it is heeded" (arguments: Arguments)
    with scenarios {
  files: [(Str, Str)] = [
    ("pins", pinning_menus + clashing_menus),
    ("menus", clashing_menus),
    ("old", "save = &Enregistrer"),
    ("fr", three_labels),
    ("empty", ""),
    ("--menus", ""),
  ]
  with_files(files, () => {
    options = arguments.map(argument => argument.text).join(" ")
    outcome = run_command("fr {options} {each("", "-- --menus")}")
    if outcome.exit_code == 2 or arguments.has(:only_check) {
      expect read_file("fr") == three_labels
    } else if arguments.any(argument => argument.protects) {
      expect read_file("fr") == three_labels.replace("&Exporter", "E&xporter")
    }

    has_one_list = arguments.count(argument => argument.is_list) == 1
    repeats_released_key = arguments.count(argument => argument == :released) > 1
    expect (outcome.exit_code == 2) == (not has_one_list or repeats_released_key)
  })
}

test "released files that were joined, each with its byte order mark, keep their letters"
    with scenarios {
  stdout = """
    fr:2: export: &Exporter -> E&xporter
    3 labels in 2 menus: 1 changed, 0 without a shortcut.
    Released letters: 2 kept, 0 lost.

    """
  check_run(
    [
      ("menus", clashing_menus),
      ("fr", three_labels),
      ("old", "\u{feff}sel = &Sélection\n\u{feff}save = &Enregistrer sous\n"),
    ],
    "--menus menus --released old fr",
    CommandResult { stdout },
  )
}

test "lists and label files can be joined, and a save keeps their byte order marks" with scenarios {
  labels = """
    \u{feff}save = &Enregistrer sous
    \u{feff}# Edition
    sel = &Sélection
    \u{feff}\u{feff}export = &Exporter

    """
  stdout = """
    fr:4: export: &Exporter -> E&xporter
    3 labels in 3 menus: 1 changed, 0 without a shortcut.

    """
  check_run(
    [("menus", "\u{feff}{pinning_menus}\u{feff}{clashing_menus}"), ("fr", labels)],
    "--menus menus fr",
    CommandResult { stdout },
  )
}

test "two pins that clash are refused, even if one is pinned in another menu" with scenarios {
  stderr = "shortcuts: fr:2: open and options are both pinned to O in [Fichier]\n"
  check_run(
    [
      ("menus", "[Fichier]\nopen pinned\noptions\n[Outils]\noptions pinned\n"),
      ("fr", "open = &Ouvrir\noptions = &options\n"),
    ],
    "--menus menus fr",
    CommandResult { exit_code: 2, stderr },
  )
}

test "a key that's in a menu and in no label file is refused" with scenarios {
  stderr = "shortcuts: menus:3: no label file has file.close\n"
  check_run(
    [("menus", "[Fichier]\nfile.open\nfile.close\n"), ("fr", "file.open = Ouvrir\n")],
    "--menus menus fr",
    CommandResult { exit_code: 2, stderr },
  )
}
