// These tests run the real main on a simulated machine.
import sim
import server/scenarios { CommandResult, check_all_or_nothing, read_file, run_command, write_file }

const menus = "[Fichier]\nsave\nexport\nhelp\n[Cotes]\nangle pinned\nhelp\n"
const main_labels = "# Menus\r\nsave = &Enregistrer sous\r\nexport = &Exporter\r\n"
const repaired_main_labels = "# Menus\r\nsave = Enregistrer &sous\r\nexport = &Exporter\r\n"
const dialog_labels = "angle = &Angle\nhelp = &Aide"
const repaired_dialog_labels = "angle = &Angle\nhelp = A&ide"
const fix = "--menus menus main dialogs"

fn with_tool(scene: fn()) {
  files = [("menus", menus), ("main", main_labels), ("dialogs", dialog_labels)]
  scenarios.run(main, autostart: false, files: files.map(x => (x.0, x.1.bytes)), scene)
}

const changes =
  "main:2: save: &Enregistrer sous -> Enregistrer &sous\ndialogs:2: help: &Aide -> A&ide\n"

test "repairs the files in place, and then has nothing to do" with scenarios {
  with_tool(() => {
    expect run_command(fix) == CommandResult {
      stdout: "{changes}4 labels in 2 menus: 2 changed, 0 without a shortcut.\n",
    }

    expect read_file("main") == repaired_main_labels
      and read_file("dialogs") == repaired_dialog_labels
    expect run_command("--check {fix}")
      == CommandResult { stdout: "4 labels in 2 menus: 0 to change, 0 without a shortcut.\n" }
  })
}

test "--check reports the changes and saves nothing" with scenarios {
  with_tool(() => {
    stdout = "{changes}4 labels in 2 menus: 2 to change, 0 without a shortcut.\n"
    expect run_command("--check {fix}") == CommandResult { exit_code: 1, stdout }
    expect read_file("main") == main_labels and read_file("dialogs") == dialog_labels
  })
}

test "a label without a shortcut exits with 1, and the rest is still repaired" with scenarios {
  with_tool(() => {
    write_file("dialogs", "angle = &Angle\nhelp = &A")
    outcome = run_command(fix)
    expect outcome.exit_code == 1 and outcome.stdout.contains("[Cotes] is crowded")
    expect read_file("main") == repaired_main_labels
      and read_file("dialogs") == "angle = &Angle\nhelp = A"
  })
}

test "--keys makes an accented letter as good as any" with scenarios {
  with_tool(() => {
    write_file("dialogs", "angle = &Angle\nhelp = À propos")
    expect run_command("--check {fix}").stdout.contains("-> À &propos")
    expect run_command("--check --keys éà {fix}").stdout.contains("-> &À propos")
  })
}

test "bad input exits with 2, and changes no file" with scenarios {
  with_tool(() => {
    expect run_command("{fix} absent")
      == CommandResult { exit_code: 2, stderr: "shortcuts: absent: no such file or folder\n" }
    expect run_command("--menus absent main")
      == CommandResult { exit_code: 2, stderr: "shortcuts: absent: no such file or folder\n" }
    expect run_command("--menus menus").exit_code == 2
    write_file("menus", menus + "help\n[Aide]\nhelp pin")
    stderr = "shortcuts: menus:8: help is already in this menu\nshortcuts: menus:10: expected [MENU], KEY or KEY pinned\n"
    expect run_command(fix) == CommandResult { exit_code: 2, stderr }
    expect read_file("main") == main_labels and read_file("dialogs") == dialog_labels
  })
}

test "of two runs at once, one may be told to run again, and the files end up repaired"
    with scenarios {
  with_tool(() => {
    operation = each(1..=80)
    (first, second) =
      sim.pause_at_file_operation(operation, 1s, () => run_command(fix), _ => run_command(fix))
    if operation == 80 { expect second is none }  // So no operation was left out.
    outcomes: List<CommandResult> = if second is some(other) { [first, other] } else { [first] }
    expect outcomes.any(outcome => outcome.exit_code == 0)
    expect outcomes.all(
      outcome => outcome.exit_code == 0
        or outcome.exit_code == 3 and outcome.stderr.contains("changed")
    )
    expect read_file("main") == repaired_main_labels
      and read_file("dialogs") == repaired_dialog_labels
  })
}

test "whatever fails, a file is the old one or the new one" with scenarios {
  with_tool(() => {
    write_file("main", main_labels + repaired_dialog_labels)

    // A run that has nothing to change syncs nothing. So if an earlier run's sync failed, a power
    // loss can still bring back the whole old file, which the next run repairs.
    check_all_or_nothing("--menus menus main", second_run_lasts: false)
  })
}

test "an edit that's made during a run is reported, and a second run finishes the work"
    with scenarios {
  with_tool(() => {
    note = "\n# relu"
    operation = each(1..=80)
    (first, edit_made) = sim.pause_at_file_operation(
      operation,
      1s,
      () => run_command(fix),
      _ => {
        // Once the second file's save has begun, an edit can come too late to be noticed.
        is_in_time = read_file("main") == main_labels
        if is_in_time { write_file("dialogs", dialog_labels + note) }
        is_in_time
      },
    )

    if operation == 80 { expect edit_made is none }  // So no operation was left out.
    if edit_made != true { return }
    if first.exit_code != 0 {
      expect first.exit_code == 3 and first.stderr.contains("1 file was saved")
      expect run_command(fix).exit_code == 0
    }

    expect read_file("main") == repaired_main_labels
    expect read_file("dialogs") == repaired_dialog_labels + note
  })
}
