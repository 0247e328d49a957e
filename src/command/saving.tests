// Saving while another run does too, while somebody edits a file, and while the machine fails.
import sim
import server/scenarios { CommandResult, check_all_or_nothing, read_file, run_command, write_file }
import ../main {
  dialog_labels, fix, main_labels, menus, repaired_dialog_labels, repaired_main_labels, sample,
  with_files,
}

const max_file_operations = 80

// Repairs the sample, and calls `meanwhile` just before one of the run's file operations. The test
// is repeated for each of them. The second result is none if the run ended first.
fn interrupted_run<T>(meanwhile: concurrent fn() -> T) -> (CommandResult, T?) {
  operation = each(1..=max_file_operations)
  results = sim.pause_at_file_operation(operation, 1s, () => run_command(fix), _ => meanwhile())
  if operation == max_file_operations { expect results.1 is none }  // So none was left out.
  results
}

// Repairs the sample while somebody gives its second file this text. Returns none if the first file
// was saved by then: once the second one's save has begun, an edit can come too late to be noticed.
fn run_during_edit(text: Str) -> CommandResult? {
  (outcome, edit_made) = interrupted_run(() => {
    is_in_time = read_file("main") == main_labels
    if is_in_time { write_file("dialogs", text) }
    is_in_time
  })

  if edit_made == true { outcome } else { none }
}

test "of two runs at once, one may be told to run again, and the files end up repaired"
    with scenarios {
  with_files(sample(), () => {
    (first, second) = interrupted_run(() => run_command(fix))
    outcomes: List<CommandResult> = if second is some(other) { [first, other] } else { [first] }
    expect outcomes.any(outcome => outcome.exit_code == 0)
    expect outcomes.all(
      outcome => outcome.exit_code == 0
        or outcome.exit_code == 3 and outcome.stderr.contains("changed")
    )
    expect read_file("main") == repaired_main_labels
      and read_file("dialogs") == repaired_dialog_labels
  })
}

test "whatever fails, a file is the old one or the new one" with scenarios {
  with_files([("menus", menus), ("main", main_labels + repaired_dialog_labels)], () => {
    // A run that has nothing to change syncs nothing. So if an earlier run's sync failed, a power
    // loss can still bring back the whole old file, which the next run repairs.
    check_all_or_nothing("--menus menus main", second_run_lasts: false)
  })
}

test "an edit that's made during a run is reported, and a second run finishes the work"
    with scenarios {
  with_files(sample(), () => {
    note = "\n# relu"
    first = run_during_edit(dialog_labels + note) else return
    if first.exit_code != 0 {
      expect first.exit_code == 3 and first.stderr.contains("1 file was saved")
      expect run_command(fix).exit_code == 0
    }

    expect read_file("main") == repaired_main_labels
    expect read_file("dialogs") == repaired_dialog_labels + note
  })
}

test "an edit to a file that needs no change is reported, since it may bring a clash"
    with scenarios {
  with_files(sample(dialogs: repaired_dialog_labels), () => {
    clashing_labels = "angle = &Angle\nhelp = Aid&e"
    outcome = run_during_edit(clashing_labels) else return

    // Either the run read the edit and mended its clash, or it says so and leaves it.
    if outcome.exit_code == 0 {
      expect run_command("--check {fix}").exit_code == 0
    } else {
      expect outcome.exit_code == 3 and outcome.stderr.starts_with("shortcuts: dialogs: ")
      expect read_file("dialogs") == clashing_labels
    }
  })
}
