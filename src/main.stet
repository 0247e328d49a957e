// The command: reads the files, repairs their shortcuts, saves them and prints a report.
import cli
import file_changes { Snapshot }
import io
import system
import ./preference { Keyboard }
import ./project
import ./repair
import ./report
import ./source { Refusal, Source }

// Repairs clashing shortcut letters in the label files of one language, by moving their & markers.
data Options {
  menus: cli.File,  // the list of which labels appear together
  check: Bool,      // report what would change, and save nothing
  keys: Text = "",  // letters beyond a to z that have their own key, such as éèàç
  files: Files,
}

type Files = List<cli.File> where it.size > 0, "name at least one label file"

Options is cli.Cli {
  menus as "--menus FILE", keys as "--keys LETTERS", files as "LABELS"
}

table Outcome  | exit_code: u8 {
  all_well     | 0
  needs_work   | 1
  refused      | 2
  write_failed | 3
}

// Saving stopped, after `saved_count` files had been replaced.
data SaveError { cause: Text, saved_count: Int }

claim never uses files except [
  io.read,
  file_changes.snapshot,
  file_changes.Snapshot.replace_if_unchanged,
]

fn run(options: Options) -> Outcome {
  claim if options.check { file_changes.Snapshot.replace_if_unchanged never called }
  claim before file_changes.Snapshot.replace_if_unchanged(_, _, bytes) {
    any repair.repair(_, _) returned checked {
      any file in checked.after.files { file.bytes == bytes }
    }
  }

  menu_list = Source { name: options.menus.text(), bytes: io.read(options.menus.path()) }
  var snapshots = List<Snapshot>(), sources = List<Source>()
  for file in options.files {
    snapshot = file_changes.snapshot(file.path())
    bytes = snapshot.bytes else fail io.error(file.path(), :missing)
    sources.push(Source { name: file.text(), bytes })
    snapshots.push(snapshot)
  }

  before = project.load(menu_list, sources)
  repaired = repair.repair(before, Keyboard(options.keys))
  after = repaired.after
  if not options.check { save(options.files, snapshots, after.files) }
  io.write_stdout(report.describe(before, repaired, is_saved: not options.check)) catch e {
    complain("the report is incomplete: {e}")
    return :write_failed
  }

  has_unsaved_changes = options.check and after.files != before.files
  if has_unsaved_changes or after.labels.any(report.lacks_shortcut) {
    :needs_work
  } else {
    :all_well
  }
}

// Replaces each file that has to change, unless somebody has edited it since it was read.
fn save(files: [cli.File], snapshots: [Snapshot], repaired: [Source]) {
  var saved_count = 0
  {
    for at, file in files {
      if snapshots[at].bytes == repaired[at].bytes { continue }
      snapshots[at].replace_if_unchanged(file.path(), repaired[at].bytes)
      saved_count += 1
    }

    // The letters only work as a set, so an edit to any file, or another run, may have spoiled
    // them.
    for at, file in files {
      if io.read(file.path()) != repaired[at].bytes { fail io.error(file.path(), :changed) }
    }
  } catch e {
    fail SaveError { cause: "{e.unquoted()}", saved_count }
  }
}

fn complain(message: Str) { Log.line("shortcuts: {system.unquoted_line(message)}") }

fn main() -> u8 {
  options = cli.read<Options>("shortcuts") catch e { return cli.report(e) }
  outcome = run(options) catch e {
    match e {
      io.Error(cause) => {
        complain("{cause.unquoted()}")
        Outcome.refused
      }
      Refusal(refusal) => {
        for problem in refusal.problems { complain(problem) }
        Outcome.refused
      }
      SaveError(failed) => {
        complain(failed.cause)
        complain(
          "{failed.saved_count.with_noun("file was", "files were")} saved. Run this again to finish."
        )
        Outcome.write_failed
      }
    }
  }

  outcome.exit_code
}
