// The command: reads the files, repairs their shortcuts, saves them and prints a report.
import cli
import file_changes { Snapshot }
import io
import system
import ./preference { Preferences }
import ./project { Project }
import ./repair
import ./report
import ./rules
import ./source { Refusal, Source }

// Repairs clashing shortcut letters in the label files of one language, by moving their & markers.
data Options {
  menus: cli.File,           // the list of which labels appear together
  check: Bool,               // report what would change, and save nothing
  keys: Text = "",           // letters beyond a to z that have their own key, such as éèàç
  avoid: Text = "",          // letters that get a new marker only as a last resort, such as ijlgpqy
  released: List<cli.File>,  // a label file of the last release, whose letters are kept
  files: Files,
}

type Files = List<cli.File> where it.size > 0, "name at least one label file"

Options is cli.Cli {
  menus as "--menus FILE",
  keys as "--keys LETTERS",
  avoid as "--avoid LETTERS",
  released as "--released FILE",
  files as "LABELS"
}

table Outcome  | exit_code: u8 {
  all_well     | 0
  needs_work   | 1
  refused      | 2
  write_failed | 3
}

// Saving stopped, after `saved_count` files had been replaced.
data SaveError { cause: Text, saved_count: Int }

claim never uses files except [
  io.read,
  file_changes.snapshot,
  file_changes.Snapshot.replace_if_unchanged,
]

claim never uses file_changes.Snapshot.replace_if_unchanged except [run]

// These are the files that the command line names, in its order, as they were read.
spec fn was_read(options: Options, project: Project) -> Bool {
  (any io.read(path, _) returned bytes {
    path == options.menus.path() and bytes == project.menu_list.bytes
  })
    and are_contents_of(options.released, project.released_files)
    and project.files.size == options.files.size
    and every at, file in options.files {
      any file_changes.snapshot(path, _) returned seen {
        path == file.path() and seen.bytes == project.files[at].bytes
      }
    }
}

spec fn are_contents_of(files: [cli.File], sources: [Source]) -> Bool {
  sources.size == files.size and every at, file in files {
    any io.read(path, _) returned bytes { path == file.path() and bytes == sources[at].bytes }
  }
}

spec fn was_saved(file: cli.File, repaired: Source) -> Bool {
  any file_changes.Snapshot.replace_if_unchanged(_, path, bytes) returned _ {
    path == file.path() and bytes == repaired.bytes
  }
}

spec fn has_lack(project: Project) -> Bool {
  any label in project.labels { rules.lacks_shortcut(label) }
}

spec fn needs_work(before: Project, after: Project, only_checks: Bool) -> Bool {
  has_lack(after) or only_checks and after.files != before.files
}

fn run(options: Options) -> Outcome {
  claim if options.check { file_changes.Snapshot.replace_if_unchanged never called }

  // One repair is made, of the files that were named.
  claim repair.repair.calls.size <= 1
  claim before repair.repair(project, _) { was_read(options, project) }

  // A file is only replaced by its own repair, if that's different and nobody has edited it.
  claim before file_changes.Snapshot.replace_if_unchanged(seen, path, bytes) {
    any repair.repair(project, _) returned checked {
      any at, file in options.files {
        path == file.path()
          and seen.bytes == project.files.get(at)?.bytes
          and bytes == checked.after.files.get(at)?.bytes
          and seen.bytes != bytes
      }
    }
  }

  // Unless the run fails or only checks, every file that has to change is saved.
  claim if succeeds and not options.check {
    any repair.repair(project, _) returned checked {
      every at, file in options.files {
        checked.after.files.get(at) is some(repaired)
          and (repaired.bytes == project.files.get(at)?.bytes or was_saved(file, repaired))
      }
    }
  }

  // The report is made first, so that a panic in it changes no file.
  claim before file_changes.Snapshot.replace_if_unchanged(_, _, _) { report.describe returned _ }

  // Unless the report was lost, it names each label that lacks a shortcut.
  claim if succeeds and result != :write_failed {
    any repair.repair(_, _) returned checked {
      io.printed() is some(out) and report.names_every_lack(out, checked.after)
    }
  }

  // It also names each released letter that a label ends without.
  claim if succeeds and result != :write_failed {
    any repair.repair(project, _) returned checked {
      io.printed() is some(out) and report.names_every_loss(out, project, checked.after)
    }
  }

  // If it wasn't lost, the outcome says whether there's work left to do.
  claim if succeeds {
    result == :write_failed and io.write_stdout failed _
      or any repair.repair(project, _) returned checked {
        result
          == if needs_work(project, checked.after, options.check) {
            Outcome.needs_work
          } else {
            Outcome.all_well
          }
      }
  }

  menu_list = Source { name: options.menus.text(), bytes: io.read(options.menus.path()) }
  var snapshots = List<Snapshot>(), sources = List<Source>()
  for file in options.files {
    snapshot = file_changes.snapshot(file.path())
    bytes = snapshot.bytes else fail io.error(file.path(), :missing)
    sources.push(Source { name: file.text(), bytes })
    snapshots.push(snapshot)
  }

  before = project.load(menu_list, sources, read_all(options.released))
  repaired = repair.repair(before, Preferences(options.keys, options.avoid))
  after = repaired.after
  description = report.describe(before, repaired, is_saved: not options.check)
  if not options.check { save(options.files, snapshots, after.files) }
  io.write_stdout(description) catch e {
    complain("the report is incomplete: {e}")
    return :write_failed
  }

  has_unsaved_changes = options.check and after.files != before.files
  if has_unsaved_changes or after.labels.any(label => label.lacks_shortcut()) {
    :needs_work
  } else {
    :all_well
  }
}

fn read_all(files: [cli.File]) -> List<Source> {
  claim if succeeds { are_contents_of(files, result) }

  var sources = List<Source>()
  for file in files {
    sources.push(Source { name: file.text(), bytes: io.read(file.path()) })
  }

  sources
}

// Replaces each file that has to change, unless somebody has edited it since it was read.
fn save(files: [cli.File], snapshots: [Snapshot], repaired: [Source]) {
  claim if succeeds {
    every at, file in files {
      at < snapshots.size
        and at < repaired.size
        and (snapshots[at].bytes == repaired[at].bytes or was_saved(file, repaired[at]))
    }
  }

  var saved_count = 0
  {
    for at, file in files {
      if snapshots[at].bytes == repaired[at].bytes { continue }
      snapshots[at].replace_if_unchanged(file.path(), repaired[at].bytes)
      saved_count += 1
    }

    // The letters only work as a set, so an edit to any file, or another run, may have spoiled
    // them.
    for at, file in files {
      if io.read(file.path()) != repaired[at].bytes { fail io.error(file.path(), :changed) }
    }
  } catch e {
    fail SaveError { cause: "{e.unquoted()}", saved_count }
  }
}

fn complain(message: Str) { Log.line("shortcuts: {system.unquoted_line(message)}") }

// cli.read keeps only the last --menus, which would lose the pins of the others. Its
// `reject_repeats` would also refuse a second --keys or --avoid, and with a List, --help would say
// that --menus can be repeated.
fn is_menus_repeated() -> Bool {
  arguments = Env.args()
  options_end = arguments.find_where(argument => argument == "--") else arguments.size
  arguments[..options_end].count(argument => argument.cut('=').0 == "--menus") > 1
}

fn main() -> u8 {
  // A command line that's accepted is run once, as it was given.
  claim run.calls.size == 1 or cli.read<Options> failed _ or is_menus_repeated returned true
  claim before run(used) {
    any cli.read<Options>(_, _, _, _, _) returned read { identical(read, used) }
  }

  // A label without a shortcut gives exit code 1, unless a file or the report couldn't be written.
  claim result == 1
    or result == 3 and (save failed _ or io.write_stdout failed _)
    or every repair.repair(_, _) returned checked { not has_lack(checked.after) }

  // A run that fails is never taken for one that finished.
  claim every run(_) returned outcome { result == outcome.exit_code }
  claim result == 2 or result == 3 or run never failed

  // After exit code 2, no file has been changed.
  claim if result == 2 { file_changes.Snapshot.replace_if_unchanged never called }

  options = cli.read<Options>("shortcuts") catch e { return cli.report(e) }
  if is_menus_repeated() {
    return cli.report(cli.invalid("shortcuts", "--menus can only be given once"))
  }

  outcome = run(options) catch e {
    match e {
      io.Error(cause) => {
        complain("{cause.unquoted()}")
        Outcome.refused
      }
      Refusal(refusal) => {
        for problem in refusal.problems { complain(problem) }
        Outcome.refused
      }
      SaveError(failed) => {
        complain(failed.cause)
        complain(
          "{failed.saved_count.with_noun("file was", "files were")} saved. Run this again to finish."
        )
        Outcome.write_failed
      }
    }
  }

  outcome.exit_code
}
