// Helpers for the tests of several modules.
import ./project { Project }
import ./source { Source }

// Loads a list named menus, label files named fr0, fr1 and so on, and released ones from old0 on.
pub fn loaded(menus: Str, files: [Str], released: [Str] = []) -> Project {
  project.load(
    Source { name: "menus", bytes: menus.bytes },
    named("fr", files),
    named("old", released),
  )
}

fn named(prefix: Str, files: [Str]) -> List<Source> {
  List.filled_by(files.size, at => Source { name: "{prefix}{at}", bytes: files[at].bytes })
}
