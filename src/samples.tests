// Helpers for the tests of several modules.
import ./project { Project }
import ./source { Source }

// Loads a list named menus, and label files named fr0, fr1 and so on.
pub fn loaded(menus: Str, files: [Str]) -> Project {
  sources = List.filled_by(files.size, at => Source { name: "fr{at}", bytes: files[at].bytes })
  project.load(Source { name: "menus", bytes: menus.bytes }, sources)
}
