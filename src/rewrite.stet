// Puts an answer's letters into a project's files, in memory.
import ./label_file { Entry }
import ./marker
import ./preference { Preferences }
import ./project { Project }
import ./source { Source }

// The new files are read back, so that the project that's checked is the one that will be saved.
pub fn with_letters(before: Project, preferences: Preferences, answer: [Char?]) -> Project {
  files = rewritten(before, preferences, answer)
  project.load(before.menu_list, files, before.released_files) catch _ {
    panic("the new files can be read")
  }
}

// The files with their markers on the answer's letters. A label that keeps its letter isn't
// touched.
fn rewritten(before: Project, preferences: Preferences, answer: [Char?]) -> List<Source> {
  var edits = List.filled(before.files.size, List<(Entry, List<u8>)>())
  for at, label in before.labels {
    if answer[at] == label.letter() { continue }
    chosen =
      preference.candidates(label, preferences).first_where(each => each.spot.letter == answer[at])
    edits[label.file].push((label.entry, marker.move(label.entry.text, chosen?.spot.at)))
  }

  List.filled_by(edits.size, file => label_file.rewrite(before.files[file], edits[file]))
}
