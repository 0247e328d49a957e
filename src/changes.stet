// Checks that a repair did no more to the files than give some labels other letters. Whether those
// are the right letters is for Puzzle.accepts to say.
import ./marker
import ./project { Project }
import ./rules

// No label that must stay has another letter.
pub spec fn keeps_letters(before: Project, after: Project) -> Bool {
  every at, was in before.labels {
    if rules.must_stay(before, at) { after.labels.get(at)?.marked?.letter == was.marked?.letter }
  }
}

pub fn only_moves_markers(before: Project, after: Project) -> Bool {
  claim if result { rules.keeps_wording(before, after) }
  claim if result and keeps_letters(before, after) { rules.keeps_shortcuts(before, after) }
  claim if result and keeps_letters(before, after) { rules.keeps_files(before, after) }

  if after.menus != before.menus
      or after.labels.size != before.labels.size
      or after.files.size != before.files.size {
    return false
  }

  var moved = Set<(Size, Int)>()  // the file and the line of each label with another letter
  for at, was in before.labels {
    invariant if keeps_letters(before, after) {
      every (file, line) in moved { rules.may_move_on(before, file, line) }
    }

    now = after.labels[at]
    if now.entry.key != was.entry.key
        or now.is_pinned != was.is_pinned
        or now.wording != was.wording {
      return false
    }

    if now.letter() != was.letter() {
      moved.add((was.file, was.entry.line))
    } else if now.entry.text != was.entry.text {
      return false
    }
  }

  for file, source in before.files {
    invariant if keeps_letters(before, after) {
      every done in 0..file {
        rules.keeps_file(before, done, before.files[done].bytes, after.files[done].bytes)
      }
    }

    old_lines = source.bytes.split('\n').list()
    new_lines = after.files[file].bytes.split('\n').list()
    if new_lines.size != old_lines.size { return false }
    for at, line in old_lines {
      if new_lines[at] == line { continue }
      if not moved.has((file, at + 1)) or not shows_the_same(line, new_lines[at]) { return false }
    }
  }

  true
}

fn shows_the_same(was: [u8], now: [u8]) -> Bool {
  claim result == rules.differs_in_markers(was, now)

  (old_key, some(old_text)) = was.cut('=') else return false
  (new_key, some(new_text)) = now.cut('=') else return false
  new_key == old_key and marker.read(new_text).wording == marker.read(old_text).wording
}
