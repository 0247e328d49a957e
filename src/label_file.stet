// A file of labels, with a line such as `file.open = &Ouvrir…` for each.
import ./source { Source }

// `text` is the label as it's written, and `start` is its offset in the file.
pub data Entry { key: Text, text: Text, line: Int, start: Size }

pub fn parse(file: Source, edit problems: List<Text>) -> List<Entry> {
  var entries = List<Entry>()
  for line in file.lines(edit problems) {
    (before, after) = line.text.cut('=')
    if after is some(rest) and before.words().count() == 1 {
      text = rest.trim_start()
      start = line.start + line.text.size - text.size
      entries.push(Entry { key: before.trim(), text, line: line.number, start })
    } else {
      problems.push("{file.locate(line.number)}: expected KEY = TEXT")
    }
  }

  entries
}

// Gives some of a file's entries new texts, and leaves every other byte as it is.
pub fn rewrite(file: Source, edits: [(Entry, List<u8>)]) -> Source {
  var bytes = List<u8>(), done: Size = 0
  for (entry, text) in edits.sorted_by(((entry, _)) => entry.start) {
    bytes.extend(file.bytes[done..entry.start])
    bytes.extend(text)
    done = entry.start + entry.text.size
  }

  bytes.extend(file.bytes[done..])
  Source { name: file.name, bytes }
}
