// An input file, its lines, and what can be wrong with it.

pub data Source { name: Text, bytes: List<u8> }

// A line without its ending or any byte order marks before it. `start` is its offset in the file.
pub data Line { number: Int, start: Size, text: Text }

// Why the input is refused. It lists every problem, so that they can all be mended at once.
pub data Refusal { problems: List<Text> }

pub fn Source.locate(self, line_number: Int) -> Text { "{@name}:{line_number}" }

// The lines that aren't blank or comments. A file is a problem, and has none, if it isn't UTF-8 or
// if only a CR separates two of its lines.
pub fn Source.lines(self, edit problems: List<Text>) -> List<Line> {
  var lines = List<Line>(), number = 0, start: Size = 0
  for bytes in @bytes.split('\n') {
    number += 1
    skipped = byte_order_marks_size(bytes)
    text = bytes[skipped..].utf8() else {
      problems.push("{@locate(number)}: the file isn't in UTF-8")
      return []
    }

    if text.trim().has('\r') {
      problems.push("{@locate(number)}: a line ends in CR alone (use LF or CR LF)")
      return []
    }

    if not text.is_blank() and not text.trim_start().starts_with("#") {
      lines.push(Line { number, start: start + skipped, text: text.trim_suffix("\r") })
    }

    start += bytes.size + 1
  }

  lines
}

const byte_order_mark = "\u{feff}"

// Files that were joined have a byte order mark where each began, and several in a row after an
// empty one. This measures those at the start of a line.
fn byte_order_marks_size(line: [u8]) -> Size {
  var size: Size = 0
  while line[size..].starts_with(byte_order_mark) { size += byte_order_mark.size }
  size
}
