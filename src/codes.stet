// Recognizes placeholders, escapes and tags, which aren't shown as they're written. A marker in one
// of those would break it, and so change the wording.
import unicode

const format_part = ascii_set_where(
  c => c.is_letter() or c.is_digit() or c is '_' | '$' | '.' | '-' | '+' | '#' | '*' | '(' | ')'
)

const tag_part = ascii_set_where(c => c.is_letter())

const tags: List<Text> = [
  "a", "b", "br", "em", "font", "html", "i", "p", "span", "strong", "sub", "sup", "u",
]

// The size of the placeholder, escape or tag that the text starts with, if any.
pub fn size_at_start(text: Str) -> Size? {
  match text[0] {
    '%' => if text.starts_with("%%") { 2 } else { text.skip(1, format_part) }
    '{' => braces_size(text)
    '\\' => if text.starts_with(`\u`) {
      text.first_bytes(6).size
    } else {
      1 + unicode.first_graphemes(text[1..], 1).size
    }
    '<' if is_tag(text) => min(text.find_or_end('>') + 1, text.size)
    else => none
  }
}

fn braces_size(text: Str) -> Size {
  var depth = 0
  for at, byte in text.bytes {
    if byte == '{' { depth += 1 }
    if byte == '}' { depth -= 1 }
    if depth == 0 { return at + 1 }
  }

  text.size
}

// Only known tags count, since <Aucun> is an ordinary label.
fn is_tag(text: Str) -> Bool {
  rest = text[1..].trim_prefix("/")
  end = rest.skip(0, tag_part)
  tags.has(rest[..end].lower_ascii()) and rest.get(end) is '>' | '/' | ' '
}
