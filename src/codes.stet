// Recognizes codes, which aren't shown as they're written: placeholders, escapes and HTML. A marker
// in one of those would break it, and so change the wording.
import unicode
import ./html

pub const openers = ascii_set(`%${\<`)

// The size of the code that the text starts with, if any. A style, a script or a title is one code,
// with all that's between its tags.
pub fn size_at_start(text: Str) -> Size? {
  match text[0] {
    '%' if text.starts_with("%%") => 2
    '%' => placeholder_size(text)
    '$' => variable_size(text)
    '{' => braces_size(text)
    '\\' => escape_size(text)
    '<' => html.hidden_size(text)
    else => none
  }
}

fn is_name_part(char: Char) -> Bool {
  char.is_digit() or char == '_' or unicode.script(char) is :latin | :inherited
}

fn name_at_start(text: Str) -> Str { unicode.split_prefix_where(text, is_name_part).0 }

const name_end = ascii_set(" \t%$\{\\<>()")

// The size of a name with a sign on each side of it, as in (nom) or %file.name%.
fn enclosed_size(text: Str, open: u8, close: u8) -> Size? {
  if text.get(0) != open { return none }
  end = 1 + try text[1..].find_in(name_end)
  if end > 1 and text[end] == close { end + 1 } else { none }
}

// One letter in parentheses is how Japanese and Chinese labels show their shortcut, as in 100%(Z).
const shown_shortcut_size = 3

// Covers $nom, $1 and $(ARG1).
fn variable_size(text: Str) -> Size? {
  if enclosed_size(text[1..], '(', ')') is some(size) and size > shown_shortcut_size {
    return 1 + size
  }

  name = name_at_start(text[1..])
  if name.is_empty() { none } else { 1 + name.size }
}

const format_option = ascii_set("0123456789$.-+#*'!:")

// After its %, a placeholder may have an argument's name in brackets, some options and one word.
// Nothing tells %dmm from %nom, so the whole word belongs to it.
fn placeholder_size(text: Str) -> Size {
  if enclosed_size(text, '%', '%') is some(size) and name_at_start(text[size..]).is_empty() {
    return size - 1  // The second % may still start another.
  }

  rest = text[1..]
  if rest.starts_with("<") and html.starts_with_tag(rest) { return 1 }
  argument_size = enclosed_size(rest, '(', ')') else enclosed_size(rest, '<', '>') else 0
  end = rest.skip(argument_size, format_option)
  word = name_at_start(rest[end..])
  if word.is_empty() and argument_size == shown_shortcut_size { return 1 }
  if word.is_empty() and rest[..end].ends_with("$") { return end }  // as in %1$(ARG2)
  1 + end + if is_wording(rest[argument_size..end], word) { 0 } else { word.size }
}

// Tells the words of %1-bestand and 100%-Ansicht from the ends of %-s and %1.Lf.
fn is_wording(options: Str, word: Str) -> Bool {
  if options.strip_suffix("-")?.to_u64() is some(number) and number > 0 { return true }
  options.bytes.last() is '-' | '.' | ':' | '!' | '\''
    and word.char_list() is [first, second, third, ..]
    and unicode.is_upper(first)
    and unicode.is_letter(second)
    and unicode.is_letter(third)
}

// A brace that's never closed only covers the name after it.
fn braces_size(text: Str) -> Size {
  var depth = 0
  for at, byte in text.bytes {
    if byte == '{' { depth += 1 }
    if byte == '}' { depth -= 1 }
    if depth == 0 { return at + 1 }
  }

  1 + name_at_start(text[1..]).size
}

const hex_digit = ascii_set("0123456789abcdefABCDEF")
const octal_digit = ascii_set("01234567")

// The text starts with an escape that gives a character by its number, such as \u00e9.
pub fn is_numbered_escape(text: Str) -> Bool {
  text.starts_with(`\`) and text.get(1) is 'u' | 'U' | 'x' | '0'..='7'
}

fn escape_size(text: Str) -> Size {
  kind = text.get(1) else return 1

  // The backslash of C:\%s is a character of its own, and mustn't hide what follows it.
  if kind == '\t' or kind != '\\' and openers.has(kind) { return 1 }
  match kind {
    'u' if text.get(2) == '{' => 2 + braces_size(text[2..])
    'u' => text.first_bytes(6).skip(2, hex_digit)
    'U' => text.first_bytes(10).skip(2, hex_digit)
    'x' => text.skip(2, hex_digit)
    '0'..='7' => text.first_bytes(4).skip(1, octal_digit)
    else => 1 + first_character(text[1..]).size
  }
}

// The first character with its accents. A few signs join whatever follows them, and those are cut
// off from a code.
pub fn first_character(text: Str) -> Str {
  character = unicode.first_graphemes(text, 1)
  if character.find_in(openers) is some(at) and at > 0 { character[..at] } else { character }
}
