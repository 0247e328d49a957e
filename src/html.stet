// Recognizes the HTML in a label: its comments, tags and entities, and the elements that aren't
// shown. Labels such as <Aucun> aren't HTML, so telling a tag from wording is a guess.

// If the text starts with HTML, returns the size of what isn't shown. That's a comment, a tag, or a
// whole style, script or title, from its start tag to its end tag.
pub fn hidden_size(text: Str) -> Size? {
  if text.starts_with("<!--") { return text.find_bytes("-->").map(at => at + "-->".size) }
  if not starts_with_tag(text) { return none }
  hidden_element_size(text) else tag_size(text)
}

table Kind    | sign: Str {
  start_tag   | "<"
  end_tag     | "</"
  declaration | "<!"
}

// The beginning of what may be a tag. `rest` is all of the label that follows the name.
data Opening { kind: Kind, name: Str, rest: Str }

const name_part = ascii_set_where(c => c.is_letter() or c.is_digit() or c is '-' | ':')

// The text starts with a <. It's inlined because each search for an end tag reads many of these.
inline fn read_opening(text: Str) -> Opening {
  kind: Kind = match text.get(1) {
    '/' => :end_tag
    '!' => :declaration
    else => :start_tag
  }

  name_end = text.skip(kind.sign.size, name_part)
  Opening { kind, name: text[kind.sign.size..name_end], rest: text[name_end..] }
}

// Says whether the < that the text starts with opens a tag.
pub fn starts_with_tag(text: Str) -> Bool {
  opening = read_opening(text)
  if opening.name.get(0) is not 'a'..='z' | 'A'..='Z' { return false }
  match opening.kind {
    :declaration => opening.has_whole_name() and opening.is_named("doctype")
    :end_tag => opening.has_whole_name()
    // Only an end tag tells <color=red> from <x=0>.
    :start_tag if opening.rest.starts_with("=") => opening.has_end_tag()
    :start_tag => opening.has_whole_name() and opening.is_unlike_wording()
  }
}

// These are taken for tags even if nothing closes them.
const common_tags: List<Text> = [
  "a", "b", "big", "body", "br", "div", "em", "font", "hr", "html", "i", "li", "nobr", "p", "qt",
  "span", "strong", "sub", "sup", "td", "th", "tr", "tt", "u", "wbr",
]

fn Opening.is_unlike_wording(self) -> Bool {
  inside = with_plain_spaces(@rest.cut('>').0)
  common_tags.any(name => @is_named(name))
    or inside.ends_with("/")
    or has_attribute(inside)
    or @has_end_tag()
}

fn Opening.is_named(self, name: Str) -> Bool { @name.equals_no_case_ascii(name) }

// The name ends as a tag's does. That of <Arête> doesn't, since it's cut short at the accent.
fn Opening.has_whole_name(self) -> Bool {
  with_plain_spaces(@rest.first_bytes(`\n`.size)).get(0) is '>' | '/' | ' '
}

fn Opening.has_end_tag(self) -> Bool { find_end_tag(@rest, @name) is not none }

// Where the first end tag with this name starts.
fn find_end_tag(text: Str, name: Str) -> Size? {
  var rest = text
  loop {
    rest = rest[try rest.find_bytes("</")..]
    opening = read_opening(rest)
    if opening.is_named(name) and opening.has_whole_name() {
      return if opening.rest.has('>') { text.size - rest.size } else { none }
    }

    rest = opening.rest
  }
}

// In a tag, a tab, \t, \n or \r counts as a space. \\n doesn't, since its backslash is escaped.
fn with_plain_spaces(text: Str) -> List<u8> {
  var plain = copy text.bytes, is_escaped = false
  for at, byte in text.bytes {
    if byte == '\t' { plain[at] = ' ' }
    if is_escaped and byte is 't' | 'n' | 'r' { plain[at - 1..at + 1].fill(' ') }
    is_escaped = byte == '\\' and not is_escaped
  }

  plain
}

const space_or_equals = ascii_set_where(c => c.is_space() or c == '=')

// An = comes after a word. The one in <Echelle = 1> only comes after the name.
fn has_attribute(after_name: [u8]) -> Bool {
  first_word = after_name.skip(0, space_or_equals)
  after_name[first_word..].has('=')
}

const before_quote = ascii_set(` \`)

fn ends_with_equals(text: Str) -> Bool {
  with_plain_spaces(text).trim_chars(before_quote).ends_with("=")
}

// A > in an attribute's quotes doesn't end the tag.
fn tag_size(text: Str) -> Size? {
  var quote: u8? = none, last_quote_at: Size = 0
  for at, byte in text.bytes {
    if quote is some(open) {
      if byte == open { quote = none }
    } else if byte == '>' {
      return at + 1
    } else if byte is '"' | '\'' {
      if ends_with_equals(text[last_quote_at..at]) { quote = byte }
      last_quote_at = at
    }
  }

  text.find('>').map(at => at + 1)  // If there is one, a quote was left open.
}

// What's between one of these and its end tag isn't shown.
const hiding_tags: List<Text> = ["script", "style", "title"]

// The size of a style, a script or a title, with both of its tags.
fn hidden_element_size(text: Str) -> Size? {
  opening = read_opening(text)
  if opening.kind != :start_tag or not hiding_tags.any(name => opening.is_named(name)) {
    return none
  }

  content_at = try tag_size(text)
  end_tag_at = content_at + try find_end_tag(text[content_at..], opening.name)
  end_tag_at + try tag_size(text[end_tag_at..])
}

const entity_part = ascii_set_where(c => c.is_letter() or c.is_digit() or c == '#')
const longest_entity_name = 31

// An & before this text would make an HTML entity, such as &nbsp; or &#160;.
pub fn is_entity_name(text: Str) -> Bool {
  end = text.first_bytes(longest_entity_name).skip(0, entity_part)
  end > 1 and text.get(end) == ';'
}
