// Finds the characters of a label's wording that can carry a marker.
import unicode
import ./codes
import ./html

// A character that's always on the screen. `at` is its offset, and `letter` is its shortcut.
pub data Spot { at: Size, letter: Char, place: Place }

// A `keep_only` spot can keep a marker, but is never given one. That covers symbols, such as the ?
// of a French help menu, and Chinese, Japanese and Korean letters, which no key types.
pub type Place = word_start | inside_word | keep_only

// The shortcut for a character, which is the same in every case, and whether an accent is part of
// the character or follows it. Going through the capital makes ς the same as σ, and ı as i. Some
// accents, such as those of ΐ, only join a small letter, so it starts from that.
pub fn letter_of(character: Str) -> Char {
  first = unicode.nfc(unicode.lower(character)).chars.first() else panic("a character isn't empty")
  unicode.lower_char(unicode.upper_char(first))
}

pub fn spots(wording: Str) -> List<Spot> {
  var found = List<Spot>(), at: Size = 0, is_in_word = false
  while at < wording.size {
    rest = wording[at..]
    if rest.starts_with("\t") or rest.starts_with(`\t`) { break }  // A hint such as Ctrl+O follows.

    if codes.size_at_start(rest) is some(size) {
      is_in_word = codes.is_numbered_escape(rest)  // That's nearly always an accented letter.
      at += size
      continue
    }

    character = codes.first_character(rest)
    letter = letter_of(character)
    is_word_part = unicode.is_letter(letter) or unicode.is_digit(letter)
    is_visible = is_word_part or unicode.is_punctuation_or_symbol(letter)
    if is_visible and letter != '&' and not html.is_entity_name(rest) {
      is_typed = is_word_part and not needs_input_method(letter)
      place: Place = if not is_typed {
        :keep_only
      } else if is_in_word {
        :inside_word
      } else {
        :word_start
      }

      found.push(Spot { at, letter, place })
    }

    is_in_word = is_word_part
    at += character.size
  }

  found
}

// No key types a Chinese, Japanese or Korean character. They're the letters that aren't one column
// wide, and their half-width forms.
fn needs_input_method(letter: Char) -> Bool {
  unicode.char_width(letter) != 1 or letter is '\u{ff61}'..='\u{ffdc}'
}
