// The letters of a wording's spots: a capital starts a word, and a `keep_only` spot is in brackets.
fn sketch(wording: Str) -> Text {
  spots(wording)
    .map(spot => match spot.place {
      :word_start => "{unicode.upper_char(spot.letter)}"
      :inside_word => "{spot.letter}"
      :keep_only => "[{spot.letter}]"
    })
    .join("")
}

test "a word starts after anything that isn't a letter or a digit" {
  expect sketch("Mise en PAGE") == "MiseEnPage"
  expect sketch("Zoom sur l’objet…") == "ZoomSurL[’]Objet[…]"
  expect sketch("Vue\u{a0}3D & co") == "Vue3dCo"
  expect sketch("") == ""
}

test "a spot's offset counts bytes, and an accent stays with its letter" {
  expect spots("Été").map(spot => spot.at) == [0, 2, 3]
  expect spots("E\u{301}te\u{301}").map(spot => (spot.at, spot.letter))
    == [(0, 'é'), (3, 't'), (4, 'é')]
}

test "case is ignored, but accents aren't" {
  expect letter_of("É") == letter_of("é") and letter_of("é") != letter_of("e")
  expect letter_of("Σ") == letter_of("ς") and letter_of("Ж") == letter_of("ж")
  expect letter_of("ẞ") == letter_of("ß")
  expect letter_of(each("I", "ı", "İ")) == 'i'
}

expect letter_of("ΐ") == letter_of("Ϊ\u{301}") and letter_of("ǰ") == letter_of("J\u{30c}")

test "every character that has a case is one shortcut, in either case and either encoding" {
  set_time_limit(120s)
  for number in 0..0x1f000 {
    char = Char.of(u32(number)) else continue
    if not unicode.is_lower(char) and not unicode.is_upper(char) { continue }
    for text in ["{char}", unicode.nfd("{char}")] {
      for other in [text, unicode.lower(text), unicode.upper(text)] {
        // A capital such as SS, for ß, is two characters, and each is its own shortcut.
        if unicode.grapheme_count(other) == 1 { expect letter_of(other) == letter_of("{char}") }
      }
    }
  }
}

test "placeholders, escapes, tags and hints have no spots" {
  expect sketch("Ouvrir {each("%s", "%1$s", "%.2f", "%(name)s", "%L1", "%PRODUCTNAME")}")
    == "Ouvrir"
  expect sketch("a %-5d %+d %#x %*d %my_name b") == "AB"
  expect sketch(`a {name} b {n, plural, one {x} other {y}} c {open`) == "ABC"
  expect sketch("50 % de 10%%ab") == "50De10Ab"
  expect sketch(`Un\ndeux Pr\u00e9f \\t`) == "UnDeuxPrfT"
  expect sketch(`<b>Gras</B><br/><font color="red">x`) == "GrasX"
  expect sketch("<Aucun>") == "[<]Aucun[>]"
  expect sketch(each("Ouvrir\tCtrl+O", `Ouvrir\tCtrl+O`)) == "Ouvrir"
}

test "no common tag has a spot" {
  for tag in "a b br em font html i p span strong sub sup u".words() {
    expect sketch("<{tag}>x</{tag}>") == "X"
  }
}

expect sketch("開く(O)") == "[開][く][(]O[)]"

// The blocks of Hangul, kana, Bopomofo and ideographs, with their half-width forms.
fn is_east_asian(number: Int) -> Bool {
  number is 0x1100..=0x11ff | 0x2e80..=0x9fff | 0xa960..=0xa97f | 0xac00..=0xd7ff | 0xf900..=0xfaff
    | 0xff61..=0xffdc | 0x1aff0..=0x1b16f | 0x20000..=0x3ffff
}

test "no Chinese, Japanese, Korean or invisible character can be given a marker" {
  set_time_limit(120s)
  var offered = ""
  for number in 0..0x110000 {
    char = Char.of(u32(number)) else continue
    if not is_east_asian(number) and not unicode.is_default_ignorable(char) { continue }
    if spots("{char}").any(spot => spot.place != :keep_only) { offered.push_char(char) }
  }

  expect offered == ""
}

test "spots are in order, and at the start of a character" (wording: Text) {
  offsets = spots(wording).map(spot => spot.at)
  expect offsets.is_sorted() and Set.of(offsets).size == offsets.size
  expect offsets.all(at => wording.slice(at, wording.size) is not none and wording[at] != '&')
}
