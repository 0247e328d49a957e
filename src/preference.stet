// Says which letters a label could have, and how good each is.
import unicode
import ./letters { Spot }
import ./project { Label }
import ./puzzle { Cost }

pub type Preferences {
  extra_keys: Set<Char>,            // these take one keystroke, as a to z and the digits do
  pub readonly avoided: Set<Char>,  // a new marker only goes on these as a last resort
}

pub fn Preferences.new(keys: Str, avoid: Str = "") -> Preferences {
  avoided =
    letters_in(avoid).filter(letter => unicode.is_letter(letter) or unicode.is_digit(letter))
  Preferences { extra_keys: Set.of(letters_in(keys)), avoided: Set.of(avoided) }
}

pub fn Preferences.avoiding_nothing(self) -> Preferences { Preferences { ..self, avoided: Set() } }

fn letters_in(list: Str) -> List<Char> { unicode.graphemes(list).map(letters.letter_of) }

fn Preferences.has_key(self, letter: Char) -> Bool {
  letter is 'a'..='z' | '0'..='9' or @extra_keys.has(letter)
}

// The solver adds up the ranks of all the labels, and the lowest sum is best.
const inside_word_rank = 32
const minor_word_rank = 16
const last_rank = 15  // Of two spots of a kind, the earlier is better, up to this many.

pub data Candidate { spot: Spot, cost: Cost }

// The best spot for each letter. The one that's marked now costs nothing, and the released letter
// isn't marked down for its accent, its place or being avoided.
pub fn candidates(label: Label, preferences: Preferences) -> List<Candidate> {
  // No letter is left out, however poor it is.
  claim every spot in letters.spots(label.wording) {
    spot.place == :keep_only or any each in result { each.spot.letter == spot.letter }
  }

  var best = Map<Char, Candidate>(), starts = 0, insides = 0
  if label.marked is some(spot) { best.put(spot.letter, Candidate { spot, cost: Cost {} }) }
  spots = letters.spots(label.wording)
  for at, spot in spots {
    invariant every letter, each in best { each.spot.letter == letter }
    invariant every done in spots[..at] { done.place == :keep_only or best.has(done.letter) }

    var rank = 0
    match spot.place {
      :keep_only => continue
      :word_start => {
        if starts_minor_word(label.wording, spots[at..]) { rank += minor_word_rank }
        rank += min(starts, last_rank)
        starts += 1
      }
      :inside_word => {
        rank += inside_word_rank + min(insides, last_rank)
        insides += 1
      }
    }

    if best.get(spot.letter) is some(known) and known.cost.rank <= rank { continue }
    is_avoided = preferences.avoided.has(spot.letter)
    needs_extra_key = not preferences.has_key(spot.letter)
    cost = Cost { is_unfamiliar: true, is_avoided, needs_extra_key, rank: u8(rank) }
    best.put(spot.letter, Candidate { spot, cost })
  }

  if label.wanted() is some(letter) {
    best[letter].cost = Cost { is_released: true, is_unfamiliar: label.letter() != letter }
  }

  best.values()
}

// A lowercase word of one or two letters, such as the "de" of "Options de tracé", is hard to
// remember.
fn starts_minor_word(wording: Str, spots: [Spot]) -> Bool {
  is_long = spots.size >= 3 and spots[1..3].all(spot => spot.place == :inside_word)
  not is_long and wording[spots[0].at..].chars.first() is some(first) and unicode.is_lower(first)
}
