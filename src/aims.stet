// What makes one answer better than another. The order of the aims is only given here: totals are
// compared in it, and each matcher's weights are packed in it.
//
// To add an aim, give it a row in Aim and a field in puzzle.Cost, and set that field in
// preference.candidates. The compiler then asks for its shortfall, and whether assignment_matching
// and flow_matching weigh it. Their 32 bits are full, so leave it out there, and have
// matching.cheapest call the wide matcher for it, as it does for avoided letters. That one weighs
// every aim, so long as the digits fit in its 128 bits.
import ./puzzle { Choice }

// From the most important to the least. One label's gain under an earlier aim outweighs any number
// of gains under later ones. No two picks' shortfalls differ by more than `spread`.
pub table Aim      | spread: Int {
  any_letter       | 1
  released_letter  | 1
  familiar_letter  | 1
  unavoided_letter | 1
  one_keystroke    | 1
  low_rank         | 256  // A rank is a byte.
}

// How far a label's pick falls short of this aim.
fn Aim.shortfall(self, pick: Choice?) -> Int {
  cost = pick?.cost else return if self == :any_letter { 1 } else { 0 }
  match self {
    :any_letter => 0
    :released_letter => if cost.is_released { -1 } else { 0 }  // Keeping one is a gain.
    :familiar_letter => if cost.is_unfamiliar { 1 } else { 0 }
    :unavoided_letter => if cost.is_avoided { 1 } else { 0 }
    :one_keystroke => if cost.needs_extra_key { 1 } else { 0 }
    :low_rank => cost.rank
  }
}

const aim_count = Aim.all.size

// Some picks' shortfall under each Aim. Totals compare from the first aim on, and less is better.
pub type Total { by_aim: [Int; aim_count] }
Total is Ordered

pub fn total(picks: [Choice?]) -> Total {
  var by_aim = [0; aim_count]
  for pick in picks {
    // A search spends much of its time here, and it's faster to test this once than for each aim.
    choice = pick else {
      by_aim[Int(Aim.any_letter)] += 1
      continue
    }

    for aim in Aim.all { by_aim[Int(aim)] += aim.shortfall(choice) }
  }

  Total { by_aim }
}

// A matcher needs one number for each pick. This packs the shortfalls of the aims that it weighs,
// like digits. Each has room for the sum of `max_picks` picks, so for up to that many, sums of
// weights are in the order of those aims.
pub fn weight(pick: Choice?, max_picks: Size, is_weighed: fn(Aim) -> Bool) -> i128 {
  var packed: i128 = 0
  for aim in Aim.all {
    if is_weighed(aim) {
      packed = packed * (aim.spread * (max_picks + 1)) + aim.shortfall(pick)
    }
  }

  packed
}

// The most picks for which familiar_letter, one_keystroke and low_rank can be packed in 32 bits.
pub const narrow_max_picks = 255
