// What makes one answer better than another. The order of the aims is only given here: totals are
// compared in it, and each matcher's weights are packed in it.
//
// To add an aim, give it a row in Aim, a line in Total.add, and a field in puzzle.Cost, which
// preference.candidates sets. The compiler then asks whether assignment_matching and flow_matching
// weigh it. Their 32 bits are full, so leave it out there, and have matching.cheapest call the wide
// matcher for it, as it does for avoided letters. That one weighs every aim, so long as the digits
// fit in its 128 bits.
import ./puzzle { Choice }

// From the most important to the least. One label's gain under an earlier aim outweighs any number
// of gains under later ones. No two picks' shortfalls differ by more than `spread`.
pub table Aim      | spread: Int {
  any_letter       | 1
  released_letter  | 1
  familiar_letter  | 1
  unavoided_letter | 1
  one_keystroke    | 1
  low_rank         | 256  // A rank is a byte.
}

const aim_count = Aim.all.size

// Some picks' shortfall under each Aim. Totals compare from the first aim on, and less is better.
pub type Total { by_aim: [Int; aim_count] }
Total is Ordered

pub fn total(picks: [Choice?]) -> Total {
  var sum = Total { by_aim: [0; aim_count] }
  for pick in picks { sum.add(pick, 1) }
  sum
}

pub fn Total.change_pick(edit self, was: Choice?, now: Choice?) {
  @add(was, -1)
  @add(now, 1)
}

// Adds how far this pick falls short of each aim, `count` times.
fn Total.add(edit self, pick: Choice?, count: Int) {
  cost = pick?.cost else {
    @by_aim[Int(Aim.any_letter)] += count
    return
  }

  if cost.is_released { @by_aim[Int(Aim.released_letter)] -= count }  // Keeping one is a gain.
  if cost.is_unfamiliar { @by_aim[Int(Aim.familiar_letter)] += count }
  if cost.is_avoided { @by_aim[Int(Aim.unavoided_letter)] += count }
  if cost.needs_extra_key { @by_aim[Int(Aim.one_keystroke)] += count }
  @by_aim[Int(Aim.low_rank)] += count * cost.rank
}

// A matcher needs one number for each pick. This packs the shortfalls of the aims that it weighs,
// like digits. Each has room for the sum of `max_picks` picks, so for up to that many, sums of
// weights are in the order of those aims.
pub fn weight(pick: Choice?, max_picks: Size, is_weighed: fn(Aim) -> Bool) -> i128 {
  shortfalls = total([pick]).by_aim
  var packed: i128 = 0
  for aim in Aim.all {
    if is_weighed(aim) {
      packed = packed * (aim.spread * (max_picks + 1)) + shortfalls[Int(aim)]
    }
  }

  packed
}

// The most picks for which familiar_letter, one_keystroke and low_rank can be packed in 32 bits.
pub const narrow_max_picks = 255
