// The rule for giving up on an adjustment that hasn't converged.

// A gross blunder can slow the iteration from a handful of rounds to hundreds.
const max_rounds = 500

// With more new points than this, rounds are too slow to wait for all of those.
const max_points_for_all_rounds = 1000

// So such a network is also given up at this many short corrections. A distance in millimetres
// makes nearly every correction short. One in feet, or an angle that's 180° out, can have enough of
// them too, though a square grid usually converges in spite of either.
const max_short_corrections = 20

// A correction is short if it had to be cut to this fraction or less.
const short_fraction = 0.125

// What an adjustment has taken so far.
pub type Effort { new_points: Size, pub readonly rounds: Int = 0, short_corrections: Int = 0 }

pub fn Effort.new(new_points: Size) -> Effort { Effort { new_points } }

// `fraction` is how much of the round's correction was taken.
pub fn Effort.count_round(edit self, fraction: F64) {
  @rounds += 1
  if fraction <= short_fraction { @short_corrections += 1 }
}

pub fn Effort.should_give_up(self) -> Bool {
  @rounds >= max_rounds
    or (@new_points > max_points_for_all_rounds and @short_corrections >= max_short_corrections)
}
