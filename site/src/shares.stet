// How a pile is shared among the candidates, and what raising one share does to the others.
import json { Json }
import ./apportion { apportion }

// Shares are counted in tenths of a percent, so that they add up exactly.
pub const whole = 1000

pub type Share = Int where 0 <= it <= whole

// The candidate whose share was last moved, and what the others had before it began to move.
type Origin { candidate: Size, rivals: List<Int> }
  where rivals.all(part => 0 <= part <= whole) and rivals.sum() <= whole

// `parts` has a share for each candidate, in the race's order. Rounding blurs the rivals'
// proportions and 100% erases them, so `origin` keeps them.
pub type Shares { pub readonly parts: List<Int>, origin: Origin? = none }
  where parts.size >= 2 and parts.sum() == whole and parts.all(part => 0 <= part <= whole)

pub Origin is Json
pub Shares is Json

pub fn Shares.of_votes(votes: [Int]) -> Shares {
  require votes.size >= 2 and votes.sum() > 0 and votes.all(count => count >= 0)
  claim result.parts.size == votes.size

  // Each share is less than a tenth of a point from its exact proportion.
  claim every i in 0..votes.size {
    -votes.sum() < whole * votes[i] - result.parts[i] * votes.sum() < votes.sum()
  }

  Shares { parts: apportion(whole, votes) }
}

// Gives one candidate `share`. The others divide the rest in the proportions that they had before
// that candidate began to move.
pub fn Shares.giving(self, candidate: Size, share: Share) -> Shares {
  require candidate < @parts.size
  claim result.parts.size == @parts.size and result.parts[candidate] == share
  claim if share == @parts[candidate] { result == self }

  // Raising a share never raises another, and lowering it never lowers another.
  claim every other in 0..@parts.size {
    if other != candidate and share >= @parts[candidate] { result.parts[other] <= @parts[other] }
  }

  claim every other in 0..@parts.size {
    if other != candidate and share <= @parts[candidate] { result.parts[other] >= @parts[other] }
  }

  if share == @parts[candidate] { return self }

  rivals = @rival_proportions(candidate)
  spec had = @parts[candidate]
  proof more_to_divide(whole - max(share, had), whole - min(share, had), rivals)
  var parts = divide(whole - share, rivals)
  parts.insert(candidate, share)
  Shares { parts, origin: Origin { candidate, rivals } }
}

// The weights by which the others divide what `candidate` leaves.
fn Shares.rival_proportions(self, candidate: Size) -> List<Int> {
  require candidate < @parts.size
  claim result.size == @parts.size - 1 and result.all(part => part >= 0) and result.sum() <= whole
  claim if divide(whole - @parts[candidate], result) returns now {
    now == @parts.without(candidate)
  }

  var rivals = copy @parts
  _ = rivals.remove(candidate)

  // In a file that's been edited by hand, the origin may no longer lead to these shares.
  if @origin is some(origin)
      and origin.candidate == candidate
      and origin.rivals.size == rivals.size
      and divide(whole - @parts[candidate], origin.rivals) == rivals {
    origin.rivals
  } else {
    rivals
  }
}

// Adds `swing` to one candidate's share, which stops at 0% and at 100%.
pub fn Shares.swung(self, candidate: Size, swing: Int) -> Shares {
  require candidate < @parts.size
  claim result.parts.size == @parts.size
  claim result.parts[candidate] == max(0, min(whole, @parts[candidate] + swing))
  claim result == @giving(candidate, result.parts[candidate])

  @giving(candidate, (@parts[candidate] + swing).clamp(0, whole))
}

// Each weight in turn takes its rounded part of what's left. The largest remainder method won't do
// here, since it can give someone more when there's less to divide (the Alabama paradox), and a
// rival's share would then tick up in the middle of a drag.
fn divide(amount: Share, weights: [Int]) -> List<Int> {
  require weights.size > 0 and weights.all(weight => weight >= 0) and weights.sum() <= whole
  claim result.size == weights.size and result.sum() == amount
  claim every part in result { 0 <= part <= amount }
  claim if amount <= weights.sum() {
    every i in 0..weights.size { result[i] <= weights[i] }
  }

  claim if amount >= weights.sum() {
    every i in 0..weights.size { result[i] >= weights[i] }
  }

  if weights.size == 1 { return [amount] }
  first = part_of(amount, weights[0], weights.sum(), weights.size)
  var parts = divide(amount - first, weights[1..])
  parts.insert(0, first)
  parts
}

// The part for one of `count` weights that add up to `total`. If all are zero, they count as equal.
fn part_of(amount: Share, weight: Share, total: Share, count: Size) -> Share {
  require weight <= total and count > 0
  claim result <= amount
  claim if amount <= total { 0 <= weight - result <= total - amount }
  claim if amount >= total { 0 <= result - weight <= amount - total }

  if total == 0 { amount / count } else { (amount * weight + total / 2) / total }
}

// A part grows with the amount, and no faster.
proof fn part_grows(less: Share, more: Share, weight: Share, total: Share, count: Size) {
  require less <= more and weight <= total and count > 0
  claim 0
    <= part_of(more, weight, total, count) - part_of(less, weight, total, count)
    <= more - less
}

// Nobody gets less when there's more to divide.
proof fn more_to_divide(less: Share, more: Share, weights: [Int]) {
  require less <= more
  require weights.size > 0 and weights.all(weight => weight >= 0) and weights.sum() <= whole
  claim every i in 0..weights.size { divide(less, weights)[i] <= divide(more, weights)[i] }

  if weights.size > 1 {
    (weight, total, count) = (weights[0], weights.sum(), weights.size)
    part_grows(less, more, weight, total, count)
    more_to_divide(
      less - part_of(less, weight, total, count),
      more - part_of(more, weight, total, count),
      weights[1..],
    )
  }
}

// A drag is worked out afresh from the shares that it began with. So the rule also has to hold
// between any two places that the slider passes.
pub proof fn rivals_fall_throughout_a_drag(
  start: Shares,
  candidate: Size,
  lower: Share,
  higher: Share,
) {
  require candidate < start.parts.size and lower <= higher
  claim every other in 0..start.parts.size {
    other == candidate
      or start.giving(candidate, higher).parts[other] <= start.giving(candidate, lower).parts[other]
  }

  more_to_divide(whole - higher, whole - lower, start.rival_proportions(candidate))
}

// Where a share has been on the way doesn't matter, even if it left the rivals nothing. So a figure
// for what's needed is true whichever control is then used to get there, and in however many steps.
pub proof fn a_detour_changes_nothing(start: Shares, candidate: Size, detour: Share, share: Share) {
  require candidate < start.parts.size
  claim start.giving(candidate, detour).giving(candidate, share).parts
    == start.giving(candidate, share).parts
}
