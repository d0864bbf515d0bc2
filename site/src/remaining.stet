// What a change in a pile's count does to its estimate. `left_after` is the one rule, and the three
// ways to change a count are meant to differ in just this:
//
//            A net rise       A net fall           Estimates that are entered with it
//   A batch  lowers both      can't happen         There are none.
//   A table  lowers both      raises the highest   They stand, even if they're the old ones.
//   An edit  changes neither  raises the highest   The lowest stands, and the highest if changed.
//
// A rise under Edit mends a figure, and isn't ballots coming in. And that form always holds both
// estimates, so only a different number shows that the highest was meant.
import ./race { Estimate, Pile, Votes, max_votes }

pub fn net_rise(pile: Pile, totals: [Int]) -> Int { totals.sum() - pile.counted.sum() }

// What's left of a pile's estimate after a net `rise`, unless that's no estimate at all. Votes that
// are taken back may be counted again, but needn't be, so a fall raises only the highest.
pub fn left_after(remaining: Estimate, rise: Int) -> Estimate? {
  claim (result is none) == (rise > remaining.high or remaining.high - rise > max_votes)
  claim if result is some(left) {
    left.high == remaining.high - rise
      and left.low == if rise > 0 { max(0, remaining.low - rise) } else { remaining.low }
  }

  high = remaining.high - rise
  if not (0 <= high <= max_votes) { return none }
  Estimate { low: max(0, remaining.low - max(0, rise)), high }
}

// A batch is all rise, so this is none just when it's above the highest estimate.
pub fn left_after_batch(pile: Pile, batch: [Int]) -> Estimate? {
  left_after(pile.remaining, batch.sum())
}

pub fn left_after_row(pile: Pile, totals: [Int], given: Estimate?) -> Estimate? {
  given else left_after(pile.remaining, net_rise(pile, totals))
}

// The highest estimate that the pile `seen` has once it's edited, unless that's too large.
pub fn highest_after_edit(seen: Pile, counted: [Int], entered: Votes) -> Votes? {
  spec size = seen.counted.sum() + seen.remaining.high
  claim if entered != seen.remaining.high or counted.sum() >= seen.counted.sum() {
    result == entered
  } else if result is some(highest) {
    counted.sum() + highest == size
  } else {
    size - counted.sum() > max_votes
  }

  rise = net_rise(seen, counted)
  if rise >= 0 or entered != seen.remaining.high { return entered }
  left_after(seen.remaining, rise)?.high
}
