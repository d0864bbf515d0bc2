part of call

// A batch takes no more off a lead than it takes off the highest estimate. The claims about a table
// and about a batch that's entered by hand both rest on this.
pub proof fn a_call_outlasts_batches(before: Race, after: Race) {
  require before.candidates == after.candidates and before.piles.size == after.piles.size
  require every i, pile in before.piles { is_as_a_batch_leaves_it(pile, after.piles[i]) }
  require is_unreachable(before, contest(before))
  claim is_unreachable(after, contest(after)) and contest(after).leader == contest(before).leader

  (was, now) = (contest(before), contest(after))
  gains_fit_the_estimate(before, after, was.leader)
  gains_fit_the_estimate(before, after, now.leader)
  gains_fit_the_estimate(before, after, now.chaser)
  prove total_for(after, was.leader) <= total_for(after, now.leader)
  prove now.leader == was.leader or total_for(before, now.leader) <= total_for(before, was.chaser)
  prove was.lead == total_for(before, was.leader) - total_for(before, was.chaser)
  prove now.lead == total_for(after, now.leader) - total_for(after, now.chaser)
  prove after.piles.sum(pile => pile.remaining.high) >= 0
  prove now.leader == was.leader
  prove total_for(before, now.chaser) <= total_for(before, was.chaser)
}

// A candidate loses no votes, and gains no more than come off the highest estimate.
proof fn gains_fit_the_estimate(before: Race, after: Race, candidate: Size) {
  require before.candidates == after.candidates and before.piles.size == after.piles.size
  require every i, pile in before.piles { is_as_a_batch_leaves_it(pile, after.piles[i]) }
  require candidate < before.candidates.size
  claim 0
    <= total_for(after, candidate) - total_for(before, candidate)
    <= before.piles.sum(pile => pile.remaining.high) - after.piles.sum(pile => pile.remaining.high)

  gains_fit_the_first_piles(before, after, candidate, before.piles.size)
}

proof fn gains_fit_the_first_piles(before: Race, after: Race, candidate: Size, count: Size) {
  require before.candidates == after.candidates and before.piles.size == after.piles.size
  require every i, pile in before.piles { is_as_a_batch_leaves_it(pile, after.piles[i]) }
  require candidate < before.candidates.size and count <= before.piles.size

  spec (was, now) = (before.piles[..count], after.piles[..count])
  claim 0
    <= now.sum(pile => pile.counted[candidate]) - was.sum(pile => pile.counted[candidate])
    <= was.sum(pile => pile.remaining.high) - now.sum(pile => pile.remaining.high)

  if count > 0 {
    gains_fit_the_first_piles(before, after, candidate, count - 1)
  }
}
