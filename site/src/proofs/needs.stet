part of needs

// What's sure at one swing is really gained at that swing, and at every higher one.
proof fn a_sure_gain_is_kept(pile: Projection, contest: Contest, lower: Int, higher: Int) {
  require contest.leader != contest.chaser
    and contest.leader < pile.votes.size
    and contest.chaser < pile.votes.size
  require -whole <= lower <= higher <= whole
  claim if sure_gain_after(pile, contest, lower) returns sure
      and gain_after(pile, contest, higher) returns gain {
    sure <= gain
  }

  if pile.shares.swung(contest.chaser, lower) returns less
      and pile.shares.swung(contest.chaser, higher) returns more
      and Projection(pile.ballots, more) returns projected {
    shares.rivals_fall_throughout_a_drag(
      pile.shares,
      contest.chaser,
      less.parts[contest.chaser],
      more.parts[contest.chaser],
    )
    prove pile.ballots * less.parts[contest.chaser] <= pile.ballots * more.parts[contest.chaser]
    prove pile.ballots * less.parts[contest.leader] >= pile.ballots * more.parts[contest.leader]

    // The chaser's exact votes haven't fallen, and rounding takes less than one of them.
    prove pile.ballots * less.parts[contest.chaser] / whole <= projected.votes[contest.chaser]

    // The leader's haven't risen, and rounding adds less than one.
    prove (pile.ballots * less.parts[contest.leader]).ceil_div(whole)
      >= projected.votes[contest.leader]
  }
}

proof fn sure_gains_are_kept(piles: [Projection], contest: Contest, lower: Int, higher: Int) {
  require is_among(contest, piles) and -whole <= lower <= higher <= whole
  claim if total_sure_gain_after(piles, contest, lower) returns sure
      and total_gain_after(piles, contest, higher) returns gain {
    sure <= gain
  }

  prove every pile in piles {
    if sure_gain_after(pile, contest, lower) returns sure
        and gain_after(pile, contest, higher) returns gain {
      sure <= gain
    }
  } by {
    a_sure_gain_is_kept(pile, contest, lower, higher)
  }
}

// At 100% there's nothing to round.
proof fn a_sweep_of_a_pile(pile: Projection, contest: Contest) {
  require contest.leader != contest.chaser
    and contest.leader < pile.votes.size
    and contest.chaser < pile.votes.size
  claim if sure_gain_after(pile, contest, whole) returns sure { sure == pile.ballots }
  claim if gain_after(pile, contest, whole) returns gain { gain == pile.ballots }

  if pile.shares.swung(contest.chaser, whole) returns swept {
    prove swept.parts[contest.chaser] == whole
  }
}

proof fn a_sweep_gains_every_ballot(piles: [Projection], contest: Contest) {
  require is_among(contest, piles)
  claim if total_sure_gain_after(piles, contest, whole) returns sure {
    sure == piles.sum(pile => pile.ballots)
  }

  claim if total_gain_after(piles, contest, whole) returns gain {
    gain == piles.sum(pile => pile.ballots)
  }

  prove every pile in piles {
    if sure_gain_after(pile, contest, whole) returns sure { sure == pile.ballots }
  }

  prove every pile in piles {
    if gain_after(pile, contest, whole) returns gain { gain == pile.ballots }
  } by {
    a_sweep_of_a_pile(pile, contest)
  }
}

proof fn two_candidates_votes(piles: [Projection], contest: Contest) {
  require is_among(contest, piles)
  claim piles.sum(pile => pile.votes[contest.chaser] - pile.votes[contest.leader])
    <= piles.sum(pile => pile.votes[contest.chaser] + pile.votes[contest.leader])
    <= piles.sum(pile => pile.ballots)
}
