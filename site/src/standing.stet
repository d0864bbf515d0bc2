// Who leads the count, and whether anyone can still reach them. No scenario has a say in this.
import ./race { Candidate, Race }

// The leader of the count, and one candidate who is `lead` votes behind. They may be level.
pub data Contest { leader: Candidate, chaser: Candidate, lead: Int }

pub spec fn total_for(race: Race, candidate: Candidate) -> Int {
  race.piles.sum(pile => pile.counted[candidate])
}

// Returns whoever has the most counted votes apart from `passed_over`, or the first of those who
// tie.
fn strongest(race: Race, passed_over: Candidate? = none) -> Candidate {
  claim result < race.candidates.size and passed_over != result
  claim every other in 0..race.candidates.size {
    passed_over == other or race.counted_for(other) <= race.counted_for(result)
  }

  // This says the same in sums that can't overflow, for a proof that compares two races.
  claim every other in 0..race.candidates.size {
    passed_over == other or total_for(race, other) <= total_for(race, result)
  }

  var best: Candidate = if passed_over == 0 { 1 } else { 0 }
  for candidate in 0..race.candidates.size {
    if passed_over != candidate and race.counted_for(candidate) > race.counted_for(best) {
      best = candidate
    }
  }

  best
}

// The contest between the leader and `wanted`, or else the runner-up if `wanted` isn't trailing.
pub fn contest(race: Race, wanted: Candidate? = none) -> Contest {
  claim result.leader < race.candidates.size and result.chaser < race.candidates.size
  claim result.leader != result.chaser and result.lead >= 0
  claim result.lead == race.counted_for(result.leader) - race.counted_for(result.chaser)
  claim every other in 0..race.candidates.size {
    race.counted_for(other) <= race.counted_for(result.leader)
  }

  claim every other in 0..race.candidates.size {
    if wanted is none and other != result.leader {
      race.counted_for(other) <= race.counted_for(result.chaser)
    }
  }

  claim if wanted is some(followed)
      and followed != result.leader
      and followed < race.candidates.size {
    result.chaser == followed
  }

  leader = strongest(race)
  chaser = match wanted {
    some(candidate) if candidate != leader and candidate < race.candidates.size => candidate
    else => strongest(race, passed_over: leader)
  }

  Contest { leader, chaser, lead: race.counted_for(leader) - race.counted_for(chaser) }
}

// A lead that only equals the highest estimate can still be tied, so it isn't unreachable.
pub fn is_unreachable(race: Race, contest: Contest) -> Bool {
  claim result == (contest.lead > race.piles.sum(pile => pile.remaining.high))

  contest.lead > race.most_remaining()
}

// The harm to rule out is a call that has to be taken back. If the lead over the runner-up is
// unreachable, no rival draws level, even by winning every ballot that the estimates allow.
pub proof fn an_unreachable_lead_holds(race: Race, rival: Candidate, gained: Int) {
  require rival < race.candidates.size
  require gained <= race.piles.sum(pile => pile.remaining.high)

  spec closest = contest(race)
  claim if is_unreachable(race, closest) and rival != closest.leader {
    race.counted_for(rival) + gained < race.counted_for(closest.leader)
  }
}
