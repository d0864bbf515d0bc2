// A drop is the batches that were counted in one step, and how they ran for the runner-up.
import json { Json }
import ./figures { percent, share_of, vote_count }
import ./needs { break_even_swing }
import ./projection { project }
import ./race { Candidate, Pile, Race, max_candidates, max_votes }
import ./scenario { Scenario }
import ./shares { Share }
import ./standing { Contest, contest }

// A browser can't store a million piles. This only keeps the sums of a damaged file from
// overflowing.
const max_drop_votes = 1_000_000 * max_votes

// A drop is history, so it has its own copy of the names. `chaser` was second just before it, if
// anyone led, and `needed` is the share of it that they needed.
pub data Drop {
  names: List<Text>,
  votes: List<Int>,
  pile_count: Size,
  chaser: Candidate?,
  needed: Share?,
}
  where names.size <= max_candidates
    and votes.size == names.size
    and votes.all(count => 0 <= count <= max_drop_votes)
    and (chaser else 0) < names.size

Drop is Json

// Whether some total has risen, and none has fallen.
pub fn is_batch(before: Pile, after: Pile) -> Bool {
  require before.counted.size == after.counted.size
  claim result
    == (after.counted != before.counted
      and every candidate, votes in before.counted { after.counted[candidate] >= votes })

  for candidate, votes in before.counted {
    if after.counted[candidate] < votes { return false }
  }

  after.counted != before.counted
}

// Finds the drop by comparing the count with what it was, so it can't have a vote that wasn't
// counted. `after` has the same piles in the same order, and then any new ones.
pub fn drop_between(before: Race, scenario: Scenario, after: Race) -> Drop? {
  require before.candidates == after.candidates and before.piles.size <= after.piles.size
  spec batched =
    range_list(0, before.piles.size).filter(at => is_batch(before.piles[at], after.piles[at]))
  claim (result is none) == batched.is_empty()

  // A drop's votes are exactly those that its batches added to the count.
  claim if result is some(drop) {
    drop.names == before.candidates
      and drop.pile_count == batched.size
      and every candidate, votes in drop.votes {
        votes == batched.sum(
          at => after.piles[at].counted[candidate] - before.piles[at].counted[candidate]
        )
      }
  }

  // It names whoever was second, if anyone led.
  claim if result is some(drop) {
    drop.chaser == if contest(before).lead > 0 { some(contest(before).chaser) } else { none }
  }

  positions = List<Size>
    .filled_by(before.piles.size, at => at)
    .filter(at => is_batch(before.piles[at], after.piles[at]))
  prove positions == batched
  if positions.is_empty() { return none }

  votes = List.filled_by(
    before.candidates.size,
    candidate => positions.sum(
      at => after.piles[at].counted[candidate] - before.piles[at].counted[candidate]
    ),
  )

  sizes = positions.map(at => (at, after.piles[at].counted.sum() - before.piles[at].counted.sum()))
  closest = contest(before)
  has_leader = closest.lead > 0
  Drop {
    names: before.candidates,
    votes,
    pile_count: positions.size,
    chaser: if has_leader { closest.chaser } else { none },
    needed: if has_leader { average_need(before, scenario, closest, sizes) } else { none },
  }
}

// Averages "Needs, if all swing" over the piles in `sizes`, which has each one's position and its
// new votes. A pile in which the scenario leaves no ballots has no such figure.
fn average_need(race: Race, scenario: Scenario, closest: Contest, sizes: [(Size, Int)]) -> Share? {
  outlook = project(race, scenario)
  swing = try break_even_swing(outlook, closest)
  var weighted = 0, total = 0
  for (position, size) in sizes {
    pile = outlook.piles[position]
    if pile.ballots == 0 { return none }
    weighted += size * pile.shares.swung(closest.chaser, swing).parts[closest.chaser]
    total += size
  }

  Share((weighted + total / 2) / total)
}

pub fn Drop.line(self, number: Int) -> Text {
  total = @votes.sum()
  opening = "Drop {number}: {vote_count(total)} from {@pile_count.with_noun("pile", "piles")}."
  chaser = @chaser else return opening
  took = "{@names[chaser]} took {percent(share_of(@votes[chaser], total))}"
  match @needed {
    some(share) => "{opening} {took}, and needed {percent(share)} there."
    none => "{opening} {took}."
  }
}
