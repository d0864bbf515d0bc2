// What the chaser would need, and where, to finish ahead of the leader. A tie isn't enough.
import fields
import ./projection { Outlook, Projection }
import ./race { Race }
import ./search { tipping_point }
import ./shares { Shares, whole }
import ./standing { Contest }

part proofs/needs

// The fewest of `contested` ballots that overturn `lead`, if the leader gets the rest of them.
pub fn votes_needed(lead: Int, contested: Int) -> Int? {
  require lead >= 0 and contested >= 0
  claim (result is none) == (contested <= lead)
  claim if result is some(needed) {
    needed <= contested
      and every votes in 0..=contested { (votes > lead + contested - votes) == (votes >= needed) }
  }

  if contested > lead { (contested + lead) / 2 + 1 } else { none }
}

fn is_among(contest: Contest, piles: [Projection]) -> Bool {
  contest.leader != contest.chaser
    and piles.all(pile => contest.leader < pile.votes.size and contest.chaser < pile.votes.size)
}

// A pile with `swing` added to the chaser's share of it.
fn pile_after(pile: Projection, contest: Contest, swing: Int) -> Projection {
  require contest.chaser < pile.votes.size
  claim result.ballots == pile.ballots and result.votes.size == pile.votes.size
  claim result.shares == pile.shares.swung(contest.chaser, swing)

  Projection(pile.ballots, pile.shares.swung(contest.chaser, swing))
}

fn gain_after(pile: Projection, contest: Contest, swing: Int) -> Int {
  pile_after(pile, contest, swing).gain(contest)
}

fn total_gain_after(piles: [Projection], contest: Contest, swing: Int) -> Int {
  require is_among(contest, piles)

  // The claims below are stated with this function, so here is what it means in votes.
  claim result
    == piles.sum(pile => pile_after(pile, contest, swing).votes[contest.chaser])
      - piles.sum(pile => pile_after(pile, contest, swing).votes[contest.leader])

  piles.sum(pile => gain_after(pile, contest, swing))
}

// The same gain, if the chaser's votes were rounded down and the leader's up.
fn sure_gain_after(pile: Projection, contest: Contest, swing: Int) -> Int {
  parts = pile.shares.swung(contest.chaser, swing).parts
  pile.ballots * parts[contest.chaser] / whole
    - (pile.ballots * parts[contest.leader]).ceil_div(whole)
}

fn total_sure_gain_after(piles: [Projection], contest: Contest, swing: Int) -> Int {
  piles.sum(pile => sure_gain_after(pile, contest, swing))
}

spec fn gains_at_least(piles: [Projection], contest: Contest, swing: Int, wanted: Int) -> Bool {
  if total_gain_after(piles, contest, swing) returns gain { gain >= wanted }
}

// The lowest swing, the same in every pile, from which the chaser's gain stays at `wanted` or more.
pub fn swing_to_gain(piles: [Projection], contest: Contest, wanted: Int) -> Int? {
  require is_among(contest, piles)
  claim (result is none) == (piles.sum(pile => pile.ballots) < wanted)
  claim if total_gain_after(piles, contest, whole) returns most {
    (result is none) == (most < wanted)
  }

  claim if result is some(swing) {
    -whole <= swing <= whole
      and (swing == -whole or total_gain_after(piles, contest, swing - 1) < wanted)
  }

  claim if result is some(swing) {
    every higher in swing..=whole { gains_at_least(piles, contest, higher, wanted) }
  }

  proof a_sweep_gains_every_ballot(piles, contest)

  if piles.sum(pile => pile.ballots) < wanted { return none }

  // Rounding to whole votes can make the gain dip as the swing rises, so halving alone might stop
  // just below a dip. The sure gain never dips, so this halves on that, and then steps down.
  var swing = try tipping_point(
    -whole,
    whole,
    tried => total_sure_gain_after(piles, contest, tried) >= wanted,
  )
  prove every higher in swing..=whole { gains_at_least(piles, contest, higher, wanted) } by {
    sure_gains_are_kept(piles, contest, swing, higher)
  }

  while swing > -whole and total_gain_after(piles, contest, swing - 1) >= wanted {
    invariant -whole <= swing <= whole
    invariant every higher in swing..=whole { gains_at_least(piles, contest, higher, wanted) }

    swing -= 1
  }

  swing
}

// The lowest even swing from which the chaser stays ahead. It's negative if they have votes to
// spare.
pub fn break_even_swing(outlook: Outlook, contest: Contest) -> Int? {
  require is_among(contest, outlook.piles)
  claim (result is none) == (outlook.ballots() <= contest.lead)
  claim if result is some(swing) {
    -whole <= swing <= whole
      and (swing == -whole or total_gain_after(outlook.piles, contest, swing - 1) <= contest.lead)
  }

  claim if result is some(swing) {
    every higher in swing..=whole {
      gains_at_least(outlook.piles, contest, higher, contest.lead + 1)
    }
  }

  swing_to_gain(outlook.piles, contest, contest.lead + 1)
}

// What the chaser needs from all the piles together. At the break-even `swing`, the candidates who
// aren't in the contest take `others`. The chaser then needs `votes`, or `share` of all the
// ballots.
pub data Need { swing: Int, others: Int, votes: Int, share: Int }

// The other candidates give way as they do under a slider. If their votes were held fixed, this
// could find no way to pass the leader where a slider does.
pub fn overall_need(outlook: Outlook, contest: Contest) -> Need? {
  require is_among(contest, outlook.piles) and contest.lead >= 0
  claim (result is none) == (outlook.ballots() <= contest.lead)
  claim result?.swing == break_even_swing(outlook, contest)

  // It's the fewest votes that pass the leader, and the share is enough to give that many.
  claim if result is some(need) {
    0 <= need.others <= outlook.ballots() - need.votes
      and every votes in 0..=outlook.ballots() - need.others {
        (votes > contest.lead + outlook.ballots() - need.others - votes) == (votes >= need.votes)
      }
  }

  claim if result is some(need) { need.share * outlook.ballots() >= need.votes * whole }

  swing = try break_even_swing(outlook, contest)
  piles = outlook.piles.map(pile => pile_after(pile, contest, swing))
  ballots = outlook.ballots()
  contested = piles.sum(pile => pile.votes[contest.chaser] + pile.votes[contest.leader])
  proof two_candidates_votes(piles, contest)
  prove piles.sum(pile => pile.ballots) == ballots
  votes = votes_needed(contest.lead, contested) else panic("the break-even swing fell short")

  // In a small pile, rounding can make the sliders need more than the votes' own share.
  on_the_sliders = piles.sum(pile => pile.ballots * pile.shares.parts[contest.chaser]) / ballots
  share = max((votes * whole).ceil_div(ballots), on_the_sliders)
  Need { swing, others: ballots - contested, votes, share }
}

// The lowest share of `pile` from which the chaser's gain there stays at `wanted` or more.
fn share_to_gain(pile: Projection, contest: Contest, wanted: Int) -> Int? {
  require is_among(contest, [pile])
  spec from = pile.shares.parts[contest.chaser]
  claim (result is none) == (pile.ballots < wanted)
  claim if result is some(share) {
    0 <= share <= whole
      and (share == 0 or total_gain_after([pile], contest, share - 1 - from) < wanted)
  }

  claim if result is some(share) {
    every higher in share..=whole { gains_at_least([pile], contest, higher - from, wanted) }
  }

  swing = try swing_to_gain([pile], contest, wanted)
  max(0, pile.shares.parts[contest.chaser] + swing)
}

// The lowest share of one pile from which the chaser stays ahead, if every other pile stays as it
// is.
pub fn share_needed_alone(outlook: Outlook, contest: Contest, position: Size) -> Int? {
  require position < outlook.piles.size and contest.leader != contest.chaser
  require contest.leader < outlook.counted.size and contest.chaser < outlook.counted.size
  spec here = outlook.piles[position]
  spec elsewhere = outlook.piles.without(position)
    .sum(other => other.votes[contest.chaser] - other.votes[contest.leader])
  claim (result is none) == (elsewhere + here.ballots <= contest.lead)
  claim result == share_to_gain(here, contest, contest.lead + 1 - elsewhere)

  pile = outlook.piles[position]
  gain_elsewhere = outlook.gain(contest) - pile.gain(contest)
  share_to_gain(pile, contest, contest.lead + 1 - gain_elsewhere)
}

// One pile as the chaser sees it. The last four fields are their shares of it.
pub data PileNeed {
  id: Size,
  name: Text,
  ballots: Int,
  gain: Int,
  so_far: Int?,
  share: Int,
  with_even_swing: Int?,
  alone: Int?,
}

PileNeed is fields.Fields

// `even_swing` is what `break_even_swing` gives, which is slow enough to be worth passing in.
pub fn pile_needs(
  race: Race,
  outlook: Outlook,
  contest: Contest,
  even_swing: Int?,
) -> List<PileNeed> {
  List.filled_by(race.piles.size, position => {
    (pile, projection) = (race.piles[position], outlook.piles[position])
    counted = pile.counted.sum()
    PileNeed {
      id: pile.id,
      name: pile.name(),
      ballots: projection.ballots,
      gain: projection.gain(contest),
      so_far: if counted > 0 { Shares.of_votes(pile.counted).parts[contest.chaser] } else { none },
      share: projection.shares.parts[contest.chaser],
      with_even_swing: even_swing.map(
        swing => projection.shares.swung(contest.chaser, swing).parts[contest.chaser]
      ),
      alone: share_needed_alone(outlook, contest, position),
    }
  })
}
