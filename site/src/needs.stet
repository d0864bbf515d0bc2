// What the chaser would need, and where, to finish ahead of the leader. A tie isn't enough.
import fields
import ./projection { Outlook, Projection }
import ./race { Race }
import ./search { tipping_point }
import ./shares { Shares, whole }
import ./standing { Contest }

// The fewest of `contested` ballots that overturn `lead`, if the leader gets the rest of them.
pub fn votes_needed(lead: Int, contested: Int) -> Int? {
  require lead >= 0 and contested >= 0
  claim (result is none) == (contested <= lead)
  claim if result is some(needed) {
    needed <= contested
      and every votes in 0..=contested { (votes > lead + contested - votes) == (votes >= needed) }
  }

  if contested > lead { (contested + lead) / 2 + 1 } else { none }
}

// The chaser's gain in a pile if `swing` is added to their share of it.
fn gain_after(pile: Projection, contest: Contest, swing: Int) -> Int {
  Projection(pile.ballots, pile.shares.swung(contest.chaser, swing)).gain(contest)
}

// The swing, the same in every pile, at which the chaser's gain reaches `wanted`.
pub fn swing_to_gain(piles: [Projection], contest: Contest, wanted: Int) -> Int? {
  claim (result is none) == (total_gain_after(piles, contest, whole) < wanted)
  claim if result is some(swing) {
    total_gain_after(piles, contest, swing) >= wanted
      and (swing == -whole or total_gain_after(piles, contest, swing - 1) < wanted)
  }

  tipping_point(-whole, whole, swing => total_gain_after(piles, contest, swing) >= wanted)
}

fn total_gain_after(piles: [Projection], contest: Contest, swing: Int) -> Int {
  piles.sum(pile => gain_after(pile, contest, swing))
}

// The even swing that just puts the chaser ahead. It's negative if they have votes to spare.
pub fn break_even_swing(outlook: Outlook, contest: Contest) -> Int? {
  swing_to_gain(outlook.piles, contest, contest.lead + 1)
}

// The share of one pile that puts the chaser ahead, if every other pile stays as it is.
pub fn share_needed_alone(outlook: Outlook, contest: Contest, position: Size) -> Int? {
  pile = outlook.piles[position]
  gain_elsewhere = outlook.gain(contest) - pile.gain(contest)
  swing = try swing_to_gain([pile], contest, contest.lead + 1 - gain_elsewhere)
  max(0, pile.shares.parts[contest.chaser] + swing)
}

// One pile as the chaser sees it. The last four fields are their shares of it.
pub data PileNeed {
  id: Size,
  name: Text,
  ballots: Int,
  gain: Int,
  so_far: Int?,
  share: Int,
  with_even_swing: Int?,
  alone: Int?,
}

PileNeed is fields.Fields

// `even_swing` is what `break_even_swing` gives, which is slow enough to be worth passing in.
pub fn pile_needs(
  race: Race,
  outlook: Outlook,
  contest: Contest,
  even_swing: Int?,
) -> List<PileNeed> {
  List.filled_by(race.piles.size, position => {
    (pile, projection) = (race.piles[position], outlook.piles[position])
    counted = pile.counted.sum()
    PileNeed {
      id: pile.id,
      name: pile.name(),
      ballots: projection.ballots,
      gain: projection.gain(contest),
      so_far: if counted > 0 { Shares.of_votes(pile.counted).parts[contest.chaser] } else { none },
      share: projection.shares.parts[contest.chaser],
      with_even_swing: even_swing.map(
        swing => projection.shares.swung(contest.chaser, swing).parts[contest.chaser]
      ),
      alone: share_needed_alone(outlook, contest, position),
    }
  })
}
