// Turns a scenario into whole votes.
import ./apportion { apportion }
import ./race { Candidate, Pile, Race, Votes }
import ./scenario { Scenario }
import ./shares { Shares, whole }
import ./standing { Contest }

// One pile's uncounted ballots, as each candidate's votes.
pub type Projection {
  pub readonly ballots: Votes,
  pub readonly shares: Shares,
  pub readonly votes: List<Int>,
}
  claim @votes.sum() == @ballots and @votes.size == @shares.parts.size
  claim every votes in @votes { votes >= 0 }

  // Rounding never costs or gains anyone a whole vote.
  claim every i in 0..@votes.size {
    -whole < @ballots * @shares.parts[i] - @votes[i] * whole < whole
  }

pub fn Projection.new(ballots: Votes, shares: Shares) -> Projection {
  claim result.ballots == ballots and result.shares == shares

  Projection { ballots, shares, votes: apportion(ballots, shares.parts) }
}

// How many votes of the lead the chaser wins back here. It's negative if the lead grows.
pub fn Projection.gain(self, contest: Contest) -> Int {
  @votes[contest.chaser] - @votes[contest.leader]
}

// The whole race under one scenario. `piles` is in the race's order.
pub type Outlook { pub readonly counted: List<Int>, pub readonly piles: List<Projection> }
  claim every pile in @piles { pile.votes.size == @counted.size }

pub fn project(race: Race, scenario: Scenario) -> Outlook {
  // Whatever the scenario is, the counted votes are the race's own.
  claim result.counted.size == race.candidates.size
  claim every candidate in 0..race.candidates.size {
    result.counted[candidate] == race.counted_for(candidate)
      and result.counted[candidate] == race.piles.sum(pile => pile.counted[candidate])
  }

  // Every pile is projected, with a number of votes that's within its estimate.
  claim result.piles.size == race.piles.size
  claim every i in 0..race.piles.size {
    race.piles[i].remaining.low <= result.piles[i].votes.sum() <= race.piles[i].remaining.high
  }

  // Each pile has the turnout and the shares that the scenario gives it.
  claim every i, pile in race.piles {
    result.piles[i].ballots == scenario.ballots_of(pile)
      and result.piles[i].shares == scenario.shares_of(race, pile)
  }

  Outlook {
    counted: List.filled_by(race.candidates.size, candidate => race.counted_for(candidate)),
    piles: race.piles.map(pile => project_pile(race, scenario, pile)),
  }
}

fn project_pile(race: Race, scenario: Scenario, pile: Pile) -> Projection {
  claim pile.remaining.low <= result.ballots <= pile.remaining.high
  claim result.votes.sum() == scenario.ballots_of(pile)
  claim result.shares == scenario.shares_of(race, pile)

  Projection(scenario.ballots_of(pile), scenario.shares_of(race, pile))
}

pub fn Outlook.ballots(self) -> Int {
  claim result == @piles.sum(pile => pile.votes.sum())

  @piles.sum(pile => pile.ballots)
}

pub fn Outlook.projected_for(self, candidate: Candidate) -> Int {
  require candidate < @counted.size
  claim 0 <= result <= @piles.sum(pile => pile.ballots)

  @piles.sum(pile => pile.votes[candidate])
}

pub fn Outlook.final_for(self, candidate: Candidate) -> Int {
  require candidate < @counted.size
  claim result == @counted[candidate] + @piles.sum(pile => pile.votes[candidate])

  // No scenario takes a counted vote away.
  claim result >= @counted[candidate]

  @counted[candidate] + @projected_for(candidate)
}

pub fn Outlook.finals(self) -> List<Int> {
  claim result.size == @counted.size
  claim every candidate, votes in result {
    votes == @counted[candidate] + @piles.sum(pile => pile.votes[candidate])
  }

  // Across all the piles, no vote is lost or counted twice.
  claim result.sum() == @counted.sum() + @piles.sum(pile => pile.ballots)

  finals = List.filled_by(@counted.size, candidate => @final_for(candidate))
  proof totals_add_up(self, finals, finals.size)
  finals
}

pub fn Outlook.gain(self, contest: Contest) -> Int {
  require contest.chaser < @counted.size and contest.leader < @counted.size
  claim result == @projected_for(contest.chaser) - @projected_for(contest.leader)

  @piles.sum(pile => pile.gain(contest))
}

// The first `count` candidates have the same votes, whether they're added by candidate or by pile.
proof fn totals_add_up(outlook: Outlook, finals: [Int], count: Size) {
  require count <= finals.size and finals.size == outlook.counted.size
  require every candidate, votes in finals {
    votes == outlook.counted[candidate] + outlook.piles.sum(pile => pile.votes[candidate])
  }

  claim finals[..count].sum()
    == outlook.counted[..count].sum() + outlook.piles.sum(pile => pile.votes[..count].sum())

  if count > 0 { totals_add_up(outlook, finals, count - 1) }
}
