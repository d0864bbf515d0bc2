// The sentence that the presenter reads. What's counted is given exactly, and what's projected is
// rounded, begins with "if", and only says what could happen.
import ./apportion { position_of_largest }
import ./call { status }
import ./figures { ballot_count, ballots_at_most, vote_count }
import ./projection { Outlook, project }
import ./race { Candidate, Race }
import ./scenario { Scenario }
import ./standing { contest }

// A finish within one vote in this many, which is half a percent, isn't given to either side.
const close_finish = 200

type Tone = too_soon | checking | unreachable | dead_heat | open

// It isn't given the scenario, so no slider can make the presenter call the race.
fn tone(race: Race) -> Tone {
  claim (result == :unreachable)
    == (race.is_confirmed and contest(race).lead > race.piles.sum(pile => pile.remaining.high))

  // The sentence agrees with the badge.
  claim (result == :unreachable) == (status(race) == :called)
  claim (result == :checking) == (status(race) == :unconfirmed)

  match status(race) {
    :called => :unreachable
    :unconfirmed => :checking
    :open if race.total_counted() == 0 => :too_soon
    :open if race.most_remaining() == 0 => :dead_heat
    :open => :open
  }
}

pub fn for_presenter(race: Race, scenario: Scenario) -> Text {
  (standing, most) = (headline(race), race.most_remaining())
  match tone(race) {
    :too_soon => "{standing}, so it is too early to say who is ahead."
    :checking => "{standing}, and we are checking how many ballots remain before saying more."
    :unreachable => "{standing} with {ballots_at_most(most)} thought to remain, so on our estimates that lead is unreachable, though the result is not yet official."
    :dead_heat =>
      "{standing} with no ballots thought to remain, though the result is not yet official."
    :open => "{standing} with up to {ballot_count(most)} thought to remain, so it is too early to call; {supposing(race, project(race, scenario))}."
  }
}

pub fn headline(race: Race) -> Text {
  closest = contest(race)
  (leader, chaser) = (race.candidates[closest.leader], race.candidates[closest.chaser])
  if race.total_counted() == 0 {
    "No votes are counted yet"
  } else if closest.lead == 0 {
    top = race.counted_for(closest.leader)
    "{names(race, everyone(race).filter(at => race.counted_for(at) == top))} are level"
  } else {
    "{leader} leads {chaser} by {vote_count(closest.lead)}"
  }
}

fn supposing(race: Race, outlook: Outlook) -> Text {
  (now, finals) = (contest(race), outlook.finals())
  order = everyone(race).sorted_by(at => -finals[at])
  (first, second) = (order[0], order[1])
  (first_name, margin) = (race.candidates[first], finals[first] - finals[second])
  close = order.filter(at => (finals[first] - finals[at]) * close_finish <= finals.sum())

  ending = if close.size > 1 {
    "{names(race, close)} could finish neck and neck"
  } else if first == now.leader and now.lead > 0 {
    "{first_name} could hold on by about {vote_count(rounded(margin))}"
  } else {
    passed = if first == now.leader { second } else { now.leader }
    "{first_name} could finish about {vote_count(rounded(margin))} ahead, helped most by {best_pile(race, outlook, first, passed)}"
  }

  "{condition(race, outlook, if first == now.leader { second } else { first })}, {ending}"
}

fn everyone(race: Race) -> List<Candidate> { List.filled_by(race.candidates.size, at => at) }

// As in "Ames, Bell and Cruz".
fn names(race: Race, named: [Candidate]) -> Text {
  require named.size >= 2

  (all, last) = (named.map(at => race.candidates[at]), named.size - 1)
  "{all[..last].join(", ")} and {all[last]}"
}

fn condition(race: Race, outlook: Outlook, challenger: Candidate) -> Text {
  ballots = outlook.ballots()
  if ballots == 0 { return "if no more come in" }

  // Rounding up mustn't promise more ballots than the same sentence says there can be.
  roughly = min(rounded(ballots), race.most_remaining()).with_commas()
  percent = (100 * outlook.projected_for(challenger) + ballots / 2) / ballots
  "if {race.candidates[challenger]} takes about {percent}% of roughly {roughly} more"
}

// Names the pile where `winner` gains the most on `passed`.
fn best_pile(race: Race, outlook: Outlook, winner: Candidate, passed: Candidate) -> Text {
  gains = outlook.piles.map(pile => pile.votes[winner] - pile.votes[passed])
  best = race.piles[position_of_largest(gains)]
  "{best.kind.label.lower_ascii()} ballots in {best.district}"
}

// Rounds to two significant digits.
fn rounded(number: Int) -> Int {
  var unit = 1
  while number / unit >= 100 { unit *= 10 }
  (number + unit / 2) / unit * unit
}
