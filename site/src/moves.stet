// The ways in which a slider or a drag changes a scenario.
import ./needs { break_even_swing, swing_to_gain }
import ./projection { project }
import ./race { Candidate, Pile, Race }
import ./scenario { Scenario, Turnout, full_turnout }
import ./search { tipping_point }
import ./shares { Share, whole }
import ./standing { Contest }

// Which other piles follow when one is moved.
pub type Echo = alone | same_kind | same_area | same_district | everywhere

// `pile` is an id. `aim` and `break_even` move every pile alike, until they reach their target.
pub type Move =
  | share(pile: Size, candidate: Candidate, share: Share, echo: Echo)
  | turnout(pile: Size, turnout: Turnout, echo: Echo)
  | nudge(candidate: Candidate, swing: Int, turnout_steps: Int)
  | aim(contest: Contest, ballots: Int, margin: F64)
  | break_even(contest: Contest)
  | reset

pub fn Echo.reaches(self, moved: Pile, other: Pile) -> Bool {
  match self {
    :alone => other.id == moved.id
    :same_kind => other.kind == moved.kind
    :same_area => other.area == moved.area
    :same_district => other.district == moved.district
    :everywhere => true
  }
}

// Whether this is the same slider or drag as `earlier`, moved on to a new place.
pub fn Move.continues(self, earlier: Move) -> Bool {
  match (self, earlier) {
    (:share(id, candidate, _, echo), :share(_, _, share, _)) =>
      earlier == :share(id, candidate, share, echo)
    (:turnout(id, _, echo), :turnout(_, turnout, _)) => earlier == :turnout(id, turnout, echo)
    (:aim(_, _, _), :aim(_, _, _)) => true
    else => false
  }
}

// An echo repeats the change and not the new value, so piles that differed still do.
pub fn after(race: Race, start: Scenario, move: Move) -> Scenario {
  match move {
    :share(id, candidate, share, echo) => {
      moved = race.piles[race.position_of(id) else return start]
      swing = share - start.shares_of(race, moved).parts[candidate]
      swung(race, start, race.piles.filter(pile => echo.reaches(moved, pile)), candidate, swing)
    }
    :turnout(id, turnout, echo) => {
      moved = race.piles[race.position_of(id) else return start]
      steps = turnout - start.turnout_of(moved)
      turned_out(start, race.piles.filter(pile => echo.reaches(moved, pile)), steps)
    }
    :nudge(candidate, swing, steps) =>
      swung(race, turned_out(start, race.piles, steps), race.piles, candidate, swing)
    :aim(contest, ballots, margin) => aimed(race, start, contest, ballots, margin)
    :break_even(contest) => {
      swing = break_even_swing(project(race, start), contest) else return start
      swung(race, start, race.piles, contest.chaser, swing)
    }
    :reset => Scenario {}
  }
}

fn swung(
  race: Race,
  take scenario: Scenario,
  piles: [Pile],
  candidate: Candidate,
  swing: Int,
) -> Scenario {
  // Shares that haven't moved are left to follow the count.
  if swing == 0 { return scenario }

  for pile in piles {
    scenario.shares[pile.id] = scenario.shares_of(race, pile).swung(candidate, swing)
  }

  scenario
}

fn turned_out(take scenario: Scenario, piles: [Pile], steps: Int) -> Scenario {
  if steps == 0 { return scenario }

  for pile in piles {
    scenario.turnouts[pile.id] = (scenario.turnout_of(pile) + steps).clamp(0, full_turnout)
  }

  scenario
}

// Comes as near as it can to `ballots` in all, which the chaser wins by `margin` points.
fn aimed(race: Race, start: Scenario, contest: Contest, ballots: Int, margin: F64) -> Scenario {
  steps = tipping_point(
    -full_turnout,
    full_turnout,
    tried => project(race, turned_out(start, race.piles, tried)).ballots() >= ballots,
  )

  scenario = turned_out(start, race.piles, steps else full_turnout)
  outlook = project(race, scenario)
  gain = (margin / 100.0 * F64(outlook.ballots())).round()
    .to_int_clamped(-outlook.ballots(), outlook.ballots())
  swung(
    race,
    scenario,
    race.piles,
    contest.chaser,
    swing_to_gain(outlook.piles, contest, gain) else whole,
  )
}
