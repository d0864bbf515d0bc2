// The ways in which a slider or a drag changes a scenario.
import ./needs { break_even_swing, swing_to_gain }
import ./projection { project }
import ./race { Candidate, Pile, Race, Votes }
import ./scenario { Scenario, Turnout, Typed, full_turnout, nearest_step }
import ./search { tipping_point }
import ./shares { Share, whole }
import ./standing { Contest }

// Which other piles follow when one is moved.
pub type Echo = alone | same_kind | same_area | same_district | everywhere

// `pile` is an id. `aim` and `break_even` move every pile alike, until they reach their target.
pub type Move =
  | share(pile: Size, candidate: Candidate, share: Share, echo: Echo)
  | turnout(pile: Size, turnout: Turnout, echo: Echo)
  | ballots(pile: Size, ballots: Votes, echo: Echo)
  | nudge(candidate: Candidate, swing: Int, turnout_steps: Int)
  | aim(contest: Contest, ballots: Int, margin: F64)
  | break_even(contest: Contest)
  | reset

// The piles that each choice of echo stands for, which always include the one that's moved.
spec fn is_similar(echo: Echo, moved: Pile, other: Pile) -> Bool {
  echo == :everywhere
    or (echo == :alone and other.id == moved.id)
    or (echo == :same_kind and other.kind == moved.kind)
    or (echo == :same_area and other.area == moved.area)
    or (echo == :same_district and other.district == moved.district)
}

pub fn Echo.reaches(self, moved: Pile, other: Pile) -> Bool {
  claim result == is_similar(self, moved, other)

  match self {
    :alone => other.id == moved.id
    :same_kind => other.kind == moved.kind
    :same_area => other.area == moved.area
    :same_district => other.district == moved.district
    :everywhere => true
  }
}

// Whether this is the same slider or drag as `earlier`, moved on to a new place.
pub fn Move.continues(self, earlier: Move) -> Bool {
  match (self, earlier) {
    (:share(id, candidate, _, echo), :share(_, _, share, _)) =>
      earlier == :share(id, candidate, share, echo)
    (:turnout(id, _, echo), :turnout(_, turnout, _)) => earlier == :turnout(id, turnout, echo)
    (:aim(_, _, _), :aim(_, _, _)) => true
    else => false
  }
}

// Where a gesture's next move begins. That's `start`, except that a typed number which the gesture
// has moved off stays gone, and its pile goes on from the nearest step.
pub fn resumed(race: Race, start: Scenario, now: Scenario) -> Scenario {
  var scenario = copy start
  for pile in race.piles {
    if start.typed.has(pile.id) and not now.typed.has(pile.id) {
      scenario.turnouts[pile.id] = start.turnout_of(pile)
      _ = scenario.typed.swap_remove(pile.id)
    }
  }

  scenario
}

// An echo repeats the change and not the new value, so piles that differed still do.
pub fn after(race: Race, start: Scenario, move: Move) -> Scenario {
  // A share's move leaves every turnout alone, and a turnout's leaves every share alone.
  claim if move is :share(_, _, _, _) | :break_even(_) {
    identical(result.turnouts, start.turnouts) and identical(result.typed, start.typed)
  }

  claim if move is :turnout(_, _, _) | :ballots(_, _, _) { identical(result.shares, start.shares) }
  claim if move is :reset {
    result.turnouts.is_empty() and result.shares.is_empty() and result.typed.is_empty()
  }

  match move {
    :share(id, candidate, share, echo) => {
      moved = race.piles[race.position_of(id) else return start]
      swing = share - start.shares_of(race, moved).parts[candidate]
      swung(race, start, race.piles.filter(pile => echo.reaches(moved, pile)), candidate, swing)
    }
    :turnout(id, turnout, echo) => {
      moved = race.piles[race.position_of(id) else return start]
      steps = turnout - start.turnout_of(moved)
      turned_out(start, race.piles.filter(pile => echo.reaches(moved, pile)), steps)
    }
    :ballots(id, ballots, echo) =>
      with_ballots(race, start, race.piles[race.position_of(id) else return start], ballots, echo)
    :nudge(candidate, swing, steps) =>
      swung(race, turned_out(start, race.piles, steps), race.piles, candidate, swing)
    :aim(contest, ballots, margin) => aimed(race, start, contest, ballots, margin)
    :break_even(contest) => {
      swing = break_even_swing(project(race, start), contest) else return start
      swung(race, start, race.piles, contest.chaser, swing)
    }
    :reset => Scenario {}
  }
}

// Whether `now` gives `pile` the shares that it had in `start`, with `swing` added to one.
spec fn has_swung(
  race: Race,
  pile: Pile,
  start: Scenario,
  now: Scenario,
  candidate: Candidate,
  swing: Int,
) -> Bool {
  if pile.counted.size == race.candidates.size
      and candidate < race.candidates.size
      and -whole <= swing <= whole
      and start.shares_of(race, pile) returns before
      and before.swung(candidate, swing) returns moved {
    now.shares.get(pile.id) == moved
  }
}

fn swung(
  race: Race,
  take scenario: Scenario,
  piles: [Pile],
  candidate: Candidate,
  swing: Int,
) -> Scenario {
  claim identical(result.turnouts, old scenario.turnouts)
  claim identical(result.typed, old scenario.typed)
  claim every id: Size {
    piles.any(pile => pile.id == id) or result.shares.get(id) == (old scenario).shares.get(id)
  }

  claim if swing == 0 { identical(result, old scenario) }
  claim if swing != 0 and piles.all_distinct(pile => pile.id) {
    every pile in piles {
      has_swung(race, pile, old scenario, result, candidate, swing)
    }
  }

  // Shares that haven't moved are left to follow the count.
  if swing == 0 { return scenario }

  for at, pile in piles {
    invariant every id: Size {
      piles[..at].any(done => done.id == id)
        or scenario.shares.get(id) == (old scenario).shares.get(id)
    }

    invariant if piles.all_distinct(other => other.id) {
      every done in piles[..at] {
        has_swung(race, done, old scenario, scenario, candidate, swing)
      }
    }

    scenario.shares[pile.id] = scenario.shares_of(race, pile).swung(candidate, swing)
  }

  scenario
}

spec fn stepped(turnout: Turnout, steps: Int) -> Int { max(0, min(100, turnout + steps)) }

// Whether `pile` has lost any typed number if its slider has moved, and kept it if not.
spec fn is_typed_until_moved(pile: Pile, start: Scenario, now: Scenario) -> Bool {
  if now.turnout_of(pile) == start.turnout_of(pile) {
    now.typed.get(pile.id) == start.typed.get(pile.id)
  } else {
    not now.typed.has(pile.id)
  }
}

fn turned_out(take scenario: Scenario, piles: [Pile], steps: Int) -> Scenario {
  claim identical(result.shares, old scenario.shares)
  claim every id: Size {
    piles.any(pile => pile.id == id)
      or (result.turnouts.get(id) == (old scenario).turnouts.get(id)
        and result.typed.get(id) == (old scenario).typed.get(id))
  }

  claim if piles.all_distinct(pile => pile.id) {
    every pile in piles {
      result.turnout_of(pile) == stepped((old scenario).turnout_of(pile), steps)
        and is_typed_until_moved(pile, old scenario, result)
    }
  }

  if steps == 0 { return scenario }

  for at, pile in piles {
    invariant every id: Size {
      piles[..at].any(done => done.id == id)
        or (scenario.turnouts.get(id) == (old scenario).turnouts.get(id)
          and scenario.typed.get(id) == (old scenario).typed.get(id))
    }

    invariant if piles.all_distinct(other => other.id) {
      every done in piles[..at] {
        scenario.turnout_of(done) == stepped((old scenario).turnout_of(done), steps)
          and is_typed_until_moved(done, old scenario, scenario)
      }
    }

    from = scenario.turnout_of(pile)
    to = (from + steps).clamp(0, full_turnout)
    scenario.turnouts[pile.id] = to

    // A pile that's already at that end hasn't moved, so it keeps any typed number.
    if to != from { _ = scenario.typed.swap_remove(pile.id) }
  }

  scenario
}

// Takes a typed number, if it's a change and the pile's estimate allows it.
fn with_ballots(race: Race, start: Scenario, moved: Pile, ballots: Votes, echo: Echo) -> Scenario {
  if not moved.remaining.allows(ballots) or ballots == start.ballots_of(moved) { return start }

  steps = nearest_step(moved.remaining, ballots) - start.turnout_of(moved)
  var scenario = turned_out(start, race.piles.filter(pile => echo.reaches(moved, pile)), steps)
  scenario.typed[moved.id] = Typed { ballots, baseline: moved.counted.sum() }
  scenario
}

// Comes as near as it can to `ballots` in all, which the chaser wins by `margin` points. Many
// settings may give the same figure, so one that gives it already is left as it is.
fn aimed(race: Race, start: Scenario, contest: Contest, ballots: Int, margin: F64) -> Scenario {
  scenario = turned_out(start, race.piles, steps_toward(race, start, ballots))
  outlook = project(race, scenario)
  gain = (margin / 100.0 * F64(outlook.ballots())).round()
    .to_int_clamped(-outlook.ballots(), outlook.ballots())
  if gain == outlook.gain(contest) { return scenario }

  swing = swing_to_gain(outlook.piles, contest, gain) else whole
  swung(race, scenario, race.piles, contest.chaser, swing)
}

fn steps_toward(race: Race, start: Scenario, ballots: Int) -> Int {
  nearest = ballots.clamp(race.fewest_remaining(), race.most_remaining())
  if nearest == project(race, start).ballots() { return 0 }

  tipping_point(
    -full_turnout,
    full_turnout,
    tried => project(race, turned_out(start, race.piles, tried)).ballots() >= ballots,
  ) else full_turnout
}

// The moved pile gets the share that was asked for, and its rivals give way as `giving` says.
pub proof fn a_slider_gets_its_share(
  race: Race,
  start: Scenario,
  moved: Pile,
  candidate: Candidate,
  share: Share,
  echo: Echo,
) {
  require race.has_distinct_ids() and race.piles.has(moved) and candidate < race.candidates.size
  claim if after(race, start, :share(moved.id, candidate, share, echo)) returns now
      and start.shares_of(race, moved) returns before
      and before.giving(candidate, share) returns asked {
    now.shares_of(race, moved) == asked and asked.parts[candidate] == share
  }
}

// An echo swings each similar pile by as many points as the moved one, and touches no other.
pub proof fn a_share_is_echoed(
  race: Race,
  start: Scenario,
  moved: Pile,
  other: Pile,
  candidate: Candidate,
  share: Share,
  echo: Echo,
) {
  require race.has_distinct_ids()
    and race.piles.has(moved)
    and race.piles.has(other)
    and candidate < race.candidates.size
  claim if after(race, start, :share(moved.id, candidate, share, echo)) returns now
      and start.shares_of(race, moved) returns before {
    swing = share - before.parts[candidate]
    if swing != 0 and is_similar(echo, moved, other) {
      has_swung(race, other, start, now, candidate, swing)
    } else {
      now.shares.get(other.id) == start.shares.get(other.id)
    }
  }
}

// The moved pile gets the turnout that was asked for, each similar pile goes as many steps, and no
// other moves.
pub proof fn a_turnout_is_echoed(
  race: Race,
  start: Scenario,
  moved: Pile,
  other: Pile,
  turnout: Turnout,
  echo: Echo,
) {
  require race.has_distinct_ids() and race.piles.has(moved) and race.piles.has(other)
  claim if after(race, start, :turnout(moved.id, turnout, echo)) returns now {
    steps = if is_similar(echo, moved, other) { turnout - start.turnout_of(moved) } else { 0 }
    now.turnout_of(moved) == turnout
      and now.turnout_of(other) == stepped(start.turnout_of(other), steps)
      and is_typed_until_moved(other, start, now)
  }
}

// A number within the estimate is what the pile's projected votes add up to. Any other, or the one
// that it has already, changes nothing.
pub proof fn a_typed_number_is_exact(
  race: Race,
  start: Scenario,
  position: Size,
  ballots: Votes,
  echo: Echo,
) {
  require race.has_distinct_ids() and position < race.piles.size

  spec moved = race.piles[position]
  claim if after(race, start, :ballots(moved.id, ballots, echo)) returns now {
    is_within = moved.remaining.low <= ballots <= moved.remaining.high
    (if is_within and project(race, now) returns outlook {
      outlook.piles[position].votes.sum() == ballots
    }) and (if not is_within or ballots == start.ballots_of(moved) { identical(now, start) })
  }
}

// A typed number puts its slider at the nearest step. Each similar pile goes as many steps as that
// slider did, and no other moves.
pub proof fn a_typed_number_is_echoed(
  race: Race,
  start: Scenario,
  moved: Pile,
  other: Pile,
  ballots: Votes,
  echo: Echo,
) {
  require race.has_distinct_ids() and race.piles.has(moved) and race.piles.has(other)
  require moved.remaining.low <= ballots <= moved.remaining.high
  require ballots != start.ballots_of(moved)
  claim if after(race, start, :ballots(moved.id, ballots, echo)) returns now {
    went = now.turnout_of(moved) - start.turnout_of(moved)
    steps = if is_similar(echo, moved, other) { went } else { 0 }
    now.turnout_of(moved) == nearest_step(moved.remaining, ballots)
      and now.turnout_of(other) == stepped(start.turnout_of(other), steps)
      and (other.id == moved.id or is_typed_until_moved(other, start, now))
  }
}

// An arrow key moves every pile alike.
pub proof fn a_nudge_moves_every_pile(
  race: Race,
  start: Scenario,
  pile: Pile,
  candidate: Candidate,
  swing: i16,
  steps: i16,
) {
  require race.has_distinct_ids() and race.piles.has(pile)
  claim if after(race, start, :nudge(candidate, swing, steps)) returns now {
    now.turnout_of(pile) == stepped(start.turnout_of(pile), steps)
      and is_typed_until_moved(pile, start, now)
      and if swing == 0 {
        identical(now.shares, start.shares)
      } else {
        has_swung(race, pile, start, now, candidate, swing)
      }
  }
}
