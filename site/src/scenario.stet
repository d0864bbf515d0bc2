// What the analyst supposes about the uncounted ballots. A scenario holds no candidate's counted
// votes, so it can be laid over the count again whenever that changes.
import json { Json }
import ./race { Estimate, Pile, Race, Votes }
import ./shares { Shares }

pub const full_turnout = 100

// A place in a pile's estimate, from 0 at its low end to 100 at its high end. Unlike a number of
// ballots, it still makes sense after the estimate has been revised.
pub type Turnout = Int where 0 <= it <= full_turnout

// An exact turnout. The pile is expected to finish with `baseline` plus `ballots` votes, so
// whatever it counts above the baseline comes off the ballots. They start as the pile's count and
// the number that was typed, and only `following` and `after_lineup_change` move them.
pub data Typed { ballots: Votes, baseline: Size }

// The maps are keyed by a pile's id, and have only what the analyst has moved. A pile's `typed`
// number takes the place of its step in `turnouts`.
pub data Scenario {
  turnouts: Map<Size, Turnout> = Map(),
  shares: Map<Size, Shares> = Map(),
  typed: Map<Size, Typed> = Map(),
}

// Stored races and files have the baseline under its first name.
Typed is Json { baseline as "counted" }
Scenario is Json

// Where a pile's shares come from until the analyst moves them.
pub type Basis = own_count | district_count | race_count | even_split

pub fn ballots_at(estimate: Estimate, turnout: Turnout) -> Votes {
  claim estimate.low <= result <= estimate.high
  claim if turnout == 0 { result == estimate.low }
  claim if turnout == full_turnout { result == estimate.high }

  // In between, it's that many hundredths of the way up, rounded down.
  claim 0 <= (estimate.high - estimate.low) * turnout - (result - estimate.low) * 100 < 100

  estimate.low + (estimate.high - estimate.low) * turnout / full_turnout
}

pub fn nearest_step(estimate: Estimate, ballots: Votes) -> Turnout {
  require estimate.low < estimate.high and estimate.low <= ballots <= estimate.high

  // It's within half a step, and a half goes up.
  spec range = estimate.high - estimate.low
  claim -range < 2 * (result * range - (ballots - estimate.low) * 100) <= range

  width = estimate.high - estimate.low
  ((ballots - estimate.low) * full_turnout + width / 2) / width
}

// The votes above the baseline, which were among the typed ballots until they were counted.
fn Typed.gained_in(self, pile: Pile) -> Int { max(0, pile.counted.sum() - @baseline) }

// The typed number once a batch, a table or an edit has taken its pile from `before` to `after`.
pub fn Typed.following(self, before: Pile, after: Pile) -> Typed {
  // Every gain comes off, and a fall gives back only what had come off.
  spec rise = after.counted.sum() - before.counted.sum()
  claim result.ballots == @ballots and result.gained_in(after) == max(0, @gained_in(before) + rise)
  claim if rise == 0 { result == self }

  // A count that was corrected to below the baseline brings it down, so that the gain comes off.
  if after.counted.sum() <= before.counted.sum() { return self }
  Typed { ballots: @ballots, baseline: min(@baseline, before.counted.sum()) }
}

// The typed number once a change of candidates has left the pile `before` with `total` votes. A
// removed candidate's votes aren't a fall, so the baseline goes down with them, and the gain stays.
pub fn Typed.after_lineup_change(self, before: Pile, total: Int) -> Typed {
  if total == before.counted.sum() { return self }

  gained = @gained_in(before)
  if gained <= total { return Typed { ballots: @ballots, baseline: total - gained } }

  // No fall could give back more than the new total, so the rest of the gain comes off for good.
  Typed { ballots: max(0, @ballots - (gained - total)), baseline: 0 }
}

// The estimate may have been revised since, and no projection goes outside it.
fn Typed.ballots_in(self, pile: Pile) -> Votes {
  (@ballots - @gained_in(pile)).clamp(pile.remaining.low, pile.remaining.high)
}

pub fn Scenario.is_untouched(self) -> Bool {
  @turnouts.is_empty() and @shares.is_empty() and @typed.is_empty()
}

// Where the pile's slider sits.
pub fn Scenario.turnout_of(self, pile: Pile) -> Turnout {
  claim if @typed.get(pile.id) is some(typed) and pile.remaining.low < pile.remaining.high {
    result == nearest_step(pile.remaining, typed.ballots_in(pile))
  } else if @turnouts.get(pile.id) is some(chosen) {
    result == chosen
  } else {
    result == 50
  }

  if @typed.get(pile.id) is some(typed) and pile.remaining.low < pile.remaining.high {
    return nearest_step(pile.remaining, typed.ballots_in(pile))
  }

  @turnouts.get(pile.id) else (full_turnout / 2)
}

pub fn Scenario.ballots_of(self, pile: Pile) -> Votes {
  claim pile.remaining.low <= result <= pile.remaining.high
  claim if not @typed.has(pile.id) { result == ballots_at(pile.remaining, @turnout_of(pile)) }

  // A typed number is exact, less any votes gained since, or else as near as the estimate allows.
  claim if @typed.get(pile.id) is some(typed) {
    left = typed.ballots - max(0, pile.counted.sum() - typed.baseline)
    result == max(pile.remaining.low, min(pile.remaining.high, left))
  }

  // No ballot is both counted and projected: unless its lowest estimate says so, the pile never
  // finishes larger than the typed number made it.
  claim if @typed.get(pile.id) is some(typed) and result > pile.remaining.low {
    pile.counted.sum() + result <= typed.baseline + typed.ballots
  }

  match @typed.get(pile.id) {
    some(typed) => typed.ballots_in(pile)
    none => ballots_at(pile.remaining, @turnout_of(pile))
  }
}

pub fn Scenario.shares_of(self, race: Race, pile: Pile) -> Shares {
  require pile.counted.size == race.candidates.size
  claim result.parts.size == race.candidates.size
  claim if @shares.get(pile.id) is some(chosen) and chosen.parts.size == race.candidates.size {
    result == chosen
  } else {
    result == Shares.of_votes(nearest_count(race, pile).1)
  }

  match @shares.get(pile.id) {
    some(chosen) if chosen.parts.size == race.candidates.size => chosen
    else => Shares.of_votes(nearest_count(race, pile).1)
  }
}

// The scenario once the count has changed. `after` has the same piles in the same order, and then
// any new ones.
pub fn Scenario.following(self, before: Race, after: Race) -> Scenario {
  require before.piles.size <= after.piles.size
  claim identical(result, Scenario { ..self, typed: result.typed })
  claim if before.has_distinct_ids() {
    every at, pile in before.piles {
      result.typed.get(pile.id)
        == @typed.get(pile.id).map(typed => typed.following(pile, after.piles[at]))
    }
  }

  var scenario = copy self
  for at, pile in before.piles {
    typed = @typed.get(pile.id) else continue
    scenario.typed[pile.id] = typed.following(pile, after.piles[at])
  }

  scenario
}

// A pile that has gone has to be forgotten, since a later one may be given its id.
pub fn Scenario.keep_only_piles_of(edit self, race: Race) {
  @turnouts.retain((id, _) => race.position_of(id) is not none)
  @shares.retain((id, _) => race.position_of(id) is not none)
  @typed.retain((id, _) => race.position_of(id) is not none)
}

// Finds the counted votes that say the most about a pile, which may have none of its own yet.
pub fn nearest_count(race: Race, pile: Pile) -> (Basis, List<Int>) {
  if pile.counted.sum() > 0 { return (:own_count, pile.counted) }

  count = race.candidates.size
  neighbors = race.piles.filter(other => other.district == pile.district)
  in_district = List.filled_by(count, candidate => neighbors.sum(other => other.counted[candidate]))
  if in_district.sum() > 0 { return (:district_count, in_district) }

  in_race = List.filled_by(count, candidate => race.counted_for(candidate))
  if in_race.sum() > 0 { (:race_count, in_race) } else { (:even_split, List.filled(count, 1)) }
}
