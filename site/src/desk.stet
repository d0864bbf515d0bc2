// Everything that the page keeps.
import json { Json }
import ./drop { Drop, drop_between }
import ./entry { Refusal, with_batch_counted, with_pile }
import ./moves { Move }
import ./race { Pile, Race, max_votes }
import ./returns_table { Table, changes_in, problems_in, with_table }
import ./scenario { Scenario }

pub data Saved { key name: Text, scenario: Scenario }

// `scenario` is the working one, which the sliders show. `drops` has the oldest first.
pub data Desk {
  race: Race,
  scenario: Scenario = Scenario {},
  saved: List<Saved> = [],
  drops: List<Drop> = [],
}

Saved is Json
Desk is Json

// Makes a change that isn't meant to touch the count. The claim is proved of each change that the
// page passes here, including any that's added later.
pub fn Desk.change_scenarios(edit self, make_change: pure fn(edit Desk)) {
  claim identical(@race, old @race) and identical(@drops, old @drops)
  claim every _, shares in @scenario.shares { shares.parts.size == @race.candidates.size }

  make_change(edit self)

  // Another tab may just have changed the lineup, and a desk whose shares don't fit it can't be
  // read.
  count = @race.candidates.size
  @scenario.shares.retain((_, shares) => shares.parts.size == count)
}

// Every slider and every drag comes through here. `start` is the scenario as the gesture began.
pub fn Desk.slide(edit self, start: Scenario, move: Move) {
  // Only the working scenario changes, so the counted votes and the estimates never do.
  claim identical(self, Desk { ..old self, scenario: @scenario })

  // What's proved of `after` holds of the desk.
  claim identical(@scenario, moves.after(@race, start, move))

  @scenario = moves.after(@race, start, move)
}

// Saves the working scenario, in place of any that has the same name.
pub fn Desk.save_scenario(edit self, name: Str) {
  claim identical(self, Desk { ..old self, saved: @saved })
  claim any saved in @saved { saved.name == name and identical(saved.scenario, @scenario) }
  claim every i, other in old @saved { other.name == name or identical(@saved.get(i), some(other)) }

  saved = Saved { name, scenario: @scenario }
  match @saved.find_where(other => other.name == name) {
    some(position) => @saved[position] = saved
    none => @saved.push(saved)
  }
}

// Adds a pile, or corrects the one that was `seen`.
pub fn Desk.put_pile(edit self, seen: Pile?, pile: Pile) {
  claim if fails { identical(self, old self) }
  claim if succeeds {
    has_taken_count(old self, with_pile(old @race, seen, pile), self)
  }

  claim identical(@drops, old @drops)

  @take_count(with_pile(@race, seen, pile))
}

// Counts a batch that was entered by hand, for the pile as it was `seen`.
pub fn Desk.add_batch(edit self, seen: Pile, batch: [Int]) {
  require batch.size == seen.counted.size and batch.all(votes => 0 <= votes <= max_votes)
  claim if fails { identical(self, old self) }
  claim if succeeds {
    has_taken_count_and_drop(old self, with_batch_counted(old @race, seen, batch), self)
  }

  @take_count_and_drop(with_batch_counted(@race, seen, batch))
}

// Applies a whole table, unless the race has changed since it was `seen` in the preview.
pub fn Desk.apply_table(edit self, seen: Race, pasted: Table, accepts_corrections: Bool) {
  require pasted.is_for(seen)
  spec has_a_fall = any update in pasted.updates {
    any candidate, votes in update.totals { votes < seen.piles[update.position].counted[candidate] }
  }

  claim succeeds
    == (old @race == seen
      and problems_in(seen, pasted).is_empty()
      and (accepts_corrections or not has_a_fall))
  claim if fails { identical(self, old self) }
  claim if succeeds {
    has_taken_count_and_drop(old self, with_table(seen, pasted), self)
  }

  if @race != seen { fail Refusal.changed_elsewhere }

  counted = with_table(seen, pasted)
  if not accepts_corrections
      and changes_in(seen, pasted).any(change => change.effect() == :correction) {
    fail Refusal.corrections_not_accepted
  }

  @take_count_and_drop(counted)
}

// The race is `counted`, and every scenario is as it was, but that its typed numbers have followed.
spec fn has_taken_count(before: Desk, counted: Race, after: Desk) -> Bool {
  identical(after.race, counted)
    and identical(after.scenario, before.scenario.following(before.race, counted))
    and after.saved.size == before.saved.size
    and every i, saved in before.saved {
      after.saved[i].name == saved.name
        and identical(after.saved[i].scenario, saved.scenario.following(before.race, counted))
    }
}

// Besides that, any drop in `counted` has joined the earlier ones.
spec fn has_taken_count_and_drop(before: Desk, counted: Race, after: Desk) -> Bool {
  has_taken_count(before, counted, after)
    and match drop_between(before.race, before.scenario, counted) {
      some(drop) => after.drops == before.drops + [drop]
      none => after.drops == before.drops
    }
}

// Batches, tables and edits all come through here, so that no typed number misses a gain.
fn Desk.take_count(edit self, take counted: Race) {
  claim has_taken_count(old self, old counted, self) and identical(@drops, old @drops)

  @scenario = @scenario.following(@race, counted)
  for edit saved in @saved { saved.scenario = saved.scenario.following(@race, counted) }
  @race = counted
}

// A batch or a table also notes the drop that it makes, which an edit doesn't.
fn Desk.take_count_and_drop(edit self, take counted: Race) {
  claim has_taken_count_and_drop(old self, old counted, self)

  if drop_between(@race, @scenario, counted) is some(drop) { @drops.push(drop) }
  @take_count(counted)
}

// Removes a pile, unless it has changed since it was `seen`.
pub fn Desk.remove_pile(edit self, seen: Pile) {
  claim succeeds == (old @race.piles).has(seen)
  claim if fails { identical(self, old self) }
  claim @race.candidates == old @race.candidates and identical(@drops, old @drops)
  claim if succeeds {
    @race.piles == (old @race.piles).filter(pile => pile.id != seen.id)
  }

  claim if succeeds { not @race.is_confirmed }
  claim if (old @race).has_distinct_ids() { @race.has_distinct_ids() }

  if not @race.piles.has(seen) { fail Refusal.changed_elsewhere }

  @race = Race {
    ..@race,
    piles: @race.piles.filter(pile => pile.id != seen.id),
    is_confirmed: false,
  }

  @scenario.keep_only_piles_of(@race)
  for edit saved in @saved { saved.scenario.keep_only_piles_of(@race) }
}

// Confirms the call, unless the piles have changed since they were `seen`.
pub fn Desk.confirm_call(edit self, seen: Race) {
  claim succeeds == (old @race.piles == seen.piles)
  claim if fails { identical(self, old self) }
  claim if succeeds {
    identical(self, Desk { ..old self, race: Race { ..old @race, is_confirmed: true } })
  }

  if @race.piles != seen.piles { fail Refusal.changed_elsewhere }

  @race.is_confirmed = true
}

pub fn Desk.withdraw_call(edit self) {
  claim identical(self, Desk { ..old self, race: Race { ..old @race, is_confirmed: false } })

  @race.is_confirmed = false
}
