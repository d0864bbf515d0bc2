// What a table of running totals does to the count.
import ./call { a_call_outlasts_batches, is_as_a_batch_leaves_it, status }
import ./drop { is_batch }
import ./entry { Refusal, unused_id }
import ./figures { vote_count }
import ./race { Estimate, Pile, Race, max_votes }
import ./remaining { left_after, left_after_row, net_rise }
import ./standing { contest }

pub data Problem { line: Size, reason: Text }

pub fn Problem.new(line: Size, reason: Str) -> Problem { Problem { line, reason } }

// A row for the race's pile at `position`. Its estimate, if it has one, is what's left after its
// totals.
pub data Update { line: Size, position: Size, totals: List<Int>, estimate: Estimate? }
  where totals.all(votes => 0 <= votes <= max_votes)

// A row for a pile that the race doesn't have.
pub data Addition { line: Size, pile: Pile }

// A table as it was read for one race, with the problems that were found in reading it.
pub data Table {
  updates: List<Update> = [],
  additions: List<Addition> = [],
  problems: List<Problem> = [],
}
  where not problems.is_empty()
    or Set.of(updates.map(update => update.position)).size == updates.size

pub fn Table.is_for(self, race: Race) -> Bool {
  @updates.all(
    update => update.position < race.piles.size and update.totals.size == race.candidates.size
  ) and @additions.all(addition => addition.pile.counted.size == race.candidates.size)
}

// The pile as a row leaves it, or none if the row can't be taken without new estimates.
fn updated(pile: Pile, update: Update) -> Pile? {
  claim if result is some(after) { is_as_listed(pile, update, after) }
  claim (result is none)
    == (update.estimate is none
      and not (0 <= pile.counted.sum() + pile.remaining.high - update.totals.sum() <= max_votes))

  remaining = try left_after_row(pile, update.totals, update.estimate)
  Pile { ..copy pile, counted: update.totals, remaining }
}

// Every problem with the table, in the order of its lines.
pub fn problems_in(race: Race, pasted: Table) -> List<Problem> {
  require pasted.is_for(race)

  misfits = pasted.updates.filter(update => updated(race.piles[update.position], update) is none)
  (pasted.problems + misfits.map(update => explain(race.piles[update.position], update))).sorted_by(
    problem => problem.line
  )
}

fn explain(pile: Pile, misfit: Update) -> Problem {
  rise = net_rise(pile, misfit.totals)
  reason: Text = if rise > 0 {
    "A rise of {vote_count(rise)} is above this pile's highest estimate of {pile.remaining.high.with_commas()}."
  } else {
    "A fall of {vote_count(-rise)} would take this pile's highest estimate past 999,999,999."
  }

  Problem(misfit.line, "{reason} Give Lowest and Highest for what's left.")
}

// Whether a row shows that a call rests on too low an estimate, whatever else is wrong.
pub fn Table.upsets_call(self, race: Race) -> Bool {
  require @is_for(race)

  status(race) == :called and @updates.any(update => {
    pile = race.piles[update.position]
    update.estimate is none and net_rise(pile, update.totals) > pile.remaining.high
  })
}

// The pile has its row's totals. Unless the row gives estimates, its counted votes plus its highest
// estimate are as before, and its lowest is lowered only by a net rise.
spec fn is_as_listed(before: Pile, update: Update, after: Pile) -> Bool {
  rise = after.counted.sum() - before.counted.sum()
  after == Pile { ..before, counted: update.totals, remaining: after.remaining }
    and if update.estimate is some(given) {
      after.remaining == given
    } else {
      after.counted.sum() + after.remaining.high == before.counted.sum() + before.remaining.high
        and after.remaining.low
          == if rise > 0 { max(0, before.remaining.low - rise) } else { before.remaining.low }
    }
}

// The race once the whole table is applied. The preview shows this, and Apply saves it.
pub fn with_table(race: Race, pasted: Table) -> Race {
  require pasted.is_for(race)
  claim succeeds == problems_in(race, pasted).is_empty()
  claim if succeeds {
    result.title == race.title and result.candidates == race.candidates
  }

  claim if succeeds { result.piles.size == race.piles.size + pasted.additions.size }
  claim if succeeds and race.has_distinct_ids() { result.has_distinct_ids() }

  // Each listed pile is as its row says, and every other is as it was.
  claim if succeeds {
    every update in pasted.updates {
      is_as_listed(race.piles[update.position], update, result.piles[update.position])
    }
  }

  claim if succeeds {
    every position, pile in race.piles {
      result.piles[position] == pile or any update in pasted.updates { update.position == position }
    }
  }

  claim if succeeds {
    every i, addition in pasted.additions {
      added = result.piles[race.piles.size + i]
      added == Pile { ..addition.pile, id: added.id }
    }
  }

  // A table that changes anything leaves the race confirmed just when it was called, and every
  // pile is unchanged or as a batch that fits would leave it.
  claim if succeeds and result.piles == race.piles { result == race }
  claim if succeeds and result.piles != race.piles {
    result.is_confirmed
      == (status(race) == :called
        and pasted.additions.is_empty()
        and every position, pile in race.piles {
          is_as_a_batch_leaves_it(pile, result.piles[position])
        })
  }

  if not pasted.problems.is_empty() { fail Refusal.table_has_problems }

  var piles = copy race.piles
  for update in pasted.updates {
    invariant piles.size == race.piles.size
      and every i, pile in piles { pile.id == race.piles[i].id }

    piles[update.position] =
      updated(race.piles[update.position], update) else fail Refusal.table_has_problems
  }

  for addition in pasted.additions { piles.push(Pile { ..addition.pile, id: unused_id(piles) }) }

  if piles == race.piles { return race }

  // As with a batch, a file that's confirmed with too small a lead mustn't turn into a call.
  is_confirmed = status(race) == :called
    and pasted.additions.is_empty()
    and pasted.updates.all(
      update => keeps_a_call(race.piles[update.position], piles[update.position])
    )
  Race { ..copy race, piles, is_confirmed }
}

// Whether a pile is unchanged, or as a batch that fits would leave it.
fn keeps_a_call(before: Pile, after: Pile) -> Bool {
  require before.counted.size == after.counted.size
  claim result == is_as_a_batch_leaves_it(before, after)

  (after.counted == before.counted or is_batch(before, after))
    and left_after(before.remaining, net_rise(before, after.counted)) == after.remaining
}

pub table Effect | label: Str {
  unchanged      | "Unchanged"
  batch          | "Batch"
  correction     | "Correction"
  new_estimates  | "New estimates"
  new_pile       | "New pile"
}

// One row of the preview.
pub data Change { line: Size, before: Pile?, after: Pile }

pub fn Change.effect(self) -> Effect {
  before = @before else return :new_pile
  if before.counted == @after.counted {
    if before.remaining == @after.remaining { :unchanged } else { :new_estimates }
  } else if is_batch(before, @after) {
    :batch
  } else {
    :correction
  }
}

// What each row would do, apart from those that can't be taken.
pub fn changes_in(race: Race, pasted: Table) -> List<Change> {
  require pasted.is_for(race)

  to_known_piles = pasted.updates.filter_map(update => {
    before = race.piles[update.position]
    Change { line: update.line, before, after: try updated(before, update) }
  })

  to_known_piles + pasted.additions.map(addition => Change {
    line: addition.line,
    before: none,
    after: addition.pile,
  })
}

// The harm to rule out is a call that nobody confirmed, or one that passes to another candidate.
pub proof fn a_table_makes_no_call(race: Race, pasted: Table) {
  require pasted.is_for(race)
  claim if with_table(race, pasted) returns after {
    if status(after) == :called {
      status(race) == :called and contest(after).leader == contest(race).leader
    }
  }

  // Nor does a call end, so long as its confirmation stands.
  claim if with_table(race, pasted) returns after {
    if status(race) == :called and after.is_confirmed { status(after) == :called }
  }

  if with_table(race, pasted) returns after and after.piles != race.piles and after.is_confirmed {
    a_call_outlasts_batches(race, after)
  }
}

pub proof fn every_row_is_applied_as_previewed(race: Race, pasted: Table) {
  require pasted.is_for(race)
  claim if with_table(race, pasted) returns after {
    changes = changes_in(race, pasted)
    changes.size == pasted.updates.size + pasted.additions.size
      and (every i, update in pasted.updates {
        changes[i].before == race.piles[update.position]
          and changes[i].after == after.piles[update.position]
      })
      and every i in 0..pasted.additions.size {
        (change, added) = (changes[pasted.updates.size + i], after.piles[race.piles.size + i])
        change.before is none and added == Pile { ..change.after, id: added.id }
      }
  }
}
