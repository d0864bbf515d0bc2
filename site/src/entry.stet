// The rules for entering the count.
import ./call { a_call_outlasts_batches, is_as_a_batch_leaves_it, status }
import ./district { is_duplicate, share_a_district, spelling_given }
import ./race { Pile, Race, max_votes }
import ./remaining { left_after_batch }
import ./standing { contest }

pub table Refusal          | reason: Str {
  duplicate_pile           | "That district already has a pile of that type."
  changed_elsewhere        | "This has been changed in another tab. Cancel, and open it again."
  batch_too_large          | "That's more than the highest estimate. Edit the pile's estimate first."
  call_withdrawn           | "That's more than the highest estimate, so the call is withdrawn. Edit the pile's estimate first."
  too_many_votes           | "A pile can't hold more than 999,999,999 votes for one candidate."
  table_has_problems       | "Mend every problem first."
  rise_withdrew_call       | "A rise is above its pile's highest estimate, so the call is withdrawn."
  corrections_not_accepted | "Tick \"Accept corrections\" if the totals that fall are right."
}

// Moves newly counted votes out of what's left, and into the count. A batch that's larger than the
// highest estimate shows that estimate to be wrong. Taking it would leave an estimate of zero that
// nobody entered, and the lead might be called on that, so it's refused.
pub fn with_batch(pile: Pile, batch: [Int]) -> Pile {
  require batch.size == pile.counted.size and batch.all(votes => 0 <= votes <= max_votes)
  spec fits = every i in 0..batch.size { pile.counted[i] + batch[i] <= max_votes }
  claim succeeds == (batch.sum() <= pile.remaining.high and fits)
  claim if succeeds { result.remaining.high == pile.remaining.high - batch.sum() }
  claim if succeeds {
    result.remaining.low == max(0, pile.remaining.low - batch.sum())
  }

  claim if succeeds {
    result == Pile { ..pile, counted: result.counted, remaining: result.remaining }
  }

  claim if succeeds {
    result.counted.size == batch.size
      and every i in 0..batch.size { result.counted[i] == pile.counted[i] + batch[i] }
  }

  remaining = left_after_batch(pile, batch) else fail Refusal.batch_too_large
  counted = List.filled_by(batch.size, i => pile.counted[i] + batch[i])
  if counted.any(votes => votes > max_votes) { fail Refusal.too_many_votes }

  Pile { ..pile, counted, remaining }
}

// Two piles may differ in their district's spelling and area, and still be the same count.
spec fn is_same_count(first: Pile, second: Pile) -> Bool {
  first.kind == second.kind
    and first.counted == second.counted
    and first.remaining == second.remaining
    and share_a_district(first, second)
}

// Adds a batch to the race's pile `seen`, which is how it stood when the analyst began to type.
pub fn with_batch_counted(race: Race, seen: Pile, batch: [Int]) -> Race {
  require batch.size == seen.counted.size and batch.all(votes => 0 <= votes <= max_votes)
  claim if succeeds {
    result.candidates == race.candidates and result.piles.size == race.piles.size
  }

  // The race gains just the batch's votes, and its highest estimate falls by just as many.
  claim if succeeds {
    batch.size == race.candidates.size and every candidate, votes in batch {
      result.piles.sum(pile => pile.counted[candidate])
        == race.piles.sum(pile => pile.counted[candidate]) + votes
    }
  }

  claim if succeeds {
    result.piles.sum(pile => pile.remaining.high)
      == race.piles.sum(pile => pile.remaining.high) - batch.sum()
  }

  claim if succeeds {
    every i, other in race.piles { other == seen or result.piles[i] == other }
  }

  claim if succeeds {
    every i, pile in race.piles { is_as_a_batch_leaves_it(pile, result.piles[i]) }
  }

  claim if succeeds and race.has_distinct_ids() { result.has_distinct_ids() }

  // A batch leaves a race confirmed just when it was called.
  claim if succeeds { result.is_confirmed == (status(race) == :called) }

  position = race.piles.find(seen) else fail Refusal.changed_elsewhere
  var piles = copy race.piles
  piles[position] = with_batch(seen, batch)

  // A file may be confirmed and yet have too small a lead, and that mustn't turn into a call.
  Race { ..copy race, piles, is_confirmed: status(race) == :called }
}

// Puts `pile` in place of `seen`, which is how it stood when the analyst began to edit it. Without
// a `seen`, it's added under a new id. Its area becomes that of its whole district, and
// district.stet says which spelling does.
pub fn with_pile(race: Race, seen: Pile?, pile: Pile) -> Race {
  claim if succeeds {
    result.title == race.title and result.candidates == race.candidates
  }

  claim if succeeds {
    result.piles.size == race.piles.size + if seen is none { 1 } else { 0 }
  }

  claim if succeeds and race.has_distinct_ids() { result.has_distinct_ids() }

  // Every pile keeps its id, and the others keep their votes and their estimates.
  claim if succeeds {
    every i, other in race.piles {
      result.piles[i].id == other.id and (seen == other or is_same_count(result.piles[i], other))
    }
  }

  // The pile is entered as it was given, unless that would overwrite a change that wasn't seen.
  claim if succeeds and seen is none { is_same_count(result.piles[race.piles.size], pile) }
  claim if succeeds and seen is some(original) {
    race.piles.find(original) is some(position) and every i, other in race.piles {
      is_same_count(result.piles[i], if i == position { pile } else { other })
    }
  }

  // A confirmation stands just when every vote and estimate is as it was.
  claim if succeeds {
    result.is_confirmed
      == (race.is_confirmed
        and result.piles.size == race.piles.size
        and every i, other in race.piles {
          result.piles[i].counted == other.counted and result.piles[i].remaining == other.remaining
        })
  }

  if is_out_of_date(race, seen, pile) { fail Refusal.changed_elsewhere }
  if is_duplicate(race, seen, pile) { fail Refusal.duplicate_pile }

  spelling = spelling_given(race, seen, pile)
  var piles = placed(race.piles, seen, Pile { ..pile, district: spelling.name })
  for edit other in piles {
    if not share_a_district(other, pile) { continue }
    other.area = pile.area
    if spelling.is_for_all { other.district = spelling.name }
  }

  Race { ..copy race, piles, is_confirmed: race.is_confirmed and has_same_figures(seen, pile) }
}

// Whether the candidates, or the pile that was `seen`, have changed since the form opened.
fn is_out_of_date(race: Race, seen: Pile?, pile: Pile) -> Bool {
  pile.counted.size != race.candidates.size
    or (seen is some(original) and not race.piles.has(original))
}

// `pile` takes the place and the id of `seen`, or else goes last under a new id.
fn placed(take piles: List<Pile>, seen: Pile?, pile: Pile) -> List<Pile> {
  if seen is some(original) {
    position = piles.find(original) else panic("an edit that's out of date is refused first")
    piles[position] = Pile { ..pile, id: original.id }
  } else {
    piles.push(Pile { ..pile, id: unused_id(piles) })
  }

  piles
}

fn has_same_figures(seen: Pile?, pile: Pile) -> Bool {
  seen?.counted == pile.counted and seen?.remaining == pile.remaining
}

pub fn unused_id(piles: [Pile]) -> Size {
  claim every pile in piles { pile.id != result }

  var id: Size = piles.size
  while piles.any(pile => pile.id == id) { id += 1 }
  id
}

// The harm to rule out is a call that a batch makes, ends or passes to another candidate.
pub proof fn a_batch_leaves_the_call_as_it_was(race: Race, seen: Pile, batch: [Int]) {
  require batch.size == seen.counted.size and batch.all(votes => 0 <= votes <= max_votes)
  claim if with_batch_counted(race, seen, batch) returns after {
    (status(after) == :called) == (status(race) == :called)
      and if status(race) == :called { contest(after).leader == contest(race).leader }
  }

  if with_batch_counted(race, seen, batch) returns after and status(race) == :called {
    a_call_outlasts_batches(race, after)
  }
}
