// The rules for entering the count.
import unicode
import ./race { Estimate, Pile, Race, max_votes }

pub table Refusal   | reason: Str {
  duplicate_pile    | "That district already has a pile of that type."
  changed_elsewhere | "This has been changed in another tab. Cancel, and open it again."
  batch_too_large   | "That's more than the highest estimate. Edit the pile's estimate first."
  too_many_votes    | "A pile can't hold more than 999,999,999 votes for one candidate."
}

// Moves newly counted votes out of what's left, and into the count. A batch that's larger than the
// highest estimate shows that estimate to be wrong. Taking it would leave an estimate of zero that
// nobody entered, and the lead might be called on that, so it's refused.
pub fn with_batch(pile: Pile, batch: [Int]) -> Pile {
  require batch.size == pile.counted.size and batch.all(votes => 0 <= votes <= max_votes)
  spec fits = every i in 0..batch.size { pile.counted[i] + batch[i] <= max_votes }
  claim succeeds == (batch.sum() <= pile.remaining.high and fits)
  claim if succeeds { result.remaining.high == pile.remaining.high - batch.sum() }
  claim if succeeds {
    result.counted.size == batch.size
      and every i in 0..batch.size { result.counted[i] == pile.counted[i] + batch[i] }
  }

  size = batch.sum()
  if size > pile.remaining.high { fail Refusal.batch_too_large }

  counted = List.filled_by(batch.size, i => pile.counted[i] + batch[i])
  if counted.any(votes => votes > max_votes) { fail Refusal.too_many_votes }

  remaining = Estimate { low: max(0, pile.remaining.low - size), high: pile.remaining.high - size }
  Pile { ..pile, counted, remaining }
}

// Puts `pile` in place of `seen`, which is how it stood when the analyst began to edit it. Without
// a `seen`, it's added under a new id. Its area and its spelling become those of its whole
// district.
pub fn with_pile(race: Race, seen: Pile?, pile: Pile) -> Race {
  if pile.counted.size != race.candidates.size { fail Refusal.changed_elsewhere }

  var piles = copy race.piles
  if seen is some(original) {
    position = piles.find(original) else fail Refusal.changed_elsewhere
    piles[position] = Pile { ..pile, id: original.id }
  } else {
    piles.push(Pile { ..pile, id: piles.map(other => other.id + 1).max() else 0 })
  }

  if piles.count(other => share_a_district(other, pile) and other.kind == pile.kind) > 1 {
    fail Refusal.duplicate_pile
  }

  for edit other in piles {
    if share_a_district(other, pile) { (other.district, other.area) = (pile.district, pile.area) }
  }

  Race { ..copy race, piles }
}

fn share_a_district(first: Pile, second: Pile) -> Bool {
  is_same_name(first.district, second.district)
}

pub fn is_same_name(first: Str, second: Str) -> Bool {
  unicode.name_key(first) == unicode.name_key(second)
}
