// Whether the race is called. The badge and every sentence go by `status`.
import ./race { Pile, Race }
import ./standing { contest, is_unreachable, total_for }

part proofs/call

pub table Status | label: Str {
  open           | "Not settled"
  unconfirmed    | "Check before calling"
  called         | "Unreachable"
}

pub fn status(race: Race) -> Status {
  spec exceeds = contest(race).lead > race.piles.sum(pile => pile.remaining.high)
  claim (result == :open) == not exceeds
  claim (result == :called) == (exceeds and race.is_confirmed)

  if not is_unreachable(race, contest(race)) {
    :open
  } else if race.is_confirmed {
    :called
  } else {
    :unconfirmed
  }
}

// Whether going from `before` to `after` makes a call that wasn't there. A new title leaves the
// piles alone and a batch leaves the names alone, so a race that differs in both has another call.
pub fn is_new_call(before: Race, after: Race) -> Bool {
  has_same_names = before.title == after.title and before.candidates == after.candidates
  is_same_race = has_same_names or before.piles == after.piles
  has_same_leader = contest(before).leader == contest(after).leader
  status(after) == :called and not (status(before) == :called and is_same_race and has_same_leader)
}

// Whether a batch for the pile `seen` shows that a call rests on too low an estimate. It goes by
// the pile's latest estimate, which another tab may have changed.
pub fn is_upset_by(race: Race, seen: Pile, batch: [Int]) -> Bool {
  status(race) == :called
    and race.piles.any(pile => pile.name() == seen.name() and batch.sum() > pile.remaining.high)
}

// The pile has taken a batch that fits, which may be empty. A call outlasts such a change.
pub spec fn is_as_a_batch_leaves_it(before: Pile, after: Pile) -> Bool {
  size = after.counted.sum() - before.counted.sum()
  after.counted.size == before.counted.size
    and (every candidate, votes in before.counted { after.counted[candidate] >= votes })
    and after.remaining.high == before.remaining.high - size
    and after.remaining.low == max(0, before.remaining.low - size)
}
