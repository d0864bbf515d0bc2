// Whether the race is called. The badge and every sentence go by `status`.
import ./race { Race }
import ./standing { contest, is_unreachable }

pub table Status | label: Str {
  open           | "Not settled"
  unconfirmed    | "Check before calling"
  called         | "Unreachable"
}

pub fn status(race: Race) -> Status {
  spec exceeds = contest(race).lead > race.piles.sum(pile => pile.remaining.high)
  claim (result == :open) == not exceeds
  claim (result == :called) == (exceeds and race.is_confirmed)

  if not is_unreachable(race, contest(race)) {
    :open
  } else if race.is_confirmed {
    :called
  } else {
    :unconfirmed
  }
}
