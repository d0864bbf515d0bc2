// Renames, adds and removes candidates, keeping each one's votes and shares with them.
import ./desk { Desk, Saved }
import ./names { is_same_name }
import ./race { Candidate, Pile, Race }
import ./scenario { Scenario }
import ./shares { Shares }

// `was` is the candidate's position in the old lineup, or none for a newcomer.
pub data Entrant { name: Text = "", was: Candidate? = none }

pub fn problem_with(
  title: Str,
  lineup: [Entrant],
  is_same: fn(Str, Str) -> Bool = is_same_name,
) -> Text? {
  if title.is_empty() { return "Give the race a title." }
  for entrant in lineup {
    if entrant.name.is_empty() { return "Give every candidate a name." }
    if lineup.count(other => is_same(other.name, entrant.name)) > 1 {
      return "Two candidates are named {entrant.name}."
    }
  }

  none
}

pub fn with_lineup(desk: Desk, title: Str, lineup: [Entrant]) -> Desk {
  claim result.race.title == title and result.race.candidates.size == lineup.size
  claim every candidate, entrant in lineup { result.race.candidates[candidate] == entrant.name }
  claim result.race.piles.size == desk.race.piles.size
  claim if desk.race.has_distinct_ids() { result.race.has_distinct_ids() }

  // In every pile, a candidate keeps their votes and a newcomer has none. The rest of it is
  // unchanged.
  claim every i, pile in desk.race.piles {
    now = result.race.piles[i]
    now == Pile { ..pile, counted: now.counted } and every candidate, entrant in lineup {
      if entrant.was is some(was) {
        was < pile.counted.size and now.counted[candidate] == pile.counted[was]
      } else {
        now.counted[candidate] == 0
      }
    }
  }

  // A confirmation stands just when no candidate is added or removed.
  claim result.race.is_confirmed
    == (desk.race.is_confirmed
      and lineup.size == desk.race.candidates.size
      and every candidate, entrant in lineup { entrant.was == candidate })

  // No scenario is lost, and each keeps its turnouts.
  claim result.scenario.turnouts == desk.scenario.turnouts and result.saved.size == desk.saved.size
  claim every i, saved in desk.saved {
    result.saved[i].name == saved.name
      and result.saved[i].scenario.turnouts == saved.scenario.turnouts
  }

  // A drop keeps the names that it had.
  claim identical(result.drops, desk.drops)

  Desk {
    race: Race {
      title,
      candidates: lineup.map(entrant => entrant.name),
      piles: desk.race.piles.map(pile => Pile {
        ..pile,
        counted: carried_over(pile.counted, lineup),
      }),
      is_confirmed: desk.race.is_confirmed and keeps_every_place(lineup, desk.race.candidates.size),
    },
    scenario: recast(desk.scenario, desk.race, lineup),
    saved: desk.saved.map(saved => Saved {
      ..saved,
      scenario: recast(saved.scenario, desk.race, lineup),
    }),
    drops: copy desk.drops,
  }
}

// A newcomer starts at zero.
fn carried_over(numbers: [Int], lineup: [Entrant]) -> List<Int> {
  lineup.map(entrant => if entrant.was is some(position) { numbers[position] } else { 0 })
}

// A removed candidate's share goes to the rest. If they had it all, the pile follows its count
// again.
fn recast(scenario: Scenario, race: Race, lineup: [Entrant]) -> Scenario {
  var shares = Map<Size, Shares>()
  for id, chosen in scenario.shares {
    kept = carried_over(chosen.parts, lineup)
    if keeps_every_place(lineup, chosen.parts.size) {
      shares[id] = chosen
    } else if kept.sum() > 0 {
      shares[id] = Shares.of_votes(kept)
    }
  }

  var typed = copy scenario.typed
  for pile in race.piles {
    number = copy typed.get(pile.id) else continue
    typed[pile.id] = number.after_lineup_change(pile, carried_over(pile.counted, lineup).sum())
  }

  Scenario { ..copy scenario, shares, typed }
}

fn keeps_every_place(lineup: [Entrant], count: Size) -> Bool {
  lineup.map(entrant => entrant.was) == List<Candidate?>.filled_by(count, at => at)
}
