import ./drawn { DrawnRace }
import ./lineup { Entrant, with_lineup }
import ./race { Estimate }
import ./returns_table { Update }

// Each way for a pile's count to change. The numbers are added to its first two totals.
type Step = batch(u8, u8) | by_table(i8, i8) | by_edit(i8, i8) | replace_a_candidate

fn take_step(edit desk: Desk, position: Size, step: Step) {
  (race, pile) = (copy desk.race, copy desk.race.piles[position])
  var totals = copy pile.counted
  match step {
    :batch(first, second) => {
      var batch = List.filled(totals.size, 0)
      (batch[0], batch[1]) = (first, second)
      if batch.sum() <= pile.remaining.high { desk.add_batch(pile, batch) }
    }
    :by_table(first, second) | :by_edit(first, second) => {
      (totals[0], totals[1]) = (max(0, totals[0] + first), max(0, totals[1] + second))

      // This is wide enough to hide nothing.
      remaining = Estimate { low: 0, high: 1000 }
      if step is :by_edit(_, _) {
        desk.put_pile(pile, Pile { ..pile, counted: totals, remaining })
      } else {
        update = Update { line: 2, position, totals, estimate: remaining }
        desk.apply_table(race, Table { updates: [update] }, true)
      }
    }
    :replace_a_candidate => {
      kept = List.filled_by(totals.size - 1, at => Entrant { name: "Number {at}", was: at + 1 })
      desk = with_lineup(desk, race.title, kept + [Entrant { name: "Newcomer" }])
    }
  }
}

test "every gain comes off a typed number, and a fall gives back just what had come off" (
  drawn: DrawnRace,
  steps: List<(u8, Step)>,
) {
  (race, scenario) = (drawn.race(), drawn.scenario())
  var desk = Desk { race, scenario, saved: [Saved { name: "Kept", scenario }] }
  var came_off = race.piles.map(
    pile => max(0, pile.counted.sum() - (scenario.typed.get(pile.id)?.baseline else 0))
  )

  for (picked, step) in steps {
    position = picked % race.piles.size
    before = desk.race.piles[position].counted.sum()
    take_step(edit desk, position, step)
    if step != :replace_a_candidate {
      rise = desk.race.piles[position].counted.sum() - before
      came_off[position] = max(0, came_off[position] + rise)
    }

    for at, pile in desk.race.piles {
      left = (scenario.typed.get(pile.id) else continue).ballots - came_off[at]
      for now in [desk.scenario, desk.saved[0].scenario] {
        expect now.ballots_of(pile) == left.clamp(pile.remaining.low, pile.remaining.high)
      }
    }
  }
}
