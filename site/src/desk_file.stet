// Reads a desk from a file or from the browser's storage. Either may have been edited by hand.
import json
import ./desk { Desk }
import ./race { Race }
import ./scenario { Scenario }

// Each type checks its own limits as it's decoded. What's left is how the parts fit together.
pub fn read_desk(text: Str) -> Desk? {
  claim if result is some(desk) { desk.race.has_distinct_ids() }

  desk = try json.try_decode<Desk>(text)
  piles = desk.race.piles
  if Set.of(piles.map(pile => pile.id)).size < piles.size { return none }
  if Set.of(piles.map(pile => pile.name())).size < piles.size { return none }
  if Set.of(desk.saved.map(saved => saved.name)).size < desk.saved.size { return none }
  if not fits(desk.scenario, desk.race) { return none }
  if not desk.saved.all(saved => fits(saved.scenario, desk.race)) { return none }
  desk
}

fn fits(scenario: Scenario, race: Race) -> Bool {
  scenario.shares.all((_, shares) => shares.parts.size == race.candidates.size)
}
