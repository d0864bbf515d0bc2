// Reads a desk from a file or from the browser's storage. Either may have been edited by hand.
import json
import ./desk { Desk }
import ./lineup { Entrant, problem_with }
import ./names { is_same_in_a_file }
import ./race { Pile, Race }
import ./scenario { Scenario }

// A file has to keep the rules that the forms do, except about spacing.
pub fn read_desk(text: Str) -> Desk? {
  claim if result is some(desk) { desk.race.has_distinct_ids() }

  desk = try read_stored_desk(text)
  (race, piles) = (desk.race, desk.race.piles)
  lineup = race.candidates.map(name => Entrant { name })
  if problem_with(race.title, lineup, is_same: is_same_in_a_file) is not none { return none }

  if piles.any(pile => pile.district.is_blank() or piles.any(other => clash(pile, other))) {
    return none
  }

  desk
}

// Each type checks its own limits as it's decoded. What's left is how the parts fit together. A
// stored race is kept even if its names clash, since those can be put right on the page.
pub fn read_stored_desk(text: Str) -> Desk? {
  claim if result is some(desk) { desk.race.has_distinct_ids() }

  var desk = try json.try_decode<Desk>(text)
  desk.scenario.keep_only_piles_of(desk.race)
  for edit saved in desk.saved { saved.scenario.keep_only_piles_of(desk.race) }

  piles = desk.race.piles
  if Set.of(piles.map(pile => pile.id)).size < piles.size { return none }
  if Set.of(piles.map(pile => pile.name())).size < piles.size { return none }
  if Set.of(desk.saved.map(saved => saved.name)).size < desk.saved.size { return none }
  if not fits(desk.scenario, desk.race) { return none }
  if not desk.saved.all(saved => fits(saved.scenario, desk.race)) { return none }
  desk
}

// A district has one spelling, one area, and one pile of each type.
fn clash(pile: Pile, other: Pile) -> Bool {
  pile.id != other.id
    and is_same_in_a_file(pile.district, other.district)
    and (pile.district != other.district or pile.area != other.area or pile.kind == other.kind)
}

fn fits(scenario: Scenario, race: Race) -> Bool {
  scenario.shares.all((_, shares) => shares.parts.size == race.candidates.size)
}
