// Races and scenarios for tests with generated inputs. The piles are small, so that rounding, ties
// and leads near the estimate come up often.
import ./race { Area, Estimate, Kind, Pile, Race, max_candidates }
import ./scenario { Scenario, Turnout, Typed }
import ./shares { Shares }

const names: List<Text> = ["Ames", "Bell", "Cruz", "Dunn", "Egan", "Ford"]

table District | label: Str | area: Area {
  harbor       | "Harbor"   | :city
  mill         | "Mill"     | :city
  vale         | "Vale"     | :rural
}

type CandidateCount = Int where 2 <= it <= max_candidates

// `turnout` and `weights` are where the pile's sliders stand, if they've been moved. `typed` is a
// number of ballots and how far the count has risen since, and may be outside the estimate.
type DrawnPile {
  district: District,
  kind: Kind,
  counted: [u8; 6],
  low: u8,
  spread: u8,
  turnout: Turnout?,
  weights: [u8; 6]?,
  typed: (u8, i8)?,
}

type DrawnPiles = List<DrawnPile> where 1 <= it.size <= 5

pub type DrawnRace { candidates: CandidateCount, piles: DrawnPiles }

// A second pile of one type in a district is left out, since the page refuses it.
pub fn DrawnRace.race(self) -> Race {
  var piles = List<Pile>()
  for at, drawn in @piles {
    pile = Pile {
      id: id_at(at),
      district: drawn.district.label,
      area: drawn.district.area,
      kind: drawn.kind,
      counted: drawn.counted[..@candidates].map(votes => Int(votes)),
      remaining: Estimate { low: drawn.low, high: Int(drawn.low) + drawn.spread },
    }

    if piles.all(other => other.name() != pile.name()) { piles.push(pile) }
  }

  Race { title: "Mayor", candidates: names[..@candidates], piles }
}

pub fn DrawnRace.scenario(self) -> Scenario {
  var scenario = Scenario {}
  for at, drawn in @piles {
    if drawn.turnout is some(turnout) { scenario.turnouts[id_at(at)] = turnout }
    if drawn.typed is some((ballots, gained)) {
      baseline = max(0, drawn.counted[..@candidates].sum(votes => Int(votes)) - gained)
      scenario.typed[id_at(at)] = Typed { ballots: Int(drawn.low) + ballots, baseline }
    }

    weights = (drawn.weights else continue)[..@candidates].map(weight => Int(weight))
    if weights.sum() > 0 { scenario.shares[id_at(at)] = Shares.of_votes(weights) }
  }

  scenario
}

// The ids aren't in order, so that taking one for a position shows.
fn id_at(position: Size) -> Size { (3 * position + 2) % 7 }

// Each candidate's counted votes. This and the next two share no code with the page.
pub fn counted_totals(race: Race) -> List<Int> {
  var totals = List.filled(race.candidates.size, 0)
  for pile in race.piles {
    for candidate, votes in pile.counted { totals[candidate] += votes }
  }

  totals
}

pub fn is_beyond_every_rival(race: Race) -> Bool {
  totals = counted_totals(race).sorted().reversed()
  totals[0] > totals[1] + race.piles.sum(pile => pile.remaining.high)
}

// Adds votes until `leader` is ahead of the best rival by the highest estimate, plus `excess`.
pub fn with_lead_near_the_estimate(take race: Race, leader: Size, excess: Int) -> Race {
  totals = counted_totals(race)
  best_rival =
    (totals[..leader] + totals[leader + 1..]).max() else panic("a race has two candidates")
  missing = best_rival + race.piles.sum(pile => pile.remaining.high) + excess - totals[leader]
  for candidate in 0..totals.size {
    added = if candidate == leader { missing } else { -missing }
    position = candidate % race.piles.size
    race.piles[position].counted[candidate] += max(0, added)
  }

  race
}
