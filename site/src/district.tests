import ./entry { with_pile }
import ./fixtures { two_piles }
import ./race { Kind }

fn race_with(places: [(Str, Kind)]) -> Race {
  piles = List.filled_by(places.size, id => {
    (district, kind) = places[id]
    Pile { ..two_piles().piles[0], id, district, kind }
  })

  Race { ..two_piles(), piles }
}

// Enters a pile as its form does, in place of any at `position`.
fn spellings_after(race: Race, position: Size?, typed: Str, kind: Kind) -> List<Text> {
  seen = position.map(at => race.piles[at])
  pile = Pile { ..race.piles[0], district: spelling_asked_for(race, seen, typed), kind }
  with_pile(race, seen, pile).piles.map(other => other.district)
}

test "a new pile takes its district's spelling, and an edited one gives the district its own" {
  race = race_with([("High Tarn", :mail), ("Port", :early)])
  expect spellings_after(race, none, "HIGH TARN", :early) == ["High Tarn", "Port", "High Tarn"]
  expect spellings_after(race, none, " low  moor", :early) == ["High Tarn", "Port", "low moor"]
  expect spellings_after(race, 1, "HIGH TARN", :early) == ["HIGH TARN", "HIGH TARN"]
}

test "a district that has a pile twice keeps its spellings, until one of the two moves" {
  race = race_with([("A B", :mail), ("A  B", :mail), ("Port", :early)])
  expect spellings_after(race, 1, "a b", :mail) == ["A B", "A  B", "Port"]
  expect spellings_after(race, 2, "a b", :early) == ["A B", "A  B", "A B"]
  expect spellings_after(race, none, "a b", :early) == ["A B", "A  B", "Port", "A B"]
  expect spellings_after(race, 1, "a b", :early) == ["a b", "a b", "Port"]
}
