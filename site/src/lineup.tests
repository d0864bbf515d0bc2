import ./drawn { DrawnRace }

test "in any race, shares stay with their candidates when the lineup is turned around" (
  drawn: DrawnRace,
) {
  (race, scenario) = (drawn.race(), drawn.scenario())
  lineup =
    List.filled_by(race.candidates.size, at => Entrant { name: race.candidates[at], was: at })
  desk = Desk { race, scenario, saved: [Saved { name: "Kept", scenario }] }

  turned = with_lineup(desk, race.title, lineup.reversed())
  for id, shares in scenario.shares {
    expect turned.scenario.shares.get(id)?.parts == shares.parts.reversed()
  }

  expect turned.saved[0].scenario == turned.scenario
}
