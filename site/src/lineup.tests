import ./drawn { DrawnRace }
import ./moves { after }

test "in any race, shares stay with their candidates when the lineup is turned around" (
  drawn: DrawnRace,
) {
  (race, scenario) = (drawn.race(), drawn.scenario())
  lineup =
    List.filled_by(race.candidates.size, at => Entrant { name: race.candidates[at], was: at })
  desk = Desk { race, scenario, saved: [Saved { name: "Kept", scenario }] }

  turned = with_lineup(desk, race.title, lineup.reversed())
  for id, shares in scenario.shares {
    expect turned.scenario.shares.get(id)?.parts == shares.parts.reversed()
  }

  expect turned.saved[0].scenario == turned.scenario
}

test "in any race, a change of names leaves the scenarios just as they were" (drawn: DrawnRace) {
  race = drawn.race()
  scenario = after(race, drawn.scenario(), :nudge(0, 1000, 0))
  lineup = List.filled_by(race.candidates.size, at => Entrant { name: "Number {at}", was: at })
  expect with_lineup(Desk { race, scenario }, "Sheriff", lineup).scenario == scenario
}

test "in any race, removing a candidate leaves every pile's projected ballots" (drawn: DrawnRace) {
  (race, scenario) = (drawn.race(), drawn.scenario())
  lineup = [Entrant { name: "Bell", was: 1 }, Entrant { name: "Gray" }]
  desk = with_lineup(Desk { race, scenario }, race.title, lineup)
  expect desk.race.piles.map(pile => desk.scenario.ballots_of(pile))
    == race.piles.map(pile => scenario.ballots_of(pile))
}
