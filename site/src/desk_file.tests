import ./desk { Saved }
import ./drawn { DrawnRace }
import ./entry { with_pile }
import ./fixtures { small_race }
import ./projection { project }
import ./race { Area, Kind }
import ./sample

test "a desk reads back as it was written" {
  expect read_desk(json.encode(sample.desk())) == sample.desk()
}

test "a desk that has been damaged isn't read" {
  written = json.encode(sample.desk())
  for (sound, damaged) in [
    (`"id":1,`, `"id":0,`),
    (`"Eastgate"`, `"Port Ansel"`),
    (`[11824,`, `[-11824,`),
    (`[11824,`, `[`),
    (`"low":7000`, `"low":70000`),
    (`"parts":[`, `"parts":[0,`),
    ("come in light", "come in heavy"),
  ] {
    expect read_desk(written.replace(sound, damaged)) is none
  }
}

test "a file isn't read if it counts a pile twice under two spellings, or names two candidates alike" {
  written = json.encode(sample.desk())
  expect read_desk(written.replace(`"Eastgate"`, `"PORT ANSEL"`)) is none
  expect read_desk(written.replace(`"Reyes"`, `"Whitlock"`)) is none
}

test "a pile can be added beside one that has the highest id" {
  desk = read_desk(json.encode(sample.desk()).replace(`"id":0,`, `"id":72057594037927936,`))
    else panic("the file is sound")
  expect with_pile(desk.race, none, Pile { ..desk.race.piles[0], district: "Moor" }).piles.size
    == 13
}

test "a pile that's cut from a file leaves no sliders for the next one to inherit" {
  var written = sample.desk()
  cut = written.race.piles.pop() else panic("the sample has piles")
  desk = read_desk(json.encode(written)) else panic("the file is sound")
  expect not desk.saved[0].scenario.shares.has(cut.id)
}

table Spelling | text: Str {
  plain        | "Port"
  shouted      | "PORT"
  other        | "Vale"
  blank        | ""
}

type Places = List<(Spelling, Area, Kind)> where it.size <= 3

fn can_be_typed_in(race: Race) -> Bool {
  if problem_with(race.title, race.candidates.map(name => Entrant { name })) is not none {
    return false
  }

  var typed = Race { ..race, piles: [] }
  for pile in race.piles {
    if pile.district.is_empty() { return false }
    typed = with_pile(typed, none, pile) catch _ { return false }
  }

  typed == race
}

test "a file is read just when the forms could have entered its piles" (places: Places) {
  piles = List.filled_by(places.size, id => {
    (district, area, kind) = places[id]
    Pile { ..small_race().piles[0], id, district: district.text, area, kind }
  })

  race = Race { ..small_race(), piles }
  expect (read_desk(json.encode(Desk { race })) is not none) == can_be_typed_in(race)
}

test "a file is read just when the forms could have entered its names" (
  title: Spelling,
  names: [Spelling; 2],
) {
  race = Race { title: title.text, candidates: names.map(name => "{name.text}") }
  expect (read_desk(json.encode(Desk { race })) is not none) == can_be_typed_in(race)
}

test "in any file, just the sliders of the piles that are there are read" (
  drawn: DrawnRace,
  cut: u8,
) {
  (race, scenario) = (drawn.race(), drawn.scenario())
  kept = Race { ..race, piles: race.piles[..cut % race.piles.size] }
  text = json.encode(Desk { race: kept, scenario, saved: [Saved { name: "Kept", scenario }] })
  desk = read_desk(text) else panic("the file is sound")

  expect project(kept, desk.scenario) == project(kept, scenario)
  expect desk.saved[0].scenario == desk.scenario
  for id in desk.scenario.turnouts.keys()
      + desk.scenario.shares.keys()
      + desk.scenario.typed.keys() {
    expect kept.position_of(id) is not none
  }
}

test "a race that's already in the browser isn't lost because its names clash" {
  written = json.encode(sample.desk()).replace(`"Eastgate"`, `"PORT ANSEL"`)
  expect read_stored_desk(written)?.race.piles.size == 12
}
