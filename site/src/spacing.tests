// Names that differ only in their spaces.
import json
import test_tabs { BrowserTab, css, open_tab }
import ./desk { Desk }
import ./desk_file { read_desk }
import ./entry { with_batch_counted, with_pile }
import ./fixtures { two_piles }
import ./lineup { Entrant, problem_with }
import ./pages {
  choose, edit_port, fill, open_count, open_file, paste_returns, pile_rows, saved_desk,
}
import ./race { Area, Kind, Pile, Race }
import ./returns_match { read_table }

const headings = "District,Type,Area,Ames,Bell,Lowest,Highest"
const tarn_row = "High Tarn,Election day,Rural,7000,3000,1000,3000"

fn tarn_race() -> Race {
  var race = two_piles()
  race.piles[0].district = "High Tarn"
  race
}

fn has_lead(tab: BrowserTab, votes: Str) -> Bool {
  tab.texts(css("#headline")) == ["Ames leads Bell by {votes} votes"]
}

test "a pasted row is for the same pile, whatever its spaces" with test_tabs {
  tab = open_count(tarn_race())
  row = each(tarn_row.replace(" ", "\u{a0}"), tarn_row.replace("High ", "High  "))
  paste_returns(tab, [headings, row])
  expect tab.has_text(css("dialog tbody"), "Unchanged")
  tab.click("Apply")
  expect pile_rows(tab).size == 2 and has_lead(tab, "3,000") and not tab.is_visible("Apply")
}

test "a doubled space doesn't get a second pile past Add a pile" with test_tabs {
  tab = open_count(tarn_race())
  tab.click("Add a pile")
  fill(tab, [("District", "High  Tarn"), ("Lowest estimate", "0"), ("Highest estimate", "0")])
  tab.click("Save pile")
  expect tab.texts(css("form .alert")) == ["That district already has a pile of that type."]
}

test "a file with both spellings opens, and takes no row for them until one goes" with test_tabs {
  var race = tarn_race()
  race.piles.insert(1, Pile { ..race.piles[0], id: 2, district: "High  Tarn" })
  tab = open_tab("/")
  open_file(tab, json.encode(Desk { race }))
  tab.reload()
  tab.click("The count")
  expect pile_rows(tab).size == 3 and has_lead(tab, "7,000")

  paste_returns(tab, [headings, tarn_row])
  expect tab.has_text(
    css("dialog"),
    "Line 2: The race has two piles named High Tarn · Election day",
  )
  tab.click("Cancel")

  tab.click(css("#count tbody tr:nth-child({each(1, 2)}) button.ghost"))
  tab.click("Remove pile")
  paste_returns(tab, [headings, tarn_row.replace("7000", "7100")])
  tab.click("Apply")
  expect pile_rows(tab).size == 2 and has_lead(tab, "3,100")
}

test "the forms keep a name with single spaces" with test_tabs {
  tab = open_count(tarn_race())
  edit_port(tab, [("District", "Port \u{a0}Ansel")])
  choose(tab, "Title and candidates…")
  tab.type("Candidate 1", "Van\u{a0}Ames")
  tab.click("Save race")
  race = saved_desk(tab).race
  expect race.piles[1].district == "Port Ansel" and race.candidates[0] == "Van Ames"
}

test "a heading that could mean either of two candidates is a problem" {
  race = Race { ..two_piles(), candidates: ["Van Dam", "Van  Dam"] }
  pasted = read_table("District,Type,Van  Dam,Van Dam\nPort,Mail,3000,2000", race)
  expect pasted.problems.map(problem => (Int(problem.line), problem.reason))
    == [(1, "The race has two candidates named Van  Dam. Rename one of them.")]
}

table Space | text: Str {
  ordinary  | " "
  no_break  | "\u{a0}"
  narrow    | "\u{202f}"
  figure    | "\u{2007}"
  wide      | "\u{3000}"
}

type Gap = List<Space> where 1 <= it.size <= 3
type Gaps = List<Gap> where it.size >= 1

// Puts the next of `gaps` in place of each space.
fn spaced(text: Str, gaps: Gaps) -> Text {
  var out = ""
  for at, part in text.split(' ').list() {
    if at > 0 {
      for space in gaps[at % gaps.size] { out.add(space.text) }
    }

    out.add(part)
  }

  out
}

test "a table reads the same with any run of spaces in place of each one" (
  gaps: Gaps,
  has_tabs: Bool,
) {
  race = Race { ..tarn_race(), candidates: ["Van Ames", "De Bell"] }
  plain = [
    `District, Type ,Area,De Bell, "Van Ames" ,Lowest,Highest`,
    ` "High Tarn" ,Election day,Rural,3000, 7000,1000,3000`,
    "High Tarn , Mail,,1,2,3,4",
    "Low Moor End,Election day,City,1,2,3,4",
    " Low Moor End,Mail,,1,2,3,4",
  ].join("\n").replace(",", if has_tabs { "\t" } else { "," })

  expected = read_table(plain, race)
  expect expected.problems.is_empty() and expected.updates.size == 1
  expect read_table(spaced(plain, gaps), race) == expected
}

test "no spacing makes a second pile or a second candidate" (first: Gaps, second: Gaps) {
  (known, typed) = (spaced("High Tarn", first), spaced(" high tarn ", second))
  var race = tarn_race()
  race.piles[0].district = known
  twin = Pile { ..race.piles[0], district: typed }
  for seen in [none, some(race.piles[1])] {
    expect with_pile(race, seen, twin) fails :duplicate_pile
  }

  pasted = read_table("{headings}\n{tarn_row.replace("High Tarn", typed)}", race)
  expect pasted.updates.size == 1 and pasted.additions.is_empty()
  expect problem_with("Mayor", [Entrant { name: known }, Entrant { name: typed }]) is not none
}

// An earlier version took the first three for three districts.
table Spelling | text: Str        | area: Area {
  single       | "High Tarn"      | :rural
  doubled      | "High  Tarn"     | :city
  no_break     | "High\u{a0}Tarn" | :rural
  other        | "Port"           | :city
}

type Place = (Spelling, Bool)

fn pile_at(place: Place, id: Size) -> Pile {
  (spelling, is_mail) = place
  kind: Kind = if is_mail { :mail } else { :election_day }
  Pile { ..two_piles().piles[0], id, district: spelling.text, area: spelling.area, kind }
}

fn is_same_pile(first: Pile, second: Pile) -> Bool {
  first.kind == second.kind and (first.district == "Port") == (second.district == "Port")
}

test "a race with several spellings takes any edit but a new duplicate, and still opens" (
  places: [Place; 5],
  entered: Place,
  picked: u8,
) {
  var race = Race { title: "Mayor", candidates: ["Van Dam", "Van  Dam"] }
  for id, place in places {
    if not places[..id].has(place) { race.piles.push(pile_at(place, id)) }
  }

  expect read_desk(json.encode(Desk { race }))?.race == race

  pile = pile_at(entered, 0)
  seen = race.piles.get(picked % (race.piles.size + 1))
  stays = seen is some(original) and is_same_pile(original, pile)
  if not stays and race.piles.any(other => is_same_pile(other, pile)) {
    expect with_pile(race, seen, pile) fails :duplicate_pile
  } else {
    edited = with_pile(race, seen, pile)
    expect read_desk(json.encode(Desk { race: edited }))?.race == edited
  }

  for known in race.piles {
    batched = with_batch_counted(race, known, [1, 2])
    expect batched.piles.map(other => (other.district, other.area))
      == race.piles.map(other => (other.district, other.area))
  }
}
