import json
import ./call { status }
import ./desk { Desk }
import ./desk_file { read_desk }
import ./drawn { DrawnRace, is_beyond_every_rival, with_lead_near_the_estimate }
import ./entry { with_batch }
import ./fixtures { two_piles }
import ./race { Estimate }
import ./returns_table { problems_in, with_table }

const headings = "District,Area,Type,Ames,Bell,Lowest,Highest"

fn problems_of(rows: [Str], race: Race = two_piles()) -> List<Text> {
  pasted = read_table("{headings}\n{rows.join("\n")}", race)
  problems_in(race, pasted).map(problem => "{problem.line}: {problem.reason}")
}

test "a new pile joins its district, and a new district takes its area from any of its rows" {
  race = two_piles()
  text = "{headings}\nVALE,,Early,1,2,3,4\nLake,,Early,0,0,0,0\nlake,Suburb,Mail,0,0,0,0"
  expect with_table(race, read_table(text, race)).piles[2..]
      .map(pile => "{pile.name()} {pile.area.label}")
    == ["Vale · Early Rural", "Lake · Early Suburb", "Lake · Mail Suburb"]
}

test "an area can't contradict the race's, or an earlier row's" {
  expect problems_of([
    "Port,Rural,Mail,2000,3000,,", "port,Suburb,Early,0,0,0,0", "Lake,City,Early,0,0,0,0",
    "Lake,Rural,Mail,0,0,0,0", "Vale,Rural,Election day,7000,3000,,",
  ])
    == [
      "2: The Area of Port is City, and not Rural.",
      "3: The Area of Port is City, and not Suburb.",
      "5: The Area of Lake is City, and not Rural.",
    ]
}

test "one problem in a row doesn't hide another" {
  expect problems_of(["Port,,Mail,,1,,", "PORT,Rural,mail,2000,13001,,", "Lake,,Early,1,1,,"]) == [
    "2: Ames's total is blank.",
    "3: The Area of Port is City, and not Rural.",
    "3: Port · Mail is listed twice. It's also on line 2.",
    "3: A rise of 10,001 votes is above this pile's highest estimate of 10,000. Give Lowest and Highest for what's left.",
    "4: Lake is a new district, so it needs an Area.",
    "4: Lake · Early is a new pile, so it needs Lowest and Highest.",
  ]
}

test "a new pile can't be listed twice, or have a longer name than the form takes" {
  expect problems_of(["Vale,,Mail,0,0,0,0", "vale,,Mail,0,0,0,0"])
    == ["3: Vale · Mail is listed twice. It's also on line 2."]
  expect problems_of(["{"é".repeat(60)},City,Mail,0,0,0,0", "{"é".repeat(61)},City,Mail,0,0,0,0"])
    == ["3: A district's name can't be longer than 60 characters."]
}

test "a row isn't guessed to be for one of two piles that are spelled alike" {
  var race = two_piles()
  (race.piles[0].district, race.piles[0].kind) = ("PORT", :mail)
  expect problems_of(["Port,,Mail,2000,3000,,"], race: race)
    == ["2: The race has two piles named PORT · Mail. Rename one of them."]
}

// What the table says of a pile. A move is taken off a total, or added to it.
type Returned = unlisted | same | rises([u8; 6]) | moves([i8; 6]) | estimated([i8; 6], u8, u8)

// The pile that a row should leave, worked out from the rules in README.md, and that row. A pile
// is none if the row is a problem.
fn model_row(pile: Pile, returned: Returned) -> (Pile?, Text) {
  counted = List.filled_by(
    pile.counted.size,
    at => max(
      0,
      pile.counted[at] + match returned {
        :unlisted | :same => 0
        :rises(votes) => Int(votes[at]) % (pile.remaining.high / 3 + 1)
        :moves(votes) | :estimated(votes, _, _) => Int(votes[at]) / 8
      },
    ),
  )

  row =
    "{pile.district.upper_ascii()},{pile.kind.label},{counted.map(votes => "{votes}").join(",")}"
  var low: Int = pile.remaining.low, high: Int = pile.remaining.high
  if returned is :estimated(_, fewest, spread) {
    (low, high) = (fewest, Int(fewest) + spread)
    return (Pile { ..pile, counted, remaining: Estimate { low, high } }, "{row},{low},{high}")
  }

  for _ in pile.counted.sum()..counted.sum() { (low, high) = (max(0, low - 1), high - 1) }
  for _ in counted.sum()..pile.counted.sum() { high += 1 }
  if high < 0 { return (none, "{row},,") }
  (Pile { ..pile, counted, remaining: Estimate { low, high } }, "{row},,")
}

test "any table is applied whole as its rows say, or not at all, and only once" (
  drawn: DrawnRace,
  returns: [Returned; 5],
  has_new_pile: Bool,
  excess: u8,
) {
  race = Race { ..with_lead_near_the_estimate(drawn.race(), 0, excess % 3), is_confirmed: true }
  var text = "", expected = List<Pile?>(), gains = List.filled(race.candidates.size, 0)
  var batches = 0, keeps_call = not has_new_pile
  for at, pile in race.piles {
    (after, row) = model_row(pile, returns[at])
    expected.push(after)
    if returns[at] != :unlisted { text = "\n,{row}{text}" }

    counted = after?.counted else continue
    batch = List.filled_by(gains.size, candidate => counted[candidate] - pile.counted[candidate])
    if batch.any(votes => votes < 0) {
      keeps_call = false
      continue
    }

    if batch.sum() > 0 { batches += 1 }
    for candidate, votes in batch { gains[candidate] += votes }
    if batch.sum() > pile.remaining.high or with_batch(pile, batch) != after { keeps_call = false }
  }

  text = "Area,District,Type,{race.candidates.join(",")},Lowest,Highest{text}"
  if has_new_pile { text += "\nRural,Lake,Mail,{"1,".repeat(gains.size)}0,0" }

  start = Desk { race, scenario: drawn.scenario() }
  var desk = copy start
  if expected.has(none) {
    expect desk.apply_table(race, read_table(text, race), true) fails :table_has_problems
    expect desk == start
    return
  }

  desk.apply_table(race, read_table(text, race), true)
  expect desk.race.piles[..expected.size].map(pile => some(pile)) == expected
  expect desk.race.piles.size == expected.size + if has_new_pile { 1 } else { 0 }
  expect (status(desk.race) == :called) == (is_beyond_every_rival(race) and keeps_call)
  expect desk.drops.map(drop => (drop.votes, Int(drop.pile_count)))
    == if batches > 0 { [(gains, batches)] } else { [] }
  expect read_desk(json.encode(desk))?.race == desk.race

  once = copy desk
  desk.apply_table(once.race, read_table(text, once.race), false)
  expect desk == once
}

const cells: List<Text> = ["", "Port", "Lake", "Mail", "Early", "City", "0", "5000", "x", "\""]

test "no row is left out without a problem, whichever of its cells and headings are spoiled" (
  spoils: List<(u8, u8)>,
) {
  var lines = [headings, "Port,City,Mail,2400,4100,0,9", "Lake,Rural,Early,1,1,0,9"].map(
    line => line.split(',').list().map(cell => "{cell}")
  )
  for (place, cell) in spoils[..min(spoils.size, 3)] {
    lines[place % 3][place / 3 % 7] = cells[cell % cells.size]
  }

  pasted = read_table(lines.map(line => line.join(",")).join("\n"), two_piles())
  expect pasted.is_for(two_piles())
  expect pasted.updates.size + pasted.additions.size == 2 or not pasted.problems.is_empty()
}
