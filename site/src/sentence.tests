import ./drawn { DrawnRace, is_beyond_every_rival, with_lead_near_the_estimate }
import ./fixtures { confirmed, one_pile, small_race }
import ./moves { after }
import ./race { Pile, Votes, max_candidates }
import ./scenario { Turnout }
import ./shares { Share }

fn untouched(race: Race) -> Text { for_presenter(race, Scenario {}) }

fn with_share(race: Race, pile: Size, candidate: Candidate, share: Share) -> Text {
  for_presenter(race, after(race, Scenario {}, :share(pile, candidate, share, :alone)))
}

test "a leader who stays ahead could hold on" {
  expect untouched(small_race())
    == "Ames leads Bell by 300 votes with up to 2,800 ballots thought to remain, so it is too early to call; if Bell takes about 49% of roughly 2,000 more, Ames could hold on by about 170 votes."
}

test "a comeback says where it would come from" {
  expect with_share(small_race(), 2, 1, 800).ends_with(
    "if Bell takes about 59% of roughly 2,000 more, Bell could finish about 180 votes ahead, helped most by mail ballots in Port."
  )
  expect with_share(small_race(), 4, 1, 1000).ends_with("by mail ballots in Vale.")
}

test "a finish within half a percent goes to neither side" {
  race = one_pile([600, 400], 1000, 1000)
  expect with_share(race, 1, 1, 605).ends_with("Bell and Ames could finish neck and neck.")
  expect with_share(race, 1, 1, 606).contains("Bell could finish about 12 votes ahead")
}

test "a candidate who comes from third is the one who is named" {
  expect with_share(one_pile([300, 200, 100], 1000, 1000), 1, 2, 900).contains(
    "if Cruz takes about 90% of roughly 1,000 more, Cruz could finish about 640 votes ahead"
  )
}

test "nobody holds on from a tie" {
  expect with_share(one_pile([5, 5], 10, 10), 1, 0, 900)
    .contains("Ames could finish about 8 votes ahead")
}

test "an unreachable lead is still not official" {
  expect untouched(confirmed(one_pile([600, 400], 0, 199)))
    == "Ames leads Bell by 200 votes with at most 199 ballots thought to remain, so on our estimates that lead is unreachable, though the result is not yet official."
}

test "an empty count and a final tie project nothing" {
  expect untouched(one_pile([0, 0], 5, 9))
    == "No votes are counted yet, so it is too early to say who is ahead."
  expect untouched(one_pile([7, 7], 0, 0))
    == "Ames and Bell are level with no ballots thought to remain, though the result is not yet official."
}

test "the ballots are never rounded past the highest estimate" {
  expect untouched(one_pile([6, 4], 2780, 2780)).contains("roughly 2,780 more")
  expect untouched(one_pile([5, 4], 0, 1)).contains("if no more come in")
}

test "the word unreachable depends on the count and its confirmation alone" (
  first: u8,
  second: u8,
  high: u8,
  share: Share,
  turnout: Turnout,
  is_confirmed: Bool,
) {
  race = Race { ..one_pile([first, second], 0, high), is_confirmed }
  turned_out = after(race, Scenario {}, :turnout(1, turnout, :alone))
  said = for_presenter(race, after(race, turned_out, :share(1, 0, share, :alone)))
  exceeds = (Int(first) - second).abs() > high
  expect said.contains("unreachable") == (exceeds and is_confirmed)
  expect said.contains("we are checking") == (exceeds and not is_confirmed)
}

test "in any race, the word unreachable needs a lead that no rival can reach" (
  drawn: DrawnRace,
  choice: u8,
) {
  expect for_presenter(confirmed(drawn.race()), drawn.scenario()).contains("unreachable")
    == is_beyond_every_rival(drawn.race())

  leader = choice % drawn.race().candidates.size
  for excess in -1..=1 {
    race = with_lead_near_the_estimate(drawn.race(), leader, excess)
    unconfirmed = for_presenter(race, drawn.scenario())
    expect not unconfirmed.contains("unreachable")
    expect unconfirmed.contains("we are checking") == is_beyond_every_rival(race)

    said = for_presenter(confirmed(race), drawn.scenario())
    expect said.contains("unreachable") == is_beyond_every_rival(race)
    if excess >= 0 { expect said.contains("unreachable") == (excess == 1) }
    if excess == 1 { expect said.starts_with("{race.candidates[leader]} leads ") }
  }
}

test "all three are named when they're level" {
  race = one_pile([1000, 1000, 1000], 300, 300)
  expect headline(race) == "Ames, Bell and Cruz are level"
  expect untouched(race).starts_with("Ames, Bell and Cruz are level with up to 300 ballots")
  expect untouched(race).ends_with("more, Ames, Bell and Cruz could finish neck and neck.")
}

test "a third candidate is neck and neck only if they're that close" {
  (close, far) = (one_pile([4000, 3990, 3980], 300, 300), one_pile([4000, 3990, 3000], 300, 300))
  expect project(close, Scenario {}).finals() == [4100, 4090, 4080]
  expect untouched(close).ends_with("more, Ames, Bell and Cruz could finish neck and neck.")
  expect project(far, Scenario {}).finals() == [4109, 4099, 3082]
  expect untouched(far).ends_with("more, Ames and Bell could finish neck and neck.")
}

// The votes are so close together that ties, and gaps of about half a percent, come up often.
type Gap = Int where 0 <= it <= 7
type Gaps = List<Gap> where 2 <= it.size <= max_candidates

fn close_race(gaps: Gaps, remaining: Votes) -> Race {
  names: List<Text> = ["Ames", "Bell", "Cruz", "Dunn", "Egan", "Ford"]
  pile = Pile { ..one_pile([0, 0], 0, remaining).piles[0], counted: gaps.map(gap => 200 - gap) }
  Race { title: "Mayor", candidates: names[..gaps.size], piles: [pile] }
}

fn names_in(words: Str) -> List<Text> {
  words.replace(" and ", ", ").split_text(", ").list().map(name => "{name}")
}

test "in any race, just those who share the highest count are level, in the race's order" (
  gaps: Gaps,
) {
  race = close_race(gaps, each(0, 9))
  var top = List<Text>()
  for candidate, gap in gaps {
    if gaps.all(other => other >= gap) { top.push(race.candidates[candidate]) }
  }

  if top.size == 1 {
    expect headline(race).starts_with("{top[0]} leads ")
  } else {
    expect names_in(headline(race).cut_text(" are level").0) == top
  }

  expect untouched(race).starts_with(headline(race))
}

test "in any race, just those within half a percent are neck and neck, highest first" (gaps: Gaps) {
  race = close_race(gaps, 20)
  finals = project(race, Scenario {}).finals()
  best = finals.max() else panic("a race has candidates")
  var close = List<Text>()
  for behind in 0..=finals.sum() * 5 / 1000 {
    for candidate, votes in finals {
      if votes == best - behind { close.push(race.candidates[candidate]) }
    }
  }

  ending = untouched(race).cut_text(" more, ").1 else panic("the race is open")
  expect ending.contains("neck and neck") == (close.size > 1)
  if close.size > 1 { expect names_in(ending.cut_text(" could finish").0) == close }
}
