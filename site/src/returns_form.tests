import test_tabs { BrowserTab, css, open_tab }
import ./desk { Desk }
import ./fixtures { called_race, confirmed, one_pile, two_piles }
import ./pages {
  badge, drop_lines, open_count, paste_returns, pile_rows, save_elsewhere, save_unheard, saved_desk,
  submit_batch,
}
import ./race { Pile, Race }

with test_tabs

const headings = "District,Type,Ames,Bell"
const two_batches = [headings, "Vale,Election day,7300,3200", "Port,Mail,2400,4100"]

const at_the_start: List<Text> = [
  "Vale · Election day Rural 7,000 3,000 1,000 3,000",
  "Port · Mail City 2,000 3,000 6,000 10,000",
]

const after_two_batches: List<Text> = [
  "Vale · Election day Rural 7,300 3,200 500 2,500",
  "Port · Mail City 2,400 4,100 4,500 8,500",
]

fn previewed(tab: BrowserTab) -> List<Text> { tab.texts(css("#preview tbody tr")) }

fn outcome(tab: BrowserTab) -> List<Text> { tab.texts(css("#outcome strong, #outcome .badge")) }

fn problem_lines(tab: BrowserTab) -> List<Text> {
  tab.texts(css("#problems li")).map(problem => "{problem.cut(':').0}")
}

// Presses Apply, and expects that it changes nothing.
fn expect_refusal(tab: BrowserTab, reason: Str) {
  tab.click("Apply")
  expect tab.texts(css("#refusal")) == ["Nothing was applied. {reason}"]
  tab.click("Cancel")
  expect pile_rows(tab) == at_the_start and drop_lines(tab).is_empty() and tab.is_disabled("Undo")
}

test "a table is previewed, applied once, and undone in one step" {
  tab = open_count(two_piles())
  separator = each(",", "\t")
  lines = two_batches.map(line => line.replace(",", separator)).join("\n")
  paste_returns(tab, [lines])
  expect previewed(tab) == [
    "Vale · Election day 2 Batch 7,000 → 7,300 3,000 → 3,200 1,000 → 500 3,000 → 2,500",
    "Port · Mail 3 Batch 2,000 → 2,400 3,000 → 4,100 6,000 → 4,500 10,000 → 8,500",
  ]
  expect outcome(tab) == ["Ames leads Bell by 2,400 votes", "Not settled"]
  expect pile_rows(tab) == at_the_start and not tab.is_visible("Accept corrections")

  tab.click("Apply")
  line = "Drop 1: 2,000 votes from 2 piles. Bell took 65.0%, and needed 63.6% there."
  expect pile_rows(tab) == after_two_batches and drop_lines(tab) == [line]
  expect tab.texts(css("#drops dd")) == ["+700", "+1,300"]

  paste_returns(tab, [lines])
  expect tab.texts(css("#preview .badge")) == ["Unchanged", "Unchanged"]
  tab.click("Apply")
  expect pile_rows(tab) == after_two_batches and drop_lines(tab) == [line]

  tab.click("Undo")
  expect pile_rows(tab) == at_the_start and drop_lines(tab).is_empty() and tab.is_disabled("Undo")
}

test "a table may have its own order and case, and leaves unlisted piles alone" {
  tab = open_count(two_piles())
  paste_returns(tab, ["bell,AMES,type,district", `"4,100","2,400",MAIL, port`])
  tab.click("Apply")
  expect pile_rows(tab) == [at_the_start[0], after_two_batches[1]]
  expect drop_lines(tab)
    == ["Drop 1: 1,500 votes from 1 pile. Bell took 73.3%, and needed 71.1% there."]
}

test "a correction needs the tick, and makes no drop" {
  (bell, figures) = each((3000, "3,000 1,000 3,100"), (3400, "3,400 700 2,700"))
  lines = "{headings}\nVale,Election day,6900,{bell}"
  tab = open_count(two_piles())
  paste_returns(tab, [lines])
  expect tab.texts(css("#preview .badge")) == ["Correction"]
  expect_refusal(tab, `Tick "Accept corrections" if the totals that fall are right.`)

  paste_returns(tab, [lines])
  tab.click("Accept corrections")
  tab.click("Apply")
  expect pile_rows(tab)[0] == "Vale · Election day Rural 6,900 {figures}"
    and drop_lines(tab).is_empty()
}

test "a tick doesn't carry over to a table that has changed" {
  tab = open_count(two_piles())
  paste_returns(tab, [headings, "Vale,Election day,6900,3000"])
  tab.click("Accept corrections")
  expect tab.is_checked("Accept corrections")
  tab.paste("Running totals", "\nPort,Mail,1,1")
  expect previewed(tab).size == 2 and not tab.is_checked("Accept corrections")
}

test "every problem is listed with its line, and then not even the sound rows are applied" {
  tab = open_count(two_piles())
  paste_returns(tab, [
    headings,
    "Port,Mail,2400,4100",
    "Vale,Election day,9000,4001",
    "port,mail,2400,4100",
    "Lake,Early,10,20",
  ])
  expect problem_lines(tab) == ["Line 3", "Line 4", "Line 5", "Line 5"]
  expect tab.has_text(css("#problems"), "Line 3: A rise of 3,001 votes")
  expect previewed(tab).size == 1 and outcome(tab).is_empty()
  expect_refusal(tab, "Mend every problem first.")
}

test "a bad number, a wrong number of cells or a wrong heading stops a table" {
  tab = open_count(two_piles())
  for (top, row, line) in [
    (headings, "Port,Mail,2400,", "Line 2"),
    (headings, "Port,Mail,2400,12.5", "Line 2"),
    (headings, "Port,Mail,2,400,4,100", "Line 2"),
    ("District,Type,Ames", "Port,Mail,2400", "Line 1"),
    ("District,Type,Ames,Bell,Cruz", "Port,Mail,2400,4100,0", "Line 1"),
  ] {
    paste_returns(tab, [top, row])
    expect problem_lines(tab) == [line]
    expect_refusal(tab, "Mend every problem first.")
  }
}

test "new estimates let a large rise in, and by themselves make no drop" {
  tab = open_count(two_piles())
  paste_returns(tab, [
    "{headings},Lowest,Highest",
    "Vale,Election day,9000,4001,0,500",
    "Port,Mail,2000,3000,0,9",
  ])
  expect tab.texts(css("#preview .badge")) == ["Batch", "New estimates"]
  expect outcome(tab) == ["Ames leads Bell by 3,999 votes", "Check before calling"]
  tab.click("Apply")
  expect pile_rows(tab)
    == ["Vale · Election day Rural 9,000 4,001 0 500", "Port · Mail City 2,000 3,000 0 9"]
  expect drop_lines(tab)
    == ["Drop 1: 3,001 votes from 1 pile. Bell took 33.4%, and needed 41.1% there."]
}

fn enter_piles(vale: Str, port: Str) -> BrowserTab {
  tab = open_count(Race { ..two_piles(), piles: [] })
  paste_returns(tab, [
    "District,Area,Type,Ames,Bell,Lowest,Highest",
    "Vale,Rural,Election day,{vale},1000,3000",
    "Port,City,Mail,{port},6000,10000",
  ])
  tab
}

test "a table can enter a whole race, which is no drop" {
  tab = enter_piles("7000,3000", "2000,3000")
  expect previewed(tab)[1] == "Port · Mail (City) 3 New pile 2,000 3,000 6,000 10,000"
  tab.click("Apply")
  expect saved_desk(tab) == Desk { race: two_piles() }
}

test "the first drop of a race has only its first sentence" {
  tab = enter_piles("0,0", "0,0")
  tab.click("Apply")
  submit_batch(tab, 100, 300)
  expect drop_lines(tab) == ["Drop 1: 400 votes from 1 pile."]
}

test "a preview that another tab has overtaken is never applied, until it's made again" {
  (tab, other) = (open_count(two_piles()), open_tab("/"))
  paste_returns(tab, two_batches)
  expect not tab.is_visible("Preview again")
  other.click("The count")
  submit_batch(other, 100, 100)
  for _ in 0..2 { tab.click("Apply") }
  expect tab.texts(css("#refusal")) == ["Nothing was applied. Preview the table again first."]
  expect pile_rows(other) == [at_the_start[0], "Port · Mail City 2,100 3,100 5,800 9,800"]

  tab.click("Preview again")
  expect previewed(tab)[1].starts_with("Port · Mail 3 Batch 2,100 → 2,400 3,100 → 4,100")
  tab.click("Apply")
  expect pile_rows(other) == after_two_batches
  expect other.texts(css("#drops dd")) == ["+600", "+1,200", "+100", "+100"]
}

test "any change to the race refuses a table, heard or not, and a slider doesn't" {
  set_time_limit(120s)
  tab = open_count(two_piles())
  paste_returns(tab, [headings, "Port,Mail,2400,4100"])
  var theirs = Desk { race: two_piles() }
  match each(0..5) {
    0 => theirs.race.piles[0].remaining.low = 999
    1 => theirs.race.candidates = ["Bell", "Ames"]
    2 => theirs.race = one_pile([1, 2, 3], 4, 5)
    3 => theirs.race.is_confirmed = true
    else => theirs.scenario.turnouts[1] = 100
  }

  save_elsewhere(tab, theirs, is_heard: each(true, false))
  tab.click("Apply")
  if theirs.race == two_piles() {
    expect drop_lines(tab)[0].ends_with("needed 67.6% there.")
  } else {
    expect saved_desk(tab) == theirs and tab.is_visible("Preview again")
  }
}

test "a table keeps the call just when it's as a batch that fits" {
  (row, figures, shown) = each(
    ("5100,4300,,", "5,100 4,300 100 500", "Unreachable"),
    ("5100,4300,100,500", "5,100 4,300 100 500", "Unreachable"),
    ("5100,4300,100,600", "5,100 4,300 100 600", "Check before calling"),
    ("4990,4000,,", "4,990 4,000 500 910", "Check before calling"),
  )

  tab = open_count(called_race())
  paste_returns(tab, ["{headings},Lowest,Highest", "Port,Mail,{row}"])
  is_correction = row.starts_with("4990")
  if is_correction { tab.click("Accept corrections") }
  expect outcome(tab)[1] == shown
  tab.click("Apply")
  expect pile_rows(tab) == ["Port · Mail City {figures}"] and badge(tab) == shown
  expect drop_lines(tab).join("")
    == if is_correction { "" } else { "Drop 1: 400 votes from 1 pile. Bell took 75.0%." }
}

test "pressing Apply with too large a rise withdraws the call and says so, and Cancel keeps it" {
  rows = each("Port,Mail,5200,5300", "Port,Mail,4999,4902", "Lake,Mail,x,1\nPort,Mail,5000,4901")
  tab = open_count(called_race())
  paste_returns(tab, [headings, rows])
  expect tab.has_text(css("#problems"), "above this pile's highest estimate of 900")
  tab.click("Cancel")
  expect badge(tab) == "Unreachable"

  paste_returns(tab, [headings, rows])
  for _ in 0..2 {
    tab.click("Apply")
    expect tab.texts(css("form .alert")) == [
      "Nothing was applied. A rise is above its pile's highest estimate, so the call is withdrawn.",
    ]
  }

  tab.click("Cancel")
  expect saved_desk(tab) == Desk { race: one_pile([5000, 4000], 500, 900) }
  expect badge(tab) == "Check before calling"
  tab.click("Undo")
  expect badge(tab) == "Unreachable" and tab.is_disabled("Undo")
}

test "too large a rise withdraws the call only if its row can be read" {
  (ames, is_confirmed) = each(("", true), ("5000", false))
  tab = open_count(called_race())
  paste_returns(tab, [headings, "Port,Mail,{ames},20000"])
  tab.click("Apply")
  expect saved_desk(tab) == Desk { race: Race { ..called_race(), is_confirmed } }
  expect badge(tab) == if is_confirmed { "Unreachable" } else { "Check before calling" }
}

test "news that a table withdrew the call outlasts another tab's change, until the next preview" {
  tab = open_count(called_race())
  paste_returns(tab, [headings, "Port,Mail,5000,4901"])
  tab.click("Apply")
  save_unheard(tab, one_pile([5000, 4000], 500, 800))
  tab.click("Apply")
  expect tab.has_text(css("#refusal"), "the call is withdrawn")

  tab.click("Preview again")
  expect tab.count(css("#refusal")) == 0
  tab.click("Apply")
  expect tab.texts(css("#refusal")) == ["Nothing was applied. Mend every problem first."]
}

test "a table that's refused for any other reason keeps the call" {
  tab = open_count(called_race())
  for row in ["Port,Mail,4990,4000,,", "Port,Mail,5000,x,,", "Port,Mail,5200,5300,0,0\nPort"] {
    paste_returns(tab, ["{headings},Lowest,Highest", row])
    tab.click("Apply")
    tab.click("Cancel")
  }

  expect saved_desk(tab) == Desk { race: called_race() }
}

test "a rise is judged by its pile's latest estimate, even if another tab has revised that" {
  (high, rise) = (each(500, 950), each(600, 950))
  tab = open_count(called_race())
  paste_returns(tab, [headings, "Port,Mail,5000,{4000 + rise}"])
  theirs = one_pile([5000, 4000], 500, high)
  save_unheard(tab, confirmed(theirs))
  tab.click("Apply")
  expect saved_desk(tab).race == Race { ..theirs, is_confirmed: rise <= high }
  expect tab.has_text(css("#refusal"), "the call is withdrawn") == (rise > high)
  expect tab.is_visible("Preview again")
}

test "a long preview names the corrections on its later pages, and paging doesn't apply it" {
  set_time_limit(120s)
  piles = List.filled_by(30, id => Pile { ..two_piles().piles[1], id, district: "Ward {id}" })
  race = Race { ..two_piles(), piles }
  rows = List.filled_by(30, id => "Ward {id},Mail,{if id < 28 { 2001 } else { 1999 }},3000")
  tab = open_count(race)
  paste_returns(tab, [headings, rows.join("\n")])
  expect tab.texts(css("#corrections-help"))
    == ["Totals fall on lines 30, 31, so check that this isn't an old table."]

  tab.click("Accept corrections")
  tab.click(css("dialog button", text: "2"))
  expect tab.texts(css("#preview .badge"))
    == ["Batch", "Batch", "Batch", "Correction", "Correction"]
  expect saved_desk(tab).race == race
  tab.click("Apply")
  expect drop_lines(tab)[0].starts_with("Drop 1: 28 votes from 28 piles.")
}

test "the preview and the drops fit a phone" {
  set_time_limit(120s)
  tab = open_count(Race { ..two_piles(), candidates: ["Ames", "Bartholomew Featherstonehaugh"] })
  tab.resize(360, 740)
  paste_returns(tab, ["District,Type,Ames,Bartholomew Featherstonehaugh", two_batches[1]])
  expect not tab.overflows_horizontally(css("dialog.returns"))
  tab.click("Apply")
  expect drop_lines(tab).size == 1 and not tab.overflows_horizontally(css("html"))
  tab.click("Scenarios")
  expect not tab.overflows_horizontally(css("html"))
}
