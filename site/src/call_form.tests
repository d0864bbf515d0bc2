import json
import test_tabs { BrowserTab, css, open_tab, wait }
import ./desk { Desk }
import ./drawn { with_lead_near_the_estimate }
import ./fixtures { called_race, confirmed, one_pile, small_race }
import ./pages {
  badge, choose, confirm_call, downloaded_file, edit_port, fill, open_count, open_file,
  open_file_elsewhere, open_race, pile_rows, remove_port, save_as, save_elsewhere, save_unheard,
  saved_desk, store_text, submit_batch,
}
import ./race { Pile, Race }

with test_tabs

const call_is_back = "That brought back the call that the lead is unreachable."

// Starts a race, and enters its first pile.
fn enter_vale() -> BrowserTab {
  tab = open_tab("/")
  choose(tab, "New race…")
  fill(tab, [("Title", "Mayor"), ("Candidate 1", "Ames"), ("Candidate 2", "Bell")])
  tab.click("Start race")
  tab.click("Add a pile")
  fill(tab, [("District", "Vale"), ("Ames", "6,000"), ("Bell", "3,000")])
  fill(tab, [("Lowest estimate", "0"), ("Highest estimate", "200")])
  tab.click("Save pile")
  tab
}

test "a new race isn't called on its first pile" {
  tab = enter_vale()
  expect badge(tab) == "Check before calling"

  tab.click("Scenarios")
  save_as(tab, "Steady")
  checking = "Ames leads Bell by 3,000 votes, and we are checking how many ballots remain before saying more."
  expect tab.texts(css("#sentence, blockquote")) == [checking, checking]
}

test "a race isn't called because batches have run its estimate down" {
  tab = open_count(one_pile([5000, 4000], 1000, 2000))
  submit_batch(tab, 550, 1450)
  expect badge(tab) == "Check before calling"
}

test "a batch that fits keeps the call, and a revised estimate withdraws it" {
  tab = open_count(called_race())
  submit_batch(tab, 100, 300)
  expect tab.is_visible("Ames leads Bell by 800 votes") and badge(tab) == "Unreachable"
  expect pile_rows(tab) == ["Port · Mail City 5,100 4,300 100 500"]

  edit_port(tab, [("Highest estimate", "600")])
  expect badge(tab) == "Check before calling"
}

test "renaming keeps the call, and putting one candidate in another's place withdraws it" {
  tab = open_count(confirmed(one_pile([5000, 4000, 0], 500, 900)))
  choose(tab, "Title and candidates…")
  fill(tab, [("Title", "Sheriff"), ("Candidate 1", "Amos")])
  tab.click("Save race")
  expect badge(tab) == "Unreachable"

  choose(tab, "Title and candidates…")
  tab.click("Remove candidate 3")
  tab.click("Add a candidate")
  tab.type("Candidate 3", "Cruz")
  tab.click("Save race")
  expect badge(tab) == "Check before calling"
}

test "a call survives a reload and reaches a second tab, until a pile is added" {
  (tab, second) = (enter_vale(), open_tab("/"))
  tab.click("Confirm the call…")
  expect tab.texts(css("#call-figures"))
    == ["The count has 1 pile, with at most 200 ballots thought to remain."]
  tab.click("Confirm")
  expect badge(tab) == "Unreachable" and badge(second) == "Unreachable"
  expect tab.is_focused("Withdraw the call")
  tab.reload()
  expect badge(tab) == "Unreachable"

  tab.click("The count")
  tab.click("Add a pile")
  fill(tab, [("District", "Port"), ("Ballot type", "Mail")])
  fill(tab, [("Lowest estimate", "9,000"), ("Highest estimate", "11,000")])
  tab.click("Save pile")
  expect badge(tab) == "Not settled" and tab.count(css("#standing button")) == 0

  remove_port(tab)
  expect badge(tab) == "Check before calling" and badge(second) == "Check before calling"
}

test "confirming and withdrawing change every sentence, and nothing else" {
  tab = open_race(with_lead_near_the_estimate(small_race(), 0, 1))
  tab.type("Bell's share", "800")
  save_as(tab, "Surge")
  before = saved_desk(tab)

  tab.click("Confirm the call…")
  expect tab.texts(css("#call-figures strong")) == ["4 piles", "at most 2,800 ballots"]
  tab.click("Cancel")
  expect saved_desk(tab) == before

  confirm_call(tab)
  expect saved_desk(tab) == Desk { ..before, race: confirmed(before.race) }
  expect tab.count(css("#sentence, blockquote"), showing: "that lead is unreachable") == 2

  tab.click("Withdraw the call")
  expect saved_desk(tab) == before
  expect tab.count(css("#sentence, blockquote"), showing: "we are checking") == 2
}

test "confirming is refused if another tab has changed the figures, heard or not" {
  set_time_limit(120s)
  var theirs = one_pile([6000, 3000], 0, 200)
  tab = open_race(theirs)
  tab.click("Confirm the call…")
  match each(0..3) {
    0 => theirs.piles[0].remaining.high = 201
    1 => theirs.piles[0].remaining.high = 3000
    else => theirs.piles.push(Pile { ..one_pile([0, 0], 0, 0).piles[0], id: 2, kind: :early })
  }

  save_elsewhere(tab, Desk { race: theirs }, is_heard: each(true, false))
  expect tab.texts(css("#call-figures strong")) == ["1 pile", "at most 200 ballots"]
  tab.click("Confirm")
  expect tab.has_text(css("form .alert"), "changed in another tab")
  expect saved_desk(tab).race == theirs
}

test "another tab's slider doesn't stop a confirmation, and nor does its batch stop a withdrawal" {
  (tab, other) = (open_race(one_pile([6000, 3000], 0, 200)), open_tab("/"))
  tab.click("Confirm the call…")
  other.type("Bell's share", "800")
  tab.click("Confirm")
  expect badge(other) == "Unreachable" and other.value("Bell's percentage") == "80.0"

  save_unheard(tab, confirmed(one_pile([6000, 3050], 0, 150)))
  tab.click("Withdraw the call")
  expect saved_desk(tab).race == one_pile([6000, 3050], 0, 150)
}

test "a call goes into a file, but doesn't outlast an estimate that's raised by hand" {
  set_time_limit(120s)
  tab = enter_vale()
  confirm_call(tab)
  written = downloaded_file(tab)
  expect badge(open_file_elsewhere(written)) == "Unreachable"

  edited = open_file_elsewhere(written.replace(`"high":200`, `"high":3000`), browser: "laptop")
  expect badge(edited) == "Not settled" and edited.count(css("#standing button")) == 0

  edited.click("The count")
  edited.click("Add batch to Vale · Election day")
  edited.type("Ames", "1")
  edited.click("Add to the count")
  expect badge(edited) == "Check before calling"
}

test "a file or a stored race from before confirmations opens unconfirmed" {
  older = `{"race":{"title":"Mayor","candidates":["Ames","Bell"],"piles":[{"id":0,"district":"Vale","area":"city","kind":"election_day","counted":[6000,3000],"remaining":{"low":0,"high":200}}]},"scenario":{"turnouts":[],"shares":[]},"saved":[]}`
  expect badge(open_file_elsewhere(older)) == "Check before calling"

  tab = open_tab("/")
  store_text(tab, older)
  tab.reload()
  expect badge(tab) == "Check before calling"
}

test "Undo and Redo step through a call, and warn just when they bring it back" {
  tab = open_count(one_pile([5000, 4000], 500, 900))
  confirm_call(tab)
  submit_batch(tab, 100, 300)
  choose(tab, "Title and candidates…")
  tab.type("Candidate 1", "Amos")
  tab.click("Save race")
  tab.click("Withdraw the call")

  for (button, shown, warns) in [
    ("Undo", "Unreachable", true),
    ("Undo", "Unreachable", false),
    ("Undo", "Unreachable", false),
    ("Undo", "Check before calling", false),
    ("Redo", "Unreachable", true),
    ("Redo", "Unreachable", false),
    ("Redo", "Unreachable", false),
    ("Redo", "Check before calling", false),
  ] {
    tab.click(button)
    expect badge(tab) == shown and tab.is_visible(call_is_back) == warns
    wait(10s)
  }
}

test "Undo warns when it puts one called race in place of another, or calls another winner" {
  set_time_limit(120s)
  tab = open_race(called_race())
  (title, ames, bell) = each(("Sheriff", 90, 10), ("Mayor", 10, 90))
  other = Race { ..confirmed(one_pile([ames, bell], 0, 5)), title }
  open_file(tab, json.encode(Desk { race: other }))
  expect badge(tab) == "Unreachable" and not tab.is_visible(call_is_back)
  tab.click("Undo")
  expect tab.is_visible(call_is_back)
}

test "a batch above the highest estimate is refused, and withdraws the call" {
  tab = open_count(one_pile([5000, 4000], 500, 900))
  confirm_call(tab)
  submit_batch(tab, 200, 1300)
  expect badge(tab) == "Check before calling"

  // A second press still says what the first one did.
  for _ in 0..2 {
    expect tab.texts(css("form .alert")) == [
      "That's more than the highest estimate, so the call is withdrawn. Edit the pile's estimate first.",
    ]
    tab.click("Add to the count")
  }

  tab.click("Cancel")
  expect pile_rows(tab) == ["Port · Mail City 5,000 4,000 500 900"]
  tab.click("Undo")
  expect badge(tab) == "Unreachable" and tab.is_visible(call_is_back)
}
