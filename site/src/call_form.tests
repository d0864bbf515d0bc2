import test_tabs { BrowserTab, css, open_tab }
import ./fixtures { confirmed, one_pile }
import ./pages { badge, choose, fill, open_count, pile_rows, save_as, submit_batch }

with test_tabs

// Starts a race, and enters its first pile.
fn enter_vale() -> BrowserTab {
  tab = open_tab("/")
  choose(tab, "New race…")
  fill(tab, [("Title", "Mayor"), ("Candidate 1", "Ames"), ("Candidate 2", "Bell")])
  tab.click("Start race")
  tab.click("Add a pile")
  fill(tab, [("District", "Vale"), ("Ames", "6,000"), ("Bell", "3,000")])
  fill(tab, [("Lowest estimate", "0"), ("Highest estimate", "200")])
  tab.click("Save pile")
  tab
}

test "a new race isn't called on its first pile" {
  tab = enter_vale()
  expect badge(tab) == "Check before calling"

  tab.click("Scenarios")
  save_as(tab, "Steady")
  checking = "Ames leads Bell by 3,000 votes, and we are checking how many ballots remain before saying more."
  expect tab.texts(css("#sentence, blockquote")) == [checking, checking]
}

test "a race isn't called because batches have run its estimate down" {
  tab = open_count(one_pile([5000, 4000], 1000, 2000))
  submit_batch(tab, 550, 1450)
  expect badge(tab) == "Check before calling"
}

test "a batch that fits keeps the call, and a revised estimate withdraws it" {
  tab = open_count(confirmed(one_pile([5000, 4000], 500, 900)))
  submit_batch(tab, 100, 300)
  expect tab.is_visible("Ames leads Bell by 800 votes") and badge(tab) == "Unreachable"
  expect pile_rows(tab) == ["Port · Mail City 5,100 4,300 100 500"]

  tab.click("Edit Port · Mail")
  tab.type("Highest estimate", "600")
  tab.click("Save pile")
  expect badge(tab) == "Check before calling"
}

test "renaming keeps the call, and putting one candidate in another's place withdraws it" {
  tab = open_count(confirmed(one_pile([5000, 4000, 0], 500, 900)))
  choose(tab, "Title and candidates…")
  fill(tab, [("Title", "Sheriff"), ("Candidate 1", "Amos")])
  tab.click("Save race")
  expect badge(tab) == "Unreachable"

  choose(tab, "Title and candidates…")
  tab.click("Remove candidate 3")
  tab.click("Add a candidate")
  tab.type("Candidate 3", "Cruz")
  tab.click("Save race")
  expect badge(tab) == "Check before calling"
}
