import test_tabs { BrowserTab, css, open_tab }
import ./fixtures { one_pile }
import ./pages { badge, choose, fill, open_count, save_as, submit_batch }

with test_tabs

// Starts a race, and enters its first pile.
fn enter_vale() -> BrowserTab {
  tab = open_tab("/")
  choose(tab, "New race…")
  fill(tab, [("Title", "Mayor"), ("Candidate 1", "Ames"), ("Candidate 2", "Bell")])
  tab.click("Start race")
  tab.click("Add a pile")
  fill(tab, [("District", "Vale"), ("Ames", "6,000"), ("Bell", "3,000")])
  fill(tab, [("Lowest estimate", "0"), ("Highest estimate", "200")])
  tab.click("Save pile")
  tab
}

test "a new race isn't called on its first pile" {
  tab = enter_vale()
  expect badge(tab) == "Check before calling"

  tab.click("Scenarios")
  save_as(tab, "Steady")
  checking = "Ames leads Bell by 3,000 votes, and we are checking how many ballots remain before saying more."
  expect tab.texts(css("#sentence, blockquote")) == [checking, checking]
}

test "a race isn't called because batches have run its estimate down" {
  tab = open_count(one_pile([5000, 4000], 1000, 2000))
  submit_batch(tab, 550, 1450)
  expect badge(tab) == "Check before calling"
}
