// What a tab does when the browser's storage won't take its changes.
import test_tabs { css, open_tab }
import ./fixtures { confirmed, one_pile }
import ./pages { badge, open_race, save_as, submit_batch }

with test_tabs

test "a tab that couldn't save takes the race that another saves, and goes on from there" {
  first = open_race(confirmed(one_pile([5000, 4000], 500, 900)))
  second = open_tab("/")
  first.set_storage_full(true)
  save_as(first, "Steady")
  expect first.has_text(css("body"), "couldn't be saved") and badge(first) == "Unreachable"
  first.set_storage_full(false)

  second.click("The count")
  second.click("Edit Port · Mail")
  second.type("Highest estimate", "5000")
  second.click("Save pile")
  expect badge(first) == "Not settled" and not first.has_text(css("body"), "unreachable")
  expect first.has_text(css("body"), "unsaved changes were dropped")
  expect not first.has_text(css("body"), "couldn't be saved")
    and not first.is_visible("Open Steady")

  first.click("The count")
  submit_batch(first, 100, 300)
  for tab in [first, second] { expect tab.is_visible("Ames leads Bell by 800 votes") }
  first.reload()
  expect first.is_visible("Ames leads Bell by 800 votes")
}
