import test_tabs { TabStorageArea, css, open_tab }
import ./fixtures { small_race }
import ./pages {
  choose, counted, downloaded_file, finishes, open_file, open_file_elsewhere, open_race, save_as,
}

with test_tabs

test "a downloaded desk opens in another browser" {
  tab = open_race(small_race())
  tab.type("Bell's share", "800")
  save_as(tab, "Surge")

  other = open_file_elsewhere(downloaded_file(tab))
  expect finishes(other) == [2700, 2880, 420] and other.is_visible("Open Surge")
}

test "a file that isn't a desk is turned away" {
  tab = open_race(small_race())
  open_file(tab, "Call the studio", name: "notes.txt", content_type: "text/plain")
  expect tab.is_visible("That file isn't a race from this page, or it has been damaged.")
  tab.click("Cancel")
  expect counted(tab) == [2000, 1700, 300]
}

test "the sample replaces a race only when that's confirmed, and can be undone" {
  tab = open_race(small_race())
  choose(tab, "Load the sample…")
  tab.click("Cancel")
  expect tab.is_visible("Ames leads Bell by 300 votes")

  choose(tab, "Load the sample…")
  tab.click("Load the sample")
  expect tab.is_visible("Whitlock leads Okafor by 13,513 votes")
  tab.click("Undo")
  expect tab.is_visible("Ames leads Bell by 300 votes")
}

test "the page says so when it shows the sample in place of a damaged race" {
  tab = open_tab("/")
  tab.store(each(TabStorageArea.local, TabStorageArea.unsent), "desk", "[]")
  tab.reload()
  expect tab.has_text(css("main > .alert"), "couldn't be read")
}
