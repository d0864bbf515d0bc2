import test_tabs { TabStorageArea, css, open_tab }
import ./fixtures { small_race }
import ./pages { choose, counted, finishes, open_race, save_as }

with test_tabs

test "a downloaded desk opens in another browser" {
  tab = open_race(small_race())
  tab.type("Bell's share", "800")
  save_as(tab, "Surge")
  choose(tab, "Download as a file")

  other = open_tab("/", browser: "studio")
  other.add_file("desk.json", "application/json", tab.downloads()[0].body)
  choose(other, "Open a file…")
  other.drop_files(css(".drop-zone"), ["desk.json"])
  expect finishes(other) == [2700, 2880, 420] and other.is_visible("Open Surge")
}

test "a file that isn't a desk is turned away" {
  tab = open_race(small_race())
  tab.add_file("notes.txt", "text/plain", "Call the studio".bytes)
  choose(tab, "Open a file…")
  tab.drop_files(css(".drop-zone"), ["notes.txt"])
  expect tab.is_visible("That file isn't a race from this page, or it has been damaged.")
  tab.click("Cancel")
  expect counted(tab) == [2000, 1700, 300]
}

test "the sample replaces a race only when that's confirmed, and can be undone" {
  tab = open_race(small_race())
  choose(tab, "Load the sample…")
  tab.click("Cancel")
  expect tab.is_visible("Ames leads Bell by 300 votes")

  choose(tab, "Load the sample…")
  tab.click("Load the sample")
  expect tab.is_visible("Whitlock leads Okafor by 13,513 votes")
  tab.click("Undo")
  expect tab.is_visible("Ames leads Bell by 300 votes")
}

test "the page says so when it shows the sample in place of a damaged race" {
  tab = open_tab("/")
  tab.store(each(TabStorageArea.local, TabStorageArea.unsent), "desk", "[]")
  tab.reload()
  expect tab.has_text(css("main > .alert"), "couldn't be read")
}
