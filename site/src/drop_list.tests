import test_tabs { BrowserTab, css, open_tab }
import ./fixtures { one_pile, small_race, two_piles }
import ./pages {
  choose, downloaded_file, drop_lines, edit_port, fill, open_count, open_file_elsewhere,
  remove_port, submit_batch,
}

with test_tabs

const port_line = "Drop 1: 1,500 votes from 1 pile. Bell took 73.3%, and needed 71.1% there."

fn latest(tab: BrowserTab) -> List<Text> { tab.texts(css("#latest-drop p")) }

test "drops are listed newest first, with each candidate's votes and a line to copy" {
  (tab, studio) = (open_count(two_piles()), open_tab("/"))
  expect tab.is_visible("There have been no drops yet.") and latest(studio).is_empty()

  submit_batch(tab, 400, 1100)
  submit_batch(tab, 1, 0)
  second = "Drop 2: 1 vote from 1 pile. Bell took 0.0%, and needed 71.4% there."
  expect drop_lines(tab) == [second, port_line] and latest(studio) == [second]
  expect tab.texts(css("#drops dt, #drops dd"))
    == ["Ames", "+1", "Bell", "+0", "Ames", "+400", "Bell", "+1,100"]

  tab.click("Copy line for drop 1")
  expect tab.copied() == port_line and tab.is_visible("The line is copied.")

  tab.click("Undo")
  expect drop_lines(tab) == [port_line] and latest(studio) == [port_line]
  tab.click("Redo")
  expect latest(studio) == [second]
}

test "a drop outlasts a slider, a renaming, its pile, a reload and a download" {
  set_time_limit(120s)
  tab = open_count(two_piles())
  submit_batch(tab, 400, 1100)
  tab.click("Scenarios")
  tab.type("Bell's share", "900")
  choose(tab, "Title and candidates…")
  tab.type("Candidate 2", "Belle")
  tab.click("Add a candidate")
  tab.type("Candidate 3", "Cruz")
  tab.click("Remove candidate 1")
  tab.click("Save race")
  tab.click("The count")
  remove_port(tab)
  tab.reload()
  expect latest(tab) == [port_line]

  other = open_file_elsewhere(downloaded_file(tab))
  other.click("The count")
  expect drop_lines(other) == [port_line]
  expect other.texts(css("#drops dt, #drops dd")) == ["Ames", "+400", "Bell", "+1,100"]
}

test "a drop goes by the runner-up's row of the table, whoever is being followed" {
  tab = open_count(small_race())
  tab.click("Scenarios")
  tab.type("Cruz's share", "300")
  row = tab.texts(css("#where tbody tr")).first_where(text => text.starts_with("Port · Mail"))
  needed = (row else "").words().list().reversed()[1]
  tab.click("Follow Cruz")
  expect tab.is_visible("What Cruz needs")

  tab.click("The count")
  submit_batch(tab, 10, 30)
  expect drop_lines(tab)
    == ["Drop 1: 40 votes from 1 pile. Bell took 75.0%, and needed {needed} there."]
}

test "an edit or a refused batch makes no drop, and a new race has none" {
  tab = open_count(one_pile([600, 400], 100, 300))
  submit_batch(tab, 0, 301)
  tab.click("Cancel")
  edit_port(tab, [("Bell", "450")])
  expect drop_lines(tab).is_empty()

  submit_batch(tab, 0, 300)
  expect drop_lines(tab).size == 1
  choose(tab, "New race…")
  fill(tab, [("Title", "Sheriff"), ("Candidate 1", "Ames"), ("Candidate 2", "Bell")])
  tab.click("Start race")
  expect drop_lines(tab).is_empty()
}
