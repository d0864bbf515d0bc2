import test_tabs { BrowserTab, css, open_tab }
import ./fixtures { one_pile, small_race }
import ./pages { drop_lines, open_race, paste_returns, pile_rows, save_as }

with test_tabs

test "README.md's example runs as it's shown" {
  set_time_limit(120s)
  tab = open_tab("/")
  expect tab.is_visible("Whitlock leads Okafor by 13,513 votes")
  expect tab.texts(css("#needed dd"))[0] == "56.8%"

  tab.click("The count")
  paste_returns(tab, ["District,Type,Whitlock,Okafor,Reyes", "Port Ansel,Mail,3312,7669,621"])
  tab.click("Apply")
  expect tab.is_visible("Whitlock leads Okafor by 11,713 votes")
  expect pile_rows(tab)[1] == "Port Ansel · Mail City 3,312 7,669 621 11,000 23,000"
  expect drop_lines(tab)
    == ["Drop 1: 4,000 votes from 1 pile. Okafor took 70.0%, and needed 65.7% there."]

  tab.click("Scenarios")
  expect tab.texts(css("#needed dd"))[0] == "56.0%"
  expect tab.texts(css("#sentence"))[0].ends_with("Whitlock and Okafor could finish neck and neck.")

  expect tab.texts(css("#pile-name")) == ["Port Ansel · Mail"]
  tab.click("All mail")
  tab.type("Okafor's percentage", "70")
  tab.press("enter")
  expect tab.texts(css("#outcome dd")) == ["2,593 ahead", "of Whitlock"]

  save_as(tab, "Mail holds at 70")
  expect tab.is_visible("Go to Mail holds at 70")
  tab.click("Copy sentence for Mail holds at 70")
  expect tab.copied()
    == "Whitlock leads Okafor by 11,713 votes with up to 88,000 ballots thought to remain, so it is too early to call; if Okafor takes about 58% of roughly 67,000 more, Okafor could finish about 2,600 votes ahead, helped most by mail ballots in Port Ansel."
}

test "both screens fit a phone, even with long names" {
  var race = small_race()
  race.candidates = [
    "Alexandria Montgomery-Smythe",
    "Bartholomew Featherstonehaugh",
    "Evangelina Rodriguez-Okonkwo",
  ]
  race.piles[1].district = "North Saint Bartholomew and the Outer Islands"
  tab = open_race(race)
  tab.resize(360, 740)
  expect not tab.overflows_horizontally(css("html"))
  tab.click("The count")
  expect not tab.overflows_horizontally(css("html"))
}

test "nothing that's done at random makes the page panic" {
  set_time_limit(120s)
  open_tab("/").run_random_steps(150)
}

fn expect_no_ballots(tab: BrowserTab, target: Str) {
  expect tab.has_text(target, "no ballots") and not tab.has_text(css("body"), "0 ballots")
}

test "however a count has finished, every screen and form says no ballots, and there's no chart" {
  set_time_limit(120s)
  (lead, votes) = each((0, 0), (0, 50), (1, 50))
  tab = open_race(one_pile([votes + lead, votes, 0], 0, 0))
  save_as(tab, "Final")
  tab.click("Open Final")
  expect tab.count(css(".chart, .figures")) == 0
  for target in ["#standing", "#sliders .ballots"] { expect_no_ballots(tab, css(target)) }
  expect tab.attribute("Turnout", "aria-valuetext") == "no ballots"
  expect tab.attribute("Port · Mail", "data-tip") == "Port · Mail: no ballots"

  if lead > 0 {
    tab.click("Confirm the call…")
    expect_no_ballots(tab, css("#call-figures"))
    tab.click("Confirm")
    for target in ["#sentence", "blockquote"] { expect_no_ballots(tab, css(target)) }
  }

  tab.click("The count")
  tab.click("Add batch to Port · Mail")
  expect_no_ballots(tab, css("#batch-effect"))
}

test "just an estimate of zero is no ballots, and one that may be more keeps its chart" {
  tab = open_race(one_pile([5, 5], 0, 1))
  expect tab.count(css(".chart, .figures")) == 2
    and tab.has_text(css("#standing"), "0 to 1 ballots")

  tab.click("The count")
  tab.click("Add batch to Port · Mail")
  tab.type("Ames", "1")
  expect tab.has_text(css("#batch-effect"), "Counting 1 vote leaves no ballots.")
}
