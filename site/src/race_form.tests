import test_tabs { css, open_tab }
import ./fixtures { small_race }
import ./pages { choose, counted, fill, open_race, save_as }

with test_tabs

test "a race can be entered from nothing" {
  tab = open_tab("/")
  choose(tab, "New race…")
  fill(tab, [("Title", "Sheriff"), ("Candidate 1", "Dunn"), ("Candidate 2", "Egan")])
  tab.click("Start race")
  expect tab.texts(css("#standing span")) == ["Not settled", "No estimates have been entered."]
  expect tab.is_visible("Add a pile")

  tab.click("Scenarios")
  tab.click("Enter the count")
  tab.click("Add a pile")
  fill(tab, [("District", "Town"), ("Dunn", "40"), ("Egan", "60")])
  fill(tab, [("Lowest estimate", "50"), ("Highest estimate", "150")])
  tab.click("Save pile")
  tab.click("Scenarios")
  expect tab.texts(css("#needed dd")) == ["61.0%", "61 votes"]
  expect tab.is_visible("What Dunn needs") and tab.count(css("blockquote")) == 0
}

test "a race needs a title, and candidates who can be told apart" {
  tab = open_tab("/")
  choose(tab, "New race…")
  for (label, typed, reason) in [
    ("Candidate 1", "Dunn", "Give the race a title."),
    ("Title", "Sheriff", "Give every candidate a name."),
    ("Candidate 2", " dunn", "Two candidates are named Dunn."),
  ] {
    tab.type(label, typed)
    tab.click("Start race")
    expect tab.texts(css("form .alert")) == [reason]
  }
}

test "votes and shares stay with their candidates when the lineup changes" {
  tab = open_race(small_race())
  tab.type("Bell's share", "200")
  save_as(tab, "Slump")
  choose(tab, "Title and candidates…")
  tab.click("Remove candidate 1")
  tab.click("Add a candidate")
  fill(tab, [("Candidate 1", "Belle"), ("Candidate 3", "Dunn")])
  tab.click("Save race")

  expect tab.texts(css(".total strong")) == ["Belle", "Cruz", "Dunn"]
  expect counted(tab) == [1700, 300, 0]

  // Bell and Cruz had 20% each of Port's mail. The other piles give them 333 + 171 + 343 and the
  // rest.
  expect tab.texts(css(".slider .votes")) == ["500", "500", "0"]
  expect tab.texts(css("#presenter dd")) == ["3,047", "953", "0"]
}

test "forms that are open while another tab removes a candidate are refused" {
  first = open_race(small_race())
  (second, third) = (open_tab("/"), open_tab("/"))
  for tab in [first, second] { choose(tab, "Title and candidates…") }
  third.click("The count")
  third.click("Edit Port · Mail")
  first.click("Remove candidate 1")
  first.click("Save race")

  second.click("Save race")
  third.click("Save pile")
  for tab in [second, third] {
    expect tab.has_text(css("form .alert"), "changed in another tab")
  }

  expect counted(first) == [1700, 300]
}
