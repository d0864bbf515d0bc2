import test_tabs { css }
import ./fixtures { small_race }
import ./pages { finishes, open_race, save_as }

with test_tabs

test "each saved scenario keeps its own finish and sentence" {
  tab = open_race(small_race())
  save_as(tab, "Steady")
  tab.type("Bell's share", "800")
  expect tab.has_text(css("#sentence"), "Bell could finish about 180 votes ahead")
  save_as(tab, "Surge")
  tab.type("Bell's share", "100")
  tab.reload()

  expect tab.texts(css("#presenter dd")) == ["2,850", "2,680", "470", "2,700", "2,880", "420"]
  sentences = tab.texts(css("blockquote"))
  expect sentences[0].contains("Ames could hold on by about 170 votes")
  expect sentences[1].contains("Bell could finish about 180 votes ahead")

  tab.click("Copy sentence for Surge")
  expect tab.copied() == sentences[1]
}

test "a scenario that's opened can be changed, and saved again under its name" {
  tab = open_race(small_race())
  tab.type("Bell's share", "800")
  save_as(tab, "Surge")
  tab.click("Reset sliders")
  tab.click("Open Surge")
  expect finishes(tab) == [2700, 2880, 420] and tab.is_focused(css("#dot"))

  tab.type("Bell's share", "697")
  expect tab.texts(css("#presenter dd")) == ["2,700", "2,880", "420"]
  tab.type("Scenario name", " Surge ")
  tab.click("Replace scenario")
  expect tab.texts(css("#presenter dd")) == ["2,777", "2,777", "446"]
}

test "a saved scenario is pinned on the chart" {
  tab = open_race(small_race())
  tab.type("Bell's share", "697")
  save_as(tab, "Tie")
  tab.click("Reset sliders")
  expect tab.attribute("Go to Tie", "style") == "left: 50%; top: 50%;"
  tab.click("Go to Tie")
  expect finishes(tab) == [2777, 2777, 446]
}

test "a scenario needs a name" {
  tab = open_race(small_race())
  tab.type("Scenario name", "  ")
  tab.press("enter")
  expect tab.is_disabled("Save scenario") and tab.count(css("blockquote")) == 0
}

test "a deleted scenario can be brought back" {
  tab = open_race(small_race())
  for name in ["First", "Second"] { save_as(tab, name) }
  tab.click("Delete First")
  expect tab.texts(css("#presenter h3 span")) == ["1", "Second"]
  tab.click("Undo")
  expect tab.texts(css("#presenter h3 span")) == ["1", "First", "2", "Second"]
}
