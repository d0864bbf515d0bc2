import test_tabs { css }
import ./fixtures { small_race }
import ./pages { open_race }

with test_tabs

test "picking a stack brings up its own sliders" {
  tab = open_race(small_race())
  expect tab.texts(css(".district p")) == ["Port", "Vale"]

  tab.click("Vale · Mail")
  expect tab.texts(css("#pile-name, #basis"))
    == ["Vale · Mail", "Shares follow the rest of the district"]
  expect tab.texts(css(".ends span")) == ["300", "500"]
  expect tab.texts(css(".slider .votes")) == ["260", "120", "20"]
}

test "a stack is drawn from its ballots, its highest estimate and its shares" {
  tab = open_race(small_race())
  tab.click("Vale · Mail")

  // It has 400 ballots and may have 500, where the largest pile may have 1,400.
  expect tab.attribute(css("[aria-pressed=true] .paper"), "style") == "height: 28.6%;"
  expect tab.attribute(css("[aria-pressed=true] .ceiling"), "style") == "height: 35.7%;"
  expect tab.attribute(css("[aria-pressed=true] .candidate-0"), "style") == "width: 65%;"
}

test "the stacks that an echo would reach are marked" {
  tab = open_race(small_race())
  expect tab.count(css(".echoed")) == 0
  tab.click("All city")
  expect tab.name_of(css(".echoed")) == "Port · Election day"
}
