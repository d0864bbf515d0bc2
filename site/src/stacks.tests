import test_tabs { BrowserTab, css }
import ./desk { Desk }
import ./fixtures { small_race }
import ./pages { open_race, save_elsewhere }
import ./race { Estimate, Kind, Race }

with test_tabs

test "picking a stack brings up its own sliders" {
  tab = open_race(small_race())
  expect tab.texts(css(".district p")) == ["Port", "Vale"]

  tab.click("Vale · Mail")
  expect tab.texts(css("#pile-name, #basis"))
    == ["Vale · Mail", "Shares follow the rest of the district"]
  expect tab.texts(css(".ends span")) == ["300", "500"]
  expect tab.texts(css(".slider .votes")) == ["260", "120", "20"]
}

test "a stack is drawn from its ballots, its highest estimate and its shares" {
  tab = open_race(small_race())
  tab.click("Vale · Mail")

  // It has 400 ballots and may have 500, where the largest pile may have 1,400.
  expect tab.attribute(css("[aria-pressed=true] .paper"), "style") == "height: 28.6%;"
  expect tab.attribute(css("[aria-pressed=true] .ceiling"), "style") == "height: 35.7%;"
  expect tab.attribute(css("[aria-pressed=true] .candidate-0"), "style") == "width: 65%;"
}

test "the stacks that an echo would reach are marked" {
  tab = open_race(small_race())
  expect tab.count(css(".echoed")) == 0
  tab.click("All city")
  expect tab.name_of(css(".echoed")) == "Port · Election day"
}

// There are 16 districts of four piles each, and the largest estimate is in the 13th.
fn wide_race() -> Race {
  piles = List.filled_by(64, id => Pile {
    ..small_race().piles[0],
    id,
    district: "Ward {id / 4 + 1}",
    kind: Kind.all[id % 4],
    remaining: Estimate { low: 0, high: if id == 50 { 900 } else { 600 } },
  })

  Race { ..small_race(), piles }
}

fn expect_in_view(tab: BrowserTab, name: Str) {
  (stack, strip) = (tab.bounding_box(name), tab.bounding_box(css(".stacks")))
  expect tab.attribute(name, "aria-pressed") == "true"
  expect strip.x <= stack.x and stack.x + stack.width <= strip.x + strip.width
  expect tab.bounding_box(css(".masthead")).y == 0.0
}

test "the strip scrolls to the picked stack, and the page stays where it is" {
  set_time_limit(120s)
  tab = open_race(wide_race())
  tab.resize(each(1280, 360), 600)
  tab.reload()
  expect_in_view(tab, "Ward 13 · Mail")
  tab.click("The count")
  tab.click("Scenarios")
  expect_in_view(tab, "Ward 13 · Mail")
}

test "the strip follows the pick when another tab moves it, and otherwise stays where it's put" {
  set_time_limit(120s)
  var race = wide_race()
  tab = open_race(race)
  tab.scroll_by(css(".stacks"), -5000.0, 0.0)
  tab.type("Turnout", "100")
  expect tab.bounding_box("Ward 1 · Election day").x == tab.bounding_box(css(".stacks")).x

  tab.focus("Adjust Ward 6 · Mail")
  top = tab.bounding_box(css(".masthead")).y
  race.piles[63].remaining.high = 1000
  save_elsewhere(tab, Desk { race })
  (stack, strip) = (tab.bounding_box("Ward 16 · Provisional"), tab.bounding_box(css(".stacks")))
  expect stack.x + stack.width < strip.x + strip.width + 1.0
  expect top < 0.0 and tab.bounding_box(css(".masthead")).y == top
}
