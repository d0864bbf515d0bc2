import test_tabs { css, open_tab, role }
import ./fixtures { confirmed, one_pile, small_race }
import ./pages {
  badge, choose, counted, edit_port, fill, finishes, open_count, open_race, pile_rows, save_as,
  saved_desk,
}
import ./race { Race }

with test_tabs

test "the count lists every pile" {
  expect pile_rows(open_count(small_race())) == [
    "Port · Election day City 400 500 100 200 600",
    "Port · Mail City 300 600 100 600 1,400",
    "Vale · Election day Rural 1,300 600 100 100 300",
    "Vale · Mail Rural 0 0 0 300 500",
  ]
}

test "a new pile joins its district, and a blank count is 0" {
  tab = open_count(small_race())
  tab.click("Add a pile")
  fill(tab, [
    ("District", "vale "), ("Ballot type", "Early"), ("Bell", "1,000"), ("Lowest estimate", "5"),
    ("Highest estimate", "9"),
  ])
  tab.click("Save pile")
  expect pile_rows(tab)[4] == "Vale · Early Rural 0 1,000 0 5 9"
  expect tab.is_visible("Bell leads Ames by 700 votes")
}

test "an edit respells its whole district, but not the one that it leaves, and keeps the call" {
  mail = one_pile([2000, 3000], 0, 100)
  day = Pile { ..mail.piles[0], id: 0, kind: :election_day, counted: [7000, 3000] }
  tab = open_count(confirmed(Race { ..mail, piles: [day, mail.piles[0]] }))
  edit_port(tab, [("District", "PORT")])
  expect saved_desk(tab).race.piles.map(pile => pile.district) == ["PORT", "PORT"]
  expect badge(tab) == "Unreachable"

  tab.click("Edit PORT · Mail")
  tab.type("District", "Quay")
  tab.click("Save pile")
  expect saved_desk(tab).race.piles.map(pile => pile.district) == ["PORT", "Quay"]
  expect badge(tab) == "Unreachable"
}

test "a district that's already in the race is suggested, and brings its area" {
  tab = open_count(small_race())
  tab.click("Add a pile")
  tab.type("District", "va")
  tab.click(role(:option, "Vale"))
  expect tab.value("District") == "Vale" and tab.value("Area") == "rural"
}

test "each mistake in a pile is explained, and changes nothing" {
  tab = open_count(small_race())
  tab.click("Add a pile")
  for (label, typed, reason) in [
    ("Lowest estimate", "50", "Enter both estimates. If nothing is left to count, enter 0."),
    ("Highest estimate", "40", "The lowest estimate can't be above the highest."),
    ("Highest estimate", "50", "Give the district a name."),
    ("District", "Port", "That district already has a pile of that type."),
  ] {
    tab.type(label, typed)
    tab.click("Save pile")
    expect tab.texts(css("form .alert")) == [reason]
  }

  tab.click("Cancel")
  expect pile_rows(tab).size == 4 and tab.is_disabled("Undo")
}

test "a count that isn't a whole number isn't taken for 0" {
  tab = open_count(small_race())
  tab.click("Edit Port · Mail")
  for typed in ["-5", "2.5", "many", "1000000000"] {
    tab.type("Ames", typed)
    tab.click("Save pile")
  }

  tab.click("Cancel")
  expect counted(tab) == [2000, 1700, 300]
}

test "a saved scenario's sentence follows a corrected count" {
  tab = open_race(small_race())
  save_as(tab, "Steady")
  tab.click("The count")
  tab.click("Edit Vale · Election day")
  tab.type("Ames", "3801")
  tab.click("Save pile")
  tab.click("Scenarios")
  expect tab.has_text(css("blockquote"), "Ames leads Bell by 2,801 votes, and we are checking")

  tab.click("Undo")
  expect tab.has_text(css("blockquote"), "too early to call")
  expect tab.is_visible("That changed the count or its estimates.")
}

test "a pile doesn't inherit the sliders of one that was removed" {
  tab = open_race(small_race())
  tab.click("Vale · Mail")
  tab.type("Bell's share", "1000")
  save_as(tab, "Sweep")
  tab.click("The count")
  tab.click("Edit Vale · Mail")
  tab.click("Remove pile")
  expect finishes(tab) == [2590, 2560, 450]

  tab.click("Add a pile")
  fill(tab, [("District", "Moor"), ("Lowest estimate", "200"), ("Highest estimate", "200")])
  tab.click("Save pile")
  expect finishes(tab) == [2690, 2645, 465]
  tab.click("Scenarios")
  expect tab.texts(css("#presenter dd")) == ["2,690", "2,645", "465"]
}

test "of two tabs that edit a pile at once, the second is refused" {
  first = open_count(small_race())
  second = open_tab("/")
  second.click("The count")
  for tab in [first, second] { tab.click("Edit Port · Mail") }
  first.type("Ames", "310")
  second.type("Bell", "620")
  for tab in [first, second] { tab.click("Save pile") }

  expect second.has_text(css("form .alert"), "changed in another tab")
  expect counted(first) == [2010, 1700, 300]
}

test "removing a pile never removes one from a race that another tab has opened since" {
  (tab, other) = (open_count(small_race()), open_tab("/"))
  tab.click("Edit Port · Election day")
  choose(other, "Load the sample…")
  other.click("Load the sample")

  tab.click("Remove pile")
  expect other.is_visible("An estimated 49,000 to 92,000 ballots left to count.")
}

test "typing Portland doesn't give a pile Port's area" {
  tab = open_count(small_race())
  tab.click("Edit Vale · Mail")
  for typed in ["Por", "Port", "Portland"] { tab.type("District", typed) }
  expect tab.value("Area") == "rural"
}

// A name has the area of the district that it matches, if there is one.
type Entry = name(Text, Area?) | area(Area)

const entries: List<Entry> = [
  :name("Port", Area.city),
  :name("vale", Area.rural),
  :name("Portland", none),
  :name("", none),
  :area(:city),
  :area(:suburb),
  :area(:rural),
]

test "a district that's known brings its area, and any other has the one that was chosen" {
  set_time_limit(120s)
  tab = open_count(small_race())
  tab.click("Edit Vale · Mail")
  var chosen = Area.rural
  for first in entries {
    for second in entries {
      for entry in [first, second] {
        match entry {
          :name(name, known) => if tab.value("District") != name {
            tab.type("District", name)
            expect tab.value("Area") == (known else chosen).name
          }
          :area(area) => if tab.value("Area") != area.name {
            tab.type("Area", area.label)
            chosen = area
          }
        }
      }
    }
  }
}

test "every number field of a form says what it takes, for just as long as it holds anything else" {
  set_time_limit(120s)
  tab = open_count(small_race())
  (opener, button, fields) =
    each(("Edit Port · Mail", "Save pile", 5), ("Add batch to Port · Mail", "Add to the count", 3))

  tab.click(opener)
  expect tab.count(css("form [inputmode]")) == fields
  labels = ["Ames", "Bell", "Cruz", "Lowest estimate", "Highest estimate"][..fields]
  for label in labels { tab.type(label, "100") }

  for label in labels {
    for typed in ["12.5", "-3", "many", "1000000000", "5%"] {
      tab.type(label, typed)
      tab.click(button)
      expect tab.texts(role(:alert)) == ["Enter a whole number from 0 to 999,999,999."]
      expect tab.is_focused(label) and tab.value(label) == typed
    }

    for typed in ["", "999,999,999", "100"] {
      tab.type(label, typed)
      tab.press("tab")
      expect tab.count(role(:alert)) == 0
    }
  }

  expect counted(tab) == [2000, 1700, 300]
}
