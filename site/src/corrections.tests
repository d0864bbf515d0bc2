// What a count that's corrected downward does to its pile's estimate.
import test_tabs { BrowserTab, css }
import ./fixtures { called_race, one_pile }
import ./pages {
  badge, begin_editing_port, drop_lines, edit_port, open_count, paste_returns, pile_rows,
  saved_desk, submit_batch,
}

with test_tabs

// The batch should have been 500 and 500. It leaves 10,000 and 3,500, with 0 to 500 left.
fn edit_after_a_mistyped_batch(entries: [(Str, Str)]) -> BrowserTab {
  tab = open_count(one_pile([5000, 3000], 3000, 6000))
  submit_batch(tab, 5000, 500)
  begin_editing_port(tab, entries)
  tab
}

fn effect(tab: BrowserTab) -> List<Text> { tab.texts(css("#pile-effect")) }

test "mending a mistyped batch gives its votes back to the highest estimate, as one step" {
  tab = edit_after_a_mistyped_batch([("Ames", "5,500")])
  shown = effect(tab)
  tab.click("Save pile")
  expect pile_rows(tab) == ["Port · Mail City 5,500 3,500 0 5,000"] and badge(tab) == "Not settled"
  expect shown == ["The count falls by 4,500 votes, so the highest estimate will be 5,000."]
  expect drop_lines(tab).size == 1 and drop_lines(tab)[0].starts_with("Drop 1: 5,500 votes")

  tab.click("Undo")
  expect pile_rows(tab) == ["Port · Mail City 10,000 3,500 0 500"]
}

test "a highest estimate that's changed is taken as entered, and only a net fall raises one" {
  (label, typed, ames, row) = each(
    ("Highest estimate", "800", "5,500", "5,500 3,500 0 800"),
    ("Bell", "8,000", "5,500", "5,500 8,000 0 500"),
    ("Bell", "3,500", "10,200", "10,200 3,500 0 500"),
  )
  tab = edit_after_a_mistyped_batch([("Ames", ames), (label, typed)])
  expect effect(tab).is_empty()
  tab.click("Save pile")
  expect pile_rows(tab) == ["Port · Mail City {row}"]
}

test "retyping the same highest estimate doesn't stop a fall from raising it, and ending a call" {
  tab = open_count(called_race())
  begin_editing_port(tab, [("Ames", "4,900"), ("Highest estimate", "900")])
  expect effect(tab) == ["The count falls by 100 votes, so the highest estimate will be 1,000."]
  tab.click("Save pile")
  expect pile_rows(tab) == ["Port · Mail City 4,900 4,000 500 1,000"]
    and badge(tab) == "Not settled"

  tab.click("Undo")
  expect badge(tab) == "Unreachable" and tab.is_visible("That changed the count or its estimates.")
  expect tab.is_visible("That brought back the call that the lead is unreachable.")
}

test "a table's correction that gives estimates gets just those, even if they're the old ones" {
  (given, left) = each(("6000,10000", "6,000 10,000"), (",", "6,000 11,000"))
  tab = open_count(one_pile([2000, 3000], 6000, 10_000))
  paste_returns(tab, ["District,Type,Ames,Bell,Lowest,Highest", "Port,Mail,1000,3000,{given}"])
  tab.click("Accept corrections")
  tab.click("Apply")
  expect pile_rows(tab) == ["Port · Mail City 1,000 3,000 {left}"]
}

test "a fall can take the highest estimate to 999,999,999, and no further" {
  tab = open_count(one_pile([5000, 3000], 0, 999_999_000))
  edit_port(tab, [("Ames", "4000")])
  expect tab.has_text(css("form .alert"), "highest estimate past 999,999,999")
  expect effect(tab).is_empty() and saved_desk(tab).race.piles[0].counted == [5000, 3000]

  tab.type("Ames", "4001")
  tab.click("Save pile")
  expect pile_rows(tab) == ["Port · Mail City 4,001 3,000 0 999,999,999"]
}

// Each way to correct a count without touching its highest estimate.
type Route = by_table | edit_votes | edit_votes_and_lowest | edit_votes_and_name

test "however a count falls, its votes plus its highest estimate stay as they were" {
  (ames, bell) = each((4999, 3000), (5000, 0), (0, 0), (4000, 3999), (6000, 1000))
  route = Route.all[each(0..Route.all.size)]
  tab = open_count(one_pile([5000, 3000], 300, 600))
  if route == :by_table {
    paste_returns(tab, ["District,Type,Ames,Bell", "Port,Mail,{ames},{bell}"])
    tab.click("Accept corrections")
    tab.click("Apply")
  } else {
    var entries = List<(Str, Str)>()
    if route == :edit_votes_and_name { entries.push(("District", "Quay")) }
    if route == :edit_votes_and_lowest { entries.push(("Lowest estimate", "601")) }
    edit_port(tab, entries + [("Ames", "{ames}"), ("Bell", "{bell}")])
  }

  pile = saved_desk(tab).race.piles[0]
  expect pile.counted == [ames, bell] and ames + bell + pile.remaining.high == 8600
  expect pile.remaining.low == if route == :edit_votes_and_lowest { 601 } else { 300 }
}
