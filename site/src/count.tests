import test_tabs { BrowserTab, css }
import ./desk { Desk }
import ./fixtures { one_pile, small_race }
import ./pages { choose, fill, open_count, save_elsewhere, saved_desk }
import ./race { Race }

with test_tabs

// `is_about_a_pile` is for the forms that are opened on Port's mail.
table Edit | button: Str        | is_about_a_pile: Bool {
  add      | "Save pile"        | false
  correct  | "Save pile"        | true
  remove   | "Remove pile"      | true
  batch    | "Add to the count" | true
  lineup   | "Save race"        | false
}

fn fill_in(tab: BrowserTab, chosen: Edit) {
  match chosen {
    :add => {
      tab.click("Add a pile")
      fill(tab, [("District", "Moor"), ("Lowest estimate", "5"), ("Highest estimate", "9")])
    }
    :correct | :remove => tab.click("Edit Port · Mail")
    :batch => tab.click("Add batch to Port · Mail")
    :lineup => choose(tab, "Title and candidates…")
  }

  if chosen == :lineup { tab.type("Candidate 1", "Amos") } else { tab.type("Ames", "7") }
}

type OutsideChange = title | order | fewer_candidates | same_pile | other_pile

fn race_after(change: OutsideChange) -> Race {
  var race = small_race()
  match change {
    :title => race.title = "Sheriff"
    :order => race.candidates = race.candidates.reversed()
    :fewer_candidates => race = one_pile([3, 4], 5, 6)
    :same_pile => race.piles[1].counted[1] += 1
    :other_pile => race.piles[2].counted[1] += 1
  }

  race
}

test "every form is refused just when another tab has changed what it showed" {
  set_time_limit(120s)
  (chosen, change) =
    (Edit.all[each(0..Edit.all.size)], OutsideChange.all[each(0..OutsideChange.all.size)])
  tab = open_count(small_race())
  fill_in(tab, chosen)
  theirs = race_after(change)
  save_elsewhere(tab, Desk { race: theirs })
  tab.click(chosen.button)

  now = saved_desk(tab).race
  if change == :other_pile or (change == :same_pile and not chosen.is_about_a_pile) {
    expect now != theirs and now.piles.has(theirs.piles[if change == :same_pile { 1 } else { 2 }])
  } else {
    expect now == theirs and tab.has_text(css("form .alert"), "changed in another tab")
  }
}
