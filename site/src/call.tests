// Tries everything that the analyst can do, against README.md's list of what withdraws a call.
import test_tabs { BrowserTab, css, open_tab }
import ./fixtures { one_pile, small_race }
import ./drawn { with_lead_near_the_estimate }
import ./pages {
  badge, choose, edit_port, fill, open_count, remove_port, save_as, save_unheard, submit_batch,
}
import ./race { Votes }

with test_tabs

table Step         | withdraws: Bool {
  slide            | false
  save_scenario    | false
  rename_race      | false
  rename_pile      | false
  largest_batch    | false
  too_large_batch  | true
  add_pile         | true
  remove_pile      | true
  correct_votes    | true
  correct_lowest   | true
  correct_highest  | true
  add_candidate    | true
  remove_candidate | true
}

// Every step leaves the lead above the highest estimate, so only a withdrawal can end the call.
fn take_step(tab: BrowserTab, step: Step) {
  match step {
    :slide | :save_scenario => {
      tab.click("Scenarios")
      if step == :slide { tab.type("Bell's share", "1000") } else { save_as(tab, "Steady") }
    }
    :rename_race | :add_candidate | :remove_candidate => {
      choose(tab, "Title and candidates…")
      if step == :add_candidate { tab.click("Add a candidate") }
      match step {
        :rename_race => fill(tab, [("Title", "Sheriff"), ("Candidate 2", "Belle")])
        :add_candidate => tab.type("Candidate 4", "Dunn")
        else => tab.click("Remove candidate 3")
      }

      tab.click("Save race")
    }
    :largest_batch => submit_batch(tab, 0, 1400)
    :too_large_batch => {
      submit_batch(tab, 1, 1400)
      tab.click("Cancel")
    }
    :add_pile => {
      tab.click("Add a pile")
      fill(tab, [("District", "Moor"), ("Lowest estimate", "0"), ("Highest estimate", "0")])
      tab.click("Save pile")
    }
    :remove_pile => remove_port(tab)
    :rename_pile => edit_port(tab, [("District", "Harbor")])
    :correct_votes => edit_port(tab, [("Ames", "301")])
    :correct_lowest => edit_port(tab, [("Lowest estimate", "599")])
    :correct_highest => edit_port(tab, [("Highest estimate", "1399")])
  }
}

fn expect_call(tab: BrowserTab, is_called: Bool) {
  expect badge(tab) == if is_called { "Unreachable" } else { "Check before calling" }
  expect tab.has_text(
    css("#sentence"),
    if is_called { "is unreachable" } else { "we are checking" },
  )
}

test "just the steps that cast doubt on a call withdraw it, in every tab, and none makes one" {
  set_time_limit(120s)
  (step, is_confirmed) = (Step.all[each(0..Step.all.size)], each(true, false))
  tab = open_count(Race { ..with_lead_near_the_estimate(small_race(), 0, 1), is_confirmed })
  studio = open_tab("/")
  take_step(tab, step)
  expect_call(studio, is_confirmed and not step.withdraws)

  // A refused batch is a step to undo only if it withdrew a call.
  expect tab.is_enabled("Undo") == (is_confirmed or step != :too_large_batch)
  if is_confirmed {
    tab.click("Undo")
    expect_call(studio, true)
    expect tab.has_text(css("body"), "brought back the call") == step.withdraws
  }
}

test "a batch is judged by its pile's latest estimate, even if another tab has revised that" {
  set_time_limit(120s)
  (high, batch) = (each(500, 900, 950), each(500, 900, 950, 951))
  tab = open_count(Race { ..one_pile([5000, 4000], 500, 900), is_confirmed: true })
  tab.click("Add batch to Port · Mail")
  tab.type("Bell", "{batch}")
  save_unheard(tab, Race {
    ..one_pile([5000, 4000], 500, Votes.of(high) else panic("it's small")),
    is_confirmed: true,
  })

  tab.click("Add to the count")

  expect badge(tab) == if batch > high { "Check before calling" } else { "Unreachable" }
  expect tab.has_text(css("main"), "the call is withdrawn") == (batch > high)
  expect tab.has_text(css("main"), "changed in another tab") == (batch <= high and high != 900)
}
