import test_tabs { css }
import ./figures { percent, tenths }
import ./fixtures { one_pile }
import ./pages { open_count }
import ./race { max_votes }

test "every share that the page writes can be typed back" {
  for share in 0..=1000 {
    expect read_percentage(tenths(share)) == Share.of(share)
    expect read_percentage(percent(share)) == Share.of(share)
  }
}

test "no text makes the reader panic, however long its number" (typed: Text) {
  for text in [typed, "9".repeat(40) + typed] { expect (read_percentage(text) else 0) <= 1000 }
}

test "every count that the page writes can be pasted back" (votes: Votes) {
  expect read_votes(votes.with_commas()) == votes and read_votes("{votes}") == votes
}

test "no cell makes the reader panic, however long its number" (cell: Text) {
  for text in [cell, "9".repeat(40) + cell, "1," + cell] {
    expect (read_votes(text) else 0) <= max_votes
  }
}

test "a cell is read just as a form's field is" with test_tabs {
  set_time_limit(120s)
  tab = open_count(one_pile([0, 0], 0, max_votes))
  tab.click("Add batch to Port · Mail")
  for cell in [
    "7", " 12 ", "\u{a0}12", "+5", "+ 5", "++5", "-3", "007", "12.5", "5.0", "1e3", "5%", "many",
    "1 000", "1.000", "1,000", "+1,000", "1,", "1,00", "12,5", ",100", "0,100", "01,000",
    "1000,000", "1,0000", "1,,000", "1,0,000", "10,00,000", "1,00,000,000", "1,000,00,000",
    "999,999,999", "1,000,000,000", "١٢٣", "１２",
  ] {
    tab.type("Ames", cell)
    taken = tab.texts(css("#batch-effect"))[0].cut_text("Counting ").1?.cut(' ').0
    expect read_votes(cell)?.with_commas() == taken
  }
}
