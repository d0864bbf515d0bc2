# Reviews

Each review describes the page as it then was. Bugs 1, 2 and 4 have since been fixed, and so have the pile that was counted twice and the estimate that an edit left used up. Bug 3 is now one of README.md's limits. The other cases stand.

## 2027-01-08, at 5ed1a97

Tried on the built page in Chromium, with real keys and clicks:

- Typed turnouts against each other control, batches, corrections, Undo, a reload and a second tab, also with a number half typed.
- 1,200 random steps on 48 races of two to six candidates, with piles from a few ballots to hundreds of millions, beside a separate model of turnouts. The ballots, steps, totals and break-even figures agreed.
- Tables with quotes, tabs, a byte order mark, a cut row or the same rows twice. Damaged files, calls, and a German browser.
- 3,000 piles with six candidates: half a second to paste or to take a number, and 4 seconds to open as a file.

Nothing panicked, no slider changed a counted vote, and every pile's votes added up. A crash, full storage and touch weren't tried.

The cases below start from the ticket's race, with votes given as Ames/Bell. Vale election day is 7,000/3,000 with 1,000 to 3,000 left. Port mail is 2,000/3,000 with 6,000 to 10,000 left, and is picked.

### Bugs, worst first

**1. After a count is corrected downward, batches don't come off a typed number.**

- *Input:* Port's Bell was mistyped as 30,000. Type 8,333 in *Ballots in this scenario*, and save the scenario. Under *Edit*, correct Bell to 3,000, which leaves Port at 8,333. Then add a batch of 400/600 to Port.
- *Right:* Port projects 7,333, and the finish stays 13,733/11,600. README.md says that votes gained afterwards come off the number, "or they'd be both counted and projected. So 8,333 is 7,333 after a batch of 1,000."
- *Seen:* Port still projects 8,333, and its slider jumps from step 58 to 83. The finish is 14,133/12,200, in the saved scenario too, with no warning. A smaller fall does the same, under *Edit* or by a table: type 8,333, correct Port to 1,000/3,000, add 1,000 votes, and it's still 8,333.

**2. A click on a slider is overridden by a number that was typed just before it, and an echo then moves other piles the wrong way.**

- *Input:* Give Vale 2,600 ballots. Pick Port and choose *Every pile*. Type 8333 in the field without Enter, and click the Turnout track at step 92, without dragging.
- *Right:* Leaving the field takes 8,333, and the click then moves on from it, as the ticket says of a later move. Port has 9,680 and Vale 3,000, as they do if Enter is pressed before the click.
- *Seen:* Port has 8,333 at step 58, so the click is lost. Vale has *fallen* to 2,320, though both moves raised the turnout. With no echo Port also ends at 8,333, and Undo then gives 9,680. Shares lose the click too: type 70 in Bell's percentage, click Bell's slider near 90%, and it ends at 70.0%.

**3. A file opens although the forms couldn't have entered its race.** This takes a file that's been edited by hand.

- *Input:* In a downloaded file, change the title and Ames's name to `" "`. Or give a district a name of 200 characters.
- *Right:* It's refused, as README.md says under "Where the brief was silent". The forms take no blank name or title, and no district over 60 characters.
- *Seen:* Both open. The first has the headline "leads Bell by 3,000 votes", with no name.

### For the owner to decide

Each was seen, and each may be what's wanted.

- **A pile can be counted twice under names that look the same.** In the sample, paste High Tarn's unchanged election day row, with its Area and estimates, and a no-break space in the name, as text from a web page may have. The preview says "New pile", and applying it takes the lead from 13,513 to 22,582. A doubled space also makes a new district.
- **A refused batch doesn't stand in the way of a call.** With a lead of 6,000 and at most 1,000 left, a batch of 7,000 for the chaser is refused. *Confirm the call* then works on the same estimate, and doesn't mention it.
- **A too-large rise keeps the call if its own row can't be read.** With that race called at 9,000/3,000, `Port,Mail,,20000` and `Port,Mail,9000,20000,` are refused, and the badge stays "Unreachable". README.md says that such a rise withdraws the call "whatever else is wrong", which held for a fault on another row.
- **Renaming can hand a call to the other candidate.** Swap the two names in a called race, and "Bell leads Ames" is "Unreachable" with no new confirmation.
- **Mending a typo upward uses up a typed number.** Type 8,333, and raise Port's Ames to 5,000 under *Edit*. Port projects 6,000, though no ballots came in and its estimate is the same.
- **A typed number can give way without a word.** Lower Port's highest estimate to 8,000, and 8,333 becomes 8,000. And typing the 8,000 that's already shown doesn't fix it there, so it becomes 10,000 when the highest is raised to 14,000. A clerk's figure outside the estimate is refused, with a message.
- **Moves in a row on one slider or percentage count as one, however far apart.** With *Every pile*, enter 10 and later 20 as Bell's percentage in Port. The second adds ten points there, but Vale stays at 0%. One Undo takes back both.
- **Until a pile is clicked, the sliders can change piles.** They follow the highest estimate. If Vale's is 9,500, another tab's batch of 1,000 in Port switches them to Vale, and a half-typed number is dropped.

## 2027-01-08, a second review, at 7d453c3

This looked where the first didn't, on the built page in Chromium:

- Killing the browser just after a batch, also twice running. Full, blocked and damaged storage. A frozen tab, and Back after another tab withdrew the call.
- Emulated touch, with a second finger and an interrupted drag. Releasing the dot outside the chart, a double click on Delete, and Ctrl+Z over a form.
- 2,475 random steps on 99 races, through the forms, tables, changes of candidates and the dot, with odd names. The badge and each drop's line agreed with a separate model, and each share or swing that was named did pass the leader. Every race was then compared with a fresh tab, undone, redone, downloaded and opened.
- Numbers in four languages, more malformed tables, and tens of millions of votes at a phone's width.

Nothing panicked, and no crash lost a batch. Other browsers, a real phone and a screen reader weren't tried. Votes are given as Ames/Bell, and "the ticket's race" is the one above.

### One more bug

**4. After one failed save, a tab can stop saving and stop following other tabs, and go on calling a race that's open again.** This takes storage that was full for a moment, and a second tab.

- *Input:* A race has only Port mail, 5,000/4,000 with 500 to 900 left. It's confirmed, and open in tabs A and B. Fill the site's `localStorage` under another key, save a scenario in A, and dismiss "Your changes couldn't be saved on this device." Remove that key, so that there's room again. In B, edit Port's highest estimate to 5,000. Then add a batch of 100/300 in A, and reload A.
- *Right:* After B's edit, A shows "Not settled", or says that it's out of date. SPEC.md calls a lead unreachable only when it exceeds the highest entered estimate, and README.md says that such an edit withdraws the call, which is kept "in every tab". The batch is saved, or refused with a message, since "Your work is kept in the browser".
- *Seen:* B shows "Not settled". A still shows "Unreachable", and gives the presenter "with at most 900 ballots thought to remain, so on our estimates that lead is unreachable". A takes the batch with no warning and shows a lead of 800, but never saves it, so after the reload the lead is 1,000 again. If the notice isn't dismissed it stays up, and A is cut off just the same. With only one tab, saving resumes as it should.

### For the owner to decide

Each was seen, and each may be what's wanted.

- **Mending a mistyped batch under *Edit* leaves the estimate used up.** Port is 5,000/3,000 with 3,000 to 6,000 left. Enter 5,000/500 for 500/500, and then edit Ames to 5,500. A lead of 2,000 is "Check before calling" with at most 500 left, where the right batch leaves 5,000. The drop still has its 5,500 votes.
- **The sentence's rounding can put one condition before opposite winners.** One pile is 5,100/4,900 with exactly 200,000 left. At 49.6% and at 50.4% for Bell, it says "if Bell takes about 50% of roughly 200,000 more". One ends "Ames could hold on by about 1,800 votes", and the other "Bell could finish about 1,400 votes ahead", though Bell loses at 50%.
- **A candidate who is added late gets nothing in piles whose shares were moved.** In the ticket's race, swing to break-even and save the scenario. Add Cruz, and paste 4,000 in Vale and 4,500 in Port for Cruz, with the same estimates. Its sentence opens "Ames leads Cruz by 500 votes" and ends "Bell and Ames could finish neck and neck", with none of the 10,000 ballots for Cruz. The 8,500 votes also make a drop, in which "Bell took 0.0%".
- **When two tabs save at once, the change that's lost can be a batch, and nothing says so.** README.md names this gap. While a script moved a slider in one tab 60 times a second, five of ten batches from the other were lost. One person with one mouse is unlikely to meet it.
- **A replaced race can be gone sooner than its warning says.** The warning is that "Undo brings them back until you reload or another tab makes a change". But each arrow key on the dot is one of Undo's 200 steps, so after *Load the sample* and 200 presses, Undo ends at the sample.
- **Typing the percentage that's already shown doesn't fix it there.** In the ticket's race, type 60 for Bell in Port and save the scenario. After a batch of 1,000/0, it opens at 50.0%.
- **Small slips move a scenario.** Grabbing the dot one pixel right of its center and dragging straight up turns a typed 8,333 into 8,360. An upward swipe that began on a share's track took it from 67.6% to 13.0%.
- **A large race is slow before any votes are in.** With six candidates and ten saved scenarios, one move of the dot took 0.2 seconds with 200 uncounted piles, 1.2 with 1,000, and 4.7 with 3,000, which took 19 seconds to open. README.md says that it's meant for dozens.
- **On a phone, a pile's votes can break across lines.** At 390 pixels, 8,610,000 beside a slider reads "8,610,00" above "0".
