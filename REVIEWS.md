# Reviews

## 2027-01-08, at 5ed1a97

Tried on the built page in Chromium, with real keys and clicks:

- Typed turnouts against each other control, batches, corrections, Undo, a reload and a second tab, also with a number half typed.
- 1,200 random steps on 48 races of two to six candidates, with piles from a few ballots to hundreds of millions, beside a separate model of turnouts. The ballots, steps, totals and break-even figures agreed.
- Tables with quotes, tabs, a byte order mark, a cut row or the same rows twice. Damaged files, calls, and a German browser.
- 3,000 piles with six candidates: half a second to paste or to take a number, and 4 seconds to open as a file.

Nothing panicked, no slider changed a counted vote, and every pile's votes added up. A crash, full storage and touch weren't tried.

The cases below start from the ticket's race, with votes given as Ames/Bell. Vale election day is 7,000/3,000 with 1,000 to 3,000 left. Port mail is 2,000/3,000 with 6,000 to 10,000 left, and is picked.

### Bugs, worst first

**1. After a count is corrected downward, batches don't come off a typed number.**

- *Input:* Port's Bell was mistyped as 30,000. Type 8,333 in *Ballots in this scenario*, and save the scenario. Under *Edit*, correct Bell to 3,000, which leaves Port at 8,333. Then add a batch of 400/600 to Port.
- *Right:* Port projects 7,333, and the finish stays 13,733/11,600. README.md says that votes gained afterwards come off the number, "or they'd be both counted and projected. So 8,333 is 7,333 after a batch of 1,000."
- *Seen:* Port still projects 8,333, and its slider jumps from step 58 to 83. The finish is 14,133/12,200, in the saved scenario too, with no warning. A smaller fall does the same, under *Edit* or by a table: type 8,333, correct Port to 1,000/3,000, add 1,000 votes, and it's still 8,333.

**2. A click on a slider is overridden by a number that was typed just before it, and an echo then moves other piles the wrong way.**

- *Input:* Give Vale 2,600 ballots. Pick Port and choose *Every pile*. Type 8333 in the field without Enter, and click the Turnout track at step 92, without dragging.
- *Right:* Leaving the field takes 8,333, and the click then moves on from it, as the ticket says of a later move. Port has 9,680 and Vale 3,000, as they do if Enter is pressed before the click.
- *Seen:* Port has 8,333 at step 58, so the click is lost. Vale has *fallen* to 2,320, though both moves raised the turnout. With no echo Port also ends at 8,333, and Undo then gives 9,680. Shares lose the click too: type 70 in Bell's percentage, click Bell's slider near 90%, and it ends at 70.0%.

**3. A file opens although the forms couldn't have entered its race.** This takes a file that's been edited by hand.

- *Input:* In a downloaded file, change the title and Ames's name to `" "`. Or give a district a name of 200 characters.
- *Right:* It's refused, as README.md says under "Where the brief was silent". The forms take no blank name or title, and no district over 60 characters.
- *Seen:* Both open. The first has the headline "leads Bell by 3,000 votes", with no name.

### For the owner to decide

Each was seen, and each may be what's wanted.

- **A pile can be counted twice under names that look the same.** In the sample, paste High Tarn's unchanged election day row, with its Area and estimates, and a no-break space in the name, as text from a web page may have. The preview says "New pile", and applying it takes the lead from 13,513 to 22,582. A doubled space also makes a new district.
- **A refused batch doesn't stand in the way of a call.** With a lead of 6,000 and at most 1,000 left, a batch of 7,000 for the chaser is refused. *Confirm the call* then works on the same estimate, and doesn't mention it.
- **A too-large rise keeps the call if its own row can't be read.** With that race called at 9,000/3,000, `Port,Mail,,20000` and `Port,Mail,9000,20000,` are refused, and the badge stays "Unreachable". README.md says that such a rise withdraws the call "whatever else is wrong", which held for a fault on another row.
- **Renaming can hand a call to the other candidate.** Swap the two names in a called race, and "Bell leads Ames" is "Unreachable" with no new confirmation.
- **Mending a typo upward uses up a typed number.** Type 8,333, and raise Port's Ames to 5,000 under *Edit*. Port projects 6,000, though no ballots came in and its estimate is the same.
- **A typed number can give way without a word.** Lower Port's highest estimate to 8,000, and 8,333 becomes 8,000. And typing the 8,000 that's already shown doesn't fix it there, so it becomes 10,000 when the highest is raised to 14,000. A clerk's figure outside the estimate is refused, with a message.
- **Moves in a row on one slider or percentage count as one, however far apart.** With *Every pile*, enter 10 and later 20 as Bell's percentage in Port. The second adds ten points there, but Vale stays at 0%. One Undo takes back both.
- **Until a pile is clicked, the sliders can change piles.** They follow the highest estimate. If Vale's is 9,500, another tab's batch of 1,000 in Port switches them to Vale, and a half-typed number is dropped.
