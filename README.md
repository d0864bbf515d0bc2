# What the Uncounted Must Do

This is an election night desk for a broadcaster's analyst. An early lead can mislead, since mail and city ballots are counted late. The page shows what the trailing candidate would need from the uncounted ballots, and where, and writes a cautious sentence for the presenter.

It's written in Stet, and runs in the browser with no server. To start it, run this command, which needs Node 22.15 or later, and open the address that it prints.

    stet run --watch

## A first night at the desk

The page opens on an invented race, in which Whitlock leads Okafor by 13,513 votes. Its ballots are in *piles*. A pile is one type of ballot in one district, and has counted votes and a lowest and a highest estimate of what's left. If you've used the page before, begin with *Load the sample* in the *Race* menu.

1. **Read what's needed.** *Needs* says that Okafor needs 56.8% of the uncounted ballots. The chart draws that as the break-even line, and the table at the foot shows where the votes could come from.

2. **Paste a drop,** which is a set of newly counted votes. Open *The count*, press *Paste returns*, paste these running totals, and press *Apply*.

   ```
   District,Type,Whitlock,Okafor,Reyes
   Port Ansel,Mail,3312,7669,621
   ```

   Whitlock now leads by 11,713 votes, and that pile has 11,000 to 23,000 left. The drop gets a line that you can copy.

   > Drop 1: 4,000 votes from 1 pile. Okafor took 70.0%, and needed 65.7% there.

   Go back to *Scenarios*. Okafor now needs 56.0%, and the presenter's sentence ends "Whitlock and Okafor could finish neck and neck."

3. **Try a scenario.** Suppose that the rest of the mail runs like that drop. Clicking a pile picks it, and its sliders then trade its turnout and shares. Port Ansel's mail is picked already. Under *Echo to*, press *All mail*, so that the other mail piles follow it. Then type 70 as Okafor's percentage, and press Enter. The dot crosses the line, and Okafor would finish 2,593 ahead.

4. **Save it, and copy its sentence.** Type "Mail holds at 70" as the *Scenario name*, and press *Save scenario*. It gets a pin on the chart and a card. Press *Copy sentence* on that card, and you have this for the presenter.

   > Whitlock leads Okafor by 11,713 votes with up to 88,000 ballots thought to remain, so it is too early to call; if Okafor takes about 58% of roughly 67,000 more, Okafor could finish about 2,600 votes ahead, helped most by mail ballots in Port Ansel.

For a race of your own, choose *New race* in the *Race* menu, name two to six candidates, and add its piles in *The count*. That's also where you edit a pile, or add a batch of votes by hand.

## What is proved, and what is only tested

A rule that's proved holds for every input on which its calculation gives an answer. It's only tested that the controls ask for the right calculations in the right order, and that the page draws what it's given.

### The brief's rules

**Counted votes never change when a slider moves.** It's proved that a change to the scenarios leaves the race as it was, and that a projection starts from the counted totals. Apart from The count, the Race menu, Undo and Redo, a control can save only a change to the scenarios or the call, or take up another tab's save. It's only tested that the few lines which do this saving add no change of their own.

**Projected votes are whole numbers that add up to their pile.** It's proved that each pile has the scenario's turnout and shares, and stays within its estimate. Its votes add up exactly, none is negative, and each is less than one vote from its exact share. Each finish is the candidate's count plus their votes in every pile. Which count a pile's shares follow until they're moved is only tested.

**A lead is called unreachable only when it exceeds the highest estimate of all remaining ballots.** It's proved that the race is called just when that's so and the analyst has confirmed it, and that no rival could then draw level. In every scenario, the sentence and the badge agree on that. The words of both, and the saving of a confirmation, are only tested.

**Raising one share lowers the others.** It's proved that the pile gets the share that was asked for, and that no other share there rises. Moving one share in two steps gives the same result as in one, even by way of 100%. It's only tested that the others give way in proportion.

**A change can be echoed across similar piles.** It's proved that each similar pile moves as far as the picked one if it can, and that no other pile moves. Turnouts and shares leave each other alone, and an arrow key on the dot moves every pile alike. Where a drag of the dot or *Swing to break-even* ends up is only tested.

These last two proofs are about one move from a given scenario, and choosing that scenario is only tested. They suppose that no two piles have the same id, which is proved of a race that's been read or edited, and tested of the sample.

### The other rules

**What's needed**

- It's proved that the swing or share that's named passes the leader, as does any higher one, and that a tenth of a point less doesn't. There's none just when winning every ballot in question wouldn't do. *Needs* gives the fewest votes that pass if the others take the number that it names, and a share that's enough for them.
- That number, the rounding of that share, the table's rows and the chart are only tested, and so is the finish when the sliders are moved there.

**Typed turnouts**

- It's proved that the pile projects exactly a number that's within its estimate, and ignores any other. The proofs also cover the slider's step, the echo, which moves clear the number, and what batches, tables and edits take off it in every scenario.
- Reading the text, saving the number, a drag of the dot, a slider that comes back, and a change of candidates are only tested.

**Batches and edits**

- It's proved that a batch moves just its own votes from the estimate to the count, and that an edit's highest estimate makes up for a fall unless it was changed. Entering or removing a pile leaves the others' votes and estimates alone, and a candidate who stays in the race keeps their votes.
- It's only tested that a valid pile or batch is taken, that a duplicate or an out-of-date form is refused, that the form saves that estimate, and that shares stay with their candidate.

**Tables and drops**

- It's proved that a table is applied whole, with its previewed figures, or else changes no vote or estimate. Each listed pile gets its row's totals and the right estimates, and no other changes. A drop has exactly the votes that its batches added, and names whoever was second. Sliders, a change of candidates and removing a pile leave the drops alone.
- Reading the text, finding its problems, matching rows to piles and applying a table twice are only tested. So are the preview's words, a drop's percentages and words, and that drops outlast other edits, are saved and are undone.

**Calls**

- It's proved that only the form that shows the figures can confirm them, that it can't once the piles have changed, and that confirming or withdrawing changes nothing else on the desk. Which edits, batches and tables keep a confirmation is proved too, and no batch or table that's taken makes a call or passes one to another candidate.
- It's only tested that a refused batch or table withdraws the call, and that Undo and Redo warn.

Some rules are checked whenever a value is made or loaded. Shares add up to 100%, a lowest estimate isn't above its highest, a pile has a count for each candidate, and a table with no problems lists none of the race's piles twice. *Needs* checks on every call that the even swing leaves the two candidates more ballots than the lead.

Everything else is only tested, including names, number fields, ties, saving, files, Undo and several tabs. A crash, and a failed save in a tab that was then frozen or left, were tried by hand. Stet's pages are experimental, and this one has only been tried in Chromium.

## The remaining rules

### Scenarios

- A turnout that wasn't typed is a place in a pile's range, and starts in the middle. Until they're moved, a pile's shares follow its own count, or else its district's, or else the race's.
- An echo adds the same points or steps to each similar pile, and a share stops at 0% and 100%.
- Dragging the dot, or using the arrow keys on it, moves every pile at once. Escape takes back a drag.
- In each pile, the rivals keep the proportions that they had before a candidate's share began to move, whichever control moves it. They start afresh when another candidate's share is moved, or a candidate is added or removed.
- Moves in a row on one slider count as a single move, from where the first began.
- A saved scenario keeps its turnouts and shares, and not its result, so its sentence follows the latest count.
- The strip of piles scrolls to the picked one when Scenarios opens or the pick changes. The page itself doesn't move.
- The page is meant for dozens of piles. With a couple of hundred, or when a race hangs on a handful of ballots in each, a move took about 25 ms to work out and draw.

### What's needed, and the sentence

- The *even swing* adds the same points in every pile, and has to pass the leader, since a tie isn't enough. The tick on the trailing candidate's slider is the share that would do it in that pile alone.
- Every such figure supposes that all the rivals give way in proportion. So *Needs* says "Too many" only when the scenario's ballots are no more than the lead.
- With three or more candidates, rounding to whole votes can let one share pass the leader while a higher one doesn't. The page names the share from which every higher one passes, and says if a candidate is ahead below it only by rounding.
- *Needs* gives a share of whole votes, rounded up, so in a small pile it can be above the slider's by up to one vote's worth.
- The chart plots the margin over the leader, so its line is the same whatever other candidates get. Passing the leader isn't always winning, so the sentence names whoever would finish first.
- Everyone who shares the highest count is "level", in the race's order. Everyone within half a percent of the projected first is "neck and neck", highest first, with equals in the race's order. That's half a percent of all the votes at the finish.
- A highest estimate of zero reads "no ballots". If it's the whole race's, a line that says so takes the place of the chart and its three figures.

### Typing a turnout

- *Ballots in this scenario* shows the picked pile's projected ballots, and takes an exact figure, such as the clerk's. It's disabled when the Turnout slider is.
- Enter, or leaving the field, takes a changed number as one step for Undo. For a blank, other text or a number outside the estimate, the field says what it takes and changes nothing. To try such a number, edit the estimate first.
- Pressing a slider or the dot first takes whatever has been typed there or in a share's percentage. While either field has the focus, a click on a slider's thumb counts as one on its track.
- The number is part of the scenario, and is never rounded to a step. Its slider sits at the nearest step, halves up, and an echo moves similar piles by as many steps as the slider went.
- Once the slider, an echo or the dot moves that pile by a step or more, it goes on from the nearest step, and the number is gone. *Reset sliders* clears it too. Moving shares and *Swing to break-even* leave it alone.
- Revising the estimate leaves the number alone, but for as long as it's outside, the pile projects the nearer end.
- Votes that the pile gains come off the number, in saved scenarios too, or they'd be both counted and projected. So 8,333 is 7,333 after a batch of 1,000. A fall gives back what had come off, and every later gain comes off again.
- The number never rises above what was typed, unless the lowest estimate does. A change of candidates leaves it as it stands, along with what a fall would give back.

### Batches and corrections

- A batch lowers both of its pile's estimates, and the lowest stops at zero. A batch above the highest is refused. A net rise in a table is treated in the same way, but one under *Edit* leaves the estimates alone.
- **Correcting a count downward keeps its votes plus its highest estimate,** since those votes may be counted again. A net fall, in a table or under *Edit*, raises only the highest, and is refused if that would pass 999,999,999. The form shows the new figure before it's saved. A highest estimate that's changed to another number in the same edit is taken as entered.
- That sum can still shrink in two ways. Removing a candidate takes away their votes and leaves the estimates alone. And a table's correction that gives Lowest and Highest gets just those, even if they're the old ones.
- When the candidates change, those who stay keep their votes and shares, and a newcomer starts with no votes.

### Pasting returns

A table's headings, in any order, are District, Type and every candidate, and optionally Area, Lowest and Highest. Each row gives one pile's running totals, and unlisted piles stay as they are.

| The row is | When | It needs |
|-|-|-|
| Unchanged | Its totals are the pile's, and so are any estimates that it gives. | |
| New estimates | Only its estimates differ. | |
| A batch | A total rises, and none falls. | |
| A correction | Any total falls. | It needs the *Accept corrections* tick, since the table may be an old one. |
| A new pile | The race has no such pile. | It needs both estimates, and an Area if its district is new. |

- Lowest and Highest, given together, say what's left after the row's totals, and replace the estimates however large its rise or fall. A blank Area, or a blank Lowest and Highest, is as if it weren't given.
- Each row is one line. Cells are split by tabs if the heading line has one, and otherwise by commas, and may be in double quotes. Blank lines are ignored, and so are lines of nothing but separators.
- If a candidate is named like another heading, such as "Area", the columns of that name are taken in this order: District or Type, the candidate, and then Area, Lowest or Highest.
- The preview shows each row's figures before and after. It lists every problem by its line number, which counts blank lines. If there are none, it shows the resulting headline and badge.
- *Apply* takes the whole table, as one step for Undo. It's refused if there's any problem, or if another tab has changed the race since the preview. *Preview again*, or any edit of the text, brings the preview up to date and clears the tick.

### Drops

- A table's batches together make one drop, and so does a batch that's entered by hand. Corrections, new piles and edits make none. The count lists the drops, newest first, and Scenarios shows the latest line.
- The line names whoever was second just before the drop, or the one whom the headline named if two were level. If nobody led, it has only its first sentence.
- What was needed is that candidate's *Needs, if all swing* in each of those piles, under the working scenario just before, averaged by the piles' new votes. It's left out if any of them had no such figure. Both percentages are rounded to the nearest tenth, halves up.
- Later sliders, edits and changes of candidates leave a drop alone, and undoing its step removes it. A new race has none.

### Calling a race

| The badge | When | What the presenter says |
|-|-|-|
| Not settled | The lead is no more than the highest estimate of all remaining ballots. | This is how the count stands, and what could happen. |
| Check before calling | It's more, and the analyst hasn't confirmed it. | We are checking how many ballots remain. |
| Unreachable | It's more, and the analyst has confirmed it. | The lead is unreachable, though not official. |

- *Confirm the call* appears beside the badge once the lead is large enough, and shows the number of piles and the estimate. To confirm is to say that every pile is entered and every highest estimate is still right, which the page can't know for itself.
- The call is withdrawn by *Withdraw the call*, by adding or removing a pile or a candidate, and by changing a pile's votes or estimates under *Edit*.
- It's kept by a batch that fits, sliders, scenarios, a change of a pile's area or ballot type, and renaming, even if two names are swapped. A table keeps it just when every row leaves its pile unchanged, or as a batch that fits would.
- A batch or a table that's refused for a rise above its pile's latest highest estimate withdraws the call. If that row can be read, it does so whatever else is wrong with the table.
- Confirming and withdrawing are steps for Undo and Redo, which warn when they bring a call back.

### Names and numbers

- Names are compared without regard to case, or to whether an accent was typed as a character of its own. Any run of spaces counts as one ordinary space, no-break ones included. That goes for districts, candidates, and a table's cells and headings. Other look-alike names are distinct, such as those with another kind of hyphen or apostrophe, or a letter from another alphabet.
- A district has a name of at most 60 characters, one area, and one pile of each type. A new pile takes its district's spelling, and an edit gives the whole district the spelling that's typed. In a table, a new district takes its spelling and its Area from the first of its rows that has them.
- An older race may have one pile, or one candidate's name, under two spacings. It opens with every vote, and both piles take batches and edits. Until one is renamed or removed, a row or a heading that could mean either is a problem, and that district's piles keep their spellings.
- Votes and estimates are whole numbers from 0 to 999,999,999. A table's cells and a typed turnout are read as the forms read English, so "1,000" is a thousand whatever the browser's language.
- A percentage is from 0 to 100, with at most one decimal place after a point or a comma, and may end in "%".
- The page says what a field takes when it refuses a number. A vote field waits to say so until it's left or Enter is pressed.

### Saving, tabs and files

- Your work is kept in the browser, even if that crashes, and is the same in every tab. The *Race* menu downloads it as a file, or opens one. Both include typed turnouts, drops and any confirmation, and older files and stored races open with none of those.
- Undo goes back 200 steps, until you reload or another tab makes a change.
- A form is refused if another tab has changed the title, the candidates or the form's own pile since it opened. A confirmation is refused if any pile has changed.
- Browsers have no lock on their storage, so if two tabs save within a few milliseconds, one change may be lost.
- If a save fails, as when the storage is full, the tab warns for as long as it has unsaved changes, and each new change tries again.
- If another tab saves meanwhile, the saved race wins. This tab shows it, says that its own changes were dropped, and saves as usual from then on. If it can't read that race, it shows only that it's out of date, until it's reloaded. If the storage has been emptied instead, it saves the race that it has.
- If the page opens on a stored race that can't be read, it shows the sample with a warning. The damaged text stays in the storage, and isn't offered as a download.
- A file is refused if two candidates share a name, a pile is there twice, or a district has two spellings or two areas. Names that differ in the spaces inside them count as different here.
- The page can't tell that a file was edited by hand, so a confirmed file opens as called if its lead still exceeds the highest estimate.

## Limits

- A file that's been edited by hand may hold blank or overlong names.
- A too-large rise keeps the call if it's in a row that can't be read, as when a total is blank or the row could mean either of two piles.
- The sentence rounds its condition, so the same one, such as "if Bell takes about 50%", can come before either winner.
- A candidate who is added late gets nothing in piles whose shares were moved, in saved scenarios too, until you give them a share there or reset the sliders.
- A refused batch doesn't stand in the way of confirming a call. The form offers the same estimate, and doesn't mention the batch.

## For the next programmer

    stet test
    stet prove
    stet release        # writes the site to site/dist

The code is in site/src, and each claim stands beside the function that it's about. The views read state.stet, and change the desk through commands.stet and gesture.stet. Undo is in history.stet, saving is in store.stet, and app.stet has the claims on who may save. The page tests share the helpers in pages.tests.

Of Stet's parts, the page uses the look, data_table, undo, uploads, icons, dialog, menus, tabs, toasts, tooltips, shortcuts and combobox. It leaves these:

- **data_table's grid** keeps one cell at a time, so the presenter could briefly be given a half-entered pile. A form saves a pile whole. The grid's paste goes by a cell's place, and returns have to be matched by their names.
- **range_slider** needs an upper limit, and an estimate is an exact number with no natural one.
- **sortable, panes and zoomable** have nothing to do here. Scenarios keep the order in which they were saved, the panels stack on a phone, and the chart fits itself to what it shows.
