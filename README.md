# What the Uncounted Must Do

An election night desk for a broadcaster's analyst. An early lead can mislead, since mail and city ballots are counted late. The page shows what the trailing candidate would need from the uncounted ballots, and where, and writes a cautious sentence for the presenter.

It runs in the browser with no server, and is written in Stet. Stet's pages are experimental, and this one has only been tried in Chromium.

    stet run --watch    # serves the page, and needs Node 22.15 or later
    stet prove
    stet test
    stet release        # writes the site to site/dist

## Using it

It opens on an invented race. A *pile* is one type of ballot in one district.

- **Drag the dot** across the break-even line, or use the arrow keys, to move every pile at once. Escape takes back a drag.
- **Pick a pile** to trade its turnout and shares. *Echo to* repeats each change in similar piles. The tick on the trailing candidate's slider is the share that would do it in that pile alone.
- **Type the ballots** beside *Turnout* to try an exact figure, such as the clerk's.
- **Save the scenario** under a name, and it gets a pin on the chart and a sentence to copy.
- **The count** is where you enter counted votes and the range of what's left, and add batches as they're reported.
- **Paste returns**, in The count, takes a whole table of running totals at once. Each *drop* of new votes gets a line to copy.
- **Confirm the call** appears beside the badge once the lead exceeds the highest estimate.
- **Race** starts a race of your own, with two to six candidates, and downloads or opens one as a file.

Your work is kept in the browser, even if that crashes. Undo goes back 200 steps, until you reload or another tab makes a change.

If a save fails, as when the browser's storage is full, the tab warns for as long as it has unsaved changes, and each new change tries again. If another tab saves meanwhile, the saved race wins: this tab shows it, says that its own changes were dropped, and saves as usual from then on. If it can't read that race, it shows only that it's out of date, until it's reloaded. If the storage has been emptied instead, it saves the race that it has.

## Names

In a table's cells and headings, and in districts' and candidates' names in the forms, any run of spaces counts as one ordinary space, no-break ones included. Case is ignored, and so is whether an accent was typed as a character of its own. Other look-alike names are distinct, such as those with another kind of hyphen or apostrophe, or a letter from another alphabet.

An older race or file may have one pile, or one candidate's name, under two spacings. It opens with every vote, and both piles take batches and edits. A row or a heading that could mean either is a problem, until one is renamed or removed. Until then, that district's piles also keep their spellings.

## Correcting a count

A net fall under *Edit* raises the pile's highest estimate by as much, as a table's correction does, since those votes may be counted again. The form shows the new figure before it's saved, and refuses one past 999,999,999. A highest estimate that's changed to another number in the same edit is taken as entered. A net rise leaves the estimates alone, and so does removing a candidate.

## Typing a turnout

*Ballots in this scenario* shows the picked pile's projected ballots, and is disabled when the Turnout slider is. Enter, or leaving the field, takes a changed number as one step for Undo. Pressing a slider or the dot takes it first, as if Enter had been pressed, and the same goes for a share's percentage. While either field has the focus, a click on a slider's thumb counts as one on its track.

- It reads numbers as a table's cells are read. For other text, a blank, or a number outside the pile's estimate, it says what it takes and changes nothing.
- The pile then projects exactly that many ballots. Its slider sits at the nearest step, halves up, and an echo moves similar piles by as many steps as the slider went.
- Once the slider, an echo or the dot moves that pile by a step or more, it goes on from the nearest step and the typed number is gone. *Reset sliders* clears it too. Moving shares and *Swing to break-even* leave it alone.
- It's part of the scenario, so it's saved with it, in every tab and in a downloaded file, and is never rounded to a step. Older files and stored races have none.

A typed number meets the estimate and the later count in this way:

- **No pile is ever projected outside its estimate,** since the badge and the sentence rely on it. To try a figure beyond it, edit the estimate first. If a revised estimate leaves a typed number outside, the pile projects the nearer end for as long as that's so. Otherwise revising it leaves the number alone.
- **Votes that the pile gains afterwards come off the number,** in saved scenarios too, or they'd be both counted and projected. So 8,333 is 7,333 after a batch of 1,000. A fall in the count gives back what had come off, and every later gain comes off again. It never rises above what was typed, unless the lowest estimate does, and a change of candidates leaves it as it stands.

## Pasting the returns

    District,Type,Ames,Bell
    Vale,Election day,7300,3200
    Port,Mail,2400,4100

The headings, in any order, are District, Type and every candidate, and optionally Area, Lowest and Highest. Cells are split by tabs if the heading line has one, and otherwise by commas, and may be in double quotes. Case, extra spaces and blank lines are ignored. Names and numbers follow the forms' rules.

Each row gives one pile's running totals, and unlisted piles stay as they are.

| The row is | When | It needs |
|-|-|-|
| Unchanged | Its totals are the pile's, and so are any estimates that it gives. | |
| New estimates | Only its estimates differ. | |
| A batch | A total rises, and none falls. | |
| A correction | Any total falls. | The *Accept corrections* tick, since the table may be an old one. |
| A new pile | The race has no such pile. | Both estimates, and an Area if its district is new. |

- A net rise lowers both estimates, as a batch does, and is a problem if it's above the highest. A net fall raises only the highest.
- Lowest and Highest, given together, replace the estimates instead. They say what's left after these totals.
- The preview shows each row's figures before and after, and the resulting headline and badge. It lists every problem with its line number.
- *Apply* takes the whole table, as one step for Undo. It's refused if there's any problem, or if another tab has changed the race since the preview was made. *Preview again*, or any edit of the text, brings the preview up to date and clears the tick.

## Drops

A table's batches together make one drop, and so does a batch that's entered by hand. Corrections and new piles are no part of one. The count lists the drops, newest first, and Scenarios shows the latest line:

> Drop 1: 2,000 votes from 2 piles. Bell took 65.0%, and needed 63.6% there.

- It names whoever was second just before the drop. If nobody led, it has only its first sentence.
- What was needed is that candidate's *Needs, if all swing* in each of those piles, under the working scenario just before, averaged by the piles' new votes. It's left out if any of them had no such figure. Both percentages are rounded to the nearest tenth, halves up.
- A drop is history. Later sliders, edits and changes of candidates leave it alone, and undoing its step removes it.
- Drops are kept with the race, in every tab and in a downloaded file. Older files and new races have none.

## Calling a race

| The badge | When | The presenter says |
|-|-|-|
| Not settled | The lead is no more than the highest estimate of all remaining ballots. | How the count stands, and what could happen. |
| Check before calling | It's more, and the analyst hasn't confirmed it. | That we are checking how many ballots remain. |
| Unreachable | It's more, and the analyst has confirmed it. | That the lead is unreachable, though not official. |

- To confirm is to say that every pile is entered and every highest estimate is still right. The form shows the number of piles and the estimate. It's refused if another tab has changed a pile, the title or the candidates since it opened.
- The call is withdrawn by *Withdraw the call*, by adding or removing a pile or a candidate, by changing a pile's votes or estimates under *Edit*, and by submitting a batch above its pile's highest estimate. That batch is refused.
- A batch that fits keeps the call. So do sliders, scenarios, renaming, and changing a pile's area or ballot type.
- A table keeps the call just when every row leaves its pile unchanged, or as a batch that fits would. Pressing *Apply* with a rise that's too large withdraws it, though the table is refused.
- Confirming and withdrawing are steps for Undo and Redo, which warn when they bring a call back.
- A confirmation is kept with the race, in every tab and in a downloaded file. Older files and stored races open unconfirmed.
- The page can't know of a missing pile, and relies on the analyst's confirmation. Nor can it tell that a file was edited by hand, so a confirmed file opens as called if its lead still exceeds the highest estimate.

## The rules that it keeps

The proofs cover the calculations behind the page, whenever those give an answer. That the controls ask for the right moves in the right order, and that the page draws what it's given, is only tested. REVIEWS.md has the cases that reviews have raised.

What's proved of a slider or an echo is about one move, from a given scenario. Choosing that scenario is only tested. Moves in a row on one slider count as a single move, from where the first began.

| Rule | Proved | Only tested |
|-|-|-|
| Counted votes never change when a slider moves. | Apart from The count, the Race menu, Undo and Redo, a control can save only a change to the scenarios or the call, or take up another tab's save (app.stet). A change to the scenarios leaves the race as it was (desk.stet). A projection starts from the race's counted totals (projection.stet). | That the one line that saves a change to the scenarios, `store_scenarios` in state.stet, does nothing else, and that `give_way_to` saves no count of its own making. |
| Projected votes are whole numbers that add up to their pile. | Each pile has the scenario's turnout and shares, and stays within its estimate. Its votes add up exactly, none is negative, and each is less than one vote from its exact share. A candidate finishes with their count plus their votes in every pile, and the finishes add up to the count plus all the projected ballots (projection.stet, scenario.stet). | Which count a pile's shares follow until they're moved. |
| A lead is called unreachable just when it exceeds the highest estimate of all remaining ballots, and is confirmed. | The race is called in just that case (call.stet), and then no rival draws level even by winning every one of those ballots (standing.stet). Only the form that shows the figures can ask to confirm them (app.stet), and it can't once the piles have changed (desk.stet). | That a confirmation is saved and read back, and that an older file has none. |
| A call is withdrawn when its figures change. | Entering or correcting a pile keeps a confirmation just when every vote and estimate stays as it was (entry.stet), and removing one never does (desk.stet). Editing the candidates keeps it just when nobody is added or removed, even if their names are swapped (lineup.stet). A batch that's taken leaves the race confirmed just when it was called (entry.stet), and the same leader is then still out of reach (standing.stet). | That a batch above the highest estimate withdraws the call, and the warning from Undo and Redo. |
| Confirming or withdrawing never changes a vote, an estimate or a scenario. | Each changes only the confirmation (desk.stet). | That the two lines in state.stet that save them do nothing else. |
| The badge and every sentence agree on whether the race is called. | The sentence for an unreachable lead, or the one for checking, is chosen just when the badge has that status, whatever the scenario (sentence.stet). | The words of the badge and the sentence. The sentence is tried on drawn races of up to five piles and six candidates, at the limit and one vote to each side. |
| Raising one share lowers the others. | The moved pile gets the share that was asked for (moves.stet). Raising it raises no other share in that pile, between any two points of a drag. Moving one candidate's share there in two steps gives the same shares as in one, even by way of 100% (shares.stet). | That the others give way in proportion. |
| A change can be echoed across similar piles. | Each similar pile moves by the same points or steps, as far as it can, and no other pile moves. Moving a turnout puts it at the step that was asked for and leaves the shares alone. Moving a share leaves the turnouts alone. An arrow key on the dot moves every pile alike (moves.stet). | Where a drag of the dot, or *Swing to break-even*, ends up. |
| A pile projects exactly the number that's typed. | If the number is within the estimate, the pile's projected votes add up to it. If it's outside, or is already the pile's, nothing changes. The slider is at the nearest step, halves up, and each similar pile goes as many steps, as far as it can (moves.stet, scenario.stet). | Reading the text, the message, and the step for Undo. That saving, reloading and downloading keep the number exact, and that an older file gives the same figures. |
| A typed number lasts until its pile's turnout moves. | A slider's move, an echo or an arrow key clears it just when that pile goes a step or more. Shares and *Swing to break-even* keep it, and *Reset sliders* clears it (moves.stet). | The same for a drag of the dot, and that the number stays gone when a slider comes back. |
| Votes that a pile gains come off its typed number. | After a batch, a table or an edit, in the working scenario and every saved one, a pile's net gain has come off, and a net fall has given back only what had come off. The pile projects the rest, or the nearer end of its estimate. Nothing else in a scenario changes (desk.stet, scenario.stet). | That a change of candidates leaves the number as it stands, along with what a fall would give back. |
| What's needed is enough, and a tie isn't. | The even swing, which adds the same points in every pile, puts the trailing candidate past the leader. So does every larger one, but a tenth of a point less doesn't. The same holds of the share that's needed in one pile alone. There's no such swing or share just when winning every ballot in question wouldn't do (needs.stet). | That moving the sliders there gives that finish, the table's rows, and the chart. |
| The figures for what's needed agree. | *Needs* has no answer just when there's no even swing. Its votes are the fewest that pass the leader if the other candidates take the number that it names, and its share is enough to give those votes (needs.stet). | That this number is what the others take at the even swing, and that the share is no higher than rounding explains. |
| A batch moves votes from the estimate to the count. | The race gains just the batch's votes, and as many come off its pile's highest estimate, and off the lowest until that's zero. Every other pile keeps its votes and estimates (entry.stet). | That the race takes a batch that fits its pile. |
| Correcting a count downward never shrinks its votes plus its highest estimate. | The highest estimate that's worked out for an edit keeps that sum after a net fall, and is refused just when it would pass 999,999,999. If it was changed, or there's no net fall, it's the one that was entered (entry.stet). A table's row that gives no estimates keeps the sum too (returns_table.stet). | That the form shows that figure and saves it. |
| An edit changes only what it's about. | A pile is entered with the votes and estimates that the form passes on. Adding, correcting or removing one leaves the others' as they were, and a pile is removed just when it's still as it was seen (entry.stet, desk.stet). When the candidates change, each one who stays keeps their votes in every pile, and a newcomer has none (lineup.stet). | That a valid pile is taken and a duplicate refused, that shares stay with their candidate, and that a form is refused once another tab has changed the race's title or candidates. |
| A table is applied whole, exactly as previewed, or changes no vote or estimate. | Once its text is read, a table is applied just when the race is as it was previewed, no problem is listed, and any fall has been accepted. Otherwise no vote or estimate changes (desk.stet). Each row's figures in the preview are those that the pile gets (returns_table.stet). | Reading the text, finding its problems and matching its rows to piles. That applying it again changes nothing. The preview's labels, headline and badge. |
| After a table, each listed pile has exactly its row's totals. | It has them, and any estimates that the row gives. If the row gives none, the pile's counted votes plus its highest estimate are as before, and only a net rise lowers its lowest. A new pile is added as it was read, and no other pile changes (returns_table.stet). | That a row's totals and estimates are the ones in its text. |
| A table keeps the call just when it only adds batches that fit. | A called race stays called just when every pile is unchanged, or is as a batch within its highest estimate would leave it. The call stays with the same leader, and no table makes a call (returns_table.stet). | That *Apply* with too large a rise withdraws the call. It doesn't if that row's pile or totals can't be read. |
| A drop's votes are exactly those that its batches added to the count. | A table or a batch adds a drop just when, in some pile, a total rises and none falls. Its votes are what such piles gained, and it names the runner-up from before, if anyone led (drop.stet, desk.stet). Sliders, scenarios, a change of candidates and removing a pile leave the drops alone (desk.stet, lineup.stet). | The share that was needed, the rounding and the words. That other edits leave drops alone, and that they're saved and undone. |

The proofs about which piles move suppose that no two have the same id. That's proved of a race that's read from a file or from storage, and each edit is proved to keep it so. For the sample it's only tested.

Some rules are checked at run time, whenever a value is made or loaded: shares add up to 100%, a lowest estimate isn't above its highest, a pile has a count for each candidate, and a table with no problems lists none of the race's piles twice. *Needs* also checks on every call that the even swing leaves the two candidates more ballots than the lead.

Who is named in a tie, the words for a finished count, the number fields, and which names count as the same are only tested. So are saving, failed saves, files, undo and working in several tabs, except as above. Browsers have no lock on their storage, so if two tabs save within a few milliseconds, one change may be lost. Surviving a crash was tried by hand, by killing Chromium, and so was a failed save in a tab that was then frozen or left.

## Limits

- A file that's been edited by hand may hold blank or overlong names.
- A too-large rise keeps the call if it's in a row that can't be read, as when a total is blank or the row could mean either of two piles.
- The sentence rounds its condition, so the same one, such as "if Bell takes about 50%", can come before either winner.

## Where the brief was silent

- A file is refused if two candidates share a name, a pile is there twice, or a district has two spellings or two areas. Names that differ in the spaces inside them count as different here.
- A stored race that can't be read isn't offered as a download. The page shows the sample with a warning, and the damaged text stays in the browser's storage.
- A batch lowers both of its pile's estimates, and the lowest stops at zero.
- In a table, each row is one line, and line numbers count blank lines. A line of nothing but separators is blank. A blank Area, or a blank Lowest and Highest, is as if it weren't given.
- A table's numbers are read as the forms read them in English, so "1,000" is a thousand whatever the browser's language.
- A new district takes its spelling and its Area from the first of its rows that has them, and its name has at most 60 characters.
- If a candidate is named like another heading, such as "Area", the columns of that name are taken in this order: District or Type, the candidate, and then Area, Lowest or Highest.
- A fall that would take a highest estimate past 999,999,999 is a problem, unless the row gives estimates.
- A table with problems has no resulting headline or badge. A too-large rise in a row that can be read withdraws the call whatever else is wrong, and is judged by the pile's latest figures, as a batch is.
- Raising a pile's votes under *Edit* makes no drop. If two candidates were level in second place, a drop names the one whom the headline did.
- A saved scenario keeps its turnouts and shares, and not its result. Its sentence follows the latest count.
- A turnout that wasn't typed is a place in a pile's range, and starts in the middle. Until they're moved, a pile's shares follow its own count, or else its district's, or else the race's.
- An echo adds the same number of points to each similar pile, and stops at 0% and 100%.
- Every figure for what's needed supposes that all the rivals give way in proportion, as they do under a slider. So *Needs* says "Too many" only when the scenario's ballots are no more than the lead.
- With three or more candidates, rounding to whole votes can let one share pass the leader while a higher one doesn't. The page names the share from which every higher one passes, and tells a chaser who is ahead below that swing that it's only by rounding.
- *Needs* gives a share of whole votes, rounded up, so in a small pile it can be above the slider's, by up to one vote's worth.
- In each pile, the rivals keep the proportions that they had before a candidate's share began to move, whichever control moves it. They start afresh when another candidate's share is moved, or a candidate is added or removed.
- The chart plots the margin over the leader, and not a share, so that the line is the same whatever other candidates get. Passing the leader isn't always winning, so the sentence names whoever would finish first.
- Everyone who shares the highest count is named as "level", in the race's order. Everyone within half a percent of the projected first is "neck and neck", highest first, with equals in the race's order. That's half a percent of all the votes at the finish.
- A highest estimate of zero reads "no ballots", for a pile or for the race. If it's the race's, a line that says so takes the place of the chart and its three figures.
- Votes and estimates are whole numbers from 0 to 999,999,999. A percentage is from 0 to 100, with at most one decimal place after a point or a comma, and may end in "%". The page says so when it refuses one, and a vote field waits until it's left or Enter is pressed.
- The strip scrolls to the picked pile when Scenarios opens or the pick changes. The page itself doesn't move.
- It's meant for dozens of piles. A move is slower with a couple of hundred, or when a race hangs on a handful of ballots in each. Either took about 25 ms in Chromium, with drawing.

## Stet's parts

It uses the look, data_table, undo, uploads, icons, dialog, menus, tabs, toasts, tooltips, shortcuts and combobox. These were left:

- **data_table's grid** keeps one cell at a time, so the presenter could briefly be given a half-entered pile. A form saves a pile whole. Its paste goes by a cell's place, and returns have to be matched by their names.
- **range_slider** needs an upper limit, and an estimate is an exact number with no natural one.
- **sortable, panes and zoomable** have nothing to do here. Scenarios keep the order in which they were saved, the panels stack on a phone, and the chart fits itself to what it shows.
