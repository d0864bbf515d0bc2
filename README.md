# What the Uncounted Must Do

An election night desk for a broadcaster's analyst. An early lead can mislead, since mail and city ballots are counted late. The page shows what the trailing candidate would need from the uncounted ballots, and where, and writes a cautious sentence for the presenter.

It runs in the browser with no server, and is written in Stet. Stet's pages are experimental, and this one has only been tried in Chromium.

    stet run --watch    # serves the page, and needs Node 22.15 or later
    stet prove
    stet test
    stet release        # writes the site to site/dist

## Using it

It opens on an invented race. A *pile* is one type of ballot in one district.

- **Drag the dot** across the break-even line, or use the arrow keys, to move every pile at once. Escape takes back a drag.
- **Pick a pile** to trade its turnout and shares. *Echo to* repeats each change in similar piles. The tick on the trailing candidate's slider is the share that would do it in that pile alone.
- **Save the scenario** under a name, and it gets a pin on the chart and a sentence to copy.
- **The count** is where you enter counted votes and the range of what's left, and add batches as they're reported.
- **Race** starts a race of your own, with two to six candidates, and downloads or opens one as a file.

Your work is kept in the browser. Undo goes back 200 steps, until you reload or another tab makes a change.

## The rules that it keeps

The proofs are about the functions that the page calls, for calls that return. That the page calls them rightly, and draws what they give, is only tested.

| Rule | Proved | Only tested |
|-|-|-|
| Counted votes never change when a slider moves. | A move changes nothing but the working scenario (desk.stet), and a projection repeats the race's counted totals (projection.stet). | That each control makes its change as such a move. |
| Projected votes are whole numbers that add up to their pile. | They add up exactly, none is negative, each is less than one vote from its exact share, and the pile stays within its estimate (projection.stet). | The totals across piles. |
| A lead is called unreachable only when it exceeds the highest estimate of all remaining ballots. | It's unreachable in just that case, and then no rival draws level even by winning every one of them (standing.stet). The sentence's tone follows the same rule (sentence.stet). | The words of the badge and the sentence. |
| Raising one share lowers the others. | Raising a share raises no other in its pile, between any two points of a drag. Shares are also held to a total of 100% by their type, which checks those that are loaded (shares.stet). | That the others give way in proportion, and the echo. |
| What's needed is enough, and a tie isn't. | The votes needed are the fewest that pass the leader. The even swing passes the leader, and a tenth of a point less doesn't (needs.stet). | What a swing gains, the share needed in one pile alone, and the chart. |
| A batch moves votes from the estimate to the count. | It adds just its own votes, and takes as many off the highest estimate (entry.stet). | The lowest estimate, and other edits to the count. |

Saving, files, undo and working in several tabs are only tested.

## Where the brief was silent

- "Unreachable" rests on the piles that have been entered. The page can't know of one that's missing, so enter them all first.
- A batch lowers both of its pile's estimates. One that's larger than the highest is refused until that estimate is revised.
- A saved scenario keeps its turnouts and shares, and not its result. Its sentence is rewritten whenever the count changes.
- Turnout is a place in a pile's range, and starts in the middle. Until they're moved, a pile's shares follow its own count, or else its district's, or else the race's.
- An echo adds the same number of points to each similar pile, and stops at 0% and 100%.
- The chart plots the margin over the leader, and not a share, so that the line is the same whatever other candidates get. Passing the leader isn't always winning, so the sentence names whoever would finish first.
- The sentence calls a finish within half a percent "neck and neck".
- It's meant for dozens of piles. With a couple of hundred, the sliders lag.

## Stet's parts

It uses the look, data_table, undo, uploads, icons, dialog, menus, tabs, toasts, tooltips, shortcuts and combobox. These were left:

- **data_table's grid** keeps one cell at a time, so a half-entered pile could briefly be called unreachable. A form saves a pile whole.
- **range_slider** needs an upper limit, and an estimate is an exact number with no natural one.
- **sortable, panes and zoomable** have nothing to do here. Scenarios keep the order in which they were saved, the panels stack on a phone, and the chart fits itself to what it shows.
