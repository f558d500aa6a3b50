# Dam Release Reconciliation

At the end of each month, a hydro station's operations supervisor has to explain every sudden rise and fall in the river. This page is the return on which she does that. She pastes the control room's log of turbine and gate changes, and the record of a gauge downstream. The page allows for the time that water takes to arrive, and proposes which operations caused which river changes. She confirms the matches, explains what's left, signs the return and prints it.

The page runs in the browser with no server, and keeps each month's return in that browser's storage. It's written in Stet, whose pages are experimental, and has only been tried in Chromium.

This file says [how to run it](#running-it), works through [a small month](#reconciling-a-month), and says [what is proved](#what-is-proved-and-what-is-only-tested). It also keeps [the rules and limits](#the-rules), and ends with a guide to [the code and its tests](#the-code).

## Running it

Run this in the project's folder, and open http://127.0.0.1:8080. It needs Stet, and Node 22.15 or later.

```sh
stet run --watch
```

A change has to pass both of the next commands. The tests need Chromium, and Python 3.10 or later.

```sh
stet prove --thorough
stet test --thorough --scripts
```

## Reconciling a month

The page first opens on an awkward sample month. This example starts from there, with the sample's tuning.

1. Press **New month**, choose January 2027, and press **Start this month**. The paste dialog opens.

2. Paste these rows as the **Control room log**. Each has a time, a turbine or gate, a change in m³/s, and perhaps a remark.

   ```
   2027-01-04 05:50, Unit 1, +42, Morning peak
   2027-01-04 21:05, Unit 1, -42
   ```

3. Paste these as the **Gauge record**. Each has a time, a change, and perhaps the flow afterward and a remark.

   ```
   2027-01-04 08:16, +41, 79
   2027-01-04 23:30, -41, 38
   2027-01-09 14:00, +18, 56, Showers
   ```

4. Press **Use these lists**. Part 1 shows the operations as C1 and C2, facing the river changes G1, G2 and G3, and the toolbar counts 5 open. Dashed lines propose C1 → G1 and C2 → G2. In a real month, you would now tune the travel times and tolerances, and watch the proposals change.

5. Press **Confirm 2 proposals**. The lines turn solid, and Part 5 says that the water took 146 min and 145 min, both within tolerance.

6. No operation caused G3, so it's exception 1 in Part 3. Choose **Rain or runoff** as its reason. The toolbar now counts 4 matched, 1 explained, 0 open and 0 unreadable.

7. Type your name in Part 6, and press **Sign the return**. The stamp at the top changes from Draft to **Reconciled**.

You can then press **Print**, and **Back up** in the register above the return.

## What is proved, and what is only tested

Each rule below that begins with **Proved** holds for every input, and names the files that have its claims, most of which are under site/src/rules. Above all, it's proved that no entry is in two matches, that no river change is matched to a later operation, that retuning leaves confirmed matches alone, and that every pasted row is accounted for. Every other rule is only tested.

The proofs are about the return as the page works it out. Those in amendments.stet, desk.stet and app.stet also rely on Stet's experimental model of a page. Even where a proved rule depends on one of these jobs, the job itself is only tested:

- **Showing and printing** covers every line, number and remark on the page, the declaration, the register's order, the hints and the refusals' words. So it also covers their use of the corrected times, and the split of open entries into proposed, queried and unexplained.
- **Reading what she enters** covers splitting a list into lines, which rows are readable or headings, their times and flows, which month a time falls in, and the clock's figure.
- **Measuring a match** covers its size and its travel time, with the clock's correction. The proofs about tolerance take those measurements as given.
- **Choosing the proposals** isn't proved, and a search that found none would satisfy the proofs.
- **Handling repeated rows** covers that each extra copy says the same and is numbered in turn, and which copies a paste drops, apart from matched ones going last. So keeping a reason on a row that has lost a copy is only tested.
- **Carrying** covers which entries count as marked for it, and which of the next month's decisions stand in a step's way.
- **Working the controls** covers each one's doing its job on the right entries of the right month, what Undo and Redo bring back, what the dialogs ask, and where the focus goes.
- **Saving and loading** covers the browser's storage, backups, keeping another tab's work, and which month an old save gets. Whatever is loaded is [checked at run time](#saving-and-backups).

It's also only tested that the page never panics or hangs.

## The rules

An *entry* is a readable row of the month: an *operation* from the log, or a *river change* from the gauge. A *decision* is a confirmed match or a reason, with its remark. A *knot* is the round button on a match's lines, which shows a question mark for a proposal and a check mark once it's confirmed. The *slip* is the panel that appears when entries are ticked.

### Reading the lists

- Tabs, commas or semicolons divide the columns. The remark and the gauge's flow may be left out, but a gauge's remark has to come after the flow's column, even if that's empty.
- **Proved:** A paste loses no row. Each line that isn't blank becomes an entry of its own list, or is kept with its words and line number, as unreadable or as outside the month. Only a list's first line may be kept as a heading instead. Repeated rows are each counted (rows.stet, listing.stet, monthly_return.stet).
- A first row is taken for a heading if it begins with Date, Time or When, and has no colon and no digit but the one in m3/s. Part 4 quotes it, in case that's wrong.
- A readable row that's dated outside the month isn't an entry. Part 4 lists it apart from the unreadable ones, and the paste dialog counts it. A row belongs to the month of its pasted time, even if its corrected time is in another, and 24:00 on the last day belongs to the next month.
- A row is unreadable if it has a time zone, a two-digit year, or a number such as 1,250 that could mean two things.
- Where commas divide the columns, a comma after a number with a decimal point ends that number, so `10:50, 41.0,120.5` is a rise of 41 to 120.5. The exception is exactly three digits after the point, as in `10:50, 1.250,5`, which could be one number.
- A row is also unreadable if its remark may hold a change. That means a number as the remark's first column, a signed number as any other, or a time with a number in a later column, as when two rows have run together.

Reading has these limits:

- There's no choice of number style or unit. Flows are in m³/s whatever a heading says, and should be pasted without thousands separators. With commas and no spaces, `05:50,1,250` is a rise of 1 to a flow of 250. `1.250` is always 1¼, and `Gates 1, 2, and 3, 42` is a move of 2.
- There's no time zone. Both lists have to keep one clock, apart from the gauge's figure, and it shouldn't change during the month. Otherwise a travel time is an hour out across the change.
- Seconds are dropped, so two real moves in one minute can be called a repeat.

### Pasting again

- An entry is known by all that its row says, and identical rows are separate entries. So editing a row undoes its match or its reason. The dialog warns of that first, and counts just the decisions that go.
- **Proved:** A paste keeps each decision whose entries all stay, drops the rest, and makes none up. An entry stays if its row is pasted again at least as many times as before (copies.stet, relisting.stet, monthly_return.stet).
- **Proved:** A match outlasts losing a repeated row, if as many copies of each of its rows are left as were matched. No decision passes to a different row (relisting.stet, monthly_return.stet).
- When a paste leaves fewer copies of a row, those marked "Logged twice" go first, then those with no decision, then those with another reason or a query, and matched ones last. Among equals the later copy goes, even if the earlier one's match loses another row in the same paste. The copies that stay keep their order, decisions and remarks.
- **Proved:** A paste doesn't change the names, the clock's figure, the tuning or what was brought forward (monthly_return.stet, amendments.stet).

### The gauge's clock

- **Gauge clock fast by,** beside the gauge's name, takes a whole number of minutes from -180 to 180. A negative number means slow, and blank means 0. Anything else is refused with the reason, and the old figure stays.
- **Proved:** The figure moves each river change back by that many minutes, and moves no operation. It's 0 in a new month, and no decision, retuning or work on another month changes it (statement.stet, register.stet, amendments.stet).
- The page shows and prints the corrected times, and uses them for numbering, proposals, hints, travel times and tolerance. The paste dialog's lists, and the rows that Part 4 quotes, have the pasted times.
- **Proved:** Changing the figure loses no decision, adds or drops no entry, and changes nothing else in this month or another. A figure in range is refused just if it would put a matched river change at or before one of its operations (correcting.stet, amendments.stet, register.stet).
- That goes for blanking the box too. The refusal names the matches to release, up to five, and counts the rest.

The figure has these limits:

- One figure covers the whole month, so a clock that was reset partway through still needs its rows edited.
- A clock that's slower than the travel time can part a pair for good. A river change pasted late on the last day stays in that month, though its operation is in the next.

### Tuning and proposals

- Travel time falls in a straight line between the low flow and the high one. It's taken at the river's flow halfway through a change, or midway between the two settings if the gauge gives no flow.
- **Proved:** A higher flow is never expected to travel slower. Changing one setting moves no other, unless the two flows or the two travel times run into each other (tuning.stet).
- **Proved:** Retuning changes nothing but the tuning. Under any tuning, every confirmed match stands, with its remark (amendments.stet, monthly_return.stet, statement.stet).
- Up to 12 neighboring entries within the blur span may count as one, with their net change, at their average time weighted by size. So several moves can be one rise, and one trip can be two falls. A match with several entries on both sides is only made by hand.
- Of all the pairings within tolerance, the page proposes the best-scoring set that keeps both lists in order. It passes over entries that have a decision, so a proposal may cross a confirmed match, or reach round such an entry.
- **Proved:** Every proposal is within tolerance, so a net rise is never proposed for a net fall. The search checks that of each one. No proposal takes an entry that has a reason (proposals.stet, fit.stet, statement.stet).

These are the limits:

- A tuning box drops a figure such as `12.5` without a word. After Enter alone, it stays on show while the old one is used.
- A queried entry isn't proposed, even once its missing row is pasted. A hint points out the pair, and she matches it by hand. If its cause was several moves, the hints weigh each alone, and say that they don't fit.

### Matches

- She confirms a proposal from its knot, or all of them at once. She makes a match of her own by ticking any number of entries in each column.
- **Proved:** No entry belongs to two matches, whether proposed or confirmed. Nor is one counted twice in a match, which is checked whenever a match is made (matches.stet).
- **Proved:** No river change is matched to a later operation, or one in the same minute, by their corrected times. That holds for proposals, and for confirmed matches however the clock's figure is changed (ledger.stet, statement.stet).
- **Proved:** She can confirm any entries as a match if they're from both lists, the operations come first, none is in a confirmed match, and it's within tolerance or has a remark. The next month can still refuse, if one of them was carried there (matches.stet, monthly_return.stet).
- **Proved:** No match is confirmed outside tolerance with a blank remark, and a remark can't be blanked while its match is outside. That goes by the tuning and the clock's figure that are saved at the time (monthly_return.stet, amendments.stet).
- Any match may have a remark, which lasts as long as the match does. It can be added or changed in Part 5, which shows and prints it whole.
- Within and Outside, in Part 5, follow the present tuning and figure. A match that either puts outside stays matched, as does one that was saved before matches had remarks, and Part 5 says "No remark" if it has none.

### Exceptions and their reasons

- **Proved:** The exceptions are just the entries in no match, confirmed or proposed. They're numbered from 1 in order of corrected time, and so is each list (statement.stet).
- Those numbers change when other entries come or go. Hints among the exceptions point out near misses, and any pair that fits but wasn't proposed.
- She gives a reason or a query on the slip, or in Part 3. Withdrawing one takes its remark too.
- **Proved:** A query explains nothing. "Other" explains an entry only with a remark, and so does "Pairs with another month" on a river change. So an entry that's put down to another month is marked for carrying, has a remark or is open (note.stet, monthly_return.stet).
- Part 3 says "Needs a remark" while a reason lacks one, and a notice says so if the reason was given on the slip.

Part 3 has these limits:

- A remark is typed on one line, so a long one scrolls in its field. It prints whole.
- An arrow key can erase a remark, by passing through "None given" among the reasons. Undo brings it back.

### The account and the signature

- **Proved:** Matched, explained and open entries account for both lists, and all that's brought forward. Each entry is counted once: as matched if it's in a confirmed match, as explained if its reason explains it, and otherwise as open. So a proposal is open until it's confirmed. No match has an entry from anywhere else, and the register's open count follows the same rule (statement.stet, note.stet, open_count.stet).
- **Proved:** A return is stamped Draft until it's signed. It's Reconciled just when it's signed, no entry is open, no row is unreadable, and, if any row is outside the month, another is inside it. Otherwise it's "Signed, items open" (monthly_return.stet).
- So a month with no rows is Reconciled once it's signed, and a match that's outside tolerance doesn't affect the stamp.
- The declaration counts any open entries and unreadable rows, and any rows outside the month. Unless the clock's figure is 0, it says how many minutes fast or slow the clock was. If any confirmed matches are outside tolerance, it says how many, and how many of those have no remark, if any.
- If a return has rows outside the month, and no entry apart from any brought forward, its declaration adds "No pasted row is an entry of this month." The paste dialog says so first, and suggests checking the month and the date order.
- **Proved:** Changing a name, the lists, the figure, the tuning or a decision takes the signature off, unless it leaves the return as it was. Signing changes nothing else (monthly_return.stet).

### Editing, Undo and the keyboard

- **Proved:** Making, changing or withdrawing a decision changes no other entry's, and nothing else in the return. Naming the station or the gauge changes just that name (ledger.stet, amendments.stet).
- Each change to a return is saved, and can be undone. Undo takes back any of the last 100 steps, until the page is reloaded, another return is opened, or another tab changes this one.
- A name, a remark or the clock's figure is saved at Enter, on leaving its field, or on printing. A remark on the slip is only saved by confirming its match, and goes if the ticks change. Retuning and changing the figure leave the ticks.
- The browser asks before the page is left with any of that typing, a paste or a failed save outstanding.
- While the slip is showing, Enter on any tick moves the focus into it, and decides nothing. After a decision there, or clearing the ticks there, the focus returns to the tick or knot that she came from. If a release leaves no knot, it goes to the tick of the match's first entry.
- **Proved:** Only the paste dialog pastes, and only the clock's box sets its figure. The tuning's sliders and boxes can only retune. Only the slip and the Confirm button confirm a match, and only the slip releases one. Only Part 5 changes a match's remark, and only the slip and Part 3 give a reason. But Undo, Redo, Restore and starting the sample again replace a whole return, so they can change any of those too (app.stet).
- **Proved:** A return is only deleted, the register restored or the sample started again after the check that asks about it (app.stet).

### Months

- A return is for one calendar month, and has its own names, lists, clock figure, tuning, decisions and signature.
- The register lists the returns newest first, with each one's stamp and open count, and doesn't print. She can open or delete any month there. Deleting one can't be undone.
- **New month** offers the month after the latest kept, or else last month. It takes the tuning of the return that's open, and any names that she has entered. Choosing a kept month just opens it.
- The sample is a return for December 2026, with a clock figure of 0. It isn't in the register or a backup, replaces no month and carries nothing. **Sample month** opens it as it was left, or starts it afresh if it's open already.

### Carrying forward

The sample and [Undated](#older-saves) don't count as months here, and may have the same rows as one.

- An operation marked "Pairs with another month" is explained in its own month, and is tagged "carried". It's also an entry of the next calendar month, whenever that's started, and is marked "Brought forward" there. It begins open, and is treated like any other entry, except that it goes no further.
- Queries aren't carried, and nor are river changes, on which that reason's tag is "month".
- **Proved:** Each carried operation is brought forward exactly once, while both months are kept. A month has nothing from outside but operations of the month before, and doesn't carry those again. For the month that's being changed, that's checked at every step (register.stet).
- **Proved:** No entry is matched in two months. Two kept months only share a row if they're neighbors, and the later has no more copies of it than the earlier has left unmatched (register.stet).
- **Proved:** Starting or changing a month can only affect the next, and not if that's signed. The next keeps all of its own work, and only gains or loses brought-forward entries that have no decision. Deleting a month changes no other (register.stet, carrying.stet).
- So a step that would change what's carried, even Undo or Redo, is refused if the next month is signed, or would lose a match or a reason. The refusal names that month, and what to take back there. Starting a deleted month again withdraws what it had carried, and may be refused in the same way.
- **Proved:** Such a refusal changes nothing in the register. The next month only refuses a change to what's brought forward, and only if it's signed or has a decision on a brought-forward entry (register.stet, carrying.stet).
- Identical operations are carried by number, so it doesn't matter which copy is marked. If fewer are carried, the next month loses copies in the order that a paste would drop them.

### Saving and backups

- **Proved:** The register is only saved by starting, changing, signing, deleting or restoring a return, by Undo or Redo, or by Save again (app.stet).
- A save that fails says so, and the register warns of it until one succeeds. Meanwhile the work stays in its tab, and goes into a backup.
- A saved return is checked as it's loaded. It's left out, and the page says so, if an entry is in two matches, is twice in one, or has both a match and a reason, if a river change's corrected time isn't after its operation's, if the clock's figure is out of range, or if a decision is about an unlisted entry. If the months break a rule between them, they're all left out. The next save puts the damaged text aside, under the key `returns.unread`, if there's room.
- **Back up** saves the register's returns in one file. **Restore** replaces them all with a file's, after naming those that would be lost or changed.
- A backup gets the same checks as a save. If it's damaged or fails one, it's refused whole, and nothing changes. So is one whose rows disagree with their lists, apart from the [older saves](#older-saves) below.

Storage has these limits:

- The browser holds about 30 months of 600 entries, since Chromium gives the page about five million characters. With every entry matched, 34 such months fitted, and remarks on every row would make that about 28. Rows outside the month take room too. When it's full, back up, and delete old months.
- Only a backup outlasts the browser's storage. The page can't mend a damaged return, or restore one month alone. A backup isn't sealed, so an edit that keeps the rules goes unnoticed.
- The warning about a damaged return doesn't name it, and goes at the next save. The text that's put aside can't be shown or cleared from the page, and takes room that deleting months won't free.

### Two tabs

- A reload shows the return that its tab had open, and a new tab shows the one last opened in any.
- **Proved:** Each save looks first for another tab's (desk.stet).
- An open paste dialog follows another tab's lists, except one that's been edited in it. It warns before replacing that.
- A half-typed remark is dropped if another tab changes how many copies its row has.
- Work that couldn't be saved is dropped if another tab saves something that clashes with it, and a notice names the month.

There's one limit. Two tabs that save within a few milliseconds can silently lose one's work, even on different months.

### Older saves

- An older save or backup keeps its decisions and signature, and its stamp, counts and declaration follow today's rules. If it has no clock figure, that's 0.
- A return that was saved before there were months stays the sample if it has the sample's lists, and otherwise takes its entries' month. If they share none, or there are none, it's listed last as "Undated", takes rows of any date, and carries nothing.
- **Proved:** Giving an old save its month changes nothing else in it, and keeps its signature (monthly_return.stet).
- If a return's entries or set-aside rows aren't what its lists are now read to say, they stay as they are, and a warning shows and prints, until the lists are used again.
- Such a return is restored from a backup, with the warning, if the file says that it already had the warning, or if its rows are exactly what the page read before a decimal point ended a number.

These are the limits:

- Undated isn't compared with the months. Its rows can be pasted into one and matched again there.
- A version of the page from before there were months doesn't see the register. It shows the return that it last saved, and what's done there doesn't reach a register that has been saved since.
- A version from before the clock's figure ignores it, and drops it from a return that it changes. It takes a return for damaged if one of its matches is only in order because the clock was slow. Reload any tab that's still on that version.

### On screen and in print

- Each match has one knot, on its own lines and clear of everything else. Where matches cross, their knots go at least a row apart, in the order of their first river changes.
- **Proved:** No knot is placed over another, within a day or the days that matches join (layout.stet).
- The register and Parts 2 to 5 are cards up to 768 pixels wide, or 48 times the browser's font size, and ruled tables above that and in print. A long register scrolls up and down in its box.
- From 360 pixels up, each figure and field has its column's heading or its own label, no rule crosses any words, no row is cut off, and the page doesn't scroll sideways. "Needs a remark" and "No remark" show whole in their cells, a chosen reason wraps if its box is narrow, and each count in "Of those open" stays on one line with its word. Part 4 wraps a row even if it has no spaces.
- Every entry's name and pasted remark print whole, with its number, and wrap even with no spaces. An exception's are in Part 3. The others' are listed below Part 1's columns, on paper only.
- In print, each part's left and right rules run unbroken from its heading to its foot, beside every row.

There's one limit. A month can have rough page breaks, since days that matches join across midnight are printed together, and one late shutdown each night joins them all. If they're taller than a sheet, they leave a gap before them, and the break can fall inside a row.

### Speed

A month of 600 entries usually retunes in about 20 ms, and takes up to 0.7 s when most of its lines change. With 3,000 entries, those times are about 0.1 s and 4 s.

Changing the clock's figure redraws the whole month. That takes 0.2 to 1.5 s with 600 entries, and 1 to 5 s with 3,000.

Each other month of 600 entries adds about 2 ms to a step that's saved, so twelve add about 25 ms. Nothing is saved while a slider is dragged. Opening such a month takes about 0.6 s.

## The code

The program is in site/src, and app.stet is its page.

- rules/ has the rules and most of the claims, with no vars or views. A paste goes through rows.stet, which reads each row, and listing.stet, which accounts for them all. ledger.stet, with its parts in ledger/, holds the entries and decisions, and statement.stet lays the proposals beside them. monthly_return.stet is one whole return, and register.stet is all of them.
- shelf.stet keeps the register in the browser. desk.stet holds the open return and its Undo, and amendments.stet has the changes that a control can make to it. picks.stet holds what's ticked.
- views/ draws the page. Parts 1 to 6 are in columns.stet, account.stet, exceptions.stet, set_aside.stet, confirmed_matches.stet and declaration.stet.
- sample/ has the sample month. saves/ has what older versions saved, for the tests, and mustn't be brought up to date.

The tables are extra/data_table, and the page also uses Stet's look, dialog, toasts, shortcuts, range slider, file button, icons and undo. The facing columns aren't a data table, since each row is placed by its time. Nor is the printed list of names and remarks, which runs in two columns to save paper. The register isn't in a storage slot, which would encode every month at each save, and drop unsaved work when another tab saves. Tooltips were left out, because the only tips are on cut-off text, the exceptions' numbers and the chart's dots. Those take no focus, so the browser's own titles do.

### Where a test belongs

A test of one rule or one view goes beside it, in the .tests file of the same name, even if it prints or uses a second tab. A subject that spans several views has its page tests in site/src. They all take their common steps, such as pasting and signing, from helpers.tests.

| Subject | File |
|-|-|
| The example above, Undo, and the page as a whole | app.tests |
| Awkward rows | reading.tests |
| The gauge's clock | correcting.tests |
| Carrying forward | carrying.tests |
| Failed or damaged saves, and unsaved work | shelf.tests |
| Two tabs at once | two_tabs.tests |
| Older versions' saves and backups | older_saves.tests |
| The printout | printing.tests |

A page test can't see a card's labels or what's painted, so the scripts in test/ check those on the built site. How a printout breaks into sheets has no test, and was checked by hand on A4.

### The tests that go beyond examples

Keep the spec functions and the plain models apart from the code that they check, however alike they look, so that one slip can't change both.

- The search for proposals is compared with a plain one, on generated lists, tunings and clocks. The limit of 12 is tried from both sides (proposals.tests).
- The controls are worked at random beside a plain model of the return, with the clock's figure, Undo, signing and reloads (desk.tests). Each slider and box is also tried on a month of confirmed matches (tuner.tests).
- After every event of every page test, the entries and set-aside rows have to be what the pasted lists say, apart from what's brought forward. Only those that a misread save came with are excused, beside its own lists, and once those are used again only Undo may bring them back (row_audit.stet).
- Three months are started, pasted, corrected, decided, signed and deleted at random, beside a plain model, and read back after each step (register.tests).
- Repeated rows are pasted in every number of copies, over generated decisions, beside a plain model (monthly_return.tests).
- Reading is tried on generated times, flows and lists (cells.tests, commas.tests, rows.tests, listing.tests).
- A corrected clock has to give the same numbers, proposals, hints and layout as retyping every row would, on generated lists (gauge_clock.tests).
- The knots are laid out for generated tangles of matches (layout.tests), and measured in Chromium at several widths and in print (columns.tests).
- The printout's names and remarks are read back at A4's width, for generated words and every standing (printing.tests).
- The ruled tables are measured in Chromium at about 65 widths, at two font sizes and in print, on months with generated words and figures (test/tables.py). The parts' printed sides are followed pixel by pixel (test/printed_sides.py).
