# Dam Release Reconciliation

A month-end return for a hydro station. It matches the control room's turbine and gate changes to the rises and falls recorded later at a gauge downstream. It runs in the browser with no server, and keeps each month's return in that browser's storage.

It's written in Stet, whose pages are experimental. This one has only been tried in Chromium.

    stet run --watch                  # serves the page
    stet prove --thorough
    stet test --thorough --scripts

## Using it

The page opens on an awkward sample month. **New month** asks which month to start, and keeps the tuning and any names that you've entered.

1. **Paste the lists,** with tabs, commas or semicolons between the columns. Flows are in m³/s. The remark and the gauge's flow may be left out.

       Control room log   2026-12-01 05:50, Unit 1, +42, Morning peak    time, plant, change, remark
       Gauge record       2026-12-01 08:16, +41, 79                      time, change, flow after, remark

2. **Tune** the travel times and tolerances, and say if the gauge's clock was fast or slow. The dashed lines are proposals, and move as you do.
3. **Confirm** a proposal from its question mark, or all of them at once. Tick entries in both columns to make a match of your own, of any number on each side. One that's outside tolerance needs a remark.
4. **Explain or query** what's left, on the slip or among the numbered exceptions, which point out near misses, and any pair that fits but wasn't proposed.
5. **Sign and print.** Undo takes back any of the last 100 steps, until the page is reloaded, another return is opened, or another tab changes this one.
6. **Back up** from the register, above the return, where you can also open or delete any month.

## The gauge's clock

- **Gauge clock fast by,** beside the gauge's name, takes a whole number of minutes from -180 to 180. A negative number means slow, and blank means 0. Anything else is refused with the reason, and the old figure stays.
- Each river change is taken to have happened that many minutes before its pasted time. The page shows and prints the corrected times, and uses them for numbering, proposals, hints, travel times and tolerance. Operations don't move.
- The pasted lists, and the rows that Part 4 quotes, stay as they were pasted. A row belongs to the month of its pasted time, even if its corrected time is in another.
- Changing the figure loses no match, reason or remark, adds or drops no entry, and changes nothing in another month. A match that it puts outside tolerance stays matched, as after retuning.
- **A figure is refused if it would put a matched river change before one of its operations,** or in the same minute, since such a match can neither stand nor be lost. The refusal names the matches to release, up to five, and counts the rest. That goes for blanking the box too.
- The figure is saved as a name is. Changing it can be undone, takes the signature off, and leaves the ticks. Unless it's 0, the declaration says how many minutes fast or slow the clock was.
- Each return has its own figure, which goes into a backup. A new month begins at 0. So do the sample and whatever was saved or backed up before there was a figure, which keeps its signature.

## Months

- A return is for one calendar month, and has its own names, lists, clock figure, tuning, decisions and signature. The register lists the returns newest first, with each one's stamp and open count, and doesn't print. Deleting one asks first, and can't be undone.
- **New month** offers the month after the latest kept, or else last month. It takes the names and tuning of the return that's open. Choosing a kept month just opens it.
- A reload shows the return that its tab had open, and a new tab shows the one last opened in any. Undo starts afresh when another return is opened, or another tab changes this one.
- A readable row that's dated outside the month isn't an entry. Part 4 lists it apart from the unreadable ones, and the paste dialog and the declaration count it. 24:00 on the last day belongs to the next month.
- If a return has rows outside the month, and no entry apart from any brought forward, it signs as "Signed, items open", and its declaration adds "No pasted row is an entry of this month." The paste dialog says so first, and suggests checking the month and the date order. Otherwise outside rows don't affect the stamp, and a month with no rows is Reconciled.
- The sample is a return for December 2026 that stays apart. It isn't in the register or a backup, replaces no month and carries nothing. **Sample month** opens it as it was left, or starts it afresh if it's open already.

### Carrying forward

- An operation marked "Pairs with another month" is explained in its own month. It's also an entry of the next calendar month, whenever that's started, and is marked "Brought forward" there. River changes and queries aren't carried.
- On a river change, that reason needs a remark, and until then the entry is open. Its tag is "month", and never "carried".
- There it begins open, outlasts any paste and is treated like any other entry, except that it can't be carried again.
- While both months are kept, the later has exactly what the earlier carries. A step that would change that, even Undo or Redo, is refused whole if the later month is signed, or would lose a match or a reason. The refusal names that month, and what to take back there.
- Identical operations are carried by number, so it doesn't matter which copy is marked. If fewer are carried, the later month loses copies in the order that a paste would drop them.
- Deleting a month leaves the next as it is. Starting the deleted month again withdraws what it had carried, and may be refused in the same way.

### Keeping them safe

- **Back up** saves the register's returns in one file. **Restore** replaces them all with a file's, after naming those that would be lost or changed. A file that's damaged, or breaks a rule, is refused and changes nothing.
- A return that was saved before there were months keeps its decisions and signature. With the sample's lists it stays the sample, and otherwise it takes its entries' month. If they share none, or there are none, it's listed last as "Undated", takes rows of any date, and carries nothing.
- An older save or backup keeps its decisions and signature, and its stamp, counts and declaration follow today's rules. A row that it has set aside stays so until its lists are used again.
- A save that fails says so, and the register warns of it until one succeeds. Meanwhile the work stays in its tab, and goes into a backup. If another tab saves something that clashes with it, it's dropped, and a notice names the month.

### What must always hold between months

- No entry is in two matches, even across months, and each carried operation is brought forward exactly once if the next month is kept.
- Work on one month never changes another's matches, reasons or tuning, or anything in another that's signed.
- Matched, explained and open entries account for both lists and all that's brought forward, with unreadable rows and those outside the month shown separately.

## How it proposes matches

Travel time falls in a straight line between the low flow and the high one. It's taken at the river's flow halfway through a change, or midway between the two settings if the gauge gives no flow.

Up to 12 neighboring entries within the blur span may count as one, with their net change, at their average time weighted by size. So several moves can be one rise, and one trip can be two falls. Of all the pairings within tolerance, the page proposes the best-scoring set that keeps both lists in order. It passes over entries that have a confirmed match or a reason, so a proposal may cross a confirmed match, or reach round such an entry. Matches with several entries on both sides are made by hand.

## Its rules

### Proved

These hold for every input. They're about the return as the page works it out, and drawing or printing it is only tested. A *decision* is a confirmed match or a reason, with its remark. The files are in site/src/rules, apart from desk.stet and app.stet.

**Matches**

- **No entry belongs to two matches,** whether proposed or confirmed. Nor is one counted twice in a match, which is checked whenever a match is made (matches.stet).
- **No river change is matched to a later operation,** or one in the same minute, by their corrected times. That holds for proposals, and for confirmed matches however the clock's figure is changed (ledger.stet, statement.stet).
- **She can confirm any entries as a match** if they're from both lists, the operations come first, none is in a confirmed match, and it's within tolerance or has a remark. The next month can still refuse, if one of them was carried there (matches.stet, monthly_return.stet).
- **No match is confirmed outside tolerance without a remark,** and a remark can't be blanked while its match is outside. That goes by the tuning and the clock's figure that are saved at the time (monthly_return.stet, desk.stet).
- **Every proposal is within tolerance,** so a net rise is never proposed for a net fall. The search checks that of each one. No proposal takes an entry that has a reason (proposals.stet, fit.stet, statement.stet).
- **No match's mark is placed over another's,** within a day or the days that matches join. That each match gets a mark, on its own lines and clear of everything else, is only tested (layout.stet).

**The account**

- **Matched, explained and open entries account for both lists, and all that's brought forward.** Each entry is counted once: as matched if it's in a confirmed match, as explained if its reason explains it, and otherwise as open. No match has an entry from anywhere else (statement.stet, note.stet).
- **A query explains nothing. "Other" explains an entry only with a remark, and so does "Pairs with another month" on a river change.** So an entry with that reason is marked for carrying, has a remark or is open (note.stet, monthly_return.stet).
- **The exceptions are just the entries in no match,** confirmed or proposed. They're numbered from 1 in order of corrected time, and so is each list (statement.stet).
- **A return is Reconciled just when** it's signed, every entry is matched or explained, no row is unreadable, and, if any row is outside the month, another is inside it. The register's open count is the number of entries that are neither matched nor explained (monthly_return.stet, ledger.stet).

**Changing a return**

- **Retuning changes nothing but the tuning.** Under any tuning, every confirmed match stands, with its remark (desk.stet, monthly_return.stet, statement.stet).
- **A higher flow is never expected to travel slower.** Changing one setting moves no other, unless the two flows or the two travel times run into each other (tuning.stet).
- **Changing the clock's figure changes nothing but the figure.** It loses no decision, adds or drops no entry, and changes nothing in another month. A figure from -180 to 180 is only refused if it would put a matched river change at or before its operation (ledger.stet, desk.stet, register.stet).
- **The figure moves each river change back by that many minutes, and moves no operation.** It's 0 in a new month. No paste, decision, retuning or work on another month changes it (statement.stet, register.stet, desk.stet).
- **A decision leaves the others alone.** Making, changing or withdrawing one changes no other entry's, and nothing else in the return. Naming the station or the gauge changes just that name (ledger.stet, desk.stet).
- **Any of these changes, or a paste, takes the signature off,** unless it leaves the return as it was. Signing changes nothing else (monthly_return.stet).

**Pasting**

- **A paste loses no row.** Each line that isn't blank becomes an entry of its own list, or is kept with its words and line number, as unreadable or as outside the month. Only a list's first line may be kept as a heading instead. Repeated rows are each counted (listing.stet, monthly_return.stet).
- **A paste keeps each decision whose entries all stay.** It drops the rest, and makes none up. An entry stays if its row is pasted again at least as many times as before (copies.stet, ledger.stet, monthly_return.stet).
- **A match outlasts losing a repeated row,** if as many copies of each of its rows are left as were matched. No decision passes to a different row (ledger.stet, monthly_return.stet).
- **A paste leaves the rest alone:** the names, the clock's figure, the tuning and what was brought forward (monthly_return.stet, desk.stet).

**Between months**

Undated and the sample don't count as months here, and may have the same rows as one.

- **Each carried operation is brought forward exactly once,** while both months are kept. A month has nothing from outside but operations of the month before, and doesn't carry those again. For the month that's being changed, that's checked at every step (register.stet).
- **No entry is matched in two months.** Two kept months only share a row if they're neighbors, and the later has no more copies of it than the earlier has left unmatched (register.stet).
- **Work on one month spares the others.** Starting or changing a month can only affect the next, and not if that's signed. The next keeps all of its own work, and only gains or loses brought-forward entries that have no decision. Deleting a month changes no other (register.stet, carrying.stet).
- **A step that the next month refuses changes nothing in the register.** It only refuses a change to what's brought forward, and only if it's signed or has a decision on a brought-forward entry (register.stet, carrying.stet).
- **Giving an old save its month changes nothing else in it,** and keeps its signature (monthly_return.stet).

**Which control does what** (app.stet)

- The register is only saved by starting, changing, signing, deleting or restoring a return, by Undo or Redo, or by Save again.
- A return is only deleted, the register restored or the sample started again after the check that asks about it.
- The tuning's sliders and boxes can only retune. Only the paste dialog pastes, and only the clock's box sets its figure.
- Only the slip and the Confirm button confirm a match, and only the slip releases one. Only Part 5 changes a match's remark, and only the slip and the exceptions give a reason.
- Undo, Redo, Restore and starting the sample again replace a whole return, so they can change any of those too.

### Where the proofs stop

These are only tested:

- **What's shown and printed.** That covers every line, number and remark on the page, the declaration, the register's order, the hints and the refusals' words. So it also covers their use of the corrected times, and the split of open entries into proposed, queried and unexplained.
- **Reading what she enters:** splitting a list into lines, which rows are readable or headings, their times and flows, which month a time falls in, and the clock's figure.
- **Measuring a match's size and travel time,** including the clock's correction. The rules about tolerance take those measurements as given.
- **Which matches are proposed.** A search that found none would satisfy the proofs.
- **Repeated rows:** that each extra copy says the same and is numbered in turn, and which copies a paste drops, apart from matched ones going last. So keeping a reason on a row that has lost a copy is only tested.
- **Carrying:** which entries count as marked for it, and which of the next month's decisions stand in a step's way.
- **The controls:** that each does its job, on the right entries of the right month, what Undo and Redo bring back, what the dialogs ask, and where the focus goes.
- **Saving and loading,** in the browser or a backup, and which month an old save gets. Whatever is loaded is checked, as below. Each save is proved to look first for another tab's, but keeping that tab's work is only tested, and two saves within a few milliseconds can still lose one.
- **That the page never panics or hangs.**

The proofs in desk.stet and app.stet also rely on Stet's experimental model of a page.

### Checked at run time

A saved return is checked as it's loaded. If an entry is in two matches, is twice in one, or has both a match and a reason, a river change's corrected time isn't after its operation's, the clock's figure is out of range, or a decision is about an unlisted entry, it's left out, and the page says so. If the months break a rule between them, they're all left out. The next save puts the damaged text aside, under the key `returns.unread`, if there's room. If a return's entries or set-aside rows aren't what its pasted lists are now read to say, a warning shows, and prints, until the lists are used again.

A backup gets the same checks, and is refused whole if it fails one. That includes rows that disagree with their lists, unless the file says that the return already had that warning, or they're exactly what the page read before a decimal point ended a number. Such a return is restored with the warning.

Every step is checked to leave its own month with just what it was brought, and to carry none of that again.

### How it's tested

- **The search** is compared with a plain one that shares none of its code, on generated lists, tunings and clocks. The limit of 12 is tried from both sides (proposals.tests).
- **The controls** are worked at random beside a plain model of the return, with the clock's figure, undo, signing and reloads (desk.tests). Each slider and box is also tried on a month of confirmed matches (tuner.tests). After every event of every page test, the entries and set-aside rows have to be what the pasted lists say, apart from what's brought forward. Only those that a misread save came with are excused, beside its own lists, and once those are used again only Undo may bring them back.
- **A corrected clock** has to give the same numbers, proposals, hints and layout as retyping every row would, on generated lists (gauge_clock.tests).
- **The marks** are laid out for generated tangles of matches (layout.tests), and measured in Chromium at several widths and in print (columns.tests).
- **The printout's names and remarks** are read back at A4's width, for generated words and every standing (printing.tests).
- **The ruled tables** are measured in Chromium at about 65 widths, at two font sizes and in print, on months with generated words and figures (test/tables.py). The parts' printed sides are followed pixel by pixel (test/printed_sides.py). Those are scripts, which need Python 3.10 or later, since a page test can't see a card's labels or what's painted.
- **Repeated rows** are pasted in every number of copies, over generated decisions, beside a plain model (monthly_return.tests).
- **Three months** are started, pasted, corrected, decided, signed and deleted at random, beside a plain model, and read back after each step (register.tests).
- **Reading** is tried on generated times, flows and lists, and on awkward examples.
- **Examples** cover the hints, saving, older versions' saves, carrying forward, the gauge's clock, backups, two tabs at once, the keyboard, and everything that's drawn. How a printout breaks into sheets has no test, and was checked by hand on A4.

### Speed

A month of 600 entries usually retunes in about 20 ms, and takes up to 0.7 s when most of its lines change. With 3,000 entries, those times are about 0.1 s and 4 s.

Changing the clock's figure redraws the whole month. That takes 0.2 to 1.5 s with 600 entries, and 1 to 5 s with 3,000.

Each other month of 600 entries adds about 2 ms to a step that's saved, so twelve add about 25 ms. Nothing is saved while a slider is dragged. Opening such a month takes about 0.6 s.

## What the brief left open

- A proposal counts as open until it's confirmed, and so does a query. "Other" explains an entry only once it has a remark. Part 3 says "Needs a remark" while a reason lacks one, and a notice says so if the reason was given on the slip.
- Each match has one mark, on its own lines, and no mark covers another. Where matches cross, their marks go at least a row apart, in the order of their first river changes.
- Every entry's name and pasted remark print whole, with its number, and wrap even with no spaces. An exception's are in Part 3. The others' are listed below Part 1's columns, on paper only.
- The register and Parts 2 to 5 are cards up to 768 pixels wide, or 48 times the browser's font size, and ruled tables above that and in print. From 360 pixels up, each figure and field has its column's heading or its own label, no rule crosses any words, no row is cut off, and the page doesn't scroll sideways. Part 4 wraps a row even if it has no spaces, and a long register scrolls up and down in its box.
- At all of those widths, "Needs a remark" and "No remark" show whole in their cells, a chosen reason wraps if its box is narrow, and each count in "Of those open" stays on one line with its word.
- In print, each part's left and right rules run unbroken from its heading to its foot, beside every row.
- An operation in the same minute as a river change can't be its cause. Seconds are dropped.
- Confirming a match that's outside tolerance needs a remark that isn't blank, and any other match may have one. Part 5 shows and prints each remark whole, and it lasts as long as its match does.
- A match's remark can be added or changed in Part 5, but not blanked while the match is outside tolerance. Like any amendment, that's saved, can be undone, and takes the signature off.
- Within and Outside follow the present tuning. A match that retuning puts outside stays matched, as does one that was saved before matches had remarks, and Part 5 says "No remark" if it has none.
- If any confirmed matches are outside tolerance, the declaration says how many, and how many of those have no remark, if any. They don't affect the stamp.
- While the slip is showing, Enter on any tick moves the focus into it, and decides nothing. After a decision there, or clearing the ticks there, the focus returns to the tick or question mark that she came from. If a release leaves no question mark, it goes to the tick of the match's first entry.
- A return can be signed with items open. Its declaration and its stamp then say so.
- A name or a remark is saved at Enter, on leaving its field, or on printing. A remark on the slip is only saved by confirming its match, and goes if the ticks change. The browser asks before the page is left with one of those, a paste or a failed save outstanding. Withdrawing a reason takes its remark too. A half-typed remark is dropped if another tab changes how many copies its row has.
- An open paste dialog follows another tab's lists, except one that's been edited in it. It warns before replacing that.
- An entry is known by all that its row says. Editing a row undoes its match or its reason, and the dialog warns of that first. Identical rows are separate entries.
- When a paste leaves fewer copies of an identical row, those marked "Logged twice" go first, then those with no decision, then those with another reason or a query, and matched ones last. Among equals the later copy goes, even if the earlier one's match loses another row in the same paste. The copies that stay keep their order, decisions and remarks, and the dialog counts just the decisions that go.
- Entries and exceptions are numbered in time order, so their numbers change when others come or go.
- A list's first row is taken for a heading if it begins with Date, Time or When, and has no colon and no digit but the one in m3/s. Part 4 quotes it, in case that's wrong.
- A row is unreadable if its remark may hold a change: a number as its first column, a signed number as any other, or a time with a number in a later column, as when two rows have run together.
- Where commas divide the columns, a comma after a number with a decimal point ends that number, so `10:50, 41.0,120.5` is a rise of 41 to 120.5. The exception is exactly three digits after the point, as in `10:50, 1.250,5`, which could be one number.
- Both lists have to keep one clock, apart from the gauge's figure. A row with a time zone, a two-digit year, or a number such as 1,250 that could mean two things, is set aside as unreadable. The limits below have the exceptions.

## Limits

- **There's no choice of number style or unit.** Flows are in m³/s whatever a heading says, and should be pasted without thousands separators. With commas and no spaces, `05:50,1,250` is a rise of 1 to a flow of 250. `1.250` is always 1¼, and `Gates 1, 2, and 3, 42` is a move of 2.
- **There's no time zone.** Neither list's clock should change during the month. Otherwise a travel time is an hour out across the change.
- **One figure for the gauge's clock covers the whole month,** so a clock that was reset partway through still needs its rows edited.
- **A clock that's slower than the travel time can part a pair for good.** A river change pasted late on the last day stays in that month, though its operation is in the next.
- **A queried entry isn't proposed,** even once its missing row is pasted. A hint points out the pair, and she matches it by hand. If its cause was several moves, the hints weigh each alone, and say that they don't fit.
- **Two real moves in one minute can be called a repeat,** since seconds are dropped.
- **An exception's remark is typed on one line,** so a long one scrolls in its field. It prints whole.
- **A tuning box drops a figure such as `12.5` without a word.** After Enter alone, it stays on show while the old one is used.
- **An arrow key can erase an exception's remark,** by passing through "None given" among the reasons. Undo brings it back.
- **The browser holds about 30 months of 600 entries.** Chromium gives the page about five million characters. With every entry matched, 34 such months fitted, and remarks on every row would make that about 28. Rows outside the month take room too. When it's full, back up, and delete old months.
- **Only a backup outlasts the browser's storage.** The page can't mend a damaged return, or restore one month alone. A backup isn't sealed, so an edit that keeps the rules goes unnoticed.
- **The warning about a damaged return doesn't name it, and goes at the next save.** The text that's put aside can't be shown or cleared from the page, and takes room that deleting months won't free.
- **Two tabs that save within a few milliseconds can lose one's work,** silently, even on different months.
- **Undated isn't compared with the months.** Its rows can be pasted into one and matched again there.
- **An older version of the page doesn't see the register.** It shows the return that it last saved, and what's done there doesn't reach a register that has been saved since.
- **A version from before the clock's figure ignores it,** and drops it from a return that it changes. It takes a return for damaged if one of its matches is only in order because the clock was slow. Reload any tab that's still on that version.
- **A month can have rough page breaks.** Days that matches join across midnight are printed together, and one late shutdown each night joins them all. If they're taller than a sheet, they leave a gap before them, and the break can fall inside a row.

## The code

site/src/rules has the rules, with no vars or views. shelf.stet keeps the register in the browser, desk.stet holds the open return, and picks.stet what's ticked. views/ draws them, sample/ has the sample month, and saves/ the backups and returns that older versions saved, for the tests. test/ has the scripts that look at the built site in Chromium.

The tables are extra/data_table, and the page also uses Stet's look, dialog, toasts, shortcuts, range slider, file button, icons and undo. The facing columns aren't a data table, since each row is placed by its time. Nor is the printed list of names and remarks, which runs in two columns to save paper. The register isn't in a storage slot, which would encode every month at each save, and drop unsaved work when another tab saves. Tooltips were left out: the only tips are on cut-off text, exception marks and the chart's dots, which take no focus, so the browser's own titles do.
