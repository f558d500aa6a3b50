# Reviews

## 8 January 2027, at 0cf30fe

**No bug found.**

I read the rules and the views, and worked the built page in Chromium:

- **The clock:** 17 good and bad figures, a figure that puts the river first in one match and in 60, a half-typed one at printing, Undo, reloads, and both ends of the calendar.
- **Reading:** 37 awkward rows, with quotes, totals, decimal commas, 24:00 and rows run together. Remarks with line separators, markup and emoji, across a reload.
- **The proved rules:** about 2,700 random steps in two tabs over three months, with repeated rows, carrying, figures, signing, deleting and Undo. The counts always added up, and no saved match shared an entry or had the river first.
- **Saving:** storage cut short, storage filled (at the 36th month of 600 entries), and its 5 MB backup restored, chosen again and cut short.
- **Size and print:** months of 600, 3,000 and 5,800 entries, up to the widest tolerances, where no step took 10 s. Printouts as A4 PDFs. Double clicks on Confirm and Sign.

### For the owner to decide

Each follows from what README.md or the ticket says, but could hurt a user. I saw them all. The worst come first.

1. **A month with no entries can be stamped Reconciled.** In January 2027, paste `01/04/2027 05:50, Unit 1, +42` and `01/04/2027 08:16, +90, 128`, meaning January 4, and sign. Both are read as April, and the return is Reconciled. The dialog, Part 4 and the declaration count the rows, but the stamp and the register don't. Each new month goes back to day first. Should such rows hold the stamp back, at least when there's no entry?
2. **Some numbers are misread with no warning.** The gauge's `2027-01-04 08:16,1,250` is a rise of 1, and `2027-01-04 08:17,-41,5` a fall of 41 to a flow of 5. In the log, `1.250` is 1.25, and `Gates 1, 2, and 3, 42` is a move of 2. Should she choose a number style?
3. **A slow clock can part a pair for good.** At -180, the gauge's `2027-01-31 23:36, +41, 79` happened on 1 February at 02:36, and fits `2027-02-01 00:10, Unit 1, +42`. But it belongs to January, so no month can match them. Marking that operation "Pairs with another month" brings it forward, open, to March. This needs a clock that's slower than the travel time.
4. **The warning about a damaged month goes at the next save.** With the stored text cut short, a signed February was left out and the page warned, without naming it. Typing January's station name cleared the warning. The damaged text is put aside, but the page has no way to show it.
5. **An edited backup keeps its signature.** With `"fast_by":60` changed to 0, a signed month restores as Reconciled, with other times and a declaration that she never signed.
6. **Two tabs that save at the same moment lose one's work silently,** even on different months. That happened in 4 of 4 tries with no gap, and in none of 6 with 5 ms or more, so one person is unlikely to meet it.
7. **Undated's rows can be matched again in a month.** The same 30 December pair was confirmed in both.
8. **An ordinary month can print badly.** With one shutdown at 22:45 each night, matches join every day to the next. Half of the first sheet is then blank, and the breaks cut through rows.

## 8 January 2027, second review, at a8286a4

**One bug found,** in how Part 1 draws matches. It loses no data, and the counts stay right.

I read the rules and the views, and worked the built page in Chromium where the first review hadn't:

- **What's shown:** 610 confirmed matches in 40 generated months, some with a clock figure. Part 5's sizes, times and tolerance all agreed with a separate calculation. Also crossing matches, hints, dark mode, and long names and rows in print.
- **Controls:** real drags and keys on the sliders, bad tuning figures and years, Ctrl+Z in fields and dialogs, repeated Escape, and remarks of only Unicode spaces. A reason and a paste that a signed next month refuses.
- **Files and browsers:** CSV files with a byte order mark, UTF-16, Windows-1252, NULs or a cell of two lines. Three locales and time zones, and blocked storage. The browser killed 0.1 to 2 s after signing, which lost nothing.
- **Size:** floods with a move every 1 to 5 minutes, at the widest tolerances, where no step took 4 s. A whole year pasted into one month, which took 4 s for 7,300 rows and 24 s for 38,690.

### The bug

**Where two matches cross, one's mark hides the other's, so a proposal can have no question mark to press.** Start January 2027 with the sample's tuning, and paste:

    Control room log                 Gauge record
    2027-01-05 06:00, Unit 1, +42    2027-01-05 08:25, +20, 60
    2027-01-05 06:10, Unit 2, +20    2027-01-05 08:30, +41, 101

Press "Confirm 1 proposal", which confirms C2 → G1. C1 → G2 is then proposed.

- **The right answer:** a check mark for C2 → G1, and a question mark for C1 → G2. README.md says that "a proposal may cross a confirmed match", and that she confirms a proposal "from its question mark".
- **What it did:** there's no question mark to be seen. The proposal's dashed line runs through the check mark, and a click there opens C2 → G1, offering "Release match". She can only reach the proposal by Tab, by ticking both rows, or by confirming all.
- **Once both are confirmed,** Part 1 has just the lines and the one mark that it draws for the single match C1, C2 → G1, G2. Only Part 5 shows that there are two.

In the generated months, which had up to four moves less than 25 minutes apart, 31 of the 610 marks lay exactly under another.

### For the owner to decide

I saw them all. The worst come first.

1. **A river change marked "Pairs with another month" is never followed up.** January, with only the gauge's `2027-01-31 23:00, +90, 128` marked so and no remark, signs as Reconciled. No month has an operation for it, and February shows nothing. Should it need a remark, as "Other" does?
2. **Two real moves in one minute are called a repeat.** With `2027-01-04 06:50:05, Gate 1, +5` and the same at `06:50:45`, the second's hint is "It repeats another row exactly." That invites "Logged twice", and the return doesn't show the seconds.
3. **A queried rise gets a misleading hint if its cause was several moves.** Query `2027-01-04 08:16, +41, 79`, and then paste moves of +21 at 05:45 and 05:55. Together they fit, but nothing is proposed, and the hints say that they "differ by 96%". README.md's hint for a queried entry only covers a single row.
4. **A matched operation's name and remark can be missing from the printout.** `Left abutment spillway radial gate 2` prints as "Left abutment spillway rad…", without its pasted remark, and Part 5 gives neither.
5. **A tuning box drops a figure without a word.** A low flow of `12.5` goes back to 40 on leaving the box. After Enter alone, `12,5` stays on show while 40 is used. The clock's box says why it refuses one.
6. **An arrow key can erase a remark.** On an exception's "Rain or runoff", Up and then Down passes through "None given", and the reason comes back without its remark. Undo is the only way back, and nothing says that it went.
7. **The damaged text that's put aside is never cleared.** It's a copy of the whole register, and was still in storage after every month was deleted. So it takes room that deleting months can't free.
8. **One long unreadable row shrinks the whole printout.** A CSV row of about 150 characters with no spaces isn't wrapped in Part 4, and the return printed at 79% of its usual size.
