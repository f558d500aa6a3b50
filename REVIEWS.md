# Reviews

## 8 January 2027, at 0cf30fe

**No bug found.**

I read the rules and the views, and worked the built page in Chromium:

- **The clock:** 17 good and bad figures, a figure that puts the river first in one match and in 60, a half-typed one at printing, Undo, reloads, and both ends of the calendar.
- **Reading:** 37 awkward rows, with quotes, totals, decimal commas, 24:00 and rows run together. Remarks with line separators, markup and emoji, across a reload.
- **The proved rules:** about 2,700 random steps in two tabs over three months, with repeated rows, carrying, figures, signing, deleting and Undo. The counts always added up, and no saved match shared an entry or had the river first.
- **Saving:** storage cut short, storage filled (at the 36th month of 600 entries), and its 5 MB backup restored, chosen again and cut short.
- **Size and print:** months of 600, 3,000 and 5,800 entries, up to the widest tolerances, where no step took 10 s. Printouts as A4 PDFs. Double clicks on Confirm and Sign.

### For the owner to decide

Each follows from what README.md or the ticket says, but could hurt a user. I saw them all. The worst come first.

1. **A month with no entries can be stamped Reconciled.** In January 2027, paste `01/04/2027 05:50, Unit 1, +42` and `01/04/2027 08:16, +90, 128`, meaning January 4, and sign. Both are read as April, and the return is Reconciled. The dialog, Part 4 and the declaration count the rows, but the stamp and the register don't. Each new month goes back to day first. Should such rows hold the stamp back, at least when there's no entry?
2. **Some numbers are misread with no warning.** The gauge's `2027-01-04 08:16,1,250` is a rise of 1, and `2027-01-04 08:17,-41,5` a fall of 41 to a flow of 5. In the log, `1.250` is 1.25, and `Gates 1, 2, and 3, 42` is a move of 2. Should she choose a number style?
3. **A slow clock can part a pair for good.** At -180, the gauge's `2027-01-31 23:36, +41, 79` happened on 1 February at 02:36, and fits `2027-02-01 00:10, Unit 1, +42`. But it belongs to January, so no month can match them. Marking that operation "Pairs with another month" brings it forward, open, to March. This needs a clock that's slower than the travel time.
4. **The warning about a damaged month goes at the next save.** With the stored text cut short, a signed February was left out and the page warned, without naming it. Typing January's station name cleared the warning. The damaged text is put aside, but the page has no way to show it.
5. **An edited backup keeps its signature.** With `"fast_by":60` changed to 0, a signed month restores as Reconciled, with other times and a declaration that she never signed.
6. **Two tabs that save at the same moment lose one's work silently,** even on different months. That happened in 4 of 4 tries with no gap, and in none of 6 with 5 ms or more, so one person is unlikely to meet it.
7. **Undated's rows can be matched again in a month.** The same 30 December pair was confirmed in both.
8. **An ordinary month can print badly.** With one shutdown at 22:45 each night, matches join every day to the next. Half of the first sheet is then blank, and the breaks cut through rows.
