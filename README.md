# Dam Release Reconciliation

A month-end return for a hydro station. It matches the control room's turbine and gate changes to the rises and falls recorded later at a gauge downstream. It runs in the browser with no server, and keeps one return in that browser's storage.

It's written in Stet, whose pages are experimental. This one has only been tried in Chromium.

    stet run --watch                  # serves the page
    stet prove --thorough
    stet test --thorough --scripts

## Using it

The page opens on an awkward sample month. **New month** starts your own.

1. **Paste the lists,** with tabs, commas or semicolons between the columns. Flows are in m³/s. The remark and the gauge's flow may be left out.

       Control room log   2026-12-01 05:50, Unit 1, +42, Morning peak    time, plant, change, remark
       Gauge record       2026-12-01 08:16, +41, 79                      time, change, flow after, remark

2. **Tune** the travel times and tolerances. The dashed lines are proposals, and move as you do.
3. **Confirm** a proposal from its question mark, or all of them at once. Tick entries in both columns to make a match of your own, of any number on each side.
4. **Explain or query** what's left, on the slip or among the numbered exceptions, which point out near misses.
5. **Sign and print.** Undo takes back any of the last 100 steps, until the page is reloaded or another tab changes the return.

## How it proposes matches

Travel time falls in a straight line between the low flow and the high one. It's taken at the river's flow halfway through a change, or midway between the two settings if the gauge gives no flow.

Up to 12 neighboring entries within the blur span may count as one, with their net change, at their average time weighted by size. So several moves can be one rise, and one trip can be two falls. Of all the pairings within tolerance, the page proposes the best-scoring set that keeps both lists in order. Matches that cross, or have several entries on both sides, are made by hand.

## Its rules

These are **proved,** for every input, of the code in site/src/rules:

- **No entry belongs to two matches,** whether proposed or confirmed (matches.stet).
- **No river change is matched to a later operation.** A match has entries from both lists, and each of its operations is earlier than each of its river changes. Any such entries make a match, and it can be confirmed if they're listed and in no confirmed one (matches.stet, ledger.stet).
- **Retuning leaves confirmed matches alone.** It changes nothing but the tuning. Under any tuning, every confirmed match is in the statement, just their entries count as matched, and no proposal takes an entry that has been given a reason (monthly_return.stet, statement.stet).
- **Matched, explained and open entries account for both lists.** Each entry has exactly one line in the statement, and each list's three counts add up to its lines (statement.stet).
- **No pasted row goes uncounted.** The entries, the unreadable rows and at most two headings add up to the lines that aren't blank (listing.stet).
- **Given a new set of entries,** the ledger keeps each confirmed match and reason whose entries are all still there, and drops the rest (ledger.stet).
- **Amending the return takes its signature off,** unless nothing changed (monthly_return.stet).
- **More water is never slower** (tuning.stet).

These are **only tested:** that a row's time and flow are read correctly, which matches are proposed and that they're within tolerance, the hints, the numbering, saving, undo, that each control calls the right rule, and everything that's drawn. The search is compared with one that tries every chain. The print styles were checked on a screen, but not how they break into sheets.

A month of 600 entries usually retunes in about 20 ms, and takes up to 0.7 s when most of its lines change. With 3,000 entries, those times are about 0.1 s and 4 s.

## What the brief left open

- A proposal counts as open until it's confirmed, and so does a query. "Other" explains an entry only once it has a remark.
- An operation in the same minute as a river change can't be its cause. Seconds are dropped.
- A match outside tolerance can be confirmed by hand, and is listed as outside.
- A return can be signed with items open. Its declaration and its stamp then say so.
- An entry is known by all that its row says. Editing a row undoes its match or its reason, and the dialog warns of that first. Identical rows are separate entries.
- Entries and exceptions are numbered in time order, so their numbers change when others come or go.
- Both lists have to keep one clock. There's no allowance for daylight saving. A row with a time zone, a two-digit year, or a number such as 1,250 that could mean two things, is set aside as unreadable. But in a gauge row that's divided by commas with no spaces, 1,250 is two columns.

## The code

site/src/rules has the rules, with no vars or views. desk.stet holds the saved return, and picks.stet what's ticked. views/ draws them, and sample/ has the sample month.

The tables are extra/data_table, and the page also uses Stet's look, dialog, toasts, shortcuts, range slider, file button, icons and undo. The facing columns aren't a data table, since each row is placed by its time. Tooltips were left out: the only tips are on cut-off text, exception marks and the chart's dots, which take no focus, so the browser's own titles do.
