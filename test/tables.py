#!/usr/bin/env python3
"""Checks what a page test can't see in the ruled tables, such as a card's labels, which are drawn by CSS."""
import random
import sys

sys.dont_write_bytecode = True
from support.chromium import Tab, open_browser

COMMON_WIDTHS = [360, 700, 701, 744, 768, 769, 800, 1280]
MANY_WIDTHS = sorted({*COMMON_WIDTHS, 390, 1079, 1080, 1920, *range(360, 1300, 17)})
PAPER_WIDTH = 703  # A4, within its margins.
ACCOUNT = ["Matched", "+ Explained", "+ Open", "= Entries", "Unreadable"]


def start_month(tab, year, month, log, record):
    tab.click("New month")
    tab.type("Month", str(month))
    tab.type("Year", str(year))
    tab.click("Start this month")
    tab.type("Control room log", "\n".join(log))
    tab.type("Gauge record", "\n".join(record))
    tab.click("Use these lists")


def open_january(browser):
    tab = Tab(browser)
    log = ["2027-01-04 05:50, Unit 1, +42", "2027-01-08 14:00, Fish pass, +1.5, From day book", "smudge"]
    record = ["2027-01-04 08:16, +41, 79", "2027-01-12 04:35, +43, 83, Dry night", "2027-02-01 01:45, -41, 38"]
    start_month(tab, 2027, 1, log, record)
    tab.click("Confirm 1 proposal")
    tab.type("Reason for G2", "other_month")
    return tab


def open_sample(browser):
    tab = Tab(browser)
    tab.click("Confirm 15 proposals")
    return tab


def open_awkward_month(browser, seed):
    """Its words are drawn at random, with and without spaces, and its figures run up to the largest."""
    rng = random.Random(seed)

    def words():
        pieces = rng.choices(["gate", "W", "<b>", "é", "No.7"], k=rng.choice([1, 12, 60]))
        return rng.choice(["", " "]).join(pieces)

    def flow():
        return rng.choice(["5", "42.5", "1250.125", "999999.999"])

    def rows(count, hour, middle):
        return [f"2027-01-{day} {hour}:00, {middle()}, {words()}" for day in range(21, 21 + count)]

    tab = Tab(browser)
    start_month(tab, 2026, 12, [f"2026-12-31 23:50, {words()}, -{flow()}"], [])
    tab.type("Reason for C1", "other_month")
    set_aside = [words(), "2027-01-05," + "a,b;" * 40, f"2027-02-01 01:45,Gate,+5,{'x' * 200}"]

    # The dam rises and the river falls, so nothing is proposed.
    log = rows(10, "06", lambda: f"{words()}, +{flow()}") + set_aside
    start_month(tab, 2027, 1, log, rows(10, "07", lambda: f"-{flow()}, {flow()}"))
    for entries in [["C1", "G1"], ["C2", "C4", "C6", "G7", "G8", "G9"]]:
        for entry in entries:
            tab.click(f"Tick {entry}")
        tab.type("Remark on this match", words())
        tab.click("Confirm outside tolerance")
    for entry, reason in [("C3", "canceled_out"), ("C5", "not_seen"), ("C7", "other"), ("G2", "unlogged")]:
        tab.type(f"Reason for {entry}", reason)
    tab.type("Remark on G2", words())
    return tab


def start_printing(tab):
    tab.resize(PAPER_WIDTH)
    tab.send("Emulation.setScrollbarsHidden", hidden=True)
    tab.send("Emulation.setEmulatedMedia", media="print")


def expect_no_faults(tab, where):
    faults = tab.call("findFaults")
    assert not faults, f"{where}, {len(faults)} faults: {faults[:4]}"


def expect_closed_sides(tab, parts):
    gaps = tab.call("findGapsInRules", parts, tab.take_picture())
    assert not gaps, gaps


def expect_rows(tab, part, labels, expected):
    rows = tab.call("readRows", part)
    assert [[row.get(label) for label in labels] for row in rows] == expected, f"{part} reads {rows}"


def test_januarys_figures_are_labeled(browser):
    tab = open_january(browser)
    for width in COMMON_WIDTHS:
        tab.resize(width)
        expect_rows(tab, "#register", ["Stamp", "Open"], [["DRAFT", "2"]])
        expect_rows(tab, "#part-2", ACCOUNT, [["1", "0", "1", "2", "1"], ["1", "0", "1", "2", "0"]])
        expect_rows(tab, "#part-3", ["Reason"], [["None given"], ["Pairs with another month"]])
        assert tab.call("readRows", "#part-3")[1]["Remark"] == "Needs a remark"
        labels = ["Dam", "River", "Should take", "Took", "Tolerance"]
        expect_rows(tab, "#part-5", labels, [["+42.0", "+41.0", "145 min", "146 min", "Within"]])


def test_the_samples_account_is_labeled(browser):
    tab = open_sample(browser)
    for width in COMMON_WIDTHS:
        tab.resize(width)
        expect_rows(tab, "#part-2", ACCOUNT, [["23", "0", "9", "32", "1"], ["16", "0", "9", "25", "1"]])


def test_januarys_open_counts_stay_beside_their_words(browser):
    tab = open_january(browser)
    for width in COMMON_WIDTHS:
        tab.resize(width)
        counts = tab.call("readOpenCounts")
        assert counts == [["0 proposed", "0 queried", "1 unexplained"]] * 2, f"at {width} pixels, {counts}"


def test_the_printed_tables_have_sides_and_headings(browser):
    for tab in [open_january(browser), open_sample(browser)]:
        start_printing(tab)
        expect_closed_sides(tab, [2, 3, 4, 5])
        expect_no_faults(tab, "in print")


def test_every_table_can_be_read_at_any_width_and_in_print(browser):
    for tab in [open_january(browser), open_sample(browser), *(open_awkward_month(browser, seed) for seed in range(3))]:
        # The browser's own font size moves the width at which rows become cards.
        for font_size, widths in [(20, MANY_WIDTHS[::3]), (16, MANY_WIDTHS)]:
            tab.send("Page.setFontSizes", fontSizes={"standard": font_size})
            for width in widths:
                tab.resize(width)
                expect_no_faults(tab, f"at {width} pixels, with a font size of {font_size}")
        start_printing(tab)
        expect_no_faults(tab, "in print")


def test_every_printed_part_is_closed_whatever_it_holds(browser):
    for tab in [Tab(browser), open_january(browser), *(open_awkward_month(browser, seed) for seed in range(2))]:
        start_printing(tab)
        expect_closed_sides(tab, [1, 2, 3, 4, 5, 6])


failures = 0
with open_browser() as browser:
    for name, test in list(globals().items()):
        if name.startswith("test_"):
            try:
                test(browser)
            except AssertionError as failure:
                failures += 1
                print(f"{name} failed: {failure}")
sys.exit(1 if failures else 0)
