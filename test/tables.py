#!/usr/bin/env python3
"""Checks what a page test can't see in the ruled tables, such as a card's labels, which are drawn by CSS."""
import sys

sys.dont_write_bytecode = True
from support.chromium import run_tests
from support.returns import expect_no_faults, open_awkward_month, open_january, open_sample, start_printing

COMMON_WIDTHS = [360, 700, 701, 744, 768, 769, 800, 1280]
MANY_WIDTHS = sorted({*COMMON_WIDTHS, 390, 1079, 1080, 1920, *range(360, 1300, 17)})
ACCOUNT = ["Matched", "+ Explained", "+ Open", "= Entries", "Unreadable"]


def expect_rows(tab, part, labels, expected):
    rows = tab.call("readRows", part)
    assert [[row.get(label) for label in labels] for row in rows] == expected, f"{part} reads {rows}"


def test_januarys_figures_are_labeled(browser):
    tab = open_january(browser)
    for width in COMMON_WIDTHS:
        tab.resize(width)
        expect_rows(tab, "#register", ["Stamp", "Open"], [["DRAFT", "2"]])
        expect_rows(tab, "#part-2", ACCOUNT, [["1", "0", "1", "2", "1"], ["1", "0", "1", "2", "0"]])
        expect_rows(tab, "#part-3", ["Reason"], [["None given"], ["Pairs with another month"]])
        assert tab.call("readRows", "#part-3")[1]["Remark"] == "Needs a remark"
        labels = ["Dam", "River", "Should take", "Took", "Tolerance"]
        expect_rows(tab, "#part-5", labels, [["+42.0", "+41.0", "145 min", "146 min", "Within"]])


def test_the_samples_account_is_labeled(browser):
    tab = open_sample(browser)
    for width in COMMON_WIDTHS:
        tab.resize(width)
        expect_rows(tab, "#part-2", ACCOUNT, [["23", "0", "9", "32", "1"], ["16", "0", "9", "25", "1"]])


def test_januarys_open_counts_stay_beside_their_words(browser):
    tab = open_january(browser)
    for width in COMMON_WIDTHS:
        tab.resize(width)
        counts = tab.call("readOpenCounts")
        assert counts == [["0 proposed", "0 queried", "1 unexplained"]] * 2, f"at {width} pixels, {counts}"


def test_every_table_can_be_read_at_any_width_and_in_print(browser):
    for tab in [open_january(browser), open_sample(browser), *(open_awkward_month(browser, seed) for seed in range(3))]:
        # The browser's own font size moves the width at which rows become cards.
        for font_size, widths in [(20, MANY_WIDTHS[::3]), (16, MANY_WIDTHS)]:
            tab.send("Page.setFontSizes", fontSizes={"standard": font_size})
            for width in widths:
                tab.resize(width)
                expect_no_faults(tab, f"at {width} pixels, with a font size of {font_size}")
        start_printing(tab)
        expect_no_faults(tab, "in print")


run_tests(globals())
