#!/usr/bin/env python3
"""Checks what a page test can't see in the ruled tables, such as a card's labels, which are drawn by CSS."""
import sys

sys.dont_write_bytecode = True
from support.chromium import Tab, open_browser

COMMON_WIDTHS = [360, 700, 701, 744, 768, 769, 800, 1280]
ACCOUNT = ["Matched", "+ Explained", "+ Open", "= Entries", "Unreadable"]


def start_month(tab, year, month, log, record):
    tab.click("New month")
    tab.type("Month", str(month))
    tab.type("Year", str(year))
    tab.click("Start this month")
    tab.type("Control room log", "\n".join(log))
    tab.type("Gauge record", "\n".join(record))
    tab.click("Use these lists")


def open_january(browser):
    tab = Tab(browser)
    log = ["2027-01-04 05:50, Unit 1, +42", "2027-01-08 14:00, Fish pass, +1.5, From day book", "smudge"]
    record = ["2027-01-04 08:16, +41, 79", "2027-01-12 04:35, +43, 83, Dry night", "2027-02-01 01:45, -41, 38"]
    start_month(tab, 2027, 1, log, record)
    tab.click("Confirm 1 proposal")
    tab.type("Reason for G2", "other_month")
    return tab


def open_sample(browser):
    tab = Tab(browser)
    tab.click("Confirm 15 proposals")
    return tab


def expect_rows(tab, part, labels, expected):
    rows = tab.call("readRows", part)
    assert [[row.get(label) for label in labels] for row in rows] == expected, f"{part} reads {rows}"


def test_januarys_figures_are_labeled(browser):
    tab = open_january(browser)
    for width in COMMON_WIDTHS:
        tab.resize(width)
        expect_rows(tab, "#register", ["Stamp", "Open"], [["DRAFT", "2"]])
        expect_rows(tab, "#part-2", ACCOUNT, [["1", "0", "1", "2", "1"], ["1", "0", "1", "2", "0"]])
        expect_rows(tab, "#part-3", ["Reason"], [["None given"], ["Pairs with another month"]])
        assert tab.call("readRows", "#part-3")[1]["Remark"] == "Needs a remark"
        labels = ["Dam", "River", "Should take", "Took", "Tolerance"]
        expect_rows(tab, "#part-5", labels, [["+42.0", "+41.0", "145 min", "146 min", "Within"]])


def test_the_samples_account_is_labeled(browser):
    tab = open_sample(browser)
    for width in COMMON_WIDTHS:
        tab.resize(width)
        expect_rows(tab, "#part-2", ACCOUNT, [["23", "0", "9", "32", "1"], ["16", "0", "9", "25", "1"]])


failures = 0
with open_browser() as browser:
    for name, test in list(globals().items()):
        if name.startswith("test_"):
            try:
                test(browser)
            except AssertionError as failure:
                failures += 1
                print(f"{name} failed: {failure}")
sys.exit(1 if failures else 0)
