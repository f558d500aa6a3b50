#!/usr/bin/env python3
"""Checks the parts' sides in a picture of the printout, since a page test can't see what's painted."""
import sys

sys.dont_write_bytecode = True
from support.chromium import Tab, run_tests
from support.returns import expect_no_faults, open_awkward_month, open_january, open_sample, start_printing


def expect_closed_sides(tab, parts):
    gaps = tab.call("findGapsInRules", parts, tab.take_picture())
    assert not gaps, gaps


def test_the_printed_tables_have_sides_and_headings(browser):
    for tab in [open_january(browser), open_sample(browser)]:
        start_printing(tab)
        expect_closed_sides(tab, [2, 3, 4, 5])
        expect_no_faults(tab, "in print")


def test_every_printed_part_is_closed_whatever_it_holds(browser):
    for tab in [Tab(browser), open_january(browser), *(open_awkward_month(browser, seed) for seed in range(2))]:
        start_printing(tab)
        expect_closed_sides(tab, [1, 2, 3, 4, 5, 6])


run_tests(globals())
