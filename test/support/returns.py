"""The returns that the scripts look at."""
import random

from .chromium import Tab

PAPER_WIDTH = 703  # A4, within its margins.


def start_month(tab, year, month, log, record):
    tab.click("New month")
    tab.type("Month", str(month))
    tab.type("Year", str(year))
    tab.click("Start this month")
    tab.type("Control room log", "\n".join(log))
    tab.type("Gauge record", "\n".join(record))
    tab.click("Use these lists")


def open_january(browser):
    tab = Tab(browser)
    log = ["2027-01-04 05:50, Unit 1, +42", "2027-01-08 14:00, Fish pass, +1.5, From day book", "smudge"]
    record = ["2027-01-04 08:16, +41, 79", "2027-01-12 04:35, +43, 83, Dry night", "2027-02-01 01:45, -41, 38"]
    start_month(tab, 2027, 1, log, record)
    tab.click("Confirm 1 proposal")
    tab.type("Reason for G2", "other_month")
    return tab


def open_sample(browser):
    tab = Tab(browser)
    tab.click("Confirm 15 proposals")
    return tab


def open_awkward_month(browser, seed):
    """Its words are drawn at random, with and without spaces, and its figures run up to the largest."""
    rng = random.Random(seed)

    def words():
        pieces = rng.choices(["gate", "W", "<b>", "é", "No.7"], k=rng.choice([1, 12, 60]))
        return rng.choice(["", " "]).join(pieces)

    def flow():
        return rng.choice(["5", "42.5", "1250.125", "999999.999"])

    def rows(count, hour, middle):
        return [f"2027-01-{day} {hour}:00, {middle()}, {words()}" for day in range(21, 21 + count)]

    tab = Tab(browser)
    start_month(tab, 2026, 12, [f"2026-12-31 23:50, {words()}, -{flow()}"], [])
    tab.type("Reason for C1", "other_month")
    set_aside = [words(), "2027-01-05," + "a,b;" * 40, f"2027-02-01 01:45,Gate,+5,{'x' * 200}"]

    # The dam rises and the river falls, so nothing is proposed.
    log = rows(10, "06", lambda: f"{words()}, +{flow()}") + set_aside
    start_month(tab, 2027, 1, log, rows(10, "07", lambda: f"-{flow()}, {flow()}"))
    for entries in [["C1", "G1"], ["C2", "C4", "C6", "G7", "G8", "G9"]]:
        for entry in entries:
            tab.click(f"Tick {entry}")
        tab.type("Remark on this match", words())
        tab.click("Confirm outside tolerance")
    for entry, reason in [("C3", "canceled_out"), ("C5", "not_seen"), ("C7", "other"), ("G2", "unlogged")]:
        tab.type(f"Reason for {entry}", reason)
    tab.type("Remark on G2", words())
    return tab


def start_printing(tab):
    tab.resize(PAPER_WIDTH)
    tab.send("Emulation.setScrollbarsHidden", hidden=True)
    tab.send("Emulation.setEmulatedMedia", media="print")


def expect_no_faults(tab, where):
    faults = tab.call("findFaults")
    assert not faults, f"{where}, {len(faults)} faults: {faults[:4]}"
