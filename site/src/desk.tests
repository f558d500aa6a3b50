// Works the page at random, and compares it after each step with a plain model of the return.
import random { Rng }
import test_tabs { BrowserTab, css, open_tab }
import ./helpers

with test_tabs

// Two moves share a minute, and the gate is moved in the very minute of the first rise.
table Row | side: Side | time: Str | change: Int | cells: Str {
  unit_1  | :dam       | "06:00"   | 20          | "Unit 1, +20"
  unit_2  | :dam       | "06:00"   | 30          | "Unit 2, +30"
  gate    | :dam       | "07:50"   | -10         | "Gate 1, -10"
  rise    | :river     | "07:50"   | 50          | "+50"
  fall    | :river     | "09:45"   | -11         | "-11"
  shower  | :river     | "12:00"   | 5           | "+5"
}

// Each control is given one of the 50 numbers from its own on, since a slider's thumbs can't cross.
const controls: List<(Text, Int)> = [
  ("Fastest", 50), ("Travel time at high flow", 50), ("High flow", 275),
  ("Slowest", 120), ("Travel time at low flow", 120), ("Low flow", 15),
  ("Early or late by", 1), ("Larger or smaller by", 1), ("Moves blur within", 0),
  ("Station", 1), ("Downstream gauge", 1),
]

// A figure of 110 or 115 puts a river change in the very minute of a move.
const figures: List<Int> = [-181, -180, -1, 0, 10, 109, 110, 115, 180]

data Model {
  rows: List<Row>,
  matches: List<List<Row>> = [],
  // A match with no remark isn't in here.
  remarks: Map<List<Row>, Text> = Map(),
  // This is true for a reason, and false for a query.
  is_explained: Map<Row, Bool> = Map(),
  settings: List<Text>,
  fast_by: Int = 0,
  is_signed: Bool = false,
}

fn Model.listed(self, side: Side) -> List<Row> { @rows.filter(row => row.side == side) }

fn Model.is_matched(self, row: Row) -> Bool { @matches.any(found => found.has(row)) }

fn Model.reference(self, row: Row) -> Text {
  place = @listed(row.side).sorted_by(it => it.time).find(row) else panic("it isn't listed")
  "{row.side.letter}{place + 1}"
}

fn Model.title(self, rows: [Row]) -> Text {
  sides = Side.all.map(side => {
    names = rows.filter(row => row.side == side).map(row => @reference(row)).sorted()
    if names.size == 3 { "{names[0]}–{names[2]}" } else { names.join(", ") }
  })

  sides.join(" → ")
}

fn number(digits: Str) -> Int { digits.to_int() else panic("it isn't a number") }

fn Model.setting(self, label: Str) -> Int {
  number(@settings[controls.find_where(it => it.0 == label) else panic("there's no such control")])
}

fn Model.minute(self, row: Row) -> Int {
  60 * number(row.time[..2]) + number(row.time[3..]) - if row.side == :river { @fast_by } else { 0 }
}

fn Model.average_minute(self, rows: [Row]) -> Int {
  rows.sum(row => @minute(row) * row.change.abs()) / rows.sum(row => row.change.abs())
}

fn Model.can_match(self, rows: [Row]) -> Bool {
  last_move = rows.filter(row => row.side == :dam).map(row => @minute(row)).max()
  first_change = rows.filter(row => row.side == :river).map(row => @minute(row)).min()
  last_move is some(moved) and first_change is some(seen) and moved < seen
}

// No row gives a flow, so water should take the time that's midway between the two settings.
fn Model.is_outside(self, rows: [Row]) -> Bool {
  (moves, changes) = (rows.filter(row => row.side == :dam), rows.filter(row => row.side == :river))
  (released, recorded) = (moves.sum(row => row.change), changes.sum(row => row.change))
  due = @average_minute(moves) + (@setting("Fastest") + @setting("Slowest")).ceil_div(2)
  (@average_minute(changes) - due).abs() > @setting("Early or late by")
    or 100 * (recorded - released).abs() > @setting("Larger or smaller by") * released.abs()
}

fn rows_in(bits: Int) -> List<Row> { Row.all.filter(row => ((bits >> Int(row)) & 1) == 1) }

fn shown_as(tab: BrowserTab, standing: Str) -> Set<Text> {
  Set.of(tab.texts(css("[data-standing={standing}] .reference")))
}

fn settings_on(tab: BrowserTab) -> List<Text> { controls.map(((label, _)) => tab.value(label)) }

fn confirmed_titles(tab: BrowserTab) -> List<Text> {
  tab.texts(css("#part-5 td:first-child")).sorted()
}

fn Model.paste(edit self, tab: BrowserTab, rows: [Row]) {
  @rows = rows.sorted_by(row => Int(row.side))
  @matches.retain(found => found.all(row => rows.has(row)))
  @remarks.retain((found, _) => found.all(row => rows.has(row)))
  @is_explained.retain((row, _) => rows.has(row))

  lists = Side.all.map(side => {
    lines = @listed(side).map(row => "2027-01-02 {row.time}, {row.cells}")
    "{lines.join("\n")}\nsmudge"
  })

  helpers.use_lists(tab, lists[0], lists[1])
}

fn Model.match_by_hand(edit self, tab: BrowserTab, wanted: [Row]) {
  rows = wanted.filter(row => @rows.has(row) and not @is_matched(row))
  for row in rows { tab.click("Tick {@reference(row)}") }

  if @can_match(rows) {
    expect tab.is_disabled(css("#decide")) == @is_outside(rows)
    if @is_outside(rows) {
      tab.type("Remark on this match", "By hand")
      @remarks[rows] = "By hand"
    }

    tab.click(css("#decide"))
    @matches.push(rows)
    @is_explained.retain((row, _) => not rows.has(row))
  } else {
    expect tab.count(css("#decide")) == 0
    if not rows.is_empty() { tab.click("Clear ticks") }
  }
}

// The model takes the page's word for what it proposes.
fn Model.confirm_all(edit self, tab: BrowserTab) {
  proposed = shown_as(tab, "proposed")
  if proposed.is_empty() { return }
  expected = shown_as(tab, "matched").union(proposed)
  tab.click(css("aside button"))
  expect shown_as(tab, "matched") == expected

  titles = confirmed_titles(tab)
  for rows in List.filled_by(64, rows_in) {
    is_free = rows.all(row => @rows.has(row) and not @is_matched(row))
    if is_free and titles.has(@title(rows)) { @matches.push(rows) }
  }
}

// Releases the row's match if it has one, and otherwise explains it, queries it or withdraws that.
fn Model.reconsider(edit self, tab: BrowserTab, row: Row, explains: Bool) {
  if not @rows.has(row) { return }
  tab.click("Tick {@reference(row)}")
  if @is_matched(row) {
    tab.click("Release match")
    @matches.retain(found => not found.has(row))
    @remarks.retain((found, _) => not found.has(row))
  } else if @is_explained.get(row) == explains {
    tab.click("Withdraw reason")
    _ = @is_explained.swap_remove(row)
  } else {
    query = if row.side == :dam { "not_seen" } else { "unlogged" }
    if @is_explained.has(row) {
      tab.type("Reason for {@reference(row)}", if explains { "gauge_fault" } else { query })
    } else {
      tab.click(
        if explains { css(".slip button", text: "Gauge fault") } else { css(".slip button.amiss") }
      )
    }

    @is_explained[row] = explains
  }
}

fn Model.reword(edit self, tab: BrowserTab, remark: Str) {
  found = copy @matches.last() else return
  tab.type("Remark on {@title(found)}", remark)
  tab.press("enter")
  if remark != "" {
    @remarks[found] = remark
  } else if not @is_outside(found) {
    @remarks.swap_remove(found)
  }
}

fn Model.correct_clock(edit self, tab: BrowserTab, fast_by: Int) {
  helpers.set_gauge_clock(tab, "{fast_by}")
  corrected = Model { ..self, fast_by }
  if fast_by.abs() <= 180 and @matches.all(found => corrected.can_match(found)) {
    @fast_by = fast_by
  } else {
    tab.click(css(".toasts [data-kind=error] button"))
  }
}

fn Model.change_something(edit self, tab: BrowserTab, edit rng: Rng) {
  match rng.below(15) {
    0 => {
      var rows = rows_in(rng.below(64) | rng.below(64) | rng.below(64))
      rng.shuffle(edit rows)
      tab.click("Paste lists")
      @paste(tab, rows)
    }
    1 => @confirm_all(tab)
    2 | 3 => @match_by_hand(tab, rows_in(rng.below(64)))
    4 | 5 => {
      (label, least) = controls[rng.below(controls.size)]
      tab.type(label, "{least + rng.below(50)}")
      tab.press("enter")
      @settings = settings_on(tab)
    }
    6 | 7 => @reword(tab, ["", "Checked", "Ice"][rng.below(3)])
    8..=10 => @correct_clock(tab, figures[rng.below(figures.size)])
    else => @reconsider(tab, Row.all[rng.below(6)], rng.below(2) == 0)
  }
}

fn Model.expect_on(self, tab: BrowserTab) {
  expect tab.value("Gauge clock fast by") == "{@fast_by}"
  expect tab.texts(css(".entry .time")).map(it => 60 * number(it[..2]) + number(it[3..]))
    == @rows.map(row => @minute(row)).sorted()
  expect confirmed_titles(tab) == @matches.map(found => @title(found)).sorted()
  for found in @matches {
    expect tab.value("Remark on {@title(found)}") == (@remarks.get(found) else "")
  }

  for (standing, explains) in [("explained", true), ("queried", false)] {
    noted = @rows.filter(row => @is_explained.get(row) == explains)
    expect shown_as(tab, standing) == Set.of(noted.map(row => @reference(row)))
  }

  account = tab.texts(css("#part-2 td:not(:nth-child(6))"))
  for side in Side.all {
    rows = @listed(side)
    matched = rows.count(row => @is_matched(row))
    explained = rows.count(row => @is_explained.get(row) == true)
    expect account[6 * Int(side)..][..6].join(" ")
      == "{side.title} {matched} {explained} {rows.size - matched - explained} {rows.size} 1"
  }

  expect tab.texts(css(".stamp")) == [if @is_signed { "Signed, items open" } else { "Draft" }]
}

test "the page agrees with a plain model of the return" {
  set_time_limit(180s)
  var rng = random.new(each(0..4))
  tab = open_tab("/")
  helpers.start_month(tab)
  var model = Model { rows: [], settings: [] }, past = List<Model>(), undone = List<Model>()
  model.paste(tab, Row.all)
  tab.reload()
  model.settings = settings_on(tab)

  for _ in 0..60 {
    before = copy model
    match rng.below(24) {
      0 => {
        tab.reload()
        (past, undone) = ([], [])
      }
      1..=4 if not past.is_empty() => {
        tab.click("Undo")
        undone.push(before)
        model = past.remove(past.size - 1)
      }
      5..=12 if not undone.is_empty() => {
        tab.click("Redo")
        past.push(before)
        model = undone.remove(undone.size - 1)
      }
      else => {
        model.work_or_sign(tab, edit rng)
        if model != before { (past, undone) = (past + [before], []) }
      }
    }

    model.expect_on(tab)
    expect (tab.is_disabled("Undo"), tab.is_disabled("Redo"))
      == (past.is_empty(), undone.is_empty())
  }
}

fn Model.work_or_sign(edit self, tab: BrowserTab, edit rng: Rng) {
  if not @is_signed and rng.below(4) == 0 {
    helpers.sign(tab)
    @is_signed = true
  } else {
    before = copy self
    @change_something(tab, edit rng)
    if self != before { @is_signed = false }
  }
}
