// Works on three months in any order, and compares the register with a plain model.
import random
import ./archive { Archive }
import ./gauge_clock { GaugeClock }
import ./helpers { match_of }
import ./listing { Pasted }
import ./monthly_return { Signature }
import ./note { Reason }
import ./backup

const months: List<YearMonth> = [
  YearMonth { year: 2026, month: 11 },
  YearMonth { year: 2026, month: 12 },
  YearMonth { year: 2027, month: 1 },
]

// Where copies have to go, those whose turn comes first do.
table Decision | reason: Reason?     | turn: Int {
  logged_twice | some(:logged_twice) | 1
  open         | none                | 2
  queried      | some(:not_seen)     | 3
  carried      | some(:other_month)  | 3
  matched      | none                | 4
}

// Each month's log has some copies of one operation.
data Sheet {
  brought: List<Decision> = [],
  own: List<Decision> = [],
  fast_by: Int = 0,
  is_pasted: Bool = false,
  is_signed: Bool = false,
}

type Step =
  | start
  | delete
  | sign
  | paste(copies: Int)
  | correct(fast_by: Int)
  | decide(place: Int, decision: Decision)

fn with_copies(take copies: List<Decision>, count: Int) -> List<Decision> {
  while copies.size > count {
    turn = copies.map(it => it.turn).min()
    _ = copies.remove(copies.find_last_where(it => it.turn == turn) else panic("there's a copy"))
  }

  copies + List.filled(count - copies.size, Decision.open)
}

fn carried_by(sheet: Sheet?) -> Int { (sheet?.own else []).count(it => it == :carried) }

// Returns none if the step is refused.
fn after(take sheets: Map<Int, Sheet>, at: Int, step: Step) -> Map<Int, Sheet>? {
  before = copy sheets.get(at)
    else Sheet { brought: with_copies([], carried_by(sheets.get(at - 1))) }
  var sheet = copy before
  match step {
    :delete => return sheets.filter((month, _) => month != at)
    :paste(copies) => (sheet.own, sheet.is_pasted) = (with_copies(sheet.own, copies), true)
    :decide(place, decision) if place < sheet.brought.size => sheet.brought[place] = decision
    :decide(place, decision) => sheet.own[place - sheet.brought.size] = decision
    :correct(fast_by) => sheet.fast_by = fast_by
    :start | :sign => {}
  }

  sheet.is_signed = step == :sign or (before.is_signed and sheet == before)
  sheets[at] = sheet
  if edit sheets.get(at + 1) is some(later) and later.brought.size != carried_by(sheet) {
    brought = with_copies(later.brought, carried_by(sheet))
    is_lossy = brought.count(it => it != :open) < later.brought.count(it => it != :open)
    if later.is_signed or is_lossy { return none }
    later.brought = brought
  }

  sheets
}

fn operations(contents: Contents) -> List<Entry> {
  contents.ledger.entries.keys().filter(it => it.side == :dam).sorted_by(it => (it.at, it.repeat))
}

fn decide(edit ledger: Ledger, entry: Entry, decision: Decision) {
  if decision == :matched and ledger.confirmed.has_entry(entry) { return }
  for found in copy ledger.confirmed.all {
    if found.entries.has(entry) { ledger.release(found) }
  }

  ledger.set_reason(entry, decision.reason)
  change = ledger.entries.keys().first_where(it => it.side == :river and ledger.is_unconfirmed(it))
    else panic("there are more river changes than operations")

  if decision == :matched { ledger.confirm(match_of([entry, change])) }
}

fn take_step(edit register: Register, month: YearMonth, step: Step) {
  if step == :start { return register.start(month, Contents {}) }
  var kept = copy register.returns[:month(month)].value
  var contents = copy kept.contents
  match step {
    :sign => kept.set_signature(Signature { name: "Ann", date: month.last_day() })
    :paste(copies) => contents = contents.with_lists(Pasted {
      dam: "{month}-28 06:00, Unit 1, +5\n".repeat(copies),
      river: "{month}-28 08:00, +5\n".repeat(7),
    })
    :decide(place, decision) =>
      decide(edit contents.ledger, operations(kept.contents)[place], decision)
    :correct(fast_by) => contents.ledger.set_gauge_clock(GaugeClock { fast_by })
    else => return register.delete(:month(month))
  }

  kept.amend(contents)
  register.put(kept)
}

fn sheet_of(register: Register, month: YearMonth) -> Sheet? {
  kept = try register.returns.get(:month(month))
  ledger = kept.contents.ledger
  var sheet = Sheet {
    fast_by: ledger.gauge_clock.fast_by,
    is_pasted: kept.contents.pasted != Pasted {},
    is_signed: kept.signature is not none,
  }

  for entry in operations(kept.contents) {
    noted = Decision.all.first_where(it => it.reason == ledger.notes.get(entry)?.reason)
    decision = if ledger.confirmed.has_entry(entry) { Decision.matched } else { try noted }
    if month_of(entry) == month { sheet.own.push(decision) } else { sheet.brought.push(decision) }
  }

  sheet
}

// The water takes two hours, so no figure here is refused.
fn choose_step(found: Sheet?, edit rng: random.Rng) -> Step {
  sheet = found else return :start
  copies = sheet.brought.size + sheet.own.size
  match rng.below(13) {
    0 => :delete
    1 => :start
    2 | 3 => :sign
    4..=9 if sheet.is_pasted and copies > 0 => {
      place = rng.below(copies)
      if place >= sheet.brought.size and rng.below(2) == 0 { return :decide(place, :carried) }
      :decide(place, [Decision.logged_twice, :open, :queried, :matched][rng.below(4)])
    }
    12 => :correct(rng.below(300) - 180)
    else => :paste(rng.below(4))
  }
}

test "the register agrees with a plain model, and reads back as it was saved" {
  var rng = random.new(each(0..10))
  var register = Register(), sheets = Map<Int, Sheet>(), refusals = 0
  var written = Archive {}, heard = Archive {}
  for _ in 0..300 {
    at = rng.below(3)
    step = choose_step(sheets.get(at), edit rng)
    if after(sheets, at, step) is some(expected) {
      take_step(edit register, months[at], step)
      sheets = expected
    } else {
      expect take_step(edit register, months[at], step) fails _
      refusals += 1
    }

    for index, month in months { expect sheet_of(register, month) == sheets.get(index) }
    written = written.holding(register)
    heard = heard.reading(written.text)
    expect heard.register == register and not heard.is_damaged
  }

  expect refusals > 0 and backup.read(backup.write(register)) == register
}

test "nothing is carried over a month that isn't kept" {
  var register = Register()
  for step in [Step.start, :paste(1), :decide(0, :carried)] {
    take_step(edit register, months[0], step)
  }

  for month in [months[2], months[1]] { take_step(edit register, month, :start) }
  expect sheet_of(register, months[2]) == Sheet {}
  expect sheet_of(register, months[1]) == Sheet { brought: [:open] }
}

test "a river change that pairs with another month isn't carried" {
  var contents =
    Contents {}.blank_for(months[0]).with_lists(Pasted { river: "2026-11-30 23:00, +5" })
  contents.ledger.set_reasons(contents.ledger.entries.keys(), :other_month)
  expect contents.ledger.notes.size == 1 and contents.carried().is_empty()
}
