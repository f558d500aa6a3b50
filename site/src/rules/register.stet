// All the returns that are kept, and the rules that hold between them.
import time { YearMonth }
import ./carrying { bring_forward, is_spared }
import ./entry { Entry }
import ./ledger { Ledger, differs_only_in_clock }
import ./monthly_return { Contents, Return }
import ./period { Period, month_of }

// The returns are frozen, so that changing one copies no other.
pub type Returns = Map<Period, Frozen<Return>>

// The sample is kept here too, once it has been worked on, but it's never listed.
pub type Register { pub readonly returns: Returns }
  claim every period, kept in @returns { kept.contents.is_for(period) }
  claim every _, kept in @returns { follows_its_month_before(kept.contents, @returns) }

// It has one copy of an operation for each that's marked there, and nothing else from outside.
spec fn follows_its_month_before(later: Contents, others: Returns) -> Bool {
  if later.period.previous() is some(previous) and others.get(previous) is some(earlier) {
    every entry: Entry {
      (later.ledger.entries.has(entry) and not later.period.covers(entry))
        == (0 <= entry.repeat < earlier.contents.copies_carried(entry))
    }
  }
}

fn has_what_was_carried(later: Contents, others: Returns) -> Bool {
  claim result == follows_its_month_before(later, others)

  previous = later.period.previous() else return true
  earlier = others.get(previous) else return true
  later.brought_forward() == earlier.contents.carried()
}

pub fn Register.new() -> Register { Register { returns: Map() } }

// Returns none if these break a rule.
pub fn Register.of(found: Returns) -> Register? {
  claim if result is some(register) { identical(register.returns, found) }

  if not found.all((period, kept) => kept.contents.is_for(period)) { return none }
  if not found.all((_, kept) => has_what_was_carried(kept.contents, found)) { return none }
  Register { returns: found }
}

fn Register.months(self) -> List<YearMonth> {
  @returns.keys().filter_map(period => if period is :month(month) { some(month) } else { none })
}

// The newest comes first, and the undated return last.
pub fn Register.listed(self) -> List<Period> {
  var periods = @months().sorted().reversed().map(month => Period.month(month))
  if @returns.has(:undated) { periods.push(:undated) }
  periods
}

pub fn Register.month_to_offer(self, today: time.Date) -> YearMonth {
  if @months().max() is some(latest) and latest.plus_months(1) is some(next) { return next }
  today.year_month().plus_months(-1) else panic("the device's clock is in the year 0")
}

// Keeps a return in place of its period's last one, and brings the next month up to date with it.
pub fn Register.put(edit self, revised: Return) {
  require revised.contents.is_for(revised.contents.period)
  require has_what_was_carried(revised.contents, @returns)
  claim if fails {
    identical(self, old self)
  } else {
    @returns.get(revised.contents.period) is some(kept) and identical(kept.value, revised)
  }

  claim spares_the_others(self, old self, revised.contents.period)

  // Correcting the gauge's clock is never refused here, and changes nothing in another month.
  claim if (old @returns).get(revised.contents.period) is some(was)
      and differs_only_in_clock(revised.contents.ledger, was.contents.ledger) {
    succeeds and every other: Period {
      other == revised.contents.period or identical(@returns.get(other), (old @returns).get(other))
    }
  }

  period = revised.contents.period
  if period.next() is some(next) and @returns.get(next) is some(later) {
    carried = revised.contents.carried()
    prove next.previous() == period
    prove if @returns.get(period) is some(was)
        and differs_only_in_clock(revised.contents.ledger, was.contents.ledger) {
      every entry: Entry {
        revised.contents.copies_carried(entry) == was.contents.copies_carried(entry)
      }
    }

    prove if @returns.get(period) is some(was)
        and differs_only_in_clock(revised.contents.ledger, was.contents.ledger) {
      later.contents.brought_forward() == carried
    }

    @returns[next] = Frozen.of(bring_forward(carried, later.value))
  }

  @returns[period] = Frozen.of(revised)
}

// Work on one return starts and deletes no other, and only the next month's can change at all.
spec fn spares_the_others(now: Register, was: Register, worked_on: Period) -> Bool {
  every period: Period {
    if period == worked_on.next() and was.returns.get(period) is some(before) {
      now.returns.get(period) is some(after) and is_spared(after.value, before.value)
    } else {
      period == worked_on or identical(now.returns.get(period), was.returns.get(period))
    }
  }
}

// A month that's kept already is left as it is.
pub fn Register.start(edit self, month: YearMonth, like: Contents) {
  claim if fails or (old @returns).has(:month(month)) { identical(self, old self) }
  claim if succeeds { @returns.has(:month(month)) }
  claim if succeeds and not (old @returns).has(:month(month)) {
    @returns[:month(month)].contents.ledger.gauge_clock.fast_by == 0
  }

  claim spares_the_others(self, old self, :month(month))

  if @returns.has(:month(month)) { return }
  var started = like.blank_for(month)
  if started.period.previous() is some(previous) and @returns.get(previous) is some(earlier) {
    started.ledger = Ledger(earlier.contents.carried())
  }

  @put(Return(started))
}

pub fn Register.delete(edit self, period: Period) {
  claim not @returns.has(period)
  claim every other: Period {
    other == period or identical(@returns.get(other), (old @returns).get(other))
  }

  @returns.swap_remove(period)
}

// The sample is in no backup, and stays as it is.
pub fn Register.restore(edit self, backup: Register) {
  claim every period: Period {
    period == :sample or identical(@returns.get(period), backup.returns.get(period))
  }

  var restored = copy backup.returns
  if @returns.get(:sample) is some(sample) { restored[:sample] = sample }
  @returns = restored
}

// The periods that only one of these has, or whose returns aren't the same in both.
pub fn Register.differences(self, other: Register) -> List<Period> {
  Set.of(@returns.keys() + other.returns.keys())
    .keys()
    .filter(period => @returns.get(period) != other.returns.get(period))
}

// Adds the changes from `saved` to `unsaved`, in the returns that are still as they were saved. If
// two months would then disagree, it adds none.
pub fn Register.with_unsaved(self, saved: Register, unsaved: Register) -> Register {
  var merged = copy @returns
  for period in unsaved.differences(saved) {
    if @returns.get(period) != saved.returns.get(period) { continue }
    if unsaved.returns.get(period) is some(kept) {
      merged[period] = kept
    } else {
      merged.swap_remove(period)
    }
  }

  Register.of(merged) else self
}

// If two months have the same row, they're neighbors, and the later has no more copies of it than
// the earlier has left unmatched.
pub proof fn no_entry_is_matched_in_two_months(
  register: Register,
  first: YearMonth,
  second: YearMonth,
  entry: Entry,
  other: Entry,
) {
  require register.returns.has(:month(first)) and register.returns.has(:month(second))
  require 12 * first.year + first.month < 12 * second.year + second.month

  spec earlier = register.returns[:month(first)].contents.ledger
  spec later = register.returns[:month(second)].contents.ledger
  spec unmatched = earlier.entries.keys()
    .count(it => it.row() == entry.row() and not earlier.confirmed.has_entry(it))
  claim if later.entries.has(entry) and earlier.entries.has(other) and other.row() == entry.row() {
    Period.month(first).next() == Period.month(second) and 0 <= entry.repeat < unmatched
  }

  if not (later.entries.has(entry) and earlier.entries.has(other) and other.row() == entry.row()) {
    return
  }

  prove month_of(entry) == month_of(other)
  prove month_of(entry) == first and Period.month(first).next() == Period.month(second)
  prove Period.month(second).previous() == Period.month(first)
  prove 0 <= entry.repeat < register.returns[:month(first)].contents.copies_carried(entry)
  prove every it: Entry {
    if earlier.notes.has(it) { not earlier.confirmed.has_entry(it) }
  }
}
