// All the returns that are kept, and the rules that hold between them.
import time { YearMonth }
import ./carrying { bring_forward }
import ./ledger { Ledger }
import ./monthly_return { Contents, Return }
import ./period { Period }

// The returns are frozen, so that changing one copies no other.
pub type Returns = Map<Period, Frozen<Return>>

// The sample is kept here too, once it has been worked on, but it's never listed.
pub type Register { pub readonly returns: Returns }
  claim every period, kept in @returns { kept.contents.is_for(period) }
  claim every _, kept in @returns { has_what_was_carried(kept.contents, @returns) }

fn has_what_was_carried(later: Contents, others: Returns) -> Bool {
  previous = later.period.previous() else return true
  earlier = others.get(previous) else return true
  later.brought_forward() == earlier.contents.carried()
}

pub fn Register.new() -> Register { Register { returns: Map() } }

// Returns none if these break a rule.
pub fn Register.of(found: Returns) -> Register? {
  claim if result is some(register) { identical(register.returns, found) }

  if not found.all((period, kept) => kept.contents.is_for(period)) { return none }
  if not found.all((_, kept) => has_what_was_carried(kept.contents, found)) { return none }
  Register { returns: found }
}

fn Register.months(self) -> List<YearMonth> {
  @returns.keys().filter_map(period => if period is :month(month) { some(month) } else { none })
}

// The newest comes first, and the undated return last.
pub fn Register.listed(self) -> List<Period> {
  var periods = @months().sorted().reversed().map(month => Period.month(month))
  if @returns.has(:undated) { periods.push(:undated) }
  periods
}

pub fn Register.month_to_offer(self, today: time.Date) -> YearMonth {
  if @months().max() is some(latest) and latest.plus_months(1) is some(next) { return next }
  today.year_month().plus_months(-1) else panic("the device's clock is in the year 0")
}

// Keeps a return in place of its period's last one, and brings the next month up to date with it.
pub fn Register.put(edit self, revised: Return) {
  require revised.contents.is_for(revised.contents.period)
  require has_what_was_carried(revised.contents, @returns)

  period = revised.contents.period
  if period.next() is some(next) and @returns.get(next) is some(later) {
    @returns[next] = Frozen.of(bring_forward(revised.contents.carried(), later.value))
  }

  @returns[period] = Frozen.of(revised)
}

// A month that's kept already is left as it is.
pub fn Register.start(edit self, month: YearMonth, like: Contents) {
  if @returns.has(:month(month)) { return }
  var started = like.blank_for(month)
  if started.period.previous() is some(previous) and @returns.get(previous) is some(earlier) {
    started.ledger = Ledger(earlier.contents.carried())
  }

  @put(Return(started))
}

pub fn Register.delete(edit self, period: Period) { @returns.swap_remove(period) }

// The sample is in no backup, and stays as it is.
pub fn Register.restore(edit self, backup: Register) {
  var restored = copy backup.returns
  if @returns.get(:sample) is some(sample) { restored[:sample] = sample }
  @returns = restored
}

// The periods that only one of these has, or whose returns aren't the same in both.
pub fn Register.differences(self, other: Register) -> List<Period> {
  Set.of(@returns.keys() + other.returns.keys())
    .keys()
    .filter(period => @returns.get(period) != other.returns.get(period))
}

// Adds the changes from `saved` to `unsaved`, in the returns that are still as they were saved. If
// two months would then disagree, it adds none.
pub fn Register.with_unsaved(self, saved: Register, unsaved: Register) -> Register {
  var merged = copy @returns
  for period in unsaved.differences(saved) {
    if @returns.get(period) != saved.returns.get(period) { continue }
    if unsaved.returns.get(period) is some(kept) {
      merged[period] = kept
    } else {
      merged.swap_remove(period)
    }
  }

  Register.of(merged) else self
}
