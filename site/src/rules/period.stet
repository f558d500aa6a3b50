// What a return is for, which is usually a calendar month.
import json { Json }
import time { YearMonth }
import ./entry { Entry, date_of }
import ./note { Reason }

// Only a return that was saved before there were months can be undated.
pub type Period = month(YearMonth) | undated | sample
pub Period is Json

const sample_month = YearMonth { year: 2026, month: 12 }

pub fn month_of(entry: Entry) -> YearMonth { date_of(entry.at).year_month() }

pub fn Period.covers(self, entry: Entry) -> Bool {
  match self {
    :month(month) => month_of(entry) == month
    :undated => true
    :sample => month_of(entry) == sample_month
  }
}

// An entry of another month has been carried once already.
pub fn Period.allows(self, entry: Entry, reason: Reason?) -> Bool {
  reason != :other_month or @covers(entry)
}

// The sample and the undated return have no neighbors, so they carry nothing and are brought
// nothing.
pub fn Period.next(self) -> Period? { @plus_months(1) }

pub fn Period.previous(self) -> Period? { @plus_months(-1) }

fn Period.plus_months(self, months: Int) -> Period? {
  claim every other: Period {
    (result == other)
      == (self is :month(from)
        and other is :month(to)
        and 12 * to.year + to.month == 12 * from.year + from.month + months)
  }

  :month(month) = self else return none
  Period.month(try month.plus_months(months))
}

pub fn Period.title(self) -> Text {
  match self {
    :month(month) => name_of(month)
    :undated => "Undated"
    :sample => "{name_of(sample_month)} (sample)"
  }
}

fn name_of(month: YearMonth) -> Text { "{time.month_names[month.month - 1]} {month.year}" }
