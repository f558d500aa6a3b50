// What a return is for, which is usually a calendar month.
import json { Json }
import time { YearMonth }
import ./entry { Entry, date_of }

// Only a return that was saved before there were months can be undated.
pub type Period = month(YearMonth) | undated | sample
pub Period is Json

const sample_month = YearMonth { year: 2026, month: 12 }

pub fn month_of(entry: Entry) -> YearMonth { date_of(entry.at).year_month() }

pub fn Period.covers(self, entry: Entry) -> Bool {
  match self {
    :month(month) => month_of(entry) == month
    :undated => true
    :sample => month_of(entry) == sample_month
  }
}

pub fn Period.title(self) -> Text {
  match self {
    :month(month) => name_of(month)
    :undated => "Undated"
    :sample => "{name_of(sample_month)} (sample)"
  }
}

fn name_of(month: YearMonth) -> Text { "{time.month_names[month.month - 1]} {month.year}" }
