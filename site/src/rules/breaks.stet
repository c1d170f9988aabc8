// The stretches of every year in which a title rests.
import time
import ./days { Day }

// A break may begin or end on 29 February.
const leap_year = 2000

pub data DayOfYear { month: time.Month, day: time.Day }
  where day <= time.days_in_month(leap_year, month)

// It includes both of its ends, and crosses the new year if `to` is the earlier.
pub data Break { from: DayOfYear, to: DayOfYear }

pub fn DayOfYear.on(month: Int, day: Int) -> DayOfYear? {
  date = try time.Date.of(leap_year, month, day)
  DayOfYear { month: date.month, day: date.day }
}

pub fn DayOfYear.in_leap_year(self) -> time.Date {
  time.Date { year: leap_year, month: @month, day: @day }
}

fn Break.covers(self, month: Int, day: Int) -> Bool {
  (has_begun, is_over) =
    ((@from.month, @from.day) <= (month, day), (@to.month, @to.day) < (month, day))
  if (@from.month, @from.day) <= (@to.month, @to.day) {
    has_begun and not is_over
  } else {
    has_begun or not is_over
  }
}

pub fn cover(breaks: [Break], day: Day) -> Bool {
  if breaks.is_empty() { return false }
  date = days.date(day)
  breaks.any(it => it.covers(date.month, date.day))
}

pub fn fill_the_year(breaks: [Break]) -> Bool {
  for month in 1..=12 {
    for day in 1..=time.days_in_month(leap_year, month) {
      if not breaks.any(it => it.covers(month, day)) { return false }
    }
  }

  true
}
