// The rules count days from January 1, 1970, so that a delay is just a subtraction.
import time

// These are January 1, 1800 and December 31, 2199. A date outside them is a slip in the year.
pub const first_day = -62_091
pub const last_day = 84_005

pub type Day = Int where first_day <= it <= last_day

pub fn of(date: time.Date) -> Day? { Day.of(date.day_number()) }

// A date field may be blank, or hold a year that's only half typed.
pub fn of_entry(entry: time.Date?) -> Day? { of(try entry) }

pub fn date(day: Int) -> time.Date { time.Date.from_day_number(day) }

pub fn year(day: Day) -> Int { date(day).year }

// Monday is 0 and Sunday is 6. Day 0 was a Thursday.
pub fn weekday(day: Int) -> Int { (day + 3).floor_mod(7) }

pub fn monday(day: Int) -> Int { day - weekday(day) }

// A month that's too short for this day has its last in its place.
pub type DayOfMonth = Int where 1 <= it <= 31

pub const month_end: DayOfMonth = 31

// The day of the month that a title keeps to, after an issue that's dated `day`. A month's last day
// may stand for a later one, so it leaves the day as it was `before`. If that doesn't fit, it's
// taken as the month's end, since a late guess claims nothing too soon.
pub fn day_kept(day: Day, before: DayOfMonth) -> DayOfMonth {
  claim date(day).with_day(result) == date(day)
  claim if date(day).with_day(before) == date(day) { result == before }

  dated = date(day)
  if dated != dated.with_day(month_end) { return dated.day }
  if before >= dated.day { before } else { month_end }
}

pub fn plus_months(day: Day, months: Int, day_of_month: DayOfMonth) -> Day? {
  claim if result is some(moved) {
    (from, to) = (date(day), date(moved))
    to.year * 12 + to.month == from.year * 12 + from.month + months
      and to == to.with_day(day_of_month)
  }

  of((try date(day).plus_months(months)).with_day(day_of_month))
}

// A date as it's written in a letter, such as "8 January 2027".
pub fn written(day: Day) -> Text {
  time.Date { year, month, day: day_of_month } = date(day)
  "{day_of_month} {time.month_names[month - 1]} {year}"
}
