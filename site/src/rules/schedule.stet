// A publication's schedule, and the days on which it comes out.
import time
import ./breaks { Break }
import ./days { Day, DayOfMonth }
import ./issues { Issue }

// The days on which the legislature sits.
pub type Sittings = Set<Day>

pub type Step = days(Int) | months(Int)

pub table Frequency | label: Str             | step: Step? {
  weekdays          | "Every weekday"        | :days(1)
  weekly            | "Weekly"               | :days(7)
  fortnightly       | "Every two weeks"      | :days(14)
  monthly           | "Monthly"              | :months(1)
  bimonthly         | "Every two months"     | :months(2)
  quarterly         | "Quarterly"            | :months(3)
  half_yearly       | "Twice a year"         | :months(6)
  yearly            | "Yearly"               | :months(12)
  sitting_days      | "Every sitting day"    | :days(1)
  sitting_weeks     | "Weekly while sitting" | :days(7)
  irregular         | "Irregular"            | none
}

pub type VolumeSize = Int where 1 <= it <= 366, "A volume can have from 1 to 366 numbers."

// When a new volume begins. An `open` volume goes on until a later one arrives.
pub type Volumes = counted(VolumeSize) | yearly | open

// How a title comes out, from its `first` issue on.
pub data Schedule {
  frequency: Frequency,
  volumes: Volumes,
  first: Issue,
  first_dated: Day,
  breaks: List<Break> = [],
}

pub fn Volumes.size(self) -> VolumeSize? {
  if self is :counted(size) { size } else { none }
}

// The day of the month that its first date suggests.
pub fn Schedule.day_of_month(self) -> DayOfMonth { days.day_kept(@first_dated, days.month_end) }

// The date of the issue that follows one dated `day`.
pub fn Schedule.after(self, day: Day, day_of_month: DayOfMonth, sittings: Sittings) -> Day? {
  claim if result is some(next) {
    next > day and can_fall_on(@frequency, sittings, next) and not breaks.cover(@breaks, next)
  }

  // Only a break holds it up.
  claim if @frequency.after(day, day_of_month, sittings) is some(turn) {
    result == turn or breaks.cover(@breaks, turn)
  }

  var turn = try @frequency.after(day, day_of_month, sittings)
  if not breaks.cover(@breaks, turn) { return turn }

  // This saves a search to the end of the calendar.
  if breaks.fill_the_year(@breaks) { return none }
  while breaks.cover(@breaks, turn) { turn = try @frequency.after(turn, day_of_month, sittings) }
  turn
}

// A date that the clerk gave stands in a break. One that a weekend or a recess has moved doesn't.
pub fn Schedule.on_or_after(self, given: Day, sittings: Sittings) -> Day? {
  claim if can_fall_on(@frequency, sittings, given) { result == given }
  claim if result is some(day) {
    day >= given
      and can_fall_on(@frequency, sittings, day)
      and (day == given or not breaks.cover(@breaks, day))
  }

  day = try @frequency.on_or_after(given, sittings)
  if day == given or not breaks.cover(@breaks, day) { return day }
  @after(day, days.day_kept(day, days.month_end), sittings)
}

pub fn Frequency.follows_sittings(self) -> Bool { self is :sitting_days | :sitting_weeks }

// Whether an issue can be due on this day. Day 4 was a Monday.
pub spec fn can_fall_on(frequency: Frequency, sittings: Sittings, day: Day) -> Bool {
  match frequency {
    :irregular => false
    :weekdays => (day - 4).floor_mod(7) < 5
    :sitting_days => sittings.has(day)
    :sitting_weeks => any sitting in sittings {
      (sitting - 4).floor_div(7) == (day - 4).floor_div(7)
    }
    else => true
  }
}

// Puts a date off past any weekend or recess. There's no answer for an irregular title, or for one
// that has to wait for a sitting that isn't in the calendar yet.
pub fn Frequency.on_or_after(self, day: Day, sittings: Sittings) -> Day? {
  claim if result is some(found) { found >= day and can_fall_on(self, sittings, found) }
  claim if can_fall_on(self, sittings, day) { result == day }

  // It passes over no day on which the issue could have come out. A weekly keeps its weekday.
  claim every other: Day {
    is_its_day = self is not :sitting_weeks or (other - day) % 7 == 0
    if other >= day and is_its_day and can_fall_on(self, sittings, other) {
      result is some(found) and found <= other
    }
  }

  match self {
    :irregular => none
    :weekdays => Day.of(if days.weekday(day) < 5 { day } else { days.monday(day) + 7 })
    :sitting_days => next_sitting(sittings, day)
    :sitting_weeks => {
      sitting = try next_sitting(sittings, days.monday(day))
      Day.of(days.monday(sitting) + days.weekday(day))
    }
    else => day
  }
}

// The date of the issue that follows one dated `day`. A step of months lands on `day_of_month`.
pub fn Frequency.after(self, day: Day, day_of_month: DayOfMonth, sittings: Sittings) -> Day? {
  claim if result is some(next) { next > day and can_fall_on(self, sittings, next) }

  @on_or_after(try @turn_after(day, day_of_month), sittings)
}

// One step on, whether or not that's a weekend or a recess.
pub fn Frequency.turn_after(self, day: Day, day_of_month: DayOfMonth) -> Day? {
  match try @step {
    :days(count) => Day.of(day + count)
    :months(count) => days.plus_months(day, count, day_of_month)
  }
}

pub fn next_sitting(sittings: Sittings, from: Int) -> Day? {
  claim if result is some(found) { sittings.has(found) and found >= from }
  claim every day in sittings { day < from or (result is some(found) and found <= day) }

  var earliest: Day? = none
  for day in sittings {
    if from <= day <= (earliest else day) { earliest = day }
  }

  earliest
}

// The days from one date to another that fall on the ticked weekdays, which start with Monday. A
// run of over a year is refused, since it's likelier to be a slip in the year.
pub fn run_of_days(from: time.Date?, to: time.Date?, is_ticked: [Bool; 7]) -> List<Day>? {
  (first, last) = (try days.of_entry(from), try days.of_entry(to))
  if not (first <= last <= first + 366) { return none }
  List.filled_by(last - first + 1, i => Day(first + i)).filter(day => is_ticked[days.weekday(day)])
}
