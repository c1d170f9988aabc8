// Which year a yearly volume is for, which may not be the year of an issue's date. Each slot of a
// run carries its volume's year, and only this file sets or reads it.
import ./days { Day }
import ./issues { Issue, Volume }
import ./schedule { Schedule }
import ./sequence { Slot }
import ./title { Receipt, Title }

// An issue whose volume's year is settled. Each volume after it is expected a year later.
data Landmark { issue: Issue, year: Int }

// The year for an issue that has arrived or begins a schedule. `dated` is the date of `cover`,
// which is the issue itself, or the first number of the combined issue that carries it.
//
// It counts in the year of that date, unless it has only slipped across the new year from the one
// that its volume's number gives. Any further off, the date is the better guide.
pub fn of_known(title: Title, before: Slot, issue: Issue, cover: Issue, dated: Day) -> Int {
  from = landmark(title, before, issue)
  (expected, year) = (from.year + cover.volume - from.issue.volume, days.year(dated))

  // An annual is next due in December again, and that will be a new volume.
  if expected > year and title.schedule_of(cover).frequency is not :yearly {
    return latest_year(dated)
  }

  if expected < year and can_be_late(title, from.issue, cover, dated) { year - 1 } else { year }
}

// The rule for December: an issue that's dated then can be early for the coming year.
fn latest_year(dated: Day) -> Int {
  date = days.date(dated)
  if date.month == 12 { date.year + 1 } else { date.year }
}

// An issue can be late from the year before if it's postponed, or is in the new year's first turn,
// unless it opens a volume.
fn can_be_late(title: Title, before: Issue, issue: Issue, dated: Day) -> Bool {
  opens_volume = issue.number == 1
    or (title.pattern.runs_on
      and issue.volume > before.volume
      and issue.number == before.number + 1)
  step = title.schedule_of(issue).frequency.step
  months_apart = if step is some(:months(count)) { count } else { 1 }
  not opens_volume
    and (days.date(dated).month <= months_apart or title.postponed_to(issue) is not none)
}

// Years are counted on from the known issue `before` this one, if that's in a yearly volume, and
// otherwise from the schedule's first date. A first yearly volume that opens early outranks both.
fn landmark(title: Title, before: Slot, issue: Issue) -> Landmark {
  schedule = title.schedule_of(issue)
  if issue == schedule.first and opens_early(title, schedule) {
    return Landmark { issue, year: latest_year(schedule.first_dated) }
  }

  if before.year is some(year) and title.schedule_of(before.issue).volumes is :yearly {
    return Landmark { issue: before.issue, year }
  }

  Landmark { issue: schedule.first, year: days.year(schedule.first_dated) }
}

// No volume before the first yearly one can give its year. So if its no.1 can be early, it's taken
// to be, until a copy shows otherwise.
fn opens_early(title: Title, schedule: Schedule) -> Bool {
  (first, year) = (schedule.first, latest_year(schedule.first_dated))
  first.number == 1
    and year > days.year(schedule.first_dated)
    and schedule.frequency is not :yearly | :irregular
    and not title.pattern.runs_on
    and makes_volumes_yearly(title, schedule)
    and not is_followed_too_soon(title, first, year)
}

fn makes_volumes_yearly(title: Title, schedule: Schedule) -> Bool {
  schedules = [title.pattern.original] + title.changes
  were = schedules.last_where(it => it.first.precedes(schedule.first))?.volumes
  schedule.volumes is :yearly and were is not some(:yearly)
}

// Whether the first copy of a later volume shows that the volume of `first` was for an earlier
// `year`. It shows nothing if volumes stopped being yearly on the way.
fn is_followed_too_soon(title: Title, first: Issue, year: Int) -> Bool {
  Receipt { span, dated, .. } = title.receipts
      .filter(it => it.span.volume > first.volume)
      .min_by(it => (it.span.volume, it.span.first))
    else return false
  on_the_way =
    title.changes.filter(it => first.precedes(it.first) and not span.start().precedes(it.first))
  its_year = if span.last == 1 { latest_year(dated) } else { days.year(dated) }
  on_the_way.all(it => it.volumes is :yearly) and its_year < year + span.volume - first.volume
}

// The year for any other issue, which is in `volume`. A new volume takes the year that it was
// `scheduled` for, so a postponement doesn't move it. Running volumes go a year at a time.
pub fn of_predicted(title: Title, before: Slot, volume: Volume, scheduled: Day?) -> Int? {
  volumes_on = volume - before.issue.volume
  if volumes_on > 0 and not title.pattern.runs_on { return days.year(try scheduled) }
  (try before.year) + volumes_on
}

// The volume for the running number after `before`. A yearly one goes by the day that's `shown`,
// but never goes back, or past the `highest`. Any other stays as it is.
pub fn running_volume(title: Title, before: Slot, shown: Day?, highest: Volume) -> Volume {
  proved require before.issue.volume <= highest
  claim before.issue.volume <= result <= highest
  claim title.schedule_of(before.issue).volumes is :yearly or result == before.issue.volume

  volume = before.issue.volume
  if title.schedule_of(before.issue).volumes is not :yearly { return volume }
  years_on = days.year(shown else return volume) - (before.year else return volume)
  volume + years_on.clamp(0, highest - volume)
}

// Whether the year of this slot's volume is over by that day.
pub fn has_ended(slot: Slot, day: Day) -> Bool { slot.year is some(year) and year < days.year(day) }
