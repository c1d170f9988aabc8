// Lays out every issue that a title has had or is about to have. The issues that have arrived are
// the fixed points. The numbers between them are filled in, and the prediction runs on from the
// last, so a publisher who slips a week moves all the later dates too.
import ./days { Day, DayOfMonth }
import ./issues { Issue }
import ./run_spec {
  can_end_run, is_next, skips_nothing, fits_volume, is_complete, is_enclosed, is_implied,
  is_dated_after, is_in_order, is_known, is_sound, is_well_dated, lists,
}
import ./schedule { Sittings }
import ./title { Pattern, Receipt, Schedule, Title, Volumes }

// An issue's place in the run. It has no date if nothing says when it came out, or will.
pub data Slot {
  issue: Issue,
  dated: Day?,
  // The day that the title has kept to so far, which a short month's date can hide.
  day_of_month: DayOfMonth = days.month_end,
  // The year that its volume is for, even if it has come out in another.
  year: Int? = none,
}

// The next slot is `dated` later than it was `scheduled` if it has been postponed.
fn Slot.followed_by(self, issue: Issue, scheduled: Day?, dated: Day?) -> Slot {
  day_of_month = if dated is some(day) { days.day_kept(day, @day_of_month) } else { @day_of_month }
  year = if issue.volume == @issue.volume { @year } else { scheduled.map(days.year) }
  Slot { issue, dated, day_of_month, year }
}

// The slots run to the first that's dated after `until`, or else to where the dates give out.
pub fn slots(title: Title, sittings: Sittings, today: Day, until: Int) -> List<Slot> {
  claim is_in_order(result)
  claim is_complete(title, result) and skips_nothing(title.pattern.volumes, result)
  claim every slot in result { is_sound(title, sittings, slot) }
  claim result.last() is some(end) and can_end_run(title, end.issue, end.dated, until)

  run = so_far(title, sittings)
  last = run.last() else panic("the subscription's first issue is always there")
  run + forecast(title, sittings, last, today, until)
}

// The run up to the latest issue that has arrived, or to the subscription's first if that's later.
fn so_far(title: Title, sittings: Sittings) -> List<Slot> {
  claim is_in_order(result)
  claim is_complete(title, result) and skips_nothing(title.pattern.volumes, result)
  claim every slot in result { is_sound(title, sittings, slot) }

  filled = title.filled()
  var known = Set.of(filled.keys())
  known.add(title.pattern.first)

  fixed_points = issues.in_order(known)
  schedule = title.pattern.schedule()
  Schedule { first, first_dated, .. } = schedule
  start = Slot {
    issue: first,
    dated: none,
    day_of_month: days.day_kept(first_dated, days.month_end),
    year: days.year(first_dated),
  }

  var run = List<Slot>()
  for at, issue in fixed_points {
    invariant is_in_order(run) and skips_nothing(title.pattern.volumes, run)
    invariant every slot in run { is_sound(title, sittings, slot) }
    invariant if at == 0 { run.is_empty() } else { run.last()?.issue == fixed_points[at - 1] }
    invariant every other: Issue {
      if at > 0 and not fixed_points[at - 1].precedes(other) {
        if is_known(title, other) or is_enclosed(title, other) { lists(run, other) }
      }
    }

    before = run.last() else start
    slot = if filled.get(issue) is some(receipt) {
      dated = cover_date(schedule, sittings, receipt, issue, before)
      year = volume_year(title, before, receipt.span.start(), receipt.dated)
      Slot { ..before.followed_by(issue, dated, dated), year }
    } else {
      scheduled = schedule.on_or_after(first_dated, sittings)
      dated = if fixed_points.get(at + 1) is some(next) and filled.get(next) is some(later) {
        skipped_date(title, sittings, issue, scheduled, later.dated)
      } else {
        planned_date(title, sittings, issue, first_dated)
      }

      year = volume_year(title, before, issue, scheduled else first_dated)
      Slot { ..before.followed_by(issue, scheduled, dated), year }
    }

    prove if at > 0 { run_spec.implies_all_between(title, before.issue, issue) } by {
      run_spec.neighbors_imply(title, fixed_points, at)
    }

    if at > 0 { run += between(title, sittings, before, slot) }
    run.push(slot)
  }

  run
}

// An issue counts in the year of its date, unless it has only slipped across the new year from the
// one that its volume's number gives. Any further off, the date is the better guide.
fn volume_year(title: Title, before: Slot, issue: Issue, dated: Day) -> Int {
  (date, frequency) = (days.date(dated), title.pattern.frequency)
  by_number = (before.year else return date.year) + issue.volume - before.issue.volume
  months_apart = if frequency.step is some(:months(count)) { count } else { 1 }
  can_be_late = date.month <= months_apart or title.postponed_to(issue) is not none
  if by_number < date.year and issue.number > 1 and can_be_late { return date.year - 1 }

  // An annual is next due in December again, and that will be a new volume.
  can_be_early = date.month == 12 and frequency is not :yearly
  if by_number > date.year and can_be_early { date.year + 1 } else { date.year }
}

// Each further number of a combined issue takes up one more turn of the schedule. If the calendar
// has no more, it shares the last.
fn cover_date(
  schedule: Schedule,
  sittings: Sittings,
  receipt: Receipt,
  issue: Issue,
  previous: Slot,
) -> Day {
  if issue.number == receipt.span.first { return receipt.dated }
  date_after(schedule, sittings, previous) else previous.dated else receipt.dated
}

fn date_after(schedule: Schedule, sittings: Sittings, previous: Slot) -> Day? {
  schedule.after(try previous.dated, previous.day_of_month, sittings)
}

// The date that's scheduled for an issue, unless its publisher has put it off.
fn planned_date(title: Title, sittings: Sittings, issue: Issue, scheduled: Day?) -> Day? {
  day = try scheduled
  title.pattern.schedule().on_or_after(max(day, title.postponed_to(issue) else day), sittings)
}

// An issue is only dated before the one that overtook it. If it was put off until after that, it
// didn't hold up the rest.
fn skipped_date(
  title: Title,
  sittings: Sittings,
  issue: Issue,
  scheduled: Day?,
  overtaken: Day?,
) -> Day? {
  day = try only_before(scheduled, overtaken)
  only_before(planned_date(title, sittings, issue, day), overtaken) else day
}

// The issues that lie strictly between two known ones.
fn between(title: Title, sittings: Sittings, from: Slot, to: Slot) -> List<Slot> {
  spec volumes = title.pattern.volumes
  claim is_in_order(result)
  claim every slot in result {
    from.issue.precedes(slot.issue)
      and slot.issue.precedes(to.issue)
      and is_well_dated(title, sittings, slot)
      and (fits_volume(volumes, slot.issue) or slot.issue.volume == to.issue.volume)
      and (slot.dated is not none
        or is_implied(volumes, slot.issue, to.issue)
        or run_spec.is_shown_by_note(title, slot.issue))
  }

  claim every issue: Issue {
    if from.issue.precedes(issue) and is_implied(volumes, issue, to.issue) { lists(result, issue) }
  }

  claim every slot in result { is_dated_after(slot, from) }
  claim every slot in result {
    if slot.dated is some(day) { to.dated is some(end) and day < end }
  }

  claim skips_nothing(volumes, [from] + result)
  claim if from.issue.precedes(to.issue) {
    is_next(volumes, (result.last() else from).issue, to.issue)
  }

  schedule = title.pattern.schedule()
  var found = List<Slot>(), slot = from
  loop {
    invariant slot == (found.last() else from) and skips_nothing(volumes, [from] + found)
    invariant every issue: Issue {
      if from.issue.precedes(issue) and not slot.issue.precedes(issue) {
        if is_implied(volumes, issue, to.issue) { lists(found, issue) }
      }
    }

    scheduled = only_before(date_after(schedule, sittings, slot), to.dated)
    stays = slot.issue.volume == to.issue.volume
      or has_lost_end(schedule, sittings, slot, scheduled, to)
      or has_noted_end(title, slot.issue)
    issue = slot.issue.next(stays) else return found
    if not issue.precedes(to.issue) { return found }
    dated = skipped_date(title, sittings, issue, scheduled, to.dated)
    slot = slot.followed_by(issue, scheduled, dated)
    found.push(slot)
  }
}

// Whether a volume that's over had another issue after `slot`. Unless it's counted, it only goes on
// while the schedule has dates to fill.
fn has_lost_end(schedule: Schedule, sittings: Sittings, slot: Slot, dated: Day?, to: Slot) -> Bool {
  if schedule.volumes is :counted(size) { return slot.issue.number < size }
  var day = dated else return false
  if schedule.volumes is :yearly {
    return has_room(:yearly, slot, day)
      and not (to.issue.number == 1 and has_slipped(schedule, slot, day, to))
  }

  // An open volume can end on any day, so the last dates are left for the new one's first numbers.
  for _ in 0..to.issue.number - 1 + to.issue.volume - slot.issue.volume - 1 {
    next = schedule.after(day, slot.day_of_month, sittings)
    day = only_before(next, to.dated) else return false
  }

  not has_slipped(schedule, slot, day, to)
}

// A confirmation shows that an uncounted volume went on after `issue`, whatever the dates say. With
// no schedule, so does a write-off.
fn has_noted_end(title: Title, issue: Issue) -> Bool {
  title.pattern.volumes is not :counted(_) and title.notes.any((later, note) => {
    (note is :confirmed or (note is :written_off and title.pattern.frequency is :irregular))
      and later.volume == issue.volume
      and later.number > issue.number
  })
}

// An issue that's dated no more than half a turn after `day` is that day's own, come out late.
fn has_slipped(schedule: Schedule, slot: Slot, day: Day, to: Slot) -> Bool {
  next = schedule.frequency.turn_after(day, slot.day_of_month) else return false
  to.dated is some(dated) and dated - day <= next - dated
}

fn only_before(day: Day?, limit: Day?) -> Day? {
  if (try day) < (try limit) { day } else { none }
}

// Whether the volume that `slot` is in has room for another issue, with this date.
fn has_room(volumes: Volumes, slot: Slot, dated: Day?) -> Bool {
  match volumes {
    :counted(size) => slot.issue.number < size
    :yearly => days.year(dated else return true) <= (slot.year else return true)
    :open => true
  }
}

fn forecast(title: Title, sittings: Sittings, from: Slot, today: Day, until: Int) -> List<Slot> {
  proved require every issue: Issue {
    if is_known(title, issue) { not from.issue.precedes(issue) }
  }

  claim is_in_order(result)
  claim every slot in result {
    from.issue.precedes(slot.issue)
      and is_well_dated(title, sittings, slot)
      and fits_volume(title.pattern.volumes, slot.issue)
  }

  claim every slot in result { is_dated_after(slot, from) }
  claim skips_nothing(title.pattern.volumes, [from] + result)
  spec end = result.last() else from
  claim can_end_run(title, end.issue, end.dated, until)

  (pattern, schedule) = (title.pattern, title.pattern.schedule())
  var found = List<Slot>(), slot = from
  var goes_on = title.has(from.issue) or is_passed_over(title, from, until)
  while goes_on {
    invariant slot == (found.last() else from) and not slot.issue.precedes(from.issue)
    invariant skips_nothing(pattern.volumes, [from] + found)

    scheduled = date_after(schedule, sittings, slot)
    stays =
      has_room(pattern.volumes, slot, scheduled else today) or has_noted_end(title, slot.issue)
    issue = slot.issue.next(stays) else break
    if not pattern.includes(issue) { break }
    slot = slot.followed_by(issue, scheduled, planned_date(title, sittings, issue, scheduled))
    found.push(slot)
    goes_on = is_passed_over(title, slot, until)
  }

  found
}

// The forecast doesn't end on an issue that nobody is waiting for.
fn is_passed_over(title: Title, slot: Slot, until: Int) -> Bool {
  (slot.dated is some(day) and day <= until)
    or title.notes.get(slot.issue) is some(:unpublished | :written_off)
}
