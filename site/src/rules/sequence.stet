// Lays out every issue that a title has had or is about to have. The issues that have arrived are
// the fixed points, along with each schedule's first. The numbers between them are filled in, and
// the prediction runs on from the last, so a publisher who slips a week moves the later dates too.
import ./breaks
import ./days { Day, DayOfMonth }
import ./issues { Issue, Number, Volume, max_volume }
import ./run_spec {
  can_end_run, is_next, skips_nothing, fits_volume, is_complete, is_enclosed, is_implied,
  is_dated_after, is_in_order, is_known, is_sound, is_well_dated, lists,
}
import ./schedule { Schedule, Sittings, Volumes }
import ./title { Receipt, Title }
import ./years

// An issue's place in the run. It has no date if nothing says when it came out, or will.
pub data Slot {
  issue: Issue,
  dated: Day?,
  // The day that the title has kept to so far, which a short month's date can hide.
  day_of_month: DayOfMonth = days.month_end,
  // The year that its volume is for, which years.stet decides.
  year: Int? = none,
}

// The known issue that ends a stretch of missing ones, which are all dated before its `deadline`.
// With no deadline, none of them has a date.
data Bound { issue: Issue, deadline: Day? }

// The next number, which stays in this volume if that `goes_on` or a note shows that it did. A
// running number stays for now, since its volume depends on its date.
fn Slot.next_issue(self, title: Title, goes_on: fn() -> Bool) -> Issue? {
  if title.pattern.runs_on {
    return Issue { ..@issue, number: try Number.of(@issue.number + 1) }
  }

  @issue.next(goes_on() or has_noted_end(title, @issue))
}

// The slot for the `next` issue, which is `dated` later than it was `scheduled` if it has been
// postponed. A running number may move on as far as the `highest` volume, and if it has no date,
// any `today` stands in.
fn Slot.followed_by(
  self,
  title: Title,
  next: Issue,
  scheduled: Day?,
  dated: Day?,
  highest: Volume,
  today: Day? = none,
) -> Slot {
  proved require if title.pattern.runs_on { next.volume == @issue.volume <= highest }
  claim (result.issue.number, result.dated) == (next.number, dated)
  claim if title.pattern.runs_on {
    @issue.volume <= result.issue.volume <= highest
  } else {
    result.issue == next
  }

  claim title.schedule_of(@issue).volumes is :yearly or result.issue == next

  volume = if title.pattern.runs_on {
    years.running_volume(title, self, dated else today, highest)
  } else {
    next.volume
  }

  year = years.of_predicted(title, self, volume, scheduled)
  Slot {
    issue: Issue { ..next, volume },
    dated,
    day_of_month: day_kept(dated, @day_of_month),
    year,
  }
}

fn day_kept(dated: Day?, before: DayOfMonth) -> DayOfMonth {
  days.day_kept(dated else return before, before)
}

// The slots run to the first that's dated after `until`, or else to where the dates give out.
pub fn slots(title: Title, sittings: Sittings, today: Day, until: Int) -> List<Slot> {
  claim is_in_order(result)
  claim is_complete(title, result) and skips_nothing(title, result)
  claim every slot in result { is_sound(title, sittings, slot) }
  claim result.last() is some(end) and can_end_run(title, end.issue, end.dated, until)
  claim if title.pattern.runs_on { run_spec.counts_up(result) }

  run = so_far(title, sittings)
  last = run.last() else panic("the subscription's first issue is always there")
  run + forecast(title, sittings, last, today, until)
}

// The run up to the latest issue that has arrived, or to the last schedule's first if that's later.
fn so_far(title: Title, sittings: Sittings) -> List<Slot> {
  claim is_in_order(result)
  claim is_complete(title, result) and skips_nothing(title, result)
  claim every slot in result { is_sound(title, sittings, slot) }
  claim result.last() is some(end) and is_known(title, end.issue)

  filled = title.filled()
  fixed_points = issues.in_order(Set.of(filled.keys() + title.firsts()))
  prove every issue: Issue { fixed_points.has(issue) == is_known(title, issue) }
  original = title.pattern.original
  start = Slot { issue: original.first, dated: none, day_of_month: original.day_of_month() }
  var run = List<Slot>()
  for at, issue in fixed_points {
    invariant is_in_order(run) and skips_nothing(title, run)
    invariant every slot in run { is_sound(title, sittings, slot) }
    invariant if at == 0 { run.is_empty() } else { run.last()?.issue == fixed_points[at - 1] }
    invariant every other: Issue {
      if at > 0 and not fixed_points[at - 1].precedes(other) {
        if is_known(title, other) or is_enclosed(title, other) { lists(run, other) }
      }
    }

    before = run.last() else start
    slot = if filled.get(issue) is some(receipt) {
      held_slot(title, sittings, before, issue, receipt)
    } else {
      limit = deadline_from(title, filled, fixed_points[at + 1..])
      first_slot(title, sittings, before, issue, limit)
    }

    // The old schedule stops on the date that was given for a change, even if the change's first
    // issue is postponed, comes late or has no date.
    is_change = title.change_at(issue) is not none
    deadline = if is_change { deadline_from(title, filled, fixed_points[at..]) } else { slot.dated }

    prove if at > 0 { run_spec.implies_all_between(title, before.issue, issue) } by {
      run_spec.neighbors_imply(title, fixed_points, at)
    }

    proof run_spec.known_numbers_rise(title)
    if at > 0 {
      run += between(title, sittings, before, Bound { issue, deadline })
    }

    run.push(slot)
  }

  run
}

fn held_slot(
  title: Title,
  sittings: Sittings,
  before: Slot,
  issue: Issue,
  receipt: Receipt,
) -> Slot {
  claim result.issue == issue

  dated = cover_date(title, sittings, receipt, issue, before)
  year = years.of_known(title, before, issue, receipt.span.start(), receipt.dated)
  known_slot(title, before, issue, dated, year)
}

// A schedule's first issue, which hasn't come. Whatever is known to follow it sets a `limit`.
fn first_slot(title: Title, sittings: Sittings, before: Slot, issue: Issue, limit: Day?) -> Slot {
  proved require run_spec.is_first(title, issue)
  claim result.issue == issue and is_well_dated(title, sittings, result)

  schedule = title.schedule_of(issue)
  scheduled = schedule.on_or_after(schedule.first_dated, sittings)
  dated = if limit is none {
    planned_date(title, sittings, issue, schedule.first_dated)
  } else {
    skipped_date(title, sittings, issue, scheduled, limit)
  }

  year = years.of_known(title, before, issue, issue, scheduled else schedule.first_dated)
  known_slot(title, before, issue, dated, year)
}

// A change brings its own day of the month.
fn known_slot(title: Title, before: Slot, issue: Issue, dated: Day?, year: Int) -> Slot {
  usual = title.change_at(issue)?.day_of_month() else before.day_of_month
  Slot { issue, dated, day_of_month: day_kept(dated, usual), year }
}

// The date of the next copy among these fixed points, or of the next change if that's sooner.
fn deadline_from(title: Title, filled: Map<Issue, Receipt>, ahead: [Issue]) -> Day? {
  changed = title.change_at(try ahead.first())?.first_dated
  held = ahead.first_where(issue => filled.has(issue)) else return changed
  min(filled[held].dated, changed else filled[held].dated)
}

// Each further number of a combined issue takes up one more turn of the schedule. If the calendar
// has no more, it shares the last, or the copy's own date if the last is in a break. A change's
// first turn is the date that was given for it.
fn cover_date(
  title: Title,
  sittings: Sittings,
  receipt: Receipt,
  issue: Issue,
  previous: Slot,
) -> Day {
  if issue.number == receipt.span.first { return receipt.dated }
  (schedule, last) = (title.schedule_of(issue), previous.dated else receipt.dated)
  if title.change_at(issue) is some(change) and change.first_dated > last {
    return change.on_or_after(change.first_dated, sittings) else change.first_dated
  }

  shared = if breaks.cover(schedule.breaks, last) { receipt.dated } else { last }
  date_after(schedule, sittings, previous) else shared
}

fn date_after(schedule: Schedule, sittings: Sittings, previous: Slot) -> Day? {
  schedule.after(try previous.dated, previous.day_of_month, sittings)
}

// The date that's scheduled for an issue, unless its publisher has put it off.
fn planned_date(title: Title, sittings: Sittings, issue: Issue, scheduled: Day?) -> Day? {
  day = try scheduled
  title.schedule_of(issue).on_or_after(max(day, title.postponed_to(issue) else day), sittings)
}

// An issue is only dated before the one that overtook it. If it was put off until after that, it
// didn't hold up the rest.
fn skipped_date(
  title: Title,
  sittings: Sittings,
  issue: Issue,
  scheduled: Day?,
  overtaken: Day?,
) -> Day? {
  day = try only_before(scheduled, overtaken)
  only_before(planned_date(title, sittings, issue, day), overtaken) else day
}

// The issues that lie strictly between two known ones, which all follow the schedule of the first.
fn between(title: Title, sittings: Sittings, from: Slot, to: Bound) -> List<Slot> {
  proved require from.issue.precedes(to.issue) and title.pattern.is_before(from.issue, to.issue)
  proved require run_spec.keeps_schedule(title, from.issue, to.issue)

  claim is_in_order(result)
  claim every slot in result {
    from.issue.precedes(slot.issue)
      and slot.issue.precedes(to.issue)
      and is_well_dated(title, sittings, slot)
      and (fits_volume(title, slot.issue) or slot.issue.volume == to.issue.volume)
      and (slot.dated is not none
        or is_implied(title, slot.issue, to.issue)
        or (title.pattern.runs_on and slot.issue.number < to.issue.number)
        or run_spec.is_shown_by_note(title, slot.issue))
  }

  claim every issue: Issue {
    if from.issue.precedes(issue) and is_implied(title, issue, to.issue) { lists(result, issue) }
  }

  claim every slot in result { is_dated_after(slot, from) }
  claim every slot in result {
    if slot.dated is some(day) { to.deadline is some(end) and day < end }
  }

  claim skips_nothing(title, [from] + result)
  claim is_next(title, (result.last() else from).issue, to.issue)

  schedule = title.schedule_of(from.issue)
  prove every issue: Issue {
    if not issue.precedes(from.issue) and issue.precedes(to.issue) {
      title.schedule_of(issue) == schedule
    }
  } by {
    run_spec.shares_schedule(title, from.issue, issue)
  }

  prove every volume: Volume {
    if from.issue.volume <= volume < to.issue.volume { title.rule_of(volume) == schedule.volumes }
  }

  var found = List<Slot>(), slot = from
  loop {
    invariant slot == (found.last() else from) and skips_nothing(title, [from] + found)
    invariant not slot.issue.precedes(from.issue)
    invariant slot.issue.precedes(to.issue) and title.pattern.is_before(slot.issue, to.issue)
    invariant every issue: Issue {
      if from.issue.precedes(issue) and not slot.issue.precedes(issue) {
        if is_implied(title, issue, to.issue) { lists(found, issue) }
      }
    }

    scheduled = only_before(date_after(schedule, sittings, slot), to.deadline)
    issue = slot.next_issue(title, () => {
      slot.issue.volume == to.issue.volume or has_lost_end(title, sittings, slot, scheduled, to)
    }) else return found

    if not title.pattern.is_before(issue, to.issue) { return found }
    dated = skipped_date(title, sittings, issue, scheduled, to.deadline)
    slot = slot.followed_by(title, issue, scheduled, dated, to.issue.volume)
    found.push(slot)
  }
}

// Whether a volume that's over had another issue after `slot`. Unless it's counted, it only goes on
// while the schedule has dates to fill.
fn has_lost_end(title: Title, sittings: Sittings, slot: Slot, dated: Day?, to: Bound) -> Bool {
  schedule = title.schedule_of(slot.issue)
  if schedule.volumes is :counted(size) { return slot.issue.number < size }
  var day = dated else return false
  if schedule.volumes is :yearly {
    return not years.has_ended(slot, day)
      and not (to.issue.number == 1 and has_slipped(title, slot, day, to))
  }

  // An open volume can end on any day, so the last dates are left for the new one's first numbers.
  for _ in 0..to.issue.number - 1 + to.issue.volume - slot.issue.volume - 1 {
    next = schedule.after(day, slot.day_of_month, sittings)
    day = only_before(next, to.deadline) else return false
  }

  not has_slipped(title, slot, day, to)
}

// A confirmation shows that an uncounted volume went on after `issue`, whatever the dates say. With
// no schedule, so does a write-off.
fn has_noted_end(title: Title, issue: Issue) -> Bool {
  title.rule_of(issue.volume) is not :counted(_) and title.notes.any((later, note) => {
    later.volume == issue.volume
      and later.number > issue.number
      and (note is :confirmed
        or (note is :written_off and title.schedule_of(later).frequency is :irregular))
  })
}

// An issue that's dated no more than half a turn after `day` is that day's own, come out late. That
// doesn't go for a change, which has a date of its own.
fn has_slipped(title: Title, slot: Slot, day: Day, to: Bound) -> Bool {
  if title.change_at(to.issue) is not none { return false }
  next =
    title.schedule_of(slot.issue).frequency.turn_after(day, slot.day_of_month) else return false
  to.deadline is some(dated) and dated - day <= next - dated
}

fn only_before(day: Day?, limit: Day?) -> Day? {
  if (try day) < (try limit) { day } else { none }
}

// Whether the volume that `slot` is in has room for another issue, with this date.
fn has_room(volumes: Volumes, slot: Slot, dated: Day) -> Bool {
  match volumes {
    :counted(size) => slot.issue.number < size
    :yearly => not years.has_ended(slot, dated)
    :open => true
  }
}

fn forecast(title: Title, sittings: Sittings, from: Slot, today: Day, until: Int) -> List<Slot> {
  proved require every issue: Issue {
    if is_known(title, issue) { not from.issue.precedes(issue) }
  }

  proved require not title.pattern.is_before(from.issue, title.pattern.original.first)

  claim is_in_order(result)
  claim every slot in result {
    from.issue.precedes(slot.issue)
      and is_well_dated(title, sittings, slot)
      and fits_volume(title, slot.issue)
  }

  claim every slot in result { is_dated_after(slot, from) }
  claim skips_nothing(title, [from] + result)
  spec end = result.last() else from
  claim can_end_run(title, end.issue, end.dated, until)

  (pattern, schedule) = (title.pattern, title.schedule_of(from.issue))
  prove every issue: Issue {
    if not issue.precedes(from.issue) { title.schedule_of(issue) == schedule }
  } by {
    run_spec.shares_schedule(title, from.issue, issue)
  }

  prove every volume: Volume {
    if from.issue.volume <= volume { title.rule_of(volume) == schedule.volumes }
  }

  var found = List<Slot>(), slot = from
  var goes_on = title.has(from.issue) or is_passed_over(title, from, until)
  while goes_on {
    invariant slot == (found.last() else from) and not slot.issue.precedes(from.issue)
    invariant not pattern.is_before(slot.issue, pattern.original.first)

    // Each turn adds the very next number.
    invariant skips_nothing(title, [from] + found)

    scheduled = date_after(schedule, sittings, slot)
    issue = slot.next_issue(title, () => has_room(schedule.volumes, slot, scheduled else today))
      else break
    if not pattern.includes(issue) { break }
    dated = planned_date(title, sittings, issue, scheduled)
    slot = slot.followed_by(title, issue, scheduled, dated, max_volume, today: today)
    found.push(slot)
    goes_on = is_passed_over(title, slot, until)
  }

  found
}

// The forecast doesn't end on an issue that nobody is waiting for.
fn is_passed_over(title: Title, slot: Slot, until: Int) -> Bool {
  (slot.dated is some(day) and day <= until)
    or title.note(slot.issue) is some(:unpublished | :written_off)
}
