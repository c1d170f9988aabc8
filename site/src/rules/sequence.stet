// Lays out every issue that a title has had or is about to have. The issues that have arrived are
// the fixed points. The numbers between them are filled in, and the prediction runs on from the
// last, so a publisher who slips a week moves all the later dates too.
import ./days { Day }
import ./issues { Issue }
import ./schedule { Sittings, can_fall_on }
import ./title { Pattern, Receipt, Title, Volumes }

// An issue's place in the run. It has no date if nothing says when it came out, or will.
pub data Slot { issue: Issue, dated: Day? }

pub spec fn is_in_order(slots: [Slot]) -> Bool {
  every later in 0..slots.size {
    every earlier in 0..later { slots[earlier].issue.precedes(slots[later].issue) }
  }
}

// The numbering alone shows that `issue` comes somewhere before `later`, which has been seen.
pub spec fn is_implied(volumes: Volumes, issue: Issue, later: Issue) -> Bool {
  issue.precedes(later)
    and (issue.volume == later.volume or issue.number <= (volumes.size() else 1))
}

// A slot that hasn't arrived is never dated on a day when the title doesn't come out.
pub spec fn is_well_dated(pattern: Pattern, sittings: Sittings, slot: Slot) -> Bool {
  if slot.dated is some(day) { can_fall_on(pattern.frequency, sittings, day) }
}

// A number past the end of a counted volume exists only if a higher one has turned up.
pub spec fn is_real_number(title: Title, issue: Issue) -> Bool {
  fits_volume(title.pattern.volumes, issue) or any later: Issue {
    is_known(title, later) and later.volume == issue.volume and later.number >= issue.number
  }
}

spec fn fits_volume(volumes: Volumes, issue: Issue) -> Bool {
  if volumes is :counted(size) { issue.number <= size }
}

spec fn is_known(title: Title, issue: Issue) -> Bool {
  title.has(issue) or issue == title.pattern.first
}

// An issue is only taken to be lost if the numbering implies it, or the schedule has a day for it.
pub spec fn has_grounds(title: Title, slot: Slot) -> Bool {
  slot.dated is not none or is_known(title, slot.issue) or any later: Issue {
    is_known(title, later) and is_implied(title.pattern.volumes, slot.issue, later)
  }
}

// A later issue has arrived.
pub spec fn is_overtaken(title: Title, issue: Issue) -> Bool {
  any later: Issue { title.has(later) and issue.precedes(later) }
}

spec fn is_sound(title: Title, sittings: Sittings, slot: Slot) -> Bool {
  is_real_number(title, slot.issue)
    and (title.has(slot.issue) or is_well_dated(title.pattern, sittings, slot))
    and (has_grounds(title, slot) or not is_overtaken(title, slot.issue))
}

pub spec fn lists(slots: [Slot], issue: Issue) -> Bool {
  any slot in slots { slot.issue == issue }
}

// No number is left out between two issues that have arrived, or since the subscription began.
pub spec fn is_complete(title: Title, slots: [Slot]) -> Bool {
  every issue: Issue {
    if is_known(title, issue) or is_enclosed(title, issue) { lists(slots, issue) }
  }
}

pub spec fn is_enclosed(title: Title, issue: Issue) -> Bool {
  (any earlier: Issue { is_known(title, earlier) and earlier.precedes(issue) })
    and (any later: Issue {
      title.has(later) and is_implied(title.pattern.volumes, issue, later)
    })
}

// The slots run to the first that's dated after `until`, or else to where the dates give out.
pub fn slots(title: Title, sittings: Sittings, today: Day, until: Int) -> List<Slot> {
  claim is_in_order(result)
  claim is_complete(title, result)
  claim every slot in result { is_sound(title, sittings, slot) }

  run = so_far(title, sittings)
  last = run.last() else panic("the subscription's first issue is always there")
  run + forecast(title, sittings, last, today, until)
}

// The run up to the latest issue that has arrived, or to the subscription's first if that's later.
fn so_far(title: Title, sittings: Sittings) -> List<Slot> {
  claim is_in_order(result)
  claim is_complete(title, result)
  claim every slot in result { is_sound(title, sittings, slot) }

  filled = title.filled()
  var known = Set.of(filled.keys())
  known.add(title.pattern.first)

  fixed_points = issues.in_order(known)
  var run = List<Slot>()
  for at, issue in fixed_points {
    invariant is_in_order(run)
    invariant every slot in run { is_sound(title, sittings, slot) }
    invariant if at == 0 { run.is_empty() } else { run.last()?.issue == fixed_points[at - 1] }
    invariant every other: Issue {
      if at > 0 and not fixed_points[at - 1].precedes(other) {
        if is_known(title, other) or is_enclosed(title, other) { lists(run, other) }
      }
    }

    dated = if filled.get(issue) is some(receipt) {
      cover_date(title.pattern, sittings, receipt, issue, run.last()?.dated)
    } else {
      planned_date(title, sittings, issue, title.pattern.first_dated)
    }

    slot = Slot { issue, dated }
    if run.last() is some(previous) { run += between(title.pattern, sittings, previous, slot) }
    run.push(slot)
  }

  run
}

// Each further number of a combined issue takes up one more turn of the schedule.
fn cover_date(
  pattern: Pattern,
  sittings: Sittings,
  receipt: Receipt,
  issue: Issue,
  previous: Day?,
) -> Day {
  if issue.number == receipt.span.first { return receipt.dated }
  date_after(pattern, sittings, previous) else receipt.dated
}

fn date_after(pattern: Pattern, sittings: Sittings, previous: Day?) -> Day? {
  pattern.frequency.after(try previous, sittings)
}

// The date that's scheduled for an issue, unless its publisher has put it off.
fn planned_date(title: Title, sittings: Sittings, issue: Issue, scheduled: Day?) -> Day? {
  day = try scheduled
  title.pattern.frequency.on_or_after(max(day, title.postponed_to(issue) else day), sittings)
}

// The issues that lie strictly between two known ones.
fn between(pattern: Pattern, sittings: Sittings, from: Slot, to: Slot) -> List<Slot> {
  claim is_in_order(result)
  claim every slot in result {
    from.issue.precedes(slot.issue)
      and slot.issue.precedes(to.issue)
      and is_well_dated(pattern, sittings, slot)
      and (fits_volume(pattern.volumes, slot.issue) or slot.issue.volume == to.issue.volume)
      and (slot.dated is not none or is_implied(pattern.volumes, slot.issue, to.issue))
  }

  claim every issue: Issue {
    if from.issue.precedes(issue) and is_implied(pattern.volumes, issue, to.issue) {
      lists(result, issue)
    }
  }

  var found = List<Slot>(), slot = from
  loop {
    invariant every issue: Issue {
      if from.issue.precedes(issue) and not slot.issue.precedes(issue) {
        if is_implied(pattern.volumes, issue, to.issue) { lists(found, issue) }
      }
    }

    dated = only_before(date_after(pattern, sittings, slot.dated), to.dated)

    stays = slot.issue.volume == to.issue.volume or has_lost_end(pattern, sittings, slot, dated, to)
    issue = slot.issue.next(stays) else return found
    if not issue.precedes(to.issue) { return found }
    slot = Slot { issue, dated }
    found.push(slot)
  }
}

// Whether a volume that's over had another issue after `slot`. Unless it's counted, it only goes on
// while the schedule has dates to fill.
fn has_lost_end(pattern: Pattern, sittings: Sittings, slot: Slot, dated: Day?, to: Slot) -> Bool {
  if pattern.volumes is :counted(size) { return slot.issue.number < size }
  if pattern.volumes is :yearly { return dated is not none and has_room(:yearly, slot, dated) }

  // An open volume can end on any day, so the last dates are left for the new one's first numbers.
  var day = dated else return false
  for _ in 0..to.issue.number - 1 + to.issue.volume - slot.issue.volume - 1 {
    day = only_before(pattern.frequency.after(day, sittings), to.dated) else return false
  }

  true
}

fn only_before(day: Day?, limit: Day?) -> Day? {
  if (try day) < (try limit) { day } else { none }
}

// Whether the volume that `slot` is in has room for another issue, with this date.
fn has_room(volumes: Volumes, slot: Slot, dated: Day?) -> Bool {
  match volumes {
    :counted(size) => slot.issue.number < size
    :yearly => days.year(dated else return true) <= days.year(slot.dated else return true)
    :open => true
  }
}

fn forecast(title: Title, sittings: Sittings, from: Slot, today: Day, until: Int) -> List<Slot> {
  claim is_in_order(result)
  claim every slot in result {
    from.issue.precedes(slot.issue)
      and is_well_dated(title.pattern, sittings, slot)
      and fits_volume(title.pattern.volumes, slot.issue)
  }

  pattern = title.pattern
  var found = List<Slot>(), slot = from
  var goes_on = title.has(from.issue) or is_passed_over(title, from, until)
  while goes_on {
    invariant slot == (found.last() else from) and not slot.issue.precedes(from.issue)

    scheduled = date_after(pattern, sittings, slot.dated)
    issue = slot.issue.next(has_room(pattern.volumes, slot, scheduled else today)) else break
    if not pattern.includes(issue) { break }
    slot = Slot { issue, dated: planned_date(title, sittings, issue, scheduled) }
    found.push(slot)
    goes_on = is_passed_over(title, slot, until)
  }

  found
}

// The forecast doesn't end on an issue that nobody is waiting for.
fn is_passed_over(title: Title, slot: Slot, until: Int) -> Bool {
  (slot.dated is some(day) and day <= until)
    or title.notes.get(slot.issue) is some(:unpublished | :written_off)
}
