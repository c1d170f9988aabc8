// What it means for a title's run to be laid out rightly. Only claims use these definitions, and
// none of them is built into the page.
import ./breaks
import ./days { Day }
import ./issues { Issue, max_number, max_volume }
import ./schedule { Sittings, can_fall_on }
import ./sequence { Slot }
import ./title { Title }

pub spec fn is_in_order(slots: [Slot]) -> Bool {
  every later in 0..slots.size {
    every earlier in 0..later { slots[earlier].issue.precedes(slots[later].issue) }
  }
}

// The numbering alone shows that `issue` comes somewhere before `later`, which has been seen. Where
// numbers run on, it shows the number but not its volume, so that has claims of its own.
pub spec fn is_implied(title: Title, issue: Issue, later: Issue) -> Bool {
  not title.pattern.runs_on
    and issue.precedes(later)
    and (issue.volume == later.volume
      or issue.number <= (title.rule_of(issue.volume).size() else 1))
}

// A slot that hasn't arrived is never dated on a day when the title doesn't come out.
pub spec fn is_well_dated(title: Title, sittings: Sittings, slot: Slot) -> Bool {
  if slot.dated is some(day) { can_come_out(title, sittings, slot.issue, day) }
}

// A day in a break will only do if the clerk gave it.
pub spec fn can_come_out(title: Title, sittings: Sittings, issue: Issue, day: Day) -> Bool {
  own = title.schedule_of(issue)
  is_given = (issue == own.first and day == own.first_dated) or title.postponed_to(issue) == day
  can_fall_on(own.frequency, sittings, day) and (is_given or not breaks.cover(own.breaks, day))
}

// An issue that's dated too soon would be claimed before it was due.
pub spec fn is_dated_after(slot: Slot, earlier: Slot) -> Bool {
  if slot.dated is some(day) { earlier.dated is some(before) and before < day }
}

// A number past the end of a counted volume exists only if a higher one has turned up.
pub spec fn is_real_number(title: Title, issue: Issue) -> Bool {
  fits_volume(title, issue) or any later: Issue {
    is_known(title, later) and later.volume == issue.volume and later.number >= issue.number
  }
}

pub spec fn fits_volume(title: Title, issue: Issue) -> Bool {
  if title.rule_of(issue.volume) is :counted(size) { issue.number <= size }
}

// The clerk has told the register that this issue exists.
pub spec fn is_known(title: Title, issue: Issue) -> Bool {
  title.has(issue) or is_first(title, issue)
}

pub spec fn is_first(title: Title, issue: Issue) -> Bool {
  issue == title.pattern.original.first or any change in title.changes { change.first == issue }
}

// The clerk has confirmed this issue or a later one in its volume, or has written one off and
// that one's schedule is irregular.
pub spec fn is_shown_by_note(title: Title, issue: Issue) -> Bool {
  not title.pattern.runs_on and any later, note in title.notes {
    (note is :confirmed
        or (note is :written_off and title.schedule_of(later).frequency is :irregular))
      and later.volume == issue.volume
      and later.number >= issue.number
  }
}

// An issue is only taken to be lost if the numbering implies it, or the schedule has a day for it.
pub spec fn has_grounds(title: Title, slot: Slot) -> Bool {
  slot.dated is not none
    or is_known(title, slot.issue)
    or is_shown_by_note(title, slot.issue)
    or any later: Issue {
      is_known(title, later)
        and (is_implied(title, slot.issue, later)
          or (title.pattern.runs_on and slot.issue.number < later.number))
    }
}

// Where numbers run on, a copy under any volume counts.
pub spec fn has_come(title: Title, issue: Issue) -> Bool {
  any other: Issue { title.has(other) and title.pattern.is_same(other, issue) }
}

// A later issue has arrived.
pub spec fn is_overtaken(title: Title, issue: Issue) -> Bool {
  any later: Issue { title.has(later) and issue.precedes(later) }
}

// A later volume has begun, and only the schedule says that this one got as far as this number.
pub spec fn is_guess(title: Title, issue: Issue) -> Bool {
  not title.pattern.runs_on
    and title.rule_of(issue.volume) is not :counted(_)
    and (any later: Issue { title.has(later) and later.volume > issue.volume })
    and issue.number != 1
    and not any other: Issue {
      other.volume == issue.volume and other.number >= issue.number and is_attested(title, other)
    }
}

pub spec fn is_attested(title: Title, issue: Issue) -> Bool {
  is_known(title, issue)
    or title.notes.get(issue) is some(:confirmed | :postponed(_) | :written_off)
}

pub spec fn is_sound(title: Title, sittings: Sittings, slot: Slot) -> Bool {
  belongs(title, slot) and (title.has(slot.issue) or is_well_dated(title, sittings, slot))
}

pub spec fn lists(slots: [Slot], issue: Issue) -> Bool {
  any slot in slots { slot.issue == issue }
}

// No number is left out between two issues that have arrived, or since the subscription began.
pub spec fn is_complete(title: Title, slots: [Slot]) -> Bool {
  every issue: Issue {
    if is_known(title, issue) or is_enclosed(title, issue) { lists(slots, issue) }
  }
}

// The numbering puts this issue between two that are known.
pub spec fn is_enclosed(title: Title, issue: Issue) -> Bool {
  (any earlier: Issue { is_known(title, earlier) and earlier.precedes(issue) })
    and (any later: Issue { is_known(title, later) and is_implied(title, issue, later) })
}

pub spec fn implies_all_between(title: Title, from: Issue, to: Issue) -> Bool {
  every issue: Issue {
    if from.precedes(issue) and issue.precedes(to) {
      not is_known(title, issue) and (is_implied(title, issue, to) or not is_enclosed(title, issue))
    }
  }
}

// No change begins after `from` and before `to`.
pub spec fn keeps_schedule(title: Title, from: Issue, to: Issue) -> Bool {
  every change in title.changes {
    not (from.precedes(change.first) and change.first.precedes(to))
  }
}

pub proof fn shares_schedule(title: Title, one: Issue, other: Issue) {
  require every change in title.changes {
    one.precedes(change.first) == other.precedes(change.first)
  }

  claim title.schedule_of(one) == title.schedule_of(other)
}

// Known numbers that run on rise with their volumes.
pub proof fn known_numbers_rise(title: Title) {
  claim every earlier: Issue {
    every later: Issue {
      if is_known(title, earlier) and is_known(title, later) and earlier.precedes(later) {
        title.pattern.is_before(earlier, later)
      }
    }
  }
}

// Nothing is known between two neighbors, so the later one implies whatever lies there.
pub proof fn neighbors_imply(title: Title, known: [Issue], at: Int) {
  require issues.is_ascending(known) and 0 < at < known.size
  require every issue: Issue { known.has(issue) == is_known(title, issue) }
  claim implies_all_between(title, known[at - 1], known[at])
}

// Nothing is made up before the earliest issue that's known, or past the end of a counted volume.
// One that a later issue has overtaken needs grounds too.
pub spec fn belongs(title: Title, slot: Slot) -> Bool {
  is_real_number(title, slot.issue)
    and (any earlier: Issue {
      is_known(title, earlier) and not slot.issue.precedes(earlier)
    })
    and (has_grounds(title, slot) or not is_overtaken(title, slot.issue))
}

// The volume may have no issue after this one.
spec fn can_end_volume(title: Title, issue: Issue) -> Bool {
  issue.number >= (title.rule_of(issue.volume).size() else 1)
}

pub spec fn skips_nothing(title: Title, slots: [Slot]) -> Bool {
  every i in 1..slots.size { is_next(title, slots[i - 1].issue, slots[i].issue) }
}

pub spec fn is_next(title: Title, issue: Issue, next: Issue) -> Bool {
  if title.pattern.runs_on {
    return next.volume >= issue.volume and next.number == issue.number + 1
  }

  (next.volume == issue.volume and next.number == issue.number + 1)
    or (next.volume == issue.volume + 1 and next.number == 1 and can_end_volume(title, issue))
}

// Each number is one more than the one before, whatever its volume.
pub spec fn counts_up(slots: [Slot]) -> Bool {
  every i, slot in slots { slot.issue.number == slots[0].issue.number + i }
}

// A run may end with an issue that's awaited after `until` or has no date, or where the
// subscription or the numbering ends.
pub spec fn can_end_run(title: Title, issue: Issue, dated: Day?, until: Int) -> Bool {
  volumes = title.rule_of(issue.volume)
  is_volume_over =
    can_end_volume(title, issue) and (volumes is not :open or issue.number == max_number)
  end = title.pattern.last else Issue { volume: max_volume, number: max_number }
  (not title.has(issue) and (dated is none or (dated is some(day) and day > until)))
    or not title.pattern.is_before(issue, end)
    or (issue.volume == end.volume and is_volume_over and not title.pattern.runs_on)
}
