// Whether a title's copies and schedules fit together, and if they don't, why not.
import ./issues { Issue, Span, Volume, max_volume }
import ./pattern { Pattern }
import ./schedule { Schedule }
import ./title { Receipt, Title }

// Every number between two received issues is accounted for, so a volume that's typed as 2027
// in place of 27 would bury the page in gaps. No real run is this long.
pub const max_volumes_apart = 300
pub const max_numbers_apart = 9999

// Why a title can't take a copy, or follow a pattern or its changes.
pub type Misfit =
  | far_volume
  | far_number
  | past_count
  | issues_dont_rise
  | dates_dont_rise
  | counted
  | numbers_clash

pub fn copy_misfit(title: Title, span: Span) -> Misfit? {
  claim (result is none)
    == (reaches(title.pattern, span)
      and if title.pattern.runs_on {
        fits_known(title.pattern, title.changes, title.receipts, span)
      })

  if not reaches_volume(title.pattern, span.volume) { return :far_volume }
  if not reaches(title.pattern, span) { return :far_number }
  if title.pattern.runs_on and not fits_known(title.pattern, title.changes, title.receipts, span) {
    return :numbers_clash
  }

  none
}

pub fn misfit(title: Title, pattern: Pattern, changes: [Schedule]) -> Misfit? {
  claim (result is none)
    == (can_change(pattern, changes)
      and title.receipts.all(receipt => reaches(pattern, receipt.span))
      and if pattern.runs_on { can_run_on(pattern, changes, title.receipts) })

  schedules = [pattern.original] + changes
  for i, change in changes {
    if change.volumes is :counted(_) and pattern.runs_on { return :counted }
    if change.volumes is :counted(size) and change.first.number > size { return :past_count }
    earlier = schedules[..i + 1]
    if not earlier.all(it => it.first.precedes(change.first)) { return :issues_dont_rise }
    if not earlier.all(it => it.first_dated < change.first_dated) { return :dates_dont_rise }
  }

  spans = title.receipts.map(receipt => receipt.span) + changes.map(change => change.first.span())
  if not spans.all(span => reaches_volume(pattern, span.volume)) { return :far_volume }
  if not spans.all(span => reaches(pattern, span)) { return :far_number }
  if pattern.runs_on and not can_run_on(pattern, changes, title.receipts) { return :numbers_clash }
  none
}

// Whether an issue would agree with the known numbers, if they ran on under this pattern.
pub fn would_fit(title: Title, pattern: Pattern, issue: Issue) -> Bool {
  fits_known(pattern, title.changes, title.receipts, issue.span())
}

// Each change's first issue is one that could be checked in. Only the form holds the original
// schedule to its count, so a saved title that starts past it still has to open.
pub spec fn can_change(pattern: Pattern, changes: [Schedule]) -> Bool {
  are_rising([pattern.original] + changes) and every change in changes {
    reaches(pattern, change.first.span())
      and if change.volumes is :counted(size) {
        change.first.number <= size and not pattern.runs_on
      }
  }
}

// The first issues rise in both issue and date.
spec fn are_rising(schedules: [Schedule]) -> Bool {
  every i, later in schedules {
    every earlier in schedules[..i] {
      earlier.first.precedes(later.first) and earlier.first_dated < later.first_dated
    }
  }
}

pub fn reaches(pattern: Pattern, span: Span) -> Bool {
  first = pattern.original.first
  reaches_volume(pattern, span.volume)
    and first.number - span.first <= max_numbers_apart
    and span.last - first.number <= max_numbers_apart
}

fn reaches_volume(pattern: Pattern, volume: Volume) -> Bool {
  (volume - pattern.original.first.volume).abs() <= max_volumes_apart
}

// The numbers whose volumes the clerk has given all agree.
pub fn can_run_on(pattern: Pattern, changes: [Schedule], receipts: [Receipt]) -> Bool {
  all_firsts(pattern, changes, first => fits_known(pattern, changes, receipts, first.span()))
    and copies_run_on(receipts)
}

fn fits_known(pattern: Pattern, changes: [Schedule], receipts: [Receipt], span: Span) -> Bool {
  all_firsts(pattern, changes, first => span.runs_on_with(first.span()))
    and receipts.all(receipt => span.runs_on_with(receipt.span))
}

// Whether each schedule's first issue passes. Title's claims rest on this, and would only hold
// where it's known to return, so it builds no list.
fn all_firsts(pattern: Pattern, changes: [Schedule], passes: fn(Issue) -> Bool) -> Bool {
  passes(pattern.original.first) and changes.all(change => passes(change.first))
}

// This runs whenever a register is read, and a long run has too many copies to try each pair.
fn copies_run_on(receipts: [Receipt]) -> Bool {
  claim result == every one in receipts {
    every other in receipts { one.span.runs_on_with(other.span) }
  }

  var ends = [0; max_volume + 1]
  for at, receipt in receipts {
    invariant every done in receipts[..at] { done.span.last <= ends[done.span.volume] }
    invariant every volume, end in ends {
      end == 0
        or any done in receipts[..at] { done.span.volume == volume and done.span.last == end }
    }

    ends[receipt.span.volume] = max(receipt.span.last, ends[receipt.span.volume])
  }

  receipts.all(receipt => ends[..receipt.span.volume].all(end => end < receipt.span.first))
}
