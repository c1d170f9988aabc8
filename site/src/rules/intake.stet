// Reads a check-in slip, and says what it would do before it's stamped.
import time
import ./card { Card, Standing }
import ./days { Day }
import ./fit { Misfit }
import ./issues { Issue, Span, Volume }
import ./schedule { Sittings }
import ./sequence
import ./title { Receipt }

// A journal can come ahead of its cover date, but not by more than this.
const most_days_early = 366

pub data Slip { volume: Text, numbers: Text, dated: time.Date?, received: time.Date? }

pub table Problem | message: Str {
  volume          | "The volume is a whole number, such as 12."
  numbers         | "The number is one such as 7, or 7/8 for a combined issue."
  far_volume      | "That volume is hundreds away from this title's. Is it a year?"
  far_number      | "That number is more than 9,999 from this title's first."
  numbers_clash   | "This title's numbers run on, and that would put a number in two volumes, or a higher number in an earlier volume."
  no_date         | "Give the date that's printed on the issue."
  far_date        | "That issue date is more than a year ahead. Check its year."
  no_arrival      | "Give the date on which it arrived."
  future_arrival  | "It can't have arrived after today."
}

fn problem_with(misfit: Misfit) -> Problem {
  match misfit {
    :far_volume => :far_volume
    :far_number => :far_number
    :numbers_clash => :numbers_clash
    else => panic("only a schedule can be wrong in that way")
  }
}

// `fills` and `repeats` divide up the numbers that the copy carries. `skips` and `overdue` have
// the other issues that it would newly mark in those ways. A guess counts as a skip.
pub data Plan {
  span: Span,
  dated: Day,
  received: Day,
  fills: List<Issue>,
  repeats: List<Issue>,
  skips: List<Issue>,
  overdue: List<Issue>,
}

pub fn Slip.span(self) -> Span {
  volume = Volume.of(@volume.trim().to_int() else 0) else fail Problem.volume
  issues.read_span(volume, @numbers) else fail Problem.numbers
}

pub fn plan(card: Card, sittings: Sittings, slip: Slip) -> Plan {
  claim if succeeds {
    every issue: Issue {
      result.fills.has(issue) == (result.span.covers(issue) and not card.title.has(issue))
        and result.repeats.has(issue) == (result.span.covers(issue) and card.title.has(issue))
    }
  }

  claim if succeeds { result.received <= card.today }

  span = slip.span()
  if fit.copy_misfit(card.title, span) is some(misfit) { fail problem_with(misfit) }
  dated = days.of_entry(slip.dated) else fail Problem.no_date
  received = days.of_entry(slip.received) else fail Problem.no_arrival
  if received > card.today { fail Problem.future_arrival }
  if dated > received + most_days_early { fail Problem.far_date }

  after = card_with(card, sittings, Receipt { id: 0, span, dated, received })
  Plan {
    span,
    dated,
    received,
    fills: span.issues().filter(issue => not card.title.has(issue)),
    repeats: span.issues().filter(issue => card.title.has(issue)),
    skips: newly([:skipped, :guessed], card, after),
    overdue: newly([:overdue], card, after),
  }
}

fn card_with(card: Card, sittings: Sittings, receipt: Receipt) -> Card {
  var title = card.title
  title.check_in(receipt) catch _ { panic("the numbers have been checked") }
  Card(title, sittings, card.pace, card.today)
}

fn newly(standings: [Standing], before: Card, after: Card) -> List<Issue> {
  pattern = before.title.pattern
  already = Set.of(
    before.entries.filter(it => standings.has(it.standing)).map(it => pattern.identity(it.issue))
  )
  after.entries
    .filter(it => standings.has(it.standing) and not already.has(pattern.identity(it.issue)))
    .map(it => it.issue)
}

// The date to offer for an issue. An irregular title has no schedule to upset, so today will do.
pub fn likely_date(card: Card, sittings: Sittings, issue: Issue) -> Day? {
  slots = sequence.slots(card.title, sittings, card.today, card.today + most_days_early)
  if slots.first_where(slot => card.title.pattern.is_same(slot.issue, issue))?.dated is some(day) {
    return day
  }

  if card.title.schedule_of(issue).frequency is :irregular { card.today } else { none }
}
