// Runs a make-believe publisher, which knows what it really printed and what the post lost. The
// register sees only the copies that arrive and the clerk's notes, and has to work out the rest.
import time
import ./card { Card }
import ./days { Day }
import ./helpers { day, issue }
import ./holdings
import ./issues { Issue, Span }
import ./pace { Pace }
import ./pattern { Pattern }
import ./schedule { Frequency, Schedule }
import ./subscription { VolumeRule }
import ./title { Receipt, Title }

// Only the first three come. On a schedule, one that's postponed misses a turn and holds up the
// rest.
type Fate =
  | arrives
  | comes_twice
  | joins_next
  | lost
  | claimed
  | confirmed
  | postponed
  | written_off
  | unpublished

// `opens_volume` only counts where the publisher starts a volume when it likes.
data Turn { fate: Fate, opens_volume: Bool }

// Even a yearly that's always postponed has to stay within the calendar.
type Turns = List<Turn> where it.size <= 80

// The subscription starts on this day of December 2026, which is a weekday and a sitting day.
table Start   | day: Int {
  seventh     | 7
  on_the_28th | 28
  on_the_29th | 29
  on_the_30th | 30
  month_end   | 31
}

// A yearly volume in which the subscription starts is for 2026, from its no.1 or its no.2, or else
// has opened early for 2027.
type Opening = late | midway | early

data Publisher { frequency: Frequency, rule: VolumeRule, start: Day, opening: Opening = :late }

data Printed { issue: Issue, dated: Day, fate: Fate }

const patience = 10
const volume_size = 3

fn Fate.comes(self) -> Bool { self is :arrives | :comes_twice | :joins_next }

fn Publisher.first(self) -> Issue {
  issue(1, if @opening is :midway { 2 } else { 1 })
}

fn Publisher.sits(self, on: Int) -> Bool { (on - @start) % 21 is 0 | 1 | 3 | 9 }

fn Publisher.prints_on(self, on: Day) -> Bool {
  weekday = days.date(on).weekday()
  match @frequency {
    :weekdays => weekday <= 5
    :weekly => (on - @start) % 7 == 0
    :fortnightly => (on - @start) % 14 == 0
    :monthly => @is_its_date(on, 1)
    :bimonthly => @is_its_date(on, 2)
    :quarterly => @is_its_date(on, 3)
    :half_yearly => @is_its_date(on, 6)
    :yearly => @is_its_date(on, 12)
    :sitting_days => @sits(on)
    :sitting_weeks =>
      (on - @start) % 7 == 0 and [1, 2, 3, 4, 5, 6, 7].any(it => @sits(on - weekday + it))
    :irregular => (on - @start) % 17 is 0 | 5
  }
}

fn Publisher.is_its_date(self, on: Day, months_apart: Int) -> Bool {
  (date, usual) = (days.date(on), days.date(@start).day)
  ends_month = days.date(on + 1).day == 1
  date.month % months_apart == 0 and (date.day == usual or (ends_month and date.day < usual))
}

fn Publisher.next_day(self, after: Day) -> Day {
  var on = after + 1
  while not @prints_on(on) { on += 1 }
  on
}

// The turns, and then four more whose issues haven't come.
fn Publisher.print(self, turns: [Turn]) -> List<Printed> {
  var run = List<Printed>(), number = @first(), scheduled = @start
  for i in 0..turns.size + 4 {
    fate = turns.get(i)?.fate else :lost
    misses_turn = fate is :postponed and @frequency is not :irregular
    dated = if misses_turn { @next_day(scheduled) } else { scheduled }
    run.push(Printed { issue: number, dated, fate })

    next = @next_day(dated)
    is_new_volume = match @rule {
      :counted => number.number == volume_size
      :yearly if @opening is :early and number.volume == 1 => days.year(next) > 2027
      :yearly => days.year(next) > days.year(scheduled)
      :open => opens_volume(turns[min(i + 1, turns.size)..])
    }

    number = if is_new_volume {
      issue(number.volume + 1, 1)
    } else {
      issue(number.volume, number.number + 1)
    }

    scheduled = next
  }

  run
}

// No register could know of an open volume until a copy of it comes, and until then the clerk
// couldn't postpone its issues. So one only opens if such a copy is on its way.
fn opens_volume(rest: [Turn]) -> Bool {
  first_news =
    rest.find_where(turn => turn.fate.comes() or turn.fate is :postponed) else return false
  rest[0].opens_volume
    and rest[first_news].fate.comes()
    and not rest[1..first_news + 1].any(turn => turn.opens_volume)
}

fn Publisher.subscribe(self, last: Issue?) -> Title {
  original = Schedule {
    frequency: @frequency,
    volumes: match @rule {
      :counted => :counted(volume_size)
      :yearly => :yearly
      :open => :open
    },
    first: @first(),
    first_dated: @start,
  }

  Title(1, "The Gazette", "Government Printer", Pattern { original, last })
}

fn deliver(edit title: Title, run: [Printed], is_backward: Bool) -> Set<Issue> {
  var copies = List<Receipt>(), arrived = Set<Issue>()
  for i, Printed { issue: first, dated, fate } in run {
    if not fate.comes() { continue }
    next = run[i + 1]
    joins =
      fate is :joins_next and next.issue.volume == first.volume and next.fate is not :postponed
    last = if joins { next.issue } else { first }
    span = Span { volume: first.volume, first: first.number, last: last.number }
    receipt = Receipt { id: i, span, dated, received: dated }
    copies.grow_by(if fate is :comes_twice { 2 } else { 1 }, receipt)
    arrived.add(first)
    arrived.add(last)
  }

  if is_backward { copies.reverse() }
  for receipt in copies { title.check_in(receipt) }
  arrived
}

fn take_notes(edit title: Title, run: [Printed], today: Day) {
  for printed in run {
    match printed.fate {
      :claimed => title.record_claim(printed.issue, today - 1)
      :confirmed => title.set_note(printed.issue, :confirmed)
      :postponed => title.set_note(printed.issue, :postponed(printed.dated))
      :written_off => title.set_note(printed.issue, :written_off)
      :unpublished => title.set_note(printed.issue, :unpublished)
      else => {}
    }
  }
}

// A pause looks just like the loss of a volume's last issues, unless there's news of one of them.
fn is_guess(missing: Issue, run: [Printed], arrived: Set<Issue>) -> Bool {
  rest = run.filter(it => it.issue.volume == missing.volume and it.issue.number >= missing.number)
  missing.number > 1
    and missing != run[0].issue
    and run.any(it => it.issue.volume > missing.volume and arrived.has(it.issue))
    and not rest.any(
      it => arrived.has(it.issue) or it.fate is :confirmed | :postponed | :written_off
    )
}

// The library cancels after the issue at position `canceled_at`, though more may still be sent.
fn compare(publisher: Publisher, turns: [Turn], canceled_at: Int?, is_backward: Bool) {
  run = publisher.print(turns)
  last = run.get(canceled_at else run.size)?.issue
  var title = publisher.subscribe(last)
  arrived = deliver(edit title, run, is_backward)

  // A no.1 in December is taken for an early opening, until a later volume shows that it wasn't.
  // Another no.1 in December shows nothing.
  if can_open_early(publisher.frequency, publisher.rule) and publisher.opening is :late {
    later = run.first_where(it => it.issue.volume > 1 and arrived.has(it.issue)) else return
    if later.issue.number == 1 and days.date(later.dated).month == 12 { return }
  }

  after_latest = run.find_last_where(it => arrived.has(it.issue)).map(i => i + 1) else 0
  (behind, ahead) = (run[..after_latest], run[after_latest..])

  // With no schedule, only the numbers show what was lost, and only today's date shows that the
  // year has turned. The clerk has no later issues on the card to make notes on.
  is_irregular = publisher.frequency is :irregular
  today = if is_irregular and publisher.rule is :yearly {
    ahead[0].dated
  } else {
    run[run.size - 1].dated
  }

  take_notes(edit title, if is_irregular { behind } else { run }, today)
  gaps = behind.filter(it => {
    is_shown = not is_irregular
      or publisher.rule is :counted
      or it.issue.number == 1
      or behind.any(other => {
        (arrived.has(other.issue) or other.fate is :written_off | :confirmed)
          and other.issue.volume == it.issue.volume
          and other.dated >= it.dated
      })

    is_shown and not arrived.has(it.issue) and it.fate is not :unpublished
  })

  end = run[min(canceled_at else run.size, run.size - 1)].dated
  overdue = ahead.filter(it => not is_irregular and it.dated + patience <= today)
  guesses = gaps.filter(it => {
    publisher.rule is not :counted and is_guess(it.issue, behind, arrived)
  })

  to_claim = (gaps.filter(it => not guesses.has(it)) + overdue).filter(
    it => it.dated <= end and match it.fate {
      :claimed | :written_off | :unpublished => false
      :postponed => it.dated + patience <= today
      else => true
    }
  )

  next = ahead.first_where(it => {
    it.dated <= end and (is_irregular or it.fate is not :written_off | :unpublished)
  })

  calendar = List.filled_by(today - publisher.start + 8, i => Day(publisher.start + i))
  sittings =
    Set.of(calendar.filter(on => publisher.frequency.follows_sittings() and publisher.sits(on)))
  card = Card(title, sittings, Pace { usual: 2, patience, delays: [] }, today)
  expect card.to_claim().map(it => (it.issue, it.dated))
    == to_claim.map(it => (it.issue, if is_irregular { none } else { some(it.dated) }))
  expect card.entries.filter(it => it.standing is :guessed).map(it => it.issue)
    == guesses.filter(it => it.dated <= end).map(it => it.issue)
  expect card.next().map(it => (it.issue, it.dated))
    == next.map(it => (it.issue, if is_irregular { none } else { some(it.dated) }))
  given_up = ahead.filter(it => not is_irregular and it.dated <= end and it.fate is :written_off)
  expect holdings.gaps(card) == (gaps + given_up).map(it => it.issue)
}

fn can_open_early(frequency: Frequency, rule: VolumeRule) -> Bool {
  rule is :yearly and frequency is not :yearly | :irregular
}

fn compare_every_kind(start: Start, turns: [Turn], canceled_at: Int?, is_backward: Bool) {
  for frequency in Frequency.all {
    for rule in VolumeRule.all {
      for opening in Opening.all {
        if opening is not :late and not can_open_early(frequency, rule) { continue }
        publisher = Publisher { frequency, rule, start: day("2026-12-01") + start.day - 1, opening }
        compare(publisher, turns, canceled_at, is_backward)
      }
    }
  }
}

test "the claims, the gaps and the prediction match what the publisher really did" (
  start: Start,
  turns: Turns,
  canceled_at: u8?,
  is_backward: Bool,
) {
  set_time_limit(120s)
  compare_every_kind(start, turns, canceled_at.map(it => Int(it) % (turns.size + 4)), is_backward)
}

// Random runs are seldom this short, or this quiet around the new year.
test "they match for any two fates in a row, wherever an open volume starts" {
  set_time_limit(120s)
  for first in Fate.all {
    for second in Fate.all {
      for opened_at in 0..4 {
        fates = [Fate.arrives, first, second, :arrives]
        turns = List.filled_by(4, i => Turn { fate: fates[i], opens_volume: i == opened_at })
        compare_every_kind(
          if opened_at % 2 == 0 { :seventh } else { :on_the_28th },
          turns,
          none,
          false,
        )
      }
    }
  }
}

// What a publisher may do at the new year without changing its numbering.
type Slip = ends_late | ends_combined | ends_postponed | opens_early
type SlippedDays = Int where 1 <= it <= 30

test "the next issue is the publisher's own, wherever a copy is dated around the new year" (
  start: Start,
  slipped: SlippedDays,
) {
  set_time_limit(120s)
  new_year = day("2028-01-01")
  for frequency in Frequency.all {
    publisher = Publisher { frequency, rule: :yearly, start: day("2026-12-01") + start.day - 1 }
    calendar = List.filled_by(1200, i => Day(publisher.start + i))
    sittings = Set.of(calendar.filter(on => publisher.sits(on)))
    count = calendar.count(on => on < new_year and publisher.prints_on(on))
    run = publisher.print(List.filled(count, Turn { fate: :arrives, opens_volume: false }))
    for slip in Slip.all {
      at = if slip is :opens_early { count } else { count - 1 }
      var title = publisher.subscribe(none), span = run[at].issue.span()
      if slip is :ends_combined { span = Span { ..span, first: max(span.last - 1, 1) } }
      on_time = at - (span.last - span.first)
      for id, Printed { issue: sent, dated, .. } in run[..on_time] {
        title.check_in(Receipt { id, span: sent.span(), dated, received: dated })
      }

      dated: Day = match slip {
        :ends_late => new_year + slipped
        :ends_postponed => new_year + 10 * slipped
        :ends_combined => max(run[on_time].dated, new_year - slipped)
        :opens_early => new_year - slipped
      }

      if slip is :ends_postponed { title.set_note(span.start(), :postponed(dated)) }
      title.check_in(Receipt { id: at, span, dated, received: dated })
      card = Card(title, sittings, Pace { usual: 2, patience, delays: [] }, max(dated, new_year))
      expect (frequency, slip, card.next()?.issue) == (frequency, slip, some(run[at + 1].issue))
    }
  }
}
