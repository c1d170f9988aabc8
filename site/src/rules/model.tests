// Runs a make-believe publisher, which knows what it really printed and what the post lost. The
// register sees only the copies that arrive, and has to work out the rest.
import ./card { Card }
import ./days { Day }
import ./helpers { day, issue, subscribed }
import ./issues { Issue, Span }
import ./pace { Pace }
import ./schedule { Frequency }
import ./title { Receipt, Title, Volumes }

type Rhythm = weekdays | mondays | sitting_days | seventh_of_month
type Fate = arrives | lost | comes_twice | joins_next

data Printed { issue: Issue, dated: Day }

// This is a Monday, and a sitting day.
const start = "2026-12-07"
const patience = 10

fn sits(on: Day) -> Bool { (on - day(start)) % 21 is 0 | 1 | 3 | 9 }

fn prints_on(rhythm: Rhythm, on: Day) -> Bool {
  match rhythm {
    :weekdays => days.date(on).weekday() <= 5
    :mondays => days.date(on).weekday() == 1
    :sitting_days => sits(on)
    :seventh_of_month => days.date(on).day == 7
  }
}

table frequency_of(rhythm: Rhythm) -> Frequency {
  :weekdays         => :weekdays
  :mondays          => :weekly
  :sitting_days     => :sitting_days
  :seventh_of_month => :monthly
}

fn print_run(rhythm: Rhythm, is_yearly: Bool, count: Int) -> List<Printed> {
  var on = day(start)
  var run: List<Printed> = [Printed { issue: issue(1, 1), dated: on }]
  while run.size < count {
    on += 1
    if not prints_on(rhythm, on) { continue }
    last = copy run[run.size - 1]
    is_new_volume = if is_yearly {
      days.year(on) > days.year(last.dated)
    } else {
      last.issue.number == 3
    }

    next = if is_new_volume {
      issue(last.issue.volume + 1, 1)
    } else {
      issue(last.issue.volume, last.issue.number + 1)
    }

    run.push(Printed { issue: next, dated: on })
  }

  run
}

fn deliver(edit title: Title, run: [Printed], fates: [Fate], is_backward: Bool) -> Set<Issue> {
  var copies = List<Receipt>(), arrived = Set<Issue>()
  for i, fate in fates {
    if fate is :lost { continue }
    (first, next) = (run[i].issue, run[i + 1].issue)
    last = if fate is :joins_next and next.volume == first.volume { next } else { first }
    span = Span { volume: first.volume, first: first.number, last: last.number }
    copies.grow_by(if fate is :comes_twice { 2 } else { 1 }, Receipt {
      id: i,
      span,
      dated: run[i].dated,
      received: run[i].dated,
    })

    arrived.add(first)
    arrived.add(last)
  }

  if is_backward { copies.reverse() }
  for receipt in copies { title.check_in(receipt) }
  arrived
}

test "the claims and the prediction match what the publisher really did" (
  rhythm: Rhythm,
  is_yearly: Bool,
  fates: List<Fate>,
  is_backward: Bool,
) {
  run = print_run(rhythm, is_yearly, fates.size + 4)
  today = run[run.size - 1].dated
  volumes: Volumes = if is_yearly { :yearly } else { :counted(3) }
  var title = subscribed(frequency_of(rhythm), volumes, start)
  arrived = deliver(edit title, run, fates, is_backward)

  sittings = Set.of(List.filled_by(today - day(start) + 1, i => Day(day(start) + i)).filter(sits))
  card = Card(title, sittings, Pace { usual: 2, patience, delays: [] }, today)

  after_latest = run.find_last_where(it => arrived.has(it.issue)).map(i => i + 1) else 0
  missing = run[..after_latest].filter(it => not arrived.has(it.issue))
    + run[after_latest..].filter(it => it.dated + patience <= today)
  expect card.to_claim().map(it => (it.issue, it.dated))
    == missing.map(it => (it.issue, some(it.dated)))
  expect card.next().map(it => (it.issue, it.dated))
    == (run[after_latest].issue, some(run[after_latest].dated))
}
