// Runs a make-believe publisher day by day, through changes of schedule and breaks, with or without
// running numbers. Then it tries the rules that must hold on histories that make no sense at all.
import time
import ./breaks { Break, DayOfYear }
import ./card { Card, Entry }
import ./days { Day }
import ./fit { max_volumes_apart }
import ./helpers { day, issue }
import ./holdings
import ./issues { Issue, Span }
import ./letters
import ./pace { Pace }
import ./pattern { Pattern }
import ./schedule { Frequency, Schedule, Volumes }
import ./sent
import ./subscription { VolumeRule }
import ./title { Note, Receipt, Title }

type Few = Int where 1 <= it <= 5
type Length = Int where 1 <= it <= 400
type Rests = List<Break> where it.size <= 2

// A schedule, and about how many days it lasts. It only `opens_volume` where its publisher is free
// to.
data Era {
  frequency: Frequency,
  rule: VolumeRule,
  count: Few,
  rests: Rests,
  length: Length,
  opens_volume: Bool,
}

type Eras = List<Era> where 1 <= it.size <= 4

// `year` is the one that its volume is for, if volumes are yearly.
data Printed { issue: Issue, dated: Day, year: Int }

const start: Day = 20_790  // 3 December 2026
const patience = 10

fn sits(on: Int) -> Bool { on % 21 is 0 | 1 | 5 | 12 }

fn model_card(title: Title, today: Day) -> Card {
  calendar = List.filled_by(2200, i => Day(start + i)).filter(sits)
  Card(title, Set.of(calendar), Pace { usual: 2, patience, delays: [] }, today)
}

fn is_resting(rests: [Break], on: Day) -> Bool {
  place = DayOfYear { month: days.date(on).month, day: days.date(on).day }
  rests.any(it => ordinal(it.from, place) <= ordinal(it.from, it.to))
}

// How far `end` is past `from`, going round a year in which each month has 31 days.
fn ordinal(from: DayOfYear, end: DayOfYear) -> Int {
  (31 * (end.month - from.month) + end.day - from.day).floor_mod(372)
}

fn is_turn(frequency: Frequency, began: Day, on: Day) -> Bool {
  weekday = days.date(on).weekday()
  match frequency {
    :weekdays => weekday <= 5
    :weekly => (on - began) % 7 == 0
    :fortnightly => (on - began) % 14 == 0
    :monthly => is_its_date(began, on, 1)
    :bimonthly => is_its_date(began, on, 2)
    :quarterly => is_its_date(began, on, 3)
    :half_yearly => is_its_date(began, on, 6)
    :yearly => is_its_date(began, on, 12)
    :sitting_days => sits(on)
    :sitting_weeks =>
      (on - began) % 7 == 0 and [1, 2, 3, 4, 5, 6, 7].any(it => sits(on - weekday + it))
    :irregular => on == began
  }
}

fn is_its_date(began: Day, on: Day, months_apart: Int) -> Bool {
  (first, date) = (days.date(began), days.date(on))
  usual = if days.date(began + 1).day == 1 { 31 } else { first.day }
  (date.month - first.month) % months_apart == 0
    and (date.day == usual or (days.date(on + 1).day == 1 and date.day < usual))
}

fn Era.volumes(self, least_count: Int, runs_on: Bool) -> Volumes {
  match @rule {
    :counted if not runs_on => :counted(max(@count, least_count))
    :open => :open
    else => :yearly
  }
}

fn following(last: Printed, on: Day, volumes: Volumes, opens: Bool, runs_on: Bool) -> Issue {
  years_on = max(days.year(on) - last.year, 0)
  volumes_on = match volumes {
    :counted(size) => Int(last.issue.number == size)
    :yearly => if runs_on { years_on } else { min(years_on, 1) }
    :open => Int(opens)
  }

  issue(
    last.issue.volume + volumes_on,
    if volumes_on > 0 and not runs_on { 1 } else { last.issue.number + 1 },
  )
}

// When volumes first become yearly, a no.1 in December is for the coming year.
fn first_year(new: Schedule, earlier: [Schedule], run: [Printed], runs_on: Bool) -> Int {
  time.Date { year, month, .. } = days.date(new.first_dated)
  if new.frequency is :yearly or runs_on { return year }
  if earlier.last()?.volumes == :yearly { return max(year, run[run.size - 1].year) }
  year + Int(month == 12 and new.first.number == 1 and new.frequency is not :irregular)
}

fn publish(eras: [Era], runs_on: Bool) -> (List<Schedule>, List<Printed>, Day) {
  var schedules = List<Schedule>(), run = List<Printed>(), on = start, next_era = start
  while schedules.size < eras.size or on < next_era {
    // A volume that's any further from the first is refused.
    if run.last()?.issue.volume == 1 + max_volumes_apart { break }

    if on >= next_era and eras.get(schedules.size) is some(era) and is_turn(era.frequency, on, on) {
      first = if run.last() is some(last) {
        following(last, on, schedules[schedules.size - 1].volumes, era.opens_volume, runs_on)
      } else {
        issue(1, if runs_on { 53_120 } else { 1 })
      }

      // A count can't be over 366, so a longer volume goes on uncounted.
      volumes = if first.number > 366 and era.rule is :counted {
        Volumes.yearly
      } else {
        era.volumes(min(first.number, 366), runs_on)
      }

      new = Schedule {
        frequency: era.frequency,
        volumes,
        first,
        first_dated: on,
        breaks: era.rests,
      }

      run.push(Printed { issue: first, dated: on, year: first_year(new, schedules, run, runs_on) })
      schedules.push(new)
      next_era = on + era.length
    } else if schedules.last() is some(now)
        and is_turn(now.frequency, now.first_dated, on)
        and not is_resting(now.breaks, on) {
      last = run[run.size - 1]
      run.push(Printed {
        issue: following(last, on, now.volumes, false, runs_on),
        dated: on,
        year: max(days.year(on), last.year),
      })
    }

    on += 1
  }

  (schedules, run, on - 1)
}

fn title_with(original: Schedule, runs_on: Bool) -> Title {
  Title(1, "Gazette", "Printer", Pattern { original, runs_on })
}

// `comes` says in turn whether each issue arrives, and starts over when it runs out.
test "the card, the claims and the gaps match a publisher that changes its schedule and rests" (
  eras: Eras,
  runs_on: Bool,
  comes: List<Bool>,
) {
  set_time_limit(120s)
  (schedules, run, today) = publish(eras, runs_on)
  var title = title_with(schedules[0], runs_on), arrived = List<Issue>()
  title.set_changes(schedules[1..])
  for id, Printed { issue: sent, dated, .. } in run {
    if comes.is_empty() or not comes[id % comes.size] { continue }
    title.check_in(Receipt { id, span: sent.span(), dated, received: dated })
    arrived.push(sent)
  }

  // An irregular issue has no date until it comes.
  undated = schedules
    .filter(it => it.frequency is :irregular and not arrived.has(it.first))
    .map(it => it.first)
  card = model_card(title, today)
  expect card.entries[..run.size].map(it => (it.issue, it.dated))
    == run.map(it => (it.issue, if undated.has(it.issue) { none } else { some(it.dated) }))

  latest = arrived.last() else issue(1, 1)
  lost = run.filter(it => not arrived.has(it.issue))
  known = arrived + schedules.map(it => it.first)
  guesses = lost.map(it => it.issue).filter(missing => {
    rule = schedules.filter(it => it.first.volume <= missing.volume).last()?.volumes
    not runs_on
      and rule is not some(:counted(_))
      and missing.number > 1
      and missing.volume < latest.volume
      and not known.any(it => it.volume == missing.volume and it.number >= missing.number)
  })

  due = lost.filter(
    it => it.issue.precedes(latest) or (not undated.has(it.issue) and it.dated + patience <= today)
  )
  expect card.to_claim().map(it => it.issue)
    == due.map(it => it.issue).filter(it => not guesses.has(it))
  expect card.questions().flat_map(it => it.guesses).map(it => it.issue) == guesses
  expect holdings.gaps(card) == lost.map(it => it.issue).filter(it => it.precedes(latest))
}

// Where numbers run on, these overlap from one volume to the next, so that some are refused.
data Place { volume: Few, number: Few, days_on: Length }

fn Place.issue(self, runs_on: Bool) -> Issue {
  issue(@volume, if runs_on { 4 * @volume + @number } else { @number })
}

type Event = copy_of(Place, Bool) | note(Place, Note) | postponement(Place) | change(Place, Era)
type Events = List<Event> where it.size <= 14

fn Era.from(self, place: Place, runs_on: Bool) -> Schedule {
  first = place.issue(runs_on)
  volumes = @volumes(first.number, runs_on)
  Schedule {
    frequency: @frequency,
    volumes,
    first,
    first_dated: start + 150 * place.volume + place.days_on,
    breaks: @rests,
  }
}

// Whatever is refused is left out.
fn Event.happen(self, edit title: Title) {
  runs_on = title.pattern.runs_on
  match self {
    :copy_of(place, is_combined) => {
      Issue { volume, number } = place.issue(runs_on)
      (span, dated) = (
        Span { volume, first: number, last: number + Int(is_combined) },
        start + 150 * volume + place.days_on,
      )
      title.check_in(Receipt { id: title.receipts.size, span, dated, received: dated }) catch _ {
        return
      }
    }
    :note(place, note) => title.set_note(place.issue(runs_on), note)
    :postponement(place) =>
      title.set_note(place.issue(runs_on), :postponed(start + 3 * place.days_on))
    :change(place, era) => title.set_changes(
      title.changes_after(none, era.from(place, runs_on))
    ) catch _ {
      return
    }
  }
}

fn muddle(original: Era, number: Few, events: [Event], runs_on: Bool) -> Title {
  var title = title_with(original.from(Place { volume: 1, number, days_on: 1 }, runs_on), runs_on)
  for event in events { event.happen(edit title) }
  title
}

// Each issue's date, and whether it's a gap and a question.
fn answers_up_to(end: Issue, card: Card) -> List<(Issue, Day?, Bool, Bool)> {
  gaps = holdings.gaps(card)
  card.entries
    .filter(it => not end.precedes(it.issue))
    .map(it => (it.issue, it.dated, gaps.has(it.issue), it.standing is :guessed))
}

test "recording a change alters no date, gap or question up to the last held issue before it" (
  original: (Era, Few),
  events: Events,
  changes: [(Place, Era); 6],
  runs_on: Bool,
) {
  set_time_limit(120s)
  title = muddle(original.0, original.1, events, runs_on)
  before = model_card(title, start + 900)
  for (place, era) in changes {
    var changed = copy title
    Event.change(place, era).happen(edit changed)
    held = before.entries.last_where(
      it => it.standing is :held and it.issue.precedes(place.issue(runs_on))
    )
    if held is some(last) and changed != title {
      expect answers_up_to(last.issue, model_card(changed, start + 900))
        == answers_up_to(last.issue, before)
    }
  }
}

// The dates that the clerk typed for an issue, or for a combined issue that carries it.
fn typed_dates(title: Title, entry: Entry) -> List<Day> {
  schedules = [title.pattern.original] + title.changes
  title.copies_of(entry.issue).map(it => it.dated)
    + schedules.filter(it => it.first == entry.issue).map(it => it.first_dated)
    + [title.postponed_to(entry.issue)].filter_map(it => it)
}

test "no issue is dated in a break unless that date was typed, and no number that came is wanted" (
  original: (Era, Few),
  events: Events,
  runs_on: Bool,
) {
  set_time_limit(120s)
  title = muddle(original.0, original.1, events, runs_on)
  card = model_card(title, start + 900)
  for entry in card.entries {
    rests = title.changes.filter(it => not entry.issue.precedes(it.first)).last()?.breaks
      else title.pattern.original.breaks
    if entry.dated is some(dated) and is_resting(rests, dated) {
      expect typed_dates(title, entry).has(dated)
    }
  }

  for wanted in holdings.gaps(card) + card.to_claim().map(it => it.issue) {
    expect not (runs_on
      and title.receipts.any(it => it.span.first <= wanted.number <= it.span.last))
  }
}

test "a letter that's sent again has those of its issues that a first letter would have today" (
  original: (Era, Few),
  events: Events,
  claims: [(Place, Few); 12],
  waited: Length,
  runs_on: Bool,
) {
  set_time_limit(120s)
  (unclaimed, today) = (muddle(original.0, original.1, events, runs_on), start + 500 + waited)
  var title = copy unclaimed
  for (place, days_ago) in claims {
    title.record_claim(place.issue(runs_on), today - days_ago + 1)
  }

  (card, due) =
    (model_card(title, today), model_card(unclaimed, today).to_claim().map(it => it.issue))
  for picked in sent.letters([title]) {
    asked = claims.filter(it => today - it.1 + 1 == picked.day).map(it => it.0.issue(runs_on))
    requests = letters.draft_again(picked, [card])?.requests else []
    expect requests.map(it => it.entry.issue) == due.filter(
      it => asked.any(other => other == it or (runs_on and other.number == it.number))
    )
  }
}
