import ./helpers { change, day, issue, receive, record, span, starting_at, subscribed }
import ./pattern { Pattern }

// Lists the slots that haven't arrived, as far as the first that's dated after today.
fn unfilled(title: Title, today: Str, sittings: [Str] = []) -> List<Text> {
  slots(title, Set.of(sittings.map(day)), day(today), day(today))
    .filter(slot => not title.has(slot.issue))
    .map(slot => if slot.dated is some(dated) {
      "{slot.issue.label()} {days.date(dated)}"
    } else {
      slot.issue.label()
    })
}

test "a new title waits for its first issue" {
  title = subscribed(:quarterly, :counted(4), "2027-04-01")
  expect unfilled(title, "2027-03-01") == ["v.1 no.1 2027-04-01"]
}

test "the prediction follows the latest issue's own date, into the next volume" {
  var title = subscribed(:quarterly, :counted(2), "2027-01-01")
  receive(edit title, span(1, 1, 1), "2027-02-10", "2027-02-20")
  expect unfilled(title, "2027-06-01") == ["v.1 no.2 2027-05-10", "v.2 no.1 2027-08-10"]
}

test "a combined issue takes up a turn for each number" {
  var title = subscribed(:monthly, :counted(12), "2027-01-01")
  receive(edit title, span(1, 1, 3), "2027-01-01", "2027-01-09")
  expect unfilled(title, "2027-03-01") == ["v.1 no.4 2027-04-01"]
}

test "a gap can span a whole volume" {
  var title = subscribed(:half_yearly, :counted(2), "2025-01-01")
  receive(edit title, span(1, 1, 1), "2025-01-01", "2025-01-09")
  receive(edit title, span(3, 1, 1), "2027-01-01", "2027-01-09")
  expect unfilled(title, "2027-03-01")
    == ["v.1 no.2 2025-07-01", "v.2 no.1 2026-01-01", "v.2 no.2 2026-07-01", "v.3 no.2 2027-07-01"]
}

test "a missing extra number has no date, since the schedule has no room for it" {
  var title = subscribed(:weekly, :yearly, "2027-01-01")
  receive(edit title, span(1, 1, 1), "2027-01-01", "2027-01-04")
  receive(edit title, span(1, 3, 3), "2027-01-08", "2027-01-11")
  expect unfilled(title, "2027-01-12") == ["v.1 no.2", "v.1 no.4 2027-01-15"]
}

test "a yearly volume turns with the year, and its lost last issue is still noticed" {
  var title = subscribed(:weekly, :yearly, "2026-12-18")
  title.set_pattern(starting_at(title.pattern, issue(1, 51)))
  receive(edit title, span(1, 51, 51), "2026-12-18", "2026-12-21")
  expect unfilled(title, "2026-12-26") == ["v.1 no.52 2026-12-25", "v.2 no.1 2027-01-01"]
  receive(edit title, span(2, 2, 2), "2027-01-08", "2027-01-11")
  expect unfilled(title, "2027-01-12")
    == ["v.1 no.52 2026-12-25", "v.2 no.1 2027-01-01", "v.2 no.3 2027-01-15"]
}

test "a new session's volume leaves no gap behind it" {
  sittings = ["2026-12-17", "2027-01-19", "2027-02-02", "2027-02-03"]
  var title = subscribed(:sitting_days, :open, "2026-12-17")
  receive(edit title, span(1, 1, 1), "2026-12-17", "2026-12-18")
  expect unfilled(title, "2027-01-01", sittings) == ["v.1 no.2 2027-01-19"]
  receive(edit title, span(1, 2, 2), "2027-01-19", "2027-01-20")
  receive(edit title, span(2, 1, 1), "2027-02-02", "2027-02-03")
  expect unfilled(title, "2027-06-01", sittings) == ["v.2 no.2 2027-02-03", "v.2 no.3"]
}

test "a new session's lost first issue isn't also counted as the old session's last" {
  var title = subscribed(:weekly, :open, "2027-01-01")
  receive(edit title, span(1, 1, 1), "2027-01-01", "2027-01-04")
  var later = copy title
  receive(edit title, span(2, 2, 2), "2027-01-15", "2027-01-18")
  expect unfilled(title, "2027-01-18") == ["v.2 no.1 2027-01-08", "v.2 no.3 2027-01-22"]
  receive(edit later, span(2, 2, 2), "2027-01-22", "2027-01-25")
  expect unfilled(later, "2027-01-25")[..2] == ["v.1 no.2 2027-01-08", "v.2 no.1 2027-01-15"]
}

test "each wholly lost open volume takes a turn, and only the turns left over extend the old one" {
  (lost_volumes, lost_first, spare_turns) = (each(0..4), each(0..3), each(0..3))
  var title = subscribed(:weekly, :open, "2027-01-08")
  receive(edit title, span(1, 1, 1), "2027-01-08", "2027-01-10")
  latest = issue(2 + lost_volumes, 1 + lost_first)
  dated = Day(day("2027-01-15") + 7 * (spare_turns + lost_volumes + lost_first))
  title.check_in(Receipt { id: 1, span: latest.span(), dated, received: dated })

  lost = List.filled_by(spare_turns, i => issue(1, 2 + i))
    + List.filled_by(lost_volumes, i => issue(2 + i, 1))
    + List.filled_by(lost_first, i => issue(latest.volume, 1 + i))
  expect dates_before(latest, title, Set())[1..]
    == List.filled_by(lost.size, i => (lost[i], Day.of(day("2027-01-15") + 7 * i)))
}

test "even the first issue waits for a sitting" {
  title = subscribed(:sitting_days, :open, "2027-01-04")
  expect unfilled(title, "2027-01-10", ["2027-02-02"]) == ["v.1 no.1 2027-02-02"]
  expect unfilled(title, "2027-01-10") == ["v.1 no.1"]
}

test "an irregular title has a next number but no date" {
  var title = subscribed(:irregular, :yearly, "2026-05-01")
  receive(edit title, span(1, 1, 2), "2026-05-01", "2026-05-04")
  expect unfilled(title, "2026-12-31") == ["v.1 no.3"]
  expect unfilled(title, "2027-01-01") == ["v.2 no.1"]
}

test "a postponed issue pushes back those after it" {
  var title = subscribed(:monthly, :counted(12), "2027-01-01")
  receive(edit title, span(1, 1, 1), "2027-01-01", "2027-01-09")
  title.set_note(issue(1, 2), :postponed(day("2027-04-15")))
  expect unfilled(title, "2027-05-01") == ["v.1 no.2 2027-04-15", "v.1 no.3 2027-05-15"]
}

test "a postponement still holds once a later issue has come, so it leaves no room for others" {
  var title = subscribed(:monthly, :open, "2027-01-01")
  receive(edit title, span(1, 1, 1), "2027-01-01", "2027-01-09")
  title.set_note(issue(1, 2), :postponed(day("2027-04-15")))
  receive(edit title, span(2, 1, 1), "2027-05-15", "2027-05-20")
  expect unfilled(title, "2027-05-20") == ["v.1 no.2 2027-04-15", "v.2 no.2 2027-06-15"]
}

test "an issue that's postponed into the new year still ends its own year's volume" {
  var title = subscribed(:monthly, :yearly, "2026-11-07")
  receive(edit title, span(1, 1, 1), "2026-11-07", "2026-11-09")
  title.set_note(issue(1, 2), :postponed(day("2027-01-07")))
  expect unfilled(title, "2027-01-20") == ["v.1 no.2 2027-01-07", "v.2 no.1 2027-02-07"]
}

test "nothing is predicted past the subscription's last issue" {
  var title = subscribed(:monthly, :counted(12), "2027-01-01")
  title.set_pattern(Pattern { ..title.pattern, last: issue(1, 2) })
  expect unfilled(title, "2030-01-01") == ["v.1 no.1 2027-01-01", "v.1 no.2 2027-02-01"]
}

test "a short month doesn't move a title off its day of the month" {
  (first, second, third, fourth) = each(
    ("2027-01-28", "2027-02-28", "2027-03-28", "2027-04-28"),
    ("2027-01-29", "2027-02-28", "2027-03-29", "2027-04-29"),
    ("2027-03-30", "2027-04-30", "2027-05-30", "2027-06-30"),
    ("2027-01-31", "2027-02-28", "2027-03-31", "2027-04-30"),
  )
  var title = subscribed(:monthly, :counted(12), first)
  later: List<Text> = ["v.1 no.3 {third}", "v.1 no.4 {fourth}"]
  expect unfilled(title, third)[1..] == ["v.1 no.2 {second}"] + later

  // Nor does the short month's issue when it comes, alone or in a combined one.
  var combined = copy title
  receive(edit title, span(1, 2, 2), second, second)
  expect unfilled(title, third)[1..] == later
  receive(edit combined, span(1, 1, 2), first, second)
  expect unfilled(combined, third) == later
}

test "a month's last day is taken as its end, until a copy shows the title's day" {
  var title = subscribed(:monthly, :counted(12), "2027-02-28")
  receive(edit title, span(1, 1, 1), "2027-02-28", "2027-03-02")
  expect unfilled(title, "2027-03-02") == ["v.1 no.2 2027-03-31"]
  receive(edit title, span(1, 2, 2), "2027-03-28", "2027-04-02")
  expect unfilled(title, "2027-04-02") == ["v.1 no.3 2027-04-28"]
  receive(edit title, span(1, 3, 3), "2027-04-30", "2027-05-02")
  expect unfilled(title, "2027-05-02") == ["v.1 no.4 2027-05-31"]
}

test "a new volume that starts a few days late doesn't make up a last issue for the old one" {
  var title = subscribed(:weekly, :open, "2027-01-01")
  receive(edit title, span(1, 1, 1), "2027-01-01", "2027-01-04")
  var later = copy title
  receive(edit title, span(2, 1, 1), "2027-01-11", "2027-01-14")
  expect unfilled(title, "2027-01-14") == ["v.2 no.2 2027-01-18"]

  // A day more, and it's nearer to the turn after, so one was lost.
  receive(edit later, span(2, 1, 1), "2027-01-12", "2027-01-14")
  expect unfilled(later, "2027-01-14") == ["v.1 no.2 2027-01-08", "v.2 no.2 2027-01-19"]
}

test "nor does a year's last issue that slips into January and starts the new volume" {
  var title = subscribed(:weekly, :yearly, "2026-12-24")
  receive(edit title, span(1, 1, 1), "2026-12-24", "2026-12-28")
  receive(edit title, span(2, 1, 1), "2027-01-02", "2027-01-05")
  expect unfilled(title, "2027-01-05") == ["v.2 no.2 2027-01-09"]
}

test "a recall that isn't in the calendar doesn't hide the last session's lost issue" {
  var title = subscribed(:sitting_days, each(:open, :yearly), "2026-12-16")
  receive(edit title, span(1, 1, 1), "2026-12-16", "2026-12-17")
  receive(edit title, span(2, 1, 1), "2027-01-05", "2027-01-06")
  expect unfilled(title, "2027-01-06", ["2026-12-16", "2026-12-17", "2027-02-02"])
    == ["v.1 no.2 2026-12-17", "v.2 no.2 2027-02-02"]
}

test "a yearly volume whose last issue is dated in January doesn't go on for another year" {
  var title = subscribed(:monthly, :yearly, "2026-01-07")
  receive(edit title, span(1, 1, 11), "2026-01-07", "2026-11-09")
  receive(edit title, span(1, 12, 12), "2027-01-04", "2027-01-09")
  expect unfilled(title, "2027-01-09") == ["v.2 no.1 2027-02-04"]
}

test "nor does one that ends with a double issue for Christmas" {
  var title = subscribed(:weekly, :yearly, "2026-01-02")
  receive(edit title, span(1, 1, 50), "2026-01-02", "2026-12-14")
  receive(edit title, span(1, 51, 52), "2026-12-25", "2026-12-29")
  expect unfilled(title, "2026-12-29") == ["v.2 no.1 2027-01-08"]
}

test "nor does last year's back run, if the calendar only has this year's sittings" {
  var title = subscribed(:sitting_days, :yearly, "2026-02-03")
  receive(edit title, span(1, 1, 2), "2026-02-03", "2027-01-08")
  expect unfilled(title, "2027-01-08", ["2027-02-02", "2027-02-03"])[0].starts_with("v.2 no.1 ")
}

test "a yearly volume that opens in December isn't over at the new year" {
  var title = subscribed(:monthly, :yearly, "2026-01-01")
  receive(edit title, span(1, 1, 12), "2026-01-01", "2026-12-09")
  receive(edit title, span(2, 1, 1), "2026-12-30", "2027-01-02")
  expect unfilled(title, "2027-01-02") == ["v.2 no.2 2027-01-30"]
}

// This began with v.10 no.1 on 30 December 2026, and has it.
fn december_start(frequency: schedule.Frequency) -> Title {
  var title = subscribed(frequency, :yearly, "2026-12-30")
  title.set_pattern(starting_at(title.pattern, issue(10, 1)))
  receive(edit title, span(10, 1, 1), "2026-12-30", "2026-12-30")
  title
}

test "a subscription's first volume is for the coming year if its no.1 is dated in December" {
  var title = december_start(:weekly)
  if each(false, true) {
    receive(edit title, span(9, 2, 2), "2026-01-14", "2027-01-02")
  }

  expect unfilled(title, "2027-01-02").last() == "v.10 no.2 2027-01-06"
  expect unfilled(title, "2027-12-29").last() == "v.11 no.1 2028-01-05"
}

test "a later volume's copy can show that it was for the old year" {
  var title = december_start(:weekly)
  var later = copy title
  receive(edit title, span(11, 1, 1), "2027-01-06", "2027-01-08")
  expect unfilled(title, "2027-01-08") == ["v.11 no.2 2027-01-13"]
  receive(edit later, span(11, 2, 2), "2027-01-13", "2027-01-15")
  expect unfilled(later, "2027-01-15") == ["v.11 no.1 2027-01-06", "v.11 no.3 2027-01-20"]
}

test "one that opens in the next December doesn't, and nor does one that isn't yearly" {
  var title = december_start(:quarterly)
  lost: List<Text> = ["v.10 no.2 2027-03-30", "v.10 no.3 2027-06-30"]
  var counted = copy title
  receive(edit title, span(11, 1, 1), "2027-12-30", "2027-12-30")
  expect unfilled(title, "2027-12-30") == lost + ["v.10 no.4 2027-09-30", "v.11 no.2 2028-03-30"]
  record(edit counted, change(:monthly, :counted(12), issue(11, 1), "2027-09-01"))
  receive(edit counted, span(11, 1, 1), "2027-09-01", "2027-09-01")
  expect unfilled(counted, "2027-09-01") == lost + ["v.11 no.2 2027-10-01"]
}

test "an annual, an irregular title and running numbers keep the year of their December" {
  expect unfilled(december_start(:yearly), "2027-01-02") == ["v.11 no.1 2027-12-30"]
  expect unfilled(december_start(:irregular), "2027-01-02") == ["v.11 no.1"]
  var running = december_start(:weekly)
  running.set_pattern(Pattern { ..running.pattern, runs_on: true })
  expect unfilled(running, "2027-01-02") == ["v.11 no.2 2027-01-06"]
}

test "a change that opens in December is for the coming year if it first makes volumes yearly" {
  (was, number, next): (Volumes, issues.Number, Str) = each(
    (:counted(1), 1, "v.2 no.2 2027-01-06"),
    (:open, 1, "v.2 no.2 2027-01-06"),
    (:open, 2, "v.3 no.1 2027-01-06"),
    (:yearly, 1, "v.3 no.1 2027-01-06"),
  )
  var title = subscribed(:yearly, was, "2025-12-30")
  record(edit title, change(:weekly, :yearly, issue(2, number), "2026-12-30"))
  if each(false, true) {
    receive(edit title, span(2, number, number), "2026-12-30", "2026-12-30")
  }

  expect unfilled(title, "2027-01-02").last() == next
}

test "a back issue gives the subscription's first issue its day of the month, and its year" {
  (first_dated, back_dated, next) = each(
    ("2027-02-28", "2027-01-28", "v.1 no.13 2027-03-28"),
    ("2027-01-05", "2026-11-05", "v.2 no.1 2027-02-05"),
  )
  var title = subscribed(:monthly, :yearly, first_dated)
  title.set_pattern(starting_at(title.pattern, issue(1, 12)))
  receive(edit title, span(1, 11, 11), back_dated, first_dated)
  expect unfilled(title, first_dated)[1] == next
}

test "a yearly volume that's still coming in February is taken to go on" {
  var title = subscribed(:monthly, :yearly, "2026-11-01")
  receive(edit title, span(1, 1, 3), "2026-11-01", "2027-01-09")
  receive(edit title, span(1, 4, 4), "2027-02-01", "2027-02-09")
  expect unfilled(title, "2027-02-09") == ["v.1 no.5 2027-03-01"]
}

test "a quarterly's last issue that's dated in February still ends its own year's volume" {
  var title = subscribed(:quarterly, :yearly, "2026-08-15")
  title.set_pattern(starting_at(title.pattern, issue(9, 3)))
  receive(edit title, span(9, 3, 3), "2026-08-15", "2026-08-20")
  receive(edit title, span(9, 4, 4), "2027-02-10", "2027-02-15")
  expect unfilled(title, "2027-02-15") == ["v.10 no.1 2027-05-10"]
}

test "a late issue keeps its volume's year for just the first turn of any schedule" {
  (frequency, months_apart): (schedule.Frequency, Int) =
    each((:monthly, 1), (:bimonthly, 2), (:quarterly, 3), (:half_yearly, 6), (:yearly, 12))
  month = each(1..13)
  var title = subscribed(frequency, :yearly, "2026-06-10")
  receive(edit title, span(1, 1, 1), "2026-06-10", "2026-06-10")
  dated = "2027-{month.zero_pad(2)}-10"
  receive(edit title, span(1, 2, 2), dated, dated)

  // After that turn, the volume goes on for as long as the new year has dates.
  goes_on = months_apart < month <= 12 - months_apart
  expect unfilled(title, dated)[0].starts_with(if goes_on { "v.1 no.3 " } else { "v.2 no.1 " })
}

test "a skipped first issue isn't dated after the issue that overtook it" {
  var title = subscribed(:sitting_days, :open, "2026-12-01")
  receive(edit title, span(1, 2, 2), "2026-12-02", "2026-12-05")
  expect unfilled(title, "2027-01-08", ["2027-02-02"]) == ["v.1 no.1", "v.1 no.3 2027-02-02"]
}

test "a first issue that's postponed and overtaken doesn't hide the gap after it" {
  var title = subscribed(:monthly, :yearly, "2026-11-01")
  title.set_note(issue(1, 1), :postponed(day("2027-03-01")))
  receive(edit title, span(2, 1, 1), "2027-01-01", "2027-01-05")
  expect unfilled(title, "2027-01-08")
    == ["v.1 no.1 2026-11-01", "v.1 no.2 2026-12-01", "v.2 no.2 2027-02-01"]
}

type DaysOn = Int where 1 <= it <= 200
type Low = Int where 1 <= it <= 4

test "skipped issues and their dates are the same if the subscription began with one of them" (
  later: (Low, Low, DaysOn),
  put_off: DaysOn?,
  sitting_days: List<DaysOn>,
) {
  start = day("2026-09-07")
  (overtaking, dated) = (issue(later.0, later.1 + 2), Day(start + later.2))
  sittings = Set.of(sitting_days.map(it => Day(start + it)))
  for frequency in schedule.Frequency.all {
    for volumes in [Volumes.counted(4), :yearly, :open] {
      var title = subscribed(frequency, volumes, "2026-09-07")
      if put_off is some(days_on) { title.set_note(issue(1, 2), :postponed(start + days_on)) }
      title.check_in(Receipt { id: 0, span: overtaking.span(), dated, received: dated })
      var newer = copy title
      first_dated = frequency.turn_after(start, 7) else start
      newer.set_pattern(starting_at(title.pattern, issue(1, 2), first_dated))
      receive(edit title, span(1, 1, 1), "2026-09-07", "2026-09-07")

      // Without a set count, the older subscription may see no sign of a second issue.
      expected = dates_before(overtaking, title, sittings)[1..]
      if expected.first()?.0 == issue(1, 2) {
        expect dates_before(overtaking, newer, sittings) == expected
      }
    }
  }
}

fn dates_before(end: Issue, title: Title, sittings: Sittings) -> List<(Issue, Day?)> {
  slots(title, sittings, 0, 0).filter(it => it.issue.precedes(end)).map(it => (it.issue, it.dated))
}
