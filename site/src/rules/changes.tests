// A title's changes of schedule, from its records to its card and its statement.
import ./card { Card }
import ./days
import ./fit { Misfit }
import ./helpers {
  card_on, change, day, issue, receive, record, resting, span, starting_at, statements, subscribed,
}
import ./issues
import ./pace
import ./pattern { Pattern }
import ./schedule { Schedule }
import ./title { Title }

fn lines(entries: [card.Entry]) -> List<Text> {
  entries.map(it => "{it.issue.label()} {it.dated.map(on => "{days.date(on)}") else "undated"}")
}

fn drafted_with_dates(title: Title, today: Str) -> List<Text> {
  lines(card_on(title, today).to_claim())
}

fn unfilled(title: Title, today: Str) -> List<Text> {
  lines(card_on(title, today).entries.filter(it => it.standing is not :held))
}

test "a quarterly that turns monthly keeps one statement, and gets no false claim" {
  var title = subscribed(:quarterly, :counted(4), "2025-01-01")
  for i in 0..8 {
    (number, month) = (i % 4 + 1, "{2025 + i / 4}-{(i % 4 * 3 + 1).zero_pad(2)}")
    receive(edit title, span(i / 4 + 1, number, number), "{month}-01", "{month}-10")
  }

  record(edit title, change(:monthly, :counted(12), issue(3, 1), "2027-01-15"))
  expect statements(title, "2026-12-20") == ("v.1-2", "")
  expect drafted_with_dates(title, "2026-12-20").is_empty()
  expect unfilled(title, "2026-12-20")[0] == "v.3 no.1 2027-01-15"

  receive(edit title, span(3, 1, 1), "2027-01-15", "2027-01-24")
  receive(edit title, span(3, 3, 3), "2027-03-15", "2027-03-24")
  expect statements(title, "2027-03-24") == ("v.1-2; v.3:no.1,3", "v.3:no.2")
  expect drafted_with_dates(title, "2027-03-24") == ["v.3 no.2 2027-02-15"]

  receive(edit title, span(3, 1, 4), "2027-01-15", "2027-04-24")
  expect statements(title, "2027-04-24") == ("v.1-2; v.3:no.1-4", "")
  receive(edit title, span(3, 5, 12), "2027-05-15", "2027-12-24")
  expect statements(title, "2027-12-24") == ("v.1-3", "")
}

// This has nos. 1, 2 and 4.
fn weekly() -> Title {
  var title = subscribed(:weekly, :yearly, "2027-01-08")
  receive(edit title, span(1, 1, 1), "2027-01-08", "2027-01-10")
  receive(edit title, span(1, 2, 2), "2027-01-15", "2027-01-17")
  receive(edit title, span(1, 4, 4), "2027-01-29", "2027-01-31")
  title
}

test "a change in mid-volume leaves the issues before it on their own schedule" {
  var title = weekly()
  record(edit title, change(:monthly, :yearly, issue(1, 6), "2027-03-01"))
  expect drafted_with_dates(title, "2027-03-10") == ["v.1 no.3 2027-01-22", "v.1 no.5 2027-02-05"]
  expect statements(title, "2027-03-10").1 == "v.1:no.3"
  record(edit title, change(:fortnightly, :yearly, issue(1, 8), "2027-05-07"))
  expect unfilled(title, "2027-05-01")[2..6]
    == ["v.1 no.6 2027-03-01", "v.1 no.7 2027-04-01", "v.1 no.8 2027-05-07", "v.1 no.9 2027-05-21"]
}

test "the schedules have to rise in both issue and date, and start within their counts" {
  var title = weekly()
  record(edit title, change(:monthly, :yearly, issue(1, 6), "2027-03-01"))
  (first, dated, misfit): (issues.Issue, Str, Misfit?) = each(
    (issue(1, 5), "2027-04-01", :dates_dont_rise),
    (issue(1, 6), "2027-04-01", :issues_dont_rise),
    (issue(1, 8), "2027-02-20", :dates_dont_rise),
    (issue(1, 8), "2027-03-01", :dates_dont_rise),
    (issue(1, 1), "2027-02-01", :issues_dont_rise),
    (issue(1, 2), "2027-01-08", :dates_dont_rise),
    (issue(1, 13), "2027-04-01", :past_count),
    (issue(2027, 1), "2027-04-01", :far_volume),
    (issue(1, 12), "2027-03-02", none),
    (issue(1, 5), "2027-02-28", none),
  )
  changes = title.changes_after(none, change(:monthly, :counted(12), first, dated))
  expect fit.misfit(title, title.pattern, changes) == misfit
  expect title.set_pattern(starting_at(title.pattern, issue(1, 6))) fails Misfit.issues_dont_rise
}

test "nothing is predicted on or after a change's date, whatever the change's own date becomes" {
  var title = weekly()
  record(
    edit title,
    change(each(:monthly, :irregular, :sitting_days), :yearly, issue(1, 8), "2027-02-19"),
  )
  if each(true, false) { title.set_note(issue(1, 8), :postponed(day("2027-06-01"))) }
  if each(true, false) {
    receive(edit title, span(1, 8, 8), "2027-05-01", "2027-05-02")
  }

  expect unfilled(title, "2027-05-02")[1..4]
    == ["v.1 no.5 2027-02-05", "v.1 no.6 2027-02-12", "v.1 no.7 undated"]
}

test "a change's first issue waits for a weekday, stands in a break and can be postponed" {
  var title = weekly()
  daily = change(:weekdays, :yearly, issue(1, 5), "2027-02-06")
  record(edit title, daily)
  expect unfilled(title, "2027-02-01")[1] == "v.1 no.5 2027-02-08"
  title.set_changes([
    Schedule { ..daily, first_dated: day("2027-02-05"), breaks: [resting("02-01", "02-28")] },
  ])
  expect unfilled(title, "2027-02-01")[1..3] == ["v.1 no.5 2027-02-05", "v.1 no.6 2027-03-01"]
  title.set_note(issue(1, 5), :postponed(day("2027-03-03")))
  expect unfilled(title, "2027-02-01")[1..3] == ["v.1 no.5 2027-03-03", "v.1 no.6 2027-03-04"]
}

test "a change's first issue takes its own date inside a combined issue, unless that's past" {
  var title = weekly()
  record(edit title, change(:monthly, :yearly, issue(1, 6), "2027-03-01"))
  (dated, next) = each(("2027-02-05", "2027-04-01"), ("2027-03-05", "2027-05-05"))
  receive(edit title, span(1, 5, 6), dated, dated)
  expect unfilled(title, "2027-03-10")[1] == "v.1 no.7 {next}"
}

test "a change's first issue is no guess, and nor are the numbers below it" {
  var title = weekly()
  record(edit title, change(:monthly, :open, issue(1, 6), "2027-03-01"))
  receive(edit title, span(2, 1, 1), "2027-05-01", "2027-05-02")
  card = card_on(title, "2027-05-02")
  expect card.to_claim().map(it => Int(it.issue.number)) == [3, 5, 6]
  expect lines(card.questions()[0].guesses) == ["v.1 no.7 2027-04-01"]
}

test "a change isn't taken for the old schedule's last issue, come out late" {
  var title = subscribed(:quarterly, each(:yearly, :open), "2026-09-01")
  receive(edit title, span(1, 1, 1), "2026-09-01", "2026-09-05")
  record(edit title, change(:monthly, :yearly, issue(2, 1), "2027-01-01"))
  expect unfilled(title, "2026-10-01") == ["v.1 no.2 2026-12-01", "v.2 no.1 2027-01-01"]
}

test "a volume ends by the rule of the last schedule that begins in it" {
  var title = subscribed(:monthly, :counted(12), "2026-10-15")
  receive(edit title, span(1, 1, 3), "2026-10-15", "2026-12-20")
  var yearly = copy title
  record(edit title, change(:quarterly, :counted(5), issue(1, 4), "2027-01-15"))
  receive(edit title, span(1, 4, 5), "2027-01-15", "2027-04-20")
  expect statements(title, "2027-04-20") == ("v.1", "")
  expect unfilled(title, "2027-04-20") == ["v.2 no.1 2027-07-15"]

  record(edit yearly, change(:half_yearly, :yearly, issue(1, 4), "2027-01-15"))
  expect unfilled(yearly, "2027-12-01")
    == ["v.1 no.4 2027-01-15", "v.1 no.5 2027-07-15", "v.2 no.1 2028-01-15"]
}

test "a change brings its own day of the month" {
  var title = subscribed(:quarterly, :open, "2026-11-28")
  receive(edit title, span(1, 1, 1), "2026-11-28", "2026-12-01")
  record(edit title, change(:monthly, :open, issue(1, 2), "2027-02-28"))
  expect unfilled(title, "2027-02-01") == ["v.1 no.2 2027-02-28", "v.1 no.3 2027-03-31"]
}

test "only the issues of a regular schedule teach the delay" {
  var title = subscribed(:irregular, :open, "2027-01-01")
  title.set_changes([
    change(:monthly, :open, issue(1, 2), "2027-02-01"),
    change(:irregular, :open, issue(1, 3), "2027-03-01"),
  ])
  for n in 1..=3 {
    receive(edit title, span(1, n, n), "2027-0{n}-01", "2027-0{n}-1{n}")
  }

  expect card_on(title, "2027-04-01").pace.delays == [11]
}

// Its no.1, of 1 October, is postponed past the change on 1 January. It's overdue on 5 February.
fn held_up(runs_on: Bool) -> Title {
  var title = subscribed(:monthly, :open, "2027-10-01")
  title.set_pattern(Pattern { ..title.pattern, runs_on })
  record(edit title, change(:quarterly, :open, issue(1, 4), "2028-01-01"))
  title.set_note(issue(1, 1), :postponed(day("2028-01-15")))
  title
}

// The day on which each of nos. 2 to 4 is chased, if the publisher is given 21 days.
fn chased(title: Title) -> List<Text> {
  Card(title, Set(), pace.learn([]), day("2028-01-20")).entries[1..4]
    .map(it => it.chase_on.map(on => "{days.date(on)}") else "never")
}

test "the issues after one that's postponed past a change keep their dates, and wait for it" {
  var title = held_up(each(false, true))
  expect unfilled(title, "2027-12-27")[1..4]
    == ["v.1 no.2 2027-11-01", "v.1 no.3 2027-12-01", "v.1 no.4 2028-01-01"]
  expect chased(title) == ["2028-02-05", "2028-02-05", "2028-02-05"]

  // A second postponement only holds up what comes after it.
  title.set_note(issue(1, 3), :postponed(day("2028-02-01")))
  expect chased(title) == ["2028-02-05", "2028-02-22", "2028-02-22"]
  title.set_note(issue(1, 1), each(none, :written_off))
  expect chased(title) == ["2027-11-22", "2028-02-22", "2028-02-22"]
}

test "they wait though it has come, unless it came before the change after all" {
  var title = held_up(each(false, true))
  (received, first_chased) =
    each(("2028-01-17", "2028-02-05"), ("2028-01-01", "2028-02-05"), ("2027-12-31", "2027-11-22"))
  receive(edit title, span(1, 1, 1), "2027-10-01", received)
  expect chased(title)[0] == first_chased
}

test "a later number that's combined with it ends the wait" {
  var title = held_up(each(false, true))
  receive(edit title, span(1, 1, 2), "2027-10-01", "2028-01-17")
  expect chased(title) == ["never", "2027-12-22", "2028-01-22"]
}

test "a letter that's sent again waits too" {
  var title = held_up(each(false, true))
  title.record_claim(issue(1, 2), day("2027-11-22"))
  expect card_on(title, "2028-02-04").to_claim_again(day("2027-11-22")).is_empty()
  expect lines(card_on(title, "2028-02-05").to_claim_again(day("2027-11-22")))
    == ["v.1 no.2 2027-11-01"]
}
