import ./helpers { card_on, day, issue, next_on, pattern_of, receive, resting, span, subscribed }
import ./holdings
import ./schedule { Frequency }
import ./title { Title }

fn rested(frequency: Frequency, first_dated: Str, breaks: [Break]) -> Title {
  Title(1, "Gazette", "Printer", pattern_of(frequency, :open, issue(1, 1), first_dated, breaks))
}

fn second_date(title: Title, sittings: [Str] = []) -> Day? {
  card_on(title, "2027-12-31", sittings).entries[1].dated
}

test "a break includes both ends, and may cross the new year or be one day long" {
  (from, to, inside, outside) = each(
    ("07-01", "08-31", ["2027-07-01", "2030-08-31"], ["2027-06-30", "2027-09-01"]),
    ("12-24", "01-02", ["2026-12-24", "2027-01-02"], ["2026-12-23", "2027-01-03"]),
    ("02-29", "02-29", ["2028-02-29", "2032-02-29"], ["2027-02-28", "2027-03-01"]),
    ("03-20", "03-10", ["2027-03-10", "2027-03-20"], ["2027-03-11", "2027-03-19"]),
  )
  expect inside.all(it => cover([resting(from, to)], day(it)))
  expect not outside.any(it => cover([resting(from, to)], day(it)))
}

fn summer_journal() -> Title {
  pattern =
    pattern_of(:monthly, :counted(10), issue(5, 6), "2027-06-01", [resting("07-01", "08-31")])
  var title = Title(1, "Journal", "Printer", pattern)
  receive(edit title, span(5, 6, 6), "2027-06-01", "2027-06-08")
  title
}

test "a journal that rests in summer isn't chased for July and August" {
  title = summer_journal()
  expect next_on(title, "2027-08-25") == "v.5 no.7 1 September 2027"
  expect card_on(title, each("2027-08-25", "2027-09-21")).to_claim().is_empty()
  expect card_on(title, "2027-09-22").to_claim().map(it => it.issue) == [issue(5, 7)]
}

test "a copy's date stands in a break, and gives the day of the month" {
  var title = summer_journal()
  receive(edit title, span(5, 7, 7), "2027-07-05", "2027-07-12")
  expect card_on(title, "2027-07-12").entry(issue(5, 7))?.dated == day("2027-07-05")
  expect next_on(title, "2027-07-12") == "v.5 no.8 5 September 2027"
}

test "a combined issue's later number takes the turn after the break" {
  var title = summer_journal()
  receive(edit title, span(5, 6, 7), "2027-06-01", "2027-06-09")
  expect next_on(title, "2027-07-12") == "v.5 no.8 1 October 2027"
}

fn christmas_weekly() -> Title {
  pattern = pattern_of(:weekly, :yearly, issue(9, 50), "2026-12-11", [resting("12-24", "01-02")])
  var title = Title(1, "Gazette", "Printer", pattern)
  receive(edit title, span(9, 50, 50), "2026-12-11", "2026-12-14")
  title
}

test "a Christmas break leaves no gap, claim or question" {
  var title = christmas_weekly()
  receive(edit title, span(9, 51, 51), "2026-12-18", "2026-12-21")
  expect next_on(title, "2026-12-21") == "v.10 no.1 8 January 2027"
  receive(edit title, span(10, 1, 1), "2027-01-08", "2027-01-11")
  card = card_on(title, "2027-01-11")
  expect holdings.held(card).text() == "v.9:no.50-51; v.10:no.1"
  expect holdings.gaps(card).is_empty() and card.to_claim().is_empty()
  expect card.questions().is_empty()
}

test "a postponement stands in a break" {
  var title = christmas_weekly()
  title.set_note(issue(9, 51), :postponed(day("2026-12-28")))
  expect next_on(title, "2026-12-21") == "v.9 no.51 28 December 2026"
}

test "a first date stands in a break, unless a weekend has moved it" {
  (first_dated, expected) = each(("2027-07-02", "2 July"), ("2027-07-03", "1 September"))
  title = rested(:weekdays, first_dated, [resting("07-01", "08-31")])
  expect next_on(title, "2027-07-01") == "v.1 no.1 {expected} 2027"
}

test "a title keeps its day through breaks that overlap, and weekends and recesses still apply" {
  summer = [resting("07-15", "09-03"), resting("07-01", "07-20")]
  expect second_date(rested(:weekdays, "2027-06-30", summer)) == day("2027-09-06")
  expect second_date(rested(:fortnightly, "2027-06-18", summer)) == day("2027-09-10")
  expect second_date(rested(:monthly, "2027-01-30", [resting("02-01", "02-29")]))
    == day("2027-03-30")

  sittings = ["2027-06-29", "2027-07-06", "2027-09-15"]
  expect second_date(rested(:sitting_days, "2027-06-29", summer), sittings) == day("2027-09-15")
  expect second_date(rested(:sitting_weeks, "2027-07-02", summer), sittings) == day("2027-09-17")
}

test "the next issue has no date if the breaks leave no turn, however long a turn takes" {
  expect second_date(rested(:yearly, "2027-07-01", [resting("07-01", "08-31")])) is none
  all_year = [resting("01-01", "06-30"), resting("07-01", "12-31")]
  expect second_date(rested(:weekdays, "2027-07-01", all_year)) is none
  expect second_date(rested(:weekly, "2027-07-02", [resting("03-01", "02-28")]))
    == day("2036-02-29")
}

test "with no turn left, a combined issue doesn't take another copy's date from a break" {
  var title = rested(:yearly, "2027-07-01", [resting("07-01", "08-31")])
  receive(edit title, span(1, 1, 1), "2027-07-01", "2027-07-05")
  receive(edit title, span(1, 1, 2), "2027-07-02", "2027-07-06")
  expect second_date(title) == day("2027-07-02")
}
