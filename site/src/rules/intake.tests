import ./helpers { day, issue, receive, span, subscribed }
import ./pace

// This has nos. 1 and 3.
fn monthly() -> Card {
  var title = subscribed(:monthly, :counted(12), "2027-01-01")
  receive(edit title, span(1, 1, 1), "2027-01-01", "2027-01-06")
  receive(edit title, span(1, 3, 3), "2027-03-01", "2027-03-06")
  Card(title, Set(), pace.learn([]), day("2027-06-10"))
}

fn plan_for(
  volume: Str,
  numbers: Str,
  dated: Str = "2027-06-01",
  received: Str = "2027-06-10",
) -> Plan {
  slip = Slip {
    volume,
    numbers,
    dated: time.Date.parse(dated),
    received: time.Date.parse(received),
  }

  plan(monthly(), Set(), slip)
}

test "a plan says what's filled, what's repeated and what's newly skipped" {
  expect plan_for("1", "6").skips == [issue(1, 4), issue(1, 5)]
  combined = plan_for(" 1 ", "2/3")
  expect (combined.fills, combined.repeats) == ([issue(1, 2)], [issue(1, 3)])
  expect combined.skips.is_empty()
}

test "a slip with a mistake is refused" {
  expect plan_for("", "6") fails Problem.volume
  expect plan_for("1", "6/5") fails Problem.numbers
  expect plan_for("2027", "6") fails Problem.far_volume
  expect plan_for("1", "10001") fails Problem.far_number
  expect plan_for("1", "6", dated: "0027-06-01") fails Problem.no_date
  expect plan_for("1", "6", dated: "2072-06-01") fails Problem.far_date
  expect plan_for("1", "6", received: "") fails Problem.no_arrival
  expect plan_for("1", "6", received: "2027-06-11") fails Problem.future_arrival
}

test "a date is offered for up to a year ahead" {
  expect likely_date(monthly(), Set(), issue(1, 2)) == day("2027-02-01")
  expect likely_date(monthly(), Set(), issue(2, 1)) == day("2028-01-01")
  expect likely_date(monthly(), Set(), issue(3, 1)) is none
}

test "a new volume's guesses count as skips, in case its number is mistyped" {
  var title = subscribed(:weekly, :open, "2027-01-08")
  receive(edit title, span(1, 1, 1), "2027-01-08", "2027-01-10")
  today = day("2027-01-29")
  slip = Slip { volume: "2", numbers: "1", dated: days.date(today), received: days.date(today) }
  expect plan(Card(title, Set(), pace.learn([]), today), Set(), slip).skips
    == [issue(1, 2), issue(1, 3)]
}
