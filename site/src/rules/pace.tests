import ./helpers { day, issue, receive, span, starting_at, subscribed }

fn figures(delays: [Delay]) -> (Int, Int) {
  pace = learn(delays)
  (pace.usual, pace.patience)
}

test "the page is cautious until it has seen five arrivals" {
  expect figures([]) == (7, 21)
  expect figures([2, 2, 2, 2]) == (2, 21)
  expect figures([40]) == (40, 60)
  expect figures([2, 2, 2, 2, 2]) == (2, 5)
}

test "one straggler in ten changes nothing, but two do" {
  expect figures([4, 90, 3, 5, 4, 4, 6, 3, 4, 5]) == (4, 9)
  expect figures([4, 30, 3, 5, 4, 4, 20, 3, 4, 5]) == (4, 23)
}

test "only ordinary arrivals teach anything" {
  var title = subscribed(:monthly, :counted(12), "2026-02-01")
  title.set_pattern(starting_at(title.pattern, issue(1, 2)))
  receive(edit title, span(1, 1, 1), "2026-01-01", "2026-02-02")  // A back issue.
  receive(edit title, span(1, 2, 2), "2026-02-01", "2026-02-06")
  receive(edit title, span(1, 2, 2), "2026-02-01", "2026-02-27")  // A duplicate.
  receive(edit title, span(1, 4, 4), "2026-04-01", "2026-03-30")  // It came early.
  receive(edit title, span(1, 3, 3), "2026-03-01", "2026-04-20")  // A replacement.
  receive(edit title, span(1, 5, 6), "2026-05-01", "2026-06-09")  // A combined issue.
  expect of_publisher([title], "Government Printer").delays == [5, 0]
}

test "a publisher's titles are pooled, and its oldest arrivals are forgotten" {
  var daily = subscribed(:weekdays, :open, "2026-01-01")
  for n in 1..=30 {
    daily.check_in(Receipt { id: n, span: span(1, n, n), dated: 100 * n, received: 101 * n })
  }

  var monthly = subscribed(:monthly, :open, "2026-01-01")
  receive(edit monthly, span(1, 1, 1), "2026-01-01", "2026-01-03")
  var other = monthly
  other.publisher = "Someone Else"
  delays = of_publisher([monthly, daily, other], "Government Printer").delays
  expect delays == List.filled_by(19, i => Delay(12 + i)) + [2]
}

test "a copy is backlog only if it's dated before its title was added, and logged from that day on" {
  (dated, received, delays): (Str, Str, List<Delay>) = each(
    ("2027-01-04", "2027-01-07", [3]),
    ("2027-01-07", "2027-01-08", []),
    ("2027-01-07", "2027-02-01", []),
    ("2027-01-08", "2027-01-10", [2]),
  )
  pattern = subscribed(:weekly, :open, dated).pattern
  var title = Title(1, "Gazette", "Printer", pattern, added: day("2027-01-08"))
  receive(edit title, span(1, 1, 1), dated, received)
  expect of_publisher([title], "Printer").delays == delays
}
