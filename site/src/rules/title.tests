import ./fit { Misfit }
import ./helpers { day, issue, receive, span, starting_at, subscribed }

test "a combined issue fills each number that it carries" {
  var title = subscribed(:monthly, :counted(12), "2027-01-01")
  receive(edit title, span(1, 2, 4), "2027-02-01", "2027-02-09")
  expect title.filled().keys() == [issue(1, 2), issue(1, 3), issue(1, 4)]
}

test "a duplicate fills nothing, until the first copy is taken out" {
  var title = subscribed(:monthly, :counted(12), "2027-01-01")
  receive(edit title, span(1, 1, 1), "2027-01-01", "2027-01-09")
  receive(edit title, span(1, 1, 1), "2027-01-01", "2027-01-20")
  expect title.filled().values().map(it => it.received) == [day("2027-01-09")]
  title.remove_receipt(0)
  expect title.filled().values().map(it => it.received) == [day("2027-01-20")]
}

test "a volume that's centuries away is refused, from either side" {
  var title = subscribed(:monthly, :counted(12), "2027-01-01")
  expect receive(edit title, span(2027, 1, 1), "2027-01-01", "2027-01-09") fails Misfit.far_volume
  receive(edit title, span(1, 1, 1), "2027-01-01", "2027-01-09")
  far = starting_at(title.pattern, issue(2027, 1))
  expect title.set_pattern(far) fails Misfit.far_volume
}

test "a claim is recorded once a day" {
  var title = subscribed(:monthly, :counted(12), "2027-01-01")
  for sent in [5, 5, 30] { title.record_claim(issue(1, 1), sent) }
  expect title.claims.get(issue(1, 1)) == [5, 30]
}

test "a number may be 9,999 from the title's first, on either side, and no further" {
  var title = subscribed(:weekly, :open, "2027-01-01")
  title.set_pattern(starting_at(title.pattern, issue(1, 53_120)))
  expect fit.copy_misfit(title, span(1, 43_121, 63_119)) is none
  expect fit.copy_misfit(title, span(1, 43_120, 53_120)) == :far_number
  expect fit.copy_misfit(title, span(1, 53_120, 63_120)) == :far_number
  receive(edit title, span(1, 53_120, 53_120), "2027-01-01", "2027-01-09")
  far = starting_at(title.pattern, issue(1, 43_120))
  expect title.set_pattern(far) fails Misfit.far_number
}
