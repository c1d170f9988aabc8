import ./helpers { day, issue, receive, span, starting_at, subscribed }
import ./holdings
import ./pattern { Pattern }
import ./title { Note }

// This publisher usually takes 5 days, and is chased after 12.
fn paced_card(title: Title, today: Str, sittings: [Str] = []) -> Card {
  Card(title, Set.of(sittings.map(day)), Pace { usual: 5, patience: 12, delays: [] }, day(today))
}

fn numbers_due(title: Title, today: Str, sittings: [Str] = []) -> List<Int> {
  paced_card(title, today, sittings).to_claim().map(entry => Int(entry.issue.number))
}

fn monthly() -> Title {
  var title = subscribed(:monthly, :counted(12), "2027-01-01")
  receive(edit title, span(1, 1, 1), "2027-01-01", "2027-01-06")
  title
}

test "an issue is expected, then slow, and then overdue and claimed" {
  (today, standing, numbers): (Str, Standing, List<Int>) = each(
    ("2027-02-06", :awaited, []),
    ("2027-02-07", :slow, []),
    ("2027-02-12", :slow, []),
    ("2027-02-13", :overdue, [2]),
  )
  expect paced_card(monthly(), today).next()?.standing == standing
  expect numbers_due(monthly(), today) == numbers
}

test "a skipped issue is claimed at once, until it turns up" {
  var title = subscribed(:weekdays, :yearly, "2027-03-01")
  receive(edit title, span(1, 2, 2), "2027-03-02", "2027-03-03")
  expect paced_card(title, "2027-03-03").entry(issue(1, 1))?.standing == :skipped
  expect paced_card(title, "2027-03-03").next()?.issue == issue(1, 3)
  expect numbers_due(title, "2027-03-03") == [1]
  receive(edit title, span(1, 1, 2), "2027-03-01", "2027-03-03")
  expect numbers_due(title, "2027-03-03") == []
}

test "a mistyped number doesn't draft claims for issues that are still to come" {
  var title = monthly()
  receive(edit title, span(1, 11, 11), "2027-11-01", "2027-02-06")
  expect numbers_due(title, "2027-02-06") == [2]
}

test "a claim is repeated after three weeks" {
  var title = monthly()
  title.set_pattern(Pattern { ..title.pattern, last: issue(1, 2) })
  title.record_claim(issue(1, 2), day("2027-02-13"))
  expect numbers_due(title, "2027-03-05") == []
  expect paced_card(title, "2027-03-05").awaiting_answer().size == 1
  expect numbers_due(title, "2027-03-06") == [2]
  expect paced_card(title, "2027-03-06").awaiting_answer().is_empty()
}

test "a note stops the claim, and the prediction moves on" {
  var title = monthly()
  title.set_note(issue(1, 2), each(:unpublished, :written_off))
  expect numbers_due(title, "2027-02-20") == []
  expect paced_card(title, "2027-02-20").next()?.issue == issue(1, 3)
}

test "a postponed issue is left alone even when it's overtaken" {
  var title = monthly()
  title.set_note(issue(1, 2), :postponed(day("2027-03-20")))
  receive(edit title, span(1, 3, 3), "2027-03-01", "2027-03-06")
  expect numbers_due(title, "2027-03-31") == []
  expect numbers_due(title, "2027-04-01") == [2]
}

test "nothing falls due in a recess, or for an irregular title" {
  var debates = subscribed(:sitting_days, :open, "2027-01-05")
  receive(edit debates, span(1, 1, 1), "2027-01-05", "2027-01-06")
  expect numbers_due(debates, "2027-09-01", ["2027-01-05", "2027-09-14"]) == []
  expect numbers_due(debates, "2027-09-01", ["2027-01-05", "2027-01-06"]) == [2]
  expect numbers_due(subscribed(:irregular, :open, "2020-01-01"), "2027-09-01") == []
}

test "a back issue is held, but the numbers after it were never ordered" {
  var title = subscribed(:monthly, :counted(12), "2027-04-01")
  title.set_pattern(starting_at(title.pattern, issue(1, 4)))
  receive(edit title, span(1, 1, 1), "2027-01-01", "2027-04-02")
  receive(edit title, span(1, 4, 4), "2027-04-01", "2027-04-05")
  expect paced_card(title, "2027-04-05").entries[..4].map(entry => entry.standing)
    == [:held, :not_ordered, :not_ordered, :held]
  expect numbers_due(title, "2027-04-05") == []
}

test "a combined issue with more numbers than the session has days leaves nothing to claim" {
  var debates = subscribed(:sitting_days, :open, "2027-03-02")
  receive(edit debates, span(1, 1, 3), "2027-03-02", "2027-03-05")
  expect numbers_due(debates, "2027-04-05", ["2027-03-02", "2027-03-03"]) == []
}

// This lacks nos. 2 to 5 of its first volume, if it came out every week.
fn cut_short() -> Title {
  var title = subscribed(:weekly, :open, "2027-01-08")
  receive(edit title, span(1, 1, 1), "2027-01-08", "2027-01-10")
  receive(edit title, span(2, 1, 1), "2027-02-12", "2027-02-14")
  title
}

fn guessed(title: Title) -> List<Int> {
  paced_card(title, "2027-02-14").entries
    .filter(entry => entry.standing is :guessed)
    .map(entry => Int(entry.issue.number))
}

test "news of a number settles the guesses below it, unless it was never published" {
  (note, numbers, guesses): (Note?, List<Int>, List<Int>) = each(
    (none, [], [2, 3, 4, 5]),
    (:confirmed, [2, 3], [4, 5]),
    (:written_off, [2], [4, 5]),
    (:postponed(day("2027-03-01")), [2], [4, 5]),
    (:unpublished, [], [2, 4, 5]),
  )
  var title = cut_short()
  title.set_note(issue(1, 3), note)
  expect (numbers_due(title, "2027-02-14"), guessed(title)) == (numbers, guesses)
}

test "a guess that was claimed before is neither chased again nor awaiting an answer" {
  var title = cut_short()
  title.record_claim(issue(1, 2), day(each("2027-01-20", "2027-02-10")))
  card = paced_card(title, "2027-02-14")
  expect (card.to_claim() + card.awaiting_answer() + card.too_early_to_claim()).is_empty()
  expect guessed(title) == [2, 3, 4, 5]
}

test "the subscription's first issue is no guess, nor is a number outside the subscription" {
  var title = cut_short()
  (first, last) = (issue(1, 3), issue(1, 4))
  title.set_pattern(Pattern { ..starting_at(title.pattern, first, day("2027-01-22")), last })
  expect (numbers_due(title, "2027-02-14"), guessed(title)) == ([3], [4])
}

test "a confirmed issue is still claimed when a postponement takes its date" {
  var title = cut_short()
  title.set_note(issue(1, 5), :confirmed)
  title.set_note(issue(1, 2), :postponed(day("2027-02-05")))
  expect numbers_due(title, "2027-02-14") == [3, 4, 5]
}

type Few = Int where 1 <= it <= 9
type Several = List<Few> where 1 <= it.size <= 8

test "each number that arrives settles one sitting, and just the sittings left over are claimed" (
  weeks_apart: Several,
  copy_sizes: Several,
  is_weekly: Bool,
) {
  opening = day("2027-03-02")
  sittings = List.filled_by(weeks_apart.size, i => Day(opening + 7 * weeks_apart[..i].sum()))
  var title =
    subscribed(if is_weekly { :sitting_weeks } else { :sitting_days }, :open, "2027-03-02")
  var arrived = 0
  for id, size in copy_sizes {
    dated = sittings[min(arrived, sittings.size - 1)]
    title.check_in(Receipt {
      id,
      span: span(1, arrived + 1, arrived + size),
      dated,
      received: dated,
    })

    arrived += size
  }

  card = Card(title, Set.of(sittings), pace.learn([]), day("2030-01-01"))
  expect card.to_claim().filter_map(it => it.dated) == sittings[min(arrived, sittings.size)..]
}

test "a confirmed issue stays lacking and claimed, whatever dates the later volumes turn out to have" (
  confirmed: Few,
  later: (Few, Few, Few),
  is_yearly: Bool,
) {
  (overtaking, dated) = (issue(later.0 + 1, later.1), Day(day("2026-12-01") + 7 * later.2))
  for frequency in schedule.Frequency.all {
    var title = subscribed(frequency, if is_yearly { :yearly } else { :open }, "2026-12-01")
    title.set_note(issue(1, confirmed), :confirmed)
    title.check_in(Receipt { id: 0, span: overtaking.span(), dated, received: dated })
    card = Card(title, Set(), pace.learn([]), dated)
    owed = List.filled_by(confirmed, i => issue(1, i + 1))
    expect card.to_claim().map(it => it.issue).filter(it => it.volume == 1) == owed
    expect holdings.gaps(card)[..confirmed] == owed
  }
}
