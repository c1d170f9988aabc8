// Titles whose numbers run on across volumes.
import ./card { Card }
import ./fit { Misfit }
import ./helpers {
  card_on, change, day, drafted, issue, next_on, receive, record, span, starting_at, statements,
  subscribed,
}
import ./issues { Span }
import ./pattern { Pattern }
import ./schedule
import ./title { Title }

// A running number is never a guess, so each reading checks that too.
fn sure_statements(title: Title, today: Str) -> (Text, Text) {
  expect card_on(title, today).questions().is_empty()
  statements(title, today)
}

fn run_on(edit title: Title) {
  title.set_pattern(Pattern { ..title.pattern, runs_on: true })
}

// This has just its first issue.
fn gazette(frequency: schedule.Frequency = :weekly) -> Title {
  var title = subscribed(frequency, :yearly, "2026-12-18")
  title.set_pattern(Pattern { ..starting_at(title.pattern, issue(61, 53_120)), runs_on: true })
  receive(edit title, span(61, 53_120, 53_120), "2026-12-18", "2026-12-20")
  title
}

test "a gazette's numbers run on into the new year's volume" {
  var title = gazette()
  receive(edit title, span(61, 53_121, 53_121), "2026-12-25", "2026-12-28")
  expect next_on(title, "2026-12-28") == "v.62 no.53122 1 January 2027"
  receive(edit title, span(62, 53_122, 53_122), "2027-01-01", "2027-01-04")
  expect sure_statements(title, "2027-01-04") == ("v.61:no.53120-53121; v.62:no.53122", "")
  expect drafted(title, "2027-01-04").is_empty()

  (carried, misfit): (Span, Misfit?) = each(
    (span(62, 53_122, 53_122), none),
    (span(61, 53_122, 53_122), :numbers_clash),
    (span(61, 53_123, 53_123), :numbers_clash),
    (span(62, 53_121, 53_122), :numbers_clash),
    (span(62, 53_119, 53_119), :numbers_clash),
    (span(62, 63_120, 63_120), :far_number),
  )
  expect fit.copy_misfit(title, carried) == misfit
}

test "a copy fills its number whichever volume was predicted, and keeps its claim" {
  var title = gazette()
  receive(edit title, span(62, 53_123, 53_123), "2027-01-08", "2027-01-11")
  expect sure_statements(title, "2027-01-11").1 == "v.61:no.53121, v.62:no.53122"
  expect drafted(title, "2027-01-11") == ["v.61 no.53121", "v.62 no.53122"]
  for entry in card_on(title, "2027-01-11").to_claim() {
    title.record_claim(entry.issue, day("2027-01-11"))
  }

  receive(edit title, span(61, 53_122, 53_122), "2026-12-31", "2027-01-15")
  expect sure_statements(title, "2027-01-15")
    == ("v.61:no.53120,53122; v.62:no.53123", "v.61:no.53121")
  expect card_on(title, "2027-01-15").entry(issue(61, 53_122))?.claims == [day("2027-01-11")]
  expect drafted(title, "2027-02-01") == ["v.61 no.53121"]
}

test "a note and a claim follow a number that moves to another volume" {
  var title = gazette()
  title.record_claim(issue(61, 53_121), day("2027-01-15"))
  title.set_note(issue(61, 53_121), :postponed(day("2027-01-05")))
  expect next_on(title, "2027-01-15") == "v.62 no.53121 5 January 2027"
  expect not drafted(title, "2027-02-04").has("v.62 no.53121")
  expect drafted(title, "2027-02-05").has("v.62 no.53121")
  title.set_note(issue(62, 53_121), none)
  expect next_on(title, "2027-01-15") == "v.61 no.53121 25 December 2026"
}

test "a missing number is never shown out of order" {
  var title = gazette()
  receive(edit title, span(61, 53_124, 53_124), "2027-01-15", "2027-01-18")
  expect sure_statements(title, "2027-01-18").1 == "v.61:no.53121-53123"
  expect next_on(title, "2027-01-18") == "v.62 no.53125 22 January 2027"

  var early = gazette()
  receive(edit early, span(62, 53_121, 53_121), "2026-12-22", "2026-12-23")
  expect next_on(early, "2026-12-23") == "v.62 no.53122 29 December 2026"
}

test "a year with no sittings passes over a volume, and an undated next issue is in today's" {
  expect card_on(gazette(:sitting_days), "2027-06-01", ["2028-02-01"]).next()?.issue
    == issue(63, 53_121)
  expect next_on(gazette(:irregular), "2026-12-31") == "v.61 no.53121 undated"
  expect next_on(gazette(:irregular), "2027-01-01") == "v.62 no.53121 undated"
}

test "a volume that opens in January after a year off is that year's" {
  var title = gazette()
  receive(edit title, span(62, 53_121, 53_121), "2028-01-07", "2028-01-10")
  expect next_on(title, "2028-01-10") == "v.62 no.53122 14 January 2028"
}

test "a subscription ends at its last number, whichever volume that's in" {
  var title = gazette()
  title.set_pattern(Pattern { ..title.pattern, last: issue(each(61, 62, 63), 53_122) })
  expect drafted(title, "2029-01-01") == ["v.61 no.53121", "v.62 no.53122"]
}

test "the numbering ends at 99,999" {
  var title = subscribed(:weekly, :open, "2027-01-01")
  title.set_pattern(Pattern { ..starting_at(title.pattern, issue(1, 99_998)), runs_on: true })
  expect drafted(title, "2029-01-01") == ["v.1 no.99998", "v.1 no.99999"]
}

test "a change can't have a count, or put a number out of order, and nor can a copy after it" {
  var title = gazette()
  expect record(
    edit title,
    change(:monthly, :counted(12), issue(62, 1), "2027-02-01"),
  ) fails Misfit.counted
  expect record(
    edit title,
    change(:monthly, :open, issue(62, 53_120), "2027-02-01"),
  ) fails Misfit.numbers_clash
  record(edit title, change(:monthly, :open, issue(62, 53_124), "2027-02-01"))
  expect fit.copy_misfit(title, span(61, 53_124, 53_124)) == :numbers_clash
  expect drafted(title, "2027-03-22")
    == ["v.61 no.53121", "v.62 no.53122", "v.62 no.53123", "v.62 no.53124", "v.62 no.53125"]
}

fn restarting() -> Title {
  var title = subscribed(:weekly, :open, "2027-01-08")
  title.set_pattern(starting_at(title.pattern, issue(3, 40)))
  receive(edit title, span(3, 40, 40), "2027-01-08", "2027-01-10")
  receive(edit title, span(4, 43, 43), "2027-02-12", "2027-02-14")
  title
}

test "a title can be told that its numbers run on, unless one of them has come twice" {
  var title = restarting()
  run_on(edit title)
  expect sure_statements(title, "2027-02-14") == ("v.3:no.40, v.4:no.43", "v.3:no.41-42")
  expect drafted(title, "2027-02-14") == ["v.3 no.41", "v.3 no.42"]

  var other = subscribed(:weekly, :open, "2027-01-08")
  for volume in 1..=2 {
    receive(edit other, span(volume, 1, 1), "2027-01-08", "2027-01-10")
  }

  expect run_on(edit other) fails Misfit.numbers_clash
}

test "what was recorded under two volumes is brought together, and no gap is hidden" {
  var title = restarting()
  (one, other) = each((3, 4), (4, 3))
  title.set_note(issue(one, 41), :unpublished)
  title.set_note(issue(other, 41), :written_off)
  for (volume, sent) in [(4, 9), (4, 7), (3, 9), (3, 5)] {
    title.record_claim(issue(volume, 42), sent)
  }

  run_on(edit title)
  expect sure_statements(title, "2027-02-14").1 == "v.3:no.41-42"
  expect card_on(title, "2027-02-14").entry(issue(3, 42))?.claims == [5, 7, 9]
}
