import time
import ./breaks { Break, DayOfYear }
import ./card { Card }
import ./days { Day }
import ./holdings
import ./issues { Issue, Number, Span, Volume }
import ./pace
import ./pattern { Pattern }
import ./register { Register }
import ./schedule { Frequency, Schedule, Volumes }
import ./title { Receipt, Title }

pub fn day(text: Str) -> Day {
  date = time.Date.parse(text) else panic("that isn't a date")
  days.of(date) else panic("that date is out of range")
}

pub fn issue(volume: Volume, number: Number) -> Issue { Issue { volume, number } }

pub fn span(volume: Volume, first: Number, last: Number) -> Span { Span { volume, first, last } }

// Each end is written as in "12-24".
pub fn resting(from: Str, to: Str) -> Break {
  Break { from: day_of_year(from), to: day_of_year(to) }
}

fn day_of_year(text: Str) -> DayOfYear {
  date = days.date(day("2000-{text}"))
  DayOfYear { month: date.month, day: date.day }
}

pub fn change(frequency: Frequency, volumes: Volumes, first: Issue, first_dated: Str) -> Schedule {
  Schedule { frequency, volumes, first, first_dated: day(first_dated) }
}

pub fn pattern_of(
  frequency: Frequency,
  volumes: Volumes,
  first: Issue,
  first_dated: Str,
  breaks: [Break] = [],
) -> Pattern {
  Pattern { original: Schedule { ..change(frequency, volumes, first, first_dated), breaks } }
}

// A title whose subscription starts with v.1 no.1.
pub fn subscribed(frequency: Frequency, volumes: Volumes, first_dated: Str) -> Title {
  pattern = pattern_of(frequency, volumes, issue(1, 1), first_dated)
  Title(1, "The Gazette", "Government Printer", pattern)
}

// The same pattern from another first issue, which may have another date.
pub fn starting_at(pattern: Pattern, first: Issue, dated: Day? = none) -> Pattern {
  first_dated = dated else pattern.original.first_dated
  Pattern { ..pattern, original: Schedule { ..pattern.original, first, first_dated } }
}

pub fn record(edit title: Title, new: Schedule) {
  title.set_changes(title.changes_after(none, new))
}

// Adds a title on its first issue's date.
pub fn add(edit register: Register, name: Str, publisher: Str, pattern: Pattern) -> Int {
  register.add_title(name, publisher, pattern, pattern.original.first_dated)
}

pub fn receive(edit title: Title, carried: Span, dated: Str, received: Str) {
  id = title.receipts.size
  title.check_in(Receipt { id, span: carried, dated: day(dated), received: day(received) })
}

// Its publisher's pace is learned from this title alone.
pub fn card_on(title: Title, today: Str, sittings: [Str] = []) -> Card {
  Card(title, Set.of(sittings.map(day)), pace.of_publisher([title], title.publisher), day(today))
}

// What the title holds, and what it lacks.
pub fn statements(title: Title, today: Str = "2030-01-01") -> (Text, Text) {
  drawn = card_on(title, today)
  (holdings.held(drawn).text(), holdings.lacking(drawn).text())
}

// The issues that a letter would ask for.
pub fn drafted(title: Title, today: Str) -> List<Text> {
  card_on(title, today).to_claim().map(it => it.issue.label())
}

pub fn next_on(title: Title, today: Str) -> Text {
  next = card_on(title, today).next() else return "none"
  "{next.issue.label()} {next.dated.map(days.written) else "undated"}"
}
