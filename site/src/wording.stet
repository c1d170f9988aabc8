// Dates and standings, in the words that the screens share.
import locale
import ./rules/card { Card, Entry }
import ./rules/days

pub fn date(day: Int) -> Text { locale.date(days.date(day)) }

pub fn month_and_day(day: Int) -> Text { locale.date(days.date(day), :month_and_day) }

// A date within a few months needs no year.
pub fn near_date(day: Int, today: Int) -> Text {
  match day - today {
    -1 => "yesterday"
    0 => "today"
    1 => "tomorrow"
    -150..=150 => month_and_day(day)
    else => date(day)
  }
}

pub fn day_count(count: Int) -> Text { count.with_noun("day", "days") }

// One line on what to expect of an issue that's outstanding.
pub fn outlook(card: Card, entry: Entry) -> Text {
  today = card.today
  if entry.is_to_claim(today) { return "Claim now" }
  if entry.standing is not :awaited and entry.chase_on is some(day) {
    verb = if entry.claims.is_empty() { "Chase" } else { "Chase again" }
    return "{verb} {near_date(day, today)}"
  }

  if card.expected_on(entry) is some(day) { return "Expected {near_date(day, today)}" }
  if card.title.pattern.frequency.follows_sittings() {
    "No sitting in sight"
  } else {
    "No fixed date"
  }
}
