// Dates and standings, in the words that the screens share.
import locale
import ./rules/breaks { DayOfYear }
import ./rules/card { Card, Entry }
import ./rules/days
import ./rules/schedule { Schedule }
import ./rules/upshot { Upshot }

pub fn date(day: Int) -> Text { locale.date(days.date(day)) }

pub fn month_and_day(day: Int) -> Text { locale.date(days.date(day), :month_and_day) }

// A date within a few months needs no year.
pub fn near_date(day: Int, today: Int) -> Text {
  match day - today {
    -1 => "yesterday"
    0 => "today"
    1 => "tomorrow"
    -150..=150 => month_and_day(day)
    else => date(day)
  }
}

pub fn day_count(count: Int) -> Text { count.with_noun("day", "days") }

// One line on what to expect of an issue that's outstanding.
pub fn outlook(card: Card, entry: Entry) -> Text {
  today = card.today
  if entry.is_to_claim(today) { return "Claim now" }
  if entry.standing is not :awaited and entry.chase_on is some(day) {
    verb = if entry.claims.is_empty() { "Chase" } else { "Chase again" }
    return "{verb} {near_date(day, today)}"
  }

  if card.expected_on(entry) is some(day) { return "Expected {near_date(day, today)}" }
  if card.title.schedule_of(entry.issue).frequency.follows_sittings() {
    "No sitting in sight"
  } else {
    "No fixed date"
  }
}

pub fn schedule(kept: Schedule) -> Text {
  volumes = match kept.volumes {
    :counted(size) => "{size.with_noun("number", "numbers")} to a volume"
    :yearly => "a new volume each year"
    :open => "volumes of any length"
  }

  rests = kept.breaks.map(it => "{day_of_year(it.from)} to {day_of_year(it.to)}").join(" and ")
  "{kept.frequency.label}, {volumes}{if rests.is_empty() { "" } else { ", resting {rests}" }}"
}

fn day_of_year(end: DayOfYear) -> Text { locale.date(end.in_leap_year(), :month_and_day) }

pub fn pattern(card: Card) -> Text {
  subscribed = card.title.pattern
  span = if subscribed.last is some(last) {
    "Taken from {subscribed.original.first.label()} to {last.label()}"
  } else {
    "Taken since {subscribed.original.first.label()}"
  }

  "{schedule(card.schedule())}{if subscribed.runs_on { " · Numbers run on" } else { "" }} · {span}"
}

// What a new pattern or a change would do, if it's anything to ask about.
pub fn warning(upshot: Upshot) -> Text? {
  var lines = List<Text>()
  if upshot.missing > 0 {
    lines.push("That leaves {upshot.missing.with_noun("more issue", "more issues")} missing.")
  }

  if upshot.hidden > 0 {
    lines.push("That takes {upshot.hidden.with_noun("issue", "issues")} off the list of gaps.")
  }

  if upshot.moved > 0 {
    lines.push("That lists {upshot.moved.with_noun("gap", "gaps")} under another volume.")
  }

  if lines.is_empty() { none } else { lines.join(" ") }
}

// Why an issue stands as it does, in a few sentences.
pub fn explain(card: Card, entry: Entry) -> Text {
  match entry.standing {
    :held => "It's on the shelf."
    :written_off => "It has been given up as lost. It's still a gap, but isn't claimed."
    :unpublished => "This number was never published, so it isn't a gap."
    :not_ordered => "It's outside the subscription, so it isn't claimed."
    :skipped => "A later issue has arrived, so this one isn't just slow. {chase(card, entry)}"
    :guessed => "A later volume has begun, and this one may have ended sooner. It's only claimed if you confirm that it was published."
    :awaited | :slow | :overdue => explain_wait(card, entry)
  }
}

fn explain_wait(card: Card, entry: Entry) -> Text {
  dated = entry.dated
    else return if card.title.schedule_of(entry.issue).frequency.follows_sittings() {
      "It isn't due until there's another sitting in the calendar."
    } else {
      "It has no fixed date, so it's only claimed if a later issue arrives first."
    }

  usual = day_count(card.pace.usual)
  delay = if card.pace.delays.is_empty() {
    "the register allows {usual} until it knows {card.title.publisher}"
  } else {
    "{card.title.publisher} usually takes {usual}"
  }

  tense = if entry.standing is :awaited { "is" } else { "was" }
  expected = near_date(dated + card.pace.usual, card.today)
  "It's dated {near_date(dated, card.today)}, and {delay}, so it {tense} expected {expected}. {chase(card, entry)}"
}

fn chase(card: Card, entry: Entry) -> Text {
  if entry.is_to_claim(card.today) { return "A claim is drafted." }
  day = near_date(entry.chase_on else return "", card.today)
  "If it hasn't come, {if entry.claims.is_empty() { "a claim" } else { "a reminder" }} is drafted {day}."
}
