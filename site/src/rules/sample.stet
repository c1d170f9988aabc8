// A made-up library for the first visit. It's built around today's date, so that it always has
// something expected, something slow, something overdue and something skipped.
import random
import time
import ./days { Day }
import ./issues { Issue, Span, Volume }
import ./pattern { Pattern }
import ./register { Register }
import ./schedule { Frequency, Schedule, Volumes }
import ./sequence { Slot }

// What went wrong with an issue.
type Mishap = lost | claimed | replaced | written_off | unpublished | doubled | combined

// Each issue takes `delay` days to come, or up to `spread` more. A mishap's number counts back from
// the latest issue that should have come, which is 0.
data Story {
  name: Text,
  publisher: Text,
  pattern: Pattern,
  delay: Int,
  spread: Int,
  mishaps: List<(Int, Mishap)> = [],
}

pub fn library(today: Day) -> Register {
  build(today) catch _ { panic("the sample breaks the register's rules") }
}

fn build(today: Day) -> Register {
  var register = Register()
  register.library = "Westmark Legislative Library"
  register.is_sample = true
  for day in new_year(today, -1)..new_year(today, 2) {
    if is_sitting_day(day) { register.sittings.add(day) }
  }

  for story in stories(today) {
    register.set_email(story.publisher, "serials@{initials(story.publisher)}.example")
    tell(edit register, story, today)
  }

  add_committee_reports(edit register, today)
  register
}

fn stories(today: Day) -> List<Story> {
  last_year = new_year(today, -1)
  first_friday = last_year + (4 - days.weekday(last_year)).floor_mod(7)
  [
    Story {
      name: "Westmark Gazette",
      publisher: "Government Printer",
      pattern: pattern(:weekly, :yearly, 141, first_friday),
      delay: 3,
      spread: 3,
      mishaps: [(2, :lost), (9, :doubled), (21, :replaced), (33, :written_off)],
    },
    Story {
      name: "Debates of the Assembly",
      publisher: "Hansard Office",
      pattern: pattern(:sitting_days, :yearly, 58, last_year),
      delay: 1,
      spread: 2,
      mishaps: [(4, :claimed), (13, :combined), (27, :unpublished)],
    },
    Story {
      name: "Bills Digest",
      publisher: "Hansard Office",
      pattern: pattern(:sitting_weeks, :yearly, 12, first_friday),
      delay: 1,
      spread: 3,
    },
    Story {
      name: "Public Finance Monitor",
      publisher: "Institute of Public Finance",
      pattern: pattern(:monthly, :counted(12), 23, months_before(today - 24, 30)),
      delay: 7,
      spread: 6,
      mishaps: [(0, :lost), (12, :combined)],
    },
    Story {
      name: "Statistical Bulletin",
      publisher: "Office of Statistics",
      pattern: pattern(:fortnightly, :counted(26), 7, today - 8 - 14 * 34),
      delay: 4,
      spread: 3,
      mishaps: [(0, :lost)],
    },
    Story {
      name: "Journal of Parliamentary Law",
      publisher: "Aldgate Law Press",
      pattern: pattern(:quarterly, :counted(4), 14, months_before(today - 18, 66)),
      delay: 22,
      spread: 14,
      mishaps: [(6, :written_off), (11, :combined)],
    },
  ]
}

fn pattern(frequency: Frequency, volumes: Volumes, volume: Volume, first_dated: Day) -> Pattern {
  first = Issue { volume, number: 1 }
  Pattern { original: Schedule { frequency, volumes, first, first_dated } }
}

fn tell(edit register: Register, story: Story, today: Day) {
  id = register.add_title(
    story.name, story.publisher, story.pattern, story.pattern.original.first_dated,
  )
  title = register.titles[register.titles.size - 1]
  slots = sequence.slots(title, register.sittings, today, today)
    .filter(slot => (slot.dated else today) + story.delay + story.spread <= today)

  var rng = random.new(u64(story.name.size)), is_combined_with_last = false
  for i, Slot { issue, dated, .. } in slots {
    day = dated else continue
    if replace(edit is_combined_with_last, false) { continue }
    arrival = day + story.delay + min(rng.below(story.spread + 1), rng.below(story.spread + 2))
    mishap = story.mishaps.first_where(it => it.0 == slots.size - 1 - i)?.1

    // A volume's last issue would only be a guess, and the story needs it claimed.
    if mishap is some(:lost | :claimed) and slots.get(i + 1)?.issue.number == 1 {
      register.set_note(id, issue, :confirmed)
    }

    match mishap {
      none => register.check_in(id, issue.span(), day, arrival)
      some(:lost) => {}
      some(:claimed) => register.record_claim(id, issue, max(today - 6, arrival))
      some(:written_off) => register.set_note(id, issue, :written_off)
      some(:unpublished) => register.set_note(id, issue, :unpublished)
      some(:replaced) => {
        register.record_claim(id, issue, arrival + 8)
        register.check_in(id, issue.span(), day, arrival + 19)
      }
      some(:doubled) => for late in [0, 2] {
        register.check_in(id, issue.span(), day, arrival + late)
      }
      some(:combined) => {
        next = slots[i + 1]
        is_combined_with_last = next.issue.volume == issue.volume
        last = if is_combined_with_last { next } else { slots[i] }
        span = Span { ..issue.span(), last: last.issue.number }
        register.check_in(id, span, day, (last.dated else day) + story.delay)
      }
    }
  }
}

fn add_committee_reports(edit register: Register, today: Day) {
  reports = pattern(:irregular, :open, 31, today - 290)
  id = register.add_title(
    "Public Accounts Committee Reports",
    "Government Printer",
    reports,
    reports.original.first_dated,
  )
  for i, age in [290, 251, 240, 166, 118, 97, 41, 12] {
    register.check_in(id, Issue { volume: 31, number: i + 1 }.span(), today - age, today - age + 4)
  }
}

// The Assembly sits from Tuesday to Thursday, three weeks in four, apart from winter and summer.
fn is_sitting_day(day: Day) -> Bool {
  week = (day - new_year(day, 0) - days.weekday(day) + 10) / 7
  1 <= days.weekday(day) <= 3 and week is 3..=27 | 37..=51 and week % 4 != 0
}

fn new_year(day: Day, years_on: Int) -> Day {
  (time.Date.of(days.year(day) + years_on, 1, 1) else panic("the year is in range")).day_number()
}

fn months_before(day: Day, months: Int) -> Day {
  // A date that every month has keeps the whole run on one day of the month.
  date = days.date(day)
  (date.with_day(min(date.day, 27)).plus_months(-months)
    else panic("the year is in range")).day_number()
}

fn initials(name: Str) -> Text {
  name.lower_ascii().words().list().map(word => Text(word.first_bytes(1))).join("")
}
