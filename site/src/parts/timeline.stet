// A strip of the last eight weeks and the next four, with a mark on the date of each issue.
import locale
import ../library
import ../rules/card { Card, Standing }
import ../rules/days
import ../wording

const days_back = 56
const days_on = 28

fn is_in_view(day: Int, today: Int) -> Bool { today - days_back <= day <= today + days_on }

// How far along the strip the middle of a day is, in percent.
fn place(day: Int, today: Int) -> F64 {
  (F64((day - today).clamp(-days_back, days_on) + days_back) + 0.5) * day_width
}

const day_width = 100.0 / F64(days_back + days_on + 1)

pub view Timeline(card: Card) {
  today = card.today

  <div class="strip" aria-hidden="true">
    if card.schedule().frequency.follows_sittings() {
      for day in library.register.sittings if is_in_view(day, today) {
        <span class="sitting" style.left="{place(day, today)}%" style.width="{day_width}%"></span>
      }
    }
    <span class="today" style.left="{place(today, today)}%"></span>
    if card.next() is some(next)
        and next.dated is some(dated)
        and is_in_view(dated, today)
        and next.allowed_until is some(end) {
      start = place(dated, today)
      <span
        class="wait"
        class.runs-on={not is_in_view(end, today)}
        data-standing={next.standing.name}
        style.left="{start}%"
        style.width="{place(end, today) - start}%"
      ></span>
    }
    for entry in card.entries if is_in_view(entry.dated else days.first_day, today) {
      dated = entry.dated else continue
      <span
        class="mark"
        data-standing={entry.standing.name}
        data-tip="{entry.issue.label()}, {wording.month_and_day(dated)}: {entry.standing.label}"
        style.left="{place(dated, today)}%"
      ></span>
    }
  </div>
}

// The names of the months, to go above the strips.
pub view Scale(today: Int) {
  <div class="scale" aria-hidden="true">
    for day in today - days_back..today + days_on - 4 if days.date(day).day == 1 {
      <span class="month" style.left="{place(day, today)}%">
        {locale.date(days.date(day), :short_month)}
      </span>
    }
    <span class="now" style.left="{place(today, today)}%">"Today"</span>
  </div>
}

pub view Legend() {
  <p class="legend" aria-hidden="true">
    for standing in [Standing.held, :awaited, :slow, :overdue, :skipped, :guessed] {
      <span><span class="mark" data-standing={standing.name}></span>{standing.label}</span>
    }
    <span><span class="wait" data-standing="awaited"></span>"Time allowed"</span>
    <span><span class="sitting"></span>"Sitting day"</span>
  </p>
}
