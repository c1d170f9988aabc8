// The legislature's calendar, which decides when some titles are due.
import icons { Icon }
import locale
import time
import ../library
import ../parts/frame { Frame }
import ../rules/days
import ../rules/schedule
import ../wording

view Sittings() at "/sittings" in Frame {
  var year = days.year(library.today)

  live sitting_count = library.register.sittings.count(day => days.year(day) == @year)

  <title>"Sittings · Arrival Register"</title>
  <header>
    <hgroup>
      <h1>"Sittings"</h1>
      <p>
        "Some titles only appear while the legislature sits. Nothing of theirs falls due in a recess."
      </p>
    </hgroup>
  </header>
  <div class="with-aside">
    <section class="paper" aria-label="Calendar">
      <div class="row">
        <button
          class="ghost icon"
          aria-label="Previous year"
          disabled={@year == days.year(days.first_day)}
          on.click={@year -= 1}
        >
          <Icon name={icons.chevron_left}/>
        </button>
        <h2>{@year}</h2>
        <button
          class="ghost icon"
          aria-label="Next year"
          disabled={@year == days.year(days.last_day)}
          on.click={@year += 1}
        >
          <Icon name={icons.chevron_right}/>
        </button>
        <p class="muted end">
          "{@sitting_count.with_noun("sitting day", "sitting days")}. Click a day to switch it."
        </p>
      </div>
      <div class="months">
        for month in 1..=12 { <Month month={time.YearMonth { year: @year, month }}/> }
      </div>
    </section>
    <aside class="paper" aria-label="A run of days">
      <h2>"Set a run of days"</h2>
      <RunForm/>
      <Followers/>
    </aside>
  </div>
}

view Month(month: time.YearMonth) {
  (first, last) = (month.first_day().day_number(), month.last_day().day_number())

  <div class="month">
    <h3>{locale.month_name(month.month)}</h3>
    for weekday in 1..=7 {
      <small aria-hidden="true">{locale.weekday_name(weekday, short: true)}</small>
    }
    for _blank in 0..days.weekday(first) { <span></span> }
    for day in first..=last {
      sits = library.register.sittings.has(day)

      // The form does all of this by keyboard, without 365 stops for the Tab key.
      <button
        class="plain day"
        tabindex="-1"
        aria-label={wording.date(day)}
        aria-pressed={sits}
        aria-current={if day == library.today { "date" }}
        on.click={library.set_sitting([day], not sits)}
      >
        {day - first + 1}
      </button>
    }
  </div>
}

view RunForm() {
  var from: time.Date? = none
  var to: time.Date? = none
  var weekdays = [true, true, true, true, false, false, false]

  live chosen = schedule.run_of_days(@from, @to, @weekdays)

  <form on.submit={library.set_sitting(@chosen else return, true)}>
    <div class="pair">
      <label>"From" <input type="date" value={edit @from}/></label>
      <label>"To" <input type="date" value={edit @to}/></label>
    </div>
    <div class="weekdays" role="group" aria-label="Weekdays">
      for i in 0..7 {
        <label>
          <input type="checkbox" checked={edit @weekdays[i]}/>
          {locale.weekday_name(i + 1, short: true)}
        </label>
      }
    </div>
    if @chosen is none and @from is not none and @to is not none {
      <p class="danger" role="alert">
        "The end has to be on or after the start, and within a year of it."
      </p>
    }
    is_blank = @chosen?.is_empty() else true
    <div class="pair">
      <button class="primary" disabled={is_blank}>"Sitting"</button>
      <button
        type="button"
        disabled={is_blank}
        on.click={library.set_sitting(@chosen else return, false)}
      >
        "Not sitting"
      </button>
    </div>
  </form>
}

// The titles that follow the calendar, so that the effect of a change shows at once.
view Followers() {
  <ul class="list">
    for card in library.cards if card.schedule().frequency.follows_sittings() key card.title.id {
      next = card.next() else continue
      <li>
        <div>
          <a href="/titles/{card.title.id}">{card.title.name}</a>
          <small>"{next.issue.label()}. {wording.outlook(card, next)}."</small>
        </div>
      </li>
    }
  </ul>
}
