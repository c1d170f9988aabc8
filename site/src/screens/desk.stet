// The first screen: what needs doing today, and what's on its way.
import locale
import ../library
import ../parts/board { Board }
import ../parts/frame { Frame }
import ../rules/agenda
import ../rules/days
import ../rules/schedule
import ../wording

view Desk() at "/" in Frame {
  live totals = agenda.totals(library.cards)

  <title>"Desk · Arrival Register"</title>
  <header>
    <hgroup>
      <h1>{locale.date(days.date(library.today), :full)}</h1>
      <p>{sitting_news()}</p>
    </hgroup>
    <dl class="totals">
      <Total label="To claim" count={@totals.to_claim} data-standing="overdue"/>
      <Total label="Slow" count={@totals.slow} data-standing="slow"/>
      <Total label="Due in a week" count={@totals.due_this_week} data-standing="awaited"/>
      <Total label="In today" count={@totals.checked_in_today} data-standing="held"/>
    </dl>
  </header>
  <Board/>
}

view Total(label: Str, count: Int, ...div) {
  <div class.zero={count == 0} ...><dt>{label}</dt><dd>{count}</dd></div>
}

fn sitting_news() -> Text {
  today = library.today
  match schedule.next_sitting(library.register.sittings, today) {
    none => "No sittings are in the calendar from today on."
    some(day) if day == today => "The legislature sits today."
    some(day) if day - today > 7 =>
      "The legislature is in recess until {wording.near_date(day, today)}."
    some(day) => "The legislature next sits {wording.near_date(day, today)}."
  }
}
