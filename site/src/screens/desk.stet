// The first screen: what needs doing today, and what's on its way.
import icons { Icon }
import locale
import widgets/combobox
import ../library
import ../parts/board { Board }
import ../parts/frame { Frame }
import ../parts/slip { SlipForm, Stamp, Stamped }
import ../parts/title_form { AddTitleButton }
import ../rules/agenda
import ../rules/days
import ../rules/schedule
import ../wording

view Desk() at "/" in Frame {
  var search = ""
  var picked: Int? = none
  var stamped: Stamped? = none

  live totals = agenda.totals(library.cards)
  live matches = library.register.search(@search)

  fn pick(id: Int) {
    card = library.card(id) else return
    (@search, @picked, @stamped) = (card.title.name, id, none)
    Window.focus("slip-number")
  }

  // The focus goes back to the search, ready for the next piece of post.
  fn finish(done: Stamped) {
    (@search, @picked, @stamped) = ("", none, done)
    Window.focus("title-search")
  }

  <title>"Desk · Arrival Register"</title>
  <header>
    <hgroup>
      <h1>{locale.date(days.date(library.today), :full)}</h1>
      <p>{sitting_news()}</p>
    </hgroup>
    <dl class="totals">
      <Total label="To claim" count={@totals.to_claim} data-standing="overdue"/>
      <Total label="Slow" count={@totals.slow} data-standing="slow"/>
      <Total label="Due in 7 days" count={@totals.due_this_week} data-standing="awaited"/>
      <Total label="In today" count={@totals.checked_in_today} data-standing="held"/>
    </dl>
  </header>
  if library.cards.is_empty() {
    <Welcome/>
    return
  }
  if @totals.guessed > 0 {
    <p class="alert warning">
      <span>
        "{@totals.guessed.with_noun("guess is", "guesses are")} waiting for your answer. "
        <a href="/claims">"Answer in Claims"</a>
      </span>
    </p>
  }
  <div class="with-aside">
    <Board on.pick={pick(value)}/>
    <aside class="paper" aria-label="Check in">
      <h2>"Check in"</h2>
      <div class="search">
        <combobox.Combobox
          id="title-search"
          aria-label="Title"
          placeholder="Type part of a title"
          text={@search}
          options={@matches}
          mode={:auto_highlight}
          no_options="No title has that name."
          on.input={(@search, @picked) = (value, none)}
          on.pick={pick(value.0)}
        >
          view row(option) { {option.1} }
        </combobox.Combobox>
      </div>
      if @picked is some(id) and library.card(id) is some(card) {
        <SlipForm key={(id, library.today)} card={card} on.done={finish(value)}/>
      } else if @stamped is some(copy_in) {
        <Stamp stamped={copy_in}/>
      } else {
        <p class="muted">
          "Pick the title in your hand, here or from the board. The register fills in the issue that it expects."
        </p>
      }
    </aside>
  </div>
}

view Welcome() {
  <div class="paper welcome">
    <Icon name={icons.stamp}/>
    <h2>"There are no titles yet"</h2>
    <p class="muted">
      "Add one, with the next issue that you're owed, and the register will predict the rest. If it only appears while the legislature sits, fill in "
      <a href="/sittings">"the calendar"</a>
      " too."
    </p>
    <AddTitleButton class="primary"/>
  </div>
}

view Total(label: Str, count: Int, ...div) {
  <div class.zero={count == 0} ...><dt>{label}</dt><dd>{count}</dd></div>
}

fn sitting_news() -> Text {
  today = library.today
  match schedule.next_sitting(library.register.sittings, today) {
    none => "No sittings are in the calendar from today on."
    some(day) if day == today => "The legislature sits today."
    some(day) if day - today > 7 =>
      "The legislature is in recess until {wording.near_date(day, today)}."
    some(day) => "The legislature next sits {wording.near_date(day, today)}."
  }
}
