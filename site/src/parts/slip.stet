// The form that checks in one copy, and the stamp that answers it.
import time
import widgets/dialog
import ../library
import ../rules/card { Card }
import ../rules/days
import ../rules/intake { Plan, Problem, Slip }
import ../rules/issues { Issue }
import ../wording

// A copy that leaves more issues missing than this is more often mistyped than not.
const most_missing_unasked = 3

// A cover that says "8/2027" gives its year, but reads like a combined issue.
const most_filled_unasked = 3

pub data Stamped { title_id: Int, receipt_count: Size, plan: Plan }

// The form starts with `issue`, or else with the one that's predicted.
pub view SlipForm(card: Card, issue: Issue? = none, on.done: Stamped) {
  var slip = first_slip(issue else card.next()?.issue)
  var is_date_chosen = false

  live outcome = outcome_of(card, @slip)
  live typed_issue: Issue? = some(@slip.span().start()) catch _ { none }
  live offered_date = if @typed_issue is some(typed) { likely_date(card, typed) } else { none }

  // The issue's date follows its number and the schedule, until the clerk has given one.
  task offer_date {
    restart on @typed_issue, @offered_date

    if @typed_issue is not none and not @is_date_chosen { @slip.dated = @offered_date }
  }

  action submit() {
    skip if running

    :ready(plan) = copy @outcome else return
    if not await is_meant(plan) { return }
    stamped = Stamped { title_id: card.title.id, receipt_count: card.title.receipts.size + 1, plan }
    library.check_in(card.title.id, plan)
    await on.done(stamped)
  }

  <form on.submit={submit()}>
    <div class="pair">
      <label>"Volume" <input inputmode="numeric" value={edit @slip.volume}/></label>
      <label>
        "Number"
        <input id="slip-number" autocomplete="off" value={edit @slip.numbers}/>
      </label>
      <label>
        "Issue date" <input type="date" value={edit @slip.dated} on.input={@is_date_chosen = true}/>
      </label>
      <label>"Arrived" <input type="date" value={edit @slip.received}/></label>
    </div>
    <div class="preview" role="status">
      match @outcome {
        :ready(plan) => <Preview card={card} plan={plan}/>
        :refused(problem) => <p data-standing="overdue">{problem.message}</p>
      }
    </div>
    <button class="primary" disabled={@outcome is :refused(_)}>"Stamp it in"</button>
    <small class="muted">"Type a combined issue as 7/8, and date it by its first number."</small>
  </form>
}

type Outcome = ready(Plan) | refused(Problem)

fn outcome_of(card: Card, slip: Slip) -> Outcome {
  plan = intake.plan(card, library.register.sittings, slip) catch problem {
    return :refused(problem)
  }

  :ready(plan)
}

fn first_slip(offered: Issue?) -> Slip {
  blank = Slip { volume: "", numbers: "", dated: none, received: days.date(library.today) }
  issue = offered else return blank
  Slip { ..blank, volume: "{issue.volume}", numbers: "{issue.number}" }
}

fn likely_date(card: Card, issue: Issue) -> time.Date? {
  days.date(try intake.likely_date(card, library.register.sittings, issue))
}

fn is_meant(plan: Plan) -> Bool {
  (question, detail) = if plan.skips.size > most_missing_unasked {
    ("Is it really {plan.span.cover_label()}?", "That leaves {issue_count(plan.skips)} skipped.")
  } else if plan.overdue.size > most_missing_unasked {
    (
      "Is it really dated {wording.date(plan.dated)}?",
      "That makes {issue_count(plan.overdue)} overdue.",
    )
  } else if plan.fills.size > most_filled_unasked {
    (
      "Does it really hold {issue_count(plan.span.issues())}?",
      "That fills {issues.describe(plan.fills)}. If a year follows the number, leave it out.",
    )
  } else {
    return true
  }

  await dialog.confirm(question, detail, accept: "Yes, check it in")
}

fn issue_count(listed: [Issue]) -> Text { listed.size.with_noun("issue", "issues") }

view Preview(card: Card, plan: Plan) {
  if plan.fills.is_empty() {
    <p data-standing="slow">"A duplicate. It will be logged, but fills nothing new."</p>
  } else {
    <p data-standing="awaited">"Fills {issues.describe(plan.fills)}."</p>
    if not plan.repeats.is_empty() {
      <p data-standing="slow">"Already here: {issues.describe(plan.repeats)}."</p>
    }
    if not card.title.pattern.includes(plan.span.start()) {
      <p data-standing="slow">"It's outside the subscription."</p>
    }
    if card.title.rule_of(plan.span.volume) is :counted(size) and plan.span.last > size {
      <p data-standing="slow">"A volume of this title usually ends at no.{size}."</p>
    }
  }
  if plan.skips.size > most_missing_unasked {
    <p data-standing="skipped">"Skips {issue_count(plan.skips)}."</p>
  } else if not plan.skips.is_empty() {
    <p data-standing="skipped">"Skips {issues.describe(plan.skips)}."</p>
  }
  if not plan.overdue.is_empty() {
    <p data-standing="overdue">"With that date, it leaves {issue_count(plan.overdue)} overdue."</p>
  }
}

// It's only drawn while the copy is in the register, so that Undo takes the stamp away too.
pub view Stamp(stamped: Stamped) {
  card = library.card(stamped.title_id) else return

  if card.title.receipts.size != stamped.receipt_count { return }

  plan = stamped.plan

  <div class="stamped" role="status">
    <p class="stamp typed">
      <span>
        if plan.fills.is_empty() { "Duplicate" } else { "Received" }
      </span>
      <strong>{wording.date(plan.received)}</strong>
      <span>{plan.span.cover_label()}</span>
    </p>
    <p><a href="/titles/{card.title.id}">{card.title.name}</a></p>
    if card.next() is some(next) {
      <small class="muted">"Next is {next.issue.label()}. {wording.outlook(card, next)}."</small>
    }
  </div>
}
