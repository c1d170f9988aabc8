// A title's schedules, and the dialog that records a change or edits one.
import icons { Icon }
import ../library
import ../rules/card { Card }
import ../rules/issues { Issue }
import ../rules/schedule { Schedule }
import ../rules/subscription { Problem, ScheduleForm }
import ../rules/title { Title }
import ../wording
import ./form_dialog { FormDialog, confirm_upshot }
import ./schedule_fields { ScheduleFields }

pub view Schedules(card: Card) {
  var is_recording = false

  <section class="paper" aria-label="Schedules">
    <div class="row">
      <h2>"Schedules"</h2>
      <button class="small end" on.click={@is_recording = true}>
        <Icon name={icons.plus}/>"Record a change"
      </button>
    </div>
    <ul class="list schedules">
      <li><Summary schedule={card.title.pattern.original}/></li>
      for change in card.title.changes key change.first { <Change card={card} change={change}/> }
    </ul>
  </section>
  if @is_recording {
    <ChangeDialog key={card.title.id} card={card} edited={none} on.close={@is_recording = false}/>
  }
}

view Summary(schedule: Schedule) {
  <div>
    "From {schedule.first.label()}, dated {wording.date(schedule.first_dated)}"
    <small>{wording.schedule(schedule)}</small>
  </div>
}

view Change(card: Card, change: Schedule) {
  var is_editing = false

  name = "the change from {change.first.label()}"

  <li>
    <Summary schedule={change}/>
    <button
      class="ghost icon"
      aria-label="Edit {name}"
      data-tip="Edit"
      on.click={@is_editing = true}
    >
      <Icon name={icons.pencil}/>
    </button>
    <button
      class="ghost icon"
      aria-label="Remove {name}"
      data-tip="Remove"
      on.click={remove(card.title.id, change.first)}
    >
      <Icon name={icons.x}/>
    </button>
    if @is_editing {
      <ChangeDialog
        key={card.title.id}
        card={card}
        edited={copy change}
        on.close={@is_editing = false}
      />
    }
  </li>
}

view ChangeDialog(card: Card, edited: Schedule?, on.close) {
  var form = edited.map(ScheduleForm.of) else ScheduleForm.for_change(card)
  var opened = copy @form
  var problem: Problem? = none

  // There's nothing to save if another tab has removed the title, or the change that's being
  // edited.
  fn read_form() -> Title? {
    title = (try library.card(card.title.id)).title
    latest = if edited is some(change) {
      @form.merged(@opened, ScheduleForm.of(try title.change_at(change.first)))
    } else {
      @form
    }

    some(latest.recorded_in(title, edited?.first)) catch refusal {
      @problem = refusal
      none
    }
  }

  action save() {
    skip if running

    revised = read_form() else return
    if not await confirm_upshot(revised, "Is that when it changed?", "Yes, save it") { return }

    // Another tab may have changed the title while the question was open.
    library.set_changes(read_form() else return, "The change of schedule was saved.")
    await on.close()
  }

  heading = if edited is none { "A change of schedule" } else { "Edit this change" }

  <FormDialog heading={heading} problem={edit @problem} on.save={save()} on.close={on.close()}>
    <ScheduleFields
      form={edit @form}
      on.frequency={if edited is none and @form.volume_rule is :counted { @form.guess_volumes() }}
    >
      "The first issue on the new schedule"
    </ScheduleFields>
  </FormDialog>
}

action remove(id: Int, first: Issue) {
  skip if running

  question = "Remove the change from {first.label()}?"
  if await confirm_upshot(without_change(id, first) else return, question, "Yes, remove it") {
    library.set_changes(
      without_change(id, first) else return,
      "The change of schedule was removed.",
    )
  }
}

// There's no answer if another tab has removed the title.
fn without_change(id: Int, first: Issue) -> Title? {
  var title = (try library.card(id)).title
  title.set_changes(title.changes_after(first, none)) catch _ {
    panic("the rest are still in order")
  }

  title
}
