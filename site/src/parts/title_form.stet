// The dialog that adds a title, or changes one.
import icons { Icon }
import router
import text_search
import widgets/combobox
import widgets/dialog
import ../library
import ../rules/days
import ../rules/pattern { Pattern }
import ../rules/sequence
import ../rules/subscription { Form, Problem, ScheduleForm, Subscription }
import ../rules/title { Title }
import ../rules/upshot
import ../wording
import ./form_dialog { FormDialog, confirm_upshot }
import ./schedule_fields { IssueFields, ScheduleFields }

pub view AddTitleButton(...button) {
  var is_open = false

  <button on.click={@is_open = true} ...><Icon name={icons.plus}/>"Add a title"</button>
  if @is_open {
    <TitleDialog key="new" edited={none} on.close={@is_open = false}/>
  }
}

pub view TitleDialog(edited: Title?, on.close) {
  var form = edited.map(Form.of)
    else Form { schedule: ScheduleForm { first_dated: days.date(library.today) } }
  var opened = copy @form
  var problem: Problem? = none

  live publishers =
    library.register.publishers().filter(it => text_search.contains(it, @form.publisher))

  fn read_form() -> Subscription? {
    current = if edited is some(title) { some((try library.card(title.id)).title) } else { none }
    latest = if current is some(title) { @form.merged(@opened, Form.of(title)) } else { @form }
    some(latest.read(library.register, current)) catch refusal {
      @problem = refusal
      none
    }
  }

  action save() {
    skip if running

    subscription = read_form() else return
    if edited is some(title) {
      if not await is_edit_meant(title, subscription.pattern) { return }

      // Another tab may have recorded a change while the question was open.
      library.edit_title(title.id, read_form() else return)
    } else {
      if not await is_start_meant(subscription) { return }

      // Another tab may have taken the name while the question was open.
      id = library.add_title(read_form() else return)
      router.push("/titles/{id}")
    }

    await on.close()
  }

  heading = if edited is none { "Add a title" } else { "Edit this title" }

  <FormDialog heading={heading} problem={edit @problem} on.save={save()} on.close={on.close()}>
    <label>"Name" <input autofocus value={edit @form.name}/></label>
    <label>
      "Publisher"
      <combobox.Combobox
        text={@form.publisher}
        options={@publishers}
        on.input={@form.publisher = value}
        on.pick={@form.publisher = value}
      >
        view row(name) { {name} }
      </combobox.Combobox>
    </label>
    <ScheduleFields
      form={edit @form.schedule}
      on.frequency={if edited is none and not @form.runs_on { @form.schedule.guess_volumes() }}
    >
      "The first issue that you're owed"
    </ScheduleFields>
    <label>
      <input type="checkbox" checked={edit @form.runs_on}/>"Its numbers run on across volumes"
    </label>
    if edited is none {
      <Forecast form={@form}/>
    } else {
      <fieldset>
        <legend>"The last, if it has ceased or been canceled"</legend>
        <div class="fields"><IssueFields which="Last" typed={edit @form.last}/></div>
      </fieldset>
    }
  </FormDialog>
}

fn is_start_meant(new: Subscription) -> Bool {
  count = upshot.claims_at_once(new, library.register, library.today)
  if count == 0 { return true }
  await dialog.confirm(
    "Does it really start on {wording.date(new.pattern.original.first_dated)}?",
    "That means {count.with_noun("issue", "issues")} would be claimed at once.",
    accept: "Yes, add it",
  )
}

fn is_edit_meant(title: Title, pattern: Pattern) -> Bool {
  var revised = title
  revised.set_pattern(pattern) catch _ { panic("the form has checked the pattern") }
  await confirm_upshot(
    revised,
    "Has it always come out like this?",
    "Yes, change it",
    advice: "Edit corrects the original schedule. If its publisher has changed the schedule, use “Record a change” on this page instead.",
  )
}

// The first few issues, so that a wrong pattern shows before it's saved.
view Forecast(form: Form) {
  pattern = form.pattern() catch _ { return }
  slots = sequence.slots(
    Title(0, "", "", pattern),
    library.register.sittings,
    library.today,
    pattern.original.first_dated + 400,
  )

  <ol class="forecast" aria-label="The first issues">
    for slot in slots[..min(slots.size, 3)] key slot.issue {
      <li>
        <b class="typed">{slot.issue.label()}</b>
        <small>
          if slot.dated is some(day) {
            {wording.date(day)}
          } else if pattern.original.frequency.follows_sittings() {
            "needs a sitting"
          } else {
            "no fixed date"
          }
        </small>
      </li>
    }
  </ol>
}
