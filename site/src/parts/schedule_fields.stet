// The fields that describe a schedule.
import icons { Icon }
import locale
import ../rules/schedule { Frequency }
import ../rules/subscription { ScheduleForm, TypedBreak, TypedDay, TypedIssue, VolumeRule }

// `children` say what the first issue is.
pub view ScheduleFields(edit form: ScheduleForm, on.frequency, children: view()) {
  <div class="fields">
    <label>
      "Comes out"
      <select value={edit @form.frequency} on.change={on.frequency()}>
        for frequency in Frequency.all {
          <option value={frequency.name}>{frequency.label}</option>
        }
      </select>
    </label>
    <label>
      "Starts a new volume"
      <select value={edit @form.volume_rule}>
        for rule in VolumeRule.all { <option value={rule.name}>{rule.label}</option> }
      </select>
    </label>
    if @form.volume_rule is :counted {
      <label>"Count" <input inputmode="numeric" value={edit @form.volume_size}/></label>
    }
  </div>
  <fieldset>
    <legend>children()</legend>
    <div class="fields">
      <IssueFields which="First" typed={edit @form.first}/>
      <label>"Dated" <input type="date" value={edit @form.first_dated}/></label>
    </div>
  </fieldset>
  if @form.frequency is not :irregular { <Breaks typed={edit @form.breaks}/> }
}

pub view IssueFields(which: Str, edit typed: TypedIssue) {
  <label>"{which} volume" <input inputmode="numeric" value={edit @typed.volume}/></label>
  <label>"{which} number" <input inputmode="numeric" value={edit @typed.number}/></label>
}

view Breaks(edit typed: List<TypedBreak>) {
  <fieldset>
    <legend>"Breaks that it takes every year"</legend>
    for i in 0..@typed.size {
      <div class="break">
        <DayFields name="Break {i + 1} from" typed={edit @typed[i].from}/>
        <span>"to"</span>
        <DayFields name="Break {i + 1} to" typed={edit @typed[i].to}/>
        <button
          type="button"
          class="ghost icon small"
          aria-label="Remove break {i + 1}"
          on.click={_ = @typed.remove(i)}
        >
          <Icon name={icons.x}/>
        </button>
      </div>
    }
    <div>
      <button type="button" class="small" on.click={@typed.push(TypedBreak {})}>
        <Icon name={icons.plus}/>"Add a break"
      </button>
    </div>
  </fieldset>
}

view DayFields(name: Str, edit typed: TypedDay) {
  <input inputmode="numeric" aria-label="{name} day" placeholder="Day" value={edit @typed.day}/>
  <select aria-label="{name} month" value={edit @typed.month}>
    for month in 1..=12 {
      <option value="{month}">{locale.month_name(month)}</option>
    }
  </select>
}
