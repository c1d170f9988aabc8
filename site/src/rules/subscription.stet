// Reads the forms that describe a title and its changes of schedule.
import time
import unicode
import ./breaks { Break, DayOfYear }
import ./card { Card }
import ./days { Day }
import ./fit { Misfit }
import ./issues { Issue, Number, Volume }
import ./pattern { Pattern }
import ./register { Register }
import ./schedule { Frequency, Schedule, VolumeSize, Volumes }
import ./title { Title }

pub table VolumeRule | label: Str {
  counted            | "After a set count"
  yearly             | "Each calendar year"
  open               | "When the publisher likes"
}

pub data TypedIssue { volume: Text = "", number: Text = "" }

pub data TypedDay { day: Text = "", month: Int = 1 }

pub data TypedBreak { from: TypedDay = TypedDay {}, to: TypedDay = TypedDay {} }

pub data ScheduleForm {
  frequency: Frequency = :monthly,
  volume_rule: VolumeRule = :counted,
  volume_size: Text = "12",
  first: TypedIssue = TypedIssue { volume: "1", number: "1" },
  first_dated: time.Date?,
  breaks: List<TypedBreak> = [],
}

pub data Form {
  name: Text = "",
  publisher: Text = "",
  schedule: ScheduleForm,
  runs_on: Bool = false,
  last: TypedIssue = TypedIssue {},
}

pub data Subscription { name: Text, publisher: Text, pattern: Pattern }

pub table Problem | message: Str {
  no_name         | "Give the title a name."
  name_taken      | "Another title has that name."
  no_publisher    | "Name the publisher, so that its delay can be learned."
  volume_size     | "A volume has from 1 to 366 numbers."
  first           | "The first issue needs a volume and a number, each a whole number."
  first_too_high  | "The first issue's number is past the end of a volume."
  first_too_far   | "That first volume is hundreds away from this title's other issues."
  number_too_far  | "That first number is more than 9,999 from another of this title's issues."
  first_dated     | "Give the first issue's date."
  issue_order     | "Each schedule has to begin with a later issue than the one before it."
  date_order      | "A schedule that begins with a later issue has to begin on a later date too."
  counted         | "Where numbers run on, no schedule can have a set count."
  numbers_clash   | "Where numbers run on, a number can't be in two volumes, nor a higher number in an earlier volume."
  break_day       | "Each end of a break needs a day that its month has."
  last            | "The last issue needs both a volume and a number, or neither."
  last_too_early  | "The last issue can't come before the first."
}

table problem_with(misfit: Misfit) -> Problem {
  :far_volume       => :first_too_far
  :far_number       => :number_too_far
  :past_count       => :first_too_high
  :issues_dont_rise => :issue_order
  :dates_dont_rise  => :date_order
  :counted          => :counted
  :numbers_clash    => :numbers_clash
}

pub fn Form.of(title: Title) -> Form {
  Form {
    name: title.name,
    publisher: title.publisher,
    schedule: ScheduleForm.of(title.pattern.original),
    runs_on: title.pattern.runs_on,
    last: title.pattern.last.map(typed) else TypedIssue {},
  }
}

pub fn ScheduleForm.of(saved: Schedule) -> ScheduleForm {
  ScheduleForm {
    frequency: saved.frequency,
    volume_rule: match saved.volumes {
      :counted(_) => :counted
      :yearly => :yearly
      :open => :open
    },
    volume_size: "{saved.volumes.size() else usual_size(saved.frequency) else 12}",
    first: typed(saved.first),
    first_dated: days.date(saved.first_dated),
    breaks: saved.breaks.map(it => TypedBreak { from: typed_day(it.from), to: typed_day(it.to) }),
  }
}

// A new change starts as the schedule that's in force, from the next issue.
pub fn ScheduleForm.for_change(card: Card) -> ScheduleForm {
  next = card.next()
  ScheduleForm {
    ..ScheduleForm.of(card.schedule()),
    first: next.map(it => typed(it.issue)) else TypedIssue {},
    first_dated: days.date(next?.dated else card.today),
  }
}

fn typed_day(end: DayOfYear) -> TypedDay { TypedDay { day: "{end.day}", month: end.month } }

fn typed(issue: Issue) -> TypedIssue {
  TypedIssue { volume: "{issue.volume}", number: "{issue.number}" }
}

// Another tab may have changed the title since this form was `opened`. So the fields that the clerk
// has left alone are taken from the `current` one.
pub fn Form.merged(self, opened: Form, current: Form) -> Form {
  var form = current
  if @name != opened.name { form.name = @name }
  if @publisher != opened.publisher { form.publisher = @publisher }
  form.schedule = @schedule.merged(opened.schedule, current.schedule)
  if @runs_on != opened.runs_on { form.runs_on = @runs_on }
  if @last != opened.last { form.last = @last }
  form
}

pub fn ScheduleForm.merged(self, opened: ScheduleForm, current: ScheduleForm) -> ScheduleForm {
  var form = current
  if @frequency != opened.frequency { form.frequency = @frequency }
  if @volume_rule != opened.volume_rule or @volume_size != opened.volume_size {
    (form.volume_rule, form.volume_size) = (@volume_rule, @volume_size)
  }

  if @first != opened.first { form.first = @first }
  if @first_dated != opened.first_dated { form.first_dated = @first_dated }
  if @breaks != opened.breaks { form.breaks = @breaks }
  form
}

// Sets the volumes to what's most common for the form's frequency.
pub fn ScheduleForm.guess_volumes(edit self) {
  if usual_size(@frequency) is some(size) {
    (@volume_rule, @volume_size) = (:counted, "{size}")
  } else {
    @volume_rule = :yearly
  }
}

fn usual_size(frequency: Frequency) -> VolumeSize? {
  if frequency.step is some(:months(count)) { VolumeSize.of(12 / count) } else { none }
}

// `edited` is the title that the form is changing, if it isn't for a new one.
pub fn Form.read(self, register: Register, edited: Title?) -> Subscription {
  (name, publisher) = (unicode.trim(@name), unicode.trim(@publisher))
  if name.is_empty() { fail Problem.no_name }
  if register.title_named(name) is some(other) and other.id != edited?.id {
    fail Problem.name_taken
  }

  if publisher.is_empty() { fail Problem.no_publisher }

  pattern = @pattern()
  if edited is some(title) and fit.misfit(title, pattern, title.changes) is some(misfit) {
    fail problem_with(misfit)
  }

  if edited is some(title) and misplaces_last(title, pattern) { fail Problem.numbers_clash }
  Subscription { name, publisher, pattern }
}

// A last issue may still be to come, and then its volume is only a forecast. So it has to agree
// with the known numbers when it's given, but a copy that shows it to be wrong holds up no later
// edit.
fn misplaces_last(title: Title, pattern: Pattern) -> Bool {
  last = pattern.last else return false
  is_given = pattern.last != title.pattern.last or not title.pattern.runs_on
  pattern.runs_on and is_given and not fit.would_fit(title, pattern, last)
}

pub fn Form.pattern(self) -> Pattern {
  original = @schedule.read(@runs_on)
  (first, last) = (original.first, @last.issue())
  if last is none and not (@last.volume + @last.number).is_blank() { fail Problem.last }
  if last is some(issue) and (issue.precedes(first) or (@runs_on and issue.number < first.number)) {
    fail Problem.last_too_early
  }

  Pattern { original, last, runs_on: @runs_on }
}

fn ScheduleForm.read(self, runs_on: Bool) -> Schedule {
  if runs_on and @volume_rule is :counted { fail Problem.counted }
  volumes: Volumes = match @volume_rule {
    :counted => :counted(VolumeSize.of(whole(@volume_size)) else fail Problem.volume_size)
    :yearly => :yearly
    :open => :open
  }

  first = @first.issue() else fail Problem.first
  if volumes is :counted(size) and first.number > size { fail Problem.first_too_high }
  first_dated: Day = days.of_entry(@first_dated) else fail Problem.first_dated

  // An irregular schedule has no turns to pass over, so the form doesn't show its breaks.
  var breaks = List<Break>()
  if @frequency is not :irregular {
    for entry in @breaks {
      breaks.push(Break { from: entry.from.read(), to: entry.to.read() })
    }
  }

  Schedule { frequency: @frequency, volumes, first, first_dated, breaks }
}

// The title as it would be with this change, in place of any that begins at `replaced`.
pub fn ScheduleForm.recorded_in(self, title: Title, replaced: Issue?) -> Title {
  var revised = title
  revised.set_changes(
    title.changes_after(replaced, @read(title.pattern.runs_on))
  ) catch Misfit(misfit) {
    fail problem_with(misfit)
  }

  revised
}

fn TypedDay.read(self) -> DayOfYear {
  DayOfYear.on(@month, whole(@day)) else fail Problem.break_day
}

fn TypedIssue.issue(self) -> Issue? {
  Issue { volume: try Volume.of(whole(@volume)), number: try Number.of(whole(@number)) }
}

// Anything that isn't a number reads as 0, which no field accepts.
fn whole(text: Str) -> Int { text.trim().to_int() else 0 }
