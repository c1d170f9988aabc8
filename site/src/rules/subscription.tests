import ./helpers { add, day, span }

fn filled_in(volume: Str = "1", number: Str = "1") -> Form {
  schedule = ScheduleForm {
    first: TypedIssue { volume, number },
    first_dated: days.date(day("2027-01-01")),
  }

  Form { name: " Gazette ", publisher: "Printer", schedule }
}

fn read(form: Form) -> Subscription { form.read(Register(), none) }

test "a title's form reads back as that title" (pattern: Pattern) {
  (original, first) = (pattern.original, pattern.original.first)
  is_possible = first.number <= (original.volumes.size() else first.number)
    and pattern.includes(first)
    and not (pattern.last else first).precedes(first)
  if is_possible {
    breaks = if original.frequency is :irregular { [] } else { original.breaks }
    expect Form.of(Title(1, "Gazette", "Printer", pattern)).pattern()
      == Pattern { ..pattern, original: Schedule { ..original, breaks } }
  }
}

test "each mistake is named" {
  form = filled_in()
  expect read(form).name == "Gazette"
  expect read(Form { ..form, name: " " }) fails Problem.no_name
  expect read(Form { ..form, publisher: "" }) fails Problem.no_publisher
  expect read(Form {
    ..form,
    schedule: ScheduleForm { ..form.schedule, volume_size: "0" },
  }) fails Problem.volume_size

  expect read(filled_in(number: "")) fails Problem.first
  expect read(filled_in(number: "13")) fails Problem.first_too_high
  expect read(Form {
    ..form,
    schedule: ScheduleForm { first_dated: none },
  }) fails Problem.first_dated

  expect read(Form { ..form, last: TypedIssue { number: "3" } }) fails Problem.last
  expect read(Form {
    ..filled_in(volume: "2"),
    last: form.schedule.first,
  }) fails Problem.last_too_early
}

test "a break needs days that the calendar has, and an irregular title has none" {
  var form = filled_in()
  to = TypedDay { day: each("", "0", "30", "x"), month: 2 }
  form.schedule.breaks = [TypedBreak { from: TypedDay { day: "1" }, to }]
  expect read(form) fails Problem.break_day
  form.schedule.frequency = :irregular
  expect read(form).pattern.original.breaks.is_empty()
}

test "a title keeps its own name, and stays within reach of its copies" {
  var register = Register()
  id = add(edit register, "gazette", "Printer", filled_in().pattern())
  register.check_in(id, span(1, 1, 1), 0, 0)
  expect filled_in().read(register, none) fails Problem.name_taken
  expect filled_in().read(register, register.titles[0]).name == "Gazette"
  far = filled_in(volume: "2027")
  expect far.read(register, register.titles[0]) fails Problem.first_too_far
}

test "where numbers run on, the last issue can't have a lower number or an earlier volume" {
  var form = Form { ..filled_in(volume: "5", number: "50"), runs_on: true }
  expect read(form) fails Problem.counted
  form.schedule.volume_rule = :yearly
  form.last =
    each(TypedIssue { volume: "6", number: "49" }, TypedIssue { volume: "4", number: "51" })
  expect read(form) fails Problem.last_too_early
}

test "a last issue can't be given in the wrong volume, though its copy may turn out to be in another" {
  var form = Form { ..filled_in(), runs_on: true, last: TypedIssue { volume: "1", number: "9" } }
  form.schedule.volume_rule = :yearly
  var register = Register()
  id = add(edit register, "Gazette", "Printer", form.pattern())
  register.check_in(id, span(2, 9, 9), 0, 0)
  expect form.read(register, register.titles[0]) succeeds
  form.last.number = "10"
  expect form.read(register, register.titles[0]) fails Problem.numbers_clash
}
