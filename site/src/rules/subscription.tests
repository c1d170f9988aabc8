import ./helpers { add, day, span }

fn filled_in() -> Form {
  Form { name: " Gazette ", publisher: "Printer", first_dated: days.date(day("2027-01-01")) }
}

fn read(form: Form) -> Subscription { form.read(Register(), none) }

test "a title's form reads back as that title" (pattern: Pattern) {
  is_possible = pattern.first.number <= (pattern.volumes.size() else pattern.first.number)
    and pattern.includes(pattern.first)
  if is_possible {
    expect Form.of(Title(1, "Gazette", "Printer", pattern)).pattern() == pattern
  }
}

test "each mistake is named" {
  form = filled_in()
  expect read(form).name == "Gazette"
  expect read(Form { ..form, name: " " }) fails Problem.no_name
  expect read(Form { ..form, publisher: "" }) fails Problem.no_publisher
  expect read(Form { ..form, volume_size: "0" }) fails Problem.volume_size
  expect read(Form { ..form, first: TypedIssue { volume: "1" } }) fails Problem.first
  expect read(Form {
    ..form,
    first: TypedIssue { volume: "1", number: "13" },
  }) fails Problem.first_too_high

  expect read(Form { ..form, first_dated: none }) fails Problem.first_dated
  expect read(Form { ..form, last: TypedIssue { number: "3" } }) fails Problem.last

  later = TypedIssue { volume: "2", number: "1" }
  expect read(Form { ..form, first: later, last: form.first }) fails Problem.last_too_early
}

test "a title keeps its own name, and stays within reach of its copies" {
  var register = Register()
  id = add(edit register, "gazette", "Printer", filled_in().pattern())
  register.check_in(id, span(1, 1, 1), 0, 0)
  expect filled_in().read(register, none) fails Problem.name_taken
  expect filled_in().read(register, register.titles[0]).name == "Gazette"
  far = Form { ..filled_in(), first: TypedIssue { volume: "2027", number: "1" } }
  expect far.read(register, register.titles[0]) fails Problem.first_too_far
}
