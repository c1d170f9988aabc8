import ./helpers { day, issue, span, subscribed }

fn pattern() -> Pattern { subscribed(:monthly, :counted(12), "2027-01-01").pattern }

test "a publisher is known however it's typed, and its titles share a pace" {
  var register = Register()
  gazette = register.add_title("Gazette", "Government Printer", pattern())
  _ = register.add_title("Statutes", "government  PRINTER", pattern())
  _ = register.add_title("Review", "Law Society", pattern())
  register.check_in(gazette, span(1, 1, 1), day("2027-01-01"), day("2027-01-04"))
  expect register.publishers() == ["Government Printer", "Law Society"]
  expect register.cards(day("2027-01-05")).map(card => Int(card.pace.usual)) == [3, 3, 7]
}

test "a publisher's only title can respell it" {
  var register = Register()
  id = register.add_title("Review", "law society", pattern())
  register.edit_title(id, "Review", "Law Society", pattern())
  expect register.publishers() == ["Law Society"]
}

test "a letter that has been sent isn't drafted again" {
  var register = Register()
  _ = register.add_title("Gazette", "Government Printer", pattern())
  today = day("2027-03-01")
  register.record_letter(letters.draft(register.cards(today))[0], today)
  expect letters.draft(register.cards(today)).is_empty()
}

test "a register reads back as it was saved" {
  var register = Register()
  id = register.add_title("Gazette", "Government Printer", pattern())
  register.check_in(id, span(1, 1, 2), day("2027-01-01"), day("2027-01-04"))
  register.set_note(id, issue(1, 3), :postponed(day("2027-05-01")))
  register.record_claim(id, issue(1, 3), day("2027-04-01"))
  register.set_sitting([day("2027-03-01"), day("2027-03-03")], true)
  expect json.try_decode<Register>(json.encode(register)) == register
  expect json.try_decode<Register>(`{}`) is none
}

test "a title that has been removed can't be changed" {
  var register = Register()
  id = register.add_title("Gazette", "Government Printer", pattern())
  register.remove_title(id)
  expect register.check_in(id, span(1, 1, 1), 0, 0) fails NoSuchTitle {}
}
