import ./helpers { add, change, day, issue, span, subscribed }

test "a change that quickens its publisher's pace counts the claims for its other titles" {
  var register = Register()
  monthly = subscribed(:monthly, :counted(12), "2027-01-01").pattern
  slow = add(edit register, "Review", "Printer", monthly)
  _ = add(edit register, "Gazette", "Printer", monthly)
  register.check_in(slow, span(1, 2, 2), day("2027-02-01"), day("2027-04-01"))
  form = subscription.ScheduleForm.of(change(:irregular, :counted(12), issue(1, 2), "2027-02-01"))

  // The Gazette's January issue was already claimed, and now February's and March's are too.
  expect of(register, form.recorded_in(register.titles[0], none), day("2027-04-01"))
    == Upshot { missing: 2, hidden: 0 }
}
