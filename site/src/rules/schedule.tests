import ./helpers { day }

// The House sits on Tuesday and Thursday, rises for two weeks, and comes back on a Wednesday.
fn after(frequency: Frequency, date: Str) -> Text {
  sittings = Set.of([day("2027-03-24"), day("2027-03-02"), day("2027-03-04")])
  next = frequency.after(day(date), days.day_kept(day(date), days.month_end), sittings)
    else return "never"
  "{days.date(next)}"
}

expect day("1800-01-01") == days.first_day and day("2199-12-31") == days.last_day

test "a regular title steps on from the last issue's date" {
  expect after(:weekly, "2027-03-05") == "2027-03-12"
  expect after(:fortnightly, "2027-03-05") == "2027-03-19"
  expect after(:monthly, "2027-12-15") == "2028-01-15"
  expect after(:bimonthly, "2027-01-01") == "2027-03-01"
  expect after(:quarterly, "2027-01-01") == "2027-04-01"
  expect after(:half_yearly, "2027-01-01") == "2027-07-01"
  expect after(:yearly, "2028-02-29") == "2029-02-28"
}

test "a title that's dated at the month's end stays there" {
  expect after(:monthly, "2027-01-31") == "2027-02-28"
  expect after(:monthly, "2027-02-28") == "2027-03-31"
}

test "a daily skips the weekend" {
  expect after(:weekdays, "2027-03-04") == "2027-03-05"
  expect after(:weekdays, "2027-03-05") == "2027-03-08"
}

test "a sitting-day title waits out the recess, and stops where the calendar does" {
  expect after(:sitting_days, "2027-03-02") == "2027-03-04"
  expect after(:sitting_days, "2027-03-04") == "2027-03-24"
  expect after(:sitting_days, "2027-03-24") == "never"
}

test "a sitting-week title keeps its weekday, in each week that has a sitting" {
  expect after(:sitting_weeks, "2027-02-26") == "2027-03-05"
  expect after(:sitting_weeks, "2027-03-05") == "2027-03-26"
  expect after(:sitting_weeks, "2027-03-01") == "2027-03-22"
  expect after(:sitting_weeks, "2027-03-26") == "never"
}

test "an irregular title has no next date" { expect after(:irregular, "2027-03-01") == "never" }
