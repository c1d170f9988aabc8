import test_tabs { BrowserTab, css, open_tab }
import ../fixture { clock_on, gazettes, open_library, open_with, requests_in_new_tab, statement }
import ../rules/helpers { add, change, day, issue, pattern_of, resting, span, subscribed }
import ../rules/register { Register }
import ../rules/schedule { Schedule }

with test_tabs

fn fill_in(tab: BrowserTab, frequency: Str, volume: Int, number: Int, dated: Str) {
  tab.type("Comes out", frequency)
  tab.type("First volume", "{volume}")
  tab.type("First number", "{number}")
  tab.type("Dated", dated)
  tab.click("Save")
}

fn record(tab: BrowserTab, frequency: Str, volume: Int, number: Int, dated: Str) {
  tab.click("Record a change")
  fill_in(tab, frequency, volume, number, dated)
}

fn schedules(tab: BrowserTab) -> List<Text> { tab.texts(css(".schedules li > div")) }

test "an announced change is saved without a question, listed, and named on the desk"
    with Clock = clock_on("2026-12-20") {
  var register = Register()
  id = add(
    edit register,
    "Review",
    "Press",
    subscribed(:quarterly, :counted(4), "2025-01-01").pattern,
  )
  for i in 0..8 {
    (number, month) = (i % 4 + 1, "{2025 + i / 4}-{(i % 4 * 3 + 1).zero_pad(2)}")
    register.check_in(id, span(i / 4 + 1, number, number), day("{month}-01"), day("{month}-10"))
  }

  tab = open_with(register, "/titles/1")
  record(tab, "Monthly", 3, 1, "2027-01-15")
  expect schedules(tab) == [
    "From v.1 no.1, dated Jan 1, 2025 Quarterly, 4 numbers to a volume",
    "From v.3 no.1, dated Jan 15, 2027 Monthly, 12 numbers to a volume",
  ]
  expect statement(tab) == ["v.1-2", "No gaps"] and requests_in_new_tab().is_empty()
  expect tab.has_text(css(".prediction"), "Next is v.3 no.1. It's dated Jan 15")
  expect tab.value("Issue date") == "2027-01-15"
  tab.click("Desk")
  expect tab.texts(css(".name small")) == ["Monthly"]
}

// This has nos. 1, 2 and 4.
fn weekly() -> Register {
  var register = Register()
  pattern = pattern_of(:weekly, :yearly, issue(9, 1), "2027-01-08")
  id = add(edit register, "Gazette", "Printer", pattern)
  for number in [1, 2, 4] {
    dated = day("2027-01-01") + 7 * number
    register.check_in(id, span(9, number, number), dated, dated + 2)
  }

  register
}

fn turned_monthly() -> Register {
  var register = weekly()
  register.set_changes(1, [change(:monthly, :yearly, issue(9, 6), "2027-03-01")])
  register
}

test "a change takes an issue out of the letter, and removing it asks first and can be undone"
    with Clock = clock_on("2027-03-10") {
  tab = open_with(weekly(), "/titles/1")
  expect requests_in_new_tab() == ["v.9 no.3", "v.9 no.5", "v.9 no.6"]
  record(tab, "Monthly", 9, 6, "2027-03-01")
  tab.reload()
  expect requests_in_new_tab() == ["v.9 no.3", "v.9 no.5"] and statement(tab)[1] == "v.9:no.3"
  tab.click("Remove the change from v.9 no.6")
  expect tab.has_text(css("dialog.confirm"), "That leaves 1 more issue missing.")
  expect requests_in_new_tab() == ["v.9 no.3", "v.9 no.5"]
  tab.click("Yes, remove it")
  expect requests_in_new_tab() == ["v.9 no.3", "v.9 no.5", "v.9 no.6"]
  tab.click(css(".toast button", text: "Undo"))
  expect requests_in_new_tab() == ["v.9 no.3", "v.9 no.5"]
  tab.click("Desk")
  expect tab.texts(css(".name small")) == ["Weekly 1 skipped"]
}

test "a change that's out of order is refused with the reason" with Clock = clock_on("2027-03-10") {
  tab = open_with(turned_monthly(), "/titles/1")
  (number, dated, problem): (Int, Str, Problem) = each(
    (5, "2027-04-01", :date_order),
    (6, "2027-04-01", :issue_order),
    (8, "2027-02-20", :date_order),
  )
  record(tab, "Every two weeks", 9, number, dated)
  expect tab.is_visible(problem.message) and schedules(tab).size == 2
  fill_in(tab, "Every two weeks", 9, 8, "2027-05-07")
  expect schedules(tab)[2]
    == "From v.9 no.8, dated May 7, 2027 Every two weeks, a new volume each year"
}

test "an edit of a change that adds a claim is asked about, and can be undone"
    with Clock = clock_on("2027-03-10") {
  tab = open_with(turned_monthly(), "/titles/1")
  before = schedules(tab)
  tab.click("Edit the change from v.9 no.6")
  fill_in(tab, "Quarterly", 9, 7, "2027-03-02")
  expect schedules(tab) == before
  tab.click("Yes, save it")
  expect schedules(tab)[1..]
    == ["From v.9 no.7, dated Mar 2, 2027 Quarterly, a new volume each year"]
  tab.click(css(".toast button", text: "Undo"))
  expect schedules(tab) == before and not tab.is_visible("Save")
}

test "Edit corrects the original schedule alone, and points to recording a change"
    with Clock = clock_on("2027-03-10") {
  tab = open_with(turned_monthly(), "/titles/1")
  tab.click("Edit")
  fill_in(tab, "Weekly", 9, 1, "2027-03-01")
  expect tab.is_visible(Problem.date_order.message)
  fill_in(tab, "Weekly", 8, 1, "2026-12-25")
  expect tab.has_text(css("dialog.confirm"), "use “Record a change” on this page")
  tab.click("Yes, change it")
  expect schedules(tab).map(it => Text(it.first_bytes(13))) == ["From v.8 no.1", "From v.9 no.6"]
}

test "a change that another tab records while a question is open is kept, or refuses this one"
    with Clock = clock_on("2027-03-10") {
  (slow, quick) = (open_with(weekly(), "/titles/1"), open_tab("/titles/1"))
  record(slow, "Every weekday", 9, 6, "2027-02-08")
  clashes = each(true, false)
  record(quick, "Monthly", 9, if clashes { 6 } else { 20 }, "2027-04-01")
  if quick.is_visible("Yes, save it") { quick.click("Yes, save it") }
  slow.click("Yes, save it")
  expect slow.is_visible(Problem.issue_order.message) == clashes
  expect schedules(quick).size == if clashes { 2 } else { 3 }
}

test "an edit is refused if another tab records an earlier change while its question is open"
    with Clock = clock_on("2027-03-10") {
  (slow, quick) = (open_with(weekly(), "/titles/1"), open_tab("/titles/1"))
  slow.click("Edit")
  fill_in(slow, "Every weekday", 9, 7, "2027-02-10")
  record(quick, "Monthly", 9, 6, "2027-03-01")
  slow.click("Yes, change it")
  expect slow.is_visible(Problem.issue_order.message) and schedules(quick).size == 2
}

test "a change that's announced for years ahead doesn't hide this year's boxes" {
  tab = open_library("/titles/1")
  record(tab, "Monthly", 12, 1, "2030-01-04")
  expect tab.texts(css("h3")) == ["Vol. 9 2027"]
  tab.click("Show later issues")
  expect tab.is_visible("v.12 no.1, Expected")
}

test "a phone shows a schedule's breaks in full" with Clock = clock_on("2027-02-05") {
  var register = weekly()
  breaks = [resting("12-24", "01-02"), resting("07-01", "08-31")]
  pattern = pattern_of(:weekly, :yearly, issue(9, 1), "2027-01-08", breaks)
  register.edit_title(1, "Gazette", "Printer", pattern)
  register.set_changes(1, [
    Schedule { ..change(:monthly, :yearly, issue(9, 6), "2027-03-01"), breaks },
  ])
  tab = open_with(register, "/titles/1")
  tab.resize(390, 800)
  rests = "a new volume each year, resting Dec 24 to Jan 2 and Jul 1 to Aug 31"
  expect tab.texts(css(".schedules small")) == ["Weekly, {rests}", "Monthly, {rests}"]
  for row in [
    css(".schedules li:first-child > div"),
    css(".schedules li:first-child small"),
    css(".schedules li:last-child > div"),
    css(".schedules li:last-child small"),
  ] {
    expect not tab.overflows_horizontally(row)
  }

  expect not tab.overflows_horizontally(css("html"))
}

test "a change that's dated on a month's last day keeps to the month's end"
    with Clock = clock_on("2027-04-30") {
  var register = Register()
  id = add(edit register, "Review", "Press", subscribed(:monthly, :yearly, "2027-01-30").pattern)
  for i, dated in ["2027-01-30", "2027-02-28", "2027-03-30"] {
    register.check_in(id, span(1, i + 1, i + 1), day(dated), day(dated))
  }

  tab = open_with(register, "/titles/1")
  record(tab, "Quarterly", 1, 4, "2027-04-30")
  tab.click("Stamp it in")
  tab.click("Check in another")
  expect ["Volume", "Number", "Issue date"].map(it => tab.value(it)) == ["1", "5", "2027-07-31"]
}

test "an edit of a change keeps the date that another tab has given it meanwhile" {
  var register = gazettes(["Gazette"])
  register.set_changes(1, [change(:weekly, :yearly, issue(10, 1), "2028-01-07")])
  (tab, other) = (open_with(register, "/titles/1"), open_tab("/titles/1"))
  tab.click("Edit the change from v.10 no.1")
  tab.type("Comes out", "Monthly")
  other.click("Edit the change from v.10 no.1")
  other.type("Dated", "2028-01-14")
  other.click("Save")
  tab.click("Save")
  expect schedules(tab)[1] == "From v.10 no.1, dated Jan 14, 2028 Monthly, a new volume each year"
}

fn question(tab: BrowserTab) -> List<Text> { tab.texts(css("dialog.confirm :is(h2, p)")) }

test "recording a change that leaves issues missing asks when it changed" {
  tab = open_with(gazettes(["Gazette"]), "/titles/1")
  record(tab, "Every weekday", 9, 8, "2027-02-22")
  expect question(tab) == ["Is that when it changed?", "That leaves 3 more issues missing."]
}

test "removing one names it, and counts the issues" with Clock = clock_on("2027-03-15") {
  var register = gazettes(["Gazette"])
  register.set_changes(1, [change(:monthly, :yearly, issue(9, 8), "2027-04-01")])
  tab = open_with(register, "/titles/1")
  tab.click("Remove the change from v.9 no.8")
  expect question(tab) == ["Remove the change from v.9 no.8?", "That leaves 2 more issues missing."]
}
