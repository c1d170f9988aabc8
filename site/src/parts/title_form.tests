import test_tabs { BrowserTab, css, open_tab, wait }
import ../fixture { clock_on, open_library, open_with, small_library, statement }
import ../rules/helpers { day }
import ../rules/register { Register }

with test_tabs

fn start_adding(tab: BrowserTab, name: Str) {
  tab.click("Add a title")
  tab.type("Name", name)
  tab.type("Publisher", "printer")
}

test "a new title is previewed, saved and predicted at its publisher's pace" {
  tab = open_library("/")
  start_adding(tab, "Statutes")
  tab.type("Comes out", "Quarterly")
  tab.type("First volume", "70")
  tab.type("First number", "3")
  tab.type("Dated", "2027-04-15")
  expect tab.value("Count") == "4"
  expect tab.texts(css(".forecast b")) == ["v.70 no.3", "v.70 no.4", "v.71 no.1"]
  expect tab.texts(css(".forecast small")) == ["Apr 15, 2027", "Jul 15, 2027", "Oct 15, 2027"]
  tab.click("Save")
  expect tab.is_visible("Printer · Quarterly, 4 numbers to a volume · Taken since v.70 no.3")
  expect tab.texts(css(".box span")) == ["Apr 17"]
}

test "a mistake keeps the form open, and Cancel keeps nothing" {
  tab = open_library("/")
  start_adding(tab, "GAZETTE")
  tab.click("Save")
  expect tab.is_visible("Another title has that name.")
  tab.type("Name", "Statutes")
  expect not tab.is_visible("Another title has that name.")
  tab.click("Cancel")
  tab.click("Add a title")
  expect tab.value("Name") == "" and tab.count(css(".name")) == 4
}

test "an empty register invites a first title, and says if that needs a sitting" {
  tab = open_with(Register(), "/")
  expect tab.is_visible("There are no titles yet")
  start_adding(tab, "Hansard")
  tab.type("Comes out", "Every sitting day")
  expect tab.texts(css(".forecast small")) == ["needs a sitting"]
  tab.click("Save")
  expect tab.has_text(
    css(".prediction"),
    "It isn't due until there's another sitting in the calendar.",
  )
}

test "a canceled subscription keeps its holdings, and stops being expected" {
  tab = open_library("/titles/2")
  tab.click("Edit")
  tab.type("Last volume", "3")
  tab.type("Last number", "1")
  tab.click("Save")
  expect statement(tab) == ["v.3:no.1", "No gaps"]
  tab.click("Desk")
  expect tab.texts(css(".next")).last() == "Subscription ended"
  expect tab.texts(css(".totals dd"))[0] == "1"
}

test "a title is removed only after asking, and Undo brings it back" {
  tab = open_library("/titles/1")
  tab.click("Remove")
  tab.press("escape")
  tab.click("Remove")
  tab.click("Remove it")
  expect tab.texts(css(".name a")) == ["Review", "Debates", "Reports"]
  tab.click(css(".toast button", text: "Undo"))
  expect tab.is_visible("1 skipped")
}

test "renaming a title doesn't undo a cancellation from another tab" {
  tab = open_library("/titles/2")
  tab.click("Edit")
  other = open_tab("/titles/2")
  other.click("Edit")
  other.type("Last volume", "3")
  other.type("Last number", "1")
  other.click("Save")
  tab.type("Name", "Law Review")
  tab.click("Save")
  expect tab.texts(css("hgroup"))
    == ["Law Review Law Press · Quarterly, 4 numbers to a volume · Taken from v.3 no.1 to v.3 no.1"]
}

const edits: List<List<(Text, Text)>> = [
  [("Name", "Papers")],
  [("Publisher", "Clerk")],
  [("Comes out", "Yearly")],
  [("Starts a new volume", "Each calendar year")],
  [("Starts a new volume", "After a set count"), ("Count", "7")],
  [("First number", "2")],
  [("Dated", "2027-06-01")],
  [("Last volume", "8"), ("Last number", "1")],
]

fn finish_edit(tab: BrowserTab, entries: [(Text, Text)]) {
  for (field, text) in entries {
    tab.type(field, text)
    tab.press("tab")
  }

  tab.click("Save")
}

test "two forms that are open at once save what they would have saved in turn" {
  set_time_limit(120s)
  at = each(0..edits.size)
  (theirs, mine) = (edits[at], edits[(at + 2) % edits.size])
  tab = open_library("/titles/3")
  for entries in [theirs, mine] {
    tab.click("Edit")
    finish_edit(tab, entries)
  }

  in_turn = tab.stored(:local, "register")
  tab.close()

  (first, second) = (open_library("/titles/3"), open_tab("/titles/3"))
  expect first.stored(:local, "register") != in_turn
  first.click("Edit")
  second.click("Edit")
  finish_edit(second, theirs)
  finish_edit(first, mine)
  expect first.stored(:local, "register") == in_turn
}

test "a new schedule that would make up missing issues is asked about first" {
  tab = open_library("/titles/2")
  tab.click("Edit")
  tab.type("Comes out", "Monthly")
  tab.click("Save")
  expect tab.is_visible("Has it always come out like this?")
  expect tab.has_text(css("body"), "That leaves 2 more issues missing.")
  tab.press("escape")
  expect tab.value("Comes out") == "monthly" and tab.texts(css("nav .badge")) == ["2"]
  tab.click("Save")
  tab.click("Yes, change it")
  expect tab.texts(css("nav .badge")) == ["4"] and not tab.is_visible("Save")
}

test "no edit adds a claim or changes the gaps without asking" {
  set_time_limit(120s)
  tab = open_library("/titles/1")
  before = statement(tab)
  tab.click("Edit")
  entries: List<(Text, Text)> = each(
    [("Comes out", "Every weekday")],
    [("Comes out", "Monthly")],
    [("Starts a new volume", "After a set count"), ("Count", "52")],
    [("First volume", "8")],
    [("First number", "12")],
    [("First volume", "10"), ("Dated", "2027-02-01")],
  )
  finish_edit(tab, entries)
  expect statement(tab) == before and tab.texts(css("nav .badge")) == ["2"]
}

test "a mistyped year is asked about, and Cancel keeps the form"
    with Clock = clock_on("2027-01-08") {
  tab = open_with(Register(), "/")
  empty = tab.stored(:local, "register")
  start_adding(tab, "Gazette")
  tab.type("Comes out", "Weekly")
  tab.type("First volume", "9")
  tab.type("Dated", "2017-01-06")
  tab.click("Save")
  expect tab.has_text(css("body"), "That means 520 issues would be claimed at once.")
  tab.click(css("dialog.confirm button", text: "Cancel"))
  fields = ["Name", "Publisher", "Comes out", "Starts a new volume", "First volume", "Dated"]
  expect fields.map(field => tab.value(field))
    == ["Gazette", "printer", "weekly", "yearly", "9", "2017-01-06"]
  expect tab.stored(:local, "register") == empty
  tab.type("Dated", "2027-01-08")
  tab.click("Save")
  expect tab.address() == "/titles/1" and tab.count(css("nav .badge")) == 0
}

fn claim_count(tab: BrowserTab) -> Int {
  tab.texts(css("nav .badge"))[0].to_int() else panic("it's a count")
}

// The printer is chased after 7 days, however its name is typed, and a new publisher after 21.
test "no new title adds a claim without asking, and the question has their number" {
  set_time_limit(120s)
  (publisher, frequency, dated, count) = each(
    ("PRINTER", "Weekly", "2027-02-22", 1),
    ("PRINTER", "Weekly", "2027-02-23", 0),
    ("Clerk", "Weekly", "2027-02-22", 0),
    ("Clerk", "Every weekday", "2027-02-01", 6),
    ("Clerk", "Monthly", "2026-01-01", 14),
    ("Clerk", "Every sitting day", "2026-01-01", 1),
    ("Clerk", "Irregular", "2017-01-06", 0),
  )
  var register = small_library()
  register.set_sitting([day("2026-12-01")], true)
  tab = open_with(register, "/")
  before = claim_count(tab)
  start_adding(tab, "Statutes")
  tab.type("Publisher", publisher)
  tab.type("Comes out", frequency)
  tab.type("Dated", dated)
  tab.click("Save")
  expect claim_count(tab) == before
  if count > 0 {
    expect tab.has_text(css("dialog.confirm"), "That means {count} issue")
    tab.click("Yes, add it")
  }

  expect tab.is_visible("Check-in card") and claim_count(tab) == before + count
}

test "a name that another tab takes while the question is open is still refused" {
  (slow, quick) = (open_library("/"), open_tab("/"))
  start_adding(slow, "Statutes")
  slow.type("Dated", "2026-01-01")
  slow.click("Save")
  start_adding(quick, "Statutes")
  quick.click("Save")
  slow.click("Yes, add it")
  expect slow.is_visible("Another title has that name.") and slow.count(css(".name")) == 5
}

test "a title's breaks are typed with it, passed over in its preview, and kept" {
  tab = open_with(Register(), "/")
  start_adding(tab, "Journal")
  tab.type("Dated", "2027-06-01")
  for i, (first, from, last, to) in [("9", "March", "9", "May"), ("1", "July", "32", "August")] {
    tab.click("Add a break")
    tab.type("Break {i + 1} from day", first)
    tab.type("Break {i + 1} from month", from)
    tab.type("Break {i + 1} to day", last)
    tab.type("Break {i + 1} to month", to)
  }

  tab.click("Remove break 1")
  tab.click("Save")
  expect tab.is_visible("Each end of a break needs a day that its month has.")
  tab.type("Break 1 to day", "31")
  expect tab.texts(css(".forecast small")) == ["Jun 1, 2027", "Sep 1, 2027", "Oct 1, 2027"]
  tab.click("Save")
  tab.reload()
  expect tab.has_text(css("hgroup"), "Monthly, 12 numbers to a volume, resting Jul 1 to Aug 31 ·")
  tab.click("Edit")
  expect tab.value("Break 1 to day") == "31"
  tab.type("Comes out", "Irregular")
  expect not tab.is_visible("Add a break")
}

test "a yearly volume that a subscription opens in December goes on in the new year"
    with Clock = clock_on("2026-12-30") {
  tab = open_with(Register(), "/")
  start_adding(tab, "Gazette")
  tab.type("Comes out", "Weekly")
  tab.type("First volume", "10")
  expect tab.texts(css(".forecast li"))[1] == "v.10 no.2 Jan 6, 2027"
  tab.click("Save")
  tab.click("Stamp it in")
  tab.close()

  wait(24h * 9)
  slip = open_tab("/titles/1")
  expect ["Volume", "Number", "Issue date", "Arrived"].map(field => slip.value(field))
    == ["10", "2", "2027-01-06", "2027-01-08"]
  slip.click("Stamp it in")
  slip.close()

  wait(24h * 27)
  letter = open_tab("/claims").texts(css("pre"))[0]
  expect letter.starts_with("4 February 2027")
  expect letter.contains("this issue: Gazette - v.10 no.3, due out 13 January 2027. Please")
}
