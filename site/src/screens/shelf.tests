import csv
import test_tabs { css }
import ../fixture { open_library, open_with, small_library }
import ../rules/helpers { day, span }
import ../rules/register { Register }

with test_tabs

test "the table has each title's statement, and the download has what the search leaves" {
  tab = open_library("/holdings")
  expect tab.texts(css("td a")) == ["Debates", "Gazette", "Reports", "Review"]
  expect tab.texts(css("tbody tr:nth-child(2) td"))
    == ["Gazette Printer", "v.9:no.1-4,6-7", "v.9:no.5", "6"]

  tab.type(css("input[type=search]"), "printer")
  tab.click("Download CSV")
  file = tab.downloads()[0]
  expect file.name == "holdings-2027-03-01.csv"
  expect csv.decode<Saved>(file.text(), ',') == [
    Saved { title: "Gazette", holds: "v.9:no.1-4,6-7", lacks: "v.9:no.5" },
    Saved { title: "Reports", holds: "", lacks: "" },
  ]
}

data Saved { title: Text, holds: Text, lacks: Text }

Saved is csv.Csv {
  title as "Title"
  holds as "Holds"
  lacks as "Lacks"
}

test "an empty register has nothing to download" {
  tab = open_with(Register(), "/holdings")
  expect tab.is_visible("There are no titles yet.") and tab.is_disabled("Download CSV")
}

test "issues are counted by number, and not by copy" {
  var register = small_library()
  for _ in 0..2 {
    register.check_in(2, span(3, 2, 4), day("2027-02-01"), day("2027-03-01"))
  }

  expect open_with(register, "/holdings").texts(css("tbody tr:nth-child(4) td"))[1..]
    == ["v.3", "", "4"]
}
