import json
import test_tabs { css, open_blank_tab }
import ../fixture { open_library, open_with, small_library }
import ../rules/helpers { day, issue, span }

with test_tabs

test "the log has the latest copy first, and remarks on the odd ones" {
  var register = small_library()
  register.record_claim(1, issue(9, 5), day("2027-02-17"))
  register.check_in(1, span(9, 5, 5), day("2027-02-05"), day("2027-02-27"))
  register.check_in(1, span(9, 7, 8), day("2027-02-19"), day("2027-03-01"))
  register.check_in(1, span(9, 8, 8), day("2027-02-26"), day("2027-03-01"))
  tab = open_with(register, "/log")
  expect tab.texts(css("tbody tr:first-child td"))[..6]
    == ["Mar 1, 2027", "Gazette", "v.9 no.8", "Feb 26, 2027", "3", "Duplicate"]
  expect tab.texts(css("td:nth-child(6)"))[..4]
    == ["Duplicate", "Combined", "Came after a claim", ""]
  expect tab.count(css("tbody tr")) == 10
}

test "a double click removes one copy" {
  tab = open_library("/log")
  tab.double_click("Remove Gazette, v.9 no.7")
  expect tab.texts(css("td .typed"))[..2] == ["v.9 no.6", "v.9 no.4"]
}

test "a copy is removed alone, even from a register whose counter was saved behind its copies" {
  saved = json.encode(small_library())
  expect saved.contains(`"next_id":12`)
  tab = open_blank_tab()
  tab.store(:local, "register", saved.replace(`"next_id":12`, `"next_id":9`))
  tab.visit("/titles/1")
  tab.click("Stamp it in")
  tab.visit("/log")
  tab.click("Remove Gazette, v.9 no.8")
  expect tab.texts(css("td .typed"))
    == ["v.9 no.7", "v.9 no.6", "v.9 no.4", "v.9 no.3", "v.9 no.2", "v.9 no.1", "v.3 no.1"]
}
