import test_tabs { BrowserTab, css }
import ../fixture { open_library, open_with, small_library, statement }
import ../rules/helpers { day, span }

with test_tabs

test "a title's page shows what's held, what's lacking and what's next" {
  tab = open_library("/")
  tab.click("Gazette")
  expect statement(tab) == ["v.9:no.1-4,6-7", "v.9:no.5"]
  expect tab.texts(css(".box span"))[..10] == [
    "Jan 10", "Jan 17", "Jan 25", "Jan 31", "skipped", "Feb 16", "Feb 21", "slow", "Mar 7",
    "Mar 14",
  ]
  expect tab.texts(css(".prediction")) == [
    "Next is v.9 no.8. It's dated Feb 26, and Printer usually takes 2 days, so it was expected yesterday. If it hasn't come, a claim is drafted Mar 5.",
  ]

  tab.click("Copy statement")
  expect tab.copied() == "v.9:no.1-4,6-7"
}

test "a combined issue closes the gap, and its repeated number shows two copies" {
  tab = open_library("/titles/1")
  tab.type("Number", "4/5")
  tab.double_click("Stamp it in")
  expect statement(tab) == ["v.9:no.1-7", "No gaps"]
  expect tab.texts(css(".box b"))[2..6] == ["3", "4 ×2", "5", "6"]
  expect tab.texts(css(".box span"))[3..5] == ["Jan 31", "Mar 1"]
  tab.click("v.9 no.4, Received")
  expect tab.texts(css(".history span"))[1..]
    == ["Received Jan 31, 2027", "Duplicate received Mar 1, 2027, as combined no.4/5"]
}

test "a staple joins the numbers of a combined issue" {
  tab = open_library("/titles/1")
  tab.type("Number", "8-10")
  tab.click("Stamp it in")
  expect tab.texts(css(".joined b")) == ["8", "9"]
}

test "one check-in leads to the next" {
  tab = open_library("/titles/1")
  tab.click("Stamp it in")
  tab.click("Check in another")
  expect tab.value("Number") == "9" and tab.is_focused("Number")
}

test "a title with nothing in it says so" {
  tab = open_library("/titles/4")
  expect statement(tab) == ["Nothing yet", "No gaps"] and tab.is_disabled("Copy statement")
  tab.visit("/titles/99")
  expect tab.is_visible("That title isn't in the register")
}

test "a long run shows its latest volumes first" {
  var register = small_library()
  for volume in 1..=3 {
    register.check_in(4, span(volume, 1, 40), day("2027-01-01"), day("2027-01-05"))
  }

  tab = open_with(register, "/titles/4")
  expect tab.texts(css("h3")) == ["Vol. 3 2027", "Vol. 2 2027"]
  tab.click("Show earlier volumes")
  expect tab.count(css("h3")) == 3 and not tab.is_visible("Show earlier volumes")
}

test "a box's Check it in gives the slip its number, the second time too" {
  tab = open_library("/titles/1")
  tab.click("v.9 no.5, Skipped")
  tab.click("Check it in")
  tab.type("Number", "9")
  tab.click("v.9 no.5, Skipped")
  tab.click("Check it in")
  expect tab.value("Number") == "5"
}

test "a box starts a fresh slip, whatever was on the one before" {
  tab = open_library("/titles/1")
  (box, number, dated) =
    each(("v.9 no.5, Skipped", "5", "2027-02-05"), ("v.9 no.8, Slow", "8", "2027-02-26"))
  tab.click(each("v.9 no.5, Skipped", "v.9 no.8, Slow"))
  tab.click("Check it in")
  fields = ["Volume", "Number", "Issue date", "Arrived"]
  for i, text in ["7", "1/2", "2025-01-03", "2025-01-06"] { tab.type(fields[i], text) }
  tab.click(box)
  tab.click("Check it in")
  expect fields.map(field => tab.value(field)) == ["9", number, dated, "2027-03-01"]
}
