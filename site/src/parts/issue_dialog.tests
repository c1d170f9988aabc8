import test_tabs { BrowserTab, css }
import ../fixture { christmas_pause, clock_on, open_library, open_with, statement }

with test_tabs

fn open_issue(label: Str) -> BrowserTab {
  tab = open_library("/titles/1")
  tab.click(label)
  tab
}

test "a number that was never published stops being a gap, until it's expected again" {
  tab = open_issue("v.9 no.5, Skipped")
  expect tab.is_visible(
    "A later issue has arrived, so this one isn't just slow. A claim is drafted."
  )
  tab.click("It was never published")
  expect statement(tab) == ["v.9:no.1-4;6-7", "No gaps"]
  tab.click("v.9 no.5, Never published")
  tab.click("Expect it again")
  expect statement(tab) == ["v.9:no.1-4,6-7", "v.9:no.5"]
}

test "an issue that's written off is still a gap, and can still arrive" {
  tab = open_issue("v.9 no.5, Skipped")
  tab.click("Write it off as lost")
  expect statement(tab) == ["v.9:no.1-4,6-7", "v.9:no.5"]
  tab.click("v.9 no.5, Written off")
  tab.click("Check it in")
  expect tab.value("Number") == "5" and tab.is_focused("Number")
  tab.press("enter")
  expect statement(tab) == ["v.9:no.1-7", "No gaps"]
}

test "a postponement has to be to a later date, and moves the predictions" {
  tab = open_issue("v.9 no.8, Slow")
  tab.type("The publisher's new date", "2027-02-26")
  expect tab.is_disabled("Postpone")
  tab.type("The publisher's new date", "2027-03-12")
  tab.click("Postpone")
  expect tab.texts(css(".box span"))[7..9] == ["Mar 14", "Mar 21"]
  expect tab.value("Issue date") == "2027-03-12"
}

test "a copy that was checked in by mistake can be removed, and put back" {
  tab = open_issue("v.9 no.3, Received")
  expect tab.texts(css(".history span")) == ["Dated Jan 22, 2027", "Received Jan 25, 2027"]
  tab.click("Remove copy 1")
  expect statement(tab) == ["v.9:no.1-2,4,6-7", "v.9:no.3,5"]
  tab.click(css(".toast button", text: "Undo"))
  expect statement(tab) == ["v.9:no.1-4,6-7", "v.9:no.5"]
}

test "a notice's Undo goes away at the next change" {
  tab = open_issue("v.9 no.3, Received")
  tab.click("Remove copy 1")
  expect tab.is_visible(css(".toast button", text: "Undo"))
  tab.click("Stamp it in")
  expect not tab.is_visible(css(".toast button", text: "Undo"))
}

test "a guess is claimed once it's confirmed, until that's taken back"
    with Clock = clock_on("2027-01-11") {
  tab = open_with(christmas_pause(), "/titles/1")
  tab.click("v.9 no.52, Guessed")
  tab.click("It was published")
  expect tab.texts(css("nav .badge")) == ["1"]
  tab.reload()
  tab.click("v.9 no.52, Skipped")
  tab.click("Take back the confirmation")
  expect tab.is_visible("v.9 no.52 is no longer confirmed.")
  expect tab.is_visible("v.9 no.52, Guessed") and tab.count(css("nav .badge")) == 0
}
