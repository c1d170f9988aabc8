import test_tabs { BrowserTab, css, open_tab, wait }
import ../fixture { open_library }

with test_tabs

fn sitting_days(tab: BrowserTab) -> List<Text> { tab.texts(css(".day[aria-pressed=true]")) }

test "switching days moves the prediction, until no sitting is left" {
  tab = open_library("/sittings")
  expect sitting_days(tab) == ["2", "3"] and tab.is_visible("v.5 no.1. Expected Mar 9.")
  tab.click("Mar 2, 2027")
  expect tab.is_visible("v.5 no.1. Expected Mar 10.")
  tab.click("Mar 3, 2027")
  expect tab.is_visible("v.5 no.1. No sitting in sight.")
}

test "a run sets only the weekdays that are ticked" {
  tab = open_library("/sittings")
  expect tab.is_disabled("Sitting")
  tab.type("From", "2027-04-07")
  tab.type("To", "2027-04-13")
  tab.click("Mon")
  tab.click("Sitting")
  expect sitting_days(tab) == ["2", "3", "7", "8", "13"]
  expect tab.is_visible("5 sitting days. Click a day to switch it.")
  tab.click("Next year")
  expect tab.is_visible("0 sitting days. Click a day to switch it.")
}

test "a run that ends before it starts, or decades later, is refused" {
  tab = open_library("/sittings")
  tab.type("From", "2027-04-07")
  tab.type("To", each("2027-04-06", "2072-04-08"))
  expect tab.is_visible("The end has to be on or after the start, and within a year of it.")
  expect tab.is_disabled("Sitting") and tab.is_disabled("Not sitting")
}

test "calling off a sitting withdraws the claims for its issues" {
  open_library("/").close()
  wait(24h * 30)
  tab = open_tab("/claims")
  expect tab.is_visible("Debates, v.5 no.2") and tab.is_visible("To Hansard")
  tab.click("Sittings")
  tab.type("From", "2027-03-01")
  tab.type("To", "2027-03-31")
  tab.click("Not sitting")
  tab.back()
  expect tab.is_visible("To Printer") and not tab.is_visible("To Hansard")
}

test "each month starts under its own weekday" {
  tab = open_library("/sittings")
  column = tab.bounding_box("Mar 1, 2027").x
  expect tab.bounding_box(css(".month:nth-child(3) small", text: "Mon")).x == column
  expect tab.bounding_box(css(".month:nth-child(1) small", text: "Fri")).x
    == tab.bounding_box("Jan 1, 2027").x
}
