import test_tabs { BrowserTab, css, open_tab }
import ../fixture { open_library }

with test_tabs

fn start_slip(title: Str, number: Str) -> BrowserTab {
  tab = open_library("/")
  tab.click("Check in {title}")
  tab.type("Number", number)
  tab
}

fn preview(tab: BrowserTab) -> List<Text> { tab.texts(css(".preview p")) }

fn totals(tab: BrowserTab) -> List<Text> { tab.texts(css(".totals dd")) }

test "the expected issue takes a few letters and Enter twice, and is kept" {
  tab = open_library("/")
  tab.type("Title", "gaz")
  tab.press("enter")
  expect ["Volume", "Number", "Issue date", "Arrived"].map(field => tab.value(field))
    == ["9", "8", "2027-02-26", "2027-03-01"]
  expect preview(tab) == ["Fills v.9 no.8."]
  tab.press("enter")
  expect tab.texts(css(".stamp > *")) == ["Received", "Mar 1, 2027", "v.9 no.8"]
  expect tab.is_visible("Next is v.9 no.9. Expected Mar 7.") and tab.is_focused("Title")
  tab.reload()
  expect totals(tab) == ["2", "0", "1", "1"]
}

test "a double click checks in one copy" {
  tab = start_slip("Gazette", "8")
  tab.double_click("Stamp it in")
  expect totals(tab)[3] == "1"
}

test "a combined issue fills a gap, and says which number was here already" {
  tab = start_slip("Gazette", "5/6")
  expect preview(tab) == ["Fills v.9 no.5.", "Already here: v.9 no.6."]
  expect tab.is_visible("1 skipped")
  tab.click("Stamp it in")
  expect not tab.is_visible("1 skipped") and totals(tab)[0] == "1"
}

test "a duplicate changes no prediction" {
  tab = start_slip("Gazette", "7")
  before = tab.texts(css(".next"))
  expect preview(tab) == ["A duplicate. It will be logged, but fills nothing new."]
  tab.click("Stamp it in")
  expect tab.texts(css(".stamp span"))[0] == "Duplicate" and tab.texts(css(".next")) == before
}

test "skipping a number turns a slow issue into a claim" {
  tab = start_slip("Gazette", "9")
  expect preview(tab) == ["Fills v.9 no.9.", "Skips v.9 no.8."]
  tab.click("Stamp it in")
  expect tab.is_visible("2 skipped") and totals(tab)[..2] == ["3", "0"]
}

test "a long jump is asked about first" {
  tab = start_slip("Gazette", "18")
  tab.click("Stamp it in")
  expect tab.is_visible("That leaves 10 issues skipped.")
  tab.press("escape")
  expect totals(tab)[3] == "0" and tab.value("Number") == "18"
  tab.click("Stamp it in")
  tab.click("Yes, check it in")
  expect tab.is_visible("11 skipped") and tab.is_visible(css(".stamp"))
}

test "last year's date is asked about, since it would draft a year of claims" {
  tab = start_slip("Gazette", "8")
  tab.type("Issue date", "2026-02-26")
  expect preview(tab) == ["Fills v.9 no.8.", "With that date, it leaves 51 issues overdue."]
  tab.click("Stamp it in")
  expect tab.is_visible("Is it really dated Feb 26, 2026?")
}

test "the issue's date follows its number until the clerk gives one" {
  tab = start_slip("Gazette", "5")
  expect tab.value("Issue date") == "2027-02-05"
  tab.type("Issue date", "2027-02-25")
  tab.type("Number", "8")
  expect tab.value("Issue date") == "2027-02-25"
}

test "a number past the volume's end, or before the subscription, is pointed out" {
  tab = start_slip("Review", "5")
  tab.type("Issue date", "2027-03-01")
  expect preview(tab)
    == ["Fills v.3 no.5.", "A volume of this title usually ends at no.4.", "Skips v.3 no.2-4."]
  tab.type("Volume", "2")
  tab.type("Number", "4")
  expect preview(tab) == ["Fills v.2 no.4.", "It's outside the subscription."]
}

test "a mistake is explained, and can't be stamped" {
  tab = start_slip("Review", "two")
  expect preview(tab) == ["The number is one such as 7, or 7/8 for a combined issue."]
  tab.press("enter")
  tab.type("Number", "2")
  tab.type("Arrived", "2027-03-02")
  expect preview(tab) == ["It can't have arrived after today."] and tab.is_disabled("Stamp it in")
  expect totals(tab)[3] == "0"
}

test "picking another title drops a half-filled slip" {
  tab = start_slip("Gazette", "5/")
  tab.click("Check in Review")
  expect (tab.value("Title"), tab.value("Volume"), tab.value("Number")) == ("Review", "3", "2")
}

test "Undo takes back a check-in and its stamp" {
  tab = start_slip("Gazette", "8")
  expect tab.is_disabled("Undo")
  tab.click("Stamp it in")
  tab.click("Undo")
  expect totals(tab) == ["2", "1", "1", "0"] and not tab.is_visible(css(".stamp"))
}

test "two tabs both keep their check-ins, and neither can undo the other's" {
  first = start_slip("Gazette", "8")
  second = open_tab("/")
  second.click("Check in Gazette")
  first.click("Stamp it in")
  expect preview(second) == ["A duplicate. It will be logged, but fills nothing new."]
  second.type("Number", "5")
  second.click("Stamp it in")
  expect totals(first) == ["1", "0", "1", "2"] and first.is_disabled("Undo")
}

test "a cover's number and year aren't stamped as one combined issue without a question" {
  tab = start_slip("Gazette", "8/2027")
  tab.press("enter")
  expect tab.is_visible("Does it really hold 2,020 issues?") and totals(tab)[3] == "0"
}

test "whatever the title, a copy only fills more than three issues after a yes" {
  set_time_limit(120s)
  (title, next) = each(("Gazette", 8), ("Review", 2), ("Debates", 1), ("Reports", 1))
  count = each(3, 4, 27)
  tab = start_slip(title, "{next}-{next + count - 1}")
  tab.click("Stamp it in")
  if count > 3 {
    expect totals(tab)[3] == "0"
    tab.click("Yes, check it in")
  }

  expect totals(tab)[3] == "1"
}
