import test_tabs { BrowserTab, css, in_row, open_tab, wait }
import ../fixture { clock_on, open_library, open_with, requests }
import ../rules/days
import ../rules/helpers { day }
import ../rules/register { Register }

with test_tabs

test "each publisher's pace is told, however little is known" {
  tab = open_library("/publishers")
  expect tab.texts(css(".verdict")) == [
    "It usually takes 2 days, and is chased after 7 days.",
    "It usually takes 10 days. With only 1 arrival to go by, it isn't chased for 21 days.",
    "Nothing is known yet, so the register allows 7 days and chases after 21 days.",
  ]
}

test "the plot has a dot for each delay, over the band that it fell in" {
  tab = open_library("/publishers")

  // The printer's plot is 10 days wide.
  plot = tab.bounding_box(in_row("Printer", css(".plot")))
  dots = tab.bounding_boxes(in_row("Printer", css(".dot")))
  expect dots.map(dot => ((dot.x + dot.width / 2.0 - plot.x) / plot.width * 10.0).floor())
    == [2.0, 2.0, 3.0, 2.0, 4.0, 2.0]
  expect Set.of(dots.map(dot => "{dot.x} {dot.y}")).size == 6
  bands = tab.bounding_boxes(in_row("Printer", css(".band")))
  expect bands.map(band => (band.width / plot.width * 10.0).round()) == [3.0, 4.0, 3.0]
  expect tab.texts(in_row("Printer", css(".tick"))) == ["0", "2", "7"]
}

test "an address is checked, kept, and used for claims" {
  tab = open_library("/publishers")
  field = in_row("Law Press", "Email for claims")
  tab.type(field, "subs at law")
  tab.press("enter")
  expect tab.is_visible("That doesn't look like an email address.")
  tab.type(in_row("Law Press", css("input")), " subs@law.example ")
  tab.press("enter")
  tab.visit("/claims")
  expect tab.is_visible("Claim for 1 missing issue · subs@law.example")
}

test "a publisher keeps its address when its name is respelled" {
  tab = open_library("/publishers")
  tab.type(in_row("Law Press", "Email for claims"), "subs@law.example")
  tab.click("Review")
  tab.click("Edit")
  tab.type("Publisher", "LAW Press")
  tab.press("tab")
  tab.click("Save")
  tab.visit("/claims")
  expect tab.texts(css("article hgroup"))[1]
    == "To LAW Press Claim for 1 missing issue · subs@law.example"
}

test "an address is kept if the clerk types it and goes straight back" {
  tab = open_library("/claims")
  tab.click("Publishers")
  tab.type(in_row("Law Press", "Email for claims"), "subs@law.example")
  tab.back()
  expect tab.is_visible("Claim for 1 missing issue · subs@law.example")
}

// Adds a weekly that began 20 weeks before January 8, and leaves its page open.
fn add_old_weekly() -> BrowserTab {
  tab = open_with(Register(), "/")
  tab.click("Add a title")
  tab.type("Name", "Gazette")
  tab.type("Publisher", "Printer")
  tab.type("Comes out", "Weekly")
  tab.type("Starts a new volume", "When the publisher likes")
  tab.type("First volume", "9")
  tab.type("Dated", "2026-08-21")
  tab.click("Save")
  tab.click("Yes, add it")
  tab
}

fn stamp_next(tab: BrowserTab) {
  tab.press_in("Number", "enter")
  tab.press_in("Check in another", "enter")
}

test "a backlog that's entered as arriving today doesn't hold back the claims"
    with Clock = clock_on("2027-01-08") {
  set_time_limit(120s)
  first = add_old_weekly()
  for _ in 1..=20 { stamp_next(first) }
  first.close()
  for days_on in [2, 7, 7] {
    wait(24h * days_on)
    later = open_tab("/titles/1")
    stamp_next(later)
    later.close()
  }

  wait(24h * 36)
  tab = open_tab("/publishers")
  expect tab.texts(css(".verdict"))
    == ["It usually takes 2 days. With only 3 arrivals to go by, it isn't chased for 21 days."]
  tab.visit("/claims")
  expect tab.has_text(css("pre"), "1 March 2027")
  expect requests(tab) == ["v.9 no.24", "v.9 no.25"]
}

test "a backlog with its true arrival days teaches the delay" with Clock = clock_on("2027-01-08") {
  set_time_limit(120s)
  tab = add_old_weekly()
  for weeks in 0..20 {
    tab.type("Arrived", "{days.date(day("2026-08-24") + 7 * weeks)}")
    stamp_next(tab)
  }

  tab.click("Publishers")
  expect tab.texts(css(".verdict")) == ["It usually takes 3 days, and is chased after 6 days."]
}
