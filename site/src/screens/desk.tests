import test_tabs { BrowserTab, css, wait }
import ../fixture { open_library }

with test_tabs

test "the board gives each title's next issue, with the soonest first" {
  tab = open_library("/")
  expect tab.texts(css(".name a")) == ["Review", "Gazette", "Debates", "Reports"]
  expect tab.texts(css(".next strong")) == ["v.3 no.2", "v.9 no.8", "v.5 no.1", "v.1 no.1"]
  expect tab.texts(css(".next small"))
    == ["Overdue. Claim now", "Slow. Chase Mar 5", "Expected Mar 9", "No fixed date"]
  expect tab.texts(css(".name small"))
    == ["Quarterly", "Weekly 1 skipped", "Every sitting day", "Irregular"]
  expect tab.texts(css(".totals dd")) == ["2", "1", "1", "0"]
  expect tab.is_visible("The legislature next sits tomorrow.")
}

test "a desk that's left open moves on with the date" {
  tab = open_library("/")
  wait(24h)
  expect tab.is_visible("Tuesday, March 2, 2027") and tab.is_visible("The legislature sits today.")
  wait(72h)
  expect tab.texts(css(".next small"))[1] == "Overdue. Claim now"
  expect tab.texts(css(".totals dd")) == ["3", "0", "3", "0"]
}

// Reads marks off the Gazette's strip, which is 85 days wide and starts 56 days ago.
fn days_from_today(tab: BrowserTab, marks: Str) -> List<Int> {
  strip = tab.bounding_box(css("li:nth-child(2) .strip"))
  tab.bounding_boxes(css("li:nth-child(2) {marks}")).map(mark => {
    ((mark.x + mark.width / 2.0 - strip.x) / strip.width * 85.0).floor().to_int_clamped(0, 85) - 56
  })
}

test "a strip puts each issue on its own date" {
  tab = open_library("/")
  expect days_from_today(tab, ".today") == [0]
  expect days_from_today(tab, ".mark[data-standing=held]") == [-52, -45, -38, -31, -17, -10]
  expect days_from_today(tab, ".mark[data-standing=skipped]") == [-24]
  expect days_from_today(tab, ".mark[data-standing=slow]") == [-3]
  expect days_from_today(tab, ".mark[data-standing=awaited]") == [4, 11, 18, 25]

  // The time allowed runs from 3 days ago to 4 days on.
  days_allowed = tab.bounding_box(css("li:nth-child(2) .wait")).width
    / tab.bounding_box(css("li:nth-child(2) .strip")).width * 85.0
  expect days_allowed.round() == 7.0
  expect tab.count(css("li:nth-child(3) .sitting")) == 2
}
