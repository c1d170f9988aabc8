import test_tabs { BrowserTab, css, open_blank_tab, wait }
import ../fixture { gazettes, held, open_library, open_with, small_library }
import ../rules/helpers { day }

with test_tabs

test "the board gives each title's next issue, with the soonest first" {
  tab = open_library("/")
  expect tab.texts(css(".name a")) == ["Review", "Gazette", "Debates", "Reports"]
  expect tab.texts(css(".next strong")) == ["v.3 no.2", "v.9 no.8", "v.5 no.1", "v.1 no.1"]
  expect tab.texts(css(".next small"))
    == ["Overdue. Claim now", "Slow. Chase Mar 5", "Expected Mar 9", "No fixed date"]
  expect tab.texts(css(".name small"))
    == ["Quarterly", "Weekly 1 skipped", "Every sitting day", "Irregular"]
  expect tab.texts(css(".totals dd")) == ["2", "1", "1", "0"]
  expect tab.is_visible("The legislature next sits tomorrow.")
}

test "a desk that's left open moves on with the date" {
  tab = open_library("/")
  wait(24h)
  expect tab.is_visible("Tuesday, March 2, 2027") and tab.is_visible("The legislature sits today.")
  wait(72h)
  expect tab.texts(css(".next small"))[1] == "Overdue. Claim now"
  expect tab.texts(css(".totals dd")) == ["3", "0", "3", "0"]
}

test "today is the clerk's own, and not Greenwich's" {
  open_library("/").close()
  tab = open_blank_tab()
  tab.set_time_zone("Pacific/Honolulu")
  tab.visit("/")
  expect tab.is_visible("Sunday, February 28, 2027")

  // The seven days end on Saturday, and the Gazette's no. 9 is expected on Sunday.
  expect tab.texts(css(".totals dd")) == ["2", "0", "1", "0"]
}

test "a recess is announced" {
  var register = small_library()
  register.sittings = Set.of([day("2027-03-09")])
  expect open_with(register, "/").is_visible("The legislature is in recess until Mar 9.")
}

// Reads marks off a strip, which is 85 days wide and starts 56 days ago. Row 2 is the Gazette's.
fn days_from_today(tab: BrowserTab, marks: Str, row: Int = 2) -> List<Int> {
  strip = tab.bounding_box(css("li:nth-child({row}) .strip"))
  tab.bounding_boxes(css("li:nth-child({row}) {marks}")).map(mark => {
    ((mark.x + mark.width / 2.0 - strip.x) / strip.width * 85.0).floor().to_int_clamped(0, 85) - 56
  })
}

test "a strip puts each issue on its own date" {
  tab = open_library("/")
  expect days_from_today(tab, ".today") == [0]
  expect days_from_today(tab, ".mark[data-standing=held]") == [-52, -45, -38, -31, -17, -10]
  expect days_from_today(tab, ".mark[data-standing=skipped]") == [-24]
  expect days_from_today(tab, ".mark[data-standing=slow]") == [-3]
  expect days_from_today(tab, ".mark[data-standing=awaited]") == [4, 11, 18, 25]

  // The time allowed runs from 3 days ago to 4 days on.
  days_allowed = tab.bounding_box(css("li:nth-child(2) .wait")).width
    / tab.bounding_box(css("li:nth-child(2) .strip")).width * 85.0
  expect days_allowed.round() == 7.0
  expect days_from_today(tab, ".sitting", row: 3) == [1, 2]
  expect tab.bounding_box(css(".month", text: "Mar")).x.round()
    == tab.bounding_box(css("li:nth-child(2) .today")).x.round()
}

fn open_gazettes() -> BrowserTab {
  open_with(gazettes(["Gazette Part II", "Gazette Part I", "Gazette"]), "/")
}

test "Enter picks the title whose whole name was typed" {
  tab = open_gazettes()
  for typed in ["gazette", "gazette part ", "gazette part i"] { tab.type("Title", typed) }
  tab.press("enter")
  tab.press("enter")
  expect held(tab) == ["v.9:no.1-4,6-7", "v.9:no.1-4,6-8", "v.9:no.1-4,6-7"]
  expect tab.texts(css("td a")) == ["Gazette", "Gazette Part I", "Gazette Part II"]
}

test "that title is listed first, and the other matches keep their order" {
  tab = open_gazettes()
  tab.type("Title", "Gazette")
  expect tab.texts(css("[role=option]")) == ["Gazette", "Gazette Part II", "Gazette Part I"]
  tab.type("Title", "Gaz")
  expect tab.texts(css("[role=option]")) == ["Gazette Part II", "Gazette Part I", "Gazette"]
}
