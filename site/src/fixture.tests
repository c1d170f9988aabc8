// A small library for the page tests, whose figures can be worked out by hand. The tests' clock
// starts on Monday, March 1, 2027, unless one asks for `clock_on`.
import clock { FakeClock }
import json
import test_tabs { BrowserTab, css, open_blank_tab, open_tab }
import ./rules/helpers { add, day, issue, pattern_of, span }
import ./rules/register { Register }

// The titles' ids are 1 to 4, in this order.
// - The Gazette has nos. 1 to 4 and 6 to 7, and has skipped no. 5. They took 2, 2, 3, 2, 4 and 2
//   days, so its printer usually takes 2 and is chased after 7. No. 8 is dated Feb 26, and is slow.
// - The Review's only issue took 10 days. No. 2 is dated Feb 1, and was overdue after 21 days.
// - The Debates start on Mar 2, and their publisher is new, so it's given 7 days.
// - The Reports are irregular.
pub fn small_library() -> Register {
  var register = Register()
  register.library = "Assembly Library"
  register.set_sitting([day("2027-03-02"), day("2027-03-03")], true)
  _ = add(
    edit register,
    "Gazette",
    "Printer",
    pattern_of(:weekly, :yearly, issue(9, 1), "2027-01-08"),
  )
  _ = add(
    edit register,
    "Review",
    "Law Press",
    pattern_of(:quarterly, :counted(4), issue(3, 1), "2026-11-01"),
  )
  _ = add(
    edit register,
    "Debates",
    "Hansard",
    pattern_of(:sitting_days, :open, issue(5, 1), "2027-03-01"),
  )
  _ = add(
    edit register,
    "Reports",
    "Printer",
    pattern_of(:irregular, :open, issue(1, 1), "2027-01-01"),
  )
  register.check_in(2, span(3, 1, 1), day("2026-11-01"), day("2026-11-11"))
  for (number, delay) in [(1, 2), (2, 2), (3, 3), (4, 2), (6, 4), (7, 2)] {
    dated = day("2027-01-01") + 7 * number
    register.check_in(1, span(9, number, number), dated, dated + delay)
  }

  register
}

// Each is a weekly that holds v.9:no.1-4,6-7, and whose copies took 2 days. The first's id is 1.
pub fn gazettes(names: [Str]) -> Register {
  var register = Register()
  for name in names {
    id = add(
      edit register,
      name,
      "Printer",
      pattern_of(:weekly, :yearly, issue(9, 1), "2027-01-08"),
    )
    for number in [1, 2, 3, 4, 6, 7] {
      dated = day("2027-01-01") + 7 * number
      register.check_in(id, span(9, number, number), dated, dated + 2)
    }
  }

  register
}

// A weekly that came out on December 11 and 18, and then on January 8 with a new volume.
pub fn christmas_pause() -> Register {
  var register = Register()
  weekly = pattern_of(:weekly, :yearly, issue(9, 50), "2026-12-11")
  id = add(edit register, "Gazette", "Printer", weekly)
  register.check_in(id, span(9, 50, 50), day("2026-12-11"), day("2026-12-14"))
  register.check_in(id, span(9, 51, 51), day("2026-12-18"), day("2026-12-21"))
  register.check_in(id, span(10, 1, 1), day("2027-01-08"), day("2027-01-11"))
  register
}

pub fn clock_on(date: Str) -> FakeClock { FakeClock { ms: (24h * day(date) + 9h).ms() } }

pub fn open_with(register: Register, address: Str) -> BrowserTab {
  tab = open_blank_tab()
  tab.store(:local, "register", json.encode(register))
  tab.visit(address)
  tab
}

pub fn open_library(address: Str) -> BrowserTab { open_with(small_library(), address) }

// What each title holds, in order of name.
pub fn held(tab: BrowserTab) -> List<Text> {
  tab.click("Holdings")
  tab.texts(css("td .typed:not(.danger)"))
}

// What a title's page says that it holds, and what it lacks.
pub fn statement(tab: BrowserTab) -> List<Text> { tab.texts(css("dd.typed")) }

// The issues that the letters on Claims ask for.
pub fn requests(tab: BrowserTab) -> List<Text> { tab.texts(css(".requests button")) }

pub fn requests_in_new_tab() -> List<Text> {
  tab = open_tab("/claims")
  asked = requests(tab)
  tab.close()
  asked
}

pub fn choose_backup(tab: BrowserTab, text: Str) {
  tab.add_file("backup.json", "application/json", text.bytes)
  tab.click("Settings")
  tab.type(css("input[type=file]"), "backup.json")
}

pub fn restore(tab: BrowserTab, text: Str) {
  choose_backup(tab, text)
  tab.click("Restore it")
}
