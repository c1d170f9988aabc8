import test_tabs { BrowserTab, css, in_row, open_tab, wait }
import ../fixture { clock_on, open_library, open_with, requests, restore }
import ../rules/helpers { add, day, issue, pattern_of, span, subscribed }
import ../rules/register { Register }

with test_tabs

// A weekly whose nos. 1 and 4 have come, and whose nos. 2 and 3 were claimed on 31 January.
fn add_weekly(edit register: Register, name: Str, publisher: Str) {
  pattern = pattern_of(:weekly, :yearly, issue(9, 1), "2027-01-08")
  id = add(edit register, name, publisher, pattern)
  register.check_in(id, span(9, 1, 1), day("2027-01-08"), day("2027-01-10"))
  register.check_in(id, span(9, 4, 4), day("2027-01-29"), day("2027-01-31"))
  for number in 2..=3 {
    register.record_claim(id, issue(9, number), day("2027-01-31"))
  }
}

fn gazette() -> Register {
  var register = Register()
  add_weekly(edit register, "Gazette", "Printer")
  register
}

fn three_titles() -> Register {
  var register = gazette()
  add_weekly(edit register, "Bulletin", "Printer")
  add_weekly(edit register, "Digest", "Abbey Press")
  register
}

fn listed(tab: BrowserTab) -> List<Text> {
  cells = tab.texts(css(".sent tbody td:nth-child(-n+3)"))
  cells.chunks(3).map(row => row.join(" | "))
}

const send_first_again = "Send again: Printer, Jan 31, 2027"
const first_letter = "Printer | Jan 31, 2027 | Gazette, v.9 no.2-3"

fn draft(tab: BrowserTab) -> Text { tab.texts(css("dialog pre")).join("") }

// The titles and the numbers that the open draft names.
fn asked(tab: BrowserTab) -> List<Text> {
  words = draft(tab).replace(",", "").words().list().map(word => Text(word))
  words.filter(word => word.starts_with("no.") or word is "Gazette" | "Bulletin" | "Digest")
}

fn mark(tab: BrowserTab) { tab.click(css("dialog button", text: "Mark as sent")) }

// No tab is left open, since it would check the date each minute.
fn days_later(tab: BrowserTab, count: Int) -> BrowserTab {
  tab.close()
  wait(24h * count)
  open_tab("/claims")
}

test "a letter is listed once it's marked as sent, until that's undone" {
  tab = open_library("/claims")
  expect tab.is_visible("No letter has been marked as sent.")
  tab.click(in_row("To Law Press", "Mark as sent"))
  expect listed(tab) == ["Law Press | Mar 1, 2027 | Review, v.3 no.2"]
  tab.click(css(".toast button", text: "Undo"))
  expect tab.is_visible("No letter has been marked as sent.")
}

test "a day's letters are listed by publisher, each with all its titles"
    with Clock = clock_on("2027-02-05") {
  expect listed(open_with(three_titles(), "/claims")) == [
    "Abbey Press | Jan 31, 2027 | Digest, v.9 no.2-3",
    "Printer | Jan 31, 2027 | Gazette, v.9 no.2-3 Bulletin, v.9 no.2-3",
  ]
}

// This is laid out as before letters were listed. No.2 was claimed daily from 1 to 12 February.
const old_backup = `{"titles":[{"id":1,"name":"Gazette","publisher":"Printer","pattern":`
  + `{"frequency":"weekly","volumes":"yearly","first":{"volume":9,"number":1},`
  + `"first_dated":20826},"added":20826,"receipts":[{"id":2,"span":{"volume":9,"first":1,`
  + `"last":1},"dated":20826,"received":20828},{"id":3,"span":{"volume":9,"first":4,"last":4},`
  + `"dated":20847,"received":20849}],"notes":[],"claims":[[{"volume":9,"number":2},`
  + `[20850,20851,20852,20853,20854,20855,20856,20857,20858,20859,20860,20861]]]}],`
  + `"sittings":[],"library":"","emails":{},"is_sample":false,"next_id":4}`

test "an older backup's latest ten letters are listed, and the oldest can be sent again"
    with Clock = clock_on("2027-02-15") {
  tab = open_tab("/claims")
  restore(tab, old_backup)
  tab.click(css("nav a[href='/claims']"))
  all = List.filled_by(12, i => "Printer | Feb {12 - i}, 2027 | Gazette, v.9 no.2")
  expect listed(tab) == all[..10]
  tab.click("Next page")
  expect listed(tab) == all[10..]
  tab.click("Send again: Printer, Feb 1, 2027")
  expect draft(tab).contains("This follows our letter of 1 February 2027.")
  expect asked(tab) == ["Gazette", "no.2"]
  mark(tab)
  tab.click("Previous page")
  expect listed(tab) == ["Printer | Feb 15, 2027 | Gazette, v.9 no.2"] + all[..9]
}

test "a draft that's copied and closed, or marked and undone, records nothing"
    with Clock = clock_on("2027-02-05") {
  set_time_limit(120s)
  tab = open_with(gazette(), "/claims")
  saved = tab.stored(:local, "register")
  expect requests(tab) == [] and listed(tab) == [first_letter]
  tab.click(send_first_again)
  tab.click("Copy")
  expect tab.copied() == """
    5 February 2027

    Dear Printer,

    This follows our letter of 31 January 2027.

    We have not received these issues:

    Gazette
      - v.9 no.2, due out 15 January 2027. A later issue has reached us. First claimed 31 January 2027.
      - v.9 no.3, due out 22 January 2027. A later issue has reached us. First claimed 31 January 2027.

    Please send copies, or tell us if any has been delayed or was never published.

    With thanks,
    Serials desk
    """
  if each(true, false) {
    tab.click("Close")
  } else {
    mark(tab)
    tab.click(css(".toast button", text: "Undo"))
  }

  expect draft(tab) == "" and listed(tab) == [first_letter]
  expect tab.stored(:local, "register") == saved and tab.is_disabled("Undo")
  eve = days_later(tab, 15)
  expect requests(eve) == []
  expect requests(days_later(eve, 1)) == ["v.9 no.2", "v.9 no.3"]
}

test "marking it starts the 21 days again" with Clock = clock_on("2027-02-05") {
  tab = open_with(gazette(), "/claims")
  tab.click(send_first_again)
  mark(tab)
  both: List<Text> = ["Printer | Feb 5, 2027 | Gazette, v.9 no.2-3", first_letter]
  expect draft(tab) == "" and listed(tab) == both
  tab.reload()
  expect listed(tab) == both
  eve = days_later(tab, 20)
  expect requests(eve) == []
  expect requests(days_later(eve, 1)) == ["v.9 no.2", "v.9 no.3", "v.9 no.5"]
}

test "an issue that has fallen due since stays in the ordinary letter"
    with Clock = clock_on("2027-02-14") {
  var register = gazette()
  register.check_in(1, span(9, 6, 6), day("2027-02-12"), day("2027-02-14"))
  tab = open_with(register, "/claims")
  before = tab.texts(css("article pre"))
  expect requests(tab) == ["v.9 no.5"]
  tab.click(send_first_again)
  expect asked(tab) == ["Gazette", "no.2", "no.3"]
  expect tab.texts(css("article pre")) == before
  mark(tab)
  expect tab.texts(css("article pre")) == before
  wait(1s)
  tab.click("Mark as sent")
  expect listed(tab) == ["Printer | Feb 14, 2027 | Gazette, v.9 no.2-3, v.9 no.5", first_letter]
}

test "it can be sent in place of the reminder" with Clock = clock_on("2027-02-21") {
  tab = open_with(gazette(), "/claims")
  tab.click(send_first_again)
  expect requests(tab) == ["v.9 no.2", "v.9 no.3"]
  mark(tab)
  expect requests(tab) == []
}

test "it has its own publisher's titles, and goes to the present address"
    with Clock = clock_on("2027-02-05") {
  var register = three_titles()
  register.set_email("Printer", "old@printer.example")
  tab = open_with(register, "/publishers")
  tab.type(in_row("Printer", "Email for claims"), "new@printer.example")
  tab.click(css("nav a[href='/claims']"))
  tab.click(send_first_again)
  expect asked(tab) == ["Gazette", "no.2", "no.3", "Bulletin", "no.2", "no.3"]
  link = tab.attribute("Email", "href") else ""
  expect link.starts_with("mailto:new@printer.example?subject=Claim%20for%204%20missing%20issues&")
  expect link.contains("This%20follows%20our%20letter%20of%2031%20January%202027.")
}

test "Undo takes back no earlier change after a letter is sent again on its own day" {
  tab = open_library("/claims")
  tab.click(in_row("To Law Press", "Mark as sent"))
  tab.click("Send again: Law Press, Mar 1, 2027")
  mark(tab)
  tab.click(css(each(".toast button", "header button"), text: "Undo"))
  expect listed(tab) == ["Law Press | Mar 1, 2027 | Review, v.3 no.2"]
}

test "an open draft drops each issue that another tab checks in, until nothing is left"
    with Clock = clock_on("2027-02-05") {
  (tab, other) = (open_with(gazette(), "/claims"), open_tab("/titles/1"))
  tab.click(send_first_again)
  other.type("Number", "2")
  other.click("Stamp it in")
  expect asked(tab) == ["Gazette", "no.3"] and tab.is_visible("Mark as sent")
  other.click("Check in another")
  other.type("Number", "3")
  other.click("Stamp it in")
  expect tab.is_visible("Nothing to send again") and not tab.is_visible("Mark as sent")
  tab.click("Close")
  expect listed(tab) == [first_letter]
}

test "a double click marks nothing but the letter that's sent again"
    with Clock = clock_on("2027-02-21") {
  tab = open_with(three_titles(), "/claims")
  tab.double_click(send_first_again)
  expect listed(tab).size == 2
  wait(1s)
  tab.double_click(css("dialog button", text: "Mark as sent"))
  expect listed(tab).size == 3 and tab.texts(css("article h2")) == ["To Abbey Press"]
}

test "the list and the draft fit a phone" with Clock = clock_on("2027-02-05") {
  tab = open_with(three_titles(), "/claims")
  tab.resize(360, 800)
  expect not tab.overflows_horizontally(css("html"))
  tab.click(send_first_again)
  expect not tab.overflows_horizontally(css("dialog"))
  box = tab.bounding_box(css("dialog"))
  expect box.x >= 0.0 and box.x + box.width <= 360.0
  button = tab.bounding_box(css("dialog button", text: "Mark as sent"))
  expect button.y + button.height <= box.y + box.height
}

test "the notice after Copy leaves the draft's buttons clear" with Clock = clock_on("2027-02-05") {
  tab = open_with(three_titles(), "/claims")
  tab.resize(each(360, 1280), 600)
  tab.click(send_first_again)
  tab.click("Copy")
  wait(1s)
  notice = tab.bounding_box(css(".toast"))
  expect notice.y + notice.height <= tab.bounding_box(css("dialog button", text: "Mark as sent")).y
}
