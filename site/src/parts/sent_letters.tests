import test_tabs { BrowserTab, css, in_row, open_tab }
import ../fixture { clock_on, open_library, open_with }
import ../rules/helpers { add, day, issue, span, subscribed }
import ../rules/register { Register }
import ../rules/title { Pattern }

with test_tabs

// A weekly whose nos. 1 and 4 have come, and whose nos. 2 and 3 were claimed on 31 January.
fn add_weekly(edit register: Register, name: Str, publisher: Str) {
  pattern = Pattern { ..subscribed(:weekly, :yearly, "2027-01-08").pattern, first: issue(9, 1) }
  id = add(edit register, name, publisher, pattern)
  register.check_in(id, span(9, 1, 1), day("2027-01-08"), day("2027-01-10"))
  register.check_in(id, span(9, 4, 4), day("2027-01-29"), day("2027-01-31"))
  for number in 2..=3 {
    register.record_claim(id, issue(9, number), day("2027-01-31"))
  }
}

fn gazette() -> Register {
  var register = Register()
  add_weekly(edit register, "Gazette", "Printer")
  register
}

fn three_titles() -> Register {
  var register = gazette()
  add_weekly(edit register, "Bulletin", "Printer")
  add_weekly(edit register, "Digest", "Abbey Press")
  register
}

fn listed(tab: BrowserTab) -> List<Text> {
  cells = tab.texts(css(".sent tbody td:nth-child(-n+3)"))
  cells.chunks(3).map(row => row.join(" | "))
}

test "a letter is listed once it's marked as sent, until that's undone" {
  tab = open_library("/claims")
  expect tab.is_visible("No letter has been marked as sent.")
  tab.click(in_row("To Law Press", "Mark as sent"))
  expect listed(tab) == ["Law Press | Mar 1, 2027 | Review, v.3 no.2"]
  tab.click(css(".toast button", text: "Undo"))
  expect tab.is_visible("No letter has been marked as sent.")
}

test "a day's letters are listed by publisher, each with all its titles"
    with Clock = clock_on("2027-02-05") {
  expect listed(open_with(three_titles(), "/claims")) == [
    "Abbey Press | Jan 31, 2027 | Digest, v.9 no.2-3",
    "Printer | Jan 31, 2027 | Gazette, v.9 no.2-3 Bulletin, v.9 no.2-3",
  ]
}

// This is laid out as before letters were listed. No.2 was claimed daily from 1 to 12 February.
const old_backup = `{"titles":[{"id":1,"name":"Gazette","publisher":"Printer","pattern":`
  + `{"frequency":"weekly","volumes":"yearly","first":{"volume":9,"number":1},`
  + `"first_dated":20826},"added":20826,"receipts":[{"id":2,"span":{"volume":9,"first":1,`
  + `"last":1},"dated":20826,"received":20828},{"id":3,"span":{"volume":9,"first":4,"last":4},`
  + `"dated":20847,"received":20849}],"notes":[],"claims":[[{"volume":9,"number":2},`
  + `[20850,20851,20852,20853,20854,20855,20856,20857,20858,20859,20860,20861]]]}],`
  + `"sittings":[],"library":"","emails":{},"is_sample":false,"next_id":4}`

fn restored() -> BrowserTab {
  tab = open_tab("/claims")
  tab.add_file("backup.json", "application/json", old_backup.bytes)
  tab.click("Settings")
  tab.type(css("input[type=file]"), "backup.json")
  tab.click("Restore it")
  tab.click(css("nav a[href='/claims']"))
  tab
}

test "an older backup's latest ten letters are listed, and the rest are a page on"
    with Clock = clock_on("2027-02-15") {
  tab = restored()
  all = List.filled_by(12, i => "Printer | Feb {12 - i}, 2027 | Gazette, v.9 no.2")
  expect listed(tab) == all[..10]
  tab.click("Next page")
  expect listed(tab) == all[10..]
}
