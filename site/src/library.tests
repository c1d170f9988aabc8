import json
import test_tabs { BrowserTab, css, wait }
import ./fixture { clock_on, gazettes, held, open_with }

with test_tabs

fn go_to(tab: BrowserTab, address: Str) { tab.click(css("nav a[href='{address}']")) }

fn stamp_in(tab: BrowserTab, number: Int) {
  go_to(tab, "/")
  tab.click("Check in Gazette")
  tab.type("Number", "{number}")
  tab.click("Stamp it in")
}

fn dismiss_all(tab: BrowserTab) {
  while tab.is_visible("Dismiss") {
    tab.click("Dismiss")
    wait(1s)
  }
}

fn is_warning(tab: BrowserTab) -> Bool {
  tab.texts(css("[role=alert]")).any(text => text.contains("couldn't be saved"))
}

fn last_download(tab: BrowserTab) -> Register {
  json.decode<Register>(tab.downloads().last()?.text() else "")
}

test "check-ins that can't be saved have a warning and a backup, until there's room for them"
    with Clock = clock_on("2027-03-08") {
  tab = open_with(gazettes(["Gazette"]), "/")
  tab.set_storage_full(true)
  stamp_in(tab, 8)
  dismiss_all(tab)
  stamp_in(tab, 9)
  for address in ["/", "/claims", "/holdings", "/log", "/publishers", "/sittings"] {
    go_to(tab, address)
    expect is_warning(tab)
  }

  tab.click(css("[role=alert] button", text: "Download a backup"))
  expect last_download(tab).titles[0].receipts.map(it => Int(it.span.first))
    == [1, 2, 3, 4, 6, 7, 8, 9]

  tab.set_storage_full(false)
  expect is_warning(tab)
  stamp_in(tab, 5)
  expect not is_warning(tab)
  tab.reload()
  expect held(tab) == ["v.9:no.1-9"]
}
