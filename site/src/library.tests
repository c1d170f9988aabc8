import json
import test_tabs { BrowserTab, css, wait }
import ./fixture { clock_on, gazettes, held, open_with, restore }
import ./rules/helpers { day, issue, span }
import ./rules/pattern { Pattern }

with test_tabs

fn go_to(tab: BrowserTab, address: Str) { tab.click(css("nav a[href='{address}']")) }

fn stamp_in(tab: BrowserTab, number: Int) {
  go_to(tab, "/")
  tab.click("Check in Gazette")
  tab.type("Number", "{number}")
  tab.click("Stamp it in")
}

fn dismiss_all(tab: BrowserTab) {
  while tab.is_visible("Dismiss") {
    tab.click("Dismiss")
    wait(1s)
  }
}

fn is_warning(tab: BrowserTab) -> Bool {
  tab.texts(css("[role=alert]")).any(text => text.contains("couldn't be saved"))
}

fn last_download(tab: BrowserTab) -> Register {
  json.decode<Register>(tab.downloads().last()?.text() else "")
}

test "check-ins that can't be saved have a warning and a backup, until there's room for them"
    with Clock = clock_on("2027-03-08") {
  tab = open_with(gazettes(["Gazette"]), "/")
  tab.set_storage_full(true)
  stamp_in(tab, 8)
  dismiss_all(tab)
  stamp_in(tab, 9)
  for address in ["/", "/claims", "/holdings", "/log", "/publishers", "/sittings"] {
    go_to(tab, address)
    expect is_warning(tab)
  }

  tab.click(css("[role=alert] button", text: "Download a backup"))
  expect last_download(tab).titles[0].receipts.map(it => Int(it.span.first))
    == [1, 2, 3, 4, 6, 7, 8, 9]

  tab.set_storage_full(false)
  expect is_warning(tab)
  stamp_in(tab, 5)
  expect not is_warning(tab)
  tab.reload()
  expect held(tab) == ["v.9:no.1-9"]
}

// The Gazette has a change ahead, its no.5 is postponed to 1 April, and its no.3 is to be claimed.
fn busy_gazette() -> Register {
  var busy = gazettes(["Gazette"])
  busy.set_changes(1, [helpers.change(:weekly, :yearly, issue(10, 1), "2028-01-07")])
  busy.set_note(1, issue(9, 5), :postponed(day("2027-04-01")))
  busy.remove_receipt(1, busy.titles[0].receipts[2].id)
  busy
}

// What the clerk can do to the register. With a false, it's saved as it is in `busy_gazette`.
type Deed =
  | checks_in
  | postpones(Bool)
  | edits_change(Bool)
  | edits_title(Bool)
  | restores(Bool)
  | names_library
  | marks_sitting
  | marks_sent
  | undoes

const deeds: List<Deed> = [Deed.checks_in, :names_library, :marks_sitting, :marks_sent, :undoes]
  + [true, false].flat_map(it => [
    Deed.postpones(it),
    :edits_change(it),
    :edits_title(it),
    :restores(it),
  ])

const pages_undo = css("header button", text: "Undo")
const notices_undo = css(".toast button", text: "Undo")

fn open_gazette(tab: BrowserTab) {
  go_to(tab, "/")
  tab.click(css(".name a"))
}

fn Deed.perform(self, tab: BrowserTab) {
  match self {
    :checks_in => stamp_in(tab, 8)
    :postpones(differs) => {
      open_gazette(tab)
      tab.click("v.9 no.5, Skipped")
      tab.type("The publisher's new date", if differs { "2027-04-08" } else { "2027-04-01" })
      tab.click("Postpone")
    }
    :edits_change(differs) => {
      open_gazette(tab)
      tab.click("Edit the change from v.10 no.1")
      tab.type("Comes out", if differs { "Monthly" } else { "Weekly" })
      tab.click("Save")
    }
    :edits_title(differs) => {
      open_gazette(tab)
      tab.click("Edit")
      tab.type("Publisher", if differs { "Press" } else { "Printer" })
      tab.click("Save")
    }
    :restores(differs) => {
      var backup = busy_gazette()
      if differs { backup.library = "House Library" }
      restore(tab, json.encode(backup))
    }
    :names_library => {
      tab.click("Settings")
      tab.type("Library's name, for signing claims", "Senate Library")
      tab.click("Done")
    }
    :marks_sitting => {
      go_to(tab, "/sittings")
      tab.click("Mar 2, 2027")
    }
    :marks_sent => {
      go_to(tab, "/claims")
      if tab.is_visible("Mark as sent") { tab.click("Mark as sent") }
    }
    :undoes => if tab.is_enabled(pages_undo) { tab.click(pages_undo) }
  }

  // Or the next press could be taken for the second half of a double click.
  wait(1s)
}

// The register as the page has it, whether or not that's saved.
fn shown(tab: BrowserTab) -> Register {
  tab.click("Settings")
  tab.click(css("dialog button", text: "Download a backup"))
  tab.click("Done")
  last_download(tab)
}

fn stored(tab: BrowserTab) -> Register {
  json.decode<Register>(tab.stored(:local, "register") else "")
}

test "there's a warning just while the page has what a reload would lose, whatever is dismissed" {
  set_time_limit(120s)
  (tab, tried) = (open_with(busy_gazette(), "/"), deeds[each(0..deeds.size)])
  steps = [(tried, true), (Deed.checks_in, true), (tried, false), (Deed.undoes, true)]
  for (deed, is_full) in steps {
    tab.set_storage_full(is_full)
    deed.perform(tab)
    dismiss_all(tab)
    expect is_warning(tab) == (shown(tab) != stored(tab))
  }
}

test "the warning stays in sight at the foot of a long screen, and is in Settings too" {
  tab = open_with(busy_gazette(), "/sittings")
  tab.resize(each(360, 1280), 600)
  tab.set_storage_full(true)
  tab.click("Dec 31, 2027")
  expect tab.bounding_box(css("h1")).y < 0.0 and tab.bounding_box(css(".unsaved")).y == 0.0
  expect not tab.overflows_horizontally(css("html"))
  tab.click("Settings")
  expect tab.has_text(css("dialog [role=alert]"), "couldn't be saved")
}

test "a save that alters nothing offers no Undo, and adds no step" {
  tab = open_with(gazettes(["Gazette"]), "/titles/1")
  tab.click("Record a change")
  tab.type("First volume", "10")
  tab.type("First number", "1")
  tab.type("Dated", "2028-01-07")
  tab.click("Save")
  Deed.postpones(false).perform(tab)
  stamp_in(tab, 8)
  (deed, news) = each(
    (Deed.edits_change(false), "The change of schedule was saved."),
    (Deed.postpones(false), "v.9 no.5 is postponed."),
    (Deed.restores(false), "The register was replaced."),
  )
  if deed is :restores(_) { restore(tab, json.encode(shown(tab))) } else { deed.perform(tab) }
  expect tab.is_visible(news) and not tab.is_visible(notices_undo)
  expect held(tab) == ["v.9:no.1-4,6-8"]
  tab.click(pages_undo)
  expect held(tab) == ["v.9:no.1-4,6-7"]
}

test "nor does postponing a running number to the same date, from another volume" {
  var running = gazettes(["Gazette"])
  running.edit_title(1, "Gazette", "Printer", Pattern {
    ..running.titles[0].pattern,
    runs_on: true,
  })

  running.set_note(1, issue(8, 5), :postponed(day("2027-04-01")))
  tab = open_with(running, "/")
  Deed.postpones(false).perform(tab)
  expect not tab.is_visible(notices_undo) and tab.is_disabled(pages_undo)
}

test "nor does a space in an empty address" {
  tab = open_with(gazettes(["Gazette"]), "/publishers")
  tab.type("Email for claims", " ")
  expect tab.is_disabled(pages_undo)
}

// When another tab saves, as against this one's change. A frozen tab doesn't hear of it.
type Meanwhile = unheard_before | unheard_after | after_failure

test "a notice's Undo keeps a check-in that another tab saved, though this one hasn't taken it in" {
  var elsewhere = busy_gazette()
  elsewhere.check_in(1, span(9, 8, 8), day("2027-02-26"), day("2027-03-01"))
  tab = open_with(busy_gazette(), "/")
  meanwhile = each(Meanwhile.unheard_before, :unheard_after, :after_failure)
  if meanwhile == :unheard_before {
    tab.store(:local, "register", json.encode(elsewhere), is_heard: false)
  }

  tab.set_storage_full(meanwhile == :after_failure)
  Deed.postpones(true).perform(tab)
  tab.set_storage_full(false)
  if meanwhile != :unheard_before {
    tab.store(:local, "register", json.encode(elsewhere), is_heard: meanwhile != :unheard_after)
  }

  tab.click(notices_undo)
  expect stored(tab) == elsewhere
  expect is_warning(tab) == (shown(tab) != elsewhere)
}

test "Undo takes back just the latest change that altered something, and only its notice offers to" {
  set_time_limit(120s)
  deed = deeds[each(0..deeds.size)]
  if deed is :undoes { return }
  tab = open_with(busy_gazette(), "/")
  stamp_in(tab, 8)
  before = shown(tab)
  deed.perform(tab)
  (is_altered, is_offered) = (shown(tab) != before, tab.is_visible(notices_undo))
  expect is_altered or not is_offered
  tab.click(if is_offered { notices_undo } else { pages_undo })
  expect stored(tab) == if is_altered { before } else { busy_gazette() }
}

test "Undo takes back 30 changes and no more" with Clock = clock_on("2027-10-01") {
  set_time_limit(120s)
  tab = open_with(gazettes(["Gazette"]), "/titles/1")
  for _ in 8..=38 {
    tab.press_in("Number", "enter")
    tab.press_in("Check in another", "enter")
  }

  expect held(tab) == ["v.9:no.1-4,6-38"]
  for _ in 0..30 { tab.press_in(pages_undo, "enter") }
  expect tab.is_disabled(pages_undo) and held(tab) == ["v.9:no.1-4,6-8"]
}
