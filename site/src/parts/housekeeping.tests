import json
import test_tabs { BrowserTab, css, open_blank_tab, open_tab }
import ../fixture { choose_backup, open_library, restore, small_library }

with test_tabs

test "the first visit has a sample, which gives way to an empty register for good" {
  tab = open_tab("/")
  expect tab.count(css(".name")) == 7
  tab.click("Start your own")
  tab.press("escape")
  expect tab.count(css(".name")) == 7
  tab.click("Start your own")
  tab.click("Empty it")
  tab.reload()
  expect tab.count(css(".name")) == 0 and not tab.is_visible("Start your own")
}

test "the sample's notice can be hidden" {
  tab = open_tab("/")
  tab.click("Hide this notice")
  expect tab.count(css(".name")) == 7 and not tab.is_visible("Start your own")
}

test "a backup carries the register to another browser" {
  tab = open_library("/")
  board = tab.texts(css(".line"))
  tab.click("Settings")
  tab.click("Download a backup")

  other = open_tab("/", browser: "home")
  restore(other, tab.downloads()[0].text())
  expect other.texts(css(".line")) == board and not other.is_visible("Download a backup")
}

// This has every field of a title's pattern, and of a change.
const full_backup = `{"titles":[{"id":1,"name":"Gazette","publisher":"Printer","pattern":`
  + `{"frequency":"weekly","volumes":"yearly","first":{"volume":61,"number":53120},`
  + `"first_dated":20805,"last":{"volume":62,"number":53135},"breaks":[{"from":{"month":12,`
  + `"day":24},"to":{"month":1,"day":2}}],"runs_on":true},"added":20805,"receipts":[{"id":2,`
  + `"span":{"volume":61,"first":53120,"last":53120},"dated":20805,"received":20807}],"notes":[],`
  + `"claims":[],"changes":[{"frequency":"monthly","volumes":"open","first":{"volume":62,`
  + `"number":53130},"first_dated":20909,"breaks":[]}]}],"sittings":[],"library":"L","emails":{},`
  + `"is_sample":false,"next_id":3}`

test "a backup that's restored is downloaded with the same fields and values" {
  tab = open_tab("/")
  restore(tab, full_backup)
  tab.click("Settings")
  tab.click("Download a backup")
  expect tab.downloads()[0].text() == full_backup
}

test "a register that was saved before isn't kept twice after a check-in" {
  tab = open_blank_tab()
  tab.store(:local, "register", full_backup)
  tab.visit("/titles/1")
  tab.click("Stamp it in")
  expect tab.stored(:local, "register") != full_backup
  expect tab.stored(:local, "register.replaced") is none
}

test "a file that isn't a backup changes nothing" {
  tab = open_library("/")
  choose_backup(tab, each("", `{}`, `{"titles": 3}`, "Title,Publisher"))
  expect tab.is_visible("That file isn't a backup of a register. Nothing has changed.")
  tab.click("Done")
  expect tab.count(css(".name")) == 4
}

test "the library's name signs its letters, and is one step to undo" {
  tab = open_library("/claims")
  tab.click("Settings")
  tab.type("Library's name, for signing claims", "Senate Library")
  tab.press("escape")
  expect tab.texts(css("pre"))[0].ends_with("Serials desk, Senate Library")
  tab.click("Undo")
  expect tab.texts(css("pre"))[0].ends_with("Serials desk, Assembly Library")
}

test "a damaged register is reported, and its text is kept" {
  tab = open_blank_tab()
  tab.store(:local, "register", "damaged")
  tab.visit("/")
  expect tab.has_text(css(".alert"), "can't be read")
  tab.click("Check in Bills Digest")
  tab.click("Stamp it in")
  expect tab.stored(:local, "register.unread") == "damaged"
}

test "closing Settings doesn't put back a name that another tab has changed" {
  idle = open_library("/claims")
  idle.click("Settings")
  other = open_tab("/")
  other.click("Settings")
  other.type("Library's name, for signing claims", "Senate Library")
  other.click("Done")
  idle.click("Done")
  expect idle.texts(css("pre"))[0].ends_with("Serials desk, Senate Library")
}

test "a name that's typed a key at a time is one step to undo, each time" {
  tab = open_library("/claims")
  for _ in 0..2 {
    tab.click("Settings")
    for typed in ["Old", "Old ", "Old H", "Old Hall "] {
      tab.type("Library's name, for signing claims", typed)
      expect tab.value("Library's name, for signing claims") == typed
    }

    tab.click("Done")
    expect tab.texts(css("pre"))[0].ends_with("Serials desk, Old Hall")
    tab.click("Undo")
    expect tab.texts(css("pre"))[0].ends_with("Assembly Library") and tab.is_disabled("Undo")
  }
}

const rescue = "Download the unreadable register"

fn open_damaged(text: Str) -> BrowserTab {
  tab = open_blank_tab()
  tab.store(:local, "register", text)
  tab.visit("/")
  tab
}

fn check_in_on_sample(tab: BrowserTab) {
  tab.click("Check in Bills Digest")
  tab.click("Stamp it in")
}

test "a register that has lost its last character can be downloaded, now and later" {
  whole = json.encode(small_library())
  damaged = whole.first_bytes(whole.size - 1)
  tab = open_damaged(damaged)
  tab.click(css(".alert button", text: "Download the saved text"))
  file = tab.downloads()[0]
  expect file.text() == damaged
  check_in_on_sample(tab)
  tab.reload()
  tab.click("Settings")
  tab.click(rescue)
  expect tab.downloads().last() == file
}

test "a browser that holds nothing unreadable makes no such offer" {
  tab = if each(true, false) { open_tab("/") } else { open_library("/") }
  tab.click("Settings")
  expect not tab.is_visible("Download the saved text") and not tab.is_visible(rescue)
}

type Later = renames | empties | undoes | reloads | is_damaged_again | fills_storage
type History = List<Later> where it.size <= 5

fn live_through(tab: BrowserTab, step: Later, edit damaged: List<Text>) {
  match step {
    :renames => {
      tab.click("Settings")
      tab.type("Library's name, for signing claims", "Senate Library")
      tab.click("Done")
    }
    :empties => {
      tab.click("Settings")
      tab.click("Empty the register")
      tab.click("Empty it")
    }
    :undoes => if tab.is_enabled(css("header button", text: "Undo")) {
      tab.click(css("header button", text: "Undo"))
    }
    :reloads => tab.reload()
    :is_damaged_again => {
      // Damage to text that the page hasn't yet set aside would destroy it.
      if tab.stored(:local, "register") == damaged.last() { return }
      damaged.push("{damaged[0]} and {damaged.size}")
      tab.store(:local, "register", damaged.last())
    }
    :fills_storage => tab.set_storage_full(true)
  }
}

fn expect_all_rescued(text: Str, history: [Later]) {
  var damaged: List<Text> = [text]
  tab = open_damaged(text)
  for step in history { live_through(tab, step, edit damaged) }
  tab.click("Settings")
  offers = tab.texts(css("dialog button")).filter(label => label.starts_with(rescue))
  for offer in offers { tab.click(offer) }
  expect tab.downloads().map(file => file.text()) == damaged
}

test "Settings gives back each unreadable text unchanged, whatever has happened since" (
  text: Text,
  history: History,
) {
  set_time_limit(120s)
  expect_all_rescued(text, history)
}

test "it does so for odd text, with storage full, and after a second loss" {
  set_time_limit(120s)
  (text, history): (Str, List<Later>) = each(
    ("", [:renames]),
    ("\u{feff} é\r\n\n", [:empties, :undoes]),
    ("damaged", [:fills_storage, :renames]),
    ("damaged", [:renames, :is_damaged_again]),
    ("damaged", [:renames, :is_damaged_again, :empties, :reloads]),
  )
  expect_all_rescued(text, history)
}
