// A title whose numbers run on, across the screens.
import test_tabs { BrowserTab, css }
import ../fixture { clock_on, open_with, requests, statement }
import ../rules/helpers { add, day, issue, pattern_of, span, subscribed }
import ../rules/intake { Problem }
import ../rules/pattern { Pattern }
import ../rules/register { Register }
import ../rules/subscription

with test_tabs

// A running number is never a guess, so each reading checks that too.
fn sure_requests(tab: BrowserTab) -> List<Text> {
  tab.visit("/claims")
  expect not tab.is_visible("Were these published?")
  requests(tab)
}

// This has just no.53120.
fn gazette() -> Register {
  var register = Register()
  weekly = pattern_of(:weekly, :yearly, issue(61, 53_120), "2026-12-18")
  id = add(edit register, "Gazette", "Printer", Pattern { ..weekly, runs_on: true })
  register.check_in(id, span(61, 53_120, 53_120), day("2026-12-18"), day("2026-12-20"))
  register
}

test "a title is added with running numbers, but not with a count as well"
    with Clock = clock_on("2026-12-18") {
  tab = open_with(Register(), "/")
  tab.click("Add a title")
  tab.click("Its numbers run on across volumes")
  for (field, text) in [
    ("Name", "Gazette"), ("Publisher", "Printer"), ("First volume", "61"),
    ("First number", "53120"),
  ] {
    tab.type(field, text)
  }

  tab.click("Save")
  expect tab.is_visible(subscription.Problem.counted.message)
  tab.type("Starts a new volume", "Each calendar year")
  tab.type("Comes out", "Monthly")
  expect tab.texts(css(".forecast b")) == ["v.61 no.53120", "v.62 no.53121", "v.62 no.53122"]
  tab.click("Save")
  expect tab.has_text(css("hgroup"), "Monthly, a new volume each year · Numbers run on ·")
}

test "the new year's first number is stamped in without a question, and only once"
    with Clock = clock_on("2027-01-04") {
  var register = gazette()
  register.check_in(1, span(61, 53_121, 53_121), day("2026-12-25"), day("2026-12-28"))
  tab = open_with(register, "/titles/1")
  expect ["Volume", "Number", "Issue date"].map(it => tab.value(it))
    == ["62", "53122", "2027-01-01"]
  tab.click("Stamp it in")
  expect statement(tab) == ["v.61:no.53120-53121; v.62:no.53122", "No gaps"]
  tab.click("Check in another")
  for (volume, number, preview) in [
    ("62", "53122", "A duplicate. It will be logged, but fills nothing new."),
    ("61", "53122", Problem.numbers_clash.message),
    ("61", "53123", Problem.numbers_clash.message),
    ("62", "63120", Problem.far_number.message),
  ] {
    tab.type("Volume", volume)
    tab.type("Number", number)
    expect tab.texts(css(".preview")) == [preview]
  }

  expect tab.is_disabled("Stamp it in") and sure_requests(tab).is_empty()
}

fn with_two_missing() -> Register {
  var register = gazette()
  register.check_in(1, span(62, 53_123, 53_123), day("2027-01-08"), day("2027-01-11"))
  register
}

test "a claimed number that comes in another volume keeps its claim"
    with Clock = clock_on("2027-01-11") {
  tab = open_with(with_two_missing(), "/titles/1")
  expect statement(tab)[1] == "v.61:no.53121, v.62:no.53122"
  expect sure_requests(tab) == ["v.61 no.53121", "v.62 no.53122"]
  tab.click("Mark as sent")
  tab.visit("/titles/1")
  tab.type("Volume", "61")
  tab.type("Number", "53122")
  expect tab.value("Issue date") == "2027-01-01"
  tab.type("Issue date", "2026-12-31")
  expect tab.texts(css(".preview")) == ["Fills v.61 no.53122."]
  tab.click("Stamp it in")
  expect statement(tab) == ["v.61:no.53120,53122; v.62:no.53123", "v.61:no.53121"]
  tab.click("v.61 no.53122, Received")
  expect tab.texts(css(".history span")).has("Claimed Jan 11, 2027")
  tab.visit("/log")
  expect tab.count(css("td", text: "Came after a claim")) == 1
}

test "a note can be taken back after its number has moved to another volume"
    with Clock = clock_on("2027-01-11") {
  var register = with_two_missing()
  register.set_note(1, issue(61, 53_122), :written_off)
  tab = open_with(register, "/titles/1")
  tab.click("v.62 no.53122, Written off")
  tab.click("Expect it again")
  expect tab.is_visible("v.62 no.53122, Skipped")
}

test "an edit that only moves a gap to another volume says so" with Clock = clock_on("2027-01-11") {
  tab = open_with(with_two_missing(), "/titles/1")
  tab.click("Edit")
  tab.type("Starts a new volume", "When the publisher likes")
  tab.click("Save")
  expect tab.texts(css("dialog.confirm p"))[0]
    .starts_with("That lists 1 gap under another volume. Edit")
}

test "an edit that makes the numbers run on is asked about, or refused if one has come twice"
    with Clock = clock_on("2027-02-14") {
  var register = Register()
  weekly = pattern_of(:weekly, :open, issue(3, 40), "2027-01-08")
  (id, later) = (add(edit register, "Gazette", "Printer", weekly), each(43, 40))
  register.check_in(id, span(3, 40, 40), day("2027-01-08"), day("2027-01-10"))
  register.check_in(id, span(4, later, later), day("2027-02-12"), day("2027-02-14"))
  tab = open_with(register, "/titles/1")
  tab.click("Edit")
  tab.click("Its numbers run on across volumes")
  tab.click("Save")
  if later == 40 {
    expect tab.is_visible(subscription.Problem.numbers_clash.message)
    return
  }

  tab.click("Yes, change it")
  expect statement(tab) == ["v.3:no.40, v.4:no.43", "v.3:no.41-42"]
  expect sure_requests(tab) == ["v.3 no.41", "v.3 no.42"]
}
