import test_tabs { BrowserTab, css, open_tab }
import ../fixture { christmas_pause, clock_on, open_with, requests, statement }
import ../rules/helpers { add, day, issue, pattern_of, span }
import ../rules/register { Register }

with test_tabs

fn asked(tab: BrowserTab) -> List<Text> { tab.texts(css(".questions .badge")) }

// A weekly that has only had v.3 no.1.
fn digest() -> Register {
  var register = Register()
  weekly = pattern_of(:weekly, :open, issue(3, 1), "2027-01-08")
  id = add(edit register, "Digest", "Printer", weekly)
  register.check_in(id, span(3, 1, 1), day("2027-01-08"), day("2027-01-10"))
  register
}

// Its next volume began five weeks later.
fn short_volume() -> Register {
  var register = digest()
  register.check_in(1, span(4, 1, 1), day("2027-02-12"), day("2027-02-14"))
  register
}

test "the desk leads to a question, and a yes is claimed for good"
    with Clock = clock_on("2027-01-11") {
  tab = open_with(christmas_pause(), "/")
  expect tab.texts(css(".name small")) == ["Weekly 1 guessed"]
  expect tab.texts(css(".alert")) == ["1 guess is waiting for your answer. Answer in Claims"]
  tab.click("Answer in Claims")
  expect tab.texts(css(".questions li > *"))
    == ["v.9 no.52", "Scheduled for Dec 25, 2026", "It was published"]
  expect requests(tab) == []
  tab.click("It was published: Gazette, v.9 no.52")
  tab.reload()
  expect requests(tab) == ["v.9 no.52"] and not tab.is_visible("Were these published?")
  expect tab.has_text(css("pre"), "v.9 no.52, due out 25 December 2026.")
  tab.click("Desk")
  expect tab.texts(css(".name small")) == ["Weekly 1 skipped"] and tab.count(css(".alert")) == 0
}

test "a yes claims the numbers below it too, and can be undone"
    with Clock = clock_on("2027-02-14") {
  tab = open_with(short_volume(), "/claims")
  all: List<Text> = ["v.3 no.2", "v.3 no.3", "v.3 no.4", "v.3 no.5"]
  expect tab.is_visible("Were these published?") and asked(tab) == all and requests(tab) == []
  tab.click("It was published: Digest, v.3 no.3")
  expect requests(tab) == all[..2] and asked(tab) == all[2..]
  tab.click(css(".toast button", text: "Undo"))
  expect asked(tab) == all and requests(tab) == []
}

test "a guess that arrives answers for the numbers below it" with Clock = clock_on("2027-02-14") {
  tab = open_with(short_volume(), "/titles/1")
  expect statement(tab)[1] == "v.3:no.2-5"
  tab.click("v.3 no.3, Guessed")
  tab.click("Check it in")
  expect tab.value("Issue date") == "2027-01-22"
  tab.click("Stamp it in")
  tab.visit("/claims")
  expect requests(tab) == ["v.3 no.2"] and asked(tab) == ["v.3 no.4", "v.3 no.5"]
}

// The Digest's v.4 ends in guesses too, and so does the Review's.
fn many_guesses() -> Register {
  var register = short_volume()
  register.check_in(1, span(5, 1, 1), day("2027-02-26"), day("2027-02-28"))
  weekly = pattern_of(:weekly, :open, issue(4, 1), "2027-02-05")
  id = add(edit register, "Review", "Printer", weekly)
  register.check_in(id, span(4, 1, 1), day("2027-02-05"), day("2027-02-07"))
  register.check_in(id, span(5, 1, 1), day("2027-02-26"), day("2027-02-28"))
  register
}

test "the questions are listed by title and volume, and each opens its own issue" {
  tab = open_with(many_guesses(), "/")
  expect tab.has_text(css(".alert"), "7 guesses are waiting")
  tab.click("Answer in Claims")
  expect tab.texts(css(".questions h3")) == ["Digest, v.3", "Digest, v.4", "Review, v.4"]
  expect asked(tab)[4..] == ["v.4 no.2", "v.4 no.2", "v.4 no.3"]
  tab.click("Review, v.4 no.2")
  tab.click("It was never published")
  expect tab.texts(css(".questions h3")).size == 3 and asked(tab)[4..] == ["v.4 no.2", "v.4 no.3"]
}

test "a no leaves a break with no gap, until it's taken back" with Clock = clock_on("2027-01-11") {
  tab = open_with(christmas_pause(), "/claims")
  tab.click("None of these was published: Gazette, v.9")
  tab.reload()
  expect asked(tab) == [] and requests(tab) == []
  tab.visit("/titles/1")
  expect statement(tab) == ["v.9:no.50-51; v.10:no.1", "No gaps"]
  tab.click("v.9 no.52, Never published")
  tab.click("Expect it again")
  tab.visit("/claims")
  expect asked(tab) == ["v.9 no.52"] and requests(tab) == []
}

test "a volume's remaining guesses are one step to mark, and one to undo"
    with Clock = clock_on("2027-02-14") {
  tab = open_with(short_volume(), "/claims")
  tab.click("It was published: Digest, v.3 no.3")
  tab.click("None of these was published: Digest, v.3")
  expect tab.is_visible("v.3 no.4-5 are marked as never published.")
  expect asked(tab) == [] and requests(tab) == ["v.3 no.2", "v.3 no.3"]
  expect statement(open_tab("/titles/1"))[1] == "v.3:no.2-3"
  tab.click(css("header button", text: "Undo"))
  expect asked(tab) == ["v.3 no.4", "v.3 no.5"] and requests(tab) == ["v.3 no.2", "v.3 no.3"]
}

test "that step leaves other volumes, other titles and another tab's yes alone" {
  tab = open_with(many_guesses(), "/claims")
  open_tab("/claims").click("It was published: Digest, v.3 no.4")
  tab.click("None of these was published: Digest, v.4")
  expect asked(tab) == ["v.3 no.5", "v.4 no.2", "v.4 no.3"]
  tab.click("None of these was published: Digest, v.3")
  expect tab.texts(css(".questions h3")) == ["Review, v.4"]
  expect requests(tab) == ["v.3 no.2", "v.3 no.3", "v.3 no.4"]
}

test "a wholly lost volume's first issue is claimed with no question"
    with Clock = clock_on("2027-01-24") {
  var register = digest()
  register.check_in(1, span(5, 1, 1), day("2027-01-22"), day("2027-01-24"))
  tab = open_with(register, "/titles/1")
  expect statement(tab)[1] == "v.4:no.1"
  tab.visit("/claims")
  expect requests(tab) == ["v.4 no.1"] and asked(tab) == []
}
