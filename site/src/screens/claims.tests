import test_tabs { BrowserTab, css, in_row, open_tab, wait }
import ../fixture {
  christmas_pause, clock_on, open_library, open_with, requests, requests_in_new_tab, small_library,
  statement,
}
import ../rules/helpers { add, change, day, issue, pattern_of, span, subscribed }
import ../rules/register { Register }

with test_tabs

fn addressees(tab: BrowserTab) -> List<Text> { tab.texts(css("article h2")) }

test "the skipped and the overdue issues are claimed, and the slow one is only watched" {
  tab = open_library("/claims")
  expect addressees(tab) == ["To Printer", "To Law Press"]
  expect tab.texts(css("nav .badge")) == ["2"]
  expect tab.texts(css(".early button > *")) == ["Gazette, v.9 no.8", "Chase Mar 5."]
  tab.click(in_row("To Printer", "Copy"))
  expect tab.copied() == """
    1 March 2027

    Dear Printer,

    We have not received this issue:

    Gazette
      - v.9 no.5, due out 5 February 2027. A later issue has reached us.

    Please send a copy, or tell us if it has been delayed or was never published.

    With thanks,
    Serials desk, Assembly Library
    """
}

test "the email goes to the publisher's address" {
  var register = small_library()
  register.set_email("Law Press", "subs@law.example")
  tab = open_with(register, "/claims")
  link = tab.attribute(in_row("To Law Press", "Email"), "href") else ""
  expect link.starts_with(
    "mailto:subs@law.example?subject=Claim%20for%201%20missing%20issue&body=1%20March"
  )
}

test "a sent claim waits three weeks, and is then drafted again" {
  tab = open_library("/claims")
  tab.click(in_row("To Law Press", "Mark as sent"))
  expect addressees(tab) == ["To Printer"]
  expect tab.texts(css(".claimed button > *"))
    == ["Review, v.3 no.2", "Claimed today. Chase again Mar 22."]
  tab.close()
  wait(24h * 21)
  later = open_tab("/claims")
  expect later.has_text(in_row("To Law Press", css("pre")), "First claimed 1 March 2027.")
}

test "a double click doesn't send the next letter too" {
  tab = open_library("/claims")
  tab.double_click(in_row("To Printer", "Mark as sent"))
  expect addressees(tab) == ["To Law Press"]
}

test "a letter is withdrawn when its issue arrives, or was never published" {
  tab = open_library("/")
  tab.click("Check in Review")
  tab.click("Stamp it in")
  tab.click(css("nav a[href='/claims']"))
  expect addressees(tab) == ["To Printer"]
  tab.click("Gazette, v.9 no.5")
  tab.click("It was never published")
  expect tab.is_visible("There's nothing to claim. No issue is overdue or newly skipped.")
  expect tab.count(css("nav .badge")) == 0
}

test "the bar counts issues and not letters, and the wait runs from the latest claim" {
  var register = small_library()
  register.remove_receipt(1, register.titles[0].receipts[1].id)
  register.remove_receipt(1, register.titles[0].receipts[2].id)
  for sent in ["2027-02-22", "2027-02-25"] { register.record_claim(2, issue(3, 2), day(sent)) }
  tab = open_with(register, "/claims")
  expect addressees(tab) == ["To Printer"] and tab.texts(css("nav .badge")) == ["3"]
  expect tab.texts(css(".claimed small")) == ["Claimed Feb 25. Chase again Mar 18."]
  tab.visit("/titles/2")
  expect tab.texts(css(".box span"))[1] == "claimed"
}

test "a week off at Christmas is a gap, but isn't claimed" with Clock = clock_on("2027-01-11") {
  tab = open_with(christmas_pause(), "/titles/1")
  expect statement(tab) == ["v.9:no.50-51, v.10:no.1", "v.9:no.52"]
  tab.visit("/claims")
  expect addressees(tab) == []
}

// A monthly that turns quarterly on 1 January, and whose October issue is put off to 15 January.
fn postponed_past_a_change() -> Register {
  var register = Register()
  monthly = pattern_of(:monthly, :counted(12), issue(9, 10), "2027-10-01")
  id = add(edit register, "Review", "Press", monthly)
  register.set_changes(id, [change(:quarterly, :counted(4), issue(10, 1), "2028-01-01")])
  register.set_note(id, issue(9, 10), :postponed(day("2028-01-15")))
  register
}

test "the issues after one that's postponed past a change wait until it's overdue"
    with Clock = clock_on("2027-12-27") {
  tab = open_with(postponed_past_a_change(), "/claims")
  expect addressees(tab).is_empty()
  expect tab.texts(css(".early small")) == ["Chase Feb 5.", "Chase Feb 5.", "Chase Feb 5."]
  tab.visit("/titles/1")
  tab.click("v.10 no.1, Expected")
  expect tab.has_text(css("dialog"), "It's dated Jan 1")
  expect tab.has_text(css("dialog"), "a claim is drafted Feb 5.")
  tab.close()
  wait(24h * 39)
  expect requests_in_new_tab().is_empty()
  wait(24h)
  expect requests_in_new_tab() == ["v.9 no.10", "v.9 no.11", "v.9 no.12", "v.10 no.1"]
}

test "they stop waiting once one of them has come" with Clock = clock_on("2028-01-05") {
  var register = postponed_past_a_change()
  register.check_in(1, span(10, 1, 1), day("2028-01-01"), day("2028-01-05"))
  tab = open_with(register, "/claims")
  expect requests(tab) == ["v.9 no.11", "v.9 no.12"]
  expect tab.texts(css(".early button > *")) == ["Review, v.9 no.10", "Chase Feb 5."]
}

test "the desk draws the time allowed up to that day" with Clock = clock_on("2027-11-20") {
  var register = postponed_past_a_change()
  register.set_note(1, issue(9, 10), each(:postponed(day("2028-01-15")), none))
  is_postponed = register.titles[0].note(issue(9, 10)) is not none
  expect open_with(register, "/").count(css(".strip .wait.runs-on")) == Int(is_postponed)
}

test "a postponed issue holds nothing up once the subscription begins after it"
    with Clock = clock_on("2027-10-01") {
  tab = open_with(postponed_past_a_change(), "/titles/1")
  tab.click("Edit")
  tab.type("First number", "11")
  tab.type("Dated", "2027-11-01")
  tab.click("Save")
  tab.close()
  wait(24h * 51)
  expect requests_in_new_tab().is_empty()
  wait(24h)
  expect requests_in_new_tab() == ["v.9 no.11"]
}
