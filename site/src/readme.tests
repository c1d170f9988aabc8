// The example in README.md, step by step.
import test_tabs { css, open_tab, wait }
import ./fixture { clock_on, statement }
import ./rules/days
import ./rules/helpers { day }

with test_tabs

test "the example runs as shown on any day" with Clock = clock_on("2027-01-01") {
  set_time_limit(120s)
  today = day(each("2027-01-01", "2027-01-09", "2027-12-31", "2028-02-29", "2041-07-14"))
  open_tab("/").close()
  wait(24h * (today - day("2027-01-01")))
  tab = open_tab("/")
  tab.click("Start your own")
  tab.click("Empty it")

  tab.click("Add a title")
  tab.type("Name", "Committee Reports")
  tab.type("Publisher", "Government Printer")
  tab.type("Comes out", "Irregular")
  tab.click("Save")

  tab.click("Stamp it in")
  tab.click("Check in another")
  tab.type("Number", "3")
  expect tab.is_visible("Skips v.1 no.2.")
  tab.click("Stamp it in")
  expect statement(tab) == ["v.1:no.1,3", "v.1:no.2"]

  tab.click(css("nav a[href='/claims']"))
  tab.click("Copy")
  expect tab.copied() == "{days.written(today)}\n\n" + """
    Dear Government Printer,

    We have not received this issue:

    Committee Reports
      - v.1 no.2. A later issue has reached us.

    Please send a copy, or tell us if it has been delayed or was never published.

    With thanks,
    Serials desk
    """
  tab.click("Mark as sent")
  expect tab.texts(css(".claimed b")) == ["Committee Reports, v.1 no.2"]
}
