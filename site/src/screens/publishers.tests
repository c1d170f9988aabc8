import test_tabs { css, in_row }
import ../fixture { open_library }

with test_tabs

test "each publisher's pace is told, however little is known" {
  tab = open_library("/publishers")
  expect tab.texts(css(".verdict")) == [
    "It usually takes 2 days, and is chased after 7 days.",
    "It usually takes 10 days. With only 1 arrival to go by, it isn't chased for 21 days.",
    "Nothing is known yet, so the register allows 7 days and chases after 21 days.",
  ]
}

test "the plot has a dot for each delay, over the band that it fell in" {
  tab = open_library("/publishers")

  // The printer's plot is 10 days wide.
  plot = tab.bounding_box(in_row("Printer", css(".plot")))
  dots = tab.bounding_boxes(in_row("Printer", css(".dot")))
  expect dots.map(dot => ((dot.x + dot.width / 2.0 - plot.x) / plot.width * 10.0).floor())
    == [2.0, 2.0, 3.0, 2.0, 4.0, 2.0]
  expect Set.of(dots.map(dot => "{dot.x} {dot.y}")).size == 6
  bands = tab.bounding_boxes(in_row("Printer", css(".band")))
  expect bands.map(band => (band.width / plot.width * 10.0).round()) == [3.0, 4.0, 3.0]
  expect tab.texts(in_row("Printer", css(".tick"))) == ["0", "2", "7"]
}

test "an address is checked, kept, and used for claims" {
  tab = open_library("/publishers")
  field = in_row("Law Press", "Email for claims")
  tab.type(field, "subs at law")
  tab.press("enter")
  expect tab.is_visible("That doesn't look like an email address.")
  tab.type(in_row("Law Press", css("input")), " subs@law.example ")
  tab.press("enter")
  tab.visit("/claims")
  expect tab.is_visible("Claim for 1 missing issue · subs@law.example")
}

test "a publisher keeps its address when its name is respelled" {
  tab = open_library("/publishers")
  tab.type(in_row("Law Press", "Email for claims"), "subs@law.example")
  tab.click("Review")
  tab.click("Edit")
  tab.type("Publisher", "LAW Press")
  tab.press("tab")
  tab.click("Save")
  tab.visit("/claims")
  expect tab.texts(css("article hgroup"))[1]
    == "To LAW Press Claim for 1 missing issue · subs@law.example"
}

test "an address is kept if the clerk types it and goes straight back" {
  tab = open_library("/claims")
  tab.click("Publishers")
  tab.type(in_row("Law Press", "Email for claims"), "subs@law.example")
  tab.back()
  expect tab.is_visible("Claim for 1 missing issue · subs@law.example")
}
