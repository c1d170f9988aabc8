import test_tabs { css, in_row, open_tab }
import ./fixture { open_library }

with test_tabs

const addresses: List<Text> = [
  "/", "/claims", "/holdings", "/log", "/publishers", "/sittings", "/titles/1",
]

test "every screen fits a phone and a tablet" {
  set_time_limit(120s)
  tab = open_tab("/")
  for address in addresses {
    tab.visit(address)
    for width in [360, 800] {
      tab.resize(width, 800)
      expect not tab.overflows_horizontally(css("html"))
    }
  }
}

test "an unknown address leads back to the desk" {
  tab = open_tab("/stacks")
  tab.click("Back to the desk")
  expect tab.is_visible("Arrivals")
}

test "no run of clicks and keys breaks the page" {
  set_time_limit(120s)
  open_library(addresses[each(0..addresses.size)]).run_random_steps(25)
}

type Exit = enter | back | reload | close

test "a field with no Save button keeps its text, however it's left" {
  set_time_limit(120s)
  tab = open_library("/")
  tab.click("Publishers")
  if each(true, false) {
    tab.type(in_row("Printer", "Email for claims"), "kept@desk.example")
  } else {
    tab.click("Settings")
    tab.type("Library's name, for signing claims", "kept@desk.example")
  }

  match Exit.all[each(0..4)] {
    :enter => tab.press("enter")
    :back => tab.back()
    :reload => tab.reload()
    :close => tab.close()
  }

  expect open_tab("/claims").texts(css("article"))[0].contains("kept@desk.example")
}
