// What the rules promise when they're put together as the page does it, from the saved register to
// the letters. Nothing here is built into the page.
import ./card { has_more_time, is_due }
import ./days { Day }
import ./letters { Request }
import ./pace
import ./register { Register }
import ./run_spec
import ./title { Title }

// A letter only asks for its own publisher's issues, which haven't arrived and have fallen due.
pub proof fn letters_ask_for_what_is_due(register: Register, today: Day) {
  claim if register.cards(today) returns cards {
    if letters.draft(cards) returns drafts {
      every letter in drafts {
        every request in letter.requests {
          any title in register.titles {
            title.publisher == letter.publisher and is_fair(request, title, register, today)
          }
        }
      }
    }
  }
}

spec fn is_fair(request: Request, title: Title, register: Register, today: Day) -> Bool {
  (request.title_id, request.title_name) == (title.id, title.name)
    and not run_spec.has_come(title, request.entry.issue)
    and if pace.of_publisher(register.titles, title.publisher) returns own {
      is_due(title, register.sittings, own, today, request.entry)
        and not has_more_time(title, own, today, request.entry.issue)
    }
}
