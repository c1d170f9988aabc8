// What the rules promise when they're put together as the page does it, from the saved register to
// the letters. Nothing here is built into the page.
import ./card { is_due_after_postponements }
import ./days { Day }
import ./issues { Issue }
import ./letters { Request }
import ./pace { Pace }
import ./register { Register }
import ./run_spec
import ./sent { SentLetter }
import ./title { Title }
import ./waits

// A letter only asks for its own publisher's issues, which haven't arrived and have fallen due,
// and none that's still waiting for an answer.
pub proof fn letters_ask_for_what_is_due(register: Register, today: Day) {
  claim if register.cards(today) returns cards {
    if letters.draft(cards) returns drafts {
      every letter in drafts {
        every request in letter.requests {
          any title in register.titles {
            title.publisher == letter.publisher
              and is_fair(request, title, register, today)
              and not waits.for_answer(title, today, request.entry.issue)
          }
        }
      }
    }
  }

  holdups_stop_jumps(register, today)
}

// What's true of each issue that any letter asks for.
spec fn is_fair(request: Request, title: Title, register: Register, today: Day) -> Bool {
  (request.title_id, request.title_name) == (title.id, title.name)
    and not run_spec.has_come(title, request.entry.issue)
    and if pace.of_publisher(register.titles, title.publisher) returns own {
      is_due_after_postponements(title, register.sittings, own, today, request.entry)
        and not jumps_a_postponement(title, own, today, request.entry.issue)
    }
}

// A letter that's sent again asks for nothing that the picked one didn't, or that has arrived or
// isn't due. That holds however the register has changed since the letter was picked.
pub proof fn repeats_ask_for_no_more(register: Register, today: Day, picked: SentLetter) {
  claim if register.cards(today) returns cards {
    if letters.draft_again(picked, cards) returns again {
      if again is some(letter) {
        every request in letter.requests {
          any title in register.titles {
            title.publisher == letter.publisher
              and picked.asks_for(title, request.entry.issue)
              and title.was_asked_for(request.entry.issue, picked.day)
              and is_fair(request, title, register, today)
          }
        }
      }
    }
  }

  holdups_stop_jumps(register, today)
}

// An earlier issue of the subscription is waiting out a postponement, and nothing has come from
// that one on. Whatever date the card gives this one, it may not have come out.
spec fn jumps_a_postponement(title: Title, own: Pace, today: Day, issue: Issue) -> Bool {
  any earlier: Issue {
    title.pattern.includes(earlier)
      and title.pattern.is_before(earlier, issue)
      and waits.for_own_postponement(title, own, today, earlier)
      and every held: Issue {
        if title.has(held) { title.pattern.is_before(held, earlier) }
      }
  }
}

proof fn holdups_stop_jumps(register: Register, today: Day) {
  claim every title in register.titles {
    every own: Pace {
      every issue: Issue {
        if jumps_a_postponement(title, own, today, issue) {
          waits.for_earlier_postponement(title, own, today, issue)
        }
      }
    }
  }

  prove every title in register.titles {
    every receipt in title.receipts { title.has(receipt.span.end()) }
  }
}
