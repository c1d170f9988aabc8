// Claims are drafted as one letter to each publisher.
import ./card { Card, Entry }
import ./days { Day }
import ./sent { SentLetter }

pub data Request { title_id: Int, title_name: Text, entry: Entry }

// One that's sent again `follows` the letter of that day.
pub data Letter { key publisher: Text, requests: List<Request>, follows: Day? = none }

pub fn draft(cards: [Card]) -> List<Letter> {
  // A letter asks for just its own publisher's issues that are ready to claim, and each once.
  claim every letter in result {
    every request: Request {
      letter.requests.has(request)
        == any card in cards { is_request_to(letter.publisher, card, request) }
    }
  }

  claim every letter in result { letter.requests.size == ready_count(letter.publisher, cards) }

  // A publisher gets one letter if any of its issues is ready, and otherwise none.
  claim every card in cards {
    if card.entries.any(entry => entry.is_to_claim(card.today)) {
      result.any(letter => letter.publisher == card.title.publisher)
    }
  }

  claim result.all_distinct(letter => letter.publisher)
  claim every letter in result { not letter.requests.is_empty() }

  var letters = List<Letter>()
  publishers = Set.of(cards.map(card => card.title.publisher))
  for publisher in publishers {
    invariant every letter in letters { not _rest.has(letter.publisher) }
    invariant every card in cards {
      name = card.title.publisher
      if not _rest.has(name) and card.entries.any(entry => entry.is_to_claim(card.today)) {
        letters.any(letter => letter.publisher == name)
      }
    }

    requests = requests_to(publisher, cards)
    if not requests.is_empty() { letters.push(Letter { publisher, requests }) }
  }

  letters
}

fn requests_to(publisher: Str, cards: [Card]) -> List<Request> {
  claim result.size == ready_count(publisher, cards)
  claim every request: Request {
    result.has(request) == any card in cards { is_request_to(publisher, card, request) }
  }

  claim every card in cards {
    if card.title.publisher == publisher and card.entries.any(it => it.is_to_claim(card.today)) {
      not result.is_empty()
    }
  }

  var requests = List<Request>()
  for card in cards {
    if card.title.publisher == publisher { requests += requests_for(card) }
  }

  requests
}

spec fn ready_count(publisher: Str, cards: [Card]) -> Int {
  cards.sum(card => if card.title.publisher == publisher {
    card.entries.count(entry => entry.is_to_claim(card.today))
  } else {
    0
  })
}

spec fn is_request_to(publisher: Str, card: Card, request: Request) -> Bool {
  card.title.publisher == publisher
    and (request.title_id, request.title_name) == (card.title.id, card.title.name)
    and card.entries.has(request.entry)
    and request.entry.is_to_claim(card.today)
}

fn requests_for(card: Card) -> List<Request> {
  claim result.size == card.entries.count(entry => entry.is_to_claim(card.today))
  claim every request: Request {
    result.has(request) == is_request_to(card.title.publisher, card, request)
  }

  title = card.title
  card.to_claim().map(entry => Request { title_id: title.id, title_name: title.name, entry })
}

// There's no letter if none of the picked one's issues can be claimed now.
pub fn draft_again(picked: SentLetter, cards: [Card]) -> Letter? {
  claim if result is some(letter) {
    letter.publisher == picked.publisher
      and letter.follows == picked.day
      and not letter.requests.is_empty()
  }

  // It asks for each of those issues that's still due, and for no other.
  claim every request: Request {
    (result is some(letter) and letter.requests.has(request)) == any card in cards {
      card.title.publisher == picked.publisher and is_repeat(picked, card, request)
    }
  }

  var requests = List<Request>()
  for card in cards {
    if card.title.publisher == picked.publisher { requests += repeats_for(picked, card) }
  }

  if requests.is_empty() { return none }
  Letter { publisher: picked.publisher, requests, follows: picked.day }
}

spec fn is_repeat(picked: SentLetter, card: Card, request: Request) -> Bool {
  (request.title_id, request.title_name) == (card.title.id, card.title.name)
    and picked.asks_for(card.title, request.entry.issue)
    and card.can_claim_again(request.entry, picked.day)
}

// Another tab may have added to that day's claims since the letter was picked.
fn repeats_for(picked: SentLetter, card: Card) -> List<Request> {
  claim every request: Request { result.has(request) == is_repeat(picked, card, request) }

  title = card.title
  asked = picked.identities(title)
  due = card.to_claim_again(picked.day).filter(it => asked.has(title.pattern.identity(it.issue)))
  prove every entry: Entry {
    due.has(entry)
      == (card.can_claim_again(entry, picked.day) and picked.asks_for(title, entry.issue))
  }

  due.map(entry => Request { title_id: title.id, title_name: title.name, entry })
}

pub fn Letter.subject(self) -> Text {
  "Claim for {@requests.size.with_noun("missing issue", "missing issues")}"
}

pub fn Letter.text(self, library: Str, today: Day) -> Text {
  is_one = @requests.size == 1
  var text = "{days.written(today)}\n\nDear {@publisher},\n\n"
  if @follows is some(day) {
    text.add("This follows our letter of {days.written(day)}.\n\n")
  }

  text.add("We have not received {if is_one { "this issue" } else { "these issues" }}:\n")
  for i, request in @requests {
    if i == 0 or @requests[i - 1].title_id != request.title_id {
      text.add("\n{request.title_name}\n")
    }

    text.add("  - {describe(request.entry)}\n")
  }

  text.add(
    if is_one {
      "\nPlease send a copy, or tell us if it has been delayed or was never published.\n"
    } else {
      "\nPlease send copies, or tell us if any has been delayed or was never published.\n"
    }
  )

  text.add("\nWith thanks,\nSerials desk")
  if not library.is_blank() { text.add(", {library.trim()}") }
  text
}

fn describe(entry: Entry) -> Text {
  var line = entry.issue.label()
  if entry.dated is some(day) { line.add(", due out {days.written(day)}") }
  line.add(".")
  if entry.standing is :skipped { line.add(" A later issue has reached us.") }
  if entry.claims.min() is some(day) { line.add(" First claimed {days.written(day)}.") }
  line
}
