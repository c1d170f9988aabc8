// What the desk shows of the whole library.
import ./card { Card }

pub data Totals {
  to_claim: Int,
  guessed: Int,
  slow: Int,
  due_this_week: Int,
  checked_in_today: Int,
}

pub fn totals(cards: [Card]) -> Totals {
  Totals {
    to_claim: cards.sum(card => card.to_claim().size),
    guessed: cards.sum(card => card.count(:guessed)),
    slow: cards.sum(card => card.count(:slow)),
    due_this_week: cards.sum(due_this_week),
    checked_in_today: cards.sum(card => card.title.receipts.count(it => it.received == card.today)),
  }
}

fn due_this_week(card: Card) -> Int {
  card.entries.count(entry => {
    entry.standing is :awaited and card.expected_on(entry) is some(day) and day < card.today + 7
  })
}

// The positions of the cards, with the one whose next issue is expected soonest at the top. Those
// with no date come after, and subscriptions that have ended come last.
pub fn by_next_arrival(cards: [Card]) -> List<Size> {
  List.filled_by(cards.size, i => Size(i)).sorted_by(i => place_in_line(cards[i]))
}

fn place_in_line(card: Card) -> (Bool, Int) {
  next = card.next() else return (true, 0)
  (false, card.expected_on(next) else Int.max_value())
}
