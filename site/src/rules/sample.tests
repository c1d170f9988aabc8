import ./card { Standing }
import ./helpers { day }

test "the sample has a bit of everything, whatever the date" {
  today = day("2027-01-01") + 13 * each(0..57)
  register = library(today)
  cards = register.cards(today)
  for standing in [Standing.awaited, :slow, :overdue, :skipped, :written_off, :unpublished] {
    expect cards.any(card => card.count(standing) > 0)
  }

  expect cards.sum(card => card.to_claim().size) == 2
  expect register.titles.all(title => title.receipts.all(receipt => receipt.received <= today))
}
