// The page's state: today's date, the saved register, and what's worked out from the two.
import locale
import storage
import ./rules/card { Card }
import ./rules/days { Day }
import ./rules/sample

pub var today = date_now()

live store = storage.slot("register", sample.library(@today))

pub live register = @store.value
pub live cards: List<Card> = @register.cards(@today)

fn date_now() -> Day {
  date = locale.local_date(Clock.now()) else panic("the device's clock is out of range")
  days.of(date) else panic("the device's clock is out of range")
}

// A desk is left open overnight.
task follow_the_date {
  loop {
    await sleep(1m)
    now = date_now()
    if now != @today { @today = now }
  }
}
