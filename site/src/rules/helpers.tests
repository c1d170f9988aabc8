import time
import ./days { Day }
import ./issues { Issue, Number, Span, Volume }

pub fn day(text: Str) -> Day {
  date = time.Date.parse(text) else panic("that isn't a date")
  days.of(date) else panic("that date is out of range")
}

pub fn issue(volume: Volume, number: Number) -> Issue { Issue { volume, number } }

pub fn span(volume: Volume, first: Number, last: Number) -> Span { Span { volume, first, last } }
