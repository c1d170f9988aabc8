import ./helpers { day, issue, receive, span, statements, subscribed }
import ./pace
import ./pattern { Pattern }
import ./title { Receipt, Title }

fn quarterly(spans: [Span]) -> Title {
  var title = subscribed(:quarterly, :counted(4), "2020-01-01")
  for carried in spans { receive(edit title, carried, "2020-01-01", "2020-01-09") }
  title
}

test "whole volumes are joined, and each gap gets a comma" {
  expect statements(quarterly([])) == ("", "")
  expect statements(quarterly([span(2, 1, 4), span(1, 3, 4), span(1, 1, 2), span(3, 1, 1)]))
    == ("v.1-2; v.3:no.1", "")
  expect statements(quarterly([span(1, 1, 1), span(1, 3, 3), span(2, 1, 4), span(5, 2, 3)]))
    == ("v.1:no.1,3, v.2, v.5:no.2-3", "v.1:no.2,4, v.3-4, v.5:no.1")
}

test "a number that was never published is a break but not a gap" {
  var title = quarterly([span(1, 1, 1), span(1, 3, 3), span(2, 1, 1)])
  title.set_note(issue(1, 2), :unpublished)
  title.set_note(issue(1, 4), :written_off)
  expect statements(title) == ("v.1:no.1;3, v.2:no.1", "v.1:no.4")
}

test "a volume with an extra number is spelled out" {
  expect statements(quarterly([span(1, 1, 5), span(2, 1, 4), span(3, 1, 4), span(3, 6, 6)]))
    == ("v.1:no.1-5; v.2; v.3:no.1-4,6", "v.3:no.5")
}

test "a yearly volume's lost last issue is a gap" {
  var title = subscribed(:weekly, :yearly, "2026-12-18")
  receive(edit title, span(1, 1, 1), "2026-12-18", "2026-12-21")
  receive(edit title, span(2, 1, 1), "2027-01-01", "2027-01-04")
  expect statements(title) == ("v.1:no.1, v.2:no.1", "v.1:no.2")
}

fn numbers_in(range: Str) -> List<Int> {
  ends = range.split('-').list().map(end => end.to_int() else panic("{range} isn't a range"))
  List.filled_by(ends[ends.size - 1] - ends[0] + 1, i => ends[0] + i)
}

// Reads a quarterly's statement as a librarian would.
fn read_back(text: Str) -> List<Issue> {
  var found = List<Issue>()
  for piece in text.replace(";", ",").words() {
    (volumes, numbers) = piece.replace("v.", "").replace("no.", "").cut(':')
    for volume in numbers_in(volumes.replace(",", "")) {
      for range in (numbers else "1-4").split(',') {
        if range.is_empty() { continue }
        for number in numbers_in(range) { found.push(issue(volume, number)) }
      }
    }
  }

  found
}

type Small = Int where 1 <= it <= 6

test "the written statements read back as a plain list of what came and what didn't" (
  copies: List<(Small, Small, Small)>,
) {
  spans = copies.map(((volume, a, b)) => span(volume, min(a, b), max(a, b)))
  var came = List<Issue>(), gaps = List<Issue>()
  for volume in 1..=6 {
    for number in 1..=6 {
      here = spans.filter(it => it.volume == volume)
      if here.any(it => it.first <= number <= it.last) {
        came.push(issue(volume, number))
      } else if here.any(it => it.last > number)
          or number <= 4 and spans.any(it => it.volume > volume) {
        gaps.push(issue(volume, number))
      }
    }
  }

  (holds, lacks) = statements(quarterly(spans))
  expect read_back(holds) == came and read_back(lacks) == gaps
  expect holds.contains(",") == gaps.any(gap => came[0].precedes(gap))
}

// Each issue that comes straight after a comma.
fn after_commas(text: Str) -> List<Issue> {
  var found = List<Issue>()
  for at in 0..text.size {
    if text[at] == ',' {
      found.push(read_back(text)[read_back(text.first_bytes(at)).size])
    }
  }

  found
}

test "each written comma is where a gap is, whatever was never published" (
  copies: List<(Small, Small, Small)>,
  unpublished: List<(Small, Small)>,
  is_counted: Bool,
) {
  var title = subscribed(:irregular, if is_counted { :counted(4) } else { :open }, "2020-01-01")
  spans = copies.map(((volume, a, b)) => span(volume, min(a, b), max(a, b)))
  for carried in spans { receive(edit title, carried, "2020-01-01", "2020-01-09") }
  for (volume, number) in unpublished { title.set_note(issue(volume, number), :unpublished) }

  var came = List<Issue>(), gaps = List<Issue>(), resumed = List<Issue>(), is_in_gap = false
  for volume in 1..=6 {
    for number in 1..=6 {
      here = spans.filter(it => it.volume == volume)
      is_sure = number <= if is_counted { 4 } else { 1 }
      is_shown = here.any(it => it.last > number) or is_sure and spans.any(it => it.volume > volume)
      if here.any(it => it.first <= number <= it.last) {
        if is_in_gap and not came.is_empty() { resumed.push(issue(volume, number)) }
        came.push(issue(volume, number))
        is_in_gap = false
      } else if is_shown and not unpublished.has((volume, number)) {
        gaps.push(issue(volume, number))
        is_in_gap = true
      }
    }
  }

  (holds, lacks) = statements(title)
  expect read_back(holds) == came and read_back(lacks) == gaps
  expect after_commas(holds) == resumed
}

test "a ceased title lacks the last issue that was written off" {
  var title = quarterly([span(1, 1, 3)])
  title.set_pattern(Pattern { ..title.pattern, last: issue(1, 4) })
  title.set_note(issue(1, 4), :written_off)
  expect statements(title) == ("v.1:no.1-3", "v.1:no.4")
}

test "a report that was written off is still lacking when the next volume starts" {
  var title = subscribed(:irregular, each(:open, :yearly), "2026-01-01")
  receive(edit title, span(1, 1, 2), "2026-01-01", "2026-01-05")
  title.set_note(issue(1, 3), :written_off)
  receive(edit title, span(2, 1, 1), "2027-01-01", "2027-01-05")
  expect statements(title) == ("v.1:no.1-2, v.2:no.1", "v.1:no.3")
}

// What becomes of the report that's predicted next.
type News = arrives | written_off | unpublished | new_session

// Each session takes a year, and they have to stay within the calendar.
type History = List<News> where it.size <= 100

test "an irregular title lacks just what has been written off, whatever happens afterward" (
  history: History,
  is_yearly: Bool,
) {
  var title = subscribed(:irregular, if is_yearly { :yearly } else { :open }, "1900-06-01")
  var today = day("1900-06-01"), volume: Volume = 1, lost = List<Issue>()
  receive(edit title, span(1, 1, 1), "1900-06-01", "1900-06-01")
  for id, news in history {
    var next = Card(title, Set(), pace.learn([]), today).next()?.issue else panic("it goes on")
    if news is :new_session {
      (today, volume) = (today + 365, volume + 1)
      next = issue(volume, 1)
      expect gaps(Card(title, Set(), pace.learn([]), today)) == lost
    }

    match news {
      :written_off => {
        title.set_note(next, :written_off)
        lost.push(next)
      }
      :unpublished => title.set_note(next, :unpublished)
      else => title.check_in(Receipt { id, span: next.span(), dated: today, received: today })
    }

    expect gaps(Card(title, Set(), pace.learn([]), today)) == lost
  }
}
