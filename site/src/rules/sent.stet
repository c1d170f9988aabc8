// The letters that have been sent. Only each issue's claims are saved, so these are put together
// from those.
import extra/text_order
import ./days { Day }
import ./issues { Issue }
import ./title { Title }

// What a letter asked for of one title.
pub data Asked { key title_id: Int, title_name: Text, issues: List<Issue> }

// All that was marked as sent to one publisher on one day.
pub data SentLetter { publisher: Text, day: Day, titles: List<Asked> }

// The newest comes first, and a day's letters are in order of their publishers' names.
pub fn letters(titles: [Title]) -> List<SentLetter> {
  var found = Map<(Text, Day), List<Asked>>()
  for title in titles {
    for day, claimed in claims_by_day(title) {
      asked = Asked { title_id: title.id, title_name: title.name, issues: issues.in_order(claimed) }
      found.get_or_insert((title.publisher, day), []).push(asked)
    }
  }

  found
    .map(((publisher, day), asked) => SentLetter { publisher, day, titles: asked })
    .sorted_by(letter => (-letter.day, text_order.sort_key(letter.publisher), letter.publisher[..]))
}

fn claims_by_day(title: Title) -> Map<Day, Set<Issue>> {
  var claimed = Map<Day, Set<Issue>>()
  for issue, dates in title.claims {
    for day in dates { claimed.get_or_insert(day, Set()).add(issue) }
  }

  claimed
}
