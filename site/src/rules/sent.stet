// The letters that have been sent. Only each issue's claims are saved, so these are put together
// from those.
import extra/text_order
import ./days { Day }
import ./issues { Issue }
import ./title { Title }

// What a letter asked for of one title.
pub data Asked { key title_id: Int, title_name: Text, issues: List<Issue> }

// All that was marked as sent to one publisher on one day.
pub data SentLetter { publisher: Text, day: Day, titles: List<Asked> }

// Where numbers run on, it may have asked under any volume.
pub spec fn SentLetter.asks_for(self, title: Title, issue: Issue) -> Bool {
  any asked in @titles {
    asked.title_id == title.id and asked.issues.any(it => title.pattern.is_same(it, issue))
  }
}

// The issues that it asked for of one title, each by its identity.
pub fn SentLetter.identities(self, title: Title) -> Set<Issue> {
  claim every issue: Issue {
    result.has(title.pattern.identity(issue)) == @asks_for(title, issue)
  }

  listed = @titles.filter(it => it.title_id == title.id).flat_map(it => it.issues)
  prove every issue: Issue {
    listed.has(issue)
      == any asked in @titles { asked.title_id == title.id and asked.issues.has(issue) }
  }

  Set.of(listed.map(issue => title.pattern.identity(issue)))
}

// The newest comes first, and a day's letters are in order of their publishers' names.
pub fn letters(titles: [Title]) -> List<SentLetter> {
  // A letter shows just what was claimed that day, of titles that its publisher now has.
  claim every letter in result {
    not letter.titles.is_empty() and every asked in letter.titles {
      any title in titles {
        title.publisher == letter.publisher and shows(asked, title, letter.day)
      }
    }
  }

  // No claim is left out.
  claim every title in titles {
    every day: Day {
      if has_claim(title, day) {
        any letter in result {
          (letter.publisher, letter.day) == (title.publisher, day)
            and any asked in letter.titles { shows(asked, title, day) }
        }
      }
    }
  }

  claim result.all_distinct(letter => (letter.publisher, letter.day))
  claim every i in 1..result.size { result[i - 1].day >= result[i].day }

  var found = Map<(Text, Day), List<Asked>>()
  for at, title in titles {
    invariant has_only_claims(found, titles)
    invariant every done in titles[..at] {
      every day: Day {
        if has_claim(done, day) { files(found, done, day) }
      }
    }

    by_day = claims_by_day(title)
    for day, claimed in by_day {
      invariant has_only_claims(found, titles)
      invariant every done in titles[..at] {
        every other: Day {
          if has_claim(done, other) { files(found, done, other) }
        }
      }

      invariant every other: Day {
        if by_day.has(other) and not _rest.has(other) { files(found, title, other) }
      }

      asked = Asked { title_id: title.id, title_name: title.name, issues: issues.in_order(claimed) }
      found.get_or_insert((title.publisher, day), []).push(asked)
    }
  }

  found
    .map(((publisher, day), asked) => SentLetter { publisher, day, titles: asked })
    .sorted_by(letter => (-letter.day, text_order.sort_key(letter.publisher), letter.publisher[..]))
}

spec fn has_claim(title: Title, day: Day) -> Bool {
  any issue: Issue { title.was_claimed(issue, day) }
}

spec fn shows(asked: Asked, title: Title, day: Day) -> Bool {
  (asked.title_id, asked.title_name) == (title.id, title.name)
    and has_claim(title, day)
    and every issue: Issue { asked.issues.has(issue) == title.was_claimed(issue, day) }
}

spec fn has_only_claims(found: Map<(Text, Day), List<Asked>>, titles: [Title]) -> Bool {
  every place, parts in found {
    not parts.is_empty() and every asked in parts {
      any title in titles { title.publisher == place.0 and shows(asked, title, place.1) }
    }
  }
}

spec fn files(found: Map<(Text, Day), List<Asked>>, title: Title, day: Day) -> Bool {
  found.get((title.publisher, day)) is some(parts)
    and any asked in parts { shows(asked, title, day) }
}

fn claims_by_day(title: Title) -> Map<Day, Set<Issue>> {
  claim every day: Day { result.has(day) == has_claim(title, day) }
  claim every day, claimed in result {
    every issue: Issue { claimed.has(issue) == title.was_claimed(issue, day) }
  }

  var claimed = Map<Day, Set<Issue>>()
  for issue, dates in title.claims {
    invariant every _, listed in claimed {
      any one: Issue { listed.has(one) }
    }

    invariant every day: Day {
      every other: Issue {
        (claimed.get(day) is some(listed) and listed.has(other))
          == (not _rest.has(other) and title.was_claimed(other, day))
      }
    }

    spec before = claimed
    for at, day in dates {
      invariant every _, listed in claimed {
        any one: Issue { listed.has(one) }
      }

      invariant every on: Day {
        every other: Issue {
          (claimed.get(on) is some(listed) and listed.has(other))
            == ((before.get(on) is some(had) and had.has(other))
              or (other == issue and dates[..at].has(on)))
        }
      }

      claimed.get_or_insert(day, Set()).add(issue)
    }
  }

  claimed
}
