// The postponements that later issues' claims have to wait for. No date is put back past a change
// of schedule, so those issues' own dates may be too soon.
import ./days { Day }
import ./issues { Issue }
import ./title { Receipt, Title }

pub data Holdup { issue: Issue, postponed_to: Day }

// An earlier issue is postponed to `day`, and holds this one up.
pub spec fn waits_for(title: Title, issue: Issue, day: Day) -> Bool {
  opaque
  any earlier: Issue {
    title.pattern.is_before(earlier, issue) and holds_up(title, earlier, day)
  }
}

// A postponed issue holds up those after it until one of them comes. If it has come itself, that's
// so only if both its new date and its arrival have reached a later change's date.
spec fn holds_up(title: Title, issue: Issue, day: Day) -> Bool {
  pattern = title.pattern
  title.postponed_to(issue) == day and pattern.includes(issue) and every receipt in title.receipts {
    pattern.is_before(receipt.span.end(), issue)
      or (pattern.is_same(receipt.span.end(), issue) and any change in title.changes {
        pattern.is_before(issue, change.first)
          and change.first_dated <= day
          and change.first_dated <= receipt.received
      })
  }
}

pub spec fn are_all(title: Title, listed: [Holdup]) -> Bool {
  opaque
  (every holdup in listed { holds_up(title, holdup.issue, holdup.postponed_to) })
    and every issue: Issue {
      every day: Day {
        if holds_up(title, issue, day) {
          any holdup in listed {
            title.pattern.is_same(holdup.issue, issue) and holdup.postponed_to == day
          }
        }
      }
    }
}

pub fn of(title: Title) -> List<Holdup> {
  claim are_all(title, result)

  var found = List<Holdup>()
  for issue, note in title.notes {
    invariant every holdup in found { holds_up(title, holdup.issue, holdup.postponed_to) }
    invariant every done, kept in title.notes {
      if not _rest.has(done) and kept is :postponed(day) and holds_up(title, done, day) {
        found.has(Holdup { issue: done, postponed_to: day })
      }
    }

    :postponed(day) = note else continue
    holdup = Holdup { issue, postponed_to: day }
    is_current = title.note(issue) == note and title.pattern.includes(issue)
    if is_current and not title.receipts.any(it => holdup.is_ended_by(it, title)) {
      found.push(holdup)
    }
  }

  found
}

fn Holdup.is_ended_by(self, receipt: Receipt, title: Title) -> Bool {
  (pattern, end) = (title.pattern, receipt.span.end())
  if not pattern.is_same(end, @issue) { return pattern.is_before(@issue, end) }
  reached = min(@postponed_to, receipt.received)
  not title.changes.any(it => pattern.is_before(@issue, it.first) and it.first_dated <= reached)
}

// The latest new date that an issue has to wait for.
pub fn until(title: Title, listed: [Holdup], issue: Issue) -> Day? {
  proved require are_all(title, listed)
  claim if result is some(latest) { waits_for(title, issue, latest) }
  claim every day: Day {
    if waits_for(title, issue, day) { result is some(latest) and day <= latest }
  }

  listed.filter(it => title.pattern.is_before(it.issue, issue)).map(it => it.postponed_to).max()
}
