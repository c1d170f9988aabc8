// What a new title, an edit or a change would do, which is found by comparing cards before it's
// saved.
import ./card { Card }
import ./days { Day }
import ./holdings
import ./issues { Issue }
import ./pace
import ./pattern { Pattern }
import ./register { Register }
import ./subscription { Subscription }
import ./title { Title }

// How many of a new title's issues would be claimed as soon as it's added.
pub fn claims_at_once(new: Subscription, register: Register, today: Day) -> Size {
  var after = register
  _ = after.add_title(new.name, new.publisher, new.pattern, today)
  after.cards(today)[register.titles.size].to_claim().size
}

// How many issues would newly be claimed or lacking, how many gaps would no longer show, and how
// many would show in another volume, which can happen where numbers run on.
pub data Upshot { missing: Size, hidden: Size, moved: Size = 0 }

// A schedule may rewrite the past too. It also decides which copies teach the delay, and so can
// bring on claims for the publisher's other titles.
pub fn of(register: Register, revised: Title, today: Day) -> Upshot {
  was = register.titles.filter(title => title.publisher == revised.publisher)
  now = was.map(title => if title.id == revised.id { revised } else { title })
  (old_pace, new_pace) =
    (pace.of_publisher(was, revised.publisher), pace.of_publisher(now, revised.publisher))

  var total = Upshot { missing: 0, hidden: 0 }
  for i, title in was {
    before = Card(title, register.sittings, old_pace, today)
    after = Card(now[i], register.sittings, new_pace, today)
    (old_gaps, new_gaps) = (holdings.gaps(before), holdings.gaps(after))

    // The volume is only left out if the numbers run on both before and after.
    numbering = if title.pattern.runs_on { now[i].pattern } else { title.pattern }
    missing =
      without(new_gaps, old_gaps, numbering) + without(claimed(after), claimed(before), numbering)
    (hidden, still_listed) = (without(old_gaps, new_gaps, numbering).size, Set.of(new_gaps))
    total.missing += Set.of(missing).size
    total.hidden += hidden
    total.moved += old_gaps.count(issue => not still_listed.has(issue)) - hidden
  }

  total
}

fn claimed(card: Card) -> List<Issue> { card.to_claim().map(entry => entry.issue) }

fn without(listed: [Issue], others: [Issue], numbering: Pattern) -> List<Issue> {
  left_out = Set.of(others.map(issue => numbering.identity(issue)))
  listed.filter(issue => not left_out.has(numbering.identity(issue)))
}
