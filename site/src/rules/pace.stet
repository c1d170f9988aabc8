// Learns how long a publisher's issues take to arrive, and so how long to wait for one.
import ./days { Day }
import ./issues { Issue }
import ./title { Receipt, Title, first_carrying }

// Only the latest arrivals count, so that the figures follow a publisher who speeds up or slows
// down.
pub const remembered = 20

// With fewer arrivals than this, the page waits at least `cautious_patience` days.
pub const enough_arrivals = 5
pub const cautious_patience = 21

const guessed_delay = 7
const least_margin = 3

// The days from an issue's date to its arrival. One that comes early counts as 0.
pub type Delay = Int where 0 <= it <= days.last_day - days.first_day

// An issue is slow if it takes more than `usual` days, and overdue once `patience` days have
// passed.
pub data Pace { usual: Delay, patience: Size, delays: List<Delay> } where usual < patience

pub fn Pace.is_settled(self) -> Bool { @delays.size >= enough_arrivals }

pub fn of_publisher(titles: [Title], publisher: Str) -> Pace {
  claim result.delays.size <= remembered
  claim if learn(result.delays) returns learned { result == learned }

  // It learns from this publisher's ordinary arrivals alone, and has a delay if there's any.
  claim every delay in result.delays {
    any title in titles {
      title.publisher == publisher and any receipt in title.receipts {
        is_ordinary(title, receipt) and delay == max(receipt.received - receipt.dated, 0)
      }
    }
  }

  claim every title in titles {
    if title.publisher == publisher and title.receipts.any(it => is_ordinary(title, it)) {
      not result.delays.is_empty()
    }
  }

  var receipts = titles.filter(title => title.publisher == publisher).flat_map(telling_receipts)
  receipts.sort_by(receipt => (receipt.received, receipt.id))
  prove every receipt in receipts {
    any title in titles { title.publisher == publisher and is_ordinary(title, receipt) }
  }

  learn(receipts[max(receipts.size - remembered, 0)..].map(delay_of))
}

pub fn delay_of(receipt: Receipt) -> Delay { max(receipt.received - receipt.dated, 0) }

// The usual delay is the median, which one lost parcel can't move far. Patience lasts as long as
// nine issues in ten have taken, and then for a margin.
pub fn learn(delays: [Delay]) -> Pace {
  claim result.delays == delays
  claim 2 * delays.count(delay => delay < result.usual) <= delays.size
  claim 2 * delays.count(delay => delay > result.usual) <= delays.size
  claim 10 * delays.count(delay => delay >= result.patience) <= delays.size
  claim if delays.size < enough_arrivals { result.patience >= cautious_patience }

  // It waits no longer than that takes: without the margin, over one in ten would be too late.
  spec bare = result.patience - max(result.usual / 2, least_margin)
  claim 10 * delays.count(delay => delay >= bare) > delays.size
    or (delays.size < enough_arrivals and result.patience == cautious_patience)

  if delays.is_empty() {
    return Pace { usual: guessed_delay, patience: cautious_patience, delays }
  }

  sorted = delays.sorted()
  usual = sorted[sorted.size / 2]
  slowest = sorted[sorted.size - 1 - sorted.size / 10]
  least = if delays.size < enough_arrivals { cautious_patience } else { 0 }
  Pace { usual, patience: max(slowest + max(usual / 2, least_margin), least), delays }
}

spec fn is_ordinary(title: Title, receipt: Receipt) -> Bool {
  issue = receipt.span.start()
  title.schedule_of(issue).frequency is not :irregular
    and receipt.span.first == receipt.span.last
    and title.pattern.includes(issue)
    and (if title.added is some(day) { receipt.dated >= day or receipt.received < day })
    and first_carrying(title.receipts, issue) == receipt
    and every later: Issue {
      if issue.precedes(later) and first_carrying(title.receipts, later) is some(other) {
        receipt.received <= other.received
      }
    }
}

// The copies that show how the post usually goes. That leaves out duplicates, combined issues, back
// issues and an irregular schedule's. It also leaves out any that came after a later issue, since
// that's how a replacement comes, and a new title's backlog, which may have been on the shelf.
fn telling_receipts(title: Title) -> List<Receipt> {
  claim every receipt: Receipt { result.has(receipt) == is_ordinary(title, receipt) }

  // A copy that's logged once its title is added can't show a longer delay than it's been awaited.
  claim every receipt in result {
    if title.added is some(day) and receipt.received >= day {
      delay_of(receipt) <= receipt.received - day
    }
  }

  filled = title.filled()
  var telling = List<Receipt>(), overtaken_on: Day = days.last_day
  held = issues.in_order(Set.of(filled.keys()))
  for at, issue in reverse held {
    invariant every i in at..held.size { overtaken_on <= filled[held[i]].received }
    invariant overtaken_on == days.last_day
      or any i in at..held.size { overtaken_on == filled[held[i]].received }
    invariant every receipt: Receipt {
      telling.has(receipt) == (is_ordinary(title, receipt) and held[at..].has(receipt.span.start()))
    }

    receipt = filled[issue]
    if receipt.received > overtaken_on { continue }
    overtaken_on = receipt.received
    if title.schedule_of(issue).frequency is :irregular { continue }
    if title.added is some(day) and receipt.dated < day <= receipt.received { continue }
    if title.pattern.includes(issue) and not receipt.span.is_combined() { telling.push(receipt) }
  }

  telling
}
