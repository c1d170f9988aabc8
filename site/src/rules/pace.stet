// Learns how long a publisher's issues take to arrive, and so how long to wait for one.
import ./days { Day }
import ./issues
import ./title { Receipt, Title }

// Only the latest arrivals count, so that the figures follow a publisher who speeds up or slows
// down.
pub const remembered = 20

// With fewer arrivals than this, the page waits at least `cautious_patience` days.
pub const enough_arrivals = 5
pub const cautious_patience = 21

const guessed_delay = 7
const least_margin = 3

// The days from an issue's date to its arrival. One that comes early counts as 0.
pub type Delay = Int where 0 <= it <= days.last_day - days.first_day

// An issue is slow if it takes more than `usual` days, and overdue once `patience` days have
// passed.
pub data Pace { usual: Delay, patience: Size, delays: List<Delay> } where usual < patience

pub fn Pace.is_settled(self) -> Bool { @delays.size >= enough_arrivals }

pub fn of_publisher(titles: [Title], publisher: Str) -> Pace {
  var receipts = titles.filter(title => title.publisher == publisher).flat_map(telling_receipts)
  receipts.sort_by(receipt => (receipt.received, receipt.id))
  learn(receipts[max(receipts.size - remembered, 0)..].map(delay_of))
}

pub fn delay_of(receipt: Receipt) -> Delay { max(receipt.received - receipt.dated, 0) }

// The usual delay is the median, which one lost parcel can't move far. Patience lasts as long as
// nine issues in ten have taken, and then for a margin.
pub fn learn(delays: [Delay]) -> Pace {
  claim result.delays == delays
  claim 2 * delays.count(delay => delay < result.usual) <= delays.size
  claim 2 * delays.count(delay => delay > result.usual) <= delays.size
  claim 10 * delays.count(delay => delay >= result.patience) <= delays.size
  claim if delays.size < enough_arrivals { result.patience >= cautious_patience }

  if delays.is_empty() {
    return Pace { usual: guessed_delay, patience: cautious_patience, delays }
  }

  sorted = delays.sorted()
  usual = sorted[sorted.size / 2]
  slowest = sorted[sorted.size - 1 - sorted.size / 10]
  least = if delays.size < enough_arrivals { cautious_patience } else { 0 }
  Pace { usual, patience: max(slowest + max(usual / 2, least_margin), least), delays }
}

// The copies that show how the post usually goes. That leaves out duplicates, combined issues, back
// issues and an irregular title's. It also leaves out any that came after a later issue, since
// that's how a replacement comes.
fn telling_receipts(title: Title) -> List<Receipt> {
  if title.pattern.frequency is :irregular { return [] }
  filled = title.filled()
  var telling = List<Receipt>(), overtaken_on: Day = days.last_day
  for issue in reverse issues.in_order(Set.of(filled.keys())) {
    receipt = filled[issue]
    if receipt.received > overtaken_on { continue }
    overtaken_on = receipt.received
    if title.pattern.includes(issue) and not receipt.span.is_combined() { telling.push(receipt) }
  }

  telling
}
