// The check-in card itself, which has a row for each volume and a box for each number.
import ../rules/card { Card, Entry, days_ahead }
import ../rules/days
import ../rules/issues { Issue, Volume }
import ../wording

// The latest volumes are drawn until they have this many boxes, and the rest on request.
const boxes_at_first = 60

data Row { key volume: Volume, entries: List<Entry> }

pub view Grid(card: Card, on.pick: Issue) {
  var most_boxes = boxes_at_first
  var shows_far_ahead = false

  live end = if @shows_far_ahead { card.entries.size } else { near_count(card) }
  live rows = latest_rows(card.entries[..@end], @most_boxes)

  if @end < card.entries.size {
    <button class="link" on.click={@shows_far_ahead = true}>"Show later issues"</button>
  }
  <ol class="volumes">
    for row in @rows {
      <li>
        <h3>"Vol. {row.volume} " <small>{years(row)}</small></h3>
        <div class="boxes">
          for entry in row.entries {
            <Box card={card} entry={entry} on.pick={on.pick(entry.issue)}/>
          }
        </div>
      </li>
    }
  </ol>
  if @rows.sum(row => row.entries.size) < @end {
    <button class="link" on.click={@most_boxes = 4 * @rows.sum(row => row.entries.size)}>
      "Show earlier volumes"
    </button>
  }
}

// The card runs on to a change that's announced, which could crowd out the current volume.
fn near_count(card: Card) -> Size {
  far = card.entries.find_where(entry => {
    entry.standing is :awaited and entry.dated is some(day) and day > card.today + days_ahead
  })

  (far else return card.entries.size) + 1
}

fn latest_rows(entries: [Entry], most_boxes: Int) -> List<Row> {
  var rows = List<Row>(), boxes = 0
  for entry in reverse entries {
    if rows.last()?.volume != entry.issue.volume {
      if boxes >= most_boxes { break }
      rows.push(Row { volume: entry.issue.volume, entries: [] })
    }

    rows[rows.size - 1].entries.insert(0, entry)
    boxes += 1
  }

  rows
}

fn years(row: Row) -> Text {
  dates = row.entries.filter_map(entry => entry.dated)
  (first, last) = (days.year(dates.min() else return ""), days.year(dates.max() else return ""))
  if first == last { "{first}" } else { "{first}–{last}" }
}

view Box(card: Card, entry: Entry, on.pick) {
  copies = card.title.copies_of(entry.issue).size

  <button
    class="plain box"
    class.joined={entry.receipt is some(receipt) and receipt.span.last > entry.issue.number}
    data-standing={entry.standing.name}
    aria-label="{entry.issue.label()}, {entry.standing.label}"
    on.click={on.pick()}
  >
    <b>
      "{entry.issue.number}" if copies > 1 { <i>" ×{copies}"</i> }
    </b>
    <span>{caption(card, entry)}</span>
  </button>
}

fn caption(card: Card, entry: Entry) -> Text {
  if entry.receipt is some(receipt) { return wording.month_and_day(receipt.received) }
  match entry.standing {
    :awaited => wording.month_and_day(card.expected_on(entry) else return "next")
    :written_off => "lost"
    :unpublished => "not issued"
    :not_ordered => "not taken"
    _ if entry.is_awaiting_answer(card.today) => "claimed"
    else => entry.standing.name
  }
}
