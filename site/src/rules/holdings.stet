// The holdings statement, such as "v.1-3; v.4:no.1-2,4". As in the librarians' standard (Z39.71), a
// comma marks a gap, and a semicolon a break where nothing is missing.
import ./card { Card, Entry }
import ./issues { Issue, Number, Span, Volume }
import ./run_spec
import ./title { Title }

// Some numbers of one volume, or else whole volumes, each of which runs to its own count. `last` is
// in the last volume.
data Block {
  first_volume: Volume,
  last_volume: Volume,
  first: Number,
  last: Number,
  is_whole: Bool,
} where first_volume <= last_volume and first <= last and (is_whole or first_volume == last_volume)

data Part { block: Block, follows_gap: Bool }

pub type Statement { parts: List<Part> }

// A whole volume is written with no numbers, so a reader takes it to run to its count.
spec fn Block.covers(self, title: Title, issue: Issue) -> Bool {
  @first_volume <= issue.volume <= @last_volume
    and if @is_whole {
      issue.number <= (title.rule_of(issue.volume).size() else 0)
    } else {
      @first <= issue.number <= @last
    }
}

spec fn Statement.covers(self, title: Title, issue: Issue) -> Bool {
  any part in @parts { part.block.covers(title, issue) }
}

fn Block.start(self) -> Issue { Issue { volume: @first_volume, number: @first } }

fn Block.end(self) -> Issue { Issue { volume: @last_volume, number: @last } }

// The issue belongs in the run, and is written off or overtaken, but the library doesn't have it.
spec fn is_gap(card: Card, issue: Issue) -> Bool {
  title = card.title
  if title.has(issue) { return false }
  if title.note(issue) == :written_off { return card.entries.any(it => it.issue == issue) }
  is_running = title.pattern.runs_on and card.entries.any(it => it.issue == issue)
  (is_running
      or run_spec.is_first(title, issue)
      or run_spec.is_enclosed(title, issue)
      or is_lost_end(card, issue))
    and run_spec.is_overtaken(title, issue)
    and title.note(issue) != :unpublished
}

// Where volumes have no set count, only the schedule or a note can show that one went on.
spec fn is_lost_end(card: Card, issue: Issue) -> Bool {
  card.title.rule_of(issue.volume) is not :counted(_) and any entry in card.entries {
    entry.issue == issue
      and (entry.dated is not none or run_spec.is_shown_by_note(card.title, issue))
  }
}

spec fn is_missing_between_arrivals(title: Title, number: Number) -> Bool {
  issue = Issue { volume: 1, number }
  (any earlier: Issue { title.has(earlier) and earlier.number < number })
    and (any later: Issue { title.has(later) and later.number > number })
    and not run_spec.has_come(title, issue)
    and title.note(issue) != :unpublished
}

pub fn held(card: Card) -> Statement {
  // The statement covers exactly the issues received.
  claim every issue: Issue { result.covers(card.title, issue) == card.title.has(issue) }

  // Its parts are in order, or a gap could hide by lying between none of them.
  claim every i in 1..result.parts.size {
    result.parts[i - 1].block.end().precedes(result.parts[i].block.start())
  }

  // Two of its parts have a gap marked between them if there is one, and only then.
  claim every i in 1..result.parts.size {
    result.parts[i].follows_gap == any issue: Issue {
      is_gap(card, issue) and is_between(result.parts[i - 1].block, issue, result.parts[i].block)
    }
  }

  (blocks, missing) = (blocks_of(received(card), card.title), gaps(card))
  parts = List.filled_by(blocks.size, i => Part {
    block: blocks[i],
    follows_gap: i > 0 and missing.any(issue => is_between(blocks[i - 1], issue, blocks[i])),
  })

  Statement { parts }
}

// The gaps themselves, in the same notation.
pub fn lacking(card: Card) -> Statement {
  claim every issue: Issue { result.covers(card.title, issue) == is_gap(card, issue) }

  // An issue on the card that has been given up as lost is always listed.
  claim every entry in card.entries {
    if card.title.note(entry.issue) == :written_off and not card.title.has(entry.issue) {
      result.covers(card.title, entry.issue)
    }
  }

  // So is a guess, while it waits for its answer.
  claim every entry in card.entries {
    if entry.standing is :guessed { result.covers(card.title, entry.issue) }
  }

  // Where numbers run on, so is each number between two arrivals, unless it was never published.
  claim every number: Number {
    if card.title.pattern.runs_on and is_missing_between_arrivals(card.title, number) {
      any volume: Volume { result.covers(card.title, Issue { volume, number }) }
    }
  }

  // Nobody is sent looking for an issue that's on the shelf, never existed or is still to come.
  claim every issue: Issue {
    if result.covers(card.title, issue) {
      not run_spec.has_come(card.title, issue)
        and card.title.note(issue) != :unpublished
        and run_spec.is_real_number(card.title, issue)
        and (run_spec.is_overtaken(card.title, issue) or card.title.note(issue) == :written_off)
    }
  }

  prove every number: Number {
    if card.title.pattern.runs_on and is_missing_between_arrivals(card.title, number) {
      entry = card.entries.get(number - card.entries[0].issue.number)
      entry is some(found) and found.issue.number == number and is_gap(card, found.issue)
    }
  }

  parts = blocks_of(gaps(card), card.title).map(block => Part { block, follows_gap: true })
  Statement { parts }
}

fn is_between(before: Block, issue: Issue, after: Block) -> Bool {
  before.end().precedes(issue) and issue.precedes(after.start())
}

fn received(card: Card) -> List<Issue> {
  claim every issue: Issue { result.has(issue) == card.title.has(issue) }
  claim issues.is_ascending(result)

  var found = List<Issue>()
  for at, entry in card.entries {
    invariant every issue: Issue {
      found.has(issue) == card.entries[..at].any(it => it.issue == issue and it.standing is :held)
    }

    invariant every issue in found { card.entries[at..].all(later => issue.precedes(later.issue)) }

    if entry.standing is :held { found.push(entry.issue) }
  }

  found
}

// An issue that's late isn't a gap until a later one has arrived, or it's written off.
pub fn gaps(card: Card) -> List<Issue> {
  claim every issue: Issue { result.has(issue) == is_gap(card, issue) }

  latest = card.title.latest_arrived()
  prove every entry in card.entries { is_lacking(card, entry, latest) == is_gap(card, entry.issue) }
  prove every issue: Issue {
    if is_gap(card, issue) { card.entries.any(entry => entry.issue == issue) }
  }

  card.entries.filter(entry => is_lacking(card, entry, latest)).map(entry => entry.issue)
}

fn is_lacking(card: Card, entry: Entry, latest: Issue?) -> Bool {
  if entry.standing is :held | :unpublished { return false }
  card.title.note(entry.issue) == :written_off
    or (latest is some(newest) and entry.issue.precedes(newest))
}

fn blocks_of(listed: [Issue], title: Title) -> List<Block> {
  claim every issue: Issue {
    result.any(block => block.covers(title, issue)) == listed.has(issue)
  }

  claim if issues.is_ascending(listed) {
    every i in 1..result.size { result[i - 1].end().precedes(result[i].start()) }
  }

  var blocks = List<Block>()
  spans = issues.runs(listed)
  for i, span in spans {
    invariant every issue: Issue {
      blocks.any(block => block.covers(title, issue)) == spans[..i].any(done => done.covers(issue))
    }

    invariant if i > 0 { blocks.last()?.end() == spans[i - 1].end() } else { blocks.is_empty() }

    Span { volume, first, last } = span
    is_whole = first == 1 and title.rule_of(volume).size() == last
    block = Block { first_volume: volume, last_volume: volume, first, last, is_whole }
    if blocks.last() is some(previous)
        and previous.is_whole
        and is_whole
        and previous.last_volume + 1 == volume
        and spans.get(i + 1)?.volume != volume {
      blocks[blocks.size - 1] = Block { ..previous, last_volume: volume, last }
    } else {
      blocks.push(block)
    }
  }

  blocks
}

pub fn Statement.is_empty(self) -> Bool { @parts.is_empty() }

pub fn Statement.text(self) -> Text {
  var text = ""
  for i, part in @parts {
    block = part.block
    mark = if part.follows_gap { "," } else { ";" }
    if i > 0 and @parts[i - 1].block.last_volume == block.first_volume {
      text.add("{mark}{range(block.first, block.last)}")
      continue
    }

    if i > 0 { text.add("{mark} ") }
    text.add("v.{range(block.first_volume, block.last_volume)}")

    // A volume that has an extra number further on is spelled out.
    goes_on = @parts.get(i + 1)?.block.first_volume == block.last_volume
    if goes_on or not block.is_whole { text.add(":no.{range(block.first, block.last)}") }
  }

  text
}

fn range(first: Int, last: Int) -> Text {
  if first == last { "{first}" } else { "{first}-{last}" }
}
