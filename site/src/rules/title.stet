// A publication, and all that the clerk has recorded about it. Whatever else the page says about a
// title is worked out from this, and is never saved.
import json { Json }
import ./days { Day }
import ./fit
import ./issues { Issue, Number, Span, Volume, max_number }
import ./pattern { Pattern }
import ./schedule { Frequency, Schedule, Volumes }

// One physical copy. A combined issue is `dated` by its first number.
pub data Receipt { key id: Int, span: Span, dated: Day, received: Day }

// What the clerk has learned or decided about an issue that hasn't come. One that's `confirmed` is
// known to have been published.
pub type Note = unpublished | written_off | postponed(Day) | confirmed

pub type Title {
  pub key id: Int,
  pub name: Text,
  pub publisher: Text,
  pub readonly pattern: Pattern,
  // The day on which it was added to the register, which older registers didn't record.
  pub readonly added: Day? = none,
  pub readonly receipts: List<Receipt> = [],
  pub readonly notes: Map<Issue, Note> = Map(),
  pub readonly claims: Map<Issue, List<Day>> = Map(),
  // The schedules that follow the pattern's own, in order.
  pub readonly changes: List<Schedule> = [],
}
  claim every receipt in @receipts { fit.reaches(@pattern, receipt.span) }
  // allow(slow-guard): each change is typed by hand, so a title has few.
  claim fit.can_change(@pattern, @changes)
  claim if @pattern.runs_on { fit.can_run_on(@pattern, @changes, @receipts) }

pub Title is Json

pub fn Title.new(
  id: Int,
  name: Str,
  publisher: Str,
  pattern: Pattern,
  added: Day? = none,
) -> Title {
  Title { id, name, publisher, pattern, added }
}

// A back issue follows the original schedule.
pub fn Title.schedule_of(self, issue: Issue) -> read Schedule {
  claim result == @pattern.original or (@changes.has(result) and not issue.precedes(result.first))
  claim every change in @changes {
    issue.precedes(change.first) or change == result or change.first.precedes(result.first)
  }

  @changes.last_where(change => not issue.precedes(change.first)) else @pattern.original
}

// A volume ends by the rule of the last schedule that begins in it or before it.
pub fn Title.rule_of(self, volume: Volume) -> Volumes {
  @schedule_of(Issue { volume, number: max_number }).volumes
}

pub fn Title.change_at(self, issue: Issue) -> Schedule? {
  @changes.first_where(change => change.first == issue)
}

// The first issue of each schedule.
pub fn Title.firsts(self) -> List<Issue> {
  [@pattern.original.first] + @changes.map(change => change.first)
}

// Whether an issue has arrived. All the claims about holdings and letters rest on this.
pub fn Title.has(self, issue: Issue) -> Bool {
  @receipts.any(receipt => receipt.span.covers(issue))
}

pub fn Title.latest_arrived(self) -> Issue? {
  claim if result is some(latest) { @has(latest) }
  claim every issue: Issue {
    if @has(issue) { result is some(latest) and not latest.precedes(issue) }
  }

  var latest: Issue? = none
  for receipt in @receipts {
    end = receipt.span.end()
    if not end.precedes(latest else end) { latest = end }
  }

  latest
}

pub fn Title.copies_of(self, issue: Issue) -> List<Receipt> {
  @receipts.filter(receipt => receipt.span.covers(issue))
}

// The copy that filled each issue, which is the first that was checked in.
pub fn Title.filled(self) -> Map<Issue, Receipt> {
  claim every issue: Issue { result.has(issue) == @has(issue) }
  claim every issue: Issue { result.get(issue) == first_carrying(@receipts, issue) }

  var filled = Map<Issue, Receipt>()
  for at, receipt in @receipts {
    invariant every issue: Issue { filled.get(issue) == first_carrying(@receipts[..at], issue) }

    carried = receipt.span.issues()
    for done, issue in carried {
      invariant every other: Issue {
        filled.get(other)
          == first_carrying(@receipts[..at + Int(carried[..done].has(other))], other)
      }

      if not filled.has(issue) { filled[issue] = receipt }
    }
  }

  filled
}

pub spec fn first_carrying(receipts: [Receipt], issue: Issue) -> Receipt? {
  claim (result is not none) == receipts.any(receipt => receipt.span.covers(issue))
  claim if result is some(found) { receipts.has(found) and found.span.covers(issue) }

  last = receipts.last() else return none
  if first_carrying(receipts[..receipts.size - 1], issue) is some(earlier) { return earlier }
  if last.span.covers(issue) { last } else { none }
}

pub fn Title.check_in(edit self, receipt: Receipt) {
  claim succeeds == (fit.copy_misfit(old self, receipt.span) is none)
  claim if fails { identical(self, old self) }
  claim if succeeds {
    identical(self, Title { ..old self, receipts: old @receipts + [receipt] })
  }

  // A copy fills each number that it carries, and no other.
  claim if succeeds {
    every issue: Issue {
      @has(issue) == ((old self).has(issue) or receipt.span.covers(issue))
    }
  }

  // A number that was already filled stays with the copy that filled it.
  claim every issue: Issue {
    if (old self).has(issue) { @filled().get(issue) == (old self).filled().get(issue) }
  }

  if fit.copy_misfit(self, receipt.span) is some(misfit) { fail misfit }
  @receipts.push(receipt)
}

pub fn Title.remove_receipt(edit self, id: Int) {
  claim identical(self, Title { ..old self, receipts: (old @receipts).filter(it => it.id != id) })

  @receipts.retain(receipt => receipt.id != id)
}

pub fn Title.renumber_copies(edit self, first_id: Int) {
  claim differs_only_in_ids(self, old self)
  claim every i, receipt in @receipts { receipt.id == first_id + i }

  for at in 0..@receipts.size { @receipts[at].id = first_id + at }
}

pub spec fn differs_only_in_copies(title: Title, was: Title) -> Bool {
  identical(title, Title { ..was, receipts: title.receipts })
}

pub spec fn differs_only_in_ids(title: Title, was: Title) -> Bool {
  differs_only_in_copies(title, was)
    and title.receipts.size == was.receipts.size
    and every i, receipt in title.receipts {
      receipt == Receipt { ..was.receipts[i], id: receipt.id }
    }
}

pub fn Title.set_pattern(edit self, pattern: Pattern) {
  claim succeeds == (fit.misfit(old self, pattern, @changes) is none)
  claim identical(self, if fails { old self } else { Title { ..old self, pattern } })

  if fit.misfit(self, pattern, @changes) is some(misfit) { fail misfit }
  @pattern = pattern
}

pub fn Title.set_changes(edit self, changes: List<Schedule>) {
  claim succeeds == (fit.misfit(old self, @pattern, changes) is none)
  claim identical(self, if fails { old self } else { Title { ..old self, changes } })

  if fit.misfit(self, @pattern, changes) is some(misfit) { fail misfit }
  @changes = changes
}

pub spec fn differs_only_in_changes(title: Title, was: Title) -> Bool {
  identical(title, Title { ..was, changes: title.changes })
}

// The changes in order, without the one that begins at `removed`, and with the one that's `added`.
pub fn Title.changes_after(self, removed: Issue?, added: Schedule?) -> List<Schedule> {
  claim every change: Schedule {
    result.has(change) == (added == change or (@changes.has(change) and change.first != removed))
  }

  var changes = @changes.filter(change => change.first != removed)
  if added is some(new) {
    changes.insert(changes.count(it => it.first.precedes(new.first)), new)
  }

  changes
}

// A note is kept under the volume that its issue was shown in, and follows a number that runs on.
pub fn Title.note(self, issue: Issue) -> Note? {
  if @pattern.runs_on { note_on(@notes, issue.number) } else { @notes.get(issue) }
}

// A number may have had a note in each of two volumes, before its title's numbers ran on. That it
// was never published in one says nothing of the other.
fn note_on(notes: Map<Issue, Note>, number: Number) -> Note? {
  claim if result is some(found) {
    any issue, note in notes { issue.number == number and note == found }
  }

  claim every issue, note in notes {
    if issue.number == number {
      result is some(found) and (found is not :unpublished or note is :unpublished)
    }
  }

  var found: Note? = none
  for issue, note in notes {
    if issue.number == number and found is none | some(:unpublished) { found = note }
  }

  found
}

pub fn Title.postponed_to(self, issue: Issue) -> Day? {
  if @note(issue) is some(:postponed(day)) { day } else { none }
}

pub fn Title.set_note(edit self, issue: Issue, note: Note?) {
  claim is_noted(self, old self, issue, note)
  claim every other: Issue {
    if @pattern.is_same(other, issue) { @note(other) == note }
  }

  if @pattern.runs_on { @notes.retain((other, _) => other.number != issue.number) }
  if note is some(given) { @notes[issue] = given } else { _ = @notes.swap_remove(issue) }
}

// The one note is all that has changed, though it may have been kept under another volume.
pub spec fn is_noted(title: Title, was: Title, issue: Issue, note: Note?) -> Bool {
  differs_only_in_notes(title, was) and title.notes.get(issue) == note and every other: Issue {
    if other != issue {
      title.notes.get(other)
        == if was.pattern.is_same(other, issue) { none } else { was.notes.get(other) }
    }
  }
}

pub spec fn differs_only_in_notes(title: Title, was: Title) -> Bool {
  identical(title, Title { ..was, notes: title.notes })
}

pub spec fn Title.was_claimed(self, issue: Issue, day: Day) -> Bool {
  @claims.get(issue) is some(dates) and dates.has(day)
}

// Where numbers run on, a claim under any volume counts.
pub spec fn Title.was_asked_for(self, issue: Issue, day: Day) -> Bool {
  any other: Issue { @pattern.is_same(other, issue) and @was_claimed(other, day) }
}

// The days on which each issue was claimed, by its identity.
pub fn Title.claim_days(self) -> Map<Issue, List<Day>> {
  claim if not @pattern.runs_on { identical(result, @claims) }
  claim every issue: Issue {
    every day: Day {
      (result.get(@pattern.identity(issue)) else []).has(day) == @was_asked_for(issue, day)
    }
  }

  if not @pattern.runs_on { return @claims }
  var merged = Map<Issue, List<Day>>()
  for issue, sent in @claims {
    invariant every asked: Issue {
      every day: Day {
        (merged.get(@pattern.identity(asked)) else []).has(day) == any other: Issue {
          other.number == asked.number and not _rest.has(other) and @was_claimed(other, day)
        }
      }
    }

    known = merged.get(@pattern.identity(issue)) else []
    merged[@pattern.identity(issue)] = (known + sent.filter(day => not known.has(day))).sorted()
  }

  merged
}

// A letter that's marked as sent twice in a day is still one claim.
pub fn Title.record_claim(edit self, issue: Issue, sent: Day) {
  claim is_claimed(self, old self, issue, sent)

  edit dates = @claims.get_or_insert(issue, [])
  if not dates.has(sent) { dates.push(sent) }
}

// The one claim is all that's new.
pub spec fn is_claimed(title: Title, was: Title, issue: Issue, sent: Day) -> Bool {
  differs_only_in_claims(title, was) and every other: Issue {
    every day: Day {
      title.was_claimed(other, day)
        == (was.was_claimed(other, day) or (other == issue and day == sent))
    }
  }
}

pub spec fn differs_only_in_claims(title: Title, was: Title) -> Bool {
  identical(title, Title { ..was, claims: title.claims })
}
