// A title's check-in card, which says where each issue stands today and when to chase it.
import ./days { Day }
import ./holdups { Holdup }
import ./issues { Issue, Number, Volume }
import ./pace { Pace }
import ./run_spec { is_guess, is_overtaken }
import ./schedule { Schedule, Sittings }
import ./sequence { Slot }
import ./title { Receipt, Title, first_carrying }
import ./waits

// How far ahead issues are predicted.
pub const days_ahead = 35

pub table Standing | label: Str {
  held             | "Received"
  awaited          | "Expected"
  slow             | "Slow"
  overdue          | "Overdue"
  skipped          | "Skipped"
  guessed          | "Guessed"
  written_off      | "Written off"
  unpublished      | "Never published"
  not_ordered      | "Not subscribed"
}

pub data Entry {
  key issue: Issue,
  dated: Day?,
  standing: Standing,
  receipt: Receipt?,
  claims: List<Day>,
  // The day on which its publisher's time runs out, whether or not it has been claimed since.
  allowed_until: Int?,
  // The first day on which a claim is drafted, which also waits for the answer to any earlier one.
  chase_on: Int?,
}

// One volume's guesses.
pub data Question { title_id: Int, title_name: Text, volume: Volume, guesses: List<Entry> }

pub type Card {
  pub readonly title: Title,
  pub readonly pace: Pace,
  pub readonly today: Day,
  // The calendar that it was drawn up by.
  pub readonly sittings: ProofOnly<Sittings>,
  pub readonly entries: List<Entry>,
}
  // Every issue that has arrived is on the card, once, and so is every gap in the numbering.
  claim every issue: Issue {
    if run_spec.is_known(@title, issue) or run_spec.is_enclosed(@title, issue) {
      any entry in @entries { entry.issue == issue }
    }
  }
  claim every entry in @entries {
    run_spec.belongs(@title, Slot { issue: entry.issue, dated: entry.dated })
  }
  claim issues.is_ascending(@entries.map(entry => entry.issue))
  // It skips no number, and runs on past today for as long as there are dates to predict.
  claim every i in 1..@entries.size {
    run_spec.is_next(@title, @entries[i - 1].issue, @entries[i].issue)
  }
  claim @entries.last() is some(end)
    and run_spec.can_end_run(@title, end.issue, end.dated, @today + days_ahead)
  claim if @title.pattern.runs_on {
    every i, entry in @entries { entry.issue.number == @entries[0].issue.number + i }
  }
  claim every entry in @entries { is_rightly_marked(@title, entry) }
  // Where numbers run on, one that has arrived is on the card as held, and in no other way.
  claim every entry in @entries {
    (entry.standing is :held) == run_spec.has_come(@title, entry.issue)
  }
  // No issue is expected on a weekend or in a recess that stops it, or in a break unless the clerk
  // gave that date.
  claim every entry in @entries {
    if not @title.has(entry.issue) and entry.dated is some(day) {
      run_spec.can_come_out(@title, @sittings, entry.issue, day)
    }
  }
  // An issue shows the copy that first filled it, and the claims that were really sent for it.
  claim every entry in @entries {
    entry.receipt == first_carrying(@title.receipts, entry.issue)
      and (@title.pattern.runs_on or entry.claims == (@title.claims.get(entry.issue) else []))
      and every day: Day {
        entry.claims.has(day) == @title.was_asked_for(entry.issue, day)
      }
  }
  // No claim is drafted for an issue that has arrived, was never due or is only a guess.
  claim every entry in @entries {
    if entry.is_to_claim(@today) { is_due(@title, @sittings, @pace, @today, entry) }
  }
  // Any other that's due gets its claim, unless one of the three waits holds it back.
  claim every entry in @entries {
    if is_owed(@title, entry.issue) and has_fallen_due(@title, @sittings, @pace, @today, entry) {
      entry.is_to_claim(@today)
        == not (is_guess(@title, entry.issue)
          or waits.for_either_postponement(@title, @pace, @today, entry.issue)
          or waits.for_answer(@title, @today, entry.issue))
    }
  }
  // The time that's allowed takes in the postponements, but not the wait for an answer.
  claim every entry in @entries {
    entry.is_out_of_time(@today)
      == is_due_after_postponements(@title, @sittings, @pace, @today, entry)
  }
  // A number that the numbering itself shows to be missing never waits for an answer.
  claim every entry in @entries {
    if run_spec.is_enclosed(@title, entry.issue) { entry.standing is not :guessed }
  }
  // An issue that hasn't been overtaken is slow after the usual delay, until patience runs out.
  claim every entry in @entries {
    if is_owed(@title, entry.issue) and not is_overtaken(@title, entry.issue) {
      waited = @today - (entry.dated else @today)
      (entry.standing is :slow) == (@pace.usual < waited < @pace.patience)
        and (entry.standing is :overdue) == (@pace.patience <= waited)
    }
  }

spec fn is_rightly_marked(title: Title, entry: Entry) -> Bool {
  (issue, standing) = (entry.issue, entry.standing)
  (standing is :held) == title.has(issue)
    and (standing is :unpublished) == (not title.has(issue) and title.note(issue) == :unpublished)
    and standing.is_outstanding() == is_owed(title, issue)
    and (standing is :guessed) == (is_owed(title, issue) and is_guess(title, issue))
    and (standing is :skipped | :guessed) == (is_owed(title, issue) and is_overtaken(title, issue))
    and (entry.chase_on is none or is_owed(title, issue))
}

pub fn Standing.is_outstanding(self) -> Bool {
  self is :awaited | :slow | :overdue | :skipped | :guessed
}

pub fn Standing.is_missing(self) -> Bool { self is :overdue | :skipped }

pub fn Entry.is_to_claim(self, today: Day) -> Bool { @chase_on is some(day) and day <= today }

fn Entry.is_out_of_time(self, today: Day) -> Bool { @allowed_until is some(day) and day <= today }

// It's missing and has been claimed, and its publisher still has time to answer.
pub fn Entry.is_awaiting_answer(self, today: Day) -> Bool {
  @standing.is_missing() and not @claims.is_empty() and not @is_to_claim(today)
}

// The library is owed this issue: it was ordered, and it hasn't come or been given up.
pub spec fn is_owed(title: Title, issue: Issue) -> Bool {
  not title.has(issue)
    and title.pattern.includes(issue)
    and title.note(issue) is not some(:unpublished | :written_off)
}

// An issue is never due on a day when its title doesn't come out, or before its date. After that,
// either a later issue has shown that it exists, or the publisher has had all of its time.
spec fn has_fallen_due(
  title: Title,
  sittings: Sittings,
  pace: Pace,
  today: Day,
  entry: Entry,
) -> Bool {
  is_behind = is_overtaken(title, entry.issue)
  undated = Slot { issue: entry.issue, dated: none }
  day = entry.dated else return is_behind and run_spec.has_grounds(title, undated)
  run_spec.can_come_out(title, sittings, entry.issue, day)
    and day + (if is_behind { 0 } else { pace.patience }) <= today
}

spec fn is_due(title: Title, sittings: Sittings, pace: Pace, today: Day, entry: Entry) -> Bool {
  not run_spec.has_come(title, entry.issue)
    and is_owed(title, entry.issue)
    and run_spec.is_real_number(title, entry.issue)
    and not is_guess(title, entry.issue)
    and has_fallen_due(title, sittings, pace, today, entry)
}

// Only the wait for an answer can still hold back its claim.
pub spec fn is_due_after_postponements(
  title: Title,
  sittings: Sittings,
  pace: Pace,
  today: Day,
  entry: Entry,
) -> Bool {
  is_due(title, sittings, pace, today, entry)
    and not waits.for_either_postponement(title, pace, today, entry.issue)
}

pub fn Card.new(title: Title, sittings: Sittings, pace: Pace, today: Day) -> Card {
  claim identical(result.title, title) and result.pace == pace and result.today == today
  claim identical(result.sittings, sittings)

  entries = entries_of(title, sittings, pace, today)
  Card { title, pace, today, sittings: proof_only(sittings), entries }
}

fn entries_of(title: Title, sittings: Sittings, pace: Pace, today: Day) -> List<Entry> {
  claim every issue: Issue {
    if run_spec.is_known(title, issue) or run_spec.is_enclosed(title, issue) {
      any entry in result { entry.issue == issue }
    }
  }

  claim every entry in result { is_rightly_marked(title, entry) }

  (filled, latest, ends) = (title.filled(), title.latest_arrived(), attested_ends(title))
  (sent, held_up_by) = (title.claim_days(), holdups.of(title))
  slots = sequence.slots(title, sittings, today, today + days_ahead)
  entries = slots.map(slot => {
    receipt = filled.get(slot.issue)
    standing = if receipt is none { judge(title, slot, latest, ends, pace, today) } else { :held }
    claims = sent.get(title.pattern.identity(slot.issue)) else []
    (allowed_until, chase_on) = chase_dates(title, slot, standing, claims, held_up_by, pace)
    Slot { issue, dated, .. } = slot
    Entry { issue, dated, standing, receipt, claims, allowed_until, chase_on }
  })

  prove every i, slot in slots { entries[i].issue == slot.issue }
  entries
}

// The highest number of each volume that has arrived or begins a schedule, or has been confirmed,
// postponed or written off.
fn attested_ends(title: Title) -> Map<Volume, Number> {
  claim every volume, number in result { run_spec.is_attested(title, Issue { volume, number }) }
  claim every issue: Issue {
    if run_spec.is_attested(title, issue) { issue.number <= (result.get(issue.volume) else 0) }
  }

  var ends = Map<Volume, Number>()
  noted = title.notes.keys().filter(issue => title.notes[issue] is not :unpublished)
  attested = title.receipts.map(receipt => receipt.span.end()) + title.firsts() + noted
  for at, issue in attested {
    invariant every done in attested[..at] { done.number <= (ends.get(done.volume) else 0) }

    ends[issue.volume] = max(issue.number, ends.get(issue.volume) else 1)
  }

  ends
}

// Where an issue that hasn't arrived stands.
fn judge(
  title: Title,
  slot: Slot,
  latest: Issue?,
  ends: Map<Volume, Number>,
  pace: Pace,
  today: Day,
) -> Standing {
  note = title.note(slot.issue)
  if note is some(:unpublished) { return :unpublished }
  if not title.pattern.includes(slot.issue) { return :not_ordered }
  if note is some(:written_off) { return :written_off }
  if latest is some(newest) and slot.issue.precedes(newest) {
    is_sure = title.pattern.runs_on
      or title.rule_of(slot.issue.volume) is :counted(_)
      or slot.issue.number <= (ends.get(slot.issue.volume) else 1)
    return if is_sure { :skipped } else { :guessed }
  }

  waited = today - (slot.dated else return :awaited)
  if waited >= pace.patience { :overdue } else if waited > pace.usual { :slow } else { :awaited }
}

// The day on which the publisher's time runs out, and the first on which a claim is drafted.
fn chase_dates(
  title: Title,
  slot: Slot,
  standing: Standing,
  claims: [Day],
  held_up_by: [Holdup],
  pace: Pace,
) -> (Int?, Int?) {
  proved require holdups.are_all(title, held_up_by)
  proved require every day: Day { claims.has(day) == title.was_asked_for(slot.issue, day) }
  claim every today: Day {
    (result.1 is some(day) and day <= today)
      == (result.0 is some(end) and end <= today and not waits.for_answer(title, today, slot.issue))
  }

  due = due_date(slot, standing, pace) else return (none, none)
  allowed_until = waits.after_postponements(title, held_up_by, pace, slot.issue, due)
  (allowed_until, waits.after_answers(claims, allowed_until))
}

// The day on which an issue falls due for a claim, before any wait. A skipped one isn't given the
// publisher's delay, since the one after it has already made the trip.
fn due_date(slot: Slot, standing: Standing, pace: Pace) -> Int? {
  match standing {
    :skipped => slot.dated else days.first_day
    :awaited | :slow | :overdue => (try slot.dated) + pace.patience
    else => none
  }
}

pub fn Card.entry(self, issue: Issue) -> Entry? { @entries.first_where(it => it.issue == issue) }

// The issue that's predicted next, which is the first that's awaited after the latest arrival.
pub fn Card.next(self) -> Entry? {
  claim if result is some(next) {
    @entries.has(next) and is_owed(@title, next.issue) and not is_overtaken(@title, next.issue)
  }

  claim every entry in @entries {
    if is_owed(@title, entry.issue) and not is_overtaken(@title, entry.issue) {
      result is some(next) and not entry.issue.precedes(next.issue)
    }
  }

  @entries.first_where(entry => entry.standing is :awaited | :slow | :overdue)
}

// The schedule that's in force, which is the next issue's, or the last's if there are no more.
pub fn Card.schedule(self) -> Schedule {
  end = @entries[@entries.size - 1].issue
  @title.schedule_of(@next()?.issue else @title.pattern.last else end)
}

pub fn Card.to_claim(self) -> List<Entry> {
  claim every entry: Entry {
    result.has(entry) == (@entries.has(entry) and entry.is_to_claim(@today))
  }

  @entries.filter(entry => entry.is_to_claim(@today))
}

// The issues that were claimed on that day, and would be today if it weren't for the wait for an
// answer.
pub fn Card.to_claim_again(self, sent: Day) -> List<Entry> {
  claim every entry: Entry { result.has(entry) == @can_claim_again(entry, sent) }

  @entries.filter(entry => entry.claims.has(sent) and entry.is_out_of_time(@today))
}

pub spec fn Card.can_claim_again(self, entry: Entry, sent: Day) -> Bool {
  @entries.has(entry)
    and @title.was_asked_for(entry.issue, sent)
    and is_due_after_postponements(@title, @sittings, @pace, @today, entry)
}

pub fn Card.questions(self) -> List<Question> {
  claim every question in result {
    question.title_id == @title.id and not question.guesses.is_empty() and every entry: Entry {
      question.guesses.has(entry)
        == (@entries.has(entry)
          and entry.standing is :guessed
          and entry.issue.volume == question.volume)
    }
  }

  // No guess is left with neither a claim nor a question.
  claim every entry in @entries {
    if is_owed(@title, entry.issue) and is_guess(@title, entry.issue) {
      result.any(question => question.volume == entry.issue.volume)
    }
  }

  guessed = @entries.filter(entry => entry.standing is :guessed)
  var questions = List<Question>()
  volumes = Set.of(guessed.map(entry => entry.issue.volume))
  for volume in volumes {
    invariant every entry in guessed {
      _rest.has(entry.issue.volume) or questions.any(it => it.volume == entry.issue.volume)
    }

    guesses = guessed.filter(entry => entry.issue.volume == volume)
    questions.push(Question { title_id: @title.id, title_name: @title.name, volume, guesses })
  }

  questions
}

pub fn Card.awaiting_answer(self) -> List<Entry> {
  @entries.filter(entry => entry.is_awaiting_answer(@today))
}

// The issues that are slow, and any that are missing but have been given longer.
pub fn Card.too_early_to_claim(self) -> List<Entry> {
  @entries.filter(entry => {
    entry.standing is :slow
      or entry.standing.is_missing() and entry.claims.is_empty() and not entry.is_to_claim(@today)
  })
}

pub fn Card.count(self, standing: Standing) -> Size {
  @entries.count(entry => entry.standing == standing)
}

pub fn Card.expected_on(self, entry: Entry) -> Int? { (try entry.dated) + @pace.usual }
