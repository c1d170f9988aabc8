// How issues are numbered, and how those numbers are typed and written.

pub const max_volume = 9999
pub const max_number = 99_999

pub type Volume = Int where 1 <= it <= max_volume, "A volume is a whole number from 1 to 9999."
pub type Number = Int where 1 <= it <= max_number, "A number is a whole number from 1 to 99999."

pub data Issue { volume: Volume, number: Number }

// Consecutive numbers of one volume. An ordinary issue carries one, and a combined issue several.
pub data Span { volume: Volume, first: Number, last: Number } where first <= last

pub fn Issue.precedes(self, other: Issue) -> Bool {
  @volume < other.volume or (@volume == other.volume and @number < other.number)
}

// The next number in this volume, or else the first of the next.
pub fn Issue.next(self, stays_in_volume: Bool) -> Issue? {
  if stays_in_volume and @number < max_number { return Issue { ..self, number: @number + 1 } }
  Issue { volume: try Volume.of(@volume + 1), number: 1 }
}

pub fn Issue.label(self) -> Text { "v.{@volume} no.{@number}" }

pub fn Issue.span(self) -> Span { Span { volume: @volume, first: @number, last: @number } }

pub fn Span.covers(self, issue: Issue) -> Bool {
  issue.volume == @volume and @first <= issue.number <= @last
}

pub fn Span.start(self) -> Issue { Issue { volume: @volume, number: @first } }

pub fn Span.end(self) -> Issue { Issue { volume: @volume, number: @last } }

pub fn Span.is_combined(self) -> Bool { @first < @last }

// Between the two, no number is in two volumes, and no higher number is in an earlier volume.
pub fn Span.runs_on_with(self, other: Span) -> Bool {
  (@volume >= other.volume or @last < other.first)
    and (other.volume >= @volume or other.last < @first)
}

pub fn Span.issues(self) -> List<Issue> {
  claim every issue: Issue { result.has(issue) == @covers(issue) }

  var issues = List<Issue>()
  for number in @first..=@last { issues.push(Issue { volume: @volume, number }) }
  issues
}

// The numbers as they're printed on one copy's cover, such as "7" or "7/8".
pub fn Span.cover_numbers(self) -> Text {
  if @is_combined() { "{@first}/{@last}" } else { "{@first}" }
}

pub fn Span.cover_label(self) -> Text { "v.{@volume} no.{@cover_numbers()}" }

// Reads the numbers on a cover. Two numbers are the ends of a range, as in "7/9" or "7-9". More
// than two, as in "7/8/9", have to be consecutive.
pub fn read_span(volume: Volume, typed: Str) -> Span? {
  var numbers = List<Number>()
  for part in typed.replace("–", "/").replace("-", "/").split('/') {
    numbers.push(try Number.of(try part.trim().to_int()))
  }

  (first, last) = (try numbers.first(), try numbers.last())
  if first > last { return none }
  for i in 1..numbers.size {
    if numbers.size > 2 and numbers[i] != numbers[i - 1] + 1 { return none }
  }

  Span { volume, first, last }
}

pub spec fn is_ascending(issues: [Issue]) -> Bool {
  every later in 0..issues.size {
    every earlier in 0..later { issues[earlier].precedes(issues[later]) }
  }
}

pub fn in_order(issues: Set<Issue>) -> List<Issue> {
  claim every issue: Issue { result.has(issue) == issues.has(issue) }
  claim is_ascending(result)

  var sorted = List<Issue>()
  for issue in issues { sorted.push(issue) }
  sorted.sort_by(issue => issue.volume * (max_number + 1) + issue.number)
  sorted
}

// Joins neighboring issues into as few spans as will cover them.
pub fn runs(issues: [Issue]) -> List<Span> {
  claim every issue: Issue { result.any(span => span.covers(issue)) == issues.has(issue) }
  claim every i in 1..result.size { not touches(result[i - 1], result[i].start()) }
  claim if is_ascending(issues) {
    every i in 1..result.size { result[i - 1].end().precedes(result[i].start()) }
  }

  var spans = List<Span>()
  for at, issue in issues {
    invariant if at > 0 { spans.last()?.end() == issues[at - 1] } else { spans.is_empty() }

    if spans.last() is some(span) and touches(span, issue) {
      spans[spans.size - 1] = Span { ..span, last: issue.number }
    } else {
      spans.push(issue.span())
    }
  }

  spans
}

// Names some issues briefly, as in "v.3 no.1-4, v.3 no.7".
pub fn describe(issues: [Issue]) -> Text {
  runs(issues)
    .map(run => run.start().label() + (if run.first < run.last { "-{run.last}" } else { "" }))
    .join(", ")
}

fn touches(span: Span, issue: Issue) -> Bool {
  issue.volume == span.volume and issue.number == span.last + 1
}
