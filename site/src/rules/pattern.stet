// What the library subscribes to: a run of issues, and the schedule that it began on.
import ./breaks { Break }
import ./days { Day }
import ./issues { Issue }
import ./schedule { Frequency, Schedule, Volumes }

// The subscription begins with the `original` schedule's first issue. `last` is set once the title
// has ceased or been canceled.
pub data Pattern {
  original: Schedule,
  last: Issue? = none,
  // The numbers don't start again in each volume, so a number alone identifies an issue.
  runs_on: Bool = false,
} where not (runs_on and original.volumes is :counted(_))

// Two issues are the same if this is. Where numbers run on, it leaves out the volume.
pub fn Pattern.identity(self, issue: Issue) -> Issue {
  claim if not @runs_on { result == issue }
  claim result.number == issue.number

  if @runs_on { Issue { ..issue, volume: 1 } } else { issue }
}

pub fn Pattern.is_same(self, one: Issue, other: Issue) -> Bool {
  claim result == (one.number == other.number and (@runs_on or one.volume == other.volume))

  @identity(one) == @identity(other)
}

pub fn Pattern.is_before(self, one: Issue, other: Issue) -> Bool {
  @identity(one).precedes(@identity(other))
}

pub fn Pattern.includes(self, issue: Issue) -> Bool {
  spec place = (issue.volume, issue.number)
  spec end = @last else issue
  claim result
    == if @runs_on {
      @original.first.number <= issue.number <= end.number
    } else {
      (@original.first.volume, @original.first.number) <= place
        and place <= (end.volume, end.number)
    }

  not @is_before(issue, @original.first) and not (@last is some(last) and @is_before(last, issue))
}

// A pattern as saved registers and backups have it. The fields' order matters too: if a save
// reorders them, the page's storage keeps a second copy of the whole register.
pub data SavedPattern {
  frequency: Frequency,
  volumes: Volumes,
  first: Issue,
  first_dated: Day,
  last: Issue? = none,
  breaks: List<Break> = [],
  runs_on: Bool = false,
} where not (runs_on and volumes is :counted(_))

pub Pattern is StandIn {
  fn stand_in(self) -> SavedPattern {
    // This names every field, so that one that's added to Schedule can't go unsaved.
    Schedule { frequency, volumes, first, first_dated, breaks } = @original
    SavedPattern { frequency, volumes, first, first_dated, last: @last, breaks, runs_on: @runs_on }
  }

  fn from_stand_in(take saved: SavedPattern) -> Pattern? {
    SavedPattern { frequency, volumes, first, first_dated, last, breaks, runs_on } = take saved
    Pattern { original: Schedule { frequency, volumes, first, first_dated, breaks }, last, runs_on }
  }
}
