// The three waits that can hold back the claim for an issue that has fallen due: its own
// postponement, an earlier issue's, and the wait for an answer to its last claim.
import ./days { Day }
import ./holdups { Holdup }
import ./issues { Issue }
import ./pace { Pace }
import ./title { Title }

// How long a publisher is given to answer a claim before it's sent again.
const days_to_answer = 21

pub spec fn for_own_postponement(title: Title, pace: Pace, today: Day, issue: Issue) -> Bool {
  title.note(issue) is some(:postponed(day)) and today < day + pace.patience
}

pub spec fn for_earlier_postponement(title: Title, pace: Pace, today: Day, issue: Issue) -> Bool {
  any day: Day {
    holdups.waits_for(title, issue, day) and today < day + pace.patience
  }
}

pub spec fn for_either_postponement(title: Title, pace: Pace, today: Day, issue: Issue) -> Bool {
  for_own_postponement(title, pace, today, issue)
    or for_earlier_postponement(title, pace, today, issue)
}

pub spec fn for_answer(title: Title, today: Day, issue: Issue) -> Bool {
  any sent: Day {
    title.was_asked_for(issue, sent) and today < sent + days_to_answer
  }
}

// The first day, from the one on which the issue is `due`, that no postponement holds it back.
pub fn after_postponements(
  title: Title,
  held_up_by: [Holdup],
  pace: Pace,
  issue: Issue,
  due: Int,
) -> Int {
  proved require holdups.are_all(title, held_up_by)
  claim every today: Day {
    (result <= today) == (due <= today and not for_either_postponement(title, pace, today, issue))
  }

  var earliest = due
  if title.postponed_to(issue) is some(day) { earliest = max(earliest, day + pace.patience) }
  if holdups.until(title, held_up_by, issue) is some(day) {
    earliest = max(earliest, day + pace.patience)
  }

  earliest
}

// The first day, from `earliest`, by which each of these claims should have had its answer.
pub fn after_answers(claims: [Day], earliest: Int) -> Int {
  claim every today: Day {
    (result <= today) == (earliest <= today and claims.all(sent => sent + days_to_answer <= today))
  }

  max(earliest, (claims.max() else return earliest) + days_to_answer)
}
