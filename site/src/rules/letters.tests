import ./helpers { day, issue, receive, span, subscribed }
import ./pace
import ./pattern { Pattern }
import ./title { Note, Title }

fn letters_for(titles: [Title]) -> List<Letter> {
  draft(titles.map(title => Card(title, Set(), pace.learn([]), day("2027-03-25"))))
}

fn titled(id: Int, name: Str, publisher: Str) -> Title {
  Title(id, name, publisher, subscribed(:quarterly, :counted(4), "2027-02-01").pattern)
}

test "a letter lists each title's missing issues, and says what's known of them" {
  var gazette = subscribed(:monthly, :counted(12), "2027-01-01")
  receive(edit gazette, span(1, 2, 2), "2027-02-01", "2027-02-05")
  gazette.record_claim(issue(1, 1), day("2027-02-05"))
  letters = letters_for([
    gazette,
    titled(2, "Review", "Other"),
    titled(3, "Statutes", "Government Printer"),
  ])

  expect letters.map(letter => (letter.publisher, letter.subject())) == [
    ("Government Printer", "Claim for 3 missing issues"),
    ("Other", "Claim for 1 missing issue"),
  ]
  expect letters[0].text("Assembly Library", day("2027-03-25")) == """
    25 March 2027

    Dear Government Printer,

    We have not received these issues:

    The Gazette
      - v.1 no.1, due out 1 January 2027. A later issue has reached us. First claimed 5 February 2027.
      - v.1 no.3, due out 1 March 2027.

    Statutes
      - v.1 no.1, due out 1 February 2027.

    Please send copies, or tell us if any has been delayed or was never published.

    With thanks,
    Serials desk, Assembly Library
    """
}

test "a publisher who owes nothing gets no letter" {
  expect letters_for([subscribed(:monthly, :open, "2027-03-20")]).is_empty()
}

// A weekly whose nos. 1 and 4 have come, and whose nos. 2 and 3 were claimed on 31 January.
fn chased() -> Title {
  var title = subscribed(:weekly, :yearly, "2027-01-08")
  receive(edit title, span(1, 1, 1), "2027-01-08", "2027-01-10")
  receive(edit title, span(1, 4, 4), "2027-01-29", "2027-01-31")
  for number in 2..=3 { title.record_claim(issue(1, number), day("2027-01-31")) }
  title
}

fn again(picked: SentLetter, title: Title, today: Str) -> Letter? {
  draft_again(picked, [Card(title, Set(), pace.learn([]), day(today))])
}

// What the title's latest letter asks for, if it's sent again.
fn asked_again(title: Title, today: Str) -> List<Text>? {
  letter = try again(sent.letters([title])[0], title, today)
  letter.requests.map(request => request.entry.issue.label())
}

test "a letter that's sent again names the one that was picked, and not the first or the latest" {
  var title = chased()
  for on in ["2027-02-02", "2027-02-04"] { title.record_claim(issue(1, 2), day(on)) }
  letter = again(sent.letters([title])[1], title, "2027-02-05")
  expect letter?.text("", day("2027-02-05")) == """
    5 February 2027

    Dear Government Printer,

    This follows our letter of 2 February 2027.

    We have not received this issue:

    The Gazette
      - v.1 no.2, due out 15 January 2027. A later issue has reached us. First claimed 31 January 2027.

    Please send a copy, or tell us if it has been delayed or was never published.

    With thanks,
    Serials desk
    """
}

test "it leaves out what has arrived, and there's no letter once everything has" {
  var title = chased()
  expect asked_again(title, "2027-03-25") == ["v.1 no.2", "v.1 no.3"]
  receive(edit title, span(1, 2, 2), "2027-01-15", "2027-02-03")
  expect asked_again(title, "2027-03-25") == ["v.1 no.3"]
  receive(edit title, span(1, 3, 3), "2027-01-22", "2027-02-03")
  expect asked_again(title, "2027-03-25") is none
}

test "it leaves out what's written off, never published or outside the subscription" {
  var title = chased()
  if each<Note?>(some(:written_off), some(:unpublished), none) is some(note) {
    title.set_note(issue(1, 3), note)
  } else {
    title.set_pattern(Pattern { ..title.pattern, last: issue(1, 2) })
  }

  expect asked_again(title, "2027-02-05") == ["v.1 no.2"]
}

test "it leaves out a postponed issue until that's overdue again" {
  var title = chased()
  title.set_note(issue(1, 2), :postponed(day("2027-02-10")))
  expect asked_again(title, "2027-03-02") == ["v.1 no.3"]
  expect asked_again(title, "2027-03-03") == ["v.1 no.2", "v.1 no.3"]
}

test "it leaves out an issue that's no longer overdue" {
  var title = chased()
  title.remove_receipt(1)
  expect asked_again(title, "2027-02-04") is none
  expect asked_again(title, "2027-02-05") == ["v.1 no.2"]
}

test "it leaves out an issue that has become a guess, until that's confirmed" {
  var title = subscribed(:weekly, :yearly, "2026-12-18")
  receive(edit title, span(1, 1, 1), "2026-12-18", "2026-12-20")
  title.record_claim(issue(1, 2), day("2027-01-15"))
  expect asked_again(title, "2027-01-16") == ["v.1 no.2"]
  receive(edit title, span(2, 1, 1), "2027-01-08", "2027-01-16")
  expect asked_again(title, "2027-01-16") is none
  title.set_note(issue(1, 2), :confirmed)
  expect asked_again(title, "2027-01-16") == ["v.1 no.2"]
}

test "a running number is asked for once under its present volume, unless it came under any" {
  var title = subscribed(:weekly, :yearly, "2026-12-25")
  title.set_pattern(Pattern { ..title.pattern, runs_on: true })
  receive(edit title, span(1, 1, 1), "2026-12-25", "2026-12-27")
  for volume in [1, 3] { title.record_claim(issue(volume, 2), day("2027-01-22")) }
  expect asked_again(title, "2027-01-25") == ["v.2 no.2"]
  receive(edit title, span(2, 2, 2), "2027-01-01", "2027-01-25")
  expect asked_again(title, "2027-01-25") is none
}

test "it gains nothing after it's picked, and loses a claim or a title that its publisher has lost" {
  var title = chased()
  picked = sent.letters([title])[0]
  title.record_claim(issue(1, 5), day("2027-01-31"))
  expect again(picked, title, "2027-03-25")?.requests.size == 2
  expect again(picked, subscribed(:weekly, :yearly, "2027-01-08"), "2027-03-25") is none
  title.publisher = "Other"
  expect again(picked, title, "2027-03-25") is none
}
