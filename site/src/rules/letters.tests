import ./helpers { day, issue, receive, span, subscribed }
import ./pace
import ./title { Title }

fn letters_for(titles: [Title]) -> List<Letter> {
  draft(titles.map(title => Card(title, Set(), pace.learn([]), day("2027-03-25"))))
}

fn titled(id: Int, name: Str, publisher: Str) -> Title {
  Title(id, name, publisher, subscribed(:quarterly, :counted(4), "2027-02-01").pattern)
}

test "a letter lists each title's missing issues, and says what's known of them" {
  var gazette = subscribed(:monthly, :counted(12), "2027-01-01")
  receive(edit gazette, span(1, 2, 2), "2027-02-01", "2027-02-05")
  gazette.record_claim(issue(1, 1), day("2027-02-05"))
  letters = letters_for([
    gazette,
    titled(2, "Review", "Other"),
    titled(3, "Statutes", "Government Printer"),
  ])

  expect letters.map(letter => (letter.publisher, letter.subject())) == [
    ("Government Printer", "Claim for 3 missing issues"),
    ("Other", "Claim for 1 missing issue"),
  ]
  expect letters[0].text("Assembly Library", day("2027-03-25")) == """
    25 March 2027

    Dear Government Printer,

    We have not received these issues:

    The Gazette
      - v.1 no.1, due out 1 January 2027. A later issue has reached us. First claimed 5 February 2027.
      - v.1 no.3, due out 1 March 2027.

    Statutes
      - v.1 no.1, due out 1 February 2027.

    Please send copies, or tell us if any has been delayed or was never published.

    With thanks,
    Serials desk, Assembly Library
    """
}

test "a publisher who owes nothing gets no letter" {
  expect letters_for([subscribed(:monthly, :open, "2027-03-20")]).is_empty()
}
