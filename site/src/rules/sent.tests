import ./helpers { add, day, issue, subscribed }
import ./register { Register }

// The titles' ids count up from 1, and their names are "Title 1" and so on.
fn register_of(publishers: [Text]) -> Register {
  var register = Register()
  weekly = subscribed(:weekly, :yearly, "2027-01-08").pattern
  for i, publisher in publishers { _ = add(edit register, "Title {i + 1}", publisher, weekly) }
  register
}

fn listed(register: Register) -> List<Text> {
  letters(register.titles).map(letter => {
    asked = letter.titles.map(it => "{it.title_name}, {issues.describe(it.issues)}")
    "{days.date(letter.day)} {letter.publisher}: {asked.join("; ")}"
  })
}

test "a day's claims to one publisher are one letter, and the newest is first" {
  var register = register_of(["Printer", "Abbey Press", "Printer"])
  expect listed(register) == []
  for (id, number, on) in [
    (3, 7, "02-05"), (1, 3, "01-31"), (2, 2, "01-31"), (3, 1, "01-31"), (1, 2, "02-05"),
    (1, 2, "01-31"),
  ] {
    register.record_claim(id, issue(1, number), day("2027-{on}"))
  }

  expect listed(register) == [
    "2027-02-05 Printer: Title 1, v.1 no.2; Title 3, v.1 no.7",
    "2027-01-31 Abbey Press: Title 2, v.1 no.2",
    "2027-01-31 Printer: Title 1, v.1 no.2-3; Title 3, v.1 no.1",
  ]
}

test "publishers are in order whatever their capitals or accents" {
  var register = register_of(["Printer", "Éditions Roy", "de Gruyter", "Abbey Press"])
  for id in 1..=4 { register.record_claim(id, issue(1, 1), day("2027-01-31")) }
  expect letters(register.titles).map(it => it.publisher)
    == ["Abbey Press", "de Gruyter", "Éditions Roy", "Printer"]
}

test "a title's claims follow it to its present publisher, and go when it's removed" {
  var register = register_of(["Printer", "Abbey Press"])
  for id in 1..=2 { register.record_claim(id, issue(1, id), day("2027-01-31")) }
  register.edit_title(1, "Gazette", "abbey press", copy register.titles[0].pattern)
  expect listed(register) == ["2027-01-31 Abbey Press: Gazette, v.1 no.1; Title 2, v.1 no.2"]
  register.remove_title(2)
  expect listed(register) == ["2027-01-31 Abbey Press: Gazette, v.1 no.1"]
}

type Few = Int where 1 <= it <= 4

test "the list matches one that's made by trying every day, publisher, title and issue" (
  claims: List<(Few, Few, Few, Few)>,
) {
  var register = register_of(["Printer", "Abbey Press", "Printer", "Hansard"])
  for (id, volume, number, on) in claims { register.record_claim(id, issue(volume, number), on) }
  var wanted = List<SentLetter>()
  for on in reverse 1..=4 {
    for publisher in ["Abbey Press", "Hansard", "Printer"] {
      titles = register.titles
        .filter(title => title.publisher == publisher)
        .map(title => Asked {
          title_id: title.id,
          title_name: title.name,
          issues: List
            .filled_by(16, i => issue(i / 4 + 1, i % 4 + 1))
            .filter(
              it => claims.any(c => (c.0, c.1, c.2, c.3) == (title.id, it.volume, it.number, on))
            ),
        })
        .filter(asked => not asked.issues.is_empty())
      if not titles.is_empty() { wanted.push(SentLetter { publisher, day: on, titles }) }
    }
  }

  expect letters(register.titles) == wanted
}
