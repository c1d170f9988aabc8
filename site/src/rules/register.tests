import ./helpers { add, change, day, issue, pattern_of, resting, span, subscribed }
import ./holdings

fn pattern() -> Pattern { subscribed(:monthly, :counted(12), "2027-01-01").pattern }

test "a publisher is known however it's typed, and its titles share a pace" {
  var register = Register()
  gazette = add(edit register, "Gazette", "Government Printer", pattern())
  _ = add(edit register, "Statutes", "government  PRINTER", pattern())
  _ = add(edit register, "Review", "Law Society", pattern())
  register.check_in(gazette, span(1, 1, 1), day("2027-01-01"), day("2027-01-04"))
  expect register.publishers() == ["Government Printer", "Law Society"]
  expect register.cards(day("2027-01-05")).map(card => Int(card.pace.usual)) == [3, 3, 7]
}

test "a publisher's only title can respell it" {
  var register = Register()
  id = add(edit register, "Review", "law society", pattern())
  register.edit_title(id, "Review", "Law Society", pattern())
  expect register.publishers() == ["Law Society"]
}

test "a letter that has been sent isn't drafted again" {
  var register = Register()
  _ = add(edit register, "Gazette", "Government Printer", pattern())
  today = day("2027-03-01")
  register.record_letter(letters.draft(register.cards(today))[0], today)
  expect letters.draft(register.cards(today)).is_empty()
}

test "a register reads back as it was saved" {
  var register = Register()
  id = add(edit register, "Gazette", "Government Printer", pattern())
  register.check_in(id, span(1, 1, 2), day("2027-01-01"), day("2027-01-04"))
  register.set_note(id, issue(1, 3), :postponed(day("2027-05-01")))
  register.record_claim(id, issue(1, 3), day("2027-04-01"))
  register.set_sitting([day("2027-03-01"), day("2027-03-03")], true)
  expect json.try_decode<Register>(json.encode(register)) == register
  expect json.try_decode<Register>(`{}`) is none
}

test "a title that has been removed can't be changed" {
  var register = Register()
  id = add(edit register, "Gazette", "Government Printer", pattern())
  register.remove_title(id)
  expect register.check_in(id, span(1, 1, 1), 0, 0) fails NoSuchTitle {}
}

// This is the text that the page has always saved. The Gazette's copies are nos. 1 and 2, and the
// Review's is no. 3.
fn saved_text(copy_ids: [Int], next_id: Int, review_id: Int = 2) -> Text {
  subscribed_to = `"publisher":"Printer","pattern":{"frequency":"monthly","volumes":"open",`
    + `"first":{"volume":1,"number":1},"first_dated":0}`
  copies = List.filled_by(
    3,
    i => json.fill(
      `{"id":?,"span":{"volume":1,"first":?,"last":?},"dated":0,"received":0}`,
      copy_ids[i],
      i + 1,
      i + 1,
    ),
  )

  gazette =
    "\{\"id\":1,\"name\":\"Gazette\",{subscribed_to},\"receipts\":[{copies[0]},{copies[1]}]}"
  review = "\{\"id\":{review_id},\"name\":\"Review\",{subscribed_to},\"receipts\":[{copies[2]}]}"
  "\{\"titles\":[{gazette},{review}],\"next_id\":{next_id}}"
}

fn copies_in(register: Register) -> List<Receipt> { register.titles.flat_map(it => it.receipts) }

test "whatever ids were saved, every copy is read, and removing one takes no other" {
  ids = [each(3, 4), each(3, 4, 5), each(-1, 3, 5, 9)]
  var register = json.decode<Register>(saved_text(ids, each(0, 3, 4, 6, 10)))
  register.check_in(1, span(1, 52, 52), 0, 0)
  copies = copies_in(register)
  expect copies.map(it => Int(it.span.first)) == [1, 2, 52, 3]
  expect Set.of(copies.map(it => it.id)).size == 4

  removed = copies[each(0..3)]
  register.remove_receipt(1, removed.id)
  expect copies_in(register) == copies.filter(it => it.span != removed.span)
}

test "sound ids are read as they were saved" {
  register = json.decode<Register>(saved_text([7, 3, 5], 9))
  expect copies_in(register).map(it => it.id) == [7, 3, 5] and register.next_id == 9
}

test "two titles with one id are refused" {
  expect json.try_decode<Register>(saved_text([3, 4, 5], 6, review_id: 1)) is none
  expect json.try_decode<Register>(saved_text([3, 4, 5], 6, review_id: Int.max_value())) is none
}

// The page wrote this before it asked about guesses.
const older_backup = `{"titles":[{"id":1,"name":"Gazette","publisher":"Printer","pattern":`
  + `{"frequency":"monthly","volumes":"yearly","first":{"volume":1,"number":1},`
  + `"first_dated":20454},"receipts":[{"id":2,"span":{"volume":1,"first":1,"last":1},`
  + `"dated":20454,"received":20826}],"notes":[[{"volume":1,"number":2},"unpublished"],`
  + `[{"volume":1,"number":3},"written_off"],[{"volume":1,"number":4},{"postponed":20939}]],`
  + `"claims":[[{"volume":1,"number":5},[20826]]]}],"sittings":[],"library":"","emails":{},`
  + `"is_sample":false,"next_id":3}`

test "an older backup keeps its copies, its notes and its claims" {
  title = json.decode<Register>(older_backup).titles[0]
  expect title.receipts == [
    Receipt { id: 2, span: span(1, 1, 1), dated: day("2026-01-01"), received: day("2027-01-08") },
  ]
  expect title.notes.values() == [:unpublished, :written_off, :postponed(day("2027-05-01"))]
  expect title.claims.get(issue(1, 5)) == [day("2027-01-08")]
}

test "an older backup's copies all teach the delay, as they did, even after an edit" {
  var register = json.decode<Register>(older_backup)
  register.edit_title(1, "Papers", "Printer", register.titles[0].pattern)
  expect register.cards(day("2027-03-01"))[0].pace.delays == [372]
}

// The page wrote this before it had changes, breaks or running numbers, and gave these answers.
const one_schedule = `{"titles":[{"id":1,"name":"Gazette","publisher":"Printer","pattern":`
  + `{"frequency":"weekly","volumes":"yearly","first":{"volume":9,"number":49},`
  + `"first_dated":20791},"added":20791,"receipts":[{"id":2,"span":{"volume":9,"first":49,`
  + `"last":49},"dated":20791,"received":20794},{"id":3,"span":{"volume":10,"first":2,"last":3},`
  + `"dated":20826,"received":20835}],"notes":[[{"volume":9,"number":50},"confirmed"]],`
  + `"claims":[[{"volume":10,"number":1},[20836]]]}],"sittings":[],"library":"","emails":{},`
  + `"is_sample":false,"next_id":4}`

test "a register from before schedules could change gives the answers that it gave" {
  card = json.decode<Register>(one_schedule).cards(day("2027-01-27"))[0]
  expect holdings.held(card).text() == "v.9:no.49, v.10:no.2-3"
  expect holdings.lacking(card).text() == "v.9:no.50-52, v.10:no.1"
  expect card.to_claim().map(it => it.issue) == [issue(9, 50)]
  expect card.entries[..8].map(it => it.standing)
    == [:held, :skipped, :guessed, :guessed, :skipped, :held, :held, :slow]
  expect card.entries.filter_map(it => it.dated)
    == List.filled_by(14, i => Day(day("2026-12-04") + 7 * i))
}

test "changes, breaks and running numbers read back, and text that breaks their rules is refused" {
  var register = Register()
  weekly = pattern_of(:weekly, :yearly, issue(1, 1), "2027-01-01", [resting("12-24", "01-02")])
  id = add(edit register, "Gazette", "Printer", Pattern { ..weekly, runs_on: true })
  register.set_changes(id, [change(:monthly, :open, issue(2, 70), "2028-05-01")])
  register.check_in(id, span(1, 44, 45), 0, 0)
  register.check_in(id, span(2, 60, 60), 0, 0)
  text = json.encode(register)
  expect json.try_decode<Register>(text) == register

  (was, edited) = each(
    (`"first":60`, `"first":45`),
    (`"number":70`, `"number":45`),
    (`"yearly"`, `{"counted":12}`),
    (`"first_dated":21305`, `"first_dated":5`),
    (`"day":24`, `"day":32`),
  )
  expect text.contains(was) and json.try_decode<Register>(text.replace(was, edited)) is none
}

test "a saved title may start past its count, though no change may" {
  var register = Register()
  id = add(edit register, "Gazette", "Printer", pattern())
  register.set_changes(id, [change(:monthly, :counted(12), issue(2, 2), "2028-02-01")])
  text = json.encode(register)
  expect json.try_decode<Register>(text.replace(`"number":1}`, `"number":13}`)) is not none
  expect json.try_decode<Register>(text.replace(`"number":2}`, `"number":13}`)) is none
}

test "a whole name is found first whatever its capitals or spacing, but its accents count" {
  var register = Register()
  for name in ["Résumé weekly", "Résumé", "Resume", "Review"] {
    _ = add(edit register, name, "Printer", pattern())
  }

  (typed, ids): (Str, List<Int>) = each(
    ("RÉSUMÉ", [2, 1, 3]),
    ("resume", [3, 1, 2]),
    ("résumé ", [2, 1]),
    ("", [1, 2, 3, 4]),
    ("gazette", []),
  )
  expect register.search(typed).map(it => it.0) == ids
}
