// The whole register, which is all that the page saves.
import json { Json }
import text_search
import unicode
import ./card { Card }
import ./days { Day }
import ./fit
import ./issues { Issue, Span }
import ./letters { Letter, Request }
import ./pace
import ./pattern { Pattern }
import ./saved { Saved }
import ./schedule { Schedule, Sittings }
import ./title {
  Note, Receipt, Title, differs_only_in_changes, differs_only_in_claims, differs_only_in_copies,
  differs_only_in_notes, is_claimed, is_noted,
}

pub data NoSuchTitle {}

pub type Register {
  pub readonly titles: List<Title>,
  pub sittings: Sittings = Set(),
  pub library: Text = "",
  pub emails: Map<Text, Text> = Map(),
  pub is_sample: Bool = false,
  // Titles and receipts share one counter, so receipts' ids give the order of checking in.
  next_id: Int,
}
  claim saved.has_sound_ids(@titles, @next_id)
  // This also covers any method that's added later.
  claim every method except [remove_title, remove_receipt] { keeps_copies(@titles, old @titles) }

spec fn keeps_copies(now: [Title], was: [Title]) -> Bool {
  now.size >= was.size and every i, title in was {
    now[i].id == title.id and every receipt in title.receipts { now[i].receipts.has(receipt) }
  }
}

pub Register is Json

pub Register is StandIn {
  fn stand_in(self) -> Saved {
    Saved {
      titles: @titles,
      sittings: @sittings,
      library: @library,
      emails: @emails,
      is_sample: @is_sample,
      next_id: @next_id,
    }
  }

  fn from_stand_in(take stored: Saved) -> Register? {
    Saved { titles, sittings, library, emails, is_sample, next_id } = try stored.mended()
    Register { titles, sittings, library, emails, is_sample, next_id }
  }
}

pub fn Register.new() -> Register { Register { titles: [], next_id: 1 } }

// Each card is judged by the register's calendar, and by its own publisher's pace.
pub fn Register.cards(self, today: Day) -> List<Card> {
  claim result.size == @titles.size
  claim every i, card in result { identical(card.title, @titles[i]) and card.today == today }
  claim every card in result { identical(card.sittings, @sittings) }
  claim every card in result {
    if pace.of_publisher(@titles, card.title.publisher) returns own { card.pace == own }
  }

  paces = Map.of(@publishers(), name => (name, pace.of_publisher(@titles, name)))
  prove every name, known in paces {
    if pace.of_publisher(@titles, name) returns own { known == own }
  }

  @titles.map(title => Card(title, @sittings, paces[title.publisher], today))
}

pub fn Register.publishers(self) -> List<Text> {
  var names = List<Text>()
  for title in @titles {
    if not names.has(title.publisher) { names.push(title.publisher) }
  }

  names
}

pub fn Register.title_named(self, name: Str) -> read Title? {
  @titles.first_where(title => name_key(title.name) == name_key(name))
}

// The id and name of each title that matches what the clerk has typed. Enter picks the first.
pub fn Register.search(self, typed: Str) -> List<(Int, Text)> {
  // A title's whole name never picks a title of another name.
  claim every title in @titles {
    if name_key(title.name) == name_key(typed) {
      result.first() is some((_, name)) and name_key(name) == name_key(typed)
    }
  }

  claim every found in result { @titles.any(title => found == (title.id, title.name)) }

  (listed, key) = (@titles.map(title => (title.id, title.name)), name_key(typed))
  listed.filter(((_, name)) => name_key(name) == key)
    + listed.filter(((_, name)) => name_key(name) != key and text_search.contains(name, typed))
}

spec fn Register.has_title(self, id: Int) -> Bool { @titles.any(title => title.id == id) }

// The calendar, the settings and every other title are as they were.
spec fn changes_only(id: Int, now: Register, was: Register) -> Bool {
  identical(now, Register { ..was, titles: now.titles, next_id: now.next_id })
    and now.titles.size == was.titles.size
    and every i, title in was.titles { title.id == id or identical(now.titles[i], title) }
}

fn Register.position_of(self, id: Int) -> Size {
  @titles.find_where(title => title.id == id) else fail NoSuchTitle {}
}

// A publisher that another title already has keeps its spelling, so that the two share one pace.
fn Register.spelling_of(self, publisher: Str, except: Int) -> Text {
  key = name_key(publisher)
  for title in @titles {
    if title.id != except and name_key(title.publisher) == key { return title.publisher }
  }

  publisher
}

// Names are the same if they differ only in case and spacing.
fn name_key(name: Str) -> Text { unicode.name_key(name.words().list().join(" ")) }

pub fn Register.add_title(
  edit self,
  name: Str,
  publisher: Str,
  pattern: Pattern,
  today: Day,
) -> Int {
  claim identical(self, Register { ..old self, titles: @titles, next_id: @next_id })
  claim @titles.last() is some(new)
    and identical(@titles, old @titles + [new])
    and (new.id, new.name, new.pattern) == (result, name, pattern)
    and name_key(new.publisher) == name_key(publisher)
    and new.added == today
    and new.receipts.is_empty()

  id = @next_id
  title = Title(id, name, @spelling_of(publisher, id), pattern, added: today)
  @next_id += 1
  @titles.push(title)
  id
}

pub fn Register.edit_title(edit self, id: Int, name: Str, publisher: Str, pattern: Pattern) {
  claim succeeds == (old @titles).any(
    title => title.id == id and fit.misfit(title, pattern, title.changes) is none
  )
  claim if fails { identical(self, old self) } else { changes_only(id, self, old self) }

  // The title keeps its copies, its notes, its claims, its changes and the day on which it was
  // added.
  claim every i, title in old @titles {
    if succeeds and title.id == id {
      edited = @titles[i]
      (edited.id, edited.name, edited.pattern) == (id, name, pattern)
        and name_key(edited.publisher) == name_key(publisher)
        and edited.added == title.added
        and identical(edited.receipts, title.receipts)
        and identical(edited.notes, title.notes)
        and identical(edited.claims, title.claims)
        and identical(edited.changes, title.changes)
    }
  }

  spelling = @spelling_of(publisher, id)
  edit title = @titles[@position_of(id)]
  title.set_pattern(pattern)
  (title.name, title.publisher) = (name, spelling)
}

pub fn Register.set_changes(edit self, id: Int, changes: List<Schedule>) {
  claim succeeds == (old @titles).any(
    title => title.id == id and fit.misfit(title, title.pattern, changes) is none
  )
  claim if fails { identical(self, old self) } else { changes_only(id, self, old self) }
  claim every i, title in old @titles {
    if succeeds and title.id == id {
      differs_only_in_changes(@titles[i], title) and @titles[i].changes == changes
    }
  }

  @titles[@position_of(id)].set_changes(changes)
}

pub fn Register.remove_title(edit self, id: Int) {
  claim succeeds == (old self).has_title(id)
  claim identical(self, Register { ..old self, titles: (old @titles).filter(it => it.id != id) })

  _ = @titles.remove(@position_of(id))
}

pub fn Register.check_in(edit self, id: Int, span: Span, dated: Day, received: Day) {
  claim succeeds
    == (old @titles).any(title => title.id == id and fit.copy_misfit(title, span) is none)
  claim if fails { identical(self, old self) } else { changes_only(id, self, old self) }
  claim every i, title in old @titles {
    if succeeds and title.id == id {
      added = Receipt { id: old @next_id, span, dated, received }
      differs_only_in_copies(@titles[i], title) and @titles[i].receipts == title.receipts + [added]
    }
  }

  // The copy fills its own numbers of its own title, and every other issue stays as it was.
  claim if succeeds {
    @titles.size == (old @titles).size and every i, title in old @titles {
      every issue: Issue {
        @titles[i].has(issue) == (title.has(issue) or (title.id == id and span.covers(issue)))
      }
    }
  }

  @titles[@position_of(id)].check_in(Receipt { id: @next_id, span, dated, received })
  @next_id += 1
}

pub fn Register.remove_receipt(edit self, id: Int, receipt_id: Int) {
  claim succeeds == (old self).has_title(id)
  claim changes_only(id, self, old self)
  claim every i, title in old @titles {
    if title.id == id {
      differs_only_in_copies(@titles[i], title)
        and @titles[i].receipts == title.receipts.filter(it => it.id != receipt_id)
    }
  }

  // It never takes a second copy with it.
  claim every i, title in old @titles { @titles[i].receipts.size >= title.receipts.size - 1 }

  @titles[@position_of(id)].remove_receipt(receipt_id)
}

// A note that the issue already has alters nothing, even if it's kept under another volume.
pub fn Register.set_note(edit self, id: Int, issue: Issue, note: Note?) {
  claim succeeds == (old self).has_title(id)
  claim changes_only(id, self, old self)
  claim every i, title in old @titles {
    if title.id == id {
      @titles[i].note(issue) == note
        and if title.note(issue) == note {
          identical(@titles[i], title)
        } else {
          is_noted(@titles[i], title, issue, note)
        }
    }
  }

  edit title = @titles[@position_of(id)]
  if title.note(issue) != note { title.set_note(issue, note) }
}

pub fn Register.mark_unpublished(edit self, id: Int, listed: [Issue]) {
  claim succeeds == (old self).has_title(id)
  claim changes_only(id, self, old self)
  claim every i, title in old @titles {
    if title.id == id {
      differs_only_in_notes(@titles[i], title) and every issue: Issue {
        if listed.any(it => title.pattern.is_same(it, issue)) {
          @titles[i].note(issue) == :unpublished
        } else {
          @titles[i].notes.get(issue) == title.notes.get(issue)
        }
      }
    }
  }

  edit title = @titles[@position_of(id)]
  spec was = title
  for at, issue in listed {
    invariant differs_only_in_notes(title, was) and every other: Issue {
      if listed[..at].any(it => was.pattern.is_same(it, other)) {
        title.note(other) == :unpublished
      } else {
        title.notes.get(other) == was.notes.get(other)
      }
    }

    title.set_note(issue, :unpublished)
  }
}

pub fn Register.record_claim(edit self, id: Int, issue: Issue, sent: Day) {
  claim succeeds == (old self).has_title(id)
  claim changes_only(id, self, old self)
  claim every i, title in old @titles {
    if title.id == id { is_claimed(@titles[i], title, issue, sent) }
  }

  @titles[@position_of(id)].record_claim(issue, sent)
}

pub fn Register.record_letter(edit self, letter: Letter, sent: Day) {
  claim succeeds == letter.requests.all(request => (old self).has_title(request.title_id))
  claim if succeeds { records_only(letter.requests, sent, self, old self) }

  for request in letter.requests { @record_claim(request.title_id, request.entry.issue, sent) }
}

// Each request's issue is now claimed on that day, and nothing else has changed.
spec fn records_only(requests: [Request], sent: Day, now: Register, was: Register) -> Bool {
  identical(now, Register { ..was, titles: now.titles, next_id: now.next_id })
    and now.titles.size == was.titles.size
    and every i, title in was.titles {
      differs_only_in_claims(now.titles[i], title) and every issue: Issue {
        is_asked = requests.any(it => it.title_id == title.id and it.entry.issue == issue)
        every day: Day {
          now.titles[i].was_claimed(issue, day)
            == (title.was_claimed(issue, day) or (is_asked and day == sent))
        }
      }
    }
}

// The address may have been saved under an earlier spelling of the name.
pub fn Register.email_of(self, publisher: Str) -> Text {
  if @emails.get(publisher) is some(address) { return address }
  key = name_key(publisher)
  for name, address in @emails {
    if name_key(name) == key { return address }
  }

  ""
}

pub fn Register.set_email(edit self, publisher: Str, address: Str) {
  claim identical(self, Register { ..old self, emails: @emails })

  // The address that it already has alters nothing. A new one is found however the name is spelled.
  claim if (old self).email_of(publisher) == address {
    identical(self, old self)
  } else {
    every name: Text {
      if name_key(name) == name_key(publisher) { @email_of(name) == address }
    }
  }

  // No other publisher's changes.
  claim every name: Text {
    if name_key(name) != name_key(publisher) { @emails.get(name) == (old @emails).get(name) }
  }

  if @email_of(publisher) == address { return }
  @emails.retain((name, _) => name_key(name) != name_key(publisher))
  @emails[publisher] = address
}

pub fn Register.set_sitting(edit self, chosen: [Day], sits: Bool) {
  claim identical(self, Register { ..old self, sittings: @sittings })
  claim every day: Day {
    @sittings.has(day) == if chosen.has(day) { sits } else { (old @sittings).has(day) }
  }

  for day in chosen {
    if sits { @sittings.add(day) } else { _ = @sittings.swap_remove(day) }
  }
}
