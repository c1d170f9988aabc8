// The whole register, which is all that the page saves.
import json { Json }
import unicode
import ./card { Card }
import ./days { Day }
import ./issues { Issue, Span }
import ./letters { Letter }
import ./pace
import ./saved { Saved }
import ./schedule { Sittings }
import ./title { Note, Pattern, Receipt, Title }

pub data NoSuchTitle {}

pub type Register {
  pub readonly titles: List<Title>,
  pub sittings: Sittings = Set(),
  pub library: Text = "",
  pub emails: Map<Text, Text> = Map(),
  pub is_sample: Bool = false,
  // Titles and receipts share one counter, so receipts' ids give the order of checking in.
  next_id: Int,
}
  claim saved.has_sound_ids(@titles, @next_id)

pub Register is Json

pub Register is StandIn {
  fn stand_in(self) -> Saved {
    Saved {
      titles: @titles,
      sittings: @sittings,
      library: @library,
      emails: @emails,
      is_sample: @is_sample,
      next_id: @next_id,
    }
  }

  fn from_stand_in(take stored: Saved) -> Register? {
    Saved { titles, sittings, library, emails, is_sample, next_id } = try stored.mended()
    Register { titles, sittings, library, emails, is_sample, next_id }
  }
}

pub fn Register.new() -> Register { Register { titles: [], next_id: 1 } }

// Each card is judged by its own publisher's pace.
pub fn Register.cards(self, today: Day) -> List<Card> {
  claim result.size == @titles.size
  claim every i, card in result { identical(card.title, @titles[i]) and card.today == today }

  paces = Map.of(@publishers(), name => (name, pace.of_publisher(@titles, name)))
  @titles.map(title => Card(title, @sittings, paces[title.publisher], today))
}

pub fn Register.publishers(self) -> List<Text> {
  var names = List<Text>()
  for title in @titles {
    if not names.has(title.publisher) { names.push(title.publisher) }
  }

  names
}

pub fn Register.title_named(self, name: Str) -> read Title? {
  @titles.first_where(title => name_key(title.name) == name_key(name))
}

fn Register.position_of(self, id: Int) -> Size {
  @titles.find_where(title => title.id == id) else fail NoSuchTitle {}
}

// A publisher that another title already has keeps its spelling, so that the two share one pace.
fn Register.spelling_of(self, publisher: Str, except: Int) -> Text {
  key = name_key(publisher)
  for title in @titles {
    if title.id != except and name_key(title.publisher) == key { return title.publisher }
  }

  publisher
}

// Names are the same if they differ only in case and spacing.
fn name_key(name: Str) -> Text { unicode.name_key(name.words().list().join(" ")) }

pub fn Register.add_title(edit self, name: Str, publisher: Str, pattern: Pattern) -> Int {
  id = @next_id
  title = Title(id, name, @spelling_of(publisher, id), pattern)
  @next_id += 1
  @titles.push(title)
  id
}

pub fn Register.edit_title(edit self, id: Int, name: Str, publisher: Str, pattern: Pattern) {
  spelling = @spelling_of(publisher, id)
  edit title = @titles[@position_of(id)]
  title.set_pattern(pattern)
  (title.name, title.publisher) = (name, spelling)
}

pub fn Register.remove_title(edit self, id: Int) { _ = @titles.remove(@position_of(id)) }

pub fn Register.check_in(edit self, id: Int, span: Span, dated: Day, received: Day) {
  // The copy fills its own numbers of its own title, and every other issue stays as it was.
  claim if succeeds {
    @titles.size == (old @titles).size and every i, title in old @titles {
      every issue: Issue {
        @titles[i].has(issue) == (title.has(issue) or (title.id == id and span.covers(issue)))
      }
    }
  }

  @titles[@position_of(id)].check_in(Receipt { id: @next_id, span, dated, received })
  @next_id += 1
}

pub fn Register.remove_receipt(edit self, id: Int, receipt_id: Int) {
  @titles[@position_of(id)].remove_receipt(receipt_id)
}

pub fn Register.set_note(edit self, id: Int, issue: Issue, note: Note?) {
  @titles[@position_of(id)].set_note(issue, note)
}

pub fn Register.record_claim(edit self, id: Int, issue: Issue, sent: Day) {
  @titles[@position_of(id)].record_claim(issue, sent)
}

pub fn Register.record_letter(edit self, letter: Letter, sent: Day) {
  for request in letter.requests { @record_claim(request.title_id, request.entry.issue, sent) }
}

pub fn Register.set_sitting(edit self, chosen: [Day], sits: Bool) {
  for day in chosen {
    if sits { @sittings.add(day) } else { _ = @sittings.swap_remove(day) }
  }
}
