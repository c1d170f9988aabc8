// The page's state: today's date, the saved register, and what's worked out from the two.
import locale
import storage
import extra/undo
import widgets/toasts
import ./rules/card { Card, Question }
import ./rules/days { Day }
import ./rules/intake { Plan }
import ./rules/issues { Issue }
import ./rules/letters { Letter }
import ./rules/register { Register }
import ./rules/sample
import ./rules/subscription { Subscription }
import ./rules/title { Note, Title }

pub var today = date_now()

var history = undo.History<Register>.new(max_steps: 30)

// The fields that save each key as it's typed.
type Field = library_name | email(Text)

// The field whose typing is the history's latest step.
var typed_in: Field? = none

const storage_key = "register"

// Undo would erase another tab's work, so that ends the history. The slot's own notice of a failed
// save can be dismissed for good, so the page draws `is_unsaved` in its place.
live store = storage.slot(
  storage_key,
  sample.library(@today),
  shows_notice: false,
  on.outside_change: forget_history(),
)

pub live register = @store.value
pub live cards: List<Card> = @register.cards(@today)
pub live drafts = letters.draft(@cards)
pub live is_unreadable = @store.is_unreadable
pub live is_unsaved = @store.has_failed
pub live can_undo = @history.can_undo()

pub fn card(id: Int) -> Card? { @cards.first_where(card => card.title.id == id) }

// Each saved text that couldn't be read, ending with any that's still in the register's place. The
// next save moves that one to "register.unread", or to "register.unread.2" if that's taken.
pub fn unreadable_texts() -> List<Text> {
  var keys = Storage.keys(:local).filter(key => key.starts_with("{storage_key}.unread"))
  if @is_unreadable { keys.push(storage_key) }
  keys.filter_map(key => Storage.get(:local, key))
}

pub fn add_title(new: Subscription) -> Int {
  added = @today
  change(it => it.add_title(new.name, new.publisher, new.pattern, added))
}

pub fn edit_title(id: Int, new: Subscription) {
  change(it => it.edit_title(id, new.name, new.publisher, new.pattern))
}

pub fn set_changes(revised: Title, news: Str) {
  change(it => it.set_changes(revised.id, revised.changes), news: news)
}

pub fn remove_title(id: Int) {
  change(it => it.remove_title(id), news: "The title was removed.")
}

pub fn check_in(id: Int, plan: Plan) {
  change(it => it.check_in(id, plan.span, plan.dated, plan.received))
}

pub fn remove_receipt(id: Int, receipt_id: Int) {
  change(it => it.remove_receipt(id, receipt_id), news: "The copy was removed.")
}

pub fn set_note(id: Int, issue: Issue, note: Note?) {
  was_confirmed = card(id)?.title.note(issue) == :confirmed
  news = match note {
    some(:confirmed) => "{issue.label()} is confirmed as published."
    some(:unpublished) => "{issue.label()} is marked as never published."
    some(:written_off) => "{issue.label()} is written off."
    some(:postponed(_)) => "{issue.label()} is postponed."
    none if was_confirmed => "{issue.label()} is no longer confirmed."
    none => "{issue.label()} is back on its schedule."
  }

  change(it => it.set_note(id, issue, note), news: news)
}

pub fn mark_unpublished(question: Question) {
  guessed = question.guesses.map(entry => entry.issue)
  verb = if guessed.size == 1 { "is" } else { "are" }
  news = "{issues.describe(guessed)} {verb} marked as never published."
  change(it => it.mark_unpublished(question.title_id, guessed), news: news)
}

// A letter that's sent again on its own day adds no claim, but is still a step.
pub fn mark_sent(letter: Letter) {
  sent = @today
  news = "The claim to {letter.publisher} is marked as sent."
  change(it => it.record_letter(letter, sent), news: news, is_always_a_step: true)
}

pub fn set_sitting(chosen: [Day], sits: Bool) { change(it => it.set_sitting(chosen, sits)) }

pub fn set_email(publisher: Str, address: Str) {
  change(it => it.set_email(publisher, address), field: :email(publisher))
}

pub fn set_name(name: Str) { change(it => it.library = name, field: :library_name) }

pub fn adopt_sample() { change(it => it.is_sample = false) }

pub fn replace_register(replacement: Register) {
  change(it => it = copy replacement, news: "The register was replaced.")
}

// Saves a change as one step that can be undone, unless it leaves the register as it was. A run of
// typing in one `field` is a single step. Any `news` is shown in a notice, which offers Undo if the
// change was a step.
fn change<R: Owned, E>(
  make_change: pure fn(edit Register) -> R fails E,
  news: Str? = none,
  field: Field? = none,
  is_always_a_step: Bool = false,
) -> R fails E {
  offer_undo.stop()

  // Or Undo would also take back what another tab has saved unheard.
  @store.read_again()
  before = copy @register
  answer = @store.change(it => make_change(edit it))
  if @register == before and not is_always_a_step {
    if news is some(text) { toasts.show(text) }
    return answer
  }

  if field is none or field != @typed_in { @history.record(before) }
  @typed_in = field
  if news is some(text) { offer_undo(text) }
  answer
}

// The offer is withdrawn at the next change, so that it never undoes anything but what it names.
action offer_undo(news: Text) {
  restart if running

  if await toasts.show_with_button(news, "Undo") { step_back() }
}

pub fn undo() {
  offer_undo.stop()
  step_back()
}

fn step_back() {
  @store.read_again()
  var restored = copy @register
  if not @history.undo(edit restored) { return }
  @typed_in = none

  // While this tab has unsaved changes, `set` would write over whatever another has saved since.
  @store.change(it => it = copy restored)
  toasts.show("The last change was undone.")
}

fn forget_history() {
  offer_undo.stop()
  @history.clear()
  @typed_in = none
}

fn date_now() -> Day {
  date = locale.local_date(Clock.now()) else panic("the device's clock is out of range")
  days.of(date) else panic("the device's clock is out of range")
}

// A desk is left open overnight.
task follow_the_date {
  loop {
    await sleep(1m)
    now = date_now()
    if now != @today { @today = now }
  }
}
