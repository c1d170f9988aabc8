// One issue's story, and what the clerk can record about it.
import time
import widgets/dialog
import ../library
import ../rules/card { Card, Entry }
import ../rules/days
import ../rules/issues { Issue }
import ../rules/title { Note }
import ../wording

// `children` are more buttons for the foot of the dialog.
pub view IssueDialog(card: Card, issue: Issue, on.close, children: view()) {
  fn set_note(note: Note?) {
    library.set_note(card.title.id, issue, note)
    on.close()
  }

  entry = card.entry(issue) else return

  <dialog.Dialog aria-label={issue.label()} on.close={on.close()}>
    <div class="stack">
      <hgroup>
        <h2>
          "{issue.label()} "
          <span class="badge" data-standing={entry.standing.name}>{entry.standing.label}</span>
        </h2>
        <p>{card.title.name}</p>
      </hgroup>
      <p>{wording.explain(card, entry)}</p>
      <History card={card} entry={entry} on.remove={on.close()}/>
      if entry.standing is not :held and card.title.note(issue) is some(note) {
        <p><button on.click={set_note(none)}>{undo_label(note)}</button></p>
      }
      if entry.standing is :guessed {
        <p><button on.click={set_note(:confirmed)}>"It was published"</button></p>
      }
      if entry.standing.is_outstanding() { <Answers entry={entry} on.note={set_note(value)}/> }
      <footer class="row">
        <button class="ghost end" autofocus on.click={on.close()}>"Close"</button>
        children()
      </footer>
    </div>
  </dialog.Dialog>
}

table undo_label(note: Note) -> Str {
  :postponed(_) => "Cancel the postponement"
  :confirmed    => "Take back the confirmation"
  else          => "Expect it again"
}

view History(card: Card, entry: Entry, on.remove) {
  <ul class="history">
    if entry.dated is some(day) {
      <li>
        <span>
          if entry.standing is :held { "Dated" } else { "Scheduled for" } " {wording.date(day)}"
        </span>
      </li>
    }
    for i, sent in entry.claims key i { <li><span>"Claimed {wording.date(sent)}"</span></li> }
    if card.title.postponed_to(entry.issue) is some(day) {
      <li><span>"Postponed to {wording.date(day)}"</span></li>
    }
    for i, receipt in card.title.copies_of(entry.issue) {
      <li>
        <span>
          if i == 0 { "Received" } else { "Duplicate received" }
          " {wording.date(receipt.received)}"
          if receipt.span.is_combined() { ", as combined no.{receipt.span.cover_numbers()}" }
        </span>
        <button
          class="link danger"
          aria-label="Remove copy {i + 1}"
          on.click={
            library.remove_receipt(card.title.id, receipt.id)
            on.remove()
          }
        >
          "Remove"
        </button>
      </li>
    }
  </ul>
}

// The ways in which a claim can end, other than by the issue's arriving.
view Answers(entry: Entry, on.note: Note) {
  var promised: time.Date? = none

  live later_day = if days.of_entry(@promised) is some(day)
      and day > (entry.dated else days.first_day) {
    some(day)
  } else {
    none
  }

  <div class="answers">
    <h3>"If it isn't coming yet, or at all"</h3>
    if entry.dated is not none or entry.standing is :skipped {
      <form on.submit={on.note(:postponed(@later_day else return))}>
        <label>"The publisher's new date" <input type="date" value={edit @promised}/></label>
        <button disabled={@later_day is none}>"Postpone"</button>
        if @promised is not none and @later_day is none {
          <small class="danger" role="alert">
            "Give a date that's later than the scheduled one."
          </small>
        }
      </form>
    }
    <div class="row">
      <button on.click={on.note(:unpublished)}>"It was never published"</button>
      <button on.click={on.note(:written_off)}>"Write it off as lost"</button>
    </div>
  </div>
}
