// The letters that have been marked as sent, and the dialog that sends one again.
import fields
import extra/data_table { Query }
import widgets/dialog
import ../library
import ../rules/issues
import ../rules/letters
import ../rules/sent { SentLetter }
import ../wording
import ./draft { Draft }

// `at` is a letter's place in the list.
data Row { id: Text, at: Int }
Row is fields.Fields

pub view SentLetters() {
  var query = Query { page_size: 10 }
  var picked: SentLetter? = none

  live listed = sent.letters(library.register.titles)
  live rows =
    List.filled_by(@listed.size, at => Row { id: "{@listed[at].day} {@listed[at].publisher}", at })

  live columns = [
    data_table.column("publisher", "To", sortable: false, cell_class: "wrap", has_data: false),
    data_table.column("day", "Sent", sortable: false, has_data: false),
    data_table.column("titles", "Asked for", sortable: false, cell_class: "wrap", has_data: false),
    data_table.actions_column("Send again", width: 120),
  ]
  live table = data_table.table(@rows, row => row.id, @columns, @query, on.query: @query = value)

  <section class="paper sent" aria-label="Sent letters">
    <h2>"Sent letters"</h2>
    <div class="stack">
      <data_table.Table
        table={@table}
        label="Sent letters"
        empty="No letter has been marked as sent."
      >
        view cell(row, field) {
          letter = @listed.get(row.at) else return
          match field {
            "publisher" => <b>{letter.publisher}</b>
            "day" => "{wording.date(letter.day)}"
            "actions" => <button
              class="small"
              aria-label="Send again: {letter.publisher}, {wording.date(letter.day)}"
              on.click={@picked = copy letter}
            >
              "Send again"
            </button>
            else => <ul>
              for asked in letter.titles {
                <li>
                  "{asked.title_name}, " <span class="typed">{issues.describe(asked.issues)}</span>
                </li>
              }
            </ul>
          }
        }
      </data_table.Table>
      <data_table.Footer table={@table} label="Pages of sent letters"/>
    </div>
  </section>
  if @picked is some(letter) { <SendAgain picked={letter} on.close={@picked = none}/> }
}

view SendAgain(picked: SentLetter, on.close) {
  live again = letters.draft_again(picked, library.cards)

  <dialog.Dialog class="again" aria-label="Send again" on.close={on.close()}>
    <div class="stack">
      <div class="row">
        <small class="muted">"The letter of {wording.date(picked.day)}"</small>
        <button class="ghost small end" autofocus on.click={on.close()}>"Close"</button>
      </div>
      if @again is some(letter) {
        <Draft
          letter={letter}
          on.mark={
            library.mark_sent(letter)
            on.close()
          }
        >
          <small class="muted">"Any issue that has arrived or is no longer due is left out."</small>
        </Draft>
      } else {
        <h2>"Nothing to send again"</h2>
        <p>"Each issue in that letter to {picked.publisher} has arrived, or is no longer due."</p>
      }
    </div>
  </dialog.Dialog>
}
