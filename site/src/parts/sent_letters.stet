// The letters that have been marked as sent.
import fields
import extra/data_table { Query }
import ../library
import ../rules/issues
import ../rules/sent
import ../wording

// `at` is a letter's place in the list.
data Row { id: Text, at: Int }
Row is fields.Fields

pub view SentLetters() {
  var query = Query { page_size: 10 }

  live letters = sent.letters(library.register.titles)
  live rows = List.filled_by(@letters.size, at => Row {
    id: "{@letters[at].day} {@letters[at].publisher}",
    at,
  })

  live columns = [
    data_table.column("publisher", "To", sortable: false, cell_class: "wrap", has_data: false),
    data_table.column("day", "Sent", sortable: false, has_data: false),
    data_table.column("titles", "Asked for", sortable: false, cell_class: "wrap", has_data: false),
  ]
  live table = data_table.table(@rows, row => row.id, @columns, @query, on.query: @query = value)

  <section class="paper sent" aria-label="Sent letters">
    <h2>"Sent letters"</h2>
    <div>
      <data_table.Table
        table={@table}
        label="Sent letters"
        empty="No letter has been marked as sent."
      >
        view cell(row, field) {
          letter = @letters.get(row.at) else return
          match field {
            "publisher" => <b>{letter.publisher}</b>
            "day" => "{wording.date(letter.day)}"
            else => <ul>
              for asked in letter.titles {
                <li>
                  "{asked.title_name}, " <span class="typed">{issues.describe(asked.issues)}</span>
                </li>
              }
            </ul>
          }
        }
      </data_table.Table>
      <data_table.Footer table={@table} label="Pages of sent letters"/>
    </div>
  </section>
}
