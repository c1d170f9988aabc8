// Every title's holdings statement, in one table.
import browser
import csv
import fields
import icons { Icon }
import extra/data_table { DataTable }
import ../library
import ../parts/frame { Frame }
import ../parts/title_form { AddTitleButton }
import ../rules/card { Card }
import ../rules/days
import ../rules/holdings

data Row { id: Int, title: Text, publisher: Text, holds: Text, lacks: Text, issues: Int }
Row is fields.Fields

view Shelf() at "/holdings" in Frame {
  live rows = library.cards.map(row_for)
  live columns = [
    data_table.column("title", "Title", cell_class: "wrap", also_shows: ["publisher"]),
    data_table.column("holds", "Holds", sortable: false, cell_class: "wrap"),
    data_table.column("lacks", "Lacks", sortable: false, cell_class: "wrap"),
    data_table.column("issues", "Issues held"),
  ]
  live table = data_table.table(@rows, row => "{row.id}", @columns, default_sort: "title")

  <title>"Holdings · Arrival Register"</title>
  <header>
    <hgroup>
      <h1>"Holdings"</h1>
      <p>"A comma marks a gap. A semicolon is a break where nothing is missing."</p>
    </hgroup>
    <AddTitleButton class="primary"/>
  </header>
  <div class="paper">
    <DataTable table={@table} label="Holdings" empty="There are no titles yet.">
      view cell(row, field) {
        match field {
          "title" => <div class="title">
            <a class="row-link" href="/titles/{row.id}">{row.title}</a>
            <small class="muted">{row.publisher}</small>
          </div>
          "holds" => <span class="typed">{row.holds}</span>
          "lacks" => <span class="typed danger">{row.lacks}</span>
          else => "{@table.cell_text(row, field)}"
        }
      }
      view buttons() {
        <button disabled={@rows.is_empty()} on.click={download(@table.matching_rows())}>
          <Icon name={icons.download}/>"Download CSV"
        </button>
      }
    </DataTable>
  </div>
}

fn row_for(card: Card) -> Row {
  Row {
    id: card.title.id,
    title: card.title.name,
    publisher: card.title.publisher,
    holds: holdings.held(card).text(),
    lacks: holdings.lacking(card).text(),
    issues: card.count(:held),
  }
}

fn download(rows: [Row]) {
  var sheet = csv.Writer.for_people(',')
  sheet.write_row(["Title", "Publisher", "Holds", "Lacks", "Issues held"])
  for row in rows {
    sheet.write_row([row.title, row.publisher, row.holds, row.lacks, "{row.issues}"])
  }

  // Excel needs the byte order mark to read the file as UTF-8.
  Files.download(File(["\u{feff}{sheet.take_text()}"], "holdings-{days.date(library.today)}.csv"))
}
