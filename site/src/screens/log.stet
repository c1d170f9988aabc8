// Every copy that has been checked in, with the latest first.
import fields
import icons { Icon }
import locale
import time
import extra/data_table { DataTable }
import ../library
import ../parts/frame { Frame }
import ../rules/days
import ../rules/title { Receipt, Title }

data Row {
  id: Int,
  title_id: Int,
  arrived: time.Date,
  title: Text,
  issue: Text,
  dated: time.Date,
  days_taken: Int,
  remark: Text,
}

Row is fields.Fields

view CheckInLog() at "/log" in Frame {
  live rows = library.register.titles.flat_map(rows_for)
    .sorted_by(row => (-row.arrived.day_number(), -row.id))
  live columns = [
    data_table.column("arrived", "Arrived"),
    data_table.column("title", "Title", filter: true),
    data_table.column("issue", "Issue", sortable: false),
    data_table.column("dated", "Dated"),
    data_table.column("days_taken", "Days taken"),
    data_table.column("remark", "Remark"),
    data_table.actions_column("Remove"),
  ]
  live table = data_table.table(@rows, row => "{row.id}", @columns)

  <title>"Log · Arrival Register"</title>
  <header>
    <hgroup>
      <h1>"Log"</h1>
      <p>"Every copy that has been checked in. To correct one, remove it and check it in again."</p>
    </hgroup>
  </header>
  <div class="paper">
    <DataTable table={@table} label="Check-ins" empty="Nothing has been checked in yet.">
      view cell(row, field) {
        match field {
          "arrived" => "{locale.date(row.arrived)}"
          "dated" => "{locale.date(row.dated)}"
          "title" => <a href="/titles/{row.title_id}">{row.title}</a>
          "issue" => <span class="typed">{row.issue}</span>
          "actions" => <button
            class="ghost icon small"
            aria-label="Remove {row.title}, {row.issue}"
            on.click={library.remove_receipt(row.title_id, row.id)}
          >
            <Icon name={icons.x}/>
          </button>
          else => "{@table.cell_text(row, field)}"
        }
      }
    </DataTable>
  </div>
}

fn rows_for(title: Title) -> List<Row> {
  (filled, claimed) = (title.filled(), title.claim_days())
  title.receipts.map(receipt => Row {
    id: receipt.id,
    title_id: title.id,
    arrived: days.date(receipt.received),
    title: title.name,
    issue: receipt.span.cover_label(),
    dated: days.date(receipt.dated),
    days_taken: receipt.received - receipt.dated,
    remark: remark(
      receipt,
      receipt.span.issues().any(issue => filled[issue].id == receipt.id),
      claimed.has(title.pattern.identity(receipt.span.start())),
    ),
  })
}

fn remark(receipt: Receipt, fills_any: Bool, was_claimed: Bool) -> Text {
  if not fills_any { return "Duplicate" }
  if receipt.span.is_combined() { return "Combined" }
  if was_claimed { "Came after a claim" } else { "" }
}
