// The production sheet, where she can look up any carton and choose to test it.
import extra/data_table
import ../carton_rows { CartonRow, are_dated }
import ../rules/sheet { Factor }

pub view SheetTable(rows: [CartonRow], children: view(), on.pick: Text) {
  live columns = [data_table.column("id", "Carton", cell_class: "carton-id wrap")]
    + Factor.all.map(factor => data_table.column(factor.name, factor.label, filter: true))
    + (if are_dated(rows) { [data_table.column("date", "Date", filter: true)] } else { [] })
    + [
      data_table.column("result", "Result"),
      data_table.column("status", "Status", filter: true),
      data_table.actions_column("Test", width: 80),
    ]
  live table = data_table.table(rows, row => row.id, @columns)

  <section class="panel">
    children()
    <data_table.DataTable table={@table} label="Production sheet">
      view cell(row, field) {
        match field {
          "status" => <span class="badge" class.warning={row.status == "held"}>{row.status}</span>
          "actions" => <button class="small" aria-label="Test {row.id}" on.click={on.pick(row.id)}>
            "Test"
          </button>
          else => "{@table.cell_text(row, field)}"
        }
      }
    </data_table.DataTable>
  </section>
}
