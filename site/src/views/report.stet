// What to hand to the warehouse and the line: the explanation, and the cartons to hold.
import browser
import icons { Icon }
import unicode
import extra/data_table
import widgets/toasts
import ../carton_rows { CartonRow, are_dated, hold_rows, to_csv }
import ../carton_states { CartonState }
import ../rules/companions { Twins }
import ../rules/findings { Findings }
import ../rules/investigation { Investigation }
import ../rules/twin_groups { groups_of }
import ../wording
import ./names { ConditionName }
import ./suspect_list { SuspectList }
import ./verdict { Verdict }

pub view Report(
  investigation: Investigation,
  findings: Findings,
  twins: [Twins],
  states: [CartonState],
) {
  <div class="report">
    <section class="panel">
      <Verdict investigation={investigation} findings={findings} twins={twins}/>
    </section>
    <section class="panel">
      <h2>"Remaining suspects"</h2>
      <SuspectList findings={findings} twins={twins} at_first={3}/>
      if not twins.is_empty() { <Inseparable twins={twins}/> }
    </section>
    <HoldList rows={hold_rows(states, findings, twins)}/>
  </div>
}

view Inseparable(twins: [Twins]) {
  <h2 class="later">"Inseparable on this sheet"</h2>
  <ul class="twins">
    for group in groups_of(twins) key group {
      <li>
        for at, condition in group key at {
          if at > 0 { " and " }
          <ConditionName condition={condition}/>
        }
        " always occurred together."
      </li>
    }
  </ul>
}

// One long list can't size a column by its cells, so this allows 10 pixels for each character of
// the longest id, and some padding. An id wraps if that would crowd out the other columns.
fn id_width(rows: [CartonRow]) -> data_table.Width {
  longest = rows.map(row => unicode.display_width(row.id)).max() else 0
  (longest * 10 + 30).clamp(110, 500)
}

view HoldList(rows: [CartonRow]) {
  live columns = [
    data_table.column("id", "Carton", width: id_width(rows), cell_class: "carton-id wrap"),
    data_table.column("glue", "Glue", width: 100, cell_class: "wrap"),
    data_table.column("press", "Press", width: 80, cell_class: "wrap"),
    data_table.column("mold", "Mold", width: 80, cell_class: "wrap"),
    data_table.column("shift", "Shift", width: 90, cell_class: "wrap"),
    data_table.column("date", "Date", hidden: not are_dated(rows), width: 120, cell_class: "date"),
    data_table.column("result", "Result", width: 150, cell_class: "wrap"),
    data_table.column("reason", "Held because of", cell_class: "reason wrap"),
  ]
  live table = data_table.table(rows, row => row.id, @columns, is_paged: false)

  action copy_ids() {
    skip if running

    count = rows.size
    if await Clipboard.write(rows.map(row => row.id).join("\n")) {
      toasts.show("Copied {wording.cartons(count)}.", kind: :success)
    } else {
      toasts.show("This browser wouldn't copy the list. Download it instead.", kind: :error)
    }
  }

  <section class="panel holds">
    <header>
      <div>
        <h2>"Hold {wording.cartons(rows.size)}"</h2>
        <p class="muted">
          "These are the cartons that failed, and all that a remaining suspect touches."
        </p>
      </div>
      <div class="row screen-only">
        <button class="primary" on.click={Files.download(File([to_csv(rows)], "hold-list.csv"))}>
          <Icon name={icons.download}/>"Download"
        </button>
        <button on.click={copy_ids()}><Icon name={icons.clipboard}/>"Copy"</button>
        <button on.click={Window.print()}><Icon name={icons.printer}/>"Print"</button>
      </div>
    </header>
    <data_table.Table
      table={@table}
      label="Cartons to hold"
      cards={false}
      class="cartons pin-first"
    />
  </section>
}
