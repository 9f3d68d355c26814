// The whole sheet as a chart, with a column for each carton and a row for each condition.
import time { Date }
import ../carton_states { CartonState }
import ../rules/sheet { Carton, Condition, Factor, dates_of }
import ../wording

const shared_meaning =
  "Some or all of this chance could belong to another cause that touches the very same cartons."

table Order | label: Str           | factor: Factor? {
  date      | "Date"               | none
  glue      | "Glue"               | :glue
  press     | "Press"              | :press
  mold      | "Mold"               | :mold
  shift     | "Shift"              | :shift
  place     | "Place on the sheet" | none
}

pub view Trail(
  states: [CartonState],
  conditions: [Condition],
  shared: [Condition],
  suspicions: Map<Condition, F64>,
  asked: Carton?,
  on.pick: Carton,
) {
  live dates = dates_of(states.map(state => state.carton))
  var order: Order = if @dates.is_empty() { :glue } else { :date }
  live rows = in_reading_order(conditions)
  live row_of = Map.of(List.filled_by(@rows.size, at => at), at => (@rows[at], at))
  live columns = in_order(states, @order, @row_of)

  <section class="panel trail">
    <header>
      <div>
        <h2>"The trail"</h2>
        <p class="muted">
          "Each column is a carton. Look for the row that the red columns share, and the green ones miss."
        </p>
      </div>
      <label>
        "Order by"
        <select value={edit @order}>
          for choice in Order.all {
            if choice == :date and @dates.is_empty() { continue }
            <option value={choice.name}>{choice.label}</option>
          }
        </select>
      </label>
    </header>
    <div class="chart" class.by-date={@order == :date} style.--rows={@rows.size}>
      <div class="names">
        <small>"Cartons"</small>
        for condition in @rows key condition {
          <span data-factor={condition.factor}>{wording.condition_name(condition)}</span>
        }
      </div>
      <div class="plot">
        if @order == :date {
          for date in @dates key date {
            own = @columns.filter(state => state.carton.date == date)
            <div class="day" style.flex-grow={own.size}>
              <DayMark date={date}/>
              <Columns states={own} row_of={@row_of} asked={asked} on.pick={on.pick(value)}/>
            </div>
          }
        } else {
          <Columns states={@columns} row_of={@row_of} asked={asked} on.pick={on.pick(value)}/>
        }
      </div>
      <div class="chances">
        <small>"Part of the cause"</small>
        for condition in @rows key condition {
          chance = suspicions.get(condition) else panic("every condition is suspected")
          <span data-factor={condition.factor}>
            <i style.width="{chance * 100.0}%"></i>
            if shared.has(condition) { <em data-tip={shared_meaning}>"shared"</em> }
            <b>{wording.percent(chance)}</b>
          </span>
        }
      </div>
    </div>
    <Legend/>
  </section>
}

// The year is in a span of its own, so that a narrow day can do without it.
view DayMark(date: Date) {
  <time datetime="{date}">
    <span class="year">"{date.year.zero_pad(4)}-"</span>
    "{date.month.zero_pad(2)}-" <wbr/> "{date.day.zero_pad(2)}"
  </time>
}

view Columns(states: [CartonState], row_of: Map<Condition, Int>, asked: Carton?, on.pick: Carton) {
  for state in states key state.carton.id {
    <Column
      state={state}
      row_of={row_of}
      is_asked={asked == state.carton}
      on.pick={on.pick(state.carton)}
    />
  }
}

// The Sheet tab offers the same choice to a keyboard, without a stop for each of these.
view Column(state: CartonState, row_of: Map<Condition, Int>, is_asked: Bool, on.pick) {
  live summary = "{state.carton.id}: {state.result()}, {state.status()}"

  <button
    class="plain column"
    class.asked={is_asked}
    data-outcome={state.outcome}
    tabindex="-1"
    aria-label={@summary}
    data-tip={@summary}
    on.click={on.pick()}
  >
    <span class="box" class.held={state.is_held}></span>
    for factor in Factor.all {
      <i data-factor={factor} style.grid-row={row_for(state.carton, factor, row_of) + 2}></i>
    }
  </button>
}

view Legend() {
  <ul class="legend">
    <li><span class="box held"></span>"Held"</li>
    <li><span class="box"></span>"Released"</li>
    <li data-outcome="failed"><span class="box held"></span>"Peeled"</li>
    <li data-outcome="trace"><span class="box held"></span>"Only a trace, at most 1 pair in 20"</li>
    <li data-outcome="returned"><span class="box held"></span>"Pairs were returned"</li>
    <li data-outcome="clean"><span class="box"></span>"Tested clean"</li>
    <li><span class="box asked"></span>"On the bench"</li>
    <li>"Choose any column to test that carton."</li>
    <li class="meaning"><em>"shared"</em>": {shared_meaning}"</li>
  </ul>
}

// Puts M2 before M10, and leaves the shifts in the order that they were worked.
fn in_reading_order(conditions: [Condition]) -> List<Condition> {
  conditions.sorted_by(condition => {
    value = if condition.factor == :shift { "" } else { condition.value[..] }
    (Int(condition.factor), value.size, value)
  })
}

fn row_for(carton: Carton, factor: Factor, row_of: Map<Condition, Int>) -> Int {
  row_of.get(carton.condition(factor)) else panic("each of the sheet's conditions has a row")
}

// Cartons go by the chosen factor, and then by the others. The view splits them into days.
fn in_order(states: [CartonState], order: Order, row_of: Map<Condition, Int>) -> List<CartonState> {
  if order == :place { return states }
  factors = Factor.all.sorted_by(factor => order.factor != factor)
  states.sorted_by(state => factors.map(factor => row_for(state.carton, factor, row_of)))
}
