// The first screen, which says what the page does and offers something to investigate.
import icons { Icon }
import ../desk
import ../rules/investigation { Investigation }
import ../rules/practice { Case }
import ./own_sheet { NamedSheet, OwnSheet }
import ./shoe { Shoe }

pub view Start(on.open) {
  action open(take investigation: Investigation) {
    skip if running

    if await desk.open(investigation) { await on.open() }
  }

  fn open_sheet(sheet: NamedSheet) {
    var investigation =
      Investigation(desk.new_id(), sheet.title, sheet.reading.cartons, sheet.reading.samples)

    // Expecting too much peeling ships bad cartons, and expecting too little only costs pairs.
    investigation.severity = :occasional
    open(investigation)
  }

  <main class="start">
    <header>
      <div>
        <p class="eyebrow">"A factory interview"</p>
        <h1>"Tracing the Peeling Soles"</h1>
        <p class="lead">
          "Is it the glue, the press, the mold or the shift? Test a few pairs from one well-chosen "
          "carton at a time, until you know what to fix and which cartons to hold."
        </p>
      </div>
      <Shoe is_peeled={true} class="hero"/>
    </header>
    if desk.is_unreadable {
      <p class="alert warning">"The investigation that was saved in this browser can't be read."</p>
    }
    if desk.current is some(investigation) {
      <p class="resume">
        <span>"You have " <strong>{investigation.title}</strong> " open."</span>
        <button class="primary" on.click={on.open()}>"Carry on"</button>
      </p>
    }
    <section>
      <h2>"Try it on a practice plant"</h2>
      <div class="cases">
        for case in Case.all {
          <button
            class="plain case"
            aria-label={case.title}
            on.click={open(practice.open(case, desk.new_id()))}
          >
            <Icon name={icon(case)}/>
            <strong>{case.title}</strong>
            <span>{case.teaser}</span>
          </button>
        }
      </div>
    </section>
    <section>
      <h2>"Investigate your own sheet"</h2>
      <OwnSheet on.start={open_sheet(value)}/>
    </section>
  </main>
}

table icon(case: Case) -> icons.Drawing {
  :companions => icons.split
  :meeting    => icons.blend
  :twins      => icons.link
  :cold_days  => icons.calendar_range
  :mystery    => icons.dices
}
