// An open investigation: where it stands, and the screens for working on it.
import icons { Icon }
import widgets/tabs
import ../carton_rows { carton_rows }
import ../carton_states { carton_states }
import ../rules/findings { Findings, Survey, assess }
import ../rules/investigation { Investigation }
import ../rules/sheet { Carton }
import ./add_cartons { AddCartons }
import ./interview { Interview, focus_question }
import ./report { Report }
import ./sheet_table { SheetTable }
import ./shoe { Shoe }

table Screen | label: Str {
  interview  | "Interview"
  sheet      | "Sheet"
  report     | "Report"
}

pub view Workspace(investigation: Investigation, on.leave) {
  // The survey is the slow part, and this keeps a new sample from repeating it.
  live cartons = investigation.cartons
  live survey = Survey(@cartons)
  live findings = assess(investigation, @survey)
  live states = carton_states(investigation, @findings)
  var screen = Screen.interview
  var picked: Carton? = none

  fn pick(id: Str) {
    @picked = @cartons.first_where(carton => carton.id == id)
    @screen = :interview
    focus_question()
  }

  fn show_report() {
    @screen = :report
    go_to_top()
  }

  task arrive { go_to_top() }

  <main class="workspace" id="workspace">
    <header>
      <Shoe is_peeled={true} class="logo"/>
      <div class="title">
        <p class="eyebrow">"Tracing the Peeling Soles"</p>
        <h1 id="title" tabindex="-1">{investigation.title}</h1>
      </div>
      <Totals investigation={investigation} findings={@findings}/>
      <button class="ghost screen-only" on.click={on.leave()}>
        <Icon name={icons.house}/>"Start page"
      </button>
    </header>
    <tabs.Tabs
      id="screens"
      class="screen-only"
      aria-label="Screens"
      items={Screen.all}
      selected={@screen}
      on.select={@screen = value}
    >
      view label(tab) { {tab.label} }
    </tabs.Tabs>
    <tabs.Panel id="screens">
      // The interview is only hidden, so that a half-marked sample survives a look elsewhere.
      <div hidden={@screen != :interview}>
        <Interview
          investigation={investigation}
          survey={@survey}
          findings={@findings}
          states={@states}
          picked={edit @picked}
          on.finish={show_report()}
        />
      </div>
      if @screen == :sheet {
        <SheetTable rows={carton_rows(@states, @findings, @survey.twins)} on.pick={pick(value)}>
          if investigation.planted is none {
            <AddCartons id={investigation.id} cartons={@cartons} held={@findings.held}/>
          }
        </SheetTable>
      }
      if @screen == :report {
        <Report
          investigation={investigation}
          findings={@findings}
          twins={@survey.twins}
          states={@states}
        />
      }
    </tabs.Panel>
  </main>
}

fn go_to_top() {
  Window.focus("title")
  Window.scroll_to("workspace")
}

view Totals(investigation: Investigation, findings: Findings) {
  <dl class="totals">
    <div><dt>"Samples"</dt><dd><b>{investigation.samples.size}</b></dd></div>
    <div>
      <dt>"Suspects left"</dt>
      <dd>
        <b>{findings.remaining.size}</b> " of {findings.remaining.size + findings.cleared.size}"
      </dd>
    </div>
    <div>
      <dt>"Cartons held"</dt>
      <dd><b>{findings.held.size}</b> " of {investigation.cartons.size}"</dd>
    </div>
  </dl>
}
