// The main screen, with the next question beside the suspects.
import ../desk
import ../rules/evidence { Sample }
import ../rules/findings { Findings, Survey }
import ../rules/investigation { Investigation }
import ../rules/sheet { Carton }
import ./bench { Bench }
import ./latest { InCommon, Latest }
import ./notebook { Notebook }
import ./question { Question }
import ./suspect_list { SuspectList }

pub view Interview(investigation: Investigation, sheet: Survey, findings: Findings) {
  fn record(sample: Sample) {
    desk.record(investigation.id, sample)
    Window.focus("question")
  }

  fn skip(carton: Carton) {
    desk.set_reachable(investigation.id, carton, false)
    Window.focus("question")
  }

  <div class="interview">
    <Latest investigation={investigation} sheet={sheet} findings={findings}/>
    <section class="panel">
      if findings.next is some(carton) {
        <Question
          investigation={investigation}
          findings={findings}
          twins={sheet.twins}
          carton={carton}
        />
        <Bench
          key={(carton.id, investigation.severity)}
          investigation={investigation}
          carton={carton}
          on.record={record(value)}
        >
          <button type="button" class="ghost" on.click={skip(carton)}>
            "I can't get this carton"
          </button>
        </Bench>
      } else {
        <h2 id="question" tabindex="-1">"There's nothing more to ask"</h2>
      }
    </section>
    <section class="panel">
      <h2>"Suspects"</h2>
      <InCommon failed={findings.failed}/>
      <SuspectList findings={findings} twins={sheet.twins} at_first={5}/>
    </section>
    <Notebook investigation={investigation}/>
  </div>
}
