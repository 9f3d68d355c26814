// The main screen, with the next question beside the suspects, and the evidence below.
import ../carton_states { CartonState }
import ../desk
import ../rules/evidence { Sample }
import ../rules/findings { Findings, Survey }
import ../rules/investigation { Investigation }
import ../rules/sheet { Carton }
import ../wording
import ./bench { Bench }
import ./latest { InCommon, Latest }
import ./notebook { Notebook }
import ./question { Question }
import ./suspect_list { SuspectList }
import ./trail { Trail }
import ./verdict { Verdict }

// `picked` is a carton that she has chosen or begun to test, which stays whatever the page
// suggests.
pub view Interview(
  investigation: Investigation,
  survey: Survey,
  findings: Findings,
  states: [CartonState],
  edit picked: Carton?,
  on.finish,
) {
  live asked = if @picked is none { findings.next } else { @picked }

  fn ask_about(carton: Carton?) {
    @picked = carton
    focus_question()
  }

  fn record(sample: Sample) {
    desk.record(investigation.id, sample)
    ask_about(none)
  }

  fn skip(carton: Carton) {
    desk.set_reachable(investigation.id, carton, false)
    ask_about(none)
  }

  <div class="interview">
    <Latest investigation={investigation} survey={survey} findings={findings}/>
    <section class="panel" id="question" tabindex="-1" aria-label="Inspection">
      if @asked is some(carton) {
        <Question
          investigation={investigation}
          findings={findings}
          twins={survey.twins}
          carton={carton}
        />
        <Bench
          key={carton.id}
          investigation={investigation}
          carton={carton}
          on.begin={@picked = carton}
          on.record={record(value)}
        >
          if findings.next == carton {
            <button type="button" class="ghost" on.click={skip(carton)}>
              "I can't get this carton"
            </button>
          } else {
            <button type="button" class="ghost" on.click={ask_about(none)}>"Put it back"</button>
          }
        </Bench>
      } else {
        <Verdict investigation={investigation} findings={findings} twins={survey.twins}/>
        <button class="primary finish" on.click={on.finish()}>"See the hold list"</button>
      }
    </section>
    <section class="panel">
      <h2>"Suspects"</h2>
      <InCommon failed={findings.failed}/>
      // The verdict says this too, but isn't shown while there's a carton to test.
      if findings.stage == :nothing_to_explain(:only_returns) and @asked is not none {
        <p class="only-returns">{wording.returns_advice}</p>
      }
      <SuspectList findings={findings} twins={survey.twins} at_first={5}/>
      <small class="rule">
        "A suspect is only cleared once two samples have gone against it, and it's 64 times less likely than the leader."
      </small>
    </section>
    <Trail
      states={states}
      conditions={survey.conditions}
      shared={findings.shared(survey)}
      suspicions={findings.suspicions}
      asked={@asked}
      on.pick={ask_about(value)}
    />
    <Notebook investigation={investigation}/>
  </div>
}

// On a phone, the next question begins well above the button that she has just pressed.
pub fn focus_question() {
  Window.focus("question")
  Window.scroll_into_view("latest")
}
