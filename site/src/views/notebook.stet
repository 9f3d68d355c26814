// Everything that she has told the page, where she can take it back.
import icons { Icon }
import ../desk
import ../rules/evidence { Sample, Severity }
import ../rules/investigation { Investigation }
import ../wording

pub view Notebook(investigation: Investigation) {
  <section class="panel notebook">
    <h2>"Samples"</h2>
    if investigation.samples.is_empty() {
      <p class="muted">"Each result that you record is kept here."</p>
    }
    <ol class="samples" tabindex="-1">
      for at, sample in investigation.samples key at {
        <Ticket
          sample={sample}
          number={at + 1}
          on.remove={desk.remove_sample(investigation.id, at, sample)}
        />
      }
    </ol>
    if not investigation.out_of_reach.is_empty() {
      <div class="skipped">
        <span>"Out of reach, so not asked for:"</span>
        for carton in investigation.out_of_reach {
          <button class="small" on.click={desk.set_reachable(investigation.id, carton, true)}>
            <Icon name={icons.undo_2}/>"Bring back {carton.id}"
          </button>
        }
      </div>
    }
    <label class="severity">
      "In an affected carton, expect"
      <select value={investigation.severity} on.change={desk.set_severity(investigation.id, value)}>
        for severity in Severity.all {
          <option value={severity.name}>"about {severity.percent}% of pairs to peel"</option>
        }
      </select>
      <small>"The rarer the peeling, the less a clean sample counts."</small>
    </label>
  </section>
}

view Ticket(sample: Sample, number: Int, on.remove) {
  <li class.failed={not sample.is_clean()}>
    <span>
      <b>{sample.carton.id}</b> " " <small>{wording.sample_result(sample)}</small>
    </span>
    // The second click of a double click would land on the next sample's button.
    <button
      class="icon ghost small"
      aria-label="Remove sample {number}"
      on.click={if event.click_count < 2 { on.remove() }}
    >
      <Icon name={icons.x}/>
    </button>
  </li>
}
