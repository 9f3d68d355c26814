// The form for one sample: a shoe for each pair that was flexed, to mark as peeled or not.
import icons { Icon }
import ../rules/evidence { PairCount, Sample }
import ../rules/investigation { Investigation }
import ../rules/practice
import ../rules/sheet { Carton }
import ../wording
import ./shoe { Shoe }

const most_pairs = 12

// `on.begin` says that she has started on this carton, so another mustn't take its place.
pub view Bench(
  investigation: Investigation,
  carton: Carton,
  on.begin,
  on.record: Sample,
  children: view(),
) {
  var marks = List.filled(investigation.severity.pairs_to_test, false)

  // A clean result has to be chosen, or a second click on Record would invent one for the next
  // carton.
  var is_marked_clean = false
  var is_begun = false
  var flexing: Size? = none

  live tested = PairCount.of(@marks.size) else panic("the bench has from 1 to 12 pairs")
  live peeled = @marks.count(mark => mark)
  live is_answered = @peeled > 0 or @is_marked_clean
  live offers_to_flex = investigation.planted is not none and (flex.running or not @is_answered)

  task lay_out_pairs {
    run while not @is_begun
    restart on investigation.severity

    @marks = List.filled(investigation.severity.pairs_to_test, false)
  }

  fn begin() {
    @is_begun = true
    on.begin()
  }

  fn toggle(at: Size) {
    begin()
    @marks[at] = not @marks[at]
    @is_marked_clean = false
  }

  fn mark_clean() {
    begin()
    @marks.fill(false)
    @is_marked_clean = true
  }

  fn add_pair() {
    begin()
    @marks.push(false)
  }

  fn drop_pair() {
    begin()
    _ = @marks.pop()
  }

  action flex() {
    skip if running

    planted = investigation.planted else return
    begin()
    seed = investigation.id * 10_000 + investigation.samples.size
    for at, has_peeled in practice.flex(planted, carton, @tested, seed) {
      @flexing = at
      await sleep(220ms)
      @marks[at] = has_peeled
    }

    @flexing = none
    @is_marked_clean = @peeled == 0
  }

  fn submit() {
    if @offers_to_flex { return flex() }
    if not @is_answered { return }
    on.record(Sample { carton, tested: @tested, peeled: @peeled })
    @marks.fill(false)
    @is_marked_clean = false
    @is_begun = false
  }

  <form on.submit={submit()}>
    <fieldset disabled={flex.running}>
      <legend>"Flex each sole, and mark the pairs that peel."</legend>
      <div class="pairs">
        for at, has_peeled in @marks key at {
          <button
            type="button"
            class="plain pair"
            class.flexing={@flexing == at}
            aria-label="Pair {at + 1} peeled"
            aria-pressed={has_peeled}
            on.click={toggle(at)}
          >
            <Shoe is_peeled={has_peeled}/>
          </button>
        }
      </div>
      <div class="options">
        <button type="button" class="none" aria-pressed={@is_marked_clean} on.click={mark_clean()}>
          <Icon name={if @is_marked_clean { icons.circle_check } else { icons.circle }}/>
          "None peeled"
        </button>
        <div class="stepper">
          <button
            type="button"
            class="icon ghost"
            aria-label="One pair fewer"
            disabled={@tested == 1}
            on.click={drop_pair()}
          >
            <Icon name={icons.minus}/>
          </button>
          <output>{wording.pairs(@tested)}</output>
          <button
            type="button"
            class="icon ghost"
            aria-label="One pair more"
            disabled={@tested == most_pairs}
            on.click={add_pair()}
          >
            <Icon name={icons.plus}/>
          </button>
        </div>
      </div>
    </fieldset>
    <div class="options">
      <button class="primary submit" disabled={not @offers_to_flex and not @is_answered}>
        if @offers_to_flex {
          "Flex them for me"
        } else if @is_answered {
          "Record: {wording.result(@peeled, @tested)}"
        } else {
          "Record"
        }
      </button>
      children()
    </div>
  </form>
}
