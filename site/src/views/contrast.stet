// Compares the samples from the cartons that a cause touches with those from the rest.
import ../rules/evidence { PairTotals, pair_totals }
import ../rules/investigation { Investigation }
import ../rules/suspects { Cause }
import ../wording

pub view Contrast(investigation: Investigation, cause: Cause, has_returns: Bool) {
  live touched = investigation.cartons.count(carton => cause.touches(carton))

  <dl class="contrast">
    <Group
      title="In the {wording.cartons(@touched)} that it touches"
      pairs={pair_totals(investigation.samples.filter(it => cause.touches(it.carton)))}
      shows_returns={has_returns}
    />
    if @touched < investigation.cartons.size {
      <Group
        title="In the other {wording.cartons(investigation.cartons.size - @touched)}"
        pairs={pair_totals(investigation.samples.filter(it => not cause.touches(it.carton)))}
        shows_returns={has_returns}
      />
    }
  </dl>
}

const most_dots = 120

view Group(title: Str, pairs: PairTotals, shows_returns: Bool) {
  <div>
    <dt>{title}</dt>
    <dd class="figure">
      if pairs.tested == 0 {
        "nothing was tested"
      } else {
        {wording.result(pairs.peeled, pairs.tested)}
      }
    </dd>
    if pairs.tested <= most_dots {
      <dd class="dots" aria-hidden="true">
        for pair in 0..pairs.tested { <i class.peeled={pair < pairs.peeled}></i> }
      </dd>
    }
    if shows_returns {
      <dd class="returned">{wording.returned(pairs.returned)}</dd>
    }
  </div>
}
