// A carton with its label, as she'd find it on the pallet.
import ../rules/sheet { Carton, Factor }

pub view CartonLabel(carton: Carton) {
  <div class="carton">
    <dl>
      <div class="id"><dt>"Carton"</dt><dd>{carton.id}</dd></div>
      for factor in Factor.all {
        <div data-factor={factor}><dt>{factor.label}</dt><dd>{carton.value(factor)}</dd></div>
      }
      if carton.date is some(date) { <div class="date"><dt>"Date"</dt><dd>"{date}"</dd></div> }
    </dl>
  </div>
}
