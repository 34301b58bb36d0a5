// The fields for the wetland and the river. Each takes effect at Enter, or when it's left.
import ./start_field { StartField }
import ./state

pub view WetlandFields() {
  <section class="fields" aria-label="The wetland">
    <h2>"The wetland"</h2>
    <Field label="Volume needed" unit={:volume}>
      <input
        aria-label="Volume needed"
        inputmode="numeric"
        value={state.need}
        on.change={state.change(it => it.need = value)}
      />
    </Field>
    <StartField/>
    <Field label="Inlet threshold" unit={:flow}>
      <input
        aria-label="Inlet threshold"
        inputmode="numeric"
        value={state.river.inlet.threshold}
        on.change={state.change(it => it.river.inlet.threshold = value)}
      />
    </Field>
    <Field label="Inlet share" unit={:percent}>
      <input
        aria-label="Inlet share"
        inputmode="decimal"
        value={state.river.inlet.share}
        on.change={state.change(it => it.river.inlet.share = value)}
      />
    </Field>
    <small>"The wetland takes its share of whatever flows above the threshold."</small>
  </section>
}

pub view RiverFields() {
  <section class="fields" aria-label="The river">
    <h2>"The river"</h2>
    <Field label="Existing flow" unit={:flow}>
      <input
        aria-label="Existing flow"
        inputmode="numeric"
        value={state.river.existing}
        on.change={state.change(it => it.river.existing = value)}
      />
    </Field>
    <small class="beside">
      "What it carries all the way down with no release"
      if state.outlook.has_forecast() { ", on dates with no forecast." } else { "." }
    </small>
    <Field label="Release step" unit={:step}>
      <input
        aria-label="Release step"
        inputmode="numeric"
        value={state.river.step}
        on.change={state.change(it => it.river.step = value)}
      />
    </Field>
    <small class="beside">"Every release has to be a multiple of this."</small>
  </section>
}

pub table Unit | symbol: Str | hint: Str {
  volume       | "ML"        | "A whole number, 1 to 1,000,000"
  flow         | "ML/day"    | "A whole number, 0 to 1,000,000"
  step         | "ML/day"    | "A whole number, 1 to 1,000"
  percent      | "%"         | "0 to 100, to one decimal place"
  delay        | "days"      | "A whole number, 0 to 60"
}

// The hint shows only while the field's text isn't valid.
pub view Field(label: Str, unit: Unit, children: view()) {
  <label>
    {label}
    <span class="input">children()<span class="unit">{unit.symbol}</span></span>
    <span class="hint danger">{unit.hint}</span>
  </label>
}
