// The fields for the wetland and the river. Each takes effect at Enter, or when it's left.
import ./state

pub view WetlandFields() {
  <section class="fields" aria-label="The wetland">
    <h2>"The wetland"</h2>
    <Field label="Volume needed" unit="ML">
      <input
        aria-label="Volume needed"
        inputmode="numeric"
        value={state.need}
        on.change={state.change(it => it.need = value)}
      />
    </Field>
    <label>
      "Start filling on"
      <input
        type="date"
        value={state.scenario.first_inflow}
        on.change={state.change(it => it.first_inflow = value)}
      />
    </label>
    <Field label="Inlet threshold" unit="ML/day">
      <input
        aria-label="Inlet threshold"
        inputmode="numeric"
        value={state.river.inlet.threshold}
        on.change={state.change(it => it.river.inlet.threshold = value)}
      />
    </Field>
    <Field label="Inlet share" unit="%">
      <input
        aria-label="Inlet share"
        inputmode="decimal"
        value={state.river.inlet.share}
        on.change={state.change(it => it.river.inlet.share = value)}
      />
    </Field>
    <small>"The wetland takes its share of whatever flows above the threshold."</small>
  </section>
}

pub view RiverFields() {
  <section class="fields" aria-label="The river">
    <h2>"The river"</h2>
    <Field label="Existing flow" unit="ML/day">
      <input
        aria-label="Existing flow"
        inputmode="numeric"
        value={state.river.existing}
        on.change={state.change(it => it.river.existing = value)}
      />
    </Field>
    <small class="beside">"What it carries all the way down with no release."</small>
  </section>
}

pub view Field(label: Str, unit: Str, children: view()) {
  <label>{label}<span class="input">children()<span class="unit">{unit}</span></span></label>
}
