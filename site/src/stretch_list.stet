// The river's stretches, to edit, add, remove and put in order.
import icons { Icon }
import extra/sortable { Sortable }
import ./inputs { Field }
import ./river { Stretch, max_stretches }
import ./state
import ./words

fn position_of(stretch: Stretch) -> Size? {
  state.river.stretches.find_where(other => other.id == stretch.id)
}

fn name_of(stretch: Stretch) -> Text {
  words.stretch_name(state.river, position_of(stretch) else return stretch.name)
}

fn reorder(move: sortable.Move<Int>) {
  state.change(it => {
    var stretches: List<Stretch> = it.river.stretches
    move.apply(edit stretches, stretch => stretch.id)
    it.river.stretches = stretches
  })
}

pub view StretchList() {
  <section class="stretches" aria-label="Stretches">
    <h3>"Stretches, from the dam down to the inlet"</h3>
    <small>
      "Each day, a stretch soaks up its seepage from the release, and then loses a percentage of the rest. Its limit counts the existing flow too."
    </small>
    <Sortable
      items={state.river.stretches}
      id={stretch => stretch.id}
      name={stretch => name_of(stretch)}
      label="Stretches"
      by_handle_only={true}
      on.move={reorder(value)}
    >
      view row(stretch) { <StretchCard stretch={stretch}/> }
    </Sortable>
    <button
      disabled={state.river.stretches.size == max_stretches}
      on.click={state.change(it => it.river.add_stretch())}
    >
      <Icon name={icons.plus}/>"Add a stretch"
    </button>
  </section>
}

view StretchCard(stretch: Stretch) {
  live name = name_of(stretch)
  live is_over =
    state.plan is some(plan) and position_of(stretch) is some(at) and plan.breaks_limit(at)

  <div class="stretch">
    <div class="title">
      <input
        aria-label="Name of {@name}"
        placeholder={@name}
        maxlength="40"
        value={stretch.name}
        on.change={state.change_stretch(stretch.id, it => it.name = value)}
      />
      if @is_over { <span class="badge danger">"Over"</span> }
      <button
        class="ghost icon small"
        aria-label="Remove {@name}"
        disabled={state.river.stretches.size == 1}
        on.click={state.change(it => it.river.remove_stretch(stretch.id))}
      >
        <Icon name={icons.x}/>
      </button>
    </div>
    <Field label="Delay" unit={:delay}>
      <input
        aria-label="Delay in {@name}"
        inputmode="numeric"
        value={stretch.delay}
        on.change={state.change_stretch(stretch.id, it => it.delay = value)}
      />
    </Field>
    <Field label="Flow limit" unit={:flow}>
      <input
        aria-label="Flow limit in {@name}"
        inputmode="numeric"
        value={stretch.limit}
        on.change={state.change_stretch(stretch.id, it => it.limit = value)}
      />
    </Field>
    <Field label="Seepage" unit={:flow}>
      <input
        aria-label="Seepage in {@name}"
        inputmode="numeric"
        value={stretch.seepage}
        on.change={state.change_stretch(stretch.id, it => it.seepage = value)}
      />
    </Field>
    <Field label="Loss" unit={:percent}>
      <input
        aria-label="Loss in {@name}"
        inputmode="decimal"
        value={stretch.loss}
        on.change={state.change_stretch(stretch.id, it => it.loss = value)}
      />
    </Field>
  </div>
}
