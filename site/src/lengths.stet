// Choosing how long the release lasts, and a chart of what each length costs.
import icons { Icon }
import ./plan { Plan }
import ./planner { Option }
import ./state
import ./words { ml }

const least_columns = 20

pub view LengthButtons(plan: Plan) {
  live shorter = state.options.last_where(option => option.days < plan.schedule.size)
  live longer = state.options.first_where(option => option.days > plan.schedule.size)

  <div class="row controls" role="group" aria-label="Length of the release">
    <button disabled={@shorter is none} on.click={choose_length(@shorter)}>
      <Icon name={icons.minus}/>"Shorter"
    </button>
    <button disabled={@longer is none} on.click={choose_length(@longer)}>
      <Icon name={icons.plus}/>"Longer"
    </button>
    <button disabled={state.choice == :least_water} on.click={_ = await state.choose(:least_water)}>
      "Use least water"
    </button>
  </div>
}

action choose_length(option: Option?) {
  skip if running

  if option is some(chosen) { _ = await state.choose(:lasting(chosen.days)) }
}

// The chart goes well past the best length, and always as far as the chosen one.
pub view LengthChart(plan: Plan) {
  live reach = max(3 * (state.best?.days else 0), plan.schedule.size)
  live count = max(
    state.options.count(option => option.days <= @reach),
    min(least_columns, state.options.size),
  )
  live shown: List<Option> = state.options[..@count]
  live top = @shown.map(option => option.total.released).max() else 1

  <ul class="legend">
    <li class="key wetland">"Into the wetland"</li>
    <li class="key lost">"Lost on the way"</li>
    <li class="key downstream">"Passes downstream"</li>
    <li class="key over">"Breaks a flow limit"</li>
  </ul>
  <div class="chart" class.dense={@count > 2 * least_columns}>
    <Gridlines top={@top}/>
    for option in @shown {
      <Column
        option={option}
        top={@top}
        is_chosen={option.days == plan.schedule.size and state.choice is not :by_hand(_)}
        is_numbered={option.days % @count.ceil_div(least_columns) == 0}
      />
    }
  </div>
  <p class="axis">"Length of the release, in days. Choose a column to try it."</p>
}

pub view Gridlines(top: Int) {
  live step = round_step(top)

  for line in 0..=top / @step {
    <div class="gridline" style.bottom="{percent_of(line * @step, top)}%">
      <span>{ml(line * @step)}</span>
    </div>
  }
}

view Column(option: Option, top: Int, is_chosen: Bool, is_numbered: Bool) {
  live total = option.total
  live is_over = option.verdict == :over_limit
  live label = "{words.days(option.days)}: {ml(@total.released)}{if @is_over { ", breaks a flow limit" } else { "" }}"

  // The keyboard has Shorter and Longer, and so needn't stop at every column.
  <button
    class="plain column"
    class.too-high={@is_over}
    tabindex="-1"
    aria-label={@label}
    data-tip={@label}
    aria-pressed={is_chosen}
    on.click={choose_length(option)}
  >
    <span class="bar" style.height="{percent_of(@total.released, top)}%">
      if state.best?.days == option.days { <span class="flag">"Least"</span> }
      <span class="part downstream" style.flex-grow={@total.downstream}></span>
      <span class="part lost" style.flex-grow={@total.lost}></span>
      <span class="part wetland" style.flex-grow={@total.wetland}></span>
    </span>
    if is_numbered { <span class="tick">"{option.days}"</span> }
  </button>
}

pub fn percent_of(part: Int, whole: Int) -> F64 { F64(part) * 100.0 / F64(whole) }

// Returns a round distance between gridlines that gives at most five of them above zero.
fn round_step(top: Int) -> Int {
  var power = 1
  loop {
    for digit in [1, 2, 5] {
      if top / (digit * power) <= 5 { return digit * power }
    }

    power *= 10
  }
}
