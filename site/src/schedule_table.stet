// The daily schedule, to read and to download.
import browser
import icons { Icon }
import extra/data_table
import ./answer { LateStart, VerdictBadge }
import ./forecast_box { box_label }
import ./plan { Plan, max_days }
import ./press { CheckedButton, Refusal }
import ./river { Flow }
import ./sheet { Row, csv_for, rows_for }
import ./spans { key_dates }
import ./state
import ./words

// A schedule this short fits on a page of any size, and needs no controls for paging.
const few_rows = 10

table Heading | label: Str {
  day         | "Day"
  leaves      | "Leaves"
  release     | "Release"
  lost        | "Lost"
  wetland     | "Wetland"
  downstream  | "Downstream"
  arrives     | "Arrives"
  at_inlet    | "River at inlet"
  note        | "Note"
  existing    | "Existing flow (ML/day)"
}

fn download() {
  claim before Files.download(_) { last press.end_entry returned none }
  claim before Files.download(_) { last csv_for returned some(_) }

  if await press.end_entry() is not none {
    Window.scroll_into_view("no-file")
    return
  }

  state.update_today()
  plan = state.plan else return
  text = csv_for(state.scenario, plan, state.today) else return
  Files.download(File([text], "release-{state.scenario.date_of(key_dates(plan).opens)}.csv"))
}

pub view ScheduleTable(plan: Plan) {
  live columns =
    Heading.all.map(heading => data_table.column(heading.name, heading.label, sortable: false))
  live rows = rows_for(state.scenario, plan, state.today)
  live table = data_table.table(@rows, row => "{row.day}", @columns)

  <section class="panel schedule">
    <header class="row">
      <h2>"The daily schedule"</h2>
      <VerdictBadge is_workable={plan.verdict == :workable}/>
      <CheckedButton
        class="end download"
        disabled={plan.verdict != :workable}
        on.press={await download()}
      >
        <Icon name={icons.download}/>"Download CSV"
      </CheckedButton>
    </header>
    if press.stopped_by is some(refusal) { <NoFile refusal={refusal}/> }
    <LateStart plan={plan}/>
    <p class="lede">
      "Each row follows one day's release, in megaliters. Type over a release to try a schedule of your own."
    </p>
    <data_table.Table table={@table} label="Daily schedule" cards={false}>
      view cell(row, field) { <Cell row={row} field={field}/> }
    </data_table.Table>
    if @rows.size > few_rows { <data_table.Footer table={@table}/> }
    for at, problem in words.problems(plan) key at { <p class="danger">{problem}</p> }
    <div class="row">
      <button
        disabled={@rows.size == max_days}
        on.click={state.change_schedule(it => it.push(it[it.size - 1]))}
      >
        <Icon name={icons.plus}/>"Add a day"
      </button>
      <button
        disabled={@rows.size == 1}
        on.click={state.change_schedule(it => it.truncate(it.size - 1))}
      >
        <Icon name={icons.minus}/>"Drop the last day"
      </button>
    </div>
  </section>
}

view NoFile(refusal: Refusal) {
  label = match refusal {
    :field(name) => name
    :forecast => box_label
  }

  <p id="no-file" class="alert danger" role="alert">
    "No file was made, because what you entered for “{label}” wasn't valid."
    if refusal == :forecast and state.refused is some(refused) { " {words.bad_line(refused.line)}" }
  </p>
}

fn set_release(day: Int, release: Flow) {
  // Another tab may just have dropped that day.
  state.change_schedule(it => if day <= it.size { it[day - 1] = release })
}

view Cell(row: Row, field: Str) {
  heading = Heading.from_name(field) else return

  match heading {
    :day => "{row.day}"
    :leaves => "{words.date(row.leaves)}"
    :release => <input
      aria-label="Release on day {row.day}"
      inputmode="numeric"
      value={row.release}
      on.change={set_release(row.day, value)}
    />
    :lost => "{row.lost.with_commas()}"
    :wetland => "{row.wetland.with_commas()}"
    :downstream => "{row.downstream.with_commas()}"
    :arrives => "{words.date(row.arrives)}"
    :at_inlet => "{row.at_inlet.with_commas()}"
    :note => if not row.note.is_empty() { <span class="badge danger">{row.note}</span> }
    :existing => "{row.existing.with_commas()}"
  }
}
