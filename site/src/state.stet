// The scenario that's open, and all that follows from it.
import locale
import storage
import time { Date }
import extra/undo
import widgets/dialog
import ./best_start { best_start }
import ./contrast { contrast_for }
import ./examples { Example, first_start, is_example }
import ./fill_date { FillDate }
import ./forecast { BadLine, read_forecast }
import ./plan { Schedule }
import ./planner { Option, best_of, options_for }
import ./river { Flow, Stretch }
import ./scenario { Choice, Scenario, read_save }
import ./standing { less_with_step_of_one }

fn read_date() -> Date {
  locale.local_date(Clock.now()) else panic("the clock gives a date")
}

var opened_on = read_date()
pub var today = read_date()
var history = undo.History<Scenario>.new(max_steps: 200)

pub data Refused { text: Text, line: BadLine }

// This is what the forecast's box was left with, if that wasn't valid. It isn't saved.
pub var refused: Refused? = none

live starter = Example.swamp.scenario(first_start(@opened_on))

// The history is dropped when another tab saves, or Undo would erase that tab's work.
live saved =
  storage.slot("scenario", @starter, from_text: read_save, on.outside_change: @history.clear())

pub live is_save_unreadable = @saved.is_unreadable
pub live can_undo = @history.can_undo()
pub live can_redo = @history.can_redo()

pub live scenario = @saved.value
pub live river = @scenario.river
pub live outlook = @scenario.outlook()
pub live need = @scenario.need
pub live choice = @scenario.choice
pub live rest = @scenario.rest()

pub live options: List<Option> = if @rest is some(rest) {
  options_for(@river, @outlook, rest)
} else {
  []
}

pub live best = best_of(@options)
pub live plan = @scenario.plan(@options)

pub live with_step_of_one: Int? = if @rest is some(rest) {
  less_with_step_of_one(@river, @outlook, rest, @best)
} else {
  none
}

pub live can_find_start = @outlook.has_forecast() and @rest is not none

// This is the scenario for which the last search found nothing.
var searched_in_vain: Scenario? = none
pub live has_no_start = @searched_in_vain == @scenario

// "Same water, spread thin" is kept as a schedule by hand too, but nobody typed it.
live has_typed_schedule = @choice is :by_hand(schedule)
  and not (@rest is some(rest)
    and @best is some(best)
    and contrast_for(@river, @outlook, rest, best.days, schedule.size)?.thinned.schedule
      == schedule)

// The page may be left open overnight, and still has to warn of a start that has passed.
task follow_the_date {
  loop {
    await sleep(1m)
    update_today()
  }
}

pub fn update_today() { @today = read_date() }

// This edits the newest save, which may be another tab's and not what's shown.
pub fn change(make_change: pure fn(edit Scenario)) {
  before = @saved.change(it => {
    newest = copy it
    make_change(edit it)
    newest
  })

  if before != @scenario { @history.record(before) }
}

pub fn go_back() {
  var next = copy @scenario
  if @history.undo(edit next) { return_to(next) }
}

pub fn go_forward() {
  var next = copy @scenario
  if @history.redo(edit next) { return_to(next) }
}

// The history holds whole scenarios, so one of them may only replace the one that's shown.
fn return_to(restored: Scenario) {
  shown = copy @scenario
  @saved.change(it => if it == shown { it = copy restored })
  if restored.forecast != shown.forecast and @scenario == restored { @refused = none }
}

pub fn enter_forecast(text: Str) {
  forecast = read_forecast(text) catch line {
    @refused = Refused { text, line }
    return
  }

  @refused = none
  change(it => it.forecast = copy forecast)
}

pub fn change_stretch(id: Int, make_change: pure fn(edit Stretch)) {
  change(it => {
    at = it.river.stretches.find_where(stretch => stretch.id == id) else return
    make_change(edit it.river.stretches[at])
  })
}

// Changes the chosen schedule, which then stays as it is when the river changes.
pub fn change_schedule(make_change: pure fn(edit List<Flow>)) {
  change(it => {
    chosen = it.plan(it.options()) else return
    var releases: List<Flow> = chosen.schedule
    make_change(edit releases)
    it.choice = :by_hand(Schedule.of(releases) else return)
  })
}

// Returns false if the manager would rather keep a schedule that she typed, here or in another tab.
pub fn choose(choice: Choice) -> Bool {
  @saved.read_again()
  if @has_typed_schedule and not await may_replace("your own schedule") { return false }
  change(it => it.choice = copy choice)
  true
}

// Returns false if no start is workable, or the manager would rather keep her own schedule.
pub fn find_best_start() -> Bool {
  var start = look_for_start() else return false
  if @has_typed_schedule {
    if not await may_replace("your own schedule") { return false }

    // The date or the save may have changed during the question.
    start = look_for_start() else return false
  }

  searched = copy @scenario
  change(it => if it == searched { (it.first_inflow, it.choice) = (start, :least_water) })
  true
}

fn look_for_start() -> FillDate? {
  @saved.read_again()
  update_today()
  if not @can_find_start { return none }
  start = best_start(@scenario, @today)
  if start is none { @searched_in_vain = @scenario }
  start
}

pub action open(example: Example) {
  skip if running

  @saved.read_again()
  has_entries = @has_typed_schedule or @refused is not none or not is_example(@scenario)
  if has_entries and not await may_replace("your entries with this example") { return }
  @refused = none
  change(it => it = example.scenario(it.first_inflow))
}

fn may_replace(what: Str) -> Bool {
  await dialog.confirm(
    "Replace {what}?",
    detail: "You can undo this, but only until the page is closed or reloaded.",
    accept: "Replace",
    is_destructive: true,
  )
}
