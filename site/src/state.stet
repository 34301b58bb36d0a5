// The scenario that's open, and all that follows from it.
import locale
import storage
import time { Date }
import extra/undo
import ./examples { Example }
import ./plan { Schedule }
import ./planner { best_of, options_for }
import ./river { Flow, Stretch }
import ./scenario { Choice, Scenario, chosen_plan }

// This leaves time for the water in every example to arrive.
const days_of_notice = 42

fn read_date() -> Date {
  locale.local_date(Clock.now()) else panic("the clock gives a date")
}

var opened_on = read_date()
pub var today = read_date()
var history = undo.History<Scenario>.new(max_steps: 200)

live starter = Example.swamp.scenario(@opened_on.plus_days(days_of_notice) else @opened_on)

// The history is dropped when another tab saves, or Undo would erase that tab's work.
live saved = storage.slot("scenario", @starter, on.outside_change: @history.clear())

pub live can_undo = @history.can_undo()
pub live can_redo = @history.can_redo()

pub live scenario = @saved.value
pub live river = @scenario.river
pub live need = @scenario.need
pub live choice = @scenario.choice
pub live options = options_for(@river, @need)
pub live best = best_of(@options)
pub live plan = chosen_plan(@river, @need, @choice, @options)

// The page may be left open overnight, and still has to warn of a start that has passed.
task follow_the_date {
  loop {
    await sleep(1m)
    @today = read_date()
  }
}

pub fn change(make_change: fn(edit Scenario)) {
  var next = copy @scenario
  make_change(edit next)
  if next == @scenario { return }
  @history.record(@scenario)
  @saved.set(next)
}

pub fn go_back() {
  var next = copy @scenario
  if @history.undo(edit next) { @saved.set(next) }
}

pub fn go_forward() {
  var next = copy @scenario
  if @history.redo(edit next) { @saved.set(next) }
}

pub fn change_stretch(id: Int, make_change: fn(edit Stretch)) {
  at = @river.stretches.find_where(stretch => stretch.id == id) else return
  change(it => make_change(edit it.river.stretches[at]))
}

pub fn choose(take choice: Choice) { change(it => it.choice = choice) }

// Changes the schedule that's shown, which then stays as it is when the river changes.
pub fn change_schedule(make_change: fn(edit List<Flow>)) {
  shown = @plan else return
  var releases: List<Flow> = shown.schedule
  make_change(edit releases)
  choose(:by_hand(Schedule.of(releases) else return))
}

pub fn open(example: Example) { change(it => it = example.scenario(it.first_inflow)) }
