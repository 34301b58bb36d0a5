import ./helpers { march_11 }
import ./outlook { no_forecast }
import ./river { Stretch }
import ./samples { creek }

fn schedule_for(river: River, choice: Choice) -> Schedule? {
  chosen_plan(river, no_forecast, 3, choice, options_for(river, no_forecast, 3))?.schedule
}

test "each choice leads to its own schedule" {
  expect schedule_for(creek(), :least_water) == [582]
  expect schedule_for(creek(), :lasting(3)) == [576, 576, 576]
  expect schedule_for(creek(), :by_hand([5, 9000])) == [5, 9000]
}

test "a length that's no longer an option gives way to the best one" {
  expect schedule_for(creek(), :lasting(4)) == [582]
}

test "the gentlest schedule stands in when none is workable" {
  var river = creek()
  river.stretches[0].limit = 300
  expect schedule_for(river, :least_water) == [576, 576, 576]
}

test "a chosen length is kept even though it breaks a limit" {
  var river = creek()
  river.stretches[0].limit = 776
  expect schedule_for(river, :least_water) == [576, 576, 576]
  expect schedule_for(river, :lasting(1)) == [582]
}

test "a real save is read" {
  text = `{"river":{"existing":200,"stretches":[`
    + `{"id":1,"name":"Upper","delay":1,"seepage":100,"loss":10.0,"limit":2000},`
    + `{"id":2,"name":"Lower","delay":2,"seepage":50,"loss":20.0,"limit":1100}],`
    + `"inlet":{"threshold":500,"share":50.0}},`
    + `"need":380,"first_inflow":"2030-03-11","choice":{"by_hand":[1100,0]}}`
  expect read_save(text)
    == Scenario { river: creek(), need: 380, first_inflow: march_11, choice: :by_hand([1100, 0]) }
}

test "a save with no step has a step of 1, and one with a step out of range isn't read" {
  river = River { ..creek(), step: 100 }
  text = json.encode(Scenario { river, need: 380, first_inflow: march_11 })
  for (saved, step) in [
    ("", some(1)),
    (`,"step":1000`, some(1000)),
    (`,"step":0`, none),
    (`,"step":1001`, none),
  ] {
    expect read_save(text.replace(`,"step":100`, saved)).map(found => Int(found.river.step)) == step
  }
}

test "a saved forecast is read, unless it runs past 2199" {
  start = Scenario { river: creek(), need: 380, first_inflow: march_11 }
  text = json.encode(start).replace(`,"forecast":null`, "").strip_suffix("}") else ""
  saved = text + `,"forecast":{"first":"2199-12-30","flows":[800,900]}}`
  expect read_save(saved)?.forecast?.flows == [800, 900]
  expect read_save(saved.replace("12-30", "12-31")) is none
}

test "whatever can be entered is read back from its save" (scenario: Scenario) {
  expect json.try_decode<Scenario>(json.encode(scenario)) == scenario
}

type Id = Int where 1 <= it <= 6
type Ids = List<Id> where 1 <= it.size <= 6

test "a save opens just when each id picks out one stretch" (base: Scenario, ids: Ids) {
  var scenario = copy base
  scenario.river.stretches = ids.map(id => Stretch { ..creek().stretches[0], id })
  is_clear = ids.all(id => ids.count(other => other == id) == 1)
  expect read_save(json.encode(scenario)) == (if is_clear { some(scenario) } else { none })
}
