// A forecast as it's seen from one start. A `day` is one day's water, as in a schedule, so day 0
// is the water that reaches the inlet on the start's date.
import time { Date }
import ./forecast { Forecast }
import ./river { Flow, Inlet, Need, River }

// `flows` has the forecast's flows, from day `first` on.
pub data Outlook { first: i32, flows: List<Flow> }

pub const no_forecast = Outlook { first: 0, flows: [] }

pub fn Outlook.of(forecast: Forecast?, start: Date) -> Outlook {
  claim if forecast is none { result == no_forecast }
  claim if forecast is some(dated) {
    result.flows == dated.flows
      and time.epoch_day(start) + result.first == time.epoch_day(dated.first)
  }

  dated = forecast else return no_forecast
  Outlook { first: i32(dated.first.day_number() - start.day_number()), flows: dated.flows }
}

pub fn Outlook.has_forecast(self) -> Bool { not @flows.is_empty() }

// Returns the flow that a day's release rides on. A rise travels with the water, so it's the same
// in every stretch.
pub fn Outlook.flow_on(self, river: River, day: Int) -> Flow {
  @flows.get(day - @first) else river.existing
}

// Returns what the inlet takes by itself of a day's water. That counts only on the forecast's
// dates.
pub fn Outlook.own_inflow_on(self, inlet: Inlet, day: Int) -> Int {
  inlet.intake(@flows.get(day - @first) else return 0)
}

// Returns what it takes on all of the forecast's dates.
pub fn Outlook.own_inflow(self, inlet: Inlet) -> Int {
  claim result >= 0

  @flows.sum(flow => inlet.intake(flow))
}

// Returns how much of that has entered once a day's water has passed the inlet.
pub fn Outlook.own_inflow_by(self, inlet: Inlet, day: Int) -> Int {
  @flows[..(day + 1 - @first).clamp(0, @flows.size)].sum(flow => inlet.intake(flow))
}

// Returns the day whose water first has the river meet the need by itself, if any does.
pub fn Outlook.meets_on(self, inlet: Inlet, need: Need) -> Int? {
  claim (result is none) == (@own_inflow(inlet) < need)
  claim if result is some(day) {
    @own_inflow_by(inlet, day - 1) < need <= @own_inflow_by(inlet, day)
  }

  var entered = 0
  for at, flow in @flows {
    entered += inlet.intake(flow)
    if entered >= need { return @first + at }
  }

  none
}
