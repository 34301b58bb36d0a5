// A forecast as it's seen from one start. Days count as a schedule's do, so day 0 is the water that
// reaches the inlet on the start's date.
import time { Date }
import ./forecast { Forecast }
import ./river { Flow, River }

// `flows` has the forecast's flows, from day `first` on.
pub data Outlook { first: i32, flows: List<Flow> }

pub const no_forecast = Outlook { first: 0, flows: [] }

pub fn Outlook.of(forecast: Forecast?, start: Date) -> Outlook {
  claim if forecast is none { result == no_forecast }
  claim if forecast is some(dated) {
    result.flows == dated.flows
      and time.epoch_day(start) + result.first == time.epoch_day(dated.first)
  }

  dated = forecast else return no_forecast
  Outlook { first: i32(dated.first.day_number() - start.day_number()), flows: dated.flows }
}

pub fn Outlook.has_forecast(self) -> Bool { not @flows.is_empty() }

// Returns the flow that a day's release rides on. A rise travels with the water, so it's the same
// in every stretch.
pub fn Outlook.flow_on(self, river: River, day: Int) -> Flow {
  @flows.get(day - @first) else river.existing
}
