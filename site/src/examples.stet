// Rivers to start from. Their names and figures are made up.

// The page opens on one of these, and would be blank if that panicked.
must only panic explicitly

import time { Date }
import ./fill_date { FillDate }
import ./river { Inlet, Need, River, Stretch }
import ./scenario { Scenario }

// This leaves time for the water in every example to arrive.
const days_of_notice = 42

pub table Example   | title: Str                        | need: Need {
  swamp             | "A swamp below a narrow stretch"  | 3000
  wet_spring        | "The same swamp in a wet spring"  | 3000
  distant_lake      | "A large lake, a month away"      | 40_000
  perched_billabong | "A billabong that's out of reach" | 900
}

pub fn Example.scenario(self, first_inflow: FillDate) -> Scenario {
  river = match self {
    :swamp => swamp_river()
    :wet_spring => River { ..swamp_river(), existing: 2300 }
    :distant_lake => long_river()
    :perched_billabong => River { ..swamp_river(), inlet: Inlet { threshold: 4600, share: 25 } }
  }

  Scenario { river, need: @need, first_inflow }
}

// Returns the start that the page opens on when nothing is saved.
pub fn first_start(today: Date) -> FillDate {
  spec wanted = time.epoch_day(today) + days_of_notice
  claim every other: FillDate {
    (time.epoch_day(result) - wanted).abs() <= (time.epoch_day(other) - wanted).abs()
  }

  day = today.day_number() + days_of_notice
  Date.from_day_number(day.clamp(fill_date.earliest.day_number(), fill_date.latest.day_number()))
}

pub fn is_example(scenario: Scenario) -> Bool {
  scenario.forecast is none and Example.all.any(example => {
    example.need == scenario.need
      and example.scenario(scenario.first_inflow).river == scenario.river
  })
}

fn swamp_river() -> River {
  River {
    existing: 800,
    inlet: Inlet { threshold: 2500, share: 40 },
    stretches: [
      Stretch { id: 1, name: "Granite Gorge", delay: 2, seepage: 40, loss: 5, limit: 8000 },
      Stretch { id: 2, name: "Red Gum Flats", delay: 3, seepage: 150, loss: 12, limit: 7000 },
      Stretch { id: 3, name: "The Narrows", delay: 2, seepage: 60, loss: 6, limit: 5000 },
      Stretch { id: 4, name: "Lignum Plains", delay: 3, seepage: 150, loss: 12, limit: 6000 },
    ],
  }
}

fn long_river() -> River {
  River {
    existing: 4000,
    inlet: Inlet { threshold: 6500, share: 55 },
    stretches: [
      Stretch { id: 1, name: "The Foothills", delay: 2, seepage: 30, loss: 1.5, limit: 18_000 },
      Stretch { id: 2, name: "Dairy Country", delay: 4, seepage: 120, loss: 4, limit: 16_000 },
      Stretch { id: 3, name: "Forest Choke", delay: 5, seepage: 350, loss: 11, limit: 13_000 },
      Stretch { id: 4, name: "Black Box Bends", delay: 7, seepage: 200, loss: 7.5, limit: 15_000 },
      Stretch { id: 5, name: "Mallee Cliffs", delay: 6, seepage: 150, loss: 6, limit: 17_000 },
      Stretch { id: 6, name: "Saltbush Run", delay: 6, seepage: 250, loss: 9, limit: 12_000 },
    ],
  }
}
