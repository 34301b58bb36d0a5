// Rivers to start from. Their names and figures are made up.
import ./river { Inlet, River, Stretch }
import ./scenario { FillDate, Scenario }

pub fn brolga_swamp(first_inflow: FillDate) -> Scenario {
  river = River {
    existing: 800,
    inlet: Inlet { threshold: 2500, share: 40 },
    stretches: [
      Stretch { id: 1, name: "Granite Gorge", delay: 2, seepage: 40, loss: 5, limit: 8000 },
      Stretch { id: 2, name: "Red Gum Flats", delay: 3, seepage: 150, loss: 12, limit: 7000 },
      Stretch { id: 3, name: "The Narrows", delay: 2, seepage: 60, loss: 6, limit: 5000 },
      Stretch { id: 4, name: "Lignum Plains", delay: 3, seepage: 150, loss: 12, limit: 6000 },
    ],
  }

  Scenario { river, need: 3000, first_inflow }
}
