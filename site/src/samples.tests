import ./river { Inlet, River, Stretch }

// A river whose figures are easy to work out by hand. A release of 1,100 ML shrinks to 900 and
// then 680, which lifts the river to 880 and puts 190 in the wetland.
pub fn creek() -> River {
  River {
    existing: 200,
    stretches: [
      Stretch { id: 1, name: "Upper", delay: 1, seepage: 100, loss: 10, limit: 2000 },
      Stretch { id: 2, name: "Lower", delay: 2, seepage: 50, loss: 20, limit: 1100 },
    ],
    inlet: Inlet { threshold: 500, share: 50 },
  }
}
