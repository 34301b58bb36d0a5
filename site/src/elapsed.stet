// Water takes days to come down the river, so there are two things to count.
//
// - A `day` says which water. It's a position in the schedule, from 0, and an outlook's flows go on
//   before and after those. A day's water keeps its number from the dam to the inlet.
// - An Elapsed, which is always called `when`, says which date. It counts from the one on which
//   day 0 leaves the dam.
//
// Code turns one into the other only by the functions here. Claims do that sum for themselves, so
// that they'd catch a slip in these.
import ./river { River }

pub type Elapsed = distinct Int

// The claims are about every date within millions of years, where no sum can overflow.
pub type AnyElapsed = Elapsed where -2_147_483_648 <= it <= 2_147_483_647

// Returns when a day's water passes a gauge. Gauge 0 is at the dam.
pub fn when_at(river: River, gauge: Size, day: Int) -> Elapsed {
  Elapsed(day + river.days_through(gauge))
}

// Returns which day's water is passing a gauge.
pub fn day_at(river: River, gauge: Size, when: Elapsed) -> Int {
  Int(when) - river.days_through(gauge)
}

pub fn when_at_inlet(river: River, day: Int) -> Elapsed {
  when_at(river, river.stretches.size, day)
}

pub fn day_at_inlet(river: River, when: Elapsed) -> Int {
  day_at(river, river.stretches.size, when)
}
