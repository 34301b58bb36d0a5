// Shares a volume among days as equally as each day's room allows.
import ./plan { Days, max_days }
import ./river { Flow, Need, max_flow }

pub fn total(volumes: [Flow]) -> Int {
  require volumes.size <= max_days

  volumes.sum(volume => Int(volume))
}

// A day's part of a volume that's shared equally. Any odd megaliters go to the first days.
pub spec fn part_on(day: Int, volume: Int, days: Days) -> Int {
  volume / days + (if day < volume % days { 1 } else { 0 })
}

// Shares a volume equally among the days, and gives any odd megaliters to the first ones.
pub fn spread(volume: Size, days: Days) -> List<Size> {
  claim result.size == days and result.sum() == volume
  claim every part in result { volume / days <= part <= volume.ceil_div(days) }
  claim every day, part in result { part == part_on(day, volume, days) }

  odd = volume % days
  var parts = List<Size>()
  for day in 0..days {
    invariant parts.sum() == day * (volume / days) + min(day, odd)

    parts.push(if day < odd { volume / days + 1 } else { volume / days })
  }

  parts
}

// The parts add up to the volume, and each is within its day's room. A day with room to spare never
// has less than a later day, and is at most 1 ML behind an earlier one.
pub spec fn is_shared(volume: Need, rooms: [Flow], parts: [Flow]) -> Bool {
  parts.size == rooms.size <= max_days
    and total(parts) == volume
    and (every day, part in parts { part <= rooms[day] })
    and every day, part in parts {
      every other in 0..parts.size {
        if part < rooms[day] {
          parts[other] <= part + (if other < day { 1 } else { 0 })
        }
      }
    }
}

// So that rule leaves no choice.
pub proof fn only_one_sharing(volume: Need, rooms: [Flow], one: [Flow], other: [Flow]) {
  require is_shared(volume, rooms, one) and is_shared(volume, rooms, other)
  claim one == other

  // If one is ahead on some day, the rule keeps it from being behind on any. But the totals match.
  if every day in 0..rooms.size { one[day] <= other[day] } {
    totals_follow_parts(one, other)
  } else {
    totals_follow_parts(other, one)
  }
}

// If each day has room for an equal part, that's what it gets.
pub proof fn equal_if_there_is_room(volume: Need, days: Days, rooms: [Flow], parts: [Flow]) {
  require rooms.size == days and is_shared(volume, rooms, parts)
  require every day in 0..days { part_on(day, volume, days) <= rooms[day] }
  claim every day in 0..days { parts[day] == part_on(day, volume, days) }

  equal = spread(volume, days).map(part => Flow(part))
  only_one_sharing(volume, rooms, parts, equal)
}

pub proof fn totals_follow_parts(low: [Flow], high: [Flow]) {
  require low.size == high.size <= max_days and every day in 0..low.size { low[day] <= high[day] }
  claim total(low) <= total(high)
  claim if total(low) == total(high) {
    every day in 0..low.size { low[day] == high[day] }
  }

  if low.size > 0 {
    totals_follow_parts(low[..low.size - 1], high[..high.size - 1])
  }
}

pub proof fn totals_stay_close(low: [Flow], high: [Flow], gap: Flow) {
  require low.size == high.size <= max_days
  require every day in 0..low.size { high[day] <= low[day] + gap }
  claim total(high) <= total(low) + low.size * gap

  if low.size > 0 {
    totals_stay_close(low[..low.size - 1], high[..high.size - 1], gap)
  }
}

pub fn share(volume: Need, rooms: [Flow]) -> List<Flow> {
  require rooms.size <= max_days and total(rooms) >= volume
  claim is_shared(volume, rooms, result)

  level = level_below(volume, rooms)
  var parts = List<Flow>(), odd = volume - held(rooms, level)
  for day, room in rooms {
    // The days that are left have room for the odd megaliters, and none is passed over for one.
    invariant total(parts) + odd + held(rooms[day..], level) == volume
    invariant 0 <= odd <= held(rooms[day..], level + 1) - held(rooms[day..], level)
    invariant every at, part in parts { min(rooms[at], level) <= part <= min(rooms[at], level + 1) }
    invariant every at, part in parts {
      if part == level and rooms[at] > level {
        odd == 0 and every later in at..day { parts[later] <= level }
      }
    }

    if room > level and odd > 0 {
      parts.push(level + 1)
      odd -= 1
    } else {
      parts.push(min(room, level))
    }
  }

  parts
}

// Returns what the days hold if each is filled to `level`, or as far as it has room.
fn held(rooms: [Flow], level: Flow) -> Int {
  require rooms.size <= max_days

  rooms.sum(room => Int(min(room, level)))
}

// Returns the highest level that leaves some of the volume over.
fn level_below(volume: Need, rooms: [Flow]) -> Flow {
  require rooms.size <= max_days and total(rooms) >= volume
  claim result < max_flow and held(rooms, result) < volume <= held(rooms, result + 1)

  var low: Flow = 0, high: Flow = max_flow
  while high - low > 1 {
    // Filling to `low` falls short, and filling to `high` doesn't.
    invariant low < high and held(rooms, low) < volume <= held(rooms, high)

    middle = (low + high) / 2
    if held(rooms, middle) < volume { low = middle } else { high = middle }
  }

  low
}
