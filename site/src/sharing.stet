// Shares a volume among days as equally as each day's room allows.
import ./river { Flow, Need, max_flow }

pub fn total(volumes: [Flow]) -> Int { volumes.sum(volume => Int(volume)) }

// The parts add up to the volume, and each is within its day's room. A day with room to spare never
// has less than a later day, and is at most 1 ML behind an earlier one.
pub spec fn is_shared(volume: Need, rooms: [Flow], parts: [Flow]) -> Bool {
  parts.size == rooms.size
    and total(parts) == volume
    and (every day, part in parts { part <= rooms[day] })
    and every day, part in parts {
      every other in 0..parts.size {
        if part < rooms[day] {
          parts[other] <= part + (if other < day { 1 } else { 0 })
        }
      }
    }
}

pub fn share(volume: Need, rooms: [Flow]) -> List<Flow> {
  require total(rooms) >= volume
  claim is_shared(volume, rooms, result)

  level = level_below(volume, rooms)
  var parts = List<Flow>(), odd = volume - held(rooms, level)
  for room in rooms {
    if room > level and odd > 0 {
      parts.push(level + 1)
      odd -= 1
    } else {
      parts.push(min(room, level))
    }
  }

  parts
}

// Returns what the days hold if each is filled to `level`, or as far as it has room.
fn held(rooms: [Flow], level: Flow) -> Int { rooms.sum(room => Int(min(room, level))) }

fn level_below(volume: Need, rooms: [Flow]) -> Flow {
  require total(rooms) >= volume
  claim result < max_flow and held(rooms, result) < volume <= held(rooms, result + 1)

  var low: Flow = 0, high: Flow = max_flow
  while high - low > 1 {
    middle = (low + high) / 2
    if held(rooms, middle) < volume { low = middle } else { high = middle }
  }

  low
}
