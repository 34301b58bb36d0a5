// Sets the best release against two gentle ones, to show where the difference comes from.
import ./even { even_plan }
import ./outlook { Outlook }
import ./passage { yield_of }
import ./plan { Days, Plan, all_on_step, max_days }
import ./river { Flow, Need, River }
import ./sharing { spread, total }
import ./upstream { release_for }

// `gentle` meets the same need as `brisk`, and `thinned` releases the same water.
pub data Contrast { brisk: Plan, gentle: Plan, thinned: Plan }

// The gentle releases have the chosen length if that's longer than the best, and otherwise three
// times the best.
pub fn contrast_for(
  river: River,
  outlook: Outlook,
  rest: Need,
  best: Days,
  chosen: Days,
) -> Contrast? {
  claim if result is some(compared) {
    compared.brisk == even_plan(river, outlook, rest, best)
      and compared.gentle == even_plan(river, outlook, rest, compared.gentle.schedule.size)
      and compared.gentle.schedule.size > best
  }

  claim if result is some(compared) {
    compared.thinned.total.released == compared.brisk.total.released
      and compared.thinned.schedule.size == compared.gentle.schedule.size
      and compared.thinned.river == river
      and compared.thinned.outlook == outlook
      and compared.thinned.rest == rest
      and all_on_step(river, compared.thinned.schedule)
  }

  // There's a comparison whenever a longer release is possible.
  claim if best < min(rest, max_days) and even_plan(river, outlook, rest, best) is not none {
    result is not none
  }

  days = if chosen > best { chosen } else { min(min(3 * best, max_days), rest) }
  if days <= best { return none }
  brisk = try even_plan(river, outlook, rest, best)
  gentle = try even_plan(river, outlook, rest, days)
  proof total_is_on_step(river, brisk.schedule)
  shares = spread(brisk.total.released / river.step, days)
  var schedule = List<Flow>()
  for day, steps in shares {
    invariant total(schedule) == shares[..day].sum() * river.step

    schedule.push(steps * river.step)
  }

  Contrast { brisk, gentle, thinned: Plan(river, outlook, rest, schedule) }
}

proof fn total_is_on_step(river: River, schedule: [Flow]) {
  require schedule.size <= max_days and all_on_step(river, schedule)
  claim total(schedule) % river.step == 0

  if schedule.size > 0 { total_is_on_step(river, schedule[..schedule.size - 1]) }
}

// Returns the largest daily release that puts nothing in the wetland.
pub fn daily_toll(river: River, existing: Flow) -> Flow? {
  claim every release: Flow {
    if result is some(toll) {
      (yield_of(river, existing, release) == 0) == (release <= toll)
    }
  }

  claim (result is none) == every release: Flow { yield_of(river, existing, release) == 0 }

  (try release_for(river, existing, 1)) - 1
}
