// A daily release schedule, run down the river and judged. The page shows no schedule that hasn't
// been through here, whether it was worked out or typed in.
import ./outlook { Outlook }
import ./passage { Ledger, Passage, fits, follow, is_balanced, is_passage_of, left_at, yield_of }
import ./river { Flow, Need, River }

pub const max_days = 180

pub type Days = Int where 1 <= it <= max_days
pub type Schedule = List<Flow> where 1 <= it.size <= max_days
pub type Verdict = workable | over_limit | short | off_step

// `rest` is the part of the wetland's need that the river itself leaves for releases to supply.
pub type Plan {
  pub readonly river: River,
  pub readonly outlook: Outlook,
  pub readonly rest: Need,
  pub readonly schedule: Schedule,
  pub readonly days: List<Passage>,
  pub readonly total: Ledger,
  pub readonly verdict: Verdict,
}
  // The days are those of this schedule on the flows that it rides, and the total is theirs.
  claim @days.size == @schedule.size
  claim every at, day in @days {
    is_passage_of(@river, @outlook.flow_on(@river, at), @schedule[at], day)
  }
  claim @total.released == @schedule.sum(release => Int(release))
  claim @total.lost == @days.sum(day => day.ledger.lost)
  claim @total.wetland == @days.sum(day => day.ledger.wetland)
  // Released water equals losses, plus wetland inflow, plus what passes downstream.
  claim is_balanced(@total) and every day in @days { is_balanced(day.ledger) }
  // Nothing enters the wetland unless the river is above the threshold.
  claim every day in @days { day.flows.size == @river.stretches.size + 1 }
  claim every day in @days {
    day.ledger.wetland == 0
      or day.existing + day.flows[@river.stretches.size] > @river.inlet.threshold
  }
  // The wetland is never credited with more than its share of the released water that reaches it.
  claim every day in @days {
    day.ledger.wetland * 1000 <= (day.ledger.released - day.ledger.lost) * @river.inlet.share.units
  }
  // A schedule is workable just when it breaks no limit, the wetland gets what it needs, and the
  // gates can be set to each release.
  claim (@verdict == :workable)
    == (all_fit(@river, @outlook, @schedule)
      and @total.wetland >= @rest
      and all_on_step(@river, @schedule))
  claim (@verdict == :over_limit) == not all_fit(@river, @outlook, @schedule)
  claim (@verdict == :short) == (all_fit(@river, @outlook, @schedule) and @total.wetland < @rest)

// Every day is held to the limits, even one that releases nothing.
pub spec fn all_fit(river: River, outlook: Outlook, schedule: [Flow]) -> Bool {
  every day, release in schedule { fits(river, outlook.flow_on(river, day), release) }
}

pub spec fn all_on_step(river: River, schedule: [Flow]) -> Bool {
  every release in schedule { river.can_release(release) }
}

pub fn Plan.new(river: River, outlook: Outlook, rest: Need, schedule: Schedule) -> Plan {
  claim result.river == river and result.outlook == outlook
  claim result.rest == rest and result.schedule == schedule
  claim every at, release in schedule {
    result.days[at] == follow(river, outlook.flow_on(river, at), release)
  }

  claim result.total.wetland == range_list(0, schedule.size).sum(at => {
    Int(yield_of(river, outlook.flow_on(river, at), schedule[at]))
  })

  var days = List<Passage>(), total = Ledger { released: 0 }, is_over_limit = false
  for at, release in schedule {
    invariant is_over_limit == not all_fit(river, outlook, schedule[..at])

    day = follow(river, outlook.flow_on(river, at), release)
    if overflows(river, day) { is_over_limit = true }
    total = total.plus(day.ledger)
    days.push(day)
  }

  is_on_step = schedule.all(release => river.can_release(release))
  verdict = judge(is_over_limit, total.wetland >= rest, is_on_step)
  Plan { river, outlook, rest, schedule, days, total, verdict }
}

pub fn overflows(river: River, day: Passage) -> Bool {
  for at, stretch in river.stretches {
    if day.level_at(at) > stretch.limit { return true }
  }

  false
}

table judge(is_over_limit: Bool, is_enough: Bool, is_on_step: Bool) -> Verdict {
  true  | _     | _     => :over_limit
  false | false | _     => :short
  false | true  | false => :off_step
  false | true  | true  => :workable
}

// Returns what the wetland gets in all, from the releases and from the river itself.
pub fn Plan.supplied(self) -> Int { @total.wetland + @outlook.own_inflow(@river.inlet) }

// Returns the wetland's whole need.
pub fn Plan.need(self) -> Int { @rest + @outlook.own_inflow(@river.inlet) }

// Returns the highest flow at a gauge on any of the schedule's days, counting the existing flow.
// That needn't be on the day of the largest release.
pub fn Plan.peak_at(self, gauge: Size) -> Int {
  require gauge <= @river.stretches.size
  claim every day in @days { day.existing + day.flows[gauge] <= result }
  claim any day in @days { day.existing + day.flows[gauge] == result }

  peak = @days.max_by(day => day.level_at(gauge)) else panic("a schedule has at least one day")
  peak.level_at(gauge)
}

// Returns the position of the first day with the largest release.
pub fn Plan.largest_at(self) -> Size {
  claim result < @schedule.size
  claim every release in @schedule { release <= @schedule[result] }
  claim every at in 0..result { @schedule[at] < @schedule[result] }

  largest = @schedule.max()
  @schedule.find_where(release => release == largest) else panic("a schedule has at least one day")
}

pub fn Plan.largest_day(self) -> Passage { @days[@largest_at()] }

// Returns the position of the first day whose release the gates can't be set to.
pub fn Plan.first_off_step(self) -> Size? {
  claim (result is none) == all_on_step(@river, @schedule)
  claim if result is some(at) {
    at < @schedule.size
      and @schedule[at] % @river.step != 0
      and every earlier in 0..at { @schedule[earlier] % @river.step == 0 }
  }

  @schedule.find_where(release => not @river.can_release(release))
}

// Says whether any day takes a stretch over its limit. The red marks and the sentences go by this.
pub fn Plan.breaks_limit(self, stretch: Size) -> Bool {
  require stretch < @river.stretches.size
  claim result == any day, release in @schedule {
    @outlook.flow_on(@river, day) + left_at(@river, release, stretch)
      > @river.stretches[stretch].limit
  }

  @peak_at(stretch) > @river.stretches[stretch].limit
}

// A stretch or a day is marked as over a limit just when the verdict says that one is broken.
pub proof fn marks_agree_with_verdict(plan: Plan) {
  claim (plan.verdict == :over_limit)
    == any at in 0..plan.river.stretches.size { plan.breaks_limit(at) }
  claim (plan.verdict == :over_limit) == any day in plan.days { overflows(plan.river, day) }
}
