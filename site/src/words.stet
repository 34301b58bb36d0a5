// How the page words its figures.
import time { Date }
import zone
import ./forecast { BadLine }
import ./plan { Plan, all_on_step, marks_agree_with_verdict }
import ./river { Percent, River }
import ./scenario { Scenario }
import ./standing { Standing }

pub fn ml(volume: Int) -> Text { "{volume.with_commas()} ML" }

pub fn ml_a_day(flow: Int) -> Text { "{ml(flow)}/day" }

pub fn days(count: Int) -> Text { count.with_noun("day", "days") }

pub fn percent(part: Percent) -> Text {
  if part.units % 10 == 0 { "{part.units / 10}%" } else { "{part}%" }
}

pub fn date(day: Date) -> Text { zone.format("%a %-d %b", day.start_of_day()) }

pub fn day_and_month(day: Date) -> Text { zone.format("%-d %b", day.start_of_day()) }

pub fn date_with_year(day: Date) -> Text { "{date(day)} {day.year}" }

pub fn bad_line(line: BadLine) -> Text { "Line {line.number} {line.fault.reason}." }

pub fn stretch_name(river: River, at: Size) -> Text {
  name = river.stretches[at].name.trim()
  if name.is_empty() { "Stretch {at + 1}" } else { name }
}

// Describes a schedule, as in "1,098 to 1,100 ML/day for 3 days".
pub fn schedule(plan: Plan) -> Text {
  high = plan.largest_day().ledger.released
  low = plan.schedule.min() else panic("a schedule has at least one day")
  from = if low == high { "" } else { "{low.with_commas()} to " }
  "{from}{ml_a_day(high)} for {days(plan.schedule.size)}"
}

pub fn badge(standing: Standing) -> Text {
  match standing {
    :more_by(extra) => "{ml(extra)} more than it needs to use"
    :less_by(saved) => "{ml(saved)} less than the recommended one"
    :least => "Least water"
    :least_even => "Least water for an even schedule"
    :least_even_from_start => "Least water for an even schedule from this start"
  }
}

// Names the first day with the largest release, as in "day 2 (leaving Sat 2 Mar)".
pub fn largest_day(scenario: Scenario, plan: Plan) -> Text {
  at = plan.largest_at()
  "day {at + 1} (leaving {date(scenario.leaves_on(at))})"
}

// Returns a sentence for each thing that stops a plan from being workable.
pub fn problems(plan: Plan) -> List<Text> {
  claim result.is_empty() == (plan.verdict == :workable)
  claim result.size
    == range_list(0, plan.river.stretches.size).count(at => plan.breaks_limit(at))
      + (if plan.total.wetland < plan.rest { 1 } else { 0 })
      + (if all_on_step(plan.river, plan.schedule) { 0 } else { 1 })

  proof marks_agree_with_verdict(plan)
  var found = List<Text>()
  for at, stretch in plan.river.stretches {
    invariant found.is_empty() == every earlier in 0..at { not plan.breaks_limit(earlier) }
    invariant found.size == range_list(0, at).count(earlier => plan.breaks_limit(earlier))

    if not plan.breaks_limit(at) { continue }
    peak = plan.peak_at(at)
    name = stretch_name(plan.river, at)
    found.push("{name} would carry {ml_a_day(peak)}, and its limit is {ml_a_day(stretch.limit)}.")
  }

  got = plan.supplied()
  if got < plan.need() {
    found.push("The wetland gets {ml(got)}, which is {ml(plan.need() - got)} short.")
  }

  if plan.first_off_step() is some(at) {
    found.push("Day {at + 1}'s release isn't a multiple of {ml(plan.river.step)}.")
  }

  found
}

// Says why there's no schedule at all, not even one that breaks a limit.
pub fn why_unreachable(river: River) -> Text {
  if river.inlet.share == 0 { return "The inlet's share is 0%, so it takes no water." }
  if river.stretches.find_where(stretch => stretch.loss == 100) is some(at) {
    return "{stretch_name(river, at)} loses all the water that's released."
  }

  "It would take a release of more than 1,000,000 ML/day."
}
