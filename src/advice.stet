// Decides from the counts which dates are safe. It compares whole numbers, and never rounds.
import ./forecast { Forecast }
import ./plan { Plan }
import ./units { Chance, Day, certain }

// How many commitments come before the new job if it's due on `due`. A promise that has already
// been made wins a tie.
pub fn place_for(plan: Plan, due: Day) -> Size {
  plan.commitments.count(commitment => commitment.due <= due)
}

// A proposal's risk is counted among the futures in which it's won.
pub fn is_over_risk(late: Size, won: Size, allowed: Chance) -> Bool {
  i128(late) * certain > i128(won) * allowed
}

pub fn is_confident(on_time: Size, trials: Size, confidence: Chance) -> Bool {
  i128(on_time) * certain >= i128(trials) * confidence
}

fn meets_confidence(plan: Plan, forecast: Forecast, due: Day) -> Bool {
  is_confident(forecast.on_time(due), forecast.trials, plan.confidence)
}

fn keeps_promises(plan: Plan, forecast: Forecast, due: Day) -> Bool {
  late = forecast.late_with[place_for(plan, due)]
  for i, commitment in plan.commitments {
    if is_over_risk(late[i], forecast.won[i], commitment.allowed_risk) { return false }
  }

  true
}

pub fn is_safe(plan: Plan, forecast: Forecast, due: Day) -> Bool {
  require fits(forecast, plan)
  claim result == would_do(plan, forecast, due)

  meets_confidence(plan, forecast, due) and keeps_promises(plan, forecast, due)
}

// Once a date is past every deadline and the counts have stopped changing, the rest are all alike.
fn days_to_try(plan: Plan, forecast: Forecast) -> Size {
  last_due = plan.commitments.last()?.due else 0
  min(max(Int(last_due) + 1, forecast.on_time_by_day.size), plan.calendar.day_count)
}

// The earliest safe date, which may be a day off. Each day is tried, since a later date isn't
// always safer: it may put the job behind a large one.
pub fn first_safe_day(plan: Plan, forecast: Forecast) -> Day? {
  require fits(forecast, plan)

  // The date keeps every existing deadline within its risk, and meets the confidence.
  claim if result is some(day) {
    day < plan.calendar.day_count
      and harms_nobody(plan, forecast, day)
      and is_sure_enough(plan, forecast, day)
  }

  // No date before it would do, and there's none only if no date would.
  claim every day in 0..day_or_end(plan, result) { not would_do(plan, forecast, day) }

  for day in 0..days_to_try(plan, forecast) {
    if is_safe(plan, forecast, Day(day)) { return Day(day) }
  }

  none
}

// The date to offer, if `from` is the earliest safe date. The next workday after a safe day off
// needn't be safe itself, so each is tried.
pub fn first_safe_workday(plan: Plan, forecast: Forecast, from: Day) -> Day? {
  require fits(forecast, plan)

  claim if result is some(day) {
    from <= day and plan.calendar.is_workday(day) and would_do(plan, forecast, day)
  }

  // No workday before it would do, and there's none only if no workday would.
  claim every workday in plan.calendar.workdays {
    if from <= workday.day < day_or_end(plan, result) { not would_do(plan, forecast, workday.day) }
  }

  all_alike_from = days_to_try(plan, forecast)
  for workday in plan.calendar.workdays[plan.calendar.position_from(from)..] {
    if is_safe(plan, forecast, workday.day) { return workday.day }
    if workday.day >= all_alike_from { break }
  }

  none
}

// The first date that the job could meet, whatever that did to the others.
pub fn first_confident_day(plan: Plan, forecast: Forecast) -> Day? {
  claim if result is some(day) {
    day < plan.calendar.day_count and is_sure_enough(plan, forecast, day)
  }

  // No date before it would do, and there's none only if no date would.
  claim every day in 0..day_or_end(plan, result) { not is_sure_enough(plan, forecast, day) }

  for day in 0..days_to_try(plan, forecast) {
    if meets_confidence(plan, forecast, Day(day)) { return Day(day) }
  }

  none
}

// The first date after `safe_day` that isn't safe, for someone who'd like to round the date up.
pub fn next_unsafe_day(plan: Plan, forecast: Forecast, safe_day: Day) -> Day? {
  require fits(forecast, plan)

  claim if result is some(day) {
    safe_day < day < plan.calendar.day_count and not would_do(plan, forecast, day)
  }

  // Every date up to it is safe. If there's none, so is every later date.
  claim if would_do(plan, forecast, safe_day) {
    every day in safe_day..day_or_end(plan, result) { would_do(plan, forecast, day) }
  }

  for day in Int(safe_day) + 1..days_to_try(plan, forecast) {
    if not is_safe(plan, forecast, Day(day)) { return Day(day) }
  }

  none
}

// Whether the forecast has a count for each of the plan's commitments.
pub fn fits(forecast: Forecast, plan: Plan) -> Bool {
  size = plan.commitments.size
  forecast.won.size == size
    and forecast.late_with.size == size + 1
    and forecast.late_with.all(late => late.size == size)
}

// These say the rules in the spec's terms, and share no code with the functions above.
pub spec fn is_sure_enough(plan: Plan, forecast: Forecast, due: Int) -> Bool {
  counts = forecast.on_time_by_day
  on_time = counts.get(min(due, counts.size - 1)) else 0
  on_time * 10_000 >= plan.confidence * forecast.trials
}

spec fn harms_nobody(plan: Plan, forecast: Forecast, due: Int) -> Bool {
  require fits(forecast, plan)

  late = forecast.late_with[plan.ahead_of(due)]
  every i in 0..plan.commitments.size {
    late[i] * 10_000 <= plan.commitments[i].allowed_risk * forecast.won[i]
  }
}

pub spec fn would_do(plan: Plan, forecast: Forecast, due: Int) -> Bool {
  require fits(forecast, plan)

  is_sure_enough(plan, forecast, due) and harms_nobody(plan, forecast, due)
}

pub spec fn day_or_end(plan: Plan, day: Day?) -> Int {
  if day is some(found) { found } else { plan.calendar.day_count }
}
