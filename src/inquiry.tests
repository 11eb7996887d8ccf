import random
import ./forecast { Forecast }
import ./full_count_model
import ./plan { Plan }
import ./plan_file
import ./quarter_hour_model
import ./report
import ./rows { lanes }
import ./samples

const year_plan: [u8] = embed "../examples/year.plan"

// The counts that the guesses lead to. They must settle the question, or a run would be slow.
fn counts_for(plan: Plan, trials: Trials, seed: Int, question: Question) -> Forecast {
  world = World.new(plan, seed)
  simulator = Simulator.new(world)
  evidence = gather(simulator, trials, question)
  expect settled(evidence, question) is not none
  evidence.forecast(:worst)
}

fn expect_quarter_hour_counts(plan: Plan, trials: Trials, seed: Int, due: Day) {
  forecast = counts_for(plan, trials, seed, :judge(due))
  without = quarter_hour_model.count_futures(plan, trials, seed, none)
  expect forecast.won == without.won and forecast.late_without == without.late

  with_job = quarter_hour_model.count_futures(plan, trials, seed, due)
  late = forecast.late_with[plan.commitments.count(commitment => commitment.due <= due)]
  expect late == with_job.late and forecast.on_time(due) == with_job.on_time
}

test "the counts for any date are the quarter-hour model's" (seed: u32) {
  var rng = random.new(seed)
  plan = samples.any_plan(edit rng)
  expect_quarter_hour_counts(plan, rng.between(1, 70), seed, Day(rng.below(samples.day_count)))
}

test "each future is counted once, however the batches are shared out" {
  var rng = random.new(3)
  plan = samples.any_plan(edit rng)
  expect plan.commitments.size >= 2
  expect_quarter_hour_counts(
    plan,
    each(1, 31, lanes - 1, lanes, lanes + 1, 16 * lanes, 37 * lanes + 5),
    1,
    10,
  )
}

test "the futures without the job don't depend on the job" (seed: u32) {
  var rng = random.new(seed)
  plan = samples.any_plan(edit rng)
  first = counts_for(plan, 100, seed, :suggest)
  second =
    counts_for(Plan { ..plan, new_job: samples.any_plan(edit rng).new_job }, 100, seed, :suggest)
  expect first.won == second.won and first.late_without == second.late_without
}

test "a job that takes no time changes nobody's count, in any place" (seed: u32) {
  var rng = random.new(seed), sample = samples.any_plan(edit rng)
  sample.new_job.rounds.clear()
  for place in sample.open_places() {
    forecast = counts_for(sample, 100, seed, :judge(sample.days_of(place).first))
    expect forecast.late_with[place] == forecast.late_without
  }
}

fn report_of(plan: Plan, forecast: Forecast, question: Question) -> report.Report {
  report.write(plan, Answer.of(plan, forecast, question))
}

// Both reports are the full-count model's, and no count is better than the true one.
fn expect_full_count_reports(plan: Plan, trials: Trials, seed: Int, due: Day) {
  truth = full_count_model.run(plan, trials, seed)
  suggested = counts_for(plan, trials, seed, :suggest)
  judged = counts_for(plan, trials, seed, :judge(due))
  expect report_of(plan, suggested, :suggest) == report_of(plan, truth, :suggest)
  expect report_of(plan, judged, :judge(due)) == report_of(plan, truth, :judge(due))

  for forecast in [suggested, judged] {
    expect forecast.won == truth.won and forecast.late_without == truth.late_without
    for place, counts in truth.late_with {
      for i, late in counts { expect forecast.late_with[place][i] >= late }
    }

    for day in 0..min(plan.calendar.day_count, 500) {
      expect forecast.on_time(Day(day)) <= truth.on_time(Day(day))
    }
  }
}

test "a busy year has the full-count model's reports" {
  expect_full_count_reports(plan_file.parse(year_plan.utf8_lossy()), 300, 1, 200)
}

test "a small plan has the full-count model's reports" (seed: u32) {
  var rng = random.new(seed)
  plan = samples.any_plan(edit rng)
  expect_full_count_reports(plan, rng.between(1, 600), seed, Day(rng.below(samples.day_count)))
}

test "a season has the full-count model's reports" (seed: u32) {
  var rng = random.new(seed)
  plan = samples.any_season(edit rng)
  expect_full_count_reports(
    plan,
    rng.between(1, 700),
    seed,
    Day(rng.below(plan.calendar.day_count)),
  )
}

test "with deadlines on days off, the offer is the full-count model's first safe workday" (
  seed: u32,
) {
  var rng = random.new(seed)
  plan = samples.any_season_with_breaks(edit rng)
  trials = rng.between(1, 700)
  truth = full_count_model.run(plan, trials, seed)
  found = Answer.of(plan, counts_for(plan, trials, seed, :suggest), :suggest)
  expect found == Answer.of(plan, truth, :suggest)

  days = List.filled_by(plan.calendar.day_count, day => Day(day))
  safe = days.filter(day => advice.is_safe(plan, truth, day))
  workday = safe.first_where(day => plan.calendar.workdays.any(each => each.day == day))
  :suggestion(suggestion) = found.finding else panic("that was the question")
  expect suggestion.offer?.day == (workday else safe.first())
}

// The proofs are about runs that finish, so this is mainly a search for a panic.
test "a plan at the limits has the full-count model's reports" (seed: u32) {
  set_time_limit(120s)
  var rng = random.new(seed)
  week = samples.extreme_week(edit rng)
  plan = samples.any_extreme(edit rng, week, [1, 300, 3000, 3000, 36_525][rng.below(5)])
  expect_full_count_reports(plan, rng.between(1, 6), seed, Day(rng.below(plan.calendar.day_count)))
}

test "the verdict on one date is the full-count model's" (seed: u32) {
  var rng = random.new(seed)
  plan = if rng.chance(0.5) { samples.any_plan(edit rng) } else { samples.any_season(edit rng) }
  trials = rng.between(1, 300)
  (truth, world) = (full_count_model.run(plan, trials, seed), World.new(plan, seed))

  // The verdict is likeliest to be wrong where it changes.
  turn = advice.first_safe_day(plan, truth) else 0
  for due in [turn, Day(max(turn, 1) - 1), Day(rng.below(plan.calendar.day_count))] {
    expect is_safe(world, trials, due) == advice.is_safe(plan, truth, due)
  }
}

test "a count is dropped once it has shown that a place is unsafe" {
  plan = plan_file.parse(year_plan.utf8_lossy())
  forecast = counts_for(plan, 2500, 1, :suggest)
  last = plan.commitments.size - 1
  expect forecast.late_with[10][last]
    > counts_for(plan, 2500, 1, :judge(plan.days_of(10).first)).late_with[10][last]
}

test "if the guesses are for another question, or there are none, the answer is still right" (
  seed: u32,
) {
  var rng = random.new(seed)
  plan = samples.any_season(edit rng)
  (trials, due) = (rng.between(1, 700), Day(rng.below(plan.calendar.day_count)))
  truth = full_count_model.run(plan, trials, seed)
  world = World.new(plan, seed)
  simulator = Simulator.new(world)

  var misled = gather(simulator, trials, :judge(due))
  expect conclude(simulator, edit misled, :suggest) == Answer.of(plan, truth, :suggest)

  var bare = Evidence.new(world, trials)
  for stage in 0..bare.ends.size - 1 {
    (first, end) = bare.futures_of(stage)
    bare.add(stage, [], simulator.count(first, end, []))
  }

  expect conclude(simulator, edit bare, :judge(due)) == Answer.of(plan, truth, :judge(due))
}
