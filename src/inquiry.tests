import random
import ./model
import ./plain
import ./plan_file
import ./report
import ./rows { lanes }
import ./samples

const year_plan: [u8] = embed "../examples/year.plan"

fn expect_plain_counts(plan: Plan, trials: Trials, seed: Int, due: Day) {
  forecast = run(plan, trials, seed, :judge(due))
  without = model.count_futures(plan, trials, seed, none)
  expect forecast.won == without.won and forecast.late_without == without.late

  with_job = model.count_futures(plan, trials, seed, due)
  late = forecast.late_with[plan.commitments.count(commitment => commitment.due <= due)]
  expect late == with_job.late and forecast.on_time(due) == with_job.on_time
}

test "the counts for any date are the plain version's" (seed: u32) {
  var rng = random.new(seed)
  plan = samples.any_plan(edit rng)
  expect_plain_counts(plan, rng.between(1, 70), seed, Day(rng.below(samples.day_count)))
}

test "each future is counted once, however the batches are shared out" {
  var rng = random.new(3)
  plan = samples.any_plan(edit rng)
  expect plan.commitments.size >= 2
  expect_plain_counts(
    plan,
    each(1, 31, lanes - 1, lanes, lanes + 1, 16 * lanes, 37 * lanes + 5),
    1,
    10,
  )
}

test "the futures without the job don't depend on the job" (seed: u32) {
  var rng = random.new(seed)
  plan = samples.any_plan(edit rng)
  first = run(plan, 100, seed, :suggest)
  second = run(Plan { ..plan, new_job: samples.any_plan(edit rng).new_job }, 100, seed, :suggest)
  expect first.won == second.won and first.late_without == second.late_without
}

test "a job that takes no time changes nobody's count, in any place" (seed: u32) {
  var rng = random.new(seed), sample = samples.any_plan(edit rng)
  sample.new_job.rounds.clear()
  for place in open_places(sample) {
    forecast = run(sample, 100, seed, :judge(sample.days_of(place).first))
    expect forecast.late_with[place] == forecast.late_without
  }
}

fn report_of(plan: Plan, forecast: Forecast, question: Question) -> report.Report {
  report.write(plan, answer.Answer.of(plan, forecast, question))
}

// Both reports are the plain version's, and no count is better than the true one.
fn expect_plain_reports(plan: Plan, trials: Trials, seed: Int, due: Day) {
  truth = plain.run(plan, trials, seed)
  suggested = run(plan, trials, seed, :suggest)
  judged = run(plan, trials, seed, :judge(due))
  expect report_of(plan, suggested, :suggest) == report_of(plan, truth, :suggest)
  expect report_of(plan, judged, :judge(due)) == report_of(plan, truth, :judge(due))

  for forecast in [suggested, judged] {
    expect forecast.won == truth.won and forecast.late_without == truth.late_without
    for place, counts in truth.late_with {
      for i, late in counts { expect forecast.late_with[place][i] >= late }
    }

    for day in 0..min(plan.calendar.day_count, 500) {
      expect forecast.on_time(Day(day)) <= truth.on_time(Day(day))
    }
  }
}

test "a busy year has the plain version's reports" {
  expect_plain_reports(plan_file.parse(year_plan.utf8_lossy()), 300, 1, 200)
}

test "a small plan has the plain version's reports" (seed: u32) {
  var rng = random.new(seed)
  plan = samples.any_plan(edit rng)
  expect_plain_reports(plan, rng.between(1, 600), seed, Day(rng.below(samples.day_count)))
}

test "a season has the plain version's reports" (seed: u32) {
  var rng = random.new(seed)
  plan = samples.any_season(edit rng)
  expect_plain_reports(plan, rng.between(1, 700), seed, Day(rng.below(plan.calendar.day_count)))
}

test "a count is dropped once it has shown that a place is unsafe" {
  plan = plan_file.parse(year_plan.utf8_lossy())
  forecast = run(plan, 2500, 1, :suggest)
  last = plan.commitments.size - 1
  expect forecast.late_with[10][last]
    > run(plan, 2500, 1, :judge(plan.days_of(10).first)).late_with[10][last]
}
