import random
import ./model
import ./plain
import ./plan_file
import ./samples

const year_plan: [u8] = embed "../examples/year.plan"

fn expect_plain_counts(plan: Plan, trials: Trials, seed: Int, due: Day) {
  forecast = run(plan, trials, seed)
  without = model.count_futures(plan, trials, seed, none)
  expect forecast.won == without.won and forecast.late_without == without.late

  with_job = model.count_futures(plan, trials, seed, due)
  late = forecast.late_with[plan.commitments.count(commitment => commitment.due <= due)]
  expect late == with_job.late and forecast.on_time(due) == with_job.on_time
}

test "the counts for any date are the plain version's" (seed: u32) {
  var rng = random.new(seed)
  plan = samples.any_plan(edit rng)
  expect_plain_counts(plan, rng.between(1, 70), seed, Day(rng.below(samples.day_count)))
}

test "each future is counted once, however the batches are shared out" {
  var rng = random.new(3)
  plan = samples.any_plan(edit rng)
  expect plan.commitments.size >= 2
  expect_plain_counts(
    plan,
    each(1, 31, lanes - 1, lanes, lanes + 1, 16 * lanes, 37 * lanes + 5),
    1,
    10,
  )
}

test "the futures without the job don't depend on the job" (seed: u32) {
  var rng = random.new(seed)
  plan = samples.any_plan(edit rng)
  first = run(plan, 100, seed)
  second = run(Plan { ..plan, new_job: samples.any_plan(edit rng).new_job }, 100, seed)
  expect first.won == second.won and first.late_without == second.late_without
}

test "a job that takes no time changes nobody's count, in any place" (seed: u32) {
  var rng = random.new(seed), sample = samples.any_plan(edit rng)
  sample.new_job.rounds.clear()
  forecast = run(sample, 100, seed)
  expect forecast.late_with.all(late => late == forecast.late_without)
}

test "a busy year has the plain forecast" {
  plan = plan_file.parse(year_plan.utf8_lossy())
  expect run(plan, 70, 1) == plain.run(plan, 70, 1)
}

test "a generated plan has the plain forecast" (seed: u32) {
  var rng = random.new(seed)
  plan = samples.any_plan(edit rng)
  trials = rng.between(1, 600)
  expect run(plan, trials, seed) == plain.run(plan, trials, seed)
}
