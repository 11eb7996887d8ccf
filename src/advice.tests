import random
import ./availability { Availability }
import ./calendar { Calendar }
import ./counting { Simulator }
import ./forecast { Trials }
import ./full_count_model
import ./inquiry
import ./plan { Commitment }
import ./quarter_hour_model
import ./samples { every_day, exact_plan, job_of, week_of }
import ./world { World }

fn client(hours: u16, due: Day, allowed_risk: Chance = 0) -> Commitment {
  Commitment { job: job_of("Due on {due}", [(0, 4 * hours)]), due, allowed_risk, file_order: 0 }
}

// There's one hour on each of 30 days.
fn hour_a_day(commitments: List<Commitment>, new_hours: u16) -> Plan {
  exact_plan(every_day(4, days: 30), commitments, job_of("New", [(0, 4 * new_hours)]))
}

fn earliest_safe(plan: Plan, trials: Trials = 10, seed: Int = 1) -> Day? {
  inquiry.run(World.new(plan, seed), trials, :suggest).first_safe()
}

test "the job goes first if the others can spare the time, and otherwise waits" {
  expect earliest_safe(hour_a_day([], 3)) == 2
  expect earliest_safe(hour_a_day([client(7, due: 9)], 3)) == 2
  expect earliest_safe(hour_a_day([client(8, due: 9)], 3)) == 10
  expect earliest_safe(hour_a_day([client(8, due: 9, allowed_risk: certain)], 3)) == 2
}

test "an existing client wins a tie" {
  plan = hour_a_day([client(8, due: 9, allowed_risk: certain)], 10)
  expect earliest_safe(plan) == 17
}

test "a later date can be unsafe, as it puts the job behind a large one" {
  plan = hour_a_day([client(12, due: 9, allowed_risk: certain)], 3)
  world = World.new(plan, 1)
  simulator = Simulator.new(world)
  counts = inquiry.gather(simulator, 10, :suggest).forecast(:worst)
  expect first_safe_day(plan, counts) == 2
  expect next_unsafe_day(plan, counts, 2) == 9
  expect next_unsafe_day(plan, counts, 14) is none
}

test "no date is safe if a client is over its risk already, or if the job never fits" {
  expect earliest_safe(hour_a_day([client(11, due: 9)], 1)) is none
  expect earliest_safe(hour_a_day([], 30)) == 29
  expect earliest_safe(hour_a_day([], 31)) is none
}

// Day 0 is a Monday. With the weekends off, the job fits on day 0, and so on any day that doesn't
// put it behind the client.
fn safe_workday_from(day: Day, client_hours: u16, due: Day) -> Day? {
  daily = hour_a_day([client(client_hours, due, allowed_risk: certain)], 1)
  weekdays = Availability { weekly: week_of([4, 4, 4, 4, 4, 0, 0]) }
  plan = Plan { ..daily, calendar: Calendar.new(weekdays, daily.calendar.first, 30) }
  first_safe_workday(plan, full_count_model.run(plan, 1, 1), day)
}

test "the first safe workday skips days off, and workdays that aren't safe" {
  expect safe_workday_from(4, client_hours: 1, due: 0) == 4
  expect safe_workday_from(5, client_hours: 1, due: 0) == 7
  expect safe_workday_from(5, client_hours: 7, due: 7) == 9
  expect safe_workday_from(5, client_hours: 21, due: 7) == 29
  expect safe_workday_from(5, client_hours: 22, due: 7) is none
}

test is_over_risk {
  100, 1000, 1000 => false
  101, 1000, 1000 => true
  1, 1_000_000, 0 => true
  0, 0, 0         => false
}

test is_confident {
  900, 1000, 9000             => true
  899, 1000, 9000             => false
  999_999, 1_000_000, certain => false
}

test "the earliest safe date is the first that the quarter-hour model finds safe" (seed: u32) {
  var rng = random.new(seed)
  plan = samples.any_plan(edit rng)
  trials = rng.between(1, 8)

  var expected: Day? = none
  for day in reverse 0..samples.day_count {
    counts = quarter_hour_model.count_futures(plan, trials, seed, day)
    var is_good = counts.on_time * 10_000 >= plan.confidence * trials
    for i, commitment in plan.commitments {
      if counts.late[i] * 10_000 > commitment.allowed_risk * counts.won[i] { is_good = false }
    }

    if is_good { expected = Day(day) }
  }

  expect earliest_safe(plan, trials, seed) == expected
}
