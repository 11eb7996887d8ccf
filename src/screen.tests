import random
import ./full_count_model
import ./plan { Commitment }
import ./samples { every_day, exact_plan, job_of }
import ./units { Day }

// Returns the doubts about some futures, and the reach of each.
fn screen_futures(plan: Plan, seed: Int, first: u32, size: Size) -> (Doubts, List<Reach>) {
  world = World.new(plan, seed)
  screen = Screen.new(world)
  var doubts = Doubts.new(plan), idleness = Idleness.new()
  findings = screen.run(world, Batch.from(first, size), edit idleness, edit doubts)
  (doubts, findings.grades[..size].map(grade => screen.reach_of(grade)))
}

// Whatever is late in the full-count model, in any place, was left in doubt and is within reach.
fn expect_sound(plan: Plan, seed: Int, size: Size) {
  (_, reaches) = screen_futures(plan, seed, 0, size)
  for future, reach in reaches {
    (doubts, _) = screen_futures(plan, seed, u32(future), 1)
    truth = full_count_model.run(plan, 1, seed, first: future)
    expect doubts.won == truth.won
    for place, late in truth.late_with {
      days = plan.days_of(place)
      if days.first < days.end and truth.on_time(days.first) == 0 {
        expect doubts.new_job[place] == 1 and place < reach.places
      }

      for i in 0..late.size {
        if late[i] > 0 { expect doubts.commitments[i] == 1 and i < reach.commitments }
      }
    }
  }
}

test "nothing that's late gets past the screen" (seed: u32) {
  var rng = random.new(seed)
  expect_sound(samples.any_plan(edit rng), seed, 8)
  expect_sound(samples.any_season(edit rng), seed, 24)
}

// Every day has 24 hours. Each job is given with its deadline, and allows no risk.
fn nonstop(jobs: [(Job, Day)], new_job: Job) -> Plan {
  commitments = jobs.map(((job, due)) => Commitment { job, due, allowed_risk: 0, file_order: 0 })
  exact_plan(every_day(96, days: 3000), commitments, new_job)
}

test "a job that just fits is cleared, and one more quarter hour leaves it in doubt" {
  (work, doubted) = each((u16(96), 0), (97, 1))
  plan = nonstop([(job_of("Acme", [(0, 90), (2, work)]), 3)], job_of("New", [(0, 6)]))
  expect screen_futures(plan, 1, 0, 1).0.commitments == [doubted]
}

test "work that's done long before a later start doesn't count against it" {
  early = job_of("Early", [(0, 500), (3, 500)])
  (work, doubted) = each((u16(96), 0), (97, 1))
  jobs = [(early, Day(30)), (job_of("Late", [(0, work)], start: 50), Day(50))]
  plan = nonstop(jobs, job_of("New", [(0, 300), (5, 300)]))
  expect screen_futures(plan, 1, 0, 1).0.commitments == [0, doubted]
}

test "times that are too large for a lane are left in doubt" {
  start = each(Day(0), 680, 683, 1500)
  big = job_of("Big", [(0, each(100, 40_000)), (0, 40_000)])
  jobs = [(big, Day(700)), (job_of("Next", [(0, 200)], start), start + 1)]
  expect_sound(nonstop(jobs.sorted_by(job => job.1), job_of("New", [(0, 1)])), 1, 1)
}

test "with more reaches than grades, a reach is rounded up" {
  late = each(64, 65, 66, 69)
  jobs = List.filled_by(70, i => {
    (job_of("Client {i}", [(0, 1), (if i == late { 200 } else { 0 }, 1)]), Day(10 + i))
  })

  expect_sound(nonstop(jobs, job_of("New", [(0, 1)])), 1, 1)
}

// Works through `(ready, work)` pairs as they come, and counts the idle time before `end`.
fn true_idle(work: [(Int, Int)], end: Int) -> Int {
  var now = 0, idle = 0
  for (ready, amount) in work.sorted() {
    idle += max(min(ready, end) - now, 0)
    now = max(now, ready) + amount
  }

  idle + max(end - now, 0)
}

test "the bound on idle time is never under the truth, or over it by more than a slice" (
  seed: u32,
) {
  var rng = random.new(seed), idleness = Idleness.new()
  var by_lane = List.filled(lanes, List<(Int, Int)>())
  idleness.clear(2000 / slice_length + 1)
  for _ in 0..12 {
    is_shared = rng.chance(0.4)
    var ready: Row = [u16(rng.below(2) * rng.below(2400)); lanes], work: Row = [0; lanes]
    for lane in 0..lanes {
      if not is_shared { ready[lane] += u16(rng.below(600)) }
      work[lane] = u16(rng.below(300))
      by_lane[lane].push((ready[lane], work[lane]))
    }

    if is_shared { idleness.add_at(ready[0], work) } else { idleness.add(ready, work) }

    end = rng.between(0, 2000)
    for lane, bound in idleness.before(Time(end)) {
      expect 0 <= bound - true_idle(by_lane[lane], end) <= slice_length
    }
  }
}
