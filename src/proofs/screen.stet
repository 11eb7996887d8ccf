// Why the screen's grades and counts cover all that's late.
//
// The screen takes a plan in *steps*, from 1 on. Step 2p + 1 is the new job in place p, and the
// next is commitment p.
part of screen

pub spec fn Screen.is_for(self, world: World) -> Bool {
  (plan, count) = (world.plan, world.dice.size)
  0 < @end <= plan.calendar.day_count
    and @profiles.size == count
    and @late_from.size == count
    and @new_late_from.size == count + 1
    and (grade_count - 1) * @reaches_per_grade >= 2 * count + 1
    and @new_profile.is_for(plan.calendar, @end, plan.new_job.start, world.new_dice)
    and (every i, each in plan.commitments {
      each.due < @end
        and @profiles[i].is_for(plan.calendar, @end, each.job.start, world.dice[i])
        and @late_from[i] == late_time(plan.calendar, each.job.start, each.due)
    })
    and every place in 0..=count {
      if @new_late_from[place] is some(time) {
        time == late_time(plan.calendar, plan.new_job.start, plan.days_of(place).first)
      } else {
        not plan.is_open(place)
      }
    }
}

// How many steps a grade reaches.
pub spec fn Screen.steps_in(self, grade: Int) -> Int {
  min(grade * @reaches_per_grade, 2 * @profiles.size + 1)
}

pub spec fn is_on_time(world: World, future: Int, step: Int) -> Bool {
  opaque
  if not (1 <= step <= 2 * world.dice.size + 1) { return true }
  i = (step - 1) / 2
  if step % 2 == 1 {
    return not world.plan.is_open(i) or world.happens(world.done_first(i), future)
  }

  every place in 0..=world.dice.size { not world.happens(:late(place, i), future) }
}

// The reach of a grade is enough for any future that has that grade or a lower one.
pub proof fn reach_is_enough(
  screen: Screen,
  world: World,
  future: Int,
  own: Int,
  grade: Int,
  reach: Reach,
) {
  require screen.is_for(world), screen.clears(world, future, own), own <= grade
  require reach.commitments <= reach.places <= reach.commitments + 1
  require reach.places + reach.commitments == screen.steps_in(grade)
  claim reach.is_enough(world, future)

  count = world.dice.size
  prove every i in reach.commitments..count {
    every place in 0..=count { not world.happens(:late(place, i), future) }
  } by {
    prove is_on_time(world, future, 2 * i + 2)
  }

  prove every place in reach.places..=count {
    not world.plan.is_open(place) or world.happens(world.done_first(place), future)
  } by {
    prove is_on_time(world, future, 2 * place + 1)
  }
}

spec fn in_doubt(done: Row, late_from: Time, is_won: Row) -> [Bool] {
  opaque

  claim result.size == lanes
  claim every lane in 0..lanes {
    result[lane] == (done[lane] >= late_from and is_won[lane] != 0)
  }

  range_list(0, lanes).map(lane => done[lane] >= late_from and is_won[lane] != 0)
}

// Whether the grades cover all that's late in the first `steps` steps.
spec fn Screen.has_noted(self, world: World, batch: Batch, findings: Findings, steps: Int) -> Bool {
  (every grade in findings.grades { grade < grade_count })
    and every lane, future in batch.futures() {
      every step in @steps_in(findings.grades[lane]) + 1..=steps { is_on_time(world, future, step) }
    }
}

proof fn notes_step(
  screen: Screen,
  world: World,
  batch: Batch,
  were: Findings,
  findings: Findings,
  flags: [Bool],
  grade: u16,
  step: Int,
) {
  require screen.is_for(world), screen.has_noted(world, batch, were, step - 1), flags.size == lanes
  require (grade - 1) * screen.reaches_per_grade < step <= grade * screen.reaches_per_grade
  require step <= 2 * world.dice.size + 1
  require every lane in 0..lanes {
    findings.grades[lane] == if flags[lane] { grade } else { were.grades[lane] }
  }

  require every lane, future in batch.futures() { flags[lane] or is_on_time(world, future, step) }
  claim screen.has_noted(world, batch, findings, step)
}

// Whether the first `places` places and `commitments` commitments have been counted, and no others.
spec fn Doubts.has_counted(
  self,
  were: Doubts,
  world: World,
  futures: [Int],
  places: Int,
  commitments: Int,
) -> Bool {
  count = world.dice.size
  @fits(count)
    and were.fits(count)
    and (every i in 0..count {
      @won[i] - were.won[i] == if i < commitments { world.how_often(:won(i), futures) } else { 0 }
    })
    and (every i in 0..count {
      every place in 0..=count {
        @commitments[i] - were.commitments[i]
          >= if i < commitments { world.how_often(:late(place, i), futures) } else { 0 }
      }
    })
    and every place in 0..=count {
      @new_job[place] - were.new_job[place]
        >= if place < places and world.plan.is_open(place) {
          futures.size - world.how_often(world.done_first(place), futures)
        } else {
          0
        }
    }
}

proof fn counts_new_job(world: World, futures: [Int], flags: [Bool], place: Int) {
  require futures.size <= lanes == flags.size, 0 <= place <= world.dice.size
  require every lane, future in futures { flags[lane] or is_on_time(world, future, 2 * place + 1) }
  claim not world.plan.is_open(place)
    or rows.count_before(flags, lanes)
      >= futures.size - world.how_often(world.done_first(place), futures)

  if world.plan.is_open(place) {
    row_counts_futures(world, world.done_first(place), futures, flags)
  }
}

proof fn counts_commitment(world: World, futures: [Int], flags: [Bool], i: Int) {
  require futures.size <= lanes == flags.size, 0 <= i < world.dice.size
  require every lane, future in futures { flags[lane] or is_on_time(world, future, 2 * i + 2) }
  claim every place in 0..=world.dice.size {
    rows.count_before(flags, lanes) >= world.how_often(:late(place, i), futures)
  } by {
    row_counts_futures(world, :late(place, i), futures, flags)
  }
}

proof fn counts_wins(world: World, futures: [Int], is_won: Row, i: Int) {
  require futures.size <= lanes, 0 <= i < world.dice.size
  require every lane in 0..lanes {
    is_won[lane] == Int(lane < futures.size and world.dice[i].is_won(futures[lane]))
  }

  claim rows.count_before(rows.set_in(is_won), lanes) == world.how_often(:won(i), futures)

  row_counts_futures(world, :won(i), futures, rows.set_in(is_won))
}

spec fn Screen.ledger(
  self,
  world: World,
  batch: Batch,
  new_job: Outline,
  work: Row,
  idleness: Idleness,
  has_new: Bool,
  lane: Int,
) -> Ledger {
  require 0 <= lane < batch.size

  steps = world.new_dice.steps(batch.futures()[lane])
  Ledger {
    new_job: @new_profile.sketch(world.plan.new_job.start, steps, new_job, lane),
    has_new,
    work: work[lane],
    ready: idleness.in_lane(lane),
  }
}

spec fn Screen.sketch(self, world: World, batch: Batch, job: Outline, i: Int, lane: Int) -> Sketch {
  require 0 <= lane < batch.size, 0 <= i < world.dice.size, i < @profiles.size

  @profiles[i].sketch(
    world.plan.commitments[i].job.start,
    world.dice[i].steps(batch.futures()[lane]),
    job,
    lane,
  )
}

spec fn Screen.least_idle(
  self,
  world: World,
  batch: Batch,
  new_job: Outline,
  work: Row,
  idleness: Idleness,
  job: Outline,
  i: Int,
  lane: Int,
) -> Int {
  require 0 <= lane < batch.size, 0 <= i < world.dice.size, i < @profiles.size

  @ledger(world, batch, new_job, work, idleness, false, lane)
    .idle_of(@sketch(world, batch, job, i, lane))
}

// Whether a lane's ledger holds after `count` commitments, in every place of the new job.
spec fn Screen.is_tracking(
  self,
  world: World,
  batch: Batch,
  new_job: Outline,
  work: Row,
  idleness: Idleness,
  count: Int,
  lane: Int,
) -> Bool {
  opaque

  require 0 <= lane < batch.size, count <= world.dice.size

  every place in 0..=world.dice.size {
    free = world.free_after(batch.futures()[lane], place, count)
    @ledger(world, batch, new_job, work, idleness, place < count, lane)
      .holds(world.plan.calendar, @end, free)
  }
}

proof fn begins_tracking(
  screen: Screen,
  world: World,
  batch: Batch,
  new_job: Outline,
  work: Row,
  idleness: Idleness,
  lane: Int,
) {
  require 0 <= lane < batch.size,
    screen.is_for(world),
    screen.new_profile.has_drawn(world.new_dice, batch, new_job)
  require work[lane] == min(new_job.first[lane] + new_job.rest[lane], 65_535)
  require every ready in idleness.in_lane(lane) { ready == 0 }
  claim screen.is_tracking(world, batch, new_job, work, idleness, 0, lane)

  (calendar, future) = (world.plan.calendar, batch.futures()[lane])
  sketch_is_true(
    screen.new_profile, calendar, screen.end, world.plan.new_job.start, world.new_dice, batch,
    new_job, lane,
  )
  ledger_begins(
    screen.ledger(world, batch, new_job, work, idleness, false, lane),
    calendar,
    screen.end,
  )
}

proof fn new_job_is_screened(
  screen: Screen,
  world: World,
  batch: Batch,
  new_job: Outline,
  work: Row,
  idleness: Idleness,
  place: Int,
  lane: Int,
) {
  require 0 <= lane < batch.size, 0 <= place <= world.dice.size, screen.is_for(world)
  require screen.is_tracking(world, batch, new_job, work, idleness, place, lane)

  spec (future, due) = (batch.futures()[lane], world.plan.days_of(place).first)
  claim world.new_dice.is_won(future)
  claim is_on_time(world, future, 2 * place + 1)
    or work[lane]
        + idle_until(idleness.in_lane(lane), screen.new_profile.first_ready)
        + new_job.waits[lane]
      >= late_time(world.plan.calendar, world.plan.new_job.start, due)

  ledger = screen.ledger(world, batch, new_job, work, idleness, false, lane)
  late_new_job_is_doubted(
    ledger,
    world.plan.calendar,
    screen.end,
    world.free_after(future, place, place),
    due,
  )
}

// The ledger also holds of what's free for commitment `i`, where the new job may have just been
// booked.
proof fn holds_for_commitment(
  screen: Screen,
  world: World,
  batch: Batch,
  new_job: Outline,
  work: Row,
  idleness: Idleness,
  place: Int,
  i: Int,
  lane: Int,
) {
  require 0 <= lane < batch.size, 0 <= place <= world.dice.size, 0 <= i < world.dice.size
  require screen.is_tracking(world, batch, new_job, work, idleness, i, lane)

  spec (calendar, future) = (world.plan.calendar, batch.futures()[lane])
  claim screen.ledger(world, batch, new_job, work, idleness, place <= i, lane)
    .holds(calendar, screen.end, world.free_for(future, place, i))

  ledger = screen.ledger(world, batch, new_job, work, idleness, place < i, lane)
  if place == i {
    books_new_job(ledger, calendar, screen.end, world.free_after(future, place, i))
  }
}

proof fn commitment_is_screened(
  screen: Screen,
  world: World,
  batch: Batch,
  new_job: Outline,
  work: Row,
  idleness: Idleness,
  job: Outline,
  idle: Time,
  i: Int,
  lane: Int,
) {
  require 0 <= lane < batch.size, 0 <= i < world.dice.size, screen.is_for(world)
  require screen.is_tracking(world, batch, new_job, work, idleness, i, lane)
  require screen.profiles[i].has_drawn(world.dice[i], batch, job)
  require idle >= screen.least_idle(world, batch, new_job, work, idleness, job, i, lane)

  spec future = batch.futures()[lane]
  spec is_doubted = job.is_won[lane] != 0
    and work[lane] + job.first[lane] + job.rest[lane] + idle >= screen.late_from[i]
  claim is_doubted or is_on_time(world, future, 2 * i + 2)

  (calendar, commitment) = (world.plan.calendar, world.plan.commitments[i])
  sketch_is_true(
    screen.profiles[i],
    calendar,
    screen.end,
    commitment.job.start,
    world.dice[i],
    batch,
    job,
    lane,
  )
  prove every place in 0..=world.dice.size {
    is_doubted or not world.happens(:late(place, i), future)
  } by {
    holds_for_commitment(screen, world, batch, new_job, work, idleness, place, i, lane)
    ledger = screen.ledger(world, batch, new_job, work, idleness, place <= i, lane)
    sketch = screen.sketch(world, batch, job, i, lane)
    late_commitment_is_doubted(
      ledger,
      calendar,
      screen.end,
      world.free_for(future, place, i),
      sketch,
      idle,
      commitment.due,
    )
  }
}

proof fn keeps_tracking(
  screen: Screen,
  world: World,
  batch: Batch,
  new_job: Outline,
  work: Row,
  idleness: Idleness,
  job: Outline,
  idle: Time,
  midway: Idleness,
  next_work: Row,
  next: Idleness,
  i: Int,
  lane: Int,
) {
  require 0 <= lane < batch.size, 0 <= i < world.dice.size, screen.is_for(world)
  require screen.is_tracking(world, batch, new_job, work, idleness, i, lane)
  require screen.profiles[i].has_drawn(world.dice[i], batch, job)

  spec sketch = screen.sketch(world, batch, job, i, lane)

  require screen.ledger(world, batch, new_job, work, idleness, false, lane).leads_to(
    screen.ledger(world, batch, new_job, next_work, next, false, lane),
    sketch,
    idle,
    midway.in_lane(lane),
  )

  claim screen.is_tracking(world, batch, new_job, next_work, next, i + 1, lane)

  (calendar, future) = (world.plan.calendar, batch.futures()[lane])
  sketch_is_true(
    screen.profiles[i],
    calendar,
    screen.end,
    sketch.start,
    world.dice[i],
    batch,
    job,
    lane,
  )
  prove every place in 0..=world.dice.size {
    screen.ledger(world, batch, new_job, next_work, next, place < i + 1, lane)
      .holds(calendar, screen.end, world.free_after(future, place, i + 1))
  } by {
    holds_for_commitment(screen, world, batch, new_job, work, idleness, place, i, lane)
    before = screen.ledger(world, batch, new_job, work, idleness, place <= i, lane)
    after = screen.ledger(world, batch, new_job, next_work, next, place <= i, lane)
    books_commitment(
      before,
      after,
      calendar,
      screen.end,
      world.free_for(future, place, i),
      sketch,
      idle,
      midway.in_lane(lane),
    )
  }
}
