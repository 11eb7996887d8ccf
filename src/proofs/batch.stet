// Why booking a batch counts what happens in its futures.
part of counting

spec fn suits(reach: Reach, world: World, batch: Batch) -> Bool {
  reach.commitments <= reach.places <= reach.commitments + 1
    and reach.commitments <= world.dice.size
    and every future in batch.futures() { reach.is_enough(world, future) }
}

spec fn is_drawn(job: CutJob, dice: Dice, batch: Batch) -> Bool {
  (every lane in 0..lanes {
    (job.is_won[lane] != 0) == (lane < batch.size and dice.is_won(batch.futures()[lane]))
  })
    and every lane, future in batch.futures() {
      not dice.is_won(future) or futures.steps_in(job.drawn.rounds, lane) == dice.steps(future)
    }
}

spec fn are_drawn(jobs: [CutJob], world: World, batch: Batch, count: Int) -> Bool {
  count <= min(jobs.size, world.dice.size)
    and every i in 0..count { is_drawn(jobs[i], world.dice[i], batch) }
}

// Whether the outcomes before `next` have counted a batch's futures, and the rest only those
// `seen`.
spec fn are_counted(
  outcomes: [Outcome],
  world: World,
  orders: [Order],
  seen: [Int],
  futures: [Int],
  next: Int,
) -> Bool {
  outcomes.size == orders.size and every i, order in orders {
    if i < next {
      outcomes[i].counts(world, order, seen + futures)
    } else {
      outcomes[i].counts(world, order, seen)
    }
  }
}

// Whether a diary holds the first `count` commitments, and the new job if its place is among them.
spec fn holds_first(booked: Diary, world: World, batch: Batch, place: Int, count: Int) -> Bool {
  count <= world.dice.size and every lane, future in batch.futures() {
    booked.in_lane(world.plan.calendar, lane) == world.free_after(future, place, count)
  }
}

spec fn is_free_for(booked: Diary, world: World, batch: Batch, place: Int, i: Int) -> Bool {
  i <= world.dice.size and every lane, future in batch.futures() {
    booked.in_lane(world.plan.calendar, lane) == world.free_for(future, place, i)
  }
}

proof fn begins_empty(booked: Diary, world: World, batch: Batch) {
  spec calendar = world.plan.calendar

  require every lane in 0..lanes { booked.in_lane(calendar, lane) == calendar.hours() }

  claim holds_first(booked, world, batch, world.dice.size, 0)
}

proof fn copy_holds_first(booked: Diary, without: Diary, world: World, batch: Batch, place: Int) {
  spec calendar = world.plan.calendar

  require holds_first(without, world, batch, world.dice.size, place)
  require every lane in 0..lanes {
    booked.in_lane(calendar, lane) == without.in_lane(calendar, lane)
  }

  claim holds_first(booked, world, batch, place, place)

  prove every future in batch.futures() {
    world.free_after(future, place, place) == world.free_after(future, world.dice.size, place)
  } by {
    those_ahead_are_unaffected(world, future, place, world.dice.size, place)
  }
}

spec fn late_in(done: Row, due: Day, is_won: Row) -> [Bool] {
  opaque

  claim result.size == lanes
    and every lane in 0..lanes { result[lane] == (done[lane] > due and is_won[lane] != 0) }

  range_list(0, lanes).map(lane => done[lane] > due and is_won[lane] != 0)
}

proof fn books_commitment(
  booked: Diary,
  was: Diary,
  world: World,
  batch: Batch,
  job: CutJob,
  done: Row,
  place: Int,
  i: Int,
) {
  require 0 <= i < world.dice.size,
    is_drawn(job, world.dice[i], batch),
    is_free_for(was, world, batch, place, i)

  spec (calendar, commitment) = (world.plan.calendar, world.plan.commitments[i])

  require every lane in 0..lanes {
    booked.has_booked(was, calendar, commitment.job.start, job, done, lane)
  }

  spec flags = late_in(done, commitment.due, job.is_won)
  claim holds_first(booked, world, batch, place, i + 1)
  claim rows.count_before(flags, lanes) == world.how_often(:late(place, i), batch.futures())

  prove every lane, future in batch.futures() {
    booked.in_lane(calendar, lane) == world.free_after(future, place, i + 1)
      and flags[lane] == world.happens(:late(place, i), future)
  }

  row_counts_futures(world, :late(place, i), batch.futures(), flags)
}

spec fn done_in(done: Row, day: Int) -> [Bool] {
  opaque

  claim result.size == lanes and every lane in 0..lanes { result[lane] == (done[lane] <= day) }

  range_list(0, lanes).map(lane => done[lane] <= day)
}

spec fn lanes_done_by(done: Row, day: Int) -> Int { rows.count_before(done_in(done, day), lanes) }

proof fn more_are_done_later(done: Row, day: Int, other: Int) {
  claim if every each in done { each > day or each <= other } {
    0 <= lanes_done_by(done, day) <= lanes_done_by(done, other)
  }

  claim if every each in done { each > day } { lanes_done_by(done, day) == 0 }
}

spec fn adds_days(counts: [Size], had: [Size], done: Row, days: Days) -> Bool {
  every day in days.first..days.end {
    running_total(counts, day - days.first + 1) - running_total(had, day - days.first + 1)
      == lanes_done_by(done, day)
  }
}

// Whether `done` has the day on which the new job is done in each future.
spec fn ends_new_job(done: Row, world: World, batch: Batch, place: Int) -> Bool {
  every day in 0..schedule.never_done {
    lanes_done_by(done, day) == world.how_often(:done_by(place, day), batch.futures())
  }
}

proof fn books_new_job(
  booked: Diary,
  was: Diary,
  world: World,
  batch: Batch,
  job: CutJob,
  done: Row,
  place: Size,
) {
  require is_drawn(job, world.new_dice, batch), holds_first(was, world, batch, place, place)

  spec (calendar, start) = (world.plan.calendar, world.plan.new_job.start)

  require every lane in 0..lanes { booked.has_booked(was, calendar, start, job, done, lane) }

  claim is_free_for(booked, world, batch, place, place) and ends_new_job(done, world, batch, place)

  prove every day in 0..schedule.never_done {
    lanes_done_by(done, day) == world.how_often(:done_by(place, day), batch.futures())
  } by {
    row_counts_futures(world, :done_by(place, day), batch.futures(), done_in(done, day))
  }
}

proof fn none_is_late_out_of_reach(world: World, batch: Batch, reach: Reach, place: Int) {
  require suits(reach, world, batch), 0 <= place <= world.dice.size
  claim every i in reach.commitments..world.dice.size {
    world.how_often(:late(place, i), batch.futures()) == 0
  } by {
    never_or_always(world, :late(place, i), batch.futures())
  }
}

proof fn counts_rest_without(
  late: [Size],
  had: [Size],
  world: World,
  batch: Batch,
  reach: Reach,
  seen: [Int],
) {
  require suits(reach, world, batch), counts_late_without(had, world, seen), late.size == had.size
  require every i, count in late {
    count
      == had[i]
        + if i < reach.commitments {
          world.how_often(:late(world.dice.size, i), batch.futures())
        } else {
          0
        }
  }

  claim counts_late_without(late, world, seen + batch.futures())

  counts_add_up(world, seen, batch.futures())
  none_is_late_out_of_reach(world, batch, reach, world.dice.size)
}

proof fn counts_within_reach(
  outcome: Outcome,
  had: Outcome,
  world: World,
  order: Order,
  batch: Batch,
  reach: Reach,
  done: Row,
  seen: [Int],
) {
  require suits(reach, world, batch), had.counts(world, order, seen), order.place <= world.dice.size
  require ends_new_job(done, world, batch, order.place)
  require adds_days(outcome.done_on, had.done_on, done, world.plan.days_of(order.place))
  require outcome.late.size == had.late.size and every i, late in outcome.late {
    late
      == had.late[i]
        + if order.place + i < reach.commitments {
          world.how_often(:late(order.place, order.place + i), batch.futures())
        } else {
          0
        }
  }

  claim outcome.counts(world, order, seen + batch.futures())

  // The earlier counts are true, and those that are out of reach have nothing to add.
  unfold had.counts(world, order, seen)
  counts_add_up(world, seen, batch.futures())
  none_is_late_out_of_reach(world, batch, reach, order.place)
  prove counts_days(outcome.done_on, world, order.place, seen + batch.futures())
}

proof fn counts_out_of_reach(
  outcome: Outcome,
  had: Outcome,
  world: World,
  order: Order,
  batch: Batch,
  reach: Reach,
  seen: [Int],
) {
  require suits(reach, world, batch), had.counts(world, order, seen), order.place >= reach.places
  require outcome.late == had.late, is_sum(outcome.done_on, had.done_on, [Size(batch.size)])
  claim outcome.counts(world, order, seen + batch.futures())

  // The earlier counts are true, and in this batch the new job is done by the place's first day.
  unfold had.counts(world, order, seen)
  counts_add_up(world, seen, batch.futures())
  none_is_late_out_of_reach(world, batch, reach, order.place)
  days = world.plan.days_of(order.place)
  prove every day in days.first..days.end {
    running_total(outcome.done_on, day - days.first + 1)
      == world.how_often(:done_by(order.place, day), seen + batch.futures())
  } by {
    never_or_always(world, :done_by(order.place, day), batch.futures())
    adds_to_one(outcome.done_on, had.done_on, 0, batch.size, day - days.first + 1)
  }
}
