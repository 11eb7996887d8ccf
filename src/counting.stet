// Lives through some of the futures, with the new job and without it, and counts what happens.
part proofs/batch, proofs/counting

import parallel
import ./diary { Diary }
import ./futures { Batch, Dice, DrawnJob }
import ./lineup { Lineup }
import ./pieces { CutJob }
import ./plan { Days, Plan }
import ./rows { Row, lanes }
import ./schedule
import ./screen { Doubts, Idleness, Reach, Screen }
import ./units { Day }
import ./world {
  Event, World, counts_add_up, never_or_always, row_counts_futures, those_ahead_are_unaffected,
}

// Asks for the new job to be booked in a place, and then the commitments behind it up to `end`.
pub data Order { place: Size, end: Size }

pub fn Order.in_full(plan: Plan, place: Size) -> Order {
  Order { place, end: plan.commitments.size }
}

pub fn Order.job_alone(place: Size) -> Order { Order { place, end: place } }

// Whether each order is for a later place than the one before it, and is within `count`
// commitments.
pub fn are_in_order(orders: [Order], count: Size) -> Bool {
  claim if result {
    every later in 0..orders.size {
      every earlier in 0..later { orders[earlier].place < orders[later].place }
    }
  }

  orders.all(order => order.place <= order.end <= count)
    and every i in 1..orders.size { orders[i - 1].place < orders[i].place }
}

// What an order found.
pub data Outcome {
  late: List<Size>,  // This has a count for each commitment from `place` up to `end`.
  // The futures in which the new job ends on each of the place's days. The first count includes the
  // days before it, and the list stops after the last count that isn't 0.
  done_on: List<Size> = [],
}

// Whether these are the true counts for some futures.
pub spec fn Outcome.counts(self, world: World, order: Order, futures: [Int]) -> Bool {
  opaque
  order.place <= order.end <= world.dice.size
    and @late.size == order.end - order.place
    and (every i, late in @late {
      late == world.how_often(:late(order.place, order.place + i), futures)
    })
    and counts_days(@done_on, world, order.place, futures)
}

pub spec fn counts_days(done_on: [Size], world: World, place: Size, futures: [Int]) -> Bool {
  require place <= world.dice.size

  days = world.plan.days_of(place)
  every day in days.first..days.end {
    running_total(done_on, day - days.first + 1) == world.how_often(:done_by(place, day), futures)
  }
}

// The sum of the first `size` counts.
pub spec fn running_total(counts: [Size], size: Int) -> Int {
  claim result >= 0

  if size <= 0 {
    0
  } else {
    running_total(counts, size - 1) + (counts.get(size - 1) else 0)
  }
}

// What every order shares: the screen's counts, and how often each commitment is late without the
// job.
pub data Baseline { doubts: Doubts, late: List<Size> }

pub spec fn Baseline.counts(self, world: World, futures: [Int]) -> Bool {
  @doubts.covers(world, futures) and counts_late_without(@late, world, futures)
}

pub spec fn counts_late_without(late: [Size], world: World, futures: [Int]) -> Bool {
  late.size == world.dice.size and every i in 0..late.size {
    late[i] == world.how_often(:late(world.dice.size, i), futures)
  }
}

pub fn Baseline.new(plan: Plan) -> Baseline {
  Baseline { doubts: Doubts.new(plan), late: List.filled(plan.commitments.size, 0) }
}

pub fn Baseline.add(edit self, other: Baseline) {
  claim @is_sum(old self, other)

  add_counts(edit @doubts.won, other.doubts.won)
  add_counts(edit @doubts.commitments, other.doubts.commitments)
  add_counts(edit @doubts.new_job, other.doubts.new_job)
  add_counts(edit @late, other.late)
}

pub data Tally { baseline: Baseline, outcomes: List<Outcome> }

// Whether this has the true counts for some futures, each of them once.
pub spec fn Tally.counts(self, world: World, orders: [Order], futures: [Int]) -> Bool {
  @baseline.doubts.covers(world, futures) and @has_booked(world, orders, futures)
}

fn Tally.new(world: World, orders: [Order]) -> Tally {
  proved require are_in_order(orders, world.dice.size)
  claim result.counts(world, orders, [])

  outcomes = orders.map(order => Outcome { late: List.filled(order.end - order.place, 0) })
  Tally { baseline: Baseline.new(world.plan), outcomes }
}

fn Tally.add(edit self, other: Tally) {
  claim @baseline.is_sum((old self).baseline, other.baseline)
    and @outcomes.size == old @outcomes.size
  claim every i in 0..min(@outcomes.size, other.outcomes.size) {
    @outcomes[i].is_sum((old @outcomes)[i], other.outcomes[i])
  }

  @baseline.add(other.baseline)
  for i, outcome in other.outcomes {
    add_counts(edit @outcomes[i].late, outcome.late)
    add_counts(edit @outcomes[i].done_on, outcome.done_on)
  }
}

pub fn add_counts(edit totals: List<Size>, counts: [Size]) {
  claim is_sum(totals, old totals, counts)

  totals.grow_to(counts.size, 0)
  for i, count in counts { totals[i] += count }
}

// All that's needed to live through any of a plan's futures.
pub type Simulator { pub readonly world: read World, screen: Screen }
  claim @screen.is_for(@world)

pub fn Simulator.new(world: World) -> Simulator {
  claim identical(result.world, world)

  Simulator { world, screen: Screen.new(world) }
}

// The futures are shared out in this many parts, so that a slow core doesn't hold up the others.
const max_parts = 16

// Counts the futures from `first` up to `end`.
pub fn Simulator.count(self, first: Size, end: Size, orders: [Order]) -> Tally {
  require first <= end <= 1 << 32

  // allow(slow-guard): the orders are checked once in a stage.
  require are_in_order(orders, @world.dice.size)

  // Every count is over just these futures, with the new job and without it, and has each of them
  // once.
  claim result.counts(@world, orders, range_list(first, end))

  part_count = min((end - first).ceil_div(lanes), max_parts)
  bounds = part_bounds(first, end, part_count)
  tallies =
    parallel.filled_by(part_count, part => @count_part(bounds[part], bounds[part + 1], orders))

  var total = Tally.new(@world, orders)
  for part, tally in tallies {
    invariant total.counts(@world, orders, range_list(first, bounds[part]))

    spec before = total
    total.add(tally)
    proof range_list_join(first, bounds[part], bounds[part + 1])
    proof tallies_add_up(
      total,
      before,
      tally,
      @world,
      orders,
      range_list(first, bounds[part]),
      range_list(bounds[part], bounds[part + 1]),
    )
  }

  total
}

// Where each part begins, and then where the last one ends. Only that one has a batch that isn't
// full.
fn part_bounds(first: Size, end: Size, part_count: Size) -> List<Size> {
  proved require first <= end and (part_count > 0 or first == end)
  claim result.size == part_count + 1 and result[0] == first and result[part_count] == end
  claim every part in 0..part_count { first <= result[part] <= result[part + 1] <= end }

  batch_count = (end - first).ceil_div(lanes)
  var bounds = List<Size>.filled(part_count + 1, first)
  for part in 1..part_count + 1 {
    bounds[part] = min(first + batch_count * part / part_count * lanes, end)
  }

  bounds
}

fn Simulator.count_part(self, first: Size, end: Size, orders: [Order]) -> Tally {
  proved require first <= end <= 1 << 32 and are_in_order(orders, @world.dice.size)
  claim result.counts(@world, orders, range_list(first, end))

  var tally = Tally.new(@world, orders), desk = Desk.new(@world.plan)
  var start = first
  while start < end {
    invariant first <= start <= end and tally.counts(@world, orders, range_list(first, start))

    stop = min(start + lineup.max_size, end)
    @count_lineup(start, stop, orders, edit desk, edit tally, proof_only(range_list(first, start)))
    start = stop
  }

  tally
}

// Working memory, which is reused from one batch to the next.
type Desk {
  idleness: Idleness = Idleness.new(),
  lineup: Lineup = Lineup.new(),
  drawn: DrawnJob = DrawnJob {},
  commitments: List<CutJob>,
  new_job: CutJob = CutJob.new(),
  without: Diary,
  with_job: Diary,
}

fn Desk.new(plan: Plan) -> Desk {
  last_due = plan.commitments.last()?.due else 0
  Desk {
    commitments: plan.commitments.map(_ => CutJob.new()),
    without: Diary.new(plan.calendar, last_due),
    with_job: Diary.new(plan.calendar, last_due),
  }
}

// Screens some futures, sorts them, and then books what's still in doubt. They're added to a tally
// of those that it has `seen`.
simd fn Simulator.count_lineup(
  self,
  first: Size,
  end: Size,
  orders: [Order],
  edit desk: Desk,
  edit tally: Tally,
  seen: ProofOnly<[Int]>,
) {
  proved require first <= end <= 1 << 32 and are_in_order(orders, @world.dice.size)
  proved require tally.counts(@world, orders, seen)
  claim tally.counts(@world, orders, seen + range_list(first, end))

  desk.lineup.restart(u32(first), end - first)
  var start = first
  while start < end {
    invariant desk.lineup.first == first and desk.lineup.grades().size == start - first
    invariant every i, grade in desk.lineup.grades() { @screen.clears(@world, first + i, grade) }

    spec were = tally.baseline.doubts
    batch = Batch.from(u32(start), end - start)
    findings = @screen.run(@world, batch, edit desk.idleness, edit tally.baseline.doubts)
    desk.lineup.add(findings, batch.size)
    proof doubts_add_up(
      tally.baseline.doubts,
      were,
      @world,
      seen + range_list(first, start),
      batch.futures(),
    )
    start += batch.size
  }

  desk.lineup.sort()
  spec lineup = desk.lineup
  for number in 0..desk.lineup.batch_count() {
    invariant tally.has_booked(
      @world,
      orders,
      seen + lineup.futures()[..min(number * lanes, end - first)],
    )

    spec booked = seen + lineup.futures()[..number * lanes]
    (batch, grade) = desk.lineup.batch(number)
    reach = @screen.reach_of(grade)
    prove every future in batch.futures() { reach.is_enough(@world, future) } by {
      screen.reach_is_enough(@screen, @world, future, lineup.grades()[future - first], grade, reach)
    }

    @count_batch(batch, reach, orders, edit desk, edit tally, proof_only(booked))
  }

  proof any_order_will_do(tally, @world, orders, seen, range_list(first, end), lineup.futures())
}

simd fn Simulator.count_batch(
  self,
  batch: Batch,
  reach: Reach,
  orders: [Order],
  edit desk: Desk,
  edit tally: Tally,
  seen: ProofOnly<[Int]>,
) {
  proved require are_in_order(orders, @world.dice.size) and suits(reach, @world, batch)
  proved require tally.has_booked(@world, orders, seen)
  claim tally.has_booked(@world, orders, seen + batch.futures())
  claim identical(desk.lineup, old desk.lineup)
    and tally.baseline.doubts == old tally.baseline.doubts

  // The batch is drawn once, and every comparison then reads the same one.
  world = @world
  for i, dice in world.dice[..reach.commitments] {
    dice.draw(batch, edit desk.drawn)
    desk.commitments[i].cut(desk.drawn)
  }

  world.new_dice.draw(batch, edit desk.drawn)
  desk.new_job.cut(desk.drawn)

  desk.without.clear()
  proof begins_empty(desk.without, world, batch)
  var next = 0
  for place in 0..reach.places {
    // Here `without` holds the commitments that are ahead of this place.
    spec ahead = min(place, reach.commitments)

    invariant holds_first(desk.without, world, batch, world.dice.size, ahead)
    invariant every i, late in tally.baseline.late {
      late
        == (old tally).baseline.late[i]
          + if i < ahead { world.how_often(:late(world.dice.size, i), batch.futures()) } else { 0 }
    }

    invariant 0 <= next <= orders.size
      and every i, order in orders { (i < next) == (order.place < place) }
    invariant are_counted(tally.outcomes, world, orders, seen, batch.futures(), next)

    if orders.get(next) is some(order) and order.place == place {
      desk.with_job.copy_from(desk.without)
      proof copy_holds_first(desk.with_job, desk.without, world, batch, place)
      count_order(
        world,
        order,
        reach,
        desk.commitments,
        desk.new_job,
        edit desk.with_job,
        edit tally.outcomes[next],
        proof_only(batch),
        seen,
      )
      next += 1
    }

    if place < reach.commitments {
      job = desk.commitments[place]
      tally.baseline.late[place] += count_late(
        edit desk.without,
        world,
        place,
        job,
        proof_only(batch),
        proof_only(world.dice.size),
      )
    }
  }

  proof counts_rest_without(tally.baseline.late, old tally.baseline.late, world, batch, reach, seen)

  // In the places that are left, the new job is sure to be done by the first day.
  for number in next..orders.size {
    invariant are_counted(tally.outcomes, world, orders, seen, batch.futures(), number)

    spec before = tally.outcomes[number]
    add_counts(edit tally.outcomes[number].done_on, [Size(batch.size)])
    proof counts_out_of_reach(
      tally.outcomes[number],
      before,
      world,
      orders[number],
      batch,
      reach,
      seen,
    )
  }
}

// Books the new job into a diary of the commitments ahead of it, and then those behind it.
inline fn count_order(
  world: World,
  order: Order,
  reach: Reach,
  commitments: [CutJob],
  new_job: CutJob,
  edit booked: Diary,
  edit outcome: Outcome,
  batch: ProofOnly<Batch>,
  seen: ProofOnly<[Int]>,
) {
  proved require suits(reach, world, batch)
    and order.place <= min(order.end, reach.commitments)
    and order.end <= world.dice.size
  proved require are_drawn(commitments, world, batch, reach.commitments)
    and is_drawn(new_job, world.new_dice, batch)
  proved require holds_first(booked, world, batch, order.place, order.place)
  proved require outcome.counts(world, order, seen)
  claim outcome.counts(world, order, seen + batch.futures())

  (plan, place) = (world.plan, order.place)
  done = booked.book(plan.calendar, plan.new_job.start, new_job)
  proof books_new_job(booked, old booked, world, batch, new_job, done, place)
  count_days(edit outcome.done_on, done, plan.days_of(place))

  end = min(order.end, reach.commitments)
  for i in place..end {
    // The diary holds all that's ahead of commitment `i`, and nothing else.
    invariant i >= end or is_free_for(booked, world, batch, place, i)

    outcome.late[i - place] += count_late(
      edit booked,
      world,
      i,
      commitments[i],
      batch,
      proof_only(place),
    )
  }

  proof counts_within_reach(outcome, old outcome, world, order, batch, reach, done, seen)
}

// Books commitment `i`, and returns the number of futures in which it's late.
inline fn count_late(
  edit booked: Diary,
  world: World,
  i: Size,
  job: CutJob,
  batch: ProofOnly<Batch>,
  place: ProofOnly<Int>,
) -> Size {
  proved require i < world.dice.size
    and is_drawn(job, world.dice[i], batch)
    and is_free_for(booked, world, batch, place, i)
  claim holds_first(booked, world, batch, place, i + 1)
  claim result == world.how_often(:late(place, i), batch.futures())

  commitment = world.plan.commitments[i]
  done = booked.book(world.plan.calendar, commitment.job.start, job)
  proof books_commitment(booked, old booked, world, batch, job, done, place, i)
  rows.count(lane => (done[lane] > commitment.due) & (job.is_won[lane] != 0))
}

inline fn count_days(edit counts: List<Size>, done: Row, days: Days) {
  claim adds_days(counts, old counts, done, days)

  var last: Day = 0
  for lane in 0..lanes {
    invariant every earlier in 0..lane { done[earlier] <= last or done[earlier] >= days.end }

    last = max(last, if done[lane] < days.end { done[lane] } else { 0 })
  }

  (first, end) = (Int(max(rows.least(done), days.first)), Int(max(last, days.first)) + 1)
  var before = 0
  for day in first..end {
    invariant before == if day == first { 0 } else { lanes_done_by(done, day - 1) }
    invariant every each in days.first..days.end {
      running_total(counts, each - days.first + 1)
          - running_total(old counts, each - days.first + 1)
        == if each < first { 0 } else if each < day { lanes_done_by(done, each) } else { before }
    }

    done_by = count_done_by(done, Day(day))
    proof more_are_done_later(done, day - 1, day)
    if done_by > before {
      counts.grow_to(day - days.first + 1, 0)
      counts[day - days.first] += done_by - before
    }

    before = done_by
  }

  prove adds_days(counts, old counts, done, days) by {
    prove every day in days.first..days.end {
      running_total(counts, day - days.first + 1) - running_total(old counts, day - days.first + 1)
        == lanes_done_by(done, day)
    } by {
      more_are_done_later(done, end - 1, day)
    }
  }
}

inline fn count_done_by(done: Row, day: Day) -> Size {
  claim result == lanes_done_by(done, day)

  rows.count(lane => done[lane] <= day)
}
