// Lives through some of the futures, with the new job and without it, and counts what happens.
import parallel
import ./diary { Diary }
import ./futures { Batch, DrawnJob }
import ./lineup { Lineup }
import ./pieces { CutJob }
import ./plan { Days, Plan }
import ./rows { Row, lanes }
import ./screen { Doubts, Idleness, Reach, Screen }
import ./units { Day }
import ./world { World }

// Asks for the new job to be booked in a place, and then the commitments behind it up to `end`.
pub data Order { place: Size, end: Size }

// What an order found.
pub data Outcome {
  late: List<Size>,  // This has a count for each commitment from `place` up to `end`.
  // The futures in which the new job ends on each of the place's days. The first count includes the
  // days before it, and the list stops after the last count that isn't 0.
  done_on: List<Size> = [],
}

// What every order shares: the screen's counts, and how often each commitment is late without the
// job.
pub data Baseline { doubts: Doubts, late: List<Size> }

pub fn Baseline.new(plan: Plan) -> Baseline {
  Baseline { doubts: Doubts.new(plan), late: List.filled(plan.commitments.size, 0) }
}

pub fn Baseline.add(edit self, other: Baseline) {
  add_counts(edit @doubts.won, other.doubts.won)
  add_counts(edit @doubts.commitments, other.doubts.commitments)
  add_counts(edit @doubts.new_job, other.doubts.new_job)
  add_counts(edit @late, other.late)
}

pub data Tally { baseline: Baseline, outcomes: List<Outcome> }

fn Tally.new(plan: Plan, orders: [Order]) -> Tally {
  outcomes = orders.map(order => Outcome { late: List.filled(order.end - order.place, 0) })
  Tally { baseline: Baseline.new(plan), outcomes }
}

fn Tally.add(edit self, other: Tally) {
  @baseline.add(other.baseline)
  for i, outcome in other.outcomes {
    add_counts(edit @outcomes[i].late, outcome.late)
    add_counts(edit @outcomes[i].done_on, outcome.done_on)
  }
}

pub fn add_counts(edit totals: List<Size>, counts: [Size]) {
  totals.grow_to(counts.size, 0)
  for i, count in counts { totals[i] += count }
}

// All that's needed to live through any of a plan's futures.
pub type Simulator { pub readonly world: read World, screen: Screen }
  claim @screen.is_for(@world)

pub fn Simulator.new(world: World) -> Simulator { Simulator { world, screen: Screen.new(world) } }

// The futures are shared out in this many parts, so that a slow core doesn't hold up the others.
const max_parts = 16

// Counts the futures from `first` up to `end`. The orders must be sorted by their places.
pub fn Simulator.count(self, first: Size, end: Size, orders: [Order]) -> Tally {
  batch_count = (end - first).ceil_div(lanes)
  part_count = min(batch_count, max_parts)
  tallies = parallel.filled_by(part_count, part => {
    part_first = first + batch_count * part / part_count * lanes
    part_end = min(first + batch_count * (part + 1) / part_count * lanes, end)
    var tally = Tally.new(@world.plan, orders), desk = Desk.new(@world.plan)
    for start in part_first..part_end by lineup.max_size {
      @count_lineup(start, min(start + lineup.max_size, part_end), orders, edit desk, edit tally)
    }

    tally
  })

  var total = Tally.new(@world.plan, orders)
  for tally in tallies { total.add(tally) }
  total
}

// Working memory, which is reused from one batch to the next.
type Desk {
  idleness: Idleness = Idleness.new(),
  lineup: Lineup = Lineup.new(),
  drawn: DrawnJob = DrawnJob {},
  commitments: List<CutJob>,
  new_job: CutJob = CutJob.new(),
  without: Diary,
  with_job: Diary,
}

fn Desk.new(plan: Plan) -> Desk {
  last_due = plan.commitments.last()?.due else 0
  Desk {
    commitments: plan.commitments.map(_ => CutJob.new()),
    without: Diary.new(plan.calendar, last_due),
    with_job: Diary.new(plan.calendar, last_due),
  }
}

// Screens some futures, sorts them, and then books what's still in doubt.
simd fn Simulator.count_lineup(
  self,
  first: Size,
  end: Size,
  orders: [Order],
  edit desk: Desk,
  edit tally: Tally,
) {
  require first <= end <= 1 << 32
  require tally.baseline.doubts.won.size == @world.dice.size
  require tally.baseline.doubts.commitments.size == @world.dice.size
  require tally.baseline.doubts.new_job.size == @world.dice.size + 1

  desk.lineup.restart(u32(first), end - first)
  for start in first..end by lanes {
    invariant desk.lineup.first == first and desk.lineup.grades().size == min(start, end) - first
    invariant tally.baseline.doubts.fits(@world.dice.size)

    batch = Batch.from(u32(start), end - start)
    findings = @screen.run(@world, batch, edit desk.idleness, edit tally.baseline.doubts)
    desk.lineup.add(findings, batch.size)
  }

  desk.lineup.sort()
  for number in 0..desk.lineup.batch_count() {
    (batch, grade) = desk.lineup.batch(number)
    @count_batch(batch, @screen.reach_of(grade), orders, edit desk, edit tally)
  }
}

simd fn Simulator.count_batch(
  self,
  batch: Batch,
  reach: Reach,
  orders: [Order],
  edit desk: Desk,
  edit tally: Tally,
) {
  // The batch is drawn once, and every comparison then reads the same one.
  for i, dice in @world.dice[..reach.commitments] {
    dice.draw(batch, edit desk.drawn)
    desk.commitments[i].cut(desk.drawn)
  }

  @world.new_dice.draw(batch, edit desk.drawn)
  desk.new_job.cut(desk.drawn)

  desk.without.clear()
  var next = 0
  for place in 0..reach.places {
    // Here `without` holds the commitments that are ahead of this place.
    if orders.get(next) is some(order) and order.place == place {
      edit outcome = tally.outcomes[next]
      desk.with_job.copy_from(desk.without)
      done = desk.with_job.book(@world.plan.calendar, @world.plan.new_job.start, desk.new_job)
      count_days(edit outcome.done_on, done, @world.plan.days_of(place))
      for i in place..min(order.end, reach.commitments) {
        outcome.late[i - place] += count_late(
          edit desk.with_job,
          @world.plan,
          i,
          desk.commitments[i],
        )
      }

      next += 1
    }

    if place < reach.commitments {
      job = desk.commitments[place]
      tally.baseline.late[place] += count_late(edit desk.without, @world.plan, place, job)
    }
  }

  // In the places that are left, the new job is sure to be done by the first day.
  for edit outcome in tally.outcomes[next..] {
    add_counts(edit outcome.done_on, [Size(batch.size)])
  }
}

// Books commitment `i`, and returns the number of futures in which it's late.
inline fn count_late(edit booked: Diary, plan: Plan, i: Size, job: CutJob) -> Size {
  commitment = plan.commitments[i]
  done = booked.book(plan.calendar, commitment.job.start, job)
  rows.count(lane => (done[lane] > commitment.due) & (job.is_won[lane] != 0))
}

inline fn count_days(edit counts: List<Size>, done: Row, days: Days) {
  var last: Day = 0
  for lane in 0..lanes {
    last = max(last, if done[lane] < days.end { done[lane] } else { 0 })
  }

  var before = 0
  for day in max(rows.least(done), days.first)..=max(last, days.first) {
    done_by = rows.count(lane => done[lane] <= day)
    if done_by > before {
      counts.grow_to(day - days.first + 1, 0)
      counts[day - days.first] += done_by - before
    }

    before = done_by
  }
}
