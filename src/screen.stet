// Finds, without booking anything, the futures in which a job is sure to be on time.
//
// Here time is counted in free quarter hours from the start of the plan. Take a job together with
// those ahead of it. Until it's done, each quarter hour either goes to one of them or is *idle*,
// and it can only be idle before the job starts or while it waits for feedback. So it's done by
//
//   all of their work + the idle time before its start + the most hours that its waits can span.
//
// That holds in whatever order the others are worked on, so one bound covers every place that the
// new job could have. A job whose bound passes its deadline is *in doubt*, and has to be booked to
// find out. Sums stop at the largest u16, which is taken to be past every deadline.
part proofs/bound, proofs/idleness, proofs/profile, proofs/screen, proofs/sketch

import ./calendar { Calendar }

import ./futures { Batch, Dice, RoundDice, wait_bands }
import ./plan { Job, Plan }
import ./rows { Row, Table, lanes }
import ./schedule { Step, book_job, free_before }
import ./slack { hours_before }
import ./units { Day, Quarters, total }
import ./world { World, row_counts_futures }

// A moment, or a length of time, in free quarter hours.
type Time = u16

fn time_of(quarters: Int) -> Time { Time(min(quarters, Time.max_value())) }

// The free quarter hours before each day, as far as the last one that's named in the plan.
type Timeline { calendar: ProofOnly<Calendar>, before: List<Int>, spans: Map<Int, Time> = Map() }
  claim 0 < @before.size <= 65_537
  claim every day in 0..@before.size { @before[day] == hours_before(@calendar, day) }
  claim every days, span in @spans { holds_any_run(@before, days, span) }

// The day after the last one that's named.
spec fn Timeline.end(self) -> Int { @before.size - 1 }

fn Timeline.new(plan: Plan) -> Timeline {
  claim identical(result.calendar, plan.calendar) and plan.new_job.start < result.end()
  claim result.end() <= plan.calendar.day_count
  claim every each in plan.commitments { each.due < result.end() and each.job.start < result.end() }

  var last = plan.new_job.start
  for commitment in plan.commitments { last = max(last, max(commitment.due, commitment.job.start)) }

  var before = List.filled(Int(last) + 2, 0)
  for at, workday in plan.calendar.workdays {
    invariant before.size == last + 2 and before[0] == 0
    invariant every day in 0..=last {
      before[day + 1]
        == if plan.calendar.position(day) < at { hours_on(plan.calendar, day) } else { 0 }
    }

    if workday.day > last { break }
    before[Int(workday.day) + 1] = workday.quarters
  }

  for day in 1..before.size {
    invariant every earlier in 0..day { before[earlier] == hours_before(plan.calendar, earlier) }
    invariant every later in day..before.size {
      before[later] == hours_on(plan.calendar, later - 1)
    }

    before[day] += before[day - 1]
  }

  Timeline { calendar: proof_only(plan.calendar), before }
}

fn Timeline.start_of(self, day: Int) -> Int {
  claim result == hours_before(@calendar, min(day, @end()))

  @before[min(day, @before.size - 1)]
}

// The first time at which a job would be late.
fn Timeline.late_from(self, job: Job, due: Int) -> Time {
  claim due >= @end() or result == late_time(@calendar, job.start, due)

  if due < job.start { 0 } else { time_of(@start_of(due + 1) + 1) }
}

// The most free hours that there are in this many days running.
fn Timeline.span_of(edit self, days: Int) -> Time {
  claim identical(@calendar, old @calendar) and @before == old @before
  claim days < 0 or result >= min(slack.span(@calendar, @end(), days), 65_535) by {
    prove holds_any_run(@before, min(days, @end()), result)
    if days >= 0 { runs_hold_span(self, days, result) }
  }

  length = min(days, @before.size - 1)
  if @spans.get(length) is some(span) { return span }

  var most = 0
  for end in length..@before.size { most = max(most, @before[end] - @before[end - length]) }

  @spans[length] = time_of(most)
  time_of(most)
}

// A wait whose length varies, and the most hours that it can span in each band of its draws.
type VaryingWait { round: Size, span_by_band: [Time; wait_bands] }

// What the screen needs to know of a job, worked out for each draw that it could have.
type Profile {
  start: Time,
  first_ready: Time,  // Its first round is ready by then.
  first_by_past_job: Table,
  rest_by_past_job: Table,
  least_last: Time,  // Its last round takes at least this long.
  fixed_waits: Time,
  varying_waits: List<VaryingWait>,
}

fn Profile.new(job: Job, dice: Dice, edit timeline: Timeline) -> Profile {
  proved require job.start < timeline.end()
  claim identical(timeline.calendar, old timeline.calendar)
    and timeline.before == old timeline.before
  claim result.is_for(timeline.calendar, timeline.end(), job.start, dice) by {
    unfold result.is_for(timeline.calendar, timeline.end(), job.start, dice)
  }

  spec (calendar, end) = (timeline.calendar, timeline.end())

  // A start that's too late for a lane can't be told from any other, so the job is left in doubt.
  start = time_of(timeline.start_of(job.start))
  var fixed_waits = if start == Time.max_value() { Int(start) } else { 0 }
  var varying_waits = List<VaryingWait>()
  for i, round in dice.rounds {
    invariant identical(timeline.calendar, calendar) and timeline.before == old timeline.before
    invariant fixed_waits >= if start == 65_535 { 65_535 } else { 0 }
    invariant every future in 0..1 << 32 {
      fixed_waits + banded(varying_waits, dice, future)
        >= min(spanned(calendar, end, dice, future, i), 65_535)
    }

    spec (fixed, varying) = (fixed_waits, varying_waits)
    if round.wait.shortest == round.wait.longest {
      fixed_waits += timeline.span_of(round.wait.longest)
    } else {
      span_by_band = spans_by_band(round, edit timeline)
      varying_waits.push(VaryingWait { round: i, span_by_band })
      prove varying_waits[..varying.size] == varying
    }

    prove every future in 0..1 << 32 {
      fixed_waits + banded(varying_waits, dice, future)
        >= fixed
          + banded(varying, dice, future)
          + min(slack.span(calendar, end, round.wait_in(future)), 65_535)
    }
  }

  first = dice.rounds.first_items(1)
  first_wait = first.sum(round => Int(round.wait.longest))
  past_job_count = Size(dice.past_job_count)
  last_work = work_of(dice.rounds.last_items(1), past_job_count)
  Profile {
    start,
    first_ready: time_of(timeline.start_of(job.start + first_wait)),
    first_by_past_job: Table.of(work_of(first, past_job_count)),
    rest_by_past_job: Table.of(work_of(dice.rounds[first.size..], past_job_count)),
    least_last: last_work.min() else 0,
    fixed_waits: time_of(fixed_waits),
    varying_waits,
  }
}

fn spans_by_band(round: RoundDice, edit timeline: Timeline) -> [Time; wait_bands] {
  claim identical(timeline.calendar, old timeline.calendar)
    and timeline.before == old timeline.before
  claim every future in 0..1 << 32 {
    result[round.band_in(future)]
      >= min(slack.span(timeline.calendar, timeline.end(), round.wait_in(future)), 65_535)
  }

  spec (calendar, end) = (timeline.calendar, timeline.end())
  var spans = [Time(0); wait_bands]
  for band in 0..wait_bands {
    longest = round.longest_in(band)
    spans[band] = timeline.span_of(longest)
    prove every future in 0..1 << 32 {
      if round.band_in(future) == band {
        slack.span(calendar, end, round.wait_in(future)) <= slack.span(calendar, end, longest)
      }
    } by {
      slack.span_grows(calendar, end, round.wait_in(future), longest)
    }
  }

  spans
}

// The work of some rounds together, if they go as each past job did.
fn work_of(rounds: [RoundDice], past_job_count: Size) -> List<Time> {
  claim result.size == past_job_count
  claim every past in 0..past_job_count { result[past] == min(work_like(rounds, past), 65_535) }

  var times = List<Time>()
  times.reserve(past_job_count)
  for past in 0..past_job_count {
    var work = 0
    for round in rounds { work += round.work_by_past_job.at(past) }

    times.push(time_of(work))
  }

  times
}

// A job in one batch of futures. Where it isn't won, it has no work.
type Outline { is_won: Row, first: Row, rest: Row, waits: Row }

inline fn Profile.draw(self, dice: Dice, batch: Batch) -> Outline {
  claim @has_drawn(dice, batch, result)

  var waits: Row = [@fixed_waits; lanes]
  for number, wait in @varying_waits {
    invariant every lane, future in batch.futures() {
      waits[lane] == min(@fixed_waits + banded(@varying_waits[..number], dice, future), 65_535)
    }

    bands = dice.rounds[wait.round].draw_bands(batch)
    var spans: Row = [0; lanes]
    for lane in 0..lanes {
      spans[lane] = wait.span_by_band[Int(bands[lane] & (wait_bands - 1))]
    }

    waits = rows.plus(waits, spans)
  }

  is_won = dice.draw_wins(batch)
  past_jobs = dice.draw_past_jobs(batch)
  Outline {
    is_won,
    first: rows.only_where(is_won, dice.look_up(@first_by_past_job, batch, past_jobs)),
    rest: rows.only_where(is_won, dice.look_up(@rest_by_past_job, batch, past_jobs)),
    waits,
  }
}

// To bound the idle time, time is cut into slices of this length. Shorter ones give a closer bound,
// but take longer to go through.
const slice_length = 128

// The work that's known to be ready by the start of a slice.
type TimeSlice {
  newly_ready: Row = [0; lanes],
  ready: Row = [0; lanes],  // That's the sum of `newly_ready`, from slice 1 to this one.
  // The bound for the start of this slice, before slice 0 is taken off.
  most_idle: Row = [0; lanes],
}

// Bounds the time that a set of jobs leaves idle. At an idle moment, all the work that was ready by
// then has been done, so the idle time until then is at most the moment less that work.
pub type Idleness {
  slices: List<TimeSlice> = [],
  first_stale: Size = 1,  // From this slice on, `ready` and `most_idle` are out of date.
}
  claim @first_stale >= 1 and is_cached(@slices, @first_stale)

// The work that's newly ready in each slice, in one future.
spec fn Idleness.in_lane(self, lane: Int) -> [Quarters] {
  require 0 <= lane < lanes

  column(@slices, lane)
}

pub fn Idleness.new() -> Idleness { Idleness {} }

inline fn Idleness.clear(edit self, slice_count: Size) {
  claim every lane in 0..lanes {
    every work in @in_lane(lane) { work == 0 }
  }

  @slices.grow_to(slice_count, TimeSlice {})
  for edit slice in @slices { slice.newly_ready = [0; lanes] }
  @first_stale = 1
}

// Adds work that's ready by the same time in every future.
inline fn Idleness.add_at(edit self, ready: Time, work: Row) {
  claim every lane in 0..lanes {
    adds((old self).in_lane(lane), @in_lane(lane), ready, work[lane])
  } by {
    adds_to_slice(
      (old self).in_lane(lane),
      @in_lane(lane),
      (ready + slice_length - 1) / slice_length,
      ready,
      work[lane],
    )
  }

  number = Int(ready).ceil_div(slice_length)
  if number >= @slices.size { return }

  @slices[number].newly_ready = rows.plus(@slices[number].newly_ready, work)
  if number > 0 { @first_stale = min(@first_stale, number) }
  proof stays_cached(old @slices, @slices, @first_stale)
}

inline fn Idleness.add(edit self, ready: Row, work: Row) {
  claim every lane in 0..lanes {
    adds((old self).in_lane(lane), @in_lane(lane), ready[lane], work[lane])
  } by {
    adds_to_slice(
      (old self).in_lane(lane),
      @in_lane(lane),
      ready[lane] / slice_length + 1,
      ready[lane],
      work[lane],
    )
  }

  var numbers: Row = [0; lanes]
  for lane in 0..lanes { numbers[lane] = ready[lane] / slice_length + 1 }

  first = Int(rows.least(numbers))
  for number in first..min(Int(rows.greatest(numbers)) + 1, @slices.size) {
    invariant every other in 0..@slices.size {
      every lane in 0..lanes {
        @slices[other].newly_ready[lane]
          <= (old @slices)[other].newly_ready[lane]
            + if numbers[lane] == other { work[lane] } else { 0 }
      }
    }

    var sums = @slices[number].newly_ready
    for lane in 0..lanes {
      sums[lane] = if numbers[lane] == u16(number) {
        sums[lane].saturating_add(work[lane])
      } else {
        sums[lane]
      }
    }

    @slices[number].newly_ready = sums
  }

  @first_stale = min(@first_stale, first)
  proof stays_cached(old @slices, @slices, @first_stale)
}

inline fn Idleness.before(edit self, end: Time) -> Row {
  claim every lane in 0..lanes {
    @in_lane(lane) == (old self).in_lane(lane) and result[lane] >= idle_until(@in_lane(lane), end)
  }

  if end == 0 { return [0; lanes] }

  last = Int(end - 1) / slice_length
  known = min(@first_stale - 1, last)
  var ready = @slices[known].ready, most_idle = @slices[known].most_idle
  for number in known + 1..last + 1 {
    invariant ready == @slices[number - 1].ready and most_idle == @slices[number - 1].most_idle
    invariant every other in 0..min(max(number, @first_stale), @slices.size) {
      is_up_to_date(@slices[other], old @slices, other)
    }

    most_idle = rows.larger(most_idle, rows.minus([Time(number * slice_length); lanes], ready))
    ready = rows.plus(ready, @slices[number].newly_ready)
    @slices[number].ready = ready
    @slices[number].most_idle = most_idle
  }

  @first_stale = max(@first_stale, last + 1)
  prove every lane in 0..lanes { column(@slices, lane) == column(old @slices, lane) }
  prove every lane in 0..lanes {
    idle_until(column(@slices, lane), end)
      <= max(max(most_idle[lane], end - ready[lane]) - @slices[0].newly_ready[lane], 0)
  } by {
    slices_bound_idleness(column(@slices, lane), end)
  }

  most_idle = rows.larger(most_idle, rows.minus([end; lanes], ready))
  rows.minus(most_idle, @slices[0].newly_ready)
}

// Bounds the idle time once the new job is among the others. `idle` is the bound without it, and
// `before_new` is that for the time before its first round is ready. The last idle moment either
// comes before that round, or during one of the job's waits, or after all of its work.
inline fn idle_with(new_job: Outline, idle: Row, before_new: Row) -> Row {
  after_first = rows.minus(idle, new_job.first)
  in_a_wait = rows.smaller(after_first, rows.plus(before_new, new_job.waits))
  after_all = rows.minus(after_first, new_job.rest)
  rows.larger(rows.smaller(before_new, idle), rows.larger(in_a_wait, after_all))
}

// How many futures the screen has found of each kind.
pub data Doubts {
  won: List<Size>,  // These two have a count for each commitment.
  commitments: List<Size>,
  // For each place, those in which it might not be done by the place's first day.
  new_job: List<Size>,
}

// Whether these are the counts that `were`, with those of some more futures. The wins are exact,
// and a job is in doubt at least as often as it's late, in any place.
pub spec fn Doubts.adds(self, were: Doubts, world: World, futures: [Int]) -> Bool {
  count = world.dice.size
  @fits(count)
    and were.fits(count)
    and (every i in 0..count { @won[i] - were.won[i] == world.how_often(:won(i), futures) })
    and (every i in 0..count {
      every place in 0..=count {
        @commitments[i] - were.commitments[i] >= world.how_often(:late(place, i), futures)
      }
    })
    and every place in 0..=count {
      not world.plan.is_open(place)
        or @new_job[place] - were.new_job[place]
          >= futures.size - world.how_often(world.done_first(place), futures)
    }
}

// The same for just these futures.
pub spec fn Doubts.covers(self, world: World, futures: [Int]) -> Bool {
  count = world.dice.size
  @fits(count)
    and (every i in 0..count { @won[i] == world.how_often(:won(i), futures) })
    and (every i in 0..count {
      every place in 0..=count { @commitments[i] >= world.how_often(:late(place, i), futures) }
    })
    and every place in 0..=count {
      not world.plan.is_open(place)
        or @new_job[place] >= futures.size - world.how_often(world.done_first(place), futures)
    }
}

pub spec fn Doubts.fits(self, count: Int) -> Bool {
  @won.size == count and @commitments.size == count and @new_job.size == count + 1
}

pub fn Doubts.new(plan: Plan) -> Doubts {
  zeros = List<Size>.filled(plan.commitments.size, 0)
  Doubts { won: zeros, commitments: zeros, new_job: List.filled(zeros.size + 1, 0) }
}

// How far a future has to be lived through: the new job in the first `places` places, and the first
// `commitments` commitments. Everything after those is on time.
pub data Reach { places: Size, commitments: Size }

pub spec fn Reach.is_enough(self, world: World, future: Int) -> Bool {
  count = world.dice.size
  (every i in @commitments..count {
    every place in 0..=count { not world.happens(:late(place, i), future) }
  })
    and every place in @places..=count {
      not world.plan.is_open(place) or world.happens(world.done_first(place), future)
    }
}

// A reach is kept in a lane as a grade, which is rounded up if there are too many reaches for each
// to have its own.
pub const grade_count = 128

pub type Screen {
  profiles: List<Profile>,
  new_profile: Profile,
  late_from: List<Time>,       // This is for each commitment.
  new_late_from: List<Time?>,  // This is for each place that has any days.
  slice_count: Size,
  reaches_per_grade: Int where it > 0,
  end: ProofOnly<Int>,  // The day after the last one that the plan names.
}

pub fn Screen.new(world: World) -> Screen {
  claim result.is_for(world)

  (plan, dice, new_dice) = (world.plan, world.dice[..], world.new_dice)
  var timeline = Timeline.new(plan), profiles = List<Profile>()
  spec end = timeline.end()
  for i, commitment in plan.commitments {
    invariant profiles.size == i

    profiles.push(Profile.new(commitment.job, dice[i], edit timeline))
  }

  new_profile = Profile.new(plan.new_job, new_dice, edit timeline)
  last_start = max(new_profile.first_ready, profiles.map(profile => profile.start).max() else 0)
  Screen {
    profiles,
    new_profile,
    late_from: plan.commitments.map(each => timeline.late_from(each.job, each.due)),
    new_late_from: List.filled_by(dice.size + 1, place => {
      days = plan.days_of(place)
      if days.first < days.end { timeline.late_from(plan.new_job, days.first) } else { none }
    }),
    slice_count: Int(last_start) / slice_length + 1,
    reaches_per_grade: (2 * dice.size + 1).ceil_div(grade_count - 1),
    end: proof_only(end),
  }
}

inline fn Screen.grade_of(self, reach: Reach) -> u16 {
  claim result * @reaches_per_grade >= reach.places + reach.commitments
  claim (result - 1) * @reaches_per_grade < reach.places + reach.commitments

  u16((reach.places + reach.commitments).ceil_div(@reaches_per_grade))
}

pub fn Screen.reach_of(self, grade: u16) -> Reach {
  claim result.commitments <= result.places <= result.commitments + 1
  claim result.places + result.commitments == @steps_in(grade)

  both = min(grade * @reaches_per_grade, 2 * @profiles.size + 1)
  Reach { places: both.ceil_div(2), commitments: both / 2 }
}

// Whether everything past a grade's reach is on time in a future.
pub spec fn Screen.clears(self, world: World, future: Int, grade: Int) -> Bool {
  every step in @steps_in(grade) + 1..=2 * world.dice.size + 1 { is_on_time(world, future, step) }
}

// The grade of each future's reach, and all the work that's within that reach.
pub data Findings { grades: Row = [0; lanes], loads: Row = [0; lanes] }

// Screens a batch, and adds it to `doubts`.
pub simd fn Screen.run(
  self,
  world: World,
  batch: Batch,
  edit idleness: Idleness,
  edit doubts: Doubts,
) -> Findings {
  proved require @is_for(world) and doubts.fits(world.dice.size)

  // Nothing that's late gets past the screen.
  claim every lane, future in batch.futures() { @clears(world, future, result.grades[lane]) }
  claim doubts.adds(old doubts, world, batch.futures())
  claim every grade in result.grades { grade < grade_count }

  idleness.clear(@slice_count)
  new_job = @new_profile.draw(world.new_dice, batch)
  var work = rows.plus(new_job.first, new_job.rest), findings = Findings {}
  prove every lane in 0..batch.size {
    @is_tracking(world, batch, new_job, work, idleness, 0, lane)
  } by {
    begins_tracking(self, world, batch, new_job, work, idleness, lane)
  }

  for place in 0..=@profiles.size {
    invariant every lane in 0..batch.size {
      @is_tracking(world, batch, new_job, work, idleness, place, lane)
    }

    invariant @has_noted(world, batch, findings, 2 * place)
    invariant doubts.has_counted(old doubts, world, batch.futures(), place, place)

    spec screened = idleness
    before_new = idleness.before(@new_profile.first_ready)
    if @new_late_from[place] is some(late_from) {
      done = rows.plus(work, rows.plus(before_new, new_job.waits))
      grade = @grade_of(Reach { places: place + 1, commitments: place })
      spec flags = in_doubt(done, late_from, new_job.is_won)
      prove every lane, future in batch.futures() {
        flags[lane] or is_on_time(world, future, 2 * place + 1)
      } by {
        new_job_is_screened(self, world, batch, new_job, work, screened, place, lane)
      }

      proof counts_new_job(world, batch.futures(), flags, place)
      spec were = findings
      doubts.new_job[place] += findings.note(grade, work, done, late_from, new_job.is_won)
      proof notes_step(self, world, batch, were, findings, flags, grade, 2 * place + 1)
    }

    prove @has_noted(world, batch, findings, 2 * place + 1)
    prove doubts.has_counted(old doubts, world, batch.futures(), place + 1, place)
    profile = @profiles.get(place) else break
    job = profile.draw(world.dice[place], batch)
    var idle = job.waits
    if profile.start > 0 {
      idle = rows.plus(idle, idle_with(new_job, idleness.before(profile.start), before_new))
    }

    prove every lane in 0..batch.size {
      idle[lane] >= @least_idle(world, batch, new_job, work, screened, job, place, lane)
    }

    spec worked = work
    work = rows.plus(work, rows.plus(job.first, job.rest))
    grade = @grade_of(Reach { places: place + 1, commitments: place + 1 })
    (done, late_from) = (rows.plus(work, idle), @late_from[place])
    spec flags = in_doubt(done, late_from, job.is_won)
    prove every lane, future in batch.futures() {
      flags[lane] or is_on_time(world, future, 2 * place + 2)
    } by {
      commitment_is_screened(
        self,
        world,
        batch,
        new_job,
        worked,
        screened,
        job,
        idle[lane],
        place,
        lane,
      )
    }

    proof counts_commitment(world, batch.futures(), flags, place)
    spec were = findings
    doubts.commitments[place] += findings.note(grade, work, done, late_from, job.is_won)
    proof notes_step(self, world, batch, were, findings, flags, grade, 2 * place + 2)

    proof counts_wins(world, batch.futures(), job.is_won, place)
    doubts.won[place] += rows.count_set(job.is_won)

    // The later rounds are all taken to be ready when the last one is.
    idleness.add_at(profile.first_ready, job.first)
    spec midway = idleness
    idleness.add(rows.plus(rows.minus(work, [profile.least_last; lanes]), idle), job.rest)
    prove every lane in 0..batch.size {
      @is_tracking(world, batch, new_job, work, idleness, place + 1, lane)
    } by {
      keeps_tracking(
        self,
        world,
        batch,
        new_job,
        worked,
        screened,
        job,
        idle[lane],
        midway,
        work,
        idleness,
        place,
        lane,
      )
    }
  }

  findings
}

// Notes the futures in which a job is in doubt, and returns how many there are.
inline fn Findings.note(
  edit self,
  grade: u16,
  load: Row,
  done: Row,
  late_from: Time,
  is_won: Row,
) -> Size {
  spec flags = in_doubt(done, late_from, is_won)
  claim result == rows.count_before(flags, lanes)
  claim every lane in 0..lanes {
    @grades[lane] == if flags[lane] { grade } else { (old @grades)[lane] }
  }

  for lane in 0..lanes {
    @grades[lane] = if is_in_doubt(done, late_from, is_won, lane) { grade } else { @grades[lane] }
    @loads[lane] = if is_in_doubt(done, late_from, is_won, lane) {
      load[lane]
    } else {
      @loads[lane]
    }
  }

  rows.count(lane => is_in_doubt(done, late_from, is_won, lane))
}

inline fn is_in_doubt(done: Row, late_from: Time, is_won: Row, lane: Int) -> Bool {
  (done[lane] >= late_from) & (is_won[lane] != 0)
}
