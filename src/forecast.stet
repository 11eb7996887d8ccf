// Lives through every future, with the new job and without it, and counts what happens.
//
// The new job's deadline only matters through its *place*: how many commitments are worked on ahead
// of it. So trying each place once answers for every date.
import parallel
import ./diary { Diary }
import ./futures { Batch, Dice, DrawnJob }
import ./plan { Plan }
import ./rows { Row, lanes }
import ./units { Day }

pub type Trials = Int where 1 <= it <= 1 << 32

// How many futures ended in each way.
pub data Forecast {
  trials: Trials,
  won: List<Size>,  // These two have a count for each commitment.
  late_without: List<Size>,
  // The same with the new job in each place: one ahead of each commitment, and one after them all.
  late_with: List<List<Size>>,
  // For each day, the futures in which the new job is on time if that's its deadline. The last
  // count also stands for every later day.
  on_time_by_day: List<Size>,
}

pub fn Forecast.on_time(self, due: Day) -> Size {
  @on_time_by_day.get(due) else (@on_time_by_day.last() else 0)
}

// The batches are shared out in this many parts, so that a slow core doesn't hold up the others.
const max_parts = 16

pub fn run(plan: Plan, trials: Trials, seed: Int) -> Forecast {
  dice = plan.commitments.map(commitment => Dice.new(commitment.job, plan.history, seed))
  new_dice = Dice.new(plan.new_job, plan.history, seed)
  batch_count = trials.ceil_div(lanes)
  part_count = min(batch_count, max_parts)
  tallies = parallel.filled_by(part_count, part => {
    var tally = Tally.new(dice.size), batch = Futures { commitments: dice.map(_ => DrawnJob {}) }
    var diaries = Diaries {}
    for number in batch_count * part / part_count..batch_count * (part + 1) / part_count {
      batch.draw(dice, new_dice, number, trials)
      tally.add_batch(plan, batch, edit diaries)
    }

    tally
  })

  var total = Tally.new(dice.size)
  for tally in tallies { total.add(tally) }
  total.into_forecast(plan, trials)
}

// One batch of futures. It's drawn once, and every comparison then reads the same one.
type Futures {
  commitments: List<DrawnJob>,
  new_job: DrawnJob = DrawnJob {},
  counted: u16 = 0,  // The last batch may have lanes to spare.
}

fn Futures.draw(edit self, dice: [Dice], new_dice: Dice, number: Int, trials: Trials) {
  batch = Batch.from(u32(number * lanes))
  for i, edit job in @commitments { dice[i].draw(batch, edit job) }
  new_dice.draw(batch, edit @new_job)
  @counted = u16(min(trials - number * lanes, lanes))
}

// Working memory, which is reused from one batch to the next.
type Diaries { without: Diary = Diary.new(), with_job: Diary = Diary.new() }

type Tally {
  won: List<Size>,
  late_without: List<Size>,
  // For each place, the lateness of the commitments behind the new job. Those ahead of it are
  // booked before it is, so they go exactly as they do without it.
  late_behind: List<List<Size>>,
  done_on: List<List<Size>>,  // For each place, the futures in which the new job ends on each day.
}

fn Tally.new(commitment_count: Size) -> Tally {
  Tally {
    won: List.filled(commitment_count, 0),
    late_without: List.filled(commitment_count, 0),
    late_behind: List.filled_by(
      commitment_count + 1,
      place => List.filled(commitment_count - place, 0),
    ),
    done_on: List.filled(commitment_count + 1, []),
  }
}

simd fn Tally.add_batch(edit self, plan: Plan, batch: Futures, edit diaries: Diaries) {
  diaries.without.clear()
  for place in 0..=plan.commitments.size {
    // Here `without` holds the commitments that are ahead of this place.
    diaries.with_job.copy_from(diaries.without)
    done = diaries.with_job.book(plan.calendar, plan.new_job.start, batch.new_job)
    count_days(edit @done_on[place], done[..batch.counted])
    for i in place..plan.commitments.size {
      @late_behind[place][i - place] += book_commitment(edit diaries.with_job, plan, batch, i)
    }

    if place < plan.commitments.size {
      @late_without[place] += book_commitment(edit diaries.without, plan, batch, place)
      @won[place] += count_lanes(batch.commitments[place].is_won, batch.counted)
    }
  }
}

// Returns the number of futures in which it's late.
inline fn book_commitment(edit booked: Diary, plan: Plan, batch: Futures, i: Size) -> Size {
  commitment = plan.commitments[i]
  done = booked.book(plan.calendar, commitment.job.start, batch.commitments[i])
  is_won = batch.commitments[i].is_won
  var is_late: Row = [0; lanes]
  for lane in 0..lanes {
    is_late[lane] = if done[lane] > commitment.due { is_won[lane] } else { 0 }
  }

  count_lanes(is_late, batch.counted)
}

inline fn count_lanes(flags: Row, counted: u16) -> Size {
  rows.count(lane => (flags[lane] != 0) & (u16(lane) < counted))
}

fn count_days(edit counts: List<Size>, days: [Day]) {
  for day in days {
    if day == diary.never_done { continue }
    if day >= counts.size { counts.grow_to(day + 1, 0) }
    counts[day] += 1
  }
}

fn Tally.add(edit self, other: Tally) {
  add_counts(edit @won, other.won)
  add_counts(edit @late_without, other.late_without)
  for place, counts in other.late_behind { add_counts(edit @late_behind[place], counts) }
  for place, counts in other.done_on { add_counts(edit @done_on[place], counts) }
}

fn add_counts(edit totals: List<Size>, counts: [Size]) {
  if totals.size < counts.size { totals.grow_to(counts.size, 0) }
  for i, count in counts { totals[i] += count }
}

fn Tally.into_forecast(take self, plan: Plan, trials: Trials) -> Forecast {
  var late_with = List<List<Size>>(), on_time_by_day = List<Size>()
  for place, behind in @late_behind {
    late_with.push(@late_without[..place] + behind)

    done_on = @done_on[place]
    end = plan.commitments.get(place)?.due else max(done_on.size, on_time_by_day.size + 1)
    var on_time: Size = 0
    for day in 0..end {
      on_time += done_on.get(day) else 0
      if day == on_time_by_day.size { on_time_by_day.push(on_time) }
    }
  }

  Forecast { trials, won: @won, late_without: @late_without, late_with, on_time_by_day }
}
