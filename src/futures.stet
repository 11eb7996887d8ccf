// Draws what happens to a job in each future: whether it's won, how far it overruns, and how long
// its client takes to answer.
//
// There's no stream of random numbers. Each draw is a hash of the seed, the job's name and the
// future's number, so it can't depend on the other jobs, on their order or on the number of cores.
import fnv
import random
import ./plan { History, Job, PastJob, Wait }
import ./units { Chance, Quarters, certain }

// How many futures are lived through side by side.
pub const lanes = 32

// One number for each of them.
pub type Row = [u16; lanes]

// Futures are numbered by a u32, and a batch is a run of `lanes` of them.
pub type Batch = Int where 0 <= it < (1 << 32) / lanes

pub data DrawnRound { wait: Row, work: Row }

// A job in one batch of futures.
pub data DrawnJob {
  is_won: Row = [0; lanes],  // Where this is 0, the job has no work.
  rounds: List<DrawnRound> = [],
}

// A round of this job could take more quarter hours than a lane can count.
pub data TooMuchWork { name: Text }

// The source of one quantity, such as a job's overrun, in every future.
type Die { inner_key: u32, outer_key: u32 }

fn Die.new(edit keys: random.Rng) -> Die {
  bits = keys.next()
  Die { inner_key: u32.wrap(bits), outer_key: u32(bits >> 32) }
}

// This is the integer hash that's known as lowbias32. It only needs 32-bit lanes.
inline fn mix(input: u32) -> u32 {
  first = (input ^ (input >> 16)) *% 0x7feb_352d
  second = (first ^ (first >> 15)) *% 0x846c_a68b
  second ^ (second >> 16)
}

// Returns a number below `sides` for each future of the batch.
simd fn Die.roll(self, batch: Batch, sides: u32) -> [u32; lanes] {
  first = u32(batch * lanes)
  var rolls = [u32(0); lanes]
  for lane in 0..lanes {
    bits = mix(mix((first | u32(lane)) ^ @inner_key) +% @outer_key)
    rolls[lane] = u32((u64(bits) * u64(sides)) >> 32)
  }

  rolls
}

// The time that an estimate takes if it goes as `past` did. A quarter hour that's begun is counted.
fn overrun(estimate: Quarters, past: PastJob) -> Int {
  claim result * past.estimate >= estimate * past.actual
  claim (result - 1) * past.estimate < estimate * past.actual

  (Int(estimate) * Int(past.actual)).ceil_div(past.estimate)
}

type RoundDice { wait: Wait, wait_die: Die, work_by_past_job: List<Quarters> }

// All that's needed to draw one job in any future.
pub type Dice {
  chance: Chance,
  win_die: Die,
  past_job_count: u32,
  past_job_die: Die,
  rounds: List<RoundDice>,
}

pub fn Dice.new(job: Job, history: History, seed: Int) -> Dice {
  var keys = random.stream(seed, Int.wrap(fnv.hash_64(job.name)))
  win_die = Die.new(edit keys)
  past_job_die = Die.new(edit keys)
  var rounds = List<RoundDice>()
  for round in job.rounds {
    work_by_past_job = history.map(past => {
      Quarters.of(overrun(round.estimate, past)) else fail TooMuchWork { name: job.name }
    })

    rounds.push(RoundDice { wait: round.wait, wait_die: Die.new(edit keys), work_by_past_job })
  }

  Dice { chance: job.chance, win_die, past_job_count: u32(history.size), past_job_die, rounds }
}

// Fills in `job`, whose memory is reused from one batch to the next.
pub simd fn Dice.draw(self, batch: Batch, edit job: DrawnJob) {
  wins = @win_die.roll(batch, certain)
  chance = u32(@chance)
  var is_won: Row = [0; lanes]
  for lane in 0..lanes {
    is_won[lane] = if wins[lane] < chance { 1 } else { 0 }
  }

  job.is_won = is_won

  // All the rounds share one past job, since a job that's harder than it looked stays so.
  past_jobs = @past_job_die.roll(batch, @past_job_count)
  job.rounds.clear()
  for round in @rounds {
    delays = round.wait_die.roll(batch, u32(round.wait.longest - round.wait.shortest) + 1)
    var wait: Row = [0; lanes], work: Row = [0; lanes]
    for lane in 0..lanes { wait[lane] = round.wait.shortest + u16(delays[lane]) }
    for lane in 0..lanes { work[lane] = round.work_by_past_job[past_jobs[lane]] }
    for lane in 0..lanes {
      work[lane] = if is_won[lane] == 1 { work[lane] } else { 0 }
    }

    job.rounds.push(DrawnRound { wait, work })
  }
}
