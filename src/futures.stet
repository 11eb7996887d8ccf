// Draws what happens to a job in each future: whether it's won, how far it overruns, and how long
// its client takes to answer.
//
// There's no stream of random numbers. Each draw is a hash of the seed, the job's name and the
// future's number, so it can't depend on the other jobs, on their order or on the number of cores.
import fnv
import random
import ./rows { Row, Table, lanes }
import ./plan { History, Job, PastJob, Wait }
import ./units { Chance, Quarters, certain }

// Some futures, one for each lane. Futures are numbered by a u32.
pub type Batch {
  folded: [u32; lanes],    // Each number after the hash's first step, which all the dice can share.
  pub readonly size: u16,  // In any lanes after these, no job is won.
}

pub inline fn Batch.of(size: Size, number: fn(Int) -> u32) -> Batch {
  var folded = [u32(0); lanes]
  for lane in 0..lanes { folded[lane] = fold(number(lane)) }
  Batch { folded, size: u16(min(size, lanes)) }
}

// Up to `size` futures from `first` on. Only the spare lanes can pass the last number.
pub inline fn Batch.from(first: u32, size: Size) -> Batch {
  Batch.of(size, lane => first +% u32(lane))
}

pub data DrawnRound { wait: Row, work: Row }

// A job in one batch of futures.
pub data DrawnJob {
  is_won: Row = [0; lanes],  // Where this is 0, the job has no work.
  rounds: List<DrawnRound> = [],
}

// A round of this job could take more quarter hours than a lane can count.
pub data TooMuchWork { name: Text }

// The source of one quantity, such as a job's overrun, in every future.
type Die { inner_key: u32, outer_key: u32 }

fn Die.new(edit keys: random.Rng) -> Die {
  bits = keys.next()
  Die { inner_key: fold(u32.wrap(bits)), outer_key: u32(bits >> 32) }
}

inline fn fold(bits: u32) -> u32 { bits ^ (bits >> 16) }

type Words = [u32; lanes]

inline fn apply(edit words: Words, step: fn(u32) -> u32) {
  for lane in 0..lanes { words[lane] = step(words[lane]) }
}

// The integer hash that's known as lowbias32 is a fold, then this, and then another fold. Each step
// goes over the whole row, so that the processor has several vectors to work on at once.
inline fn scramble(edit words: Words) {
  apply(edit words, bits => bits *% 0x7feb_352d)
  apply(edit words, bits => bits ^ (bits >> 15))
  apply(edit words, bits => bits *% 0x846c_a68b)
}

// A future's number is hashed twice, once with each key. This is all of that but the last fold.
inline fn Die.unfolded_bits(self, batch: Batch) -> Words {
  var words = batch.folded
  apply(edit words, bits => bits ^ @inner_key)
  scramble(edit words)
  apply(edit words, bits => fold(bits) +% @outer_key)
  apply(edit words, bits => fold(bits))
  scramble(edit words)
  words
}

// Returns a number below `sides` for each future. It's the top 32 bits of the hash times `sides`,
// but it's worked out in 16-bit halves, of which a vector holds twice as many.
inline fn Die.roll(self, batch: Batch, sides: u16) -> Row {
  bits = @unfolded_bits(batch)
  var high: Row = [0; lanes], low: Row = [0; lanes]
  for lane in 0..lanes { high[lane] = u16(bits[lane] >> 16) }
  for lane in 0..lanes { low[lane] = u16.wrap(bits[lane]) }

  var rolls: Row = [0; lanes]
  for lane in 0..lanes {
    middle = high[lane] *% sides
    has_carry = middle +% high_half(low[lane] ^ high[lane], sides) < middle
    top = high_half(high[lane], sides)
    rolls[lane] = if has_carry { top +% 1 } else { top }
  }

  rolls
}

inline fn high_half(a: u16, b: u16) -> u16 { u16((u32(a) * u32(b)) >> 16) }

// The same for any number of sides. It returns what `value` makes of each roll.
fn Die.roll_large(self, batch: Batch, sides: u32, value: fn(u32) -> u16) -> Row {
  bits = @unfolded_bits(batch)
  rows.one_by_one(lane => value(u32((u64(fold(bits[lane])) * u64(sides)) >> 32)))
}

// The time that an estimate takes if it goes as `past` did. A quarter hour that's begun is counted.
fn overrun(estimate: Quarters, past: PastJob) -> Int {
  claim result * past.estimate >= estimate * past.actual
  claim (result - 1) * past.estimate < estimate * past.actual

  (Int(estimate) * Int(past.actual)).ceil_div(past.estimate)
}

pub type RoundDice { pub readonly wait: Wait, wait_die: Die, pub readonly work_by_past_job: Table }

// All that's needed to draw one job in any future.
pub type Dice {
  chance: Chance,
  win_die: Die,
  past_job_count: u32,
  past_job_die: Die,
  pub readonly rounds: List<RoundDice>,
}

pub fn Dice.new(job: Job, history: History, seed: Int) -> Dice {
  var keys = random.stream(seed, Int.wrap(fnv.hash_64(job.name)))
  win_die = Die.new(edit keys)
  past_job_die = Die.new(edit keys)
  var rounds = List<RoundDice>()
  for round in job.rounds {
    work_by_past_job = Table.of(history.map(past => {
      Quarters.of(overrun(round.estimate, past)) else fail TooMuchWork { name: job.name }
    }))

    rounds.push(RoundDice { wait: round.wait, wait_die: Die.new(edit keys), work_by_past_job })
  }

  Dice { chance: job.chance, win_die, past_job_count: u32(history.size), past_job_die, rounds }
}

// Fills in `job`, whose memory is reused from one batch to the next.
pub simd fn Dice.draw(self, batch: Batch, edit job: DrawnJob) {
  is_won = @draw_wins(batch)
  job.is_won = is_won
  job.rounds.truncate(@rounds.size)
  job.rounds.grow_to(@rounds.size, DrawnRound { wait: [0; lanes], work: [0; lanes] })

  // All the rounds share one past job, since a job that's harder than it looked stays so.
  past_jobs = @draw_past_jobs(batch)
  for i, round in @rounds {
    job.rounds[i].work = rows.only_where(is_won, @look_up(round.work_by_past_job, batch, past_jobs))
    job.rounds[i].wait = round.draw_waits(batch)
  }
}

pub inline fn Dice.draw_wins(self, batch: Batch) -> Row {
  var is_won: Row = [0; lanes]
  for lane in 0..lanes {
    is_won[lane] = if u16(lane) < batch.size { 1 } else { 0 }
  }

  if @chance == certain { return is_won }

  rolls = @win_die.roll(batch, certain)
  chance = u16(@chance)
  for lane in 0..lanes {
    is_won[lane] = if rolls[lane] < chance { is_won[lane] } else { 0 }
  }

  is_won
}

// A lane can't number the past jobs of a very long history, so `look_up` then draws them itself.
pub inline fn Dice.draw_past_jobs(self, batch: Batch) -> Row {
  if u16.of(@past_job_count) is some(count) { @past_job_die.roll(batch, count) } else { [0; lanes] }
}

pub inline fn Dice.look_up(self, by_past_job: Table, batch: Batch, past_jobs: Row) -> Row {
  if @past_job_count <= u16.max_value() { return by_past_job.look_up(past_jobs) }
  @past_job_die.roll_large(batch, @past_job_count, past => by_past_job.at(past))
}

inline fn RoundDice.draw_waits(self, batch: Batch) -> Row {
  (shortest, spread) = (@wait.shortest, @wait.longest - @wait.shortest)
  if spread == 0 { return [shortest; lanes] }
  if spread == u16.max_value() {
    return @wait_die.roll_large(batch, 1 << 16, days => u16(days))
  }

  var waits = @wait_die.roll(batch, spread + 1)
  for lane in 0..lanes { waits[lane] += shortest }
  waits
}

// The draws of a wait fall in this many equal bands, from the shortest to the longest. A future's
// band is quicker to find than its wait, as it's just the top bits of the hash.
pub const wait_bands = 32

const band_width = (1 << 32) / wait_bands

pub inline fn RoundDice.draw_bands(self, batch: Batch) -> Row {
  bits = @wait_die.unfolded_bits(batch)
  var bands: Row = [0; lanes]
  for lane in 0..lanes { bands[lane] = u16(bits[lane] >> 16) }

  for lane in 0..lanes { bands[lane] /= band_width >> 16 }
  bands
}

// The longest wait that a future in this band can have.
pub fn RoundDice.longest_in(self, band: Int) -> Int {
  sides = Int(@wait.longest - @wait.shortest) + 1
  @wait.shortest + ((((band + 1) * band_width - 1) * sides) >> 32)
}
