// Draws what happens to a job in each future: whether it's won, how far it overruns, and how long
// its client takes to answer.
//
// There's no stream of random numbers. Each draw is a hash of the seed, the job's name and the
// future's number, so it can't depend on the other jobs, on their order or on the number of cores.
import fnv
import random
import ./rows { Row, Table, lanes }
import ./plan { History, Job, PastJob, Round, Wait }
import ./schedule { Step }
import ./units { Chance, Quarters, certain }

// Some futures, one for each lane. Futures are numbered by a u32.
pub type Batch {
  folded: [u32; lanes],    // Each number after the hash's first step, which all the dice can share.
  pub readonly size: u16,  // In any lanes after these, no job is won.
}
  claim @size <= lanes

// The numbers of the futures, lane by lane.
pub spec fn Batch.futures(self) -> [Int] {
  opaque

  claim result.size == @size and every future in result { 0 <= future < 1 << 32 }
  claim every lane in 0..result.size { result[lane] == fold(@folded[lane]) }

  range_list(0, @size).map(lane => Int(fold(@folded[lane])))
}

pub inline fn Batch.of(size: Size, number: fn(Int) -> u32) -> Batch {
  claim result.size == min(size, lanes)
  claim every lane in 0..result.size { result.futures()[lane] == number(lane) }

  var folded = [u32(0); lanes]
  for lane in 0..lanes { folded[lane] = fold(number(lane)) }
  Batch { folded, size: u16(min(size, lanes)) }
}

// Up to `size` futures from `first` on. Only the spare lanes can pass the last number.
pub inline fn Batch.from(first: u32, size: Size) -> Batch {
  claim if first + size <= 1 << 32 {
    result.futures() == range_list(first, first + min(size, lanes))
  }

  Batch.of(size, lane => first +% u32(lane))
}

pub data DrawnRound { wait: Row, work: Row }

// A job in one batch of futures.
pub data DrawnJob {
  is_won: Row = [0; lanes],  // Where this is 0, the job has no work.
  rounds: List<DrawnRound> = [],
}

// The rounds in one lane.
pub spec fn steps_in(rounds: [DrawnRound], lane: Int) -> [Step] {
  require 0 <= lane < lanes

  rounds.map(round => Step { wait: round.wait[lane], work: round.work[lane] })
}

// Whether each round has some work in just the lanes that win the job.
pub spec fn DrawnJob.works_where_won(self) -> Bool {
  every lane in 0..lanes {
    @is_won[lane] <= 1 and every round in @rounds { (round.work[lane] > 0) == (@is_won[lane] != 0) }
  }
}

// A round of this job could take more quarter hours than a lane can count.
pub data TooMuchWork { name: Text }

// The source of one quantity, such as a job's overrun, in every future.
type Die { inner_key: u32, outer_key: u32 }

fn Die.new(edit keys: random.Rng) -> Die {
  bits = keys.next()
  Die { inner_key: fold(u32.wrap(bits)), outer_key: u32(bits >> 32) }
}

inline fn fold(bits: u32) -> u32 {
  claim result ^ (result >> 16) == bits

  bits ^ (bits >> 16)
}

spec fn scrambled(bits: u32) -> u32 {
  product = bits *% 0x7feb_352d
  (product ^ (product >> 15)) *% 0x846c_a68b
}

spec fn Die.unfolded(self, future: Int) -> u32 {
  opaque
  scrambled(fold(fold(scrambled(fold(u32.wrap(future % (1 << 32))) ^ @inner_key)) +% @outer_key))
}

// What a die with so many sides shows in one future. It depends on nothing but the future's number.
spec fn Die.face(self, future: Int, sides: Int) -> Int {
  opaque

  claim sides <= 0 or 0 <= result < sides

  fold(@unfolded(future)) * sides / (1 << 32)
}

type Words = [u32; lanes]

inline fn apply(edit words: Words, step: fn(u32) -> u32) {
  for lane in 0..lanes { words[lane] = step(words[lane]) }
}

// The integer hash that's known as lowbias32 is a fold, then this, and then another fold. Each step
// goes over the whole row, so that the processor has several vectors to work on at once.
inline fn scramble(edit words: Words) {
  apply(edit words, bits => bits *% 0x7feb_352d)
  apply(edit words, bits => bits ^ (bits >> 15))
  apply(edit words, bits => bits *% 0x846c_a68b)
}

// A future's number is hashed twice, once with each key. This is all of that but the last fold.
inline fn Die.unfolded_bits(self, batch: Batch) -> Words {
  claim every lane in 0..batch.size { result[lane] == @unfolded(batch.futures()[lane]) }

  var words = batch.folded
  apply(edit words, bits => bits ^ @inner_key)
  scramble(edit words)
  apply(edit words, bits => fold(bits) +% @outer_key)
  apply(edit words, bits => fold(bits))
  scramble(edit words)
  words
}

// Returns a number below `sides` for each future. It's the top 32 bits of the hash times `sides`,
// but it's worked out in 16-bit halves, of which a vector holds twice as many.
inline fn Die.roll(self, batch: Batch, sides: u16) -> Row {
  claim every lane in 0..batch.size { result[lane] == @face(batch.futures()[lane], sides) }

  bits = @unfolded_bits(batch)
  var high: Row = [0; lanes], low: Row = [0; lanes]
  for lane in 0..lanes { high[lane] = u16(bits[lane] >> 16) }
  for lane in 0..lanes { low[lane] = u16.wrap(bits[lane]) }

  var rolls: Row = [0; lanes]
  for lane in 0..lanes { rolls[lane] = scale(high[lane], low[lane], sides) }

  prove every lane in 0..batch.size { rolls[lane] == @face(batch.futures()[lane], sides) } by {
    word = bits[lane]
    prove fold(word)
      == Int(u16(word >> 16)) * 65_536 + Int(u16.wrap(word) ^ u16(word >> 16)) by bits
  }

  rolls
}

// Folds a hash that's given in halves, and scales it to a number below `sides`.
inline fn scale(high: u16, low: u16, sides: u16) -> u16 {
  claim result == (high * 65_536 + (low ^ high)) * sides / (1 << 32)

  middle = high *% sides
  has_carry = middle +% high_half(low ^ high, sides) < middle
  top = high_half(high, sides)
  if has_carry { top +% 1 } else { top }
}

inline fn high_half(a: u16, b: u16) -> u16 { u16((u32(a) * u32(b)) >> 16) }

// The same for any number of sides.
fn Die.roll_large(self, batch: Batch, sides: u32) -> Words {
  claim every lane, future in batch.futures() { result[lane] == @face(future, sides) }

  bits = @unfolded_bits(batch)
  var rolls: Words = [0; lanes]
  for lane in 0..lanes {
    rolls[lane] = u32((u64(fold(bits[lane])) * u64(sides)) >> 32)
  }

  prove every lane, future in batch.futures() { rolls[lane] == @face(future, sides) } by {
    unfold @face(future, sides)
  }

  rolls
}

// The time that an estimate takes if it goes as `past` did. A quarter hour that's begun is counted.
fn overrun(estimate: Quarters, past: PastJob) -> Int {
  claim result * past.estimate >= estimate * past.actual
  claim (result - 1) * past.estimate < estimate * past.actual

  (Int(estimate) * Int(past.actual)).ceil_div(past.estimate)
}

pub type RoundDice { pub readonly wait: Wait, wait_die: Die, pub readonly work_by_past_job: Table }

// All that's needed to draw one job in any future.
pub type Dice {
  pub readonly chance: Chance,
  win_die: Die,
  pub readonly past_job_count: u32,
  past_job_die: Die,
  pub readonly rounds: List<RoundDice>,
}
  claim @past_job_count > 0
  claim every round in @rounds {
    every past_job in 0..@past_job_count { round.work_like(past_job) > 0 }
  }

pub spec fn Dice.is_won(self, future: Int) -> Bool { @win_die.face(future, certain) < @chance }

// Which past job it goes like.
pub spec fn Dice.past_job(self, future: Int) -> Int { @past_job_die.face(future, @past_job_count) }

pub spec fn RoundDice.wait_in(self, future: Int) -> Int {
  claim @wait.shortest <= result <= @wait.longest

  @wait.shortest + @wait_die.face(future, @wait.longest - @wait.shortest + 1)
}

pub spec fn RoundDice.work_like(self, past_job: Int) -> Int {
  @work_by_past_job.value(past_job) else 0
}

// The job's rounds in one future. It has none if it isn't won.
pub spec fn Dice.steps(self, future: Int) -> [Step] {
  opaque

  claim result.size == if @is_won(future) { @rounds.size } else { 0 }
  claim every i in 0..result.size {
    result[i].wait == @rounds[i].wait_in(future)
      and result[i].work == @rounds[i].work_like(@past_job(future))
      and result[i].work > 0
  }

  if not @is_won(future) { return [] }
  @rounds.map(round => Step {
    wait: round.wait_in(future),
    work: round.work_like(@past_job(future)),
  })
}

// Whether these dice have the job's chance and waits, and the overruns of the past jobs.
pub spec fn Dice.is_for(self, job: Job, history: History) -> Bool {
  @chance == job.chance
    and @past_job_count == history.size
    and @rounds.size == job.rounds.size
    and every i, round in job.rounds { @rounds[i].is_for(round, history) }
}

pub spec fn RoundDice.is_for(self, round: Round, history: History) -> Bool {
  @wait == round.wait
    and every i, past in history { @work_like(i) == overrun(round.estimate, past) }
}

pub fn Dice.new(job: Job, history: History, seed: Int) -> Dice {
  claim if succeeds { result.is_for(job, history) }

  var keys = random.stream(seed, Int.wrap(fnv.hash_64(job.name)))
  win_die = Die.new(edit keys)
  past_job_die = Die.new(edit keys)
  var rounds = List<RoundDice>()
  for number, round in job.rounds {
    invariant rounds.size == number
    invariant every i in 0..number { rounds[i].is_for(job.rounds[i], history) }

    work_by_past_job = Table.of(history.map(past => {
      Quarters.of(overrun(round.estimate, past)) else fail TooMuchWork { name: job.name }
    }))

    rounds.push(RoundDice { wait: round.wait, wait_die: Die.new(edit keys), work_by_past_job })
  }

  Dice { chance: job.chance, win_die, past_job_count: u32(history.size), past_job_die, rounds }
}

// Fills in `job`, whose memory is reused from one batch to the next.
pub simd fn Dice.draw(self, batch: Batch, edit job: DrawnJob) {
  claim job.works_where_won()
  claim every lane in 0..lanes {
    (job.is_won[lane] != 0) == (lane < batch.size and @is_won(batch.futures()[lane]))
  }

  // A lane has the draws of its future's number, whichever batch and lane that's in.
  claim every lane, future in batch.futures() {
    if @is_won(future) { steps_in(job.rounds, lane) == @steps(future) }
  }

  is_won = @draw_wins(batch)
  job.is_won = is_won
  job.rounds.truncate(@rounds.size)
  job.rounds.grow_to(@rounds.size, DrawnRound { wait: [0; lanes], work: [0; lanes] })

  // All the rounds share one past job, since a job that's harder than it looked stays so.
  past_jobs = @draw_past_jobs(batch)
  for i, round in @rounds {
    invariant job.is_won == is_won and job.rounds.size == @rounds.size
    invariant every earlier in 0..i {
      every lane in 0..lanes {
        if is_won[lane] != 0 {
          job.rounds[earlier].work[lane]
              == @rounds[earlier].work_like(@past_job(batch.futures()[lane]))
            and job.rounds[earlier].wait[lane] == @rounds[earlier].wait_in(batch.futures()[lane])
        } else {
          job.rounds[earlier].work[lane] == 0
        }
      }
    }

    job.rounds[i].work = rows.only_where(is_won, @look_up(round.work_by_past_job, batch, past_jobs))
    job.rounds[i].wait = round.draw_waits(batch)
  }
}

pub inline fn Dice.draw_wins(self, batch: Batch) -> Row {
  claim every lane in 0..lanes {
    result[lane] == Int(lane < batch.size and @is_won(batch.futures()[lane]))
  }

  var is_won: Row = [0; lanes]
  for lane in 0..lanes {
    is_won[lane] = if u16(lane) < batch.size { 1 } else { 0 }
  }

  if @chance == certain { return is_won }

  rolls = @win_die.roll(batch, certain)
  chance = u16(@chance)
  for lane in 0..lanes {
    is_won[lane] = if rolls[lane] < chance { is_won[lane] } else { 0 }
  }

  is_won
}

// A lane can't number the past jobs of a very long history, so `look_up` then draws them itself.
pub inline fn Dice.draw_past_jobs(self, batch: Batch) -> Row {
  claim @are_past_jobs(result, batch)

  if u16.of(@past_job_count) is some(count) { @past_job_die.roll(batch, count) } else { [0; lanes] }
}

pub spec fn Dice.are_past_jobs(self, row: Row, batch: Batch) -> Bool {
  @past_job_count > 65_535
    or every lane, future in batch.futures() { row[lane] == @past_job(future) }
}

pub inline fn Dice.look_up(self, by_past_job: Table, batch: Batch, past_jobs: Row) -> Row {
  proved require @are_past_jobs(past_jobs, batch)
  claim every lane, future in batch.futures() {
    if by_past_job.value(@past_job(future)) is some(value) { result[lane] == value }
  }

  if @past_job_count <= u16.max_value() { return by_past_job.look_up(past_jobs) }
  rolls = @past_job_die.roll_large(batch, @past_job_count)
  rows.one_by_one(lane => by_past_job.at(rolls[lane]))
}

inline fn RoundDice.draw_waits(self, batch: Batch) -> Row {
  claim every lane, future in batch.futures() { result[lane] == @wait_in(future) }

  (shortest, spread) = (@wait.shortest, @wait.longest - @wait.shortest)
  if spread == 0 { return [shortest; lanes] }
  if spread == u16.max_value() {
    rolls = @wait_die.roll_large(batch, 1 << 16)
    return rows.one_by_one(lane => u16(rolls[lane]))
  }

  var waits = @wait_die.roll(batch, spread + 1)
  for lane in 0..lanes { waits[lane] += shortest }
  waits
}

// The draws of a wait fall in this many equal bands, from the shortest to the longest. A future's
// band is quicker to find than its wait, as it's just the top bits of the hash.
pub const wait_bands = 32

const band_width = (1 << 32) / wait_bands

pub spec fn RoundDice.band_in(self, future: Int) -> Int {
  claim 0 <= result < wait_bands

  Int(@wait_die.unfolded(future)) / band_width
}

pub inline fn RoundDice.draw_bands(self, batch: Batch) -> Row {
  claim every lane, future in batch.futures() { result[lane] == @band_in(future) }

  bits = @wait_die.unfolded_bits(batch)
  var bands: Row = [0; lanes]
  for lane in 0..lanes { bands[lane] = u16(bits[lane] >> 16) }

  for lane in 0..lanes { bands[lane] /= band_width >> 16 }
  bands
}

// The longest wait that a future in this band can have.
pub fn RoundDice.longest_in(self, band: Int) -> Int {
  claim band < 0 or result >= 0
  claim every future in 0..1 << 32 { @band_in(future) != band or @wait_in(future) <= result } by {
    band_limits_face(@wait_die, future, @wait.longest - @wait.shortest + 1)
  }

  sides = Int(@wait.longest - @wait.shortest) + 1
  @wait.shortest + ((((band + 1) * band_width - 1) * sides) >> 32)
}

// The last fold leaves the top bits of a hash alone.
proof fn band_limits_face(die: Die, future: Int, sides: Int) {
  require sides > 0

  spec bits = die.unfolded(future)
  claim die.face(future, sides) <= ((bits / band_width + 1) * band_width - 1) * sides / (1 << 32)

  prove (bits ^ (bits >> 16)) >> 27 == bits >> 27 by bits
}
