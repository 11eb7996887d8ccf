// A plan with its dice, and what happens in each of its futures. This is the truth that the counts
// are proved against, and it takes no shortcuts.
//
// A future is known by its number. It has one set of draws, which every place of the new job reads.
part proofs/world

import ./futures { Dice }
import ./plan { Plan }
import ./rows
import ./schedule { Booked, book_job }
import ./slack { is_within }
import ./units { Day, Quarters }

pub type World {
  pub readonly plan: read Plan,
  pub readonly dice: List<Dice>,  // This has an item for each commitment.
  pub readonly new_dice: Dice,
}
  claim @dice.size == @plan.commitments.size
  claim every i, dice in @dice { dice.is_for(@plan.commitments[i].job, @plan.history) }
  claim @new_dice.is_for(@plan.new_job, @plan.history)

pub fn World.new(plan: Plan, seed: Int) -> World {
  claim if succeeds { identical(result.plan, plan) }

  dice = plan.commitments.map(commitment => Dice.new(commitment.job, plan.history, seed))
  World { plan, dice, new_dice: Dice.new(plan.new_job, plan.history, seed) }
}

pub spec fn World.book_new_job(self, future: Int, free: [Quarters]) -> Booked {
  book_job(@plan.calendar, free, @plan.new_job.start, @new_dice.steps(future))
}

pub spec fn World.book_commitment(self, future: Int, free: [Quarters], i: Int) -> Booked {
  require 0 <= i < @dice.size

  book_job(@plan.calendar, free, @plan.commitments[i].job.start, @dice[i].steps(future))
}

// What the first `count` commitments leave free, with the new job just ahead of commitment `place`.
pub spec fn World.free_after(self, future: Int, place: Int, count: Int) -> [Quarters] {
  opaque

  require count <= @dice.size
  claim result.size == @plan.calendar.workdays.size

  if count <= 0 { return @plan.calendar.hours() }
  before = @free_after(future, place, count - 1)
  free = if place == count - 1 { @book_new_job(future, before).free } else { before }
  @book_commitment(future, free, count - 1).free
}

// What's free for commitment `i`.
pub spec fn World.free_for(self, future: Int, place: Int, i: Int) -> [Quarters] {
  require i <= @dice.size

  before = @free_after(future, place, i)
  if place == i { @book_new_job(future, before).free } else { before }
}

// What may happen in a future. With the new job in the last place, it's ahead of nobody, so the
// commitments go as they would without it.
pub spec type Event =
  | won(i: Int)
  | late(place: Int, i: Int)
  | done_by(place: Int, day: Int)  // The new job is done on this day or before it.

pub spec fn World.happens(self, event: Event, future: Int) -> Bool {
  match event {
    :won(i) => 0 <= i < @dice.size and @dice[i].is_won(future)
    :late(place, i) => 0 <= i < @dice.size
      and @dice[i].is_won(future)
      and @book_commitment(future, @free_for(future, place, i), i).done > @plan.commitments[i].due
    :done_by(place, day) => 0 <= place <= @dice.size
      and @book_new_job(future, @free_after(future, place, place)).done <= day
  }
}

// The new job is done by the first day that would give it this place.
pub spec fn World.done_first(self, place: Int) -> Event {
  require 0 <= place <= @dice.size

  :done_by(place, @plan.days_of(place).first)
}

// In how many of these futures something happens.
pub spec fn World.how_often(self, event: Event, futures: [Int]) -> Int {
  opaque

  claim 0 <= result <= futures.size

  futures.count(future => @happens(event, future))
}

// In how many of the trials the new job is on time, if it's due on `day`.
pub spec fn World.on_time(self, day: Int, trials: Int) -> Int {
  @how_often(:done_by(@plan.ahead_of(day), day), range_list(0, trials))
}

pub spec fn World.meets_confidence(self, day: Int, trials: Int) -> Bool {
  @on_time(day, trials) * 10_000 >= @plan.confidence * trials
}

// How often commitment `i` is late in the trials, if the new job is due on `day`.
pub spec fn World.late_with(self, i: Int, day: Int, trials: Int) -> Int {
  @how_often(:late(@plan.ahead_of(day), i), range_list(0, trials))
}

// A proposal's risk is counted among the futures in which it's won.
pub spec fn World.keeps_promises(self, day: Int, trials: Int) -> Bool {
  every i, commitment in @plan.commitments {
    @late_with(i, day, trials) * 10_000
      <= commitment.allowed_risk * @how_often(:won(i), range_list(0, trials))
  }
}

pub spec fn World.is_safe(self, day: Int, trials: Int) -> Bool {
  @meets_confidence(day, trials) and @keeps_promises(day, trials)
}

// In a future, a job is lost, or has each wait in its range and the overrun of one past job.
pub proof fn draws_follow_the_plan(world: World, future: Int, i: Size) {
  require i <= world.dice.size

  spec job = world.plan.commitments.get(i)?.job else world.plan.new_job
  spec dice = world.dice.get(i) else world.new_dice
  spec steps = dice.steps(future)
  claim if job.chance == 10_000 { dice.is_won(future) }
  claim if job.chance == 0 { not dice.is_won(future) }
  claim steps.size == if dice.is_won(future) { job.rounds.size } else { 0 }
  claim every number, step in steps {
    (round, past) = (job.rounds[number], world.plan.history[dice.past_job(future)])
    round.wait.shortest <= step.wait <= round.wait.longest
      and (step.work - 1) * past.estimate
        < round.estimate * past.actual
        <= step.work * past.estimate
  }
}

// However many jobs are booked, they only ever take from each workday's own hours.
pub proof fn a_schedule_fits_each_day(world: World, future: Int, place: Int, count: Int) {
  require count <= world.dice.size
  claim is_within(world.free_after(future, place, count), world.plan.calendar.hours(), 0)
  claim is_within(world.free_for(future, place, count), world.free_after(future, place, count), 0)

  (plan, free) = (world.plan, world.free_after(future, place, count))
  slack.job_frees_nothing(plan.calendar, free, plan.new_job.start, world.new_dice.steps(future))
  if count > 0 {
    i = count - 1
    a_schedule_fits_each_day(world, future, place, i)
  }
}

// The new job makes no difference to the commitments that are ahead of it.
pub proof fn those_ahead_are_unaffected(
  world: World,
  future: Int,
  place: Int,
  other: Int,
  count: Int,
) {
  require count <= world.dice.size, count <= place, count <= other
  claim world.free_after(future, place, count) == world.free_after(future, other, count)

  if count > 0 {
    those_ahead_are_unaffected(world, future, place, other, count - 1)
  }
}

// The harm, from a client's side: if a date is safe, one who allows no risk is late in no trial.
pub proof fn no_risk_means_always_on_time(
  world: World,
  day: Int,
  trials: Int,
  i: Size,
  future: Size,
) {
  require world.is_safe(day, trials), future < trials
  require i < world.dice.size, world.plan.commitments[i].allowed_risk == 0

  spec free = world.free_for(future, world.plan.ahead_of(day), i)
  claim if world.dice[i].is_won(future) {
    world.book_commitment(future, free, i).done <= world.plan.commitments[i].due
  }

  prove world.late_with(i, day, trials) == 0 and range_list(0, trials)[future] == future
}

// And from the consultant's: the new job is never called on time with fewer hours than it takes.
pub proof fn a_job_that_is_on_time_had_its_hours(world: World, future: Int, place: Size, day: Day) {
  require world.happens(:done_by(place, day), future), day < world.plan.calendar.day_count
  claim schedule.work_of(world.new_dice.steps(future))
    <= slack.hours_before(world.plan.calendar, day + 1)

  (calendar, free) = (world.plan.calendar, world.free_after(future, place, place))
  a_schedule_fits_each_day(world, future, place, place)
  slack.worked_before(
    calendar,
    free,
    world.plan.new_job.start,
    world.new_dice.steps(future),
    day + 1,
  )
  slack.less_between(calendar, free, calendar.hours(), 0, day + 1)
}
