// What the screen's figures say of one job in one future.
part of screen

// A job in one future, with the screen's figures for it.
spec data Sketch {
  start: Day,
  steps: List<Step>,
  start_time: Time,
  first_ready: Time,
  least_last: Time,
  first: Time,
  rest: Time,
  waits: Time,
}

spec fn Profile.sketch(self, start: Day, steps: [Step], outline: Outline, lane: Int) -> Sketch {
  require 0 <= lane < lanes

  Sketch {
    start,
    steps,
    start_time: @start,
    first_ready: @first_ready,
    least_last: @least_last,
    first: outline.first[lane],
    rest: outline.rest[lane],
    waits: outline.waits[lane],
  }
}

// Whether the figures are true of the job, unless they're too large for a lane.
spec fn Sketch.is_true(self, calendar: Calendar, end: Int) -> Bool {
  first = @steps.first() else Step { wait: 0, work: 0 }
  @start < end
    and @start_time == min(hours_before(calendar, @start), 65_535)
    and @start_time <= @first_ready
    and @first_ready >= min(hours_before(calendar, min(@start + first.wait, end)), 65_535)
    and @first == min(first.work, 65_535)
    and @rest == min(schedule.work_of(@steps) - first.work, 65_535)
    and @waits >= min(slack.spans(calendar, end, @steps), 65_535)
    and (@start_time < 65_535 or @waits == 65_535)
    and (@steps.size == 0 or @steps[@steps.size - 1].work >= max(Int(@least_last), 1))
}

proof fn steps_add_up(calendar: Calendar, end: Int, dice: Dice, future: Int, count: Int) {
  require dice.is_won(future), 1 <= count <= dice.rounds.size

  spec (steps, past) = (dice.steps(future), dice.past_job(future))
  claim schedule.work_of(steps[..count]) == steps[0].work + work_like(dice.rounds[1..count], past)
  claim slack.spans(calendar, end, steps[..count]) == spanned(calendar, end, dice, future, count)

  if count > 1 { steps_add_up(calendar, end, dice, future, count - 1) }
}

proof fn sketch_is_true(
  profile: Profile,
  calendar: Calendar,
  end: Int,
  start: Day,
  dice: Dice,
  batch: Batch,
  outline: Outline,
  lane: Int,
) {
  require profile.is_for(calendar, end, start, dice),
    profile.has_drawn(dice, batch, outline),
    0 <= lane < batch.size

  spec future = batch.futures()[lane]
  claim profile.sketch(start, dice.steps(future), outline, lane).is_true(calendar, end)

  (steps, past, rounds) = (dice.steps(future), dice.past_job(future), dice.rounds)
  longest = if rounds.size == 0 { 0 } else { Int(rounds[0].wait.longest) }
  schedule.free_grows(calendar, calendar.hours(), start, min(start + longest, end))
  if steps.size > 0 {
    steps_add_up(calendar, end, dice, future, steps.size)
    prove work_like(rounds.first_items(1), past) == steps[0].work

    prove work_like(rounds.last_items(1), past) == steps[steps.size - 1].work

    schedule.free_grows(
      calendar,
      calendar.hours(),
      min(start + steps[0].wait, end),
      min(start + longest, end),
    )
  }
}
