// Why a job's profile, and the outline that's drawn from it, are true of the job in each future.
//
// `end` is the day after the last one that the plan names. Nothing from then on is of interest.
part of screen

spec fn hours_on(calendar: Calendar, day: Int) -> Int {
  workday = calendar.workdays.get(calendar.position(day)) else return 0
  if workday.day == day { workday.quarters } else { 0 }
}

spec fn late_time(calendar: Calendar, start: Day, due: Int) -> Int {
  if due < start { 0 } else { min(hours_before(calendar, due + 1) + 1, 65_535) }
}

// Whether no `days` days running have more hours than `span`.
spec fn holds_any_run(before: [Int], days: Int, span: Int) -> Bool {
  days < 0
    or span == 65_535
    or every end in days..before.size { before[end] - before[end - days] <= span }
}

proof fn runs_hold_span(timeline: Timeline, days: Int, span: Int) {
  spec (calendar, end) = (timeline.calendar, timeline.end())

  require days >= 0, span >= 0, holds_any_run(timeline.before, min(days, end), span)

  claim span == 65_535 or slack.span(calendar, end, days) <= span

  if span != 65_535 {
    prove every first in 0..end { slack.window(calendar, end, first, days) <= span }
  }
}

spec fn work_like(rounds: [RoundDice], past: Int) -> Int {
  claim result >= 0

  last = rounds.last() else return 0
  work_like(rounds[..rounds.size - 1], past) + last.work_like(past)
}

// The most hours that the waits of a job's first `count` rounds can span, in one future.
spec fn spanned(calendar: Calendar, end: Int, dice: Dice, future: Int, count: Int) -> Int {
  require count <= dice.rounds.size
  claim result >= 0

  if count <= 0 { return 0 }
  spanned(calendar, end, dice, future, count - 1)
    + slack.span(calendar, end, dice.rounds[count - 1].wait_in(future))
}

// What the screen allows for the waits that vary, in one future.
spec fn banded(waits: [VaryingWait], dice: Dice, future: Int) -> Int {
  claim result >= 0

  last = waits.last() else return 0
  span = if dice.rounds.get(last.round) is some(round) {
    last.span_by_band[round.band_in(future)]
  } else {
    0
  }

  banded(waits[..waits.size - 1], dice, future) + span
}

spec fn Profile.is_for(self, calendar: Calendar, end: Int, start: Day, dice: Dice) -> Bool {
  opaque
  first = dice.rounds.first_items(1)
  first_wait = if first.size == 0 { 0 } else { Int(first[0].wait.longest) }
  start < end
    and @start == min(hours_before(calendar, start), 65_535)
    and @first_ready == min(hours_before(calendar, min(start + first_wait, end)), 65_535)
    and (@start < 65_535 or @fixed_waits == 65_535)
    and (every past in 0..dice.past_job_count {
      @first_by_past_job.value(past) == Time(min(work_like(first, past), 65_535))
        and @rest_by_past_job.value(past)
          == Time(min(work_like(dice.rounds[first.size..], past), 65_535))
        and @least_last <= work_like(dice.rounds.last_items(1), past)
    })
    and every future in 0..1 << 32 {
      @fixed_waits + banded(@varying_waits, dice, future)
        >= min(spanned(calendar, end, dice, future, dice.rounds.size), 65_535)
    }
}

spec fn Profile.has_drawn(self, dice: Dice, batch: Batch, outline: Outline) -> Bool {
  (every lane in 0..lanes {
    outline.is_won[lane] == Int(lane < batch.size and dice.is_won(batch.futures()[lane]))
  })
    and every lane, future in batch.futures() {
      past = dice.past_job(future)
      outline.waits[lane] == min(@fixed_waits + banded(@varying_waits, dice, future), 65_535)
        and if dice.is_won(future) {
          outline.first[lane] == (@first_by_past_job.value(past) else outline.first[lane])
            and outline.rest[lane] == (@rest_by_past_job.value(past) else outline.rest[lane])
        } else {
          outline.first[lane] == 0 and outline.rest[lane] == 0
        }
    }
}
