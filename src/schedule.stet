// What it means to work through one future. None of this runs: it's the rule that the vector code
// is proved to follow.
//
// Jobs are booked in the order of their deadlines, each into the first hours that the others left
// free. `free` has the quarter hours that are left on each of the calendar's workdays, so it has no
// room for work on any other day.
part proofs/schedule

import ./calendar { Calendar }
import ./units { Day, Quarters, total }

// The day on which work ends if the calendar ends first. It's after every real day.
pub const never_done: Day = 65_535

// A round as it turns out in one future: the days of waiting, and then the quarter hours of work.
pub spec data Step { wait: Int, work: Int } where wait >= 0 and work >= 0

// What's free after a booking, and the day on which its work is done.
pub spec data Booked { free: List<Quarters>, done: Int }

// The free quarter hours before a day.
pub spec fn free_before(calendar: Calendar, free: [Quarters], day: Int) -> Int {
  total(free, calendar.position(day))
}

// What's left of a round as workday `at` begins, if it has had every free hour since it was ready.
pub spec fn left_at(calendar: Calendar, free: [Quarters], ready: Int, work: Int, at: Int) -> Int {
  max(work - max(total(free, at) - free_before(calendar, free, ready), 0), 0)
}

pub spec fn book_round(calendar: Calendar, free: [Quarters], ready: Int, work: Int) -> Booked {
  opaque

  claim result.free.size == free.size
  claim ready <= result.done <= never_done or ready > never_done

  Booked {
    free: range_list(0, free.size).map(at => {
      left = if at < calendar.position(ready) {
        0
      } else {
        left_at(calendar, free, ready, work, at)
      }

      Quarters(max(free[at] - left, 0))
    }),
    done: if work <= 0 { ready } else { day_done(calendar, free, ready, work, ready) },
  }
}

// The first day, from `day` on, at whose end nothing is left of a round.
spec fn day_done(calendar: Calendar, free: [Quarters], ready: Int, work: Int, day: Int) -> Int {
  decreases never_done - day
  claim min(day, never_done) <= result <= never_done

  if day >= never_done { return never_done }
  is_done = left_at(calendar, free, ready, work, calendar.position(day + 1)) == 0
  if is_done { day } else { day_done(calendar, free, ready, work, day + 1) }
}

// Each wait counts from the end of the round before it, or from the job's start.
pub spec fn book_job(calendar: Calendar, free: [Quarters], start: Day, steps: [Step]) -> Booked {
  claim result.free.size == free.size and start <= result.done <= never_done

  last = steps.last() else return Booked { free, done: start }
  before = book_job(calendar, free, start, steps[..steps.size - 1])
  book_round(calendar, before.free, min(before.done + last.wait, never_done), last.work)
}

pub spec fn work_of(steps: [Step]) -> Int {
  claim result >= 0

  steps.sum(step => step.work)
}

pub spec fn waiting_of(steps: [Step]) -> Int {
  claim result >= 0

  steps.sum(step => step.wait)
}

// The day on which a job's round `number` can begin.
pub spec fn ready_day(
  calendar: Calendar,
  free: [Quarters],
  start: Day,
  steps: [Step],
  number: Int,
) -> Int {
  require 0 <= number < steps.size

  min(book_job(calendar, free, start, steps[..number]).done + steps[number].wait, never_done)
}

// A round takes only hours that were free, none before it's ready and none after the day on which
// it's done. If it's ever done, those come to exactly its work.
pub proof fn a_round_takes_its_work(calendar: Calendar, free: [Quarters], ready: Int, work: Int) {
  require free.size == calendar.workdays.size and work >= 0

  spec booked = book_round(calendar, free, ready, work)
  claim every at, workday in calendar.workdays {
    booked.free[at] <= free[at]
      and (ready <= workday.day <= booked.done or booked.free[at] == free[at])
  }

  claim if booked.done < never_done {
    total(free, free.size) - total(booked.free, free.size) == work
  }

  prove every at, workday in calendar.workdays {
    booked.free[at] <= free[at]
      and (ready <= workday.day <= booked.done or booked.free[at] == free[at])
  } by {
    round_on_day(calendar, free, ready, work, at)
  }

  round_before(calendar, free, ready, work, never_done)
}

// So does a whole job, from its start to the day on which it's done.
pub proof fn a_job_takes_its_work(calendar: Calendar, free: [Quarters], start: Day, steps: [Step]) {
  require free.size == calendar.workdays.size

  spec booked = book_job(calendar, free, start, steps)
  claim every at, workday in calendar.workdays {
    booked.free[at] <= free[at]
      and (start <= workday.day <= booked.done or booked.free[at] == free[at])
  }

  claim if booked.done < never_done {
    total(free, free.size) - total(booked.free, free.size) == work_of(steps)
  }

  if steps.last() is some(last) {
    rest = steps[..steps.size - 1]
    before = book_job(calendar, free, start, rest)
    a_job_takes_its_work(calendar, free, start, rest)
    a_round_takes_its_work(
      calendar,
      before.free,
      min(before.done + last.wait, never_done),
      last.work,
    )
  }
}

// The earliest deadline comes first: on a day when a job has a round that's ready and that doesn't
// get finished, it leaves no time for the jobs behind it.
pub proof fn no_time_is_left_for_later_deadlines(
  calendar: Calendar,
  free: [Quarters],
  start: Day,
  steps: [Step],
  number: Int,
  at: Int,
) {
  require free.size == calendar.workdays.size, 0 <= at < free.size, 0 <= number < steps.size
  require ready_day(calendar, free, start, steps, number) <= calendar.workdays[at].day
  require calendar.workdays[at].day < book_job(calendar, free, start, steps[..number + 1]).done
  claim book_job(calendar, free, start, steps).free[at] == 0
  decreases steps.size

  rest = steps[..steps.size - 1]
  ready = ready_day(calendar, free, start, steps, steps.size - 1)
  before = book_job(calendar, free, start, rest)
  round_on_day(calendar, before.free, ready, steps[steps.size - 1].work, at)
  if number < rest.size {
    no_time_is_left_for_later_deadlines(calendar, free, start, rest, number, at)
  }
}
