// Why the screen's bound is never before the day on which a job is done, in any place of the new
// job.
//
// `free` is what the jobs that have been screened leave free in one future. `work` is all their
// work and the new job's, and `ready` is what the Idleness has been told of them.
part of screen

// The quarter hours that are booked before a day.
spec fn used(calendar: Calendar, free: [Quarters], day: Int) -> Int {
  hours_before(calendar, day) - free_before(calendar, free, day)
}

// The three cases of `idle_with`, for a day that ends idle. `share` is the work that has been done
// by then besides that in `ready`.
spec fn is_part_done(
  calendar: Calendar,
  end: Int,
  free: [Quarters],
  new_job: Sketch,
  day: Int,
  share: Int,
) -> Bool {
  hours_before(calendar, day) <= new_job.first_ready
    or share >= new_job.first + new_job.rest
    or share >= new_job.first
      and new_job.start < day
      and free_before(calendar, free, day) - free_before(calendar, free, new_job.start)
        <= slack.spans(calendar, end, new_job.steps)
}

// What the screen knows of the jobs so far. `has_new` says whether the new job is among them.
spec data Ledger { new_job: Sketch, has_new: Bool, work: Time, ready: List<Quarters> }

spec fn Ledger.holds_on(self, calendar: Calendar, end: Int, free: [Quarters], day: Int) -> Bool {
  time = hours_before(calendar, day)
  share = used(calendar, free, day) - ready_before(@ready, time)
  used(calendar, free, day) + (if @has_new { 0 } else { @new_job.first + @new_job.rest }) <= @work
    and if slack.ends_idle(calendar, free, day) and time <= 65_535 {
      share >= 0 and (not @has_new or is_part_done(calendar, end, free, @new_job, day, share))
    } else {
      true
    }
}

// Once the work is too much for a lane, every job is in doubt, so nothing more has to hold.
spec fn Ledger.holds(self, calendar: Calendar, end: Int, free: [Quarters]) -> Bool {
  opaque
  0 < end <= schedule.never_done
    and slack.is_within(free, calendar.hours(), 0)
    and @new_job.is_true(calendar, end)
    and (@work == 65_535 or every day in 0..=end { @holds_on(calendar, end, free, day) })
}

proof fn ledger_on(ledger: Ledger, calendar: Calendar, end: Int, free: [Quarters], day: Int) {
  require ledger.holds(calendar, end, free), 0 <= day <= end
  claim end <= schedule.never_done and slack.is_within(free, calendar.hours(), 0)
  claim ledger.new_job.is_true(calendar, end)
  claim ledger.work == 65_535 or ledger.holds_on(calendar, end, free, day)
  claim free_before(calendar, free, day - 1)
    <= free_before(calendar, free, day)
    <= hours_before(calendar, day)
  claim day > 0 or hours_before(calendar, day) == 0
}

proof fn ledger_begins(ledger: Ledger, calendar: Calendar, end: Int) {
  require 0 < end <= schedule.never_done, ledger.new_job.is_true(calendar, end), not ledger.has_new
  require ledger.work == min(ledger.new_job.first + ledger.new_job.rest, 65_535)
  require every work in ledger.ready { work == 0 }
  claim ledger.holds(calendar, end, calendar.hours())
}

// The idle time before a day is that before the last idle one, when all that was ready was done.
proof fn idle_is_bounded(
  ledger: Ledger,
  calendar: Calendar,
  end: Int,
  free: [Quarters],
  day: Int,
  time: Time,
) {
  require ledger.holds(calendar, end, free), ledger.work < 65_535
  require 0 <= day <= end, hours_before(calendar, day) <= time
  claim free_before(calendar, free, day) <= idle_until(ledger.ready, time)

  if day > 0 and not slack.ends_idle(calendar, free, day) {
    idle_is_bounded(ledger, calendar, end, free, day - 1, time)
  }
}

// This is `idle_with` in one lane, on the least bounds that an Idleness could give.
spec fn Ledger.idle_with(self, time: Time) -> Int {
  (idle, before_new) = (idle_until(@ready, time), idle_until(@ready, @new_job.first_ready))
  in_a_wait = min(idle - @new_job.first, before_new + @new_job.waits)
  max(min(before_new, idle), max(in_a_wait, idle - @new_job.first - @new_job.rest))
}

proof fn idle_is_bounded_with_new(
  ledger: Ledger,
  calendar: Calendar,
  end: Int,
  free: [Quarters],
  day: Int,
  time: Time,
) {
  require ledger.holds(calendar, end, free), ledger.work < 65_535, ledger.has_new
  require 0 <= day <= end, hours_before(calendar, day) <= time
  claim free_before(calendar, free, day) <= ledger.idle_with(time)

  new_job = ledger.new_job
  if slack.ends_idle(calendar, free, day) {
    // If the new job is in a wait, the idle time is what came before its start, and its waits.
    if hours_before(calendar, day) > new_job.first_ready and new_job.start < day {
      idle_is_bounded(ledger, calendar, end, free, new_job.start, new_job.first_ready)
    }
  } else if day > 0 {
    idle_is_bounded_with_new(ledger, calendar, end, free, day - 1, time)
  }
}

// Whether `bound` allows for the work ahead of a job, the idle time before it, its waits and its
// work.
spec fn allows(
  calendar: Calendar,
  end: Int,
  free: [Quarters],
  job: Sketch,
  day: Int,
  bound: Int,
) -> Bool {
  used(calendar, free, day)
      + free_before(calendar, free, job.start)
      + slack.spans(calendar, end, job.steps)
      + schedule.work_of(job.steps)
    <= bound
}

// If a job isn't done before a day, its bound is past that day. If the day before is idle too, the
// bound is past it by the whole last round, which can't have begun.
proof fn bound_is_past(
  calendar: Calendar,
  end: Int,
  free: [Quarters],
  job: Sketch,
  day: Int,
  bound: Int,
) {
  require slack.is_within(free, calendar.hours(), 0),
    job.is_true(calendar, end),
    day <= end <= schedule.never_done
  require allows(calendar, end, free, job, day, bound)

  spec booked = book_job(calendar, free, job.start, job.steps)
  claim if booked.done >= day and job.start < day { bound > hours_before(calendar, day) }
  claim if booked.done >= day
      and job.steps.size > 0
      and slack.ends_idle(calendar, booked.free, day) {
    bound - job.least_last >= hours_before(calendar, day)
  }

  slack.worked_before(calendar, free, job.start, job.steps, day)
  slack.worked_before(calendar, free, job.start, job.steps, job.start)
  if job.start < day {
    slack.idle_only_in_waits(calendar, free, job.start, job.steps, job.start, day, end)
  } else {
    schedule.free_grows(calendar, booked.free, day, job.start)
  }
}

// The least that the screen may allow for a commitment's idle time.
spec fn Ledger.idle_of(self, job: Sketch) -> Int {
  min(job.waits + if job.start_time > 0 { @idle_with(job.start_time) } else { 0 }, 65_535)
}

spec fn Ledger.work_with(self, job: Sketch) -> Time {
  Time(min(@work + job.first + job.rest, 65_535))
}

proof fn commitment_is_allowed(
  ledger: Ledger,
  calendar: Calendar,
  end: Int,
  free: [Quarters],
  job: Sketch,
  idle: Time,
  day: Int,
) {
  require ledger.holds(calendar, end, free), job.is_true(calendar, end), 0 <= day <= end
  require ledger.idle_of(job) <= idle < 65_535, ledger.work_with(job) < 65_535
  claim allows(calendar, end, free, job, day, ledger.work_with(job) + idle)

  idle_is_bounded(ledger, calendar, end, free, job.start, job.start_time)
  if ledger.has_new {
    idle_is_bounded_with_new(ledger, calendar, end, free, job.start, job.start_time)
  }
}

proof fn late_commitment_is_doubted(
  ledger: Ledger,
  calendar: Calendar,
  end: Int,
  free: [Quarters],
  job: Sketch,
  idle: Time,
  due: Day,
) {
  require ledger.holds(calendar, end, free),
    job.is_true(calendar, end),
    due < end,
    ledger.idle_of(job) <= idle
  claim book_job(calendar, free, job.start, job.steps).done <= due
    or ledger.work_with(job) + idle >= late_time(calendar, job.start, due)

  if idle < 65_535 and ledger.work_with(job) < 65_535 {
    commitment_is_allowed(ledger, calendar, end, free, job, idle, due + 1)
    bound_is_past(calendar, end, free, job, due + 1, ledger.work_with(job) + idle)
  }
}

proof fn late_new_job_is_doubted(
  ledger: Ledger,
  calendar: Calendar,
  end: Int,
  free: [Quarters],
  due: Day,
) {
  require ledger.holds(calendar, end, free), not ledger.has_new, due < end

  spec job = ledger.new_job
  spec bound = ledger.work + idle_until(ledger.ready, job.first_ready) + job.waits
  claim book_job(calendar, free, job.start, job.steps).done <= due
    or bound >= late_time(calendar, job.start, due)

  if bound < 65_535 {
    idle_is_bounded(ledger, calendar, end, free, job.start, job.first_ready)
    bound_is_past(calendar, end, free, job, due + 1, bound)
  }
}

proof fn books_new_job(ledger: Ledger, calendar: Calendar, end: Int, free: [Quarters]) {
  require ledger.holds(calendar, end, free), not ledger.has_new

  spec (job, next) = (ledger.new_job, Ledger { ..ledger, has_new: true })
  spec after = book_job(calendar, free, job.start, job.steps).free
  claim next.holds(calendar, end, after)

  slack.job_frees_nothing(calendar, free, job.start, job.steps)
  if ledger.work < 65_535 {
    ledger_on(ledger, calendar, end, free, 0)
    prove every day in 0..=end { next.holds_on(calendar, end, after, day) } by {
      slack.worked_before(calendar, free, job.start, job.steps, day)
      slack.less_between(calendar, after, free, day - 1, day)
      wait = job.steps.first()?.wait else 0
      schedule.free_grows(calendar, calendar.hours(), day, min(job.start + wait, end))
      if job.start < day {
        slack.idle_only_in_waits(calendar, free, job.start, job.steps, job.start, day, end)
      }
    }
  }
}

// Whether `next` is the ledger once the screen has added a commitment to it.
spec fn Ledger.leads_to(self, next: Ledger, job: Sketch, idle: Time, midway: [Quarters]) -> Bool {
  last_ready = min(max(@work_with(job) - job.least_last, 0) + idle, 65_535)
  next.new_job == @new_job
    and next.has_new == @has_new
    and next.work == @work_with(job)
    and idle >= @idle_of(job)
    and adds(@ready, midway, job.first_ready, job.first)
    and adds(midway, next.ready, last_ready, job.rest)
}

// All that's taken to be ready before an idle day ends has been done by then.
proof fn ready_work_is_done(
  ledger: Ledger,
  next: Ledger,
  calendar: Calendar,
  end: Int,
  free: [Quarters],
  job: Sketch,
  idle: Time,
  midway: [Quarters],
  day: Int,
) {
  require ledger.holds(calendar, end, free),
    job.is_true(calendar, end),
    ledger.leads_to(next, job, idle, midway)

  spec time = hours_before(calendar, day)

  require next.work < 65_535, 0 <= day <= end, 1 <= time <= 65_535
  require slack.ends_idle(calendar, book_job(calendar, free, job.start, job.steps).free, day)

  claim ready_before(next.ready, time)
    <= ready_before(ledger.ready, time) + slack.worked(calendar, free, job.start, job.steps, day)

  last_ready = min(max(next.work - job.least_last, 0) + idle, 65_535)
  worked = slack.worked(calendar, free, job.start, job.steps, day)
  slack.worked_before(calendar, free, job.start, job.steps, day)
  prove job.first_ready >= time or worked >= job.first by {
    wait = job.steps.first()?.wait else 0
    schedule.free_grows(calendar, calendar.hours(), day, min(job.start + wait, end))
  }

  if last_ready < time {
    commitment_is_allowed(ledger, calendar, end, free, job, idle, day)
    bound_is_past(calendar, end, free, job, day, next.work + idle)
  }
}

proof fn books_commitment(
  ledger: Ledger,
  next: Ledger,
  calendar: Calendar,
  end: Int,
  free: [Quarters],
  job: Sketch,
  idle: Time,
  midway: [Quarters],
) {
  require ledger.holds(calendar, end, free),
    job.is_true(calendar, end),
    ledger.leads_to(next, job, idle, midway)

  spec after = book_job(calendar, free, job.start, job.steps).free
  claim next.holds(calendar, end, after)

  slack.job_frees_nothing(calendar, free, job.start, job.steps)
  if next.work < 65_535 {
    prove every day in 0..=end { next.holds_on(calendar, end, after, day) } by {
      slack.worked_before(calendar, free, job.start, job.steps, day)
      slack.less_between(calendar, after, free, day - 1, day)
      if slack.ends_idle(calendar, after, day) and hours_before(calendar, day) <= 65_535 {
        ready_work_is_done(ledger, next, calendar, end, free, job, idle, midway, day)
        if ledger.new_job.start < day {
          slack.less_between(calendar, after, free, ledger.new_job.start, day)
        }
      }
    }
  }
}
