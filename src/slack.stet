// Why a job that has enough free hours is done in time. The diary relies on this to count days in
// bytes, and the screen to clear a job without booking it. None of it runs.
import ./calendar { Calendar }
import ./schedule { Step, book_job, free_before, never_done, waiting_of, work_of }
import ./units { Day, Quarters, total }

// The calendar's quarter hours before a day.
pub spec fn hours_before(calendar: Calendar, day: Int) -> Int {
  free_before(calendar, calendar.hours(), day)
}

// Whether `free` has no more than `other` on any workday from position `first` on.
pub spec fn is_within(free: [Quarters], other: [Quarters], first: Int) -> Bool {
  free.size == other.size and every at in 0..free.size { at < first or free[at] <= other[at] }
}

// Whether some time is left on the day before `end`.
pub spec fn ends_idle(calendar: Calendar, free: [Quarters], end: Int) -> Bool {
  free_before(calendar, free, end - 1) < free_before(calendar, free, end)
}

// The hours in `days` days running from `first`, leaving out any from day `end` on.
pub spec fn window(calendar: Calendar, end: Int, first: Int, days: Int) -> Int {
  hours_before(calendar, min(first + days, end)) - hours_before(calendar, first)
}

// The most hours that a wait of `days` can span, if it begins before day `count`.
spec fn widest(calendar: Calendar, end: Int, days: Int, count: Int) -> Int {
  claim result >= 0 and every first in 0..count { window(calendar, end, first, days) <= result }

  if count <= 0 { return 0 }
  max(widest(calendar, end, days, count - 1), window(calendar, end, count - 1, days))
}

// The most hours before day `end` that a wait of `days` can span.
pub spec fn span(calendar: Calendar, end: Int, days: Int) -> Int {
  opaque

  claim result >= 0 and every first in 0..end { window(calendar, end, first, days) <= result }

  widest(calendar, end, days, end)
}

pub spec fn spans(calendar: Calendar, end: Int, steps: [Step]) -> Int {
  claim result >= 0

  last = steps.last() else return 0
  spans(calendar, end, steps[..steps.size - 1]) + span(calendar, end, last.wait)
}

pub proof fn span_is_at_most(calendar: Calendar, end: Int, days: Int, limit: Int) {
  require limit >= 0, every first in 0..end { window(calendar, end, first, days) <= limit }
  claim span(calendar, end, days) <= limit
}

pub proof fn span_grows(calendar: Calendar, end: Int, days: Int, more: Int) {
  require days <= more
  claim span(calendar, end, days) <= span(calendar, end, more)

  prove every first in 0..end {
    window(calendar, end, first, days) <= window(calendar, end, first, more)
  }
}

proof fn days_hold_at_most(calendar: Calendar, first: Int, days: Int) {
  require days >= 0
  claim hours_before(calendar, first + days) - hours_before(calendar, first)
    <= days * calendar.longest_day

  if days > 0 { days_hold_at_most(calendar, first, days - 1) }
}

// No day of waiting spans more than the longest day.
pub proof fn spans_are_at_most(calendar: Calendar, end: Int, steps: [Step]) {
  claim spans(calendar, end, steps) <= waiting_of(steps) * calendar.longest_day

  if steps.last() is some(last) {
    spans_are_at_most(calendar, end, steps[..steps.size - 1])
    prove every first in 0..end {
      window(calendar, end, first, last.wait) <= last.wait * calendar.longest_day
    } by {
      days_hold_at_most(calendar, first, last.wait)
    }

    span_is_at_most(calendar, end, last.wait, last.wait * calendar.longest_day)
  }
}

// With less on each day, there's less between any two days.
pub proof fn less_between(
  calendar: Calendar,
  free: [Quarters],
  other: [Quarters],
  first: Int,
  end: Int,
) {
  require is_within(free, other, calendar.position(first)), first <= end
  claim 0
    <= free_before(calendar, free, end) - free_before(calendar, free, first)
    <= free_before(calendar, other, end) - free_before(calendar, other, first)
}

pub proof fn job_frees_nothing(calendar: Calendar, free: [Quarters], start: Day, steps: [Step]) {
  require free.size == calendar.workdays.size
  claim is_within(book_job(calendar, free, start, steps).free, free, 0)
}

// How much of a job is done before day `end`.
pub spec fn worked(
  calendar: Calendar,
  free: [Quarters],
  start: Day,
  steps: [Step],
  end: Int,
) -> Int {
  free_before(calendar, free, end)
    - free_before(calendar, book_job(calendar, free, start, steps).free, end)
}

pub proof fn worked_before(
  calendar: Calendar,
  free: [Quarters],
  start: Day,
  steps: [Step],
  end: Int,
) {
  require free.size == calendar.workdays.size, end <= never_done

  spec booked = book_job(calendar, free, start, steps)
  spec amount = worked(calendar, free, start, steps, end)
  claim 0 <= amount <= work_of(steps)
  claim if booked.done < end { amount == work_of(steps) }
  claim if steps.last() is some(last) and last.work > 0 and booked.done >= end {
    amount < work_of(steps)
  }

  // If time is left on a day, any round that was ready by then is done.
  claim if steps.first() is some(first) and start + first.wait < end {
    amount >= first.work or not ends_idle(calendar, booked.free, end)
  }

  claim if steps.last() is some(last) and booked.done >= end {
    amount <= work_of(steps) - last.work or not ends_idle(calendar, booked.free, end)
  }

  if steps.last() is some(last) {
    rest = steps[..steps.size - 1]
    before = book_job(calendar, free, start, rest)
    ready = min(before.done + last.wait, never_done)
    worked_before(calendar, free, start, rest, end)
    schedule.round_before(calendar, before.free, ready, last.work, end)
    schedule.round_before(calendar, before.free, ready, last.work, end - 1)
  }
}

// Until a job is done, the only time that's left after its start is in its waits.
pub proof fn idle_only_in_waits(
  calendar: Calendar,
  free: [Quarters],
  start: Day,
  steps: [Step],
  from: Int,
  day: Int,
  end: Int,
) {
  require is_within(free, calendar.hours(), calendar.position(from))
  require start <= from <= day <= end <= never_done

  spec booked = book_job(calendar, free, start, steps)
  claim day > booked.done
    or free_before(calendar, booked.free, day) - free_before(calendar, booked.free, from)
      <= spans(calendar, end, steps)

  decreases steps.size

  if from < day <= booked.done and steps.last() is some(last) {
    rest = steps[..steps.size - 1]
    before = book_job(calendar, free, start, rest)
    ready = min(before.done + last.wait, never_done)
    wait_begins = min(max(before.done, from), day)
    wait_ends = min(max(ready, from), day)
    idle_only_in_waits(calendar, free, start, rest, from, wait_begins, end)
    job_frees_nothing(calendar, free, start, rest)
    less_between(calendar, before.free, calendar.hours(), wait_begins, wait_ends)
    schedule.free_grows(calendar, calendar.hours(), wait_ends, min(wait_begins + last.wait, end))
    schedule.round_before(calendar, before.free, ready, last.work, from)
    schedule.round_before(calendar, before.free, ready, last.work, day)
  }
}

// A job is done before day `end` if, from some day on, there's time for its work and its waits.
pub proof fn done_with_enough_time(
  calendar: Calendar,
  free: [Quarters],
  start: Day,
  steps: [Step],
  from: Int,
  day: Int,
  end: Int,
) {
  require is_within(free, calendar.hours(), calendar.position(from))
  require start <= from < day <= end <= never_done, every step in steps { step.work > 0 }
  claim book_job(calendar, free, start, steps).done < day
    or free_before(calendar, free, day) - free_before(calendar, free, from)
      < work_of(steps) + spans(calendar, end, steps)

  idle_only_in_waits(calendar, free, start, steps, from, day, end)
  worked_before(calendar, free, start, steps, from)
  worked_before(calendar, free, start, steps, day)
}
