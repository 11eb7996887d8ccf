// Why a job that's booked in bytes follows the same rule, though its days go around after 255.
part of diary

// Whether `days` are the workdays from `first` on, counted from `base` in bytes.
spec fn are_days(calendar: Calendar, base: Int, first: Int, days: [u8]) -> Bool {
  0 <= base < calendar.day_count
    and first >= 0
    and every i in 0..min(days.size, calendar.workdays.size - first) {
      day = calendar.workdays[first + i].day
      base <= day and (day > base + 255 or day == base + days[i])
    }
}

// Whether the job is done before its days are out of range, in a lane that wins it.
spec fn Diary.ends_in_range(
  self,
  calendar: Calendar,
  first: Int,
  start: Day,
  job: CutJob,
  lane: Int,
) -> Bool {
  require 0 <= first < calendar.workdays.size, 0 <= lane < lanes

  booked = book_job(calendar, @in_lane(calendar, lane), start, pieces_in(job.pieces, lane))
  job.is_won[lane] == 0 or booked.done < calendar.workdays[first].day + out_of_range
}

proof fn fitting_job_ends_in_range(
  diary: Diary,
  calendar: Calendar,
  first: Size,
  start: Day,
  job: CutJob,
  lane: Int,
) {
  require 0 <= lane < lanes, first >= calendar.position(start)
  require diary.fits_in_bytes(calendar, first, job)
  claim diary.ends_in_range(calendar, first, start, job, lane)

  if job.is_won[lane] != 0 {
    (free, rounds) = (diary.in_lane(calendar, lane), steps_in(job.drawn.rounds, lane))
    end = calendar.workdays[first].day + out_of_range
    blank = max(first, diary.first_blank)
    pieces.are_booked_as_rounds(job, calendar, free, start, lane)
    prove job.most_work > 0

    // From the first blank workday on, the diary has all of the calendar's hours.
    from = calendar.workdays[blank].day
    slack.less_between(calendar, calendar.hours(), free, from, end)
    slack.spans_are_at_most(calendar, end, rounds)
    slack.done_with_enough_time(calendar, free, start, rounds, from, end, end)
  }
}

spec fn Diary.after_piece(
  self,
  calendar: Calendar,
  base: Int,
  ready: ByteRow,
  work: ByteRow,
  lane: Int,
) -> Booked {
  require 0 <= lane < lanes

  schedule.book_round(calendar, @in_lane(calendar, lane), base + ready[lane], work[lane])
}

spec fn Diary.ending(
  self,
  calendar: Calendar,
  base: Int,
  ready: ByteRow,
  left: ByteRow,
  done: ByteRow,
  at: Int,
  lane: Int,
) -> Booked {
  require 0 <= lane < lanes

  @carried_on(calendar, base + ready[lane], left[lane], base + done[lane], at, lane)
}

// Whether a lane is on its way to `end`, which is in range and isn't before the day that it has
// now.
spec fn Diary.is_booking(
  self,
  calendar: Calendar,
  base: Int,
  ready: ByteRow,
  left: ByteRow,
  done: ByteRow,
  at: Int,
  lane: Int,
  end: Booked,
) -> Bool {
  require 0 <= lane < lanes

  @ending(calendar, base, ready, left, done, at, lane) == end
    and base + done[lane] <= end.done
    and (left[lane] == 0 or end.done < base + out_of_range)
}

// Whether a lane has booked the pieces before `number`, and can book that one from its `ready`.
spec fn Diary.is_at_piece(
  self,
  was: Diary,
  calendar: Calendar,
  base: Int,
  start: Day,
  job: CutJob,
  number: Int,
  ready: ByteRow,
  lane: Int,
) -> Bool {
  opaque

  require 0 <= lane < lanes, 0 <= number < job.pieces.size

  free = was.in_lane(calendar, lane)
  if job.is_won[lane] == 0 { return @in_lane(calendar, lane) == free }
  @after_piece(calendar, base, ready, job.pieces[number].work, lane)
    == book_job(calendar, free, start, pieces_in(job.pieces, lane)[..number + 1])
}

spec fn Diary.has_booked_in_bytes(
  self,
  was: Diary,
  calendar: Calendar,
  base: Int,
  start: Day,
  job: CutJob,
  done: ByteRow,
  lane: Int,
) -> Bool {
  require 0 <= lane < lanes

  free = was.in_lane(calendar, lane)
  if job.is_won[lane] == 0 { return @in_lane(calendar, lane) == free }
  @booked(calendar, base + done[lane], lane)
    == book_job(calendar, free, start, steps_in(job.drawn.rounds, lane))
}

// A job that's ready before `base` can't use the workdays until then, as they're full.
proof fn first_piece_is_ready(
  diary: Diary,
  calendar: Calendar,
  first: Int,
  start: Day,
  job: CutJob,
  ready: ByteRow,
  lane: Int,
) {
  require 0 <= lane < lanes, job.pieces.size > 0
  require first == max(diary.first_open, calendar.position(start)), first < calendar.workdays.size

  spec base = calendar.workdays[first].day
  spec day = start + job.pieces[0].wait[lane]

  require job.is_won[lane] == 0 or base + ready[lane] == max(day, base)

  claim diary.is_at_piece(diary, calendar, base, start, job, 0, ready, lane)

  (free, work) = (diary.in_lane(calendar, lane), job.pieces[0].work[lane])
  if job.is_won[lane] != 0 {
    if day < base {
      carries_out_round(calendar, free, day, work, first)
      carries_out_round(calendar, free, base, work, first)
      any_earlier_day_will_do(calendar, free, day, base, work, day, base, first)
    }
  }
}

proof fn any_earlier_day_will_do(
  calendar: Calendar,
  free: [Quarters],
  ready: Int,
  later: Int,
  left: Int,
  done: Int,
  other: Int,
  at: Int,
) {
  require ready <= later, at >= calendar.position(later), left > 0 or done == other
  claim carry_on(calendar, free, ready, left, done, at)
    == carry_on(calendar, free, later, left, other, at)
  decreases calendar.workdays.size - at

  if left > 0 and at < calendar.workdays.size and at < free.size {
    (spent, day) = (spent_on(calendar, free, ready, left, at), calendar.workdays[at].day)
    rest = free.with_item_at(at, Quarters(free[at] - spent))
    any_earlier_day_will_do(calendar, rest, ready, later, left - spent, day, day, at + 1)
  }
}

proof fn later_steps_end_later(
  calendar: Calendar,
  free: [Quarters],
  start: Day,
  steps: [Step],
  count: Int,
) {
  require 0 <= count <= steps.size
  claim book_job(calendar, free, start, steps[..count]).done
    <= book_job(calendar, free, start, steps).done
  decreases steps.size - count

  if count < steps.size {
    later_steps_end_later(calendar, free, start, steps, count + 1)
  }
}

proof fn books_piece(
  diary: Diary,
  before: Diary,
  was: Diary,
  calendar: Calendar,
  first: Int,
  start: Day,
  job: CutJob,
  number: Int,
  ready: ByteRow,
  done: ByteRow,
  next: ByteRow,
  lane: Int,
) {
  require 0 <= lane < lanes, 0 <= number < job.pieces.size, 0 <= first < calendar.workdays.size

  spec base = calendar.workdays[first].day
  spec is_last = number + 1 == job.pieces.size
  spec day = done[lane] + job.pieces[min(number + 1, job.pieces.size - 1)].wait[lane]

  require was.ends_in_range(calendar, first, start, job, lane)
  require before.is_at_piece(was, calendar, base, start, job, number, ready, lane)
  require diary.booked(calendar, base + done[lane], lane)
    == before.after_piece(calendar, base, ready, job.pieces[number].work, lane)

  claim if is_last or day >= out_of_range {
    diary.has_booked_in_bytes(was, calendar, base, start, job, done, lane)
  }

  claim if not is_last and next[lane] == min(day, 255) {
    diary.is_at_piece(was, calendar, base, start, job, number + 1, next, lane)
  }

  (free, steps) = (was.in_lane(calendar, lane), pieces_in(job.pieces, lane))
  if job.is_won[lane] == 0 {
    carries_out_round(calendar, free, base + ready[lane], 0, 0)
  } else if is_last {
    pieces.are_booked_as_rounds(job, calendar, free, start, lane)
  } else {
    later_steps_end_later(calendar, free, start, steps, number + 2)
  }
}
