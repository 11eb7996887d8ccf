// Books work into a batch of futures at once, one in each vector lane.
//
// Deadlines don't move, so working on the earliest one that isn't waiting comes to the same thing
// as booking whole jobs in the order of their deadlines, each into the first hours that the others
// left free. That way all the lanes are on the same round and the same day, and none needs a queue.
part proofs/diary, proofs/diary_in_bytes

import ./calendar { Calendar, low_bytes_padding }
import ./futures { steps_in }
import ./pieces { CutJob, pieces_in }
import ./rows { ByteRow, Row, lanes }
import ./schedule { Booked, Step, book_job, never_done }
import ./slack
import ./units { Day, Quarters, total }

// Workdays are added to a diary this many at a time, as the bookings reach them.
const days_opened_at_once = 16

pub type Diary {
  // The quarter hours that are left on each of the calendar's workdays. Only the positions from
  // `first_open` up to `first_blank` are kept up to date.
  free: List<ByteRow> = [],
  first_open: Size = 0,   // The workdays before this one are full in every lane.
  first_blank: Size = 0,  // From this one on, they're wholly free.
}
  claim @first_open <= @first_blank <= @free.size

// The quarter hours that are left on each workday, in one future.
pub spec fn Diary.in_lane(self, calendar: Calendar, lane: Int) -> [Quarters] {
  opaque

  require 0 <= lane < lanes
  claim result.size == calendar.workdays.size
  claim every at in 0..result.size { result[at] == @left_on(calendar, at, lane) }

  range_list(0, calendar.workdays.size).map(at => @left_on(calendar, at, lane))
}

spec fn Diary.left_on(self, calendar: Calendar, at: Int, lane: Int) -> Quarters {
  require 0 <= at < calendar.workdays.size, 0 <= lane < lanes

  if at < @first_open { return 0 }
  if at < @first_blank { @free[at][lane] } else { calendar.workdays[at].quarters }
}

// It has room for bookings up to `last_day` or so, and grows if it has to.
pub fn Diary.new(calendar: Calendar, last_day: Day) -> Diary {
  var free = List<ByteRow>()
  free.reserve(calendar.position_from(last_day) + 4 * days_opened_at_once)
  Diary { free }
}

pub fn Diary.clear(edit self) {
  claim every calendar: Calendar {
    every lane in 0..lanes { @in_lane(calendar, lane) == calendar.hours() }
  }

  @first_open = 0
  @first_blank = 0
}

// Becomes a copy of `other`, in the memory that it already has.
pub fn Diary.copy_from(edit self, other: Diary) {
  claim every calendar: Calendar {
    every lane in 0..lanes { @in_lane(calendar, lane) == other.in_lane(calendar, lane) }
  }

  (first, end) = (other.first_open, other.first_blank)
  @free.grow_to(end, [0; lanes])
  @free[first..end].copy_from(other.free[first..end])
  (@first_open, @first_blank) = (first, end)
}

// Whether, in one lane, this is the diary that `was` with the job booked as the rule says.
pub spec fn Diary.has_booked(
  self,
  was: Diary,
  calendar: Calendar,
  start: Day,
  job: CutJob,
  done: Row,
  lane: Int,
) -> Bool {
  require 0 <= lane < lanes

  if job.is_won[lane] == 0 {
    return @in_lane(calendar, lane) == was.in_lane(calendar, lane) and done[lane] == never_done
  }

  booked = book_job(calendar, was.in_lane(calendar, lane), start, steps_in(job.drawn.rounds, lane))
  @in_lane(calendar, lane) == booked.free and done[lane] == booked.done
}

// Books a job behind all those that are booked already, and returns the day on which it's done in
// each future that has it.
pub simd fn Diary.book(edit self, calendar: Calendar, start: Day, job: CutJob) -> Row {
  claim every lane in 0..lanes { @has_booked(old self, calendar, start, job, result, lane) }

  first = max(@first_open, calendar.position_from(start))
  done = if @fits_in_bytes(calendar, first, job) {
    prove every lane in 0..lanes { @ends_in_range(calendar, first, start, job, lane) } by {
      fitting_job_ends_in_range(self, calendar, first, start, job, lane)
    }

    @book_in_bytes(calendar, first, start, job)
  } else {
    @book_in_full(calendar, start, job)
  }

  @close_full_days(proof_only(calendar))
  done
}

inline fn Diary.close_full_days(edit self, calendar: ProofOnly<Calendar>) {
  claim every lane in 0..lanes {
    @in_lane(calendar, lane) == (old self).in_lane(calendar, lane)
  }

  while @first_open < @first_blank and rows.is_all_zero(@free[@first_open]) { @first_open += 1 }
}

// A job that's booked in bytes counts its days from the first workday that it could use. This
// number stands for any day that it doesn't reach.
const out_of_range: u8 = 255

// Whether a job is sure to be done before its days are out of range. From the first blank day on,
// every hour goes to it unless it's waiting.
inline fn Diary.fits_in_bytes(self, calendar: Calendar, first: Size, job: CutJob) -> Bool {
  if job.pieces.is_empty() or first >= calendar.workdays.size { return false }

  end = calendar.position_from(calendar.workdays[first].day + out_of_range)
  blank = min(max(first, @first_blank), end)
  Int(job.most_work) + Int(job.most_waiting) * calendar.longest_day
    <= calendar.quarters_before(end) - calendar.quarters_before(blank)
}

// Few pieces are done in every lane within this many workdays, so these are booked without looking.
const head_size = 12

// The rest are booked this many days at a time.
const step_size = 4

inline fn Diary.book_in_bytes(
  edit self,
  calendar: Calendar,
  first: Size,
  start: Day,
  job: CutJob,
) -> Row {
  proved require job.pieces.size > 0 and first < calendar.workdays.size
  proved require first == max(@first_open, calendar.position(start))
  proved require every lane in 0..lanes { @ends_in_range(calendar, first, start, job, lane) }
  claim every lane in 0..lanes { @has_booked(old self, calendar, start, job, result, lane) }

  (is_won, pieces) = (job.is_won, job.pieces[..])
  base = calendar.workdays[first].day
  low_bytes = calendar.low_bytes[first..][..low_bytes_padding]
  var days = [u8(0); low_bytes_padding]
  for i in 0..low_bytes_padding { days[i] = low_bytes[i] -% u8.wrap(base) }

  // The first wait counts from the job's start, which may be before `base`. The lanes that haven't
  // won the job are never ready, so they don't hold the others back.
  elapsed = u8(min(base - start, out_of_range))
  var done: ByteRow = [0; lanes]
  won = rows.to_bytes(is_won)
  for lane in 0..lanes {
    done[lane] = if won[lane] != 0 {
      pieces[0].wait[lane].saturating_sub(elapsed)
    } else {
      out_of_range
    }
  }

  prove every lane in 0..lanes {
    @is_at_piece(self, calendar, base, start, job, 0, done, lane)
  } by {
    first_piece_is_ready(self, calendar, first, start, job, done, lane)
  }

  var from = first
  for number, piece in pieces {
    invariant number < pieces.size and @first_open <= first <= from
    invariant every lane in 0..lanes { from <= calendar.position(base + done[lane]) }

    invariant every lane in 0..lanes {
      @is_at_piece(old self, calendar, base, start, job, number, done, lane)
    }

    prove every lane in 0..lanes {
      piece.work[lane] == 0
        or @after_piece(calendar, base, done, piece.work, lane).done < base + out_of_range
    }

    spec (before, ready) = (self, done)
    next_wait = pieces[min(number + 1, pieces.size - 1)].wait
    next_ready =
      @book_piece(calendar, proof_only(base), first, days, from, piece.work, next_wait, edit done)

    // It only stops early if no lane has won the job.
    prove every lane in 0..lanes {
      if number + 1 == pieces.size or next_ready == out_of_range {
        @has_booked_in_bytes(old self, calendar, base, start, job, done, lane)
      }
    } by {
      books_piece(
        self,
        before,
        old self,
        calendar,
        first,
        start,
        job,
        number,
        ready,
        done,
        done,
        lane,
      )
    }

    if number + 1 == pieces.size or next_ready == out_of_range { break }

    spec ended = done
    from = calendar.position_from(base + next_ready)
    for lane in 0..lanes { done[lane] = done[lane].saturating_add(next_wait[lane]) }

    prove every lane in 0..lanes {
      from <= calendar.position(base + done[lane])
        and @is_at_piece(old self, calendar, base, start, job, number + 1, done, lane)
    } by {
      schedule.position_grows(calendar, base + next_ready, base + done[lane])
      books_piece(
        self,
        before,
        old self,
        calendar,
        first,
        start,
        job,
        number,
        ready,
        ended,
        done,
        lane,
      )
    }
  }

  var dates: Row = [0; lanes]
  for lane in 0..lanes {
    dates[lane] = if is_won[lane] != 0 { base +% u16(done[lane]) } else { never_done }
  }

  dates
}

// Books `work` from workday `from` on, and moves `done` from the day on which it's ready to the day
// on which it's done. It returns a day before which no lane is through the next wait.
inline fn Diary.book_piece(
  edit self,
  calendar: Calendar,
  base: ProofOnly<Day>,
  first: Size,
  days: [u8; low_bytes_padding],
  from: Size,
  work: ByteRow,
  next_wait: ByteRow,
  edit done: ByteRow,
) -> u8 {
  proved require are_days(calendar, base, first, days) and @first_open <= first <= from
  proved require every lane in 0..lanes {
    from <= calendar.position(base + done[lane])
      and (work[lane] == 0
        or @after_piece(calendar, base, done, work, lane).done < base + out_of_range)
  }

  claim @first_open == old @first_open
  claim every lane in 0..lanes {
    @booked(calendar, base + done[lane], lane)
        == (old self).after_piece(calendar, base, old done, work, lane)
      and result <= done[lane] + next_wait[lane]
  }

  ready = done
  var left = copy work
  if from + head_size > @first_blank { @open_past(calendar, from + head_size) }

  prove every lane in 0..lanes {
    @is_booking(
      calendar,
      base,
      ready,
      left,
      done,
      from,
      lane,
      (old self).after_piece(calendar, base, ready, work, lane),
    )
  } by {
    carries_out_round(calendar, @in_lane(calendar, lane), base + ready[lane], work[lane], from)
  }

  @book_days(
    proof_only(calendar),
    base,
    from,
    days[from - first..][..head_size],
    ready,
    edit left,
    edit done,
  )

  // No lane will be done before the day that it has now. Finding the least of a row is slow, so
  // it's begun here, and goes on while the rest of this piece is booked.
  var next_ready = out_of_range
  for lane in 0..lanes {
    invariant every earlier in 0..lane { next_ready <= done[earlier] + next_wait[earlier] }

    next_ready = min(next_ready, done[lane].saturating_add(next_wait[lane]))
  }

  var at = from + head_size
  while not rows.is_all_zero(left) {
    invariant every lane in 0..lanes {
      @is_booking(
        calendar,
        base,
        ready,
        left,
        done,
        at,
        lane,
        (old self).after_piece(calendar, base, ready, work, lane),
      )
    }

    if at + step_size > @first_blank { @open_past(calendar, at) }

    @book_days(
      proof_only(calendar),
      base,
      at,
      days[at - first..][..step_size],
      ready,
      edit left,
      edit done,
    )
    at += step_size
  }

  next_ready
}

// Books as many workdays as there are `days`, from `at` on.
inline fn Diary.book_days(
  edit self,
  calendar: ProofOnly<Calendar>,
  base: ProofOnly<Day>,
  at: Size,
  days: [u8],
  ready: ByteRow,
  edit left: ByteRow,
  edit done: ByteRow,
) {
  proved require @first_open <= at <= @first_blank - days.size
  proved require are_days(calendar, base, at, days)
  proved require every lane in 0..lanes {
    @is_booking(
      calendar,
      base,
      ready,
      left,
      done,
      at,
      lane,
      @ending(calendar, base, ready, left, done, at, lane),
    )
  }

  claim @first_open == old @first_open and @first_blank == old @first_blank
  claim every lane in 0..lanes {
    @is_booking(
      calendar,
      base,
      ready,
      left,
      done,
      at + days.size,
      lane,
      (old self).ending(calendar, base, ready, old left, old done, at, lane),
    )
  }

  edit window = @free[at..][..days.size]
  for i in 0..days.size {
    invariant every lane in 0..lanes {
      @is_booking(
        calendar,
        base,
        ready,
        left,
        done,
        at + i,
        lane,
        (old self).ending(calendar, base, ready, old left, old done, at, lane),
      )
    }

    spec (before, had, was_done) = (self, left, done)
    book_day(days[i], ready, edit left, edit done, edit window[i])
    prove every lane in 0..lanes {
      @is_booking(
        calendar,
        base,
        ready,
        left,
        done,
        at + i + 1,
        lane,
        before.ending(calendar, base, ready, had, was_done, at + i, lane),
      )
    } by {
      if had[lane] > 0 {
        one_more_day(
          calendar,
          before.in_lane(calendar, lane),
          @in_lane(calendar, lane),
          base + ready[lane],
          had[lane],
          base + was_done[lane],
          at + i,
        )
      }
    }
  }
}

inline fn book_day(
  day: u8,
  ready: ByteRow,
  edit left: ByteRow,
  edit done: ByteRow,
  edit row: ByteRow,
) {
  claim every lane in 0..lanes {
    spent = quarters_spent(day, ready[lane], (old left)[lane], (old row)[lane])
    left[lane] == (old left)[lane] - spent
      and row[lane] == (old row)[lane] - spent
      and done[lane] == if (old left)[lane] > 0 { day } else { (old done)[lane] }
  }

  var free = row
  for lane in 0..lanes {
    done[lane] = if left[lane] > 0 { day } else { done[lane] }
    (left[lane], free[lane]) = work_for_day(day, ready[lane], left[lane], free[lane])
  }

  row = free
}

simd fn Diary.book_in_full(edit self, calendar: Calendar, start: Day, job: CutJob) -> Row {
  claim every lane in 0..lanes { @has_booked(old self, calendar, start, job, result, lane) }

  // The lanes that haven't won the job are never ready, so they don't hold the others back.
  var done: Row = [0; lanes]
  for lane in 0..lanes {
    done[lane] = if job.is_won[lane] != 0 { start } else { never_done }
  }

  spec starts = done

  // A wait that runs past `never_done` ends there.
  for number, round in job.rounds {
    invariant every lane in 0..lanes {
      @booked(calendar, done[lane], lane) == book_job(
        calendar,
        (old self).in_lane(calendar, lane),
        starts[lane],
        steps_in(job.rounds, lane)[..number],
      )
    }

    done = @book_round(calendar, rows.plus(done, round.wait), round.work)
  }

  for number, piece in job.pieces {
    invariant every lane in 0..lanes {
      @booked(calendar, done[lane], lane) == book_job(
        calendar,
        (old self).in_lane(calendar, lane),
        starts[lane],
        if job.pieces.is_empty() {
          steps_in(job.rounds, lane)
        } else {
          pieces_in(job.pieces, lane)[..number]
        },
      )
    }

    ready = rows.plus(done, rows.from_bytes(piece.wait))
    done = @book_round(calendar, ready, rows.from_bytes(piece.work))
  }

  prove every lane in 0..lanes { @has_booked(old self, calendar, start, job, done, lane) } by {
    was = (old self).in_lane(calendar, lane)
    pieces.are_booked_as_rounds(job, calendar, was, starts[lane], lane)
    prove pieces_in(job.pieces, lane)[..job.pieces.size] == pieces_in(job.pieces, lane)
    schedule.a_job_takes_its_work(calendar, was, starts[lane], steps_in(job.drawn.rounds, lane))
  }

  done
}

inline fn Diary.book_round(edit self, calendar: Calendar, ready: Row, work: Row) -> Row {
  claim every lane in 0..lanes {
    @booked(calendar, result[lane], lane)
      == schedule.book_round(calendar, (old self).in_lane(calendar, lane), ready[lane], work[lane])
  }

  var left = work, done = ready
  earliest = rows.least(ready)
  first = max(@first_open, calendar.position_from(earliest))
  prove every lane in 0..lanes {
    @carried_on(calendar, ready[lane], left[lane], done[lane], first, lane)
      == schedule.book_round(calendar, @in_lane(calendar, lane), ready[lane], work[lane])
  } by {
    carries_out_round(calendar, @in_lane(calendar, lane), ready[lane], work[lane], first)
  }

  for at in first..calendar.workdays.size {
    invariant @first_open <= at and every lane in 0..lanes {
      @carried_on(calendar, ready[lane], left[lane], done[lane], at, lane) == schedule.book_round(
        calendar,
        (old self).in_lane(calendar, lane),
        ready[lane],
        work[lane],
      )
    }

    if at >= @first_blank { @open_past(calendar, at) }

    spec (before, had, was_done) = (self, left, done)
    day = calendar.workdays[at].day
    was_free = @free[at]
    var spent: Row = [0; lanes], free: ByteRow = [0; lanes]
    for lane in 0..lanes {
      spent[lane] = quarters_spent(day, ready[lane], left[lane], was_free[lane])
      done[lane] = if left[lane] > 0 { day } else { done[lane] }
      left[lane] -= spent[lane]
    }

    for lane in 0..lanes { free[lane] = was_free[lane] -% u8.wrap(spent[lane]) }

    prove every lane in 0..lanes {
      done[lane] == if had[lane] > 0 { day } else { was_done[lane] }
    }

    @free[at] = free
    prove every lane in 0..lanes {
      @carried_on(calendar, ready[lane], left[lane], done[lane], at + 1, lane)
        == before.carried_on(calendar, ready[lane], had[lane], was_done[lane], at, lane)
    } by {
      prove spent[lane]
        == spent_on(calendar, before.in_lane(calendar, lane), ready[lane], had[lane], at)
      one_more_day(
        calendar,
        before.in_lane(calendar, lane),
        @in_lane(calendar, lane),
        ready[lane],
        had[lane],
        was_done[lane],
        at,
      )
    }

    if rows.is_all_at_most(left, 0) { return done }
  }

  for lane in 0..lanes {
    done[lane] = if left[lane] > 0 { never_done } else { done[lane] }
  }

  done
}

// How much of a round is done on `day`, in one future.
inline fn quarters_spent(day: Day, ready: Day, left: Quarters, free: Quarters) -> Quarters {
  // It's never more than the day has free, and never comes before the feedback.
  claim result <= free and result <= left
  claim if day < ready { result == 0 }

  // Nor is time wasted: once the feedback is in, either the day or the round is used up.
  claim if day >= ready { result == free or result == left }

  min(min(left, free), if ready <= day { left } else { 0 })
}

// The same step in bytes. It returns what's then left of the round, and of the day.
inline fn work_for_day(day: u8, ready: u8, left: u8, free: u8) -> (u8, u8) {
  claim result.0 == left - quarters_spent(day, ready, left, free)
  claim result.1 == free - quarters_spent(day, ready, left, free)

  (
    if ready <= day { left.saturating_sub(free) } else { left },
    if ready <= day { free.saturating_sub(left) } else { free },
  )
}

// Fills in the blank workdays up to `position`, and a few more. Any past the calendar have no
// hours.
inline fn Diary.open_past(edit self, calendar: Calendar, position: Size) {
  proved require @first_blank <= position + days_opened_at_once
  claim @first_open == old @first_open and @first_blank == position + days_opened_at_once
  claim every lane in 0..lanes {
    @in_lane(calendar, lane) == (old self).in_lane(calendar, lane)
  }

  workdays = calendar.workdays
  end = position + days_opened_at_once
  @free.grow_to(end, [0; lanes])
  for at in @first_blank..end {
    quarters = if at < workdays.size { u8(workdays[at].quarters) } else { 0 }
    var free: ByteRow = [0; lanes]
    for lane in 0..lanes { free[lane] = quarters }
    @free[at] = free
  }

  @first_blank = end
}
