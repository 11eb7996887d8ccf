// Books work into a batch of futures at once, one in each vector lane.
//
// Deadlines don't move, so working on the earliest one that isn't waiting comes to the same thing
// as booking whole jobs in the order of their deadlines, each into the first hours that the others
// left free. That way all the lanes are on the same round and the same day, and none needs a queue.
import hint
import ./calendar { Calendar, Workday }
import ./futures { DrawnJob }
import ./rows { ByteRow, Row, lanes }
import ./units { Day, Quarters }

// The day on which work ends if the calendar ends first. It's after every real day.
pub const never_done: Day = 65_535

// Workdays are added to a diary this many at a time, as the bookings reach them.
const days_opened_at_once = 16

pub type Diary {
  // The quarter hours that are left on each of the calendar's workdays. Only the positions from
  // `first_open` up to `first_blank` are kept up to date.
  free: List<ByteRow> = [],
  first_open: Size = 0,   // The workdays before this one are full in every lane.
  first_blank: Size = 0,  // From this one on, they're wholly free.
}

pub fn Diary.new() -> Diary { Diary {} }

pub fn Diary.clear(edit self) {
  @first_open = 0
  @first_blank = 0
}

// Becomes a copy of `other`, in the memory that it already has.
pub fn Diary.copy_from(edit self, other: Diary) {
  (first, end) = (other.first_open, other.first_blank)
  @free.grow_to(end, [0; lanes])
  @free[first..end].copy_from(other.free[first..end])
  (@first_open, @first_blank) = (first, end)
}

// A round that's being booked.
type Booking {
  at: Size,   // The position of the next workday to try.
  left: Row,  // The work that has yet to be booked.
  done: Row,  // The day on which the work was finished, in the lanes that have none left.
}

// Books a job behind all those that are booked already, and returns the day on which it's done in
// each future that has it.
pub simd fn Diary.book(edit self, calendar: Calendar, start: Day, job: DrawnJob) -> Row {
  // The lanes that haven't won the job are never ready, so they don't hold the others back.
  var done: Row = [0; lanes]
  for lane in 0..lanes {
    done[lane] = if job.is_won[lane] != 0 { start } else { never_done }
  }

  for round in job.rounds {
    // A wait that runs past `never_done` ends there.
    var ready: Row = [0; lanes]
    for lane in 0..lanes { ready[lane] = done[lane].saturating_add(round.wait[lane]) }
    done = @book_round(calendar, ready, round.work)
  }

  while @first_open < @first_blank and rows.is_all_zero(@free[@first_open]) { @first_open += 1 }
  done
}

// Most rounds are under 64 hours and are over within 255 days, so they can be booked in bytes, of
// which a vector holds twice as many. The rest are booked, or finished, in 16 bits.
inline fn Diary.book_round(edit self, calendar: Calendar, ready: Row, work: Row) -> Row {
  at = max(@first_open, calendar.position_from(rows.least(ready)))
  if at >= calendar.workdays.size { return [never_done; lanes] }

  var booking = Booking { at, left: work, done: ready }
  if rows.is_all_at_most(work, 255) and @book_in_bytes(calendar, ready, edit booking) {
    return booking.done
  }

  @book_in_full(calendar.workdays, ready, edit booking)
  booking.done
}

// Books as much as fits in the next 255 days, and returns whether that was all of it.
inline fn Diary.book_in_bytes(
  edit self,
  calendar: Calendar,
  ready_on: Row,
  edit booking: Booking,
) -> Bool {
  // Here days are counted from `base`. A lane that's ready on day 255 or later is never reached.
  base = calendar.workdays[booking.at].day
  end = calendar.position_from(base + 255)
  var ready: ByteRow = [0; lanes], left: ByteRow = [0; lanes], done: ByteRow = [0; lanes]
  for lane in 0..lanes {
    ready[lane] = u8(min(ready_on[lane].saturating_sub(base), 255))
  }

  for lane in 0..lanes { left[lane] = u8.wrap(booking.left[lane]) }

  var is_finished = false
  for at in booking.at..end {
    if at >= @first_blank { @open_past(calendar.workdays, at) }

    day = u8.wrap(calendar.workdays[at].day -% base)
    var free = @free[at]
    for lane in 0..lanes {
      done[lane] = if left[lane] > 0 { day } else { done[lane] }
      (left[lane], free[lane]) = work_for_day(day, ready[lane], left[lane], free[lane])
    }

    @free[at] = free
    if rows.is_all_zero(left) {
      is_finished = true
      break
    }
  }

  for lane in 0..lanes {
    booking.done[lane] = if booking.left[lane] > 0 {
      base +% u16(done[lane])
    } else {
      ready_on[lane]
    }
  }

  if is_finished { return true }

  for lane in 0..lanes { booking.left[lane] = left[lane] }
  booking.at = end
  false
}

inline fn Diary.book_in_full(edit self, workdays: [Workday], ready: Row, edit booking: Booking) {
  var left = copy booking.left, done = copy booking.done
  for at in booking.at..workdays.size {
    if at >= @first_blank { @open_past(workdays, at) }

    day = workdays[at].day
    var free: Row = [0; lanes]
    for lane in 0..lanes { free[lane] = @free[at][lane] }
    for lane in 0..lanes {
      spent = quarters_spent(day, ready[lane], left[lane], free[lane])
      done[lane] = if left[lane] > 0 { day } else { done[lane] }
      left[lane] -= spent
      free[lane] -= spent
    }

    var still_free: ByteRow = [0; lanes]
    for lane in 0..lanes { still_free[lane] = u8.wrap(free[lane]) }
    @free[at] = still_free
    if rows.is_all_at_most(left, 0) { break }
  }

  for lane in 0..lanes {
    booking.done[lane] = if left[lane] > 0 { never_done } else { done[lane] }
  }
}

// How much of a round is done on `day`, in one future.
inline fn quarters_spent(day: Day, ready: Day, left: Quarters, free: Quarters) -> Quarters {
  // It's never more than the day has free, and never comes before the feedback.
  claim result <= free and result <= left
  claim if day < ready { result == 0 }

  // Nor is time wasted: once the feedback is in, either the day or the round is used up.
  claim if day >= ready { result == free or result == left }

  min(min(left, free), if ready <= day { left } else { 0 })
}

// The same step in bytes. It returns what's then left of the round, and of the day.
inline fn work_for_day(day: u8, ready: u8, left: u8, free: u8) -> (u8, u8) {
  claim result.0 == left - quarters_spent(day, ready, left, free)
  claim result.1 == free - quarters_spent(day, ready, left, free)

  (
    if ready <= day { left.saturating_sub(free) } else { left },
    if ready <= day { free.saturating_sub(left) } else { free },
  )
}

// Fills in the blank workdays up to `position`, and a few more.
inline fn Diary.open_past(edit self, workdays: [Workday], position: Size) {
  end = min(position + days_opened_at_once, workdays.size)
  if end > @free.size { @make_room(end) }
  for at in @first_blank..end {
    quarters = u8(workdays[at].quarters)
    var free: ByteRow = [0; lanes]
    for lane in 0..lanes { free[lane] = quarters }
    @free[at] = free
  }

  @first_blank = end
}

fn Diary.make_room(edit self, size: Size) {
  hint.no_inline()
  @free.grow_to(size, [0; lanes])
}
