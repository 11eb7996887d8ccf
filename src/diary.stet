// Books work into a batch of futures at once, one in each vector lane.
//
// Deadlines don't move, so working on the earliest one that isn't waiting comes to the same thing
// as booking whole jobs in the order of their deadlines, each into the first hours that the others
// left free. That way all the lanes are on the same round and the same day, and none needs a queue.
import ./calendar { Calendar, Workday }
import ./futures { DrawnJob }
import ./rows { Row, lanes }
import ./units { Day, Quarters }

// The day on which work ends if the calendar ends first. It's after every real day.
pub const never_done: Day = 65_535

pub type Diary {
  // The quarter hours that are left on each of the calendar's workdays. The list stops at the last
  // day that a booking has reached, and the later ones are wholly free.
  pub readonly free: List<Row> = [],
  // The workdays before this position are full in every lane.
  first_open: Size = 0,
}

pub fn Diary.new() -> Diary { Diary {} }

pub fn Diary.clear(edit self) {
  @free.clear()
  @first_open = 0
}

// Becomes a copy of `other`, in the memory that it already has.
pub fn Diary.copy_from(edit self, other: Diary) {
  @free.clear()
  @free.extend(other.free)
  @first_open = other.first_open
}

// Books a job behind all those that are booked already, and returns the day on which it's done in
// each future.
pub simd fn Diary.book(edit self, calendar: Calendar, start: Day, job: DrawnJob) -> Row {
  var done: Row = [start; lanes]
  for round in job.rounds {
    // A wait that runs past `never_done` ends there.
    var ready: Row = [0; lanes]
    for lane in 0..lanes { ready[lane] = done[lane].saturating_add(round.wait[lane]) }
    done = @book_round(calendar, ready, round.work)
  }

  while @first_open < @free.size and is_all_zero(@free[@first_open]) { @first_open += 1 }
  done
}

inline fn Diary.book_round(edit self, calendar: Calendar, ready: Row, work: Row) -> Row {
  var earliest = never_done
  for lane in 0..lanes {
    earliest = min(earliest, if work[lane] > 0 { ready[lane] } else { never_done })
  }

  var left = work, done = ready
  for at in max(@first_open, calendar.position_from(earliest))..calendar.workdays.size {
    if at >= @free.size { @open_through(calendar.workdays, at) }

    day = calendar.workdays[at].day
    var free = @free[at]
    for lane in 0..lanes {
      spent = quarters_spent(day, ready[lane], left[lane], free[lane])
      done[lane] = if left[lane] > 0 { day } else { done[lane] }
      left[lane] -= spent
      free[lane] -= spent
    }

    @free[at] = free
    if is_all_zero(left) { return done }
  }

  for lane in 0..lanes {
    done[lane] = if left[lane] > 0 { never_done } else { done[lane] }
  }

  done
}

// How much of a round is done on `day`, in one future.
inline fn quarters_spent(day: Day, ready: Day, left: Quarters, free: Quarters) -> Quarters {
  // It's never more than the day has free, and never comes before the feedback.
  claim result <= free and result <= left
  claim if day < ready { result == 0 }

  // Nor is time wasted: once the feedback is in, either the day or the round is used up.
  claim if day >= ready { result == free or result == left }

  min(min(left, free), if ready <= day { left } else { 0 })
}

inline fn Diary.open_through(edit self, workdays: [Workday], last: Size) {
  for workday in workdays[@free.size..last + 1] { @free.push([workday.quarters; lanes]) }
}

inline fn is_all_zero(row: Row) -> Bool { rows.count(lane => row[lane] != 0) == 0 }
