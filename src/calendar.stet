// The table of workdays, which is worked out once from the plan's availability.
import time { Date }
import ./availability { Availability }
import ./units { DailyQuarters, Day, Quarters, total, whole_day }

fn last_date() -> Date { Date.of(9999, 12, 31) else panic("that's a date") }

// How many days a calendar can cover, which is a century. It has to end somewhere, as work with no
// hours for it is never finished.
pub const max_days = 36_525

pub type DayCount = Int where 1 <= it <= max_days

pub data Workday { day: Day, quarters: DailyQuarters }

// A diary reads this many low bytes at once, from any workday on.
pub const low_bytes_padding = 320

pub type Calendar {
  pub readonly first: Date,
  pub readonly day_count: DayCount,
  // These are in order, and leave out the days with no hours.
  pub readonly workdays: List<Workday>,
  pub readonly longest_day: DailyQuarters,
  // The low byte of each workday's number, and then `low_bytes_padding` zeros.
  pub readonly low_bytes: List<u8>,
  positions: List<u16>,  // For each day, how many workdays come before it.
  totals: List<u32>,     // The quarter hours before each workday, and then all of them.
}
  claim @positions.size == @day_count and @totals.size == @workdays.size + 1
  claim @low_bytes.size == @workdays.size + low_bytes_padding
  claim every at, workday in @workdays {
    workday.day < @day_count
      and 0 < workday.quarters <= @longest_day
      and @low_bytes[at] == workday.day % 256
      and @totals[at + 1] == @totals[at] + workday.quarters
  }
  claim @totals[0] == 0 and is_in_order(@workdays)
  claim every day, position in @positions { splits(@workdays, position, day) }

spec fn is_in_order(workdays: [Workday]) -> Bool {
  every later in 0..workdays.size {
    every at in 0..later { workdays[at].day < workdays[later].day }
  }
}

// Whether the workdays before `position` are just those before `day`.
spec fn splits(workdays: [Workday], position: Int, day: Int) -> Bool {
  0 <= position <= workdays.size
    and every at in 0..workdays.size { (at < position) == (workdays[at].day < day) }
}

// Covers `day_count` days from `first`, or fewer if that would pass the year 9999.
pub fn Calendar.new(availability: Availability, first: Date, day_count: DayCount) -> Calendar {
  claim result.first == first
  claim result.day_count == min(day_count, time.days_between(first, last_date()) + 1)

  // Each workday has its date's hours, and no date that has any is left out.
  claim every workday in result.workdays {
    workday.quarters == availability.quarters_after(first, workday.day)
  }

  claim every day in 0..result.day_count {
    availability.quarters_after(first, day) == 0
      or any workday in result.workdays { workday.day == day }
  }

  // So no workday is a day off.
  claim every workday in result.workdays {
    date = time.date_of_epoch_day(time.epoch_day(first) + workday.day)
    not availability.days_off.any(off => off.first <= date <= off.last)
  }

  days = min(day_count, time.days_between(first, last_date()) + 1)
  unusual_days = min(availability.days_until_usual(first), days)
  first_weekday = first.weekday() - 1
  var workdays = List<Workday>(), positions = List.filled(days, u16(0))
  workdays.reserve(days)
  for day in 0..days {
    invariant every workday in workdays {
      workday.day < day and 0 < workday.quarters == availability.quarters_after(first, workday.day)
    }

    invariant every earlier in 0..day { splits(workdays, positions[earlier], earlier) }
    invariant every earlier in 0..day {
      availability.quarters_after(first, earlier) == 0
        or positions[earlier] < workdays.size and workdays[positions[earlier]].day == earlier
    }

    positions[day] = u16(workdays.size)
    quarters = if day < unusual_days {
      availability.quarters_on(first.plus_days(day) else panic("it's before the last date"))
    } else {
      availability.usual(first_weekday + day)
    }

    prove quarters == availability.quarters_after(first, day) by {
      if day >= unusual_days { is_usual_later(availability, first, day) }
    }

    if quarters > 0 { workdays.push(Workday { day: Day(day), quarters }) }
  }

  Calendar.of(first, workdays, positions)
}

// Works out the rest of a calendar from its workdays.
fn Calendar.of(first: Date, take workdays: List<Workday>, take positions: List<u16>) -> Calendar {
  proved require 1 <= positions.size <= max_days and is_in_order(workdays)
  proved require every workday in workdays { workday.day < positions.size and workday.quarters > 0 }
  proved require every day, position in positions { splits(workdays, position, day) }
  claim result.first == first and result.day_count == positions.size and result.workdays == workdays

  var totals = List.filled(workdays.size + 1, u32(0)), longest_day: DailyQuarters = 0
  var low_bytes = List.filled(workdays.size + low_bytes_padding, u8(0))
  for i, workday in workdays {
    invariant every at in 0..i {
      workdays[at].quarters <= longest_day
        and low_bytes[at] == workdays[at].day % 256
        and totals[at + 1] == totals[at] + workdays[at].quarters
    }

    totals[i + 1] = totals[i] + workday.quarters
    low_bytes[i] = u8.wrap(workday.day)
    longest_day = max(longest_day, workday.quarters)
  }

  Calendar { first, day_count: positions.size, workdays, longest_day, low_bytes, positions, totals }
}

// Adds quarter hours to each workday up to and including `through`, but takes none past 24 hours.
pub fn Calendar.with_extra(self, extra: Size, through: Day) -> Calendar {
  claim result.first == @first and result.day_count == @day_count

  // The workdays are the same dates, so a day off stays one.
  claim result.workdays.size == @workdays.size and every at, was in @workdays {
    result.workdays[at].day == was.day
      and result.workdays[at].quarters
        == if was.day <= through { min(was.quarters + extra, 24 * 4) } else { was.quarters }
  }

  var workdays = @workdays
  for edit workday in workdays[..@position_from(through + 1)] {
    workday.quarters = DailyQuarters(min(workday.quarters + extra, whole_day))
  }

  Calendar.of(@first, workdays, @positions)
}

// After the last day that a line names, each week is like the next.
proof fn is_usual_later(availability: Availability, first: Date, day: Int) {
  require 0 <= day <= time.days_between(first, last_date())
  require every off in availability.days_off { time.days_between(first, off.last) < day }
  require every line in availability.dated { time.days_between(first, line.span.last) < day }
  claim availability.quarters_after(first, day) == availability.usual(first.weekday() - 1 + day)

  date = time.date_of_epoch_day(time.epoch_day(first) + day)
  prove time.epoch_day(date) == time.epoch_day(first) + day
  prove every off in availability.days_off { off.last < date }
}

pub fn Calendar.date_of(self, day: Day) -> Date {
  require day < @day_count
  claim time.days_between(@first, result) == day

  @first.plus_days(day) else panic("a calendar only covers days that have dates")
}

// Returns none for a date that the calendar doesn't cover.
pub fn Calendar.day_of(self, date: Date) -> Day? {
  claim if result is some(day) { day < @day_count and day == time.days_between(@first, date) }

  day = time.days_between(@first, date)
  if 0 <= day < @day_count { Day(day) } else { none }
}

// Whether the plan has free hours on this day.
pub spec fn Calendar.is_workday(self, day: Int) -> Bool {
  any workday in @workdays { workday.day == day }
}

// Whether any day from `first` up to `end` is a workday.
pub fn Calendar.has_workday_in(self, first: Day, end: Day) -> Bool {
  claim result == any workday in @workdays { first <= workday.day < end }

  // If there is one, it's the next from `first` on, and it makes the count before `end` larger.
  spec next = @position(first)
  prove if next < @position(end) { first <= @workdays[next].day < end }
  @position_from(first) < @position_from(end)
}

// The position in `workdays` of the first one that's on or after `day`.
pub fn Calendar.position_from(self, day: Day) -> Size {
  claim result == @position(day)

  if day < @positions.size { @positions[day] } else { @workdays.size }
}

// The same for proofs, which may ask about any day.
pub spec fn Calendar.position(self, day: Int) -> Int {
  opaque

  claim splits(@workdays, result, day)

  if day < 0 { 0 } else if day < @positions.size { @positions[day] } else { @workdays.size }
}

// The quarter hours of all the workdays before this position.
pub fn Calendar.quarters_before(self, position: Size) -> Int {
  claim result == total(@hours(), position)

  @totals[position]
}

// The quarter hours of the whole calendar.
pub fn Calendar.all_quarters(self) -> Int { @quarters_before(@workdays.size) }

// The quarter hours of each workday.
pub spec fn Calendar.hours(self) -> [Quarters] {
  opaque

  claim result.size == @workdays.size
  claim every at in 0..result.size { result[at] == @workdays[at].quarters }

  @workdays.map(workday => Quarters(workday.quarters))
}
