// Which days the consultant can work, and for how long.
import time { Date, DayNumber }
import ./units { DailyQuarters, Day, Quarters, total, whole_day }

pub const weekday_names: [Str; 7] = ["Mon", "Tue", "Wed", "Thu", "Fri", "Sat", "Sun"]

// The days from `first` to `last`, including both.
pub data Span { first: Date, last: Date }

pub fn Span.has(self, date: Date) -> Bool { @first <= date <= @last }

// An `hours` line for a date, or for a range of dates.
pub type DatedHours {
  pub readonly span: Span,
  pub readonly quarters: DailyQuarters,
  // The span's ends as numbers, since each date is compared with them.
  first_day: DayNumber,
  last_day: DayNumber,
}
  claim @first_day == time.epoch_day(@span.first) and @last_day == time.epoch_day(@span.last)

pub fn DatedHours.new(span: Span, quarters: DailyQuarters) -> DatedHours {
  DatedHours {
    span,
    quarters,
    first_day: span.first.day_number(),
    last_day: span.last.day_number(),
  }
}

fn DatedHours.date_count(self) -> Int { @last_day - @first_day + 1 }

pub data Availability {
  // Monday is first. A weekday that no line names has none, and one that's given 0 is *closed*.
  weekly: [DailyQuarters?; 7] = [none; 7],
  dated: List<DatedHours> = [],
  days_off: List<Span> = [],
}

// The hours of a weekday, counted from a Monday, where no date has its own.
fn Availability.usual(self, weekday: Size) -> DailyQuarters { @weekly[weekday % 7] else 0 }

// Whether any of these days falls on a weekday that has hours.
fn Availability.usually_works_in(self, span: Span) -> Bool {
  claim result != span.has_no_usual_hours(@weekly)
  claim if span.first == span.last { result == (@usual(span.first.weekday() - 1) > 0) }

  for step in 0..=min(time.days_between(span.first, span.last), 6) {
    if @usual(span.first.weekday() - 1 + step) > 0 { return true }
  }

  false
}

// Whether all of these days fall on closed weekdays.
fn Availability.is_closed_for(self, span: Span) -> Bool {
  claim result == span.is_all_closed(@weekly)
  claim if span.first == span.last { result == (@weekly[span.first.weekday() - 1] == 0) }

  for step in 0..=min(time.days_between(span.first, span.last), 6) {
    if @weekly[(span.first.weekday() - 1 + step) % 7] != 0 { return false }
  }

  true
}

// Whether a line for these days adds nothing to this weekday. A fortnight of short days doesn't
// take the weekend between them, but a line for the weekend alone does.
fn Availability.skips(self, span: Span, weekday: Size) -> Bool {
  match @weekly[weekday] {
    none => @usually_works_in(span)
    some(0) => not @is_closed_for(span)
    else => false
  }
}

pub fn Availability.quarters_on(self, date: Date) -> DailyQuarters {
  // A day off has no hours, whatever else is said about it.
  claim if @days_off.any(off => off.first <= date <= off.last) { result == 0 }

  // Hours are never made up: the user gave them for this weekday or for this date.
  claim result == 0
    or result == (@weekly[date.weekday() - 1] else 0)
    or @dated.any(line => line.span.has(date) and line.quarters == result)

  // He's never counted on for more hours than the last line that covers the date gives.
  claim every i, line in @dated {
    if line.span.first <= date <= line.span.last
        and every later in @dated[i + 1..] { not (later.span.first <= date <= later.span.last) } {
      result <= line.quarters
    }
  }

  // Nor for more than an earlier line gives, if only longer ranges cover the date after it.
  claim every i, line in @dated {
    if line.span.first <= date <= line.span.last and every later in @dated[i + 1..] {
      if later.span.first <= date <= later.span.last { line.span.is_shorter_than(later.span) }
    } {
      result <= line.quarters
    }
  }

  // He's only counted on for a weekday that he's closed if a line for closed days alone says so.
  claim if @weekly[date.weekday() - 1] == 0 and result > 0 {
    any line in @dated {
      line.span.first <= date <= line.span.last
        and line.span.is_all_closed(@weekly)
        and result <= line.quarters
    }
  }

  // A date that isn't off, and that no line gives other hours, has its weekday's.
  claim if (every i in 0..@dated.size { not @can_raise(i, date) })
      and not @days_off.any(off => off.first <= date <= off.last) {
    result == (@weekly[date.weekday() - 1] else 0)
  }

  // Otherwise the last line that can give a date hours wins, unless a range after it gives fewer.
  claim every i, line in @dated {
    if @can_raise(i, date)
        and (every later in i + 1..@dated.size { not @can_raise(later, date) })
        and not @days_off.any(off => off.first <= date <= off.last) {
      result <= line.quarters
        and (every later in @dated[i + 1..] {
          if later.span.has(date) { result <= later.quarters }
        })
        and any each in @dated[i..] { each.span.has(date) and result == each.quarters }
    }
  }

  if @days_off.any(off => off.has(date)) { return 0 }
  (day, weekday) = (date.day_number(), date.weekday() - 1)
  var quarters = @usual(weekday), fewest_dates = Int.max_value()
  for at, line in @dated {
    invariant every earlier in @dated[..at] {
      if earlier.span.has(date) { fewest_dates <= earlier.date_count() }
    }

    invariant fewest_dates == Int.max_value() or any earlier in @dated[..at] {
      earlier.span.has(date) and fewest_dates == earlier.date_count()
    }

    invariant every i in 0..at {
      if @can_raise(i, date) and every later in i + 1..at { not @can_raise(later, date) } {
        (every later in i..at {
          if @dated[later].span.has(date) { quarters <= @dated[later].quarters }
        })
          and any each in i..at {
            @dated[each].span.has(date) and quarters == @dated[each].quarters
          }
      }
    }

    prove line.span.has(date) == (line.first_day <= day <= line.last_day)
    if day < line.first_day or day > line.last_day { continue }
    prove @can_raise(at, date)
      == (line.date_count() <= fewest_dates and not @skips(line.span, weekday))

    // Any line can cut the hours, but none can raise them after a shorter one has covered the date.
    if line.date_count() > fewest_dates {
      quarters = min(quarters, line.quarters)
      continue
    }

    fewest_dates = line.date_count()
    if line.quarters <= quarters or not @skips(line.span, weekday) { quarters = line.quarters }
  }

  quarters
}

// Whether the line at `i` can add to a date's hours, and not only cut them.
spec fn Availability.can_raise(self, i: Int, date: Date) -> Bool {
  opaque

  require 0 <= i < @dated.size

  @dated[i].names(date, @weekly) and every earlier in @dated[..i] {
    not (earlier.span.first <= date <= earlier.span.last
      and earlier.span.is_shorter_than(@dated[i].span))
  }
}

spec fn DatedHours.names(self, date: Date, weekly: [DailyQuarters?; 7]) -> Bool {
  if @span.first == @span.last {
    date == @span.first
  } else {
    @span.first <= date <= @span.last
      and if weekly[date.weekday() - 1] is some(usual) {
        usual > 0 or @span.is_all_closed(weekly)
      } else {
        @span.has_no_usual_hours(weekly)
      }
  }
}

spec fn Span.is_shorter_than(self, other: Span) -> Bool {
  time.days_between(@first, @last) < time.days_between(other.first, other.last)
}

spec fn Span.has_no_usual_hours(self, weekly: [DailyQuarters?; 7]) -> Bool {
  opaque

  every step in 0..=time.days_between(@first, @last) {
    (weekly[(@first.weekday() - 1 + step) % 7] else 0) == 0
  }
}

spec fn Span.is_all_closed(self, weekly: [DailyQuarters?; 7]) -> Bool {
  opaque

  every step in 0..=time.days_between(@first, @last) {
    weekly[(@first.weekday() - 1 + step) % 7] == 0
  }
}

// How many days there are from `first` to the last one that's off, or has a dated line.
fn Availability.days_until_usual(self, first: Date) -> Int {
  claim every off in @days_off { time.days_between(first, off.last) < result }
  claim every line in @dated { time.days_between(first, line.span.last) < result }

  var days = 0
  for line in @dated {
    days = max(days, time.days_between(first, line.span.last) + 1)
  }

  for off in @days_off { days = max(days, time.days_between(first, off.last) + 1) }
  days
}

fn last_date() -> Date { Date.of(9999, 12, 31) else panic("that's a date") }

// How many days a calendar can cover, which is a century. It has to end somewhere, as work with no
// hours for it is never finished.
pub const max_days = 36_525

pub type DayCount = Int where 1 <= it <= max_days

pub data Workday { day: Day, quarters: DailyQuarters }

// A diary reads this many low bytes at once, from any workday on.
pub const low_bytes_padding = 320

pub type Calendar {
  pub readonly first: Date,
  pub readonly day_count: DayCount,
  // These are in order, and leave out the days with no hours.
  pub readonly workdays: List<Workday>,
  pub readonly longest_day: DailyQuarters,
  // The low byte of each workday's number, and then `low_bytes_padding` zeros.
  pub readonly low_bytes: List<u8>,
  positions: List<u16>,  // For each day, how many workdays come before it.
  totals: List<u32>,     // The quarter hours before each workday, and then all of them.
}
  claim @positions.size == @day_count and @totals.size == @workdays.size + 1
  claim @low_bytes.size == @workdays.size + low_bytes_padding
  claim every at, workday in @workdays {
    workday.day < @day_count
      and 0 < workday.quarters <= @longest_day
      and @low_bytes[at] == workday.day % 256
      and @totals[at + 1] == @totals[at] + workday.quarters
  }
  claim @totals[0] == 0 and is_in_order(@workdays)
  claim every day, position in @positions { splits(@workdays, position, day) }

spec fn is_in_order(workdays: [Workday]) -> Bool {
  every later in 0..workdays.size {
    every at in 0..later { workdays[at].day < workdays[later].day }
  }
}

// Whether the workdays before `position` are just those before `day`.
spec fn splits(workdays: [Workday], position: Int, day: Int) -> Bool {
  0 <= position <= workdays.size
    and every at in 0..workdays.size { (at < position) == (workdays[at].day < day) }
}

// The quarter hours of the date that's `day` days after `first`.
pub spec fn Availability.quarters_after(self, first: Date, day: Int) -> Int {
  opaque
  @quarters_on(time.date_of_epoch_day(time.epoch_day(first) + day))
}

// Covers `day_count` days from `first`, or fewer if that would pass the year 9999.
pub fn Calendar.new(availability: Availability, first: Date, day_count: DayCount) -> Calendar {
  claim result.first == first
  claim result.day_count == min(day_count, time.days_between(first, last_date()) + 1)

  // Each workday has its date's hours, and no date that has any is left out.
  claim every workday in result.workdays {
    workday.quarters == availability.quarters_after(first, workday.day)
  }

  claim every day in 0..result.day_count {
    availability.quarters_after(first, day) == 0
      or any workday in result.workdays { workday.day == day }
  }

  // So no workday is a day off.
  claim every workday in result.workdays {
    date = time.date_of_epoch_day(time.epoch_day(first) + workday.day)
    not availability.days_off.any(off => off.first <= date <= off.last)
  }

  days = min(day_count, time.days_between(first, last_date()) + 1)
  unusual_days = min(availability.days_until_usual(first), days)
  first_weekday = first.weekday() - 1
  var workdays = List<Workday>(), positions = List.filled(days, u16(0))
  workdays.reserve(days)
  for day in 0..days {
    invariant every workday in workdays {
      workday.day < day and 0 < workday.quarters == availability.quarters_after(first, workday.day)
    }

    invariant every earlier in 0..day { splits(workdays, positions[earlier], earlier) }
    invariant every earlier in 0..day {
      availability.quarters_after(first, earlier) == 0
        or positions[earlier] < workdays.size and workdays[positions[earlier]].day == earlier
    }

    positions[day] = u16(workdays.size)
    quarters = if day < unusual_days {
      availability.quarters_on(first.plus_days(day) else panic("it's before the last date"))
    } else {
      availability.usual(first_weekday + day)
    }

    prove quarters == availability.quarters_after(first, day) by {
      if day >= unusual_days { is_usual_later(availability, first, day) }
    }

    if quarters > 0 { workdays.push(Workday { day: Day(day), quarters }) }
  }

  Calendar.of(first, workdays, positions)
}

// Works out the rest of a calendar from its workdays.
fn Calendar.of(first: Date, take workdays: List<Workday>, take positions: List<u16>) -> Calendar {
  proved require 1 <= positions.size <= max_days and is_in_order(workdays)
  proved require every workday in workdays { workday.day < positions.size and workday.quarters > 0 }
  proved require every day, position in positions { splits(workdays, position, day) }
  claim result.first == first and result.day_count == positions.size and result.workdays == workdays

  var totals = List.filled(workdays.size + 1, u32(0)), longest_day: DailyQuarters = 0
  var low_bytes = List.filled(workdays.size + low_bytes_padding, u8(0))
  for i, workday in workdays {
    invariant every at in 0..i {
      workdays[at].quarters <= longest_day
        and low_bytes[at] == workdays[at].day % 256
        and totals[at + 1] == totals[at] + workdays[at].quarters
    }

    totals[i + 1] = totals[i] + workday.quarters
    low_bytes[i] = u8.wrap(workday.day)
    longest_day = max(longest_day, workday.quarters)
  }

  Calendar { first, day_count: positions.size, workdays, longest_day, low_bytes, positions, totals }
}

// Adds quarter hours to each workday up to and including `through`, but takes none past 24 hours.
pub fn Calendar.with_extra(self, extra: Size, through: Day) -> Calendar {
  claim result.first == @first and result.day_count == @day_count

  // The workdays are the same dates, so a day off stays one.
  claim result.workdays.size == @workdays.size and every at, was in @workdays {
    result.workdays[at].day == was.day
      and result.workdays[at].quarters
        == if was.day <= through { min(was.quarters + extra, 24 * 4) } else { was.quarters }
  }

  var workdays = @workdays
  for edit workday in workdays[..@position_from(through + 1)] {
    workday.quarters = DailyQuarters(min(workday.quarters + extra, whole_day))
  }

  Calendar.of(@first, workdays, @positions)
}

// After the last day that a line names, each week is like the next.
proof fn is_usual_later(availability: Availability, first: Date, day: Int) {
  require 0 <= day <= time.days_between(first, last_date())
  require every off in availability.days_off { time.days_between(first, off.last) < day }
  require every line in availability.dated { time.days_between(first, line.span.last) < day }
  claim availability.quarters_after(first, day) == availability.usual(first.weekday() - 1 + day)

  date = time.date_of_epoch_day(time.epoch_day(first) + day)
  prove time.epoch_day(date) == time.epoch_day(first) + day
  prove every off in availability.days_off { off.last < date }
}

pub fn Calendar.date_of(self, day: Day) -> Date {
  require day < @day_count
  claim time.days_between(@first, result) == day

  @first.plus_days(day) else panic("a calendar only covers days that have dates")
}

// Returns none for a date that the calendar doesn't cover.
pub fn Calendar.day_of(self, date: Date) -> Day? {
  claim if result is some(day) { day < @day_count and day == time.days_between(@first, date) }

  day = time.days_between(@first, date)
  if 0 <= day < @day_count { Day(day) } else { none }
}

// Whether the plan has free hours on this day.
pub spec fn Calendar.is_workday(self, day: Int) -> Bool {
  any workday in @workdays { workday.day == day }
}

// The position in `workdays` of the first one that's on or after `day`.
pub fn Calendar.position_from(self, day: Day) -> Size {
  claim result == @position(day)

  if day < @positions.size { @positions[day] } else { @workdays.size }
}

// The same for proofs, which may ask about any day.
pub spec fn Calendar.position(self, day: Int) -> Int {
  opaque

  claim splits(@workdays, result, day)

  if day < 0 { 0 } else if day < @positions.size { @positions[day] } else { @workdays.size }
}

// The quarter hours of all the workdays before this position.
pub fn Calendar.quarters_before(self, position: Size) -> Int {
  claim result == total(@hours(), position)

  @totals[position]
}

// The quarter hours of the whole calendar.
pub fn Calendar.all_quarters(self) -> Int { @quarters_before(@workdays.size) }

// The quarter hours of each workday.
pub spec fn Calendar.hours(self) -> [Quarters] {
  opaque

  claim result.size == @workdays.size
  claim every at in 0..result.size { result[at] == @workdays[at].quarters }

  @workdays.map(workday => Quarters(workday.quarters))
}
