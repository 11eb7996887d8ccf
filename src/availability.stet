// The rule for how many hours a date has, given the plan's `hours` and `off` lines.
import time { Date, DayNumber }
import ./units { DailyQuarters }

pub const weekday_names: [Str; 7] = ["Mon", "Tue", "Wed", "Thu", "Fri", "Sat", "Sun"]

// The days from `first` to `last`, including both.
pub data Span { first: Date, last: Date }

pub fn Span.has(self, date: Date) -> Bool { @first <= date <= @last }

// An `hours` line for a date, or for a range of dates.
pub type DatedHours {
  pub readonly span: Span,
  pub readonly quarters: DailyQuarters,
  // The span's ends as numbers, since each date is compared with them.
  first_day: DayNumber,
  last_day: DayNumber,
}
  claim @first_day == time.epoch_day(@span.first) and @last_day == time.epoch_day(@span.last)

pub fn DatedHours.new(span: Span, quarters: DailyQuarters) -> DatedHours {
  DatedHours {
    span,
    quarters,
    first_day: span.first.day_number(),
    last_day: span.last.day_number(),
  }
}

fn DatedHours.date_count(self) -> Int { @last_day - @first_day + 1 }

pub type OpenQuarters = DailyQuarters where it > 0

// What the last `hours` line for a weekday says. One that no line names has no hours either, but
// is easier for a dated line to open than one that's given 0.
pub type WeekdayHours = unnamed | closed | open(OpenQuarters)

pub fn WeekdayHours.given(quarters: DailyQuarters) -> WeekdayHours {
  claim result.quarters() == quarters and (result is :closed) == (quarters == 0)

  if quarters == 0 { :closed } else { :open(quarters) }
}

pub fn WeekdayHours.quarters(self) -> DailyQuarters {
  if self is :open(quarters) { quarters } else { 0 }
}

pub type Week = [WeekdayHours; 7]  // Monday is first.

pub data Availability {
  weekly: Week = [:unnamed; 7],
  dated: List<DatedHours> = [],
  days_off: List<Span> = [],
}

// The hours of a weekday, counted from a Monday, where no date has its own.
pub fn Availability.usual(self, weekday: Size) -> DailyQuarters { @weekly[weekday % 7].quarters() }

// Whether any of these days falls on a weekday that has hours.
fn Availability.usually_works_in(self, span: Span) -> Bool {
  claim result != span.has_no_usual_hours(@weekly)
  claim if span.first == span.last { result == (@usual(span.first.weekday() - 1) > 0) }

  for step in 0..=min(time.days_between(span.first, span.last), 6) {
    if @usual(span.first.weekday() - 1 + step) > 0 { return true }
  }

  false
}

// Whether all of these days fall on closed weekdays.
fn Availability.is_closed_for(self, span: Span) -> Bool {
  claim result == span.is_all_closed(@weekly)
  claim if span.first == span.last { result == (@weekly[span.first.weekday() - 1] is :closed) }

  for step in 0..=min(time.days_between(span.first, span.last), 6) {
    if @weekly[(span.first.weekday() - 1 + step) % 7] is not :closed { return false }
  }

  true
}

// Whether a line for these days adds nothing to this weekday. A fortnight of short days doesn't
// take the weekend between them, but a line for the weekend alone does.
fn Availability.skips(self, span: Span, weekday: Size) -> Bool {
  match @weekly[weekday] {
    :unnamed => @usually_works_in(span)
    :closed => not @is_closed_for(span)
    :open(_) => false
  }
}

pub fn Availability.quarters_on(self, date: Date) -> DailyQuarters {
  // A day off has no hours, whatever else is said about it.
  claim if @days_off.any(off => off.first <= date <= off.last) { result == 0 }

  // Hours are never made up: the user gave them for this weekday or for this date.
  claim result == 0
    or result == @weekly[date.weekday() - 1].quarters()
    or @dated.any(line => line.span.has(date) and line.quarters == result)

  // He's never counted on for more hours than the last line that covers the date gives.
  claim every i, line in @dated {
    if line.span.first <= date <= line.span.last
        and every later in @dated[i + 1..] { not (later.span.first <= date <= later.span.last) } {
      result <= line.quarters
    }
  }

  // Nor for more than an earlier line gives, if only longer ranges cover the date after it.
  claim every i, line in @dated {
    if line.span.first <= date <= line.span.last and every later in @dated[i + 1..] {
      if later.span.first <= date <= later.span.last { line.span.is_shorter_than(later.span) }
    } {
      result <= line.quarters
    }
  }

  // He's only counted on for a weekday that he's closed if a line for closed days alone says so.
  claim if @weekly[date.weekday() - 1] is :closed and result > 0 {
    any line in @dated {
      line.span.first <= date <= line.span.last
        and line.span.is_all_closed(@weekly)
        and result <= line.quarters
    }
  }

  // A date that isn't off, and that no line gives other hours, has its weekday's.
  claim if (every i in 0..@dated.size { not @can_raise(i, date) })
      and not @days_off.any(off => off.first <= date <= off.last) {
    result == @weekly[date.weekday() - 1].quarters()
  }

  // Otherwise the last line that can give a date hours wins, unless a range after it gives fewer.
  claim every i, line in @dated {
    if @can_raise(i, date)
        and (every later in i + 1..@dated.size { not @can_raise(later, date) })
        and not @days_off.any(off => off.first <= date <= off.last) {
      result <= line.quarters
        and (every later in @dated[i + 1..] {
          if later.span.has(date) { result <= later.quarters }
        })
        and any each in @dated[i..] { each.span.has(date) and result == each.quarters }
    }
  }

  if @days_off.any(off => off.has(date)) { return 0 }
  (day, weekday) = (date.day_number(), date.weekday() - 1)
  var quarters = @usual(weekday), fewest_dates = Int.max_value()
  for at, line in @dated {
    invariant every earlier in @dated[..at] {
      if earlier.span.has(date) { fewest_dates <= earlier.date_count() }
    }

    invariant fewest_dates == Int.max_value() or any earlier in @dated[..at] {
      earlier.span.has(date) and fewest_dates == earlier.date_count()
    }

    invariant every i in 0..at {
      if @can_raise(i, date) and every later in i + 1..at { not @can_raise(later, date) } {
        (every later in i..at {
          if @dated[later].span.has(date) { quarters <= @dated[later].quarters }
        })
          and any each in i..at {
            @dated[each].span.has(date) and quarters == @dated[each].quarters
          }
      }
    }

    prove line.span.has(date) == (line.first_day <= day <= line.last_day)
    if day < line.first_day or day > line.last_day { continue }
    prove @can_raise(at, date)
      == (line.date_count() <= fewest_dates and not @skips(line.span, weekday))

    // Any line can cut the hours, but none can raise them after a shorter one has covered the date.
    if line.date_count() > fewest_dates {
      quarters = min(quarters, line.quarters)
      continue
    }

    fewest_dates = line.date_count()
    if line.quarters <= quarters or not @skips(line.span, weekday) { quarters = line.quarters }
  }

  quarters
}

// Whether the line at `i` can add to a date's hours, and not only cut them.
spec fn Availability.can_raise(self, i: Int, date: Date) -> Bool {
  opaque

  require 0 <= i < @dated.size

  @dated[i].names(date, @weekly) and every earlier in @dated[..i] {
    not (earlier.span.first <= date <= earlier.span.last
      and earlier.span.is_shorter_than(@dated[i].span))
  }
}

spec fn DatedHours.names(self, date: Date, weekly: Week) -> Bool {
  if @span.first == @span.last {
    date == @span.first
  } else {
    @span.first <= date <= @span.last and match weekly[date.weekday() - 1] {
      :open(_) => true
      :closed => @span.is_all_closed(weekly)
      :unnamed => @span.has_no_usual_hours(weekly)
    }
  }
}

spec fn Span.is_shorter_than(self, other: Span) -> Bool {
  time.days_between(@first, @last) < time.days_between(other.first, other.last)
}

spec fn Span.has_no_usual_hours(self, weekly: Week) -> Bool {
  opaque

  every step in 0..=time.days_between(@first, @last) {
    weekly[(@first.weekday() - 1 + step) % 7] is not :open(_)
  }
}

spec fn Span.is_all_closed(self, weekly: Week) -> Bool {
  opaque

  every step in 0..=time.days_between(@first, @last) {
    weekly[(@first.weekday() - 1 + step) % 7] is :closed
  }
}

// How many days there are from `first` to the last one that's off, or has a dated line.
pub fn Availability.days_until_usual(self, first: Date) -> Int {
  claim every off in @days_off { time.days_between(first, off.last) < result }
  claim every line in @dated { time.days_between(first, line.span.last) < result }

  var days = 0
  for line in @dated {
    days = max(days, time.days_between(first, line.span.last) + 1)
  }

  for off in @days_off { days = max(days, time.days_between(first, off.last) + 1) }
  days
}

// The quarter hours of the date that's `day` days after `first`.
pub spec fn Availability.quarters_after(self, first: Date, day: Int) -> Int {
  opaque
  @quarters_on(time.date_of_epoch_day(time.epoch_day(first) + day))
}
