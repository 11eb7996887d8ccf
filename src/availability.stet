// The rule for how many hours a date has, given the plan's `hours` and `off` lines.
part proofs/availability

import time { Date, DayNumber }
import ./units { DailyQuarters }

pub const weekday_names: [Str; 7] = ["Mon", "Tue", "Wed", "Thu", "Fri", "Sat", "Sun"]

// The days from `first` to `last`, including both.
pub data Span { first: Date, last: Date }

pub fn Span.has(self, date: Date) -> Bool { @first <= date <= @last }

// An `hours` line for a date, or for a range of dates.
pub type DatedHours {
  pub readonly span: Span,
  pub readonly quarters: DailyQuarters,
  // The span's ends as numbers, since each date is compared with them.
  first_day: DayNumber,
  last_day: DayNumber,
}
  claim @first_day == time.epoch_day(@span.first) and @last_day == time.epoch_day(@span.last)

pub fn DatedHours.new(span: Span, quarters: DailyQuarters) -> DatedHours {
  DatedHours {
    span,
    quarters,
    first_day: span.first.day_number(),
    last_day: span.last.day_number(),
  }
}

fn DatedHours.date_count(self) -> Int { @last_day - @first_day + 1 }

pub type OpenQuarters = DailyQuarters where it > 0

// What the last `hours` line for a weekday says. One that no line names has no hours either, but
// is easier for a dated line to open than one that's given 0.
pub type WeekdayHours = unnamed | closed | open(OpenQuarters)

pub fn WeekdayHours.given(quarters: DailyQuarters) -> WeekdayHours {
  claim result.quarters() == quarters and (result is :closed) == (quarters == 0)

  if quarters == 0 { :closed } else { :open(quarters) }
}

pub fn WeekdayHours.quarters(self) -> DailyQuarters {
  if self is :open(quarters) { quarters } else { 0 }
}

pub type Week = [WeekdayHours; 7]  // Monday is first.

pub data Availability {
  weekly: Week = [:unnamed; 7],
  dated: List<DatedHours> = [],
  days_off: List<Span> = [],
}

// The hours of a weekday, counted from a Monday, where no date has its own.
pub fn Availability.usual(self, weekday: Size) -> DailyQuarters { @weekly[weekday % 7].quarters() }

// Starts from the weekday's hours, and takes the dated lines in the file's order. Any line that
// covers the date can cut its hours, but only some can raise them, as `can_raise` says.
pub fn Availability.quarters_on(self, date: Date) -> DailyQuarters {
  // These three claims are the whole rule. What follows from them is at the end of this file.
  spec is_off = @days_off.any(off => off.first <= date <= off.last)

  // A day off has no hours, whatever else is said about it.
  claim if is_off { result == 0 }

  // If no line can raise the date's hours, it has its weekday's.
  claim if not is_off and @none_can_raise(0, @dated.size, date) {
    result == if @weekly[date.weekday() - 1] is :open(usual) { usual } else { 0 }
  }

  // Otherwise the last line that can raise them wins, unless a line after it gives fewer.
  claim every i in 0..@dated.size {
    if not is_off and @can_raise(i, date) and @none_can_raise(i + 1, @dated.size, date) {
      @is_least_given(result, i, @dated.size, date)
    }
  }

  if @days_off.any(off => off.has(date)) { return 0 }

  (day, weekday) = (date.day_number(), date.weekday() - 1)
  var quarters = @usual(weekday), fewest_dates = Int.max_value()
  for at, line in @dated {
    invariant every earlier in @dated[..at] {
      if earlier.span.has(date) { fewest_dates <= earlier.date_count() }
    }

    invariant fewest_dates == Int.max_value() or any earlier in @dated[..at] {
      earlier.span.has(date) and fewest_dates == earlier.date_count()
    }

    invariant every i in 0..at {
      if @can_raise(i, date) and @none_can_raise(i + 1, at, date) {
        @is_least_given(quarters, i, at, date)
      }
    }

    prove line.span.has(date) == (line.first_day <= day <= line.last_day)
    if day < line.first_day or day > line.last_day { continue }

    prove @can_raise(at, date)
      == (line.date_count() <= fewest_dates and @can_raise_weekday(line.span, weekday))

    // Any line cuts the hours.
    quarters = min(quarters, line.quarters)

    // It only raises them if no shorter line has covered the date, and the weekday allows it.
    if line.date_count() <= fewest_dates {
      fewest_dates = line.date_count()
      if line.quarters > quarters and @can_raise_weekday(line.span, weekday) {
        quarters = line.quarters
      }
    }
  }

  quarters
}

// Whether a line for these days can add hours to this weekday. A fortnight of short days doesn't
// open the weekend between them, but a line for the weekend alone does.
fn Availability.can_raise_weekday(self, span: Span, weekday: Size) -> Bool {
  match @weekly[weekday] {
    :open(_) => true
    :closed => @is_closed_for(span)
    :unnamed => not @usually_works_in(span)
  }
}

// Whether all of these days fall on closed weekdays.
fn Availability.is_closed_for(self, span: Span) -> Bool {
  claim result == span.is_all_closed(@weekly)

  for step in 0..=min(time.days_between(span.first, span.last), 6) {
    if @weekly[(span.first.weekday() - 1 + step) % 7] is not :closed { return false }
  }

  true
}

// Whether any of these days falls on a weekday that has hours.
fn Availability.usually_works_in(self, span: Span) -> Bool {
  claim result != span.has_no_usual_hours(@weekly)

  for step in 0..=min(time.days_between(span.first, span.last), 6) {
    if @usual(span.first.weekday() - 1 + step) > 0 { return true }
  }

  false
}

// How many days there are from `first` to the last one that's off, or has a dated line.
pub fn Availability.days_until_usual(self, first: Date) -> Int {
  claim every off in @days_off { time.days_between(first, off.last) < result }
  claim every line in @dated { time.days_between(first, line.span.last) < result }

  var days = 0
  for line in @dated {
    days = max(days, time.days_between(first, line.span.last) + 1)
  }

  for off in @days_off { days = max(days, time.days_between(first, off.last) + 1) }
  days
}

// The rule's terms. They're for the claims, and share no code with the functions above.

// Whether the dated line at `i` can add to a date's hours, and not only cut them.
spec fn Availability.can_raise(self, i: Int, date: Date) -> Bool {
  opaque

  require 0 <= i < @dated.size

  span = @dated[i].span
  span.covers(date)
    and (every earlier in @dated[..i] {
      not (earlier.span.covers(date) and earlier.span.is_shorter_than(span))
    })
    and match @weekly[date.weekday() - 1] {
      :open(_) => true
      :closed => span.is_all_closed(@weekly)
      :unnamed => span.has_no_usual_hours(@weekly)
    }
}

spec fn Availability.none_can_raise(self, first: Int, end: Int, date: Date) -> Bool {
  require 0 <= first and end <= @dated.size

  every i in first..end { not @can_raise(i, date) }
}

// Whether `quarters` is the least that the dated lines from `first` up to `end` give this date.
spec fn Availability.is_least_given(self, quarters: Int, first: Int, end: Int, date: Date) -> Bool {
  require 0 <= first and end <= @dated.size

  (every i in first..end {
    if @dated[i].span.covers(date) { quarters <= @dated[i].quarters }
  })
    and any i in first..end {
      @dated[i].span.covers(date) and quarters == @dated[i].quarters
    }
}

spec fn Span.covers(self, date: Date) -> Bool { @first <= date <= @last }

spec fn Span.is_shorter_than(self, other: Span) -> Bool {
  time.days_between(@first, @last) < time.days_between(other.first, other.last)
}

spec fn Span.has_no_usual_hours(self, weekly: Week) -> Bool {
  opaque

  every step in 0..=time.days_between(@first, @last) {
    weekly[(@first.weekday() - 1 + step) % 7] is not :open(_)
  }
}

spec fn Span.is_all_closed(self, weekly: Week) -> Bool {
  opaque

  every step in 0..=time.days_between(@first, @last) {
    weekly[(@first.weekday() - 1 + step) % 7] is :closed
  }
}

// The quarter hours of the date that's `day` days after `first`.
pub spec fn Availability.quarters_after(self, first: Date, day: Int) -> Int {
  opaque
  @quarters_on(time.date_of_epoch_day(time.epoch_day(first) + day))
}

// What follows from the rule. These say what would harm the consultant, in terms of his lines.

// Hours are never made up: he gave them for this weekday or for this date.
pub proof fn hours_are_never_made_up(availability: Availability, date: Date) {
  spec quarters = availability.quarters_on(date)
  claim quarters == 0
    or availability.weekly[date.weekday() - 1] == :open(quarters)
    or availability.dated.any(line => line.span.covers(date) and line.quarters == quarters)

  some_line_is_last_to_raise(availability, date, availability.dated.size)
}

pub proof fn a_line_limits_its_dates(availability: Availability, date: Date, i: Size) {
  require i < availability.dated.size and availability.dated[i].span.covers(date)

  spec (line, below) = (availability.dated[i], availability.dated[i + 1..])

  // He's never counted on for more hours than the last line that covers the date gives.
  claim if every later in below { not later.span.covers(date) } {
    availability.quarters_on(date) <= line.quarters
  }

  // Nor for more than an earlier line gives, if only longer ranges cover the date after it.
  claim if every later in below {
    if later.span.covers(date) { line.span.is_shorter_than(later.span) }
  } {
    availability.quarters_on(date) <= line.quarters
  }

  some_line_is_last_to_raise(availability, date, availability.dated.size)
  some_line_raises_an_open_weekday(availability, date, i)
}

// He's only counted on for a weekday that he's closed if a line for closed days alone says so.
pub proof fn a_closed_weekday_stays_closed(availability: Availability, date: Date) {
  require availability.weekly[date.weekday() - 1] is :closed

  spec quarters = availability.quarters_on(date)
  claim quarters == 0 or any line in availability.dated {
    line.span.covers(date)
      and line.span.is_all_closed(availability.weekly)
      and quarters <= line.quarters
  }

  some_line_is_last_to_raise(availability, date, availability.dated.size)
}

// A line for one date can always raise its hours, whatever its weekday has.
pub proof fn a_single_date_can_always_be_raised(availability: Availability, date: Date, i: Size) {
  require i < availability.dated.size
  require availability.dated[i].span == Span { first: date, last: date }
  claim availability.can_raise(i, date)
}
