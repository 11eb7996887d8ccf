import random
import ./calendar { Calendar, weekdays, workdays_of }
import ./samples { january, january_span }

test "a day off includes both its ends, and beats a dated line" {
  dated: List<DatedHours> = [DatedHours(january_span(6, 6), 40)]
  expect workdays_of(Availability { weekly: weekdays, dated, days_off: [january_span(5, 11)] })
    == [(4, 24), (12, 24)]
}

test "a range that includes workdays can shorten a weekend, but doesn't open it" {
  (sunday, left) = each((u16(8), 4), (2, 2))
  dated: List<DatedHours> = [
    DatedHours(january_span(10, 10), sunday),
    DatedHours(january_span(1, 11), 4),
    DatedHours(january_span(5, 7), 0),
  ]
  expect workdays_of(Availability { weekly: weekdays, dated })
    == [(4, 4), (8, 4), (10, left), (11, 4), (12, 24)]
}

test "a range only opens a closed weekday if all its dates are closed, but can always cut it" {
  dated: List<DatedHours> = [DatedHours(january_span(9, 10), 8), DatedHours(january_span(8, 9), 4)]
  var availability = Availability { dated }
  availability.weekly[6] = :closed
  expect workdays_of(availability) == [(8, 4), (9, 4)]

  availability.weekly[5] = :closed
  expect workdays_of(availability) == [(8, 4), (9, 4), (10, 8)]
}

test "a line is shorter by its dates as written, and one as long can raise it" {
  (earlier, later, monday) = each(
    // Only one of the longer line's dates is in the calendar.
    (january_span(4, 5), january_span(2, 4), 4),
    (january_span(1, 4), january_span(4, 6), 8),
    (january_span(3, 4), january_span(4, 5), 8),
  )

  dated: List<DatedHours> = [DatedHours(earlier, 4), DatedHours(later, 8)]
  expect workdays_of(Availability { weekly: weekdays, dated })[0] == (4, monday)
}

test "a day that's been cut isn't raised again, even as far as the shorter line's hours" {
  dated: List<DatedHours> = [
    DatedHours(january_span(4, 4), 8),
    DatedHours(january_span(4, 6), 2),
    DatedHours(january_span(4, 5), 6),
  ]
  expect workdays_of(Availability { weekly: weekdays, dated })[..3] == [(4, 2), (5, 6), (6, 2)]
}

// A weekday is as likely to have no line, or to be closed, as to have hours.
fn any_weekday(edit rng: random.Rng, most: Int) -> WeekdayHours {
  match rng.below(3) {
    0 => :unnamed
    1 => :closed
    else => :open(OpenQuarters(rng.between(1, most)))
  }
}

fn Span.dates(self) -> List<Date> { @first.through(@last) }

fn Availability.has_shorter_above(self, at: Int, date: Date) -> Bool {
  @dated[..at].any(above => {
    above.span.dates().has(date) and above.span.dates().size < @dated[at].span.dates().size
  })
}

test "every day has the hours of its date, whatever is dated or off" (seed: u32) {
  var rng = random.new(seed), availability = Availability {}
  for edit hours in availability.weekly { hours = any_weekday(edit rng, 2) }
  for _ in 0..rng.below(5) {
    first = rng.between(1, 31)
    days = january_span(first, min(first + rng.below(2) * rng.below(9), 31))
    if rng.chance(0.4) {
      availability.days_off.push(days)
    } else {
      availability.dated.push(DatedHours(days, u16(rng.below(97))))
    }
  }

  // The rules in README.md, applied a line at a time.
  var expected = List.filled_by(31, i => Int(availability.weekly[(i + 4) % 7].quarters()))
  for at, line in availability.dated {
    (first, last) = (Int(line.span.first.day), Int(line.span.last.day))
    weekdays_of_line =
      List.filled_by(last - first + 1, i => availability.weekly[(first + i + 3) % 7])
    has_usual_workday = weekdays_of_line.any(given => given is :open(_))
    is_all_closed = weekdays_of_line.all(given => given is :closed)
    for day in first..=last {
      given = weekdays_of_line[day - first]
      adds_nothing = given is :closed and not is_all_closed
        or given is not :open(_) and has_usual_workday
        or availability.has_shorter_above(at, january(day))
      if not adds_nothing or line.quarters < expected[day - 1] { expected[day - 1] = line.quarters }
    }
  }

  for off in availability.days_off {
    for day in off.first.day..=off.last.day { expected[day - 1] = 0 }
  }

  from = rng.between(1, 31)
  var found = List.filled(32 - from, 0)
  for workday in Calendar.new(availability, january(from), found.size).workdays {
    found[workday.day] = workday.quarters
  }

  expect found == expected[from - 1..]
}

test "a line of hours is never ignored: the last one sets at least one of its dates" (seed: u32) {
  var rng = random.new(seed), availability = Availability {}
  for edit hours in availability.weekly { hours = any_weekday(edit rng, 96) }
  availability.dated = List.filled_by(rng.between(1, 3), _ => {
    first = rng.between(1, 14)
    DatedHours(january_span(first, first + rng.below(9)), u16(rng.below(97)))
  })

  last = availability.dated.size - 1
  line = availability.dated[last]
  dates = line.span.dates()
  is_set = dates.any(date => availability.quarters_on(date) == line.quarters)

  // Or else a shorter line above it has kept one of them lower.
  expect is_set or dates.any(date => {
    availability.has_shorter_above(last, date) and availability.quarters_on(date) < line.quarters
  })
}
