import ./availability { DatedHours, Week }
import ./samples { january, january_span, week_of }

pub const weekdays: Week = [
  :open(24),
  :open(24),
  :open(24),
  :open(24),
  :open(16),
  :unnamed,
  :unnamed,
]

// Lists each workday of the nine days from Monday the 4th, as its date in January and its quarters.
pub fn workdays_of(availability: Availability) -> List<(Int, Int)> {
  calendar = Calendar.new(availability, january(4), 9)
  calendar.workdays.map(workday => (Int(calendar.date_of(workday.day).day), Int(workday.quarters)))
}

test "the week repeats, without its empty days" {
  expect workdays_of(Availability { weekly: weekdays })
    == [(4, 24), (5, 24), (6, 24), (7, 24), (8, 16), (11, 24), (12, 24)]
}

test "days are counted from the first, and end with the calendar" {
  calendar = Calendar.new(Availability { weekly: weekdays }, january(4), 9)
  expect [3, 4, 12, 13].map(day => calendar.day_of(january(day))) == [none, 0, 8, none]
  expect [Day(0), 4, 5, 7, 9].map(day => calendar.position_from(day)) == [0, 4, 5, 5, 7]
}

test "a weekend has no workday in it, but has with a day on either side" {
  calendar = Calendar.new(Availability { weekly: weekdays }, january(4), 9)
  expect not calendar.has_workday_in(5, 7) and not calendar.has_workday_in(4, 4)
  expect calendar.has_workday_in(4, 7) and calendar.has_workday_in(5, 8)
}

test "extra time goes on workdays alone, stops after its last day and stays within 24 hours" {
  dated: List<DatedHours> = [DatedHours(january_span(5, 5), 94)]
  availability = Availability { weekly: weekdays, dated, days_off: [january_span(6, 7)] }
  longer = Calendar.new(availability, january(4), 9).with_extra(4, 7)
  expect longer.workdays.map(workday => (Int(workday.day), Int(workday.quarters)))
    == [(0, 28), (1, 96), (4, 20), (7, 28), (8, 24)]
  expect longer.longest_day == 96 and longer.all_quarters() == 196
}

test "a calendar stops at the last date there is" {
  first = Date.of(9999, 12, 30) else panic("that's a date")
  expect Calendar.new(Availability { weekly: weekdays }, first, max_days).day_count == 2
}

test "the weeks go on as usual after the last dated line" {
  (with_hours, off) = each(
    (january_span(6, 8), january_span(1, 5)),
    (january_span(1, 2), january_span(7, 12)),
    (january_span(1, 1), january_span(2, 3)),
  )
  dated: List<DatedHours> = [DatedHours(with_hours, 1)]
  availability = Availability { weekly: week_of([1, 2, 3, 4, 5, 0, 7]), dated, days_off: [off] }
  calendar = Calendar.new(availability, january(each(4..11)), 30)
  for day in 0..30 {
    before = calendar.quarters_before(calendar.position_from(Day(day)))
    after = calendar.quarters_before(calendar.position_from(Day(day + 1)))
    expect after - before == availability.quarters_on(calendar.date_of(Day(day)))
  }
}
