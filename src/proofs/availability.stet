// Which of the rule's claims applies to a date.
part of availability

proof fn some_line_is_last_to_raise(availability: Availability, date: Date, end: Int) {
  require 0 <= end <= availability.dated.size
  claim availability.none_can_raise(0, end, date) or any i in 0..end {
    availability.can_raise(i, date) and availability.none_can_raise(i + 1, end, date)
  }

  if end > 0 { some_line_is_last_to_raise(availability, date, end - 1) }
}

// The first line that covers the date can, as there's no shorter one above it.
proof fn some_line_raises_an_open_weekday(availability: Availability, date: Date, i: Int) {
  require 0 <= i < availability.dated.size and availability.dated[i].span.covers(date)
  claim if availability.weekly[date.weekday() - 1] is :open(_) {
    not availability.none_can_raise(0, i + 1, date)
  }

  first = availability.dated.find_where(line => line.span.covers(date)) else i
  prove if availability.weekly[date.weekday() - 1] is :open(_) {
    availability.can_raise(first, date)
  }
}
