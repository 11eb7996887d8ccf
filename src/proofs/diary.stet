// Why booking a round a day at a time follows the rule in src/schedule.stet.
part of diary

spec fn Diary.booked(self, calendar: Calendar, done: Int, lane: Int) -> Booked {
  require 0 <= lane < lanes

  Booked { free: @in_lane(calendar, lane), done }
}

spec fn spent_on(calendar: Calendar, free: [Quarters], ready: Int, left: Int, at: Int) -> Int {
  require 0 <= at < calendar.workdays.size, at < free.size

  if calendar.workdays[at].day < ready { 0 } else { min(left, Int(free[at])) }
}

// How a round ends if what's left of it is booked a day at a time, from workday `at` on.
spec fn carry_on(
  calendar: Calendar,
  free: [Quarters],
  ready: Int,
  left: Int,
  done: Int,
  at: Int,
) -> Booked {
  decreases calendar.workdays.size - at
  claim if left > 0 {
    if 0 <= at < calendar.workdays.size {
      result.done >= calendar.workdays[at].day
    } else {
      result.done == never_done
    }
  }

  if left <= 0 { return Booked { free, done } }
  if at < 0 or at >= calendar.workdays.size or at >= free.size {
    return Booked { free, done: never_done }
  }

  spent = spent_on(calendar, free, ready, left, at)
  rest = free.with_item_at(at, Quarters(free[at] - spent))
  carry_on(calendar, rest, ready, left - spent, calendar.workdays[at].day, at + 1)
}

spec fn Diary.carried_on(
  self,
  calendar: Calendar,
  ready: Int,
  left: Int,
  done: Int,
  at: Int,
  lane: Int,
) -> Booked {
  require 0 <= lane < lanes

  carry_on(calendar, @in_lane(calendar, lane), ready, left, done, at)
}

proof fn one_more_day(
  calendar: Calendar,
  before: [Quarters],
  after: [Quarters],
  ready: Int,
  left: Int,
  done: Int,
  at: Int,
) {
  require before.size == calendar.workdays.size == after.size, 0 <= at < before.size, left >= 0

  spec spent = spent_on(calendar, before, ready, left, at)

  require every day in 0..before.size {
    after[day] == before[day] - (if day == at { spent } else { 0 })
  }

  claim carry_on(calendar, before, ready, left, done, at) == carry_on(
    calendar,
    after,
    ready,
    left - spent,
    if left > 0 { calendar.workdays[at].day } else { done },
    at + 1,
  )
}

// A round may skip the workdays that it can't use.
proof fn carries_out_round(
  calendar: Calendar,
  free: [Quarters],
  ready: Int,
  work: Int,
  first: Int,
) {
  require free.size == calendar.workdays.size, work >= 0, first >= 0, ready <= never_done
  require every at in calendar.position(ready)..min(first, free.size) { free[at] == 0 }
  claim carry_on(calendar, free, ready, work, ready, first)
    == schedule.book_round(calendar, free, ready, work)

  carries_out_rest(calendar, free, ready, work, free, ready, first)
}

proof fn carries_out_rest(
  calendar: Calendar,
  was: [Quarters],
  ready: Int,
  work: Int,
  free: [Quarters],
  done: Int,
  at: Int,
) {
  require was.size == calendar.workdays.size == free.size, work >= 0, at >= 0, ready <= never_done

  spec booked = schedule.book_round(calendar, was, ready, work)
  spec left = schedule.left_at(calendar, was, ready, work, at)

  require every day in 0..free.size {
    free[day] == if day < at { booked.free[day] } else { was[day] }
  }

  require left > 0 or done == booked.done

  claim carry_on(calendar, free, ready, left, done, at) == booked

  decreases was.size - at

  if at < was.size {
    spent = spent_on(calendar, free, ready, left, at)
    rest = free.with_item_at(at, Quarters(free[at] - spent))
    schedule.round_on_day(calendar, was, ready, work, at)
    carries_out_rest(
      calendar,
      was,
      ready,
      work,
      rest,
      if left > 0 { calendar.workdays[at].day } else { done },
      at + 1,
    )
  }
}
