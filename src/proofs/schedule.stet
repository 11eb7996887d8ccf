// What a booking does, in the forms that other proofs need.
part of schedule

pub proof fn total_grows(amounts: [Quarters], first: Int, end: Int) {
  require first <= end
  claim total(amounts, first) <= total(amounts, end)
  decreases end - first

  if first < end { total_grows(amounts, first, end - 1) }
}

pub proof fn position_grows(calendar: Calendar, earlier: Int, later: Int) {
  require earlier <= later
  claim calendar.position(earlier) <= calendar.position(later)
}

pub proof fn position_of_workday(calendar: Calendar, at: Int) {
  require 0 <= at < calendar.workdays.size

  spec day = calendar.workdays[at].day
  claim calendar.position(day) == at and calendar.position(day + 1) == at + 1
}

pub proof fn free_grows(calendar: Calendar, free: [Quarters], earlier: Int, later: Int) {
  claim if earlier <= later {
    free_before(calendar, free, earlier) <= free_before(calendar, free, later)
  }

  if earlier <= later { position_grows(calendar, earlier, later) }
}

// A round is done before a day just if there's time for it before that day.
pub proof fn done_before(calendar: Calendar, free: [Quarters], ready: Int, work: Int, day: Int) {
  require day <= never_done

  spec done = book_round(calendar, free, ready, work).done
  claim if work <= 0 {
    done == ready
  } else {
    (done < day) == (free_before(calendar, free, day) - free_before(calendar, free, ready) >= work)
  }

  free_grows(calendar, free, day, ready)
  if work > 0 and ready < day { found_before(calendar, free, ready, work, ready, day) }
}

proof fn found_before(
  calendar: Calendar,
  free: [Quarters],
  ready: Int,
  work: Int,
  from: Int,
  day: Int,
) {
  require from < day <= never_done
  claim (day_done(calendar, free, ready, work, from) < day)
    == (left_at(calendar, free, ready, work, calendar.position(day)) == 0)
  decreases day - from

  free_grows(calendar, free, from + 1, day)
  if from + 1 < day { found_before(calendar, free, ready, work, from + 1, day) }
}

// What a round does on one workday.
pub proof fn round_on_day(calendar: Calendar, free: [Quarters], ready: Int, work: Int, at: Int) {
  require free.size == calendar.workdays.size, 0 <= at < free.size, work >= 0

  spec booked = book_round(calendar, free, ready, work)
  spec day = calendar.workdays[at].day
  spec left = left_at(calendar, free, ready, work, at)
  spec spent = if day < ready { 0 } else { min(left, Int(free[at])) }
  claim booked.free[at] == free[at] - spent
  claim left_at(calendar, free, ready, work, at + 1) == left - spent
  claim if work > 0 {
    (booked.done < day) == (left == 0) and (booked.done <= day) == (left == spent)
  } else {
    booked.done == ready
  }

  first = calendar.position(ready)
  if at < first { total_grows(free, at + 1, first) } else { total_grows(free, first, at) }
  position_of_workday(calendar, at)
  done_before(calendar, free, ready, work, day)
}

proof fn round_total(calendar: Calendar, free: [Quarters], ready: Int, work: Int, count: Int) {
  require free.size == calendar.workdays.size, 0 <= count <= free.size, work >= 0
  claim total(book_round(calendar, free, ready, work).free, count)
    == total(free, count) - work + left_at(calendar, free, ready, work, count)

  if count > 0 { round_total(calendar, free, ready, work, count - 1) }
}

// What a round does before a day.
pub proof fn round_before(calendar: Calendar, free: [Quarters], ready: Int, work: Int, day: Int) {
  require free.size == calendar.workdays.size, work >= 0, day <= never_done

  spec booked = book_round(calendar, free, ready, work)
  spec room = free_before(calendar, free, day) - free_before(calendar, free, ready)
  claim if day <= ready { room <= 0 } else { room >= 0 }
  claim free_before(calendar, booked.free, day)
    == free_before(calendar, free, day) - min(max(room, 0), work)
  claim if work == 0 { booked.done == ready } else { (booked.done < day) == (room >= work) }

  round_total(calendar, free, ready, work, calendar.position(day))
  done_before(calendar, free, ready, work, day)
  free_grows(calendar, free, day, ready)
  free_grows(calendar, free, ready, day)
}

// The same rounds, with each that has no wait joined to the one before it.
pub spec fn joined(steps: [Step]) -> [Step] {
  claim (result.size == 0) == (steps.size == 0)

  last = steps.last() else return []
  before = joined(steps[..steps.size - 1])
  if last.wait > 0 or before.size == 0 { return before + [last] }

  previous = before[before.size - 1]
  before[..before.size - 1] + [Step { wait: previous.wait, work: previous.work + last.work }]
}

// Two rounds with no wait between them are booked as one would be.
proof fn rounds_join(calendar: Calendar, free: [Quarters], ready: Int, first: Int, second: Int) {
  require free.size == calendar.workdays.size, ready <= never_done, first >= 0, second >= 0

  spec begun = book_round(calendar, free, ready, first)
  spec in_two = book_round(calendar, begun.free, begun.done, second)
  spec in_one = book_round(calendar, free, ready, first + second)
  claim in_two.free == in_one.free and in_two.done == in_one.done

  prove every day: Int {
    day > never_done
      or free_before(calendar, in_two.free, day) == free_before(calendar, in_one.free, day)
        and (in_two.done < day) == (in_one.done < day)
  } by {
    round_before(calendar, free, ready, first, begun.done)
    round_before(calendar, free, ready, first, day)
    round_before(calendar, free, ready, first + second, day)
    round_before(calendar, begun.free, begun.done, second, day)
  }

  prove every at, workday in calendar.workdays { in_two.free[at] == in_one.free[at] } by {
    position_of_workday(calendar, at)
    prove free_before(calendar, in_two.free, workday.day)
      == free_before(calendar, in_one.free, workday.day)
  }
}

pub proof fn joining_changes_nothing(
  calendar: Calendar,
  free: [Quarters],
  start: Day,
  steps: [Step],
) {
  require free.size == calendar.workdays.size
  claim book_job(calendar, free, start, joined(steps)) == book_job(calendar, free, start, steps)

  if steps.last() is some(last) {
    before = joined(steps[..steps.size - 1])
    joining_changes_nothing(calendar, free, start, steps[..steps.size - 1])
    if last.wait == 0 and before.last() is some(previous) {
      earlier = book_job(calendar, free, start, before[..before.size - 1])
      ready = min(earlier.done + previous.wait, never_done)
      rounds_join(calendar, earlier.free, ready, previous.work, last.work)
    }
  }
}
