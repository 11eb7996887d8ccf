// What an Idleness knows of one future, and why its cached sums are never out of date.
//
// `ready` has the work that's newly ready in each slice.
part of screen

spec fn column(slices: [TimeSlice], lane: Int) -> [Quarters] {
  opaque

  require 0 <= lane < lanes
  claim result.size == slices.size
  claim every number in 0..slices.size { result[number] == slices[number].newly_ready[lane] }

  slices.map(slice => slice.newly_ready[lane])
}

// The work that's known to be ready before a moment.
spec fn ready_before(ready: [Quarters], time: Int) -> Int {
  total(ready, (time - 1) / slice_length + 1)
}

// The most by which any moment up to `end` is ahead of the work that's ready before it.
spec fn idle_until(ready: [Quarters], end: Int) -> Int {
  claim result >= 0 and every time in 1..=end { result >= time - ready_before(ready, time) }

  if end <= 0 {
    0
  } else {
    max(idle_until(ready, end - 1), end - ready_before(ready, end))
  }
}

// Whether `after` has no more than `before` and some work that's ready at `time`.
spec fn adds(before: [Quarters], after: [Quarters], time: Int, work: Int) -> Bool {
  opaque
  every end in 1..=65_535 {
    ready_before(after, end) <= ready_before(before, end) + if time < end { work } else { 0 }
  }
}

proof fn adds_to_total(before: [Quarters], after: [Quarters], number: Int, work: Int, count: Int) {
  require before.size == after.size, work >= 0, number >= 0
  require every other in 0..after.size {
    after[other] <= before[other] + if other == number { work } else { 0 }
  }

  claim total(after, count) <= total(before, count) + if number < count { work } else { 0 }

  if count > 0 { adds_to_total(before, after, number, work, count - 1) }
}

proof fn adds_to_slice(before: [Quarters], after: [Quarters], number: Int, time: Int, work: Int) {
  require before.size == after.size, work >= 0, 0 <= time <= number * slice_length
  require every other in 0..after.size {
    after[other] <= before[other] + if other == number { work } else { 0 }
  }

  claim adds(before, after, time, work)

  prove every end in 1..=65_535 {
    ready_before(after, end) <= ready_before(before, end) + if time < end { work } else { 0 }
  } by {
    adds_to_total(before, after, number, work, (end - 1) / slice_length + 1)
  }
}

// These are what a slice's `ready` and `most_idle` stand for. Neither counts slice 0.
spec fn ready_in(ready: [Quarters], number: Int) -> Int {
  if number <= 0 { 0 } else { ready_in(ready, number - 1) + (ready.get(number) else 0) }
}

spec fn idle_in(ready: [Quarters], number: Int) -> Int {
  if number <= 0 { return 0 }
  max(idle_in(ready, number - 1), number * slice_length - ready_in(ready, number - 1))
}

spec fn is_up_to_date(slice: TimeSlice, slices: [TimeSlice], number: Int) -> Bool {
  every lane in 0..lanes {
    slice.ready[lane] <= ready_in(column(slices, lane), number)
      and slice.most_idle[lane] >= idle_in(column(slices, lane), number)
  }
}

spec fn is_cached(slices: [TimeSlice], end: Int) -> Bool {
  every number in 0..min(end, slices.size) { is_up_to_date(slices[number], slices, number) }
}

proof fn sums_agree(before: [Quarters], after: [Quarters], number: Int) {
  require number < before.size == after.size,
    every other in 1..=number { before[other] == after[other] }
  claim ready_in(before, number) == ready_in(after, number)
  claim idle_in(before, number) == idle_in(after, number)

  if number > 0 { sums_agree(before, after, number - 1) }
}

proof fn stays_cached(before: [TimeSlice], after: [TimeSlice], end: Int) {
  require is_cached(before, end), before.size == after.size
  require every number in 0..min(end, after.size) {
    after[number].ready == before[number].ready
      and after[number].most_idle == before[number].most_idle
      and (number == 0 or after[number].newly_ready == before[number].newly_ready)
  }

  claim is_cached(after, end)

  prove every number in 0..min(end, after.size) { is_up_to_date(after[number], after, number) } by {
    prove every lane in 0..lanes {
      ready_in(column(before, lane), number) == ready_in(column(after, lane), number)
        and idle_in(column(before, lane), number) == idle_in(column(after, lane), number)
    } by {
      sums_agree(column(before, lane), column(after, lane), number)
    }
  }
}

proof fn ready_in_total(ready: [Quarters], number: Int) {
  require ready.size > 0, number >= 0
  claim total(ready, number + 1) == ready[0] + ready_in(ready, number)

  if number > 0 { ready_in_total(ready, number - 1) }
}

proof fn slices_bound_idleness(ready: [Quarters], end: Int) {
  require ready.size > 0, end > 0

  spec last = (end - 1) / slice_length
  claim idle_until(ready, end)
    <= max(max(idle_in(ready, last), end - ready_in(ready, last)) - ready[0], 0)

  ready_in_total(ready, last)
  if end > 1 { slices_bound_idleness(ready, end - 1) }
}
