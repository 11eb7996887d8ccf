import random
import time { Date }
import ./calendar { Availability, Change, Span }
import ./futures { DrawnRound }
import ./model

fn monday() -> Date { Date.of(2027, 1, 4) else panic("that's a date") }

// Four weeks, with two hours on each day from Monday to Friday.
fn short_days() -> Calendar {
  Calendar.new(Availability { weekly: [8, 8, 8, 8, 8, 0, 0] }, monday(), 28)
}

// A job whose rounds, given as a wait and some work, are the same in every future.
fn fixed_job(rounds: [(u16, u16)]) -> DrawnJob {
  DrawnJob {
    is_won: [1; lanes],
    rounds: rounds.map(((wait, work)) => DrawnRound { wait: [wait; lanes], work: [work; lanes] }),
  }
}

test "one quarter hour too many for the week is done after the weekend" {
  (work, day) = each((u16(40), u16(4)), (41, 7))
  var diary = Diary.new()
  expect diary.book(short_days(), 0, fixed_job([(0, work)])) == [day; lanes]
}

test "a later deadline gets the days on which an earlier one waits for feedback" {
  var diary = Diary.new()
  expect diary.book(short_days(), 0, fixed_job([(0, 10), (3, 8)])) == [4; lanes]
  expect diary.book(short_days(), 0, fixed_job([(0, 22)])) == [3; lanes]
  expect diary.book(short_days(), 0, fixed_job([(0, 1)])) == [7; lanes]
}

test "work that doesn't fit in the calendar is never done, and nor are the rounds after it" {
  var diary = Diary.new()
  job = fixed_job(each([(u16(0), u16(161)), (1, 1)], [(0, 1), (65_535, 1)], [(0, 65_535), (0, 1)]))
  expect diary.book(short_days(), 0, job) == [never_done; lanes]
}

fn any_availability(edit rng: random.Rng) -> Availability {
  var availability = Availability {}
  for edit quarters in availability.weekly { quarters = u16(rng.below(3) * rng.below(6)) }
  extra = any_span(edit rng)
  availability.changes.push(Change { span: extra, quarters: u16(rng.below(12)) })
  availability.days_off.push(any_span(edit rng))
  availability
}

fn any_span(edit rng: random.Rng) -> Span {
  first = monday().plus_days(rng.below(30)) else panic("that's a date")
  Span { first, last: first.plus_days(rng.below(5)) else panic("that's a date") }
}

// Every lane differs from the others, and some don't win the job.
fn any_job(edit rng: random.Rng) -> DrawnJob {
  var job = DrawnJob {}
  for edit is_won in job.is_won { is_won = u16(rng.chance(0.9)) }
  for _ in 0..rng.between(1, 3) {
    var round = DrawnRound { wait: [0; lanes], work: [0; lanes] }
    longest = rng.below(7)
    for lane in 0..lanes {
      round.wait[lane] = u16(rng.between(0, longest))
      round.work[lane] = job.is_won[lane] * u16(rng.between(1, 16))
    }

    job.rounds.push(round)
  }

  job
}

test "every lane agrees with the plain version, and fits in the hours of each day" (seed: u32) {
  var rng = random.new(seed), diary = Diary.new()
  availability = any_availability(edit rng)
  calendar = Calendar.new(availability, monday(), 40)
  available = List.filled_by(40, day => Int(availability.quarters_on(calendar.date_of(Day(day)))))

  var jobs = List<(Day, DrawnJob, Row)>()
  for _ in 0..rng.between(1, 5) {
    start = Day(rng.below(2) * rng.below(12))
    job = any_job(edit rng)
    jobs.push((start, job, diary.book(calendar, start, job)))
  }

  for lane in 0..lanes {
    var tasks = List<model.Task>()
    for due, (start, job, _) in jobs { tasks.push(model.task_in_lane(job, lane, start, due)) }
    life = model.live(available, tasks)
    for i, (_, job, done) in jobs {
      if job.is_won[lane] == 1 { expect done[lane] == (life.done[i] else never_done) }
    }

    var worked = List.filled(40, 0)
    for at, free in diary.free {
      workday = calendar.workdays[at]
      worked[workday.day] = Int(workday.quarters) - Int(free[lane])
    }

    expect worked == life.worked
    for day in 0..40 { expect 0 <= worked[day] <= available[day] }
  }
}
