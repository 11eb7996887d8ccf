import random
import ./availability { Availability, DatedHours, WeekdayHours }
import ./futures { DrawnJob, DrawnRound }
import ./quarter_hour_model
import ./samples { any_span, every_day, january, week_of }

// Four weeks from a Monday, with two hours on each day from Monday to Friday.
fn short_days() -> Calendar {
  Calendar.new(Availability { weekly: week_of([8, 8, 8, 8, 8, 0, 0]) }, january(4), 28)
}

// A job whose rounds, given as a wait and some work, are the same in every future.
fn fixed_job(rounds: [(u16, u16)]) -> DrawnJob {
  DrawnJob {
    is_won: [1; lanes],
    rounds: rounds.map(((wait, work)) => DrawnRound { wait: [wait; lanes], work: [work; lanes] }),
  }
}

fn Diary.cut_and_book(edit self, calendar: Calendar, start: Day, job: DrawnJob) -> Row {
  var cut = CutJob.new()
  cut.cut(job)
  @book(calendar, start, cut)
}

test "one quarter hour too many for the week is done after the weekend" {
  (work, day) = each((u16(40), u16(4)), (41, 7))
  var diary = Diary {}
  expect diary.cut_and_book(short_days(), 0, fixed_job([(0, work)])) == [day; lanes]
}

test "a later deadline gets the days on which an earlier one waits for feedback" {
  var diary = Diary {}
  expect diary.cut_and_book(short_days(), 0, fixed_job([(0, 10), (3, 8)])) == [4; lanes]
  expect diary.cut_and_book(short_days(), 0, fixed_job([(0, 22)])) == [3; lanes]
  expect diary.cut_and_book(short_days(), 0, fixed_job([(0, 1)])) == [7; lanes]
}

test "work that doesn't fit in the calendar is never done, and nor are the rounds after it" {
  var diary = Diary {}
  job = fixed_job(each([(u16(0), u16(161)), (1, 1)], [(0, 1), (65_535, 1)], [(0, 65_535), (0, 1)]))
  expect diary.cut_and_book(short_days(), 0, job) == [never_done; lanes]
}

test "a copy of a diary takes work as the original would, whatever it held before" {
  var original = Diary {}, other = Diary {}
  _ = original.cut_and_book(short_days(), 0, fixed_job([(0, 20), (7, 8)]))
  _ = other.cut_and_book(short_days(), 0, fixed_job([(0, each(1, 160))]))
  other.copy_from(original)
  expect other.cut_and_book(short_days(), 0, fixed_job([(0, 132)])) == [25; lanes]
  expect other.cut_and_book(short_days(), 0, fixed_job([(0, 1)])) == [never_done; lanes]
}

test "a round is done on the right day, on both sides of each limit of a byte" {
  (wait, work) = each(
    (u16(0), u16(255)),
    (0, 256),
    (0, 510),
    (0, 511),
    (0, 765),
    (0, 766),
    (253, 3),
    (254, 3),
    (255, 3),
    (256, 3),
    (200, 162),
    (200, 163),
    (200, 166),
  )

  calendar = every_day(3, days: 600)
  var diary = Diary {}
  done = diary.cut_and_book(calendar, 5, fixed_job([(wait, work)]))
  expect done == [5 + wait + (work - 1) / 3; lanes]
}

fn any_availability(edit rng: random.Rng) -> Availability {
  var availability = Availability {}
  for edit hours in availability.weekly {
    hours = WeekdayHours.given(u16(rng.below(3) * rng.below(6)))
  }

  extra = any_span(edit rng, january(4), within: 30, most_dates: 5)
  availability.dated.push(DatedHours(extra, u16(rng.below(12))))
  availability.days_off.push(any_span(edit rng, january(4), within: 30, most_dates: 5))
  availability
}

// Every lane differs from the others, and some don't win the job.
fn any_job(edit rng: random.Rng, most_work: Int, longest_wait: Int) -> DrawnJob {
  var job = DrawnJob {}
  for edit is_won in job.is_won { is_won = u16(rng.chance(0.9)) }
  for _ in 0..rng.between(1, 3) {
    var round = DrawnRound { wait: [0; lanes], work: [0; lanes] }
    longest = rng.between(0, longest_wait)
    for lane in 0..lanes {
      round.wait[lane] = u16(rng.between(0, longest))
      round.work[lane] = job.is_won[lane] * u16(rng.between(1, most_work))
    }

    job.rounds.push(round)
  }

  job
}

test "every lane agrees with the quarter-hour model, and fits in the hours of each day" (
  seed: u32,
) {
  expect_quarter_hour_lives(seed, day_count: 40, most_work: 16, longest_wait: 6)
}

test "so do rounds that are cut in pieces, or are too large or too long for bytes" (seed: u32) {
  (most_work, longest_wait) =
    [(255, 3), (256, 3), (300, 300), (16, 300), (16, 12), (800, 3)][seed % 6]
  expect_quarter_hour_lives(seed, day_count: 700, most_work, longest_wait)
}

fn expect_quarter_hour_lives(seed: u32, day_count: Int, most_work: Int, longest_wait: Int) {
  var rng = random.new(seed), diary = Diary {}
  availability = any_availability(edit rng)
  calendar = Calendar.new(availability, january(4), day_count)
  available =
    List.filled_by(day_count, day => Int(availability.quarters_on(calendar.date_of(Day(day)))))

  var jobs = List<(Day, DrawnJob, Row)>()
  for _ in 0..rng.between(1, 5) {
    start = Day(rng.below(2) * rng.below(12))
    job = any_job(edit rng, most_work, longest_wait)
    jobs.push((start, job, diary.cut_and_book(calendar, start, job)))
  }

  for lane in 0..lanes {
    var tasks = List<quarter_hour_model.Task>()
    for due, (start, job, _) in jobs {
      tasks.push(quarter_hour_model.task_in_lane(job, lane, start, due))
    }

    life = quarter_hour_model.live(available, tasks)
    for i, (_, job, done) in jobs {
      if job.is_won[lane] == 1 { expect done[lane] == (life.done[i] else never_done) }
    }

    var worked = List.filled(day_count, 0)
    for at, free in diary.free {
      workday = calendar.workdays.get(at) else {
        expect free[lane] == 0
        continue
      }

      worked[workday.day] = Int(workday.quarters) - Int(free[lane])
    }

    expect worked == life.worked
    for day in 0..day_count { expect 0 <= worked[day] <= available[day] }
  }
}
