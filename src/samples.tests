// Dates, jobs and plans that the tests share. Those whose names begin with `any` are drawn at
// random.
import random
import time { Date }
import ./availability { Availability, DatedHours, Span, Week, WeekdayHours }
import ./calendar { Calendar, DayCount }
import ./plan { Commitment, History, Job, PastJob, Plan, Round, Wait }
import ./units { Chance, DailyQuarters, Day, certain }

// A date in January 2027, whose 4th is a Monday.
pub fn january(day: Int) -> Date { Date.of(2027, 1, day) else panic("January has that day") }

pub fn january_span(first: Int, last: Int) -> Span {
  Span { first: january(first), last: january(last) }
}

pub fn days_after(date: Date, days: Int) -> Date {
  date.plus_days(days) else panic("it's within the years 1 to 9999")
}

// Each round is given as its days of waiting and its quarter hours of work.
pub fn job_of(name: Str, rounds: [(u16, u16)], start: Day = 0) -> Job {
  rounds_with_waits = rounds.map(((days, estimate)) => {
    Round { wait: Wait { shortest: days, longest: days }, estimate }
  })

  Job { name, start, rounds: rounds_with_waits }
}

// A week in which a line gives each weekday its quarter hours, so that one with 0 is closed.
pub fn week_of(quarters: [DailyQuarters; 7]) -> Week {
  var week: Week = [:unnamed; 7]
  for i, edit hours in week { hours = WeekdayHours.given(quarters[i]) }
  week
}

// A calendar from Monday the 4th of January, with the same quarter hours on every day.
pub fn every_day(quarters: DailyQuarters, days: DayCount) -> Calendar {
  Calendar.new(Availability { weekly: week_of([quarters; 7]) }, january(4), days)
}

// A plan whose estimates are always right, and whose new job has to be on time in every future.
pub fn exact_plan(calendar: Calendar, commitments: List<Commitment>, new_job: Job) -> Plan {
  history: History = [PastJob { estimate: 1, actual: 1 }]
  Plan { calendar, confidence: certain, history, commitments, new_job }
}

// How many days `any_plan` covers.
pub const day_count = 20

// A small plan, in which jobs compete, deadlines tie and some work never fits.
pub fn any_plan(edit rng: random.Rng) -> Plan {
  var availability = Availability {}
  for edit hours in availability.weekly { hours = WeekdayHours.given(u16(rng.below(7))) }
  first = january(rng.between(1, 7))

  var commitments = List.filled_by(rng.below(5), i => Commitment {
    job: any_job(
      edit rng,
      "Client {i}",
      if rng.chance(0.6) { certain } else { any_chance(edit rng) },
    ),
    due: Day(3 * rng.between(1, 6)),
    allowed_risk: any_chance(edit rng),
    file_order: i,
  })

  commitments.sort_by(commitment => commitment.due)
  Plan {
    calendar: Calendar.new(availability, first, day_count),
    confidence: max(1, any_chance(edit rng)),
    history: List.filled_by(3, _ => PastJob { estimate: 4, actual: u16(rng.between(3, 8)) }),
    commitments,
    new_job: any_job(edit rng, "New", certain),
  }
}

fn any_chance(edit rng: random.Rng) -> Chance { 2500 * rng.below(5) }

fn any_job(edit rng: random.Rng, name: Str, chance: Chance) -> Job {
  rounds = List.filled_by(rng.between(1, 2), _ => {
    shortest = u16(rng.below(2))
    wait = Wait { shortest, longest: shortest + u16(rng.below(3)) }
    Round { wait, estimate: u16(rng.between(1, 6)) }
  })

  Job { name, start: Day(rng.below(3)), chance, rounds }
}

// A longer plan, with about as much work as there are hours. Its risks are often near their limits,
// and its later clients often have time to spare.
pub fn any_season(edit rng: random.Rng) -> Plan {
  first = january(rng.between(1, 7))
  daily = rng.between(4, 60)
  var availability = Availability {}
  for edit hours in availability.weekly {
    quarters = if rng.chance(0.25) { 0 } else { u16(rng.between(daily / 2, daily * 3 / 2)) }
    hours = WeekdayHours.given(quarters)
  }

  availability.days_off.push(any_span(edit rng, first, within: 100, most_dates: 12))
  availability.dated.push(
    DatedHours(any_span(edit rng, first, within: 100, most_dates: 12), u16(rng.below(97)))
  )

  spacing = rng.between(4, 12)
  size = max(daily * spacing * rng.between(15, 45) / 100, 3)
  var commitments = List.filled_by(rng.between(1, 10), i => {
    due = 15 + i * spacing + rng.below(spacing + 1)
    start = if rng.chance(0.5) { 0 } else { max(due - rng.between(12, 50), 0) }
    chance = if rng.chance(0.7) { certain } else { any_chance(edit rng) }
    Commitment {
      job: Job {
        name: "Client {i}",
        start: Day(start),
        chance,
        rounds: any_rounds(edit rng, size),
      },
      due: Day(due),
      allowed_risk: [0, 300, 1000, 1000, 3000, certain][rng.below(6)],
      file_order: i,
    }
  })

  commitments.sort_by(commitment => commitment.due)
  Plan {
    calendar: Calendar.new(availability, first, rng.between(140, 200)),
    confidence: [5000, 9000, 9900, certain][rng.below(4)],
    history: List.filled_by(rng.between(1, 9), _ => {
      PastJob { estimate: 10, actual: u16(rng.between(7, 18)) }
    }),
    commitments,
    new_job: Job {
      name: "New",
      start: Day(rng.below(2) * rng.below(60)),
      rounds: any_rounds(edit rng, 3 * size),
    },
  }
}

// A season whose deadlines often fall in a break, which may last to the end of the calendar. Its
// first client has no days to spare but a long wait, so that deadline is often the first safe date.
pub fn any_season_with_breaks(edit rng: random.Rng) -> Plan {
  season = any_season(edit rng)
  (first, days) = (season.calendar.first, season.calendar.day_count)
  daily = season.calendar.longest_day
  rounds: List<Round> = [
    Round { estimate: daily },
    Round { wait: Wait { shortest: 11, longest: 12 }, estimate: 1 },
  ]
  var commitments = season.commitments
  commitments[0] = Commitment {
    job: Job { name: "Tight", rounds },
    due: 14,
    allowed_risk: 1000,
    file_order: commitments[0].file_order,
  }

  var availability = Availability { weekly: week_of([daily; 7]) }
  for i, edit commitment in commitments {
    // A large job that's allowed to be late makes the dates behind it unsafe for a while.
    if i > 0 and rng.chance(0.3) {
      commitment.job.rounds.push(Round { estimate: daily * u16(rng.between(1, 20)) })
      commitment.allowed_risk = certain
    }

    if i == 0 or rng.chance(0.5) {
      last = commitment.due + if rng.chance(0.05) { days } else { rng.below(15) }
      availability.days_off.push(Span {
        first: season.calendar.date_of(commitment.due),
        last: days_after(first, last),
      })
    }
  }

  Plan {
    ..season,
    calendar: Calendar.new(availability, first, days),
    commitments,
    new_job: Job { name: "New", rounds: any_rounds(edit rng, 5 * daily) },
  }
}

// It begins on one of the first `within` days, counted from `from`.
pub fn any_span(edit rng: random.Rng, from: Date, within: Int, most_dates: Int) -> Span {
  first = days_after(from, rng.below(within))
  Span { first, last: days_after(first, rng.below(most_dates)) }
}

// Up to four rounds, which come to about `size` quarter hours.
fn any_rounds(edit rng: random.Rng, size: Int) -> List<Round> {
  count = rng.between(1, 4)
  List.filled_by(count, i => {
    shortest = u16(rng.below(3))
    has_wait = i > 0 or rng.chance(0.2)
    wait = if has_wait { Wait { shortest, longest: shortest + u16(rng.below(5)) } } else { Wait {} }
    Round { wait, estimate: u16(rng.between(1, max(2 * size / count, 1))) }
  })
}

// A plan that the parser would take, whose numbers are often at the limits of a byte or a lane.
pub fn any_extreme(edit rng: random.Rng, availability: Availability, days: DayCount) -> Plan {
  first = january(rng.between(1, 7))
  var commitments = List.filled_by(rng.below(5), i => {
    job = extreme_job(edit rng, "Client {i}", days)
    Commitment {
      job: Job { ..job, chance: if rng.chance(0.6) { certain } else { any_chance(edit rng) } },
      due: Day(min(job.start + near_a_limit(edit rng), days - 1)),
      allowed_risk: [0, 1, 5000, certain, certain][rng.below(5)],
      file_order: i,
    }
  })

  commitments.sort_by(commitment => commitment.due)
  Plan {
    calendar: Calendar.new(availability, first, days),
    confidence: [1, 5000, 9999, certain][rng.below(4)],
    history: List.filled_by(rng.between(1, 3), _ => {
      estimate = u16(max(near_a_limit(edit rng), 1))
      PastJob {
        estimate,
        actual: if rng.chance(0.5) { estimate } else { u16(rng.between(1, estimate)) },
      }
    }),
    commitments,
    new_job: extreme_job(edit rng, "New", days),
  }
}

// Some weekday always has hours.
pub fn extreme_week(edit rng: random.Rng) -> Availability {
  var availability = Availability {}
  for edit hours in availability.weekly {
    hours = WeekdayHours.given([u16(0), 0, 1, 95, 96][rng.below(5)])
  }

  availability.weekly[rng.below(7)] = WeekdayHours.given([u16(1), 96][rng.below(2)])
  availability
}

fn near_a_limit(edit rng: random.Rng) -> Int {
  limit = [0, 0, 0, 8, 8, 128, 255, 255, 765, 2000, 32_768, 65_535][rng.below(12)]
  (limit + rng.between(-2, 2)).clamp(0, 65_535)
}

fn extreme_job(edit rng: random.Rng, name: Str, days: DayCount) -> Job {
  rounds = List.filled_by(rng.between(1, 3), _ => {
    (one, other) = (u16(near_a_limit(edit rng)), u16(near_a_limit(edit rng)))
    wait = if rng.chance(0.5) {
      Wait {}
    } else {
      Wait { shortest: min(one, other), longest: max(one, other) }
    }

    Round { wait, estimate: u16(max(near_a_limit(edit rng), 1)) }
  })

  Job { name, start: Day(min(rng.below(2) * near_a_limit(edit rng), days - 1)), rounds }
}
