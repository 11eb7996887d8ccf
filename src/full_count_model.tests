// The full-count model checks the program's shortcuts. It draws one future at a time, books whole
// jobs in the order of their deadlines, tries the new job in every place, and counts everything. It
// shares no code with the program's own drawing, booking or counting.
import fnv
import random
import ./calendar { Calendar }
import ./forecast { Forecast, Trials }
import ./plan { History, Job, Plan }

pub data Step { wait: Int, work: Int }

fn mix(input: u32) -> u32 {
  first = (input ^ (input >> 16)) *% 0x7feb_352d
  second = (first ^ (first >> 15)) *% 0x846c_a68b
  second ^ (second >> 16)
}

fn roll(key: u64, future: Int, sides: Int) -> Int {
  bits = mix(mix(u32(future) ^ u32.wrap(key)) +% u32(key >> 32))
  (Int(bits) * sides) >> 32
}

// The rounds of a job in one future. A job that isn't won has none.
pub fn steps_of(job: Job, history: History, seed: Int, future: Int) -> List<Step> {
  var keys = random.stream(seed, Int.wrap(fnv.hash_64(job.name))), steps = List<Step>()
  if roll(keys.next(), future, 10_000) >= job.chance { return steps }

  past = history[roll(keys.next(), future, history.size)]
  for round in job.rounds {
    (shortest, longest) = (Int(round.wait.shortest), Int(round.wait.longest))
    steps.push(Step {
      wait: shortest + roll(keys.next(), future, longest - shortest + 1),
      work: (Int(round.estimate) * Int(past.actual)).ceil_div(past.estimate),
    })
  }

  steps
}

// Books a job into the first free hours, and returns the day on which it's done, if it ever is.
// `used` has the quarter hours that are taken on each workday that has been reached.
fn book(edit used: List<Int>, calendar: Calendar, start: Int, steps: [Step]) -> Int? {
  var done = start
  for step in steps {
    var left = step.work
    var at = calendar.workdays.partition_point(workday => workday.day < done + step.wait)
    while left > 0 {
      workday = try calendar.workdays.get(at)
      if at >= used.size { used.grow_to(at + 1, 0) }
      spent = min(left, Int(workday.quarters) - used[at])
      used[at] += spent
      (left, done, at) = (left - spent, workday.day, at + 1)
    }
  }

  done
}

// Books commitment `i`, and returns 1 if it's late.
fn count_late(edit used: List<Int>, plan: Plan, i: Int, steps: [Step]) -> Size {
  commitment = plan.commitments[i]
  done = book(edit used, plan.calendar, commitment.job.start, steps)
  if steps.is_empty() or (done is some(day) and day <= commitment.due) { 0 } else { 1 }
}

// The counts with the new job in one place.
data Place { late: List<Size>, done_days: List<Int> = [] }

pub fn run(plan: Plan, trials: Trials, seed: Int, first: Int = 0) -> Forecast {
  count = plan.commitments.size
  var won = List<Size>.filled(count, 0), late_without = List<Size>.filled(count, 0)
  var places = List.filled(count + 1, Place { late: List.filled(count, 0) })
  for future in first..first + trials {
    drawn = plan.commitments.map(each => steps_of(each.job, plan.history, seed, future))
    new_steps = steps_of(plan.new_job, plan.history, seed, future)
    var without = List<Int>()
    for position in 0..=count {
      var with_job = copy without
      edit place = places[position]
      if book(edit with_job, plan.calendar, plan.new_job.start, new_steps) is some(day) {
        place.done_days.push(day)
      }

      for i in position..count {
        place.late[i] += count_late(edit with_job, plan, i, drawn[i])
      }

      if position < count {
        won[position] += Int(not drawn[position].is_empty())
        late_without[position] += count_late(edit without, plan, position, drawn[position])
      }
    }
  }

  for position, edit place in places {
    for i in 0..position { place.late[i] = late_without[i] }
  }

  last_due = plan.commitments.last()?.due else 0
  last_day = max(Int(last_due), places[count].done_days.max() else 0)
  on_time_by_day = List<Size>.filled_by(last_day + 1, due => {
    places[plan.commitments.count(each => each.due <= due)].done_days.count(day => day <= due)
  })

  Forecast { trials, won, late_without, late_with: places.map(place => place.late), on_time_by_day }
}
