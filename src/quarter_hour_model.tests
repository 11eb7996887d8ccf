// The quarter-hour model checks the rule of who is worked on when. It lives through one future, a
// quarter hour at a time, and chooses what to work on afresh each time, as SPEC.md describes. It
// takes its draws from the full-count model, and is too slow for any but small plans.
import ./full_count_model { Step }
import ./futures { DrawnJob }
import ./plan { Job, Plan }

pub data Task { due: Int, start: Int, steps: List<Step> }

pub data Life {
  done: List<Int?>,   // The day on which each task was finished, if it was.
  worked: List<Int>,  // The quarter hours that were worked on each day.
}

type Progress { step: Int = 0, worked: Int = 0, since: Int }

// One lane's view of a job. A job that isn't won has no steps.
pub fn task_in_lane(job: DrawnJob, lane: Int, start: Int, due: Int) -> Task {
  steps = job.rounds.map(round => Step { wait: round.wait[lane], work: round.work[lane] })
  Task { due, start, steps: if job.is_won[lane] == 1 { steps } else { [] } }
}

// `available` has the quarter hours of every day. A tie goes to the task that's listed first.
pub fn live(available: [Int], tasks: [Task]) -> Life {
  var progress = tasks.map(task => Progress { since: task.start })
  var life = Life { done: tasks.map(_ => none), worked: available.map(_ => 0) }
  for day, quarters in available {
    for _ in 0..quarters {
      chosen = most_urgent(tasks, progress, day) else break
      life.worked[day] += 1
      edit state = progress[chosen]
      state.worked += 1
      if state.worked == tasks[chosen].steps[state.step].work {
        state = Progress { step: state.step + 1, since: day }
        if state.step == tasks[chosen].steps.size { life.done[chosen] = day }
      }
    }
  }

  life
}

fn most_urgent(tasks: [Task], progress: [Progress], day: Int) -> Int? {
  var chosen: Int? = none
  for i, task in tasks {
    step = task.steps.get(progress[i].step) else continue
    if day < progress[i].since + step.wait { continue }
    if chosen is some(best) and tasks[best].due <= task.due { continue }
    chosen = i
  }

  chosen
}

// How many futures ended in each way. The lists have a count for each commitment.
pub data Counts { won: List<Int>, late: List<Int>, on_time: Int = 0 }

// Lives through each future with the new job due on `due`, or without it if that's none.
pub fn count_futures(plan: Plan, trials: Int, seed: Int, due: Int?) -> Counts {
  var available = List.filled(plan.calendar.day_count, 0)
  for workday in plan.calendar.workdays { available[workday.day] = workday.quarters }

  var counts = Counts { won: plan.commitments.map(_ => 0), late: plan.commitments.map(_ => 0) }
  for future in 0..trials {
    var tasks = plan.commitments.map(each => task_in_future(plan, each.job, each.due, seed, future))
    if due is some(day) {
      tasks.push(task_in_future(plan, plan.new_job, day, seed, future))
    }

    life = live(available, tasks)
    for i, task in tasks {
      is_on_time = life.done[i] is some(day) and day <= task.due
      if i == plan.commitments.size {
        counts.on_time += Int(is_on_time)
      } else if not task.steps.is_empty() {
        counts.won[i] += 1
        counts.late[i] += Int(not is_on_time)
      }
    }
  }

  counts
}

fn task_in_future(plan: Plan, job: Job, due: Int, seed: Int, future: Int) -> Task {
  Task { due, start: job.start, steps: full_count_model.steps_of(job, plan.history, seed, future) }
}
