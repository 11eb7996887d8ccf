// The plain version of the simulation, written from the words of the spec. It lives through one
// future, a quarter hour at a time, and chooses what to work on afresh each time.
import ./futures { DrawnJob }

pub data Step { wait: Int, work: Int }

pub data Task { due: Int, start: Int, steps: List<Step> }

pub data Life {
  done: List<Int?>,   // The day on which each task was finished, if it was.
  worked: List<Int>,  // The quarter hours that were worked on each day.
}

type Progress { step: Int = 0, worked: Int = 0, since: Int }

// One lane's view of a job. A job that isn't won has no steps.
pub fn task_in_lane(job: DrawnJob, lane: Int, start: Int, due: Int) -> Task {
  steps = job.rounds.map(round => Step { wait: round.wait[lane], work: round.work[lane] })
  Task { due, start, steps: if job.is_won[lane] == 1 { steps } else { [] } }
}

// `available` has the quarter hours of every day. A tie goes to the task that's listed first.
pub fn live(available: [Int], tasks: [Task]) -> Life {
  var progress = tasks.map(task => Progress { since: task.start })
  var life = Life { done: tasks.map(_ => none), worked: available.map(_ => 0) }
  for day, quarters in available {
    for _ in 0..quarters {
      chosen = most_urgent(tasks, progress, day) else break
      life.worked[day] += 1
      edit state = progress[chosen]
      state.worked += 1
      if state.worked == tasks[chosen].steps[state.step].work {
        state = Progress { step: state.step + 1, since: day }
        if state.step == tasks[chosen].steps.size { life.done[chosen] = day }
      }
    }
  }

  life
}

fn most_urgent(tasks: [Task], progress: [Progress], day: Int) -> Int? {
  var chosen: Int? = none
  for i, task in tasks {
    step = task.steps.get(progress[i].step) else continue
    if day < progress[i].since + step.wait { continue }
    if chosen is some(best) and tasks[best].due <= task.due { continue }
    chosen = i
  }

  chosen
}
