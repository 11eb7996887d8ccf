// All that the consultant tells us.
import time { Date }
import ./calendar { Calendar }
import ./units { Chance, Day, Percent, Quarters, certain }

// How many calendar days a client may take to give feedback.
pub data Wait { shortest: u16 = 0, longest: u16 = 0 } where shortest <= longest

// A stretch of work that can begin once the wait before it is over.
pub data Round { wait: Wait = Wait {}, estimate: Quarters } where estimate > 0

pub data Job {
  name: Text,
  start: Day = 0,
  chance: Chance = certain,  // It's below certain for a proposal that may be turned down.
  rounds: List<Round>,
}

// Each round becomes that share of its estimate, rounded up to a quarter hour.
pub fn Job.cut_to(self, percent: Percent) -> Job {
  claim result == Job { ..self, rounds: result.rounds } and result.rounds.size == @rounds.size
  claim every i, was in @rounds {
    cut = result.rounds[i]
    cut.wait == was.wait and (cut.estimate - 1) * 100 < was.estimate * percent <= cut.estimate * 100
  }

  rounds = @rounds.map(round => {
    Round { ..round, estimate: Quarters((Int(round.estimate) * percent).ceil_div(100)) }
  })

  Job { ..self, rounds }
}

// A job that already has a deadline: a client's, or that of a proposal which has been sent.
pub data Commitment {
  job: Job,
  due: Day,
  allowed_risk: Chance,
  file_order: Size,  // How many commitments the file has above this one.
}

// Puts commitments in the order in which they're worked on.
pub fn sort_by_deadline(edit commitments: [Commitment]) {
  commitments.sort_by(commitment => (commitment.due, commitment.file_order))
}

pub data PastJob { estimate: Quarters, actual: Quarters } where estimate > 0 and actual > 0

pub type History = List<PastJob> where it.size > 0

// An `off` line or a dated `hours` line, by its number in the file.
pub data DatedLine { number: Int, last: Date }

pub data Plan {
  calendar: Calendar,
  confidence: Chance,
  history: History,
  commitments: List<Commitment>,  // They're worked on in this order.
  new_job: Job,
  // These end before the calendar begins, and are in the file's order.
  ignored: List<DatedLine> = [],
}
  where (every i in 1..commitments.size { commitments[i - 1].due <= commitments[i].due }),
    (every each in commitments { max(each.due, each.job.start) < calendar.day_count }),
    new_job.start < calendar.day_count and new_job.chance == certain

// The commitment takes the place that it would have if the file gave it this deadline.
pub fn Plan.with_deadline(self, i: Size, due: Day) -> Plan {
  require i < @commitments.size
  claim identical(result, Plan { ..self, commitments: result.commitments })

  // No other deadline changes, and no job or allowed risk does.
  spec moved = Commitment { ..@commitments[i], due }
  claim is_permutation(result.commitments, @commitments[..i] + [moved] + @commitments[i + 1..])
  claim every at in 1..result.commitments.size {
    (ahead, behind) = (result.commitments[at - 1], result.commitments[at])
    ahead.due < behind.due or ahead.due == behind.due and ahead.file_order <= behind.file_order
  }

  var commitments = @commitments
  commitments[i].due = due
  sort_by_deadline(edit commitments)
  Plan { ..self, commitments }
}

pub fn Plan.without(self, i: Size) -> Plan {
  require i < @commitments.size
  claim identical(result, Plan { ..self, commitments: result.commitments })
  claim result.commitments == @commitments[..i] + @commitments[i + 1..]

  var commitments = @commitments
  _ = commitments.remove(i)
  Plan { ..self, commitments }
}

// The days from `first` up to `end`.
pub data Days { first: Day, end: Day }

// The deadlines that would put the new job behind exactly `place` commitments.
pub fn Plan.days_of(self, place: Size) -> Days {
  Days {
    first: if place == 0 { 0 } else { @commitments[place - 1].due },
    end: @commitments.get(place)?.due else Day(@calendar.day_count),
  }
}

// No date puts the new job between two commitments that are due on the same day.
pub fn Plan.is_open(self, place: Size) -> Bool { @days_of(place).first < @days_of(place).end }

pub fn Plan.open_places(self) -> List<Size> {
  List<Size>.filled_by(@commitments.size + 1, place => place).filter(place => @is_open(place))
}

// How many commitments come before the new job if it's due on `due`, as the spec's rule has it.
pub spec fn Plan.ahead_of(self, due: Int) -> Int {
  claim 0 <= result <= @commitments.size

  @commitments.count(commitment => commitment.due <= due)
}

// On each of a place's days, the commitments ahead of the new job are just those due by then.
pub proof fn days_have_their_place(plan: Plan, place: Size) {
  require place <= plan.commitments.size

  spec days = plan.days_of(place)
  claim days.first <= days.end <= plan.calendar.day_count
  claim every day in days.first..days.end {
    plan.ahead_of(day) == place
      and every i, commitment in plan.commitments { (i < place) == (commitment.due <= day) }
  } by {
    prove every later in 0..plan.commitments.size {
      every i in 0..later { plan.commitments[i].due <= plan.commitments[later].due }
    }

    (ahead, behind) = (plan.commitments[..place], plan.commitments[place..])
    prove ahead.count(commitment => commitment.due <= day) == place
    prove behind.count(commitment => commitment.due <= day) == 0
    prove plan.commitments == ahead + behind
  }
}

// And each day is one of its own place's days.
pub proof fn a_day_is_in_its_place(plan: Plan, day: Day) {
  require day < plan.calendar.day_count

  spec days = plan.days_of(plan.ahead_of(day))
  claim days.first <= day < days.end

  prove every later in 0..plan.commitments.size {
    every i in 0..later { plan.commitments[i].due <= plan.commitments[later].due }
  }
}
