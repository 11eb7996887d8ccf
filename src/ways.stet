// Looks for single changes to a plan that would make an unsafe date safe.
//
// A bigger change doesn't always help, as a draft that's finished early can come back at a worse
// time. So nothing is bisected: each search tries every change in turn, from the smallest up.
import ./forecast { Trials }
import ./inquiry
import ./plan { Plan }
import ./units { Day, Percent, certain }
import ./world { World }

const most_extra = 4 * 4  // This is in quarter hours a day.
const least_percent = 25
const longest_move = 30  // This is in calendar days.

// A commitment is known by its position in the plan as it was written.
pub type Way =
  | work_more(extra: Size, through: Day)
  | cut_job(percent: Percent)
  | move(i: Size, due: Day)
  | withdraw(i: Size)

// The plan as it would be with this change alone.
fn Way.applied_to(self, plan: Plan) -> Plan {
  match self {
    :work_more(extra, through) => Plan {
      ..plan,
      calendar: plan.calendar.with_extra(extra, through),
    }
    :cut_job(percent) => Plan { ..plan, new_job: plan.new_job.cut_to(percent) }
    :move(i, due) => plan.with_deadline(i, due)
    :withdraw(i) => plan.without(i)
  }
}

// A date that isn't safe, and the futures in which it was judged.
pub data Search { plan: read Plan, due: Day, trials: Trials, seed: Int }

// The smallest change of each kind that works, in the order in which the report lists them.
pub fn Search.ways(self) -> List<Way> {
  var ways = List<Way>()
  if @least_work() is some(way) { ways.push(way) }
  if @largest_share() is some(percent) { ways.push(:cut_job(percent)) }
  for i in 0..@plan.commitments.size {
    if @earliest_move(i) is some(due) { ways.push(:move(i, due)) }
  }

  for i, commitment in @plan.commitments {
    if commitment.job.chance < certain and @works(:withdraw(i)) { ways.push(:withdraw(i)) }
  }

  ways
}

fn Search.works(self, way: Way) -> Bool {
  changed = way.applied_to(@plan)
  world = World.new(changed, @seed) catch _ { panic("no way makes a round any larger") }
  inquiry.is_safe(world, @trials, @due)
}

// Finds the least extra time that works if it goes on to the client's date, and then how soon that
// much can stop.
fn Search.least_work(self) -> Way? {
  calendar = @plan.calendar
  workdays = calendar.workdays[..calendar.position_from(@due + 1)]
  last = try workdays.last()
  for extra in 1..=most_extra {
    if not @works(:work_more(extra, last.day)) { continue }
    stop = workdays.first_where(workday => @works(:work_more(extra, workday.day)))
      else panic("the last one works")
    return :work_more(extra, stop.day)
  }

  none
}

fn Search.largest_share(self) -> Percent? {
  for percent in reverse least_percent..100 {
    if @works(:cut_job(percent)) { return percent }
  }

  none
}

fn Search.earliest_move(self, i: Size) -> Day? {
  (calendar, due) = (@plan.calendar, @plan.commitments[i].due)
  (first, end) = (calendar.position_from(due + 1), calendar.position_from(due + longest_move + 1))
  calendar.workdays[first..end].first_where(workday => @works(:move(i, workday.day)))?.day
}
