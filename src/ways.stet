// Looks for single changes to a plan that would make an unsafe date safe.
//
// A bigger change doesn't always help, as a draft that's finished early can come back at a worse
// time. So nothing is bisected: each search tries every change in turn, from the smallest up.
import ./forecast { Trials }
import ./inquiry
import ./plan { Plan }
import ./units { Day, Percent, certain }
import ./world { World }

const most_extra = 4 * 4  // This is in quarter hours a day.
const least_percent = 25
const longest_move = 30  // This is in calendar days.

// A commitment is known by its position in the report's table, before any change.
pub type Way =
  | work_more(extra: Size, through: Day)
  | cut_job(percent: Percent)
  | move(i: Size, due: Day)
  | withdraw(i: Size)

// The plan as it would be with this change alone.
fn Way.applied_to(self, plan: Plan) -> Plan {
  match self {
    :work_more(extra, through) => Plan {
      ..plan,
      calendar: plan.calendar.with_extra(extra, through),
    }
    :cut_job(percent) => Plan { ..plan, new_job: plan.new_job.cut_to(percent) }
    :move(i, due) => plan.with_deadline(i, due)
    :withdraw(i) => plan.without(i)
  }
}

// A date that isn't safe, and the futures in which it was judged.
pub data Search { plan: read Plan, due: Day, trials: Trials, seed: Int }

// Whether the date is safe after a change, by the rule that judges any date.
spec fn Search.is_safe_after(self, way: Way) -> Bool {
  opaque

  if way.applied_to(@plan) returns changed and World.new(changed, @seed) returns world {
    return world.is_safe(@due, @trials)
  }

  false
}

spec fn Search.is_workday(self, day: Int) -> Bool { @plan.calendar.is_workday(day) }

// Whether a change works, is within the limits, and is the smallest of its kind that does.
spec fn Search.should_list(self, way: Way) -> Bool {
  (commitments, workdays) = (@plan.commitments, @plan.calendar.workdays)
  @is_safe_after(way) and match way {
    :work_more(extra, through) => 1 <= extra <= 16
      and @is_safe_after(:work_more(extra, @due))
      and (every less in 1..extra { not @is_safe_after(:work_more(less, @due)) })
      and @is_workday(through)
      and through <= @due
      and every earlier in workdays {
        if earlier.day < through { not @is_safe_after(:work_more(extra, earlier.day)) }
      }
    :cut_job(percent) => 25 <= percent <= 99
      and every more in percent + 1..=99 { not @is_safe_after(:cut_job(more)) }
    :move(i, due) => i < commitments.size
      and commitments[i].due < due <= commitments[i].due + 30
      and @is_workday(due)
      and every earlier in workdays {
        if commitments[i].due < earlier.day < due { not @is_safe_after(:move(i, earlier.day)) }
      }
    :withdraw(i) => i < commitments.size and commitments[i].job.chance < 10_000
  }
}

// The ways to make the date safe, in the order in which the report lists them.
pub fn Search.ways(self) -> List<Way> {
  // He's never told to make a change that leaves the date unsafe.
  claim every way in result { @is_safe_after(way) }

  // No way is missed, and no smaller change of its kind would have done.
  claim every way: Way { result.has(way) == @should_list(way) }

  var ways = List<Way>()
  if @least_work() is some(way) { ways.push(way) }
  if @largest_share() is some(percent) { ways.push(:cut_job(percent)) }
  for i in 0..@plan.commitments.size {
    invariant every way: Way {
      ways.has(way)
        == (@should_list(way) and match way {
          :move(other, _) => other < i
          :withdraw(_) => false
          else => true
        })
    }

    if @earliest_move(i) is some(due) { ways.push(:move(i, due)) }
  }

  for i, commitment in @plan.commitments {
    invariant every way: Way {
      ways.has(way) == (@should_list(way) and not (way is :withdraw(other) and other >= i))
    }

    if commitment.job.chance < certain and @works(:withdraw(i)) { ways.push(:withdraw(i)) }
  }

  ways
}

fn Search.works(self, way: Way) -> Bool {
  claim result == @is_safe_after(way)

  changed = way.applied_to(@plan)
  world = World.new(changed, @seed) catch _ { panic("no way makes a round any larger") }
  inquiry.is_safe(world, @trials, @due)
}

// Finds the least extra time that works if it goes on to the client's date, and then how soon that
// much can stop.
fn Search.least_work(self) -> Way? {
  claim every way: Way {
    (result == way) == (way is :work_more(_, _) and @should_list(way))
  }

  extra = try @least_extra()
  :work_more(extra, @earliest_stop(extra))
}

fn Search.least_extra(self) -> Size? {
  claim if result is some(extra) { 1 <= extra <= 16 and @is_safe_after(:work_more(extra, @due)) }
  claim every less in 1..(result else 17) { not @is_safe_after(:work_more(less, @due)) }

  for extra in 1..most_extra + 1 {
    if @works(:work_more(extra, @due)) { return extra }
  }

  none
}

fn Search.earliest_stop(self, extra: Size) -> Day {
  claim @is_workday(result) and result <= @due and @is_safe_after(:work_more(extra, result))
  claim every earlier in @plan.calendar.workdays {
    if earlier.day < result { not @is_safe_after(:work_more(extra, earlier.day)) }
  }

  workdays = @plan.calendar.workdays[..@plan.calendar.position_from(@due + 1)]
  for workday in workdays {
    if @works(:work_more(extra, workday.day)) { return workday.day }
  }

  panic("stopping after the last workday is the same as going on to the date")
}

fn Search.largest_share(self) -> Percent? {
  claim every percent: Percent { (result == percent) == @should_list(:cut_job(percent)) }

  for percent in reverse least_percent..100 {
    if @works(:cut_job(percent)) { return percent }
  }

  none
}

fn Search.earliest_move(self, i: Size) -> Day? {
  claim every day: Day { (result == day) == @should_list(:move(i, day)) }

  (calendar, due) = (@plan.calendar, @plan.commitments[i].due)
  (first, end) = (calendar.position_from(due + 1), calendar.position_from(due + longest_move + 1))
  calendar.workdays[first..end].first_where(workday => @works(:move(i, workday.day)))?.day
}
