// What the trials found, with the new job and without it.
//
// The new job's deadline only matters through its *place*: how many commitments are worked on ahead
// of it. So the counts for each place answer for every date.
import ./units { Day }
import ./world { World }

pub type Trials = Int where 1 <= it <= 1 << 32

// How many futures ended in each way.
pub data Forecast {
  trials: Trials,
  won: List<Size>,  // These two have a count for each commitment.
  late_without: List<Size>,
  // The same with the new job in each place: one ahead of each commitment, and one after them all.
  late_with: List<List<Size>>,
  // For each day, the futures in which the new job is on time if that's its deadline. The last
  // count also stands for every later day.
  on_time_by_day: List<Size>,
}

pub fn Forecast.on_time(self, due: Day) -> Size {
  @on_time_by_day.get(due) else (@on_time_by_day.last() else 0)
}

// Which way a forecast errs about the futures that weren't counted.
pub type Outlook = worst | best

pub spec fn Outlook.allows(self, late: Int, truth: Int) -> Bool {
  if self is :worst { late >= truth } else { late <= truth }
}

// Whether each count is the true one, or errs the outlook's way. The counts without the job are
// exact.
pub spec fn Forecast.errs(self, world: World, outlook: Outlook) -> Bool {
  (count, futures) = (world.dice.size, range_list(0, @trials))
  @won.size == count
    and @late_without.size == count
    and @late_with.size == count + 1
    and (every i in 0..count {
      @won[i] == world.how_often(:won(i), futures)
        and @late_without[i] == world.how_often(:late(count, i), futures)
    })
    and (every place, late in @late_with { are_late_counts(late, world, place, @trials, outlook) })
    and every day in 0..world.plan.calendar.day_count {
      outlook.allows(@trials - @on_time(Day(day)), @trials - world.on_time(day, @trials))
    }
}

pub spec fn are_late_counts(
  late: [Size],
  world: World,
  place: Int,
  trials: Int,
  outlook: Outlook,
) -> Bool {
  late.size == world.dice.size and every i, count in late {
    outlook.allows(count, world.how_often(:late(place, i), range_list(0, trials)))
  }
}
