// What the trials found, with the new job and without it.
//
// The new job's deadline only matters through its *place*: how many commitments are worked on ahead
// of it. So the counts for each place answer for every date.
import ./units { Day }

pub type Trials = Int where 1 <= it <= 1 << 32

// How many futures ended in each way.
pub data Forecast {
  trials: Trials,
  won: List<Size>,  // These two have a count for each commitment.
  late_without: List<Size>,
  // The same with the new job in each place: one ahead of each commitment, and one after them all.
  late_with: List<List<Size>>,
  // For each day, the futures in which the new job is on time if that's its deadline. The last
  // count also stands for every later day.
  on_time_by_day: List<Size>,
}

pub fn Forecast.on_time(self, due: Day) -> Size {
  @on_time_by_day.get(due) else (@on_time_by_day.last() else 0)
}
