// What the futures that have been counted so far say about all of them.
//
// The futures are taken in stages, and each count covers some number of those, from the first on. A
// count that's incomplete can still settle a question: once a client has been late in more futures
// than its risk allows, the others can't save it.
import ./advice
import ./counting { Baseline, Order, Tally }
import ./forecast { Forecast, Trials }
import ./plan { Plan }
import ./rows { lanes }
import ./units { Day, certain }

// How often a commitment is late, with the new job in one place.
type LateCount { stages: Size = 0, late: Size = 0 }

type PlaceCounts {
  stages: Size = 0,          // The stages that `done_on` covers.
  done_on: List<Size> = [],  // This is as in an Outcome.
  behind: List<LateCount>,   // None of these covers more stages than the one before it.
}

pub type Evidence {
  plan: read Plan,
  trials: Trials,
  // Each of these has an item for the end of each stage, after one for the start of the first.
  ends: List<Size>,
  baselines: List<Baseline>,  // It stops at the last stage that has been counted.
  places: List<PlaceCounts>,
}

pub fn Evidence.new(plan: Plan, trials: Trials) -> Evidence {
  count = plan.commitments.size
  places = List.filled_by(count + 1, place => {
    PlaceCounts { behind: List.filled(count - place, LateCount {}) }
  })

  Evidence { plan, trials, ends: stage_ends(trials), baselines: [Baseline.new(plan)], places }
}

// The first stage counts everything, so it's small. They then grow quickly, but only to an eighth
// of the futures, so that a count isn't carried on for long after it has settled its question.
fn stage_ends(trials: Trials) -> List<Size> {
  largest = max(trials / 8, 65_536).round_up(lanes)
  var ends: List<Size> = [0], end = max(trials / 2048, 1).round_up(lanes)
  while end < trials {
    ends.push(end)
    end += min(3 * end, largest)
  }

  ends.push(trials)
  ends
}

// The first future of a stage, and the one after its last.
pub fn Evidence.futures_of(self, stage: Size) -> (Size, Size) { (@ends[stage], @ends[stage + 1]) }

// The first stage that hasn't been counted at all.
pub fn Evidence.next_stage(self) -> Size { @baselines.size - 1 }

pub fn Evidence.is_last(self, stages: Size) -> Bool { stages == @ends.size - 1 }

// The first stage that's missing from any of the counts that an order would make.
pub fn Evidence.next_stage_for(self, order: Order) -> Size {
  place = @places[order.place]
  if order.end == order.place {
    place.stages
  } else {
    place.behind[order.end - order.place - 1].stages
  }
}

// Adds a stage to each count that has all the stages before it, and doesn't have it yet.
pub fn Evidence.add(edit self, stage: Size, orders: [Order], tally: Tally) {
  if stage == @next_stage() {
    var total = @baselines[stage]
    total.add(tally.baseline)
    @baselines.push(total)
  }

  for number, outcome in tally.outcomes {
    edit place = @places[orders[number].place]
    if place.stages == stage {
      counting.add_counts(edit place.done_on, outcome.done_on)
      place.stages += 1
    }

    for i, late in outcome.late {
      edit count = place.behind[i]
      if count.stages == stage {
        count = LateCount { stages: stage + 1, late: count.late + late }
      }
    }
  }
}

// The answer to a question, which is only a guess until it's settled. One that's settled before the
// last stage may still be reopened, as it relies on `at_least` and `at_most`.
pub data Verdict { is_yes: Bool, is_settled: Bool }

fn verdict(is_surely: Bool, is_possibly: Bool, is_probably: Bool) -> Verdict {
  Verdict {
    is_yes: is_surely or (is_possibly and is_probably),
    is_settled: is_surely or not is_possibly,
  }
}

// These say how far a count in the baseline is likely to get, to three standard deviations. After
// the last stage, both return the count itself.
fn Evidence.at_least(self, count: Size) -> Size {
  count + @in_rest(max(count - 3 * count.isqrt(), 0))
}

fn Evidence.at_most(self, count: Size) -> Size { count + @in_rest(count + 3 * count.isqrt() + 3) }

// Scales a count to the futures that are left. Floats will do, as it's a guess unless there are
// none.
fn Evidence.in_rest(self, count: Size) -> Size {
  seen = @ends[@next_stage()]
  rest = @trials - seen
  (F64(count) * F64(rest) / F64(seen)).to_int_clamped(0, rest)
}

// The first commitment that seems to be over its risk even without the new job.
pub fn Evidence.first_over_risk(self) -> Size? {
  baseline = @baselines[@next_stage()]
  for i, commitment in @plan.commitments {
    if advice.is_over_risk(baseline.late[i], baseline.doubts.won[i], commitment.allowed_risk) {
      return i
    }
  }

  none
}

// Whether commitment `i` is over its risk, if the new job is ahead of it in `place`.
pub fn Evidence.is_over_risk(self, place: Size, i: Size) -> Verdict {
  count = @places[place].behind[i - place]
  (won, allowed) = (@baselines[@next_stage()].doubts.won[i], @plan.commitments[i].allowed_risk)
  verdict(
    is_surely: advice.is_over_risk(count.late, @at_most(won), allowed),
    is_possibly: advice.is_over_risk(@most_late(count, i), @at_least(won), allowed),
    is_probably: advice.is_over_risk(count.late, @baselines[count.stages].doubts.won[i], allowed),
  )
}

// It's taken to be late in every future that the screen left in doubt, and that hasn't been
// counted.
fn Evidence.most_late(self, count: LateCount, i: Size) -> Size {
  in_doubt = @at_most(@baselines[@next_stage()].doubts.commitments[i])
  count.late + in_doubt - @baselines[count.stages].doubts.commitments[i]
}

// The futures that haven't been counted for a place, but in which the screen found that the new job
// is done by its first day.
fn Evidence.sure_of_job(self, place: Size) -> Size {
  stages = @places[place].stages
  in_doubt = @at_most(@baselines[@next_stage()].doubts.new_job[place])
  @trials - @ends[stages] - (in_doubt - @baselines[stages].doubts.new_job[place])
}

// Roughly how many more futures it will take to show that commitment `i` is over its risk.
pub fn Evidence.futures_to_show(self, place: Size, i: Size) -> F64 {
  count = @places[place].behind[i - place]
  won = @at_most(@baselines[@next_stage()].doubts.won[i])
  limit = F64(won) * F64(@plan.commitments[i].allowed_risk) / F64(certain)
  (limit + 1.0 - F64(count.late)) * F64(@ends[count.stages]) / F64(count.late)
}

// Whether the new job meets the confidence if it's due on `due`, which is one of the place's days.
pub fn Evidence.is_confident(self, place: Size, due: Day) -> Verdict {
  counts = @places[place]
  on_time = counts.done_on.first_items(due - @plan.days_of(place).first + 1).sum()
  seen = @ends[counts.stages]
  confidence = @plan.confidence
  verdict(
    is_surely: (on_time + @sure_of_job(place)) * certain >= @trials * confidence,
    is_possibly: (on_time + @trials - seen) * certain >= @trials * confidence,
    is_probably: on_time * certain >= seen * confidence,
  )
}

// Takes the worst of every future that wasn't counted. It's for use after the last stage.
pub fn Evidence.worst_case(self) -> Forecast {
  baseline = @baselines[@next_stage()]
  var late_with = List<List<Size>>(), on_time_by_day = List<Size>()
  for place, counts in @places {
    var late = copy baseline.late[..place]
    for i, count in counts.behind { late.push(@most_late(count, place + i)) }
    late_with.push(late)

    days = @plan.days_of(place)
    is_last = place == @plan.commitments.size
    var on_time = @sure_of_job(place)
    for i in 0..(if is_last { max(counts.done_on.size, 1) } else { days.end - days.first }) {
      on_time += counts.done_on.get(i) else 0
      on_time_by_day.push(on_time)
    }
  }

  Forecast {
    trials: @trials,
    won: baseline.doubts.won,
    late_without: baseline.late,
    late_with,
    on_time_by_day,
  }
}
