// What the futures that have been counted so far say about all of them.
//
// The futures are taken in stages, and each count covers some number of those, from the first on. A
// count that's incomplete can still settle a question: once a client has been late in more futures
// than its risk allows, the others can't save it.
part proofs/evidence

import ./advice
import ./counting { Baseline, Order, Outcome, Tally, running_total }
import ./forecast { Forecast, Outlook, Trials }
import ./plan { days_have_their_place }
import ./rows { lanes }
import ./units { Day, certain }
import ./world { Event, World, as_late_as_without, counts_add_up, is_no_rarer }

// How often a commitment is late, with the new job in one place.
type LateCount { stages: Size = 0, late: Size = 0 }

type PlaceCounts {
  stages: Size = 0,          // The stages that `done_on` covers.
  done_on: List<Size> = [],  // This is as in an Outcome.
  behind: List<LateCount>,   // None of these covers more stages than the one before it.
}

pub type Evidence {
  pub readonly world: read World,
  pub readonly trials: Trials,
  // Each of these has an item for the end of each stage, after one for the start of the first.
  pub readonly ends: List<Size>,
  baselines: List<Baseline>,  // It stops at the last stage that has been counted.
  places: List<PlaceCounts>,
}
  // Each count is the true one for the stages that it covers.
  claim are_ends(@ends, @trials) and are_baselines(@baselines, @world, @ends)
  claim @places.size == @world.dice.size + 1
  claim every place, counts in @places { counts.are_true(@world, @ends, place) }

pub fn Evidence.new(world: World, trials: Trials) -> Evidence {
  claim identical(result.world, world) and result.trials == trials

  count = world.dice.size
  places = List.filled_by(count + 1, place => {
    PlaceCounts { behind: List.filled(count - place, LateCount {}) }
  })

  (ends, baselines) = (stage_ends(trials), List.filled(1, Baseline.new(world.plan)))

  Evidence { world, trials, ends, baselines, places }
}

// The first stage counts everything, so it's small. They then grow quickly, but only to an eighth
// of the futures, so that a count isn't carried on for long after it has settled its question.
fn stage_ends(trials: Trials) -> List<Size> {
  claim are_ends(result, trials)

  largest = max(trials / 8, 65_536).round_up(lanes)
  var ends: List<Size> = [0], end = max(trials / 2048, 1).round_up(lanes)
  while end < trials {
    ends.push(end)
    end += min(3 * end, largest)
  }

  ends.push(trials)
  ends
}

// The first future of a stage, and the one after its last.
pub fn Evidence.futures_of(self, stage: Size) -> (Size, Size) { (@ends[stage], @ends[stage + 1]) }

// The first stage that hasn't been counted at all.
pub fn Evidence.next_stage(self) -> Size { @baselines.size - 1 }

pub fn Evidence.is_last(self, stages: Size) -> Bool { stages == @ends.size - 1 }

// The first stage that's missing from any of the counts that an order would make.
pub fn Evidence.next_stage_for(self, order: Order) -> Size {
  place = @places[order.place]
  if order.end == order.place {
    place.stages
  } else {
    place.behind[order.end - order.place - 1].stages
  }
}

// Adds a stage to each count that has all the stages before it, and doesn't have it yet.
pub fn Evidence.add(edit self, stage: Size, orders: [Order], tally: Tally) {
  proved require stage + 1 < @ends.size
  proved require tally.counts(@world, orders, range_list(@ends[stage], @ends[stage + 1]))
  claim identical(@world, old @world) and @trials == old @trials and @ends == old @ends
  claim if (old self).has_all(stage) and asks_for_all(orders, @world.dice.size) {
    @has_all(stage + 1)
  }

  if stage == @next_stage() {
    var total = @baselines[stage]
    total.add(tally.baseline)
    @baselines.push(total)
    proof one_more_baseline(@baselines, old @baselines, tally.baseline, @world, @ends, @trials)
  }

  for number, outcome in tally.outcomes {
    spec is_full = (old self).has_all(stage) and asks_for_all(orders, @world.dice.size)

    invariant if is_full {
      every place, counts in @places {
        counts.has_all(if place < number { stage + 1 } else { stage })
      }
    }

    order = orders[number]
    @places[order.place].add(
      stage,
      outcome,
      proof_only(@world),
      proof_only(@ends),
      proof_only(order),
    )
  }
}

fn PlaceCounts.add(
  edit self,
  stage: Size,
  outcome: Outcome,
  world: ProofOnly<World>,
  ends: ProofOnly<[Size]>,
  order: ProofOnly<Order>,
) {
  proved require stage + 1 < ends.size
    and ends[stage] <= ends[stage + 1]
    and @are_true(world, ends, order.place)
  proved require outcome.counts(world, order, range_list(ends[stage], ends[stage + 1]))
  claim @are_true(world, ends, order.place)
  claim if (old self).has_all(stage) and order.end == world.dice.size { @has_all(stage + 1) }

  spec (earlier, later) = (range_list(0, ends[stage]), range_list(ends[stage], ends[stage + 1]))
  proof counts_add_up(world, earlier, later)

  if @stages == stage {
    counting.add_counts(edit @done_on, outcome.done_on)
    proof counting.days_add_up(
      @done_on,
      old @done_on,
      outcome.done_on,
      world,
      order.place,
      earlier,
      later,
    )
    @stages += 1
  }

  for i, late in outcome.late {
    edit count = @behind[i]
    if count.stages == stage {
      count = LateCount { stages: stage + 1, late: count.late + late }
    }
  }
}

// Whether every count has this many stages.
pub spec fn Evidence.has_all(self, stages: Int) -> Bool {
  @baselines.size > stages and every counts in @places { counts.has_all(stages) }
}

// Whether there's an order for each place, which goes to the last commitment.
pub spec fn asks_for_all(orders: [Order], count: Int) -> Bool {
  orders.size == count + 1
    and every place, order in orders { order.place == place and order.end == count }
}

// The answer to a question, which is only a guess until it's settled. One that's settled before the
// last stage may still be reopened, as it relies on `at_least` and `at_most`.
pub data Verdict { is_yes: Bool, is_settled: Bool }

fn verdict(is_surely: Bool, is_possibly: Bool, is_probably: Bool) -> Verdict {
  Verdict {
    is_yes: is_surely or (is_possibly and is_probably),
    is_settled: is_surely or not is_possibly,
  }
}

// These say how far a count in the baseline is likely to get, to three standard deviations. After
// the last stage, both return the count itself.
fn Evidence.at_least(self, count: Size) -> Size {
  count + @in_rest(max(count - 3 * count.isqrt(), 0))
}

fn Evidence.at_most(self, count: Size) -> Size {
  claim if @is_last(@next_stage()) { result == count }

  count + @in_rest(count + 3 * count.isqrt() + 3)
}

// Scales a count to the futures that are left. Floats will do, as it's a guess unless there are
// none.
fn Evidence.in_rest(self, count: Size) -> Size {
  seen = @ends[@next_stage()]
  rest = @trials - seen
  (F64(count) * F64(rest) / F64(seen)).to_int_clamped(0, rest)
}

// The first commitment that seems to be over its risk even without the new job.
pub fn Evidence.first_over_risk(self) -> Size? {
  baseline = @baselines[@next_stage()]
  for i, commitment in @world.plan.commitments {
    if advice.is_over_risk(baseline.late[i], baseline.doubts.won[i], commitment.allowed_risk) {
      return i
    }
  }

  none
}

// Whether commitment `i` is over its risk, if the new job is ahead of it in `place`.
pub fn Evidence.is_over_risk(self, place: Size, i: Size) -> Verdict {
  count = @places[place].behind[i - place]
  (won, allowed) =
    (@baselines[@next_stage()].doubts.won[i], @world.plan.commitments[i].allowed_risk)
  verdict(
    is_surely: advice.is_over_risk(count.late, @at_most(won), allowed),
    is_possibly: advice.is_over_risk(@most_late(count, i), @at_least(won), allowed),
    is_probably: advice.is_over_risk(count.late, @baselines[count.stages].doubts.won[i], allowed),
  )
}

// It's taken to be late in every future that the screen left in doubt, and that hasn't been
// counted.
fn Evidence.most_late(self, count: LateCount, i: Size) -> Size {
  in_doubt = @at_most(@baselines[@next_stage()].doubts.commitments[i])
  count.late + in_doubt - @baselines[count.stages].doubts.commitments[i]
}

// The futures that haven't been counted for a place, but in which the screen found that the new job
// is done by its first day.
fn Evidence.sure_of_job(self, place: Size) -> Size {
  claim if @is_last(@next_stage()) and place < @places.size {
    @is_uncounted_share(result, place, :worst)
  }

  stages = @places[place].stages
  in_doubt = @at_most(@baselines[@next_stage()].doubts.new_job[place])
  @trials - @ends[stages] - (in_doubt - @baselines[stages].doubts.new_job[place])
}

// Roughly how many more futures it will take to show that commitment `i` is over its risk.
pub fn Evidence.futures_to_show(self, place: Size, i: Size) -> F64 {
  count = @places[place].behind[i - place]
  won = @at_most(@baselines[@next_stage()].doubts.won[i])
  limit = F64(won) * F64(@world.plan.commitments[i].allowed_risk) / F64(certain)
  (limit + 1.0 - F64(count.late)) * F64(@ends[count.stages]) / F64(count.late)
}

// Whether the new job meets the confidence if it's due on `due`, which is one of the place's days.
pub fn Evidence.is_confident(self, place: Size, due: Day) -> Verdict {
  counts = @places[place]
  on_time = counts.done_on.first_items(due - @world.plan.days_of(place).first + 1).sum()
  seen = @ends[counts.stages]
  confidence = @world.plan.confidence
  verdict(
    is_surely: advice.is_confident(on_time + @sure_of_job(place), @trials, confidence),
    is_possibly: advice.is_confident(on_time + @trials - seen, @trials, confidence),
    is_probably: advice.is_confident(on_time, seen, confidence),
  )
}

// Takes the worst, or the best, of every future that wasn't counted.
pub fn Evidence.forecast(self, outlook: Outlook) -> Forecast {
  require @is_last(@next_stage())

  // No worst case is better than the true count, and no best case is worse.
  claim result.trials == @trials and result.errs(@world, outlook)

  // If nothing was left out, it's the truth.
  claim if @has_all(@ends.size - 1) { result.errs(@world, :worst) and result.errs(@world, :best) }

  baseline = @baselines[@next_stage()]
  var late_with = List<List<Size>>(), on_time_by_day = List<Size>()
  for place in 0..@places.size {
    invariant late_with.size == place
    invariant if place < @places.size {
      on_time_by_day.size == @world.plan.days_of(place).first
    } else {
      on_time_by_day.size > 0
    }

    invariant every day in 0..(if place < @places.size {
      on_time_by_day.size
    } else {
      @world.plan.calendar.day_count
    }) {
      @is_on_time_count(on_time_by_day[min(day, on_time_by_day.size - 1)], day, outlook)
    }

    late_with.push(@late_in(place, outlook))
    on_time_by_day.append(@on_time_in(place, outlook))
  }

  Forecast {
    trials: @trials,
    won: baseline.doubts.won,
    late_without: baseline.late,
    late_with,
    on_time_by_day,
  }
}

// How often each commitment is late, with the new job in a place.
fn Evidence.late_in(self, place: Size, outlook: Outlook) -> List<Size> {
  proved require @is_last(@next_stage()) and place < @places.size
  claim @has_late_counts(result, place, outlook)

  spec futures = range_list(0, @trials)
  var late = copy @baselines[@next_stage()].late[..place]
  prove every i, count in late { count == @world.how_often(:late(place, i), futures) } by {
    as_late_as_without(@world, place, i, futures)
  }

  for i, count in @places[place].behind {
    invariant late.size == place + i
    invariant every earlier, each in late {
      @bounds(each, @world.how_often(:late(place, earlier), futures), outlook)
    }

    proof rest_is_in_doubt(self, count.stages)
    late.push(if outlook is :worst { @most_late(count, place + i) } else { count.late })
  }

  late
}

// How often the new job is on time on each of a place's days. For the last place, the list stops
// once the count does.
fn Evidence.on_time_in(self, place: Size, outlook: Outlook) -> List<Size> {
  proved require @is_last(@next_stage()) and place < @places.size
  spec days = @world.plan.days_of(place)
  claim if place < @world.dice.size {
    result.size == days.end - days.first
  } else {
    result.size > 0
  }

  claim every day in days.first..days.end {
    @is_on_time_count(result[min(day - days.first, result.size - 1)], day, outlook)
  }

  (counts, own_days) = (@places[place], @world.plan.days_of(place))
  is_last = place == @world.dice.size
  size = if is_last { max(counts.done_on.size, 1) } else { own_days.end - own_days.first }
  uncounted = if outlook is :worst { @sure_of_job(place) } else { @trials - @ends[counts.stages] }
  var on_time = uncounted, by_day = List<Size>()
  for i in 0..size {
    invariant by_day.size == i and on_time == uncounted + running_total(counts.done_on, i)
    invariant every earlier in 0..i {
      by_day[earlier] == uncounted + running_total(counts.done_on, earlier + 1)
    }

    on_time += counts.done_on.get(i) else 0
    by_day.push(on_time)
  }

  prove every day in days.first..days.end {
    @is_on_time_count(by_day[min(day - days.first, size - 1)], day, outlook)
  } by {
    adds_uncounted_share(self, uncounted, place, day, outlook)
    total_stops_growing(counts.done_on, size, day - days.first + 1)
  }

  by_day
}
