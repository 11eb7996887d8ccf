// Answers a question about a plan, and is proved to give the answer that counting everything would.
//
// src/guesses.stet chooses which counts to make. An answer is only taken from those if it's the
// same however the futures that were left out would have gone, so a wrong guess only costs time.
import ./advice
import ./answer { Answer, Question, is_true_between }
import ./counting { Order, Simulator }
import ./evidence { Evidence }
import ./forecast { Trials }
import ./guesses
import ./plan { a_day_is_in_its_place, days_have_their_place }
import ./units { Day }
import ./world { World, as_late_as_without }

// Answers a question from the first `trials` futures.
pub fn run(world: World, trials: Trials, question: Question) -> Answer {
  // Every date and figure is the one that counting each future in full would give.
  claim result.trials == trials and result.is_true(world, question)

  // The date to offer keeps every existing deadline within its risk, and meets the confidence.
  claim if result.offer() is some(day) {
    world.keeps_promises(day, trials) and world.meets_confidence(day, trials)
  }

  // So does the earliest safe date.
  claim if result.first_safe() is some(day) {
    world.keeps_promises(day, trials) and world.meets_confidence(day, trials)
  }

  // No earlier date is safe, and there's no offer only if no date in the calendar is.
  claim every day in 0..advice.day_or_end(world.plan, result.first_safe()) {
    not world.is_safe(day, trials)
  }

  claim if question is :suggest { (result.offer() is none) == (result.first_safe() is none) }

  // If any workday is safe, he's never told to offer a day off, or a later date than that one.
  claim if result.offer() is some(day) {
    every workday in world.plan.calendar.workdays {
      if world.is_safe(workday.day, trials) {
        world.plan.calendar.is_workday(day) and day <= workday.day
      }
    }
  }

  // An offer only ever moves to a workday.
  claim if result.offer() is some(day) {
    result.first_safe() == day or world.plan.calendar.is_workday(day)
  }

  simulator = Simulator.new(world)
  var evidence = gather(simulator, trials, question)
  conclude(simulator, edit evidence, question)
}

// The verdict on one date, with no figures and no other dates. It only counts that date's place.
pub fn is_safe(world: World, trials: Trials, due: Day) -> Bool {
  require due < world.plan.calendar.day_count
  claim result == world.is_safe(due, trials)

  plan = world.plan
  place = advice.place_for(plan, due)
  tally = Simulator.new(world).count(0, trials, [Order.in_full(plan, place)])
  (baseline, outcome) = (tally.baseline, tally.outcomes[0])
  spec futures = range_list(0, trials)
  proof days_have_their_place(plan, place)
  prove outcome.counts(world, Order.in_full(plan, place), futures)
  for i, commitment in plan.commitments {
    invariant every earlier in 0..i {
      world.late_with(earlier, due, trials) * 10_000
        <= plan.commitments[earlier].allowed_risk * world.how_often(:won(earlier), futures)
    }

    late = if i < place { baseline.late[i] } else { outcome.late[i - place] }
    prove late == world.late_with(i, due, trials) by {
      if i < place { as_late_as_without(world, place, i, futures) }
    }

    if advice.is_over_risk(late, baseline.doubts.won[i], commitment.allowed_risk) { return false }
  }

  days = due - plan.days_of(place).first + 1
  on_time = outcome.done_on.first_items(days).sum()
  proof counting.running_total_is_sum(outcome.done_on, days)
  proof a_day_is_in_its_place(plan, due)
  prove counting.counts_days(outcome.done_on, world, place, futures)
  prove counting.running_total(outcome.done_on, days)
    == world.how_often(:done_by(place, due), futures)
  prove on_time == world.on_time(due, trials)
  advice.is_confident(on_time, trials, plan.confidence)
}

// Makes the counts that seem to be needed. Every stage is screened, and counted without the job.
pub fn gather(simulator: Simulator, trials: Trials, question: Question) -> Evidence {
  claim identical(result.world, simulator.world) and result.trials == trials

  plan = simulator.world.plan
  var evidence = Evidence.new(simulator.world, trials)
  var wanted = plan.open_places().map(place => Order.in_full(plan, place))
  loop {
    // Counts that have fallen behind catch up first.
    stage = wanted.map(order => evidence.next_stage_for(order)).min() else evidence.next_stage()
    if evidence.is_last(stage) { return evidence }

    orders = wanted.filter(order => evidence.next_stage_for(order) == stage)
    (first, end) = evidence.futures_of(stage)
    evidence.add(stage, orders, simulator.count(first, end, orders))
    wanted = guesses.orders_for(plan, evidence, question)
  }
}

// If the evidence doesn't settle the question, this counts everything.
fn conclude(simulator: Simulator, edit evidence: Evidence, question: Question) -> Answer {
  proved require identical(evidence.world, simulator.world)
  claim result.trials == old evidence.trials and result.is_true(simulator.world, question)

  if settled(evidence, question) is some(found) { return found }

  plan = simulator.world.plan
  orders = List.filled_by(plan.commitments.size + 1, place => Order.in_full(plan, place))
  for stage in 0..evidence.ends.size - 1 {
    (first, end) = evidence.futures_of(stage)
    evidence.add(stage, orders, simulator.count(first, end, orders))
  }

  truth = evidence.forecast(:worst)
  found = Answer.of(plan, truth, question)
  proof is_true_between(found, simulator.world, truth, truth, question)
  found
}

// Returns the answer if the worst case and the best case agree on it.
fn settled(evidence: Evidence, question: Question) -> Answer? {
  claim if result is some(found) {
    found.trials == evidence.trials and found.is_true(evidence.world, question)
  }

  (worst, best) = (evidence.forecast(:worst), evidence.forecast(:best))
  found = Answer.of(evidence.world.plan, worst, question)
  if found != Answer.of(evidence.world.plan, best, question) { return none }

  proof is_true_between(found, evidence.world, worst, best, question)
  found
}
