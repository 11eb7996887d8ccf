// Decides which counts to make, and makes them.
//
// A report prints the figures for a place or two. Of the others it only needs to know whether
// they're safe, and often not even that. So this follows the search for a date as the futures so
// far suggest that it will go, and orders just the counts that would settle each step.
//
// Nothing is proved about those guesses, and a wrong one costs time and nothing else. An answer is
// only taken from them if it's the same however the futures that were left out would have gone.
import ./advice
import ./answer { Answer, Question, is_true_between }
import ./counting { Order, Simulator }
import ./evidence { Evidence, Verdict }
import ./forecast { Trials }
import ./plan { Plan, a_day_is_in_its_place, days_have_their_place }
import ./units { Day, certain }
import ./world { World, as_late_as_without }

// Answers a question from the first `trials` futures.
pub fn run(world: World, trials: Trials, question: Question) -> Answer {
  // Every date and figure is the one that counting each future in full would give.
  claim result.trials == trials and result.is_true(world, question)

  // The date to offer keeps every existing deadline within its risk, and meets the confidence.
  claim if result.offer() is some(day) {
    world.keeps_promises(day, trials) and world.meets_confidence(day, trials)
  }

  // So does the earliest safe date.
  claim if result.first_safe() is some(day) {
    world.keeps_promises(day, trials) and world.meets_confidence(day, trials)
  }

  // No earlier date is safe, and there's no offer only if no date in the calendar is.
  claim every day in 0..advice.day_or_end(world.plan, result.first_safe()) {
    not world.is_safe(day, trials)
  }

  claim if question is :suggest { (result.offer() is none) == (result.first_safe() is none) }

  // If any workday is safe, he's never told to offer a day off, or a later date than that one.
  claim if result.offer() is some(day) {
    every workday in world.plan.calendar.workdays {
      if world.is_safe(workday.day, trials) {
        world.plan.calendar.is_workday(day) and day <= workday.day
      }
    }
  }

  // An offer only ever moves to a workday.
  claim if result.offer() is some(day) {
    result.first_safe() == day or world.plan.calendar.is_workday(day)
  }

  simulator = Simulator.new(world)
  var evidence = gather(simulator, trials, question)
  conclude(simulator, edit evidence, question)
}

// The verdict on one date, with no figures and no other dates. It only counts that date's place.
pub fn is_safe(world: World, trials: Trials, due: Day) -> Bool {
  require due < world.plan.calendar.day_count
  claim result == world.is_safe(due, trials)

  plan = world.plan
  place = advice.place_for(plan, due)
  tally = Simulator.new(world).count(0, trials, [in_full(plan, place)])
  (baseline, outcome) = (tally.baseline, tally.outcomes[0])
  spec futures = range_list(0, trials)
  proof days_have_their_place(plan, place)
  prove outcome.counts(world, in_full(plan, place), futures)
  for i, commitment in plan.commitments {
    invariant every earlier in 0..i {
      world.late_with(earlier, due, trials) * 10_000
        <= plan.commitments[earlier].allowed_risk * world.how_often(:won(earlier), futures)
    }

    late = if i < place { baseline.late[i] } else { outcome.late[i - place] }
    prove late == world.late_with(i, due, trials) by {
      if i < place { as_late_as_without(world, place, i, futures) }
    }

    if advice.is_over_risk(late, baseline.doubts.won[i], commitment.allowed_risk) { return false }
  }

  days = due - plan.days_of(place).first + 1
  on_time = outcome.done_on.first_items(days).sum()
  proof counting.running_total_is_sum(outcome.done_on, days)
  proof a_day_is_in_its_place(plan, due)
  prove counting.counts_days(outcome.done_on, world, place, futures)
  prove counting.running_total(outcome.done_on, days)
    == world.how_often(:done_by(place, due), futures)
  prove on_time == world.on_time(due, trials)
  on_time * certain >= trials * plan.confidence
}

// Makes the counts that seem to be needed. Every stage is screened, and counted without the job.
pub fn gather(simulator: Simulator, trials: Trials, question: Question) -> Evidence {
  claim identical(result.world, simulator.world) and result.trials == trials

  plan = simulator.world.plan
  var evidence = Evidence.new(simulator.world, trials)
  var wanted = open_places(plan).map(place => in_full(plan, place))
  loop {
    // Counts that have fallen behind catch up first.
    stage = wanted.map(order => evidence.next_stage_for(order)).min() else evidence.next_stage()
    if evidence.is_last(stage) { return evidence }

    orders = wanted.filter(order => evidence.next_stage_for(order) == stage)
    (first, end) = evidence.futures_of(stage)
    evidence.add(stage, orders, simulator.count(first, end, orders))
    wanted = orders_for(plan, evidence, question)
  }
}

// If the evidence doesn't settle the question, this counts everything.
fn conclude(simulator: Simulator, edit evidence: Evidence, question: Question) -> Answer {
  proved require identical(evidence.world, simulator.world)
  claim result.trials == old evidence.trials and result.is_true(simulator.world, question)

  if settled(evidence, question) is some(found) { return found }

  plan = simulator.world.plan
  orders = List.filled_by(plan.commitments.size + 1, place => in_full(plan, place))
  for stage in 0..evidence.ends.size - 1 {
    (first, end) = evidence.futures_of(stage)
    evidence.add(stage, orders, simulator.count(first, end, orders))
  }

  truth = evidence.forecast(:worst)
  found = Answer.of(plan, truth, question)
  proof is_true_between(found, simulator.world, truth, truth, question)
  found
}

// Returns the answer if the worst case and the best case agree on it.
fn settled(evidence: Evidence, question: Question) -> Answer? {
  claim if result is some(found) {
    found.trials == evidence.trials and found.is_true(evidence.world, question)
  }

  (worst, best) = (evidence.forecast(:worst), evidence.forecast(:best))
  found = Answer.of(evidence.world.plan, worst, question)
  if found != Answer.of(evidence.world.plan, best, question) { return none }

  proof is_true_between(found, evidence.world, worst, best, question)
  found
}

fn open_places(plan: Plan) -> List<Size> {
  List<Size>
    .filled_by(plan.commitments.size + 1, place => place)
    .filter(place => plan.is_open(place))
}

// A job is only ever finished on a workday. So if a place has workdays and is safe on its last day,
// one of them is safe too.
fn has_workday(plan: Plan, place: Size) -> Bool {
  days = plan.days_of(place)
  plan.calendar.has_workday_in(days.first, days.end)
}

fn in_full(plan: Plan, place: Size) -> Order { Order { place, end: plan.commitments.size } }

fn job_alone(place: Size) -> Order { Order { place, end: place } }

// The dates that a report looks for, in the order in which they come.
type Goal = first_confident | first_safe | next_unsafe

fn orders_for(plan: Plan, evidence: Evidence, question: Question) -> List<Order> {
  var orders = List<Order>()
  var goal: Goal? = if question is :suggest { :first_confident } else { :first_safe }
  first_over = evidence.first_over_risk() else plan.commitments.size
  for place in open_places(plan) {
    // The new job can't help a commitment that's ahead of it.
    if place > first_over and goal != :first_confident { break }

    var step = match goal else break {
      :first_confident => seek_confident(plan, evidence, place)
      :first_safe => seek_safe(plan, evidence, place)
      :next_unsafe => seek_unsafe(plan, evidence, place)
    }

    if step.order is some(order) { orders.push(order) }
    is_safe_found = goal != :next_unsafe and step.goal == :next_unsafe
    if is_safe_found and question is :judge(_) { break }

    // If the safe place is all days off, the search goes on for one that has a workday.
    goal = if is_safe_found and not has_workday(plan, place) { :first_safe } else { step.goal }
  }

  if question is :judge(due) {
    place = advice.place_for(plan, due)
    orders.retain(order => order.place != place)
    orders.push(in_full(plan, place))
    orders.sort_by(order => order.place)
  }

  orders.filter(order => not evidence.is_last(evidence.next_stage_for(order)))
}

// What has yet to be counted in one place, and what to look for in the next.
data Step { order: Order?, goal: Goal? }

// Within a place, a later day is at least as sure as an earlier one, and has the same risks.
fn seek_confident(plan: Plan, evidence: Evidence, place: Size) -> Step {
  confident = evidence.is_confident(place, Day(plan.days_of(place).end - 1))
  if not confident.is_yes {
    return Step { order: to_settle(confident, place), goal: :first_confident }
  }

  is_safe = promises(plan, evidence, place).are_kept
  Step { order: in_full(plan, place), goal: if is_safe { :next_unsafe } else { :first_safe } }
}

fn seek_safe(plan: Plan, evidence: Evidence, place: Size) -> Step {
  confident = evidence.is_confident(place, Day(plan.days_of(place).end - 1))
  found = promises(plan, evidence, place)
  if confident.is_yes and found.are_kept {
    return Step { order: in_full(plan, place), goal: :next_unsafe }
  }

  Step { order: to_show_unsafe(confident, found, place), goal: :first_safe }
}

fn seek_unsafe(plan: Plan, evidence: Evidence, place: Size) -> Step {
  confident = evidence.is_confident(place, plan.days_of(place).first)
  found = promises(plan, evidence, place)
  if confident.is_yes and found.are_kept {
    return Step { order: found.order else to_settle(confident, place), goal: :next_unsafe }
  }

  Step { order: to_show_unsafe(confident, found, place), goal: none }
}

fn to_settle(confident: Verdict, place: Size) -> Order? {
  if confident.is_settled { none } else { job_alone(place) }
}

// One settled reason is enough, and the new job alone is the cheaper one to count.
fn to_show_unsafe(confident: Verdict, found: Promises, place: Size) -> Order? {
  if not found.are_kept and found.order is none { return none }
  if confident.is_yes { found.order } else { to_settle(confident, place) }
}

// Whether the commitments behind a place seem to stay within their risks, and the order that would
// settle that, unless it's settled already.
data Promises { are_kept: Bool, order: Order? }

fn promises(plan: Plan, evidence: Evidence, place: Size) -> Promises {
  var unsettled: Order? = none, witness: Order? = none, least_cost = F64.infinity()
  for i in place..plan.commitments.size {
    over = evidence.is_over_risk(place, i)
    if over.is_yes and over.is_settled { return Promises { are_kept: false, order: none } }
    if over.is_settled { continue }

    unsettled = Order { place, end: i + 1 }
    if over.is_yes {
      // The new job has to be booked too, and so do the commitments in between.
      cost = F64(i - place + 2) * evidence.futures_to_show(place, i)
      if cost < least_cost { (witness, least_cost) = (unsettled, cost) }
    }
  }

  Promises { are_kept: witness is none, order: witness else unsettled }
}
