// Guesses which counts are worth making next.
//
// A report prints the figures for a place or two. Of the others it only needs to know whether
// they're safe, and often not even that. So this follows the search for a date as the futures so
// far suggest that it will go, and orders just the counts that would settle each place.
//
// Nothing here is proved. src/inquiry.stet doesn't trust it, so a wrong guess only costs time.
import ./advice
import ./answer { Question }
import ./counting { Order }
import ./evidence { Evidence, Verdict }
import ./plan { Plan }
import ./units { Day }

// The dates that a report looks for, in the order in which they come.
type Goal = first_confident | first_safe | next_unsafe

// The counts that are still wanted, in the order of their places.
pub fn orders_for(plan: Plan, evidence: Evidence, question: Question) -> List<Order> {
  var orders = List<Order>()
  var goal: Goal? = if question is :suggest { :first_confident } else { :first_safe }
  first_over = evidence.first_over_risk() else plan.commitments.size
  for place in plan.open_places() {
    // The new job can't help a commitment that's ahead of it.
    if place > first_over and goal != :first_confident { break }

    guess = match goal else break {
      :first_confident => seek_confident(plan, evidence, place, question)
      :first_safe => seek_safe(plan, evidence, place, question)
      :next_unsafe => seek_unsafe(plan, evidence, place)
    }

    if guess.order is some(order) { orders.push(order) }
    goal = guess.goal
  }

  if question is :judge(due) {
    place = advice.place_for(plan, due)
    orders.retain(order => order.place != place)
    orders.push(Order.in_full(plan, place))
    orders.sort_by(order => order.place)
  }

  orders.filter(order => not evidence.is_last(evidence.next_stage_for(order)))
}

// What has yet to be counted in one place, and what to look for in the next, if anything.
data Guess { order: Order?, goal: Goal? }

// Within a place, a later day is at least as sure as an earlier one, and has the same risks.
fn seek_confident(plan: Plan, evidence: Evidence, place: Size, question: Question) -> Guess {
  confident = evidence.is_confident(place, Day(plan.days_of(place).end - 1))
  if not confident.is_yes {
    return Guess { order: to_settle(confident, place), goal: :first_confident }
  }

  is_safe = promises(plan, evidence, place).are_kept
  Guess {
    order: Order.in_full(plan, place),
    goal: if is_safe { goal_after_safe(plan, place, question) } else { :first_safe },
  }
}

fn seek_safe(plan: Plan, evidence: Evidence, place: Size, question: Question) -> Guess {
  confident = evidence.is_confident(place, Day(plan.days_of(place).end - 1))
  found = promises(plan, evidence, place)
  if confident.is_yes and found.are_kept {
    return Guess { order: Order.in_full(plan, place), goal: goal_after_safe(plan, place, question) }
  }

  Guess { order: to_show_unsafe(confident, found, place), goal: :first_safe }
}

// What's left to look for once a place is safe on its last day.
fn goal_after_safe(plan: Plan, place: Size, question: Question) -> Goal? {
  // With --date, the earliest safe date is the last one that's needed, even on a day off.
  if question is :judge(_) { return none }

  // A job is only ever finished on a workday. So if the place has workdays, one of them is safe
  // too, and is the offer. If it's all days off, the offer is in a later place.
  days = plan.days_of(place)
  if plan.calendar.has_workday_in(days.first, days.end) { :next_unsafe } else { :first_safe }
}

fn seek_unsafe(plan: Plan, evidence: Evidence, place: Size) -> Guess {
  confident = evidence.is_confident(place, plan.days_of(place).first)
  found = promises(plan, evidence, place)
  if confident.is_yes and found.are_kept {
    return Guess { order: found.order else to_settle(confident, place), goal: :next_unsafe }
  }

  Guess { order: to_show_unsafe(confident, found, place), goal: none }
}

fn to_settle(confident: Verdict, place: Size) -> Order? {
  if confident.is_settled { none } else { Order.job_alone(place) }
}

// One settled reason is enough, and the new job alone is the cheaper one to count.
fn to_show_unsafe(confident: Verdict, found: Promises, place: Size) -> Order? {
  if not found.are_kept and found.order is none { return none }
  if confident.is_yes { found.order } else { to_settle(confident, place) }
}

// Whether the commitments behind a place seem to stay within their risks, and the order that would
// settle that, unless it's settled already.
data Promises { are_kept: Bool, order: Order? }

fn promises(plan: Plan, evidence: Evidence, place: Size) -> Promises {
  var unsettled: Order? = none, witness: Order? = none, least_cost = F64.infinity()
  for i in place..plan.commitments.size {
    over = evidence.is_over_risk(place, i)
    if over.is_yes and over.is_settled { return Promises { are_kept: false, order: none } }
    if over.is_settled { continue }

    unsettled = Order { place, end: i + 1 }
    if over.is_yes {
      // The new job has to be booked too, and so do the commitments in between.
      cost = F64(i - place + 2) * evidence.futures_to_show(place, i)
      if cost < least_cost { (witness, least_cost) = (unsettled, cost) }
    }
  }

  Promises { are_kept: witness is none, order: witness else unsettled }
}
