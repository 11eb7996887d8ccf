// Why tallies add up.
part of counting

pub spec fn is_sum(totals: [Size], first: [Size], second: [Size]) -> Bool {
  totals.size == max(first.size, second.size)
    and every i, total in totals { total == (first.get(i) else 0) + (second.get(i) else 0) }
}

pub spec fn Baseline.is_sum(self, first: Baseline, second: Baseline) -> Bool {
  is_sum(@doubts.won, first.doubts.won, second.doubts.won)
    and is_sum(@doubts.commitments, first.doubts.commitments, second.doubts.commitments)
    and is_sum(@doubts.new_job, first.doubts.new_job, second.doubts.new_job)
    and is_sum(@late, first.late, second.late)
}

spec fn Outcome.is_sum(self, first: Outcome, second: Outcome) -> Bool {
  is_sum(@late, first.late, second.late) and is_sum(@done_on, first.done_on, second.done_on)
}

// All of `counts` but the screen's doubts.
pub spec fn Tally.has_booked(self, world: World, orders: [Order], futures: [Int]) -> Bool {
  counts_late_without(@baseline.late, world, futures)
    and @outcomes.size == orders.size
    and every i, order in orders { @outcomes[i].counts(world, order, futures) }
}

proof fn adds_to_one(counts: [Size], had: [Size], at: Int, amount: Int, size: Int) {
  require 0 <= at < counts.size, had.size <= counts.size
  require every i, count in counts {
    count == (had.get(i) else 0) + if i == at { amount } else { 0 }
  }

  claim running_total(counts, size) == running_total(had, size) + if at < size { amount } else { 0 }

  if size > 0 { adds_to_one(counts, had, at, amount, size - 1) }
}

pub proof fn days_add_up(
  totals: [Size],
  first: [Size],
  second: [Size],
  world: World,
  place: Size,
  earlier: [Int],
  later: [Int],
) {
  require place <= world.dice.size, is_sum(totals, first, second)
  require counts_days(first, world, place, earlier), counts_days(second, world, place, later)
  claim counts_days(totals, world, place, earlier + later)

  counts_add_up(world, earlier, later)
}

proof fn doubts_add_up(doubts: Doubts, were: Doubts, world: World, earlier: [Int], later: [Int]) {
  require were.covers(world, earlier), doubts.adds(were, world, later)
  claim doubts.covers(world, earlier + later)

  counts_add_up(world, earlier, later)
}

pub proof fn baselines_add_up(
  total: Baseline,
  first: Baseline,
  second: Baseline,
  world: World,
  earlier: [Int],
  later: [Int],
) {
  require total.is_sum(first, second), first.counts(world, earlier), second.counts(world, later)
  claim total.doubts.adds(first.doubts, world, later) and total.counts(world, earlier + later)
}

proof fn tallies_add_up(
  total: Tally,
  first: Tally,
  second: Tally,
  world: World,
  orders: [Order],
  earlier: [Int],
  later: [Int],
) {
  require first.counts(world, orders, earlier), second.counts(world, orders, later)
  require total.baseline.is_sum(first.baseline, second.baseline), total.outcomes.size == orders.size
  require every i, outcome in total.outcomes {
    outcome.is_sum(first.outcomes[i], second.outcomes[i])
  }

  claim total.counts(world, orders, earlier + later)

  prove every i, order in orders { total.outcomes[i].counts(world, order, earlier + later) } by {
    (sum, one, other) = (total.outcomes[i], first.outcomes[i], second.outcomes[i])
    unfold one.counts(world, order, earlier)
    unfold other.counts(world, order, later)
    days_add_up(sum.done_on, one.done_on, other.done_on, world, order.place, earlier, later)
  }
}

proof fn any_order_will_do(
  tally: Tally,
  world: World,
  orders: [Order],
  seen: [Int],
  futures: [Int],
  shuffled: [Int],
) {
  require is_permutation(shuffled, futures), tally.has_booked(world, orders, seen + shuffled)
  claim tally.has_booked(world, orders, seen + futures)

  prove every event: Event {
    world.how_often(event, seen + shuffled) == world.how_often(event, seen + futures)
  }
}

pub proof fn running_total_is_sum(counts: [Size], size: Size) {
  claim running_total(counts, size) == counts.first_items(size).sum()

  if size > 0 { running_total_is_sum(counts, size - 1) }
}
