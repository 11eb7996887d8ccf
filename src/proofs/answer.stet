// Why an answer is true if the worst case and the best case both give it.
part of answer

// A day that's safe at worst is safe, and one that's safe is safe at best.
proof fn truth_is_between(world: World, worst: Forecast, best: Forecast, day: Day) {
  spec (plan, trials) = (world.plan, worst.trials)

  require worst.errs(world, :worst), best.errs(world, :best), best.trials == trials
  require fits(worst, plan), fits(best, plan), day < plan.calendar.day_count

  claim if is_sure_enough(plan, worst, day) { world.meets_confidence(day, trials) }
  claim if world.meets_confidence(day, trials) { is_sure_enough(plan, best, day) }
  claim if would_do(plan, worst, day) { world.is_safe(day, trials) }
  claim if world.is_safe(day, trials) { would_do(plan, best, day) }

  place = plan.ahead_of(day)
  prove every i in 0..world.dice.size {
    best.late_with[place][i] <= world.late_with(i, day, trials) <= worst.late_with[place][i]
      and worst.won[i] == world.how_often(:won(i), range_list(0, trials))
      and best.won[i] == worst.won[i]
  }
}

spec fn is_between(fewest: [Bool], marks: [Bool], most: [Bool]) -> Bool {
  fewest.size == marks.size == most.size
    and every day, mark in marks { (mark or not fewest[day]) and (most[day] or not mark) }
}

proof fn first_is_between(
  day: Day?,
  fewest: [Bool],
  marks: [Bool],
  most: [Bool],
  wanted: Bool,
  from: Size,
) {
  require is_between(fewest, marks, most)
  claim if is_first(day, fewest, wanted, from) and is_first(day, most, wanted, from) {
    is_first(day, marks, wanted, from)
  }
}

pub proof fn is_true_between(
  answer: Answer,
  world: World,
  worst: Forecast,
  best: Forecast,
  question: Question,
) {
  spec plan = world.plan

  require worst.errs(world, :worst), best.errs(world, :best), fits(worst, plan), fits(best, plan)
  require answer.is_from(plan, worst, question), answer.is_from(plan, best, question)

  claim answer.is_true(world, question)

  (days, trials) = (range_list(0, plan.calendar.day_count), answer.trials)
  safe = days.map(day => world.is_safe(day, trials))
  sure = days.map(day => world.meets_confidence(day, trials))
  safe_at_worst = days.map(day => would_do(plan, worst, day))
  sure_at_worst = days.map(day => is_sure_enough(plan, worst, day))
  safe_at_best = days.map(day => would_do(plan, best, day))
  sure_at_best = days.map(day => is_sure_enough(plan, best, day))
  prove every day in 0..days.size {
    (safe[day] or not safe_at_worst[day])
      and (safe_at_best[day] or not safe[day])
      and (sure[day] or not sure_at_worst[day])
      and (sure_at_best[day] or not sure[day])
  } by {
    truth_is_between(world, worst, best, Day(day))
  }

  first_is_between(answer.first_safe(), safe_at_worst, safe, safe_at_best, true, 0)

  prove every each in answer.figures() { each.are_true(world, trials) } by {
    prove each.day < plan.calendar.day_count
      and each.are_from(plan, worst)
      and each.are_from(plan, best)
  }
}
