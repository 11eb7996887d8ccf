// Every date and figure that a report prints. The report sees nothing else of the trials.
part proofs/answer

import ./advice { fits, is_sure_enough, would_do }
import ./calendar { Calendar }
import ./forecast { Forecast, Trials }
import ./plan { Plan }
import ./units { Day }
import ./world { World }

// Which report is wanted.
pub type Question = suggest | judge(Day)

// What happens if the new job is due on `day`. `late` has a count for each commitment.
pub data Figures { day: Day, on_time: Size, late: List<Size> }

pub data Suggestion {
  first_safe: Day?,
  offer: Figures?,      // The earliest safe workday, or `first_safe` if no workday is safe.
  next_unsafe: Day?,    // The first date after the offer that isn't safe.
  confident: Figures?,  // The first date that the job could meet, whatever that did to the others.
}

pub data Judgment { asked: Figures, is_safe: Bool, first_safe: Day? }

pub type Finding = suggestion(Suggestion) | judgment(Judgment)

pub data Answer {
  trials: Trials,
  won: List<Size>,  // These two have a count for each commitment.
  late_without: List<Size>,
  finding: Finding,
}

pub fn Answer.of(plan: Plan, forecast: Forecast, question: Question) -> Answer {
  // allow(slow-guard): the forecast's shape is checked a few times in a run.
  require fits(forecast, plan)
  require if question is :judge(due) { due < plan.calendar.day_count }
  claim result.is_from(plan, forecast, question)

  first_safe = advice.first_safe_day(plan, forecast)
  finding: Finding = match question {
    :suggest => {
      offer = first_safe.map(day => advice.first_safe_workday(plan, forecast, day) else day)
      :suggestion(Suggestion {
        first_safe,
        offer: offer.map(day => figures(plan, forecast, day)),
        next_unsafe: if offer is some(day) {
          advice.next_unsafe_day(plan, forecast, day)
        } else {
          none
        },
        confident: advice.first_confident_day(plan, forecast)
          .map(day => figures(plan, forecast, day)),
      })
    }
    :judge(due) => :judgment(Judgment {
      asked: figures(plan, forecast, due),
      is_safe: advice.is_safe(plan, forecast, due),
      first_safe,
    })
  }

  Answer {
    trials: forecast.trials,
    won: forecast.won,
    late_without: forecast.late_without,
    finding,
  }
}

// The earliest safe date, which both reports give.
pub fn Answer.first_safe(self) -> Day? {
  match @finding {
    :suggestion(found) => found.first_safe
    :judgment(found) => found.first_safe
  }
}

// The date that he's told to offer. There's none when he asks about a date of his own.
pub spec fn Answer.offer(self) -> Day? {
  if @finding is :suggestion(found) { found.offer?.day } else { none }
}

fn figures(plan: Plan, forecast: Forecast, day: Day) -> Figures {
  claim result.day == day and result.are_from(plan, forecast)

  Figures {
    day,
    on_time: forecast.on_time(day),
    late: forecast.late_with[advice.place_for(plan, day)],
  }
}

spec fn Figures.are_from(self, plan: Plan, forecast: Forecast) -> Bool {
  @on_time == forecast.on_time(@day) and forecast.late_with.get(plan.ahead_of(@day)) == @late
}

// Whether this is what counting every future in full would give.
pub spec fn Answer.is_true(self, world: World, question: Question) -> Bool {
  (count, futures) = (world.dice.size, range_list(0, @trials))
  days = range_list(0, world.plan.calendar.day_count)
  is_safe = days.map(day => world.is_safe(day, @trials))
  is_sure = days.map(day => world.meets_confidence(day, @trials))
  @won.size == count
    and @late_without.size == count
    and (every i in 0..count {
      @won[i] == world.how_often(:won(i), futures)
        and @late_without[i] == world.how_often(:late(count, i), futures)
    })
    and @has_dates(question, world.plan.calendar, is_safe, is_sure)
    and every each in @figures() { each.are_true(world, @trials) }
}

pub spec fn Figures.are_true(self, world: World, trials: Int) -> Bool {
  @on_time == world.on_time(@day, trials)
    and @late.size == world.dice.size
    and every i, late in @late { late == world.late_with(i, @day, trials) }
}

// Whether this is what a forecast's counts say.
pub spec fn Answer.is_from(self, plan: Plan, forecast: Forecast, question: Question) -> Bool {
  require fits(forecast, plan)

  days = range_list(0, plan.calendar.day_count)
  is_safe = days.map(day => would_do(plan, forecast, day))
  is_sure = days.map(day => is_sure_enough(plan, forecast, day))
  @trials == forecast.trials
    and @won == forecast.won
    and @late_without == forecast.late_without
    and @has_dates(question, plan.calendar, is_safe, is_sure)
    and every each in @figures() { each.are_from(plan, forecast) }
}

// Whether the dates are the right ones, given which days are safe and which meet the confidence.
pub spec fn Answer.has_dates(
  self,
  question: Question,
  calendar: Calendar,
  is_safe: [Bool],
  is_sure: [Bool],
) -> Bool {
  is_first(@first_safe(), is_safe, true, 0) and match @finding {
    :suggestion(found) => question is :suggest
      and is_first(found.confident?.day, is_sure, true, 0)
      and if found.offer is some(offer) {
        is_offer(offer.day, calendar, is_safe)
          and is_first(found.next_unsafe, is_safe, false, offer.day)
      } else {
        found.first_safe is none and found.next_unsafe is none
      }
    :judgment(found) =>
      question == :judge(found.asked.day) and is_safe.get(found.asked.day) == found.is_safe
  }
}

// Whether `day` is the first safe workday, or else the first safe day when no workday is safe.
pub spec fn is_offer(day: Day, calendar: Calendar, is_safe: [Bool]) -> Bool {
  if calendar.is_workday(day) {
    is_safe.get(day) == true and every earlier in calendar.workdays {
      if earlier.day < day { is_safe.get(earlier.day) == false }
    }
  } else {
    is_first(day, is_safe, true, 0)
      and every workday in calendar.workdays { is_safe.get(workday.day) == false }
  }
}

// Whether `day` is the first from `from` on that's marked as `wanted`, or none if no day is.
pub spec fn is_first(day: Day?, marks: [Bool], wanted: Bool, from: Size) -> Bool {
  if day is some(found) {
    from <= found < marks.size
      and marks[found] == wanted
      and every earlier in from..found { marks[earlier] != wanted }
  } else {
    every each in from..marks.size { marks[each] != wanted }
  }
}

pub spec fn Answer.figures(self) -> [Figures] {
  match @finding {
    :suggestion(found) => (if found.offer is some(offer) { [offer] } else { [] })
      + if found.confident is some(confident) { [confident] } else { [] }
    :judgment(found) => [found.asked]
  }
}
