// Generates small plans in which jobs compete, deadlines tie and some work never fits.
import random
import time { Date }
import ./calendar { Availability, Calendar }
import ./plan { Commitment, Job, PastJob, Plan, Round, Wait }
import ./units { Chance, Day, certain }

pub const day_count = 20

pub fn any_plan(edit rng: random.Rng) -> Plan {
  var availability = Availability {}
  for edit quarters in availability.weekly { quarters = u16(rng.below(7)) }
  first = Date.of(2027, 1, rng.between(1, 7)) else panic("that's a date")

  var commitments = List.filled_by(rng.below(5), i => Commitment {
    job: any_job(
      edit rng,
      "Client {i}",
      if rng.chance(0.6) { certain } else { any_chance(edit rng) },
    ),
    due: Day(3 * rng.between(1, 6)),
    allowed_risk: any_chance(edit rng),
  })

  commitments.sort_by(commitment => commitment.due)
  Plan {
    calendar: Calendar.new(availability, first, day_count),
    confidence: max(1, any_chance(edit rng)),
    history: List.filled_by(3, _ => PastJob { estimate: 4, actual: u16(rng.between(3, 8)) }),
    commitments,
    new_job: any_job(edit rng, "New", certain),
  }
}

fn any_chance(edit rng: random.Rng) -> Chance { 2500 * rng.below(5) }

fn any_job(edit rng: random.Rng, name: Str, chance: Chance) -> Job {
  rounds = List.filled_by(rng.between(1, 2), _ => {
    shortest = u16(rng.below(2))
    wait = Wait { shortest, longest: shortest + u16(rng.below(3)) }
    Round { wait, estimate: u16(rng.between(1, 6)) }
  })

  Job { name, start: Day(rng.below(3)), chance, rounds }
}
