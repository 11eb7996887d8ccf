// Why a job's pieces come to its rounds.
part of pieces

spec fn adds_round(rounds: [DrawnRound], number: Int, lane: Int) -> Bool {
  require 0 <= number < rounds.size, 0 <= lane < lanes

  (before, after) = (steps_in(rounds[..number], lane), steps_in(rounds[..number + 1], lane))
  work_of(after) == work_of(before) + rounds[number].work[lane]
    and waiting_of(after) == waiting_of(before) + rounds[number].wait[lane]
}

proof fn one_more_round(rounds: [DrawnRound], number: Int, lane: Int) {
  require 0 <= number < rounds.size, 0 <= lane < lanes
  claim adds_round(rounds, number, lane)
}

spec fn adds_parts_of(round: DrawnRound, before: [Piece], after: [Piece]) -> Bool {
  before.size <= after.size
    and (every i in 0..before.size { after[i] == before[i] })
    and every i in before.size..after.size {
      every lane in 0..lanes { after[i].work[lane] <= round.work[lane] }
    }
}

// Whether the pieces so far, and what's left of the last round, come to the rounds.
spec fn is_being_cut(pieces: [Step], left: Step, rounds: [Step]) -> Bool {
  opaque
  rounds.size > 0
    and joined(pieces + [left]) == joined(rounds)
    and if pieces.size == 0 {
      left.work == rounds[0].work
    } else {
      pieces[0].work == min(rounds[0].work, 255)
    }
}

proof fn cuts_piece(pieces: [Step], left: Step, rounds: [Step]) {
  require is_being_cut(pieces, left, rounds)

  spec piece = Step { wait: left.wait, work: min(left.work, 255) }
  spec rest = Step { wait: 0, work: max(left.work - 255, 0) }
  claim is_being_cut(pieces + [piece], rest, rounds)
  claim left.work > 255 or is_cut(pieces + [left], rounds)
}

pub proof fn are_booked_as_rounds(
  job: CutJob,
  calendar: Calendar,
  free: [Quarters],
  start: Day,
  lane: Int,
) {
  require free.size == calendar.workdays.size, 0 <= lane < lanes

  spec pieces = pieces_in(job.pieces, lane)
  spec rounds = steps_in(job.drawn.rounds, lane)
  claim pieces.size == 0
    or book_job(calendar, free, start, pieces) == book_job(calendar, free, start, rounds)
  claim pieces.size == 0 or job.is_won[lane] == 0 or pieces[0].work > 0

  schedule.joining_changes_nothing(calendar, free, start, pieces)
}
