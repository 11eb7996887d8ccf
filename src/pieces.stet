// Cuts a job's rounds into pieces that fit in bytes, of which a vector holds twice as many as u16s.
// A piece that follows another of its round has no wait, so the two are booked as the round would
// be.
part proofs/pieces

import ./calendar { Calendar }
import ./futures { DrawnJob, DrawnRound, steps_in }
import ./rows { ByteRow, Row, lanes }
import ./schedule { Step, book_job, joined, waiting_of, work_of }
import ./units { Day, Quarters }

pub data Piece { wait: ByteRow, work: ByteRow }

// The pieces in one lane.
pub spec fn pieces_in(pieces: [Piece], lane: Int) -> [Step] {
  require 0 <= lane < lanes

  pieces.map(piece => Step { wait: piece.wait[lane], work: piece.work[lane] })
}

// Each piece takes a pass of its own over the diary, so a larger round is quicker to book whole.
const max_round = 3 * 255

// A job in one batch of futures, as a diary takes it.
pub type CutJob {
  pub readonly is_won: Row = [0; lanes],
  // One of these is empty. The job keeps its rounds if it's too large to cut.
  pub readonly pieces: List<Piece> = [],
  pub readonly rounds: List<DrawnRound> = [],
  // If it's cut, no future has more work, or more days of waiting, in all its pieces.
  pub readonly most_work: u16 = 0,
  pub readonly most_waiting: u16 = 0,
  pub readonly drawn: ProofOnly<DrawnJob> = proof_only(DrawnJob {}),  // What it was cut from.
}
  claim @is_won == @drawn.is_won and @drawn.works_where_won()
  claim @rounds == if @pieces.is_empty() { @drawn.rounds } else { [] }
  claim every piece in @pieces { is_idle_where_lost(piece.work, @is_won) }
  claim @pieces.is_empty() or every lane in 0..lanes {
    is_cut(pieces_in(@pieces, lane), steps_in(@drawn.rounds, lane))
      and work_of(steps_in(@drawn.rounds, lane)) <= @most_work
      and waiting_of(steps_in(@drawn.rounds, lane)) <= @most_waiting
  }

pub spec fn is_idle_where_lost(work: ByteRow, is_won: Row) -> Bool {
  every lane in 0..lanes { is_won[lane] != 0 or work[lane] == 0 }
}

// Whether some pieces come to these rounds, and the first has work if its round has any.
pub spec fn is_cut(pieces: [Step], rounds: [Step]) -> Bool {
  opaque
  joined(pieces) == joined(rounds)
    and (pieces.size == 0) == (rounds.size == 0)
    and (pieces.size == 0 or pieces[0].work == min(rounds[0].work, 255))
}

pub fn CutJob.new() -> CutJob { CutJob {} }

// Becomes `job`, in the memory that it already has.
pub simd fn CutJob.cut(edit self, job: DrawnJob) {
  proved require job.works_where_won()
  claim @drawn == job

  var work: Row = [0; lanes], waiting: Row = [0; lanes], largest: Row = [0; lanes]
  for number, round in job.rounds {
    invariant every lane in 0..lanes {
      work[lane] == min(work_of(steps_in(job.rounds[..number], lane)), 65_535)
        and waiting[lane] == min(waiting_of(steps_in(job.rounds[..number], lane)), 65_535)
    }

    invariant every earlier in 0..number {
      every lane in 0..lanes { job.rounds[earlier].wait[lane] <= waiting[lane] }
    }

    prove every lane in 0..lanes { adds_round(job.rounds, number, lane) } by {
      one_more_round(job.rounds, number, lane)
    }

    work = rows.plus(work, round.work)
    waiting = rows.plus(waiting, round.wait)
    largest = rows.larger(largest, round.work)
  }

  prove job.rounds[..job.rounds.size] == job.rounds
  @drawn = proof_only(job)
  @is_won = job.is_won
  (@most_work, @most_waiting) = (rows.greatest(work), rows.greatest(waiting))
  @pieces.clear()
  @rounds.clear()
  if @most_work == u16.max_value()
      or @most_waiting > 255
      or not rows.is_all_at_most(largest, max_round) {
    @rounds.extend(job.rounds)
    return
  }

  @pieces.reserve(job.rounds.size)
  for number, round in job.rounds {
    invariant @pieces.size >= number
    invariant every piece in @pieces { is_idle_where_lost(piece.work, job.is_won) }
    invariant every lane in 0..lanes {
      is_cut(pieces_in(@pieces, lane), steps_in(job.rounds[..number], lane))
    } by {
      if number == 0 {
        unfold is_cut(pieces_in(@pieces, lane), steps_in(job.rounds[..number], lane))
      }
    }

    add_pieces(edit @pieces, round, proof_only(job.rounds[..number]))
    prove job.rounds[..number] + [round] == job.rounds[..number + 1]
  }
}

// Adds the pieces of a round to those of the rounds that are `earlier`.
inline fn add_pieces(
  edit pieces: List<Piece>,
  round: DrawnRound,
  earlier: ProofOnly<[DrawnRound]>,
) {
  proved require every lane in 0..lanes {
    round.wait[lane] <= 255 and is_cut(pieces_in(pieces, lane), steps_in(earlier, lane))
  }

  claim pieces.size > old pieces.size and adds_parts_of(round, old pieces, pieces)
  claim every lane in 0..lanes {
    is_cut(pieces_in(pieces, lane), steps_in(earlier + [round], lane))
  }

  spec rounds = earlier + [round]
  var wait = rows.to_bytes(round.wait), left = round.work

  while not rows.is_all_at_most(left, 255) {
    invariant adds_parts_of(round, old pieces, pieces)
    invariant every lane in 0..lanes { left[lane] <= round.work[lane] }
    invariant every lane in 0..lanes {
      is_being_cut(
        pieces_in(pieces, lane),
        Step { wait: wait[lane], work: left[lane] },
        steps_in(rounds, lane),
      )
    }

    spec (before, waited, had) = (pieces, wait, left)
    pieces.push(Piece { wait, work: rows.to_bytes(rows.smaller(left, [255; lanes])) })
    (wait, left) = ([0; lanes], rows.minus(left, [255; lanes]))
    prove every lane in 0..lanes {
      is_being_cut(
        pieces_in(pieces, lane),
        Step { wait: wait[lane], work: left[lane] },
        steps_in(rounds, lane),
      )
    } by {
      prove pieces_in(pieces, lane)
        == pieces_in(before, lane) + [Step { wait: waited[lane], work: min(had[lane], 255) }]
      cuts_piece(
        pieces_in(before, lane),
        Step { wait: waited[lane], work: had[lane] },
        steps_in(rounds, lane),
      )
    }
  }

  spec before = pieces
  pieces.push(Piece { wait, work: rows.to_bytes(left) })
  prove every lane in 0..lanes { is_cut(pieces_in(pieces, lane), steps_in(rounds, lane)) } by {
    step = Step { wait: wait[lane], work: left[lane] }
    prove pieces_in(pieces, lane) == pieces_in(before, lane) + [step]
  }
}
