// Cuts a job's rounds into pieces that fit in bytes, of which a vector holds twice as many as u16s.
// A piece that follows another of its round has no wait, so the two are booked as the round would
// be.
import ./futures { DrawnJob, DrawnRound }
import ./rows { ByteRow, Row, lanes }

pub data Piece { wait: ByteRow, work: ByteRow }

// Each piece takes a pass of its own over the diary, so a larger round is quicker to book whole.
const max_round = 3 * 255

// A job in one batch of futures, as a diary takes it.
pub type CutJob {
  pub readonly is_won: Row = [0; lanes],
  // One of these is empty. The job keeps its rounds if it's too large to cut.
  pub readonly pieces: List<Piece> = [],
  pub readonly rounds: List<DrawnRound> = [],
  // If it's cut, no future has more work, or more days of waiting, in all its pieces.
  pub readonly most_work: u16 = 0,
  pub readonly most_waiting: u16 = 0,
}

pub fn CutJob.new() -> CutJob { CutJob {} }

// Becomes `job`, in the memory that it already has.
pub simd fn CutJob.cut(edit self, job: DrawnJob) {
  var work: Row = [0; lanes], waiting: Row = [0; lanes], largest: Row = [0; lanes]
  for round in job.rounds {
    work = rows.plus(work, round.work)
    waiting = rows.plus(waiting, round.wait)
    largest = rows.larger(largest, round.work)
  }

  @is_won = job.is_won
  (@most_work, @most_waiting) = (rows.greatest(work), rows.greatest(waiting))
  @pieces.clear()
  @rounds.clear()
  if @most_work == u16.max_value()
      or @most_waiting > 255
      or not rows.is_all_at_most(largest, max_round) {
    @rounds.extend(job.rounds)
    return
  }

  @pieces.reserve(job.rounds.size)
  for round in job.rounds {
    var wait = rows.to_bytes(round.wait), left = round.work
    while not rows.is_all_at_most(left, 255) {
      @pieces.push(Piece { wait, work: rows.to_bytes(rows.smaller(left, [255; lanes])) })
      (wait, left) = ([0; lanes], rows.minus(left, [255; lanes]))
    }

    @pieces.push(Piece { wait, work: rows.to_bytes(left) })
  }
}
