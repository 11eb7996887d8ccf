// Cuts a job's rounds into pieces that fit in bytes, of which a vector holds twice as many as u16s.
// A piece that follows another of its round has no wait, so the two are booked as the round would
// be.
import ./futures { DrawnJob }
import ./rows { ByteRow, Row, lanes }

pub data Piece { wait: ByteRow, work: ByteRow }

// Each piece takes a pass of its own over the diary, so a larger round is quicker to book whole.
const max_round = 3 * 255

pub type Pieces {
  pub readonly list: List<Piece> = [],  // It's empty if the job is too large to cut.
  // No future has more work, or more days of waiting, in all its rounds.
  pub readonly most_work: u16 = 0,
  pub readonly most_waiting: u16 = 0,
}

pub fn Pieces.new() -> Pieces { Pieces {} }

// Becomes the pieces of `job`, in the memory that it already has.
pub inline fn Pieces.cut(edit self, job: DrawnJob) {
  var work: Row = [0; lanes], waiting: Row = [0; lanes], largest: Row = [0; lanes]
  for round in job.rounds {
    work = rows.plus(work, round.work)
    waiting = rows.plus(waiting, round.wait)
    largest = rows.larger(largest, round.work)
  }

  @list.clear()
  (@most_work, @most_waiting) = (rows.greatest(work), rows.greatest(waiting))
  if @most_work == u16.max_value() or @most_waiting > 255 { return }
  if not rows.is_all_at_most(largest, max_round) { return }

  for round in job.rounds {
    var wait = rows.to_bytes(round.wait), left = round.work
    while not rows.is_all_at_most(left, 255) {
      @list.push(Piece { wait, work: rows.to_bytes(rows.smaller(left, [255; lanes])) })
      (wait, left) = ([0; lanes], rows.minus(left, [255; lanes]))
    }

    @list.push(Piece { wait, work: rows.to_bytes(left) })
  }
}
