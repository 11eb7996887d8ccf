// Sorts screened futures, so that those which share a batch are alike.
//
// A batch is booked as far as its furthest reach, and each round from its earliest lane to its
// latest. So futures are sorted by their reach, and then by how much work they have up to there.
import ./futures { Batch }
import ./rows { lanes }
import ./screen { Findings, grade_count }

// More futures would make the batches more alike, but would no longer stay in the cache.
pub const max_size = 16_384

// Loads are told apart in steps of 8 hours. The steps go around, since those with one reach are
// seldom far apart.
const load_step = 32
const load_steps = 32

const key_count = grade_count * load_steps

pub type Lineup {
  first: u32 = 0,         // The number of the first future. The others follow on from it.
  keys: List<u16> = [],   // What each future is sorted by.
  order: List<u16> = [],  // The positions in `keys`, once they're sorted.
}

pub fn Lineup.new() -> Lineup { Lineup {} }

pub fn Lineup.restart(edit self, first: u32, size: Size) {
  @first = first
  @keys.clear()
  @keys.reserve(size)
}

// Adds the next `size` futures.
pub inline fn Lineup.add(edit self, findings: Findings, size: Size) {
  require @keys.size + size <= max_size

  var keys = [u16(0); lanes]
  for lane in 0..lanes {
    keys[lane] =
      findings.grades[lane] *% load_steps +% findings.loads[lane] / load_step % load_steps
  }

  @keys.extend(keys[..size])
}

// This is a counting sort.
pub fn Lineup.sort(edit self) {
  var next = [u16(0); key_count], total: u16 = 0
  for key in @keys { next[key] += 1 }
  for edit slot in next { (slot, total) = (total, total + slot) }

  // The last batch's spare lanes read past the futures.
  @order.grow_to(@keys.size.round_up(lanes), 0)
  for position, key in @keys {
    @order[next[key]] = u16(position)
    next[key] += 1
  }
}

pub fn Lineup.batch_count(self) -> Size { @keys.size.ceil_div(lanes) }

// Returns a batch of the sorted futures, and the highest grade among them.
pub inline fn Lineup.batch(self, number: Size) -> (Batch, u16) {
  positions = @order[number * lanes..(number + 1) * lanes]
  size = min(@keys.size - number * lanes, lanes)
  batch = Batch.of(size, lane => @first +% u32(positions[lane]))
  (batch, @keys[positions[size - 1]] / load_steps)
}
