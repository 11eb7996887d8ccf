// Sorts screened futures, so that those which share a batch are alike.
//
// A batch is booked as far as its furthest reach, and each round from its earliest lane to its
// latest. So futures are sorted by their reach, and then by how much work they have up to there.
part proofs/lineup

import ./futures { Batch }
import ./rows { lanes }
import ./screen { Findings, grade_count }

// More futures would make the batches more alike, but would no longer stay in the cache.
pub const max_size = 16_384

// Loads are told apart in steps of 8 hours. The steps go around, since those with one reach are
// seldom far apart.
const load_step = 32
const load_steps = 32

const key_count = grade_count * load_steps

pub type Lineup {
  pub readonly first: u32 = 0,  // The number of the first future. The others follow on from it.
  keys: List<u16> = [],         // What each future is sorted by.
  order: List<u16> = [],        // The positions in `keys`, once they're sorted.
}

// The grade of each future, in the order in which they were added.
pub spec fn Lineup.grades(self) -> [Int] { @keys.map(key => Int(key) / load_steps) }

// The futures' numbers, in the order in which the batches take them.
pub spec fn Lineup.futures(self) -> [Int] {
  @order.first_items(@keys.size).map(position => @first + Int(position))
}

pub spec fn Lineup.is_sorted(self) -> Bool {
  @keys.size <= @order.size
    and (every slot in 0..@keys.size { @order[slot] < @keys.size })
    and every later in 0..@keys.size {
      every slot in 0..later { @keys[@order[slot]] <= @keys[@order[later]] }
    }
}

pub fn Lineup.new() -> Lineup { Lineup {} }

pub fn Lineup.restart(edit self, first: u32, size: Size) {
  claim @first == first and @grades().size == 0

  @first = first
  @keys.clear()
  @keys.reserve(size)
}

// Adds the next `size` futures.
pub inline fn Lineup.add(edit self, findings: Findings, size: Size) {
  require @keys.size + size <= max_size
  claim @first == old @first and @grades().size == (old self).grades().size + size
  claim if every grade in findings.grades { grade < grade_count } {
    @grades() == (old self).grades() + findings.grades[..size]
  }

  var keys = [u16(0); lanes]
  for lane in 0..lanes {
    keys[lane] =
      findings.grades[lane] *% load_steps +% findings.loads[lane] / load_step % load_steps
  }

  @keys.extend(keys[..size])
}

// This is a counting sort.
pub fn Lineup.sort(edit self) {
  claim @first == old @first and @grades() == (old self).grades() and @is_sorted()

  // No future is lost, and none is taken twice.
  claim is_permutation(@futures(), range_list(@first, @first + @grades().size))

  var next = [u16(0); key_count], total: u16 = 0
  for key in @keys { next[key] += 1 }

  for key in 0..key_count {
    invariant total == below(@keys, key, @keys.size)
    invariant every each in 0..key_count {
      next[each]
        == if each < key { below(@keys, each, @keys.size) } else { times(@keys, each, @keys.size) }
    }

    (next[key], total) = (total, total + next[key])
  }

  // The last batch's spare lanes read past the futures.
  @order.grow_to(@keys.size.round_up(lanes), 0)
  for position, key in @keys {
    invariant every each in 0..key_count {
      next[each] == below(@keys, each, @keys.size) + times(@keys, each, position)
    }

    invariant every earlier in 0..position { @order.get(slot_of(@keys, earlier)) == earlier }

    prove every earlier in 0..position { slot_of(@keys, earlier) != slot_of(@keys, position) } by {
      slots_follow_keys(@keys, earlier, position)
    }

    @order[next[key]] = u16(position)
    next[key] += 1
  }

  proof slots_sort(self)
}

pub fn Lineup.batch_count(self) -> Size { @keys.size.ceil_div(lanes) }

// Returns a batch of the sorted futures, and the highest grade among them.
pub inline fn Lineup.batch(self, number: Size) -> (Batch, u16) {
  proved require @is_sorted() and number < @batch_count() and @first + @grades().size <= 1 << 32
  claim result.0.futures() == @futures()[number * lanes..min((number + 1) * lanes, @grades().size)]
  claim every future in result.0.futures() {
    @first <= future < @first + @grades().size and @grades()[future - @first] <= result.1
  }

  positions = @order[number * lanes..(number + 1) * lanes]
  size = min(@keys.size - number * lanes, lanes)
  batch = Batch.of(size, lane => @first +% u32(positions[lane]))
  (batch, @keys[positions[size - 1]] / load_steps)
}
