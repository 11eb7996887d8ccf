// Rows of numbers, which have a lane for each of the futures that are lived through side by side.
import masks

// That's several vectors, so that the processor always has work that isn't waiting for a result.
pub const lanes = 128

pub type Row = [u16; lanes]
pub type ByteRow = [u8; lanes]

inline fn combine(a: Row, b: Row, operation: fn(u16, u16) -> u16) -> Row {
  var row: Row = [0; lanes]
  for lane in 0..lanes { row[lane] = operation(a[lane], b[lane]) }
  row
}

// A sum stops at the largest u16, and a difference stops at 0.
pub inline fn plus(a: Row, b: Row) -> Row { combine(a, b, (x, y) => x.saturating_add(y)) }
pub inline fn minus(a: Row, b: Row) -> Row { combine(a, b, (x, y) => x.saturating_sub(y)) }

pub inline fn larger(a: Row, b: Row) -> Row { combine(a, b, (x, y) => max(x, y)) }
pub inline fn smaller(a: Row, b: Row) -> Row { combine(a, b, (x, y) => min(x, y)) }

// Returns `row`, with 0 wherever `flags` has 0.
pub inline fn only_where(flags: Row, row: Row) -> Row {
  combine(flags, row, (flag, x) => if flag != 0 { x } else { 0 })
}

// Keeps the low byte of each lane.
pub inline fn to_bytes(row: Row) -> ByteRow {
  var bytes: ByteRow = [0; lanes]
  for lane in 0..lanes { bytes[lane] = u8.wrap(row[lane]) }
  bytes
}

pub inline fn from_bytes(bytes: ByteRow) -> Row {
  var row: Row = [0; lanes]
  for lane in 0..lanes { row[lane] = bytes[lane] }
  row
}

// The number of lanes that pass a test.
pub inline fn count(passes: fn(Int) -> Bool) -> Size {
  spec flags = range_list(0, lanes).map(lane => passes(lane))
  claim result == count_before(flags, lanes)

  var total = 0
  for first in 0..lanes by 32 {
    invariant total == count_before(flags, first)

    mask = masks.bitmask_x32(k => passes(first + k))
    proof ones_are_counted(mask, 32)
    proof ones_are_flags(mask, flags, first, 32)
    total += mask.count_ones()
  }

  total
}

// The number of lanes that aren't 0.
pub inline fn count_set(row: Row) -> Size {
  claim result == count_before(set_in(row), lanes)

  count(lane => row[lane] != 0)
}

pub spec fn set_in(row: Row) -> [Bool] { row.map(value => value != 0) }

// How many of the first `end` flags are set.
pub spec fn count_before(flags: [Bool], end: Int) -> Int {
  if end <= 0 {
    0
  } else {
    count_before(flags, end - 1) + Int(flags.get(end - 1) else false)
  }
}

spec fn has_one(mask: u32, k: Int) -> Bool { 0 <= k < 32 and (u64(mask) >> k) & 1 == 1 }

spec fn ones_below(mask: u32, end: Int) -> Int {
  require 0 <= end <= 32

  if end == 0 { 0 } else { ones_below(mask, end - 1) + Int(has_one(mask, end - 1)) }
}

proof fn ones_are_counted(mask: u32, end: Int) {
  require 0 <= end <= 32
  claim ones_below(mask, end) == (u64(mask) & ((u64(1) << end) - 1)).count_ones()

  if end > 0 { ones_are_counted(mask, end - 1) }
}

proof fn ones_are_flags(mask: u32, flags: [Bool], first: Int, end: Int) {
  require 0 <= first <= flags.size - 32, 0 <= end <= 32
  require every k in 0..32 { has_one(mask, k) == flags[first + k] }
  claim count_before(flags, first + end) == count_before(flags, first) + ones_below(mask, end)

  if end > 0 { ones_are_flags(mask, flags, first, end - 1) }
}

// These join the row's vectors into one, so that a single compare answers for all the lanes.
pub inline fn is_all_zero(row: ByteRow) -> Bool {
  claim result == every lane in 0..lanes { row[lane] == 0 }

  var joined = [u8(0); 64]
  for first in 0..lanes by 64 {
    for k in 0..64 { joined[k] |= row[first + k] }
  }

  prove every lane in 0..lanes { joined[lane % 64] != 0 or row[lane] == 0 }
  masks.bitmask_x64(k => joined[k] != 0) == 0
}

pub inline fn is_all_at_most(row: Row, limit: u16) -> Bool {
  claim result == every lane in 0..lanes { row[lane] <= limit }

  var joined = [u16(0); 32]
  for first in 0..lanes by 32 {
    for k in 0..32 { joined[k] = max(joined[k], row[first + k]) }
  }

  masks.bitmask_x32(k => joined[k] > limit) == 0
}

pub inline fn least(row: Row) -> u16 {
  claim every lane in 0..lanes { result <= row[lane] }
  claim any lane in 0..lanes { result == row[lane] }

  var found = u16.max_value()
  for lane in 0..lanes {
    invariant lane == 0 and found == 65_535 or any earlier in 0..lane { found == row[earlier] }

    found = min(found, row[lane])
  }

  found
}

pub inline fn greatest(row: Row) -> u16 {
  claim every lane in 0..lanes { row[lane] <= result }

  var found: u16 = 0
  for lane in 0..lanes { found = max(found, row[lane]) }
  found
}

// Makes a row without vectors.
pub fn one_by_one(value: fn(Int) -> u16) -> Row {
  var row: Row = [0; lanes]
  for lane in 0..lanes { row[lane] = value(lane) }
  row
}

const page_size = 64

// Looking through more pages than this is slower than reading one lane at a time.
const max_shuffled_pages = 8

// A list of numbers that all the lanes can read at once, as each page of it is read by shuffles.
pub type Table { pages: List<[u16; page_size]> }

pub fn Table.of(values: [u16]) -> Table {
  claim every i in 0..values.size { result.value(i) == values[i] }

  var pages = List.filled(values.size.ceil_div(page_size), [u16(0); page_size])
  for i, value in values { pages[i / page_size][i % page_size] = value }
  Table { pages }
}

// The number at an index, or none if that's past the last page.
pub spec fn Table.value(self, index: Int) -> u16? {
  if 0 <= index < @pages.size * page_size {
    @pages[index / page_size][index % page_size]
  } else {
    none
  }
}

pub fn Table.at(self, index: Size) -> u16 {
  claim @value(index) == result

  @pages[index / page_size][index % page_size]
}

pub inline fn Table.look_up(self, indexes: Row) -> Row {
  claim every lane in 0..lanes {
    if @value(indexes[lane]) is some(value) { result[lane] == value }
  }

  if @pages.size > max_shuffled_pages { return one_by_one(lane => @at(indexes[lane])) }

  var found = look_up_in(@pages[0], indexes)
  for number in 1..@pages.size {
    first = u16(number * page_size)
    in_page = look_up_in(@pages[number], indexes)
    for lane in 0..lanes {
      found[lane] = if indexes[lane] >= first { in_page[lane] } else { found[lane] }
    }
  }

  found
}

inline fn look_up_in(page: [u16; page_size], indexes: Row) -> Row {
  var found: Row = [0; lanes]
  for lane in 0..lanes { found[lane] = page[Int(indexes[lane] & (page_size - 1))] }
  found
}
