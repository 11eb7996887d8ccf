// Why the counting sort puts each future in a slot of its own, in the order of their keys.
part of lineup

// These count among the first `end` keys.
spec fn times(keys: [u16], key: Int, end: Int) -> Int {
  require end <= keys.size
  claim result >= 0

  if end <= 0 { 0 } else { times(keys, key, end - 1) + Int(keys[end - 1] == key) }
}

spec fn below(keys: [u16], key: Int, end: Int) -> Int {
  require end <= keys.size
  claim 0 <= result <= max(end, 0)

  if end <= 0 { 0 } else { below(keys, key, end - 1) + Int(keys[end - 1] < key) }
}

spec fn slot_of(keys: [u16], position: Int) -> Int {
  require 0 <= position < keys.size

  below(keys, keys[position], keys.size) + times(keys, keys[position], position)
}

proof fn slot_is_in_its_run(keys: [u16], position: Int) {
  require 0 <= position < keys.size
  claim 0 <= slot_of(keys, position) < below(keys, keys[position] + 1, keys.size) <= keys.size
}

proof fn slots_follow_keys(keys: [u16], earlier: Int, later: Int) {
  require 0 <= earlier < later < keys.size
  claim if keys[earlier] <= keys[later] {
    slot_of(keys, earlier) < slot_of(keys, later)
  } else {
    slot_of(keys, earlier) > slot_of(keys, later)
  }

  slot_is_in_its_run(keys, earlier)
}

spec fn is_in_slots(keys: [u16], order: [u16]) -> Bool {
  order.size >= keys.size
    and every position in 0..keys.size { order.get(slot_of(keys, position)) == position }
}

proof fn every_slot_is_taken(keys: [u16], order: [u16]) {
  require is_in_slots(keys, order)
  claim every slot in 0..keys.size {
    order[slot] < keys.size and slot_of(keys, order[slot]) == slot
  }

  slots = range_list(0, keys.size)
    .map(position => if 0 <= position < keys.size { slot_of(keys, position) } else { 0 })

  pigeonhole_in_range(slots, slot => slot, 0, keys.size)
}

proof fn counts_in_range(first: Int, end: Int, number: Int) {
  claim range_list(first, end).count_of(number) == Int(first <= number < end)
  decreases end - first

  if first < end { counts_in_range(first, end - 1, number) }
}

proof fn counts_in_slots(lineup: Lineup, end: Int, future: Int) {
  require is_in_slots(lineup.keys, lineup.order), 0 <= end <= lineup.keys.size

  spec position = future - lineup.first
  claim lineup.futures()[..end].count_of(future)
    == Int(0 <= position < lineup.keys.size and slot_of(lineup.keys, position) < end)

  if end > 0 {
    every_slot_is_taken(lineup.keys, lineup.order)
    counts_in_slots(lineup, end - 1, future)
  }
}

proof fn slots_sort(lineup: Lineup) {
  require is_in_slots(lineup.keys, lineup.order)

  spec numbers = range_list(lineup.first, lineup.first + lineup.keys.size)
  claim lineup.is_sorted() and is_permutation(lineup.futures(), numbers)

  (keys, order) = (lineup.keys, lineup.order)
  every_slot_is_taken(keys, order)
  prove every later in 0..keys.size {
    every slot in 0..later { keys[order[slot]] <= keys[order[later]] }
  } by {
    if order[slot] != order[later] {
      slots_follow_keys(keys, min(order[slot], order[later]), max(order[slot], order[later]))
    }
  }

  prove lineup.futures()[..keys.size] == lineup.futures()
  prove every future in lineup.futures() + numbers {
    lineup.futures().count_of(future) == numbers.count_of(future)
  } by {
    counts_in_slots(lineup, keys.size, future)
    counts_in_range(lineup.first, lineup.first + keys.size, future)
  }
}
