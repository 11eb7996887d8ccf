// How counts over some futures add up and compare.
part of world

pub proof fn counts_add_up(world: World, earlier: [Int], later: [Int]) {
  claim every event: Event {
    world.how_often(event, earlier + later)
      == world.how_often(event, earlier) + world.how_often(event, later)
  }
}

pub proof fn never_or_always(world: World, event: Event, futures: [Int]) {
  claim if every future in futures { not world.happens(event, future) } {
    world.how_often(event, futures) == 0
  }

  claim if every future in futures { world.happens(event, future) } {
    world.how_often(event, futures) == futures.size
  }
}

pub proof fn is_no_rarer(world: World, event: Event, other: Event, futures: [Int]) {
  require every future in futures {
    not world.happens(other, future) or world.happens(event, future)
  }

  claim world.how_often(event, futures) >= world.how_often(other, futures)
}

pub proof fn as_late_as_without(world: World, place: Int, i: Int, futures: [Int]) {
  require i < place

  spec (with_job, without) = (Event.late(place, i), Event.late(world.dice.size, i))
  claim world.how_often(with_job, futures) == world.how_often(without, futures)

  prove every future in futures {
    world.happens(with_job, future) == world.happens(without, future)
  } by {
    if i < world.dice.size {
      those_ahead_are_unaffected(world, future, place, world.dice.size, i)
    }
  }
}

proof fn lanes_count_futures(world: World, event: Event, futures: [Int], flags: [Bool], end: Int) {
  require 0 <= end <= flags.size

  spec seen = futures.first_items(end)
  spec (often, flagged) = (world.how_often(event, seen), rows.count_before(flags, end))
  claim if every lane in 0..seen.size { flags[lane] or not world.happens(event, futures[lane]) } {
    flagged >= often
  }

  claim if every lane in 0..seen.size { flags[lane] or world.happens(event, futures[lane]) } {
    flagged >= seen.size - often
  }

  claim if every lane in 0..end {
    not flags[lane] or lane < seen.size and world.happens(event, futures[lane])
  } {
    flagged <= often
  }

  if end > 0 { lanes_count_futures(world, event, futures, flags, end - 1) }
}

// Flags count a row's futures, if they're set whenever something happens, whenever it doesn't, or
// only when it does.
pub proof fn row_counts_futures(world: World, event: Event, futures: [Int], flags: [Bool]) {
  require futures.size <= flags.size

  spec (often, flagged) = (world.how_often(event, futures), rows.count_before(flags, flags.size))
  claim if every lane, future in futures { flags[lane] or not world.happens(event, future) } {
    flagged >= often
  }

  claim if every lane, future in futures { flags[lane] or world.happens(event, future) } {
    flagged >= futures.size - often
  }

  claim if every lane in 0..flags.size {
    not flags[lane] or lane < futures.size and world.happens(event, futures[lane])
  } {
    flagged <= often
  }

  lanes_count_futures(world, event, futures, flags, flags.size)
}
