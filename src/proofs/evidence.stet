// What the evidence's counts stand for, and why the futures that they leave out are bounded.
part of evidence

spec fn are_ends(ends: [Size], trials: Int) -> Bool {
  ends.size >= 2
    and ends[0] == 0
    and ends[ends.size - 1] == trials
    and every later in 0..ends.size {
      every stage in 0..later { ends[stage] <= ends[later] }
    }
}

// The doubts that have been added since any stage cover all that's late in the futures since then.
spec fn are_baselines(baselines: [Baseline], world: World, ends: [Size]) -> Bool {
  last = baselines.size - 1
  0 <= last < ends.size
    and baselines[last].counts(world, range_list(0, ends[last]))
    and every stage in 0..=last {
      baselines[last].doubts.adds(
        baselines[stage].doubts,
        world,
        range_list(ends[stage], ends[last]),
      )
    }
}

spec fn LateCount.is_true(self, world: World, ends: [Size], place: Int, i: Int) -> Bool {
  @stages < ends.size and @late == world.how_often(:late(place, i), range_list(0, ends[@stages]))
}

spec fn PlaceCounts.are_true(self, world: World, ends: [Size], place: Int) -> Bool {
  0 <= place <= world.dice.size
    and @stages < ends.size
    and counting.counts_days(@done_on, world, place, range_list(0, ends[@stages]))
    and @behind.size == world.dice.size - place
    and every i, count in @behind { count.is_true(world, ends, place, place + i) }
}

spec fn PlaceCounts.has_all(self, stages: Int) -> Bool {
  @stages >= stages and every count in @behind { count.stages >= stages }
}

proof fn one_more_baseline(
  baselines: [Baseline],
  had: [Baseline],
  added: Baseline,
  world: World,
  ends: [Size],
  trials: Int,
) {
  require are_ends(ends, trials), are_baselines(had, world, ends), had.size < ends.size

  spec last = had.size - 1
  spec later = range_list(ends[last], ends[last + 1])

  require baselines.size == had.size + 1, baselines[..had.size] == had
  require added.counts(world, later), baselines[last + 1].is_sum(had[last], added)

  claim are_baselines(baselines, world, ends)

  total = baselines[last + 1]
  counting.baselines_add_up(total, had[last], added, world, range_list(0, ends[last]), later)
  prove every stage in 0..=last {
    total.doubts.adds(had[stage].doubts, world, range_list(ends[stage], ends[last + 1]))
  } by {
    counts_add_up(world, range_list(ends[stage], ends[last]), later)
  }
}

// Whether a count of futures that go badly errs the outlook's way, and only if some were left out.
spec fn Evidence.bounds(self, count: Int, truth: Int, outlook: Outlook) -> Bool {
  outlook.allows(count, truth) and (count == truth or not @has_all(@ends.size - 1))
}

spec fn Evidence.has_late_counts(self, late: [Size], place: Int, outlook: Outlook) -> Bool {
  late.size == @world.dice.size and every i, count in late {
    @bounds(count, @world.how_often(:late(place, i), range_list(0, @trials)), outlook)
  }
}

spec fn Evidence.is_on_time_count(self, count: Int, day: Int, outlook: Outlook) -> Bool {
  @bounds(@trials - count, @trials - @world.on_time(day, @trials), outlook)
}

// A count over all the trials is that of its stages and the rest, of which the doubts cover what's
// late.
proof fn rest_is_in_doubt(evidence: Evidence, stages: Size) {
  require evidence.baselines.size == evidence.ends.size, stages < evidence.ends.size

  spec (world, end, trials) = (evidence.world, evidence.ends[stages], evidence.trials)
  spec rest = range_list(end, trials)
  claim end <= trials and every event: Event {
    world.how_often(event, range_list(0, trials))
      == world.how_often(event, range_list(0, end)) + world.how_often(event, rest)
  }

  claim evidence.baselines[evidence.ends.size - 1].doubts.adds(
    evidence.baselines[stages].doubts,
    world,
    rest,
  )
}

// How many of the futures that a place hasn't counted are taken to be on time.
spec fn Evidence.is_uncounted_share(self, share: Int, place: Size, outlook: Outlook) -> Bool {
  require place < @places.size

  stages = @places[place].stages
  if outlook is :best { return share == @trials - @ends[stages] }
  stages < @baselines.size
    and share
      == @trials - @ends[stages] - (
        @baselines[@baselines.size - 1].doubts.new_job[place]
          - @baselines[stages].doubts.new_job[place]
      )
}

proof fn adds_uncounted_share(
  evidence: Evidence,
  share: Int,
  place: Size,
  day: Int,
  outlook: Outlook,
) {
  require evidence.baselines.size == evidence.ends.size, place < evidence.places.size

  spec (world, counts) = (evidence.world, evidence.places[place])
  spec days = world.plan.days_of(place)

  require evidence.is_uncounted_share(share, place, outlook), days.first <= day < days.end

  claim evidence.is_on_time_count(
    share + running_total(counts.done_on, day - days.first + 1),
    day,
    outlook,
  )

  rest = range_list(evidence.ends[counts.stages], evidence.trials)
  days_have_their_place(world.plan, place)
  rest_is_in_doubt(evidence, counts.stages)
  is_no_rarer(world, :done_by(place, day), world.done_first(place), rest)
}

proof fn total_stops_growing(counts: [Size], size: Int, more: Int) {
  claim if counts.size <= size <= more {
    running_total(counts, more) == running_total(counts, size)
  }

  decreases more - size

  if size < more { total_stops_growing(counts, size, more - 1) }
}
