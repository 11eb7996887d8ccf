import ./full_count_model

// One job in one future.
data Future { is_won: Bool, waits: List<Int>, work: List<Int> }

fn history() -> History {
  [PastJob { estimate: 10, actual: 10 }, PastJob { estimate: 8, actual: 12 }]
}

fn two_rounds(name: Str, chance: Chance) -> Job {
  feedback = Wait { shortest: 2, longest: 5 }
  Job { name, chance, rounds: [Round { estimate: 40 }, Round { wait: feedback, estimate: 5 }] }
}

// Draws 6,400 futures. A count of half of them has a standard deviation of 40.
fn futures_of(job: Job, seed: Int = 1) -> List<Future> {
  dice = Dice.new(job, history(), seed)
  var futures = List<Future>(), drawn = DrawnJob {}
  for first in 0..6400 by lanes {
    dice.draw(Batch.from(u32(first), lanes), edit drawn)
    for lane in 0..lanes {
      futures.push(Future {
        is_won: drawn.is_won[lane] == 1,
        waits: drawn.rounds.map(round => Int(round.wait[lane])),
        work: drawn.rounds.map(round => Int(round.work[lane])),
      })
    }
  }

  futures
}

fn is_near(count: Int, expected: Int) -> Bool { (count - expected).abs() <= 140 }

test "a job repeats one past overrun in all its rounds, rounded up to a quarter hour" {
  futures = futures_of(two_rounds("Acme", certain))
  expect futures.all(future => future.work == [40, 5] or future.work == [60, 8])
  expect is_near(futures.count(future => future.work[0] == 60), 3200)
}

test "each wait in the range is as likely as the others, whatever the overrun" {
  futures = futures_of(two_rounds("Acme", certain))
  expect futures.all(future => future.waits[0] == 0 and 2 <= future.waits[1] <= 5)
  for days in 2..=5 {
    expect is_near(futures.count(future => future.waits[1] == days and future.work[0] == 60), 800)
  }
}

test "a proposal is won as often as its chance says, and has no work when it's lost" {
  expect futures_of(two_rounds("Acme", certain)).all(future => future.is_won)
  expect futures_of(two_rounds("Acme", 0)).all(future => not future.is_won)

  futures = futures_of(two_rounds("Acme", 3000))
  expect is_near(futures.count(future => future.is_won), 1920)
  expect is_near(futures.count(future => future.work[0] == 60), 960)
  expect futures.all(future => future.is_won or future.work == [0, 0])
}

test "the same name and seed give the same futures, and others are independent of them" {
  first = futures_of(two_rounds("Acme", 5000))
  expect futures_of(two_rounds("Acme", 5000)) == first

  (name, seed) = each(("Acme", 2), ("Acmf", 1))
  other = futures_of(two_rounds(name, 5000), seed)
  var agreements = 0
  for i, future in first { agreements += Int(future.is_won == other[i].is_won) }
  expect is_near(agreements, 3200)
}

test "work that a lane can't count is refused" {
  largest = Job { name: "Dam", rounds: [Round { estimate: 43_690 }] }
  expect futures_of(largest).any(future => future.work == [65_535])

  too_large = Job { name: "Dam", rounds: [Round { estimate: 43_691 }] }
  expect Dice.new(too_large, history(), 1) fails TooMuchWork { name: "Dam" }
}

test "any futures are drawn as the full-count model draws them, from any number of past jobs" {
  count = each(1, 2, 64, 65, 512, 513, 65_535, 65_536, 70_000)
  var rng = random.new(count), drawn = DrawnJob {}
  past_jobs: History = List.filled_by(count, _ => {
    PastJob { estimate: 100, actual: u16(rng.between(1, 60_000)) }
  })

  waits = [(u16(3), u16(3)), (1, 10), (1, 65_535), (0, 65_535), (7, 50_000)]
  rounds =
    waits.map(((shortest, longest)) => { Round { wait: Wait { shortest, longest }, estimate: 90 } })

  job = Job { name: "Acme", chance: 7500, rounds }
  numbers = List.filled_by(lanes, _ => u32(rng.below(1 << 32)))
  Dice.new(job, past_jobs, 5).draw(Batch.of(lanes, lane => numbers[lane]), edit drawn)
  for lane, number in numbers {
    steps = drawn.rounds.map(round => full_count_model.Step {
      wait: round.wait[lane],
      work: round.work[lane],
    })

    expect full_count_model.steps_of(job, past_jobs, 5, number)
      == if drawn.is_won[lane] == 1 { steps } else { [] }
  }
}
