import random
import ./futures { Dice, DrawnJob }
import ./plan { Job, PastJob, Round, Wait }

// A long wait tells nearly all futures apart.
fn waits_in(batch: Batch) -> List<u16> {
  job = Job { name: "Acme", rounds: [Round { wait: Wait { longest: 60_000 }, estimate: 1 }] }
  dice = Dice.new(job, [PastJob { estimate: 1, actual: 1 }], 1) catch _ { panic("it's small") }
  var drawn = DrawnJob {}
  dice.draw(batch, edit drawn)
  copy drawn.rounds[0].wait[..batch.size]
}

test "each future comes out once, in a batch whose grade is at least its own" {
  size = each(1, lanes, lanes + 1, 1000, max_size)
  first = u32((1 << 32) - size)
  var rng = random.new(size), lineup = Lineup.new(), added = List<(u16, u16)>()
  lineup.restart(first, size)
  for start in 0..size by lanes {
    var findings = Findings {}
    for lane in 0..lanes {
      findings.grades[lane] = u16(rng.below(grade_count))
      findings.loads[lane] = u16(rng.below(65_536))
    }

    batch = Batch.from(u32(first + start), size - start)
    lineup.add(findings, batch.size)
    for lane, wait in waits_in(batch) { added.push((wait, findings.grades[lane])) }
  }

  lineup.sort()
  var sorted = List<(u16, u16)>()
  for number in 0..lineup.batch_count() {
    (batch, grade) = lineup.batch(number)
    for wait in waits_in(batch) { sorted.push((wait, grade)) }
  }

  added.sort()
  sorted.sort()
  expect sorted.size == size
  for i, (wait, grade) in added { expect sorted[i].0 == wait and sorted[i].1 >= grade }
}
