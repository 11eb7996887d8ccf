import random
import ./plain
import ./samples

test "a date that's called safe has no client marked, and is the same date in both reports" (
  seed: u32,
) {
  var rng = random.new(seed)
  plan = samples.any_plan(edit rng)
  counts = plain.run(plan, rng.between(1, 40), seed)

  var first_safe: Text? = none
  for day in reverse 0..samples.day_count {
    verdict = write(plan, Answer.of(plan, counts, :judge(Day(day))))
    if verdict.is_safe {
      expect not verdict.text.lower_ascii().contains("at risk")
      first_safe = date_text(plan, Day(day))
    }
  }

  suggestion = write(plan, Answer.of(plan, counts, :suggest))
  expect suggestion.is_safe == (first_safe is not none)
  opening = if first_safe is some(date) {
    "Offer New delivery on {date}."
  } else {
    "No date is safe"
  }

  expect suggestion.text.starts_with(opening)
}
