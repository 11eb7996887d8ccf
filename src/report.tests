import random
import ./full_count_model
import ./plan { Commitment, Job }
import ./plan_file
import ./samples

test "a date that's called safe has no client marked, and is the same date in both reports" (
  seed: u32,
) {
  var rng = random.new(seed)
  plan = samples.any_plan(edit rng)
  counts = full_count_model.run(plan, rng.between(1, 40), seed)

  var first_safe: Text? = none, first_safe_workday: Text? = none
  for day in reverse 0..samples.day_count {
    verdict = write(plan, Answer.of(plan, counts, :judge(Day(day))))
    if verdict.is_safe {
      expect not verdict.text.lower_ascii().contains("at risk")
      first_safe = date_text(plan, Day(day))
      if plan.calendar.workdays.any(workday => workday.day == day) {
        first_safe_workday = first_safe
      }
    }
  }

  suggestion = write(plan, Answer.of(plan, counts, :suggest))
  expect suggestion.is_safe == (first_safe is not none)
  opening = if (first_safe_workday else first_safe) is some(date) {
    "Offer New delivery on {date}."
  } else {
    "No date is safe"
  }

  expect suggestion.text.starts_with(opening)

  remark = suggestion.text.lines().first_where(line => line.starts_with("The earliest safe date"))
  if first_safe is some(date) and first_safe_workday is some(workday) and workday != date {
    expect remark == "The earliest safe date is {date}, but you don't work that day."
  } else {
    expect remark is none
  }
}

test "a report warns of unsafe workdays just when there are some between its two dates" {
  // Logo has to go behind Acme, who's due from Friday to Sunday. Big may then hold it up.
  plan = plan_file.parse("""
    from 9999-12-06
    confidence 90%
    hours mon..fri 6
    {each("", "off 9999-12-13", "off 9999-12-14..9999-12-16", "hours 9999-12-12 0.25")}
    past 1 1
    client Acme
      due 9999-12-{each(10..13)}
      work 6
      wait 4
      work 6
    client Big
      due 9999-12-{each(12..15)}
      risk 100%
      work {each(1, 18, 24, 30, 999)}
    job Logo
      work 6
    """)

  counts = full_count_model.run(plan, 1, 1)
  found = Answer.of(plan, counts, :suggest)
  :suggestion(suggestion) = found.finding else panic("that was the question")
  warnings = write(plan, found).text.lines().filter(line => line.starts_with("No workday"))

  if suggestion.first_safe is some(first)
      and suggestion.offer is some(offer)
      and plan.calendar.workdays.any(workday => {
        first <= workday.day <= offer.day and not advice.is_safe(plan, counts, workday.day)
      }) {
    expect warnings == ["No workday before {date_text(plan, offer.day)} is safe."]
  } else {
    expect warnings.is_empty()
  }
}

test "each figure is in its own column, and is rounded the cautious way" {
  var rng = random.new(1)
  commitments = [("Acme", 9999), ("Birch", certain)].map(((name, chance)) => {
    Commitment { job: Job { name, chance, rounds: [] }, due: 3, allowed_risk: 3333, file_order: 0 }
  })

  plan = Plan { ..samples.any_plan(edit rng), confidence: 6000, commitments }
  asked = Figures { day: 0, on_time: 6, late: [1, 7] }
  finding = answer.Finding.judgment(Judgment { asked, is_safe: false, first_safe: none })
  text = write(plan, Answer { trials: 9, won: [3, 9], late_without: [0, 4], finding }).text
  lines = text.lines().map(line => line.words().list().join(" "))
  due = date_text(plan, 3)
  expect lines[1] == "It's on time in 66.66% of futures, and you asked for 60%."
  expect lines[4] == "Acme (if won) {due} 33.33% 0.00% 33.34% PUT AT RISK"
  expect lines[5] == "Birch {due} 33.33% 44.45% 77.78% already at risk"
}
