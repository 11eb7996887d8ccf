import random
import ./samples

// These are lines 1 to 4.
const settings = "from 2027-01-04\nconfidence 80%\nhours mon..fri 6\npast 10 12.5\n"

const whole_plan = """
  #A comment
  from 2027-01-04  # a Monday
  confidence 80%
  hours sun..Tue 6
  hours mon 1.25
  hours 2027-01-07 2
  off 2027-01-10..2027-01-11
  past 10 12.5

  proposal C# port  #2
    chance 40%
    start 2027-01-06
    due 2027-02-01
    work 8

  job New
    start 2026-12-01
    work 1
    work 2

  client Acme
    due 2027-01-20
    risk 2.5%
    wait 1
    work 4
    wait 2..5
    work 0.25
  """

test "every kind of line is read" {
  plan = parse(whole_plan)
  expect plan.confidence == 8000 and plan.history == [PastJob { estimate: 40, actual: 50 }]
  expect plan.calendar.workdays[..5].map(workday => (Int(workday.day), Int(workday.quarters)))
    == [(0, 5), (1, 24), (3, 8), (8, 24), (13, 24)]
  expect plan.new_job == Job { name: "New", rounds: [Round { estimate: 4 }, Round { estimate: 8 }] }

  acme = Job {
    name: "Acme",
    rounds: [
      Round { wait: Wait { shortest: 1, longest: 1 }, estimate: 16 },
      Round { wait: Wait { shortest: 2, longest: 5 }, estimate: 1 },
    ],
  }

  port = Job { name: "C# port #2", start: 2, chance: 4000, rounds: [Round { estimate: 32 }] }
  expect plan.commitments == [
    Commitment { job: acme, due: 16, allowed_risk: 250, file_order: 1 },
    Commitment { job: port, due: 28, allowed_risk: 2000, file_order: 0 },
  ]
}

test "deadlines that tie stay in the order of the file" {
  clients = ["B", "C", "A"].map(name => "client {name}\ndue 2027-02-01\nwork 1\n").join("")
  plan = parse("{settings}{clients}job New\nwork 1")
  expect plan.commitments.map(commitment => commitment.job.name) == ["B", "C", "A"]
}

fn hours_text(quarters: Int) -> Text { "{quarters / 4}.{quarters % 4 * 25}" }

fn job_lines(job: Job, days: Calendar) -> Text {
  var text = "start {days.date_of(job.start)}\n"
  for round in job.rounds {
    if round.wait.longest > 0 {
      text.add("wait {round.wait.shortest}..{round.wait.longest}\n")
    }

    text.add("work {hours_text(round.estimate)}\n")
  }

  text
}

// The latest deadline is written first, and those that tie are written in their order.
fn as_written(plan: Plan) -> List<Commitment> { plan.commitments.sorted_by(each => -Int(each.due)) }

fn plan_text(plan: Plan, week: Availability) -> Text {
  days = plan.calendar
  var text = "from {days.first}\nconfidence {units.chance_text(plan.confidence)}\n"
  for i, name in weekday_names {
    hours = week.weekly[i]
    if hours is not :unnamed { text.add("hours {name} {hours_text(hours.quarters())}\n") }
  }

  for past in plan.history {
    text.add("past {hours_text(past.estimate)} {hours_text(past.actual)}\n")
  }

  for commitment in as_written(plan) {
    job = commitment.job
    text.add(
      if job.chance == certain {
        "client {job.name}\n"
      } else {
        "proposal {job.name}\nchance {units.chance_text(job.chance)}\n"
      }
    )
    text.add(
      "due {days.date_of(commitment.due)}\nrisk {units.chance_text(commitment.allowed_risk)}\n"
    )
    text.add(job_lines(job, days))
  }

  "{text}job {plan.new_job.name}\n{job_lines(plan.new_job, days)}"
}

test "a plan reads back as it's written, up to the limits" (seed: u32) {
  var rng = random.new(seed)
  week = samples.extreme_week(edit rng)
  plan = samples.any_extreme(edit rng, week, calendar.max_days)
  parsed = parse(plan_text(plan, week))
  expect parsed.confidence == plan.confidence and parsed.history == plan.history
  commitments = plan.commitments.map(each => {
    Commitment { ..each, file_order: as_written(plan).find(each) else panic("each is written") }
  })

  expect parsed.commitments == commitments and parsed.new_job == plan.new_job
  expect parsed.calendar.first == plan.calendar.first
    and parsed.calendar.workdays == plan.calendar.workdays
}

fn mistake_in(text: Str) -> Text {
  _ = parse(text) catch e { return "{e.line else 0}: {e.message}" }
  "no mistake"
}

fn mistake_after_settings(lines: Str) -> Text { mistake_in("{settings}{lines}") }

test mistake_in {
  ""                                => `0: the plan needs a line like "from 2027-01-11"`
  "from 2027-01-04"                 => `0: the plan needs a line like "confidence 90%"`
  "from 2027-01-04\nconfidence 90%" => `0: the plan needs a line like "past 20 26.5"`
  "from 2027-01-04\nconfidence 90%\npast 1 1" => "0: the plan has no free hours"
  "from 2027-02-29"                 => `1: expected a date like 2027-03-01, but found "2027-02-29"`
  "confidence 0%"                   => `1: expected a confidence above 0%, but found "0%"`
  "confidence 0.9"                  => `1: expected 0% to 100%, with at most two decimals, but found "0.9"`
  "hours mon 24.25"                 => `1: expected 0 to 24 hours, in whole quarter hours, but found "24.25"`
  "hours mon"                       => `1: expected a line like "hours mon..fri 6"`
  "hours mon-fri 6"                 => `1: expected a date, a weekday like mon, or a range like mon..fri, but found "mon-fri"`
  "past 0 1"                        => `1: expected 0.25 to 16383.75 hours, in whole quarter hours, but found "0"`
  "work 1"                          => "1: work belongs below a client, a proposal or the job"
  "off 2027-01-05..2027-01-04"      => `1: expected the earlier date first, but found "2027-01-05..2027-01-04"`
}

test mistake_after_settings {
  ""                                 => `0: the plan needs a line like "job NAME"`
  "from 2027-01-05"                  => "5: from was already given"
  "job A"                            => `5: A needs a line like "work 12.5"`
  "job A\njob B"                     => "6: a plan has only one new job"
  "job A\nclient A"                  => `6: line 5 already has the name "A"`
  "job A\ndue 2027-02-01"            => "6: a job can't have a due line"
  "client A\nchance 5%"              => "6: a client can't have a chance line"
  "job A\nwait 5..2"                 => `6: expected a number of days like 3, or a range like 2..5, but found "5..2"`
  "job A\nwait 1\nwait 1"            => "7: wait was already given"
  "job A\nwork 1\nwait 1"            => "5: A ends with a wait, which needs some work after it"
  "client A\nwork 1"                 => `5: A needs a line like "due 2027-03-01"`
  "proposal A\nwork 1"               => `5: A needs a line like "chance 40%"`
  "client A\nwork 1\ndue 2027-01-03" => "5: A was due on 2027-01-03, before the plan begins"
  "client A\nwork 1\ndue 2207-01-03" => "5: A has the date 2207-01-03, which is over a century away"
  "client A\nwork 1\ndue 2027-01-05\nstart 2027-01-06" => "5: A is due before it starts"
}

test "an old start is refused just where the first work may have to wait" {
  heading = each("job A", "client A\ndue 2027-02-01", "proposal A\nchance 0%\ndue 2027-02-01")
  (start, is_old) = each(("start 2027-01-03", true), ("start 2027-01-04", false), ("", false))
  (rounds, may_wait) = each(
    ("wait 1\nwork 1", true),
    ("wait 0..1\nwork 1", true),
    ("wait 0\nwork 1", false),
    ("work 1\nwait 1\nwork 1", false),
  )

  job = if heading == "job A" { "" } else { "job B\nwork 1" }
  expect mistake_after_settings("{heading}\n{rounds}\n{start}\n{job}")
    == if is_old and may_wait {
      "5: A began to wait before the plan begins, so remove the start and give the days that are left"
    } else {
      "no mistake"
    }
}

test "a misspelled keyword isn't skipped" {
  expect mistake_in("of 2027-01-05").starts_with(`1: "of" isn't one of from, confidence, hours`)
}
