// These tests run the real main on a simulated machine.
import random
import server/scenarios { CommandResult, run_command, start_command }

const spring_plan: [u8] = embed "../examples/spring.plan"
const spring_out: [u8] = embed "../examples/spring.out"

// The lines that come above the jobs in a test's plan, and the options that it's always run with.
data Setup {
  from: Text,
  hours: Text = "hours mon..fri 6",
  past: Text = "10 10",  // Estimates are always right, unless a test says otherwise.
  options: Text = "",
}

// Each is named after the Monday in 2027 on which its plans begin.
const january_4 = Setup { from: "2027-01-04", past: "1 1", options: "--trials 50" }
const january_11 = Setup { from: "2027-01-11" }

const four_hour_days = january_11.with_hours("hours mon..fri 4")

fn Setup.with_hours(self, hours: Str) -> Setup { Setup { ..self, hours } }

fn Setup.plan(self, rest: Str) -> Text {
  "from {@from}\nconfidence 90%\n{@hours}\npast {@past}\n{rest}"
}

fn Setup.run(self, rest: Str, options: Str = "") -> CommandResult {
  run_command("- {@options} {options}", input: @plan(rest))
}

// The machine has one file, called "plan".
fn with_tool(scene: fn()) {
  scenarios.run(
    main,
    autostart: false,
    files: [("plan", january_4.plan("job Logo\nwork 6\n"))],
    scene,
  )
}

fn refusal(message: Str) -> CommandResult {
  CommandResult { exit_code: 2, stderr: "canitake: {message}\n" }
}

test "the example gives the answer that's kept beside it" with scenarios {
  with_tool(() => {
    expect run_command("-", input: spring_plan) == CommandResult { stdout: spring_out.utf8_lossy() }
  })
}

test "with no other work, the date is the day that the hours add up" with scenarios {
  with_tool(() => {
    expect january_4.run("off 2027-01-11\njob Logo\nwork 30.25") == CommandResult {
      stdout: """
        Offer Logo delivery on Tue 2027-01-12.
        It's on time in 100.00% of futures, and you asked for 90%.

        Based on 50 futures from Mon 2027-01-04.

        """,
    }
  })
}

test "a Saturday's hours are gone once a later line takes the whole fortnight's" with scenarios {
  with_tool(() => {
    hours = "hours 2027-01-09 8\nhours 2027-01-04..2027-01-17 0\n"
    expect january_4.run("{hours}job Logo\nwork 6").stdout.lines()[0]
      == "Offer Logo delivery on Mon 2027-01-18."
  })
}

test "hours for a range that's just a weekend are worked" with scenarios {
  with_tool(() => {
    expect january_4.run("hours 2027-01-09..2027-01-10 8\njob Logo\nwork 46").stdout.lines()[0]
      == "Offer Logo delivery on Sun 2027-01-10."
  })
}

// The whole report for a plan from the 11th, if Harbor is its only job.
fn sure_offer(date: Str) -> CommandResult {
  CommandResult {
    stdout: """
      Offer Harbor delivery on {date}.
      It's on time in 100.00% of futures, and you asked for 90%.

      Based on 10,000 futures from Mon 2027-01-11.

      """,
  }
}

test "a range doesn't open a closed weekend, but a line of its own does" with scenarios {
  (range, closed) = ("hours 2027-01-11..2027-03-31 6", "hours sat..sun 0")
  own_line = "hours 2027-01-16..2027-01-17 4"
  with_tool(() => {
    expect january_11.with_hours("{range}\n{closed}").run("job Harbor\nwork 42")
      == sure_offer("Tue 2027-01-19")
    expect january_11.with_hours("{closed}\n{range}\n{own_line}").run("job Harbor\nwork 72")
      == sure_offer("Mon 2027-01-25")
  })
}

test "the last line that names a weekday says whether it's closed" with scenarios {
  rest = "hours 2027-01-11..2027-01-17 6\njob Harbor\nwork 12"
  with_tool(() => {
    expect january_11.with_hours("hours mon 6\nhours sun..mon 0").run(rest)
      == sure_offer("Wed 2027-01-13")
    expect january_11.with_hours("hours sun..mon 0\nhours mon..tue 1").run(rest)
      == sure_offer("Tue 2027-01-12")
  })
}

test "a longer range doesn't undo a day that's set above it" with scenarios {
  with_tool(() => {
    hours = "hours mon..fri 6\nhours 2027-01-14 {each(0, 2)}\nhours 2027-01-11..2027-01-22 4"
    expect january_11.with_hours(hours).run("job Harbor\nwork 16") == sure_offer("Fri 2027-01-15")
  })
}

test "a longer range cuts the days that are set above it, and raises none" with scenarios {
  plan = """
    hours 2027-01-12..2027-01-13 2
    hours 2027-01-14 10
    hours 2027-01-11..2027-01-22 8
    hours 2027-01-15 9
    job Harbor
      work 30.25
    """

  with_tool(() => {
    expect january_11.run(plan, "--date 2027-01-15 --ways") == CommandResult {
      exit_code: 1,
      stdout: """
        Fri 2027-01-15 isn't safe to offer Harbor.
        It's on time in 0.00% of futures, and you asked for 90%.

        The earliest safe date is Mon 2027-01-18.

        Any one of these makes Fri 2027-01-15 safe:
        - Work 0.25 h more each workday through Fri 2027-01-15, 1.25 h in all.
        - Cut the job to 95%, which is 28.75 h.

        Based on 10,000 futures from Mon 2027-01-11.

        """,
    }
  })
}

test "a holiday in the wrong year is mentioned" with scenarios {
  (plan, skiing) = (spring_plan.utf8_lossy(), "off 2027-02-15..2027-02-19")
  with_tool(() => {
    without = run_command("-", input: plan.replace(skiing, "")).stdout
    expect without.starts_with("Offer Harbor Museum delivery on Wed 2027-02-10.")
    expect run_command("-", input: plan.replace(skiing, "off 2026-02-15..2026-02-19"))
      == CommandResult { stdout: "{without}Line 8 is ignored, as it ends on Thu 2026-02-19.\n" }
  })
}

test "old lines are mentioned in the file's order, but not one that ends on `from`" with scenarios {
  plan = """
    # Moved on a week.

    hours 2027-01-04..2027-01-10 8
    from 2027-01-11
    confidence 90%
    hours mon..fri 6
    off 2027-01-08..2027-01-11
    past 10 10
    client Alder
      start 2027-01-04
      due 2027-01-22
      work 6
      wait 2
      work 6
    off 2026-12-25
    job Harbor
      work 12
    """

  with_tool(() => {
    expect run_command("- --date 2027-01-12", input: plan) == CommandResult {
      exit_code: 1,
      stdout: """
        Tue 2027-01-12 isn't safe to offer Harbor.
        It's on time in 0.00% of futures, and you asked for 90%.

        Client  Due             Allowed  Late without  Late with
        Alder   Fri 2027-01-22      10%         0.00%      0.00%

        The earliest safe date is Wed 2027-01-13.

        Based on 10,000 futures from Mon 2027-01-11.
        Line 3 is ignored, as it ends on Sun 2027-01-10.
        Line 15 is ignored, as it ends on Fri 2026-12-25.

        """,
    }
  })
}

// The 1st is a Wednesday. The calendar ends with this month, so it's quick to build.
fn last_december(day: Int) -> Text { "9999-12-{day.zero_pad(2)}" }

test "any report ends with just the dated lines that are over, and they change nothing else" (
  seed: u32,
) with scenarios {
  var rng = random.new(seed)
  from = rng.between(5, 11)
  var lines: List<Text> = ["from {last_december(from)}", "confidence 90%", "past 1 1"]
  lines.append(["hours mon..sun 6", "", "# off 2026-01-01", "job Logo"])
  var last_days = Map<Text, Int>()
  for _ in 0..rng.below(6) {
    last = from + rng.between(-3, 2)
    dates = "{last_december(rng.between(1, last))}..{last_december(last)}"
    days = if rng.chance(0.5) { dates } else { last_december(last) }
    line = if rng.chance(0.5) { "off {days}" } else { "hours {days} {rng.below(9)}" }
    lines.push(line)
    last_days[line] = last
  }

  rng.shuffle(edit lines)
  lines.push("work {[6, 20, 999][rng.below(3)]}")

  var still_in_force = "", mentions = ""
  for i, line in lines {
    if last_days.get(line) is some(last) and last < from {
      weekday = ["Tue", "Wed", "Thu", "Fri", "Sat", "Sun", "Mon"][last % 7]
      mentions.add("Line {i + 1} is ignored, as it ends on {weekday} {last_december(last)}.\n")
    } else {
      still_in_force.add("{line}\n")
    }
  }

  date = "--date {last_december(from + 2)}"
  command = "- --trials 1 {["", date, "{date} --ways"][rng.below(3)]}"
  with_tool(() => {
    without = run_command(command, input: still_in_force)
    expect without.stdout.lines().last()?.starts_with("Based on") == true
    expect run_command(command, input: lines.join("\n"))
      == CommandResult { ..without, stdout: without.stdout + mentions }
  })
}

test "it names the client who would pay for an earlier date" with scenarios {
  with_tool(() => {
    expect january_4.run("client Acme\ndue 2027-01-08\nwork 27\njob Logo\nwork 6")
      == CommandResult {
        stdout: """
          Offer Logo delivery on Mon 2027-01-11.
          It's on time in 100.00% of futures, and you asked for 90%.

          Client  Due             Allowed  Late without  Late with
          Acme    Fri 2027-01-08      10%         0.00%      0.00%

          You could deliver on Mon 2027-01-04, but not keep your other promises.
          It's on time in 100.00% of futures, and you asked for 90%.

          Client  Due             Allowed  Late without  Late with
          Acme    Fri 2027-01-08      10%         0.00%    100.00%  PUT AT RISK

          Based on 50 futures from Mon 2027-01-04.

          """,
      }
  })
}

test "an unlikely proposal that can't be delivered leaves no safe date" with scenarios {
  with_tool(() => {
    bid = "proposal Bid\nchance 8%\ndue 2027-01-08\nwork 31\n"
    expect january_4.run("{bid}job Logo\nwork 6") == CommandResult {
      exit_code: 1,
      stdout: """
        No date is safe to offer Logo.
        Even without it, the risk to Bid is 100.00%, and you allow 10%.

        You could deliver on Mon 2027-01-04, but not keep your other promises.
        It's on time in 100.00% of futures, and you asked for 90%.

        Client        Due             Allowed  Late without  Late with
        Bid (if won)  Fri 2027-01-08      10%       100.00%    100.00%  already at risk

        Based on 50 futures from Mon 2027-01-04.

        """,
    }
  })
}

test "there's no date if the free hours run out" with scenarios {
  with_tool(() => {
    expect january_4.run("off 2027-01-05..9999-12-31\njob Logo\nwork 6.25") == CommandResult {
      exit_code: 1,
      stdout: """
        No date is safe to offer Logo.
        Your free hours up to Sat 2127-01-04 aren't enough to be 90% sure of it.

        Based on 50 futures from Mon 2027-01-04.

        """,
    }
  })
}

test "--date judges a date that the client asks for" with scenarios {
  with_tool(() => {
    jobs = "client Acme\ndue 2027-01-08\nwork 27\njob Logo\nwork 6"
    expect january_4.run(jobs, "--date 2027-01-07") == CommandResult {
      exit_code: 1,
      stdout: """
        Thu 2027-01-07 isn't safe to offer Logo.
        It's on time in 100.00% of futures, and you asked for 90%.

        Client  Due             Allowed  Late without  Late with
        Acme    Fri 2027-01-08      10%         0.00%    100.00%  PUT AT RISK

        The earliest safe date is Mon 2027-01-11.

        Based on 50 futures from Mon 2027-01-04.

        """,
    }

    too_soon = january_4.run(jobs, "--date 2027-01-10")
    expect too_soon.exit_code == 1 and too_soon.stdout.contains("on time in 0.00%")
    later = january_4.run(jobs, "--date 2027-01-12")
    expect later.exit_code == 0 and later.stdout.starts_with("Tue 2027-01-12 is safe to offer")
    expect january_4.run(jobs, "--date 2027-01-03")
      == refusal("--date must be in the century from 2027-01-04, when the plan begins")
  })
}

test "it warns if rounding the date up could be unsafe" with scenarios {
  with_tool(() => {
    output =
      january_4.run("client Big\ndue 2027-01-08\nrisk 100%\nwork 60\njob Logo\nwork 6").stdout
    expect output.starts_with("Offer Logo delivery on Mon 2027-01-04.")
    expect output.contains("The first that isn't is Fri 2027-01-08.")
  })
}

// Harbor has to go behind Alder, so the earliest safe date is Alder's deadline.
fn behind_alder(due: Str) -> Text {
  "client Alder\ndue {due}\nwork 4\nwait 4\nwork 4\njob Harbor\nwork 4\n"
}

test "an offer moves from a Sunday to the Monday" with scenarios {
  with_tool(() => {
    expect four_hour_days.run(behind_alder("2027-01-17")) == CommandResult {
      stdout: """
        Offer Harbor delivery on Mon 2027-01-18.
        It's on time in 100.00% of futures, and you asked for 90%.

        Client  Due             Allowed  Late without  Late with
        Alder   Sun 2027-01-17      10%         0.00%      0.00%

        The earliest safe date is Sun 2027-01-17, but you don't work that day.

        You could deliver on Mon 2027-01-11, but not keep your other promises.
        It's on time in 100.00% of futures, and you asked for 90%.

        Client  Due             Allowed  Late without  Late with
        Alder   Sun 2027-01-17      10%         0.00%    100.00%  PUT AT RISK

        Based on 10,000 futures from Mon 2027-01-11.

        """,
    }
  })
}

test "an offer skips a holiday, and a date with no hours" with scenarios {
  hours = "hours mon..fri 4\noff 2027-01-18..2027-01-22\nhours 2027-01-25 0"
  with_tool(() => {
    expect january_11.with_hours(hours).run(behind_alder("2027-01-20")) == CommandResult {
      stdout: """
        Offer Harbor delivery on Tue 2027-01-26.
        It's on time in 100.00% of futures, and you asked for 90%.

        Client  Due             Allowed  Late without  Late with
        Alder   Wed 2027-01-20      10%         0.00%      0.00%

        The earliest safe date is Wed 2027-01-20, but you don't work that day.

        You could deliver on Mon 2027-01-11, but not keep your other promises.
        It's on time in 100.00% of futures, and you asked for 90%.

        Client  Due             Allowed  Late without  Late with
        Alder   Wed 2027-01-20      10%         0.00%    100.00%  PUT AT RISK

        Based on 10,000 futures from Mon 2027-01-11.

        """,
    }
  })
}

test "an offer can move to a Saturday that's been opened" with scenarios {
  hours = "hours mon..fri 4\nhours 2027-01-23 2\noff 2027-01-18..2027-01-22"
  with_tool(() => {
    expect january_11.with_hours(hours).run(behind_alder("2027-01-20")) == CommandResult {
      stdout: """
        Offer Harbor delivery on Sat 2027-01-23.
        It's on time in 100.00% of futures, and you asked for 90%.

        Client  Due             Allowed  Late without  Late with
        Alder   Wed 2027-01-20      10%         0.00%      0.00%

        The earliest safe date is Wed 2027-01-20, but you don't work that day.

        You could deliver on Mon 2027-01-11, but not keep your other promises.
        It's on time in 100.00% of futures, and you asked for 90%.

        Client  Due             Allowed  Late without  Late with
        Alder   Wed 2027-01-20      10%         0.00%    100.00%  PUT AT RISK

        Based on 10,000 futures from Mon 2027-01-11.

        """,
    }
  })
}

test "the figures are those of the date that an offer has moved to" with scenarios {
  plan = spring_plan.utf8_lossy().replace("due 2027-03-12", "due 2027-03-13")
  with_tool(() => {
    expect run_command("-", input: plan) == CommandResult {
      stdout: """
        Offer Harbor Museum delivery on Mon 2027-03-15.
        It's on time in 94.96% of futures, and you asked for 90%.

        Client                Due             Allowed  Late without  Late with
        Alder Dental          Fri 2027-01-22      10%         0.00%      0.00%
        Birch Legal           Fri 2027-02-05       2%         0.00%      0.00%
        Cedar Foods           Fri 2027-02-26      10%         0.00%      0.00%
        Dune Travel           Sat 2027-03-13       5%         0.00%      0.00%
        Grove Hotel (if won)  Fri 2027-04-02      10%         0.00%      0.00%
        Elm School            Fri 2027-04-09      20%         0.00%      0.00%
        Heath Books (if won)  Fri 2027-04-23      10%         0.00%      0.00%
        Fern Clinic           Fri 2027-04-30      10%         0.00%      0.06%
        Ivy Bank (if won)     Fri 2027-05-21      10%         0.00%      0.00%

        The earliest safe date is Sat 2027-03-13, but you don't work that day.

        You could deliver on Wed 2027-02-03, but not keep your other promises.
        It's on time in 99.81% of futures, and you asked for 90%.

        Client                Due             Allowed  Late without  Late with
        Alder Dental          Fri 2027-01-22      10%         0.00%      0.00%
        Birch Legal           Fri 2027-02-05       2%         0.00%     48.28%  PUT AT RISK
        Cedar Foods           Fri 2027-02-26      10%         0.00%     29.64%  PUT AT RISK
        Dune Travel           Sat 2027-03-13       5%         0.00%      6.46%  PUT AT RISK
        Grove Hotel (if won)  Fri 2027-04-02      10%         0.00%      0.00%
        Elm School            Fri 2027-04-09      20%         0.00%      0.00%
        Heath Books (if won)  Fri 2027-04-23      10%         0.00%      0.00%
        Fern Clinic           Fri 2027-04-30      10%         0.00%      0.06%
        Ivy Bank (if won)     Fri 2027-05-21      10%         0.00%      0.00%

        Based on 10,000 futures from Mon 2027-01-11.

        """,
    }
  })
}

test "an offer that's on a workday stays there" with scenarios {
  with_tool(() => {
    expect four_hour_days.run(behind_alder("2027-01-15")) == CommandResult {
      stdout: """
        Offer Harbor delivery on Fri 2027-01-15.
        It's on time in 100.00% of futures, and you asked for 90%.

        Client  Due             Allowed  Late without  Late with
        Alder   Fri 2027-01-15      10%         0.00%      0.00%

        You could deliver on Mon 2027-01-11, but not keep your other promises.
        It's on time in 100.00% of futures, and you asked for 90%.

        Client  Due             Allowed  Late without  Late with
        Alder   Fri 2027-01-15      10%         0.00%    100.00%  PUT AT RISK

        Based on 10,000 futures from Mon 2027-01-11.

        """,
    }
  })
}

test "an offer stays on a day off if there are no more workdays" with scenarios {
  with_tool(() => {
    expect january_11.with_hours("hours 2027-01-11..2027-01-15 4").run(behind_alder("2027-01-17"))
      == CommandResult {
        stdout: """
          Offer Harbor delivery on Sun 2027-01-17.
          It's on time in 100.00% of futures, and you asked for 90%.

          Client  Due             Allowed  Late without  Late with
          Alder   Sun 2027-01-17      10%         0.00%      0.00%

          You could deliver on Mon 2027-01-11, but not keep your other promises.
          It's on time in 100.00% of futures, and you asked for 90%.

          Client  Due             Allowed  Late without  Late with
          Alder   Sun 2027-01-17      10%         0.00%    100.00%  PUT AT RISK

          Based on 10,000 futures from Mon 2027-01-11.

          """,
      }
  })
}

test "an offer that has moved past workdays says that they aren't safe" with scenarios {
  plan = """
    client Alder
      due 2027-01-17
      work 12
      wait 3
      work 6
    client Birch
      due 2027-01-18
      risk 100%
      work 60
    job Harbor
      work 12
    """

  with_tool(() => {
    expect january_11.run(plan) == CommandResult {
      stdout: """
        Offer Harbor delivery on Fri 2027-01-29.
        It's on time in 100.00% of futures, and you asked for 90%.

        Client  Due             Allowed  Late without  Late with
        Alder   Sun 2027-01-17      10%         0.00%      0.00%
        Birch   Mon 2027-01-18     100%       100.00%    100.00%

        The earliest safe date is Sun 2027-01-17, but you don't work that day.
        No workday before Fri 2027-01-29 is safe.

        You could deliver on Tue 2027-01-12, but not keep your other promises.
        It's on time in 100.00% of futures, and you asked for 90%.

        Client  Due             Allowed  Late without  Late with
        Alder   Sun 2027-01-17      10%         0.00%    100.00%  PUT AT RISK
        Birch   Mon 2027-01-18     100%       100.00%    100.00%

        Based on 10,000 futures from Mon 2027-01-11.

        """,
    }
  })
}

// Sunday is safe, but from Monday on Logo is behind all of Big's hours.
const sunday_then_big = """
  client Acme
  due 2027-01-10
  work 6
  wait 4
  work 6
  client Big
  due 2027-01-11
  risk 100%
  work 60
  job Logo
  work 6

  """

test "an offer moves past unsafe workdays, and warns of later dates separately" with scenarios {
  with_tool(() => {
    lines = january_4.run(sunday_then_big).stdout.lines()
    expect lines[0] == "Offer Logo delivery on Wed 2027-01-20."
    expect lines[7] == "The earliest safe date is Sun 2027-01-10, but you don't work that day."
    expect lines[8] == "No workday before Wed 2027-01-20 is safe."
    expect lines[10] == "You could deliver on Mon 2027-01-04, but not keep your other promises."

    huge = "client Huge\ndue 2027-01-22\nrisk 100%\nwork 99"
    expect january_4.run("{sunday_then_big}{huge}").stdout.starts_with("""
      Offer Logo delivery on Wed 2027-01-20.
      It's on time in 100.00% of futures, and you asked for 90%.

      Client  Due             Allowed  Late without  Late with
      Acme    Sun 2027-01-10      10%         0.00%      0.00%
      Big     Mon 2027-01-11     100%       100.00%    100.00%
      Huge    Fri 2027-01-22     100%       100.00%    100.00%

      The earliest safe date is Sun 2027-01-10, but you don't work that day.
      No workday before Wed 2027-01-20 is safe.

      A later date isn't always safe. The first that isn't is Fri 2027-01-22.

      You could deliver on Mon 2027-01-04, but not keep your other promises.
      """)
  })
}

test "an offer stays on a day off if no workday is safe" with scenarios {
  with_tool(() => {
    run = january_4.run("{sunday_then_big}off 2027-01-20..9999-12-31")
    lines = run.stdout.lines()
    expect run.exit_code == 0 and lines[0] == "Offer Logo delivery on Sun 2027-01-10."
    expect lines[7] == "A later date isn't always safe. The first that isn't is Mon 2027-01-11."
    expect not run.stdout.contains("you don't work")
  })
}

test "an offer can move to the century's last day, and no further" with scenarios {
  with_tool(() => {
    rest = "{sunday_then_big.replace("work 60", "work 1")}off 2027-01-11..2127-01-03"
    expect january_4.run("{rest}\nhours sat..sun 1\noff 2027-01-09..2027-01-10").stdout.lines()[0]
      == "Offer Logo delivery on Sat 2127-01-04."
    expect january_4.run("{rest}").stdout.lines()[0] == "Offer Logo delivery on Sun 2027-01-10."
  })
}

test "with --date, a day off can be safe, and can be the earliest safe date" with scenarios {
  with_tool(() => {
    expect four_hour_days.run(behind_alder("2027-01-17"), "--date 2027-01-17") == CommandResult {
      stdout: """
        Sun 2027-01-17 is safe to offer Harbor.
        It's on time in 100.00% of futures, and you asked for 90%.

        Client  Due             Allowed  Late without  Late with
        Alder   Sun 2027-01-17      10%         0.00%      0.00%

        The earliest safe date is Sun 2027-01-17.

        Based on 10,000 futures from Mon 2027-01-11.

        """,
    }

    expect four_hour_days.run(behind_alder("2027-01-17"), "--date 2027-01-15 --ways")
      == CommandResult {
        exit_code: 1,
        stdout: """
          Fri 2027-01-15 isn't safe to offer Harbor.
          It's on time in 100.00% of futures, and you asked for 90%.

          Client  Due             Allowed  Late without  Late with
          Alder   Sun 2027-01-17      10%         0.00%    100.00%  PUT AT RISK

          The earliest safe date is Sun 2027-01-17.

          Any one of these makes Fri 2027-01-15 safe:
          - Work 4 h more each workday through Mon 2027-01-11, 4 h in all.
          - Move Alder to Mon 2027-01-18.

          Based on 10,000 futures from Mon 2027-01-11.

          """,
      }
  })
}

test "a name can't send control characters to the terminal" with scenarios {
  with_tool(() => {
    output =
      january_4.run("client A\u{1b}[2J\ndue 2027-01-04\nwork 7\njob B\u{1b}[2J\nwork 1").stdout
    expect output.contains("risk to A") and not output.contains("\u{1b}")
  })
}

test "the example has three ways to make an early date safe" with scenarios {
  with_tool(() => {
    expect run_command("- --date 2027-02-12 --ways", input: spring_plan) == CommandResult {
      exit_code: 1,
      stdout: """
        Fri 2027-02-12 isn't safe to offer Harbor Museum.
        It's on time in 98.78% of futures, and you asked for 90%.

        Client                Due             Allowed  Late without  Late with
        Alder Dental          Fri 2027-01-22      10%         0.00%      0.00%
        Birch Legal           Fri 2027-02-05       2%         0.00%      0.00%
        Cedar Foods           Fri 2027-02-26      10%         0.00%     29.64%  PUT AT RISK
        Dune Travel           Fri 2027-03-12       5%         0.00%      6.46%  PUT AT RISK
        Grove Hotel (if won)  Fri 2027-04-02      10%         0.00%      0.00%
        Elm School            Fri 2027-04-09      20%         0.00%      0.00%
        Heath Books (if won)  Fri 2027-04-23      10%         0.00%      0.00%
        Fern Clinic           Fri 2027-04-30      10%         0.00%      0.06%
        Ivy Bank (if won)     Fri 2027-05-21      10%         0.00%      0.00%

        The earliest safe date is Fri 2027-03-12.

        Any one of these makes Fri 2027-02-12 safe:
        - Work 0.5 h more each workday through Fri 2027-02-12, 12.5 h in all.
        - Cut the job to 79%, which is 28.5 + 8 h.
        - Move Cedar Foods to Mon 2027-03-15.

        Based on 10,000 futures from Mon 2027-01-11.

        """,
    }
  })
}

test "all four kinds of way are listed, in their order" with scenarios {
  hours = "hours mon..fri 4\nhours 2027-01-14 2\noff 2027-01-13"
  setup = Setup { ..january_11, hours, past: "10 12" }
  jobs = """
    client Alder
      due 2027-01-22
      work 15
    proposal Grove
      chance 50%
      due 2027-01-20
      work 5
    job Harbor
      work 8
      work 2.5
    """

  with_tool(() => {
    expect setup.run(jobs, "--date 2027-01-19 --ways") == CommandResult {
      exit_code: 1,
      stdout: """
        Tue 2027-01-19 isn't safe to offer Harbor.
        It's on time in 100.00% of futures, and you asked for 90%.

        Client          Due             Allowed  Late without  Late with
        Grove (if won)  Wed 2027-01-20      10%         0.00%      0.00%
        Alder           Fri 2027-01-22      10%         0.00%     50.06%  PUT AT RISK

        The earliest safe date is Mon 2027-01-25.

        Any one of these makes Tue 2027-01-19 safe:
        - Work 0.5 h more each workday through Tue 2027-01-19, 3 h in all.
        - Cut the job to 78%, which is 6.25 + 2 h.
        - Move Grove to Mon 2027-01-25.
        - Move Alder to Mon 2027-01-25.
        - Withdraw Grove.

        Based on 10,000 futures from Mon 2027-01-11.

        """,
    }
  })
}

test "a client who's already over its risk doesn't stop the search" with scenarios {
  jobs = """
    client Alder
      due 2027-01-19
      work 12
      wait 6
      work 4
    client Birch
      due 2027-01-13
      work 12
    job Harbor
      work 8
    """

  with_tool(() => {
    expect four_hour_days.run(jobs, "--date 2027-01-29 --ways") == CommandResult {
      exit_code: 1,
      stdout: """
        Fri 2027-01-29 isn't safe to offer Harbor.
        It's on time in 100.00% of futures, and you asked for 90%.

        Client  Due             Allowed  Late without  Late with
        Birch   Wed 2027-01-13      10%         0.00%      0.00%
        Alder   Tue 2027-01-19      10%       100.00%    100.00%  already at risk

        No date is safe.

        Any one of these makes Fri 2027-01-29 safe:
        - Work 4 h more each workday through Wed 2027-01-13, 12 h in all.
        - Move Birch to Tue 2027-01-19.
        - Move Alder to Mon 2027-01-25.

        Based on 10,000 futures from Mon 2027-01-11.

        """,
    }
  })
}

test "working more can be the only way" with scenarios {
  jobs = """
    client Alder
      due 2027-01-22
      work 9
      wait 4
      work 6
    client Birch
      due 2027-01-21
      work 2
      wait 2
      work 11
    job Harbor
      work 11
      wait 1
      work 9
    """

  with_tool(() => {
    expect four_hour_days.run(jobs, "--date 2027-01-18 --ways") == CommandResult {
      exit_code: 1,
      stdout: """
        Mon 2027-01-18 isn't safe to offer Harbor.
        It's on time in 100.00% of futures, and you asked for 90%.

        Client  Due             Allowed  Late without  Late with
        Birch   Thu 2027-01-21      10%         0.00%    100.00%  PUT AT RISK
        Alder   Fri 2027-01-22      10%       100.00%    100.00%  already at risk

        No date is safe.

        Any one of these makes Mon 2027-01-18 safe:
        - Work 2.25 h more each workday through Fri 2027-01-15, 11.25 h in all.

        Based on 10,000 futures from Mon 2027-01-11.

        """,
    }
  })
}

test "the extra time stops on the earliest day that works" with scenarios {
  jobs = """
    client Alder
      due 2027-01-22
      work 10
      wait 4
      work 8
    job Harbor
      work 12
      wait 3
      work 11
    """

  with_tool(() => {
    expect four_hour_days.run(jobs, "--date 2027-01-20 --ways") == CommandResult {
      exit_code: 1,
      stdout: """
        Wed 2027-01-20 isn't safe to offer Harbor.
        It's on time in 100.00% of futures, and you asked for 90%.

        Client  Due             Allowed  Late without  Late with
        Alder   Fri 2027-01-22      10%         0.00%    100.00%  PUT AT RISK

        The earliest safe date is Wed 2027-01-27.

        Any one of these makes Wed 2027-01-20 safe:
        - Work 0.5 h more each workday through Thu 2027-01-14, 2 h in all.
        - Cut the job to 83%, which is 10 + 9.25 h.
        - Move Alder to Tue 2027-01-26.

        Based on 10,000 futures from Mon 2027-01-11.

        """,
    }
  })
}

// The lines that --ways lists for a plan from the 4th.
fn ways_for(rest: Str, date: Str) -> List<Text> {
  run = january_4.run(rest, "--date {date} --ways")
  expect run.exit_code == 1
  run.stdout.lines().filter_map(line => line.strip_prefix("- ").map(way => "{way}"))
}

test "--ways changes nothing if the date is safe, and is refused without one" with scenarios {
  with_tool(() => {
    safe = january_4.run("job Logo\nwork 30", "--date 2027-01-08")
    expect safe.exit_code == 0
    expect january_4.run("job Logo\nwork 30", "--date 2027-01-08 --ways") == safe

    refused = january_4.run("job Logo\nwork 30", "--ways")
    expect refused.exit_code == 2 and refused.stdout == "" and refused.stderr.contains("--date")
  })
}

test "--ways says so if nothing works" with scenarios {
  with_tool(() => {
    expect january_4.run("job Logo\nwork 2\nwait 10\nwork 2", "--date 2027-01-08 --ways")
      == CommandResult {
        exit_code: 1,
        stdout: """
          Fri 2027-01-08 isn't safe to offer Logo.
          It's on time in 0.00% of futures, and you asked for 90%.

          The earliest safe date is Thu 2027-01-14.

          None of the changes tried makes Fri 2027-01-08 safe.

          Based on 50 futures from Mon 2027-01-04.

          """,
      }
  })
}

test "extra time is at most 4 hours a day, and stops as soon as it can" with scenarios {
  with_tool(() => {
    expect ways_for("job Logo\nwork 30.75", "2027-01-10")[0]
      == "Work 0.25 h more each workday through Wed 2027-01-06, 0.75 h in all."
    expect ways_for("job Logo\nwork 50", "2027-01-10")[0]
      == "Work 4 h more each workday through Fri 2027-01-08, 20 h in all."
    expect ways_for("job Logo\nwork 50.25", "2027-01-10")
      == ["Cut the job to 59%, which is 29.75 h."]
    expect ways_for("off 2027-01-04\njob Logo\nwork 1", "2027-01-04") == []
  })
}

test "the total of extra time leaves out what would take a day past 24 hours" with scenarios {
  with_tool(() => {
    expect ways_for("hours mon 23.5\nhours tue 24\njob Logo\nwork 56", "2027-01-06")[0]
      == "Work 2 h more each workday through Wed 2027-01-06, 2.5 h in all."
  })
}

test "a job is cut to no less than 25%, and each round is rounded up" with scenarios {
  with_tool(() => {
    expect ways_for("job Logo\nwork 23\nwork 0.25", "2027-01-04")
      == ["Cut the job to 25%, which is 5.75 + 0.25 h."]
    expect ways_for("job Logo\nwork 23.25\nwork 0.25", "2027-01-04") == []
    expect ways_for("job Logo\nwork 30.25", "2027-01-08").has("Cut the job to 99%, which is 30 h.")
  })
}

test "a deadline moves to a workday, at most 30 days on and within the century" with scenarios {
  with_tool(() => {
    acme = "job Logo\nwork 1\nclient Acme\ndue 2027-01-04\nwork 1\nwait"
    expect ways_for("{acme} 5\nwork 1", "2027-01-04") == ["Move Acme to Mon 2027-01-11."]
    expect ways_for("{acme} 30\nwork 1", "2027-01-04") == ["Move Acme to Wed 2027-02-03."]
    expect ways_for("{acme} 31\nwork 1", "2027-01-04") == []

    last = "hours sat..sun 6\njob Logo\nwork 1\nclient Acme\nstart 2127-01-02\ndue 2127-01-02\nwait"
    expect ways_for("{last} 2\nwork 1", "2027-01-04") == ["Move Acme to Sat 2127-01-04."]
    expect ways_for("{last} 3\nwork 1", "2027-01-04") == []
  })
}

test "a deadline that's moved to another's date ties with it in the file's order" with scenarios {
  with_tool(() => {
    // Acme is on time if it's ahead of Birch, or else if it's due after both are done.
    acme = "client Acme\ndue 2027-01-04\nwork 1\nwait 1\nwork 1\n"
    birch = "client Birch\ndue 2027-01-05\nrisk 100%\nwork 24\n"
    logo = "job Logo\nwork 1"
    expect ways_for("{acme}{birch}{logo}", "2027-01-29") == ["Move Acme to Tue 2027-01-05."]
    expect ways_for("{birch}{acme}{logo}", "2027-01-29") == ["Move Acme to Mon 2027-01-11."]
  })
}

test "a proposal can be withdrawn, unless it's certain" with scenarios {
  with_tool(() => {
    rest = "due 2027-01-04\nwork 999\njob Logo\nwork 1"
    expect ways_for("proposal Big Bid\nchance 99.99%\n{rest}", "2027-01-08")
      == ["Withdraw Big Bid."]
    expect ways_for("proposal Big Bid\nchance 100%\n{rest}", "2027-01-08") == []

    [escaped] = ways_for("proposal A\u{1b}[2J\nchance 50%\n{rest}", "2027-01-08")
      else panic("there's one way")
    expect not escaped.contains("\u{1b}")
  })
}

test "bad input exits with 2" with scenarios {
  with_tool(() => {
    expect run_command("x") == refusal(`"x": no such file or folder`)
    expect run_command("-", input: [0xff]) == refusal("the plan isn't UTF-8 text")
    expect january_4.run("job") == refusal(`line 5: expected a line like "job NAME"`)
    expect january_4.run("") == refusal(`the plan needs a line like "job NAME"`)
    expect january_4.run("past 1 2\njob Dam\nwork 9000")
      == refusal("a round of Dam could overrun to more than 16383.75 hours")
    expect run_command("plan --trials 0").exit_code == 2
  })
}

test "a first wait that began before the plan did is refused" with scenarios {
  alder = "client Alder\nstart 2027-01-04\ndue 2027-01-15\nwait 7\nwork 6\n"
  with_tool(() => {
    expect january_11.run("{alder}job Harbor\nwork 6") == refusal(
      "line 5: Alder began to wait before the plan begins, "
        + "so remove the start and give the days that are left"
    )
  })
}

test "a reader that goes away ends the tool with 141" with scenarios {
  with_tool(() => {
    process = start_command("plan --trials 1")
    process.close_output()
    expect process.wait_for_exit(1m) == 141
  })
}
