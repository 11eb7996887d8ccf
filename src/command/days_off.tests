// What's offered when the earliest safe date is a day off.
import server/scenarios { CommandResult, run_command }
import ../main { first_line, four_hour_days, january_11, january_4, spring_plan, with_tool }

// Harbor has to go behind Alder, so the earliest safe date is Alder's deadline.
fn behind_alder(due: Str) -> Text {
  "client Alder\ndue {due}\nwork 4\nwait 4\nwork 4\njob Harbor\nwork 4\n"
}

// The whole report for those jobs. `remark` is the paragraph between its two tables, if it has one.
fn alder_report(due: Str, offer: Str, remark: Str = "") -> CommandResult {
  paragraph = if remark.is_empty() { "" } else { "\n{remark}\n" }
  CommandResult {
    stdout: """
      Offer Harbor delivery on {offer}.
      It's on time in 100.00% of futures, and you asked for 90%.

      Client  Due             Allowed  Late without  Late with
      Alder   {due}      10%         0.00%      0.00%
      {paragraph}
      You could deliver on Mon 2027-01-11, but not keep your other promises.
      It's on time in 100.00% of futures, and you asked for 90%.

      Client  Due             Allowed  Late without  Late with
      Alder   {due}      10%         0.00%    100.00%  PUT AT RISK

      Based on 10,000 futures from Mon 2027-01-11.

      """,
  }
}

test "an offer that's on a workday stays there" with scenarios {
  with_tool(() => {
    expect four_hour_days.run(behind_alder("2027-01-15"))
      == alder_report(due: "Fri 2027-01-15", offer: "Fri 2027-01-15")
  })
}

test "an offer moves from a Sunday to the Monday" with scenarios {
  with_tool(() => {
    expect four_hour_days.run(behind_alder("2027-01-17")) == alder_report(
      due: "Sun 2027-01-17",
      offer: "Mon 2027-01-18",
      remark: "The earliest safe date is Sun 2027-01-17, but you don't work that day.",
    )
  })
}

test "an offer skips a holiday, and a date with no hours" with scenarios {
  hours = "hours mon..fri 4\noff 2027-01-18..2027-01-22\nhours 2027-01-25 0"
  with_tool(() => {
    expect january_11.with_hours(hours).run(behind_alder("2027-01-20")) == alder_report(
      due: "Wed 2027-01-20",
      offer: "Tue 2027-01-26",
      remark: "The earliest safe date is Wed 2027-01-20, but you don't work that day.",
    )
  })
}

test "an offer can move to a Saturday that's been opened" with scenarios {
  hours = "hours mon..fri 4\nhours 2027-01-23 2\noff 2027-01-18..2027-01-22"
  with_tool(() => {
    expect january_11.with_hours(hours).run(behind_alder("2027-01-20")) == alder_report(
      due: "Wed 2027-01-20",
      offer: "Sat 2027-01-23",
      remark: "The earliest safe date is Wed 2027-01-20, but you don't work that day.",
    )
  })
}

test "an offer stays on a day off if there are no more workdays" with scenarios {
  with_tool(() => {
    expect january_11.with_hours("hours 2027-01-11..2027-01-15 4").run(behind_alder("2027-01-17"))
      == alder_report(due: "Sun 2027-01-17", offer: "Sun 2027-01-17")
  })
}

test "with --date, a day off can be safe, and can be the earliest safe date" with scenarios {
  with_tool(() => {
    expect four_hour_days.run(behind_alder("2027-01-17"), "--date 2027-01-17") == CommandResult {
      stdout: """
        Sun 2027-01-17 is safe to offer Harbor.
        It's on time in 100.00% of futures, and you asked for 90%.

        Client  Due             Allowed  Late without  Late with
        Alder   Sun 2027-01-17      10%         0.00%      0.00%

        The earliest safe date is Sun 2027-01-17.

        Based on 10,000 futures from Mon 2027-01-11.

        """,
    }

    expect four_hour_days.run(behind_alder("2027-01-17"), "--date 2027-01-15 --ways")
      == CommandResult {
        exit_code: 1,
        stdout: """
          Fri 2027-01-15 isn't safe to offer Harbor.
          It's on time in 100.00% of futures, and you asked for 90%.

          Client  Due             Allowed  Late without  Late with
          Alder   Sun 2027-01-17      10%         0.00%    100.00%  PUT AT RISK

          The earliest safe date is Sun 2027-01-17.

          Any one of these makes Fri 2027-01-15 safe:
          - Work 4 h more each workday through Mon 2027-01-11, 4 h in all.
          - Move Alder to Mon 2027-01-18.

          Based on 10,000 futures from Mon 2027-01-11.

          """,
      }
  })
}

test "the figures are those of the date that an offer has moved to" with scenarios {
  plan = spring_plan.utf8_lossy().replace("due 2027-03-12", "due 2027-03-13")
  with_tool(() => {
    expect run_command("-", input: plan) == CommandResult {
      stdout: """
        Offer Harbor Museum delivery on Mon 2027-03-15.
        It's on time in 94.96% of futures, and you asked for 90%.

        Client                Due             Allowed  Late without  Late with
        Alder Dental          Fri 2027-01-22      10%         0.00%      0.00%
        Birch Legal           Fri 2027-02-05       2%         0.00%      0.00%
        Cedar Foods           Fri 2027-02-26      10%         0.00%      0.00%
        Dune Travel           Sat 2027-03-13       5%         0.00%      0.00%
        Grove Hotel (if won)  Fri 2027-04-02      10%         0.00%      0.00%
        Elm School            Fri 2027-04-09      20%         0.00%      0.00%
        Heath Books (if won)  Fri 2027-04-23      10%         0.00%      0.00%
        Fern Clinic           Fri 2027-04-30      10%         0.00%      0.06%
        Ivy Bank (if won)     Fri 2027-05-21      10%         0.00%      0.00%

        The earliest safe date is Sat 2027-03-13, but you don't work that day.

        You could deliver on Wed 2027-02-03, but not keep your other promises.
        It's on time in 99.81% of futures, and you asked for 90%.

        Client                Due             Allowed  Late without  Late with
        Alder Dental          Fri 2027-01-22      10%         0.00%      0.00%
        Birch Legal           Fri 2027-02-05       2%         0.00%     48.28%  PUT AT RISK
        Cedar Foods           Fri 2027-02-26      10%         0.00%     29.64%  PUT AT RISK
        Dune Travel           Sat 2027-03-13       5%         0.00%      6.46%  PUT AT RISK
        Grove Hotel (if won)  Fri 2027-04-02      10%         0.00%      0.00%
        Elm School            Fri 2027-04-09      20%         0.00%      0.00%
        Heath Books (if won)  Fri 2027-04-23      10%         0.00%      0.00%
        Fern Clinic           Fri 2027-04-30      10%         0.00%      0.06%
        Ivy Bank (if won)     Fri 2027-05-21      10%         0.00%      0.00%

        Based on 10,000 futures from Mon 2027-01-11.

        """,
    }
  })
}

test "an offer that has moved past workdays says that they aren't safe" with scenarios {
  plan = """
    client Alder
      due 2027-01-17
      work 12
      wait 3
      work 6
    client Birch
      due 2027-01-18
      risk 100%
      work 60
    job Harbor
      work 12
    """

  with_tool(() => {
    expect january_11.run(plan) == CommandResult {
      stdout: """
        Offer Harbor delivery on Fri 2027-01-29.
        It's on time in 100.00% of futures, and you asked for 90%.

        Client  Due             Allowed  Late without  Late with
        Alder   Sun 2027-01-17      10%         0.00%      0.00%
        Birch   Mon 2027-01-18     100%       100.00%    100.00%

        The earliest safe date is Sun 2027-01-17, but you don't work that day.
        No workday before Fri 2027-01-29 is safe.

        You could deliver on Tue 2027-01-12, but not keep your other promises.
        It's on time in 100.00% of futures, and you asked for 90%.

        Client  Due             Allowed  Late without  Late with
        Alder   Sun 2027-01-17      10%         0.00%    100.00%  PUT AT RISK
        Birch   Mon 2027-01-18     100%       100.00%    100.00%

        Based on 10,000 futures from Mon 2027-01-11.

        """,
    }
  })
}

// Sunday is safe, but from Monday on Logo is behind all of Big's hours.
const sunday_then_big = """
  client Acme
  due 2027-01-10
  work 6
  wait 4
  work 6
  client Big
  due 2027-01-11
  risk 100%
  work 60
  job Logo
  work 6

  """

test "an offer moves past unsafe workdays, and warns of later dates separately" with scenarios {
  with_tool(() => {
    expect january_4.run(sunday_then_big).stdout.starts_with("""
      Offer Logo delivery on Wed 2027-01-20.
      It's on time in 100.00% of futures, and you asked for 90%.

      Client  Due             Allowed  Late without  Late with
      Acme    Sun 2027-01-10      10%         0.00%      0.00%
      Big     Mon 2027-01-11     100%       100.00%    100.00%

      The earliest safe date is Sun 2027-01-10, but you don't work that day.
      No workday before Wed 2027-01-20 is safe.

      You could deliver on Mon 2027-01-04, but not keep your other promises.

      """)

    huge = "client Huge\ndue 2027-01-22\nrisk 100%\nwork 99"
    expect january_4.run("{sunday_then_big}{huge}").stdout.starts_with("""
      Offer Logo delivery on Wed 2027-01-20.
      It's on time in 100.00% of futures, and you asked for 90%.

      Client  Due             Allowed  Late without  Late with
      Acme    Sun 2027-01-10      10%         0.00%      0.00%
      Big     Mon 2027-01-11     100%       100.00%    100.00%
      Huge    Fri 2027-01-22     100%       100.00%    100.00%

      The earliest safe date is Sun 2027-01-10, but you don't work that day.
      No workday before Wed 2027-01-20 is safe.

      A later date isn't always safe. The first that isn't is Fri 2027-01-22.

      You could deliver on Mon 2027-01-04, but not keep your other promises.
      """)
  })
}

test "an offer stays on a day off if no workday is safe" with scenarios {
  with_tool(() => {
    run = january_4.run("{sunday_then_big}off 2027-01-20..9999-12-31")
    expect run.exit_code == 0 and not run.stdout.contains("you don't work")
    expect run.stdout.starts_with("""
      Offer Logo delivery on Sun 2027-01-10.
      It's on time in 100.00% of futures, and you asked for 90%.

      Client  Due             Allowed  Late without  Late with
      Acme    Sun 2027-01-10      10%         0.00%      0.00%
      Big     Mon 2027-01-11     100%       100.00%    100.00%

      A later date isn't always safe. The first that isn't is Mon 2027-01-11.

      """)
  })
}

test "an offer can move to the century's last day, and no further" with scenarios {
  with_tool(() => {
    rest = "{sunday_then_big.replace("work 60", "work 1")}off 2027-01-11..2127-01-03"
    expect first_line(january_4.run("{rest}\nhours sat..sun 1\noff 2027-01-09..2027-01-10"))
      == "Offer Logo delivery on Sat 2127-01-04."
    expect first_line(january_4.run(rest)) == "Offer Logo delivery on Sun 2027-01-10."
  })
}

test "a report with every paragraph has them in their order" with scenarios {
  plan = """
    off 2026-12-25
    client Alder
      due 2027-01-17
      work 6
      wait 4
      work 6
    client Birch
      due 2027-01-18
      risk 100%
      work 60
    client Cedar
      due 2027-01-29
      risk 100%
      work 99
    job Harbor
      work 6
    """

  with_tool(() => {
    expect january_11.run(plan) == CommandResult {
      stdout: """
        Offer Harbor delivery on Wed 2027-01-27.
        It's on time in 100.00% of futures, and you asked for 90%.

        Client  Due             Allowed  Late without  Late with
        Alder   Sun 2027-01-17      10%         0.00%      0.00%
        Birch   Mon 2027-01-18     100%       100.00%    100.00%
        Cedar   Fri 2027-01-29     100%       100.00%    100.00%

        The earliest safe date is Sun 2027-01-17, but you don't work that day.
        No workday before Wed 2027-01-27 is safe.

        A later date isn't always safe. The first that isn't is Fri 2027-01-29.

        You could deliver on Mon 2027-01-11, but not keep your other promises.
        It's on time in 100.00% of futures, and you asked for 90%.

        Client  Due             Allowed  Late without  Late with
        Alder   Sun 2027-01-17      10%         0.00%    100.00%  PUT AT RISK
        Birch   Mon 2027-01-18     100%       100.00%    100.00%
        Cedar   Fri 2027-01-29     100%       100.00%    100.00%

        Based on 10,000 futures from Mon 2027-01-11.
        Line 5 is ignored, as it ends on Fri 2026-12-25.

        """,
    }
  })
}

test "an offer that stays on a day off still warns of the next date" with scenarios {
  plan = """
    off 2027-01-27..9999-12-31
    client Alder
      due 2027-01-17
      work 6
      wait 4
      work 6
    client Birch
      due 2027-01-18
      risk 100%
      work 60
    job Harbor
      work 6
    """

  with_tool(() => {
    expect january_11.run(plan) == CommandResult {
      stdout: """
        Offer Harbor delivery on Sun 2027-01-17.
        It's on time in 100.00% of futures, and you asked for 90%.

        Client  Due             Allowed  Late without  Late with
        Alder   Sun 2027-01-17      10%         0.00%      0.00%
        Birch   Mon 2027-01-18     100%       100.00%    100.00%

        A later date isn't always safe. The first that isn't is Mon 2027-01-18.

        You could deliver on Mon 2027-01-11, but not keep your other promises.
        It's on time in 100.00% of futures, and you asked for 90%.

        Client  Due             Allowed  Late without  Late with
        Alder   Sun 2027-01-17      10%         0.00%    100.00%  PUT AT RISK
        Birch   Mon 2027-01-18     100%       100.00%    100.00%

        Based on 10,000 futures from Mon 2027-01-11.

        """,
    }
  })
}
