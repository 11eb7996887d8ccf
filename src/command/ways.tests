// The changes that --ways lists.
import server/scenarios { CommandResult, run_command }
import ../main { Setup, four_hour_days, january_11, january_4, spring_plan, with_tool }

test "--ways changes nothing if the date is safe, and is refused without one" with scenarios {
  with_tool(() => {
    safe = january_4.run("job Logo\nwork 30", "--date 2027-01-08")
    expect safe.exit_code == 0
    expect january_4.run("job Logo\nwork 30", "--date 2027-01-08 --ways") == safe

    refused = january_4.run("job Logo\nwork 30", "--ways")
    expect refused.exit_code == 2 and refused.stdout == "" and refused.stderr.contains("--date")
  })
}

test "--ways says so if nothing works" with scenarios {
  with_tool(() => {
    expect january_4.run("job Logo\nwork 2\nwait 10\nwork 2", "--date 2027-01-08 --ways")
      == CommandResult {
        exit_code: 1,
        stdout: """
          Fri 2027-01-08 isn't safe to offer Logo.
          It's on time in 0.00% of futures, and you asked for 90%.

          The earliest safe date is Thu 2027-01-14.

          None of the changes tried makes Fri 2027-01-08 safe.

          Based on 50 futures from Mon 2027-01-04.

          """,
      }
  })
}

test "the example has three ways to make an early date safe" with scenarios {
  with_tool(() => {
    expect run_command("- --date 2027-02-12 --ways", input: spring_plan) == CommandResult {
      exit_code: 1,
      stdout: """
        Fri 2027-02-12 isn't safe to offer Harbor Museum.
        It's on time in 98.78% of futures, and you asked for 90%.

        Client                Due             Allowed  Late without  Late with
        Alder Dental          Fri 2027-01-22      10%         0.00%      0.00%
        Birch Legal           Fri 2027-02-05       2%         0.00%      0.00%
        Cedar Foods           Fri 2027-02-26      10%         0.00%     29.64%  PUT AT RISK
        Dune Travel           Fri 2027-03-12       5%         0.00%      6.46%  PUT AT RISK
        Grove Hotel (if won)  Fri 2027-04-02      10%         0.00%      0.00%
        Elm School            Fri 2027-04-09      20%         0.00%      0.00%
        Heath Books (if won)  Fri 2027-04-23      10%         0.00%      0.00%
        Fern Clinic           Fri 2027-04-30      10%         0.00%      0.06%
        Ivy Bank (if won)     Fri 2027-05-21      10%         0.00%      0.00%

        The earliest safe date is Fri 2027-03-12.

        Any one of these makes Fri 2027-02-12 safe:
        - Work 0.5 h more each workday through Fri 2027-02-12, 12.5 h in all.
        - Cut the job to 79%, which is 28.5 + 8 h.
        - Move Cedar Foods to Mon 2027-03-15.

        Based on 10,000 futures from Mon 2027-01-11.

        """,
    }
  })
}

test "all four kinds of way are listed, in their order" with scenarios {
  hours = "hours mon..fri 4\nhours 2027-01-14 2\noff 2027-01-13"
  setup = Setup { ..january_11, hours, past: "10 12" }
  jobs = """
    client Alder
      due 2027-01-22
      work 15
    proposal Grove
      chance 50%
      due 2027-01-20
      work 5
    job Harbor
      work 8
      work 2.5
    """

  with_tool(() => {
    expect setup.run(jobs, "--date 2027-01-19 --ways") == CommandResult {
      exit_code: 1,
      stdout: """
        Tue 2027-01-19 isn't safe to offer Harbor.
        It's on time in 100.00% of futures, and you asked for 90%.

        Client          Due             Allowed  Late without  Late with
        Grove (if won)  Wed 2027-01-20      10%         0.00%      0.00%
        Alder           Fri 2027-01-22      10%         0.00%     50.06%  PUT AT RISK

        The earliest safe date is Mon 2027-01-25.

        Any one of these makes Tue 2027-01-19 safe:
        - Work 0.5 h more each workday through Tue 2027-01-19, 3 h in all.
        - Cut the job to 78%, which is 6.25 + 2 h.
        - Move Grove to Mon 2027-01-25.
        - Move Alder to Mon 2027-01-25.
        - Withdraw Grove.

        Based on 10,000 futures from Mon 2027-01-11.

        """,
    }
  })
}

test "a client who's already over its risk doesn't stop the search" with scenarios {
  jobs = """
    client Alder
      due 2027-01-19
      work 12
      wait 6
      work 4
    client Birch
      due 2027-01-13
      work 12
    job Harbor
      work 8
    """

  with_tool(() => {
    expect four_hour_days.run(jobs, "--date 2027-01-29 --ways") == CommandResult {
      exit_code: 1,
      stdout: """
        Fri 2027-01-29 isn't safe to offer Harbor.
        It's on time in 100.00% of futures, and you asked for 90%.

        Client  Due             Allowed  Late without  Late with
        Birch   Wed 2027-01-13      10%         0.00%      0.00%
        Alder   Tue 2027-01-19      10%       100.00%    100.00%  already at risk

        No date is safe.

        Any one of these makes Fri 2027-01-29 safe:
        - Work 4 h more each workday through Wed 2027-01-13, 12 h in all.
        - Move Birch to Tue 2027-01-19.
        - Move Alder to Mon 2027-01-25.

        Based on 10,000 futures from Mon 2027-01-11.

        """,
    }
  })
}

test "working more can be the only way" with scenarios {
  jobs = """
    client Alder
      due 2027-01-22
      work 9
      wait 4
      work 6
    client Birch
      due 2027-01-21
      work 2
      wait 2
      work 11
    job Harbor
      work 11
      wait 1
      work 9
    """

  with_tool(() => {
    expect four_hour_days.run(jobs, "--date 2027-01-18 --ways") == CommandResult {
      exit_code: 1,
      stdout: """
        Mon 2027-01-18 isn't safe to offer Harbor.
        It's on time in 100.00% of futures, and you asked for 90%.

        Client  Due             Allowed  Late without  Late with
        Birch   Thu 2027-01-21      10%         0.00%    100.00%  PUT AT RISK
        Alder   Fri 2027-01-22      10%       100.00%    100.00%  already at risk

        No date is safe.

        Any one of these makes Mon 2027-01-18 safe:
        - Work 2.25 h more each workday through Fri 2027-01-15, 11.25 h in all.

        Based on 10,000 futures from Mon 2027-01-11.

        """,
    }
  })
}

test "the extra time stops on the earliest day that works" with scenarios {
  jobs = """
    client Alder
      due 2027-01-22
      work 10
      wait 4
      work 8
    job Harbor
      work 12
      wait 3
      work 11
    """

  with_tool(() => {
    expect four_hour_days.run(jobs, "--date 2027-01-20 --ways") == CommandResult {
      exit_code: 1,
      stdout: """
        Wed 2027-01-20 isn't safe to offer Harbor.
        It's on time in 100.00% of futures, and you asked for 90%.

        Client  Due             Allowed  Late without  Late with
        Alder   Fri 2027-01-22      10%         0.00%    100.00%  PUT AT RISK

        The earliest safe date is Wed 2027-01-27.

        Any one of these makes Wed 2027-01-20 safe:
        - Work 0.5 h more each workday through Thu 2027-01-14, 2 h in all.
        - Cut the job to 83%, which is 10 + 9.25 h.
        - Move Alder to Tue 2027-01-26.

        Based on 10,000 futures from Mon 2027-01-11.

        """,
    }
  })
}

// The lines that --ways lists for a plan from the 4th.
fn ways_for(rest: Str, date: Str) -> List<Text> {
  run = january_4.run(rest, "--date {date} --ways")
  expect run.exit_code == 1
  run.stdout.lines().filter_map(line => line.strip_prefix("- ").map(way => "{way}"))
}

test "extra time is at most 4 hours a day, and stops as soon as it can" with scenarios {
  with_tool(() => {
    expect ways_for("job Logo\nwork 30.75", "2027-01-10")[0]
      == "Work 0.25 h more each workday through Wed 2027-01-06, 0.75 h in all."
    expect ways_for("job Logo\nwork 50", "2027-01-10")[0]
      == "Work 4 h more each workday through Fri 2027-01-08, 20 h in all."
    expect ways_for("job Logo\nwork 50.25", "2027-01-10")
      == ["Cut the job to 59%, which is 29.75 h."]
    expect ways_for("off 2027-01-04\njob Logo\nwork 1", "2027-01-04") == []
  })
}

test "the total of extra time leaves out what would take a day past 24 hours" with scenarios {
  with_tool(() => {
    expect ways_for("hours mon 23.5\nhours tue 24\njob Logo\nwork 56", "2027-01-06")[0]
      == "Work 2 h more each workday through Wed 2027-01-06, 2.5 h in all."
  })
}

test "a job is cut to no less than 25%, and each round is rounded up" with scenarios {
  with_tool(() => {
    expect ways_for("job Logo\nwork 23\nwork 0.25", "2027-01-04")
      == ["Cut the job to 25%, which is 5.75 + 0.25 h."]
    expect ways_for("job Logo\nwork 23.25\nwork 0.25", "2027-01-04") == []
    expect ways_for("job Logo\nwork 30.25", "2027-01-08").has("Cut the job to 99%, which is 30 h.")
  })
}

test "a deadline moves to a workday, at most 30 days on and within the century" with scenarios {
  with_tool(() => {
    acme = "job Logo\nwork 1\nclient Acme\ndue 2027-01-04\nwork 1\nwait"
    expect ways_for("{acme} 5\nwork 1", "2027-01-04") == ["Move Acme to Mon 2027-01-11."]
    expect ways_for("{acme} 30\nwork 1", "2027-01-04") == ["Move Acme to Wed 2027-02-03."]
    expect ways_for("{acme} 31\nwork 1", "2027-01-04") == []

    last = "hours sat..sun 6\njob Logo\nwork 1\nclient Acme\nstart 2127-01-02\ndue 2127-01-02\nwait"
    expect ways_for("{last} 2\nwork 1", "2027-01-04") == ["Move Acme to Sat 2127-01-04."]
    expect ways_for("{last} 3\nwork 1", "2027-01-04") == []
  })
}

test "a deadline that's moved to another's date ties with it in the file's order" with scenarios {
  with_tool(() => {
    // Acme is on time if it's ahead of Birch, or else if it's due after both are done.
    acme = "client Acme\ndue 2027-01-04\nwork 1\nwait 1\nwork 1\n"
    birch = "client Birch\ndue 2027-01-05\nrisk 100%\nwork 24\n"
    logo = "job Logo\nwork 1"
    expect ways_for("{acme}{birch}{logo}", "2027-01-29") == ["Move Acme to Tue 2027-01-05."]
    expect ways_for("{birch}{acme}{logo}", "2027-01-29") == ["Move Acme to Mon 2027-01-11."]
  })
}

test "a proposal can be withdrawn, unless it's certain" with scenarios {
  with_tool(() => {
    rest = "due 2027-01-04\nwork 999\njob Logo\nwork 1"
    expect ways_for("proposal Big Bid\nchance 99.99%\n{rest}", "2027-01-08")
      == ["Withdraw Big Bid."]
    expect ways_for("proposal Big Bid\nchance 100%\n{rest}", "2027-01-08") == []

    [escaped] = ways_for("proposal A\u{1b}[2J\nchance 50%\n{rest}", "2027-01-08")
      else panic("there's one way")
    expect not escaped.contains("\u{1b}")
  })
}

test "a deadline that's moved behind another client has to wait for that client's work"
    with scenarios {
  jobs = """
    client Birch
      due 2027-01-12
      risk 100%
      work 24
    client Alder
      due 2027-01-11
      work 1
      wait 1
      work 1
    job Harbor
      work 1
    """

  with_tool(() => {
    expect january_11.run(jobs, "--date 2027-02-05 --ways") == CommandResult {
      exit_code: 1,
      stdout: """
        Fri 2027-02-05 isn't safe to offer Harbor.
        It's on time in 100.00% of futures, and you asked for 90%.

        Client  Due             Allowed  Late without  Late with
        Alder   Mon 2027-01-11      10%       100.00%    100.00%  already at risk
        Birch   Tue 2027-01-12     100%       100.00%    100.00%

        No date is safe.

        Any one of these makes Fri 2027-02-05 safe:
        - Move Alder to Mon 2027-01-18.

        Based on 10,000 futures from Mon 2027-01-11.

        """,
    }
  })
}
