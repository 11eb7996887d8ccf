// These tests run the real main on a simulated machine.
import server/scenarios { CommandResult, run_command, start_command }

const spring_plan: [u8] = embed "../examples/spring.plan"
const spring_out: [u8] = embed "../examples/spring.out"

// Thirty hours a week from Monday the 4th, and estimates that are always right.
const exact = "from 2027-01-04\nconfidence 90%\nhours mon..fri 6\npast 1 1\n"

fn with_tool(scene: fn()) {
  scenarios.run(main, autostart: false, files: [("plan", "{exact}job Logo\nwork 6\n")], scene)
}

// Runs a plan that begins with `exact`.
fn run_exact(rest: Str, options: Str = "") -> CommandResult {
  run_command("- --trials 50 {options}", input: "{exact}{rest}")
}

test "the example gives the answer that's kept beside it" with scenarios {
  with_tool(() => {
    expect run_command("-", input: spring_plan) == CommandResult { stdout: spring_out.utf8_lossy() }
  })
}

test "with no other work, the date is the day that the hours add up" with scenarios {
  with_tool(() => {
    expect run_exact("off 2027-01-11\njob Logo\nwork 30.25") == CommandResult {
      stdout: """
        Offer Logo delivery on Tue 2027-01-12.
        It's on time in 100.00% of futures, and you asked for 90%.

        Based on 50 futures from Mon 2027-01-04.

        """,
    }
  })
}

test "a Saturday's hours are gone once a later line takes the whole fortnight's" with scenarios {
  with_tool(() => {
    hours = "hours 2027-01-09 8\nhours 2027-01-04..2027-01-17 0\n"
    expect run_exact("{hours}job Logo\nwork 6").stdout.lines()[0]
      == "Offer Logo delivery on Mon 2027-01-18."
  })
}

test "hours for a range that's just a weekend are worked" with scenarios {
  with_tool(() => {
    expect run_exact("hours 2027-01-09..2027-01-10 8\njob Logo\nwork 46").stdout.lines()[0]
      == "Offer Logo delivery on Sun 2027-01-10."
  })
}

test "it names the client who would pay for an earlier date" with scenarios {
  with_tool(() => {
    expect run_exact("client Acme\ndue 2027-01-08\nwork 27\njob Logo\nwork 6") == CommandResult {
      stdout: """
        Offer Logo delivery on Mon 2027-01-11.
        It's on time in 100.00% of futures, and you asked for 90%.

        Client  Due             Allowed  Late without  Late with
        Acme    Fri 2027-01-08      10%         0.00%      0.00%

        You could deliver on Mon 2027-01-04, but not keep your other promises.
        It's on time in 100.00% of futures, and you asked for 90%.

        Client  Due             Allowed  Late without  Late with
        Acme    Fri 2027-01-08      10%         0.00%    100.00%  PUT AT RISK

        Based on 50 futures from Mon 2027-01-04.

        """,
    }
  })
}

test "an unlikely proposal that can't be delivered leaves no safe date" with scenarios {
  with_tool(() => {
    bid = "proposal Bid\nchance 8%\ndue 2027-01-08\nwork 31\n"
    expect run_exact("{bid}job Logo\nwork 6") == CommandResult {
      exit_code: 1,
      stdout: """
        No date is safe to offer Logo.
        Even without it, the risk to Bid is 100.00%, and you allow 10%.

        You could deliver on Mon 2027-01-04, but not keep your other promises.
        It's on time in 100.00% of futures, and you asked for 90%.

        Client        Due             Allowed  Late without  Late with
        Bid (if won)  Fri 2027-01-08      10%       100.00%    100.00%  already at risk

        Based on 50 futures from Mon 2027-01-04.

        """,
    }
  })
}

test "there's no date if the free hours run out" with scenarios {
  with_tool(() => {
    expect run_exact("off 2027-01-05..9999-12-31\njob Logo\nwork 6.25") == CommandResult {
      exit_code: 1,
      stdout: """
        No date is safe to offer Logo.
        Your free hours up to Sat 2127-01-04 aren't enough to be 90% sure of it.

        Based on 50 futures from Mon 2027-01-04.

        """,
    }
  })
}

test "--date judges a date that the client asks for" with scenarios {
  with_tool(() => {
    jobs = "client Acme\ndue 2027-01-08\nwork 27\njob Logo\nwork 6"
    expect run_exact(jobs, "--date 2027-01-07") == CommandResult {
      exit_code: 1,
      stdout: """
        Thu 2027-01-07 isn't safe to offer Logo.
        It's on time in 100.00% of futures, and you asked for 90%.

        Client  Due             Allowed  Late without  Late with
        Acme    Fri 2027-01-08      10%         0.00%    100.00%  PUT AT RISK

        The earliest safe date is Mon 2027-01-11.

        Based on 50 futures from Mon 2027-01-04.

        """,
    }

    too_soon = run_exact(jobs, "--date 2027-01-10")
    expect too_soon.exit_code == 1 and too_soon.stdout.contains("on time in 0.00%")
    later = run_exact(jobs, "--date 2027-01-12")
    expect later.exit_code == 0 and later.stdout.starts_with("Tue 2027-01-12 is safe to offer")
    expect run_exact(jobs, "--date 2027-01-03")
      == refusal("--date must be in the century from 2027-01-04, when the plan begins")
  })
}

test "it warns if rounding the date up could be unsafe" with scenarios {
  with_tool(() => {
    output = run_exact("client Big\ndue 2027-01-08\nrisk 100%\nwork 60\njob Logo\nwork 6").stdout
    expect output.starts_with("Offer Logo delivery on Mon 2027-01-04.")
    expect output.contains("The first that isn't is Fri 2027-01-08.")
  })
}

test "a name can't send control characters to the terminal" with scenarios {
  with_tool(() => {
    output = run_exact("client A\u{1b}[2J\ndue 2027-01-04\nwork 7\njob B\u{1b}[2J\nwork 1").stdout
    expect output.contains("risk to A") and not output.contains("\u{1b}")
  })
}

// The lines that --ways lists for a plan that begins with `exact`.
fn ways_for(rest: Str, date: Str) -> List<Text> {
  run = run_exact(rest, "--date {date} --ways")
  expect run.exit_code == 1
  run.stdout.lines().filter_map(line => line.strip_prefix("- ").map(way => "{way}"))
}

test "--ways changes nothing if the date is safe, and is refused without one" with scenarios {
  with_tool(() => {
    safe = run_exact("job Logo\nwork 30", "--date 2027-01-08")
    expect safe.exit_code == 0
    expect run_exact("job Logo\nwork 30", "--date 2027-01-08 --ways") == safe

    refused = run_exact("job Logo\nwork 30", "--ways")
    expect refused.exit_code == 2 and refused.stdout == "" and refused.stderr.contains("--date")
  })
}

test "--ways says so if nothing works" with scenarios {
  with_tool(() => {
    expect run_exact("job Logo\nwork 2\nwait 10\nwork 2", "--date 2027-01-08 --ways")
      == CommandResult {
        exit_code: 1,
        stdout: """
          Fri 2027-01-08 isn't safe to offer Logo.
          It's on time in 0.00% of futures, and you asked for 90%.

          The earliest safe date is Thu 2027-01-14.

          None of the changes tried makes Fri 2027-01-08 safe.

          Based on 50 futures from Mon 2027-01-04.

          """,
      }
  })
}

test "extra time is at most 4 hours a day, and stops as soon as it can" with scenarios {
  with_tool(() => {
    expect ways_for("job Logo\nwork 30.75", "2027-01-10")[0]
      == "Work 0.25 h more each workday through Wed 2027-01-06, 0.75 h in all."
    expect ways_for("job Logo\nwork 50", "2027-01-10")[0]
      == "Work 4 h more each workday through Fri 2027-01-08, 20 h in all."
    expect ways_for("job Logo\nwork 50.25", "2027-01-10")
      == ["Cut the job to 59%, which is 29.75 h."]
    expect ways_for("off 2027-01-04\njob Logo\nwork 1", "2027-01-04") == []
  })
}

test "the total of extra time leaves out what would take a day past 24 hours" with scenarios {
  with_tool(() => {
    expect ways_for("hours mon 23.5\nhours tue 24\njob Logo\nwork 56", "2027-01-06")[0]
      == "Work 2 h more each workday through Wed 2027-01-06, 2.5 h in all."
  })
}

test "a job is cut to no less than 25%, and each round is rounded up" with scenarios {
  with_tool(() => {
    expect ways_for("job Logo\nwork 23\nwork 0.25", "2027-01-04")
      == ["Cut the job to 25%, which is 5.75 + 0.25 h."]
    expect ways_for("job Logo\nwork 23.25\nwork 0.25", "2027-01-04") == []
    expect ways_for("job Logo\nwork 30.25", "2027-01-08").has("Cut the job to 99%, which is 30 h.")
  })
}

test "a deadline moves to a workday, at most 30 days on and within the century" with scenarios {
  with_tool(() => {
    acme = "job Logo\nwork 1\nclient Acme\ndue 2027-01-04\nwork 1\nwait"
    expect ways_for("{acme} 5\nwork 1", "2027-01-04") == ["Move Acme to Mon 2027-01-11."]
    expect ways_for("{acme} 30\nwork 1", "2027-01-04") == ["Move Acme to Wed 2027-02-03."]
    expect ways_for("{acme} 31\nwork 1", "2027-01-04") == []

    last = "hours sat..sun 6\njob Logo\nwork 1\nclient Acme\nstart 2127-01-02\ndue 2127-01-02\nwait"
    expect ways_for("{last} 2\nwork 1", "2027-01-04") == ["Move Acme to Sat 2127-01-04."]
    expect ways_for("{last} 3\nwork 1", "2027-01-04") == []
  })
}

test "a deadline that's moved to another's date ties with it in the file's order" with scenarios {
  with_tool(() => {
    // Acme is on time if it's ahead of Birch, or else if it's due after both are done.
    acme = "client Acme\ndue 2027-01-04\nwork 1\nwait 1\nwork 1\n"
    birch = "client Birch\ndue 2027-01-05\nrisk 100%\nwork 24\n"
    logo = "job Logo\nwork 1"
    expect ways_for("{acme}{birch}{logo}", "2027-01-29") == ["Move Acme to Tue 2027-01-05."]
    expect ways_for("{birch}{acme}{logo}", "2027-01-29") == ["Move Acme to Mon 2027-01-11."]
  })
}

test "a proposal can be withdrawn, unless it's certain" with scenarios {
  with_tool(() => {
    rest = "due 2027-01-04\nwork 999\njob Logo\nwork 1"
    expect ways_for("proposal Big Bid\nchance 99.99%\n{rest}", "2027-01-08")
      == ["Withdraw Big Bid."]
    expect ways_for("proposal Big Bid\nchance 100%\n{rest}", "2027-01-08") == []

    [escaped] = ways_for("proposal A\u{1b}[2J\nchance 50%\n{rest}", "2027-01-08")
      else panic("there's one way")
    expect not escaped.contains("\u{1b}")
  })
}

fn refusal(message: Str) -> CommandResult {
  CommandResult { exit_code: 2, stderr: "canitake: {message}\n" }
}

test "bad input exits with 2" with scenarios {
  with_tool(() => {
    expect run_command("x") == refusal(`"x": no such file or folder`)
    expect run_command("-", input: [0xff]) == refusal("the plan isn't UTF-8 text")
    expect run_exact("job") == refusal(`line 5: expected a line like "job NAME"`)
    expect run_exact("") == refusal(`the plan needs a line like "job NAME"`)
    expect run_exact("past 1 2\njob Dam\nwork 9000")
      == refusal("a round of Dam could overrun to more than 16383.75 hours")
    expect run_command("plan --trials 0").exit_code == 2
  })
}

test "a reader that goes away ends the tool with 141" with scenarios {
  with_tool(() => {
    process = start_command("plan --trials 1")
    process.close_output()
    expect process.wait_for_exit(1m) == 141
  })
}
