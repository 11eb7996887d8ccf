// The report that gives a date to offer, or says that there's none.
import server/scenarios { CommandResult, run_command, write_file }
import ../main { january_11, january_4, with_tool }

test "with no other work, the date is the day that the hours add up" with scenarios {
  with_tool(() => {
    expect january_4.run("off 2027-01-11\njob Logo\nwork 30.25") == CommandResult {
      stdout: """
        Offer Logo delivery on Tue 2027-01-12.
        It's on time in 100.00% of futures, and you asked for 90%.

        Based on 50 futures from Mon 2027-01-04.

        """,
    }
  })
}

test "it names the client who would pay for an earlier date" with scenarios {
  with_tool(() => {
    expect january_4.run("client Acme\ndue 2027-01-08\nwork 27\njob Logo\nwork 6")
      == CommandResult {
        stdout: """
          Offer Logo delivery on Mon 2027-01-11.
          It's on time in 100.00% of futures, and you asked for 90%.

          Client  Due             Allowed  Late without  Late with
          Acme    Fri 2027-01-08      10%         0.00%      0.00%

          You could deliver on Mon 2027-01-04, but not keep your other promises.
          It's on time in 100.00% of futures, and you asked for 90%.

          Client  Due             Allowed  Late without  Late with
          Acme    Fri 2027-01-08      10%         0.00%    100.00%  PUT AT RISK

          Based on 50 futures from Mon 2027-01-04.

          """,
      }
  })
}

test "it warns if rounding the date up could be unsafe" with scenarios {
  with_tool(() => {
    output =
      january_4.run("client Big\ndue 2027-01-08\nrisk 100%\nwork 60\njob Logo\nwork 6").stdout
    expect output.starts_with("Offer Logo delivery on Mon 2027-01-04.")
    expect output.contains("The first that isn't is Fri 2027-01-08.")
  })
}

test "an unlikely proposal that can't be delivered leaves no safe date" with scenarios {
  with_tool(() => {
    bid = "proposal Bid\nchance 8%\ndue 2027-01-08\nwork 31\n"
    expect january_4.run("{bid}job Logo\nwork 6") == CommandResult {
      exit_code: 1,
      stdout: """
        No date is safe to offer Logo.
        Even without it, the risk to Bid is 100.00%, and you allow 10%.

        You could deliver on Mon 2027-01-04, but not keep your other promises.
        It's on time in 100.00% of futures, and you asked for 90%.

        Client        Due             Allowed  Late without  Late with
        Bid (if won)  Fri 2027-01-08      10%       100.00%    100.00%  already at risk

        Based on 50 futures from Mon 2027-01-04.

        """,
    }
  })
}

test "there's no date if the free hours run out" with scenarios {
  with_tool(() => {
    expect january_4.run("off 2027-01-05..9999-12-31\njob Logo\nwork 6.25") == CommandResult {
      exit_code: 1,
      stdout: """
        No date is safe to offer Logo.
        Your free hours up to Sat 2127-01-04 aren't enough to be 90% sure of it.

        Based on 50 futures from Mon 2027-01-04.

        """,
    }
  })
}

test "a name can't send control characters to the terminal" with scenarios {
  with_tool(() => {
    output =
      january_4.run("client A\u{1b}[2J\ndue 2027-01-04\nwork 7\njob B\u{1b}[2J\nwork 1").stdout
    expect output.contains("risk to A") and not output.contains("\u{1b}")
  })
}

test "a proposal that's won in no future is shown as never won" with scenarios {
  jobs = """
    client Alder
      due 2027-01-12
      work 13
    proposal Grove
      chance 0%
      due 2027-01-15
      work 40
    job Harbor
      work 6
    """

  with_tool(() => {
    write_file("plans/week.plan", january_11.plan(jobs))
    expect run_command("plans/week.plan") == CommandResult {
      exit_code: 1,
      stdout: """
        No date is safe to offer Harbor.
        Even without it, the risk to Alder is 100.00%, and you allow 10%.

        You could deliver on Mon 2027-01-11, but not keep your other promises.
        It's on time in 100.00% of futures, and you asked for 90%.

        Client          Due             Allowed  Late without  Late with
        Alder           Tue 2027-01-12      10%       100.00%    100.00%  already at risk
        Grove (if won)  Fri 2027-01-15      10%     never won  never won

        Based on 10,000 futures from Mon 2027-01-11.

        """,
    }
  })
}

test "the report gives a confidence with its decimals, and one future in the singular"
    with scenarios {
  plan = """
    from 2027-01-11
    confidence 99.5%
    past 10 10
    hours 2027-01-11..2027-01-15 6
    job Harbor
      work 30.25
    """

  with_tool(() => {
    expect run_command("- --trials 1", input: plan) == CommandResult {
      exit_code: 1,
      stdout: """
        No date is safe to offer Harbor.
        Your free hours up to Sat 2127-01-11 aren't enough to be 99.5% sure of it.

        Based on 1 future from Mon 2027-01-11.

        """,
    }
  })
}
