// The report on a date that's given with --date.
import server/scenarios { CommandResult }
import ../main { january_11, january_4, refusal, with_tool }

test "--date judges a date that the client asks for" with scenarios {
  with_tool(() => {
    jobs = "client Acme\ndue 2027-01-08\nwork 27\njob Logo\nwork 6"
    expect january_4.run(jobs, "--date 2027-01-07") == CommandResult {
      exit_code: 1,
      stdout: """
        Thu 2027-01-07 isn't safe to offer Logo.
        It's on time in 100.00% of futures, and you asked for 90%.

        Client  Due             Allowed  Late without  Late with
        Acme    Fri 2027-01-08      10%         0.00%    100.00%  PUT AT RISK

        The earliest safe date is Mon 2027-01-11.

        Based on 50 futures from Mon 2027-01-04.

        """,
    }

    too_soon = january_4.run(jobs, "--date 2027-01-10")
    expect too_soon.exit_code == 1 and too_soon.stdout.contains("on time in 0.00%")
    later = january_4.run(jobs, "--date 2027-01-12")
    expect later.exit_code == 0 and later.stdout.starts_with("Tue 2027-01-12 is safe to offer")
    expect january_4.run(jobs, "--date 2027-01-03")
      == refusal("--date must be in the century from 2027-01-04, when the plan begins")
  })
}

test "a date before the plan begins is refused" with scenarios {
  with_tool(() => {
    expect january_11.run("job Harbor\nwork 6", "--date 2027-01-10")
      == refusal("--date must be in the century from 2027-01-11, when the plan begins")
  })
}
