// Which hours are worked when lines of hours overlap.
import server/scenarios { CommandResult }
import ../main { first_line, january_11, january_4, with_tool }

// The whole report for a plan from the 11th, if Harbor is its only job.
fn sure_offer(date: Str) -> CommandResult {
  CommandResult {
    stdout: """
      Offer Harbor delivery on {date}.
      It's on time in 100.00% of futures, and you asked for 90%.

      Based on 10,000 futures from Mon 2027-01-11.

      """,
  }
}

test "hours for a range that's just a weekend are worked" with scenarios {
  with_tool(() => {
    expect first_line(january_4.run("hours 2027-01-09..2027-01-10 8\njob Logo\nwork 46"))
      == "Offer Logo delivery on Sun 2027-01-10."
  })
}

test "a Saturday's hours are gone once a later line takes the whole fortnight's" with scenarios {
  with_tool(() => {
    hours = "hours 2027-01-09 8\nhours 2027-01-04..2027-01-17 0\n"
    expect first_line(january_4.run("{hours}job Logo\nwork 6"))
      == "Offer Logo delivery on Mon 2027-01-18."
  })
}

test "a range doesn't open a closed weekend, but a line of its own does" with scenarios {
  (range, closed) = ("hours 2027-01-11..2027-03-31 6", "hours sat..sun 0")
  own_line = "hours 2027-01-16..2027-01-17 4"
  with_tool(() => {
    expect january_11.with_hours("{range}\n{closed}").run("job Harbor\nwork 42")
      == sure_offer("Tue 2027-01-19")
    expect january_11.with_hours("{closed}\n{range}\n{own_line}").run("job Harbor\nwork 72")
      == sure_offer("Mon 2027-01-25")
  })
}

test "the last line that names a weekday says whether it's closed" with scenarios {
  rest = "hours 2027-01-11..2027-01-17 6\njob Harbor\nwork 12"
  with_tool(() => {
    expect january_11.with_hours("hours mon 6\nhours sun..mon 0").run(rest)
      == sure_offer("Wed 2027-01-13")
    expect january_11.with_hours("hours sun..mon 0\nhours mon..tue 1").run(rest)
      == sure_offer("Tue 2027-01-12")
  })
}

test "a longer range doesn't undo a day that's set above it" with scenarios {
  with_tool(() => {
    hours = "hours mon..fri 6\nhours 2027-01-14 {each(0, 2)}\nhours 2027-01-11..2027-01-22 4"
    expect january_11.with_hours(hours).run("job Harbor\nwork 16") == sure_offer("Fri 2027-01-15")
  })
}

test "a longer range cuts the days that are set above it, and raises none" with scenarios {
  plan = """
    hours 2027-01-12..2027-01-13 2
    hours 2027-01-14 10
    hours 2027-01-11..2027-01-22 8
    hours 2027-01-15 9
    job Harbor
      work 30.25
    """

  with_tool(() => {
    expect january_11.run(plan, "--date 2027-01-15 --ways") == CommandResult {
      exit_code: 1,
      stdout: """
        Fri 2027-01-15 isn't safe to offer Harbor.
        It's on time in 0.00% of futures, and you asked for 90%.

        The earliest safe date is Mon 2027-01-18.

        Any one of these makes Fri 2027-01-15 safe:
        - Work 0.25 h more each workday through Fri 2027-01-15, 1.25 h in all.
        - Cut the job to 95%, which is 28.75 h.

        Based on 10,000 futures from Mon 2027-01-11.

        """,
    }
  })
}

test "a weekend's line opens just the Saturday if only the Sunday is closed" with scenarios {
  hours = "hours mon..fri 6\nhours sun 0\nhours 2027-01-16..2027-01-17 4"
  with_tool(() => {
    expect january_11.with_hours(hours).run("job Harbor\nwork 38") == sure_offer("Mon 2027-01-18")
  })
}

test "a range raises one that's as long, and beats a later line for a weekday" with scenarios {
  plan = """
    hours 2027-01-11..2027-01-12 2
    hours 2027-01-12..2027-01-13 8
    hours 2027-01-14..2027-01-15 5
    hours fri 1
    job Harbor
      work 28.25
    """

  with_tool(() => {
    expect january_11.run(plan, "--date 2027-01-15 --ways") == CommandResult {
      exit_code: 1,
      stdout: """
        Fri 2027-01-15 isn't safe to offer Harbor.
        It's on time in 0.00% of futures, and you asked for 90%.

        The earliest safe date is Mon 2027-01-18.

        Any one of these makes Fri 2027-01-15 safe:
        - Work 0.25 h more each workday through Mon 2027-01-11, 0.25 h in all.
        - Cut the job to 99%, which is 28 h.

        Based on 10,000 futures from Mon 2027-01-11.

        """,
    }
  })
}
