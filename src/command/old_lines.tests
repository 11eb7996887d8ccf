// Lines whose dates are before `from`.
import random
import server/scenarios { CommandResult, run_command }
import ../main { january_11, refusal, spring_plan, with_tool }

test "a holiday in the wrong year is mentioned" with scenarios {
  (plan, skiing) = (spring_plan.utf8_lossy(), "off 2027-02-15..2027-02-19")
  with_tool(() => {
    without = run_command("-", input: plan.replace(skiing, "")).stdout
    expect without.starts_with("Offer Harbor Museum delivery on Wed 2027-02-10.")
    expect run_command("-", input: plan.replace(skiing, "off 2026-02-15..2026-02-19"))
      == CommandResult { stdout: "{without}Line 8 is ignored, as it ends on Thu 2026-02-19.\n" }
  })
}

test "old lines are mentioned in the file's order, but not one that ends on `from`" with scenarios {
  plan = """
    # Moved on a week.

    hours 2027-01-04..2027-01-10 8
    from 2027-01-11
    confidence 90%
    hours mon..fri 6
    off 2027-01-08..2027-01-11
    past 10 10
    client Alder
      start 2027-01-04
      due 2027-01-22
      work 6
      wait 2
      work 6
    off 2026-12-25
    job Harbor
      work 12
    """

  with_tool(() => {
    expect run_command("- --date 2027-01-12", input: plan) == CommandResult {
      exit_code: 1,
      stdout: """
        Tue 2027-01-12 isn't safe to offer Harbor.
        It's on time in 0.00% of futures, and you asked for 90%.

        Client  Due             Allowed  Late without  Late with
        Alder   Fri 2027-01-22      10%         0.00%      0.00%

        The earliest safe date is Wed 2027-01-13.

        Based on 10,000 futures from Mon 2027-01-11.
        Line 3 is ignored, as it ends on Sun 2027-01-10.
        Line 15 is ignored, as it ends on Fri 2026-12-25.

        """,
    }
  })
}

// The 1st is a Wednesday. The calendar ends with this month, so it's quick to build.
fn last_december(day: Int) -> Text { "9999-12-{day.zero_pad(2)}" }

test "any report ends with just the dated lines that are over, and they change nothing else" (
  seed: u32,
) with scenarios {
  var rng = random.new(seed)
  from = rng.between(5, 11)
  var lines: List<Text> = ["from {last_december(from)}", "confidence 90%", "past 1 1"]
  lines.append(["hours mon..sun 6", "", "# off 2026-01-01", "job Logo"])
  var last_days = Map<Text, Int>()
  for _ in 0..rng.below(6) {
    last = from + rng.between(-3, 2)
    dates = "{last_december(rng.between(1, last))}..{last_december(last)}"
    days = if rng.chance(0.5) { dates } else { last_december(last) }
    line = if rng.chance(0.5) { "off {days}" } else { "hours {days} {rng.below(9)}" }
    lines.push(line)
    last_days[line] = last
  }

  rng.shuffle(edit lines)
  lines.push("work {[6, 20, 999][rng.below(3)]}")

  var still_in_force = "", mentions = ""
  for i, line in lines {
    if last_days.get(line) is some(last) and last < from {
      weekday = ["Tue", "Wed", "Thu", "Fri", "Sat", "Sun", "Mon"][last % 7]
      mentions.add("Line {i + 1} is ignored, as it ends on {weekday} {last_december(last)}.\n")
    } else {
      still_in_force.add("{line}\n")
    }
  }

  date = "--date {last_december(from + 2)}"
  command = "- --trials 1 {["", date, "{date} --ways"][rng.below(3)]}"
  with_tool(() => {
    without = run_command(command, input: still_in_force)
    expect without.stdout.lines().last()?.starts_with("Based on") == true
    expect run_command(command, input: lines.join("\n"))
      == CommandResult { ..without, stdout: without.stdout + mentions }
  })
}

test "a first wait that began before the plan did is refused" with scenarios {
  alder = "client Alder\nstart 2027-01-04\ndue 2027-01-15\nwait 7\nwork 6\n"
  with_tool(() => {
    expect january_11.run("{alder}job Harbor\nwork 6") == refusal(
      "line 5: Alder began to wait before the plan begins, "
        + "so remove the start and give the days that are left"
    )
  })
}
