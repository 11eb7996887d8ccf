// Runs the real main on a simulated machine. This file has the helpers for that, and the tests of
// input and output. src/command/ has a file of tests for each other subject.
import server/scenarios { CommandResult, run_command, start_command }

const readme: [u8] = embed "../README.md"
const week_plan: [u8] = embed "../examples/week.plan"
pub const spring_plan: [u8] = embed "../examples/spring.plan"
const spring_out: [u8] = embed "../examples/spring.out"

// The lines that come above the jobs in a test's plan, and the options that it's always run with.
pub data Setup {
  from: Text,
  hours: Text = "hours mon..fri 6",
  past: Text = "10 10",  // Estimates are always right, unless a test says otherwise.
  options: Text = "",
}

// Each is named after the Monday in 2027 on which its plans begin.
pub const january_4 = Setup { from: "2027-01-04", past: "1 1", options: "--trials 50" }
pub const january_11 = Setup { from: "2027-01-11" }

pub const four_hour_days = january_11.with_hours("hours mon..fri 4")

pub fn Setup.with_hours(self, hours: Str) -> Setup { Setup { ..self, hours } }

pub fn Setup.plan(self, rest: Str) -> Text {
  "from {@from}\nconfidence 90%\n{@hours}\npast {@past}\n{rest}"
}

pub fn Setup.run(self, rest: Str, options: Str = "") -> CommandResult {
  run_command("- {@options} {options}", input: @plan(rest))
}

// The machine has one file, called "plan".
pub fn with_tool(scene: fn()) {
  plan = january_4.plan("job Logo\nwork 6\n")
  scenarios.run(main, autostart: false, files: [("plan", plan)], scene)
}

pub fn first_line(run: CommandResult) -> Text { run.stdout.cut('\n').0 }

pub fn refusal(message: Str) -> CommandResult {
  CommandResult { exit_code: 2, stderr: "canitake: {message}\n" }
}

// Markdown shows these lines as a block of code.
fn as_block(text: Str) -> Text {
  lines = text.lines().map(line => if line.is_empty() { "\n" } else { "    {line}\n" })
  "\n\n{lines.join("")}\n"
}

test "README.md shows its first plan whole, and the whole report for it" with scenarios {
  with_tool(() => {
    run = run_command("-", input: week_plan)
    expect run.exit_code == 0
    expect readme.contains(as_block(week_plan.utf8_lossy()))
      and readme.contains(as_block(run.stdout))
  })
}

test "the example gives the answer that's kept beside it" with scenarios {
  with_tool(() => {
    expect run_command("-", input: spring_plan) == CommandResult { stdout: spring_out.utf8_lossy() }
  })
}

test "bad input exits with 2" with scenarios {
  with_tool(() => {
    expect run_command("x") == refusal(`"x": no such file or folder`)
    expect run_command("-", input: [0xff]) == refusal("the plan isn't UTF-8 text")
    expect january_4.run("job") == refusal(`line 5: expected a line like "job NAME"`)
    expect january_4.run("") == refusal(`the plan needs a line like "job NAME"`)
    expect january_4.run("past 1 2\njob Dam\nwork 9000")
      == refusal("a round of Dam could overrun to more than 16383.75 hours")
    expect run_command("plan --trials 0").exit_code == 2
  })
}

test "a reader that goes away ends the tool with 141" with scenarios {
  with_tool(() => {
    process = start_command("plan --trials 1")
    process.close_output()
    expect process.wait_for_exit(1m) == 141
  })
}
