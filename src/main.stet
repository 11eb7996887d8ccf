// Reads a plan, lives through its futures and prints the advice. Only this module uses ports.
import cli
import io
import system
import time { Date }
import ./answer { Question }
import ./forecast
import ./futures
import ./inquiry
import ./plan_file
import ./report
import ./ways { Search }
import ./world { World }

// Finds the earliest delivery date that's safe to offer for a new job, on a workday if it can.
// Exits with 0 if there is one, and with 1 if there isn't.
data Options {
  plan: cli.FileOrDash,
  date: Date?,                       // judge this delivery date instead
  ways: Bool,                        // if that date isn't safe, list changes that would make it so
  trials: forecast.Trials = 10_000,  // how many futures to live through
  seed: Int = 1,                     // another seed gives other futures
} where not ways or date is not none, "--ways needs a --date to make safe"

Options is cli.Cli { plan as "PLAN", date as "--date YYYY-MM-DD" }

table Exit    | code: u8 {
  safe        | 0
  not_safe    | 1
  bad_input   | 2
  lost_output | 3
}

data NotText {}
data DateOutOfRange { first: Date }

fn advise(options: Options) -> report.Report {
  bytes = io.reader_or_stdin(options.plan.path()).read_all()
  plan = plan_file.parse(bytes.utf8() else fail NotText {})
  question: Question = if options.date is some(date) {
    :judge(plan.calendar.day_of(date) else fail DateOutOfRange { first: plan.calendar.first })
  } else {
    :suggest
  }

  found = inquiry.run(World.new(plan, options.seed), options.trials, question)
  if options.ways and found.finding is :judgment(judged) and not judged.is_safe {
    search = Search { plan, due: judged.asked.day, trials: options.trials, seed: options.seed }
    return report.write(plan, found, search.ways())
  }

  report.write(plan, found)
}

// Prints the message on standard error, with any control characters escaped.
fn stop(exit: Exit, message: Str) -> u8 {
  io.report(exit.code, "canitake: {system.unquoted_line(message)}")
}

fn main() -> u8 {
  options = cli.read<Options>("canitake") catch e { return cli.report(e) }
  answer = advise(options) catch e {
    return stop(:bad_input, match e {
      io.Error(reason) => "{reason}"
      NotText(_) => "the plan isn't UTF-8 text"
      DateOutOfRange { first } => "--date must be in the century from {first}, when the plan begins"
      plan_file.Mistake { line: some(line), message } => "line {line}: {message}"
      plan_file.Mistake { line: none, message } => message
      futures.TooMuchWork { name } => "a round of {name} could overrun to more than 16383.75 hours"
    })
  }

  io.with_stdout(print => print(answer.text)) catch e {
    return stop(:lost_output, "the output is incomplete: {e.text()}")
  }

  if answer.is_safe { Exit.safe.code } else { Exit.not_safe.code }
}
