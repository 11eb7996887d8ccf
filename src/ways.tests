// Compares the search with one that's done as a user would do it by hand: edit the plan's text,
// read it afresh, and judge the date with the full-count model.
import random
import time { Date }
import ./advice
import ./full_count_model
import ./plan_file
import ./report
import ./units { hours_text }

// The calendar ends with the year 9999, so it's quick to build, and a move can run off its end.
const day_count = 45

fn date_of(day: Int) -> Date {
  Date.of(9999, 12, 31)?.plus_days(day + 1 - day_count) else panic("that's a date")
}

fn day_text(day: Int) -> Text {
  "{["Mon", "Tue", "Wed", "Thu", "Fri", "Sat", "Sun"][date_of(day).weekday() - 1]} {date_of(day)}"
}

data Task { wait: Text, work: Int }
data Client { name: Text, chance: Int, due: Int, risk: Int, tasks: List<Task> }

// A plan as it's written. Its clients are in the file's order, and its hours are in quarters.
data Sheet { hours: List<Int>, clients: List<Client>, job: List<Task> }

fn any_tasks(edit rng: random.Rng, size: Int) -> List<Task> {
  List.filled_by(rng.between(1, 3), i => {
    shortest = rng.below(4)
    wait = if i == 0 { "0" } else { "{shortest}..{shortest + rng.below(2)}" }
    Task { wait, work: rng.between(1, size) }
  })
}

fn any_sheet(edit rng: random.Rng) -> Sheet {
  usual = [4, 16, 16, 90][rng.below(4)]
  var hours = List.filled_by(day_count, _ => [0, 0, usual, usual, usual + 6][rng.below(5)])
  hours[day_count - 1] = usual
  clients = List.filled_by(rng.below(4), i => Client {
    name: "C{i}",
    chance: [50, 100][rng.below(2)],
    due: rng.between(5, 18),
    risk: [0, 25, 25, 100][rng.below(4)],
    tasks: any_tasks(edit rng, 2 * usual),
  })

  Sheet { hours, clients, job: any_tasks(edit rng, 4 * usual) }
}

fn tasks_text(tasks: [Task]) -> Text {
  tasks.map(task => "wait {task.wait}\nwork {hours_text(task.work)}\n").join("")
}

fn Sheet.read(self) -> Plan {
  var text = "from {date_of(0)}\nconfidence 75%\npast 4 4\npast 4 5\n"
  for day, quarters in @hours { text.add("hours {date_of(day)} {hours_text(quarters)}\n") }
  for client in @clients {
    text.add("proposal {client.name}\nchance {client.chance}%\nrisk {client.risk}%\n")
    text.add("due {date_of(client.due)}\n{tasks_text(client.tasks)}")
  }

  plan_file.parse("{text}job New\n{tasks_text(@job)}")
}

const trials = 4

fn Sheet.is_safe(self, due: Day, seed: Int) -> Bool {
  plan = @read()
  advice.is_safe(plan, full_count_model.run(plan, trials, seed), due)
}

fn Sheet.with_extra(self, extra: Int, through: Int) -> Sheet {
  var hours = @hours
  for day in 0..=through {
    if hours[day] > 0 { hours[day] = min(hours[day] + extra, 96) }
  }

  Sheet { ..self, hours }
}

fn work_by_hand(sheet: Sheet, due: Day, seed: Int) -> Text? {
  for extra in 1..=16 {
    if not sheet.with_extra(extra, due).is_safe(due, seed) { continue }
    for day in 0..=due {
      longer = sheet.with_extra(extra, day)
      if sheet.hours[day] > 0 and longer.is_safe(due, seed) {
        added = hours_text(longer.hours.sum() - sheet.hours.sum())
        return "- Work {hours_text(extra)} h more each workday through {day_text(day)}, {added} h in all."
      }
    }
  }

  none
}

fn cut_by_hand(sheet: Sheet, due: Day, seed: Int) -> Text? {
  for percent in reverse 25..100 {
    job = sheet.job.map(task => Task { ..task, work: (task.work * percent + 99) / 100 })
    if (Sheet { ..sheet, job }).is_safe(due, seed) {
      hours = job.map(task => hours_text(task.work)).join(" + ")
      return "- Cut the job to {percent}%, which is {hours} h."
    }
  }

  none
}

fn move_by_hand(sheet: Sheet, i: Int, due: Day, seed: Int) -> Text? {
  client = sheet.clients[i]
  for day in client.due + 1..=min(client.due + 30, day_count - 1) {
    var moved = copy sheet
    moved.clients[i].due = day
    if sheet.hours[day] > 0 and moved.is_safe(due, seed) {
      return "- Move {client.name} to {day_text(day)}."
    }
  }

  none
}

fn withdraw_by_hand(sheet: Sheet, i: Int, due: Day, seed: Int) -> Text? {
  client = sheet.clients[i]
  rest = Sheet { ..sheet, clients: sheet.clients.filter(other => other != client) }
  if client.chance < 100 and rest.is_safe(due, seed) { "- Withdraw {client.name}." } else { none }
}

fn ways_by_hand(sheet: Sheet, due: Day, seed: Int) -> List<Text> {
  in_table = List.filled_by(sheet.clients.size, i => i).sorted_by(i => sheet.clients[i].due)
  var lines: List<Text?> = [work_by_hand(sheet, due, seed), cut_by_hand(sheet, due, seed)]
  for i in in_table { lines.push(move_by_hand(sheet, i, due, seed)) }
  for i in in_table { lines.push(withdraw_by_hand(sheet, i, due, seed)) }
  lines.filter_map(line => line)
}

test "the ways are those that editing the plan by hand would find" (seed: u32) {
  set_time_limit(120s)
  var rng = random.new(seed)
  (sheet, due) = (any_sheet(edit rng), Day(rng.below(18)))
  if sheet.is_safe(due, seed) { return }

  plan = sheet.read()
  answer = inquiry.run(World.new(plan, seed), trials, :judge(due))
  text = report.write(plan, answer, Search { plan, due, trials, seed }.ways()).text
  listed = text.lines().filter(line => line.starts_with("- ")).map(line => copy line)
  expect listed == ways_by_hand(sheet, due, seed)
}
