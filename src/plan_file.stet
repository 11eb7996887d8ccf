// Reads a plan from its text, which README.md describes. Each line is a keyword and its values.
import time { Date }
import ./availability { Availability, DatedHours, Span, WeekdayHours, weekday_names }
import ./calendar { Calendar }
import ./plan { Commitment, DatedLine, History, Job, PastJob, Plan, Round, Wait, sort_by_deadline }
import ./units { Chance, DailyQuarters, Day, Quarters, certain }

// `line` is none for a mistake that isn't on any one line, such as something that's missing.
pub data Mistake { line: Int?, message: Text }

// A mistake on the line that's being read.
data BadLine { message: Text }

table Keyword | usage: Str {
  from        | "from 2027-01-11"
  confidence  | "confidence 90%"
  hours       | "hours mon..fri 6"
  off         | "off 2027-02-15..2027-02-19"
  past        | "past 20 26.5"
  client      | "client NAME"
  proposal    | "proposal NAME"
  job         | "job NAME"
  due         | "due 2027-03-01"
  risk        | "risk 10%"
  chance      | "chance 40%"
  start       | "start 2027-02-01"
  work        | "work 12.5"
  wait        | "wait 2..5"
}

type Kind = client | proposal | job

// The lines below one heading.
type Section {
  kind: Kind,
  name: Text,
  line: Int,
  due: Date? = none,
  risk: Chance? = none,
  chance: Chance? = none,
  start: Date? = none,
  rounds: List<Round> = [],
  wait: Wait? = none,  // This is kept until the work that follows it is read.
}

// What has been read so far.
type Draft {
  from: Date? = none,
  confidence: Chance? = none,
  availability: Availability = Availability {},
  dated_lines: List<DatedLine> = [],
  history: List<PastJob> = [],
  sections: List<Section> = [],
}

pub fn parse(text: Str) -> Plan {
  var draft = Draft {}
  for index, line in text.lines() {
    words = line.words().list()
    values = words[..words.find_where(word => word == "#") else words.size]
    if values.is_empty() or values[0].starts_with("#") { continue }
    draft.add_line(index + 1, values[0], values[1..]) catch e {
      fail Mistake { line: index + 1, message: e.message }
    }
  }

  draft.finish()
}

fn Draft.add_line(edit self, line: Int, word: Str, values: [Str]) {
  keyword = Keyword.from_name(word) else {
    known = Keyword.all.map(each => each.name).join(", ")
    fail BadLine { message: "\"{word}\" isn't one of {known}" }
  }

  match (keyword, values) {
    (:from, [date]) => set_once(edit @from, read_date(date), keyword)
    (:confidence, [percent]) => set_once(edit @confidence, read_confidence(percent), keyword)
    (:hours, [days, hours]) => @set_hours(days, read_daily_hours(hours), line)
    (:off, [dates]) => {
      span = @read_dates(dates, line)
      @availability.days_off.push(span)
    }
    (:past, [estimate, actual]) => {
      @history.push(PastJob { estimate: read_work(estimate), actual: read_work(actual) })
    }
    (:client, [_, ..]) => @begin_section(:client, values, line)
    (:proposal, [_, ..]) => @begin_section(:proposal, values, line)
    (:job, [_, ..]) => @begin_section(:job, values, line)
    (:due | :risk | :chance | :start | :work | :wait, [value]) => {
      edit section = @sections.last()
        else fail BadLine { message: "{word} belongs below a client, a proposal or the job" }

      section.add_line(keyword, value)
    }
    else => fail BadLine { message: "expected a line like \"{keyword.usage}\"" }
  }
}

fn Draft.set_hours(edit self, days: Str, quarters: DailyQuarters, line: Int) {
  if days[0].is_digit() {
    span = @read_dates(days, line)
    @availability.dated.push(DatedHours(span, quarters))
    return
  }

  // A range may run over the end of the week, as sun..thu does.
  (first_name, last_name) = ends_of(days)
  first = read_weekday(first_name)
  for step in 0..=(read_weekday(last_name) - first).floor_mod(7) {
    @availability.weekly[(first + step) % 7] = WeekdayHours.given(quarters)
  }
}

// Also notes when the line ends, as `from` may not have been read yet.
fn Draft.read_dates(edit self, text: Str, line: Int) -> Span {
  span = read_span(text)
  @dated_lines.push(DatedLine { number: line, last: span.last })
  span
}

fn Draft.begin_section(edit self, kind: Kind, words: [Str], line: Int) {
  // A job's futures come from its name, so two with one name would always overrun together.
  name = words.join(" ")
  if @sections.first_where(section => section.name == name) is some(earlier) {
    fail BadLine { message: "line {earlier.line} already has the name \"{name}\"" }
  }

  if kind is :job and @sections.any(section => section.kind is :job) {
    fail BadLine { message: "a plan has only one new job" }
  }

  @sections.push(Section { kind, name, line })
}

fn Section.add_line(edit self, keyword: Keyword, value: Str) {
  match (keyword, @kind) {
    (:due, :client | :proposal) => set_once(edit @due, read_date(value), keyword)
    (:risk, :client | :proposal) => set_once(edit @risk, read_chance(value), keyword)
    (:chance, :proposal) => set_once(edit @chance, read_chance(value), keyword)
    (:start, _) => set_once(edit @start, read_date(value), keyword)
    (:wait, _) => set_once(edit @wait, read_wait(value), keyword)
    (:work, _) =>
      @rounds.push(Round { wait: @wait.take() else Wait {}, estimate: read_work(value) })
    else => fail BadLine { message: "a {@kind.name} can't have a {keyword.name} line" }
  }
}

fn set_once<T>(edit slot: T?, take value: T, keyword: Keyword) {
  if slot is not none { fail BadLine { message: "{keyword.name} was already given" } }
  slot = value
}

fn Draft.finish(take self) -> Plan {
  first = @from else fail missing(:from)
  confidence = @confidence else fail missing(:confidence)
  history = History.of(@history) else fail missing(:past)
  days = Calendar.new(@availability, first, calendar.max_days)
  if days.workdays.is_empty() {
    fail Mistake { line: none, message: "the plan has no free hours" }
  }

  var commitments = List<Commitment>(), new_job: Job? = none
  for section in @sections {
    job = section.to_job(days)
    if section.kind is :job {
      new_job = job
    } else {
      allowed_risk = section.risk else (certain - confidence)
      due = section.due_day(days)
      commitments.push(Commitment { job, due, allowed_risk, file_order: commitments.size })
    }
  }

  sort_by_deadline(edit commitments)

  // allow(slow-guard): the order is checked once in a run.
  Plan {
    calendar: days,
    confidence,
    history,
    commitments,
    new_job: new_job else fail missing(:job),
    ignored: @dated_lines.filter(line => line.last < first),
  }
}

fn missing(keyword: Keyword) -> Mistake {
  Mistake { line: none, message: "the plan needs a line like \"{keyword.usage}\"" }
}

fn Section.to_job(self, days: Calendar) -> Job {
  // Wherever the plan begins, a job's first round is ready on the day that its lines say, or on the
  // plan's first day if that has passed.
  claim if succeeds and @start is some(written) {
    wait = @rounds[0].wait
    result.rounds == @rounds and every waited in wait.shortest..=wait.longest {
      result.start + waited == max(time.days_between(days.first, written) + waited, 0)
    }
  }

  if @rounds.is_empty() { fail @lacks(:work) }
  if @wait is not none {
    fail @mistake("ends with a wait, which needs some work after it")
  }

  chance = if @kind is :proposal { @chance else fail @lacks(:chance) } else { certain }

  // The plan can't say how much of such a wait is left.
  if @start is some(date) and date < days.first and @rounds[0].wait.longest > 0 {
    fail @mistake(
      "began to wait before the plan begins, so remove the start and give the days that are left"
    )
  }

  start = if @start is some(date) and date > days.first { @day_of(days, date) } else { 0 }
  Job { name: @name, start, chance, rounds: @rounds }
}

fn Section.due_day(self, days: Calendar) -> Day {
  due = @due else fail @lacks(:due)
  if due < days.first { fail @mistake("was due on {due}, before the plan begins") }
  if @start is some(start) and due < start { fail @mistake("is due before it starts") }
  @day_of(days, due)
}

fn Section.day_of(self, days: Calendar, date: Date) -> Day {
  days.day_of(date) else fail @mistake("has the date {date}, which is over a century away")
}

fn Section.lacks(self, keyword: Keyword) -> Mistake {
  @mistake("needs a line like \"{keyword.usage}\"")
}

fn Section.mistake(self, predicate: Str) -> Mistake {
  Mistake { line: @line, message: "{@name} {predicate}" }
}

fn expected(what: Str, found: Str) -> BadLine {
  BadLine { message: "expected {what}, but found \"{found}\"" }
}

// Splits "a..b". A single value is both ends of its range.
fn ends_of(range: Str) -> (Str, Str) {
  (first, last) = range.cut_text("..")
  (first, last else first)
}

fn read_date(text: Str) -> Date {
  Date.parse(text) else fail expected("a date like 2027-03-01", text)
}

fn read_span(text: Str) -> Span {
  (first, last) = ends_of(text)
  span = Span { first: read_date(first), last: read_date(last) }
  if span.last < span.first { fail expected("the earlier date first", text) }
  span
}

fn read_weekday(text: Str) -> Int {
  weekday_names.find_where(name => name.equals_no_case_ascii(text))
    else fail expected("a date, a weekday like mon, or a range like mon..fri", text)
}

fn read_wait(text: Str) -> Wait {
  (first, last) = ends_of(text)
  if read_days(first) is some(shortest)
      and read_days(last) is some(longest)
      and shortest <= longest {
    return Wait { shortest, longest }
  }

  fail expected("a number of days like 3, or a range like 2..5", text)
}

fn read_days(text: Str) -> u16? { u16.of(try text.parse_digits(10)) }

fn read_work(text: Str) -> Quarters {
  if units.parse_hours(text) is some(quarters) and quarters > 0 { return quarters }
  fail expected("0.25 to 16383.75 hours, in whole quarter hours", text)
}

fn read_daily_hours(text: Str) -> DailyQuarters {
  if units.parse_hours(text) is some(quarters) and DailyQuarters.of(quarters) is some(daily) {
    return daily
  }

  fail expected("0 to 24 hours, in whole quarter hours", text)
}

fn read_chance(text: Str) -> Chance {
  units.parse_chance(text) else fail expected("0% to 100%, with at most two decimals", text)
}

fn read_confidence(text: Str) -> Chance {
  confidence = read_chance(text)
  if confidence == 0 { fail expected("a confidence above 0%", text) }
  confidence
}
