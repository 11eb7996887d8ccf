// Puts the advice into words.
import printf
import time { Date }
import unicode
import ./advice
import ./answer { Answer, Figures, Finding, Judgment, Suggestion }
import ./availability { weekday_names }
import ./plan { Plan }
import ./units { Day, certain, chance_text, hours_text }
import ./ways { Way }

pub data Report { text: Text, is_safe: Bool }

// `ways` is none unless they were looked for.
pub fn write(plan: Plan, answer: Answer, ways: List<Way>? = none) -> Report {
  claim result.is_safe == match answer.finding {
    :suggestion(found) => found.offer is not none
    :judgment(found) => found.is_safe
  }

  // What he reads first is the answer.
  claim result.text.starts_with(opening(plan, answer.finding))

  (text, is_safe) = match answer.finding {
    :suggestion(found) => (suggest(plan, answer, found), found.offer is not none)
    :judgment(found) => (judge(plan, answer, found, ways), found.is_safe)
  }

  Report { text: text + footer(plan, answer), is_safe }
}

// How a report has to begin: the date that he's told to offer is the answer's, and a date that he
// asks about is called safe only if it is.
spec fn opening(plan: Plan, finding: Finding) -> Text {
  match finding {
    :suggestion(found) => if found.offer is some(offer) {
      "Offer {job_name(plan)} delivery on {date_text(plan, offer.day)}.\n"
    } else {
      "No date is safe"
    }
    :judgment(found) => if found.is_safe {
      "{date_text(plan, found.asked.day)} is safe"
    } else {
      "{date_text(plan, found.asked.day)} isn't safe"
    }
  }
}

// Gives the date to offer, and shows who would pay for an earlier one.
fn suggest(plan: Plan, answer: Answer, found: Suggestion) -> Text {
  claim result.starts_with(opening(plan, :suggestion(found)))

  advised = if found.offer is some(offer) {
    offer_text(plan, answer, offer)
      + why_it_moved(plan, found.first_safe, offer.day)
      + later_date_warning(plan, found.next_unsafe)
  } else {
    "No date is safe to offer {job_name(plan)}.\n" + already_over(plan, answer)
  }

  confident = found.confident else return advised + too_few_hours(plan)
  if confident.day == found.first_safe { return advised }
  advised + cost_of_earlier_date(plan, answer, confident)
}

fn offer_text(plan: Plan, answer: Answer, offer: Figures) -> Text {
  "Offer {job_name(plan)} delivery on {date_text(plan, offer.day)}.\n"
    + outlook(plan, answer, offer)
}

// This is empty unless the offer has moved on from a day off.
fn why_it_moved(plan: Plan, first_safe: Day?, offer: Day) -> Text {
  day_off = first_safe else panic("with an offer, some date is safe")
  if day_off == offer { return "" }

  var text =
    "\nThe earliest safe date is {date_text(plan, day_off)}, but you don't work that day.\n"

  // The offer is the first safe workday, so any workday that it has passed is unsafe.
  if plan.calendar.has_workday_in(day_off, offer) {
    text.add("No workday before {date_text(plan, offer)} is safe.\n")
  }

  text
}

// This is empty if every date after the offer is safe.
fn later_date_warning(plan: Plan, next_unsafe: Day?) -> Text {
  day = next_unsafe else return ""
  "\nA later date isn't always safe. The first that isn't is {date_text(plan, day)}.\n"
}

fn cost_of_earlier_date(plan: Plan, answer: Answer, earlier: Figures) -> Text {
  "\nYou could deliver on {date_text(plan, earlier.day)}, but not keep your other promises.\n"
    + outlook(plan, answer, earlier)
}

fn too_few_hours(plan: Plan) -> Text {
  last = date_text(plan, Day(plan.calendar.day_count - 1))
  "Your free hours up to {last} aren't enough to be {chance_text(plan.confidence)} sure of it.\n"
}

// Says whether a date that the client has asked for is safe, and who would pay for it.
fn judge(plan: Plan, answer: Answer, found: Judgment, ways: List<Way>?) -> Text {
  claim result.starts_with(opening(plan, :judgment(found)))

  verdict = if found.is_safe { "is" } else { "isn't" }
  var text = "{date_text(plan, found.asked.day)} {verdict} safe to offer {job_name(plan)}.\n"
  text.add(outlook(plan, answer, found.asked))
  if found.first_safe is some(day) {
    text.add("\nThe earliest safe date is {date_text(plan, day)}.\n")
  } else {
    text.add("\nNo date is safe.\n")
  }

  if ways is some(listed) { text.add(list_ways(plan, found.asked.day, listed)) }
  text
}

fn list_ways(plan: Plan, due: Day, ways: [Way]) -> Text {
  date = date_text(plan, due)
  if ways.is_empty() { return "\nNone of the changes tried makes {date} safe.\n" }

  var text = "\nAny one of these makes {date} safe:\n"
  for way in ways { text.add("- {way_text(plan, way)}.\n") }
  text
}

fn way_text(plan: Plan, way: Way) -> Text {
  match way {
    :work_more(extra, through) => {
      added = plan.calendar.with_extra(extra, through).all_quarters() - plan.calendar.all_quarters()
      "Work {hours_text(extra)} h more each workday through {date_text(plan, through)}, "
        + "{hours_text(added)} h in all"
    }
    :cut_job(percent) => {
      hours = plan.new_job.cut_to(percent).rounds.map(round => hours_text(round.estimate))
      "Cut the job to {percent}%, which is {hours.join(" + ")} h"
    }
    :move(i, due) => "Move {commitment_name(plan, i)} to {date_text(plan, due)}"
    :withdraw(i) => "Withdraw {commitment_name(plan, i)}"
  }
}

fn footer(plan: Plan, answer: Answer) -> Text {
  futures = if answer.trials == 1 { "future" } else { "futures" }
  var text = "\nBased on {answer.trials.with_commas()} {futures} from {date_text(plan, 0)}.\n"
  for line in plan.ignored {
    text.add("Line {line.number} is ignored, as it ends on {with_weekday(line.last)}.\n")
  }

  text
}

// What happens to the new job and to each commitment, if the job is due on one day.
fn outlook(plan: Plan, answer: Answer, figures: Figures) -> Text {
  on_time = percent_text(share_rounded_down(figures.on_time, answer.trials))
  summary =
    "It's on time in {on_time} of futures, and you asked for {chance_text(plan.confidence)}.\n"
  if plan.commitments.is_empty() { return summary }

  var rows: List<List<Text>> = [["Client", "Due", "Allowed", "Late without", "Late with"]]
  for i, commitment in plan.commitments {
    (job, won, allowed) = (commitment.job, answer.won[i], commitment.allowed_risk)
    rows.push([
      if job.chance == certain { job.name } else { "{job.name} (if won)" },
      date_text(plan, commitment.due),
      chance_text(allowed),
      risk_text(answer.late_without[i], won),
      risk_text(figures.late[i], won),
      remark(
        is_over_without: advice.is_over_risk(answer.late_without[i], won, allowed),
        is_over_with: advice.is_over_risk(figures.late[i], won, allowed),
      ),
    ])
  }

  "{summary}\n{unicode.format_table(rows, [:left, :left, :right, :right, :right])}"
}

table remark(is_over_without: Bool, is_over_with: Bool) -> Str {
  false | true  => "PUT AT RISK"
  true  | true  => "already at risk"
  _     | false => ""
}

fn already_over(plan: Plan, answer: Answer) -> Text {
  var text = ""
  for i, commitment in plan.commitments {
    (late, won) = (answer.late_without[i], answer.won[i])
    if advice.is_over_risk(late, won, commitment.allowed_risk) {
      text.add("Even without it, the risk to {commitment_name(plan, i)} ")
      text.add("is {risk_text(late, won)}, and you allow {chance_text(commitment.allowed_risk)}.\n")
    }
  }

  text
}

fn risk_text(late: Size, won: Size) -> Text {
  if won == 0 { "never won" } else { percent_text(share_rounded_up(late, won)) }
}

// These return hundredths of a percent. A risk is rounded up and a success down, so that neither
// looks better than it was.
fn share_rounded_up(part: Size, whole: Size) -> Int {
  require whole > 0
  claim (result - 1) * whole < part * 10_000 <= result * whole

  (part * certain).ceil_div(whole)
}

fn share_rounded_down(part: Size, whole: Size) -> Int {
  require whole > 0
  claim result * whole <= part * 10_000 < (result + 1) * whole

  part * certain / whole
}

fn percent_text(hundredths: Int) -> Text { "{hundredths / 100}.{(hundredths % 100).zero_pad(2)}%" }

fn date_text(plan: Plan, day: Day) -> Text { with_weekday(plan.calendar.date_of(day)) }

fn with_weekday(date: Date) -> Text { "{weekday_names[date.weekday() - 1]} {date}" }

fn job_name(plan: Plan) -> Text { printf.replace_control_chars(plan.new_job.name) }

fn commitment_name(plan: Plan, i: Size) -> Text {
  printf.replace_control_chars(plan.commitments[i].job.name)
}

test risk_text {
  1, 3         => "33.34%"
  1, 1_000_000 => "0.01%"
  0, 7         => "0.00%"
  7, 7         => "100.00%"
  0, 0         => "never won"
}
