# Notes

## Open questions
- **Is a proposal's deadline an "existing deadline"?** Taken as yes. Its risk is counted among the futures in which it's won, so that an unlikely proposal can't hide a deadline that it would surely miss. The cost is that a long shot is judged on few futures, about 100 at a chance of 1%, so the seed can decide whether any date is offered.
- **What if a client is over its allowed risk even without the new job?** The spec says that a suggested date keeps every existing deadline within its risk, so no date is suggested, and the report names that client. He can move its deadline or raise its `risk`. The rare exception is a date at which the new job happens to rescue that client, by pushing other work out of its way. Such a date meets the spec, so it's offered, and only the "Late without" column shows the trouble.
- **Do overruns come together?** Taken as no between jobs, and yes within one: each job repeats the overrun of one past job in all its rounds. A month in which everything goes badly is only as likely as chance makes it.
- **Should a range of dates open the weekend days in it?** Taken as no, unless it has no usual workday at all. So for someone who works Monday to Friday, a range from Saturday to Sunday opens both days, but one from Friday to Sunday only sets the Friday, with no warning. He's then counted on for fewer hours than he may have meant.

## Rules that must always hold
1. I'm never counted on for more hours than I have free on a day, or for any on a day off, and work comes in whole quarter hours.
2. In every future I work on the earliest deadline that isn't waiting for feedback.
3. A date that I'm told to offer keeps every existing deadline within its allowed risk in the trials.
4. A date that I'm told to offer meets my confidence, and no earlier date would have been safe. If there's a safe date, I'm told one.
5. The figures with and without the job come from the same futures, so any difference is the job's doing.
6. Rounding never makes a risk look smaller, or a date look surer, than the trials found.
7. A report is the one that counting every future in full would give, however much work was skipped.

## Other rules
- The `from` day counts in full. The clock is never read, so the same plan and seed always give the same answer.
- Work that's finished on its due date is on time. A late job keeps its place until it's done.
- When deadlines tie, existing ones go before the new job, and among themselves in the order of the file.
- The suggested date can be a day off. That happens when it has to be as late as a client's deadline which is on one.
- `wait 3` after work that ends on a Monday lets the next round begin on Thursday. A first `wait` counts from the job's start.
- `off` beats any `hours` line, and hours for a date beat those for a weekday. Otherwise the later line wins.
- A date or a range that falls wholly on weekdays with no hours opens all its days. Any other range adds nothing to such a weekday, though it can cut what an earlier line gave it.
- `from`, `confidence`, `hours`, `off` and `past` are about the whole plan, even below a client's heading.
- A `start` before `from` counts as `from`. A `due` before `from` is refused, as that client needs a new date.
- Names must differ. A job's futures come from its name, so adding or removing a job leaves the others' draws alone, and renaming one draws it afresh.
- A proposal that's won in no future is shown as "never won", and holds up no date.
- A comment is a line that begins with `#`, or the rest of a line after a `#` that stands alone.
- Two limits come from the 16-bit lanes, and a plan that passes one is refused: deadlines and starts are within a century of `from`, and no `work` line can overrun to more than 16,383.75 hours.
