# Notes

## Open questions
None.

## Rules that must always hold
1. I'm never counted on for more hours than I have free on a day, or for any on a day off, and work comes in whole quarter hours.
2. In every future I work on the earliest deadline that isn't waiting for feedback.
3. A date that I'm told to offer is safe: it meets my confidence, and keeps every existing deadline within its allowed risk in the trials. It's the earliest safe workday, or the earliest safe date if no workday is safe. If there's a safe date, I'm told one.
4. The figures with and without the job come from the same futures, so any difference is the job's doing.
5. Rounding never makes a risk look smaller, or a date look surer, than the trials found.
6. A report is the one that counting every future in full would give, however much work was skipped.
7. If I write any change that `--ways` lists into my plan, and ask about the same date with the same trials and seed, I'm told that it's safe. Within its limits no way is missed, and no smaller change of its kind would have done, even where a bigger one fails.
8. A dated line never gives back hours that I've ruled out. It adds none to a weekday that I've closed, unless all its dates fall on closed weekdays, and none to a date that an earlier, shorter dated line covers.
9. Every dated line that ends before `from` is mentioned in the report, and no other is.

## Other rules
- The `from` day counts in full. The clock is never read, so the same plan and seed always give the same answer.
- Work that's finished on its due date is on time. A late job keeps its place until it's done.
- When deadlines tie, existing ones go before the new job, and among themselves in the order of the file. That goes for a deadline that `--ways` moves, too.
- `wait 3` after work that ends on a Monday lets the next round begin on Thursday. A first `wait` counts from the job's `start`, or from `from` if it has none.
- `from`, `confidence`, `hours`, `off` and `past` are about the whole plan, even below a client's heading.
- A `due` before `from` is refused, as that client needs a new date.
- Names must differ. A job's futures come from its name, so adding or removing a job leaves the others' draws alone, and renaming one draws it afresh.
- A comment is a line that begins with `#`, or the rest of a line after a `#` that stands alone.
- Two limits come from the 16-bit lanes, and a plan that passes one is refused: deadlines and starts are within a century of `from`, and no `work` line can overrun to more than 16,383.75 hours.
- The extra time that `--ways` gives is the least for each day, which may not be the least in all.
- A way has to make the date safe for everyone. So a client who's over its risk without the job has to be rescued by the same change.
