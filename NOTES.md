# Notes

## Open questions
- **Is a proposal's deadline an "existing deadline"?** Taken as yes. Its risk is counted among the futures in which it's won, so that an unlikely proposal can't hide a deadline that it would surely miss.
- **What if a client is over its allowed risk even without the new job?** The spec says that a suggested date keeps every existing deadline within its risk, so no date is suggested, and the report names that client. He can move its deadline or raise its `risk`.
- **Do overruns come together?** Taken as no between jobs, and yes within one: each job repeats the overrun of one past job in all its rounds. A month in which everything goes badly is only as likely as chance makes it.

## Rules that must always hold
1. I'm never counted on for more hours than I have free on a day, or for any on a day off, and work comes in whole quarter hours.
2. In every future I work on the earliest deadline that isn't waiting for feedback.
3. A date that I'm told to offer keeps every existing deadline within its allowed risk in the trials.
4. A date that I'm told to offer meets my confidence, and no earlier date would have been safe. If there's a safe date, I'm told one.
5. The figures with and without the job come from the same futures, so any difference is the job's doing.
6. Rounding never makes a risk look smaller, or a date look surer, than the trials found.
