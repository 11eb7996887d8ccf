# Reviews

## 2027-01-09, at 13fe87d

No bug found.

### What I tried
- 6,000 random plans with no chance in them, each asked for a date and asked with `--date --ways`. All 12,000 reports and exit codes matched a model written for this review. They had ties, holidays, 24-hour days and late starts; 840 listed ways, 19 moved the offer and one left it on a day off. No withdrawal was among them, as that needs a proposal that's left to chance.
- 123 small plans with overruns, ranges of waits and proposals, at a million futures. Every figure was within 0.2 of a point of the odds found by listing every outcome.
- About 300 random plans of up to 70 deadlines, many overloaded, with and without `--ways`. None panicked, and the slowest took 17 s (`--ways`, 70 deadlines).
- Odd text: a byte order mark, CRLF, tabs, `#` and control characters in names, odd numbers, dates and ranges, an empty plan, a plan given twice, and the report piped back in. Each was read rightly or refused.
- A link, a folder, one core, the years 1 and 9999, the century's last day, the longest wait, 2^32 futures (15 s) and 1,000 weekly deadlines (6 s).

### For the owner to decide
README.md or NOTES.md allows each of these, but they could hurt a user. The likeliest to mislead come first. The plans have `from 2027-01-11`, `confidence 90%` and `past 10 10`, and `hours mon..fri 6` unless other weekly hours are given. A `/` stands for a new line.

1. **An offer that moves past unsafe workdays doesn't say that they're unsafe.** Take `client Alder / due 2027-01-17 / work 12 / wait 3 / work 6 / client Birch / due 2027-01-18 / risk 100% / work 60 / job Harbor / work 12`. The offer is Fri 01-29, and the only reason given is "The earliest safe date is Sun 2027-01-17, but you don't work that day." That makes Mon 01-18 look fine, though it's on time in 0% of futures. Before offers moved, the report warned of that Monday, and the ticket says "The paragraphs that follow today still follow". Should the warning come back?
2. **A range of dates can drop or add days with no warning.** With `hours sat 4 / hours 2027-01-11..2027-01-31 8`, only the Saturdays are worked, so a 10-hour job is offered for Sat 01-23, and not Tue 01-12. With `hours mon..thu 6`, a range from Monday to Friday doesn't open the Friday. And with no weekly line, `hours 2027-01-11..2027-03-31 6` counts every weekend, so 42 hours are promised for Sun 01-17. README.md speaks only of weekend days. Should a range that skips days be reported?
3. **A wait that began before `from` starts again.** For `client A / start 2027-01-04 / wait 7 / due 2027-01-15 / work 6`, the feedback would be in by 01-11. The wait is counted from 01-11, so A is "100.00%" late and no date is safe for any job. This happens to anyone who moves `from` forward without shortening the wait.
4. **A file that's cut short is answered if what's left is a plan.** examples/spring.plan less its last two bytes ends in `work 1`, and is offered 03-01 in place of 03-12. Likewise, a `work` line left below a heading that's been commented out joins the job above. The report never gives the hours that it read, so neither shows.
5. **An unlikely proposal may not be protected.** With `proposal P / chance 0.01% / due 2027-01-13 / risk 0% / work 18 / job New / work 10`, seed 1 offers 01-13. Seed 2 says "never won" and offers 01-12, which makes P late whenever it's won. So does a chance of 1% with `--trials 50`.
6. **A client can depend on the new job to be on time.** With `client A / due 2027-01-15 / risk 100% / work 6 / wait 3 / work 6 / client B / start 2027-01-14 / due 2027-01-15 / work 12 / job New / work 12`, 01-12 is offered. B is always late without the job, and its row has no mark. If the offer is turned down, B is missed.
7. **A listed way has nothing to spare.** The example's "Cut the job to 79%" for 2027-02-12 wasn't safe with 3 of 40 other seeds.
8. **`--ways` is slow a century out.** With a second past job, `past 10 14`, I stopped `job New / start 2126-01-07 / work 100` with `--date 2126-01-31 --ways` after a minute. No real plan is likely to be like that.
