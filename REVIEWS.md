# Reviews

The owner has settled all fifteen questions below. Items 1, 3, 10 and 11 were fixed, and so was item 9's closed weekend. The rest stay as they're described. README.md and NOTES.md give today's rules.

## 2027-01-09, at 13fe87d

No bug found.

### What I tried
- 6,000 random plans with no chance in them, each asked for a date and asked with `--date --ways`. All 12,000 reports and exit codes matched a model written for this review. They had ties, holidays, 24-hour days and late starts; 840 listed ways, 19 moved the offer and one left it on a day off. No withdrawal was among them, as that needs a proposal that's left to chance.
- 123 small plans with overruns, ranges of waits and proposals, at a million futures. Every figure was within 0.2 of a point of the odds found by listing every outcome.
- About 300 random plans of up to 70 deadlines, many overloaded, with and without `--ways`. None panicked, and the slowest took 17 s (`--ways`, 70 deadlines).
- Odd text: a byte order mark, CRLF, tabs, `#` and control characters in names, odd numbers, dates and ranges, an empty plan, a plan given twice, and the report piped back in. Each was read rightly or refused.
- A link, a folder, one core, the years 1 and 9999, the century's last day, the longest wait, 2^32 futures (15 s) and 1,000 weekly deadlines (6 s).

### For the owner to decide
README.md or NOTES.md allows each of these, but they could hurt a user. The likeliest to mislead come first. The plans have `from 2027-01-11`, `confidence 90%` and `past 10 10`, and `hours mon..fri 6` unless other weekly hours are given. A `/` stands for a new line.

1. **An offer that moves past unsafe workdays doesn't say that they're unsafe.** Take `client Alder / due 2027-01-17 / work 12 / wait 3 / work 6 / client Birch / due 2027-01-18 / risk 100% / work 60 / job Harbor / work 12`. The offer is Fri 01-29, and the only reason given is "The earliest safe date is Sun 2027-01-17, but you don't work that day." That makes Mon 01-18 look fine, though it's on time in 0% of futures. Before offers moved, the report warned of that Monday, and the ticket says "The paragraphs that follow today still follow". Should the warning come back?
2. **A range of dates can drop or add days with no warning.** With `hours sat 4 / hours 2027-01-11..2027-01-31 8`, only the Saturdays are worked, so a 10-hour job is offered for Sat 01-23, and not Tue 01-12. With `hours mon..thu 6`, a range from Monday to Friday doesn't open the Friday. And with no weekly line, `hours 2027-01-11..2027-03-31 6` counts every weekend, so 42 hours are promised for Sun 01-17. README.md speaks only of weekend days. Should a range that skips days be reported?
3. **A wait that began before `from` starts again.** For `client A / start 2027-01-04 / wait 7 / due 2027-01-15 / work 6`, the feedback would be in by 01-11. The wait is counted from 01-11, so A is "100.00%" late and no date is safe for any job. This happens to anyone who moves `from` forward without shortening the wait.
4. **A file that's cut short is answered if what's left is a plan.** examples/spring.plan less its last two bytes ends in `work 1`, and is offered 03-01 in place of 03-12. Likewise, a `work` line left below a heading that's been commented out joins the job above. The report never gives the hours that it read, so neither shows.
5. **An unlikely proposal may not be protected.** With `proposal P / chance 0.01% / due 2027-01-13 / risk 0% / work 18 / job New / work 10`, seed 1 offers 01-13. Seed 2 says "never won" and offers 01-12, which makes P late whenever it's won. So does a chance of 1% with `--trials 50`.
6. **A client can depend on the new job to be on time.** With `client A / due 2027-01-15 / risk 100% / work 6 / wait 3 / work 6 / client B / start 2027-01-14 / due 2027-01-15 / work 12 / job New / work 12`, 01-12 is offered. B is always late without the job, and its row has no mark. If the offer is turned down, B is missed.
7. **A listed way has nothing to spare.** The example's "Cut the job to 79%" for 2027-02-12 wasn't safe with 3 of 40 other seeds.
8. **`--ways` is slow a century out.** With a second past job, `past 10 14`, I stopped `job New / start 2126-01-07 / work 100` with `--date 2126-01-31 --ways` after a minute. No real plan is likely to be like that.

## 2027-01-09, a second look, at 84fbb7c

No bug found.

### What I tried
- Whole reports for plans *with* chance in them, against a model that rolls the same dice and then works a day at a time. All 38,000 reports and exit codes for 19,000 random plans matched, but for column widths, which I didn't compare. 4,600 listed ways, with 1,200 withdrawals among them, and 212 moved the offer.
- Those plans had up to 130 deadlines, 66,000 past jobs, 30 rounds in a job, waits of 300 days, hours that run out for good, and 1 to 600,000 futures. Some 7,500 went through a build without AVX-512.
- Whether jobs with like names, such as "Client 12" and "Client 21", win or overrun together. In 630 runs of a million futures, the figures strayed no more than chance allows.
- The ticket's "no slower". Both examples give the same report as at af36fb7, within 1% of the time, at two million futures.
- Both examples with a weekly retainer, a 5,000-hour job due in 2099, a 40-fold overrun, 2,800 `off` lines, or hours that dwindle. The slowest took 8 s, with `--ways`. With 70,000 past jobs it took 26 s.
- Odd, repeated and misspelt options, numbers such as `1,5` and `1:30`, UTF-16, lines that end in CR alone, wide letters in names, a plan that arrives slowly, and closed input and output. Each was read rightly or refused.

### For the owner to decide
The eight above are still open. README.md or NOTES.md allows these too, and the first four can give a date that's too early. The plans are written as above.

9. **A range of dates can override hours that I've ruled out.** `hours 2027-01-11..2027-03-31 6 / hours sat..sun 0 / job New / work 42`, with no other weekly line, works the weekend and offers Sun 01-17. Adding `hours mon..fri 6` makes it Tue 01-19. This is item 2 again, but here the plan says outright that weekends have no hours, so it's the nearest thing to a bug that I saw. Likewise, `hours 2027-01-11..2027-01-29 8 / hours fri 2` counts on 8 hours each Friday, though `hours fri 0` is obeyed. Should a later weekday line win?
10. **A line for shorter days reopens a day that was closed above it.** `hours 2027-01-14 0 / hours 2027-01-11..2027-01-22 4 / job New / work 16` offers Thu 01-14, the day with `hours` of 0. With the two lines swapped, it offers Fri 01-15.
11. **A holiday in the wrong year is ignored without a word.** In examples/spring.plan, write the skiing week as `off 2026-02-15..2026-02-19`. The offer goes from 03-12 to 02-10, which with the real holiday makes Cedar Foods late in 29.64% of futures, and not the 2.12% shown. Should lines that end before `from` be mentioned?
12. **Taking a chance on the new job also takes one on existing clients.** Remove the `risk` lines from examples/spring.plan, and lower `confidence` to 70%. The offer goes from 03-02 to 02-09, and Cedar Foods from 0.00% late to 29.64% with no mark, as every allowed risk has become 30%.
13. **Cutting more than `--ways` says can fail, and the report doesn't warn of it.** For `client A / due 2027-01-22 / work 3 / wait 6 / work 3 / client B / due 2027-01-14 / work 9 / job New / work 20 / wait 1 / work 12` and `--date 2027-01-19 --ways`, it says "Cut the job to 90%". Cut to 75%, which is 15 + 9 h, A is late in every future. An offer has such a warning for later dates.
14. **One tiny past job can rule out every date.** Add `past 0.5 2` to examples/spring.plan. Every job then takes four times its estimate in one future in 11, and no date is safe. Nothing points to that line. Should past jobs count by their size?
15. **A long shot that's at risk blocks a job that can't affect it.** For `proposal P / chance 1% / due 2027-01-12 / work 20 / job New / start 2027-06-01 / work 1`, no date is safe, and June is said to "not keep your other promises".
