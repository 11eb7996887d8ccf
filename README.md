# Can I Take This Job

`canitake` works through a consultant's next months under 10,000 futures of overruns, slow feedback and proposals won or lost. It gives the earliest workday on which it's safe to offer delivery of a new job, and shows which clients an earlier date would put at risk.

A date is *safe* if the new job meets it with your chosen confidence, and every existing deadline stays within its allowed risk.

    stet build -o tmp/canitake
    tmp/canitake examples/spring.plan                             # find a date
    tmp/canitake examples/spring.plan --date 2027-02-12           # judge the date that the client wants
    tmp/canitake examples/spring.plan --date 2027-02-12 --ways    # and what would make it safe

[The first answer](examples/spring.out) begins:

    Offer Harbor Museum delivery on Fri 2027-03-12.
    It's on time in 93.65% of futures, and you asked for 90%.

`--trials N` sets the number of futures, `--seed N` draws other ones, and `-` reads the plan from standard input. It exits with 0 if the date is safe, 1 if it isn't or there's none, 2 for bad input and 3 if the output couldn't be written (141 for a closed pipe).

## The plan

    from 2027-01-11               # the first day on which you can work
    confidence 90%

    hours mon..fri 6              # free hours, in steps of 0.25
    hours 2027-01-28 2            # a date, or a range of dates, with other hours
    off 2027-02-15..2027-02-19

    past 20 19                    # a finished job: estimated hours, then actual hours
    past 30 41

    client Birch Legal
      due 2027-02-05
      risk 2%                     # allowed chance of being late; 100% less your confidence by default
      work 24                     # estimated hours that are left
      wait 2..5                   # calendar days until the client's feedback comes
      work 6

    proposal Grove Hotel          # like a client, with a chance of being accepted
      chance 60%
      start 2027-02-01            # any job can have a day before which it can't begin
      due 2027-04-02
      work 24

    job Harbor Museum             # the one that you're asking about
      work 36

A job has as many `work` lines as it needs, each with an optional `wait` before it. Begin with a `wait` if the client has a draft now.

### When lines of hours overlap

`off` beats any `hours` line, and hours for a date beat those for a weekday. Otherwise the later line wins. But in these cases a range of dates can only cut a day's hours, and adds none, with no warning:

- **The weekday has no hours, and the range includes a usual workday.** A range can skip any weekday in this way, not only a weekend. If you work Monday to Thursday, a range from Monday to Friday leaves the Friday free.
- **The weekday is closed, and the range has a date that isn't.** A weekday is *closed* if the last weekday line that names it gives 0. So `hours sat..sun 0` keeps your weekends out of `hours 2027-01-11..2027-03-31 6`, whichever comes first.
- **An earlier, shorter dated line covers the day.** Shorter means fewer dates, as written. So `hours 2027-01-14 2` isn't undone by `hours 2027-01-11..2027-01-22 4` below it.

To work a Saturday or a weekend, give it a line of its own, as in `hours 2027-01-30..2027-01-31 4`. If only one of those two days is closed, give that one a line of its own too.

### When `from` moves forward

Old lines can stay. But each `off` line or dated `hours` line that ends before `from` is mentioned at the end of any report, in the file's order, in case its year is wrong. The exit code stays the same.

    Based on 10,000 futures from Mon 2027-01-11.
    Line 8 is ignored, as it ends on Thu 2026-02-19.

A `start` before `from` counts as `from`, unless the first `work` of that client, proposal or job has a `wait` before it that can be above 0. The plan can't say how much of that wait is left, so it's refused as bad input. Remove the `start`, and give the days that are left.

## Days off

A *workday* is a date on which your plan has free hours. So a holiday isn't one, nor is a date with `hours` of 0, but a Saturday that you've opened is.

If a client is due on a day off, the earliest safe date can be that same day. The offer then moves forward to the first workday that's safe. The report is about that date, and says after its table:

    The earliest safe date is Sun 2027-01-17, but you don't work that day.

That's usually the next workday. But a client who's due by then goes ahead of the new job, which can make that day unsafe, and then the offer moves on as far as it has to. Once it has moved past a workday, the paragraph gains a line with the offer's date:

    No workday before Fri 2027-01-29 is safe.

If no workday in the plan's century is safe, the offer stays on the day off, without that paragraph.

`--date` moves nothing. A day off is judged like any other date, and that report's earliest safe date may be one.

## What would make the client's date safe

`--ways` needs a `--date`, and changes nothing if that date is safe. Otherwise the report gains a paragraph, and still exits with 1:

    Any one of these makes Fri 2027-02-12 safe:
    - Work 0.5 h more each workday through Fri 2027-02-12, 12.5 h in all.
    - Cut the job to 79%, which is 28.5 + 8 h.
    - Move Cedar Foods to Mon 2027-03-15.

Each line is one change, made alone to your plan. Write it in, and the date is safe with the same trials and seed. (A range can't raise a shorter line above it, so add extra time to such a line itself.) These are tried, and if none works the paragraph says so:

1. **Work more.** The least extra time, from 0.25 to 4 hours, that works on every workday from the plan's first day through the client's date, and then the earliest workday after which that much can stop. No day goes past 24 hours, and "in all" counts only what's really added.
2. **Cut the job.** The largest whole percentage that works, from 99% down to 25%. Each `work` line becomes that share, rounded up to a quarter hour. The waits and the start stay.
3. **Move a deadline.** For each client and proposal, the earliest later workday that works, at most 30 calendar days later and within the plan's century. It keeps its allowed risk.
4. **Withdraw a proposal.** Each one whose removal works, unless its chance is 100%.

Changes aren't tried together. A bigger change than the one listed may fail, since a draft that's finished early can bring its next round back at a worse time. And the smallest that works has little to spare, so with another seed it may fall short.

Every change is judged on all the futures. The busy year takes 0.5 s at 10,000 of them and 30 s at a million, and 600 weekly deadlines take 20 s. Each workday up to the client's date may be tried as the one to stop on, so a date that's a century away can take several minutes.

## Limits of the answer

- A proposal's risk is counted among the futures in which it's won, however few. At a chance of 1% that's about 100, so the figure can be off by 6 points and the seed can decide whether a date is safe, unless you raise `--trials`.
- A client who's over its risk without the new job blocks every date, except one at which the new job happens to rescue it, by pushing other work out of its way. Such a date is offered, and only the "Late without" column shows the trouble.
- Overruns are independent between jobs, though all the rounds of one job overrun alike. A month in which everything goes badly is only as likely as chance makes it.

## How it works

In each future, a job overruns as one of your past jobs did, each wait is some number of days in its range, and each proposal is won or lost. You always work on the earliest deadline that isn't waiting. So the more past jobs you list, the better: no future is worse than the worst of them.

128 futures run side by side in vector lanes, on all cores. A date only matters through the new job's *place* in the order of deadlines, and the program does just enough work in each place to get the same report as if it had counted everything:

- src/inquiry.stet takes the futures in stages. It counts the places that are printed in full, and drops any other once src/evidence.stet shows that it's safe or unsafe whatever the rest would bring. It takes an answer only if the worst and the best that the rest could bring agree on it, and otherwise counts everything.
- src/screen.stet puts a quick bound on when each job is done. A future is only lived through as far as the last deadline that the bound leaves in doubt.
- src/lineup.stet sorts the futures so that similar ones run together, and src/diary.stet books their work day by day. Each is drawn from its number alone (src/futures.stet), so it's the same in any order.

On four cores with AVX-512, the example takes 2 ms. [A busy year](examples/year.plan) of 40 deadlines takes 0.12 s and 4.5 MB for two million futures, or twice as long with only AVX2. The more deadlines are tight, the longer it takes. A plan of over ten years or so is far slower, as the bound clears nothing after the first 16,000 free hours of work, and the time can then grow with the cube of the number of deadlines: 600 weekly ones take 0.1 s, 700 take 9 s and 1,000 take 30 s.

## What's proved, and what's tested

The proofs cover working out the answer, for any plan, seed and number of trials, in any run that finishes. Reading your plan and printing the answer are mostly only tested.

The program is proved to agree with a short rule that takes no shortcuts: src/schedule.stet says how one job is booked, and src/world.stet what happens in one future. To check what's proved, read those two, and the claims on `run` in src/inquiry.stet.

Proved of the answer:
- The date to offer meets your confidence and keeps every existing deadline within its allowed risk in the trials. So a client who allows no risk is late in none of the trials. There's no offer only if no date in the calendar is safe.
- The offer is the earliest safe workday. It's a day off only if no workday is safe, and then it's the earliest safe date.
- The other dates are right too: the earliest safe one, the first that the job could meet whatever it did to the others, the first unsafe one after the offer, and the verdict on a `--date`.
- Every count behind a printed figure is the one that living through each future in full would give. No shortcut changes it.
- The counts with the job and without it are over the same futures, each taken once. A future has the same overruns, waits and wins whatever date the new job is given.

Proved of `--ways`, whose claims are in src/ways.stet:
- After any change that's listed, the date is safe by the same rule, with the same trials and seed.
- Within the limits above, no way is missed, and each is the least, largest or earliest of its kind that works.
- Extra time is only added to workdays, through the date that's given, and takes no day past 24 hours.
- A cut rounds each `work` line up, and keeps the waits and the start.
- A move or a withdrawal leaves the other clients and proposals as they were. A moved deadline is worked on in order of date, and then of the file.

Proved of the schedule in each future:
- Work comes in whole quarter hours, and all the jobs together never take more than a workday has. A job that's done has had exactly its work, and no round had any before its start or its feedback.
- Jobs are booked in the order of their deadlines, and an existing one wins a tie with the new job. While a job is ready and unfinished, it leaves no time for a later deadline.
- The workdays are just the dates that have hours. A date that's `off` has none, whatever `hours` says.
- If `hours` lines name a date, alone or in a range, it has no more than the last of them gives. That may be more than its weekday has, even if the weekday's line comes later. Any other date that isn't `off` has its weekday's hours.
- A closed weekday only has hours from a line whose dates all fall on closed weekdays, and no more than that line gives. Reading which weekdays you closed is only tested.
- A dated line never raises the hours of a date that an earlier, shorter one covers. So if only longer ranges follow a line, its dates have no more than it gives.
- Each wait is within its range, and each job overruns as one past job did, rounded up to a quarter hour. A proposal that's lost takes no time.

Proved of reading the plan:
- If a job with a `start` is accepted, its first `work` is ready when its wait from that date is over, or on `from` if that's later. So moving `from` past a `start` never begins that wait again. Reading those lines, and accepting an old `start` that has no such wait, are only tested.

Proved of the report:
- It opens with the offer, or says that no date is safe. With `--date`, it opens by saying rightly whether that date is safe.
- The rounding for a risk goes up, and the rounding for a chance of being on time goes down, by less than 0.01 of a point.

Checked on every run, which would stop with a panic:
- That the plan's deadlines are in order and in the calendar, and that the counts which the program asks itself for are well formed.
- That no change tried by `--ways` makes a round too large, and that extra time which works has a workday to stop on.

Only tested:
- That the plan and the options are read as you wrote them, including the file's order among deadlines that tie.
- That a listed way describes the change that was tried, so that writing it into your plan gives the same result. The ways are compared with a search that edits the text and reads it again (src/ways.tests).
- The order and the wording of the ways, their total of hours, and that they're only looked for with `--ways` and an unsafe date.
- That each date in the report is printed as the day that was found, even in the opening line.
- The rest of the printing: that each figure is in its column and goes through the right rounding, the marks beside the clients, the lines that say an offer has moved and has passed unsafe workdays, and the exit codes.
- That every dated line which ends before `from` is mentioned, that no other is, and that such a line changes nothing else in the report.
- That the draws have the right odds and are independent, and that changing one job leaves another's draws alone.
- That a run finishes without a panic. The tests include plans at the limits on hours and dates.
- That the shortcuts settle the question, so that the program needn't fall back on counting everything. Only the speed depends on that.
- That the rule is what the spec means. The program is also compared with the quarter-hour model, which chooses its work afresh each quarter hour (src/quarter_hour_model.tests), and with the full-count model, which counts everything (src/full_count_model.tests).

All of this is about the trials. A figure near 90% from 10,000 futures can be off by about 0.6 of a point. And real life may hold things that your past jobs didn't.
