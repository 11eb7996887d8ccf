# Can I Take This Job

`canitake` tells a consultant what delivery date is safe to offer for a new job. You list your free hours, the work that you've promised, and how your past estimates turned out. It works through 10,000 possible futures of overruns, slow feedback and proposals won or lost. Then it gives the earliest safe workday, and shows which clients an earlier date would put at risk.

## A first run

This is a whole plan, [examples/week.plan](examples/week.plan):

    from 2027-01-11       # the first day on which you can work
    confidence 90%        # how sure you want to be of the new job's date
    hours mon..fri 6      # your free hours

    past 10 10            # a finished job: estimated hours, then actual hours
    past 20 22
    past 10 14

    client Alder          # a job that you've promised
      due 2027-01-15
      work 20             # the hours that you think are left

    proposal Grove        # one that you may win
      chance 50%
      due 2027-01-29
      work 12

    job Harbor            # the one that you're asking about
      work 8

Build the program and run it, from the top of the project:

    stet build -o tmp/canitake
    tmp/canitake examples/week.plan

It prints this report:

    Offer Harbor delivery on Tue 2027-01-19.
    It's on time in 100.00% of futures, and you asked for 90%.

    Client          Due             Allowed  Late without  Late with
    Alder           Fri 2027-01-15      10%         0.00%      0.00%
    Grove (if won)  Fri 2027-01-29      10%         0.00%      0.00%

    You could deliver on Tue 2027-01-12, but not keep your other promises.
    It's on time in 100.00% of futures, and you asked for 90%.

    Client          Due             Allowed  Late without  Late with
    Alder           Fri 2027-01-15      10%         0.00%     66.47%  PUT AT RISK
    Grove (if won)  Fri 2027-01-29      10%         0.00%      0.00%

    Based on 10,000 futures from Mon 2027-01-11.

## Reading the report

The first line is the answer: the earliest day that's safe and on which you have free hours. A date is *safe* if the new job meets it with your confidence, and every existing deadline stays within its allowed risk. The second line says how often the new job met that date.

The table has a row for each client and proposal:

- **Allowed** is the chance of being late that you accept for that client. It's 100% less your confidence, unless you give the client a `risk` line.
- **Late without** is the share of futures in which the client's work is late if you turn the new job down.
- **Late with** is that share, in the same futures, if you promise the new job for the date above the table.
- **PUT AT RISK** marks a client who's within its allowed risk without the new job, and over it with the job.
- **already at risk** marks one who's over it both with the job and without it.
- **(if won)** marks a proposal that you may lose. Its figures count only the futures in which you win it.
- **never won** stands in for those figures if you won it in no future. Such a proposal holds up no date.

"You could deliver on" gives the first date that the new job could meet if nobody else mattered, and its table shows who would pay. Here Harbor could be done on the 12th, but it would go ahead of Alder, who would then be late in two futures out of three. That part is left out if its date is safe.

A report may also say one of these:

- **"A later date isn't always safe."** You always work on the earliest deadline that isn't waiting for feedback, so a later date can put the new job behind a large one. The report names the first unsafe date after the offer. Check any later date with `--date` before you promise it.
- **"No date is safe."** The report then names any client who's over its risk even without the new job, and says if your free hours aren't enough for the job.

## Writing a plan

A plan can have these lines too:

    hours 2027-01-28 2            # a date, or a range of dates, with other hours
    off 2027-02-15..2027-02-19    # a date, or a range of dates, with none

    client Birch Legal
      start 2027-01-18            # the job can't begin before this day
      due 2027-02-05
      risk 2%                     # the chance of being late that you allow
      work 24
      wait 2..5                   # calendar days until the client's feedback comes
      work 6

A plan covers the century that begins on `from`, and its hours go in steps of 0.25. Any client, proposal or job can have a `start`, and as many `work` lines as it needs. Each is one *round* of work, and can have a `wait` before it. Begin with a `wait` if the client has a draft now. [examples/spring.plan](examples/spring.plan) has six clients and three proposals, and [its report](examples/spring.out) is beside it.

In each future, a job overruns as one of your past jobs did, each wait is some number of days in its range, and each proposal is won or lost. So the more past jobs you list, the better: no future is worse than the worst of them.

## Options

- `--date 2027-01-14` judges the date that the client wants, and also gives the earliest safe date.
- `--ways`, with a `--date`, lists changes that would make that date safe.
- `--trials N` sets the number of futures, and `--seed N` draws other ones.
- `-` in place of the file's name reads the plan from standard input.

The program exits with 0 if the date is safe, 1 if it isn't or there's none, 2 for bad input and 3 if the output couldn't be written (141 for a closed pipe).

## What would make the client's date safe

`--ways` needs a `--date`, and changes nothing if that date is safe. Otherwise the report gains a paragraph, and the exit code is still 1. This one is for [a larger plan](examples/spring.plan), from `tmp/canitake examples/spring.plan --date 2027-02-12 --ways`:

    Any one of these makes Fri 2027-02-12 safe:
    - Work 0.5 h more each workday through Fri 2027-02-12, 12.5 h in all.
    - Cut the job to 79%, which is 28.5 + 8 h.
    - Move Cedar Foods to Mon 2027-03-15.

Each line is one change, made alone to your plan. Write it in, and the date is safe with the same trials and seed. (A range can't raise a shorter line above it, so add extra time to such a line itself.) These are tried, and if none works the paragraph says so:

1. **Work more.** The least extra time, from 0.25 to 4 hours, that works on every workday from the plan's first day through the client's date, and then the earliest workday after which that much can stop. No day goes past 24 hours, and "in all" counts only what's really added.
2. **Cut the job.** The largest whole percentage that works, from 99% down to 25%. Each `work` line becomes that share, rounded up to a quarter hour. The waits and the start stay.
3. **Move a deadline.** For each client and proposal, the earliest later workday that works, at most 30 calendar days later and within the plan's century. It keeps its allowed risk.
4. **Withdraw a proposal.** Each one whose removal works, unless its chance is 100%.

Changes aren't tried together. A bigger change than the one listed may fail, since a draft that's finished early can bring its next round back at a worse time. And the smallest that works has little to spare, so with another seed it may fall short.

## Limits of the answer

- The figures come from trials. One near 90% from 10,000 futures can be off by about 0.6 of a point. And real life may hold things that your past jobs didn't.
- A lower confidence raises every default risk. If you go down to 70% to take a chance on the new job, each client with no `risk` line may be late in 30% of futures, with no mark beside it. Give a client a `risk` line to keep it from that.
- A tiny past job counts as much as a large one. With `past 0.5 2` among eleven past jobs, each job takes four times its estimate in one future in eleven. That can rule out every date, and nothing in the report points to that line.
- A proposal's risk is counted among the futures in which it's won, however few. At a chance of 1% that's about 100, so the figure can be off by 6 points and the seed can decide whether a date is safe, unless you raise `--trials`.
- A client who's over its risk without the new job blocks every date, except one at which the new job happens to rescue it, by pushing other work out of its way. Such a date is offered, and only the "Late without" column shows the trouble.
- Overruns are independent between jobs, though all the rounds of one job overrun alike. A month in which everything goes badly is only as likely as chance makes it.

## Rarer rules

### Days off

A *workday* is a date on which your plan has free hours. So a holiday isn't one, nor is a date with `hours` of 0, but a Saturday that you've opened is.

If a client is due on a day off, the earliest safe date can be that same day. The offer then moves forward to the first workday that's safe. The report is about that date, and says after its table:

    The earliest safe date is Sun 2027-01-17, but you don't work that day.

That's usually the next workday. But a client who's due by then goes ahead of the new job, which can make that day unsafe, and then the offer moves on as far as it has to. Once it has moved past a workday, the paragraph gains a line with the offer's date:

    No workday before Fri 2027-01-29 is safe.

If no workday in the plan's century is safe, the offer stays on the day off, without that paragraph.

`--date` moves nothing. A day off is judged like any other date, and that report's earliest safe date may be one.

### When lines of hours overlap

`off` beats any `hours` line, and hours for a date beat those for a weekday. Otherwise the later line wins. But in these cases a range of dates can only cut a day's hours, and adds none, with no warning:

- **The weekday has no hours, and the range includes a usual workday.** A range can skip any weekday in this way, not only a weekend. If you work Monday to Thursday, a range from Monday to Friday leaves the Friday free.
- **The weekday is closed, and the range has a date that isn't.** A weekday is *closed* if the last weekday line that names it gives 0. So `hours sat..sun 0` keeps your weekends out of `hours 2027-01-11..2027-03-31 6`, whichever comes first.
- **An earlier, shorter dated line covers the day.** Shorter means fewer dates, as written. So `hours 2027-01-14 2` isn't undone by `hours 2027-01-11..2027-01-22 4` below it.

To work a Saturday or a weekend, give it a line of its own, as in `hours 2027-01-30..2027-01-31 4`. If only one of those two days is closed, give that one a line of its own too.

### When `from` moves forward

Old lines can stay. But each `off` line or dated `hours` line that ends before `from` is mentioned at the end of any report, in the file's order, in case its year is wrong. The exit code stays the same.

    Based on 10,000 futures from Mon 2027-01-11.
    Line 8 is ignored, as it ends on Thu 2026-02-19.

A `start` before `from` counts as `from`, unless the first `work` of that client, proposal or job has a `wait` before it that can be above 0. The plan can't say how much of that wait is left, so it's refused as bad input. Remove the `start`, and give the days that are left.

## What's proved, and what's tested

The program is proved to agree with a short rule that takes no shortcuts, for any plan, seed and number of trials, in any run that finishes. To check what's proved, read that rule and the claims on `run` in src/inquiry.stet. src/availability.stet says what hours a date has, src/schedule.stet how one job is booked, and src/world.stet what happens in one future.

These things are proved:

- **The dates.** The offer is the earliest safe workday, or the earliest safe date if no workday is safe. There's no offer only if no date in the plan's century is safe. The report's other dates, and the verdict on a `--date`, are worked out rightly too.
- **The counts.** Each count behind a figure is the one that living through every future in full would give. The counts with the job and without it are over the same futures.
- **The schedule.** Work comes in whole quarter hours, and never takes more than a day has. Jobs are booked in the order of their deadlines, and one that's ready leaves no time for a later one. A job that's done has had exactly its work, and no round had any before its start or its feedback. Each job overruns as one past job did, rounded up to a quarter hour, and each wait is within its range.
- **The hours.** Once the plan has been read, its `off` lines and dated `hours` lines give each date its hours by the rules above.
- **The ways.** Each change that `--ways` finds makes the date safe, with the same trials and seed, and is the smallest of its kind that does. Within its limits, none is missed. Those claims are in src/ways.stet.
- **An old `start`.** In a plan that's accepted, moving `from` past a `start` never begins that job's first wait again.
- **The opening and the rounding.** A report opens with the offer, with "No date is safe", or with the right verdict on a `--date`. The rounding for a risk goes up, and that for a chance of being on time goes down, by less than 0.01 of a point.

A few things are checked on every run, which would stop with a panic. Among them are that the deadlines are in order and within the calendar, and that no change tried by `--ways` makes a round too large.

These things are only tested:

- **Reading.** The plan and the options are read as you wrote them. That includes which weekday line wins, which weekdays are closed, the order of deadlines that tie, which lines end before `from`, and that an old `start` with no wait is accepted.
- **Printing.** Each date is printed as the day that was found, even in the opening line, and each figure is in its column and goes through the right rounding. The marks, the other paragraphs and the exit codes are only tested too, as is that ways are only looked for with `--ways` and an unsafe date.
- **Writing a way in.** A listed way describes the change that was tried. src/ways.tests compares the list with a search that edits the plan's text and reads it again.
- **The draws.** They have the right odds and are independent, and changing one job leaves another's draws alone.
- **Finishing.** A run ends without a panic, even at the limits on hours and dates, and its shortcuts settle the question without counting everything.
- **The rule itself.** To check that it's what SPEC.md means, the program is compared with two slow models. The quarter-hour model chooses its work afresh each quarter hour (src/quarter_hour_model.tests), and the full-count model counts every future in full (src/full_count_model.tests).

`stet prove` checks the proofs, and `stet test --scripts` runs the tests. Those of the whole command are in src/main.tests and src/command/.

## How it works

A date only matters through the new job's *place* in the order of deadlines. The program does just enough work in each place to get the same report as if it had counted everything, and runs 128 futures side by side in vector lanes, on all cores.

- src/inquiry.stet takes the futures in stages. It takes an answer only if the worst and the best that the uncounted futures could bring agree on it, and otherwise counts everything.
- src/guesses.stet chooses what to count in each stage. It asks for the places that are printed in full, and drops any other once src/evidence.stet shows that it's safe or unsafe whatever the rest would bring. It isn't proved, but a wrong guess only costs time.
- src/screen.stet puts a quick bound on when each job is done. A future is only lived through as far as the last deadline that the bound leaves in doubt.
- src/lineup.stet sorts the futures so that similar ones run together, and src/diary.stet books their work day by day. Each is drawn from its number alone (src/futures.stet), so it's the same in any order.

## Speed

These times are for four cores with AVX-512. examples/spring.plan takes 2 ms. [examples/year.plan](examples/year.plan) is a busy year of 40 deadlines, and takes 0.12 s and 4.5 MB for two million futures, or twice as long with only AVX2. The more deadlines are tight, the longer it takes.

A plan of over ten years or so is far slower, as the bound clears nothing after the first 16,000 free hours of work, and the time can then grow with the cube of the number of deadlines: 600 weekly ones take 0.1 s, 700 take 9 s and 1,000 take 30 s.

`--ways` judges every change on all the futures. With it, the busy year takes 0.5 s at 10,000 futures and 30 s at a million, and 600 weekly deadlines take 20 s. Each workday up to the client's date may be tried as the one to stop on, so a date that's a century away can take several minutes.
