# Can I Take This Job

`canitake` works through a consultant's next months under 10,000 futures of overruns, slow feedback and proposals won or lost. It gives the earliest delivery date that's safe to offer for a new job, and shows which clients an earlier date would put at risk.

A date is *safe* if the new job meets it with your chosen confidence, and every existing deadline stays within its allowed risk.

    stet build -o tmp/canitake
    tmp/canitake examples/spring.plan                      # find a date
    tmp/canitake examples/spring.plan --date 2027-02-12    # judge the date that the client wants

[The first answer](examples/spring.out) begins:

    Offer Harbor Museum delivery on Fri 2027-03-12.
    It's on time in 93.65% of futures, and you asked for 90%.

`--trials N` sets the number of futures, `--seed N` draws other ones, and `-` reads the plan from standard input. It exits with 0 if the date is safe, 1 if it isn't or there's none, 2 for bad input and 3 if the output couldn't be written.

## The plan

    from 2027-01-11               # the first day on which you can work
    confidence 90%

    hours mon..fri 6              # free hours, in steps of 0.25
    hours 2027-01-28 2            # a date, or a range of dates, with other hours
    off 2027-02-15..2027-02-19

    past 20 19                    # a finished job: estimated hours, then actual hours
    past 30 41

    client Birch Legal
      due 2027-02-05
      risk 2%                     # allowed chance of being late; 100% less your confidence by default
      work 24                     # estimated hours that are left
      wait 2..5                   # calendar days until the client's feedback comes
      work 6

    proposal Grove Hotel          # like a client, with a chance of being accepted
      chance 60%
      start 2027-02-01            # any job can have a day before which it can't begin
      due 2027-04-02
      work 24

    job Harbor Museum             # the one that you're asking about
      work 36

A job has as many `work` lines as it needs, each with an optional `wait` before it. Begin with a `wait` if the client has a draft now.

## How it works

In each future, a job overruns as one of your past jobs did, each wait is some number of days in its range, and each proposal is won or lost. You always work on the earliest deadline that isn't waiting. So the more past jobs you list, the better: no future is worse than the worst of them.

32 futures run side by side in 16-bit vector lanes (src/diary.stet), on all cores. The futures are drawn once (src/futures.stet), and are lived through without the job, and with it in each place in the order of deadlines (src/forecast.stet), which answers for every date. On four cores the example takes 6 ms, or 0.6 s for ten million futures. The time grows with the square of the number of jobs: 200 take 0.15 s, and 1,000 take 6 s.

## What's proved, and what's tested

Proved:
- Given the counts from the trials, the date that's chosen meets your confidence and keeps every existing deadline within its allowed risk. No earlier date does both, and no date is chosen only if none in the next century does.
- A date that's listed as off gets no hours. One step of a lane never spends more than the hours that it's told are free, and spends nothing before the day on which it's told that feedback comes.
- The functions that round take an overrun and a risk up, and a chance of being on time down, by less than one unit.

Only tested:
- The counts themselves, and so that whole schedules fit each day's hours and follow the earliest deadline. The vector code is compared, lane by lane, with a plain version that works a quarter hour at a time.
- That the runs with and without the job use identical futures, and that the draws have the right odds.
- Reading the plan, building the calendar from it, and printing the answer.

All of this is about the trials. A figure near 90% from 10,000 futures can be off by about 0.6 of a point, and real life may hold things that your past jobs didn't.
