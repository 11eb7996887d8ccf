# Can I Take This Job

`canitake` works through a consultant's next months under 10,000 futures of overruns, slow feedback and proposals won or lost. It gives the earliest delivery date that's safe to offer for a new job, and shows which clients an earlier date would put at risk.

A date is *safe* if the new job meets it with your chosen confidence, and every existing deadline stays within its allowed risk.

    stet build -o tmp/canitake
    tmp/canitake examples/spring.plan                      # find a date
    tmp/canitake examples/spring.plan --date 2027-02-12    # judge the date that the client wants

[The first answer](examples/spring.out) begins:

    Offer Harbor Museum delivery on Fri 2027-03-12.
    It's on time in 93.65% of futures, and you asked for 90%.

`--trials N` sets the number of futures, `--seed N` draws other ones, and `-` reads the plan from standard input. It exits with 0 if the date is safe, 1 if it isn't or there's none, 2 for bad input and 3 if the output couldn't be written.

## The plan

    from 2027-01-11               # the first day on which you can work
    confidence 90%

    hours mon..fri 6              # free hours, in steps of 0.25
    hours 2027-01-28 2            # a date, or a range of dates, with other hours
    off 2027-02-15..2027-02-19

    past 20 19                    # a finished job: estimated hours, then actual hours
    past 30 41

    client Birch Legal
      due 2027-02-05
      risk 2%                     # allowed chance of being late; 100% less your confidence by default
      work 24                     # estimated hours that are left
      wait 2..5                   # calendar days until the client's feedback comes
      work 6

    proposal Grove Hotel          # like a client, with a chance of being accepted
      chance 60%
      start 2027-02-01            # any job can have a day before which it can't begin
      due 2027-04-02
      work 24

    job Harbor Museum             # the one that you're asking about
      work 36

A job has as many `work` lines as it needs, each with an optional `wait` before it. Begin with a `wait` if the client has a draft now.

## How it works

In each future, a job overruns as one of your past jobs did, each wait is some number of days in its range, and each proposal is won or lost. You always work on the earliest deadline that isn't waiting. So the more past jobs you list, the better: no future is worse than the worst of them.

128 futures run side by side in vector lanes, on all cores. A date only matters through the new job's *place* in the order of deadlines, and the program does just enough work in each place to get the same report as if it had counted everything:

- src/inquiry.stet takes the futures in stages. It counts the places that are printed in full, and drops any other once src/evidence.stet shows that it's safe or unsafe whatever the rest would bring.
- src/screen.stet puts a quick bound on when each job is done. A future is only lived through as far as the last deadline that the bound leaves in doubt.
- src/lineup.stet sorts the futures so that similar ones run together, and src/diary.stet books their work day by day. Each is drawn from its number alone (src/futures.stet), so it's the same in any order.

On four cores with AVX-512, the example takes 2 ms. [A busy year](examples/year.plan) of 40 deadlines takes 0.12 s and 4.5 MB for two million futures, or twice as long with only AVX2. The more deadlines are tight, the longer it takes, and at worst the time grows with the square of their number. That happens in a plan of over ten years or so, as the bound clears nothing after the first 16,000 free hours.

## What's proved, and what's tested

Proved:
- Given the counts from the trials, the date that's chosen meets your confidence and keeps every existing deadline within its allowed risk. No earlier date does both, and no date is chosen only if none in the next century does. A count that was cut short is given as its worst case.
- The function that gives a date's hours gives none to one that's listed as off. One step of a lane never spends more than the hours that it's told are free, and spends nothing before the day on which it's told that feedback comes.
- The functions that round take an overrun and a risk up, and a chance of being on time down, by less than one unit.

Only tested:
- The counts themselves, and so that whole schedules fit each day's hours and follow the earliest deadline. The vector code is compared, lane by lane, with a plain version that works a quarter hour at a time.
- That the shortcuts change nothing: that the bound never clears a late job, and that a worst case never stands in for a count that would have given another date or figure. Both reports are compared with those of a plain version that counts everything (src/plain.tests).
- That the runs with and without the job use identical futures, and that the draws have the right odds.
- Reading the plan, building the calendar from it, and printing the answer.

All of this is about the trials. A figure near 90% from 10,000 futures can be off by about 0.6 of a point, and real life may hold things that your past jobs didn't.
