Offer Harbor Museum delivery on Fri 2027-03-12.
It's on time in 93.65% of futures, and you asked for 90%.

Client                Due             Allowed  Late without  Late with
Alder Dental          Fri 2027-01-22      10%         0.00%      0.00%
Birch Legal           Fri 2027-02-05       2%         0.00%      0.00%
Cedar Foods           Fri 2027-02-26      10%         0.00%      0.00%
Dune Travel           Fri 2027-03-12       5%         0.00%      0.00%
Grove Hotel (if won)  Fri 2027-04-02      10%         0.00%      0.00%
Elm School            Fri 2027-04-09      20%         0.00%      0.00%
Heath Books (if won)  Fri 2027-04-23      10%         0.00%      0.00%
Fern Clinic           Fri 2027-04-30      10%         0.00%      0.06%
Ivy Bank (if won)     Fri 2027-05-21      10%         0.00%      0.00%

You could deliver on Wed 2027-02-03, but not keep your other promises.
It's on time in 99.81% of futures, and you asked for 90%.

Client                Due             Allowed  Late without  Late with
Alder Dental          Fri 2027-01-22      10%         0.00%      0.00%
Birch Legal           Fri 2027-02-05       2%         0.00%     48.28%  PUT AT RISK
Cedar Foods           Fri 2027-02-26      10%         0.00%     29.64%  PUT AT RISK
Dune Travel           Fri 2027-03-12       5%         0.00%      6.46%  PUT AT RISK
Grove Hotel (if won)  Fri 2027-04-02      10%         0.00%      0.00%
Elm School            Fri 2027-04-09      20%         0.00%      0.00%
Heath Books (if won)  Fri 2027-04-23      10%         0.00%      0.00%
Fern Clinic           Fri 2027-04-30      10%         0.00%      0.06%
Ivy Bank (if won)     Fri 2027-05-21      10%         0.00%      0.00%

Based on 10,000 futures from Mon 2027-01-11.
