Offer Harbor Museum delivery on Wed 2027-06-02.
It's on time in 91.67% of futures, and you asked for 90%.

Client                Due             Allowed  Late without  Late with
Client 1              Fri 2027-02-12      10%         0.00%      0.00%
Client 2              Tue 2027-02-23      10%         0.00%      0.00%
Client 3              Wed 2027-03-03      10%         4.05%      4.05%
Client 4              Fri 2027-03-12      10%         0.00%      0.00%
Proposal 5 (if won)   Sun 2027-03-21      10%         0.16%      0.16%
Proposal 6 (if won)   Mon 2027-03-29      10%         0.14%      0.14%
Client 7              Tue 2027-04-06      10%         0.02%      0.02%
Client 8              Thu 2027-04-15      10%         0.00%      0.00%
Proposal 9 (if won)   Sat 2027-04-24      10%         0.11%      0.11%
Client 10             Thu 2027-04-29      10%         0.00%      0.00%
Client 11             Sat 2027-05-08      10%         0.00%      0.00%
Client 12             Sun 2027-05-16      10%         0.04%      0.04%
Client 13             Thu 2027-05-27      10%         0.00%      0.00%
Client 14             Wed 2027-06-02      10%         0.01%      0.01%
Proposal 15 (if won)  Fri 2027-06-11      10%         0.01%      9.71%
Client 16             Tue 2027-06-22      10%         0.01%      1.36%
Proposal 17 (if won)  Tue 2027-06-29      10%         0.01%      2.37%
Client 18             Fri 2027-07-09      10%         0.00%      0.07%
Proposal 19 (if won)  Thu 2027-07-15      10%         0.01%      3.05%
Client 20             Tue 2027-07-27      10%         0.00%      0.61%
Client 21             Sat 2027-08-07      10%         0.01%      2.59%
Client 22             Fri 2027-08-13      10%         0.00%      0.35%
Client 23             Tue 2027-08-24      10%         0.00%      0.26%
Proposal 24 (if won)  Wed 2027-09-01      10%         0.04%      1.70%
Client 25             Sun 2027-09-05      10%         0.01%      0.46%
Client 26             Sat 2027-09-11      10%         0.01%      1.05%
Proposal 27 (if won)  Mon 2027-09-20      10%         0.01%      0.92%
Client 28             Fri 2027-10-01      10%         0.01%      0.41%
Client 29             Fri 2027-10-08      10%         0.01%      0.36%
Client 30             Fri 2027-10-22      10%         0.00%      0.01%
Client 31             Sat 2027-10-23      10%         0.01%      0.16%
Proposal 32 (if won)  Tue 2027-11-02      10%         0.01%      0.19%
Client 33             Sun 2027-11-14      10%         0.00%      0.05%
Client 34             Wed 2027-11-24      10%         0.00%      0.01%
Client 35             Thu 2027-12-02      10%         0.01%      0.06%
Client 36             Mon 2027-12-06      10%         0.00%      0.02%
Proposal 37 (if won)  Mon 2027-12-20      10%         0.00%      0.01%
Client 38             Sat 2027-12-25      10%         0.00%      0.02%
Client 39             Mon 2028-01-03      10%         0.01%      0.09%
Client 40             Sun 2028-01-09      10%         0.00%      0.02%

You could deliver on Thu 2027-04-22, but not keep your other promises.
It's on time in 91.44% of futures, and you asked for 90%.

Client                Due             Allowed  Late without  Late with
Client 1              Fri 2027-02-12      10%         0.00%      0.00%
Client 2              Tue 2027-02-23      10%         0.00%      0.00%
Client 3              Wed 2027-03-03      10%         4.05%      4.05%
Client 4              Fri 2027-03-12      10%         0.00%      0.00%
Proposal 5 (if won)   Sun 2027-03-21      10%         0.16%      0.16%
Proposal 6 (if won)   Mon 2027-03-29      10%         0.14%      0.14%
Client 7              Tue 2027-04-06      10%         0.02%      0.02%
Client 8              Thu 2027-04-15      10%         0.00%      0.00%
Proposal 9 (if won)   Sat 2027-04-24      10%         0.11%     32.00%  PUT AT RISK
Client 10             Thu 2027-04-29      10%         0.00%      2.30%
Client 11             Sat 2027-05-08      10%         0.00%      7.66%
Client 12             Sun 2027-05-16      10%         0.04%     23.37%  PUT AT RISK
Client 13             Thu 2027-05-27      10%         0.00%      1.13%
Client 14             Wed 2027-06-02      10%         0.01%      5.83%
Proposal 15 (if won)  Fri 2027-06-11      10%         0.01%     13.61%  PUT AT RISK
Client 16             Tue 2027-06-22      10%         0.01%      1.57%
Proposal 17 (if won)  Tue 2027-06-29      10%         0.01%      2.34%
Client 18             Fri 2027-07-09      10%         0.00%      0.07%
Proposal 19 (if won)  Thu 2027-07-15      10%         0.01%      3.13%
Client 20             Tue 2027-07-27      10%         0.00%      0.62%
Client 21             Sat 2027-08-07      10%         0.01%      2.59%
Client 22             Fri 2027-08-13      10%         0.00%      0.35%
Client 23             Tue 2027-08-24      10%         0.00%      0.26%
Proposal 24 (if won)  Wed 2027-09-01      10%         0.04%      1.70%
Client 25             Sun 2027-09-05      10%         0.01%      0.46%
Client 26             Sat 2027-09-11      10%         0.01%      1.05%
Proposal 27 (if won)  Mon 2027-09-20      10%         0.01%      0.92%
Client 28             Fri 2027-10-01      10%         0.01%      0.41%
Client 29             Fri 2027-10-08      10%         0.01%      0.36%
Client 30             Fri 2027-10-22      10%         0.00%      0.01%
Client 31             Sat 2027-10-23      10%         0.01%      0.16%
Proposal 32 (if won)  Tue 2027-11-02      10%         0.01%      0.19%
Client 33             Sun 2027-11-14      10%         0.00%      0.05%
Client 34             Wed 2027-11-24      10%         0.00%      0.01%
Client 35             Thu 2027-12-02      10%         0.01%      0.06%
Client 36             Mon 2027-12-06      10%         0.00%      0.02%
Proposal 37 (if won)  Mon 2027-12-20      10%         0.00%      0.01%
Client 38             Sat 2027-12-25      10%         0.00%      0.02%
Client 39             Mon 2028-01-03      10%         0.01%      0.09%
Client 40             Sun 2028-01-09      10%         0.00%      0.02%

Based on 2,000,000 futures from Mon 2027-01-11.
