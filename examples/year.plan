# A busy consultant's year: 30 clients, 10 proposals and one large new job.
from 2027-01-11
confidence 90%

hours mon..thu 7
hours fri 5
off 2027-02-15..2027-02-19
off 2027-03-29..2027-04-02
off 2027-07-26..2027-08-06
off 2027-12-20..2027-12-24

past 16 20
past 12 11
past 36 39
past 21 29
past 56 85.75
past 25 30.75
past 14 20.25
past 21 24.25
past 39 44.25
past 51 46
past 26 37.75
past 43 56.5
past 26 23
past 54 85
past 35 39.75
past 20 18.5
past 39 55.75
past 45 64
past 55 73.25
past 19 13.75
past 57 69.75
past 36 42.5
past 18 20
past 39 50.5
past 27 31.5
past 18 16.75
past 8 11
past 43 38.5
past 44 26.25
past 50 84
past 8 6.5
past 55 60.75
past 57 65.25
past 11 12
past 43 37.75
past 39 52.5
past 8 9.25
past 47 44
past 59 57.25
past 45 43.25
past 43 26.5
past 51 52.25
past 25 24.75
past 47 43.75
past 18 15
past 18 23.5
past 26 28
past 38 33.75
past 29 30.75
past 14 11
past 21 31.5
past 9 8.25
past 10 12.25
past 53 58.5
past 22 27.75
past 41 49.5
past 44 67.75
past 35 30.25
past 21 28.25
past 12 15.5

client Client 1
  due 2027-02-12
  work 22
  wait 4..7
  work 7
  wait 1..2
  work 9

client Client 2
  start 2027-01-14
  due 2027-02-23
  work 23.5
  wait 1..5
  work 8.5

client Client 3
  due 2027-03-03
  work 18.5
  wait 1..8
  work 5.25
  wait 4..9
  work 5.5
  wait 3..8
  work 6

client Client 4
  start 2027-01-12
  due 2027-03-12
  work 21
  wait 1..2
  work 8.5

proposal Proposal 5
  chance 28%
  due 2027-03-21
  work 21.25
  wait 3..8
  work 7.25
  wait 4..5
  work 5.5

proposal Proposal 6
  chance 48%
  due 2027-03-29
  work 11.5
  wait 3..6
  work 5
  wait 2..6
  work 4.75
  wait 3..5
  work 3.75

client Client 7
  due 2027-04-06
  work 13.75
  wait 5..8
  work 8.75
  wait 2..9
  work 5

client Client 8
  due 2027-04-15
  work 14
  wait 3..5
  work 7.75

proposal Proposal 9
  chance 22%
  due 2027-04-24
  work 12
  wait 2..9
  work 4.75
  wait 1..6
  work 3.5
  wait 5..6
  work 2.75

client Client 10
  due 2027-04-29
  work 13.75
  wait 4..8
  work 7.5

client Client 11
  start 2027-03-23
  due 2027-05-08
  work 14.25
  wait 2..5
  work 10.25
  wait 3..6
  work 5.75

client Client 12
  start 2027-02-20
  due 2027-05-16
  work 12.25
  wait 1..7
  work 7
  wait 5..10
  work 4
  wait 2..5
  work 7.25

client Client 13
  start 2027-03-21
  due 2027-05-27
  work 22.25
  wait 3..10
  work 8.5

client Client 14
  start 2027-03-11
  due 2027-06-02
  work 20.75
  wait 4..5
  work 8
  wait 4..7
  work 9.75

proposal Proposal 15
  chance 42%
  start 2027-04-16
  due 2027-06-11
  work 15.25
  wait 5..7
  work 6.25
  wait 5..7
  work 2.75
  wait 2..7
  work 5.25

client Client 16
  due 2027-06-22
  work 15.5
  wait 2..8
  work 5.25
  wait 5..9
  work 7.5

proposal Proposal 17
  chance 55%
  start 2027-05-05
  due 2027-06-29
  work 12.75
  wait 3..9
  work 4
  wait 2..3
  work 4.75
  wait 1..10
  work 5.25

client Client 18
  start 2027-05-20
  due 2027-07-09
  work 20
  wait 5..8
  work 10.25

proposal Proposal 19
  chance 35%
  due 2027-07-15
  work 17
  wait 5..10
  work 4.5
  wait 4..6
  work 4.75
  wait 2..7
  work 7.25

client Client 20
  due 2027-07-27
  work 12.25
  wait 3..7
  work 5
  wait 5..7
  work 4
  wait 5..6
  work 3.75

client Client 21
  start 2027-06-23
  due 2027-08-07
  work 13.25
  wait 5..6
  work 8.25
  wait 4..6
  work 4.75
  wait 4..8
  work 9.5

client Client 22
  due 2027-08-13
  work 13
  wait 2..4
  work 5.75
  wait 4..9
  work 5.25

client Client 23
  due 2027-08-24
  work 22
  wait 4..10
  work 6.25

proposal Proposal 24
  chance 15%
  start 2027-07-23
  due 2027-09-01
  work 18
  wait 3..5
  work 4.5
  wait 2..7
  work 8
  wait 2..6
  work 7.75

client Client 25
  due 2027-09-05
  work 15.5
  wait 2..8
  work 4.75
  wait 4..8
  work 6.25

client Client 26
  due 2027-09-11
  work 17.25
  wait 1..3
  work 4
  wait 5..6
  work 6.5
  wait 5..8
  work 7

proposal Proposal 27
  chance 75%
  start 2027-08-07
  due 2027-09-20
  work 14.75
  wait 3..4
  work 4.5
  wait 1..9
  work 5.25
  wait 4..7
  work 5.5

client Client 28
  start 2027-07-19
  due 2027-10-01
  work 14
  wait 2..3
  work 4.75
  wait 3..9
  work 5.25
  wait 5..10
  work 4.25

client Client 29
  due 2027-10-08
  work 21
  wait 3..9
  work 7.75
  wait 2..10
  work 10

client Client 30
  start 2027-08-31
  due 2027-10-22
  work 20.25
  wait 4..7
  work 7.25

client Client 31
  start 2027-08-13
  due 2027-10-23
  work 27.75
  wait 1..8
  work 11

proposal Proposal 32
  chance 68%
  due 2027-11-02
  work 18
  wait 5..6
  work 7.5
  wait 3..6
  work 7

client Client 33
  start 2027-08-23
  due 2027-11-14
  work 23.25
  wait 2..10
  work 7.5

client Client 34
  start 2027-10-13
  due 2027-11-24
  work 19.75
  wait 3..4
  work 6

client Client 35
  due 2027-12-02
  work 11.5
  wait 3..8
  work 2.75
  wait 3..5
  work 2.75
  wait 5..7
  work 4.25

client Client 36
  start 2027-10-06
  due 2027-12-06
  work 17.75
  wait 3..7
  work 8

proposal Proposal 37
  chance 62%
  due 2027-12-20
  work 20
  wait 5..8
  work 11

client Client 38
  due 2027-12-25
  work 23.25
  wait 4..7
  work 8.75

client Client 39
  start 2027-10-10
  due 2028-01-03
  work 12
  wait 5..9
  work 5.25
  wait 3..7
  work 2.5
  wait 2..7
  work 5.25

client Client 40
  start 2027-11-26
  due 2028-01-09
  work 24.25
  wait 5..7
  work 8

job Harbor Museum
  work 50
  wait 3..8
  work 25
  wait 2..6
  work 15
