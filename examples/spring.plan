# Six clients, three proposals, and a museum that would like a date.
from 2027-01-11
confidence 90%

hours mon..thu 6.5
hours fri 4
hours 2027-01-28 2              # the dentist
off 2027-02-15..2027-02-19      # skiing
off 2027-03-26..2027-03-29      # Easter

# Finished jobs: the hours that I estimated, and the hours that they took.
past 20 19
past 40 46
past 12 12.5
past 30 41
past 8 7.25
past 25 27.5
past 16 26
past 60 66
past 10 12
past 35 35

client Alder Dental
  due 2027-01-22
  wait 1..4                     # they have the draft now
  work 10

client Birch Legal
  due 2027-02-05
  risk 2%                       # there's a penalty clause
  work 24
  wait 2..5
  work 6

client Cedar Foods
  due 2027-02-26
  work 36
  wait 3..7
  work 8

client Dune Travel
  due 2027-03-12
  risk 5%
  work 28
  wait 2..6
  work 8

client Elm School
  due 2027-04-09
  risk 20%
  start 2027-02-22
  work 30

client Fern Clinic
  due 2027-04-30
  work 32
  wait 5..10
  work 12

proposal Grove Hotel
  chance 60%
  start 2027-02-01
  due 2027-04-02
  work 24

proposal Heath Books
  chance 30%
  start 2027-03-01
  due 2027-04-23
  work 20
  wait 2..4
  work 5

proposal Ivy Bank
  chance 15%
  start 2027-03-15
  due 2027-05-21
  work 60

job Harbor Museum
  work 36
  wait 3..6
  work 10
