from 2027-01-11       # the first day on which you can work
confidence 90%        # how sure you want to be of the new job's date
hours mon..fri 6      # your free hours

past 10 10            # a finished job: estimated hours, then actual hours
past 20 22
past 10 14

client Alder          # a job that you've promised
  due 2027-01-15
  work 20             # the hours that you think are left

proposal Grove        # one that you may win
  chance 50%
  due 2027-01-29
  work 12

job Harbor            # the one that you're asking about
  work 8
