# Three collectors, whose writes arrive up to two seconds out of order.
2027-01-04T09:05:02Z,1,0,60000000
2027-01-04T09:05:00Z,2,0,60000000
2027-01-04T09:05:01Z,3,0,60000000
