# time,disk,offset,length
# A database rewrites the same gigabyte through the morning.
2027-01-04T09:00:00+01:00,1,0,1000000000
2027-01-04T09:10:00+01:00,1,0,1000000000
2027-01-04T09:20:00+01:00,1,0,1000000000
2027-01-04T09:30:00+01:00,1,500000000,1000000000
# A backup fills another disk late in the evening.
2027-01-04T22:40:00+01:00,2,0,20000000000
2027-01-04T22:45:00+01:00,2,20000000000,20000000000
2027-01-04T22:50:00+01:00,2,40000000000,20000000000
# A report job runs after midnight.
2027-01-05T00:05:00+01:00,1,2000000000,8000000000
2027-01-05T01:30:00+01:00,1,0,100000000
