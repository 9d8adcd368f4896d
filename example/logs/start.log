08:51:12.300,1
09:00:01.000,1
09:00:01.250,1
09:00:02.000,2
09:00:03.000,11
09:00:04.500,8
09:00:20.000,6
09:05:02.000,4
09:05:10.000,5
09:05:12.000,7
09:05:15.000,9
