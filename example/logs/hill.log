09:09:40.000,11
09:13:20.000,2
09:13:31.000,1
09:14:15.000,3
ANTENNA 2 RESET
09:17:30.000,6
09:24:10.000,7
09:27:00.000,5
