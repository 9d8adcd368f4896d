09:05:30.000,11
09:07:41.000,1
09:07:35.000,2
09:08:10.000,3
09:10:00.000,6
09:12:30.000,404
09:13:02.000,4
09:16:00.000,7
09:17:20.000,5
09:18:45.000,9
