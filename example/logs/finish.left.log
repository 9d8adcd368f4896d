09:13:50.000,11
09:19:02.000,2
09:19:11.400,1
09:20:30.000,3
09:25:00.000,6
09:32:12.000,7
