09:15:04.500,8
09:19:11.450,1
09:25:32.000,4
09:41:07.000,1