# A small 5 km race, with one of each thing that can go wrong.
checkpoint start 0
checkpoint bridge 2000
checkpoint hill 3500
checkpoint finish 5000

wave A 09:00:00
wave B 09:05:00

ages 18 40 60
team-size 2
may-miss 1
