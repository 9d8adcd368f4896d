time 5 finish 09:36:10 chip lost, seen on the finish video
penalty 2 30 dropped a bottle on the course
disqualify 11 rode a scooter
