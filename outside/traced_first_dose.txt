start 2 dose 500
collect 2
start 2 dose 500
dose 0: completed
dose 1: cancelled(in_flight)
dose 2: cancelled(unsent)
