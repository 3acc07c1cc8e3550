# Notes

## Open questions
- **Can a phoned-in total be a partial count?** The spec doesn't say, and treating one as complete would call seats too early. So each report is filed as final or partial. The outstanding voters are all those registered in a precinct with no report, and those not yet counted in one with a partial report.
- **Should a flagged report count?** It does once the reporter files it, toward certain seats too. So "certain" supposes that the filed reports and the list of precincts are right.
- **What is the margin for the last seat?** Here it's the fewest extra votes with which another party would take that seat outright, if no other total changed.
- **Are 1,000 seats enough?** The spec gives no limit, but more are refused, since a count of voters typed in as the seats would freeze the desk.

## Rules that must always hold
1. A seat that we call certain is never lost, however the outstanding voters vote and however a tie is broken.
2. Seats go to the highest quotients, compared exactly, and every seat is accounted for.
3. A tie is shown as a tie. The order of the columns never decides a seat.
4. A corrected report replaces the earlier one. No vote is counted twice.
5. No precinct counts more votes than it has registered voters.
6. A report that the screen shows as filed is on the disk, and a saved bulletin is never overwritten.
