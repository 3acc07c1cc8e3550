# Notes

## Rules that must always hold
1. A seat that's called certain is never lost, however the outstanding voters vote and however a tie is broken, with any threshold or none.
2. Seats go to the highest quotients of the parties that reach the threshold. Quotients and shares are compared exactly. A party below the threshold has no seat and no part in a tie, and if any party reaches it, every seat is accounted for.
3. A tie is shown as a tie. The order of the columns never decides a seat.
4. A party marked "in" never ends below the threshold, and one marked "out" never reaches it, however the outstanding voters vote.
5. A corrected report replaces the earlier one. No vote is counted twice.
6. No precinct counts more votes than it has registered voters.
7. No two precincts, or parties, have the same name.
8. Editing a precinct's voters at the desk leaves no report there verified against the old number.
9. A certain seat that's taken back stays announced until it's dismissed, it's certain again, or the desk closes, whatever happens to the list of parties.
10. A report that the screen shows as filed is on the disk, and a saved bulletin is never overwritten.
11. The desk never saves over a change that was already made to its file from outside, even one that a reload has refused.
12. A reload writes nothing. If it's refused, nothing changes at the desk, and if it's taken, the table and the seats come from the saved election alone.
13. A reload never leaves a precinct with fewer reports, unless the reporter said yes to that saved election.

## Other rules

### The contest and its seats
- A contest has at least two parties. Once a report is filed, the form can rename parties, but not add, drop or move them.
- The outstanding voters are all those registered in a precinct with no report, and those not yet counted in one with a partial report.
- Nobody has a seat until a vote is counted. Equal quotients aren't a tie if there's a seat for each.
- The margin for the last seat is the fewest extra votes with which a party, other than a sole holder of that seat, would gain a seat outright if no other total changed. With a threshold, its sentence says "would gain a seat with".
- As a threshold, ".5" and "5 %" are taken, and "5.", "+5" and "%" are refused.
- If there are votes and no party reaches the threshold, no seat is given, and the last seat's line says so. Once nobody is outstanding, the headline calls those seats "unfilled".
- A party's share is shown to two decimals. The threshold's line has its share of the votes counted, rounded up, and names the parties that are over or under, most votes first. Before any vote it has just the percentage.

### Reports
- A report needs a total for every party, since a blank isn't 0. In a total, a paste, a comma, a point, a sign or a space is ignored, so 1.250 is 1250.
- A report with more votes than registered voters is refused, so edit the precinct first if its roll has grown. A withdrawal that would bring such a report back is refused too.
- Discarding a report returns the selection to the cell where it was begun. Escape from the read-back goes back to typing, in the last cell. A report that's half typed is lost at Ctrl-C.

### Flags
- A flagged report counts once it's filed, toward certain seats too. Flags are worked out again after each change.
- Two columns are flagged as swapped if:
  - one party leads the other by half again and by 20 votes, the other precincts together have the reverse, and swapping would at least halve the distance from their shares; or
  - one total fell since the precinct's earlier report, and none would have with the two swapped. An earlier report that was flagged in this way is passed over, and a correction that undoes a likely swap is let off, unless that report was verified.
- A report is also flagged if it lowers a partial total, changes a final one, or has the same numbers as another precinct. The first two look at all of the precinct's earlier reports, back to the last one that was verified. A final report is reopened, with no flag, by filing the same numbers as partial.
- So is a turnout over 95%, or a final one below half or above one and a half times that of the other final precincts together. Turnouts are compared exactly, and shown rounded down to a whole percent.
- The checks of shares, repeats and turnout skip samples of under 50 votes or voters.
- Verifying covers only that report, and not the precinct's next. If a new number of voters takes "verified" off the last report, the message says so.

### The warning that a certain seat was taken back
- It's under the title, and names each party that has fewer certain seats than the most that it has had since the last dismissal, or else since the desk was opened. Only `d`, while browsing the table, dismisses it. Other messages don't replace it, though a dialog may cover it.
- A renamed party is warned of by its new name. One that's gone is warned of by its last name, after those that are still there.
- A renaming is one change, so a party that's added later in a dropped one's column doesn't take over its calls.
- A dropped party's name isn't new while the warning still names it. If it comes back, it gets its own calls, and a party whose column it takes is warned of as gone. Any other dropped name counts as new.

### Names
- A name can't be blank. Wherever names are compared or searched, white space at either end is ignored, and accents other than the dot of an i tell names apart.
- Find goes to the precinct with that very name, or else the first whose name contains it.
- On the screen and in a bulletin, each tab in a name is one space, any other control character is �, and a direction mark is left out. The saved name keeps them. A form's field shows a control character as ?, and typing in it makes its tabs spaces.

### Saving
- Only one desk can have a folder open at a time.
- A change that can't be saved isn't made, and what was typed stays on the screen. If the disk fails so that the file may have the change and it can't be put back, the desk is told to try again.
- An edit from outside is any change to the bytes that the desk last opened, reloaded or saved. New spacing counts. A new date doesn't, and nor does a failed save of the desk's own, or a file that's deleted or put back as it was.
- After such an edit, the refusal is "returns.json was changed outside this desk. In the table, r reloads it." A new election is refused too, and its message ends "Quit and open it again."
- A file that can't be read isn't saved over, and no bulletin is saved beside it.
- A bulletin is dated in local time, or in UTC if the time zone is unknown, and says which. If saving it fails, it may be in the folder anyway, and the desk is told to try again.

### Reloading
- `r` works only while browsing the table, where the title line lists it. It reads the file, changed or not, and says "Reloaded the election."
- Its question is "Reload, and drop a report for South?" With several, it names the first in the desk's table, "and 2 more". Precincts are matched by name, and one that's gone has no reports. Escape or `n` says no. If the file's bytes have changed since the question, even in their spacing, `y` acts as a fresh `r`.
- It selects the first column of the precinct with the whole name that was selected, or else of the first precinct.
- A file that would be refused on opening gets "Not reloaded." and the same reason. A missing one gets "Not reloaded. The saved election is missing."
- A reload takes about as long as opening.

### Fitting the screen
- At 80 by 24, the threshold's line always shows. Neither it nor the warning of a seat taken back hides the other, the row being typed, the margin or a failed save. If either needs more than two rows, its list becomes one name, cut to fit, and a count. The panel of seats lists fewer parties to make room.
- A long list of parties for the last seat becomes one name and a count too, and that name is cut only if there's a threshold. A long list of flags is cut short. The bulletin has every list in full.
