# Notes

## Open questions
- Is a name new if its party was dropped earlier? If the warning still names that party, we say no: it gets its own calls back, and a party whose column it takes is warned of as gone, so that neither loss is hidden. Any other dropped name counts as new. And a renaming is one change, so a party that's added later in a dropped one's column doesn't take over its calls.

## Rules that must always hold
1. With any threshold or none, a seat that we call certain is never lost, however the outstanding voters vote and however a tie is broken.
2. Seats go to the highest quotients of the parties that reach the threshold, compared exactly. If any party reaches it, every seat is accounted for.
3. A tie is shown as a tie. The order of the columns never decides a seat.
4. A corrected report replaces the earlier one. No vote is counted twice.
5. No precinct counts more votes than it has registered voters.
6. A report that the screen shows as filed is on the disk, and a saved bulletin is never overwritten.
7. The desk never saves over a change that was already made to its file from outside.
8. A certain seat that's taken back stays announced until it's dismissed, it's certain again, or the desk closes, whatever happens to the list of parties.
9. Editing a precinct's voters leaves no report there verified against the old number.
10. A party below the threshold has no seat and no share in a tie.
11. A party marked "in" never ends below the threshold, and one marked "out" never reaches it, however the outstanding voters vote.
12. A reload writes nothing.
13. After a reload, the table and the seats come from the saved election alone.
14. A reload that's refused changes nothing at the desk, and what it refused still isn't saved over.
15. No two precincts, or parties, have the same name.
16. A reload never leaves a precinct with fewer reports, unless the reporter said yes to that saved election.

## Other rules
- A contest has at least two parties. Nobody has a seat until a vote is counted.
- More than 1,000 seats are refused. Parties have no limit.
- Each report is filed as final or partial. The outstanding voters are all those registered in a precinct with no report, and those not yet counted in one with a partial report.
- A flagged report counts once it's filed, toward certain seats too.
- The margin for the last seat is the fewest extra votes with which a party, other than a sole holder of that seat, would gain a seat outright if no other total changed. Those votes count toward a threshold's total too, so the seat may come from someone else, and with a threshold the sentence says "would gain a seat with".
- A threshold is a percentage from 0 to 50, with at most two decimals after a point or a comma, and an optional %. Blank or 0 means none. ".5" and "5 %" are taken, and "5.", "+5" and "%" are refused. It can be changed after reports are filed, and a bad one in the file is refused on opening.
- A party reaches the threshold if it has votes, and at least that share of all parties' votes, compared exactly. For certain seats and marks, it applies to the final totals.
- If there are votes and no party reaches the threshold, no seat is given, and the last seat's line says so. Once nobody is outstanding, the headline calls those seats "unfilled".
- With a threshold and a vote, the seats panel and the bulletin give each party's share, rounded down to two decimals, and its mark: in, over, under or out. The threshold's line has its share of the votes counted, rounded up, and names the parties that are over or under, most votes first. Before any vote it has just the percentage.
- At 80 by 24, the threshold's line always shows, and hides neither the row being typed, the margin, a retraction nor a failed save. If it needs more than two rows, its list becomes one name, cut to fit, and a count. The panel lists fewer parties to make room. The bulletin has the whole list.
- A seat that could end in a tie isn't certain. Equal quotients aren't a tie if there's a seat for each.
- A report needs a total for every party, since a blank isn't 0. One with more votes than registered voters is refused, so edit the precinct first if its roll has grown.
- In a total, a paste, a comma, a point, a sign or a space is ignored, so 1.250 is 1250.
- Discarding a report returns the selection to the cell where it was begun. Escape from the read-back goes back to typing, in the last cell.
- Find goes to the precinct with that very name, or else the first whose name contains it.
- Two columns are flagged as swapped if:
  - one party leads the other by half again and by 20 votes, the other precincts together have the reverse, and swapping would at least halve the distance from their shares; or
  - one total fell since the precinct's earlier report, and none would have with the two swapped. An earlier report that was flagged in this way is passed over, and a correction that undoes a likely swap is let off, unless that report was verified.
- A report is also flagged if it lowers a partial total, changes a final one, or has the same numbers as another precinct. The first two look at all of the precinct's earlier reports, back to the last one that was verified. A final report is reopened, with no flag, by filing the same numbers as partial.
- So is a turnout over 95%, or a final one below half or above one and a half times that of the other final precincts together. Turnouts are compared exactly, and shown rounded down to a whole percent.
- The checks of shares, repeats and turnout skip samples of under 50 votes or voters.
- Flags are worked out again after each change, so an early report can be flagged later. Verifying covers only that report, and not the precinct's next.
- Changing a precinct's number of voters takes "verified" off all of its reports, in the same save. If the last one was verified, the message says that it no longer is. A new name alone, or the same number again, changes no mark. A file that's edited by hand keeps the marks that are written in it.
- A warning under the title names each party that has fewer certain seats than the most that it has had since the last dismissal, or else since the desk was opened. Only `d`, while browsing the table, dismisses it. A reload doesn't, and other messages don't replace it, though a dialog may cover it.
- A party's calls follow its name to any column, in the form or in a reload. A new name in the column of a name that's gone is a renaming, and that party is warned of by its new name. Any other party that's gone has no certain seats, and is warned of by its last name, after those that are still there.
- At 80 by 24, the warning hides neither the row being typed, the margin, nor a failed save. If it needs more than two rows, it becomes one name, cut to fit, and a count. The panel of seats lists fewer parties to make room.
- A report can't be withdrawn if the one before it has more votes than the precinct now has voters.
- Wherever names are compared or searched, case and white space at either end are ignored, I, ı, İ and i are one letter, and any run of white space is one space. Other accents tell names apart. A saved election with a repeated name is refused.
- Names can't be blank. Once a report is filed, parties can be renamed, but not added, dropped or moved.
- A change that can't be saved isn't made, and what was typed stays on the screen. If the disk fails so that the file may have the change and it can't be put back, the desk is told to try again. A report that's half typed is lost at Ctrl-C.
- While returns.json has bytes other than those that the desk last opened, reloaded or saved, every change and every bulletin is refused: "returns.json was changed outside this desk. In the table, r reloads it." So is a new election, whose message ends "Quit and open it again." New spacing counts. A new date doesn't, and nor does a failed save of the desk's own.
- If the file is deleted, or put back as it was, the desk saves as usual. A file that can't be read isn't saved over, and no bulletin is saved beside it.
- While browsing the table, `r` reads returns.json again, changed or not, and says "Reloaded the election." The title line lists it. In a form or in Find it's a letter, and anywhere else it does nothing.
- A reload asks only if it would leave a precinct with fewer reports: "Reload, and drop a report for South?" With several, it names the first in the desk's table, "and 2 more". Precincts are matched by name, and one that's gone has no reports. `y` goes ahead, and Escape or `n` changes nothing. If the file's bytes have changed since the question, even in their spacing, `y` acts as a fresh `r`.
- A reload selects the first column of the precinct with the name that was selected, or else of the first precinct. Part of a name doesn't count.
- A file that would be refused on opening gets "Not reloaded." and the same reason. A missing one gets "Not reloaded. The saved election is missing."
- A reload takes no longer than opening the same election.
- Only one desk can have a folder open at a time.
- A bulletin is dated in local time, or in UTC if the time zone is unknown, and says which. If saving it fails, it may be in the folder anyway, and the desk is told to try again.
- On the screen and in a bulletin, each tab in a name is one space, any other control character is �, and a direction mark is left out. No character in a name moves or covers another cell. The saved name keeps them. A form's field shows a control character as ?, and typing in it makes its tabs spaces.
- On the screen, a long list of flags is cut short, and a long list of parties for the last seat becomes one name and a count. The bulletin has them in full.
