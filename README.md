# Seats Still in Play

An election desk's table of returns, for the terminal. You type in each precinct's totals as they're phoned in. It flags the unlikely ones, allocates the seats by highest quotient (D'Hondt), with a legal threshold if there is one, and separates the seats that are certain from those still in play.

```
 Riverton council                                   r reload  c contest  q quit
╭ 4 of 7 precincts final, 1 partial, 1,445 voters outstanding ─────────────────╮
│ Precinct        Voters  Report        Labor    Civic    Green  Farmers       │
│ Old Town         2,400  final           742      431      268       97       │
│ Harbor           1,900  final           633      322      171       64       │
│ Mill Lane        1,600  final ?         281      502      149       88       │
│ College          2,100  final           571      344      362       41       │
│ Orchards           900  partial         160      131       48       66       │
│ Station            700  waiting           ·        ·        ·        ·       │
│ Island             250  waiting           ·        ·        ·        ·       │
│ Total                                 2,387    1,730      998      356       │
│ ? Mill Lane: Labor and Civic look swapped.                                   │
╰──────────────────────────────────────────────────────────────────────────────╯
╭ 6 of 9 seats certain, 3 still in play ───────────────────────────────────────╮
│ Party    Votes  Seats now  Certain  ■ certain  □ in play  ◇ tied             │
│ Labor    2,387          4        3  ■■■□                                     │
│ Civic    1,730          3        2  ■■□                                      │
│ Green      998          2        1  ■□                                       │
│ Farmers    356          0        0                                           │
│ Last seat: Green. Labor would take it with 109 more votes.                   │
╰──────────────────────────────────────────────────────────────────────────────╯
enter report  / find  v verify  x withdraw  e edit  a add  b bulletin
```

## Running it

    stet build
    cp -r example tmp/night
    tmp/main tmp/night

Name a new folder to set up an election of your own. Add every precinct before you trust a call, since only the voters in the table count as outstanding. Each change is saved at once to returns.json in that folder, and bulletins go beside it. For a long list of precincts, write that file like the one in example/, and press `r` if the desk is open.

If returns.json is changed while the desk is open, the desk leaves it alone, and refuses every change and every bulletin until you press `r` in the table to reload it. It looks just before each save, so an edit made in the very instant of a save, while the new file is being written, can still be lost.

A reload writes nothing, and takes the table and the seats from the file alone, so it asks first if that would leave a precinct with fewer reports. It only counts them, and doesn't ask about a report whose numbers were changed. If it takes back a certain seat, the desk warns you. If the file is missing, or would be refused on opening, the desk says why and keeps all that it had.

A party's calls follow its name when parties are added, dropped or moved, and a dropped party is warned of if it had a certain seat. But a new name in the column of a name that's gone is taken for a renaming, even if it's another party, and takes over the old one's calls.

Names are the same if they differ only in case, in white space between words, or in I, ı, İ and i. So two real names that differ only by ı and i need telling apart in some other way, such as a number, and a saved election that has both is refused until one is changed.

| Key | What it does |
|-|-|
| Arrows, Page Up, Page Down, Home, End | Move around the table |
| `/` | Find a precinct by its name |
| A digit, or Enter | Start a report or a correction. Enter goes to the next party, and after the last one reads the report back, which the arrows scroll. Then `f` files it as final, `p` files it as partial, and `s` mends a likely swap |
| `v` | Mark a report as verified, which clears its flags. Changing its precinct's voters undoes that |
| `x` | Withdraw the last report, or remove a precinct that has none |
| `a`, `e`, `c` | Add precincts, edit one, or edit the contest. Parties have `;` between them, and `\;` is a semicolon in a name |
| `d` | Dismiss the warning that a certain seat was taken back, which otherwise stays until the seat is certain again |
| `b` | Preview a bulletin, which Enter saves with the date and time |
| `r` | Reload the saved election, and stay at the same precinct if it's still there. If that would drop a report, `y` goes ahead |
| Escape, `q` | Go back, quit |

## A legal threshold

The contest's form ends with Threshold: a percentage from 0 to 50 with at most two decimals, such as `5`, `4.5` or `4,5%`. Blank or 0 means none. You can change it during the count. By hand, write it in returns.json as a plain number, with a point and no %. A bad one is refused when the folder is opened.

    "contest": {"title": "Council", "seats": 21, "parties": ["Red", "Blue"], "threshold": 4.5}

Only a party that has votes, and at least that share of all parties' votes, gets seats. Once there's a vote, the seats panel and the bulletin give each party's share, rounded down, and a mark:

| Mark | The party |
|-|-|
| in | reaches the threshold however the count ends |
| over | reaches it now, but might not |
| under | doesn't now, but still could |
| out | can't |

Below them is a line such as "Threshold 5%: 274 votes so far. In doubt: Green and Gold." A challenger's extra votes raise that bar too, so the seat that it would gain may not come from the holder of the last one.

## What's proved

These hold for every election that the desk accepts, with any threshold or none. The seat claims are about the spec's own rule, one seat at a time to the highest quotient among the parties that reach the threshold, with ties broken in any way.

- **Certain seats.** A party keeps the seats that are called certain, however the outstanding voters split or stay home and however ties are broken, and some ending leaves it no more than those. The threshold applies to each ending's own totals. A party's certain seats are never more than its seats now, and equal them once nobody is outstanding. All of that supposes that the filed reports and the list of precincts are right.
- **Seats now.** A party below the threshold has no seat and no share in a tie. Once any party reaches it, each gets the seats that it's given however ties are broken. It's marked as tied just when a tie-break could give it one more, or deny it that one. Every seat is either won outright or left to a tie that has more parties than seats.
- **Who gets in.** A party that's in never ends below the threshold, and one that's out never reaches it. One that's over reaches it now and misses it in some ending, and one that's under is the reverse.
- **The last seat.** Its holders are the parties with the lowest quotient that won a seat. Each challenger would gain a seat with the margin's extra votes, however ties are broken. No other rival is sure to with that many, and none is with fewer. A tie names just the tied parties, and the seats that are left for them.
- **Counting.** The totals and the outstanding voters come from each precinct's last report alone, so a correction is never counted twice. No precinct counts more votes than it has registered voters.
- **Changes.** Filing, withdrawing or verifying a report, adding, editing or removing a precinct, and editing the contest each change that one thing, and leave every other report as it was. The exception is that changing a precinct's number of voters takes "verified" off every report there. The election refuses one only for a bad name, too few parties, too many votes or voters, or a change of columns after a report, and then nothing changes.
- **Names.** An election isn't made or opened, and no precinct or party is added or renamed, if two precincts or two parties would have the same name. Which spellings are the same name is only tested.
- **Saving.** Saving a change succeeds only once the changed election is durably in returns.json. If it fails, the desk's election stays as it was. Filing a report is proved to use that save, and the other changes are tested to.
- **Opening.** The desk opens with the election in returns.json. It offers a new one only if the file is missing, never if it can't be read.
- **Other files.** Only returns.json and bulletins are saved, and neither before a lock is taken. A bulletin never replaces a file.
- **Edits from outside.** Before each save and each bulletin, the desk reads returns.json. It goes on only if the file is missing, or is just as the desk opened it, reloaded it, saved it or tried to save it. Only a reload makes an open desk accept an edit. An edit that lands between the check and the save can still be lost.
- **Reloading.** A reload writes no file. It's refused just when the file is missing or would be refused on opening. Then nothing changes at the desk, and a bad file still can't be saved over. It never leaves a precinct with fewer reports, unless it's given a yes to those very bytes. It asks just when it would, and asking changes nothing else. Otherwise the election and its seats come from that file alone. That the yes comes from `y`, for the file that was asked about, is only tested.
- **Retractions.** While it's open, the desk remembers the seats that it has called certain, and finds just the parties that now have fewer. It forgets them only at a dismissal, whatever happens to the list of parties. A call stays with its party's name, or passes to a new name in that column once the old one is gone, and a party that's dropped has no seats.

## What's only tested

- That with no threshold, the seat which a challenger gains comes from a holder. This, the seats, the certain seats, the margin and the marks are also compared with a slow model that tries every ending and every tie-break of small elections.
- The flags, which are rules of thumb that NOTES.md lists. Each limit there is tested from both sides. It's only proved that they're worked out from the current reports.
- The keys, including which change each one makes, and what the screen and the bulletin say, including that the warning of a retraction is drawn, leaves the table and the margin in sight, and names no party that never had the seat.
- Where a reload or a discarded report leaves the selection, the precincts that a reload's question names, and the reason that it gives for a refusal.
- That no character in a name moves or covers another cell. A terminal that has its own widths for letters may still shift a party's line in the panel of seats, and one that reorders right-to-left text may reorder a row.
- How a threshold is read from the form or the file, the shares, and the threshold's line, including that it stays in sight at 80 by 24 and hides nothing that matters.
- That a saved election isn't refused when it's opened again, and that a bulletin gets the desk's current numbers, its date and its name.
- That a filed report survives a crash or a power cut, that the lock keeps a second desk out, and that a save which fails partway is undone on the disk, or else the desk is told that it may not be.
- That a change isn't refused after a reload or a disk fault, or after the file is given a new date or deleted.
- Speed. With 100,000 precincts, 40 parties and 1,000 seats, filing a report takes under a second, with a threshold or without, and the desk uses about 500 MB of memory. Opening that election takes about 0.4 seconds, and so does reloading it. With 400 parties, working out the seats takes about 4 seconds, or about 20 if hundreds of them are near a threshold.

The proofs don't rule out a panic. Indexes and overflow are checked at run time where they aren't proved, and a saved file is checked when it's opened.
