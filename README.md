# Seats Still in Play

This is a terminal program for a news desk on election night. You type in each precinct's totals as they're phoned in. The desk flags the unlikely ones, works out each party's seats, and separates the seats that are certain from those still in play.

Seats go one at a time to the party with the highest votes divided by one more than its seats so far, which is D'Hondt's method. A seat is called certain only if its party would keep it however the outstanding voters vote.

## Try it

Build the program, and open a copy of the example election in a terminal of at least 80 by 24.

    stet build
    cp -r example tmp/night
    tmp/main tmp/night

This screen opens. The `?` is a flag on Mill Lane's report, and moving to that row shows why: two of its columns look swapped.

```
 Riverton council                                   r reload  c contest  q quit
╭ 4 of 7 precincts final, 1 partial, 1,445 voters outstanding ─────────────────╮
│ Precinct        Voters  Report        Labor    Civic    Green  Farmers       │
│ Old Town         2,400  final           742      431      268       97       │
│ Harbor           1,900  final           633      322      171       64       │
│ Mill Lane        1,600  final ?         281      502      149       88       │
│ College          2,100  final           571      344      362       41       │
│ Orchards           900  partial         160      131       48       66       │
│ Station            700  waiting           ·        ·        ·        ·       │
│ Island             250  waiting           ·        ·        ·        ·       │
│ Total                                 2,387    1,730      998      356       │
│                                                                              │
│                                                                              │
│ Old Town has 0 voters outstanding.                                           │
╰──────────────────────────────────────────────────────────────────────────────╯
╭ 6 of 9 seats certain, 3 still in play ───────────────────────────────────────╮
│ Party    Votes  Seats now  Certain  ■ certain  □ in play  ◇ tied             │
│ Labor    2,387          4        3  ■■■□                                     │
│ Civic    1,730          3        2  ■■□                                      │
│ Green      998          2        1  ■□                                       │
│ Farmers    356          0        0                                           │
│ Last seat: Green. Labor would take it with 109 more votes.                   │
╰──────────────────────────────────────────────────────────────────────────────╯
enter report  / find  v verify  x withdraw  e edit  a add  b bulletin
```

Now Station phones in its final count.

1. Press `/`, type `Station`, and press Enter. That selects its row.
2. Type `340` and Enter for Labor, `130` and Enter for Civic, `40` and Enter for Green, and `30` and Enter for Farmers. The desk reads the report back, with a total of 540 of 700 registered.
3. Press `f` to file it as final. Labor takes a seat from Green, and a seventh seat becomes certain.

```
╭ 7 of 9 seats certain, 2 still in play ───────────────────────────────────────╮
│ Party    Votes  Seats now  Certain  ■ certain  □ in play  ◇ tied             │
│ Labor    2,727          5        4  ■■■■□                                    │
│ Civic    1,860          3        2  ■■□                                      │
│ Green    1,038          1        1  ■                                        │
│ Farmers    386          0        0                                           │
│ Last seat: Labor. Green would take it with 53 more votes.                    │
╰──────────────────────────────────────────────────────────────────────────────╯
```

4. Press `b` to preview a bulletin, and Enter to save it. The last line gives its name, which has the date and time, and the file is in tmp/night.
5. Press `q` to quit. The report was saved when you filed it.

## Running your own election

Name a new folder, as in `tmp/main tmp/council`. The desk asks for the title, the seats and the parties, and then for each precinct and its registered voters. Put `;` between the parties, and write `\;` for a semicolon in a name. Press Escape after the last precinct.

Each change is saved at once to returns.json in that folder, and bulletins go beside it.

| Key | What it does |
|-|-|
| Arrows, Page Up, Page Down, Home, End | Move around the table. |
| `/` | Find a precinct by its name. |
| A digit, or Enter | Start a report or a correction. Enter goes to the next party, and after the last one it reads the report back, which the arrows scroll. |
| `f`, `p`, `s` | In the read-back, file the report as final, file it as partial, or mend a likely swap. |
| `v` | Mark a report as verified, which clears its flags, or take that mark off. |
| `x` | Withdraw the last report, or remove a precinct that has none. |
| `a`, `e`, `c` | Add precincts, edit one, or edit the contest. |
| `d` | Dismiss the warning that a certain seat was taken back. |
| `b` | Preview a bulletin, which Enter saves. |
| `r` | Reload returns.json. |
| Escape | Go back. |
| `q` | Quit. |

### A legal threshold

The contest's form ends with Threshold: a percentage from 0 to 50 with at most two decimals, such as `5`, `4.5` or `4,5%`. Blank or 0 means none. You can change it during the count. By hand, write it in returns.json as a plain number, with a point and no %. A bad one is refused when the folder is opened.

    "contest": {"title": "Council", "seats": 21, "parties": ["Red", "Blue"], "threshold": 4.5}

Only a party that has votes, and at least that share of all parties' votes, gets seats. Once there's a vote, the seats panel and the bulletin give each party's share, rounded down, and a mark:

| Mark | The party |
|-|-|
| in | reaches the threshold however the count ends |
| over | reaches it now, but might not |
| under | doesn't now, but still could |
| out | can't |

Below them is a line such as "Threshold 5%: 274 votes so far. In doubt: Green and Gold." A challenger's extra votes raise that bar too, so the seat that it would gain may not come from the holder of the last one.

### When a certain seat is taken back

A correction, a forgotten precinct or a reload can take back a seat that was certain. The desk then names the party in a warning, until the seat is certain again or you press `d`. It follows each party by its name when parties are added, dropped or moved, and it warns of a dropped party that had a certain seat.

### Editing the file

For a long list of precincts, write returns.json like the one in example/. If you change it while the desk is open, the desk refuses every change and every bulletin until you press `r` in the table to reload it.

A reload takes the table and the seats from the file alone. It asks first if that would leave a precinct with fewer reports, and `y` goes ahead. If the file is missing, or would be refused on opening, the desk says why and keeps all that it had.

## Limits

**The count**
- Only the voters in the table count as outstanding, so add every precinct before you trust a certain seat.
- A report that's flagged later may be off the screen. The bulletin lists every flag.
- A contest can have at most 1,000 seats. Parties have no limit.

**The folder**
- Don't move or replace the folder while the desk is open. If it's gone, nothing is saved, though the desk blames the disk. If it's a copy, a second desk can open it.
- If returns.json is deleted, quitting before the next change loses the election.
- The desk looks for an edit from outside just before each save, so one that's made in the very instant of a save can still be lost.
- A reload only counts reports, and doesn't ask about one whose numbers were changed.

**Names**
- Renaming two parties at once can swap their votes, as in `Blue Party; Red Party` for `Red; Blue`.
- A new name in the column of a name that's gone is taken for a renaming, even if it's another party. It's then warned of if it has fewer certain seats than the old one had.
- Names are the same if they differ only in case, in white space between words, or in I, ı, İ and i. Two real names that differ only by ı and i need telling apart in some other way, such as a number, and a saved election that has both is refused until one is changed.
- Names that differ by an invisible character, such as a zero-width space, are two names.
- A terminal that has its own widths for letters may shift a party's line in the panel of seats, and one that reorders right-to-left text may reorder a row.

**Speed**
- With 100,000 precincts, 40 parties and 1,000 seats, filing a report takes under a second, with a threshold or without, and the desk uses about 500 MB of memory. Opening that election takes about 0.4 seconds.
- With 400 parties, working out the seats takes about 4 seconds. If hundreds of them are near a threshold, it takes 20 to 40.

## What's proved

These hold for every election that the desk accepts, with any threshold or none. The compiler checks them with `stet prove`. Those about seats use the rule at the top of this page, among the parties that reach the threshold, and with ties broken in any way.

- **Certain seats.** A party keeps the seats that are called certain, however the outstanding voters split or stay home and however ties are broken, and some ending leaves it no more than those. The threshold applies to each ending's own totals. A party's certain seats are never more than its seats now, and equal them once nobody is outstanding. All of that supposes that the filed reports and the list of precincts are right.
- **Seats now.** A party below the threshold has no seat and no part in a tie. Once any party reaches it, each gets the seats that it's given however ties are broken. It's marked as tied just when a tie-break could give it one more, or deny it that one. Every seat is either won outright or left to a tie that has more parties than seats.
- **Who gets in.** A party that's in never ends below the threshold, and one that's out never reaches it. One that's over reaches it now and misses it in some ending, and one that's under is the reverse.
- **The last seat.** Its holders are the parties with the lowest quotient that won a seat. Each challenger would gain a seat with the margin's extra votes, however ties are broken. No other rival is sure to with that many, and none is with fewer. A tie names just the tied parties, and the seats that are left for them.
- **Counting.** The totals and the outstanding voters come from each precinct's last report alone, so a correction is never counted twice. No precinct counts more votes than it has registered voters.
- **Changes.** Filing, withdrawing or verifying a report, adding, editing or removing a precinct, and editing the contest each change that one thing, and leave every other report as it was. The exception is that changing a precinct's number of voters takes "verified" off every report there. The election refuses one only for a bad name, too few parties, too many votes or voters, or a change of columns after a report, and then nothing changes.
- **Names.** An election isn't made or opened, and no precinct or party is added or renamed, if two precincts or two parties would have the same name. Which spellings are the same name is only tested.
- **Saving.** Saving a change succeeds only once the changed election is durably in returns.json. If it fails, the desk's election stays as it was. Filing a report is proved to use that save, and the other changes are tested to.
- **Opening.** The desk opens with the election in returns.json. It offers a new one only if the file is missing, never if it can't be read.
- **Other files.** Only returns.json and bulletins are saved, and neither before a lock is taken. A bulletin never replaces a file.
- **Edits from outside.** Before each save and each bulletin, the desk reads returns.json. It goes on only if the file is missing, or is just as the desk opened it, reloaded it, saved it or tried to save it. Only a reload makes an open desk accept an edit. An edit that lands between the check and the save can still be lost.
- **Reloading.** A reload writes no file. It's refused just when the file is missing or would be refused on opening. Then nothing changes at the desk, and a bad file still can't be saved over. It never leaves a precinct with fewer reports, unless it's given a yes to those very bytes. It asks just when it would, and asking changes nothing else. Otherwise the election and its seats come from that file alone. That the yes comes from `y`, for the file that was asked about, is only tested.
- **Seats that are taken back.** While it's open, the desk remembers the seats that it has called certain, and finds just the parties that now have fewer. It forgets them only at a dismissal, whatever happens to the list of parties. A call stays with its party's name, or passes to a new name in that column once the old one is gone, and a party that's dropped has no seats.

The proofs don't rule out a panic. Indexes and overflow are checked at run time where they aren't proved, and a saved file is checked when it's opened.

## What's only tested

`stet test --scripts` runs the tests, which follow the example above too.

- **The model.** The seats, the certain seats, the margin and the marks are also compared with a slow model that tries every ending and every tie-break of small elections. Only that comparison shows that, with no threshold, the seat which a challenger gains comes from a holder.
- **Flags.** They're rules of thumb, which NOTES.md lists, and each of their limits is tested from both sides. It's only proved that they're worked out from the current reports.
- **Keys and words.** Tests check which change each key makes, and what the screen and the bulletin say. They check that the warning of a seat taken back is drawn, leaves the table and the margin in sight, and names no party that never had the seat.
- **The selection and a reload's messages.** Tests check where a reload or a discarded report leaves the selection, which precincts a reload's question names, and what reason it gives for a refusal.
- **Odd names.** Tests check that no character in a name moves or covers another cell.
- **The threshold on the screen.** Tests check how it's read from the form or the file, the shares, and that its line stays in sight at 80 by 24 and hides nothing that matters.
- **Files.** Tests check that a saved election opens again, and that a bulletin gets the desk's current numbers, its date and its name. They check that a change isn't refused after a reload or a disk fault, or after the file is given a new date or deleted.
- **Failures.** Tests check that a filed report survives a crash or a power cut, and that the lock keeps a second desk out. A save that fails partway is undone on the disk, or else the desk is told that it may not be.
- **Size.** A script runs an election of 100,000 precincts, 40 parties and 1,000 seats. The times under the limits were measured by hand.
