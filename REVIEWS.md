# Reviews

## 8 January 2027, at 4dd2ffb (after "Reload without quitting")

Two bugs, both in what the desk shows or says. No wrong seat, wrong total or panic was found.

The cases below start from the ticket's election unless they say otherwise: 3 seats, Red and Blue, North (1,000 voters) final at 500 and 200, and South (2,000) waiting. The terminal is 80 by 24.

### What was tried
All of it was typed into the built program.
- 250 random small elections, with ties and thresholds. Each was reloaded, given a report and saved as a bulletin. The seats, ties, certain seats, shares, marks and margin all matched a separate model that tries every ending.
- About 40 hand-edited files through `r`: cut short, doubled, in other encodings, with misspelled or repeated keys, odd numbers and repeated names. Each was taken rightly or refused.
- Reloading twice, into an empty table, with keys typed ahead, and from a stale copy or another election. A file or a folder that's deleted, replaced or reached through a link. A second desk.
- The edges of the flags, pastes, odd names, Find, small screens, time zones, and three bulletins in a second.
- 100,000 precincts, 1,000 seats, and up to 1,000 parties.

### Bugs
1. **A tab in a precinct's name hides its flag, and can show a wrong number of votes.** Two cells that are copied from a spreadsheet have a tab between them.
   - Input: press `a`, paste `7<Tab>Harbor` as the name, give it 1,000 voters, and file it as final at 200 and 500. Then select North. (In returns.json, that name is `"7\tHarbor"`.)
   - Right: its row reads `final ?`, as it does with the name `7 Harbor`. Its columns look swapped, and SPEC.md says that's flagged. Refusing the name would do too.
   - Seen: the row is pushed right, and the `?` is gone. With `"7\t2\t1\tHarbor"`, Red's 200 votes read **2000**. The totals and the saved file are right.
     ```
     Precinct        Voters  Report         Red    Blue
     7 Harbor         1,000  final ?        200     500
     7       Harbor          1,000  final   200     500
     7       2       1       Harbor         2000    500 ?
     ```
2. **If the folder is moved or deleted, the desk blames the disk, and says that a lost report may have been kept.**
   - Input: with the desk open on `night`, run `mv night night.old`. File South as final at 900 and 700.
   - Right: either it's saved, as NOTES.md says it is when the file is deleted, or the desk says that the folder is gone and nothing was saved. NOTES.md keeps "try again" for a disk that fails so that the file may have the change.
   - Seen: "Not filed. The disk is failing, and may have kept this change. Try it again." The disk is sound, no file has the change, and trying again gives the same. Only `mkdir night` lets it be filed, and nothing points to that.

### For the owner to decide
These follow the ticket or NOTES.md, but could hurt.
1. **A reload that adds, drops or moves a party takes back certain seats with no warning.** File South as final at 900 and 700, so that Red has 2 certain seats and Blue 1. In the file, add Green, and make North 500, 200, 300 and South 900, 300, 800. After `r`, Blue has no seat, and the desk says only "Reloaded the election." Swapping the names Red and Blue is as silent, and adding a party with no votes clears a warning that's showing. The form refuses these changes once a report is filed, so only the file can make them. Should calls follow a party by its name?
2. **A reload drops filed reports without saying so.** Open returns.json in an editor, file South at the desk, and then save the editor's older copy with Postal added. The desk points to `r`, which puts South back to waiting. The desk had the only copy of that report. There's a warning only if a certain seat goes with it. Should a reload say which reports it drops?
3. **Reloading a different election warns about parties that never had a seat.** With all 3 seats certain, copy in an election between Cats and Dogs in which none is. `r` says "A seat that was certain for Cats and Dogs no longer is", since new names count as renamings. This bears on the open question in NOTES.md.
4. **An edit in the very instant of a save can be lost,** as README.md says. This one wasn't reproduced. A second desk could make that edit: if the folder is replaced by a copy while a desk is open, another desk can open it too. Each did refuse to save over the other's earlier changes.

### Also noticed
- The first reload of 100,000 precincts and 40 parties took 0.64 s, against 0.55 s to open them (medians of nine, on a noisy machine). NOTES.md says it takes no longer. Later reloads took 0.60 s.
- 400 parties near a threshold, with 1,000 seats, took 36 s to open, where README.md says about 20.
- A refused file is hard to mend from its reason. "has a precinct with more votes than registered voters" names no precinct, and a misspelled `"treshold"` gets `"contest.*": isn't known to this version of the program, so a newer one may have saved it`.
- A named pipe in the place of returns.json leaves `r` waiting, and the desk with it.

## 8 January 2027, at ab5543d (a second look at the same code)

One bug, which needs a Turkish name or an odd space. No panic was found, and no seat or total that's wrong for the reports in the table. The two bugs above are still open, and a tab in a party's name shifts the table's heading too.

The cases start from the same election as above, at 80 by 24.

### What was tried
The last review was mostly of reloads and the arithmetic, so this one is of the keys, the forms and the ways of stopping. All of it was typed into the built program.
- 100 random nights of 80 changes each, all typed ahead: adding, filing, correcting, going back, verifying, withdrawing, editing and reloading. The saved precincts and reports, and the bulletin's totals and outstanding voters, matched a separate model.
- 120,000 random keys while the terminal was resized, from 1 by 1 to 200 by 60, and totals up to the largest that's allowed. Nothing panicked, and every election opened again.
- 160 random screens with long party names, ties, thresholds, retractions and refused saves. The margin, the threshold's line, the row being typed and a refused save stayed in sight.
- Ctrl-C just after `f`, Ctrl-Z, a closed terminal, and four signals. No filed report was lost, and the folder opened again. Also a save that the disk refuses, odd folder names, and piping the program into itself.
- Names in Turkish, German and Japanese, and with line breaks, escapes and odd spaces.
- 120 random elections of up to 60 parties and 1,000 seats. The slowest opened in 0.5 s.

### Bugs
1. **A repeated name is taken if it's in Turkish capitals, so one precinct is counted twice.** Find doesn't see the first one either, which leads the reporter to add it.
   - Input: the precincts are `Kadıköy` (1,000 voters), final at 500 and 200, `İzmir` (2,000) and `Denizli` (500). A correction comes in. Find `KADIKÖY`, and when that fails, add it with 1,000 voters and file it as final at 510 and 200.
   - Right: Find goes to Kadıköy, and adding it is refused, as `NORTH` is beside `North`. NOTES.md says that names can't be "repeated in any case", and that no vote is counted twice. The totals would be 510 and 200, with no seat certain.
   - Seen: "No precinct has that in its name.", and then the name is taken. The totals are **1,010 and 400**, Red has a certain seat, and neither row is flagged. Find doesn't match `izmir` to İzmir either.
   - The same happens if `Old Town` is pasted with a no-break space, as from a web page. The table then has two rows that both read `Old Town`, and counts both. Two spaces between the words are also a new name.

### For the owner to decide
1. **Discarding a report leaves the selection in its column, so typing it again starts at the wrong party.** Make North 500 and 400, and South partial at 400 and 300. In South, type `650`, Enter, `70`, and Escape. Start again with `650`, Enter, `600`, Enter, `f`. The 650 goes to Blue, the read-back opens and ignores the 600, and South is filed as **400 and 650**. Blue has 2 certain seats where Red should, and the only flag is on North. The screen shows all of this, but someone who's typing from a call may not look. Filing goes back to the first column. Should Escape?
2. **A report that's flagged later is flagged out of sight.** With 30 wards, file Ward 1 as 200 and 500, and then Wards 28 to 30 as about 500 and 200. Ward 1 now looks swapped, but nothing on the screen says so until you scroll to it or preview a bulletin. It counts toward certain seats meanwhile. Should the desk show how many reports are flagged, or have a key for the next one?
3. **The gap in the instant of a save is real,** which the last review didn't reproduce.
   - With a desk open on `night`, run `mv night old; cp -r old night`, and open a second desk there. File a different precinct at each, with both `f` keys sent together. Both say "Filed", and the file has only one of the reports. That happened 20 times out of 20.
   - With 100,000 precincts and 40 parties, the instant lasted 0.13 s. A precinct that was added from outside in that time was lost, with no warning.
4. **If returns.json is deleted, `q` loses the whole election without asking.** The desk has the only copy, and even after `r` has said that the file is missing, it quits as usual. A bulletin is saved in that state too, and doesn't bring the file back. Only a change does. Should quitting save it, or warn?
5. **Parties can change places unnoticed if both are also renamed.** In the contest's form, `Blue Party; Red Party` is taken for `Red; Blue`, and Red's 500 votes go to Blue Party. NOTES.md calls that a renaming. Should the form read back which old name each new one replaces?

### Also noticed
- One very long party name breaks every row of the read-back and of the bulletin's preview. With a name of 93 letters, the other parties' totals each fall on the line below their names.
- If returns.json is a link to a file in another folder, the desk says "access is denied", and on opening also tells the reporter to edit package.stet.
- Escape in Find leaves the selection on the last partial match, and not where it was.
