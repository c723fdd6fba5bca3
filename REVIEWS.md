# Reviews

## 2027-01-07, after `--save-catalog`
I found one small bug, which refuses a good file. I found no panic or lost data, and no height that breaks the rules in NOTES.md.

### What I tried
- 10,000 generated jobs of up to nine loops, with random answers, against a model of my own. The heights, flags, exit codes and saved catalogs all matched.
- 6,000 catalogs with mixed line endings, byte-order marks, blank lines, quotes and odd characters. The 4,052 that were accepted were saved with only their empty heights changed. The rest were refused for a stray quote or a lone CR.
- Odd times, numbers, limits and Unicode names, heights of 10^14 m, and 28 ways of writing a name against 5,400 marks. Files that were doubled, swapped, cut short or piped in.
- Saving to a name that's taken, long, odd or taken during a question, with the catalog edited meanwhile, and with the output full or closed.
- On a terminal: typing ahead, pasting, editing, Ctrl-C, signals and `TERM=dumb`.
- Books of 200,000 carried or saved marks take under 2 s. Skipping 1,000 names against 20,000 marks takes 31 s in all.

### Bugs
**1. A line of only spaces or tabs makes either file be refused.**

    printf 'mark,height\nBM 1,100\n \n' > catalog.csv
    printf 'loop,time,station,backsight,intermediate,foresight\n1,08:00,BM 1,1.5,,\n1,09:00,BM 1,,,1.5\n' > book.csv
    ./stationmatch catalog.csv book.csv

- **The right answer** is the report, with exit code 0, as it is without the space. NOTES.md says "Blank lines are passed over, and so is a row that has nothing in any column that's read", and spaces count as nothing in a cell. The line looks blank in an editor.
- **The program** gives no report, exits with 2, and says `catalog.csv: line 3: a row has a different number of cells than the header`. It does the same for such a line in the book, and for `,,` there, though it passes over `,,,,,`.

### For the owner to decide
I tried each of these. They follow README.md and NOTES.md, but could hurt. BM 1 is at 100 m in the catalog, BM 2 is at 101 m, and A has no height.

1. **Should saving warn of a catalog height that you rejected?** Sight BM 2 at 101.1000 and keep that value. The saved catalog still has `101`, as the ticket asks, but the exit code is 0 and standard error only says `Saved 0 new heights`. Tomorrow's loops on BM 2 then stand on the rejected height, 100 mm off, with no warning.
2. **Should a height be saved if it stands on a mark that's still in dispute?** Loop 1 sights BM 2 at 101.1000, loops 2 and 3 are checked on BM 2, and loop 3 sights A. Answer "Flag loop 2". BM 2 is left with no height in the report, but A, which was levelled from it, has no note and is saved.
3. **Should a good re-run be enough to save a height?** Loop 1 is beyond the limit and gives A 101.0000. Its re-run is added beside it, as README.md allows, and gives 100.9990. A is then `100.9995 agreed, from flagged loop 1`, and isn't saved until loop 1 is taken out of the book. But if another loop is checked on A, it's `100.9990 carried`, and is saved.
4. **Should the order of the loops decide whether a kept value is saved?** A loop beyond the limit and a good loop both give A 101.0000, and a third gives 100.9000. Keep 101.0000. If the flagged loop is first in the book, that's `from flagged loop 1` and isn't saved. If the good one is first, it's saved.
5. **Should a height that's in doubt be saved after all?** That's the open question in NOTES.md. The ticket says yes, and the program leaves the mark empty and says so. Leaving it empty is the safer of the two.
6. **Should a last line with no line ending get a warning?** A book that's cut short inside its last reading, from `1.5083` to `1.5`, is accepted with exit code 0, and A is saved 4.2 mm off. A catalog that's cut from `BM 1,100` to `BM 1,10` saves A 90 m off.
7. **A change of the clocks now reaches the saved catalog.** A loop booked at 00:30, 00:50 and 02:10, across a lost hour and with a misclosure of 12 mm, saves A 3.6 mm off, with exit code 0. README.md does say to keep to one clock.

## 2027-01-07, a second look at the same code
I found two more bugs. One leaves the right mark out of the list that's offered, and a small one refuses a good file. I found no panic or lost data, and no height that breaks the rules in NOTES.md. The bug and the questions above are still open.

### What I tried
- Which marks are offered, for about 50 pairings of how the catalog and the crew write a name: spelled out, punctuated, lettered, with a remark, and in catalogs that mix several kinds of mark.
- 2,000 four-day jobs built from known heights and drifts, each day on the catalog that the day before saved. They had misspelled names, answered from the lists and by searching, heights below the datum, and loops across midnight, New Year and 29 February. Every saved height was exact.
- 30,000 runs on damaged files with odd answers and searches. None panicked, printed an escape code, or left a file without a report.
- Files as a spreadsheet exports them: empty rows, 16,384 columns, a million empty rows, semicolons, CR endings and Windows-1252.
- Saving through links, from 30 runs at once, past a limit on file size, and with disk errors and signals injected during the save.
- A terminal with standard error sent elsewhere, or with a size of 0 or 1, and a slow reader of the report.
- One loop that carries heights to 100,000 others takes 2 s. A question against 300,000 long or Cyrillic names takes 3 s.

### Bugs
**1. The right mark isn't offered if a name is both shortened and punctuated.**

    printf 'mark,height\nBenchmark 12,100\nTP 1,\nTP 2,\nTP 3,\nTP 4,\nTP 5,\n' > catalog.csv
    printf 'loop,time,station,backsight,intermediate,foresight\n1,08:00,B.M. 12,1.5,,\n1,09:00,B.M. 12,,,1.5\n' > book.csv
    echo s | ./stationmatch catalog.csv book.csv

- **The right answer** is a list with `Benchmark 12` in it. SPEC.md asks for the closest matches, and it's the only mark with those letters or that number. `BM 12` puts it first.
- **The program** offers `TP 1` to `TP 5`, so the mark seems not to be in the catalog. Searching for `/BM-12` gives the same five, though `/BM 12` finds it. If you skip the name, the loop isn't reduced.
- In a catalog with `Benchmark`, `TP` and `CP` marks numbered 1 to 20, the right mark was left out for all 20 numbers, written as `B.M. 7`, as `BM-7` or as `BM 7.`.
- It also happens if the catalog has the punctuation. With `BM-12A` and `Benchmark 1` to `Benchmark 5`, SPEC.md's own `Benchmark 12 A` is offered only the last five.

**2. A row of empty cells above the header makes either file be refused.** With the same book:

    printf ',\nmark,height\nB.M. 12,100\n' > catalog.csv
    ./stationmatch catalog.csv book.csv

- **The right answer** is the report, with exit code 0, as it is with an empty line there or with that row below the header. NOTES.md says that a row with nothing in any column that's read is passed over. A spreadsheet writes an empty row in this way.
- **The program** gives no report, exits with 2, and says `catalog.csv: line 1: the header has no column "mark"`. It does the same for `,,,,,` above the book's header.

### For the owner to decide
I tried each of these. They follow README.md and NOTES.md, but could hurt. In the first two, BM 1 is truly at 100 m, BM 2 at 102 m and A at 101 m, and the catalog has no height for A.

1. **Should a carried height be saved if the only line that tests it is beyond the limit?** Loop 1 closes on BM 1, but misreads its one intermediate sight of A by 100 mm. Loop 2 runs from A to BM 2, so it miscloses by 100 mm and is flagged, though its readings are good. A is `101.1000 carried`, with 2 values, a spread of 0.0 and no note, and is saved. The exit code is 1, but tomorrow's loop on A has no warning, and is 100 mm off.
2. **Should a loop's other heights be saved after you reject one of its values?** The catalog has BM 1 at 100.1000 by mistake. A loop on BM 1 turns on BM 2 at 102.1000, and then sights A. Keep the catalog's height for BM 2. Nothing is flagged, the exit code is 0, and A is saved 100 mm off. The choice doesn't say that the rest of the loop will stand.
3. **Should a space between two numbers count?** `P 11 2` matches `P 1 12` exactly once spaces are folded, as SPEC.md has it. So there's no question, and its height is saved to that mark.
4. **Should a mark's own letter count for more in the list?** With `BM A` to `BM Z`, `Benchmark D` is offered `BM A`, `BM R`, `BM K`, `BM D` and `BM B`. The right mark was always there, but came first for only one of the 26 letters, so typing 1 from habit attaches the wrong one.
5. **Is the race on some shared folders acceptable?** README.md names it, and I could make it happen, by having the system refuse both safe ways to name the file and delay the last step. A file that was created in that delay was replaced, with exit code 0. It breaks rule 16 only in that instant.
6. **Should a failed save always leave nothing?** If the disk fails at the very last step, the program says `the catalog wasn't saved` and exits with 3, but the whole file is there, so the next try would be refused. A run that's killed outright during the save can leave a hidden `.next.csv.….saving~` file.
