# Reviews

## 2027-01-07, after `--save-catalog`
I found one small bug, which refuses a good file. I found no panic or lost data, and no height that breaks the rules in NOTES.md.

### What I tried
- 10,000 generated jobs of up to nine loops, with random answers, against a model of my own. The heights, flags, exit codes and saved catalogs all matched.
- 6,000 catalogs with mixed line endings, byte-order marks, blank lines, quotes and odd characters. The 4,052 that were accepted were saved with only their empty heights changed. The rest were refused for a stray quote or a lone CR.
- Odd times, numbers, limits and Unicode names, heights of 10^14 m, and 28 ways of writing a name against 5,400 marks. Files that were doubled, swapped, cut short or piped in.
- Saving to a name that's taken, long, odd or taken during a question, with the catalog edited meanwhile, and with the output full or closed.
- On a terminal: typing ahead, pasting, editing, Ctrl-C, signals and `TERM=dumb`.
- Books of 200,000 carried or saved marks take under 2 s. Skipping 1,000 names against 20,000 marks takes 31 s in all.

### Bugs
**1. A line of only spaces or tabs makes either file be refused.**

    printf 'mark,height\nBM 1,100\n \n' > catalog.csv
    printf 'loop,time,station,backsight,intermediate,foresight\n1,08:00,BM 1,1.5,,\n1,09:00,BM 1,,,1.5\n' > book.csv
    ./stationmatch catalog.csv book.csv

- **The right answer** is the report, with exit code 0, as it is without the space. NOTES.md says "Blank lines are passed over, and so is a row that has nothing in any column that's read", and spaces count as nothing in a cell. The line looks blank in an editor.
- **The program** gives no report, exits with 2, and says `catalog.csv: line 3: a row has a different number of cells than the header`. It does the same for such a line in the book, and for `,,` there, though it passes over `,,,,,`.

### For the owner to decide
I tried each of these. They follow README.md and NOTES.md, but could hurt. BM 1 is at 100 m in the catalog, BM 2 is at 101 m, and A has no height.

1. **Should saving warn of a catalog height that you rejected?** Sight BM 2 at 101.1000 and keep that value. The saved catalog still has `101`, as the ticket asks, but the exit code is 0 and standard error only says `Saved 0 new heights`. Tomorrow's loops on BM 2 then stand on the rejected height, 100 mm off, with no warning.
2. **Should a height be saved if it stands on a mark that's still in dispute?** Loop 1 sights BM 2 at 101.1000, loops 2 and 3 are checked on BM 2, and loop 3 sights A. Answer "Flag loop 2". BM 2 is left with no height in the report, but A, which was levelled from it, has no note and is saved.
3. **Should a good re-run be enough to save a height?** Loop 1 is beyond the limit and gives A 101.0000. Its re-run is added beside it, as README.md allows, and gives 100.9990. A is then `100.9995 agreed, from flagged loop 1`, and isn't saved until loop 1 is taken out of the book. But if another loop is checked on A, it's `100.9990 carried`, and is saved.
4. **Should the order of the loops decide whether a kept value is saved?** A loop beyond the limit and a good loop both give A 101.0000, and a third gives 100.9000. Keep 101.0000. If the flagged loop is first in the book, that's `from flagged loop 1` and isn't saved. If the good one is first, it's saved.
5. **Should a height that's in doubt be saved after all?** That's the open question in NOTES.md. The ticket says yes, and the program leaves the mark empty and says so. Leaving it empty is the safer of the two.
6. **Should a last line with no line ending get a warning?** A book that's cut short inside its last reading, from `1.5083` to `1.5`, is accepted with exit code 0, and A is saved 4.2 mm off. A catalog that's cut from `BM 1,100` to `BM 1,10` saves A 90 m off.
7. **A change of the clocks now reaches the saved catalog.** A loop booked at 00:30, 00:50 and 02:10, across a lost hour and with a misclosure of 12 mm, saves A 3.6 mm off, with exit code 0. README.md does say to keep to one clock.
