# Field Book Station Matcher

Matches the station names in a levelling field book to the survey catalog, reduces each loop, takes out the instrument's drift, carries heights from loop to loop, and asks you about any station whose corrected values disagree.

    stet build -o stationmatch
    ./stationmatch example/catalog.csv example/book.csv > report.txt

`--tolerance MM` sets how far a station's values may differ, which is 3.0 mm otherwise. `--misclosure MM` sets how far a loop may misclose, either way, which is 12.0 mm otherwise. A loop beyond that is flagged for re-running without a question. The report goes to standard output and the questions to standard error. Answers are whole lines, so they can be piped in:

    printf '1\n1\n2\n' | ./stationmatch example/catalog.csv example/book.csv --tolerance 5

## The files
Both are UTF-8 CSV with a header, and other columns are ignored. Heights and readings are metres, with at most four decimals.

A row is one line, and so is the header, so a remark can't have several lines. A quote that's still open at the end of its line is refused, with that line's number. Quoted commas and doubled quotes within a line are read. Don't use `"` as a ditto mark, since CSV reads it as a quote.

- **The catalog** has `mark` and `height`. The height may be empty, as it is for a temporary mark.
- **The book** has `loop`, `time`, `station`, `backsight`, `intermediate` and `foresight`. A loop opens with a backsight and closes with a foresight, each on a mark with a height, from the catalog or carried. Each row between is a turning point, with a foresight and a backsight, or an intermediate sight, and needn't have a name. A time is like `08:30`, `08:30:15` or `2027-01-05 08:30`. A loop's times must all be on one clock, so if the clocks change during a loop, write it all in the time that it opened in.

## Carrying heights
List a temporary mark in the catalog with no height, and loops can be checked on it in the same run, in any order. Loops are reduced in rounds, before any question about values. After each round, a mark with no height gets the mean of its values so far, if they agree, leaving out loops beyond the misclosure limit. That carried height never changes, and a skipped name carries nothing.

The report says where each such height came from, and names the first flagged loop that it rests on, however far back. That doesn't flag the loop itself.

    Loop 3: misclosure 0.0 mm
    It stands on "TBM B" at 102.0000 m, carried from loop 2.
    It rests on flagged loop 1.

A station's Result ends `, from flagged loop 1` or `, resting on flagged loop 1` in the same way.

There are two limits:
- **No height is carried from values that disagree, or that are all from loops beyond the limit,** even if you then keep one of them. A loop that's checked on such a mark is `not reduced, as no height can be carried to "tbm a" (line 6)`. Type the height that you trust into the catalog, and run the book again. Or have the crew re-run the loop: a re-run can be added beside a loop that's beyond the limit, but has to replace one whose value disagrees.
- **Loops that only wait for each other aren't reduced,** such as two lines that each close on a mark that only the other one sights. Add a loop that reaches one of those marks between known heights, or type that mark's height into the catalog. If the lines join end to end between known marks, you can instead book them as one loop, with a turning point where they meet.

## Saving the heights for the next book
`--save-catalog FILE` writes a copy of the catalog after the report, for the next run to take as its catalog:

    ./stationmatch catalog.csv monday.csv --save-catalog next.csv
    ./stationmatch next.csv tuesday.csv

A mark with an empty height gets the one in the Stations table, like `101.2000`, if it has one there. Nothing else changes, so a height that you typed stays as it is, even if you kept another value, and a skipped name adds no row.

**A height that's from a flagged loop, or rests on one, isn't saved,** since the next report couldn't say that it's in doubt. Have the loop re-run, or type the height in yourself if you trust it. Nor is one beyond 10^14 m, which a catalog can't hold. Standard error names each such mark, and then gives the count:

    Didn't save the height of "TBM A", from flagged loop 1.
    Saved 2 new heights to next.csv.

The file is written whether the exit code is 0 or 1, but only once the whole report is out. If FILE already exists, the run stops before any question.

## The questions
    Which mark is "Benchmark 12 A" (line 7)?
      1  BM 12A (100.0000 m)
      2  BM 12 (98.4120 m)
      ...
    Type a number to confirm it, /NAME to look for another, or s to skip.

    The values for "Church Step" differ by 8.5 mm, and the tolerance is 3.0 mm.
      1  Keep 101.0010 m (loop 1; line 3)
      2  Keep 101.0095 m (loop 2; line 8)
      3  Flag loop 1 for re-running
      4  Flag loop 2 for re-running
      5  Flag all 2 loops for re-running
    Type the number of your choice.

A mark's height in the catalog is always among its values, either as a check on it or as one more after the book's. If they all agree, the mark keeps that height. If you keep a value that's beyond tolerance of it, every reduced loop that opens or closes on the mark is flagged, and nothing is reduced again. The choice says so:

      1  Keep 101.4900 m (loop 1; line 3), and flag loop 2

A carried height that a reduced loop is checked on is treated in the same way. The mark's Result is `carried` if its values agree, and otherwise that height is one of the choices:

      1  Keep 101.2000 m, the carried height (loops 1, 2; lines 3, 5, 8)

| Exit code | Meaning |
|-|-|
| 0 | Every loop was reduced, and none was flagged |
| 1 | There's a report, but a loop was flagged or couldn't be reduced |
| 2 | An option or a file is wrong, or the file to save already exists |
| 3 | A question wasn't answered, or the report or the saved catalog couldn't be written |

## What's proved and what's tested
Proved, with where each proof stops:
- **Names.** Every name in the book is settled. It's attached to a mark only if it folds to that mark and no other, or if you were asked about that very name and typed the number beside that mark in the latest list. It's skipped only if you said so. The folding itself, which marks are offered, and that you're asked only once about a spelling and never about an exact match, are only tested.
- **Loops.** A loop is reduced just when both of its checks are attached to marks with catalog or carried heights, and its own heights aren't too large to hold. They follow exactly from its readings. Each correction is the misclosure's share by time, to the nearest tenth of a millimetre. It's zero at the opening check and the whole misclosure at the closing check, so each comes out at that height for its own mark.
- **Carrying.** A height is only carried to a catalog mark that has none. It's the mean, to the nearest tenth of a millimetre, of corrected heights of that mark that agree, from loops within the limit. Those loops were checked on catalog heights, or on heights that were carried before it, so no loop rests on itself. That the mean takes just the values of the right round, each once, that a height is carried whenever it can be, and that the order of the book's loops changes no carried or corrected height, are only tested.
- **Resting on a flag.** A reduced loop has one more line under its heading just when it rests on a flagged loop, however far back, and the loop that's found for that line is the first such in the book. A station's Result has a "from flagged" note if a loop that its height comes from is flagged. If none is, it names the first flagged loop that those rest on, and has no note if there's none. The words of the loop's line, and the list in a "from flagged" note, are only tested.
- **The values that are compared.** Each named entry of a reduced loop gives one value. It's the entry's corrected height, and goes to the mark that its spelling was attached to, or to its folded name if it was skipped. After those, a mark that has values and a catalog height, but no check, gets that height as one more. There are no others.
- **Repeats.** A station with two values that differ beyond tolerance is asked about exactly once in a run, and no other station is. Each of its values and each of its loops is offered. The value that's kept, or the loop that's flagged, is the one beside the number that you typed, and "Flag all" flags every loop that gave it a value. The words after a value's height, how a list of loops is written, and the figures in the question are only tested.
- **Heights.** Such a station's height is the value that you kept, or none if you chose to flag a loop instead. Any other station has its catalog height, or the carried height that a reduced loop was checked on, or else its values' mean to the nearest tenth of a millimetre. So a mark never gets a height other than the catalog's unless you chose it.
- **Flags.** A loop is flagged just when its misclosure is beyond the limit, or a choice that you picked flags it. Keeping a value flags loops just when it's beyond tolerance of the catalog or carried height of a mark that reduced loops were checked on. It flags those loops and no others, and the choice ends by listing them. Before any question about values, as many lines are printed as there are loops beyond the limit. What those lines say, and the defaults of 3.0 and 12.0 mm, are only tested.
- **The report.** It's made from those same results. The tables' rows show each name's mark, each entry's corrected height and each station's height, and a loop's heading says whether it was flagged. The other columns, the rest of a Result, the other lines under a loop's heading, the reason given for a loop that isn't reduced, and putting the tables together into the printed page, are only tested. Once the options are read, the exit code is 0 just when the report and any catalog to save were written, every loop was reduced and none was flagged.
- **The files.** If a file is accepted, each line below its header was split into cells by itself, and is a row unless the cells that were picked from it are empty. Each row of the catalog becomes a mark. Each row of a loop becomes an entry with that row's station and readings, no two loops share a name, and a loop's times never go back. Splitting a line, which includes refusing an open quote, picking its cells by the header, splitting the book into loops, and reading numbers and times without rounding them are only tested. So is accepting every file that's right.
- **Saving.** A catalog is only saved if you ask, after the whole report was written, and from the same results. Each new height is the Stations table's for that very mark, and is neither from a flagged loop nor rests on one. An empty mark gets every such height that a catalog can hold. Those two rely on the check below that the copy reads back. The only way that the program writes a file is a call that refuses a name that's taken. That the rest of the copy is the same byte for byte, the four decimals, that the file has the name that you gave, refusing it before any question, the messages, exit codes 2 and 3, and that a crash leaves the whole file or none, are only tested.

The proofs about questions go from the lines that are handed over for printing to the answer that's handed back. Printing those lines, and reading yours from a terminal or a pipe, are only tested. So is the way that a half is rounded. Nothing is proved about a run that panics.

Checked as the program runs: a loop has both its checks and takes some time, a reduced loop has a height for each entry, and a station has at least one value. Before a copy of the catalog is saved, it's read back, and has to have the same marks in the same order, with their own heights and just the new ones.

Whole runs, with and without `--save-catalog`, are compared with a simple model, on books of up to four loops or lines, and on jobs of seven that carry heights, with any choice at each question. Such jobs are also compared with themselves in other orders. Scripts run books of up to 300,000 rows, against up to 300,000 marks, and chains of 50,000 loops in three orders. One saves 300,000 heights.
