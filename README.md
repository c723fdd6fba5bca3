# Field Book Station Matcher

Matches the station names in a levelling field book to the survey catalog, reduces each loop, takes out the instrument's drift, and asks you about any station whose corrected values disagree.

    stet build -o stationmatch
    ./stationmatch example/catalog.csv example/book.csv > report.txt

`--tolerance MM` sets how far a station's values may differ, which is 3.0 mm otherwise. `--misclosure MM` sets how far a loop may misclose, either way, which is 12.0 mm otherwise. A loop beyond that is flagged for re-running without a question. The report goes to standard output and the questions to standard error. Answers are whole lines, so they can be piped in:

    printf '1\n1\n2\n' | ./stationmatch example/catalog.csv example/book.csv --tolerance 5

## The files
Both are UTF-8 CSV with a header, and other columns are ignored. Heights and readings are metres, with at most four decimals.

A row is one line, and so is the header, so a remark can't have several lines. A quote that's still open at the end of its line is refused, with that line's number. Quoted commas and doubled quotes within a line are read. Don't use `"` as a ditto mark, since CSV reads it as a quote.

- **The catalog** has `mark` and `height`. The height may be empty.
- **The book** has `loop`, `time`, `station`, `backsight`, `intermediate` and `foresight`. A loop opens with a backsight and closes with a foresight, each on a mark with a height. Each row between is a turning point, with a foresight and a backsight, or an intermediate sight, and needn't have a name. A time is like `08:30`, `08:30:15` or `2027-01-05 08:30`. A loop's times must all be on one clock, so if the clocks change during a loop, write it all in the time that it opened in.

## The questions
    Which mark is "Benchmark 12 A" (line 7)?
      1  BM 12A (100.0000 m)
      2  BM 12 (98.4120 m)
      ...
    Type a number to confirm it, /NAME to look for another, or s to skip.

    The values for "Church Step" differ by 8.5 mm, and the tolerance is 3.0 mm.
      1  Keep 101.0010 m (loop 1; line 3)
      2  Keep 101.0095 m (loop 2; line 8)
      3  Flag loop 1 for re-running
      4  Flag loop 2 for re-running
      5  Flag all 2 loops for re-running
    Type the number of your choice.

A mark's height in the catalog is always among its values, either as a check on it or as one more after the book's. If they all agree, the mark keeps that height. If you keep a value that's beyond tolerance of it, every reduced loop that opens or closes on the mark is flagged, and nothing is reduced again. The choice says so:

      1  Keep 101.4900 m (loop 1; line 3), and flag loop 2

| Exit code | Meaning |
|-|-|
| 0 | Every loop was reduced, and none was flagged |
| 1 | There's a report, but a loop was flagged or couldn't be reduced |
| 2 | An option or a file is wrong |
| 3 | A question wasn't answered, or the report couldn't be written |

## What's proved and what's tested
Proved, with where each proof stops:
- **Names.** Every name in the book is settled. It's attached to a mark only if it folds to that mark and no other, or if you were asked about that very name and typed the number beside that mark in the latest list. It's skipped only if you said so. The folding itself, which marks are offered, and that you're asked only once about a spelling and never about an exact match, are only tested.
- **Loops.** A loop is reduced just when both of its checks are attached to marks with heights, and its own heights aren't too large to hold. They follow exactly from its readings. Each correction is the misclosure's share by time, to the nearest tenth of a millimetre. It's zero at the opening check and the whole misclosure at the closing check, so each comes out at the catalog's height for its own mark.
- **The values that are compared.** Each named entry of a reduced loop gives one value. It's the entry's corrected height, and goes to the mark that its spelling was attached to, or to its folded name if it was skipped. After those, a mark that has values and a catalog height, but no check, gets that height as one more. There are no others.
- **Repeats.** A station with two values that differ beyond tolerance is asked about exactly once in a run, and no other station is. Each of its values and each of its loops is offered. The value that's kept, or the loop that's flagged, is the one beside the number that you typed, and "Flag all" flags every loop that gave it a value. The words after a value's height, how a list of loops is written, and the figures in the question are only tested.
- **Heights.** Such a station's height is the value that you kept, or none if you chose to flag a loop instead. Any other station has its catalog height, or if there's none, its values' mean to the nearest tenth of a millimetre. So a mark never gets a height other than the catalog's unless you chose it.
- **Flags.** A loop is flagged just when its misclosure is beyond the limit, or a choice that you picked flags it. Keeping a value flags loops just when it's beyond tolerance of the catalog height of a mark that reduced loops were checked on. It flags those loops and no others, and the choice ends by listing them. Before any question about values, as many lines are printed as there are loops beyond the limit. What those lines say, and the defaults of 3.0 and 12.0 mm, are only tested.
- **The report.** It's made from those same results. The tables' rows show each name's mark, each entry's corrected height and each station's height, and a loop's heading says whether it was flagged. The other columns, including the notes about flagged loops, the lines under a loop's heading, and putting the tables together into the printed page, are only tested. Once the options are read, the exit code is 0 just when the report was written, every loop was reduced and none was flagged.
- **The files.** If a file is accepted, each line below its header was split into cells by itself, and is a row unless the cells that were picked from it are empty. Each row of the catalog becomes a mark. Each row of a loop becomes an entry with that row's station and readings, no two loops share a name, and a loop's times never go back. Splitting a line, which includes refusing an open quote, picking its cells by the header, splitting the book into loops, and reading numbers and times without rounding them are only tested. So is accepting every file that's right.

The proofs about questions go from the lines that are handed over for printing to the answer that's handed back. Printing those lines, and reading yours from a terminal or a pipe, are only tested. So is the way that a half is rounded. Nothing is proved about a run that panics.

Checked as the program runs: a loop has both its checks and takes some time, a reduced loop has a height for each entry, and a station has at least one value.

Whole runs are compared with a simple model, on books of up to four loops or lines, with any choice at each question. Scripts run books of up to 300,000 rows, against up to 300,000 marks.
