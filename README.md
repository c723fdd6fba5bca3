# Field Book Station Matcher

Matches the station names in a levelling field book to the survey catalog, reduces each loop, takes out the instrument's drift, and asks you about any station whose corrected values disagree.

    stet build -o stationmatch
    ./stationmatch example/catalog.csv example/book.csv > report.txt

`--tolerance MM` sets how far a station's values may differ, which is 3.0 mm otherwise. The report goes to standard output and the questions to standard error. Answers are whole lines, so they can be piped in:

    printf '1\n1\n2\n' | ./stationmatch example/catalog.csv example/book.csv --tolerance 5

## The files
Both are UTF-8 CSV with a header, and other columns are ignored. Heights and readings are metres, with at most four decimals.

- **The catalog** has `mark` and `height`. The height may be empty.
- **The book** has `loop`, `time`, `station`, `backsight`, `intermediate` and `foresight`. A loop opens with a backsight and closes with a foresight, each on a mark with a height. Each row between is a turning point, with a foresight and a backsight, or an intermediate sight, and needn't have a name. A time is like `08:30`, `08:30:15` or `2027-01-05 08:30`.

## The questions
    Which mark is "Benchmark 12 A" (line 7)?
      1  BM 12A (100.0000 m)
      2  BM 12 (98.4120 m)
      ...
    Type a number to confirm it, /NAME to look for another, or s to skip.

    The values for "Church Step" differ by 8.5 mm, and the tolerance is 3.0 mm.
      1  Keep 101.0010 m (loop 1; line 3)
      2  Keep 101.0095 m (loop 2; line 8)
      3  Flag loop 1 for re-running
      4  Flag loop 2 for re-running
      5  Flag all 2 loops for re-running
    Type the number of your choice.

| Exit code | Meaning |
|-|-|
| 0 | Every loop was reduced, and none was flagged |
| 1 | There's a report, but a loop was flagged or couldn't be reduced |
| 2 | An option or a file is wrong |
| 3 | A question wasn't answered, or the report couldn't be written |

## What's proved and what's tested
Proved:
- A name is attached to a mark only if it folds to that mark and no other, or that mark came back from the question about that very name. The folding itself, and turning what you type into a choice, are only tested.
- A loop's heights follow exactly from its readings. Each correction is the misclosure's share by time, to the nearest tenth of a millimetre. It's zero at the opening check and the whole misclosure at the closing check, so both come out at their known heights. Looking those heights up is only tested.
- A station with two values that differ beyond tolerance is asked about exactly once, and no other station is. Its height is then the one of its values that was kept, or none if a loop was flagged in answer. Gathering the values from the loops, and telling which station each belongs to, are only tested.

Also only tested: reading the files, the order in which marks are offered, the mean of values that agree, and the printed report. Whole runs are compared with a simple model, and a script runs a book of 100,000 rows.
