# Field Book Station Matcher

This program is for the office that receives a levelling crew's field books. It turns a book's staff readings into a height for each station, and tells you which loops have to be run again.

Crews write names by hand, so `BM 12A`, `bm12a` and `Benchmark 12 A` may all be one mark. The program first matches each name to your survey catalog, and asks you when it can't be sure. It then reduces each loop to heights, and takes out the instrument's drift. If a station was visited more than once and its values disagree, it asks you which to keep. Last, it prints a report, and it can save the new heights for the next book.

## An example
You give the program a catalog and a book. The catalog in example/catalog.csv has three marks with heights, and two whose heights are wanted:

    mark,height
    BM 12,98.4120
    BM 12A,100.0000
    BM 12B,101.5375
    Church Step,
    Mill Bridge,

The book in example/book.csv has two loops, which both open and close on BM 12A:

    loop,time,station,backsight,intermediate,foresight
    1,08:00,BM 12A,1.5230,,
    1,08:15,church step,,0.5210,
    1,08:30,,1.1045,,1.8870
    1,08:45,Mill Bridge,1.6320,,1.4410
    1,09:00,bm12a,,,0.9275
    2,10:00,Benchmark 12 A,1.4875,,
    2,10:20,Ch Step,0.6120,,0.4790
    2,10:40,MILL BRIDGE,1.7710,,2.3255
    2,11:00,BM 12A,,,1.0690

Build the program and run it, from the top of this project:

    stet build -o stationmatch
    ./stationmatch example/catalog.csv example/book.csv

It stops to ask you three questions. Answer `1`, `1` and `2`, each followed by Enter. The first two answers confirm the marks for two names, and the third keeps loop 2's value for Church Step.

    Which mark is "Benchmark 12 A" (line 7)?
      1  BM 12A (100.0000 m)
      2  BM 12 (98.4120 m)
      3  BM 12B (101.5375 m)
      4  Church Step
      5  Mill Bridge
    Type a number to confirm it, /NAME to look for another, or s to skip.

    Which mark is "Ch Step" (line 8)?
      1  Church Step
      2  BM 12 (98.4120 m)
      3  BM 12A (100.0000 m)
      4  BM 12B (101.5375 m)
      5  Mill Bridge
    Type a number to confirm it, /NAME to look for another, or s to skip.

    The values for "Church Step" differ by 8.5 mm, and the tolerance is 3.0 mm.
      1  Keep 101.0010 m (loop 1; line 3)
      2  Keep 101.0095 m (loop 2; line 8)
      3  Flag loop 1 for re-running
      4  Flag loop 2 for re-running
      5  Flag all 2 loops for re-running
    Type the number of your choice.

It then prints the report:

    Names
    Written as      Mark         Match
    BM 12A          BM 12A       exact
    church step     Church Step  exact
    Mill Bridge     Mill Bridge  exact
    bm12a           BM 12A       exact
    Benchmark 12 A  BM 12A       confirmed
    Ch Step         Church Step  confirmed
    MILL BRIDGE     Mill Bridge  exact

    Loop 1: misclosure +4.0 mm
    Line  Time   Station      Reduced m  Drift mm  Corrected m
       2  08:00  BM 12A        100.0000       0.0     100.0000
       3  08:15  church step   101.0020      +1.0     101.0010
       4  08:30                 99.6360      +2.0      99.6340
       5  08:45  Mill Bridge    99.2995      +3.0      99.2965
       6  09:00  bm12a         100.0040      +4.0     100.0000

    Loop 2: misclosure -3.0 mm
    Line  Time   Station         Reduced m  Drift mm  Corrected m
       7  10:00  Benchmark 12 A   100.0000       0.0     100.0000
       8  10:20  Ch Step          101.0085      -1.0     101.0095
       9  10:40  MILL BRIDGE       99.2950      -2.0      99.2970
      10  11:00  BM 12A            99.9970      -3.0     100.0000

    Stations, with a tolerance of 3.0 mm
    Station      Height m  Catalog m  Values  Spread mm  Result
    BM 12A       100.0000   100.0000       4        0.0  agreed
    Church Step  101.0095                  2        8.5  kept line 8
    Mill Bridge   99.2968                  2        0.5  agreed

The first table shows the mark for each name. Each loop then has its *misclosure*, which is how far its readings missed the height of the mark that it closed on. That error is taken to be drift, and is spread over the loop by time. The Stations table has the heights that you came for.

The report goes to standard output, and the questions go to standard error. Answers are whole lines, so you can pipe them in and keep the report in a file:

    printf '1\n1\n2\n' | ./stationmatch example/catalog.csv example/book.csv > report.txt

## Options and exit codes
- `--tolerance MM` sets how far a station's values may differ, which is 3.0 mm otherwise.
- `--misclosure MM` sets how far a loop may misclose, either way, which is 12.0 mm otherwise. A loop beyond that is flagged for re-running without a question, and you're warned of it before any question about values.
- `--save-catalog FILE` saves a copy of the catalog with the new heights in it.

| Exit code | Meaning |
|-|-|
| 0 | Every loop was reduced, and none was flagged. |
| 1 | There's a report, but a loop was flagged or couldn't be reduced. |
| 2 | An option or a file is wrong, or the file to save already exists. |
| 3 | A question wasn't answered, or the report or the saved catalog couldn't be written. |

## The files
Both files are UTF-8 CSV with a header, and any columns but those below are ignored. Heights and readings are metres, with at most four decimals.

- **The catalog** has `mark` and `height`. The height may be empty, as it is for a temporary mark.
- **The book** has `loop`, `time`, `station`, `backsight`, `intermediate` and `foresight`. A loop opens with a backsight and closes with a foresight. Those two rows are its *checks*, and each is on a mark with a height, from the catalog or carried. The two marks may differ. Each row between is a turning point, with a foresight and a backsight, or an intermediate sight, and needn't have a name. A time is like `08:30`, `08:30:15` or `2027-01-05 08:30`.

Blank lines and rows of blank cells are passed over, even above the header. They still count in line numbers, and stay in a saved catalog.

A row is one line, and so is the header, so a remark can't have several lines. A quote that's still open at the end of its line is refused, with that line's number. Quoted commas and doubled quotes within a line are read. Don't use `"` as a ditto mark, since CSV reads it as a quote.

## The questions
You're asked once about each spelling, unless it matches just one mark, ignoring case and spaces. Punctuation doesn't keep a mark off the list, so `B.M. 12` finds `Benchmark 12`. If you skip a name, it's attached to no mark.

You're asked about a station if its values differ by more than the tolerance. You can keep one value, or flag loops for re-running, which leaves the station without a height. A station whose values agree gets their mean, unless it has a height already.

A mark's height in the catalog is always among its values, either as a check on it or as one more after the book's. If they all agree, the mark keeps that height. If you keep a value that's beyond tolerance of it, every reduced loop that opens or closes on the mark is flagged, and nothing is reduced again. The choice says so:

      1  Keep 101.4900 m (loop 1; line 3), and flag loop 2

A carried height that a reduced loop is checked on is treated in the same way. The mark's Result is `carried` if its values agree, and otherwise that height is one of the choices:

      1  Keep 101.2000 m, the carried height (loops 1, 2; lines 3, 5, 8)

## Carrying heights
If you list a temporary mark in the catalog with no height, loops can be checked on it in the same run, in any order. Loops are reduced in rounds, before any question about values. After each round, a mark with no height gets the mean of its values so far, if they agree, leaving out loops beyond the misclosure limit. That *carried* height never changes, and a skipped name carries nothing.

A loop *rests on* the loops that its checks' heights were carried from, and on all that those rest on. The report says where each carried height came from, and names the first flagged loop in the book that a loop rests on. That doesn't flag the loop itself.

    Loop 3: misclosure 0.0 mm
    It stands on "TBM B" at 102.0000 m, carried from loop 2.
    It rests on flagged loop 1.

A station's Result ends `, from flagged loop 1` or `, resting on flagged loop 1` in the same way.

## Saving the heights for the next book
`--save-catalog FILE` writes a copy of the catalog after the report, for the next run to take as its catalog. These commands save the example's two new heights, and then run a book that opens on one of them, Mill Bridge:

    printf '1\n1\n2\n' | ./stationmatch example/catalog.csv example/book.csv --save-catalog next.csv
    ./stationmatch next.csv example/next_book.csv

The file next.csv then has these lines:

    mark,height
    BM 12,98.4120
    BM 12A,100.0000
    BM 12B,101.5375
    Church Step,101.0095
    Mill Bridge,99.2968

A mark with an empty height gets the one in the Stations table, with four decimals, if it has one there. Every other byte stays, so a skipped name adds no row. The file is written whether the exit code is 0 or 1, but only once the whole report is out. If FILE already exists, the run stops before any question, so remove next.csv before you run this example again.

**A height that's from a flagged loop, or rests on one, isn't saved,** since the next report couldn't say so. Nor is one beyond 10^14 m, which a catalog can't hold.

**Nor is the height of a mark in doubt, or one that stands on such a mark.** A *line* is a reduced loop that opens and closes on different marks. A mark is *in doubt* if either:
- it has a carried height, at least one line is checked on it, and every such line is beyond the misclosure limit, whichever value you then keep; or
- you answered its question by flagging, which left it without a height.

A height *stands on* the checks of the loops that it comes from, and of all the loops that those rest on. Doubt only affects what's saved, so the report doesn't show it, and a catalog's own height stays.

Standard error names each height that's left out, with the first reason that applies, and then gives the count. Have the loop re-run, or type the height in yourself if you trust it.

    Didn't save the height of "TBM A", from flagged loop 1.
    Didn't save the height of "A", as loop 2 miscloses on it.
    Didn't save the height of "B", as it stands on "A", which is in doubt.
    Saved 2 new heights to next.csv.

## Limits
Some mistakes in the files aren't noticed:
- **A file that's cut short inside its last number is accepted.** A last reading of `1.5083` that's cut to `1.5` is read as 1.5 m.
- **`P 11 2` matches `P 1 12` without a question,** since spaces are ignored even between numbers.
- **A change of the clocks isn't noticed,** since times have no zone. If the clocks change during a loop, write it all in the time that it opened in.

Some loops can't be reduced:
- **No height is carried from values that disagree, or that are all from loops beyond the limit,** even if you then keep one of them. A loop that's checked on such a mark is `not reduced, as no height can be carried to "tbm a" (line 6)`. Type the height that you trust into the catalog, and run the book again. Or have the crew re-run the loop: a re-run can be added beside a loop that's beyond the limit, but has to replace one whose value disagrees.
- **Loops that only wait for each other aren't reduced,** such as two lines that each close on a mark that only the other one sights. Add a loop that reaches one of those marks between known heights, or type that mark's height into the catalog. If the lines join end to end between known marks, you can instead book them as one loop, with a turning point where they meet.

A wrong height can still be saved:
- **A misread sight that nothing tests is saved.** A loop that opens and closes on that mark doesn't test it, since it closes whatever the mark's height is.
- **Rejecting one of a loop's values doesn't hold back its other heights.** To hold them back, flag the loop.
- **Any line within the limit clears a mark,** even one whose other end was levelled from that mark, and so shares its error.
- **A catalog height that you rejected stays in the saved catalog, with no warning.** The next book's loops stand on it, unless you correct it yourself.

A good height may not be saved:
- **A re-run that's added beside a flagged loop may not get its heights saved until the old loop is taken out.** If the two loops' values agree, their mean is still from the flagged loop.
- **If a flagged and a good loop share the value that you keep, the first in the book decides whether it's saved.** It's left out if the flagged loop comes first.

The save itself has two limits:
- **A run that's killed while saving can leave a hidden file,** with a name like `.next.csv.….saving~`, which you can remove.
- **On some shared folders, the save could replace a file** that's created at that very instant.

## What's proved and what's tested
A rule that's *proved* has been shown by the compiler to hold for every input, in any run that doesn't stop with an internal error. One that's *only tested* has been tried on examples and on generated books. The rules below are proved, except where they say otherwise.

- **The files.** In a file that's accepted, no line but the header is lost, unless it has nothing in the columns that are read. Each row of the catalog becomes a mark, and each row of a loop keeps its station and readings. No two loops share a name, and a loop's times never go back.
  - Reading the whole file, splitting it into cells and loops, and refusing an open quote are only tested. So are reading numbers without rounding, giving each row the time that you wrote, accepting a file that's right, and that a blank row changes nothing but line numbers.
- **Names.** Every name in the book is attached to a mark or skipped. It's attached only if it matches just one mark, ignoring case and spaces, or if you were asked about it and typed the number beside that mark. It's skipped only if you said so.
  - How case and spaces are ignored, and which marks are offered, are only tested. So is the rule that you're asked once about a spelling, and never about an exact match.
- **Loops.** A loop is reduced just when both of its checks are on marks with catalog or carried heights, and its own heights aren't too large to hold. Those heights follow exactly from its readings. Drift is spread by time, to the nearest tenth of a millimetre, from zero at the opening check to the whole misclosure at the closing one. So each check comes out at its mark's height.
- **Carrying.** A height is only carried to a catalog mark that has none. It's the mean, to the nearest tenth of a millimetre, of values for that mark that agree, from loops within the limit. It always goes back to the catalog, so no loop rests on itself.
  - It's only tested that the mean takes each value of the right round once, that a height is carried whenever it can be, and that the order of the loops changes no carried or corrected height.
- **The values that are compared.** Each named row of a reduced loop gives its corrected height to its own mark, or to its name if you skipped it. A mark's catalog height is one more value, if the mark was sighted and no reduced loop is checked on it. There are no others.
- **Repeats.** You're asked exactly once about each station whose values differ beyond tolerance, and never about any other. You can keep any of its values, or flag any of its loops. What's kept or flagged is what was beside the number that you typed, and "Flag all" flags every loop that gave the station a value.
- **Heights.** A station that you were asked about gets the value that you kept, or no height if you flagged a loop instead. Any other keeps its catalog height, or its carried height if a reduced loop is checked on it, or else gets the mean of its values. So a mark that has a catalog height never gets another unless you chose it.
- **Flags.** A loop is flagged just when its misclosure is beyond the limit, or a choice that you picked flags it. Keeping a value flags loops just when it's beyond tolerance of the height that they were checked on at that mark, and the choice says so. Before any question about values, there's one warning for each loop beyond the limit.
- **Resting on a flag.** A reduced loop gets a line under its heading just when it rests on a flagged loop, however far back. A station's Result says "from flagged" if its height comes from a flagged loop. Otherwise it names the first flagged loop in the book that the height rests on, if there is one.
- **The report.** The tables show the right mark for each name, corrected height for each row, and height for each station. A loop's heading says whether it was flagged.
  - The misclosure that's printed in the heading, the other columns, and putting the page together are only tested.
- **The exit code.** Once the options are read, it's 0 just when every loop was reduced, none was flagged, and the report and any catalog to save were written.
  - When it's 2 and when it's 3 is only tested.
- **Saving.** A catalog is only saved if you ask, and after the whole report. The heights that are picked for it are those in the Stations table, for marks that had none. One is left out just when it's from a flagged loop or rests on one, is too large for a catalog, or belongs to a mark in doubt or stands on one. The program never asks the system to replace a file.
  - The copy is checked on every save. It's read back first, and the run stops unless it has the same marks in the same order, with your heights and just the new ones.
  - The line about a height that's left out is only tested, with its reason and the loop or mark that it names. It's also only tested that every other byte stays, that new heights have four decimals, that the file has the name you gave, that a taken name is refused before any question, and that a crash leaves the whole file or none.

These things are only tested, wherever they come up:
- The rest of the wording and figures in questions, messages, Results and the lines under a loop's heading, including which loops they list and why a loop wasn't reduced.
- Printing a question, and reading your answer from a terminal or a pipe.
- Which way a half is rounded, and the defaults of 3.0 and 12.0 mm.

Every run also checks that a loop has both its checks and takes some time, that a reduced loop has a height for each row, and that a station has at least one value.

Whole runs, with and without `--save-catalog`, are compared with a simple model, on books of up to four loops or lines, on jobs of six whose lines may misclose, and on jobs of seven that carry heights, with any choice at each question. The jobs of seven are also compared with themselves in other orders. Scripts run books of up to 300,000 rows, against up to 300,000 marks, and chains of 50,000 loops in three orders. One saves 300,000 heights.

## Changing the program
Start at `process` in src/main.stet, which shows a run from start to end. NOTES.md has the rules that must always hold, and the finer ones that this page leaves out. The tests of whole runs are in src/whole_runs/, with a file for each subject, and the model is in src/model/.

Run `stet test` as you work. A change is finished when `stet prove --thorough` and `stet test --thorough --scripts` both pass.
