# Notes

## Rules that must always hold
1. A station name is never attached to a catalog mark without my confirmation, unless it matches that mark, and no other, once case and spaces are folded.
2. Drift is spread linearly by time across a loop. The correction is zero at the opening check, and the whole misclosure at the closing check.
3. Heights are held in tenths of a millimetre, and nothing that I typed is rounded.
4. I'm asked exactly once about every station whose values differ beyond tolerance, and never about one whose values agree.
5. A station whose values disagree gets no height but the one that I chose, and a mark that has a catalog height never gets another unless I chose it.
6. The mark that's attached, the value that's kept or the loop that's flagged is the one that was shown beside the number that I typed.
7. Every named entry of a reduced loop is compared, under the mark that its name was attached to and no other.
8. No row of either file is ever lost without a word.
9. A loop is flagged just when its misclosure is beyond the limit, or a choice that I picked said so.
10. Every carried height goes back to the catalog, through loops within the limit and values that agree. No loop rests on itself.
11. No height that rests on a flagged loop, however far back, is reported without saying so.
12. The order of the book's loops changes no carried or corrected height.
13. Adding a blank row anywhere changes nothing in the report but line numbers.
14. A saved catalog can always be read as a catalog, with the same marks in the same order. Each height in it is the catalog's own, or the one that the report gives for that very mark.
15. No newly saved height is from a flagged loop or rests on one, belongs to a mark in doubt, or stands on one. Every other that a catalog can hold is saved.
16. No file that was already there is changed.

## Other rules

### The files
- A line ends with LF or CR LF. A lone CR is refused, even in quotes, where it could hide a row.
- A row is blank if its cells, however many, have nothing but spaces of any kind or tabs. A row with the header's number of cells is also passed over if it has nothing in any column that's read.
- A catalog can't list a name twice, but may have names that fold alike.
- A loop's rows are together, and its times never go back. It has to close later than it opens. Either all of its times have dates or none has. A time that's finer than a millisecond is refused.
- A reading may be negative, for an inverted staff.
- Nothing beyond 10^14 m can be held, so such a reading or catalog height is refused, and such a mean isn't carried.

### Names and answers
- Folding removes every space, and ignores case in any alphabet, but doesn't pair the Turkish İ with i, or I with ı. Punctuation, accents and leading zeros still count, so `BM 12` is asked about, and `BM 0012` is offered for it.
- An answer covers just the spelling that was asked about, and just that run.
- The five closest marks are offered, however far off they are. Marks that fold to the name come first, and then those that differ from it only in punctuation, which includes symbols such as `+`. All of those are offered, even if there are more than five. The rest are ranked without their punctuation, which only breaks ties within the list. `1-02` finds both `102` and `1-2`.
- After a search, `/` alone brings the first list back.
- A skipped name is still a station. It's reduced, and compared with the other skipped names that are the same once folded. So a `TP1` that means a different peg in each loop is asked about. Leave such a point unnamed.
- No question has a default. An answer that isn't one of the choices is asked for again.

### Loops
- The misclosure is the reduced closing height less the closing mark's catalog or carried height, and the report's "Drift" is what was taken off a height.
- Corrections and means are rounded to the nearest tenth of a millimetre, with a half going to the even one.
- A misclosure of exactly the limit passes, and values that differ by exactly the tolerance agree.
- Each round takes every remaining loop whose two checks have heights, from the catalog or carried in an earlier round.
- A loop whose opening or closing name was skipped, or never gets a height, isn't reduced, and none of its stations are compared. Its heading gives the opening check's reason first, and has no lines under it. The reason is "no height can be carried to" if the mark has values, and "the catalog has no height for" if it has none.
- However a loop was flagged, it's still reduced, and its stations are still compared. They keep their heights, except for one whose question I answered by flagging.
- The lines under a reduced loop's heading come in this order:
  1. That its misclosure is beyond the limit.
  2. "It was checked on", for each of its marks where I kept a value that's beyond tolerance of the catalog or carried height.
  3. "It stands on", for each carried mark that it's checked on. In both of these, a mark goes by its name in the catalog, and the opening one is first.
  4. "It rests on", if a loop that it rests on is flagged.

### Stations
- A station is one repeat, however many values it has, and opening and closing checks count among them. If any two disagree, there's one question, which shows them all.
- A catalog height that's one more of a station's values counts in Values and Spread, and is never offered as a loop to flag. A sight of that very height shares its choice, in the sight's place, and the Result is "kept the catalog's height" either way.
- Where a check and a sight have the value that's kept, the Result gives the check's line. If it's a carried height, the Result is "kept the carried height" instead. The Catalog column never shows a carried height.
- A station's height comes from the loop of the sight that was kept, the loops that were averaged, or the loops that it was carried from. "from flagged" lists those of them that are flagged. A catalog height comes from no loop, so it has neither that note nor "resting on flagged".

### Saving
- The copy is of the catalog as it was when the run began. A height cell of only spaces is empty, and one that had quotes keeps them.
- The lines about heights that weren't saved are in the Stations table's order, and don't affect the exit code. A mark with no height in the report gets no line.
- The reasons are tried in this order: a flag, a height that's too large, a line that miscloses on the mark, and a mark in doubt that the height stands on. The line that's named is the first in the book, and the mark is the first in the Stations table.
- Whether a loop is a line goes by the marks that its checks are attached to, and not by their spellings. A line within the limit clears a mark even if I flagged that line.
- FILE already exists if anything has its name, even a folder or a broken link. If the name is only taken during the run, or can't be looked up, FILE can't be written. Its folder isn't made.
