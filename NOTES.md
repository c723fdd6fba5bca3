# Notes

## Open questions about the spec
- **Should a line clear a mark if its other end was levelled from that same mark?** Say that A is misread by 100 mm, so the line from A to BM 2 miscloses, and B is levelled from A. A line from A to B then closes, since both are 100 mm out. By the rule as I gave it, not every line on A is beyond the limit, so A isn't in doubt, and both are saved. The program follows that rule for now.

## Rules that must always hold
1. A station name is never attached to a catalog mark without my confirmation, unless it matches that mark, and no other, once case and spaces are folded.
2. Drift is spread linearly by time across a loop. The correction is zero at the opening check, and the whole misclosure at the closing check.
3. Heights are held in tenths of a millimetre, and nothing that I typed is rounded.
4. I'm asked exactly once about every station whose values differ beyond tolerance, and never about one whose values agree.
5. A station whose values disagree gets no height but the one that I chose.
6. The mark that's attached, the value that's kept or the loop that's flagged is the one that was shown beside the number that I typed.
7. Every named entry of a reduced loop is compared, under the mark that its name was attached to and no other.
8. No row of either file is ever lost without a word.
9. A loop is flagged just when its misclosure is beyond the limit, or a choice that I picked said so.
10. A mark that has a catalog height never gets another unless I chose it.
11. Every carried height goes back to the catalog, through loops within the limit and values that agree. No loop rests on itself.
12. No height that rests on a flagged loop, however far back, is reported without saying so.
13. The order of the book's loops changes no carried or corrected height.
14. Every height in a saved catalog is the catalog's own, or the one that the report gives for that very mark.
15. A saved catalog can always be read as a catalog, with the same marks in the same order.
16. No file that was already there is changed.
17. Adding a blank row anywhere changes nothing in the report but line numbers.
18. No newly saved height is from a flagged loop or rests on one, belongs to a mark in doubt, or stands on one. Every other that a catalog can hold is saved.

## Other rules
- The book is a level book in CSV, with backsights, intermediate sights and foresights, and the catalog is a CSV of marks and heights.
- The tolerance is 3.0 mm, and the limit on a misclosure is 12.0 mm, unless they're given.
- Folding removes every space, and ignores case in any alphabet, but doesn't pair the Turkish İ with i, or I with ı. Punctuation, accents and leading zeros still count, so `BM 12` is asked about, and `BM 0012` is offered for it.
- Each spelling is asked about once in a run, and the answer covers that spelling alone. Answers aren't saved.
- A skipped name is still a station. It's attached to no mark, but it's reduced, and compared with the other skipped names that are the same once folded. So a `TP1` that means a different peg in each loop is asked about. Leave such a point unnamed.
- The five closest marks are offered, however far off they are, or more if more than five fold to the name once punctuation is ignored. `/` alone brings the first list back.
- Marks that fold to the name come first, and then those that differ from it only in punctuation, which includes symbols such as `+`. The rest are ranked without their punctuation, which only breaks ties within the list. `1-02` finds both `102` and `1-2`.
- No question has a default. An answer that isn't one of the choices is asked for again.
- A line ends with LF or CR LF. A lone CR is refused, even in quotes, where it could hide a row.
- A row is blank if its cells, however many, have nothing but spaces of any kind or tabs. It's passed over anywhere, and the header is the first row that isn't blank. Below that, a row with the header's number of cells is also passed over if it has nothing in any column that's read.
- A catalog can't list a name twice, but may have names that fold alike.
- A loop's rows are together, and its times never go back. It has to close later than it opens. Either all of its times have dates or none has. They have no time zone, and are taken to be on one clock, so a change of the clocks isn't noticed. A time that's finer than a millisecond is refused.
- A reading may be negative, for an inverted staff. A reading or a height beyond 10^14 m can't be held, and is refused.
- A loop may close on any mark with a catalog or carried height, and the misclosure is measured against that one.
- Loops are reduced in rounds, before any question about values. Each round takes every remaining loop whose two checks have heights, from the catalog or carried in an earlier round.
- After each round, a catalog mark with no height gets a carried one if its values so far, leaving out loops beyond the limit, agree. It's their mean, it's carried from their loops, and it never changes. A skipped name carries nothing, and a mean beyond 10^14 m can't be held, so it isn't carried.
- A loop whose opening or closing name was skipped, or never gets a height, isn't reduced, and none of its stations are compared. Its heading gives the opening check's reason first, and has no lines under it. The reason is "no height can be carried to" if the mark has values, even if I then keep one, and "the catalog has no height for" if it has none.
- The misclosure is the reduced closing height less the known one, and the report's "Drift" is what was taken off a height.
- A loop whose misclosure, of either sign, is beyond the limit is flagged without a question, and exactly the limit passes. It's still reduced, and its stations are still compared. Standard error has a line for it before any question about values, and the report has one under its heading.
- Corrections and means are rounded to the nearest tenth of a millimetre, with a half going to the even one.
- A station is one repeat, however many values it has. If any two disagree, there's one question, which shows them all.
- If a station has a catalog height, but no reduced loop is checked on it, that height is one more of its values, after the book's. It counts in Values and Spread, and is never offered as a loop to flag. A sight of that very height shares its choice, in the sight's place, and the result is "kept the catalog's height" either way.
- Values that differ by exactly the tolerance agree. A station whose values agree keeps its catalog height, or its carried height if a reduced loop is checked on it. Any other gets their mean.
- Opening and closing checks count as occupations. Where a check and a sight have the value that's kept, the report gives the check's line, unless it's a carried height.
- Where a reduced loop is checked on a carried height, the result is "carried" if the values agree. If they don't, that height's choice says "the carried height", and its result is "kept the carried height", even if a sight shares it. The Catalog column stays empty.
- Keeping a value that's beyond tolerance of the mark's catalog or carried height flags every reduced loop that opens or closes on that mark, and the choice says so. Nothing is reduced again. Under each such loop's heading, after any line about the limit, there's one line for each such mark, by its name in the catalog, with the opening one first.
- After those lines, a reduced loop has an "It stands on" line for each carried mark that it's checked on, in the same order, with the height and the loops that it was carried from.
- A loop rests on the loops that its checks were carried from, and on all that those rest on. That doesn't flag it, but if any of them is flagged, a last line names the first such in the book.
- Choosing to flag a loop in place of keeping a value leaves the station that was asked about without a height. No other flag does. However a loop was flagged, its other stations are still compared and keep their heights.
- A station's height comes from the loop of the sight that was kept, the loops that were averaged, or the loops that it was carried from. Its result ends "from flagged" with those of them that are flagged. If none is, it ends "resting on flagged" with the first flagged loop in the book that any of them rests on. A catalog height has neither note.
- `--save-catalog FILE` writes a copy of the catalog, as it was when the run began, once the whole report is out. Each empty height becomes the one in the Stations table, with four decimals, and every other byte stays. A cell of only spaces is empty, and one that had quotes keeps them.
- A mark stays empty if its Result has a "from flagged" or "resting on flagged" note, if its height is beyond 10^14 m, which a catalog can't hold, if it's in doubt, or if its height stands on a mark that is. Standard error has a line for each such height, in the table's order, before the count of the heights that were saved. That doesn't change the exit code.
- That line gives only the first of those reasons that applies. It names the first line in the book that miscloses on the mark, or the first mark in doubt in the Stations table that the height stands on. A mark with no height in the report gets no line.
- Whether a loop is a line goes by the marks that its checks are attached to, and not by their spellings. A line within the limit clears a mark even if I flagged that line.
- FILE already exists if anything has its name, even a folder or a broken link. If the name is only taken during the run, or can't be looked up, FILE can't be written. Its folder isn't made.
