# Notes

## Open questions about the spec
- **Should a large misclosure stop a loop?** None is too large to spread. So a staff that's misread by 1 m moves a station half way round by 500 mm, with no question and exit code 0. Only the loop's heading shows it. The alternative is a limit, beyond which the operator is asked.
- **Should a sight on a known mark be compared with the catalog?** It isn't, unless a loop in the same book is checked on that mark. So a height that's 900 mm from the catalog's is only shown beside it, as "not repeated". That would hide a wrongly confirmed name. The alternative is to count the catalog's height as one of the values.
- **What if the operator keeps another value for a mark that loops were checked on?** The mark gets that height, but those loops stay reduced on the catalog's, and their stations have no note. The alternative is to flag them.
- **Can a loop span a change of the clocks?** Times have no zone, so the hour counts as time that passed, or is lost, and the drift is spread wrongly with no warning. Write such a loop in one zone's time.
- **What does a field book look like?** The spec gives no format. It's taken to be a level book in CSV, with backsights, intermediate sights and foresights, and the catalog to be a CSV of marks and heights.
- **What is the tolerance?** The spec gives no figure. It's an option, which is 3.0 mm unless it's given.
- **Is a station with three or more occupations one repeat or several?** It's taken as one. If any two of its values disagree, there's one question, which shows them all. A question for each pair would let the answers contradict each other.
- **Must a loop close on the mark that it opened on?** It may close on any mark with a known height, and the misclosure is measured against that one.
- **Is a skipped name still a station?** Yes. It's attached to no mark, but it's reduced, and compared with the other skipped names that are the same once folded. So a `TP1` that means a different peg in each loop will be asked about. Leave such a point unnamed.

## Rules that must always hold
1. A station name is never attached to a catalog mark without my confirmation, unless it matches that mark, and no other, once case and spaces are folded.
2. Drift is spread linearly by time across a loop. The correction is zero at the opening check, and the whole misclosure at the closing check.
3. Heights are held in tenths of a millimetre, and nothing that I typed is rounded.
4. I'm asked exactly once about every station whose values differ beyond tolerance, and never about one whose values agree.
5. A station whose values disagree gets no height but the one that I chose.
6. The mark that's attached, the value that's kept or the loop that's flagged is the one that was shown beside the number that I typed.
7. Every named entry of a reduced loop is compared, under the mark that its name was attached to and no other.

## Other rules
- Folding removes every space, and ignores case in any alphabet, but doesn't pair the Turkish İ with i, or I with ı. Punctuation, accents and leading zeros still count, so `BM 12` is asked about, and `BM 0012` is offered for it.
- Each spelling is asked about once in a run, and the answer covers that spelling alone. Answers aren't saved.
- The five closest marks are offered, however far off they are, or more if more than five fold to the name. `/` alone brings the first list back.
- No question has a default. An answer that isn't one of the choices is asked for again.
- A quoted cell may have several lines, but a file is refused if one takes in what looks like another row, as two ditto marks (`"`) do. A line looks like a row if it has enough cells, and one is a number or is empty.
- A catalog can't list a name twice, but may have names that fold alike.
- A loop's rows are together, and its times never go back. It has to close later than it opens. Either all of its times have dates or none has, and they have no time zone. A time that's finer than a millisecond is refused.
- A reading may be negative, for an inverted staff. A reading or a height beyond 10^14 m can't be held, and is refused.
- A loop whose opening or closing name was skipped, or has no height in the catalog, isn't reduced, and none of its stations are compared. A height from one loop is never used to open another.
- The misclosure is the reduced closing height less the known one, and the report's "Drift" is what was taken off a height.
- Corrections and means are rounded to the nearest tenth of a millimetre, with a half going to the even one.
- Values that differ by exactly the tolerance agree. A station whose values agree gets their mean, unless a loop was checked on it, in which case it keeps the catalog's height.
- Opening and closing checks count as occupations. Where a check and a sight have the value that's kept, the report gives the check's line.
- Flagging a loop leaves the station that was asked about without a height. The loop's other stations are still compared and keep their heights, with a note in the report if those come from the flagged loop.
