# Notes

## Open questions about the spec
- **What does a field book look like?** The spec gives no format. It's taken to be a level book in CSV, with backsights, intermediate sights and foresights, and the catalog to be a CSV of marks and heights.
- **What is the tolerance?** The spec gives no figure. It's an option, which is 3.0 mm unless it's given.
- **Is a station with three or more occupations one repeat or several?** It's taken as one. If any two of its values disagree, there's one question, which shows them all. A question for each pair would let the answers contradict each other.
- **Must a loop close on the mark that it opened on?** It may close on any mark with a known height, and the misclosure is measured against that one.
- **Is a skipped name still a station?** Yes. It's attached to no mark, but it's reduced, and compared with the other skipped names that are the same once folded. So a `TP1` that means a different peg in each loop will be asked about. Leave such a point unnamed.

## Rules that must always hold
1. A station name is never attached to a catalog mark without my confirmation, unless it matches that mark, and no other, once case and spaces are folded.
2. Drift is spread linearly by time across a loop. The correction is zero at the opening check, and the whole misclosure at the closing check.
3. Heights are held in tenths of a millimetre, and nothing that I typed is rounded.
4. I'm asked exactly once about every station whose values differ beyond tolerance, and never about one whose values agree.
5. A station whose values disagree gets no height but the one that I chose.
