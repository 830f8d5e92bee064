# Notes

## Rules that must always hold
These hold for a single line and for each line of a drawing, unless they say which.
1. I get back only my own points, in their original order, and none of them twice. My line starts and
   ends where it did, however little I ask for. Every answer about a drawing has one list for each of
   my lines, in my order, even the empty ones.
2. From a single line, I never get more points than my budget, unless it's under two, and never fewer
   than it allows. From a drawing, I never get more than my budget, unless it's under the drawing's
   fewest possible, and no step is taken that the budget doesn't need.
3. Asking for more detail only adds points. It never takes one away.
4. Every result is what I'd get by removing the smallest triangle's vertex, one at a time, and no
   vertex's recorded area is below that of one removed before it. In a drawing, that's the smallest
   of the steps that are allowed in any line, and a border place's points go in one step.
5. A triangle's area is the F64 nearest to its true area, however far apart its corners are and
   whichever way I drew the line.
6. Lines that meet in a drawing never come apart: in every result, a shared place is kept by all of
   its lines or by none, however often each passes it. A junction is always kept.
7. Every ring in a drawing keeps at least four points, and one that I didn't draw flat is never flat
   in any result, at any scale.
8. A point that I pinned in a drawing is in every result, however little I ask for. If it's at a
   border place, so is every other point there.
9. A coordinate that isn't finite is refused, and I'm told which point has it, and in a drawing,
   which line, whether it's pinned or not. Any other line or drawing is ranked.
10. A NaN tolerance never gets an answer.
11. A long line or a large drawing doesn't keep me waiting: ranking takes n log n time (expected time,
    for a drawing), even if thousands of lines share a place or I pin any number of points. A query
    works out no areas, and one that returns few points and lines is quick, whether it's by a budget
    or by a tolerance.
12. I can release a program that uses the package, whatever my point type.

## Other rules
- An infinite tolerance keeps the points that are never removed, and any vertex whose area is too
  large for an F64.
- An area too small for an F64 counts as 0. Otherwise only three points exactly on a line have none,
  so points that were rounded onto a straight run usually have a tiny area, and go in order of that.
- With sides over about 1e154 or under about 1e-162, the areas all tie, as infinite or as 0. Such a
  line isn't refused, and a budget keeps its last vertices whatever their shape.
- An empty line gives an empty result, and a line of one point gives that point once.
- A repeated point is a vertex like any other, unless another line of its drawing has a point there
  too. Beside its twin, its triangle has no area, so it's among the first to go.
- A ring's four points include both copies of its endpoint.
- Two rings that run along the same border, but start at different places on it, keep both places.
- A drawing that's refused isn't asked about its pins.
