# Notes

## Open questions
- Is a vertex kept when its effective area is exactly the tolerance? SPEC.md doesn't say. It's kept,
  so a tolerance of 0 gives back the whole line, even its vertices that lie on a straight run.
- Is a closed ring, such as an island's coast, special? SPEC.md speaks only of lines, so it isn't.
  A budget of 3 leaves a ring with no area, and a smaller one or a large tolerance leaves its two
  coinciding endpoints, so a small island vanishes. The alternative is to keep four points of a ring,
  which would overrun a budget of 2 or 3.
- How exact is an area? SPEC.md doesn't say. It's the F64 nearest to the true one, and "smallest"
  compares those. So of two triangles that differ by less than an F64 can show, the earlier goes
  first, even if it's truly the larger. The alternative is to break such ties by the exact areas,
  which would be slower on lines with many ties.
- Should a line be refused if its areas don't fit an F64? It isn't, since SPEC.md only refuses
  coordinates that aren't finite. But with sides over about 1e154 or under about 1e-162, the areas
  all tie, as infinite or as 0, and a budget keeps the last vertices whatever their shape, with no
  warning. Of (0, 0), (1, 9), (2, 0), (3, 1), (4, 0), a budget of 3 keeps (2, 0), but keeps (3, 1)
  if they're all scaled by 1e155 or 1e-163. Breaking ties by the exact areas would mend this too.

## Rules that must always hold
1. My line always starts and ends where it did, however little I ask for.
2. I get back only my own points, in their original order, and none of them twice.
3. I never get more points than my budget, unless it's under two, and never fewer than it allows.
4. Asking for more detail only adds points. It never takes one away.
5. Every result is what I'd get by removing the smallest triangle's vertex, one at a time, and no
   vertex's recorded area is below that of one removed before it.
6. A coordinate that isn't finite is refused, and I'm told which point has it. Any other line is
   ranked.
7. A long line doesn't keep me waiting: ranking takes n log n time, and a query works out no areas.
   A query that returns few points is quick, whether it's by a budget or by a tolerance.
8. A triangle's area is the F64 nearest to its true area, however far apart its corners are and
   whichever way I drew the line.
9. A NaN tolerance never gets an answer.
10. I can release a program that uses the package, whatever my point type.

## Other rules
- A negative tolerance keeps every point. An infinite one keeps the endpoints, and any vertex whose
  area is too large for an F64.
- An area too small for an F64 counts as 0. Otherwise only three points exactly on a line have none,
  so points that were rounded onto a straight run usually have a tiny area, and go in order of that.
- Where a line doubles back exactly on itself, the turning point has no area. So it's among the first
  to go, however long the spike is.
- An empty line gives an empty result, and a line of one point gives that point once.
- A repeated point is a vertex like any other. Its triangle has no area, so it's among the first to go.
