# Reviews

## 2027-01-06, of 36dfd9c: no bug found

### What was tried
All of it was done from programs that add the package, as a user would.
- 30,000 random drawings, and the first line of each by `rank`, against a slow way with exact
  fractions, written for this review from README.md's rules. Every area matched bit for bit, and so
  did every budget, a tolerance at and just above each area, and every refusal. They had borders,
  junctions, rings, repeats, empty lines, many ties, from no pins to all, -0, and coordinates from
  5e-324 to 1.8e308. `coordinates` and `is_pinned` were each called as often as there were points.
- Fifteen shapes of one and of four million points or empty lines, with none, 2% and all pinned. A
  million took at most 1.9 s to rank and four million 6.7 s. Long open lines got the same areas from
  `rank` and `rank_drawing`.
- Releases with points that are ids, lists, variants, borrowed, frozen or hold a function, with pins
  from a Set or from a closure that logs, and with `claim never panics` on the caller. Also queries
  from several tasks, ranking a result again, a NaN tolerance in a release, and `stet prove deps`.

### For the owner to decide
Each of these follows the written rules, so none is a bug, but each could hurt a user. A star marks
a pin.
1. **Pins can flatten an island.** The ring `(0,0) (3,0)* (6,0)* (9,0) (9,9) (0,9) (0,0)` at budget 4
   gives `(0,0) (3,0) (6,0) (0,0)`, which has no area, so it vanishes from a filled map. Without the
   pins it keeps half its area. Two roads that end at those places do the same as the pins. Should a
   ring keep some area, as well as four points?
2. **A round trip on a shared road can't be simplified at all.** One route goes out and back along a
   road of 1,000 points, and another goes along it once. Every place is then a junction, so a budget
   of 200 gets all 2,999 points. The round trip alone gets 200, as do two one-way routes.
3. **A pin on a border is paid for by all of its lines.** With 50 routes along one road, and 40 stops
   pinned on just one of them, a budget of 200 gets 2,100 points. This is NOTES.md's open question.
4. **A spike is among the first to go, however long.** `(0,0) (2,0) (2,900) (2,0) (4,0)` loses its tip
   at budget 4, or at any tolerance over 0. A pin saves it, but the user has to find it first.
5. **Lines that were apart can cross.** With `(0,0) (5,2) (10,0)` and `(4,-9) (5,1)* (6,-9)`, budget 5
   leaves the pinned point on the other side of the first line.
6. **At extreme scales the shape is ignored, with no warning.** `(0,0) (1,9) (2,0) (3,0.1) (4,0)` at
   budget 3 keeps `[0, 2, 4]`, but scaled by 1e160 or 1e-170 it keeps `[0, 3, 4]`. Real maps and
   strokes are unlikely to meet this.

## 2027-01-06, of a49f383: no bug found

The code is the same as in the review above, so this one looked elsewhere.

### What was tried
- **Other targets.** A caller was released as JavaScript, as Wasm and as a Python library, and each
  was compared with a new slow way that uses exact fractions. The input was 3,000 maps of regions
  with holes, corners that touch, doubled lines and pins, 1,000 rings by `rank`, and 100,000
  triangles that were slivers or of mixed and extreme sizes. Every area matched exactly, and so did
  nine budgets and eight tolerances for each map and ring.
- **Speed and memory.** Thirteen drawings of 250,000 and of a million points, including overlapping
  routes and coordinates that a weak hash would confuse. A million took at most 1.7 s and 298 MiB in
  all. A simpler million took up to 2.2 s in Wasm and 15 s in JavaScript.
- **Other callers.** Releases that rank in a constant, keep a drawing in a web page's state, pass
  stored functions, or reach the package both directly and through another package. Points that are
  optionals, arrays, text, Maps, trees, empty records, types with claims, or ranked lines themselves.
  Also the demo, and `stet publish`.

### For the owner to decide
These follow the written rules too, and are numbered after the six above.

7. **Two copies of a road that differ a little can overshoot a budget.** Two routes along the same
   1,000 points, `(i, sin i)`, get 200 at a budget of 200. If one route has every tenth point twice,
   they get 304. If it lacks every tenth, they get 404, and if it lacks every other, 1,001. Each
   difference makes junctions, so this would also meet a user who mixes a simplified layer with a
   detailed one.
8. **A border that's off by a rounding error comes apart, with no warning.** Add 1e-12 to each x of
   the second of README.md's two regions. At budget 8 the first then loses `(0,6)` and the second
   keeps it, which opens a gap six units wide. Layers that were projected separately could meet this.
9. **Ranks can't be saved as JSON.** A record that holds a `RankedLine` can't be `Json`, so a program
   that sends one to a page has to rank again there, or send `effective_areas()` and filter by hand.
10. **`must only panic explicitly` refuses `drawing.by_budget(3)[0]`,** even for a drawing of one line,
    which is README.md's way to pin a single line. Adding `claim never panics` doesn't help, though
    that claim is proved once the `must` line is gone.
