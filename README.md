# polyline

This Stet package simplifies lines. You rank a line's points once, by Visvalingam's effective area,
and then ask for as much detail as the moment needs, by a point budget or an area tolerance. A map can
redraw a coastline at each zoom level, and a handwriting app can fit a pen stroke into a small message.

Every result keeps both endpoints and the original order, and asking for more detail only adds points.

There are two ways to rank:
- Choose [`rank`](#simplifying-one-line) for one line that stands alone, such as a pen stroke or a
  track. Any point but its endpoints may go, so a budget under four leaves a closed line no area.
- Choose [`rank_drawing`](#simplifying-a-drawing) if several lines share a budget, if their borders
  have to stay joined, if a closed line mustn't collapse, or if you need to [pin](#pinning-points)
  points. A drawing may have just one line.

Before you rely on it, read its [limits](#limits) and [what's proved](#whats-proved-and-whats-tested).

## Simplifying one line
Add the package to your project with `stet add PATH_TO_THIS_FOLDER geo/polyline`. Keep your own point
type, and pass a function that gives its coordinates. To try an example, save it as src/main.stet and
run `stet run src/main.stet`. The comments show what it prints.

```stet
import geo/polyline

data Sample { x: F64, y: F64, pressure: Int }

fn main() {
  stroke = [
    Sample { x: 0.0, y: 0.0, pressure: 2 },
    Sample { x: 1.0, y: 2.0, pressure: 5 },
    Sample { x: 2.0, y: 4.0, pressure: 9 },
    Sample { x: 3.0, y: -1.0, pressure: 6 },
    Sample { x: 4.0, y: 0.0, pressure: 1 },
  ]

  line = polyline.rank(stroke, sample => (sample.x, sample.y))
  Console.print("{line.by_budget(3).map(sample => sample.pressure)}")  // [2, 9, 1]
  Console.print("{line.indices_by_tolerance(1.0)}")  // [0, 2, 3, 4]
}
```

| Call | What it does |
|-|-|
| `rank(points, coordinates)` | Returns a `RankedLine`, which holds the points. It fails with `NotFinite { index }` at the first point with an infinite or NaN coordinate. |
| `line.by_budget(n)` | Returns the line simplified to `n` points, or all of it if it has no more. A budget under two still gets both endpoints. |
| `line.by_tolerance(area)` | Returns the line without the vertices whose effective area is below `area`, in your coordinates' unit squared. Passing NaN panics. |
| `line.indices_by_budget(n)`, `line.indices_by_tolerance(area)` | The same, as indices in `line.points`, so no point is copied. |
| `line.effective_areas()` | Returns each point's effective area. An endpoint's is infinite. |

Ranking keeps removing the vertex that makes the smallest triangle with its two neighbours. If several
tie, the earliest in the line goes first. A vertex's *effective area* is that triangle's area, or the
effective area of the vertex that went before it, if that's larger.

For a larger example, run `stet run demo/main.stet > island.svg` in this folder. It draws an island's
coast at six levels of detail.

## Simplifying a drawing
A drawing is a list of lines that are ranked together. These two regions share a border, from (0, 0)
to (0, 6), and lose its points at the same time:

```stet
import geo/polyline

fn main() {
  regions: List<List<(Int, Int)>> = [
    [(0, 0), (0, 2), (1, 4), (0, 6), (-6, 6), (-6, 0), (0, 0)],
    [(6, 0), (6, 6), (0, 6), (1, 4), (0, 2), (0, 0), (6, 0)],
  ]

  drawing = polyline.rank_drawing(regions, ((x, y)) => (F64(x), F64(y)))

  // Both lose (0, 2), so a budget of 13 gets 12 points.
  Console.print("{drawing.indices_by_budget(13)}")  // [[0, 2, 3, 4, 5, 6], [0, 1, 2, 3, 5, 6]]

  // Each keeps both ends of the border, and four points in all.
  Console.print("{drawing.indices_by_tolerance(100.0)}")  // [[0, 3, 5, 6], [0, 2, 5, 6]]
  Console.print("{drawing.fewest_points()}")  // 8
}
```

Each answer has one list for each line, in the order given, even for an empty line.

| Call | What it does |
|-|-|
| `rank_drawing(lines, coordinates)` | Returns a `RankedDrawing`, which holds the lines. It fails with `NotFiniteInDrawing { line, index }` at the first line with an infinite or NaN coordinate, and its first such point. |
| `rank_drawing(lines, coordinates, is_pinned)` | The same, but it never removes a [pinned](#pinning-points) point. The default is `never_pinned`. |
| `drawing.by_budget(n)` | Returns the lines after the fewest steps that leave at most `n` points in all, or after all the steps if they can't. Each point at a shared place counts. |
| `drawing.by_tolerance(area)` | Returns the lines without the points whose effective area is below `area`. Passing NaN panics. |
| `drawing.indices_by_budget(n)`, `drawing.indices_by_tolerance(area)` | The same, as indices in each of `drawing.lines`. |
| `drawing.effective_areas()` | Returns each point's effective area. It's infinite if the point is never removed. |
| `drawing.fewest_points()` | Returns how many points are left after all the steps, which is the smallest budget that can be met. |

These rules decide which points go:
- Two points are at the same place if their coordinates are exactly equal, and 0 equals -0. A place
  is *shared* if two or more lines have a point there. Lines that only come close, or that cross
  between their points, aren't joined.
- A shared place is a *border place* if no point there is an endpoint, and every pass through it goes
  between the same two other places, in either direction, however often each line passes. Those two
  have to differ from each other. All of its points are removed together, in one step, which may take
  several from one line.
- Any other shared place is a *junction*, and is never removed. That includes one where a line turns
  straight back or repeats a point. This is decided once, on the lines as given.
- A *ring* is a line of four or more points that ends where it starts. It's *flat* if all of its
  points lie exactly on one straight line. No step leaves a ring with under four points, or makes it
  flat, at any scale. The points that it keeps for that have an infinite effective area and count
  toward `fewest_points()`, and along its borders, its neighbours keep them too. A ring that's flat
  as given only has to keep four points.
- Each step is the allowed one with the smallest triangle in the whole drawing. Ties go to the
  earliest line and then the earliest point, and a border place counts where it first appears.

## Pinning points
Some points matter for a reason that their triangle doesn't show, such as a bus stop on a straight
road. To keep them, pass `rank_drawing` a second function, which says whether a point is pinned:

```stet
must only panic explicitly

import geo/polyline

data Waypoint { x: F64, y: F64, is_stop: Bool = false }

fn main() {
  route: List<Waypoint> = [
    Waypoint { x: 0.0, y: 0.0 },
    Waypoint { x: 1.0, y: 0.0, is_stop: true },
    Waypoint { x: 2.0, y: 0.0 },
    Waypoint { x: 3.0, y: 3.0 },
    Waypoint { x: 4.0, y: 0.0 },
  ]

  drawing = polyline.rank_drawing(
    [route],
    point => (point.x, point.y),
    is_pinned: point => point.is_stop,
  )

  // Without its pin, the stop would be the first point to go.
  Console.print("{drawing.indices_by_budget(4)}")  // [[0, 1, 3, 4]]
  Console.print("{drawing.indices_by_budget(0)}")  // [[0, 1, 4]]
  Console.print("{drawing.effective_areas()}")  // [[Infinity, Infinity, 1.5, 4.5, Infinity]]

  coarsest = drawing.by_budget(0).first() else panic("the drawing has one line")
  Console.print("{coarsest.map(point => point.x)}")  // [0, 1, 4]
}
```

- A pinned point is in every result, and its effective area is infinite. It's still a corner of its
  neighbours' triangles, and counts toward a budget, toward `fewest_points()` and as one of a ring's
  four.
- A pin belongs to the point, so where a line passes a place twice, pinning one visit doesn't pin the
  other. But a pin at a border place keeps every point there, so that the lines stay joined. That
  includes the pinned line's other passes, and each of those points counts toward a budget.
- Pinning a point that already stays changes nothing. Any number of points may be pinned, and ranking
  and queries keep their time bounds.
- `is_pinned` is called once for each point, while ranking, and never by a query.
- `rank` takes no pins. To pin a single line's points, rank it as a drawing of one line, as above. If
  it's a ring, it then keeps at least four.

## Limits
### Your coordinates
- Coordinates are on a flat plane, so project longitudes and latitudes first.
- A border whose copies differ by a rounding error isn't joined, and may come apart. Give the copies
  the same coordinates first.
- Copies of a road that differ by missing or repeated points meet in many junctions, which raise
  `fewest_points()`, perhaps above your budget. Give each copy the same points before you rank them,
  and drop the repeats with `dedup()`.
- A triangle's area is the F64 that's nearest to its true area, whatever the sizes and the order of
  its corners. So it's off by at most one part in 2^53, or below 2.3e-308, by half of 5e-324. An area
  that's too large for an F64 is infinite. Areas that round to the same F64 tie, so rescale a line
  whose sides are over 1e150 or under 1e-150, or its shape may not decide what's kept.

### The shapes that you get
- A simplified line may cross itself, and lines that were apart may cross each other.
- Flat means exactly flat, so a ring that isn't flat may still be a sliver too thin to see, as when
  its points were rounded onto a straight fence. It may also double back and enclose nothing. To keep
  a region's shape, pin its far corners, or ask for more detail.
- A line that doubles back exactly, where no other line goes, loses that stretch first, from the tip
  inward, however long it is. That happens with `rank` too. A lone round trip along the 1,000 points
  (i, sin i) only reaches x = 99 at a budget of 200. Pin its tip to save it.

### Your program
- Ranks can't be saved as JSON. Rank again, or send the effective areas.
- Under `must only panic explicitly`, take one line of a result by `.first() else panic(...)`, as the
  last example does, since `[0]` is refused.
- You can't call the package under `must not panic`. Write `claim never panics` on your own function
  instead.
- `stet add` reports unproved guards and loops that may not end. The package's claims rule those out,
  and `stet prove deps` checks that.
- The first `stet release` of a program that ranks drawings takes about a minute, since it proves
  some of the package's claims again. Later ones reuse those proofs.

## Speed and memory
Ranking a line takes n log n time, and its ranks take 16 bytes a point. Ranking a drawing takes
n log n time too, however many lines share a place. That's expected time, since its places are found
by hashing. A query works out no areas, and its time depends on the points and lines that it returns.

A line of a million points took 0.2 to 1.4 s to rank, or 2.4 s with coordinates hundreds of powers of
ten apart. A query for 500 of its points took about 5 µs. A drawing of a million points in 100,000
lines took 0.2 to 0.6 s and up to 300 MB to rank, and a query for all of them took about 30 ms.

## What's proved, and what's tested
The proofs cover lines and drawings of any size, with any coordinates and any pins. They're checked
for a few point types, and take the standard library's claims as given. They assume that your
`coordinates` and `is_pinned` only read their point. Functions that keep state are only tested.

These are proved for a single line:
- Every result has both endpoints, and only the line's own points, in order and once each.
- A budget gets exactly that many points, but no fewer than the endpoints and no more than the line.
- Every result and every effective area is the one that the slow way in model.stet gives, by
  measuring all the triangles again for each removal. Both sides measure a triangle with the same
  function, whose accuracy is only tested.
- `rank` fails exactly when a coordinate isn't finite, and names the first such point.

These are proved for a drawing:
- Every result has a list for each line, with both its endpoints, and only its own points, in order
  and once each.
- A pinned point is in every result, and its effective area is infinite.
- Wherever two lines have a point at the same place, every result keeps both points or neither.
- Every ring keeps at least four points, however often it passes a place.
- A ring that wasn't drawn flat has three points in every result that aren't on one straight line.
  The function that tells whether three points are on one is only tested.
- No result has fewer points than `fewest_points()`, and a budget under that gets exactly that many.
  Any other budget is never exceeded, and gets the finest of the drawing's results that fits. That
  the right points go, and in the right order, is only tested.
- `rank_drawing` fails exactly when a coordinate isn't finite, and names the first such line and its
  first such point.

These are proved for both:
- Of any two results from one line or drawing, the one with fewer points is contained in the other.
- A tolerance keeps exactly the points whose effective area is at least that, so a larger one never
  keeps more.
- No area is NaN or negative, so a tolerance of 0 or less keeps every point.
- The removals come to an end, and no index or sum in the package can panic.
- A query by budget or by tolerance measures no triangle.

This is checked at run time, on every call:
- A tolerance isn't NaN. Tests see each query by tolerance panic on one.

These are only tested:
- A triangle's area is the nearest F64, and the test for three points on one straight line is exact.
  Both are compared with big integers, with the corners in every order, on mixed sizes, slivers, ties
  in rounding, and both ends of an F64's range. Whole lines are compared with a second slow way, in
  test/helpers/slow_line.tests, which uses none of the package.
- A drawing takes the right steps, in the right order and with the right areas. So junctions stay, and
  `fewest_points()` is as small as the rules allow. The proofs would hold even if no point ever went.
  Generated tangles of borders and rings, nearly flat rings, and routes that go to and fro are
  compared with the slow way in test/helpers/slow_drawing.tests, at every budget and tolerance, with
  and without pins.
- A pin keeps no more than it has to, so pinning nothing, or only points that already stay, changes no
  answer. Tests also see that `is_pinned` is called once for each point.
- Ranking and queries are quick. test/scale.stet times long lines of five shapes. Ranking has 30
  seconds, which rules out quadratic time but doesn't show n log n. A thousand small budgets, or a
  thousand large tolerances, have to take less than five queries for the whole line do.
  test/scale_drawing.stet ranks ten drawings of a million points within the same limit, with and
  without pins, and times small queries on one of them.
- A single line's ranks take 16 bytes a point. Tests count what the removals allocate, and what the
  line holds.
- The examples above run as shown. test/readme.sh releases each in a new project, and checks what it
  prints.
- Your program can be released. test/release.sh releases one that calls every function, with points
  that are plain, own or borrow text, or can't be copied.
