// Simplifies a polyline progressively, by Visvalingam's effective area. Rank a line once, and then
// ask for as much detail as the moment needs:
//
//     line = polyline.rank(stroke, sample => (sample.x, sample.y))
//     message = line.by_budget(20)
//     preview = line.by_tolerance(0.5)
//
// Every result keeps both endpoints and the original order, and a coarser result is always
// contained in a finer one. A simplified line may cross itself.

pub module

import ./removal { Removal }
import ./triangle { Point }

// A line's points, with the order in which simplifying removes them.
pub type RankedLine<P: Owned> { pub readonly points: List<P>, removals: List<Removal> }

// An area, in the coordinates' unit squared. No area is above or below NaN, so any answer for that
// would hide the caller's mistake.
pub type Tolerance = F64 where not it.is_nan()

// The point at this index has a coordinate that's infinite or NaN. It's the first that does.
pub data NotFinite { index: Size }

NotFinite is Shown {
  fn text(self) -> Text {
    "the point at index {@index} has a coordinate that isn't finite"
  }
}

// Ranks a line's vertices, in n log n time. `coordinates` gives a point's x and y on a flat plane,
// and is called once for each point. Of vertices whose triangles tie, the earliest is removed
// first.
pub fn rank<P: Owned>(take points: List<P>, coordinates: fn(P) -> (F64, F64)) -> RankedLine<P>
    fails NotFinite {
  positions = points.map(point => {
    (x, y) = coordinates(point)
    Point { x, y }
  })

  // Such a point's triangles would have no area that could be compared with the others.
  if positions.find_where(position => not position.is_finite()) is some(index) {
    fail NotFinite { index }
  }

  RankedLine { points, removals: removal.remove_all(positions) }
}

// Returns the line simplified to `budget` points, or all of it if it has no more than that. Both
// endpoints are kept even if the budget is under two.
pub fn RankedLine.by_budget<P: Owned + Copy>(self, budget: Int) -> List<P> {
  @indices_by_budget(budget).map(index => @points[index])
}

// Returns the indices in `points` of what `by_budget` keeps, in rising order.
pub fn RankedLine.indices_by_budget(self, budget: Int) -> List<Size> {
  @indices_after(@points.size - min(max(budget, 2), @points.size))
}

// Returns the line without the vertices whose effective area is below `tolerance`. A tolerance of 0
// keeps every point. For drawing, the area that one pixel covers is a good start.
pub fn RankedLine.by_tolerance<P: Owned + Copy>(self, tolerance: Tolerance) -> List<P> {
  @indices_by_tolerance(tolerance).map(index => @points[index])
}

// Returns the indices in `points` of what `by_tolerance` keeps, in rising order.
pub fn RankedLine.indices_by_tolerance(self, tolerance: Tolerance) -> List<Size> {
  @indices_after(@removals.partition_point(removal => removal.area < tolerance))
}

// Returns each point's effective area, which is the largest tolerance that keeps it. An endpoint's
// is infinite.
pub fn RankedLine.effective_areas(self) -> List<F64> {
  var areas = List.filled(@points.size, F64.infinity())
  for removal in @removals { areas[removal.vertex] = removal.area }
  areas
}

// Returns the vertices that are left after `count` removals. It only looks at those, so a coarse
// result is quick however long the line is.
fn RankedLine.indices_after(self, count: Size) -> List<Size> {
  var indices = @removals[count..].map(removal => removal.vertex)
  if @points.size > 0 { indices.push(0) }
  if @points.size > 1 { indices.push(@points.size - 1) }
  indices.sort_by_int(index => index)
  indices
}
