// Simplifies a polyline progressively, by Visvalingam's effective area. Rank a line once, and then
// ask for as much detail as the moment needs:
//
//     line = polyline.rank(stroke, sample => (sample.x, sample.y))
//     message = line.by_budget(20)
//     preview = line.by_tolerance(0.5)
//
// Every result keeps both endpoints and the original order, and a coarser result is always
// contained in a finer one. A simplified line may cross itself.
//
// `rank_drawing` does the same for many lines at once. They share one budget, their borders stay
// joined, and their rings keep at least four points and are never flattened. It can also pin the
// points that have to stay.

pub module

part drawing

import ./model
import ./ranks { Ranks }
import ./removal { Removal }
import ./triangle { Point }

// A line's points, with the order in which simplifying removes them. `positions` is their
// coordinates, which only the claims need, so it takes no memory.
pub type RankedLine<P> {
  pub readonly points: List<P>,
  positions: ProofOnly<List<Point>>,
  removals: List<Removal>,
}
  claim @positions.size == @points.size and @removals.size == max(@points.size - 2, 0)
  claim removal.follows_model(@positions, @removals)

// An area, in the coordinates' unit squared. No area is above or below NaN, so any answer for that
// would hide the caller's mistake.
pub type Tolerance = F64 where not it.is_nan()

// The point at this index has a coordinate that's infinite or NaN. It's the first that does.
pub data NotFinite { index: Size }

NotFinite is Shown {
  fn text(self) -> Text {
    "the point at index {@index} has a coordinate that isn't finite"
  }
}

// Ranks a line's vertices, in n log n time. `coordinates` gives a point's x and y on a flat plane,
// and is called once for each point. Of vertices whose triangles tie, the earliest is removed
// first.
pub fn rank<P>(take points: List<P>, coordinates: fn(P) -> (F64, F64)) -> RankedLine<P>
    fails NotFinite {
  claim fails == any point in old points { not is_finite(coordinates(point)) }
  claim if fails NotFinite { index } {
    (old points).find_where(point => not is_finite(coordinates(point))) == index
  }

  claim if succeeds {
    identical(result.points, old points) and every index, position in result.positions {
      identical((position.x, position.y), coordinates(result.points[index]))
    }
  }

  positions = locate(points, coordinates)

  // Such a point's triangles would have no area that could be compared with the others.
  if positions.find_where(position => not position.is_finite()) is some(index) {
    fail NotFinite { index }
  }

  RankedLine { points, positions: proof_only(positions), removals: removal.remove_all(positions) }
}

// Returns the line simplified to `budget` points, or all of it if it has no more than that. Both
// endpoints are kept even if the budget is under two.
pub fn RankedLine.by_budget<P: Copy>(self, budget: Int) -> List<P> {
  claim identical(result, @indices_by_budget(budget).map(index => @points[index]))

  @indices_by_budget(budget).map(index => @points[index])
}

// Returns the indices in `points` of what `by_budget` keeps, in rising order.
pub fn RankedLine.indices_by_budget(self, budget: Int) -> List<Size> {
  claim result.size == min(if budget < 2 { 2 } else { budget }, @points.size)
  claim model.is_simplification(@points.size, result)
  claim result == model.left_after(@positions, @points.size - result.size)

  @indices_after(@points.size - min(max(budget, 2), @points.size))
}

// Returns the line without the vertices whose effective area is below `tolerance`. A tolerance of 0
// keeps every point. For drawing, the area that one pixel covers is a good start.
pub fn RankedLine.by_tolerance<P: Copy>(self, tolerance: Tolerance) -> List<P> {
  claim identical(result, @indices_by_tolerance(tolerance).map(index => @points[index]))

  @indices_by_tolerance(tolerance).map(index => @points[index])
}

// Returns the indices in `points` of what `by_tolerance` keeps, in rising order.
pub fn RankedLine.indices_by_tolerance(self, tolerance: Tolerance) -> List<Size> {
  claim model.is_simplification(@points.size, result)
  claim result == model.left_after(@positions, @points.size - result.size)

  // The slow way stops at the first vertex whose recorded area reaches the tolerance.
  claim every count in 0..@points.size - 2 {
    (count < @points.size - result.size) == (model.next_area(@positions, count) < tolerance)
  }

  claim every index, area in @effective_areas() { result.has(index) == (area >= tolerance) } by {
    model.was_removed(@positions, @removals.size, index)
  }

  prove every later in 0..@removals.size {
    every earlier in 0..later { @removals[earlier].area <= @removals[later].area }
  }

  @indices_after(@removals.partition_point(removal => removal.area < tolerance))
}

// Returns each point's effective area, which is the largest tolerance that keeps it. An endpoint's
// is infinite. Each of the others is the F64 nearest to the true area of some triangle of the
// line's points, and so is only infinite if that's too large for an F64.
pub fn RankedLine.effective_areas(self) -> List<F64> {
  claim result.size == @points.size
  claim result.size == 0
    or (result[0] == F64.infinity() and result[result.size - 1] == F64.infinity())
  claim every count in 0..@points.size - 2 {
    result[model.next_vertex(@positions, count)] == model.next_area(@positions, count)
  }

  var areas = List.filled(@points.size, F64.infinity())
  for count, removal in @removals {
    prove every earlier in 0..count { @removals[earlier].vertex != removal.vertex } by {
      model.stays_removed(@positions, earlier, count)
    }

    areas[removal.vertex] = removal.area
  }

  areas
}

// Returns the vertices that are left after `count` removals. It only looks at those, so a coarse
// result is quick however long the line is.
fn RankedLine.indices_after(self, count: Size) -> List<Size> {
  proved require count <= @removals.size
  claim result == model.left_after(@positions, count)

  var indices = @removals[count..].map(removal => removal.vertex)
  if @points.size > 0 { indices.push(0) }
  if @points.size > 1 { indices.push(@points.size - 1) }
  proof model.later_removals_are_left(@positions, count, indices)
  indices.sort_by_int(index => index)
  proof permutation_sorted(indices, model.left_after(@positions, count), (a, b) => a < b)
  indices
}

// Asks the user where each of a line's points is, once each and in order.
fn locate<P>(points: [P], coordinates: fn(P) -> (F64, F64)) -> List<Point> {
  points.map(point => {
    (x, y) = coordinates(point)
    Point { x, y }
  })
}

spec fn is_finite(pair: (F64, F64)) -> Bool { pair.0.is_finite() and pair.1.is_finite() }
