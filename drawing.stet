// Simplifies many lines at once, such as a map's. README.md defines a ring, a border place and a
// junction.

part of polyline

// A drawing's lines, with the order in which simplifying removes their points.
pub type RankedDrawing<P> { pub readonly lines: List<List<P>>, ranks: Ranks }
  claim @ranks.positions.size == @lines.size
  claim every line, points in @lines { @ranks.positions[line].size == points.size }

// The point at this index of this line has a coordinate that's infinite or NaN. It's the first such
// point of the first such line.
pub data NotFiniteInDrawing { line: Size, index: Size }

NotFiniteInDrawing is Shown {
  fn text(self) -> Text {
    "the point at index {@index} of line {@line} has a coordinate that isn't finite"
  }
}

// Ranks all of a drawing's points together, in expected n log n time. `coordinates` gives a point's
// x and y on a flat plane, and is called once for each point. Lines only meet where they have
// points whose coordinates are exactly equal.
//
// `is_pinned` is also called once for each point, and says whether every result has to keep it. A
// pin on a border keeps every point at that place, so that the border's lines stay joined.
pub fn rank_drawing<P>(
  take lines: List<List<P>>,
  coordinates: fn(P) -> (F64, F64),
  is_pinned: fn(P) -> Bool = never_pinned,
) -> RankedDrawing<P> fails NotFiniteInDrawing {
  claim fails == any points in old lines {
    any point in points { not is_finite(coordinates(point)) }
  }

  claim if fails NotFiniteInDrawing { line, index } {
    line < (old lines).size
      and (old lines)[line].find_where(point => not is_finite(coordinates(point))) == index
      and every earlier in 0..line {
        every point in (old lines)[earlier] { is_finite(coordinates(point)) }
      }
  }

  claim if succeeds {
    identical(result.lines, old lines) and every line, points in result.ranks.positions {
      every index, position in points {
        identical((position.x, position.y), coordinates(result.lines[line][index]))
      }
    }
  }

  claim if succeeds {
    every line, points in result.lines {
      every index, point in points {
        if is_pinned(point) { result.ranks.never_removes(line, index) }
      }
    }
  }

  positions = lines.map(points => locate(points, coordinates))
  for line, points in positions {
    invariant every earlier in 0..line {
      every point in positions[earlier] { point.is_finite() }
    }

    if points.find_where(point => not point.is_finite()) is some(index) {
      fail NotFiniteInDrawing { line, index }
    }
  }

  pins = lines.map(points => points.map(is_pinned))
  RankedDrawing { lines, ranks: Ranks.of(positions, pins) }
}

// What `rank_drawing` asks of each point, unless it's given an `is_pinned`.
pub fn never_pinned<P>(_point: P) -> Bool { false }

// Returns how many points the coarsest result has, which is the smallest budget that can be met.
pub fn RankedDrawing.fewest_points(self) -> Size { @ranks.fewest_points() }

// Returns each line, after the fewest steps that leave at most `budget` points in all. Each point
// at a shared place counts, and they all go at once, so some of the budget may be left over. A
// budget under `fewest_points()` gets that many.
pub fn RankedDrawing.by_budget<P: Copy>(self, budget: Int) -> List<List<P>> {
  claim are_points_at(@lines, @indices_by_budget(budget), result)

  @points_at(@indices_by_budget(budget))
}

// Returns the indices in each of `lines` of what `by_budget` keeps, in rising order.
pub fn RankedDrawing.indices_by_budget(self, budget: Int) -> List<List<Size>> {
  claim are_simplifications(@lines, result)
  claim @fewest_points() <= result.sum(indices => indices.size) <= max(budget, @fewest_points())

  @ranks.indices_after(@ranks.steps_for_budget(budget))
}

// Returns each line without the points whose effective area is below `tolerance`.
pub fn RankedDrawing.by_tolerance<P: Copy>(self, tolerance: Tolerance) -> List<List<P>> {
  claim are_points_at(@lines, @indices_by_tolerance(tolerance), result)

  @points_at(@indices_by_tolerance(tolerance))
}

// Returns the indices in each of `lines` of what `by_tolerance` keeps, in rising order.
pub fn RankedDrawing.indices_by_tolerance(self, tolerance: Tolerance) -> List<List<Size>> {
  claim are_simplifications(@lines, result)
  claim every line, areas in @effective_areas() {
    every index, area in areas { result[line].has(index) == (area >= tolerance) }
  }

  @ranks.indices_after(@ranks.steps_below(tolerance))
}

// Returns the effective area of each point of each line, which is the largest tolerance that keeps
// it. It's infinite if the point is never removed, or if its area is too large for an F64.
pub fn RankedDrawing.effective_areas(self) -> List<List<F64>> {
  claim result.size == @lines.size
  claim every line, areas in result {
    areas.size == @lines[line].size and every area in areas { area >= 0.0 }
  }

  @ranks.effective_areas()
}

fn RankedDrawing.points_at<P: Copy>(self, indices: [List<Size>]) -> List<List<P>> {
  proved require are_simplifications(@lines, indices)
  claim are_points_at(@lines, indices, result)

  List.filled_by(@lines.size, line => indices[line].map(index => @lines[line][index]))
}

// The coordinates that a line was ranked by, for the proofs in proved.stet.
internal spec fn RankedDrawing.positions_of(self, line: Size) -> [Point] {
  require line < @lines.size

  @ranks.positions[line]
}

// Whether each line has its list of indices, in order, once each and with both its endpoints.
spec fn are_simplifications<P: Exact>(lines: [List<P>], indices: [List<Size>]) -> Bool {
  indices.size == lines.size
    and every line, points in lines { model.is_simplification(points.size, indices[line]) }
}

spec fn are_points_at<P: Exact>(lines: [List<P>], indices: [List<Size>], kept: [List<P>]) -> Bool {
  are_simplifications(lines, indices) and kept.size == lines.size and every line, points in kept {
    points.size == indices[line].size
      and every at, point in points { identical(point, lines[line][indices[line][at]]) }
  }
}
