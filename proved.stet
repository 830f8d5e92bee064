// The rules that a user relies on, whichever vertices are chosen. They're worded without the slow
// way, so a mistake in model.stet can't hide a breach of them.

// This covers the whole package. It can't go in polyline.stet, where a user's release would have to
// prove the generic code's indexes again, without the claims that they rest on.
must not panic

import ./rings
import ./places { Vertex }
import ./polyline { RankedDrawing, RankedLine, Tolerance }
import ./triangle { Point }

pub type Detail = budget(Int) | tolerance(Tolerance)

fn kept_of_line(line: RankedLine<Int>, detail: Detail) -> List<Size> {
  match detail {
    :budget(budget) => line.indices_by_budget(budget)
    :tolerance(tolerance) => line.indices_by_tolerance(tolerance)
  }
}

pub proof fn keeps_endpoints_and_order(line: RankedLine<Int>, detail: Detail) {
  spec indices = kept_of_line(line, detail)
  claim line.points.is_empty() or (indices.first() == 0 and indices.last() == line.points.size - 1)
  claim every at in 1..indices.size { indices[at - 1] < indices[at] }
}

// This holds even if one result is by a budget and the other by a tolerance.
pub proof fn coarser_is_in_finer(line: RankedLine<Int>, one: Detail, other: Detail) {
  spec coarse = kept_of_line(line, one)
  spec fine = kept_of_line(line, other)
  claim if coarse.size <= fine.size {
    every index in coarse { fine.has(index) }
  }
}

pub proof fn larger_tolerance_is_coarser(
  line: RankedLine<Int>,
  small: Tolerance,
  large: Tolerance,
) {
  require small <= large
  claim line.indices_by_tolerance(large).size <= line.indices_by_tolerance(small).size
}

// Asking for full detail never loses a point, not even one that's repeated or on a straight run.
pub proof fn no_tolerance_keeps_everything(line: RankedLine<Int>, tolerance: Tolerance) {
  require tolerance <= 0.0
  claim line.indices_by_tolerance(tolerance).size == line.points.size
}

// A query only reads the areas that ranking recorded.
pub fn simplified_line(line: RankedLine<(F64, F64)>, detail: Detail) -> List<(F64, F64)> {
  claim triangle.area never called
  claim triangle.is_flat never called

  match detail {
    :budget(budget) => line.by_budget(budget)
    :tolerance(tolerance) => line.by_tolerance(tolerance)
  }
}

// A generic function is only proved for the types and closures that something gives it. These
// points can have any coordinates.
pub fn effective_areas_of_line(points: [(F64, F64)]) -> List<F64> {
  polyline.rank(points, point => point).effective_areas()
}

fn kept_of_drawing<P>(drawing: RankedDrawing<P>, detail: Detail) -> List<List<Size>> {
  match detail {
    :budget(budget) => drawing.indices_by_budget(budget)
    :tolerance(tolerance) => drawing.indices_by_tolerance(tolerance)
  }
}

spec fn point_count(lines: [List<Size>]) -> Int { lines.sum(indices => indices.size) }

// Stands for the point type of a user who ranks a drawing.
pub data Mark { place: (F64, F64), is_pinned: Bool }

// Any of these points may be pinned, or none.
pub fn drawing_of(lines: [List<Mark>]) -> RankedDrawing<Mark> {
  polyline.rank_drawing(lines, mark => mark.place, mark => mark.is_pinned)
}

// This has `rank_drawing` proved for a call that leaves out `is_pinned` too.
pub fn unpinned_drawing_of(lines: [List<(F64, F64)>]) -> RankedDrawing<(F64, F64)> {
  polyline.rank_drawing(lines, point => point)
}

pub proof fn pinned_point_stays(lines: [List<Mark>], detail: Detail, pin: Vertex) {
  require pin.line < lines.size, pin.index < lines[pin.line].size
  require lines[pin.line][pin.index].is_pinned
  claim if drawing_of(lines) returns drawing {
    kept_of_drawing(drawing, detail)[pin.line].has(pin.index)
  }

  claim if drawing_of(lines) returns drawing {
    drawing.effective_areas()[pin.line][pin.index] == F64.infinity()
  }
}

pub proof fn lines_stay_joined(lines: [List<Mark>], detail: Detail, one: Vertex, other: Vertex) {
  require one.line < lines.size, one.index < lines[one.line].size
  require other.line < lines.size, other.index < lines[other.line].size
  require one.line != other.line
  require lines[one.line][one.index].place == lines[other.line][other.index].place
  claim if drawing_of(lines) returns drawing {
    kept_of_drawing(drawing, detail)[one.line].has(one.index)
      == kept_of_drawing(drawing, detail)[other.line].has(other.index)
  }
}

pub proof fn ring_keeps_four_points(lines: [List<Mark>], detail: Detail, ring: Size) {
  require ring < lines.size, lines[ring].size >= 4
  require lines[ring][0].place == lines[ring][lines[ring].size - 1].place
  claim if drawing_of(lines) returns drawing { kept_of_drawing(drawing, detail)[ring].size >= 4 }
}

// A ring that wasn't drawn flat keeps two points that make a triangle with its start.
pub proof fn ring_is_never_flattened(lines: [List<Mark>], detail: Detail, ring: Size) {
  require ring < lines.size, lines[ring].size >= 4
  require lines[ring][0].place == lines[ring][lines[ring].size - 1].place
  require not is_flat(lines[ring])

  spec marks = lines[ring]
  claim if drawing_of(lines) returns drawing {
    any second in kept_of_drawing(drawing, detail)[ring] {
      any third in kept_of_drawing(drawing, detail)[ring] {
        not are_in_line(marks[0], marks[second], marks[third])
      }
    }
  }

  if drawing_of(lines) returns drawing {
    spec points = drawing.positions_of(ring)
    prove points.size == marks.size
      and every index, mark in marks { identical(points[index], mark.point()) }
    prove rings.needs_corners(points)
    prove any second in kept_of_drawing(drawing, detail)[ring] {
      any third in kept_of_drawing(drawing, detail)[ring] {
        not triangle.is_flat(points[0], points[second], points[third])
      }
    }
  }
}

// Whether these points are all at one place, or all on the straight line from the first to another.
//
// The `identical` clause says that `other` is on its own line, which the prover can't work out from
// `triangle.is_flat`. rings.stet's definition needs that clause, and the proof has to show that
// what's flat there is flat here. The two stay apart, so that one slip can't change both.
spec fn is_flat(marks: [Mark]) -> Bool {
  (every mark in marks { mark.place == marks[0].place }) or any other in marks {
    other.place != marks[0].place and every mark in marks {
      mark.place == marks[0].place
        or identical(mark.place, other.place)
        or are_in_line(marks[0], other, mark)
    }
  }
}

spec fn are_in_line(a: Mark, b: Mark, c: Mark) -> Bool {
  triangle.is_flat(a.point(), b.point(), c.point())
}

spec fn Mark.point(self) -> Point { Point { x: @place.0, y: @place.1 } }

pub proof fn each_line_keeps_endpoints_and_order(
  drawing: RankedDrawing<Int>,
  detail: Detail,
  line: Size,
) {
  require line < drawing.lines.size

  spec indices = kept_of_drawing(drawing, detail)[line]
  spec size = drawing.lines[line].size
  claim if size == 0 {
    indices.size == 0
  } else {
    indices.first() == 0 and indices.last() == size - 1
  }

  claim every at in 1..indices.size { indices[at - 1] < indices[at] }
}

pub proof fn coarser_drawing_is_in_finer(drawing: RankedDrawing<Int>, one: Detail, other: Detail) {
  spec coarse = kept_of_drawing(drawing, one)
  spec fine = kept_of_drawing(drawing, other)
  claim if point_count(coarse) <= point_count(fine) {
    every line, indices in coarse {
      every index in indices { fine[line].has(index) }
    }
  }
}

// No result that fits a budget is finer than the one that it gets. So a larger budget never gets
// fewer points.
pub proof fn budget_gets_finest_that_fits(drawing: RankedDrawing<Int>, budget: Int, other: Detail) {
  spec count = point_count(kept_of_drawing(drawing, other))
  claim count >= drawing.fewest_points()
  claim if count <= budget { count <= point_count(drawing.indices_by_budget(budget)) }
}

pub fn simplified_drawing(
  drawing: RankedDrawing<(F64, F64)>,
  detail: Detail,
) -> List<List<(F64, F64)>> {
  claim triangle.area never called
  claim triangle.is_flat never called

  match detail {
    :budget(budget) => drawing.by_budget(budget)
    :tolerance(tolerance) => drawing.by_tolerance(tolerance)
  }
}

pub fn effective_areas_of_drawing(drawing: RankedDrawing<(F64, F64)>) -> List<List<F64>> {
  claim triangle.area never called
  claim triangle.is_flat never called

  drawing.effective_areas()
}
