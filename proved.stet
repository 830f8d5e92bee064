// The rules that a user relies on, whichever vertices are chosen. They're worded without the slow
// way, so a mistake in model.stet can't hide a breach of them.

// This covers the whole package. It can't go in polyline.stet, where a user's release would have to
// prove the generic code's indexes again, without the claims that they rest on.
must not panic

import ./polyline { RankedLine, Tolerance }
import ./triangle

pub type Detail = budget(Int) | tolerance(Tolerance)

fn kept(line: RankedLine<Int>, detail: Detail) -> List<Size> {
  match detail {
    :budget(budget) => line.indices_by_budget(budget)
    :tolerance(tolerance) => line.indices_by_tolerance(tolerance)
  }
}

pub proof fn keeps_endpoints_and_order(line: RankedLine<Int>, detail: Detail) {
  spec indices = kept(line, detail)
  claim line.points.is_empty() or (indices.first() == 0 and indices.last() == line.points.size - 1)
  claim every at in 1..indices.size { indices[at - 1] < indices[at] }
}

// This holds even if one result is by a budget and the other by a tolerance.
pub proof fn coarser_is_in_finer(line: RankedLine<Int>, one: Detail, other: Detail) {
  spec coarse = kept(line, one)
  spec fine = kept(line, other)
  claim if coarse.size <= fine.size {
    every index in coarse { fine.has(index) }
  }
}

pub proof fn larger_tolerance_is_coarser(
  line: RankedLine<Int>,
  small: Tolerance,
  large: Tolerance,
) {
  require small <= large
  claim line.indices_by_tolerance(large).size <= line.indices_by_tolerance(small).size
}

// Asking for full detail never loses a point, not even one that's repeated or on a straight run.
pub proof fn no_tolerance_keeps_everything(line: RankedLine<Int>, tolerance: Tolerance) {
  require tolerance <= 0.0
  claim line.indices_by_tolerance(tolerance).size == line.points.size
}

// A query only reads the areas that ranking recorded.
pub fn simplified(line: RankedLine<(F64, F64)>, detail: Detail) -> List<(F64, F64)> {
  claim triangle.area never called

  match detail {
    :budget(budget) => line.by_budget(budget)
    :tolerance(tolerance) => line.by_tolerance(tolerance)
  }
}

// A generic function is only proved for the types and closures that something gives it. These
// points can have any coordinates.
pub fn effective_areas_of(points: [(F64, F64)]) -> List<F64> {
  polyline.rank(points, point => point).effective_areas()
}
