// Checks a drawing's answers, both as indices and as points, for the other tests.

import polyline { RankedDrawing }

pub type Indices = List<List<Size>>

pub fn expect_budget<P: Copy + Equal>(drawing: RankedDrawing<P>, budget: Int, indices: Indices) {
  expect drawing.indices_by_budget(budget) == indices
  expect drawing.by_budget(budget) == points_at(drawing.lines, indices)
}

pub fn expect_tolerance<P: Copy + Equal>(
  drawing: RankedDrawing<P>,
  tolerance: F64,
  indices: Indices,
) {
  expect drawing.indices_by_tolerance(tolerance) == indices
  expect drawing.by_tolerance(tolerance) == points_at(drawing.lines, indices)
}

fn points_at<P: Copy>(lines: [List<P>], indices: Indices) -> List<List<P>> {
  List.filled_by(lines.size, line => indices[line].map(index => lines[line][index]))
}
