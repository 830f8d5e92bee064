// Checks a drawing's answers, both as indices and as points, for the other tests.

import polyline { RankedDrawing }
import random
import ./made_up
import ./slow_drawing { History, Lines }
import ./spots { ranked_with }

pub type Indices = List<List<Size>>

pub fn expect_budget<P: Copy + Equal>(drawing: RankedDrawing<P>, budget: Int, indices: Indices) {
  expect drawing.indices_by_budget(budget) == indices
  expect drawing.by_budget(budget) == points_at(drawing.lines, indices)
}

pub fn expect_tolerance<P: Copy + Equal>(
  drawing: RankedDrawing<P>,
  tolerance: F64,
  indices: Indices,
) {
  expect drawing.indices_by_tolerance(tolerance) == indices
  expect drawing.by_tolerance(tolerance) == points_at(drawing.lines, indices)
}

// Compares every budget and tolerance with the slow way's stages.
pub fn expect_history<P: Copy + Equal>(drawing: RankedDrawing<P>, history: History) {
  coarsest = history.stages[history.stages.size - 1]
  expect drawing.fewest_points() == size_of(coarsest)
  for budget in -1..=size_of(history.stages[0]) + 1 {
    fitting = history.stages.first_where(stage => size_of(stage) <= budget)
    expect_budget(drawing, budget, fitting else coarsest)
  }

  expect drawing.effective_areas() == history.areas
  for area in history.areas.flat_map(line => line) + [-1.0, -0.0] {
    for tolerance in [area, area.nextafter(F64.infinity())] {
      expect_tolerance(drawing, tolerance, history.areas.map(line => reaching(line, tolerance)))
    }
  }
}

// Compares a drawing of small whole numbers with the slow way, with these points pinned.
pub fn expect_slow_with_pins(lines: Lines, pinned: [(Size, Size)]) {
  history = slow_drawing.history(lines, slow_drawing.grid_area, pinned)
  expect_history(ranked_with(lines, pinned), history)
}

// Does that once for each percentage, with about that share of the points pinned.
pub fn expect_slow_with_random_pins(lines: Lines, seed: u32, percents: [Int]) {
  var rng = random.new(seed)
  for percent in percents {
    expect_slow_with_pins(lines, made_up.pins(edit rng, lines, percent))
  }
}

fn reaching(areas: [F64], tolerance: F64) -> List<Size> {
  List<Size>.filled_by(areas.size, i => i).filter(index => areas[index] >= tolerance)
}

fn size_of(indices: Indices) -> Int { indices.sum(line => line.size) }

fn points_at<P: Copy>(lines: [List<P>], indices: Indices) -> List<List<P>> {
  List.filled_by(lines.size, line => indices[line].map(index => lines[line][index]))
}
