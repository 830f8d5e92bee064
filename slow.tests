// The slow way, written from SPEC.md, for the other tests to compare with. It uses none of the
// package's code, and its coordinates are whole numbers, so that its areas are exact.

pub data Spot { x: Int, y: Int }

// On a grid this small, triangles often tie, lie flat or share corners.
pub type Cell = Int where -3 <= it <= 3

// What's left of the line after a removal, and what was recorded for the vertex that went.
pub data Stage { left: List<Size>, removed: Size, area: F64 }

pub fn stages(spots: [Spot]) -> List<Stage> {
  var left = List<Size>.filled_by(spots.size, i => i), stages = List<Stage>(), recorded = 0
  while left.size > 2 {
    var best = 1
    for at in 2..left.size - 1 {
      if doubled_area(spots, left, at) < doubled_area(spots, left, best) { best = at }
    }

    recorded = max(recorded, doubled_area(spots, left, best))
    removed = left.remove(best)
    stages.push(Stage { left, removed, area: F64(recorded) / 2.0 })
  }

  stages
}

fn doubled_area(spots: [Spot], left: [Size], at: Int) -> Int {
  (a, b, c) = (spots[left[at - 1]], spots[left[at]], spots[left[at + 1]])
  (a.x * (b.y - c.y) + b.x * (c.y - a.y) + c.x * (a.y - b.y)).abs()
}
