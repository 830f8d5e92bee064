// A drawing's points in the order that they go, so that a query only looks at those that are left.

import ./places { Vertex }
import ./schedule { Schedule, no_step }
import ./triangle { Point }

pub type Ranks { schedule: Schedule, order: List<Vertex> }

// The points have to be finite.
pub fn Ranks.of(lines: [List<Point>]) -> Ranks {
  schedule = Schedule.of(lines)
  var order = places.vertices_of(lines)
  order.sort_by_int(vertex => schedule.step_of(vertex))
  Ranks { schedule, order }
}

// Returns how many points are left after all the steps.
pub fn Ranks.fewest_points(self) -> Size { @order.size - @removed_by(no_step) }

// Returns the fewest steps that leave no more than `budget` points, or else all of them.
pub fn Ranks.steps_for_budget(self, budget: Int) -> Size {
  allowed = max(budget, @fewest_points())
  if allowed >= @order.size { return 0 }
  @schedule.step_of(@order[@order.size - allowed - 1]) + 1
}

// Returns how many steps have an effective area below `tolerance`.
pub fn Ranks.steps_below(self, tolerance: F64) -> Size {
  @schedule.areas.partition_point(area => area < tolerance)
}

pub fn Ranks.effective_areas(self) -> List<List<F64>> {
  @schedule.steps.map(line => line.map(step => @schedule.area_of(step)))
}

// Returns the indices that are left in each line after `count` steps.
pub fn Ranks.indices_after(self, count: Size) -> List<List<Size>> {
  var lines = List.filled(@schedule.steps.size, List<Size>())
  for vertex in @order[@removed_by(count)..] { lines[vertex.line].push(vertex.index) }
  for edit indices in lines { indices.sort_by_int(index => index) }
  lines
}

// Returns how many points the first `count` steps remove.
fn Ranks.removed_by(self, count: Size) -> Size {
  @order.partition_point(vertex => @schedule.step_of(vertex) < count)
}
