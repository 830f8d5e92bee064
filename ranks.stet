// A drawing's points in the order that they go, so that a query only looks at those that are left.

import ./places { Vertex, has_shape }
import ./remaining { is_safe, no_step }
import ./schedule { Schedule }
import ./triangle { Point }

// `positions` is the points' coordinates, which only the claims need, so it takes no memory.
pub type Ranks {
  pub readonly positions: ProofOnly<List<List<Point>>>,
  schedule: Schedule,
  order: List<Vertex>,
}
  claim @schedule.is_well_formed() and is_safe(@positions, @schedule.steps)
  claim every vertex: Vertex { @order.has(vertex) == places.is_in(@positions, vertex) }
  claim every later, vertex in @order {
    every earlier in 0..later {
      @order[earlier] != vertex and @schedule.step_of(@order[earlier]) <= @schedule.step_of(vertex)
    }
  }

// The points have to be finite. `pins` says whether each point of each line is pinned.
pub fn Ranks.of(lines: [List<Point>], pins: [List<Bool>]) -> Ranks {
  proved require has_shape(lines, pins)
  claim identical(result.positions, lines)
  claim every vertex: Vertex {
    if places.is_in(lines, vertex) and pins[vertex.line][vertex.index] {
      result.never_removes(vertex.line, vertex.index)
    }
  }

  schedule = Schedule.of(lines, pins)
  var order = places.vertices_of(lines)
  order.sort_by_int(vertex => schedule.step_of(vertex))
  Ranks { positions: proof_only(lines), schedule, order }
}

// Returns how many points are left after all the steps.
pub fn Ranks.fewest_points(self) -> Size { @order.size - @removed_by(no_step) }

// Returns the fewest steps that leave no more than `budget` points, or else all of them.
pub fn Ranks.steps_for_budget(self, budget: Int) -> Size {
  claim @size_after(result) <= max(budget, @fewest_points())
  claim result == 0 or @size_after(result - 1) > budget

  allowed = max(budget, @fewest_points())
  if allowed >= @order.size { return 0 }
  @schedule.step_of(@order[@order.size - allowed - 1]) + 1
}

// Returns how many steps have an effective area below `tolerance`.
pub fn Ranks.steps_below(self, tolerance: F64) -> Size {
  claim result <= @schedule.areas.size
  claim every step, area in @schedule.areas { (step < result) == (area < tolerance) }

  @schedule.areas.partition_point(area => area < tolerance)
}

pub fn Ranks.effective_areas(self) -> List<List<F64>> {
  @schedule.steps.map(line => line.map(step => @schedule.area_of(step)))
}

// Returns the indices that are left in each line after `count` steps.
pub fn Ranks.indices_after(self, count: Size) -> List<List<Size>> {
  claim result.size == @positions.size
  claim result.sum(indices => indices.size) == @size_after(count)
  claim every line, indices in result { indices == indices_left(@schedule.steps[line], count) }
  claim every line, indices in result {
    every index in 0..@positions[line].size {
      @order.find(Vertex { line, index }) is some(at)
        and indices.has(index) == (at >= @removed_by(count))
    }
  }

  left = @order[@removed_by(count)..]
  lines = by_line(left, @schedule.steps.size)
  prove every line, indices in lines { indices == indices_left(@schedule.steps[line], count) } by {
    prove every index in 0..@schedule.steps[line].size {
      indices.has(index) == left.has(Vertex { line, index })
    }

    equals_indices_left(@schedule.steps[line], count, indices)
  }

  lines
}

// Returns how many points the first `count` steps remove.
fn Ranks.removed_by(self, count: Size) -> Size {
  claim result <= @order.size
  claim every at, vertex in @order { (at < result) == (@schedule.step_of(vertex) < count) }

  @order.partition_point(vertex => @schedule.step_of(vertex) < count)
}

// Returns the indices that these points have in each line, in rising order.
fn by_line(vertices: [Vertex], line_count: Size) -> List<List<Size>> {
  proved require every later, vertex in vertices {
    vertex.line < line_count and every earlier in 0..later { vertices[earlier] != vertex }
  }

  claim result.size == line_count and are_dealt(vertices, result)
  claim every indices in result { indices.sorted((a, b) => a < b) }

  var lines = List.filled(line_count, List<Size>())
  for at, vertex in vertices {
    invariant lines.size == line_count and are_dealt(vertices[..at], lines)

    lines[vertex.line].push(vertex.index)
  }

  for line in 0..line_count {
    invariant lines.size == line_count and are_dealt(vertices, lines)

    lines[line].sort_by_int(index => index)
  }

  lines
}

pub spec fn Ranks.never_removes(self, line: Int, index: Int) -> Bool {
  0 <= line < @schedule.steps.size
    and 0 <= index < @schedule.steps[line].size
    and @schedule.steps[line][index] == no_step
}

spec fn Ranks.size_after(self, count: Size) -> Int { @order.size - @removed_by(count) }

// Whether `lines` has just these points' indices, once each.
spec fn are_dealt(vertices: [Vertex], lines: [List<Size>]) -> Bool {
  lines.sum(indices => indices.size) == vertices.size and every line, indices in lines {
    indices.all_distinct(index => index) and every index: Size {
      indices.has(index) == any vertex in vertices { vertex.line == line and vertex.index == index }
    }
  }
}

// The indices that a line has left after `count` steps, given the step that removes each point.
spec fn indices_left(steps: [Size], count: Int) -> List<Int> {
  decreases steps.size
  claim result.size >= steps.count(step => step == no_step) or count > no_step
  claim every index in result { 0 <= index < steps.size and steps[index] >= count }
  claim every index, step in steps { result.has(index) == (step >= count) }
  claim every j in 0..result.size {
    every i in 0..j { result[i] < result[j] }
  }

  last = steps.last() else return []
  earlier = indices_left(steps[..steps.size - 1], count)
  if last >= count { earlier + [steps.size - 1] } else { earlier }
}

// A rising list that has just the indices which are left is the one that `indices_left` gives.
proof fn equals_indices_left(steps: [Size], count: Int, indices: [Size]) {
  require indices.all_distinct(index => index), indices.sorted((a, b) => a < b)
  require every index in indices { index < steps.size }
  require every index, step in steps { indices.has(index) == (step >= count) }
  claim indices == indices_left(steps, count)

  prove every index in indices {
    steps[index] >= count and indices_left(steps, count).has(index)
  }

  same_members_sorted(indices, indices_left(steps, count), (a, b) => a < b)
}

proof fn more_steps_leave_no_more(ranks: Ranks, fewer: Size, more: Size) {
  require fewer <= more

  about ranks.size_after(fewer), ranks.size_after(more)
  claim ranks.size_after(more) <= ranks.size_after(fewer)
}
