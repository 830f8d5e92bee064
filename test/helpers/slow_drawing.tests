// The slow way to simplify a drawing, written from the rules, for the other tests to compare with.
// It uses none of the package's code, and measures every line's own triangles again at each step.

import ./slow_line

pub type Pair = (F64, F64)
pub type Lines = List<List<Pair>>

// `stages` has the indices that are left after no steps, after one, and so on. `areas` has each
// point's effective area.
pub data History { stages: List<List<List<Size>>>, areas: List<List<F64>> }

type Kind = unshared | border | junction

// `pinned` has the line and the index of each pinned point.
pub fn history(
  lines: Lines,
  area_of: fn(Pair, Pair, Pair) -> F64,
  pinned: [(Size, Size)] = [],
) -> History {
  kinds = lines.map(line => line.map(place => kind_of(lines, place)))
  var left = lines.map(line => List<Size>.filled_by(line.size, i => i))
  var areas = lines.map(line => line.map(_ => F64.infinity()))
  var stages: List<List<List<Size>>> = [left], recorded = 0.0
  loop {
    var best = List<(Size, Size)>(), smallest = 0.0
    for line, kept in left {
      for at in 1..kept.size - 1 {
        points = lines[line]
        going: List<(Size, Size)> = match kinds[line][kept[at]] {
          :unshared => [(line, kept[at])]
          :border => visits_to(lines, points[kept[at]])
          :junction => continue
        }

        if going.any(point => pinned.has(point)) { continue }
        area = area_of(points[kept[at - 1]], points[kept[at]], points[kept[at + 1]])
        if (best.is_empty() or area < smallest) and not spoils_a_ring(lines, left, going) {
          (best, smallest) = (going, area)
        }
      }
    }

    if best.is_empty() { return History { stages, areas } }
    recorded = max(recorded, smallest)
    for (line, index) in best {
      left[line].retain(other => other != index)
      areas[line][index] = recorded
    }

    stages.push(left)
  }
}

// Whether losing these points would leave a ring with under four, or make it flat.
fn spoils_a_ring(lines: Lines, left: [List<Size>], going: [(Size, Size)]) -> Bool {
  going.any(((line, _)) => {
    rest = left[line].filter(index => not going.has((line, index))).map(index => lines[line][index])
    is_ring(lines[line])
      and (rest.size < 4 or (slow_line.is_flat(rest) and not slow_line.is_flat(lines[line])))
  })
}

pub fn is_ring(line: [Pair]) -> Bool { line.size >= 4 and line.first() == line.last() }

// Returns the line and the index of each point at a place.
fn visits_to(lines: Lines, place: Pair) -> List<(Size, Size)> {
  var found = List<(Size, Size)>()
  for line, points in lines {
    for index, point in points {
      if point == place { found.push((line, index)) }
    }
  }

  found
}

fn kind_of(lines: Lines, place: Pair) -> Kind {
  found = visits_to(lines, place)
  if lines.count(line => line.has(place)) < 2 { return :unshared }
  if found.any(((line, index)) => index == 0 or index == lines[line].size - 1) { return :junction }

  sides = found.map(((line, index)) => (lines[line][index - 1], lines[line][index + 1]))
  if sides.any(((a, b)) => a == b or a == place or b == place) { return :junction }
  if sides.all(((a, b)) => (a, b) == sides[0] or (b, a) == sides[0]) { :border } else { :junction }
}

// This is exact for small whole numbers.
pub fn grid_area(a: Pair, b: Pair, c: Pair) -> F64 {
  (a.0 * (b.1 - c.1) + b.0 * (c.1 - a.1) + c.0 * (a.1 - b.1)).abs() / 2.0
}
