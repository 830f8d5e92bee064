import polyline { NotFiniteInDrawing }
import ./helpers/made_up { every_point }
import ./helpers/queries {
  expect_budget, expect_slow_with_pins, expect_slow_with_random_pins, expect_tolerance,
}
import ./helpers/slow_drawing { Lines, Pair }
import ./helpers/spots { Spot, Spots, at, pin, ranked, ranked_with }

const inf = F64.infinity()

const road: Spots = [[at(0, 0), pin(1, 0), at(2, 0), at(3, 3), at(4, 0)]]

test "a stop on a straight road stays, and is a corner of its neighbours' triangles" {
  drawing = ranked(road)
  expect drawing.effective_areas() == [[inf, inf, 1.5, 4.5, inf]]
  expect_budget(drawing, 4, [[0, 1, 3, 4]])
  expect_tolerance(drawing, 4.0, [[0, 1, 3, 4]])
  expect_budget(drawing, each(3, 0, Int.min_value()), [[0, 1, 4]])
  expect_tolerance(drawing, inf, [[0, 1, 4]])
  expect drawing.fewest_points() == 3
}

test "with nothing pinned, the stop is the first to go" {
  unasked = polyline.rank_drawing(road, spot => (spot.x, spot.y))
  unpinned = polyline.rank_drawing(road, spot => (spot.x, spot.y), _ => false)
  for drawing in [unasked, unpinned] {
    expect drawing.effective_areas() == [[inf, 0.0, 3.0, 6.0, inf]]
    expect_budget(drawing, 3, [[0, 3, 4]])
  }
}

test "the tip of a stroke that goes out and back stays" {
  drawing = ranked([[at(0, 0), at(2, 0), pin(2, 9), at(2, 0), at(4, 0)]])
  expect drawing.effective_areas() == [[inf, 9.0, inf, 9.0, inf]]
  expect_tolerance(drawing, 1.0, [[0, 1, 2, 3, 4]])
  expect_budget(drawing, 4, [[0, 2, 3, 4]])
  expect_budget(drawing, 3, [[0, 2, 4]])
  expect_tolerance(drawing, 20.0, [[0, 2, 4]])
}

test "other lines pay for a pin" {
  drawing = ranked([
    [at(0, 0), at(1, 50), at(2, 0)],
    [at(0, 60), pin(1, 61), at(2, 60)],
    [at(5, 0), at(6, 2), at(7, 0)],
  ])

  expect_budget(drawing, 8, [[0, 1, 2], [0, 1, 2], [0, 2]])
  expect_tolerance(drawing, 3.0, [[0, 1, 2], [0, 1, 2], [0, 2]])
  expect_budget(drawing, each(7, 0), [[0, 2], [0, 1, 2], [0, 2]])
  expect drawing.fewest_points() == 7
}

test "lines that were apart may cross, even at a pin" {
  drawing = ranked([[at(0, 0), at(5, 2), at(10, 0)], [at(4, -9), pin(5, 1), at(6, -9)]])
  expect_budget(drawing, 5, [[0, 2], [0, 1, 2]])
}

test "pinning one visit to a place doesn't pin the other" {
  drawing = ranked([[at(0, 0), at(1, 1), at(2, 0), at(3, 2), pin(1, 1), at(0, 3)]])
  expect drawing.effective_areas() == [[inf, 1.0, 1.5, 1.5, inf, inf]]
  expect_budget(drawing, 5, [[0, 2, 3, 4, 5]])
  expect_budget(drawing, 4, [[0, 2, 4, 5]])
  expect_budget(drawing, 3, [[0, 4, 5]])
}

test "a lighthouse is one of its island's four points" {
  drawing = ranked([[at(0, 0), pin(1, 0), at(1, 1), at(0, 1), at(0, 0)]])
  expect drawing.effective_areas() == [[inf, inf, 0.5, inf, inf]]
  expect_budget(drawing, each(4, 0), [[0, 1, 3, 4]])
  expect drawing.fewest_points() == 4
}

test "every point may be pinned" {
  drawing = ranked([[pin(0, 0), pin(1, 0), pin(1, 1), pin(0, 1), pin(0, 0)]])
  expect_budget(drawing, each(-1..7), [[0, 1, 2, 3, 4]])
  expect_tolerance(drawing, each(-inf, 0.0, 0.5, 1.0, inf), [[0, 1, 2, 3, 4]])
  expect drawing.fewest_points() == 5
}

test "two regions with pins still lose their border's points together" {
  drawing = ranked([
    [at(0, 0), at(0, 2), at(1, 4), at(0, 6), pin(-6, 6), at(-6, 0), at(0, 0)],
    [pin(6, 0), at(6, 6), at(0, 6), at(1, 4), at(0, 2), at(0, 0), at(6, 0)],
  ])

  expect drawing.effective_areas()
    == [[inf, 1.0, 3.0, inf, inf, 18.0, inf], [inf, 18.0, inf, 3.0, 1.0, inf, inf]]
  expect_budget(drawing, 9, [[0, 3, 4, 6], [0, 1, 2, 5, 6]])
  expect_budget(drawing, 2, [[0, 3, 4, 6], [0, 2, 5, 6]])
  expect drawing.fewest_points() == 8
}

test "a pin on a border keeps that place in both regions, whichever of them has it" {
  (west, east) = each((pin(0, 2), at(0, 2)), (at(0, 2), pin(0, 2)), (pin(0, 2), pin(0, 2)))
  drawing = ranked([
    [at(0, 0), west, at(1, 4), at(0, 6), at(-6, 6), at(-6, 0), at(0, 0)],
    [at(6, 0), at(6, 6), at(0, 6), at(1, 4), east, at(0, 0), at(6, 0)],
  ])

  expect drawing.effective_areas()
    == [[inf, inf, 2.0, inf, 18.0, inf, inf], [inf, 18.0, inf, 2.0, inf, inf, inf]]
  expect_budget(drawing, 0, [[0, 1, 3, 5, 6], [0, 2, 4, 5, 6]])
  expect drawing.fewest_points() == 10
}

test "an empty line and a pinned point alone are ranked" {
  drawing = ranked([[], [pin(9, 9)]])
  expect_budget(drawing, each(-1..3), [[], [0]])
  expect_tolerance(drawing, each(-inf, 0.0, 1.0, inf), [[], [0]])
  expect drawing.fewest_points() == 1
}

test "a coordinate that isn't finite is refused, even if its point is pinned" {
  bad = Spot { x: each(F64.nan(), inf, -inf), y: 6.0, is_pinned: true }
  expect ranked([[at(0, 0), pin(1, 1)], [at(0, 5), bad, at(2, 5)]]) fails NotFiniteInDrawing {
    line: 1,
    index: 1,
  }
}

test "a drawing that's refused isn't asked about its pins" {
  expect polyline.rank_drawing<F64>(
    [[0.0], [inf]],
    x => (x, 0.0),
    _ => panic("it was asked"),
  ) fails NotFiniteInDrawing { line: 1, index: 0 }
}

test "pins are asked for once, in order, and never by a query" {
  var placed = List<Int>(), asked = List<Int>()
  drawing = polyline.rank_drawing<Int>(
    [[1, 2, 3, 4], [], [5]],
    number => {
      placed.push(number)
      (F64(number), 0.0)
    },
    number => {
      asked.push(number)
      number == 2
    },
  )

  expect drawing.by_budget(0) == [[1, 2, 4], [], [5]]
  expect drawing.by_tolerance(1.0) == drawing.by_budget(0)
  expect asked == [1, 2, 3, 4, 5] and placed == asked
}

test "tangles with no pins, a few, many or all match the slow way" (seed: u32) {
  expect_slow_with_random_pins(made_up.tangle(seed), seed, [0, 5, 20, 50, 100])
}

test "every way to pin a ring and a line along its border matches the slow way" {
  ring: List<Pair> = [(0.0, 0.0), (2.0, 0.0), (3.0, 1.0), (2.0, 2.0), (0.0, 2.0), (0.0, 0.0)]
  coast = ring[..5].reversed()
  lines: Lines = if each(true, false) { [ring, coast] } else { [coast, ring] }
  inner = every_point(lines).filter(((line, index)) => 0 < index < lines[line].size - 1)
  for code in 0..1 << inner.size {
    chosen = List.filled_by(inner.size, bit => bit).filter(bit => (code >> bit) % 2 == 1)
    expect_slow_with_pins(lines, chosen.map(bit => inner[bit]))
  }
}

// This needs no slow way. Such a point is an endpoint, a junction, or one that a ring holds.
test "pinning points that already stay changes nothing" (seed: u32) {
  lines = made_up.tangle(seed)
  plain = polyline.rank_drawing(lines, pair => pair)
  coarsest = plain.indices_by_budget(0)
  drawing = ranked_with(lines, every_point(lines).filter(((line, i)) => coarsest[line].has(i)))
  expect drawing.effective_areas() == plain.effective_areas()
  expect drawing.fewest_points() == plain.fewest_points()
  for budget in 0..=lines.sum(line => line.size) {
    expect_budget(drawing, budget, plain.indices_by_budget(budget))
  }
}

test "a route of 2,049 points keeps all 40 of its stops within a budget of 200" {
  route = List.filled_by(2049, i => Spot { ..at(i, (i / 8).pow(2) % 97), is_pinned: i % 51 == 25 })
  kept = ranked([route]).by_budget(200)[0]
  expect kept.size == 200 and kept.count(spot => spot.is_pinned) == 40
}
