import random
import ./helpers/made_up
import ./helpers/queries { expect_budget, expect_slow_with_random_pins, expect_tolerance }
import ./helpers/slow_drawing { Lines, Pair }
import ./helpers/slow_line
import ./helpers/spots { Spot, at, pin, ranked, ranked_with }

const inf = F64.infinity()

test "two plots each keep a corner off their straight fence" {
  drawing = ranked([
    [at(0, 2), at(0, 6), at(-4, 6), at(-4, 0), at(0, 0), at(0, 2)],
    [at(0, 0), at(5, 0), at(5, 6), at(0, 6), at(0, 2), at(0, 0)],
  ])

  expect_budget(drawing, 11, [[0, 1, 3, 4, 5], [0, 1, 2, 3, 4, 5]])
  expect_budget(drawing, 8, [[0, 1, 3, 4, 5], [0, 2, 3, 4, 5]])
  expect_tolerance(drawing, inf, [[0, 1, 3, 4, 5], [0, 2, 3, 4, 5]])
  expect drawing.effective_areas()
    == [[inf, inf, 12.0, inf, inf, inf], [inf, 15.0, inf, inf, inf, inf]]
  expect drawing.fewest_points() == 10
}

test "a lake and the hole that it fills keep both of the places where they start" {
  drawing = ranked([
    [at(0, 0), at(4, 0), at(5, 2), at(4, 4), at(0, 4), at(-2, 2), at(0, 0)],
    [at(4, 4), at(5, 2), at(4, 0), at(0, 0), at(-2, 2), at(0, 4), at(4, 4)],
  ])

  expect drawing.effective_areas()
    == [[inf, 8.0, 2.0, inf, 4.0, inf, inf], [inf, 2.0, 8.0, inf, inf, 4.0, inf]]
  expect_budget(drawing, 11, [[0, 1, 3, 5, 6], [0, 2, 3, 4, 6]])
  expect_budget(drawing, 0, [[0, 3, 5, 6], [0, 3, 4, 6]])
  expect drawing.fewest_points() == 8
}

const island: List<Spot> = [at(0, 0), pin(3, 0), pin(6, 0), at(9, 0), at(9, 9), at(0, 9), at(0, 0)]

test "pins on a straight shore don't flatten an island" {
  drawing = ranked([island])
  expect_budget(drawing, 4, [[0, 1, 2, 5, 6]])
  expect drawing.effective_areas() == [[inf, inf, inf, 13.5, 40.5, inf, inf]]
  expect drawing.fewest_points() == 5
}

test "roads that end on a straight shore don't flatten an island" {
  coast = island.map(spot => Spot { ..spot, is_pinned: false })
  drawing = ranked([coast, [at(3, 5), at(3, 0)], [at(6, 0), at(6, 5)]])
  expect_budget(drawing, 0, [[0, 1, 2, 5, 6], [0, 1], [0, 1]])
}

test "an island isn't flattened even if its areas are too small or too large for an F64" {
  (zoom, area) = each((-600, 0.0), (-1074, 0.0), (600, inf), (1020, inf))
  drawing =
    ranked([island.map(spot => Spot { ..spot, x: spot.x.ldexp(zoom), y: spot.y.ldexp(zoom) })])
  expect_budget(drawing, 4, [[0, 1, 2, 5, 6]])
  expect drawing.effective_areas() == [[inf, inf, inf, area, area, inf, inf]]
}

test "a ring holds its neighbour's point to keep from going flat, and the steps go on" {
  drawing = ranked([
    [at(0, 0), pin(3, 0), at(6, 0), at(3, 1), at(0, 0)],
    [at(6, 0), at(3, 1), at(0, 0)],
    [at(10, 0), at(15, 10), at(20, 0)],
  ])

  expect_budget(drawing, each(10, 0), [[0, 1, 2, 3, 4], [0, 1, 2], [0, 2]])
  expect drawing.effective_areas() == [[inf, inf, inf, inf, inf], [inf, inf, inf], [inf, 50.0, inf]]
  expect drawing.fewest_points() == 10
}

test "a ring that's flat as given goes down to four points" {
  drawing = ranked([[at(0, 0), at(1, 0), at(2, 0), at(3, 0), at(4, 0), at(0, 0)]])
  expect drawing.effective_areas() == [[inf, 0.0, 0.0, inf, inf, inf]]
  expect_budget(drawing, 0, [[0, 3, 4, 5]])
}

test "a ring may be left as a sliver, unless a far corner is pinned" {
  var coast = island
  coast[2].y = 1e-9
  expect_budget(ranked([coast]), 0, [[0, 1, 2, 6]])

  coast[4].is_pinned = true
  expect_budget(ranked([coast]), 0, [[0, 1, 2, 4, 6]])
}

test "a ring that isn't flat may enclose nothing" {
  drawing = ranked([[at(0, 0), pin(4, 0), pin(4, 4), at(3, 2), pin(4, 0), at(0, 0)]])
  expect drawing.effective_areas() == [[inf, inf, inf, 2.0, inf, inf]]
  expect_budget(drawing, 0, [[0, 1, 2, 4, 5]])
}

// This needs no slow ranking, so it holds whatever the rules for a step are.
fn expect_no_ring_flattened(lines: Lines, pinned: [(Size, Size)]) {
  coarsest = ranked_with(lines, pinned).by_budget(0)
  for line, points in lines {
    if slow_drawing.is_ring(points) {
      expect slow_line.is_flat(coarsest[line].map(spot => (spot.x, spot.y)))
        == slow_line.is_flat(points)
    }
  }
}

test "no ring along a shore is flattened, at any scale and with any pins" (seed: u32) {
  var rng = random.new(seed)
  for scale in [1.0, 0.1, 5e-324, 1.0.ldexp(1000)] {
    lines = made_up.shore(seed).map(line => line.map(((x, y)) => (x * scale, y * scale)))
    for percent in [0, 30] {
      expect_no_ring_flattened(lines, made_up.pins(edit rng, lines, percent))
    }
  }
}

fn ring_from(points: [Pair], start: Size) -> List<Pair> { points[start..] + points[..start + 1] }

test "neither of two plots is flattened, wherever they start and whichever way they run" {
  fence: List<Pair> = [(0.0, 0.0), (0.0, 2.0), (0.0, 5.0), (0.0, 6.0)]
  west = ring_from(fence + [(-4.0, 6.0), (-4.0, 3.0), (-4.0, 0.0)], each(0..7))
  east = ring_from(fence + [(2.0, 6.0), (5.0, 6.0), (5.0, 0.0)], each(0..7))
  expect_no_ring_flattened([west, east], [])
  expect_no_ring_flattened([west, east.reversed()], [])
}

test "rings along a shore keep no more than the slow way's do" (seed: u32) {
  expect_slow_with_random_pins(made_up.shore(seed), seed, [0, 10, 30])
}
