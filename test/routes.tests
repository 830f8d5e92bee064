import random
import ./helpers/made_up { there_and_back }
import ./helpers/queries { expect_budget, expect_slow_with_random_pins, expect_tolerance }
import ./helpers/spots { Spot, Spots, at, ranked }

const inf = F64.infinity()

const one_way: List<Spot> = [at(0, 0), at(1, 1), at(2, 0), at(3, 3), at(4, 0)]
const round_trip = there_and_back(one_way)

test "a round trip and a one-way route lose their road's places together" {
  drawing = ranked([round_trip, one_way])
  expect_budget(drawing, each(13, 11), [[0, 2, 3, 4, 5, 6, 8], [0, 2, 3, 4]])
  expect_budget(drawing, each(10, 0), [[0, 3, 4, 5, 8], [0, 3, 4]])
  expect drawing.effective_areas()
    == [[inf, 1.0, 3.0, inf, inf, inf, 3.0, 1.0, inf], [inf, 1.0, 3.0, inf, inf]]
  expect drawing.fewest_points() == 8
}

test "a pin on the way back keeps that place on the way out too" {
  var pinned = round_trip
  pinned[7].is_pinned = true
  expect_budget(ranked([pinned, one_way]), 0, [[0, 1, 4, 7, 8], [0, 1, 4]])
}

test "two round trips keep their far end" {
  drawing = ranked([round_trip, round_trip])
  expect_budget(drawing, 17, List.filled(2, [0, 2, 3, 4, 5, 6, 8]))
  expect_budget(drawing, 0, List.filled(2, [0, 3, 4, 5, 8]))
  expect drawing.effective_areas() == List.filled(2, [inf, 1.0, 3.0, inf, inf, inf, 3.0, 1.0, inf])
  expect drawing.fewest_points() == 10
}

test "three routes share a road that forks" {
  road: List<Spot> = [at(0, 0), at(1, 1), at(2, 0), at(3, 0)]
  drawing = ranked([road + [at(5, 2), at(6, 5)], road + [at(5, -1), at(6, -5)], road.reversed()])
  expect drawing.effective_areas()
    == [[inf, 1.5, 0.5, inf, 2.0, inf], [inf, 1.5, 0.5, inf, 3.5, inf], [inf, 0.5, 1.5, inf]]
  expect_budget(drawing, 15, [[0, 1, 3, 4, 5], [0, 1, 3, 4, 5], [0, 2, 3]])
  expect_budget(drawing, 12, [[0, 3, 4, 5], [0, 3, 4, 5], [0, 3]])
  expect_tolerance(drawing, 2.0, [[0, 3, 4, 5], [0, 3, 4, 5], [0, 3]])
  expect drawing.fewest_points() == 8
}

test "a second lap loses a shared place along with the first" {
  drawing = ranked([
    [at(0, 0), at(2, -1), at(4, 0), at(4, 4), at(0, 0), at(2, -1), at(4, 0)],
    [at(0, 0), at(2, -1), at(4, 0)],
  ])

  expect_budget(drawing, 9, [[0, 2, 3, 4, 6], [0, 2]])
  expect_budget(drawing, 0, [[0, 2, 4, 6], [0, 2]])
  expect drawing.effective_areas() == [[inf, 2.0, inf, 8.0, inf, 2.0, inf], [inf, 2.0, inf]]
  expect drawing.fewest_points() == 6
}

test "a round trip on a straight road stops at five points, since a step would leave it three" {
  straight = List.filled_by(5, i => at(i, 0))
  expect_budget(ranked([straight, there_and_back(straight)]), 0, [[0, 3, 4], [0, 3, 4, 5, 8]])
}

fn long_road() -> List<Spot> {
  List.filled_by(1000, i => Spot { ..at(i, 0), y: F64(i).sin() })
}

test "two routes on a road of 1,000 points meet a budget of 200, and both reach its end" {
  drawing = ranked([there_and_back(long_road()), long_road()])
  kept = drawing.indices_by_budget(200)
  expect kept.map(indices => indices.size) == [133, 67]
  expect kept.all(indices => indices.has(999))
  expect drawing.fewest_points() == 8
}

// This needs no slow way. Each bus comes from its own depot, so that none is a ring, and the road
// is drawn too, so that every stop is shared.
test "a stop only has to stay if a bus starts, ends, turns or waits there" (seed: u32) {
  var rng = random.new(seed), lines = Spots()
  road = List.filled_by(60, i => at(i, rng.below(9)))
  var needed: List<Spot> = [road[0], road[road.size - 1]]
  for bus in 0..rng.between(1, 4) {
    (depot, stops) = (at(bus, -1), made_up.journey(edit rng, road.size))
    lines.push([depot] + stops.map(stop => road[stop]))
    needed.push(depot)
    for i, stop in stops {
      is_passed = 0 < i < stops.size - 1 and (stops[i + 1] - stops[i - 1]).abs() == 2
      if not is_passed { needed.push(road[stop]) }
    }
  }

  lines.insert(rng.between(0, lines.size), road)
  expect ranked(lines).by_budget(0) == lines.map(line => line.filter(spot => needed.has(spot)))
}

test "routes that turn, wait and lap match the slow way, with pins or without" (seed: u32) {
  expect_slow_with_random_pins(made_up.transit_map(seed), seed, [0, 3])
}

test "a round trip that's alone loses its far end first, unless its tip is pinned" {
  var route = there_and_back(long_road())
  expect ranked([route]).by_budget(200)[0].map(spot => spot.x).max() == 99.0

  route[999].is_pinned = true
  kept = ranked([route]).indices_by_budget(200)[0]
  expect kept.size == 200 and kept.has(999)
}

test "a copy of a road that lacks or repeats points raises the fewest possible" {
  road = long_road()
  expect ranked([road, List.filled_by(500, i => road[2 * i])]).fewest_points() == 1001

  var halting = List.filled_by(1100, i => road[i * 10 / 11])
  expect ranked([road, halting]).fewest_points() == 302
  halting.dedup()
  expect ranked([road, halting]).fewest_points() == 4
}
