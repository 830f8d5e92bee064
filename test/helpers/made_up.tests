// Makes up drawings and pins from a seed, of the kinds that are likeliest to go wrong.

import random
import ./slow_drawing { Lines, Pair }

// Makes up a drawing on a grid. Random points seldom make a border, so its lines also copy
// stretches of the earlier ones, in either direction, and half of them are closed.
pub fn tangle(seed: u32) -> Lines {
  var rng = random.new(seed), lines = Lines()
  reach = rng.between(1, 12)
  for _ in 0..rng.between(1, 6) {
    var line = List<Pair>()
    for _ in 0..rng.below(4) {
      if rng.below(3) > 0 and rng.choice(lines) is some(other) {
        stretch = other.first_items(rng.between(3, 12)).last_items(rng.between(3, 12))
        line.extend(if rng.below(2) == 0 { copy stretch } else { stretch.reversed() })
      } else {
        for _ in 0..rng.between(1, 6) {
          line.push((F64(rng.between(-reach, reach)), F64(rng.between(-reach, reach))))
        }
      }
    }

    if rng.below(2) == 0 and line.first() is some(start) { line.push(start) }
    lines.push(line)
  }

  rng.shuffle(edit lines)
  lines
}

// A tangle with most of its places moved onto one straight line, so that its rings are nearly flat.
// In half of these, places run together too, which makes repeated points and spikes.
pub fn shore(seed: u32) -> Lines {
  stride = if seed % 2 == 0 { 0.0 } else { 25.0 }
  tangle(seed / 2).map(line => line.map(((x, y)) => {
    along = x + stride * y
    is_inland = ((x + 2.0 * y) / 5.0).floor() * 5.0 == x + 2.0 * y
    (along, 3.0 * along + if is_inland { y } else { 0.0 })
  }))
}

// Makes up the numbers of the stops that a bus passes, on a road that has `stop_count` of them. It
// has up to four legs, and sometimes waits after one, which repeats a stop.
pub fn journey(edit rng: random.Rng, stop_count: Size) -> List<Int> {
  var here = rng.below(stop_count), stops: List<Int> = [here]
  for _ in 0..rng.between(1, 4) {
    target = rng.below(stop_count)
    while here != target {
      here += (target - here).sign()
      stops.push(here)
    }

    if rng.below(8) == 0 { stops.push(here) }
  }

  stops
}

// Makes up routes that go to and fro on one road. It may be straight, and it may be a circuit that
// they lap. Half of them come home the way that they went, which makes them rings.
pub fn transit_map(seed: u32) -> Lines {
  var rng = random.new(seed)
  (bend, laps) = (rng.below(4), rng.between(1, 3))
  road = List.filled_by(rng.between(3, 18 / laps), i => (F64(i), F64(rng.between(-bend, bend))))
  List.filled_by(rng.between(2, 3), _ => {
    route = journey(edit rng, laps * road.size).map(stop => road[stop % road.size])
    if rng.below(2) == 0 { route } else { there_and_back(route) }
  })
}

pub fn there_and_back<P: Copy>(points: [P]) -> List<P> { points + points.reversed()[1..] }

// Chooses about this percentage of a drawing's points, to be pinned.
pub fn pins(edit rng: random.Rng, lines: Lines, percent: Int) -> List<(Size, Size)> {
  every_point(lines).filter(_ => rng.below(100) < percent)
}

// Returns the line and the index of each point.
pub fn every_point(lines: Lines) -> List<(Size, Size)> {
  var points = List<(Size, Size)>()
  for line, pairs in lines {
    for index in 0..pairs.size { points.push((line, index)) }
  }

  points
}
