import ./test/helpers/made_up
import ./test/helpers/slow_drawing { Lines, Pair }

fn schedule_of(lines: Lines) -> Schedule {
  pins = lines.map(line => line.map(_ => false))
  Schedule.of(lines.map(line => line.map(((x, y)) => Point { x, y })), pins)
}

fn expect_slow_steps(lines: Lines) {
  Schedule { steps, areas } = schedule_of(lines)
  history = slow_drawing.history(lines, slow_drawing.grid_area)
  expect areas.size == history.stages.size - 1
  expect steps.map(line => line.map(step => areas.get(step) else F64.infinity())) == history.areas
  for count, stage in history.stages {
    for line, left in stage {
      expect every index, step in steps[line] { left.has(index) == (step >= count) }
    }
  }
}

test "a step that a ring forbids is passed over, and isn't counted" {
  // The ring keeps (9, 0), whose area is 4.5, and the other line then loses an area of 6.
  schedule = schedule_of([
    [(0.0, 0.0), (9.0, 0.0), (0.0, 1.0), (0.0, 0.0)],
    [(0.0, 5.0), (1.0, 11.0), (2.0, 5.0)],
  ])

  expect schedule.areas == [6.0] and schedule.steps[1] == [no_step, 0, no_step]
}

test "a closed line of three points isn't a ring" {
  expect schedule_of([[(0.0, 0.0), (1.0, 1.0), (0.0, 0.0)]]).steps == [[no_step, 0, no_step]]
}

test "a line that starts at 0 and ends at -0 is a ring" {
  expect schedule_of([[(0.0, 0.0), (1.0, 0.0), (0.0, 1.0), (-0.0, -0.0)]]).areas.is_empty()
}

test "a ring holds a border that an earlier line leads, once it's down to four points" {
  coast: List<Pair> = [(0.0, 0.0), (1.0, 2.0), (3.0, 5.0), (9.0, 5.0), (9.0, 0.0)]
  schedule = schedule_of([coast, coast + [(0.0, 0.0)]])
  expect schedule.steps[0] == [no_step, 0, 1, no_step, no_step]
  expect schedule.steps[1] == schedule.steps[0] + [no_step]
}

test "it matches the slow way on tangles of borders and rings" (seed: u32) {
  for offset in 0..20 { expect_slow_steps(made_up.tangle(seed *% 20 +% u32(offset))) }
}

test "it matches the slow way for a ring and every line of up to five of its corners" {
  ring: List<Pair> = [(0.0, 0.0), (2.0, 0.0), (3.0, 1.0), (2.0, 2.0), (0.0, 2.0), (0.0, 0.0)]
  for size in 0..=5 {
    for code in 0..5.pow(size) {
      line = List.filled_by(size, i => ring[code / 5.pow(i) % 5])
      expect_slow_steps([ring, line])
      expect_slow_steps([line, ring])
    }
  }
}

test "it matches the slow way on rings that are nearly flat" (seed: u32) {
  for offset in 0..10 { expect_slow_steps(made_up.shore(seed *% 10 +% u32(offset))) }
}

// Where points repeat, a ring can be far from flat though none of its vertices has any area.
test "it matches the slow way for every ring of seven points on four places, three in a row" {
  choices: List<Pair> = [(0.0, 0.0), (1.0, 0.0), (3.0, 0.0), (1.0, 1.0)]
  start = choices[each(0..4)]
  for code in 0..4.pow(5) {
    expect_slow_steps([[start] + List.filled_by(5, i => choices[code / 4.pow(i) % 4]) + [start]])
  }
}
