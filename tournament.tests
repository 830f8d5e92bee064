test "a tournament with no entries has no winner" {
  expect Tournament.new(each(0..4)).winner() is none
}

test "the lowest vertex wins a tie, whatever the tree's shape" {
  size = each(1..20)
  area = each(0.0, F64.infinity())
  var tournament = Tournament.new(size)
  for vertex in reverse 0..size { tournament.put(vertex, area) }
  for vertex in 0..size {
    expect tournament.winner() == Entry { area, vertex }
    tournament.remove(vertex)
  }

  expect tournament.winner() is none
}

// There are few vertices and few areas, so that steps often meet and areas often tie.
type Vertex = Int where 0 <= it < 11
type Step = put(Vertex, Level) | remove(Vertex) | remove_winner

table Level | area: F64 {
  flat      | 0.0
  small     | 0.5
  large     | 7.0
  infinite  | F64.infinity()
}

test "the winner is the one that a search from the start finds" (steps: List<Step>) {
  var tournament = Tournament.new(11), areas = List<F64?>.filled(11, none)
  for step in steps {
    match step {
      :put(vertex, level) => {
        tournament.put(vertex, level.area)
        areas[vertex] = level.area
      }
      :remove(vertex) => {
        tournament.remove(vertex)
        areas[vertex] = none
      }
      :remove_winner => if tournament.winner() is some(winner) {
        tournament.remove(winner.vertex)
        areas[winner.vertex] = none
      }
    }

    expect tournament.winner() == first_smallest(areas)
  }
}

fn first_smallest(areas: [F64?]) -> Entry? {
  var best: Entry? = none
  for vertex, slot in areas {
    area = slot else continue
    if best is some(other) and other.area <= area { continue }
    best = Entry { area, vertex }
  }

  best
}
