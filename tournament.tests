test "a tournament with no entries has no winner" {
  expect Tournament.new(each(0..4)).winner() is none
}

test "the lowest slot wins a tie, whatever the tree's shape" {
  size = each(1..20)
  area = each(0.0, F64.infinity())
  var tournament = Tournament.new(size)
  for slot in reverse 0..size { tournament.put(slot, area) }
  for slot in 0..size {
    expect tournament.winner() == Entry { area, slot }
    tournament.remove(slot)
  }

  expect tournament.winner() is none
}

// There are few slots and few areas, so that steps often meet and areas often tie.
type Slot = Int where 0 <= it < 11
type Step = put(Slot, Level) | remove(Slot) | remove_winner

table Level | area: F64 {
  flat      | 0.0
  small     | 0.5
  large     | 7.0
  infinite  | F64.infinity()
}

test "the winner is the one that a search from the start finds" (steps: List<Step>) {
  var tournament = Tournament.new(11), areas = List<F64?>.filled(11, none)
  for step in steps {
    match step {
      :put(slot, level) => {
        tournament.put(slot, level.area)
        areas[slot] = level.area
      }
      :remove(slot) => {
        tournament.remove(slot)
        areas[slot] = none
      }
      :remove_winner => if tournament.winner() is some(winner) {
        tournament.remove(winner.slot)
        areas[winner.slot] = none
      }
    }

    expect tournament.winner() == first_smallest(areas)
  }
}

fn first_smallest(areas: [F64?]) -> Entry? {
  var best: Entry? = none
  for slot, entered in areas {
    area = entered else continue
    if best is some(other) and other.area <= area { continue }
    best = Entry { area, slot }
  }

  best
}
