// Links each point that's left to its neighbours, so that removing one takes constant time.
//
// A slot is a point's position in one list of all the points. For a single line, that's its index.
// A drawing lays its lines end to end to make that list.

import ./tournament { Area }
import ./triangle { Point }

// The slots of a point's neighbours. The first and last slots are their own outer neighbours.
pub data Link { before: Size, after: Size }

pub fn link_all(size: Size) -> List<Link> {
  List.filled_by(size, slot => Link { before: max(slot - 1, 0), after: min(slot + 1, size - 1) })
}

// Joins a point's neighbours to each other, and returns them.
pub fn unlink(edit links: [Link], slot: Size) -> Link {
  proved require is_in_range(links, slot)

  link = links[slot]
  links[link.before].after = link.after
  links[link.after].before = link.before
  link
}

// Returns the area of the triangle that a point makes with its neighbours.
pub fn area_at(points: [Point], links: [Link], slot: Size) -> Area {
  proved require links.size == points.size and is_in_range(links, slot)

  triangle.area(points[links[slot].before], points[slot], points[links[slot].after])
}

spec fn is_in_range(links: [Link], slot: Size) -> Bool {
  slot < links.size and links[slot].before < links.size and links[slot].after < links.size
}
