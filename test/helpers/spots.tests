// Ranks drawings whose points may be pinned, for the other tests.

import polyline { RankedDrawing }
import ./slow_drawing { Lines }

pub data Spot { x: F64, y: F64, is_pinned: Bool }

pub type Spots = List<List<Spot>>

pub fn at(x: Int, y: Int) -> Spot { Spot { x: F64(x), y: F64(y), is_pinned: false } }
pub fn pin(x: Int, y: Int) -> Spot { Spot { ..at(x, y), is_pinned: true } }

pub fn ranked(lines: Spots) -> RankedDrawing<Spot> {
  polyline.rank_drawing(lines, spot => (spot.x, spot.y), spot => spot.is_pinned)
}

pub fn ranked_with(lines: Lines, pinned: [(Size, Size)]) -> RankedDrawing<Spot> {
  var spots = lines.map(line => line.map(((x, y)) => Spot { x, y, is_pinned: false }))
  for (line, index) in pinned { spots[line][index].is_pinned = true }
  ranked(spots)
}
