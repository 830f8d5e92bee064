#!/bin/sh
# Releases a program that calls everything in the package, with each kind of point. A user's release
# checks generic code again for their own types, so the package's own release can't stand in for it.
set -eu

package=$PWD
project=$(mktemp -d)
trap 'rm -rf "$project"' EXIT
cd "$project"
mkdir src
head -n 1 "$package/package.stet" > package.stet
stet add "$package" geo/polyline

cat > src/main.stet <<'END'
must only panic explicitly

import geo/polyline { RankedDrawing, RankedLine }

data Town { name: Text, east: F32, north: Int }
data Marker { label: Str, x: F64, y: F64 }
unique type Beacon { x: F64, y: F64 }

const hill: List<(F64, F64)> = [(0.0, 0.0), (1.0, 2.0), (2.0, 4.0), (3.0, -1.0), (4.0, 0.0)]

fn print_indices<P>(line: RankedLine<P>) {
  Console.print("{line.indices_by_budget(3)} {line.indices_by_tolerance(1.0)}")
  Console.print("{line.effective_areas()}")
}

fn print_all<P: Copy>(line: RankedLine<P>) {
  print_indices(line)
  Console.print("{line.by_budget(3).size} {line.by_tolerance(1.0).size}")
}

fn print_drawing_indices<P>(drawing: RankedDrawing<P>) {
  Console.print("{drawing.indices_by_budget(3)} {drawing.indices_by_tolerance(1.0)}")
  Console.print("{drawing.effective_areas()} {drawing.fewest_points()}")
}

fn print_drawing<P: Copy>(drawing: RankedDrawing<P>) {
  print_drawing_indices(drawing)
  Console.print("{(drawing.by_budget(3) + drawing.by_tolerance(1.0)).map(line => line.size)}")
}

fn main() {
  print_all(polyline.rank(hill, pair => pair))

  towns = hill.map(((x, y)) => Town { name: "Ash", east: F32(x), north: y.to_int_clamped(-9, 9) })
  print_all(polyline.rank(towns, town => (F64(town.east), F64(town.north))))

  markers = hill.map(((x, y)) => Marker { label: "peak", x, y })
  print_all(polyline.rank(markers, marker => (marker.x, marker.y)))

  beacons = hill.map(((x, y)) => Beacon { x, y })
  print_indices(polyline.rank(beacons, beacon => (beacon.x, beacon.y)))

  // A closure that keeps state doesn't give the same answer twice.
  var time = 0.0
  print_all(polyline.rank(hill.map(pair => pair.1), height => {
    time += 1.0
    (time, height)
  }))

  print_drawing(polyline.rank_drawing([hill], pair => pair))
  print_drawing(polyline.rank_drawing([towns], town => (F64(town.east), F64(town.north))))
  print_drawing(polyline.rank_drawing([markers], marker => (marker.x, marker.y)))

  chain = hill.map(((x, y)) => Beacon { x, y })
  print_drawing_indices(polyline.rank_drawing([chain], beacon => (beacon.x, beacon.y)))

  print_drawing(polyline.rank_drawing([hill.map(pair => pair.1)], height => {
    time += 1.0
    (time, height)
  }))

  print_drawing(polyline.rank_drawing([hill], pair => pair, pair => polyline.never_pinned(pair)))

  // Each of these pins the second point, which would otherwise be the first to go.
  print_drawing(polyline.rank_drawing(
    [towns],
    town => (F64(town.east), F64(town.north)),
    town => town.north == 2,
  ))

  print_drawing(polyline.rank_drawing([markers], m => (m.x, m.y), is_pinned: m => m.x == 1.0))

  lights = hill.map(((x, y)) => Beacon { x, y })
  print_drawing_indices(polyline.rank_drawing([lights], b => (b.x, b.y), b => b.x == 1.0))

  var asked = 0
  print_drawing(polyline.rank_drawing([hill], pair => pair, _ => {
    asked = asked +% 1
    asked == 2
  }))
}
END

# A release only checks what the program reaches, so a new function has to be called above.
names=$(sed -En 's/^pub (inline )?fn ([[:alnum:]_]+\.)?([[:alnum:]_]+).*/\3/p' \
  "$package/polyline.stet" "$package/drawing.stet")
test -n "$names"
for name in $names; do
  grep -q "\.$name(" src/main.stet || { echo "the program doesn't call $name"; exit 1; }
done

stet release
out/main > printed.txt

indices='[0, 2, 4] [0, 2, 3, 4]
[Infinity, 0, 8, 3, Infinity]'
all="$indices
3 4"
printf '%s\n' "$all" "$all" "$all" "$indices" "$all" > expected.txt

indices='[[0, 2, 4]] [[0, 2, 3, 4]]
[[Infinity, 0, 8, 3, Infinity]] 2'
all="$indices
[3, 4]"
printf '%s\n' "$all" "$all" "$all" "$indices" "$all" "$all" >> expected.txt

indices='[[0, 1, 4]] [[0, 1, 2, 3, 4]]
[[Infinity, Infinity, 4, 3, Infinity]] 3'
all="$indices
[3, 5]"
printf '%s\n' "$all" "$all" "$indices" "$all" >> expected.txt
diff expected.txt printed.txt
