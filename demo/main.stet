// Prints an SVG picture of a made-up island. Its coast is ranked once, and then drawn by three
// budgets and by the tolerances of three zoom levels.
import markup
import math { tau }
import polyline
import random

// The demo's own point type. It's in kilometres from the island's centre.
data Place { east: F64, north: F64 }

// Each panel is a square of this many pixels, with one pixel to a kilometre.
const panel_size = 300

// Starts from a hexagon, and keeps bending each stretch of coast at its middle.
fn island() -> List<Place> {
  var rng = random.new(7)
  var coast = List.filled_by(6, i => {
    angle = tau * F64(i) / 6.0
    Place { east: 95.0 * angle.cos(), north: 95.0 * angle.sin() }
  })

  coast.push(coast[0])
  for _ in 0..10 {
    var finer: List<Place> = [coast[0]]
    for i in 1..coast.size {
      finer.extend([bend(coast[i - 1], coast[i], 0.6 * rng.float() - 0.3), coast[i]])
    }

    coast = finer
  }

  coast
}

fn bend(from: Place, to: Place, amount: F64) -> Place {
  Place {
    east: (from.east + to.east) / 2.0 - amount * (to.north - from.north),
    north: (from.north + to.north) / 2.0 + amount * (to.east - from.east),
  }
}

fn panel(column: Int, row: Int, title: Str, coast: [Place]) -> Html {
  corners = coast.map(place => "{place.east.to_fixed(1)},{(-place.north).to_fixed(1)}").join(" ")
  centre = "translate({column * panel_size + panel_size / 2} {row * panel_size + panel_size / 2})"
  """
    <g transform="{centre}">
      <polyline points="{corners}" fill="#e4dbb4" stroke="#28506b" stroke-linejoin="round"/>
      <text y="138" text-anchor="middle">{title}: {coast.size} points</text>
    </g>
    """
}

fn main() {
  coast = polyline.rank(island(), place => (place.east, place.north))

  var panels = List<Html>()
  for column, budget in [12, 60, 600] {
    panels.push(panel(column, 0, "Budget {budget}", coast.by_budget(budget)))
  }

  // A map that shows this many kilometres in a pixel can drop what covers less than one.
  for column, kilometres in [10.0, 3.0, 1.0] {
    tolerance = kilometres * kilometres
    panels.push(panel(column, 1, "Tolerance {tolerance} km²", coast.by_tolerance(tolerance)))
  }

  picture: Html = """
    <svg xmlns="http://www.w3.org/2000/svg" width="{3 * panel_size}" height="{2 * panel_size}" font-family="sans-serif" font-size="14">
      <rect width="100%" height="100%" fill="#d3e8f2"/>
      {panels}
    </svg>
    """

  Console.print(picture.xml())
}
