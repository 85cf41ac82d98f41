// Where everything stands. Measures here are in yards.
import ./geometry { Point, Segment, yard }
import ./homes { Home }
import ./optics { Surface }

pub const width = 76

// Each plot has a garden, then a house, and then a yard of bare ground for the next tower.
const first_plot = 10
const plot_width = 11
pub const garden_width = 6
const house_width = 4
const eaves_height = 2
const roof_height = 4

pub fn garden_start(home: Home) -> Int { first_plot + plot_width * Int(home) }

pub fn house_start(home: Home) -> Int { garden_start(home) + garden_width }

// The towers are open frames, which cast no shade. A lens's height is that of its middle.
pub const tower_count = 6
pub const min_height = 12
pub const max_height = 34
pub type Tower = Int where 1 <= it <= tower_count
pub type Height = Int where min_height <= it <= max_height

// A tower stands in the middle of the yard that begins here.
pub fn tower_column(tower: Tower) -> Int { first_plot + plot_width * (tower - 1) - 1 }

pub fn point_on(tower: Tower, height: Height) -> Point {
  Point { x: tower_column(tower) * yard + yard / 2, y: height * yard }
}

// The ridge's outline, from left to right.
const ridge: List<(Int, Int)> = [(0, 23), (2, 26), (3, 14), (7, 0)]

// This takes hundredths of a yard.
pub fn is_in_ridge(x: Int, y: Int) -> Bool {
  right = ridge.find_where(corner => x < corner.0 * yard) else return false
  if right == 0 { return false }
  (a, b) = (point(ridge[right - 1]), point(ridge[right]))
  (y - a.y) * (b.x - a.x) <= (b.y - a.y) * (x - a.x)
}

// All that never moves.
pub const terrain: List<(Segment, Surface)> = ridge_parts() + Home.all.flat_map(plot_parts)

fn ridge_parts() -> List<(Segment, Surface)> {
  slopes = List.filled_by(ridge.size - 1, i => part(ridge[i], ridge[i + 1], :ridge))
  slopes + [part(ridge[ridge.size - 1], (first_plot, 0), :ground)]
}

fn plot_parts(home: Home) -> List<(Segment, Surface)> {
  (start, left) = (garden_start(home), house_start(home))
  right = left + house_width
  peak = (left + house_width / 2, roof_height)
  [
    part((start, 0), (left, 0), :garden(home)),
    part((left, eaves_height), peak, :roof(home)),
    part(peak, (right, eaves_height), :roof(home)),
    part((left, 0), (left, eaves_height), :wall(home)),
    part((right, 0), (right, eaves_height), :wall(home)),
    part((right, 0), (start + plot_width, 0), :ground),
  ]
}

fn part(a: (Int, Int), b: (Int, Int), surface: Surface) -> (Segment, Surface) {
  (Segment { a: point(a), b: point(b) }, surface)
}

fn point(yards: (Int, Int)) -> Point { Point { x: yards.0 * yard, y: yards.1 * yard } }
