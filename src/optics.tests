import ./geometry { degree, Point, yard }
import ./lenses { Tilt }

fn point(x: Int, y: Int) -> Point { Point { x: x * yard, y: y * yard } }

fn lens_at(lens: Lens, x: Int, y: Int, tilt: Tilt) -> (Segment, Surface) {
  glass = Glass { lens, middle: point(x, y), tilt }
  (glass.segment(), :lens(glass))
}

fn wall_at(x: Int) -> (Segment, Surface) {
  (Segment { a: point(x, -50), b: point(x, 50) }, :wall(:ivy))
}

fn level_ray(y: Int) -> Ray { Ray { from: point(0, y), heading: 0 } }

// Where level rays at these heights land on a wall 29 yards behind a lens, to the nearest yard.
fn landings(lens: Lens, tilt: Tilt, heights: [Int]) -> List<Int> {
  scene = Scene.of([lens_at(lens, 10, 0, tilt), wall_at(39)])
  heights.map(y => {
    hit = scene.follow(level_ray(y), 100)[1].hit else panic("it missed the wall")
    (scene.segments[1].point_at(hit.crossing).y + yard / 2).floor_div(yard)
  })
}

expect landings(:a, 0, [3, 0, -3]) == [3, 0, -3]
expect landings(:a, 45, [0]) == [-29]
expect landings(:a, -45, [0]) == [29]
expect landings(:c, 0, [3, 0, -3]) == [0, 0, 0]
expect landings(:e, 0, [3, 0, -3]) == [7, 0, -7]

test "a ray goes from lens to lens, and each keeps a tenth" {
  scene = Scene.of([wall_at(40), lens_at(:b, 20, -10, -30), lens_at(:a, 10, 0, 45)])
  legs = scene.follow(level_ray(0), 100)
  expect legs.map(leg => leg.hit?.index else -1) == [2, 1, 0]
  expect legs.map(leg => leg.power) == [100, 90, 81]
  expect legs.map(leg => leg.ray.heading) == [0, 45 * degree, 15 * degree]
}

test "an obstacle shades the lens behind it" {
  scene = Scene.of([lens_at(:a, 10, 0, 45), wall_at(5)])
  expect scene.follow(level_ray(0), 100).map(leg => scene.end_of(leg)) == [:wall(:ivy)]
}

test "a faint ray ends inside a lens" {
  scene = Scene.of([lens_at(:a, 10, 0, 0), lens_at(:b, 20, 0, 0), wall_at(40)])
  expect scene.follow(level_ray(0), 2).map(leg => leg.power) == [2, 1]
}
