fn segment(ax: Coordinate, ay: Coordinate, bx: Coordinate, by: Coordinate) -> Segment {
  Segment { a: Point { x: ax, y: ay }, b: Point { x: bx, y: by } }
}

fn ray_at(degrees: Int) -> Ray {
  Ray { from: Point { x: 0, y: 0 }, heading: heading_of(degrees * degree) }
}

expect step_toward(0) == Step { x: 10_000, y: 0 }
expect step_toward(30 * degree) == Step { x: 8_660, y: -5_000 }
expect step_toward(heading_of(-90 * degree)) == Step { x: 0, y: 10_000 }

expect ray_at(0).distance_left_of(Point { x: 900, y: -200 }) == 200
expect ray_at(180).distance_left_of(Point { x: -900, y: -200 }) == -200

test "a ray hits the nearest segment in front of it, wherever that is in the list" {
  // The long slanted one begins first and has the nearer middle, but is crossed later.
  slanted = segment(-900, 1_500, 700, -100)
  upright = segment(500, -100, 500, 100)
  behind = segment(-100, -100, -100, 100)
  expect ray_at(0).first_hit([slanted, behind, upright], none)?.index == 2
  expect ray_at(0).first_hit([upright, behind, slanted], none)?.index == 0
  expect ray_at(0).first_hit([upright, behind, slanted], 0)?.index == 2
  expect ray_at(180).first_hit([upright, behind, slanted], none)?.index == 1
  expect ray_at(90).first_hit([upright, behind, slanted], none) is none
}

test "a ray can't slip through a corner, and passes a segment that's edge-on" {
  corner = [segment(0, -300, 300, -300), segment(300, -300, 300, 0)]
  hit = ray_at(45).first_hit(corner, none) else panic("it slipped through")
  expect hit.index == 0 and corner[0].point_at(hit.crossing) == Point { x: 300, y: -300 }
  expect ray_at(0).crossing(segment(100, 0, 200, 0)) is none
}

test "the point of a crossing is on the ray, but for rounding" (ray: Ray, target: Segment) {
  crossing = ray.crossing(target) else return
  expect ray.distance_left_of(target.point_at(crossing)).abs() <= 1
}
