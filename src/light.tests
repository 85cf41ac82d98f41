import ./geometry { Point }
import ./lenses { Glass }
import ./seasons
import ./valley

test "without lenses, no sun reaches a garden or a roof" {
  tick = each(0..seasons.winter_days * sun.day_ticks)
  tally = shine(Scene.of(valley.terrain), sun.at(tick)).tally
  expect tally.delivered() == 0 and tally.roofs.sum() == 0
  expect (tally.lost > 0) == not sun.is_night(tick)
}

test "a small lens drops its beam on the garden below" {
  // At noon the sun is 15 degrees up, so this sends it straight down on the middle of Ivy's garden.
  // Seen from the sun the lens is 2 yards wide, which is 8 rays, and the beam is nearly 4.
  glass = Glass { lens: :g, middle: Point { x: 2_400, y: 3_000 }, tilt: 75 }
  parts: List<(geometry.Segment, Surface)> = [(glass.segment(), :lens(glass))]
  tally = shine(Scene.of(valley.terrain + parts), sun.at(24)).tally
  expect tally.gardens == [0, 8 * 90, 0, 0, 0, 0]
  expect tally.glass == 8 * 10
  expect tally.entered == 137 * 100
}

test "the sun's rays begin below the ridge's top, and reach above every place for a lens" {
  tick = sun.sunrise_on(each(1..=seasons.winter_days)) + each(0..sun.daylight_ticks)
  rays = (sun.at(tick) else panic("it's daytime")).rays()
  scene = Scene.of(valley.terrain)
  expect scene.end_of(scene.follow(rays[0], 1)[0]) == :ridge

  top = valley.point_on(valley.tower_count, valley.max_height)
  expect rays[rays.size - 1].distance_left_of(top) > Lens.l.width * geometry.yard / 2
}
