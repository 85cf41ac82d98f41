import ./rig { Pose }
import ./town { town_with }

const expected: Str = embed "pictures/morning.txt"

test "the picture shows sunlight, a beam on a thriving garden, and a hooded lens" {
  var town = Town()
  town.handle_lens("ann", :c, :mount(Pose { tower: 2, height: 28, tilt: 50 }))
  town.handle_lens("ann", :g, :mount(Pose { tower: 5, height: 20, tilt: 0 }))
  town.handle_lens("ann", :g, :hood)
  expect "{draw(town, town.light())}\n" == expected
}

test "any arrangement fits an 80-column terminal" (poses: List<(Lens, Pose)>, tick: u16) {
  town = town_with(poses)
  lines = draw(town, town.light_at(tick)).lines()
  expect lines.size == 21 and lines.all(line => line.size < 80)
}
