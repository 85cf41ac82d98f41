import ./rig { Pose }

expect event(Town(), :supper(:hungry(1))) == "The town goes hungry, 1 basket short."

test "the outlook lists the roofs in order from the ridge" {
  var town = Town()
  town.handle_lens("ann", :d, :mount(Pose { tower: 3, height: 34, tilt: 64 }))
  town.handle_lens("ann", :a, :mount(Pose { tower: 1, height: 30, tilt: 66 }))
  town.handle_lens("ann", :c, :mount(Pose { tower: 5, height: 34, tilt: 64 }))
  for _ in 0..100 { _ = town.advance() }
  expect event(town, :outlook)
    == "Tomorrow will be frosty. As the lenses stand, expect smoke at Holly, Moss and Sloe."
}
