import ./rig { Pose }

fn Town.mount(edit self, who: Name, lens: Lens, tower: Int, height: Int, tilt: Int) {
  @handle_lens(who, lens, :mount(Pose { tower, height, tilt }))
}

fn Town.pass(edit self, ticks: Int) -> List<Event> {
  var events = List<Event>()
  for _ in 0..ticks { events += @advance() }
  events
}

test "with no lenses, the days go by and nothing grows" {
  var town = Town()
  expect town.pass(2 * sun.day_ticks) == [:sunset(0, 0), :sunrise, :sunset(0, 0), :sunrise]
}

test "a lit garden gives a basket, which counts toward the town's best day" {
  var town = Town()
  town.mount("ann", :a, 1, 30, 66)
  events = town.pass(sun.day_ticks)
  expect events.has(:harvest(:holly, ["ann"])) and events.has(:sunset(1, 0))
  expect town.baskets_today == 0 and town.best_day == 1
}

test "a garden under a scorched roof loses its crop, and grows nothing until that's mended" {
  var town = Town()
  town.mount("ann", :k, 2, 28, 43)
  expect town.pass(15) == [:roof(:moss, :smoking), :roof(:moss, :scorched)]

  town.handle_lens("ann", :k, :unmount)
  town.mount("ann", :a, 3, 30, 70)
  for _ in 0..sun.day_ticks - 1 {
    _ = town.advance()
    expect town.gardens[Int(Home.moss)].grown == 0
  }

  expect town.advance() == [:roof(:moss, :mended)] and town.gardens[Int(Home.moss)].grown == 3
}

test "the town feasts once a day when every garden thrives" {
  var town = Town()
  town.mount("ann", :a, 5, 34, 78)
  town.mount("ann", :b, 3, 33, 54)
  town.mount("ann", :c, 4, 25, 46)
  town.mount("ann", :d, 1, 23, 65)
  town.mount("bo", :e, 5, 25, 12)
  town.mount("bo", :f, 3, 15, 72)
  town.mount("bo", :h, 6, 16, 67)
  town.mount("bo", :i, 4, 17, 43)
  town.mount("cy", :j, 4, 34, 37)
  town.mount("cy", :k, 6, 25, 47)
  town.mount("cy", :l, 2, 33, 55)
  events = town.pass(2 * sun.day_ticks)
  expect events.count(event => event is :feast) == 2
  expect not events.any(event => event is :roof(_, _))
}
