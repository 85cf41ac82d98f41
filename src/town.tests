import ./geometry { Point, Segment }
import ./rig { Pose }

fn Town.mount(edit self, who: Name, lens: Lens, tower: Int, height: Int, tilt: Int) {
  @handle_lens(who, lens, :mount(Pose { tower, height, tilt }))
}

// Mounts each lens that fits, in the name of its own letter, so that nobody's hands are ever full.
pub fn mount_all(edit town: Town, poses: [(Lens, Pose)]) {
  for (lens, pose) in poses {
    town.handle_lens(lens.name, lens, :mount(pose)) catch :would_touch(_) {}
  }
}

pub fn town_with(poses: [(Lens, Pose)]) -> Town {
  var town = Town()
  mount_all(edit town, poses)
  town
}

// Makes it as it would be read, if it had been saved before there was weather.
pub fn backdate(edit town: Town) { town.predates_weather = true }

fn Town.pass(edit self, ticks: Int) -> List<Event> {
  var events = List<Event>()
  for _ in 0..ticks { events += @advance() }
  events
}

test "with no lenses, the days go by and nothing grows" {
  var town = Town()
  for left in [8, 4] {
    expect town.pass(sun.day_ticks) == [:sunset(0, 0), :supper(:full(4, left)), :outlook, :sunrise]
  }
}

test "a lit garden gives a basket, which counts toward the town's best day" {
  var town = Town()
  town.mount("ann", :a, 1, 30, 66)
  events = town.pass(sun.day_ticks)
  expect events.has(:harvest(:holly, ["ann"])) and events.has(:sunset(1, 0))
  expect town.baskets_today == 0 and town.best_day == 1
}

test "a basket goes into the larder as it's picked" {
  var town = Town()
  town.mount("ann", :a, 1, 30, 66)
  while town.advance().is_empty() { expect town.larder.baskets() == 12 }
  expect town.baskets_today == 1 and town.larder.baskets() == 13 and not sun.is_night(town.tick)
}

test "a new winter changes the larder at its first sunrise, and leaves the rest of the town alone" {
  var town = Town()
  town.mount("ann", :a, 1, 30, 66)
  _ = town.pass(12 * sun.day_ticks - 1)
  night = copy town
  expect night.larder.hungry_nights > 0 and night.gardens[0].grown > 0 and night.best_day > 0

  expect town.advance() == [:sunrise, :winter_begins] and town.larder == Larder()
  expect town.rig.mounts == night.rig.mounts and town.gardens == night.gardens
  expect town.best_day == night.best_day
}

test "a garden under a scorched roof loses its crop, and grows nothing until that's mended" {
  var town = Town()
  town.mount("ann", :k, 2, 28, 43)
  expect town.pass(15) == [:roof(:moss, :smoking), :roof(:moss, :scorched)]

  town.handle_lens("ann", :k, :unmount)
  town.mount("ann", :a, 3, 30, 70)
  for _ in 0..sun.day_ticks - 1 {
    _ = town.advance()
    expect town.gardens[Int(Home.moss)].grown == 0
  }

  expect town.advance() == [:roof(:moss, :mended)] and town.gardens[Int(Home.moss)].grown == 3
}

test "moves that leave a roof in too much light don't put off its scorching" {
  var town = Town(), events = List<Event>()
  town.mount("ann", :k, 2, 28, 43)
  for _ in 0..14 {
    for tilt in [44, 43] { town.handle_lens("ann", :k, :tilt(tilt)) }
    events += town.advance()
  }

  town.mount("bo", :g, 6, 12, 0)
  expect events + town.advance() == [:roof(:moss, :smoking), :roof(:moss, :scorched)]
}

test "the town feasts once a day when every garden thrives" {
  var town = Town()
  town.mount("ann", :a, 5, 34, 78)
  town.mount("ann", :b, 3, 33, 54)
  town.mount("ann", :c, 4, 25, 46)
  town.mount("ann", :d, 1, 23, 65)
  town.mount("bo", :e, 5, 25, 12)
  town.mount("bo", :f, 3, 15, 72)
  town.mount("bo", :h, 6, 16, 67)
  town.mount("bo", :i, 4, 17, 43)
  town.mount("cy", :j, 4, 34, 37)
  town.mount("cy", :k, 6, 25, 47)
  town.mount("cy", :l, 2, 33, 55)

  // Day 2 is too hazy for one.
  for feasts in [1, 0, 1] {
    events = town.pass(sun.day_ticks)
    expect events.count(event => event is :feast) == feasts
    expect not events.any(event => event is :roof(_, _))
  }
}

// ## Checks on any arrangement, which use none of the tracing code's own arithmetic

// How far a point is to one side of a line, in hundredths of a yard.
fn offset(line: Segment, point: Point) -> F64 {
  (x, y) = (F64(line.b.x - line.a.x), F64(line.b.y - line.a.y))
  (x * F64(point.y - line.a.y) - y * F64(point.x - line.a.x)) / (x * x + y * y).sqrt()
}

// Whether the ends of `other` are on opposite sides of `line`, by more than rounding explains.
fn straddles(line: Segment, other: Segment) -> Bool {
  (a, b) = (offset(line, other.a), offset(line, other.b))
  min(a, b) < -2.0 and max(a, b) > 2.0
}

test "no ray passes through anything, and each home gets what lands on it" (
  poses: List<(Lens, Pose)>,
  tick: u16,
) {
  light = town_with(poses).light_at(tick)
  var gardens = [0; 6], roofs = [0; 6]
  for path in light.paths {
    for leg in path {
      hit = leg.hit else continue
      end = light.scene.segments[hit.index].point_at(hit.crossing)
      stretch = Segment { a: leg.ray.from, b: end }
      expect not light.scene.segments.any(it => straddles(stretch, it) and straddles(it, stretch))

      // A garden takes the first six yards of an 11-yard plot, and a roof is 2 to 4 yards up.
      match light.scene.surfaces[hit.index] {
        :garden(home) => {
          expect end.y == 0 and 0 <= end.x - 1_000 - 1_100 * Int(home) <= 600
          gardens[Int(home)] += leg.power
        }
        :roof(home) => {
          expect 200 <= end.y <= 400 and 600 <= end.x - 1_000 - 1_100 * Int(home) <= 1_000
          roofs[Int(home)] += leg.power
        }
        else => {}
      }
    }
  }

  for i in 0..6 {
    expect light.tally.gardens[i] == gardens[i] and light.tally.roofs[i] == roofs[i]
  }

  expect light.tally.lost
    == light.paths.sum(path => path.sum(leg => if leg.hit is none { leg.power } else { 0 }))
}

test "hooding a lens never adds light to a garden or a roof" (
  poses: List<(Lens, Pose)>,
  lens: Lens,
  tick: u16,
) {
  var town = town_with(poses)
  before = town.light_at(tick).tally
  town.handle_lens(lens.name, lens, :hood) catch :not_mounted {}

  after = town.light_at(tick).tally
  for i in 0..6 {
    expect after.gardens[i] <= before.gardens[i] and after.roofs[i] <= before.roofs[i]
  }
}
