// Shines the sun on a scene, and keeps account of where all of its light goes.
import ./geometry
import ./homes { Home, home_count }
import ./lenses { Lens }
import ./optics { Leg, Scene, Surface }
import ./sun { Sun }

pub type Tally {
  pub readonly entered: Size = 0,
  pub readonly gardens: [Size; home_count] = [0; home_count],
  pub readonly roofs: [Size; home_count] = [0; home_count],
  pub readonly glass: Size = 0,  // lenses and their hoods
  pub readonly stone: Size = 0,  // the ridge, walls and bare ground
  pub readonly lost: Size = 0,   // what left the valley
}
  // The light delivered, absorbed and lost adds up to the light that entered.
  claim @gardens.sum() + @roofs.sum() + @glass + @stone + @lost == @entered

pub fn Tally.delivered(self) -> Int { @gardens.sum() }

pub fn Tally.absorbed(self) -> Int {
  claim @delivered() + result + @lost == @entered

  @roofs.sum() + @glass + @stone
}

// The accounts that a ray can end in, apart from `glass`, which has whatever these leave.
pub spec type Account = garden(Home) | roof(Home) | stone | lost

pub spec fn Tally.amount(self, account: Account) -> Int {
  match account {
    :garden(home) => @gardens[Int(home)]
    :roof(home) => @roofs[Int(home)]
    :stone => @stone
    :lost => @lost
  }
}

spec fn belongs_in(end: Surface?, account: Account) -> Bool {
  match account {
    :garden(home) => end == :garden(home)
    :roof(home) => end == :roof(home)
    :stone => end is some(:wall(_) | :ridge | :ground)
    :lost => end is none
  }
}

// The light that a path brings to an account: all that's left of it if it ends there, or else none.
pub spec fn brought(scene: Scene, path: [Leg], account: Account) -> Int {
  last = path.last() else return 0
  if belongs_in(scene.surface_hit(last), account) { last.power } else { 0 }
}

// Counts light that came in and ended on `surface`, or on nothing.
fn Tally.add(edit self, surface: Surface?, power: Size) {
  claim @entered == old @entered + power
  claim every account: Account {
    @amount(account)
      == (old self).amount(account) + if belongs_in(surface, account) { power } else { 0 }
  }

  @entered += power
  match surface {
    some(:garden(home)) => @gardens[Int(home)] += power
    some(:roof(home)) => @roofs[Int(home)] += power
    some(:lens(_) | :hood(_)) => @glass += power
    some(:wall(_) | :ridge | :ground) => @stone += power
    none => @lost += power
  }
}

// What each leg ends on gets all of its light that the next leg doesn't carry on.
fn Tally.add_path(edit self, scene: Scene, legs: [Leg]) {
  proved require scene.passes_only_lenses(legs)
  claim @entered == old @entered + (legs.first()?.power else 0)
  claim every account: Account {
    @amount(account) == (old self).amount(account) + brought(scene, legs, account)
  }

  for i, leg in legs {
    invariant @entered + (legs.get(i)?.power else 0) == old @entered + (legs.first()?.power else 0)

    @add(scene.end_of(leg), leg.power - (legs.get(i + 1)?.power else 0))
  }
}

// The light at one moment. There's a path for each of the sun's rays, from the lowest up.
pub type Light {
  pub readonly scene: Scene,
  pub readonly paths: List<List<Leg>>,
  pub readonly tally: Tally,
}
  claim every path in @paths { @scene.passes_only_lenses(path) }

pub fn shine(take scene: Scene, sun: Sun?) -> Light {
  // All that the sun sends is counted, once, and at night nothing is.
  claim result.tally.entered == if sun is some(up) { up.rays().size * up.power } else { 0 }

  // Each of the sun's rays is followed through this scene to its end, and there's no other light.
  claim identical(result.scene, scene)
  claim if sun is some(up) {
    result.paths.size == up.rays().size
      and every i, ray in up.rays() { scene.is_path(result.paths[i], ray, up.power) }
  } else {
    result.paths.size == 0
  }

  // Each garden and roof is credited with just the light that ends on it, and only light that
  // ends on nothing counts as lost.
  claim every account: Account {
    result.tally.amount(account) == result.paths.sum(path => brought(scene, path, account))
  }

  // Every stretch of every ray ends at the first thing in its way.
  claim every path in result.paths {
    every leg in path {
      geometry.is_first_hit(leg.hit, leg.ray, result.scene.segments, leg.leaving)
    }
  }

  up = sun else return Light { scene, paths: [], tally: Tally {} }
  var paths = List<List<Leg>>(), tally = Tally {}
  for ray in up.rays() {
    path = scene.follow(ray, up.power)
    tally.add_path(scene, path)
    paths.push(path)
  }

  Light { scene, paths, tally }
}

// What becomes of the light that passes through one lens, even after it has gone through others.
// `tally` counts it from where it first reaches the lens.
pub data Beam { tally: Tally, later_lenses: List<Lens> }

spec fn meets(scene: Scene, path: [Leg], lens: Lens) -> Bool {
  any leg in path {
    scene.surface_hit(leg) is some(:lens(glass)) and glass.lens == lens
  }
}

pub spec fn Light.goes_through(self, lens: Lens) -> Bool {
  any path in @paths { meets(@scene, path, lens) }
}

// Whether some ray goes through the lens, and ends on that roof with light left in it.
pub spec fn Light.lights_roof(self, lens: Lens, home: Home) -> Bool {
  any path in @paths {
    meets(@scene, path, lens) and brought(@scene, path, :roof(home)) > 0
  }
}

pub fn Light.beam_of(self, lens: Lens) -> Beam {
  claim every account: Account {
    result.tally.amount(account) == @paths.sum(path => if meets(@scene, path, lens) {
      brought(@scene, path, account)
    } else {
      0
    })
  }

  claim every home: Home {
    (result.tally.roofs[Int(home)] > 0) == @lights_roof(lens, home)
  }

  var tally = Tally {}, reached = Set<Lens>()
  for path in @paths {
    first = path.find_where(leg => @scene.lens_ending(leg) == lens) else continue
    tally.add_path(@scene, path[first..])
    reached.extend(path[first..].filter_map(leg => @scene.lens_ending(leg)))
  }

  Beam { tally, later_lenses: Lens.all.filter(other => other != lens and reached.has(other)) }
}

pub fn Light.lenses_where(self, test: fn(Tally) -> Bool) -> List<Lens> {
  Lens.all.filter(lens => test(@beam_of(lens).tally))
}
